// The home that most tests use. Its switches are silent, unless a test gives it another radio.
//
//   outside --front door-- hall --study door-- study --garden door-- outside
//                           |
//                        archway
//                           |
//                         lounge

import ../../plan { DoorPlan, Place, RoomPlan, place_outside, place_room }
import ../../presence { Director }
import ./daemon { Daemon }
import ./radio { Radio, silent }

pub const hall = 0
pub const study = 1
pub const lounge = 2

pub const front_door = 0
pub const study_door = 1
pub const garden_door = 2
pub const archway = 3

pub const usual_room = RoomPlan {
  warning_ms: 30_000,
  exit_timeout_ms: 120_000,
  quiet_timeout_ms: 600_000,
  safety_timeout_ms: 7_200_000,
  on_level: 80,
  warning_level: 20,
  dark_lux: 100,
  bright_lux: 300,
  echo_window_ms: 10_000,
}

// The plans of a room that motion doesn't light at night, and of one that it lights dimly.
pub const dark_at_night = RoomPlan { ..usual_room, resends: 2, night_level: 0 }
pub const dim_at_night = RoomPlan { ..dark_at_night, night_level: 10, night_warning_level: 3 }

pub const doors: List<DoorPlan> = [
  DoorPlan { room: hall, leads_to: Place { kind: place_outside } },
  DoorPlan { room: hall, leads_to: Place { kind: place_room, room: study } },
  DoorPlan { room: study, leads_to: Place { kind: place_outside } },
  DoorPlan { room: lounge, leads_to: Place { kind: place_room, room: hall } },
]

pub fn new_director(room: RoomPlan = usual_room) -> Director { Director([room, room, room], doors) }

pub fn new_daemon(room: RoomPlan = usual_room, radio: Radio = silent) -> Daemon {
  Daemon(new_director(room), radio)
}

// A home that's just the hall and its front door.
pub fn with_one_room(room: RoomPlan, radio: Radio = silent) -> Daemon {
  Daemon(Director([room], [doors[0]]), radio)
}

pub fn with_doors_closed(room: RoomPlan = usual_room) -> Daemon {
  var daemon = new_daemon(room)
  for door in [front_door, study_door, garden_door] { daemon.report(0s, :door_closed(door)) }
  daemon
}
