// The sample home of hosts/c/home.h. Its rooms and doors have their own numbers, so a file that
// also uses home.tests writes them in full, as in `sample.lounge`.

import ../../plan { DoorPlan, Place, RoomPlan, place_outside, place_room }
import ../../presence { Director }
import ./daemon { Daemon }
import ./home { usual_room }
import ./radio { Radio, steady }

pub const hall = 0
pub const study = 1
pub const lounge = 2
pub const bedroom = 3

pub const front_door = 0
pub const study_door = 1

pub const sample_room = RoomPlan {
  ..usual_room,
  resends: 2,
  night_level: 10,
  night_warning_level: 3,
  tolerance: 2,
}

const doors: List<DoorPlan> = [
  DoorPlan { room: hall, leads_to: Place { kind: place_outside } },
  DoorPlan { room: hall, leads_to: Place { kind: place_room, room: study } },
  DoorPlan { room: hall, leads_to: Place { kind: place_room, room: lounge } },
  DoorPlan { room: hall, leads_to: Place { kind: place_room, room: bedroom } },
]

pub fn new_director(room: RoomPlan = sample_room) -> Director {
  hallway = RoomPlan { ..room, quiet_timeout_ms: 180_000, safety_timeout_ms: 1_800_000 }
  Director([hallway, room, room, RoomPlan { ..room, night_level: 0 }], doors)
}

// The front and study doors are closed at 0s, and the radio is steady unless a test gives another.
pub fn new_daemon(room: RoomPlan = sample_room, radio: Radio = steady) -> Daemon {
  var daemon = Daemon(new_director(room), radio)
  for door in [front_door, study_door] { daemon.report(0s, :door_closed(door)) }
  daemon
}
