// The home that the tests share, and a daemon that drives it.
//
//   outside --front door-- hall --study door-- study --garden door-- outside
//                           |
//                        archway
//                           |
//                         lounge

import ../plan { DoorPlan, Place, RoomPlan, place_outside, place_room }
import ../presence { Daylight, Director, Event, RoomStatus, SwitchLevel }

pub const hall = 0
pub const study = 1
pub const lounge = 2

pub const front_door = 0
pub const study_door = 1
pub const garden_door = 2
pub const archway = 3

pub const usual_room = RoomPlan {
  warning_ms: 30_000,
  exit_timeout_ms: 120_000,
  quiet_timeout_ms: 600_000,
  safety_timeout_ms: 7_200_000,
  on_level: 80,
  warning_level: 20,
  dark_lux: 100,
  bright_lux: 300,
  echo_window_ms: 10_000,
}

pub const doors: List<DoorPlan> = [
  DoorPlan { room: hall, leads_to: Place { kind: place_outside } },
  DoorPlan { room: hall, leads_to: Place { kind: place_room, room: study } },
  DoorPlan { room: study, leads_to: Place { kind: place_outside } },
  DoorPlan { room: lounge, leads_to: Place { kind: place_room, room: hall } },
]

pub fn new_director(room: RoomPlan = usual_room) -> Director { Director([room, room, room], doors) }

pub fn daylight(room: Int, lux: u32) -> Event { :daylight(Daylight { room, lux }) }

pub fn switch(room: Int, level: u8) -> Event { :switch_level(SwitchLevel { room, level }) }

data Command { at: Duration, room: Int, level: u8 }

// Makes each check that the director asks for, on time, and keeps the commands.
pub type Daemon { director: Director, next_check_ms: Int? = none, sent: List<Command> = [] }

pub fn Daemon.new(room: RoomPlan = usual_room) -> Daemon { Daemon { director: new_director(room) } }

// A home that's just the hall and its front door.
pub fn with_one_room(room: RoomPlan) -> Daemon { Daemon { director: Director([room], [doors[0]]) } }

pub fn with_doors_closed(room: RoomPlan = usual_room) -> Daemon {
  var daemon = Daemon(room)
  for door in [front_door, study_door, garden_door] { daemon.report(0s, :door_closed(door)) }
  daemon
}

pub fn Daemon.report(edit self, at: Duration, event: Event) {
  while @next_check_ms is some(check) and check <= at.ms() {
    @handle(Duration.from_ms(check), :tick)
  }

  @handle(at, event)
}

fn Daemon.handle(edit self, at: Duration, event: Event) {
  decision = @director.handle(at.ms(), event)
  @next_check_ms = decision.next_check_ms
  for change in decision.changes {
    @sent.push(Command { at, room: change.room, level: change.level })
  }
}

pub fn Daemon.status(self, room: Int) -> RoomStatus {
  @director.status(room) else panic("the home has this room")
}

// Lets the house go quiet, and returns every command that the room's light was sent.
pub fn Daemon.commands(edit self, room: Int) -> List<(Duration, u8)> {
  while @next_check_ms is some(check) { @handle(Duration.from_ms(check), :tick) }
  @sent.filter(command => command.room == room).map(command => (command.at, command.level))
}
