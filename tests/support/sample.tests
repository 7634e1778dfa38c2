// The sample home of hosts/c/home.h, and a daemon that watches one of its rooms. Ticks come on
// time, and each command is echoed a second later.

import ../../plan { DoorPlan, Place, RoomPlan, place_outside, place_room }
import ../../presence { Director, Event, RoomStatus }
import ./daemon { switch }
import ./home { usual_room }

pub const hall = 0
pub const study = 1
pub const lounge = 2
pub const bedroom = 3

pub const front_door = 0
pub const study_door = 1

pub const sample_room = RoomPlan {
  ..usual_room,
  resends: 2,
  night_level: 10,
  night_warning_level: 3,
  tolerance: 2,
}

const doors: List<DoorPlan> = [
  DoorPlan { room: hall, leads_to: Place { kind: place_outside } },
  DoorPlan { room: hall, leads_to: Place { kind: place_room, room: study } },
  DoorPlan { room: hall, leads_to: Place { kind: place_room, room: lounge } },
  DoorPlan { room: hall, leads_to: Place { kind: place_room, room: bedroom } },
]

pub type Sample {
  director: Director,
  watched: Int,
  pub readonly next_check: Duration? = none,
  pub readonly echoes: List<(Duration, Event)> = [],
  // The watched room's commands, and whether the radio loses the next one.
  pub readonly sent: List<(Duration, u8)> = [],
  pub loses_next_command: Bool = false,
  // What the switches answer off with.
  pub echo_of_off: u8 = 0,
  // What the watched room's switch last reported.
  pub readonly lamp: u8 = 0,
}

// The front and study doors are closed at 0s.
pub fn Sample.new(watched: Int, room: RoomPlan = sample_room) -> Sample {
  hallway = RoomPlan { ..room, quiet_timeout_ms: 180_000, safety_timeout_ms: 1_800_000 }
  director = Director([hallway, room, room, RoomPlan { ..room, night_level: 0 }], doors)
  var sample = Sample { director, watched }
  for door in [front_door, study_door] { sample.report(0s, :door_closed(door)) }
  sample
}

fn Sample.handle(edit self, at: Duration, event: Event) {
  if event is :switch_level(report) and report.room == @watched { @lamp = report.level }
  decision = @director.handle(at.ms(), event)
  @next_check = decision.next_check_ms.map(check => Duration.from_ms(check))
  for change in decision.changes {
    if change.room == @watched {
      @sent.push((at, change.level))
      if replace(edit @loses_next_command, false) { continue }
    }

    echoed = if change.level == 0 { @echo_of_off } else { change.level }
    @echoes.push((at + 1s, switch(change.room, echoed)))
  }
}

pub fn Sample.wait_until(edit self, time: Duration) {
  loop {
    check = @next_check else time + 1ms
    if @echoes.first() is some((due, _)) and due < check and due <= time {
      (at, echo) = @echoes.remove(0)
      @handle(at, echo)
    } else if check <= time {
      @handle(check, :tick)
    } else {
      return
    }
  }
}

pub fn Sample.report(edit self, at: Duration, event: Event) {
  @wait_until(at)
  @handle(at, event)
}

pub fn Sample.status_at(edit self, time: Duration) -> RoomStatus {
  @wait_until(time)
  @director.status(@watched) else panic("the home has this room")
}

// The light's level at that time, if it's manual.
pub fn Sample.manual_at(edit self, time: Duration) -> u8? {
  status = @status_at(time)
  if status.is_manual { status.level } else { none }
}

// Lets a day pass, and returns every command that the watched room's light was sent.
pub fn Sample.commands(edit self) -> List<(Duration, u8)> {
  @wait_until(24h)
  @sent
}
