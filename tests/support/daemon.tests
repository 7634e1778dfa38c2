// The tests' stand-in for a daemon. It keeps the clock, makes each check that the director asks
// for, and keeps the commands. Its switches stay silent unless a test reports for them.

import ../../presence { Daylight, Decision, Director, Event, RoomStatus, SwitchLevel }

pub fn daylight(room: Int, lux: u32) -> Event { :daylight(Daylight { room, lux }) }

pub fn switch(room: Int, level: u8) -> Event { :switch_level(SwitchLevel { room, level }) }

pub data Command { at: Duration, room: Int, level: u8 }

pub type Daemon {
  pub readonly director: Director,
  pub readonly now: Duration = 0s,
  pub readonly next_check: Duration? = none,
  pub readonly log: List<Command> = [],
}

pub fn Daemon.new(take director: Director) -> Daemon { Daemon { director } }

// Passes the director an event now.
pub fn Daemon.handle(edit self, event: Event) -> Decision {
  decision = @director.handle(@now.ms(), event)
  @next_check = decision.next_check_ms.map(check => Duration.from_ms(check))
  for change in decision.changes {
    @log.push(Command { at: @now, room: change.room, level: change.level })
  }

  decision
}

pub fn Daemon.wait_until(edit self, time: Duration) {
  while @next_check is some(check) and check <= time {
    @now = check
    _ = @handle(:tick)
  }

  @now = time
}

pub fn Daemon.report(edit self, at: Duration, event: Event) {
  @wait_until(at)
  _ = @handle(event)
}

pub fn Daemon.status(self, room: Int) -> RoomStatus {
  @director.status(room) else panic("the home has this room")
}

// The commands that the room's light has been sent so far.
pub fn Daemon.sent(self, room: Int) -> List<(Duration, u8)> {
  @log.filter(command => command.room == room).map(command => (command.at, command.level))
}

// Lets the home go quiet, and returns every command that the room's light was sent.
pub fn Daemon.commands(edit self, room: Int) -> List<(Duration, u8)> {
  @wait_until(@now + 24h)
  expect @next_check is none
  @sent(room)
}
