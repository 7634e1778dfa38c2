// The tests' one stand-in for a daemon. It keeps the clock, makes each check that the director asks
// for, and sends the commands over its radio.

import random
import ../../presence { Change, Daylight, Decision, Director, Event, RoomStatus, SwitchLevel }
import ./radio { Radio }

pub fn daylight(room: Int, lux: u32) -> Event { :daylight(Daylight { room, lux }) }

pub fn switch(room: Int, level: u8) -> Event { :switch_level(SwitchLevel { room, level }) }

pub data Command { at: Duration, room: Int, level: u8, is_lost: Bool }

pub data Echo { due: Duration, room: Int, level: u8 }

pub type Daemon {
  pub readonly director: Director,
  radio: Radio,
  rng: random.Rng,
  pub readonly now: Duration = 0s,
  pub readonly next_check: Duration? = none,
  pub readonly log: List<Command> = [],
  // The echoes that are still to come, earliest first.
  pub readonly echoes: List<Echo> = [],
  last_reports: Map<Int, u8> = Map(),
  losses_in_a_row: Int = 0,
  // The radio loses this room's next command.
  unlucky_room: Int? = none,
}

pub fn Daemon.new(take director: Director, radio: Radio) -> Daemon {
  Daemon { director, radio, rng: random.new(radio.seed) }
}

// Passes the director an event now, and sends its commands.
pub fn Daemon.handle(edit self, event: Event) -> Decision {
  decision = @director.handle(@now.ms(), event)
  @next_check = decision.next_check_ms.map(check => Duration.from_ms(check))
  if event is :switch_level(report) { @last_reports[report.room] = report.level }
  for change in decision.changes { @send(change) }
  decision
}

fn Daemon.send(edit self, change: Change) {
  is_lost = @loses_command_for(change.room)
  @losses_in_a_row = if is_lost { @losses_in_a_row + 1 } else { 0 }
  @log.push(Command { at: @now, room: change.room, level: change.level, is_lost })
  if is_lost { return }

  for _ in 0..@radio.draw_echo_count(edit @rng) {
    due = @radio.draw_due(edit @rng, @now, last_due: @echoes.last()?.due else @now)
    @echoes.push(Echo { due, room: change.room, level: @radio.draw_echo(edit @rng, change.level) })
    @echoes.sort_by(echo => echo.due)
  }
}

fn Daemon.loses_command_for(edit self, room: Int) -> Bool {
  if @unlucky_room == room {
    @unlucky_room = none
    return true
  }

  @losses_in_a_row < @radio.most_losses and @rng.below(2) == 0
}

pub fn Daemon.lose_next_command(edit self, room: Int) { @unlucky_room = room }

// Moves the clock to the next tick or echo that's due by `time`, and returns it to be handled. A
// tick wins a tie. If nothing is due, it moves the clock to `time`.
pub fn Daemon.next_due(edit self, time: Duration) -> Event? {
  check = @next_check else time + 1ms
  if @echoes.first() is some(first) and first.due < check and first.due <= time {
    echo = @echoes.remove(0)
    @now = echo.due
    return switch(echo.room, echo.level)
  }

  @now = min(check, time)
  if check <= time { :tick } else { none }
}

pub fn Daemon.wait_until(edit self, time: Duration) {
  while @next_due(time) is some(event) { _ = @handle(event) }
}

pub fn Daemon.report(edit self, at: Duration, event: Event) {
  @wait_until(at)
  _ = @handle(event)
}

// The same, for a daemon that has slept through what was due.
pub fn Daemon.report_late(edit self, at: Duration, event: Event) {
  @now = at
  _ = @handle(event)
}

// A time for a random test's next event, after a pause that's shorter than one of `spans`. A third
// of the pauses begin at the next check, which brings events close to a command.
pub fn Daemon.draw_time(self, edit rng: random.Rng, spans: [Duration]) -> Duration {
  start = if rng.below(3) == 0 { @next_check else @now } else { @now }
  start + Duration.from_ms(rng.below(spans[rng.below(spans.size)].ms()))
}

pub fn Daemon.is_quiet(self) -> Bool { @next_check is none and @echoes.is_empty() }

pub fn Daemon.last_report(self, room: Int) -> u8 { @last_reports.get(room) else 0 }

pub fn Daemon.status(self, room: Int) -> RoomStatus {
  @director.status(room) else panic("the home has this room")
}

pub fn Daemon.status_at(edit self, time: Duration, room: Int) -> RoomStatus {
  @wait_until(time)
  @status(room)
}

// The light's level at that time, if it's manual.
pub fn Daemon.manual_at(edit self, time: Duration, room: Int) -> u8? {
  status = @status_at(time, room)
  if status.is_manual { status.level } else { none }
}

// Reports a level from the room's switch, and returns the light's level if it's then manual.
pub fn Daemon.manual_after(edit self, at: Duration, room: Int, level: u8) -> u8? {
  @report(at, switch(room, level))
  @manual_at(at, room)
}

// The commands that the room's light has been sent so far.
pub fn Daemon.sent(self, room: Int) -> List<(Duration, u8)> {
  @log.filter(command => command.room == room).map(command => (command.at, command.level))
}

pub fn Daemon.has_sent_within(self, window_ms: Int, room: Int, level: u8) -> Bool {
  latest = @log.last_where(command => command.room == room and command.level == level)
  latest is some(command) and (@now - command.at).ms() <= window_ms
}

// Lets the home go quiet, and returns every command that the room's light was sent.
pub fn Daemon.commands(edit self, room: Int) -> List<(Duration, u8)> {
  @wait_until(@now + 24h)
  expect @is_quiet()
  @sent(room)
}
