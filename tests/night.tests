import ../plan { RoomPlan }
import ../presence { Director, Event, RoomStatus }
import ./support/daemon { daylight, switch }
import ./support/home { hall, study, usual_room }

const bedroom = RoomPlan { ..usual_room, resends: 2, night_level: 0 }
const hallway = RoomPlan { ..bedroom, night_level: 10, night_warning_level: 3 }

// A home of one room, with a door to outside. Ticks come on time, and commands echo after 1s.
type Flat {
  director: Director,
  next_check: Duration? = none,
  echoes: List<(Duration, u8)> = [],
  loses_next_command: Bool = false,
  sent: List<(Duration, u8)> = [],
}

fn Flat.new(room: RoomPlan) -> Flat { Flat { director: Director([room], [home.doors[0]]) } }

fn Flat.handle(edit self, at: Duration, event: Event) {
  decision = @director.handle(at.ms(), event)
  @next_check = decision.next_check_ms.map(check => Duration.from_ms(check))
  for change in decision.changes {
    @sent.push((at, change.level))
    if not @loses_next_command { @echoes.push((at + 1s, change.level)) }
    @loses_next_command = false
  }
}

fn Flat.wait_until(edit self, time: Duration) {
  loop {
    check = @next_check else time + 1ms
    if @echoes.first() is some((due, level)) and due < check and due <= time {
      _ = @echoes.remove(0)
      @handle(due, switch(0, level))
    } else if check <= time {
      @handle(check, :tick)
    } else {
      return
    }
  }
}

fn Flat.report(edit self, at: Duration, event: Event) {
  @wait_until(at)
  @handle(at, event)
}

fn Flat.status(self) -> RoomStatus { @director.status(0) else panic("the flat has this room") }

// Lets the flat go quiet, and returns every command that its light was sent.
fn Flat.commands(edit self) -> List<(Duration, u8)> {
  @wait_until(24h)
  @sent
}

test "night begins and ends in one room, and a repeat means nothing" {
  var daemon = home.new_daemon()
  expect not daemon.status(study).is_night
  for _ in 0..2 {
    daemon.report(1m, :night_began(study))
    expect daemon.status(study).is_night and not daemon.status(hall).is_night
  }

  daemon.report(2m, :night_ended(hall))
  expect daemon.status(study).is_night
  for _ in 0..2 {
    daemon.report(3m, :night_ended(study))
    expect not daemon.status(study).is_night
  }
}

test "neither is a sign of anyone" {
  var daemon = home.new_daemon()
  daemon.report(0s, :motion(study))
  for room in [hall, study] { daemon.report(5m, :night_began(room)) }
  for room in [hall, study] { daemon.report(6m, :night_ended(room)) }
  expect daemon.status(hall).presence == :empty
  expect daemon.commands(study) == [(0s, 80), (9m + 30s, 20), (10m, 0)]
  expect daemon.commands(hall) == []
}

test "a hall is lit and dimmed at its night levels, and a wave teaches it nothing" {
  var flat = Flat(hallway)
  flat.report(0s, :night_began(0))
  flat.report(1m, :motion(0))
  flat.report(10m + 40s, :motion(0))
  expect flat.commands()
    == [(1m, 10), (10m + 30s, 3), (10m + 40s, 10), (20m + 10s, 3), (20m + 40s, 0)]
  expect flat.status().learned_ms == 0
}

test "a sleeper who switched off isn't lit by turning over" {
  var flat = Flat(bedroom)
  flat.report(0s, :motion(0))
  flat.report(1m, :night_began(0))
  flat.report(2m, switch(0, 0))
  flat.wait_until(12m - 1ms)
  expect flat.status().presence == :likely
  flat.wait_until(12m)
  expect flat.status().presence == :empty

  flat.report(30m, :motion(0))
  expect flat.status().presence == :likely
  expect flat.status().level == 0 and not flat.status().is_manual
  expect flat.commands() == [(0s, 80)]
}

// It's lit by day, dims at 9m 30s, and goes out at 10m.
fn lit_before_night() -> Flat {
  var flat = Flat(hallway)
  flat.report(0s, :motion(0))
  flat.report(1m, :night_began(0))
  flat
}

test "a light that's on when night begins is as by day, until it's too late to wave" {
  (at, level, learned_ms) = each((10m + 30s, u8(80), 300_000), (10m + 31s, u8(10), 0))
  var flat = lit_before_night()
  flat.report(at, :motion(0))
  expect flat.sent == [(0s, 80), (9m + 30s, 20), (10m, 0), (at, level)]
  expect flat.status().learned_ms == learned_ms
}

test "a door that ends the wait for a wave lets the room go over" {
  var flat = lit_before_night()
  flat.report(10m + 5s, :door_closed(0))
  flat.report(10m + 6s, :door_opened(0))
  flat.report(10m + 7s, :motion(0))
  expect flat.sent.last() == (10m + 7s, 10)
}

test "so does daylight that turns the light off" {
  var flat = lit_before_night()
  flat.report(2m, daylight(0, 400))
  flat.report(3m, daylight(0, 50))
  expect flat.commands() == [(0s, 80), (2m, 0), (3m, 10), (9m + 30s, 3), (10m, 0)]
}

test "a night that ends before the room goes over leaves no trace" {
  var flat = lit_before_night()
  flat.report(2m, :night_ended(0))
  flat.report(3m, daylight(0, 400))
  flat.report(4m, daylight(0, 50))
  expect flat.commands() == [(0s, 80), (3m, 0), (4m, 80), (9m + 30s, 20), (10m, 0)]
}

test "morning lights nobody until they move" {
  var flat = Flat(bedroom)
  flat.report(0s, :night_began(0))
  flat.report(0s, :door_closed(0))
  flat.report(1m, :motion(0))
  expect flat.status().presence == :shut_in
  flat.report(30m, :night_ended(0))
  expect not flat.status().is_night
  flat.report(40m, :motion(0))
  expect flat.sent == [(40m, 80)]
}

// It's lit at 10 by night, and dims at 9m 30s, by day.
fn lit_before_morning() -> Flat {
  var flat = Flat(hallway)
  flat.report(0s, :night_began(0))
  flat.report(0s, :motion(0))
  flat.report(1m, :night_ended(0))
  flat
}

test "the first motion by day may be a wave that teaches the room" {
  var flat = lit_before_morning()
  flat.report(9m + 40s, :motion(0))
  expect flat.sent == [(0s, 10), (9m + 30s, 3), (9m + 40s, 80)]
  expect flat.status().learned_ms == 300_000
}

test "an echo, a door or daylight doesn't take a room back, even if night begins again" {
  var flat = lit_before_morning()
  flat.report(2m, daylight(0, 400))
  flat.report(3m, daylight(0, 50))
  flat.report(4m, :door_closed(0))
  flat.report(4m, :door_opened(0))
  flat.report(5m, :night_began(0))
  flat.report(5m, :motion(0))
  expect flat.commands() == [(0s, 10), (2m, 0), (3m, 10), (14m + 30s, 3), (15m, 0)]
}

// It has learned 5m by 9m 40s, and dims at 24m 10s.
fn waved_by_day() -> Flat {
  var flat = Flat(hallway)
  flat.report(0s, :motion(0))
  flat.report(9m + 40s, :motion(0))
  flat
}

test "what was learned by day lengthens the night's timeouts, and isn't forgotten" {
  var flat = waved_by_day()
  flat.report(30m, :night_began(0))
  expect flat.sent == [(0s, 80), (9m + 30s, 20), (9m + 40s, 80), (24m + 10s, 20), (24m + 40s, 0)]
  expect flat.status().learned_ms == 262_500

  flat.report(40m, :motion(0))
  expect flat.commands()[5..] == [(40m, 10), (53m + 52.5s, 3), (54m + 22.5s, 0)]
  expect flat.status().learned_ms == 262_500
}

test "a press by day takes the room back, so it forgets again" {
  var flat = waved_by_day()
  flat.report(30m, :night_began(0))
  flat.report(31m, :night_ended(0))
  flat.report(32m, switch(0, 45))
  flat.wait_until(1h)
  expect flat.status().learned_ms == 262_500 * 7 / 8
}

test "a warning at day levels that nobody answers is forgotten, however late the tick" {
  var flat = waved_by_day()
  flat.report(10m, :night_began(0))
  flat.report(24m + 20s, daylight(0, 400))
  flat.handle(each(24m + 40s, 1h), :tick)
  expect flat.status().learned_ms == 262_500
}

test "a night warning level that's ignored is never sent" {
  ignored = RoomPlan { ..bedroom, night_warning_level: 255 }
  var dark = Flat(ignored), undimmed = Flat(RoomPlan { ..ignored, night_level: 1, warning_ms: 0 })
  for event in [Event.night_began(0), :motion(0)] {
    dark.report(0s, event)
    undimmed.report(0s, event)
  }

  expect dark.commands() == []
  expect undimmed.commands() == [(0s, 1), (10m, 0)]
}

// The lamp is set to 60 by hand at night, and goes out with the room at 11m.
fn reading_in_bed(room: RoomPlan = bedroom) -> Flat {
  var flat = Flat(room)
  flat.report(0s, :night_began(0))
  flat.report(1m, switch(0, 60))
  flat.wait_until(11m)
  flat
}

test "a wave brings back a reader's lamp as a manual setting, and that command is resent" {
  var flat = reading_in_bed()
  flat.loses_next_command = true
  flat.report(11m + 5s, :motion(0))
  expect flat.status().is_manual and flat.status().level == 60
  expect flat.commands() == [(11m, 0), (11m + 5s, 60), (11m + 15s + 1ms, 60), (21m + 5s, 0)]
  expect flat.status().learned_ms == 0
}

test "it does whatever the night level or the daylight, as often as the lamp goes out" {
  var flat = reading_in_bed(each(bedroom, hallway))
  flat.report(11m + 2s, daylight(0, each(0, 900)))
  flat.report(11m + 30s, :motion(0))
  flat.report(21m + 30s, :motion(0))
  expect flat.commands()
    == [(11m, 0), (11m + 30s, 60), (21m + 30s, 0), (21m + 30s, 60), (31m + 30s, 0)]
}

test "a press stops that resend" {
  var flat = reading_in_bed()
  flat.loses_next_command = true
  flat.report(11m + 5s, :motion(0))
  flat.report(11m + 8s, switch(0, 45))
  expect flat.commands() == [(11m, 0), (11m + 5s, 60), (21m + 8s, 0)]
}

test "motion that's too late for a wave gets only the automatic light" {
  var dark = reading_in_bed(), dim = reading_in_bed(hallway)
  dark.report(11m + 31s, :motion(0))
  expect dark.commands() == [(11m, 0)]

  // Nor does a later wave bring the lamp back.
  dim.report(11m + 31s, :motion(0))
  dim.report(21m + 35s, :motion(0))
  expect dim.sent == [(11m, 0), (11m + 31s, 10), (21m + 1s, 3), (21m + 31s, 0), (21m + 35s, 10)]
}

test "so does someone who comes in by the door" {
  var flat = reading_in_bed(hallway)
  flat.report(11m + 2s, :door_closed(0))
  flat.report(11m + 3s, :door_opened(0))
  flat.report(11m + 5s, :motion(0))
  expect flat.sent == [(11m, 0), (11m + 5s, 10)]
}

test "a lamp that was then pressed off isn't brought back" {
  var flat = reading_in_bed()
  flat.report(11m + 2s, switch(0, 45))
  flat.report(12m, switch(0, 0))
  flat.report(22m + 5s, :motion(0))
  expect flat.commands() == [(11m, 0)]
}

test "a wave by day brings the light back at the on level" {
  var flat = reading_in_bed()
  flat.report(11m + 2s, :night_ended(0))
  flat.report(11m + 5s, :motion(0))
  expect flat.sent == [(11m, 0), (11m + 5s, 80)]
  expect not flat.status().is_manual and flat.status().learned_ms == 300_000
}

test "so does one for a lamp that went out just before night began" {
  var flat = Flat(bedroom)
  flat.report(1m, switch(0, 5))
  flat.report(11m + 2s, :night_began(0))
  flat.report(11m + 5s, :motion(0))
  expect flat.sent == [(11m, 0), (11m + 5s, 80)]
}

test "motion that beats a late tick isn't a wave, since the lamp hasn't gone out" {
  var flat = Flat(hallway)
  flat.report(0s, :night_began(0))
  flat.report(1m, switch(0, 60))
  flat.handle(11m + 5s, :motion(0))
  expect flat.sent == [(11m + 5s, 10)]
}
