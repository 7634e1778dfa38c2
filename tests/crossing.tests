// A press that crosses a command on its way to the lamp.

import random
import ../presence { Director, Event }
import ./support/daemon { Daemon, daylight, switch }
import ./support/home
import ./support/sample { lounge, sample_room }

// The lounge is sent off at 11m, and a press of 60 is reported ahead of the echo.
fn pressed_across_off() -> Daemon {
  var daemon = sample.new_daemon()
  daemon.report(1m, :motion(lounge))
  daemon.report(11m + 200ms, switch(lounge, 60))
  daemon
}

test "my level is sent when the echo shows that a command has undone it" {
  var daemon = pressed_across_off()
  for at in [11m + 200ms, 11m + 1s, 11m + 2s, 21m + 199ms] {
    expect daemon.manual_at(at, lounge) == 60
  }

  expect daemon.status_at(21m + 199ms, lounge).learned_ms == 0
  expect daemon.commands(lounge)
    == [(1m, 80), (10m + 30s, 20), (11m, 0), (11m + 1s, 60), (21m + 200ms, 0)]
}

test "it's resent if it's lost" {
  var daemon = pressed_across_off()
  daemon.lose_next_command(lounge)
  expect daemon.commands(lounge)[3..] == [(11m + 1s, 60), (11m + 11s + 1ms, 60), (21m + 200ms, 0)]
}

test "a press of off is put back too" {
  var daemon = sample.new_daemon()
  daemon.report(1m, :motion(lounge))
  daemon.report(1m + 500ms, switch(lounge, 0))
  expect daemon.manual_at(11m + 499ms, lounge) == 0
  expect daemon.status_at(11m + 500ms, lounge).presence == :empty
  expect daemon.commands(lounge) == [(1m, 80), (1m + 1s, 0)]
}

test "a report that isn't a first echo is left alone" {
  var daemon = sample.new_daemon()
  daemon.report(1m, :motion(lounge))
  daemon.report(1m + 2s, switch(lounge, 40))
  daemon.report(1m + 4s, switch(lounge, 80))
  expect daemon.commands(lounge) == [(1m, 80), (11m + 2s, 0)]
}

test "my level is sent once, however many commands my press crossed" {
  var daemon = sample.new_daemon()
  daemon.report(1m, :motion(lounge))
  daemon.report(10m + 30.2s, :motion(lounge))
  daemon.report(10m + 30.4s, switch(lounge, 60))
  expect daemon.commands(lounge)[1..4] == [(10m + 30s, 20), (10m + 30.2s, 80), (10m + 31s, 60)]
  expect daemon.commands(lounge)[4..] == [(25m + 30.4s, 0)]
}

test "but again for a new press that crosses that command" {
  var daemon = pressed_across_off()
  daemon.report(11m + 1.5s, switch(lounge, 40))
  expect daemon.commands(lounge)[3..] == [(11m + 1s, 60), (11m + 2s, 40), (21m + 1.5s, 0)]
}

test "a lamp that's waved back ahead of off's echo has already been sent its level" {
  var daemon = sample.new_daemon()
  daemon.report(0s, :night_began(lounge))
  daemon.report(1m, switch(lounge, 60))
  daemon.report(11m + 500ms, :motion(lounge))
  expect daemon.commands(lounge) == [(11m, 0), (11m + 500ms, 60), (21m + 500ms, 0)]
}

// A real lamp, whose commands take up to 3s to reach it, in order. Its switch reports at once.
type SlowLamp {
  director: Director,
  rng: random.Rng,
  now: Int = 0,
  next_check: Int? = none,
  lamp: u8 = 0,
  on_their_way: List<(Int, u8)> = [],
  sent_at: Map<u8, Int> = Map(),
  // A level was on its way twice at once, so its second echo can't be told from a press.
  is_doubled: Bool = false,
}

fn SlowLamp.handle(edit self, event: Event) {
  decision = @director.handle(@now, event)
  @next_check = decision.next_check_ms
  for change in decision.changes {
    if @on_their_way.is_empty() { @is_doubled = false }
    if @on_their_way.any(((_, level)) => level == change.level) { @is_doubled = true }
    @on_their_way.push((max(@now + @rng.below(3000), @on_their_way.last()?.0 else 0), change.level))
    @sent_at[change.level] = @now
  }

  if @on_their_way.is_empty() and not @is_doubled { expect @director.status(0)?.level == @lamp }
}

fn SlowLamp.set(edit self, level: u8) {
  @lamp = level
  @handle(switch(0, level))
}

fn SlowLamp.wait_until(edit self, time: Int) {
  loop {
    check = @next_check else time + 1
    if @on_their_way.first() is some((due, _)) and due < check and due <= time {
      (at, level) = @on_their_way.remove(0)
      @now = at
      @set(level)
    } else if check <= time {
      @now = check
      @handle(:tick)
    } else {
      break
    }
  }

  @now = time
}

test "once the commands have landed, the lamp is at the level that the status shows" (seed: u64) {
  var room = SlowLamp { director: Director([sample_room], [home.doors[0]]), rng: random.new(seed) }
  if each(false, true) { room.handle(:night_began(0)) }
  var rng = random.new(seed +% 1)
  for _ in 0..200 {
    // Waiting for the next check brings presses close to a command.
    start = if rng.below(3) == 0 { room.next_check else room.now } else { room.now }
    room.wait_until(start + rng.below([1000, 3000, 30_000, 700_000][rng.below(4)]))
    match rng.below(4) {
      0 => room.handle(:motion(0))
      1 => room.handle(daylight(0, [u32(0), 900][rng.below(2)]))
      else => {
        // A press of a level that was just sent is taken for an echo.
        level = [u8(0), 20, 45, 80][rng.below(4)]
        was_just_sent =
          room.sent_at.get(level) is some(at) and room.now - at <= sample_room.echo_window_ms
        if not was_just_sent { room.set(level) }
      }
    }
  }
}
