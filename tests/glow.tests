// A dimmer that answers off with a low level.

import random
import ../plan { RoomPlan }
import ../presence { Director, Event }
import ./support/daemon { Daemon, daylight, switch }
import ./support/home
import ./support/radio { Radio }
import ./support/sample { lounge, sample_room }

// The lounge is sent 80 at 1m, 20 at 10m 30s and off at 11m. Each off is answered with 1.
fn glowing(room: RoomPlan = sample_room) -> Daemon {
  var daemon = sample.new_daemon(room, Radio { off_rounding: :by(1) })
  daemon.report(1m, :motion(lounge))
  daemon
}

test "it's sent one more off, which is resent as the plan says, and then it's left alone" {
  var daemon = glowing()
  for second in 60..720 { expect daemon.manual_at(1s * second, lounge) is none }
  expect daemon.sent(lounge).size == 6
  expect daemon.commands(lounge)[..3] == [(1m, 80), (10m + 30s, 20), (11m, 0)]
  expect daemon.commands(lounge)[3..] == [(11m + 1s, 0), (11m + 11s + 1ms, 0), (11m + 21s + 2ms, 0)]
}

test "with no resends, that off is the last" {
  var daemon = glowing(RoomPlan { ..sample_room, resends: 0 })
  daemon.wait_until(11m + 5s)
  expect daemon.sent(lounge) == [(1m, 80), (10m + 30s, 20), (11m, 0), (11m + 1s, 0)]
  expect daemon.is_quiet()
}

test "any other report ends the row, so the next report of on calls for off again" {
  var daemon = glowing(RoomPlan { ..sample_room, resends: 0 })
  daemon.report(11m + 3s, switch(lounge, 0))
  daemon.report(11m + 5s, switch(lounge, 2))
  daemon.report(20m, :motion(lounge))
  expect daemon.sent(lounge)[2..5] == [(11m, 0), (11m + 1s, 0), (11m + 5s, 0)]
  expect daemon.commands(lounge)[5..] == [(20m, 80), (29m + 30s, 20), (30m, 0), (30m + 1s, 0)]
}

test "in an occupied room, off is resent too, and that's the further off" {
  var daemon = glowing()
  daemon.report(2m, daylight(lounge, 900))
  daemon.wait_until(3m)
  expect daemon.sent(lounge) == [(1m, 80), (2m, 0), (2m + 10s + 1ms, 0), (2m + 20s + 2ms, 0)]
  expect daemon.commands(lounge).size == 4
}

test "such an answer still shows that off has undone my press" {
  var daemon = glowing()
  daemon.report(11m + 200ms, switch(lounge, 60))
  daemon.wait_until(12m)
  expect daemon.sent(lounge)[2..] == [(11m, 0), (11m + 1s, 60)]
}

// A room whose switch gives each command one echo, within the window and the tolerance.
type Dimmer {
  director: Director,
  plan: RoomPlan,
  rng: random.Rng,
  // How far it always rounds, or none if that's different each time.
  error: Int?,
  now: Int = 0,
  next_check: Int? = none,
  echoes: List<(Int, u8)> = [],
}

fn Dimmer.handle(edit self, event: Event) {
  decision = @director.handle(@now, event)
  @next_check = decision.next_check_ms
  for change in decision.changes {
    error = @error else @rng.below(2 * @plan.tolerance + 1) - @plan.tolerance
    echoed = u8((change.level + error).clamp(0, 100))
    @echoes.push((@now + @rng.below(@plan.echo_window_ms + 1), echoed))
    @echoes.sort_by(((due, _)) => due)
  }
}

fn Dimmer.wait_until(edit self, time: Int) {
  loop {
    check = @next_check else time + 1
    if @echoes.first() is some((due, _)) and due < check and due <= time {
      (at, level) = @echoes.remove(0)
      @now = at
      @handle(switch(0, level))
    } else if check <= time {
      @now = check
      @handle(:tick)
    } else {
      break
    }
  }

  @now = time
}

test "whatever came before, the commands end once there are only ticks and echoes" (seed: u64) {
  plan = RoomPlan {
    ..sample_room,
    echo_window_ms: each(10_000, 60_000),
    resends: each(0, 2),
    tolerance: each(2, 5),
  }

  var rng = random.new(seed)
  error: Int? = if rng.below(2) == 0 { rng.below(5) - 2 } else { none }
  director = Director([plan], [home.doors[0]])
  var room = Dimmer { director, plan, rng: random.new(seed +% 1), error }
  for _ in 0..rng.below(30) {
    // Waiting for the next check brings events close to a command.
    start = if rng.below(3) == 0 { room.next_check else room.now } else { room.now }
    room.wait_until(start + rng.below([3000, 30_000][rng.below(2)]))
    room.handle(match rng.below(8) {
      0..=2 => :motion(0)
      3 => daylight(0, [u32(0), 900][rng.below(2)])
      4 => if rng.below(2) == 0 { :night_began(0) } else { :night_ended(0) }
      else => switch(0, [u8(0), 1, 2, 4, 60][rng.below(5)])
    })
  }

  // A report of 0 among the echoes that are still to come may allow another off.
  room.wait_until(room.now + plan.safety_timeout_ms + 20 * plan.echo_window_ms)
  expect room.next_check is none and room.echoes.is_empty()
}
