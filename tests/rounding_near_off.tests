// Levels that are within the tolerance of off, and dimmers that answer off with a glow.

import ../plan { RoomPlan }
import ./support/daemon { Daemon, daylight, switch }
import ./support/radio { Radio, silent }
import ./support/sample { bedroom, lounge, sample_room }

test "dialing from off to a low level is my choice" {
  var daemon = sample.new_daemon()
  level: u8 = each(1, 2)
  daemon.report(1m, switch(lounge, level))
  expect daemon.status_at(1m, lounge).presence == :likely and daemon.manual_at(1m, lounge) == level
  expect daemon.commands(lounge) == [(11m, 0)]
}

test "so is pressing off from one, and the lamp is still sent off in case it glows" {
  var daemon = sample.new_daemon()
  daemon.report(0s, :night_began(lounge))
  daemon.report(0s, :motion(lounge))
  daemon.report(1m, switch(lounge, 2))
  daemon.report(2m, switch(lounge, 0))
  expect daemon.manual_at(2m, lounge) == 0
  daemon.report(11m + 5s, :motion(lounge))
  expect daemon.manual_at(21m + 5s - 1ms, lounge) == 0
  expect daemon.commands(lounge) == [(0s, 10), (21m + 5s, 0)]
}

test "a wave doesn't bring that level back" {
  var daemon = sample.new_daemon()
  daemon.report(0s, :night_began(bedroom))
  daemon.report(1m, switch(bedroom, 2))
  daemon.report(2m, switch(bedroom, 0))
  daemon.report(12m + 5s, :motion(bedroom))
  expect daemon.commands(bedroom) == [(12m, 0)]
}

test "a lamp that's pressed off from a low level needs no further off, once it's sent one" {
  var daemon = sample.new_daemon()
  daemon.report(1m, :motion(lounge))
  daemon.report(1m + 200ms, switch(lounge, 2))
  daemon.report(1m + 400ms, switch(lounge, 0))
  for at in [1m + 400ms, 1m + 2s, 11m + 399ms] { expect daemon.manual_at(at, lounge) == 0 }
  expect daemon.status_at(11m + 400ms, lounge).presence == :empty
  expect daemon.commands(lounge) == [(1m, 80), (1m + 1s, 0)]
}

test "a lamp that's pressed off from beyond the tolerance can't be glowing" {
  var daemon = sample.new_daemon()
  daemon.report(1m, switch(lounge, 3))
  daemon.report(2m, switch(lounge, 0))
  expect daemon.commands(lounge) == []
}

test "a report of 0 counts as a lit level until the end of its window, and no later" {
  var daemon = sample.new_daemon(RoomPlan { ..sample_room, warning_level: 2 })
  late = each(0s, 1ms)
  daemon.report(1m, :motion(lounge))
  daemon.report(10m + 40s + late, switch(lounge, 0))
  expect daemon.status_at(10m + 41s, lounge).level == if late == 0s { 2 } else { 0 }
  expect daemon.status_at(10m + 41s, lounge).is_manual == (late == 1ms)
}

test "and so does a report of on as off" {
  var daemon = sample.new_daemon()
  late = each(0s, 1ms)
  daemon.report(1m, :motion(lounge))
  daemon.report(11m + 10s + late, switch(lounge, 2))
  expect daemon.manual_at(11m + 12s, lounge) == if late == 0s { none } else { 2 }
}

// The lounge is sent 80 at 0s, and its switch says only what the test reports.
fn entered_silent_lounge(room: RoomPlan) -> Daemon {
  var daemon = sample.new_daemon(room, silent)
  daemon.report(0s, :motion(lounge))
  daemon
}

test "a lamp that reports on in an empty room is sent off, though that counts as off" {
  var daemon = entered_silent_lounge(RoomPlan { ..sample_room, resends: 0 })
  expect daemon.manual_after(10m + 5s, lounge, each(1, 2)) is none
  expect daemon.status(lounge).presence == :empty
  expect daemon.commands(lounge)[2..] == [(10m, 0), (10m + 5s, 0)]
}

test "in an occupied room it's left alone until the room empties" {
  var daemon = entered_silent_lounge(RoomPlan { ..sample_room, resends: 0 })
  daemon.report(1m, daylight(lounge, 900))
  expect daemon.manual_after(1m + 1s, lounge, 2) is none
  expect daemon.commands(lounge) == [(0s, 80), (1m, 0), (10m, 0)]
}

test "after off's window it's a press of its own level, however the light came to be off" {
  var daemon = entered_silent_lounge(RoomPlan { ..sample_room, resends: 0 })
  daemon.report(1s, daylight(lounge, 900))
  for level in [u8(79), 0, 79] { daemon.report(2s, switch(lounge, level)) }
  if each(false, true) { expect daemon.manual_after(30s, lounge, 0) == 0 }
  expect daemon.manual_after(1m, lounge, 2) == 2
  expect daemon.commands(lounge) == [(0s, 80), (1s, 0), (11m, 0)]
}

test "a lost off is sent again if the switch repeats a low warning level, rounded" {
  var daemon = entered_silent_lounge(RoomPlan { ..sample_room, warning_level: 3 })
  for (at, level) in [(1s, 79), (9m + 31s, 2), (10m + 1s, 2), (10m + 2s, 0)] {
    expect daemon.manual_after(at, lounge, u8(level)) is none
  }

  expect daemon.commands(lounge) == [(0s, 80), (9m + 30s, 3), (10m, 0), (10m + 1s, 0)]
}

test "a level that's rounded down to off is still an echo" {
  var daemon = entered_silent_lounge(RoomPlan { ..sample_room, warning_level: 1 })
  daemon.report(1s, switch(lounge, 79))
  expect daemon.manual_after(9m + 31s, lounge, 0) is none
  daemon.report(10m + 1s, switch(lounge, 0))
  expect daemon.commands(lounge) == [(0s, 80), (9m + 30s, 1), (10m, 0)]
}

// The light is sent 2 at 9m 30s, 0 at 10m and 80 a second later. All three can still echo, and a
// report of 1 counts as off.
fn waved_after_low_warning() -> Daemon {
  var daemon =
    entered_silent_lounge(RoomPlan { ..sample_room, warning_level: 2, echo_window_ms: 60_000 })
  daemon.report(1s, switch(lounge, 79))
  daemon.report(10m + 1s, :motion(lounge))
  daemon.report(10m + 2s, switch(lounge, 79))
  daemon
}

test "a report of on that counts as off doesn't cost the next warning" {
  var daemon = waved_after_low_warning()
  for level in each([u8(1), 0], [u8(0), 1], [u8(1), 1]) {
    expect daemon.manual_after(10m + 3s, lounge, level) is none
  }

  expect daemon.commands(lounge)[3..6] == [(10m + 1s, 80), (24m + 31s, 2), (25m + 1s, 0)]
}

test "a second report of 0 still does, since the lamp may have been pressed off" {
  var daemon = waved_after_low_warning()
  for level in [u8(1), 0, 0] { daemon.report(10m + 3s, switch(lounge, level)) }
  expect daemon.commands(lounge)[3..5] == [(10m + 1s, 80), (25m + 1s, 0)]
}

// The lounge is sent 80 at 1m, 20 at 10m 30s and off at 11m. Each off is answered with 1.
fn glowing(room: RoomPlan = sample_room) -> Daemon {
  var daemon = sample.new_daemon(room, Radio { off_rounding: :by(1) })
  daemon.report(1m, :motion(lounge))
  daemon
}

test "a dimmer that answers off with 1 is sent one more off and its resends, and no more" {
  var daemon = glowing()
  for second in 60..720 { expect daemon.manual_at(1s * second, lounge) is none }
  expect daemon.sent(lounge).size == 6
  expect daemon.commands(lounge)[..3] == [(1m, 80), (10m + 30s, 20), (11m, 0)]
  expect daemon.commands(lounge)[3..] == [(11m + 1s, 0), (11m + 11s + 1ms, 0), (11m + 21s + 2ms, 0)]
}

test "with no resends, that off is the last" {
  var daemon = glowing(RoomPlan { ..sample_room, resends: 0 })
  daemon.wait_until(11m + 5s)
  expect daemon.sent(lounge) == [(1m, 80), (10m + 30s, 20), (11m, 0), (11m + 1s, 0)]
  expect daemon.is_quiet()
}

test "any other report ends the row, so the next report of on calls for off again" {
  var daemon = glowing(RoomPlan { ..sample_room, resends: 0 })
  daemon.report(11m + 3s, switch(lounge, 0))
  daemon.report(11m + 5s, switch(lounge, 2))
  daemon.report(20m, :motion(lounge))
  expect daemon.sent(lounge)[2..5] == [(11m, 0), (11m + 1s, 0), (11m + 5s, 0)]
  expect daemon.commands(lounge)[5..] == [(20m, 80), (29m + 30s, 20), (30m, 0), (30m + 1s, 0)]
}

test "in an occupied room, off is resent too, and that's the further off" {
  var daemon = glowing()
  daemon.report(2m, daylight(lounge, 900))
  daemon.wait_until(3m)
  expect daemon.sent(lounge) == [(1m, 80), (2m, 0), (2m + 10s + 1ms, 0), (2m + 20s + 2ms, 0)]
  expect daemon.commands(lounge).size == 4
}

test "such an answer still shows that off has undone my press" {
  var daemon = glowing()
  daemon.report(11m + 200ms, switch(lounge, 60))
  daemon.wait_until(12m)
  expect daemon.sent(lounge)[2..] == [(11m, 0), (11m + 1s, 60)]
}

test "an answer to off that counts as a low warning level gets a new off, until its window ends" {
  plan = RoomPlan { ..sample_room, echo_window_ms: 40_000 }
  var daemon = sample.new_daemon(plan, Radio { off_rounding: :by(2) })
  daemon.report(0s, :night_began(lounge))
  daemon.report(1m, :motion(lounge))

  commands = daemon.commands(lounge)
  expect commands[..2] == [(1m, 10), (10m + 30s, 3)]
  expect commands[2..14] == List.filled_by(12, second => (11m + 1s * second, u8(0)))
  expect commands[14..] == [(11m + 51s + 1ms, 0), (12m + 31s + 2ms, 0)]
}

test "a glow after off's own echo may be a press, so a lost command isn't resent" {
  has_glowed = each(true, false)
  var daemon = sample.new_daemon()
  daemon.report(1m, :motion(lounge))
  daemon.wait_until(11m + 3s)
  daemon.lose_next_command(lounge)
  daemon.report(11m + 3s, :motion(lounge))
  if has_glowed { daemon.report(11m + 5s, switch(lounge, 1)) }
  expect daemon.manual_at(11m + 20s, lounge) is none

  var expected: List<(Duration, u8)> = [(1m, 80), (10m + 30s, 20), (11m, 0), (11m + 3s, 80)]
  if not has_glowed { expected.push((11m + 13s + 1ms, 80)) }
  expect daemon.commands(lounge) == expected + [(25m + 33s, 20), (26m + 3s, 0)]
}
