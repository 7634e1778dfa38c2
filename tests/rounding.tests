import ../plan { RoomPlan }
import ./support/daemon { Daemon, daylight, switch }
import ./support/home { hall, usual_room }

const rounding = RoomPlan { ..usual_room, resends: 2, tolerance: 2 }

// The light is sent 80 at 0s.
fn walked_in(room: RoomPlan = rounding) -> Daemon {
  var daemon = home.with_one_room(room)
  daemon.report(0s, :motion(hall))
  daemon
}

// Reports a level, and returns the light's level if it's then manual.
fn manual_after(edit daemon: Daemon, at: Duration, level: u8) -> u8? {
  daemon.report(at, switch(hall, level))
  status = daemon.status(hall)
  if status.is_manual { status.level } else { none }
}

test "a dimmer that rounds down is warned and put out like any other" {
  var daemon = walked_in()
  expect manual_after(edit daemon, 1s, 79) is none
  daemon.report(9m + 30s - 1ms, :tick)
  expect daemon.status(hall).level == 80
  expect manual_after(edit daemon, 9m + 31s, 19) is none
  expect manual_after(edit daemon, 10m + 1s, 0) is none
  expect daemon.commands(hall) == [(0s, 80), (9m + 30s, 20), (10m, 0)]
}

test "a rounded repeat isn't a press, long after the window" {
  var daemon = walked_in()
  for at in [1s, 5m] { expect manual_after(edit daemon, at, 79) is none }
  expect daemon.commands(hall)[..2] == [(0s, 80), (9m + 30s, 20)]
}

test "a report at the edge of the tolerance is an echo" {
  var daemon = walked_in()
  expect manual_after(edit daemon, 1s, each(78, 82)) is none
  expect daemon.commands(hall)[..2] == [(0s, 80), (9m + 30s, 20)]
}

test "one beyond it is a press, at its own level" {
  var daemon = walked_in()
  level: u8 = each(77, 83)
  expect manual_after(edit daemon, 1s, level) == level
  expect daemon.commands(hall)[..2] == [(0s, 80), (10m + 1s, 0)]
}

test "so is a rounded echo, if the tolerance is left out" {
  var daemon = walked_in(RoomPlan { ..usual_room, resends: 2 })
  expect manual_after(edit daemon, 1s, 79) == 79
  expect daemon.commands(hall)[..2] == [(0s, 80), (10m + 1s, 0)]
}

// The light is sent 80 at 0s, its warning level at 9m 30s, and 80 again at 9m 32s.
fn waved_before_echo(room: RoomPlan = rounding) -> Daemon {
  var daemon = walked_in(room)
  daemon.report(1s, switch(hall, 79))
  daemon.report(9m + 32s, :motion(hall))
  daemon
}

test "the warning's rounded echo doesn't end the wave's wait" {
  var daemon = waved_before_echo()
  expect manual_after(edit daemon, 9m + 33s, 19) is none
  expect daemon.commands(hall)[..4]
    == [(0s, 80), (9m + 30s, 20), (9m + 32s, 80), (9m + 42s + 1ms, 80)]
}

test "after its window, the warning level isn't known" {
  var daemon = waved_before_echo()
  expect manual_after(edit daemon, each(9m + 40s + 1ms, 9m + 41s), 19) == 19
  expect daemon.commands(hall).filter(((_, level)) => level > 0)
    == [(0s, 80), (9m + 30s, 20), (9m + 32s, 80)]
}

test "a report counts as the nearest known level, and a tie goes to the light's own" {
  var daemon = waved_before_echo(RoomPlan { ..rounding, warning_level: 76, tolerance: 3 })
  (level, next) = each((u8(78), (24m + 2s, u8(76))), (u8(77), (9m + 42s + 1ms, u8(80))))
  expect manual_after(edit daemon, 9m + 33s, level) is none
  expect daemon.commands(hall)[..4] == [(0s, 80), (9m + 30s, 76), (9m + 32s, 80), next]
}

test "any other tie goes to the lower" {
  var daemon = waved_before_echo(RoomPlan { ..rounding, warning_level: 76 })
  daemon.report(9m + 33s, daylight(hall, 900))
  daemon.report(9m + 34s, switch(hall, 78))

  // That was the first echo of 76, so only another report of 76 ends the wait for off.
  (level, is_resent) = each((u8(76), false), (u8(80), true))
  daemon.report(9m + 35s, switch(hall, level))
  expect daemon.commands(hall).has((9m + 43s + 1ms, 0)) == is_resent
}

test "a lamp that's waved back at night keeps its level when that's rounded" {
  var daemon = home.with_one_room(rounding)
  daemon.report(0s, :night_began(hall))
  daemon.report(1m, switch(hall, 60))
  daemon.report(11m + 1s, switch(hall, 0))
  daemon.report(11m + 5s, :motion(hall))
  expect manual_after(edit daemon, 11m + 6s, 59) == 60
  expect daemon.commands(hall)[..3] == [(11m, 0), (11m + 5s, 60), (21m + 5s, 0)]
}

test "a dial that creeps is noticed once it's beyond the tolerance of the level that was set" {
  var daemon = walked_in()
  expect manual_after(edit daemon, 1m, 45) == 45
  expect manual_after(edit daemon, 2m, 44) == 45
  expect manual_after(edit daemon, 3m, 43) == 45
  expect manual_after(edit daemon, 4m, 42) == 42
}

test "a switch that comes back near the light's level after the window is a press of that level" {
  var daemon = waved_before_echo()
  for level in [u8(19), 79, 19] { daemon.report(9m + 33s, switch(hall, level)) }
  expect manual_after(edit daemon, 10m, 79) == 80
}

test "a report above 100 is refused, however near the light's level" {
  var daemon = walked_in(RoomPlan { ..rounding, on_level: 100, tolerance: each(2, 5) })
  expect daemon.report(1s, switch(hall, 101)) fails :bad_level
  expect daemon.commands(hall)[..2] == [(0s, 100), (10s + 1ms, 100)]
}

test "a lamp that reports on in an empty room is sent off, though that counts as off" {
  var daemon = walked_in(RoomPlan { ..rounding, resends: 0 })
  expect manual_after(edit daemon, 10m + 5s, each(1, 2)) is none
  expect daemon.status(hall).presence == :empty
  expect daemon.commands(hall)[2..] == [(10m, 0), (10m + 5s, 0)]
}

test "in an occupied room it's left alone until the room empties" {
  var daemon = walked_in(RoomPlan { ..rounding, resends: 0 })
  daemon.report(1m, daylight(hall, 900))
  expect manual_after(edit daemon, 1m + 1s, 2) is none
  expect daemon.commands(hall) == [(0s, 80), (1m, 0), (10m, 0)]
}

test "after off's window it's a press of its own level, however the light came to be off" {
  var daemon = walked_in(RoomPlan { ..rounding, resends: 0 })
  daemon.report(1s, daylight(hall, 900))
  for level in [u8(79), 0, 79] { daemon.report(2s, switch(hall, level)) }
  if each(false, true) { expect manual_after(edit daemon, 30s, 0) == 0 }
  expect manual_after(edit daemon, 1m, 2) == 2
  expect daemon.commands(hall) == [(0s, 80), (1s, 0), (11m, 0)]
}

test "a lost off is sent again if the switch repeats a low warning level, rounded" {
  var daemon = walked_in(RoomPlan { ..rounding, warning_level: 3 })
  for (at, level) in [(1s, 79), (9m + 31s, 2), (10m + 1s, 2), (10m + 2s, 0)] {
    expect manual_after(edit daemon, at, u8(level)) is none
  }

  expect daemon.commands(hall) == [(0s, 80), (9m + 30s, 3), (10m, 0), (10m + 1s, 0)]
}

test "a level that's rounded down to off is still an echo" {
  var daemon = walked_in(RoomPlan { ..rounding, warning_level: 1 })
  daemon.report(1s, switch(hall, 79))
  expect manual_after(edit daemon, 9m + 31s, 0) is none
  daemon.report(10m + 1s, switch(hall, 0))
  expect daemon.commands(hall) == [(0s, 80), (9m + 30s, 1), (10m, 0)]
}

// The light is sent 2 at 9m 30s, 0 at 10m and 80 a second later. All three can still echo, and a
// report of 1 counts as off.
fn put_out_and_waved() -> Daemon {
  var daemon = walked_in(RoomPlan { ..rounding, warning_level: 2, echo_window_ms: 60_000 })
  daemon.report(1s, switch(hall, 79))
  daemon.report(10m + 1s, :motion(hall))
  daemon.report(10m + 2s, switch(hall, 79))
  daemon
}

test "a report of on that counts as off doesn't cost the next warning" {
  var daemon = put_out_and_waved()
  for level in each([u8(1), 0], [u8(0), 1], [u8(1), 1]) {
    expect manual_after(edit daemon, 10m + 3s, level) is none
  }

  expect daemon.commands(hall)[3..6] == [(10m + 1s, 80), (24m + 31s, 2), (25m + 1s, 0)]
}

test "a second report of 0 still does, since the lamp may have been pressed off" {
  var daemon = put_out_and_waved()
  for level in [u8(1), 0, 0] { daemon.report(10m + 3s, switch(hall, level)) }
  expect daemon.commands(hall)[3..5] == [(10m + 1s, 80), (25m + 1s, 0)]
}

test "an echo isn't a press, even if it counts as a manual level that the switch comes back to" {
  // The first echo comes ahead of the press, or 77 would be sent, and could then echo too.
  var daemon = walked_in()
  daemon.report(1s, switch(hall, 80))
  for level in [u8(77), 80, 80] { expect manual_after(edit daemon, 1s, level) == 77 }

  // Only 78 could be an echo of 80, and a press restarts the timeout.
  (level, off_at) = each((u8(78), 10m + 1s), (u8(77), 10m + 5s))
  expect manual_after(edit daemon, 5s, level) == 77
  expect daemon.commands(hall)[..2] == [(0s, 80), (off_at, 0)]
}
