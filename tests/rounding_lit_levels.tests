// Dimmers that round one lit level to another. rounding_near_off.tests has the levels beside off.

import ../plan { RoomPlan }
import ./support/daemon { Daemon, daylight, switch }
import ./support/home { hall, usual_room }

const rounding = RoomPlan { ..usual_room, resends: 2, tolerance: 2 }

// The light is sent 80 at 0s.
fn entered_hall(room: RoomPlan = rounding) -> Daemon {
  var daemon = home.with_one_room(room)
  daemon.report(0s, :motion(hall))
  daemon
}

test "a dimmer that rounds down is warned and put out like any other" {
  var daemon = entered_hall()
  expect daemon.manual_after(1s, hall, 79) is none
  daemon.report(9m + 30s - 1ms, :tick)
  expect daemon.status(hall).level == 80
  expect daemon.manual_after(9m + 31s, hall, 19) is none
  expect daemon.manual_after(10m + 1s, hall, 0) is none
  expect daemon.commands(hall) == [(0s, 80), (9m + 30s, 20), (10m, 0)]
}

test "a rounded repeat isn't a press, long after the window" {
  var daemon = entered_hall()
  for at in [1s, 5m] { expect daemon.manual_after(at, hall, 79) is none }
  expect daemon.commands(hall)[..2] == [(0s, 80), (9m + 30s, 20)]
}

test "a report at the edge of the tolerance is an echo" {
  var daemon = entered_hall()
  expect daemon.manual_after(1s, hall, each(78, 82)) is none
  expect daemon.commands(hall)[..2] == [(0s, 80), (9m + 30s, 20)]
}

test "one beyond it is a press, at its own level" {
  var daemon = entered_hall()
  level: u8 = each(77, 83)
  expect daemon.manual_after(1s, hall, level) == level
  expect daemon.commands(hall)[..2] == [(0s, 80), (10m + 1s, 0)]
}

test "so is a rounded echo, if the tolerance is left out" {
  var daemon = entered_hall(RoomPlan { ..usual_room, resends: 2 })
  expect daemon.manual_after(1s, hall, 79) == 79
  expect daemon.commands(hall)[..2] == [(0s, 80), (10m + 1s, 0)]
}

// The light is sent 80 at 0s, its warning level at 9m 30s, and 80 again at 9m 32s.
fn waved_with_warning_unechoed(room: RoomPlan = rounding) -> Daemon {
  var daemon = entered_hall(room)
  daemon.report(1s, switch(hall, 79))
  daemon.report(9m + 32s, :motion(hall))
  daemon
}

test "the warning's rounded echo doesn't end the wave's wait" {
  var daemon = waved_with_warning_unechoed()
  expect daemon.manual_after(9m + 33s, hall, 19) is none
  expect daemon.commands(hall)[..4]
    == [(0s, 80), (9m + 30s, 20), (9m + 32s, 80), (9m + 42s + 1ms, 80)]
}

test "after its window, the warning level isn't known" {
  var daemon = waved_with_warning_unechoed()
  expect daemon.manual_after(each(9m + 40s + 1ms, 9m + 41s), hall, 19) == 19
  expect daemon.commands(hall).filter(((_, level)) => level > 0)
    == [(0s, 80), (9m + 30s, 20), (9m + 32s, 80)]
}

test "a report counts as the nearest known level, and a tie goes to the light's own" {
  var daemon = waved_with_warning_unechoed(RoomPlan { ..rounding, warning_level: 76, tolerance: 3 })
  (level, next) = each((u8(78), (24m + 2s, u8(76))), (u8(77), (9m + 42s + 1ms, u8(80))))
  expect daemon.manual_after(9m + 33s, hall, level) is none
  expect daemon.commands(hall)[..4] == [(0s, 80), (9m + 30s, 76), (9m + 32s, 80), next]
}

test "any other tie goes to the lower" {
  var daemon = waved_with_warning_unechoed(RoomPlan { ..rounding, warning_level: 76 })
  daemon.report(9m + 33s, daylight(hall, 900))
  daemon.report(9m + 34s, switch(hall, 78))

  // That was the first echo of 76, so only another report of 76 ends the wait for off.
  (level, is_resent) = each((u8(76), false), (u8(80), true))
  daemon.report(9m + 35s, switch(hall, level))
  expect daemon.commands(hall).has((9m + 43s + 1ms, 0)) == is_resent
}

test "a lamp that's waved back at night keeps its level when that's rounded" {
  var daemon = home.with_one_room(rounding)
  daemon.report(0s, :night_began(hall))
  daemon.report(1m, switch(hall, 60))
  daemon.report(11m + 1s, switch(hall, 0))
  daemon.report(11m + 5s, :motion(hall))
  expect daemon.manual_after(11m + 6s, hall, 59) == 60
  expect daemon.commands(hall)[..3] == [(11m, 0), (11m + 5s, 60), (21m + 5s, 0)]
}

test "a dial that creeps is noticed once it's beyond the tolerance of the level that was set" {
  var daemon = entered_hall()
  expect daemon.manual_after(1m, hall, 45) == 45
  expect daemon.manual_after(2m, hall, 44) == 45
  expect daemon.manual_after(3m, hall, 43) == 45
  expect daemon.manual_after(4m, hall, 42) == 42
}

test "a switch that comes back near the light's level after the window is a press of that level" {
  var daemon = waved_with_warning_unechoed()
  for level in [u8(19), 79, 19] { daemon.report(9m + 33s, switch(hall, level)) }
  expect daemon.manual_after(10m, hall, 79) == 80
}

test "a report above 100 is refused, however near the light's level" {
  var daemon = entered_hall(RoomPlan { ..rounding, on_level: 100, tolerance: each(2, 5) })
  expect daemon.report(1s, switch(hall, 101)) fails :bad_level
  expect daemon.commands(hall)[..2] == [(0s, 100), (10s + 1ms, 100)]
}

test "an echo isn't a press, even if it counts as a manual level that the switch comes back to" {
  // The first echo comes ahead of the press, or 77 would be sent, and could then echo too.
  var daemon = entered_hall()
  daemon.report(1s, switch(hall, 80))
  for level in [u8(77), 80, 80] { expect daemon.manual_after(1s, hall, level) == 77 }

  // Only 78 could be an echo of 80, and a press restarts the timeout.
  (level, off_at) = each((u8(78), 10m + 1s), (u8(77), 10m + 5s))
  expect daemon.manual_after(5s, hall, level) == 77
  expect daemon.commands(hall)[..2] == [(0s, 80), (off_at, 0)]
}
