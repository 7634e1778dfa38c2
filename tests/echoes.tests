// Which reports are echoes, and what follows when a press is taken for one.

import ../plan { RoomPlan }
import ./support/daemon { Daemon, daylight, switch }
import ./support/home { hall, lounge, study, usual_room }

// The light is sent 80 at 0s, 20 at 9m 30s, and 80 again a second later.
fn dimmed_and_waved() -> Daemon {
  var daemon = home.new_daemon()
  daemon.report(0s, :motion(study))
  daemon.report(9m + 31s, :motion(study))
  daemon
}

test "echoes aren't manual, in any order and however often they come" {
  var daemon = dimmed_and_waved()
  for second in 32..36 { daemon.report(9m + 1s * second, switch(study, each(20, 80))) }
  expect not daemon.status(study).is_manual
  expect daemon.commands(study)[3..] == [(24m + 1s, 20), (24m + 31s, 0)]
}

test "an overtaken command can echo until the end of its window, and no later" {
  var daemon = dimmed_and_waved()
  late = each(0s, 1ms)
  daemon.report(9m + 40s + late, switch(study, 20))
  expect daemon.status(study).is_manual == (late == 1ms)
}

test "the latest command's echo is known however late it is" {
  var daemon = dimmed_and_waved()
  daemon.report(20m, switch(study, 80))
  expect not daemon.status(study).is_manual
}

test "a press of another level is manual while echoes are due" {
  var daemon = dimmed_and_waved()
  daemon.report(9m + 32s, switch(study, each(0, 21, 100)))
  expect daemon.status(study).is_manual
}

test "one room's command doesn't explain another room's report" {
  var daemon = home.new_daemon()
  daemon.report(0s, :motion(study))
  daemon.report(1s, switch(hall, 80))
  expect daemon.status(hall).is_manual
}

test "an echo that comes after a press doesn't replace it" {
  var daemon = home.new_daemon()
  daemon.report(0s, :motion(study))
  daemon.report(1s, switch(study, 45))
  daemon.report(2s, switch(study, 80))
  expect daemon.status(study).is_manual and daemon.status(study).level == 45
  expect daemon.commands(study) == [(0s, 80), (2s, 45), (10m + 1s, 0)]
}

test "an echo doesn't bring an empty room back to life" {
  var daemon = home.new_daemon()
  daemon.report(0s, :motion(study))
  daemon.report(10m + 1s, switch(study, 0))
  expect daemon.status(study).presence == :empty
}

test "a press to on that's taken for an echo doesn't leave the light burning" {
  var daemon = home.new_daemon()
  (has_echoed, event) = (each(false, true), each(switch(study, 0), daylight(study, 900)))
  daemon.report(0s, :motion(study))
  if has_echoed { daemon.report(0s, switch(study, 80)) }
  daemon.report(1s, event)
  daemon.report(2s, switch(study, 80))

  // If it's taken for the first echo, it seems to have undone the press of off.
  off_at = if event is :daylight(_) { 10m } else if has_echoed { 10m + 1s } else { 2s }
  expect daemon.commands(study).last() == (off_at, 0)
}

// The lounge is sent 80 at 0s, 20 at 9m 30s and 0 at 10m, and 20 can echo until 10m 30s.
fn emptied_with_echoes_due() -> Daemon {
  var daemon = home.new_daemon(RoomPlan { ..usual_room, echo_window_ms: 60_000 })
  daemon.report(0s, :motion(lounge))
  daemon.report(10m, :tick)
  daemon
}

test "a light that's reported on in a room that's already empty is turned off again" {
  var daemon = emptied_with_echoes_due()
  daemon.report(10m + 2s, switch(lounge, 20))
  expect daemon.status(lounge).presence == :empty and not daemon.status(lounge).is_manual
  expect daemon.next_check is none
  expect daemon.commands(lounge) == [(0s, 80), (9m + 30s, 20), (10m, 0), (10m + 2s, 0)]
}

test "it's sent off once for each such report, and not for the echo of that" {
  var daemon = emptied_with_echoes_due()
  daemon.report(10m + 2s, switch(lounge, 20))
  daemon.report(10m + 3s, switch(lounge, 0))
  daemon.report(10m + 4s, :tick)
  daemon.report(10m + 30s, switch(lounge, 20))
  daemon.report(10m + 31s, switch(lounge, 0))
  expect daemon.commands(lounge)[3..] == [(10m + 2s, 0), (10m + 30s, 0)]
}

test "someone who insists on that level is obeyed once its window ends" {
  var daemon = emptied_with_echoes_due()
  daemon.report(10m + 30s, switch(lounge, 20))
  daemon.report(10m + 31s, switch(lounge, 20))
  expect daemon.status(lounge).is_manual
  expect daemon.commands(lounge)[3..] == [(10m + 30s, 0), (20m + 31s, 0)]
}

// The light is sent 0 at 10m, and 80 again a second later.
fn put_out_and_waved() -> Daemon {
  var daemon = home.new_daemon()
  daemon.report(0s, :motion(study))
  daemon.report(10m + 1s, :motion(study))
  daemon
}

test "a delayed echo of off doesn't cost the next warning, if the echo of on is early or lost" {
  var daemon = put_out_and_waved()
  if each(true, false) { daemon.report(10m + 2s, switch(study, 80)) }
  daemon.report(10m + 3s, switch(study, 0))
  expect daemon.commands(study)[4..] == [(24m + 31s, 20), (25m + 1s, 0)]
}

test "a press to off that's taken for an echo isn't undone by motion or the warning" {
  var daemon = put_out_and_waved()
  daemon.report(10m + 2s, switch(study, 0))
  daemon.report(10m + 5s, switch(study, 0))
  daemon.report(11m, :motion(study))
  expect daemon.commands(study)[3..] == [(10m + 1s, 80), (26m, 0)]
}

test "but the warning is given if the light has echoed since that it's on" {
  var daemon = put_out_and_waved()
  daemon.report(10m + 2s, switch(study, 0))
  daemon.report(10m + 5s, switch(study, 0))
  daemon.report(10m + 6s, switch(study, 80))
  expect daemon.commands(study)[4..] == [(24m + 31s, 20), (25m + 1s, 0)]
}

test "a light that's reported on again partway through the warning gets the rest of it" {
  var daemon = put_out_and_waved()
  daemon.report(10m + 2s, switch(study, 0))
  daemon.report(10m + 5s, switch(study, 0))
  daemon.report(24m + 41s, switch(study, 80))
  expect daemon.commands(study)[4..] == [(24m + 41s, 20), (25m + 1s, 0)]
}

test "someone whose press to off was taken for an echo can turn the light on again" {
  var daemon = put_out_and_waved()
  daemon.report(10m + 1s, switch(study, 0))
  daemon.report(10m + 2s, switch(study, 80))
  daemon.report(10m + 5s, switch(study, 0))
  daemon.report(24m + 41s, switch(study, 80))
  expect daemon.commands(study)[4..] == [(39m + 41s, 0)]
}

test "someone whose press to on was taken for an echo can turn it off, and dusk leaves it off" {
  var daemon = home.new_daemon()
  daemon.report(0s, :motion(study))
  daemon.report(0s, switch(study, 80))
  daemon.report(1s, daylight(study, 900))
  daemon.report(1s, switch(study, 0))
  daemon.report(3s, switch(study, 80))
  daemon.report(2m, switch(study, 0))
  daemon.report(3m, daylight(study, 0))
  expect daemon.commands(study) == [(0s, 80), (1s, 0)]
}

test "someone who flicked the light off and on as they came in can turn it off for the night" {
  var daemon = home.new_daemon()
  daemon.report(0s, :motion(study))
  daemon.report(1s, switch(study, 80))
  daemon.report(2s, switch(study, 0))
  daemon.report(3s, switch(study, 80))
  daemon.report(9m + 55s, switch(study, 0))
  daemon.report(10m + 5s, :motion(study))
  expect daemon.commands(study) == [(0s, 80)]
}

test "a switch that repeats its level after its echoes were reordered or lost isn't pressed" {
  var daemon = put_out_and_waved()
  if each(true, false) { daemon.report(10m + 2s, switch(study, 80)) }
  daemon.report(10m + 3s, switch(study, 0))
  for minute in 11..20 { daemon.report(1m * minute, switch(study, 80)) }
  expect daemon.commands(study)[4..] == [(24m + 31s, 20), (25m + 1s, 0)]
}
