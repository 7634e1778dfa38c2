// Manual settings, from the press until the room empties.

import ./support/daemon { daylight, switch }
import ./support/home { hall, study, study_door }

test "a light that's switched off stays off, however much someone moves" {
  var daemon = home.new_daemon()
  daemon.report(0s, :motion(study))
  daemon.report(1m, switch(study, 0))
  for minute in 2..60 { daemon.report(1m * minute, :motion(study)) }
  expect daemon.status(study).is_manual
  expect daemon.commands(study) == [(0s, 80)]
}

test "a manual level outlasts daylight, doors and the warning, and ends with the room" {
  var daemon = home.new_daemon()
  daemon.report(0s, :motion(study))
  daemon.report(1m, switch(study, 45))
  daemon.report(2m, daylight(study, 900))
  daemon.report(3m, :door_closed(study_door))
  daemon.report(4m, daylight(study, 0))
  expect daemon.commands(study) == [(0s, 80), (11m, 0)]
}

test "the next visit is automatic again" {
  var daemon = home.new_daemon()
  daemon.report(0s, :motion(study))
  daemon.report(1m, switch(study, each(0, 45)))
  daemon.report(1h, :motion(study))
  expect not daemon.status(study).is_manual
  expect daemon.commands(study).has((1h, 80))
}

test "so is one that a late call finds" {
  var director = home.new_director()
  _ = director.handle(0, switch(study, 45))
  expect director.handle(3_600_000, :motion(study)).changes.map(change => change.level) == [80]
}

test "a press shows that someone is there, but not that they're shut in" {
  var daemon = home.with_doors_closed()
  daemon.report(1m, switch(study, 100))
  expect daemon.commands(study) == [(11m, 0)]
  expect daemon.commands(hall) == []
}

test "a press by someone who is shut in restarts the safety timeout" {
  var daemon = home.with_doors_closed()
  daemon.report(0s, :motion(study))
  daemon.report(1h, switch(study, 45))
  expect daemon.commands(study) == [(0s, 80), (3h, 0)]
}

test "a switch that repeats its level doesn't keep the room occupied" {
  var daemon = home.new_daemon()
  for minute in 0..10 { daemon.report(1m * minute, switch(study, 45)) }
  daemon.report(20m, switch(study, 0))
  expect daemon.status(study).presence == :empty
  expect daemon.commands(study) == [(10m, 0)]
}

test "waving after a manual light goes out teaches the room, unless it was already off" {
  var daemon = home.new_daemon()
  (level, learned_ms) = each((u8(45), 300_000), (u8(0), 0))
  daemon.report(0s, :motion(study))
  daemon.report(1m, switch(study, level))
  daemon.report(11m + 5s, :motion(study))
  expect daemon.status(study).learned_ms == learned_ms
}
