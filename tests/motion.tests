// Motion, the quiet timeout and the next check.

import ../presence { Change, Decision }
import ./support/home { hall, lounge, new_director, study }

test "motion lights a room until its quiet timeout ends" {
  var daemon = home.new_daemon()
  daemon.report(1m, :motion(study))
  expect daemon.commands(study) == [(1m, 80), (10m + 30s, 20), (11m, 0)]
  expect daemon.commands(hall) == []
}

test "more motion restarts the timeout, and sends nothing" {
  var daemon = home.new_daemon()
  daemon.report(1m, :motion(study))
  daemon.report(5m, :motion(study))
  expect daemon.commands(study) == [(1m, 80), (14m + 30s, 20), (15m, 0)]
}

test "the next check is the earliest that any room needs" {
  var director = new_director()
  expect director.handle(0, :tick) == Decision { changes: [], next_check_ms: none }
  expect director.handle(1000, :motion(lounge)).next_check_ms == 571_000
  expect director.handle(2000, :motion(study)).next_check_ms == 571_000
  expect director.handle(571_000, :tick).next_check_ms == 572_000
  expect director.handle(572_000, :tick).next_check_ms == 601_000
  expect director.handle(601_000, :tick).next_check_ms == 602_000
}

test "a late call catches up without flicking a light off and on" {
  var director = new_director()
  _ = director.handle(0, :motion(study))
  _ = director.handle(0, :motion(lounge))
  expect director.handle(900_000, :motion(study)).changes == [Change { room: lounge, level: 0 }]
}
