// When daylight turns an automatic light on or off.

import ./support/daemon { daylight }
import ./support/home { hall, study, study_door }

test "a bright room is occupied but not lit" {
  var daemon = home.new_daemon()
  daemon.report(0s, daylight(study, 301))
  daemon.report(1m, :motion(study))
  expect daemon.status(study).presence == :likely
  expect daemon.commands(study) == []
}

test "dusk lights only the rooms that are occupied" {
  var daemon = home.new_daemon()
  for room in [hall, study] { daemon.report(0s, daylight(room, 500)) }
  daemon.report(0s, :motion(study))
  daemon.report(1m, daylight(study, 101))
  for room in [hall, study] { daemon.report(2m, daylight(room, 100)) }
  expect daemon.commands(study) == [(2m, 80), (9m + 30s, 20), (10m, 0)]
  expect daemon.commands(hall) == []
}

test "readings between the two thresholds don't make the light flicker" {
  var daemon = home.new_daemon()
  daemon.report(0s, :motion(study))
  for minute, lux in [90, 300, 99, 250, 301, 101, 299] {
    daemon.report(1m * minute, daylight(study, u32(lux)))
  }

  expect daemon.commands(study) == [(0s, 80), (4m, 0)]
}

test "a light isn't turned on just to give a warning" {
  var daemon = home.new_daemon()
  daemon.report(0s, daylight(study, 500))
  daemon.report(0s, :motion(study))
  daemon.report(9m + 40s, daylight(study, 0))
  expect daemon.commands(study) == []
}

test "motion after daylight put the light out isn't a wave" {
  var daemon = home.new_daemon()
  daemon.report(0s, :motion(study))
  daemon.report(1m, daylight(study, 500))
  daemon.report(each(1m + 5s, 9m + 40s), :motion(study))
  expect daemon.status(study).learned_ms == 0
}

test "nor is it when a newcomer lets the daylight in during the warning" {
  var daemon = home.new_daemon()
  daemon.report(0s, :motion(study))
  daemon.report(5s, :door_closed(study_door))
  daemon.report(9m + 40s, :door_opened(study_door))
  daemon.report(9m + 41s, daylight(study, 500))
  daemon.report(9m + 42s, :motion(study))
  expect daemon.status(study).learned_ms == 0
}
