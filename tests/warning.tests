// The dimming before a timeout puts a light out.

import ../plan { RoomPlan }
import ./support/home { hall, lounge, study, study_door, usual_room }

test "the light dims before it goes out" {
  var daemon = home.new_daemon()
  daemon.report(0s, :motion(study))
  expect daemon.commands(study) == [(0s, 80), (9m + 30s, 20), (10m, 0)]
}

test "a wave brings it back" {
  var daemon = home.new_daemon()
  daemon.report(0s, :motion(study))
  daemon.report(9m + 40s, :motion(study))
  expect daemon.commands(study)[..3] == [(0s, 80), (9m + 30s, 20), (9m + 40s, 80)]
}

test "the safety timeout has a warning too, which a door doesn't cut short" {
  var daemon = home.with_doors_closed()
  daemon.report(0s, :motion(study))
  daemon.report(2h - 20s, :door_opened(study_door))
  expect daemon.commands(study) == [(0s, 80), (2h - 30s, 20), (2h, 0)]
}

test "so does the exit timeout" {
  var daemon = home.new_daemon()
  daemon.report(0s, :motion(lounge))
  daemon.report(5s, :motion(hall))
  expect daemon.commands(lounge) == [(0s, 80), (1m + 35s, 20), (2m + 5s, 0)]
}

test "a light that can't dim can do without a warning" {
  var daemon = home.new_daemon(RoomPlan { ..usual_room, warning_ms: 0, warning_level: 0 })
  daemon.report(0s, :motion(study))
  expect daemon.commands(study) == [(0s, 80), (10m, 0)]
}
