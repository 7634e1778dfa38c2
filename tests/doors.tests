// When closed doors shut someone in, and what lets them out.

import ../presence { Director }
import ./support/home { front_door, garden_door, hall, study, study_door, usual_room }

test "motion after all the doors closed holds the room for its safety timeout" {
  var daemon = home.with_doors_closed()
  daemon.report(1m, :motion(study))
  expect daemon.status(study).presence == :shut_in
  expect daemon.commands(study).last() == (2h + 1m, 0)
}

test "more motion restarts the safety timeout" {
  var daemon = home.with_doors_closed()
  daemon.report(1m, :motion(study))
  daemon.report(1h, :motion(study))
  expect daemon.commands(study).last() == (3h, 0)
}

test "motion before the last door closed doesn't, even in the same millisecond" {
  var daemon = home.new_daemon()
  daemon.report(0s, :door_closed(garden_door))
  daemon.report(1m, :motion(study))
  daemon.report(1m, :door_closed(study_door))
  expect daemon.commands(study).last() == (11m, 0)
}

test "a door that was never reported counts as open" {
  var daemon = home.new_daemon()
  daemon.report(0s, :door_closed(each(study_door, garden_door)))
  daemon.report(1m, :motion(study))
  expect daemon.commands(study).last() == (11m, 0)
}

test "once a door opens, the quiet timeout runs from then, even if it closes again" {
  var daemon = home.with_doors_closed()
  daemon.report(1m, :motion(study))
  daemon.report(1h, :door_opened(study_door))
  daemon.report(1h + 5s, :door_closed(study_door))
  expect daemon.commands(study).last() == (1h + 10m, 0)
}

test "a door that opens doesn't put off the safety timeout" {
  var daemon = home.with_doors_closed()
  daemon.report(0s, :motion(study))
  daemon.report(2h - 1m, :door_opened(study_door))
  expect daemon.commands(study).last() == (2h, 0)
}

test "other rooms' doors, motion outside and repeated reports don't release the room" {
  var daemon = home.with_doors_closed()
  daemon.report(0s, :motion(study))
  daemon.report(1m, :door_opened(front_door))
  daemon.report(2m, :motion(hall))
  daemon.report(3m, :door_closed(study_door))
  expect daemon.commands(study).last() == (2h, 0)
}

test "a door alone doesn't light an empty room" {
  var daemon = home.with_doors_closed()
  daemon.report(1m, :door_opened(study_door))
  expect daemon.commands(study) == []
}

test "a room with no doors in the plan can't be left" {
  var director = Director([usual_room], [])
  _ = director.handle(0, :motion(0))
  expect director.status(0)?.presence == :shut_in
}
