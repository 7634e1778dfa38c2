// Levels that are within the tolerance of off.

import ../plan { RoomPlan }
import ./support/daemon { switch }
import ./support/sample { bedroom, lounge, sample_room }

test "dialing from off to a low level is my choice" {
  var daemon = sample.new_daemon()
  level: u8 = each(1, 2)
  daemon.report(1m, switch(lounge, level))
  expect daemon.status_at(1m, lounge).presence == :likely and daemon.manual_at(1m, lounge) == level
  expect daemon.commands(lounge) == [(11m, 0)]
}

test "so is pressing off from one, and the lamp is still sent off in case it glows" {
  var daemon = sample.new_daemon()
  daemon.report(0s, :night_began(lounge))
  daemon.report(0s, :motion(lounge))
  daemon.report(1m, switch(lounge, 2))
  daemon.report(2m, switch(lounge, 0))
  expect daemon.manual_at(2m, lounge) == 0
  daemon.report(11m + 5s, :motion(lounge))
  expect daemon.manual_at(21m + 5s - 1ms, lounge) == 0
  expect daemon.commands(lounge) == [(0s, 10), (21m + 5s, 0)]
}

test "a wave doesn't bring that level back" {
  var daemon = sample.new_daemon()
  daemon.report(0s, :night_began(bedroom))
  daemon.report(1m, switch(bedroom, 2))
  daemon.report(2m, switch(bedroom, 0))
  daemon.report(12m + 5s, :motion(bedroom))
  expect daemon.commands(bedroom) == [(12m, 0)]
}

test "a lamp that's pressed off from beyond the tolerance can't be glowing" {
  var daemon = sample.new_daemon()
  daemon.report(1m, switch(lounge, 3))
  daemon.report(2m, switch(lounge, 0))
  expect daemon.commands(lounge) == []
}

test "a report of 0 counts as a lit level until the end of its window, and no later" {
  var daemon = sample.new_daemon(RoomPlan { ..sample_room, warning_level: 2 })
  late = each(0s, 1ms)
  daemon.report(1m, :motion(lounge))
  daemon.report(10m + 40s + late, switch(lounge, 0))
  expect daemon.status_at(10m + 41s, lounge).level == if late == 0s { 2 } else { 0 }
  expect daemon.status_at(10m + 41s, lounge).is_manual == (late == 1ms)
}

test "and so does a report of on as off" {
  var daemon = sample.new_daemon()
  late = each(0s, 1ms)
  daemon.report(1m, :motion(lounge))
  daemon.report(11m + 10s + late, switch(lounge, 2))
  expect daemon.manual_at(11m + 12s, lounge) == if late == 0s { none } else { 2 }
}
