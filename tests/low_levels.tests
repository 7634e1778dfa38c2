// Levels that are within the tolerance of off.

import ../plan { RoomPlan }
import ./support/daemon { switch }
import ./support/sample { Sample, bedroom, lounge, sample_room }

test "dialing from off to a low level is my choice" {
  var house = Sample(lounge)
  level: u8 = each(1, 2)
  house.report(1m, switch(lounge, level))
  expect house.status_at(1m).presence == :likely and house.manual_at(1m) == level
  expect house.commands() == [(11m, 0)]
}

test "so is pressing off from one, and the lamp is still sent off in case it glows" {
  var house = Sample(lounge)
  house.report(0s, :night_began(lounge))
  house.report(0s, :motion(lounge))
  house.report(1m, switch(lounge, 2))
  house.report(2m, switch(lounge, 0))
  expect house.manual_at(2m) == 0
  house.report(11m + 5s, :motion(lounge))
  expect house.manual_at(21m + 5s - 1ms) == 0
  expect house.commands() == [(0s, 10), (21m + 5s, 0)]
}

test "a wave doesn't bring that level back" {
  var house = Sample(bedroom)
  house.report(0s, :night_began(bedroom))
  house.report(1m, switch(bedroom, 2))
  house.report(2m, switch(bedroom, 0))
  house.report(12m + 5s, :motion(bedroom))
  expect house.commands() == [(12m, 0)]
}

test "a lamp that's pressed off from beyond the tolerance can't be glowing" {
  var house = Sample(lounge)
  house.report(1m, switch(lounge, 3))
  house.report(2m, switch(lounge, 0))
  expect house.commands() == []
}

test "a report of 0 counts as a lit level until the end of its window, and no later" {
  var house = Sample(lounge, RoomPlan { ..sample_room, warning_level: 2 })
  late = each(0s, 1ms)
  house.report(1m, :motion(lounge))
  house.report(10m + 40s + late, switch(lounge, 0))
  expect house.status_at(10m + 41s).level == if late == 0s { 2 } else { 0 }
  expect house.status_at(10m + 41s).is_manual == (late == 1ms)
}

test "and so does a report of on as off" {
  var house = Sample(lounge)
  late = each(0s, 1ms)
  house.report(1m, :motion(lounge))
  house.report(11m + 10s + late, switch(lounge, 2))
  expect house.manual_at(11m + 12s) == if late == 0s { none } else { 2 }
}
