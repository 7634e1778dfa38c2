// A dimmer that answers off with a low level.

import ../plan { RoomPlan }
import ./home { daylight, switch }
import ./sample { Sample, lounge, sample_room }

// The lounge is sent 80 at 1m, 20 at 10m 30s and off at 11m. Each off is answered with 1.
fn glowing(room: RoomPlan = sample_room) -> Sample {
  var house = Sample(lounge, room)
  house.echo_of_off = 1
  house.report(1m, :motion(lounge))
  house
}

test "it's sent one more off, which is resent as the plan says, and then it's left alone" {
  var house = glowing()
  for second in 60..720 { expect house.manual_at(1s * second) is none }
  expect house.sent.size == 6
  expect house.commands()[..3] == [(1m, 80), (10m + 30s, 20), (11m, 0)]
  expect house.commands()[3..] == [(11m + 1s, 0), (11m + 11s + 1ms, 0), (11m + 21s + 2ms, 0)]
}

test "with no resends, that off is the last" {
  var house = glowing(RoomPlan { ..sample_room, resends: 0 })
  house.wait_until(11m + 5s)
  expect house.sent == [(1m, 80), (10m + 30s, 20), (11m, 0), (11m + 1s, 0)]
  expect house.next_check is none and house.echoes.is_empty()
}

test "any other report ends the row, so the next report of on calls for off again" {
  var house = glowing(RoomPlan { ..sample_room, resends: 0 })
  house.report(11m + 3s, switch(lounge, 0))
  house.report(11m + 5s, switch(lounge, 2))
  house.report(20m, :motion(lounge))
  expect house.sent[2..5] == [(11m, 0), (11m + 1s, 0), (11m + 5s, 0)]
  expect house.commands()[5..] == [(20m, 80), (29m + 30s, 20), (30m, 0), (30m + 1s, 0)]
}

test "in an occupied room, off is resent too, and that's the further off" {
  var house = glowing()
  house.report(2m, daylight(lounge, 900))
  house.wait_until(3m)
  expect house.sent == [(1m, 80), (2m, 0), (2m + 10s + 1ms, 0), (2m + 20s + 2ms, 0)]
  expect house.commands().size == 4
}

test "such an answer still shows that off has undone my press" {
  var house = glowing()
  house.report(11m + 200ms, switch(lounge, 60))
  house.wait_until(12m)
  expect house.sent[2..] == [(11m, 0), (11m + 1s, 60)]
}
