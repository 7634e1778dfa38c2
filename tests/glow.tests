// A dimmer that answers off with a low level.

import ../plan { RoomPlan }
import ./support/daemon { Daemon, daylight, switch }
import ./support/radio { Radio }
import ./support/sample { lounge, sample_room }

// The lounge is sent 80 at 1m, 20 at 10m 30s and off at 11m. Each off is answered with 1.
fn glowing(room: RoomPlan = sample_room) -> Daemon {
  var daemon = sample.new_daemon(room, Radio { off_rounding: :by(1) })
  daemon.report(1m, :motion(lounge))
  daemon
}

test "it's sent one more off, which is resent as the plan says, and then it's left alone" {
  var daemon = glowing()
  for second in 60..720 { expect daemon.manual_at(1s * second, lounge) is none }
  expect daemon.sent(lounge).size == 6
  expect daemon.commands(lounge)[..3] == [(1m, 80), (10m + 30s, 20), (11m, 0)]
  expect daemon.commands(lounge)[3..] == [(11m + 1s, 0), (11m + 11s + 1ms, 0), (11m + 21s + 2ms, 0)]
}

test "with no resends, that off is the last" {
  var daemon = glowing(RoomPlan { ..sample_room, resends: 0 })
  daemon.wait_until(11m + 5s)
  expect daemon.sent(lounge) == [(1m, 80), (10m + 30s, 20), (11m, 0), (11m + 1s, 0)]
  expect daemon.is_quiet()
}

test "any other report ends the row, so the next report of on calls for off again" {
  var daemon = glowing(RoomPlan { ..sample_room, resends: 0 })
  daemon.report(11m + 3s, switch(lounge, 0))
  daemon.report(11m + 5s, switch(lounge, 2))
  daemon.report(20m, :motion(lounge))
  expect daemon.sent(lounge)[2..5] == [(11m, 0), (11m + 1s, 0), (11m + 5s, 0)]
  expect daemon.commands(lounge)[5..] == [(20m, 80), (29m + 30s, 20), (30m, 0), (30m + 1s, 0)]
}

test "in an occupied room, off is resent too, and that's the further off" {
  var daemon = glowing()
  daemon.report(2m, daylight(lounge, 900))
  daemon.wait_until(3m)
  expect daemon.sent(lounge) == [(1m, 80), (2m, 0), (2m + 10s + 1ms, 0), (2m + 20s + 2ms, 0)]
  expect daemon.commands(lounge).size == 4
}

test "such an answer still shows that off has undone my press" {
  var daemon = glowing()
  daemon.report(11m + 200ms, switch(lounge, 60))
  daemon.wait_until(12m)
  expect daemon.sent(lounge)[2..] == [(11m, 0), (11m + 1s, 60)]
}
