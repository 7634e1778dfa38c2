// Someone who has switched off for the night.

import random
import ./support/daemon { Daemon, switch }
import ./support/sample { bedroom, lounge }

// The lamp is set to 60 by hand at night, goes out at 11m, and is waved back 3s later.
fn waved_back(room: Int = bedroom) -> Daemon {
  var daemon = sample.new_daemon()
  daemon.report(0s, :night_began(room))
  daemon.report(1m, switch(room, 60))
  daemon.report(11m + 3s, :motion(room))
  daemon
}

test "a lamp that may have been pressed off isn't brought back by turning over" {
  var daemon = waved_back()
  daemon.report(11m + 7s, switch(bedroom, 0))
  daemon.report(21m + 20s, :motion(bedroom))
  expect daemon.commands(bedroom) == [(11m, 0), (11m + 3s, 60), (21m + 3s, 0)]
}

test "that wave still gets the automatic light" {
  var daemon = waved_back(lounge)
  daemon.report(11m + 7s, switch(lounge, 0))
  daemon.report(21m + 20s, :motion(lounge))
  expect daemon.manual_at(21m + 20s, lounge) is none
  expect daemon.commands(lounge)[2..4] == [(21m + 3s, 0), (21m + 20s, 10)]
}

test "a lamp that wasn't pressed off is brought back, as is one that has been reported on since" {
  var daemon = waved_back()
  for level in each(List<u8>(), [0, 60]) { daemon.report(11m + 7s, switch(bedroom, level)) }
  daemon.report(21m + 20s, :motion(bedroom))
  expect daemon.commands(bedroom)
    == [(11m, 0), (11m + 3s, 60), (21m + 3s, 0), (21m + 20s, 60), (31m + 20s, 0)]
}

test "a press of off goes unnoticed while it could be the echo of a low level" {
  var daemon = sample.new_daemon()
  daemon.report(0s, :night_began(bedroom))
  daemon.report(1m, switch(bedroom, 2))
  daemon.report(11m + 7s, :motion(bedroom))
  daemon.report(11m + 12s, switch(bedroom, 0))
  daemon.report(21m + 20s, :motion(bedroom))
  expect daemon.commands(bedroom)[..4] == [(11m, 0), (11m + 7s, 2), (21m + 7s, 0), (21m + 20s, 2)]
}

test "once I've switched the lamp off at night, it stays off until I switch it on" (seed: u64) {
  var daemon = sample.new_daemon(), rng = random.new(seed), now = 0s
  var is_switched_off = false, sent_before = 0
  daemon.report(now, :night_began(bedroom))
  for _ in 0..300 {
    // Waiting for the next check brings motion and presses close to the room emptying.
    start = if rng.below(3) == 0 { daemon.next_check else now } else { now }
    now = start + Duration.from_ms(rng.below([3000, 8000, 40_000][rng.below(3)]))
    daemon.wait_until(now)
    if is_switched_off {
      expect daemon.sent(bedroom)[sent_before..].all(((_, sent)) => sent == 0)
    }

    // None of these presses crosses a command, or could be a rounded echo of 2.
    level = [u8(0), 0, 2, 5, 60][rng.below(5)]
    is_like_echo =
      level == 0 and daemon.sent(bedroom).any(((at, sent)) => sent == 2 and now - at <= 10s)
    if rng.below(2) == 0
        and level != daemon.last_report(bedroom)
        and daemon.echoes.is_empty()
        and not is_like_echo {
      (is_switched_off, sent_before) = (level == 0, daemon.sent(bedroom).size)
      daemon.report(now, switch(bedroom, level))
    } else {
      daemon.report(now, :motion(bedroom))
    }
  }
}
