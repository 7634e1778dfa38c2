// Someone who has switched off for the night.

import random
import ./support/daemon { switch }
import ./support/sample { Sample, bedroom }

// The lamp is set to 60 by hand at night, goes out at 11m, and is waved back 3s later.
fn waved_back(room: Int = bedroom) -> Sample {
  var house = Sample(room)
  house.report(0s, :night_began(room))
  house.report(1m, switch(room, 60))
  house.report(11m + 3s, :motion(room))
  house
}

test "a lamp that may have been pressed off isn't brought back by turning over" {
  var house = waved_back()
  house.report(11m + 7s, switch(bedroom, 0))
  house.report(21m + 20s, :motion(bedroom))
  expect house.commands() == [(11m, 0), (11m + 3s, 60), (21m + 3s, 0)]
}

test "that wave still gets the automatic light" {
  var house = waved_back(sample.lounge)
  house.report(11m + 7s, switch(sample.lounge, 0))
  house.report(21m + 20s, :motion(sample.lounge))
  expect house.manual_at(21m + 20s) is none
  expect house.commands()[2..4] == [(21m + 3s, 0), (21m + 20s, 10)]
}

test "a lamp that wasn't pressed off is brought back, as is one that has been reported on since" {
  var house = waved_back()
  for level in each(List<u8>(), [0, 60]) { house.report(11m + 7s, switch(bedroom, level)) }
  house.report(21m + 20s, :motion(bedroom))
  expect house.commands()
    == [(11m, 0), (11m + 3s, 60), (21m + 3s, 0), (21m + 20s, 60), (31m + 20s, 0)]
}

test "a press of off goes unnoticed while it could be the echo of a low level" {
  var house = Sample(bedroom)
  house.report(0s, :night_began(bedroom))
  house.report(1m, switch(bedroom, 2))
  house.report(11m + 7s, :motion(bedroom))
  house.report(11m + 12s, switch(bedroom, 0))
  house.report(21m + 20s, :motion(bedroom))
  expect house.commands()[..4] == [(11m, 0), (11m + 7s, 2), (21m + 7s, 0), (21m + 20s, 2)]
}

test "once I've switched the lamp off at night, it stays off until I switch it on" (seed: u64) {
  var house = Sample(bedroom), rng = random.new(seed), now = 0s
  var is_switched_off = false, sent_before = 0
  house.report(now, :night_began(bedroom))
  for _ in 0..300 {
    // Waiting for the next check brings motion and presses close to the room emptying.
    start = if rng.below(3) == 0 { house.next_check else now } else { now }
    now = start + Duration.from_ms(rng.below([3000, 8000, 40_000][rng.below(3)]))
    house.wait_until(now)
    if is_switched_off {
      expect house.sent[sent_before..].all(((_, sent)) => sent == 0)
    }

    // None of these presses crosses a command, or could be a rounded echo of 2.
    level = [u8(0), 0, 2, 5, 60][rng.below(5)]
    is_like_echo = level == 0 and house.sent.any(((at, sent)) => sent == 2 and now - at <= 10s)
    if rng.below(2) == 0 and level != house.lamp and house.echoes.is_empty() and not is_like_echo {
      (is_switched_off, sent_before) = (level == 0, house.sent.size)
      house.report(now, switch(bedroom, level))
    } else {
      house.report(now, :motion(bedroom))
    }
  }
}
