// Lives random nights with someone who has switched off the lamp to sleep.

import random
import ../../plan { RoomPlan }
import ../support/daemon { switch }
import ../support/home { study, study_door, usual_room }
import ../support/sample

test "a sleeper who turns over about every half hour is never lit" (seed: u64) {
  var daemon = home.with_doors_closed(RoomPlan { ..usual_room, night_level: 0 })
  var rng = random.new(seed), now = 2m
  if each(true, false) { daemon.report(0s, :door_opened(study_door)) }
  daemon.report(0s, :motion(study))
  daemon.report(each(30s, 1m), switch(study, 0))
  daemon.report(1m, :night_began(study))
  while now < 8h {
    daemon.report(now, :motion(study))
    now += Duration.from_ms(rng.below([1_800_000, 1_800_000, 1_800_000, 9_000_000][rng.below(4)]))
  }

  daemon.report(8h, :night_ended(study))
  expect daemon.commands(study) == [(0s, 80)]
}

test "once I've switched the lamp off at night, it stays off until I switch it on" (seed: u64) {
  room = sample.bedroom
  var daemon = sample.new_daemon(), rng = random.new(seed)
  var is_switched_off = false, sent_before = 0
  daemon.report(0s, :night_began(room))
  for _ in 0..300 {
    now = daemon.draw_time(edit rng, [3s, 8s, 40s])
    daemon.wait_until(now)
    sent = daemon.sent(room)
    if is_switched_off { expect sent[sent_before..].all(((_, level)) => level == 0) }

    // None of these presses crosses a command, or could be a rounded echo of 2.
    level = [u8(0), 0, 2, 5, 60][rng.below(5)]
    is_like_echo = level == 0 and daemon.has_sent_within(sample.sample_room.echo_window_ms, room, 2)
    is_clear = level != daemon.last_report(room) and daemon.echoes.is_empty() and not is_like_echo
    if rng.below(2) == 0 and is_clear {
      (is_switched_off, sent_before) = (level == 0, sent.size)
      daemon.report(now, switch(room, level))
    } else {
      daemon.report(now, :motion(room))
    }
  }
}
