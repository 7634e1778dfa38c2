// Rule 14, from a random state. The switch gives each command one echo, within the window and the
// tolerance, and rounds even off.

import random
import ../../plan { RoomPlan }
import ../support/daemon { daylight, switch }
import ../support/home { hall }
import ../support/radio { Radio, Rounding }
import ../support/sample { sample_room }

test "whatever came before, the commands end once there are only ticks and echoes" (seed: u64) {
  plan = RoomPlan {
    ..sample_room,
    echo_window_ms: each(10_000, 60_000),
    resends: each(0, 2),
    tolerance: each(2, 5),
  }

  var rng = random.new(seed)
  window = Duration.from_ms(plan.echo_window_ms)
  rounding: Rounding = if rng.below(2) == 0 {
    :by(rng.below(5) - 2)
  } else {
    :up_to(plan.tolerance)
  }

  var daemon = home.with_one_room(plan, Radio {
    delay: :up_to(window),
    lit_rounding: rounding,
    off_rounding: rounding,
    seed: seed +% 1,
  })

  for _ in 0..rng.below(30) {
    time = daemon.draw_time(edit rng, [3s, 30s])
    daemon.report(time, match rng.below(8) {
      0..=2 => :motion(hall)
      3 => daylight(hall, [u32(0), 900][rng.below(2)])
      4 => if rng.below(2) == 0 { :night_began(hall) } else { :night_ended(hall) }
      else => switch(hall, [u8(0), 1, 2, 4, 60][rng.below(5)])
    })
  }

  // A report of 0 among the echoes that are still to come may allow another off.
  daemon.wait_until(daemon.now + Duration.from_ms(plan.safety_timeout_ms) + window * 20)
  expect daemon.is_quiet()
}
