// Lives random evenings with a real lamp, whose commands take up to 3s to reach it, in order, so
// that presses cross them. Its switch reports at once, so its last report is the lamp's level.

import random
import ../../presence { Event }
import ../support/daemon { Daemon, daylight, switch }
import ../support/home { hall }
import ../support/radio { Radio }
import ../support/sample { sample_room }

// `is_doubled` says that a level was on its way twice at once, so its second echo can't be told
// from a press.
fn handle_and_compare(edit daemon: Daemon, event: Event, edit is_doubled: Bool) {
  on_their_way = daemon.echoes.map(echo => echo.level)
  for change in daemon.handle(event).changes {
    if on_their_way.is_empty() { is_doubled = false }
    if on_their_way.has(change.level) { is_doubled = true }
  }

  if daemon.echoes.is_empty() and not is_doubled {
    expect daemon.status(hall).level == daemon.last_report(hall)
  }
}

test "once the commands have landed, the lamp is at the level that the status shows" (seed: u64) {
  var daemon = home.with_one_room(sample_room, Radio { delay: :in_order_up_to(3s), seed })
  var rng = random.new(seed +% 1), is_doubled = false
  if each(false, true) {
    handle_and_compare(edit daemon, :night_began(hall), edit is_doubled)
  }

  for _ in 0..200 {
    time = daemon.draw_time(edit rng, [1s, 3s, 30s, 700s])
    while daemon.next_due(time) is some(due) {
      handle_and_compare(edit daemon, due, edit is_doubled)
    }

    event: Event = match rng.below(4) {
      0 => :motion(hall)
      1 => daylight(hall, [u32(0), 900][rng.below(2)])
      else => {
        // A press of a level that was just sent is taken for an echo.
        level = [u8(0), 20, 45, 80][rng.below(4)]
        if daemon.has_sent_within(sample_room.echo_window_ms, hall, level) { continue }
        switch(hall, level)
      }
    }

    handle_and_compare(edit daemon, event, edit is_doubled)
  }
}
