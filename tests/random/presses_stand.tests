// Lives random evenings with a real lamp, whose switch reports each change at once. What counts as
// a choice is judged by what the lamp did, and not by the level that the director believes it has.

import random
import ../../presence { Event }
import ../support/daemon { Daemon, daylight, switch }
import ../support/home { study, usual_room }
import ../support/radio { instant }

// A chosen level is sent nothing until `left_alone_until`, and no echo ever calls for a command.
fn wait_undisturbed(edit daemon: Daemon, time: Duration, left_alone_until: Duration) {
  while daemon.next_due(time) is some(event) {
    changes = daemon.handle(event).changes
    expect changes == [] or (event is :tick and daemon.now >= left_alone_until)
  }
}

test "a press that changes the lamp stands, unless its level was just sent" (seed: u64) {
  var daemon = home.new_daemon(radio: instant), rng = random.new(seed), left_alone_until = 0s
  for _ in 0..300 {
    wait_undisturbed(edit daemon, daemon.draw_time(edit rng, [3s, 3s, 30s, 700s]), left_alone_until)

    var choice: u8? = none
    event: Event = match rng.below(4) {
      0 => :motion(study)
      1 => daylight(study, [u32(0), 900][rng.below(2)])
      else => {
        level = [u8(0), 20, 45, 80][rng.below(4)]
        if level == daemon.last_report(study) { continue }
        if not daemon.has_sent_within(usual_room.echo_window_ms, study, level) { choice = level }
        switch(study, level)
      }
    }

    if choice is not none {
      left_alone_until = daemon.now + Duration.from_ms(usual_room.quiet_timeout_ms)
    }

    expect daemon.handle(event).changes == [] or daemon.now >= left_alone_until
    if choice is some(level) { expect daemon.manual_at(daemon.now, study) == level }
  }

  wait_undisturbed(edit daemon, daemon.now, left_alone_until)
}
