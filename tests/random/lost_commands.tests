// Lives random evenings with a real lamp, over a radio that loses commands and echoes. Nobody
// touches the switch. The lamp is compared with that of a twin whose radio and dimmer are perfect.

import random
import ../../plan { RoomPlan }
import ../../presence { Event }
import ../support/daemon { Command, Daemon, daylight }
import ../support/home { study, study_door, usual_room }
import ../support/radio { Radio, Rounding, instant }

// The command that the study's lamp last obeyed.
fn last_arrival(daemon: Daemon) -> Command {
  daemon.log.last_where(command => command.room == study and not command.is_lost)
    else Command { at: 0s, room: study, level: 0, is_lost: false }
}

test "lost commands only delay the lamp, and change nothing else" (seed: u64) {
  // The plan has just enough resends for the radio, and a tolerance only if the dimmer rounds.
  resends: u8 = each(1, 2, 5)
  (lit_rounding, tolerance) = each((Rounding.exact, u8(0)), (Rounding.down_to_steps(254), u8(2)))
  var lossy = home.new_daemon(
    RoomPlan { ..usual_room, resends, tolerance },
    Radio { ..instant, most_losses: resends, fewest_echoes: 0, lit_rounding, seed },
  )

  var perfect = home.new_daemon(radio: instant), rng = random.new(seed)
  longest_delay = Duration.from_ms(Int(resends) * (usual_room.echo_window_ms + 1))
  for _ in 0..100 {
    now = lossy.draw_time(edit rng, [3s, 30s, 700s])
    lossy.wait_until(now)
    perfect.wait_until(now)
    wanted = last_arrival(perfect)
    if now >= wanted.at + longest_delay { expect last_arrival(lossy).level == wanted.level }
    expect lossy.status(study) == perfect.status(study)

    event: Event = match rng.below(6) {
      0 => daylight(study, [u32(0), 0, 900][rng.below(3)])
      1 => :door_opened(study_door)
      2 => :door_closed(study_door)
      else => :motion(study)
    }

    lossy.report(now, event)
    perfect.report(now, event)
  }
}
