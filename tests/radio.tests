// Lives random evenings with a real lamp, over a radio that loses commands and echoes. Nobody
// touches the switch. The lamp is compared with that of a twin whose radio and dimmer are perfect.

import random
import ../plan { RoomPlan }
import ../presence { Director, Event }
import ./support/daemon { daylight, switch }
import ./support/home { study, study_door, usual_room }

type Study {
  director: Director,
  rng: random.Rng,
  // The radio loses up to this many commands in a row. If that's 0, it loses no echoes either.
  most_losses: u8,
  // The dimmer rounds down to one of this many steps, and then to a whole percent.
  steps: Int,
  losses: u8 = 0,
  next_check: Int? = none,
  lamp: u8 = 0,
  changed_at: Int = 0,
}

// The plan has just enough resends for the radio, and a tolerance only if the dimmer rounds.
fn Study.new(seed: u64, most_losses: u8, steps: Int = 100) -> Study {
  tolerance: u8 = if steps == 100 { 0 } else { 2 }
  director = home.new_director(RoomPlan { ..usual_room, resends: most_losses, tolerance })
  Study { director, rng: random.new(seed), most_losses, steps }
}

fn Study.handle(edit self, now: Int, event: Event) {
  decision = @director.handle(now, event)
  @next_check = decision.next_check_ms
  change = decision.changes.first() else return
  if @losses < @most_losses and @rng.below(2) == 0 {
    @losses += 1
    return
  }

  (@losses, @lamp, @changed_at) = (0, change.level, now)
  echoed = u8(Int(@lamp) * @steps / 100 * 100 / @steps)
  if @most_losses == 0 or @rng.below(2) == 0 { @handle(now, switch(study, echoed)) }
}

fn Study.wait_until(edit self, time: Int) {
  while @next_check is some(check) and check <= time { @handle(check, :tick) }
}

test "lost commands only delay the lamp, and change nothing else" (seed: u64) {
  resends: u8 = each(1, 2, 5)
  longest_delay = Int(resends) * (usual_room.echo_window_ms + 1)
  var lossy = Study(seed, resends, steps: each(100, 254)), perfect = Study(seed, 0)
  var rng = random.new(seed), now = 0
  for _ in 0..100 {
    // Waiting for the next check brings events close to a command.
    start = if rng.below(3) == 0 { lossy.next_check else now } else { now }
    now = start + rng.below([3000, 30_000, 700_000][rng.below(3)])
    lossy.wait_until(now)
    perfect.wait_until(now)
    if now >= perfect.changed_at + longest_delay { expect lossy.lamp == perfect.lamp }
    expect lossy.director.status(study) == perfect.director.status(study)

    event: Event = match rng.below(6) {
      0 => daylight(study, [u32(0), 0, 900][rng.below(3)])
      1 => :door_opened(study_door)
      2 => :door_closed(study_door)
      else => :motion(study)
    }

    lossy.handle(now, event)
    perfect.handle(now, event)
  }
}
