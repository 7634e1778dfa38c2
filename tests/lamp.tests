// Lives random evenings with a real lamp, whose switch reports each change at once. What counts as
// a choice is judged by what the lamp did, and not by the level that the director believes it has.

import random
import ../presence { Director, Event }
import ./support/daemon { daylight, switch }
import ./support/home { study, usual_room }

type Evening {
  director: Director,
  now: Int = 0,
  next_check: Int? = none,
  lamp: u8 = 0,
  sent_at: Map<u8, Int> = Map(),
  // No command may come before this time, since someone has chosen a level.
  left_alone_until: Int = 0,
}

fn Evening.handle(edit self, event: Event) {
  decision = @director.handle(@now, event)
  @next_check = decision.next_check_ms
  for change in decision.changes {
    expect @now >= @left_alone_until
    @lamp = change.level
    @sent_at[change.level] = @now
    expect @director.handle(@now, switch(study, change.level)).changes == []
  }
}

fn Evening.wait_until(edit self, time: Int) {
  while @next_check is some(check) and check <= time {
    @now = check
    @handle(:tick)
  }

  @now = time
}

fn Evening.press(edit self, level: u8) {
  if level == @lamp { return }
  @lamp = level
  is_like_echo = @sent_at.get(level) is some(at) and @now - at <= usual_room.echo_window_ms
  if not is_like_echo { @left_alone_until = @now + usual_room.quiet_timeout_ms }
  @handle(switch(study, level))

  status = @director.status(study) else panic("the home has this room")
  if not is_like_echo { expect status.is_manual and status.level == level }
}

test "a press that changes the lamp stands, unless its level was just sent" (seed: u64) {
  var evening = Evening { director: home.new_director() }, rng = random.new(seed)
  for _ in 0..300 {
    // Waiting for the next check brings presses close to a command.
    start = if rng.below(3) == 0 { evening.next_check else evening.now } else { evening.now }
    evening.wait_until(start + rng.below([3000, 3000, 30_000, 700_000][rng.below(4)]))
    match rng.below(4) {
      0 => evening.handle(:motion(study))
      1 => evening.handle(daylight(study, [u32(0), 900][rng.below(2)]))
      else => evening.press([u8(0), 20, 45, 80][rng.below(4)])
    }
  }
}
