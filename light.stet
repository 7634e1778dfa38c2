// One room's light, and who is in charge of it.
//
// A switch reports a command's echo just as it reports a press, and radios lose, repeat and reorder
// reports. So any report of a level that was commanded within the echo window is an echo. The first
// is the one that was due. Another might really have been a press, so it's remembered just far
// enough that the director doesn't fight that person. Neither may leave a light burning.
//
// A command that's on its way can land after a press, and undo it. Its first echo shows that.
//
// A dimmer may round the level that it reports, so a report counts as the nearest known level. But
// only an echo may be rounded from on to off, or from off to on.
//
// Radios lose commands too, and that looks just like a lost echo. So the latest command is resent
// until it's answered, or someone may have pressed the switch, or its resends run out.

import ./occupancy { Time, max_time }
import ./plan { Level, Settings }
import ./rules

// A time plus an echo window, or -1 for a level that has never been commanded.
type EchoDeadline = Int where -1 <= it <= max_time + (1 << 32)

// What a report from the switch means.
pub type Meaning =
  // The level that the light is set to, as the latest command's echo or a mere repeat.
  | own_level
  // The first echo of an earlier command, for another level.
  | earlier_echo
  // The same, where that command has landed on top of a manual setting, and no later one is on its
  // way to put that right.
  | undone_press
  // Another level that could still echo, but already has. It's taken for an echo.
  | possible_press
  // A change that no command explains.
  | press

// `level` is what the reported level counts as.
data Report { meaning: Meaning, reported: Level, level: Level }

// A glow is a report of on that counts as off. The lamp hasn't gone out, so a glow doesn't answer
// an off, use up its echo, or suggest that someone pressed off.
fn Report.is_glow(self) -> Bool { @level == 0 and @reported > 0 }

// What a light can be sent.
pub type Command =
  // The level that the room's occupancy and daylight call for.
  | automatic(Level)
  // A level that someone set by hand, to put it back as a manual setting.
  | manual(Level)
  // The latest command again.
  | resend

pub type Light {
  // What it was last set to, by a command or by hand.
  pub readonly level: Level = 0,
  pub readonly is_manual: Bool = false,
  // The switch's last report since then, if it was of another level and no echo of that was due.
  pub readonly possible_press: Level? = none,
  // When it was last pressed. That only matters while it's manual.
  pub readonly pressed_at: Time = 0,
  // It has been pressed, and sent nothing since.
  pub readonly is_as_pressed: Bool = false,
  // It has been set or reported on since it was last set to off, or was pressed off from a level so
  // low that it may still glow. A report that only repeats a glow doesn't count.
  pub readonly may_be_on: Bool = false,
  // The switch's last report was of on, and counted as off.
  pub readonly is_glowing: Bool = false,
  // How many more times the latest command may be resent. It's 0 once the wait for its echo ends.
  pub readonly resends_left: u8 = 0,
  // For each level, the last time at which a report of it is an echo.
  pub readonly echoes_until: [EchoDeadline; 101] = [-1; 101],
  // For each level, whether it has been commanded since it was last reported.
  pub readonly is_echo_due: [Bool; 101] = [false; 101],
}
  // Nothing is resent over what may have been a press.
  claim if @resends_left > 0 { @possible_press is none }

pub fn Light.new() -> Light { Light {} }

pub fn Light.could_echo(self, level: Level, now: Time) -> Bool { now <= @echoes_until[level] }

pub fn Light.may_be_pressed_off(self) -> Bool { @possible_press == 0 }

// The nearest level within the tolerance that could still echo. The lower wins a tie.
fn Light.nearest_sent(self, now: Time, reported: Level, tolerance: u8) -> Level? {
  claim (result is not none) == rules.is_like_echo(self, now, reported, tolerance)
  claim if result is some(sent) {
    now <= @echoes_until[sent] and distance(sent, reported) <= tolerance and every other: Level {
      if now <= @echoes_until[other] {
        (distance(sent, reported), sent) <= (distance(other, reported), other)
      }
    }
  }

  for gap in 0..Int(tolerance) + 1 {
    if Level.of(reported - gap) is some(lower) and @could_echo(lower, now) { return lower }
    if Level.of(reported + gap) is some(higher) and @could_echo(higher, now) { return higher }
  }

  none
}

// The nearest known level within the tolerance, or else the report's own. The known levels are
// those that could still echo, of which `sent` is the nearest, and the light's own.
fn Light.counted_level(self, now: Time, reported: Level, tolerance: u8, sent: Level?) -> Level {
  proved require sent == @nearest_sent(now, reported, tolerance)
  claim result == rules.counted_level(self, now, reported, tolerance)

  // Switching off or on is a choice however small the step, so only an echo is rounded across it.
  is_own_known = (reported == 0) == (@level == 0) or @could_echo(@level, now)

  // The light's own level has to be as near as the sent one, and wins a tie. If none was sent, it
  // only has to be within the tolerance.
  farthest = sent.map(level => distance(level, reported)) else tolerance
  if is_own_known and distance(@level, reported) <= farthest { @level } else { sent else reported }
}

fn distance(a: Level, b: Level) -> u8 { max(a, b) - min(a, b) }

// Works out what a report is. This is the only place that does, and it changes nothing.
fn Light.judge(self, now: Time, reported: Level, tolerance: u8) -> Report {
  sent = @nearest_sent(now, reported, tolerance)
  level = @counted_level(now, reported, tolerance, sent)
  (is_echo, is_due) = (sent is not none, @is_echo_due[level])

  meaning: Meaning = if level == @level {
    // A switch may repeat its level at any time, but coming back to it from another is a change.
    is_coming_back = @possible_press is not none and not is_due
    if is_coming_back and not is_echo { :press } else { :own_level }
  } else if not is_echo {
    :press
  } else if not is_due {
    :possible_press
  } else if @is_manual and @is_as_pressed {
    :undone_press
  } else {
    :earlier_echo
  }

  Report { meaning, reported, level }
}

// Takes a level that the switch reported, and returns what it meant.
pub fn Light.hear(edit self, now: Time, reported: Level, tolerance: u8) -> Meaning {
  report = @judge(now, reported, tolerance)
  match report.meaning {
    :own_level => @take_answer(report)
    :earlier_echo | :undone_press => @possible_press = none
    :possible_press => @remember_possible_press(report)
    :press => @set_by_hand(now, report.level, tolerance)
  }

  if not report.is_glow() { @is_echo_due[report.level] = false }
  @track_glow(report)
  report.meaning
}

fn Light.take_answer(edit self, report: Report) {
  @possible_press = none
  if not report.is_glow() { @resends_left = 0 }
}

fn Light.remember_possible_press(edit self, report: Report) {
  @possible_press = if report.is_glow() { report.reported } else { report.level }
  @resends_left = 0
}

fn Light.set_by_hand(edit self, now: Time, level: Level, tolerance: u8) {
  // If the lamp was very low, a report of 0 may only be that level, rounded.
  @may_be_on = level > 0 or 0 < @level <= tolerance
  @level = level
  @possible_press = none
  @resends_left = 0
  @is_manual = true
  @pressed_at = now
  @is_as_pressed = true
}

// Some dimmers never report 0, so only the first glow in a row calls for another off.
fn Light.track_glow(edit self, report: Report) {
  repeats_glow = report.is_glow() and @is_glowing
  if report.reported > 0 and not repeats_glow { @may_be_on = true }
  @is_glowing = report.is_glow()
}

// The room has emptied, which ends a manual setting.
pub fn Light.release(edit self) { @is_manual = false }

// Whether the light needs a command to be at this level. With `must_be_sure`, it also needs one
// if its reports suggest that it didn't stay off.
pub fn Light.needs_command(self, wanted: Level, must_be_sure: Bool) -> Bool {
  not @is_manual and (wanted != @level or (must_be_sure and wanted == 0 and @may_be_on))
}

// When the latest command is to be resent, unless its wait ends first.
pub fn Light.resend_at(self) -> Int? {
  if @resends_left > 0 { @echoes_until[@level] + 1 } else { none }
}

pub fn Light.due_resend(self, now: Time) -> Command? {
  if now < try @resend_at() { none } else { :resend }
}

// Records a command, which then waits for its echo, and returns the level to send.
pub fn Light.send(edit self, now: Time, command: Command, settings: Settings) -> Level {
  // A manual light is only ever sent its own level.
  proved require match command {
    :automatic(_) => not @is_manual
    :manual(level) => not @is_manual or level == @level
    :resend => @resends_left > 0
  }

  match command {
    :automatic(level) => (@level, @resends_left) = (level, settings.resends)
    :manual(level) => (@level, @resends_left, @is_manual) = (level, settings.resends, true)
    :resend => @resends_left -= 1
  }

  @possible_press = none
  @is_as_pressed = false
  @may_be_on = @level > 0
  @echoes_until[@level] = now + settings.echo_window_ms
  @is_echo_due[@level] = true
  @level
}
