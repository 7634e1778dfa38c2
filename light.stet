// One room's light, and who is in charge of it.
//
// A switch reports a command's echo just as it reports a press, and radios lose, repeat and reorder
// reports. So any report of a level that was commanded within the echo window is an echo. The first
// is the one that was due. Another might really have been a press, so it's remembered just far
// enough that the director doesn't fight that person. Neither may leave a light burning.

import ./occupancy { Time }
import ./plan { Level }

pub type Light {
  // What it was last set to, by a command or by hand.
  pub readonly level: Level = 0,
  pub readonly is_manual: Bool = false,
  // The switch's last report since then, if it was of another level and no echo of that was due.
  pub readonly possible_press: Level? = none,
  // It has been set or reported on, since it was last set to off.
  pub readonly may_be_on: Bool = false,
  // For each level, the last time at which a report of it is an echo.
  pub readonly echoes_until: [Int; 101] = [-1; 101],
  // For each level, whether it has been commanded since it was last reported.
  pub readonly is_echo_due: [Bool; 101] = [false; 101],
}

pub fn Light.new() -> Light { Light {} }

pub fn Light.could_echo(self, level: Level, now: Time) -> Bool { now <= @echoes_until[level] }

// Takes a level that the switch reported, and returns whether a person chose it.
pub fn Light.hear(edit self, now: Time, reported: Level) -> Bool {
  was_due = @is_echo_due[reported]
  @is_echo_due[reported] = false
  if reported > 0 { @may_be_on = true }

  // A switch may repeat its level at any time, but coming back to it from another is a change.
  is_change = reported != @level or (@possible_press is not none and not was_due)
  if @could_echo(reported, now) or not is_change {
    @possible_press = if reported != @level and not was_due { reported } else { none }
    return false
  }

  @set(reported)
  @is_manual = true
  true
}

// The room has emptied, which ends a manual setting.
pub fn Light.release(edit self) { @is_manual = false }

// Whether the light needs a command to be at this level. With `must_be_sure`, it also needs one
// if its reports suggest that it didn't stay off.
pub fn Light.needs_command(self, wanted: Level, must_be_sure: Bool) -> Bool {
  not @is_manual and (wanted != @level or (must_be_sure and wanted == 0 and @may_be_on))
}

pub fn Light.record_command(edit self, now: Time, level: Level, echo_window_ms: u32) {
  @set(level)
  @echoes_until[level] = now + echo_window_ms
  @is_echo_due[level] = true
}

fn Light.set(edit self, level: Level) {
  @level = level
  @possible_press = none
  @may_be_on = level > 0
}
