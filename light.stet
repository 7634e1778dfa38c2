// One room's light, and who is in charge of it.

import ./plan { Level }

pub type Light {
  // What it was last set to, by a command or by hand.
  pub readonly level: Level = 0,
  pub readonly is_manual: Bool = false,
}

pub fn Light.new() -> Light { Light {} }

// Takes a level that the switch reported, and returns whether a person chose it.
pub fn Light.hear(edit self, reported: Level) -> Bool {
  // Switches repeat their level, which changes nothing.
  if reported == @level { return false }
  @level = reported
  @is_manual = true
  true
}

// The room has emptied, which ends a manual setting.
pub fn Light.release(edit self) { @is_manual = false }

// Returns the command to send, if the light needs one to be at this level and wasn't set by hand.
pub fn Light.direct(edit self, wanted: Level) -> Level? {
  if @is_manual or wanted == @level { return none }
  @level = wanted
  wanted
}
