// One room's light, and the commands that it's sent.

import ./plan { Level }

pub type Light {
  // What it was last set to.
  pub readonly level: Level = 0,
}

pub fn Light.new() -> Light { Light {} }

// Returns the command to send, if the light needs one to be at this level.
pub fn Light.direct(edit self, wanted: Level) -> Level? {
  if wanted == @level { return none }
  @level = wanted
  wanted
}
