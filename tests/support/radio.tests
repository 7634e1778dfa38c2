// How the switches answer a daemon's commands. Each test names just what's odd about its radio.

import random

// What a dimmer reports for a level.
pub type Rounding =
  | exact
  | by(Int)
  // It rounds down to one of this many steps, and then to a whole percent.
  | down_to_steps(Int)

pub data Radio {
  // How long an echo takes.
  delay: Duration = 1s,
  // It may lose up to this many commands in a row.
  most_losses: Int = 0,
  // How many times a command that isn't lost is echoed.
  fewest_echoes: Int = 1,
  most_echoes: Int = 1,
  lit_rounding: Rounding = :exact,
  off_rounding: Rounding = :exact,
  // For whatever it does at random.
  seed: u64 = 0,
}

// Each command is echoed exactly, a second later.
pub const steady = Radio {}

// Each command is echoed exactly, before anything else happens.
pub const instant = Radio { delay: 0s }

// The switches say nothing unless the test reports for them.
pub const silent = Radio { fewest_echoes: 0, most_echoes: 0 }

pub fn Radio.draw_echo_count(self, edit rng: random.Rng) -> Int {
  @fewest_echoes + rng.below(@most_echoes - @fewest_echoes + 1)
}

pub fn Radio.echo_of(self, level: u8) -> u8 {
  rounded = match if level == 0 { @off_rounding } else { @lit_rounding } {
    :exact => Int(level)
    :by(error) => level + error
    :down_to_steps(steps) => level * steps / 100 * 100 / steps
  }

  u8(rounded.clamp(0, 100))
}
