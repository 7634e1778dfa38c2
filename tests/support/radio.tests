// How the switches answer a daemon's commands. Each test names just what's odd about its radio.

import random

// How long after a command its echo comes.
pub type Delay =
  | exactly(Duration)
  | up_to(Duration)
  // The same, but an echo waits for any that it would overtake.
  | in_order_up_to(Duration)

// What a dimmer reports for a level.
pub type Rounding =
  | exact
  // It's always off by this much.
  | by(Int)
  // It's off by at most this much either way, and differently each time.
  | up_to(Int)
  // It rounds down to one of this many steps, and then to a whole percent.
  | down_to_steps(Int)

pub data Radio {
  delay: Delay = :exactly(1s),
  // It may lose up to this many commands in a row.
  most_losses: Int = 0,
  // How many times a command that isn't lost is echoed.
  fewest_echoes: Int = 1,
  most_echoes: Int = 1,
  lit_rounding: Rounding = :exact,
  off_rounding: Rounding = :exact,
  // For whatever it does at random.
  seed: u64 = 0,
}

// Each command is echoed exactly, a second later.
pub const steady = Radio {}

// Each command is echoed exactly, before anything else happens.
pub const instant = Radio { delay: :exactly(0s) }

// The switches say nothing unless the test reports for them.
pub const silent = Radio { fewest_echoes: 0, most_echoes: 0 }

pub fn Radio.draw_echo_count(self, edit rng: random.Rng) -> Int {
  @fewest_echoes + rng.below(@most_echoes - @fewest_echoes + 1)
}

// `last_due` is when the last of the echoes that are already on their way will come.
pub fn Radio.draw_due(self, edit rng: random.Rng, now: Duration, last_due: Duration) -> Duration {
  match @delay {
    :exactly(delay) => now + delay
    :up_to(most) => now + Duration.from_ms(rng.below(most.ms() + 1))
    :in_order_up_to(most) => max(now + Duration.from_ms(rng.below(most.ms() + 1)), last_due)
  }
}

pub fn Radio.draw_echo(self, edit rng: random.Rng, level: u8) -> u8 {
  rounded = match if level == 0 { @off_rounding } else { @lit_rounding } {
    :exact => Int(level)
    :by(error) => level + error
    :up_to(most) => level - most + rng.below(2 * most + 1)
    :down_to_steps(steps) => level * steps / 100 * 100 / steps
  }

  u8(rounded.clamp(0, 100))
}
