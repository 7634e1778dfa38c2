// How the switches answer a daemon's commands. Each test names just what's odd about its radio.

// What a dimmer reports for a level.
pub type Rounding = exact | by(Int)

pub data Radio {
  // How many times each command is echoed, a second later.
  echoes: Int = 1,
  off_rounding: Rounding = :exact,
}

// Each command is echoed exactly, a second later.
pub const steady = Radio {}

// The switches say nothing unless the test reports for them.
pub const silent = Radio { echoes: 0 }

pub fn Radio.echo_of(self, level: u8) -> u8 {
  match if level == 0 { @off_rounding } else { Rounding.exact } {
    :exact => level
    :by(error) => u8((level + error).clamp(0, 100))
  }
}
