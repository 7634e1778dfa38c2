// Whether one room is occupied, and until when.

import ./plan { Settings }

// The latest time that the daemon may give. It leaves room to add any timeout.
pub const max_time = 1 << 62

// Milliseconds on the daemon's clock.
pub type Time = Int where 0 <= it <= max_time

// What's known about the people in a room.
pub type Presence = empty | occupied

pub type Occupancy {
  pub readonly presence: Presence = :empty,
  // When the room empties if nothing more happens, or when it last did.
  pub readonly empties_at: Int = 0,
}

pub fn Occupancy.new() -> Occupancy { Occupancy {} }

// Empties the room if its time is up.
pub fn Occupancy.pass_time(edit self, now: Time) {
  if now >= @empties_at { @presence = :empty }
}

pub fn Occupancy.see_motion(edit self, settings: Settings, now: Time) {
  @presence = :occupied
  @empties_at = now + settings.quiet_timeout_ms
}
