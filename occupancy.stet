// Whether one room is occupied, and until when.

import ./plan { Settings }

// The latest time that the daemon may give. It leaves room to add any timeout.
pub const max_time = 1 << 62

// Milliseconds on the daemon's clock.
pub type Time = Int where 0 <= it <= max_time

// A time plus a timeout, which may have been lengthened by as much again.
type Deadline = Int where 0 <= it <= max_time + (1 << 33)

// The longest that it takes to walk from one room's sensor to the next one's.
const crossing_ms = 60_000

// What's known about the people in a room.
pub type Presence =
  | empty
  // Someone was seen, and then seemed to leave.
  | leaving
  // Someone was seen, and could have left since.
  | likely
  // Someone was seen after all the doors closed, and none has opened since.
  | shut_in

pub type Occupancy {
  pub readonly presence: Presence = :empty,
  // When the room empties if nothing more happens, or when it last did.
  pub readonly empties_at: Deadline = 0,
  // When someone last moved in the room, or opened one of its doors.
  pub readonly stirred_at: Time = 0,
  // The rooms whose doors to this one have closed since then, perhaps behind someone. Times
  // couldn't say that, since a door may close in the same millisecond.
  pub readonly closed_since_stir: List<Int> = [],
  // What waves have added to the quiet and exit timeouts.
  pub readonly learned_ms: u32 = 0,
}

pub fn Occupancy.new() -> Occupancy { Occupancy {} }

pub fn Occupancy.is_occupied_at(self, now: Time) -> Bool {
  @presence is not :empty and now < @empties_at
}

// Nobody can leave without moving, so someone who has been still for a while is still there.
pub fn Occupancy.could_be_crossing(self, now: Time) -> Bool { now - @stirred_at <= crossing_ms }

// Empties the room if its time is up.
pub fn Occupancy.pass_time(edit self, now: Time) {
  if now >= @empties_at { @presence = :empty }
}

pub fn Occupancy.see_motion(edit self, settings: Settings, now: Time, is_shut: Bool) {
  @stir(now)
  @presence = if is_shut { :shut_in } else { :likely }
  @empties_at = now + if is_shut { settings.safety_timeout_ms } else { @quiet_timeout(settings) }
}

// A press doesn't shut anyone in, since a room's switch may be outside its door.
pub fn Occupancy.see_press(edit self, settings: Settings, now: Time) {
  @see_motion(settings, now, is_shut: @presence is :shut_in)
}

// Whoever was shut in can now leave. The quiet timeout runs from now and not from their last
// motion, or the light would go out as soon as someone looked in on a reader.
pub fn Occupancy.see_door_open(edit self, settings: Settings, now: Time) {
  @stir(now)
  if @presence is not :shut_in { return }
  @presence = :likely
  @empties_at = min(@empties_at, now + @quiet_timeout(settings))
}

pub fn Occupancy.see_door_close(edit self, neighbor: Int) {
  @closed_since_stir.push_unique(neighbor)
}

fn Occupancy.stir(edit self, now: Time) {
  @stirred_at = now
  @closed_since_stir.clear()
}

// Someone may just have walked out. That can't be anyone who's shut in.
pub fn Occupancy.see_possible_exit(edit self, settings: Settings, now: Time) {
  if @presence is not :likely { return }
  @presence = :leaving
  @empties_at = min(@empties_at, now + settings.exit_timeout_ms + @learned_ms)
}

fn Occupancy.quiet_timeout(self, settings: Settings) -> Int {
  settings.quiet_timeout_ms + @learned_ms
}

// The room was given up on too soon, so its quiet timeout grows by half, up to the safety timeout.
pub fn Occupancy.learn_from_wave(edit self, settings: Settings) {
  quiet = @quiet_timeout(settings)
  @learned_ms =
    u32(min(quiet + quiet.ceil_div(2), settings.safety_timeout_ms) - settings.quiet_timeout_ms)
}

// Nobody objected, so an eighth is forgotten. Otherwise timeouts could only ever grow.
pub fn Occupancy.learn_from_silence(edit self) { @learned_ms -= @learned_ms.ceil_div(8) }
