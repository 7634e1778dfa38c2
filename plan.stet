// The floor plan that the daemon describes its home with, and what makes one usable.

// Rooms and doors are numbered by their positions in the plan. Lengths of time are in milliseconds.
pub data RoomPlan {
  // How long the light is dimmed before the room empties, or 0 for a light that can't dim.
  warning_ms: u32,
  // How long the room stays occupied after someone seems to have left it. More than the warning.
  exit_timeout_ms: u32,
  // How long it stays occupied with no motion, while someone could have left unseen. At least the
  // exit timeout.
  quiet_timeout_ms: u32,
  // How long it stays occupied with no motion, when nobody can have left. At least the quiet
  // timeout.
  safety_timeout_ms: u32,
  // The light's brightness while the room is occupied, in percent, from 1 to 100.
  on_level: u8,
  // Its brightness during the warning, if there is one. Above 0, and below the on level.
  warning_level: u8,
  // The room needs its light once daylight falls to this, and until its first reading.
  dark_lux: u32,
  // It stops needing it once daylight is above this, which is at least dark_lux. If the sensor can
  // see the lamp, leave a gap that's wider than what the lamp adds.
  bright_lux: u32,
  // The longest that a command can take to come back as a report from the switch.
  echo_window_ms: u32,
  // How many times a command is sent again, an echo window apart, if the switch doesn't answer it.
  resends: u8 = 0,
  // Takes the on level's place at night. From 0, which lights nothing, to the on level.
  night_level: u8 = 0,
  // Takes the warning level's place at night. Above 0, and below the night level. It's ignored if
  // there's no warning, or the night level is 0.
  night_warning_level: u8 = 0,
  // How far the dimmer may round a level that it reports, in percentage points, from 0 to 5.
  tolerance: u8 = 0,
}

const max_tolerance = 5

// The kinds of place. Anywhere that has no motion sensor counts as outside.
export const place_outside = 0
export const place_room = 1

// Where a door leads. The kind is a plain number, so that one that doesn't exist can be refused.
pub data Place {
  kind: Int,
  // Only read if the kind is place_room.
  room: Int = 0,
}

pub fn Place.is_outside(self) -> Bool { @kind == place_outside }

pub fn Place.is_room(self, room: Int) -> Bool { @kind == place_room and @room == room }

// A door counts as open until it's reported closed, so an archway is a door that's never reported.
pub data DoorPlan { room: Int, leads_to: Place }

// Each case holds the number of the room or the door that's at fault.
pub type BadPlan = bad_timeouts(Int) | bad_levels(Int) | bad_lux(Int) | bad_door(Int)

// A brightness in percent, where 0 is off.
pub type Level = u8 where it <= 100

// A room's plan that has been checked.
pub type Settings = RoomPlan
  where has_usable_timeouts(it) and has_usable_levels(it) and it.dark_lux <= it.bright_lux

fn has_usable_timeouts(room: RoomPlan) -> Bool {
  room.warning_ms < room.exit_timeout_ms <= room.quiet_timeout_ms <= room.safety_timeout_ms
}

fn has_usable_levels(room: RoomPlan) -> Bool {
  if not 0 < room.on_level <= 100 or room.night_level > room.on_level { return false }
  if room.tolerance > max_tolerance { return false }
  if room.warning_ms == 0 { return true }
  0 < room.warning_level < room.on_level
    and (room.night_level == 0 or 0 < room.night_warning_level < room.night_level)
}

pub fn check_room(number: Int, room: RoomPlan) -> Settings fails BadPlan {
  if not has_usable_timeouts(room) { fail :bad_timeouts(number) }
  if not has_usable_levels(room) { fail :bad_levels(number) }
  if room.dark_lux > room.bright_lux { fail :bad_lux(number) }
  room
}

// Whether the door joins two different places that a home with this many rooms has.
pub fn DoorPlan.fits(self, room_count: Int) -> Bool {
  0 <= @room < room_count and match @leads_to.kind {
    plan.place_outside => true
    plan.place_room => 0 <= @leads_to.room < room_count and @leads_to.room != @room
    else => false
  }
}
