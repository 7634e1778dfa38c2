// An event as the daemon passes it. The C interface aborts on a variant whose kind doesn't exist,
// before the library can refuse it. So this has only plain numbers, and any of them can be passed.

import ./presence { Daylight, Event, SwitchLevel }

// Nothing happened, but it's time for the check that was asked for.
export const event_tick = 0
export const event_motion = 1
export const event_door_opened = 2
export const event_door_closed = 3
export const event_daylight = 4

// A wall switch reported its level, which may be a press or the echo of a command.
export const event_switch_level = 5

// The daemon keeps the schedule, and tells each room.
export const event_night_began = 6
export const event_night_ended = 7

// Rooms and doors are given by their positions in the plan. A field is only read for its own kinds.
pub data RawEvent {
  kind: Int,
  // For event_motion, event_daylight, event_switch_level, event_night_began and event_night_ended.
  room: Int = 0,
  // For event_door_opened and event_door_closed.
  door: Int = 0,
  // For event_daylight.
  lux: u32 = 0,
  // For event_switch_level. It's in percent, where 0 is off.
  level: u8 = 0,
}

// Returns none if there's no such kind.
pub fn RawEvent.decode(self) -> Event? {
  match @kind {
    raw_event.event_tick => :tick
    raw_event.event_motion => :motion(@room)
    raw_event.event_door_opened => :door_opened(@door)
    raw_event.event_door_closed => :door_closed(@door)
    raw_event.event_daylight => :daylight(Daylight { room: @room, lux: @lux })
    raw_event.event_switch_level => :switch_level(SwitchLevel { room: @room, level: @level })
    raw_event.event_night_began => :night_began(@room)
    raw_event.event_night_ended => :night_ended(@room)
    else => none
  }
}
