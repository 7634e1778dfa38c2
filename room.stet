// One room, whose light follows its occupancy.

import ./light { Light }
import ./occupancy { Occupancy, Time }
import ./plan { Level, Settings }

// What an event means for one room.
pub type Signal =
  | nothing
  | motion
  | motion_while_shut
  | inside_door_opened
  | outside_door_opened
  // An outside door closed, or someone appeared next door who could have come from here.
  | possible_exit

pub type Room {
  pub readonly settings: Settings,
  pub readonly occupancy: Occupancy,
  pub readonly light: Light,
}

pub fn Room.new(settings: Settings) -> Room {
  Room { settings, occupancy: Occupancy(), light: Light() }
}

// Brings the room up to `now`, applies the signal, and returns the command for its light, if any.
// The light is directed only at the end, so a late call can't flick it off and on again.
pub fn Room.step(edit self, now: Time, signal: Signal) -> Level? {
  @occupancy.pass_time(now)
  match signal {
    :nothing => {}
    :motion => @occupancy.see_motion(@settings, now, is_shut: false)
    :motion_while_shut => @occupancy.see_motion(@settings, now, is_shut: true)
    :inside_door_opened => @occupancy.see_door_open(@settings, now)
    :outside_door_opened => {
      // No sensor will see them arrive outside, so the door is the only sign that there will be.
      @occupancy.see_door_open(@settings, now)
      @occupancy.see_possible_exit(@settings, now)
    }
    :possible_exit => @occupancy.see_possible_exit(@settings, now)
  }

  @light.direct(@wanted_level(now))
}

fn Room.wanted_level(self, now: Time) -> Level {
  if @occupancy.presence is :empty { return 0 }
  if now < @warns_at() { @settings.on_level } else { @settings.warning_level }
}

fn Room.warns_at(self) -> Int { @occupancy.empties_at - @settings.warning_ms }

// When time alone will next change the room.
pub fn Room.next_check(self, now: Time) -> Int? {
  if @occupancy.presence is :empty { return none }
  if now < @warns_at() { @warns_at() } else { @occupancy.empties_at }
}
