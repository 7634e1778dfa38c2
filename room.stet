// One room, whose light follows its occupancy.

import ./light { Light }
import ./occupancy { Occupancy, Time }
import ./plan { Level, Settings }

// What an event means for one room.
pub type Signal = nothing | motion | motion_while_shut | door_opened

pub type Room {
  pub readonly settings: Settings,
  pub readonly occupancy: Occupancy,
  pub readonly light: Light,
}

pub fn Room.new(settings: Settings) -> Room {
  Room { settings, occupancy: Occupancy(), light: Light() }
}

// Brings the room up to `now`, applies the signal, and returns the command for its light, if any.
// The light is directed only at the end, so a late call can't flick it off and on again.
pub fn Room.step(edit self, now: Time, signal: Signal) -> Level? {
  @occupancy.pass_time(now)
  match signal {
    :nothing => {}
    :motion => @occupancy.see_motion(@settings, now, is_shut: false)
    :motion_while_shut => @occupancy.see_motion(@settings, now, is_shut: true)
    :door_opened => @occupancy.see_door_open(@settings, now)
  }

  @light.direct(@wanted_level())
}

fn Room.wanted_level(self) -> Level {
  if @occupancy.presence is :empty { 0 } else { @settings.on_level }
}

// When time alone will next change the room.
pub fn Room.next_check(self) -> Int? {
  if @occupancy.presence is :empty { none } else { @occupancy.empties_at }
}
