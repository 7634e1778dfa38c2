// A door of the home, and what its sensor last said.

import ./occupancy { Time }
import ./plan { DoorPlan }

pub type Door {
  pub readonly plan: DoorPlan,
  pub readonly is_open: Bool = true,
  closed_at: Time = 0,
}

pub fn Door.new(plan: DoorPlan) -> Door { Door { plan } }

pub fn Door.touches(self, room: Int) -> Bool { @plan.room == room or @plan.leads_to == :room(room) }

pub fn Door.open(edit self) { @is_open = true }

// Sensors repeat themselves, and a repeat mustn't make the door seem to have closed later.
pub fn Door.close(edit self, now: Time) {
  if @is_open { @closed_at = now }
  @is_open = false
}

pub fn are_all_closed(doors: [Door], room: Int) -> Bool {
  not doors.any(door => door.is_open and door.touches(room))
}

// Whether a door between two different rooms has been open at any time since `since`.
pub fn could_have_passed(doors: [Door], from: Int, to: Int, since: Time) -> Bool {
  doors.any(
    door => door.touches(from) and door.touches(to) and (door.is_open or door.closed_at >= since)
  )
}
