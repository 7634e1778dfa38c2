// A door of the home, and what its sensor last said.

import ./plan { DoorPlan }

pub type Door { pub readonly plan: DoorPlan, pub readonly is_open: Bool = true }

pub fn Door.new(plan: DoorPlan) -> Door { Door { plan } }

pub fn Door.touches(self, room: Int) -> Bool { @plan.room == room or @plan.leads_to.is_room(room) }

pub fn Door.open(edit self) { @is_open = true }

pub fn Door.close(edit self) { @is_open = false }

pub fn are_all_closed(doors: [Door], room: Int) -> Bool {
  not doors.any(door => door.is_open and door.touches(room))
}

// Whether an open door joins two different rooms.
pub fn is_open_between(doors: [Door], from: Int, to: Int) -> Bool {
  doors.any(door => door.is_open and door.touches(from) and door.touches(to))
}
