// The rules of NOTES.md over a whole series of calls, as someone outside the library would judge
// them. Each function makes the real calls, watches one room, and is proved to return true. Its
// verdict rests only on what went in and came out, so a slip that's in both the library's records
// and rules.stet can't hide here. Only the invariants look inside.

import ./plan { DoorPlan, RoomPlan }
import ./presence { Decision, Director, Event }

pub data Call { now: Int, event: Event }

fn command_for(room: Int, decision: Decision) -> u8? {
  decision.changes.first_where(change => change.room == room)?.level
}

fn report_from(room: Int, event: Event) -> u8? {
  if event is :switch_level(report) and report.room == room { report.level } else { none }
}

// Rule 3. A report of a level that was sent within the window never begins or changes a manual
// setting, and never fills an empty room.
pub fn never_takes_echo_for_choice(
  rooms: [RoomPlan],
  doors: [DoorPlan],
  room: Int,
  level: u8,
  calls: [Call],
) -> Bool {
  require 0 <= room < rooms.size and level <= 100
  claim if succeeds { result }

  var director = Director(rooms, doors), echoes_until = -1
  for call in calls {
    invariant director.all_rooms().size == rooms.size
    invariant director.all_rooms()[room].settings == rooms[room]
    invariant echoes_until < 0
      or echoes_until == director.all_rooms()[room].light.echoes_until[level]

    before = director.status(room) else return false
    decision = director.handle(call.now, call.event) catch _ { continue }
    after = director.status(room) else return false
    if report_from(room, call.event) == level and call.now <= echoes_until {
      if after.is_manual and not (before.is_manual and after.level == before.level) { return false }
      if before.presence is :empty and after.presence is not :empty { return false }
    }

    if command_for(room, decision) == level { echoes_until = call.now + rooms[room].echo_window_ms }
  }

  true
}

// Rule 5. In an empty room, the latest level to be reported or sent is off.
pub fn leaves_no_lamp_burning(
  rooms: [RoomPlan],
  doors: [DoorPlan],
  room: Int,
  calls: [Call],
) -> Bool {
  require 0 <= room < rooms.size
  claim if succeeds { result }

  var director = Director(rooms, doors), lamp: u8 = 0
  for call in calls {
    invariant director.all_rooms().size == rooms.size
    invariant lamp == 0 or director.all_rooms()[room].light.may_be_on

    decision = director.handle(call.now, call.event) catch _ { continue }
    lamp = command_for(room, decision) else report_from(room, call.event) else lamp
    if director.status(room)?.presence == :empty and lamp > 0 { return false }
  }

  true
}

// Rule 6. After any call, a tick that comes before the next check finds nothing to do.
pub fn misses_nothing_while_asleep(
  edit director: Director,
  room: Int,
  call: Call,
  early: Int,
) -> Bool {
  claim if succeeds { result }

  next_check = director.handle(call.now, call.event).next_check_ms
  if next_check is some(check) and early >= check { return true }
  before = director.status(room)
  decision = director.handle(early, :tick)
  decision.changes.is_empty()
    and decision.next_check_ms == next_check
    and director.status(room) == before
}
