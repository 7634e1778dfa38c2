// Bad plans and events, and the edges of what's accepted.

import ../plan { DoorPlan, Place, RoomPlan, place_outside, place_room }
import ../presence { Change, Director }
import ../raw_event { RawEvent }
import ./support/daemon { daylight, switch }
import ./support/home { new_director, study, usual_room }

test "a bad plan is refused, with the number of the part at fault" {
  dark = RoomPlan { ..usual_room, on_level: 0 }
  expect Director([usual_room, dark], []) fails :bad_levels(1)
  expect Director(
    [usual_room],
    [DoorPlan { room: 0, leads_to: Place { kind: place_room, room: 1 } }],
  ) fails :bad_door(0)
}

test "a door of an unknown kind is named in its turn" {
  unknown = DoorPlan { room: 0, leads_to: Place { kind: 99 } }
  misplaced = DoorPlan { room: 5, leads_to: Place { kind: place_outside } }
  expect Director([usual_room], [home.doors[0], unknown, misplaced]) fails :bad_door(1)
  expect Director([usual_room], [misplaced, unknown]) fails :bad_door(0)
}

test "a home with no rooms needs no checks" {
  var director = Director([], [])
  expect director.handle(0, :tick).next_check_ms is none
  expect director.status(0) is none
}

test "a bad event is refused, and changes nothing" {
  var director = new_director()
  _ = director.handle(5000, :motion(study))
  before = copy director

  expect director.handle(4999, :tick) fails :time_went_back
  expect director.handle(each(-1, (1 << 62) + 1), :tick) fails :bad_time
  expect director.handle(900_000, :motion(each(-1, 3))) fails :unknown_room
  expect director.handle(900_000, daylight(each(-1, 3), 0)) fails :unknown_room
  expect director.handle(900_000, :door_opened(each(-1, 4))) fails :unknown_door
  expect director.handle(900_000, :door_closed(each(-1, 4))) fails :unknown_door
  expect director.handle(900_000, switch(each(-1, 3), 0)) fails :unknown_room
  expect director.handle(900_000, switch(study, 101)) fails :bad_level
  expect director == before
}

test "night in an unknown room is refused, and changes nothing" {
  var director = Director([usual_room], [])
  before = copy director

  room = each(-1, 1)
  expect director.handle(1000, each(:night_began(room), :night_ended(room))) fails :unknown_room
  expect director == before
}

test "an unknown kind is named before any other fault, and changes nothing" {
  var director = new_director(RoomPlan { ..usual_room, resends: 2 })
  _ = director.handle(5000, :motion(study))
  before = copy director

  raw = RawEvent { kind: each(-1, 8, 99, 256), room: each(study, 3), door: 4, level: 101 }
  expect director.handle_raw(each(-1, 4999, 900_000), raw) fails :unknown_kind
  expect director == before
}

test "the longest timeout works at the latest time" {
  longest = u32.max_value()
  var director =
    new_director(RoomPlan { ..usual_room, quiet_timeout_ms: longest, safety_timeout_ms: longest })

  decision = director.handle(1 << 62, :motion(study))
  expect decision.changes == [Change { room: study, level: 80 }]
  expect decision.next_check_ms == (1 << 62) + Int(longest) - 30_000
}
