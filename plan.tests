const study = RoomPlan {
  warning_ms: 30_000,
  exit_timeout_ms: 120_000,
  quiet_timeout_ms: 600_000,
  safety_timeout_ms: 7_200_000,
  on_level: 80,
  warning_level: 20,
  dark_lux: 100,
  bright_lux: 300,
  echo_window_ms: 10_000,
}

test "a usable room is accepted as it is" {
  expect check_room(0, study) == study
  expect check_room(0, RoomPlan { ..study, safety_timeout_ms: 600_000, on_level: 100 }) succeeds
}

test "timeouts that are out of order are refused" {
  room = each(
    RoomPlan { ..study, warning_ms: 120_000 },
    RoomPlan { ..study, exit_timeout_ms: 0 },
    RoomPlan { ..study, quiet_timeout_ms: 0 },
    RoomPlan { ..study, quiet_timeout_ms: 119_999 },
    RoomPlan { ..study, safety_timeout_ms: 599_999 },
  )

  expect check_room(3, room) fails :bad_timeouts(3)
}

test "levels that a light can't show are refused" {
  room = each(
    RoomPlan { ..study, on_level: 0 },
    RoomPlan { ..study, on_level: 101 },
    RoomPlan { ..study, warning_level: 0 },
    RoomPlan { ..study, warning_level: 80 },
  )

  expect check_room(3, room) fails :bad_levels(3)
}

test "night levels that are out of order are refused" {
  (night_level, night_warning_level) = each((u8(81), u8(3)), (u8(10), u8(10)), (u8(10), u8(0)))
  expect check_room(0, RoomPlan { ..study, night_level, night_warning_level }) fails :bad_levels(0)
  expect check_room(3, RoomPlan { ..study, warning_ms: 0, night_level: 81 }) fails :bad_levels(3)
}

test "the night level may be anything from 0 to the on level" {
  expect check_room(0, RoomPlan { ..study, night_level: 80, night_warning_level: 79 }) succeeds
  expect check_room(0, RoomPlan { ..study, night_level: 0, night_warning_level: 0 }) succeeds
}

test "the night warning level is ignored if there's nothing to dim" {
  ignored = RoomPlan { ..study, night_warning_level: each(0, 255) }
  expect check_room(0, RoomPlan { ..ignored, night_level: 0 }) succeeds
  expect check_room(0, RoomPlan { ..ignored, night_level: 1, warning_ms: 0 }) succeeds
}

test "the tolerance is 0 if it's left out, and may be up to 5" {
  expect study.tolerance == 0
  room = RoomPlan { ..study, warning_ms: each(0, 30_000) }
  expect check_room(0, RoomPlan { ..room, tolerance: 5 }) succeeds
  expect check_room(0, RoomPlan { ..room, tolerance: 6 }) fails :bad_levels(0)
  expect check_room(3, RoomPlan { ..room, tolerance: each(6, 255) }) fails :bad_levels(3)
}

test "a room can't be dark and bright at once" {
  expect check_room(3, RoomPlan { ..study, dark_lux: 300 }) succeeds
  expect check_room(3, RoomPlan { ..study, dark_lux: 301 }) fails :bad_lux(3)
}

test "a door has to join two different places in the home" {
  expect DoorPlan { room: 0, leads_to: Place { kind: place_room, room: 1 } }.fits(2)
  expect DoorPlan { room: 1, leads_to: Place { kind: place_outside } }.fits(2)
  expect not DoorPlan { room: each(-1, 2), leads_to: Place { kind: place_outside } }.fits(2)
  expect not DoorPlan { room: 0, leads_to: Place { kind: place_room, room: each(-1, 0, 2) } }.fits(
    2
  )
}

test "a place of an unknown kind is nowhere, and outside needs no room" {
  expect not DoorPlan { room: 0, leads_to: Place { kind: each(-1, 2, 99, 256), room: 1 } }.fits(2)
  expect DoorPlan { room: 0, leads_to: Place { kind: place_outside, room: each(0, 99) } }.fits(2)
}
