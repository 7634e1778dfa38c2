fn decoded(kind: Int) -> Event? {
  RawEvent { kind, room: 7, door: 8, lux: 900, level: 45 }.decode()
}

test "each kind reads its own fields, and no others" {
  expect decoded(event_tick) == :tick
  expect decoded(event_motion) == :motion(7)
  expect decoded(event_door_opened) == :door_opened(8)
  expect decoded(event_door_closed) == :door_closed(8)
  expect decoded(event_daylight) == :daylight(Daylight { room: 7, lux: 900 })
  expect decoded(event_switch_level) == :switch_level(SwitchLevel { room: 7, level: 45 })
  expect decoded(event_night_began) == :night_began(7)
  expect decoded(event_night_ended) == :night_ended(7)
}
