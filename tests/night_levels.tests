// When a room goes over to its night levels and back, and what they change.

import ../plan { RoomPlan }
import ../presence { Event }
import ./support/daemon { Daemon, daylight, switch }
import ./support/home { dark_at_night, dim_at_night, front_door, hall, study }
import ./support/radio { steady }

test "night begins and ends in one room, and a repeat means nothing" {
  var daemon = home.new_daemon()
  expect not daemon.status(study).is_night
  for _ in 0..2 {
    daemon.report(1m, :night_began(study))
    expect daemon.status(study).is_night and not daemon.status(hall).is_night
  }

  daemon.report(2m, :night_ended(hall))
  expect daemon.status(study).is_night
  for _ in 0..2 {
    daemon.report(3m, :night_ended(study))
    expect not daemon.status(study).is_night
  }
}

test "neither is a sign of anyone" {
  var daemon = home.new_daemon()
  daemon.report(0s, :motion(study))
  for room in [hall, study] { daemon.report(5m, :night_began(room)) }
  for room in [hall, study] { daemon.report(6m, :night_ended(room)) }
  expect daemon.status(hall).presence == :empty
  expect daemon.commands(study) == [(0s, 80), (9m + 30s, 20), (10m, 0)]
  expect daemon.commands(hall) == []
}

test "a hall is lit and dimmed at its night levels, and a wave teaches it nothing" {
  var daemon = home.with_one_room(dim_at_night, steady)
  daemon.report(0s, :night_began(hall))
  daemon.report(1m, :motion(hall))
  daemon.report(10m + 40s, :motion(hall))
  expect daemon.commands(hall)
    == [(1m, 10), (10m + 30s, 3), (10m + 40s, 10), (20m + 10s, 3), (20m + 40s, 0)]
  expect daemon.status(hall).learned_ms == 0
}

test "a sleeper who switched off isn't lit by turning over" {
  var daemon = home.with_one_room(dark_at_night, steady)
  daemon.report(0s, :motion(hall))
  daemon.report(1m, :night_began(hall))
  daemon.report(2m, switch(hall, 0))
  daemon.wait_until(12m - 1ms)
  expect daemon.status(hall).presence == :likely
  daemon.wait_until(12m)
  expect daemon.status(hall).presence == :empty

  daemon.report(30m, :motion(hall))
  expect daemon.status(hall).presence == :likely
  expect daemon.status(hall).level == 0 and not daemon.status(hall).is_manual
  expect daemon.commands(hall) == [(0s, 80)]
}

// It's lit by day, dims at 9m 30s, and goes out at 10m.
fn lit_before_night() -> Daemon {
  var daemon = home.with_one_room(dim_at_night, steady)
  daemon.report(0s, :motion(hall))
  daemon.report(1m, :night_began(hall))
  daemon
}

test "a light that's on when night begins is as by day, until it's too late to wave" {
  (at, level, learned_ms) = each((10m + 30s, u8(80), 300_000), (10m + 31s, u8(10), 0))
  var daemon = lit_before_night()
  daemon.report(at, :motion(hall))
  expect daemon.sent(hall) == [(0s, 80), (9m + 30s, 20), (10m, 0), (at, level)]
  expect daemon.status(hall).learned_ms == learned_ms
}

test "a door that ends the wait for a wave lets the room go over" {
  var daemon = lit_before_night()
  daemon.report(10m + 5s, :door_closed(front_door))
  daemon.report(10m + 6s, :door_opened(front_door))
  daemon.report(10m + 7s, :motion(hall))
  expect daemon.sent(hall).last() == (10m + 7s, 10)
}

test "so does daylight that turns the light off" {
  var daemon = lit_before_night()
  daemon.report(2m, daylight(hall, 400))
  daemon.report(3m, daylight(hall, 50))
  expect daemon.commands(hall) == [(0s, 80), (2m, 0), (3m, 10), (9m + 30s, 3), (10m, 0)]
}

test "a night that ends before the room goes over leaves no trace" {
  var daemon = lit_before_night()
  daemon.report(2m, :night_ended(hall))
  daemon.report(3m, daylight(hall, 400))
  daemon.report(4m, daylight(hall, 50))
  expect daemon.commands(hall) == [(0s, 80), (3m, 0), (4m, 80), (9m + 30s, 20), (10m, 0)]
}

test "morning lights nobody until they move" {
  var daemon = home.with_one_room(dark_at_night, steady)
  daemon.report(0s, :night_began(hall))
  daemon.report(0s, :door_closed(front_door))
  daemon.report(1m, :motion(hall))
  expect daemon.status(hall).presence == :shut_in
  daemon.report(30m, :night_ended(hall))
  expect not daemon.status(hall).is_night
  daemon.report(40m, :motion(hall))
  expect daemon.sent(hall) == [(40m, 80)]
}

// It's lit at 10 by night, and dims at 9m 30s, by day.
fn lit_before_morning() -> Daemon {
  var daemon = home.with_one_room(dim_at_night, steady)
  daemon.report(0s, :night_began(hall))
  daemon.report(0s, :motion(hall))
  daemon.report(1m, :night_ended(hall))
  daemon
}

test "the first motion by day may be a wave that teaches the room" {
  var daemon = lit_before_morning()
  daemon.report(9m + 40s, :motion(hall))
  expect daemon.sent(hall) == [(0s, 10), (9m + 30s, 3), (9m + 40s, 80)]
  expect daemon.status(hall).learned_ms == 300_000
}

test "an echo, a door or daylight doesn't take a room back, even if night begins again" {
  var daemon = lit_before_morning()
  daemon.report(2m, daylight(hall, 400))
  daemon.report(3m, daylight(hall, 50))
  daemon.report(4m, :door_closed(front_door))
  daemon.report(4m, :door_opened(front_door))
  daemon.report(5m, :night_began(hall))
  daemon.report(5m, :motion(hall))
  expect daemon.commands(hall) == [(0s, 10), (2m, 0), (3m, 10), (14m + 30s, 3), (15m, 0)]
}

// It has learned 5m by 9m 40s, and dims at 24m 10s.
fn waved_by_day() -> Daemon {
  var daemon = home.with_one_room(dim_at_night, steady)
  daemon.report(0s, :motion(hall))
  daemon.report(9m + 40s, :motion(hall))
  daemon
}

test "what was learned by day lengthens the night's timeouts, and isn't forgotten" {
  var daemon = waved_by_day()
  daemon.report(30m, :night_began(hall))
  expect daemon.sent(hall)
    == [(0s, 80), (9m + 30s, 20), (9m + 40s, 80), (24m + 10s, 20), (24m + 40s, 0)]
  expect daemon.status(hall).learned_ms == 262_500

  daemon.report(40m, :motion(hall))
  expect daemon.commands(hall)[5..] == [(40m, 10), (53m + 52.5s, 3), (54m + 22.5s, 0)]
  expect daemon.status(hall).learned_ms == 262_500
}

test "a press by day takes the room back, so it forgets again" {
  var daemon = waved_by_day()
  daemon.report(30m, :night_began(hall))
  daemon.report(31m, :night_ended(hall))
  daemon.report(32m, switch(hall, 45))
  daemon.wait_until(1h)
  expect daemon.status(hall).learned_ms == 262_500 * 7 / 8
}

test "a warning at day levels that nobody answers is forgotten, however late the tick" {
  var daemon = waved_by_day()
  daemon.report(10m, :night_began(hall))
  daemon.report(24m + 20s, daylight(hall, 400))
  daemon.report_late(each(24m + 40s, 1h), :tick)
  expect daemon.status(hall).learned_ms == 262_500
}

test "a night warning level that's ignored is never sent" {
  ignored = RoomPlan { ..dark_at_night, night_warning_level: 255 }
  var dark = home.with_one_room(ignored, steady)
  var undimmed = home.with_one_room(RoomPlan { ..ignored, night_level: 1, warning_ms: 0 }, steady)
  for event in [Event.night_began(0), :motion(hall)] {
    dark.report(0s, event)
    undimmed.report(0s, event)
  }

  expect dark.commands(hall) == []
  expect undimmed.commands(hall) == [(0s, 1), (10m, 0)]
}
