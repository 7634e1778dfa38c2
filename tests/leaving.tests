// The signs that someone has left a room.

import ../occupancy { Presence }
import ../presence { Event }
import ./support/daemon { Daemon, switch }
import ./support/home { front_door, garden_door, hall, lounge, study, study_door }
import ./support/sample

test "someone who appears next door has probably left" {
  var daemon = home.new_daemon()
  daemon.report(0s, :motion(lounge))
  daemon.report(each(0s, 5s, 1m), :motion(hall))
  expect daemon.status(lounge).presence == :leaving
}

test "a room that was left empties after its exit timeout" {
  var daemon = home.new_daemon()
  daemon.report(0s, :motion(lounge))
  daemon.report(5s, :motion(hall))
  expect daemon.commands(lounge).last() == (2m + 5s, 0)
}

test "motion shows that someone stayed behind" {
  var daemon = home.new_daemon()
  daemon.report(0s, :motion(lounge))
  daemon.report(5s, :motion(hall))
  daemon.report(1m, :motion(lounge))
  expect daemon.commands(lounge).last() == (11m, 0)
}

test "a reader who has been still isn't the one who appears next door" {
  var daemon = home.new_daemon()
  daemon.report(0s, :motion(lounge))
  daemon.report(1m + 1ms, :motion(hall))
  expect daemon.commands(lounge).last() == (10m, 0)
}

test "but one who has just pressed the switch may be, and an echo is no such sign" {
  var daemon = home.new_daemon()
  (level, presence) = each((u8(45), Presence.leaving), (u8(80), Presence.likely))
  daemon.report(0s, :motion(lounge))
  daemon.report(5m, switch(lounge, level))
  daemon.report(5m + 5s, :motion(hall))
  expect daemon.status(lounge).presence == presence
}

test "on a late call, a neighbor whose time is up explains no motion" {
  var director = home.new_director()
  (now, presence) = each((599_999, Presence.likely), (600_000, Presence.leaving))
  _ = director.handle(0, :motion(hall))
  _ = director.handle(560_000, :motion(lounge))

  // The hall's time is up at 10m, with no tick to say so.
  _ = director.handle(now, :motion(hall))
  expect director.status(lounge)?.presence == presence
}

test "motion next door is explained by whoever was already there" {
  var daemon = home.new_daemon()
  daemon.report(0s, :motion(hall))
  daemon.report(5s, :motion(lounge))
  daemon.report(10s, :motion(hall))
  expect daemon.commands(lounge).last() == (10m + 5s, 0)
}

test "nobody walks through a wall" {
  var daemon = home.new_daemon()
  daemon.report(0s, :motion(lounge))
  daemon.report(5s, :motion(study))
  expect daemon.commands(lounge).last() == (10m, 0)
}

test "nobody walks through a door that stayed closed" {
  var daemon = home.new_daemon()
  daemon.report(0s, :door_closed(study_door))
  daemon.report(1s, :motion(study))
  daemon.report(2s, :door_closed(study_door))
  daemon.report(5s, :motion(hall))
  expect daemon.commands(study).last() == (10m + 1s, 0)
}

test "someone can close the door behind them before they're seen" {
  var daemon = home.with_doors_closed()
  daemon.report(1m, :motion(study))
  daemon.report(1h, :door_opened(study_door))
  daemon.report(1h + 2s, :door_closed(study_door))
  daemon.report(1h + 3s, :motion(hall))
  expect daemon.commands(study).last() == (1h + 2m + 3s, 0)
}

test "they can close it in the very millisecond that they stir" {
  var daemon = home.new_daemon()
  daemon.report(0s, :door_closed(study_door))
  daemon.report(1s, :motion(study))
  daemon.report(5m, :door_opened(study_door))
  if each(false, true) { daemon.report(5m, :motion(study)) }
  daemon.report(5m, :door_closed(study_door))
  daemon.report(5m + 5s, :motion(hall))
  expect daemon.status(study).presence == :leaving
}

test "but a door that closed before they stirred keeps them in, even in the same millisecond" {
  var daemon = home.new_daemon()
  daemon.report(1s, :door_closed(study_door))
  daemon.report(1s, each(Event.motion(study), switch(study, 45)))
  daemon.report(5s, :motion(hall))
  expect daemon.status(study).presence == :likely
}

test "a door that closed behind someone only leads to the room on its other side" {
  var daemon = home.new_daemon()
  daemon.report(0s, :motion(study))
  daemon.report(1s, :door_closed(study_door))
  daemon.report(5s, :motion(lounge))
  expect daemon.status(study).presence == :likely
}

test "a door that closes lets someone through from either side" {
  var daemon = home.new_daemon()
  (from, to) = each((study, hall), (hall, study))
  daemon.report(0s, :motion(from))
  daemon.report(1s, :door_closed(study_door))
  daemon.report(5s, :motion(to))
  expect daemon.status(from).presence == :leaving
}

test "a room that's shut in the same millisecond isn't released by motion next door" {
  var daemon = home.with_doors_closed()
  daemon.report(0s, :motion(study))
  daemon.report(0s, :motion(hall))
  expect daemon.status(study).presence == :shut_in
}

test "someone may have left by an outside door that opens" {
  var daemon = home.with_doors_closed()
  daemon.report(1m, :motion(study))
  daemon.report(1h, :door_opened(garden_door))
  expect daemon.commands(study).last() == (1h + 2m, 0)
}

test "or by one that closes" {
  var daemon = home.new_daemon()
  daemon.report(0s, :motion(hall))
  daemon.report(5s, :door_closed(front_door))
  expect daemon.commands(hall).last() == (2m + 5s, 0)
}

test "an outside door that only repeats its state lets nobody out" {
  var daemon = home.with_doors_closed()
  daemon.report(0s, :door_opened(garden_door))
  daemon.report(1s, :motion(study))
  daemon.report(2s, :door_opened(garden_door))
  daemon.report(2m, :motion(hall))
  daemon.report(3m, :door_closed(front_door))
  expect daemon.status(hall).presence == :likely
  expect daemon.commands(study).last() == (10m + 1s, 0)
}

test "someone else's arrival doesn't end my setting" {
  var daemon = sample.new_daemon()
  daemon.report(1m, :motion(sample.lounge))
  daemon.report(1m + 20s, switch(sample.lounge, 0))
  daemon.report(5m, :motion(sample.lounge))
  daemon.report(5m + 30s, :door_opened(sample.front_door))
  daemon.report(5m + 32s, :motion(sample.hall))
  expect daemon.status_at(5m + 32s, sample.lounge).presence == :likely
  daemon.report(8m, :motion(sample.lounge))
  expect daemon.manual_at(8m, sample.lounge) == 0
  expect daemon.commands(sample.lounge) == [(1m, 80)]
}

test "but I may be leaving, if I pressed within the last minute" {
  (pressed_at, presence, off_at) = each(
    (4m + 32s, Presence.leaving, 7m + 32s),
    (4m + 32s - 1ms, Presence.likely, 15m),
    (4m + 31s, Presence.likely, 15m),
  )

  var daemon = sample.new_daemon()
  daemon.report(1m, :motion(sample.lounge))
  daemon.report(pressed_at, switch(sample.lounge, 60))
  daemon.report(5m, :motion(sample.lounge))
  daemon.report(5m + 32s, :motion(sample.hall))
  expect daemon.status_at(5m + 32s, sample.lounge).presence == presence
  expect daemon.commands(sample.lounge) == [(1m, 80), (off_at, 0)]
}

test "an outside door doesn't end my setting either, though it ends being shut in" {
  var daemon = home.with_doors_closed()
  daemon.report(1m, :motion(study))
  daemon.report(2m, switch(study, 45))
  daemon.report(1h, :door_opened(garden_door))
  daemon.report(1h + 5s, :door_closed(garden_door))
  expect daemon.status(study).presence == :likely
  expect daemon.commands(study) == [(1m, 80), (1h + 10m, 0)]
}

test "a wave that brings back my lamp isn't a new press" {
  var daemon = sample.new_daemon()
  daemon.report(0s, :night_began(sample.lounge))
  daemon.report(1m, switch(sample.lounge, 60))
  daemon.report(11m + 5s, :motion(sample.lounge))
  daemon.report(11m + 10s, :motion(sample.hall))
  expect daemon.commands(sample.lounge) == [(11m, 0), (11m + 5s, 60), (21m + 5s, 0)]
}

test "one arrival next door may have come from either of two rooms" {
  var daemon = sample.new_daemon()
  daemon.report(30s, :door_opened(sample.study_door))
  daemon.report(1m, :motion(sample.study))
  daemon.report(1m + 20s, :motion(sample.lounge))
  daemon.report(1m + 40s, :motion(sample.hall))
  expect daemon.status(sample.study).presence == :leaving
  expect daemon.status(sample.lounge).presence == :leaving
  expect daemon.commands(sample.study) == [(1m, 80), (3m + 10s, 20), (3m + 40s, 0)]
  expect daemon.commands(sample.lounge) == [(1m + 20s, 80), (3m + 10s, 20), (3m + 40s, 0)]
}

// I'm seen in the study at 1m, close its door behind me at 1m 10s, and am seen in the hall.
fn left_study_and_shut_door() -> Daemon {
  var daemon = sample.new_daemon()
  daemon.report(1m, :motion(sample.study))
  daemon.report(1m + 8s, :door_opened(sample.study_door))
  daemon.report(1m + 10s, :door_closed(sample.study_door))
  daemon.report(1m + 11s, :motion(sample.hall))
  daemon
}

test "a room that I shut behind me empties after its exit timeout" {
  var daemon = left_study_and_shut_door()
  expect daemon.status(sample.study).presence == :leaving
  expect daemon.commands(sample.study) == [(1m, 80), (2m + 41s, 20), (3m + 11s, 0)]
}

test "but a sensor that then repeats its motion holds it for its safety timeout" {
  var daemon = left_study_and_shut_door()
  daemon.report(1m + 12s, :motion(sample.study))
  expect daemon.status(sample.study).presence == :shut_in
  expect daemon.commands(sample.study) == [(1m, 80), (120m + 42s, 20), (121m + 12s, 0)]
}
