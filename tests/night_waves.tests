// When a wave at night brings back a lamp that was set by hand, and when it doesn't.

import ../plan { RoomPlan }
import ./support/daemon { Daemon, daylight, switch }
import ./support/home { dark_at_night, dim_at_night, front_door, hall }
import ./support/radio { steady }
import ./support/sample

// The lamp is set to 60 by hand at night, and goes out with the room at 11m.
fn reading_in_bed(room: RoomPlan = dark_at_night) -> Daemon {
  var daemon = home.with_one_room(room, steady)
  daemon.report(0s, :night_began(hall))
  daemon.report(1m, switch(hall, 60))
  daemon.wait_until(11m)
  daemon
}

test "a wave brings back a reader's lamp as a manual setting, and that command is resent" {
  var daemon = reading_in_bed()
  daemon.lose_next_command(hall)
  daemon.report(11m + 5s, :motion(hall))
  expect daemon.status(hall).is_manual and daemon.status(hall).level == 60
  expect daemon.commands(hall) == [(11m, 0), (11m + 5s, 60), (11m + 15s + 1ms, 60), (21m + 5s, 0)]
  expect daemon.status(hall).learned_ms == 0
}

test "it does whatever the night level or the daylight, as often as the lamp goes out" {
  var daemon = reading_in_bed(each(dark_at_night, dim_at_night))
  daemon.report(11m + 2s, daylight(hall, each(0, 900)))
  daemon.report(11m + 30s, :motion(hall))
  daemon.report(21m + 30s, :motion(hall))
  expect daemon.commands(hall)
    == [(11m, 0), (11m + 30s, 60), (21m + 30s, 0), (21m + 30s, 60), (31m + 30s, 0)]
}

test "a press stops that resend" {
  var daemon = reading_in_bed()
  daemon.lose_next_command(hall)
  daemon.report(11m + 5s, :motion(hall))
  daemon.report(11m + 8s, switch(hall, 45))
  expect daemon.commands(hall) == [(11m, 0), (11m + 5s, 60), (21m + 8s, 0)]
}

test "motion that's too late for a wave gets only the automatic light" {
  var dark = reading_in_bed(), dim = reading_in_bed(dim_at_night)
  dark.report(11m + 31s, :motion(hall))
  expect dark.commands(hall) == [(11m, 0)]

  // Nor does a later wave bring the lamp back.
  dim.report(11m + 31s, :motion(hall))
  dim.report(21m + 35s, :motion(hall))
  expect dim.sent(hall)
    == [(11m, 0), (11m + 31s, 10), (21m + 1s, 3), (21m + 31s, 0), (21m + 35s, 10)]
}

test "so does someone who comes in by the door" {
  var daemon = reading_in_bed(dim_at_night)
  daemon.report(11m + 2s, :door_closed(front_door))
  daemon.report(11m + 3s, :door_opened(front_door))
  daemon.report(11m + 5s, :motion(hall))
  expect daemon.sent(hall) == [(11m, 0), (11m + 5s, 10)]
}

test "a lamp that was then pressed off isn't brought back" {
  var daemon = reading_in_bed()
  daemon.report(11m + 2s, switch(hall, 45))
  daemon.report(12m, switch(hall, 0))
  daemon.report(22m + 5s, :motion(hall))
  expect daemon.commands(hall) == [(11m, 0)]
}

test "a wave by day brings the light back at the on level" {
  var daemon = reading_in_bed()
  daemon.report(11m + 2s, :night_ended(hall))
  daemon.report(11m + 5s, :motion(hall))
  expect daemon.sent(hall) == [(11m, 0), (11m + 5s, 80)]
  expect not daemon.status(hall).is_manual and daemon.status(hall).learned_ms == 300_000
}

test "so does one for a lamp that went out just before night began" {
  var daemon = home.with_one_room(dark_at_night, steady)
  daemon.report(1m, switch(hall, 5))
  daemon.report(11m + 2s, :night_began(hall))
  daemon.report(11m + 5s, :motion(hall))
  expect daemon.sent(hall) == [(11m, 0), (11m + 5s, 80)]
}

test "motion that beats a late tick isn't a wave, since the lamp hasn't gone out" {
  var daemon = home.with_one_room(dim_at_night, steady)
  daemon.report(0s, :night_began(hall))
  daemon.report(1m, switch(hall, 60))
  daemon.report_late(11m + 5s, :motion(hall))
  expect daemon.sent(hall) == [(11m + 5s, 10)]
}

// The lamp is set to 60 by hand at night, goes out at 11m, and is waved back 3s later.
fn waved_back(room: Int = sample.bedroom) -> Daemon {
  var daemon = sample.new_daemon()
  daemon.report(0s, :night_began(room))
  daemon.report(1m, switch(room, 60))
  daemon.report(11m + 3s, :motion(room))
  daemon
}

test "a lamp that may have been pressed off isn't brought back by turning over" {
  var daemon = waved_back()
  daemon.report(11m + 7s, switch(sample.bedroom, 0))
  daemon.report(21m + 20s, :motion(sample.bedroom))
  expect daemon.commands(sample.bedroom) == [(11m, 0), (11m + 3s, 60), (21m + 3s, 0)]
}

test "that wave still gets the automatic light" {
  var daemon = waved_back(sample.lounge)
  daemon.report(11m + 7s, switch(sample.lounge, 0))
  daemon.report(21m + 20s, :motion(sample.lounge))
  expect daemon.manual_at(21m + 20s, sample.lounge) is none
  expect daemon.commands(sample.lounge)[2..4] == [(21m + 3s, 0), (21m + 20s, 10)]
}

test "a lamp that wasn't pressed off is brought back, as is one that has been reported on since" {
  var daemon = waved_back()
  for level in each(List<u8>(), [0, 60]) { daemon.report(11m + 7s, switch(sample.bedroom, level)) }
  daemon.report(21m + 20s, :motion(sample.bedroom))
  expect daemon.commands(sample.bedroom)
    == [(11m, 0), (11m + 3s, 60), (21m + 3s, 0), (21m + 20s, 60), (31m + 20s, 0)]
}

test "a press of off goes unnoticed while it could be the echo of a low level" {
  var daemon = sample.new_daemon()
  daemon.report(0s, :night_began(sample.bedroom))
  daemon.report(1m, switch(sample.bedroom, 2))
  daemon.report(11m + 7s, :motion(sample.bedroom))
  daemon.report(11m + 12s, switch(sample.bedroom, 0))
  daemon.report(21m + 20s, :motion(sample.bedroom))
  expect daemon.commands(sample.bedroom)[..4]
    == [(11m, 0), (11m + 7s, 2), (21m + 7s, 0), (21m + 20s, 2)]
}
