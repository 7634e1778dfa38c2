// What counts as a wave, and what a room learns and forgets.

import ../plan { RoomPlan }
import ./support/daemon { Daemon, daylight, switch }
import ./support/home { garden_door, hall, lounge, study, study_door, usual_room }

// The room is seen at 0s, dims at 9m 30s, and would go out at 10m.
fn waved_at(time: Duration, room: Int = study) -> Daemon {
  var daemon = home.new_daemon()
  daemon.report(0s, :motion(room))
  daemon.report(time, :motion(room))
  daemon
}

test "a wave during the warning makes the quiet timeout half as long again" {
  var daemon = waved_at(9m + 40s)
  expect daemon.commands(study).last() == (9m + 40s + 15m, 0)
}

test "a wave counts from the start of the warning until 30 seconds after the light goes out" {
  expect waved_at(each(9m + 30s, 10m, 10m + 30s)).status(study).learned_ms == 300_000
  expect waved_at(each(9m + 30s - 1ms, 10m + 30s + 1ms)).status(study).learned_ms == 0
}

test "a wave counts once, and only in its own room" {
  var daemon = waved_at(9m + 40s)
  daemon.report(9m + 41s, :motion(study))
  expect daemon.status(study).learned_ms == 300_000
  expect daemon.status(lounge).learned_ms == 0
}

test "the exit timeout grows by as much" {
  var daemon = waved_at(9m + 40s, lounge)
  daemon.report(9m + 45s, :motion(hall))
  expect daemon.commands(lounge).last() == (9m + 45s + 7m, 0)
}

test "a shut room's door that opens leaves it the timeout that it learned" {
  var daemon = waved_at(9m + 40s)
  for door in [study_door, garden_door] { daemon.report(10m, :door_closed(door)) }
  daemon.report(11m, :motion(study))
  (door, timeout) = each((study_door, 15m), (garden_door, 7m))
  daemon.report(1h, :door_opened(door))
  expect daemon.commands(study).last() == (1h + timeout, 0)
}

test "someone who answers the warning at the switch isn't waving when they next move" {
  var daemon = home.new_daemon()
  daemon.report(0s, :motion(study))
  daemon.report(each(9m + 40s, 10m + 5s), switch(study, 45))
  daemon.report(10m + 10s, :motion(study))
  expect daemon.status(study).learned_ms == 0
}

test "someone who comes in by a door during the warning isn't waving" {
  var daemon = home.new_daemon()
  daemon.report(0s, :motion(study))
  daemon.report(5s, :door_closed(study_door))
  daemon.report(9m + 40s, :door_opened(study_door))
  daemon.report(9m + 42s, :motion(study))
  expect daemon.status(study).learned_ms == 0
}

test "learning stops at the safety timeout" {
  var daemon = home.new_daemon(RoomPlan { ..usual_room, safety_timeout_ms: 720_000 })
  daemon.report(0s, :motion(study))
  daemon.report(9m + 40s, :motion(study))
  expect daemon.commands(study).last() == (9m + 40s + 12m, 0)
}

test "warnings that nobody answers wear the lesson away" {
  var daemon = waved_at(9m + 40s)
  daemon.report(1h, :tick)
  expect daemon.status(study).learned_ms == 262_500

  for hour in 1..100 { daemon.report(1h * hour, :motion(study)) }
  expect daemon.status(study).learned_ms == 0
}

test "nothing is forgotten when a room empties with its light already off" {
  var daemon = waved_at(9m + 40s)
  daemon.report(11m, each(daylight(study, 900), switch(study, 0)))
  daemon.report(1h, :tick)
  expect daemon.status(study).presence == :empty
  expect daemon.status(study).learned_ms == 300_000
}

test "turning off an empty room's light again forgets nothing more" {
  var daemon = home.new_daemon(RoomPlan { ..usual_room, echo_window_ms: 60_000 })
  daemon.report(0s, :motion(study))
  daemon.report(9m + 40s, :motion(study))
  daemon.report(24m + 42s, switch(study, 20))
  expect daemon.commands(study).last() == (24m + 42s, 0)
  expect daemon.status(study).learned_ms == 262_500
}

test "a reader who stirs every 25 minutes is soon left in peace" {
  var daemon = home.new_daemon(), now = 0s, waves = 0
  daemon.report(now, :motion(lounge))
  for _ in 0..20 {
    warning = daemon.next_check else panic("the lounge is occupied")
    if warning < now + 25m { waves += 1 }
    now = min(warning + 5s, now + 25m)
    daemon.report(now, :motion(lounge))
  }

  expect waves == 3
}
