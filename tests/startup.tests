// What a daemon reports when it starts, and why the order matters.

import ./support/daemon { Daemon, switch }
import ./support/radio { steady }
import ./support/sample { front_door, hall, study_door }

test "a lamp that's reported lit after the doors is manual until the quiet timeout ends" {
  var daemon = sample.new_daemon()
  daemon.report(0s, switch(hall, 80))
  expect daemon.status(hall).presence == :likely and daemon.manual_at(0s, hall) == 80
  expect daemon.commands(hall) == [(3m, 0)]
}

test "if it's reported before the front door, that door seems to close behind someone" {
  var daemon = Daemon(sample.new_director(), steady)
  daemon.report(0s, switch(hall, 80))
  for door in [front_door, study_door] { daemon.report(0s, :door_closed(door)) }
  expect daemon.status(hall).presence == :leaving and daemon.manual_at(0s, hall) == 80
  expect daemon.commands(hall) == [(2m, 0)]
}
