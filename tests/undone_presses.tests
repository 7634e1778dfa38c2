// A press that crosses a command on its way to the lamp.

import ./support/daemon { Daemon, switch }
import ./support/radio { Radio }
import ./support/sample { lounge }

// The lounge is sent off at 11m, and a press of 60 is reported ahead of the echo.
fn pressed_across_off() -> Daemon {
  var daemon = sample.new_daemon()
  daemon.report(1m, :motion(lounge))
  daemon.report(11m + 200ms, switch(lounge, 60))
  daemon
}

test "my level is sent when the echo shows that a command has undone it" {
  var daemon = pressed_across_off()
  for at in [11m + 200ms, 11m + 1s, 11m + 2s, 21m + 199ms] {
    expect daemon.manual_at(at, lounge) == 60
  }

  expect daemon.status_at(21m + 199ms, lounge).learned_ms == 0
  expect daemon.commands(lounge)
    == [(1m, 80), (10m + 30s, 20), (11m, 0), (11m + 1s, 60), (21m + 200ms, 0)]
}

test "it's resent if it's lost" {
  var daemon = pressed_across_off()
  daemon.lose_next_command(lounge)
  expect daemon.commands(lounge)[3..] == [(11m + 1s, 60), (11m + 11s + 1ms, 60), (21m + 200ms, 0)]
}

test "a press of off is put back too" {
  var daemon = sample.new_daemon()
  daemon.report(1m, :motion(lounge))
  daemon.report(1m + 500ms, switch(lounge, 0))
  expect daemon.manual_at(11m + 499ms, lounge) == 0
  expect daemon.status_at(11m + 500ms, lounge).presence == :empty
  expect daemon.commands(lounge) == [(1m, 80), (1m + 1s, 0)]
}

test "a report that isn't a first echo is left alone" {
  var daemon = sample.new_daemon()
  daemon.report(1m, :motion(lounge))
  daemon.report(1m + 2s, switch(lounge, 40))
  daemon.report(1m + 4s, switch(lounge, 80))
  expect daemon.commands(lounge) == [(1m, 80), (11m + 2s, 0)]
}

test "my level is sent once, however many commands my press crossed" {
  var daemon = sample.new_daemon()
  daemon.report(1m, :motion(lounge))
  daemon.report(10m + 30.2s, :motion(lounge))
  daemon.report(10m + 30.4s, switch(lounge, 60))
  expect daemon.commands(lounge)[1..4] == [(10m + 30s, 20), (10m + 30.2s, 80), (10m + 31s, 60)]
  expect daemon.commands(lounge)[4..] == [(25m + 30.4s, 0)]
}

test "but again for a new press that crosses that command" {
  var daemon = pressed_across_off()
  daemon.report(11m + 1.5s, switch(lounge, 40))
  expect daemon.commands(lounge)[3..] == [(11m + 1s, 60), (11m + 2s, 40), (21m + 1.5s, 0)]
}

test "a lamp that's waved back ahead of off's echo has already been sent its level" {
  var daemon = sample.new_daemon()
  daemon.report(0s, :night_began(lounge))
  daemon.report(1m, switch(lounge, 60))
  daemon.report(11m + 500ms, :motion(lounge))
  expect daemon.commands(lounge) == [(11m, 0), (11m + 500ms, 60), (21m + 500ms, 0)]
}

test "a rounded echo also shows that my press was undone" {
  var daemon = sample.new_daemon(radio: Radio { lit_rounding: :by(-1) })
  daemon.report(1m, :motion(lounge))
  daemon.report(10m + 30.2s, switch(lounge, 60))
  expect daemon.manual_at(10m + 33s, lounge) == 60
  expect daemon.commands(lounge) == [(1m, 80), (10m + 30s, 20), (10m + 31s, 60), (20m + 30.2s, 0)]
}
