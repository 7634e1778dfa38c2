// A press that crosses a command on its way to the lamp.

import ./home { switch }
import ./sample { Sample, lounge }

// The lounge is sent off at 11m, and a press of 60 is reported ahead of the echo.
fn pressed_across_off() -> Sample {
  var house = Sample(lounge)
  house.report(1m, :motion(lounge))
  house.report(11m + 200ms, switch(lounge, 60))
  house
}

test "my level is sent when the echo shows that a command has undone it" {
  var house = pressed_across_off()
  for at in [11m + 200ms, 11m + 1s, 11m + 2s, 21m + 199ms] { expect house.manual_at(at) == 60 }
  expect house.status_at(21m + 199ms).learned_ms == 0
  expect house.commands() == [(1m, 80), (10m + 30s, 20), (11m, 0), (11m + 1s, 60), (21m + 200ms, 0)]
}

test "it's resent if it's lost" {
  var house = pressed_across_off()
  house.loses_next_command = true
  expect house.commands()[3..] == [(11m + 1s, 60), (11m + 11s + 1ms, 60), (21m + 200ms, 0)]
}

test "a press of off is put back too" {
  var house = Sample(lounge)
  house.report(1m, :motion(lounge))
  house.report(1m + 500ms, switch(lounge, 0))
  expect house.manual_at(11m + 499ms) == 0
  expect house.status_at(11m + 500ms).presence == :empty
  expect house.commands() == [(1m, 80), (1m + 1s, 0)]
}

test "a report that isn't a first echo is left alone" {
  var house = Sample(lounge)
  house.report(1m, :motion(lounge))
  house.report(1m + 2s, switch(lounge, 40))
  house.report(1m + 4s, switch(lounge, 80))
  expect house.commands() == [(1m, 80), (11m + 2s, 0)]
}

test "my level is sent once, however many commands my press crossed" {
  var house = Sample(lounge)
  house.report(1m, :motion(lounge))
  house.report(10m + 30.2s, :motion(lounge))
  house.report(10m + 30.4s, switch(lounge, 60))
  expect house.commands()[1..4] == [(10m + 30s, 20), (10m + 30.2s, 80), (10m + 31s, 60)]
  expect house.commands()[4..] == [(25m + 30.4s, 0)]
}

test "but again for a new press that crosses that command" {
  var house = pressed_across_off()
  house.report(11m + 1.5s, switch(lounge, 40))
  expect house.commands()[3..] == [(11m + 1s, 60), (11m + 2s, 40), (21m + 1.5s, 0)]
}

test "a lamp that's waved back ahead of off's echo has already been sent its level" {
  var house = Sample(lounge)
  house.report(0s, :night_began(lounge))
  house.report(1m, switch(lounge, 60))
  house.report(11m + 500ms, :motion(lounge))
  expect house.commands() == [(11m, 0), (11m + 500ms, 60), (21m + 500ms, 0)]
}
