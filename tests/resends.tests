// Commands that the switch doesn't answer.

import ../plan { RoomPlan }
import ../presence { Change, Decision }
import ./support/daemon { Daemon, daylight, switch }
import ./support/home { hall, lounge, study, usual_room }

const resending = RoomPlan { ..usual_room, resends: 2 }

// The study is sent 80 at 0s.
fn entered_study(room: RoomPlan = resending) -> Daemon {
  var daemon = home.new_daemon(room)
  daemon.report(0s, :motion(study))
  daemon
}

// The commands that the study's light is sent before this time.
fn sent_before(edit daemon: Daemon, end: Duration) -> List<(Duration, u8)> {
  daemon.commands(study).filter(((at, _)) => at < end)
}

test "a command that's never answered is resent just after each echo window" {
  var daemon = entered_study()
  daemon.report(20s + 2ms, :tick)
  expect daemon.next_check == 9m + 30s
  expect sent_before(edit daemon, 9m) == [(0s, 80), (10s + 1ms, 80), (20s + 2ms, 80)]
}

test "with no resends it's sent once" {
  var daemon = entered_study(usual_room)
  expect daemon.next_check == 9m + 30s
  expect sent_before(edit daemon, 9m) == [(0s, 80)]
}

test "the most resends work with the shortest window" {
  var daemon = entered_study(RoomPlan { ..usual_room, resends: 255, echo_window_ms: 0 })
  expect sent_before(edit daemon, 9m) == List.filled_by(256, sent => (1ms * sent, u8(80)))
}

test "a resend's echo ends the wait, and isn't manual" {
  var daemon = entered_study()
  daemon.report(11s, switch(study, 80))
  expect not daemon.status(study).is_manual
  expect sent_before(edit daemon, 9m) == [(0s, 80), (10s + 1ms, 80)]
}

test "an echo at the very end of the window is in time" {
  var daemon = entered_study()
  daemon.report(10s, switch(study, 80))
  expect sent_before(edit daemon, 9m) == [(0s, 80)]
}

test "off is resent, though every room is empty" {
  var daemon = entered_study()
  daemon.report(1s, switch(study, 80))
  daemon.report(9m + 31s, switch(study, 20))
  daemon.report(10m, :tick)
  expect daemon.status(study).presence == :empty
  expect daemon.next_check == 10m + 10s + 1ms

  daemon.report(10m + 11s, switch(study, 0))
  expect daemon.next_check is none
  expect daemon.commands(study) == [(0s, 80), (9m + 30s, 20), (10m, 0), (10m + 10s + 1ms, 0)]
}

test "a press ends the wait" {
  var daemon = entered_study()
  daemon.report(5s, switch(study, 45))
  expect daemon.status(study).is_manual and daemon.status(study).level == 45
  expect daemon.commands(study)[..2] == [(0s, 80), (10m + 5s, 0)]
}

// The study is sent 20 at 9m 30s and 80 at 9m 32s, and then the 20 echoes.
fn waved_then_warning_echoed() -> Daemon {
  var daemon = entered_study()
  daemon.report(1s, switch(study, 80))
  daemon.report(9m + 32s, :motion(study))
  daemon.report(9m + 34s, switch(study, 20))
  daemon
}

test "an earlier command's first echo doesn't end the wait" {
  var daemon = waved_then_warning_echoed()
  daemon.report(10m, :tick)
  expect daemon.status(study).learned_ms == 300_000
  expect sent_before(edit daemon, 20m)[2..]
    == [(9m + 32s, 80), (9m + 42s + 1ms, 80), (9m + 52s + 2ms, 80)]
}

test "a second report of that level does, since it may be a press" {
  var daemon = waved_then_warning_echoed()
  daemon.report(9m + 36s, switch(study, 20))
  expect sent_before(edit daemon, 20m)[2..] == [(9m + 32s, 80)]
}

test "so does a first report that's too late to be an echo" {
  var daemon = entered_study()
  daemon.report(5s, daylight(study, 900))
  daemon.report(12s, switch(study, 80))
  expect daemon.status(study).is_manual
  expect sent_before(edit daemon, 9m) == [(0s, 80), (5s, 0)]
}

test "a late call resends once, and the next window runs from then" {
  var director = home.new_director(resending)
  _ = director.handle(0, :motion(study))
  expect director.handle(300_000, :tick)
    == Decision { changes: [Change { room: study, level: 80 }], next_check_ms: 310_001 }
}

test "a late call that has a new command sends only that" {
  var director = home.new_director(resending)
  _ = director.handle(0, :motion(study))
  expect director.handle(585_000, :tick)
    == Decision { changes: [Change { room: study, level: 20 }], next_check_ms: 595_001 }
}

test "a call takes its event first, and then resends what's still due" {
  var director = home.new_director(resending)
  for room in [lounge, study, hall] { _ = director.handle(0, :motion(room)) }
  expect director.handle(10_001, switch(study, 80)).changes
    == [Change { room: hall, level: 80 }, Change { room: lounge, level: 80 }]
}

test "a new command replaces the waiting one, with a full count" {
  var daemon = entered_study()
  daemon.report(15s, daylight(study, 900))
  expect daemon.commands(study)
    == [(0s, 80), (10s + 1ms, 80), (15s, 0), (25s + 1ms, 0), (35s + 2ms, 0)]
}

test "so does the off that answers a report of on in an empty room" {
  var daemon = entered_study(RoomPlan { ..resending, warning_ms: 1000 })
  daemon.report(1s, switch(study, 80))
  daemon.report(10m + 5s, switch(study, 20))
  expect daemon.commands(study)[2..]
    == [(10m, 0), (10m + 5s, 0), (10m + 15s + 1ms, 0), (10m + 25s + 2ms, 0)]
}

test "a resend can still echo after it's been replaced" {
  var daemon = entered_study()
  daemon.report(15s, daylight(study, 900))
  late = each(0s, 1ms)
  daemon.report(20s + 1ms + late, switch(study, 80))
  expect daemon.status(study).is_manual == (late == 1ms)
}

test "an off that's resent after a report of on isn't sent again when the room empties" {
  var daemon = entered_study()
  daemon.report(1s, daylight(study, 900))
  daemon.report(2s, switch(study, 80))
  daemon.report(12s, switch(study, 0))
  expect daemon.commands(study) == [(0s, 80), (1s, 0), (11s + 1ms, 0)]
}

test "a resent warning doesn't end the wait for a wave" {
  var daemon = entered_study()
  daemon.report(9m + 55s, :motion(study))
  expect daemon.status(study).learned_ms == 300_000
}

test "nor start it again, once a door has ended it" {
  var daemon = home.with_doors_closed(resending)
  daemon.report(0s, :motion(study))
  daemon.report(2h - 25s, :door_opened(home.study_door))
  daemon.report(2h - 5s, :motion(study))
  expect daemon.status(study).learned_ms == 0
  expect daemon.commands(study).has((2h - 20s + 1ms, 20))
}
