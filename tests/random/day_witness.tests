// Lives random days in the home, over a radio that delays, repeats, reorders and loses echoes, and
// with dimmers that may round them. A witness checks the rules in NOTES.md from what it saw go in
// and come out.
//
// The witness repeats parts of light.stet and rules.stet on purpose. Don't have it call either, or
// one slip would change both the answer and its check.

import random
import ../../plan { RoomPlan }
import ../../presence { Event, RoomStatus }
import ../support/daemon { Daemon, daylight, switch }
import ../support/home
import ../support/radio { Radio }

const warning = 30_000
const exit = 120_000
const safety = 1_800_000
const rooms = [home.hall, home.study, home.lounge]
const doors_of: List<List<Int>> = [[0, 1, 3], [1, 2], [3]]

// What the witness knows of one room.
type Seen {
  // The last motion or press.
  sign_at: Int? = none,
  shut_in_at: Int? = none,
  manual: u8? = none,
  // Nothing has been sent since the last press.
  is_as_pressed: Bool = false,
  // The report that's being handled is a first echo, of another level than the light's.
  is_earlier_echo: Bool = false,
  level: u8 = 0,
  // The latest level to be sent or reported, which is the best guess at what the lamp is doing.
  lamp: u8 = 0,
  // The last report was of on, and counted as off. Another such report leaves `lamp` as it is.
  is_glowing: Bool = false,
  is_dark: Bool = true,
  // The levels that haven't been reported since they were last sent.
  unechoed: List<u8> = [],
  // The switch's last report was of another level, and wasn't an echo that was due.
  has_strayed: Bool = false,
  // It said off, and wasn't an echo that was due, so there may be nothing to dim.
  said_off: Bool = false,
  // When it last took that back while undimmed. A warning that's already due begins only then.
  said_on_again_at: Int = 0,
  commands: List<(Int, u8)> = [],
  // When it was last sent a level that it wasn't already set to.
  changed_at: Int = 0,
}

// `level` is what the report counts as.
fn Seen.hear(edit self, now: Int, reported: u8, level: u8, is_like_echo: Bool) {
  @is_earlier_echo = is_like_echo and level != @level and @unechoed.has(level)
  says_off = reported == 0 and level == 0 and not @unechoed.has(0)
  if @said_off and not says_off and @level != 20 { @said_on_again_at = now }
  @said_off = says_off
  @has_strayed = level != @level and not @unechoed.has(level)
  if level > 0 or reported == 0 { @unechoed.retain(sent => sent != level) }
  is_glow = reported > 0 and level == 0
  if not (is_glow and @is_glowing) { @lamp = reported }
  @is_glowing = is_glow
}

type Witness {
  echo_window: u32,
  tolerance: u8,
  is_open: [Bool; 4] = [true; 4],
  seen: List<Seen> = List.filled(3, Seen {}),
}

fn gap(a: u8, b: u8) -> Int { (Int(a) - b).abs() }

fn Witness.sent_in_window(self, now: Int, room: Int) -> List<u8> {
  @seen[room].commands.filter(((at, _)) => now - at <= @echo_window).map(((_, level)) => level)
}

// The level that a report counts as, which is the nearest known level within the tolerance.
fn Witness.counted(self, now: Int, room: Int, reported: u8) -> u8 {
  set = @seen[room].level
  var near = @sent_in_window(now, room)
  if (set == 0) == (reported == 0) { near.push(set) }
  near.retain(known => gap(known, reported) <= @tolerance)
  near.min_by(known => (gap(known, reported), known != set, known)) else reported
}

// Notes a report that really is an echo, and so mustn't count as a press.
fn Witness.see_echo(edit self, now: Int, room: Int, reported: u8) {
  level = @counted(now, room, reported)
  @seen[room].hear(now, reported, level, is_like_echo: true)
}

// Notes what a person or the daylight did.
fn Witness.see(edit self, now: Int, event: Event) {
  match event {
    :motion(room) => {
      @seen[room].sign_at = now
      if doors_of[room].all(own => not @is_open[own]) { @seen[room].shut_in_at = now }
    }
    :door_opened(door) => {
      @is_open[door] = true
      for beside in rooms {
        if doors_of[beside].has(door) { @seen[beside].shut_in_at = none }
      }
    }
    :door_closed(door) => @is_open[door] = false
    :daylight(reading) => if reading.lux != 200 { @seen[reading.room].is_dark = reading.lux <= 100 }
    :switch_level(report) => @see_press(now, report.room, report.level)
    :tick | :night_began(_) | :night_ended(_) => {}
  }
}

fn Witness.see_press(edit self, now: Int, room: Int, reported: u8) {
  level = @counted(now, room, reported)
  is_like_echo = @sent_in_window(now, room).any(sent => gap(sent, reported) <= @tolerance)
  edit seen = @seen[room]
  is_change = level != seen.level or (seen.has_strayed and not seen.unechoed.has(level))
  seen.hear(now, reported, level, is_like_echo)
  if not is_like_echo and is_change {
    (seen.manual, seen.level, seen.sign_at, seen.has_strayed) = (level, level, now, false)
    seen.is_as_pressed = true
    if seen.shut_in_at is not none { seen.shut_in_at = now }
  }
}

// Checks what came out of a call, for one room.
fn Witness.check(edit self, now: Int, room: Int, status: RoomStatus, command: u8?) {
  window = @echo_window
  is_empty = status.presence == :empty
  edit seen = @seen[room]

  // Rule 1.
  if seen.shut_in_at is some(at) and now >= at + safety { seen.shut_in_at = none }
  expect (status.presence == :shut_in) == (seen.shut_in_at is not none)

  // Rules 2 and 3.
  was_manual = seen.manual is not none
  if is_empty { seen.manual = none }
  expect status.is_manual == (seen.manual is not none)
  is_earlier_echo = replace(edit seen.is_earlier_echo, false)
  if seen.manual is some(level) {
    expect status.level == level
    if seen.is_as_pressed {
      expect command == if is_earlier_echo { level } else { none }
    } else if command is not none {
      expect command == level and seen.commands.last() == (now - window - 1, level)
    }
  }

  // Rule 4.
  if command == 0 and seen.level > 0 and seen.is_dark and not was_manual and not seen.said_off {
    expect (seen.changed_at, seen.level) == (max(now - warning, seen.said_on_again_at), 20)
  }

  if command is some(level) {
    if level != seen.level { seen.changed_at = now }
    (seen.level, seen.lamp, seen.said_off, seen.has_strayed) = (level, level, false, false)
    seen.is_as_pressed = false
    seen.commands.push((now, level))
    seen.unechoed.push_unique(level)
  }

  // Rule 5, and no room empties in less than its exit timeout.
  quiet_for = seen.sign_at.map(at => now - at) else safety
  if is_empty {
    expect seen.level == 0 and seen.lamp == 0 and quiet_for >= exit
  } else {
    expect quiet_for < safety
  }

  // An automatic light is fully on while it's needed, at least until the earliest warning.
  if seen.manual is none and quiet_for < exit - warning {
    expect seen.level == if seen.is_dark { 80 } else { 0 }
  }
}

fn handle_witnessed(edit daemon: Daemon, edit witness: Witness, event: Event) {
  changes = daemon.handle(event).changes
  if daemon.next_check is some(check) { expect check > daemon.now }
  if event is :motion(room) { expect daemon.status(room).presence is :likely | :shut_in }
  for room in rooms {
    command = changes.first_where(change => change.room == room)?.level
    witness.check(daemon.now.ms(), room, daemon.status(room), command)
  }
}

fn wait_witnessed(edit daemon: Daemon, edit witness: Witness, time: Duration) {
  while daemon.next_due(time) is some(event) {
    if event is :switch_level(echo) { witness.see_echo(daemon.now.ms(), echo.room, echo.level) }
    handle_witnessed(edit daemon, edit witness, event)
  }

  // Rule 6: a call that wasn't asked for finds nothing to do.
  var probe = copy daemon.director
  expect probe.handle(time.ms(), :tick).changes == []
  for room in rooms { expect probe.status(room) == daemon.status(room) }
}

fn draw_event(edit rng: random.Rng, tolerance: Int) -> Event {
  (room, door) = (rng.below(3), rng.below(3))
  match rng.below(10) {
    0..=3 => :motion(room)
    4 => :door_opened(door)
    5..=7 => :door_closed(door)
    8 => daylight(room, [u32(0), 100, 200, 301][rng.below(4)])
    else => {
      // A press is up to twice the tolerance away from one of these levels.
      level = [0, 20, 45, 80][rng.below(4)] - 2 * tolerance + rng.below(4 * tolerance + 1)
      switch(room, u8(level.clamp(0, 100)))
    }
  }
}

test "the rules hold through a random day" (seed: u64) {
  // The longer window outlasts the warning, so a dimming can echo after the room has emptied.
  echo_window: u32 = each(10_000, 60_000)
  resends: u8 = each(0, 2)
  (tolerance, rounds_off) = each((u8(0), false), (u8(2), false), (u8(2), true))
  plan = RoomPlan {
    ..home.usual_room,
    safety_timeout_ms: safety,
    echo_window_ms: echo_window,
    resends,
    tolerance,
  }

  unruly = Radio {
    delay: :up_to(Duration.from_ms(echo_window)),
    fewest_echoes: 0,
    most_echoes: 2,
    lit_rounding: :up_to(tolerance),
    off_rounding: if rounds_off { :up_to(tolerance) } else { :exact },
    seed: seed +% 1,
  }

  var daemon = home.new_daemon(plan, unruly), witness = Witness { echo_window, tolerance }
  var rng = random.new(seed)
  for _ in 0..300 {
    longest = [1, 3000, 15_000, 60_000, 700_000, 2_000_000][rng.below(6)]
    pause = rng.below(longest)

    // Half of the long pauses end just after a check, where a light has just changed.
    time = if longest > 60_000 and rng.below(2) == 0 {
      (daemon.next_check else daemon.now) + Duration.from_ms(pause % 3000)
    } else {
      daemon.now + Duration.from_ms(pause)
    }

    wait_witnessed(edit daemon, edit witness, time)
    event = draw_event(edit rng, tolerance)
    witness.see(time.ms(), event)
    handle_witnessed(edit daemon, edit witness, event)
  }

  // The last off may answer an echo that comes up to a window after the safety timeout.
  resending = if resends == 0 { 0 } else { echo_window + resends * (echo_window + 1) }

  // Repeated echoes of off that come as 0 and then 1 call for further offs.
  rest = safety + resending + if rounds_off { 3_600_000 } else { 0 }
  wait_witnessed(edit daemon, edit witness, daemon.now + Duration.from_ms(rest))
  expect daemon.next_check is none
}
