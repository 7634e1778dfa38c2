// Lives random days in the home, over a radio that delays, repeats, reorders and loses echoes, and
// with dimmers that may round them. A witness checks the rules in NOTES.md from what it saw go in
// and come out, and shares no code with the library.

import random
import ../plan { RoomPlan }
import ../presence { Director, Event }
import ./support/daemon { daylight, switch }
import ./support/home

const warning = 30_000
const exit = 120_000
const safety = 1_800_000
const rooms = [home.hall, home.study, home.lounge]
const doors_of: List<List<Int>> = [[0, 1, 3], [1, 2], [3]]

// What the witness knows of one room.
type Seen {
  // The last motion or press.
  sign_at: Int? = none,
  shut_in_at: Int? = none,
  manual: u8? = none,
  // Nothing has been sent since the last press.
  is_as_pressed: Bool = false,
  // The report that's being handled is a first echo, of another level than the light's.
  is_earlier_echo: Bool = false,
  level: u8 = 0,
  // The latest level to be sent or reported, which is the best guess at what the lamp is doing.
  lamp: u8 = 0,
  // The last report was of on, and counted as off. Another such report leaves `lamp` as it is.
  is_glowing: Bool = false,
  is_dark: Bool = true,
  // The levels that haven't been reported since they were last sent.
  unechoed: List<u8> = [],
  // The switch's last report was of another level, and wasn't an echo that was due.
  has_strayed: Bool = false,
  // It said off, and wasn't an echo that was due, so there may be nothing to dim.
  said_off: Bool = false,
  // When it last took that back while undimmed. A warning that's already due begins only then.
  said_on_again_at: Int = 0,
  commands: List<(Int, u8)> = [],
  // When it was last sent a level that it wasn't already set to.
  changed_at: Int = 0,
}

// `level` is what the report counts as.
fn Seen.hear(edit self, now: Int, reported: u8, level: u8, is_like_echo: Bool) {
  @is_earlier_echo = is_like_echo and level != @level and @unechoed.has(level)
  says_off = reported == 0 and level == 0 and not @unechoed.has(0)
  if @said_off and not says_off and @level != 20 { @said_on_again_at = now }
  @said_off = says_off
  @has_strayed = level != @level and not @unechoed.has(level)
  if level > 0 or reported == 0 { @unechoed.retain(sent => sent != level) }
  is_glow = reported > 0 and level == 0
  if not (is_glow and @is_glowing) { @lamp = reported }
  @is_glowing = is_glow
}

type Echo { due: Int, room: Int, level: u8 }

type World {
  director: Director,
  echo_window: u32,
  tolerance: u8,
  rounds_off: Bool,
  rng: random.Rng,
  now: Int = 0,
  next_check: Int? = none,
  is_open: [Bool; 4] = [true; 4],
  seen: List<Seen>,
  echoes: List<Echo> = [],
}

fn World.new(seed: u64, echo_window: u32, resends: u8, tolerance: u8, rounds_off: Bool) -> World {
  room = RoomPlan {
    ..home.usual_room,
    safety_timeout_ms: safety,
    echo_window_ms: echo_window,
    resends,
    tolerance,
  }

  World {
    director: home.new_director(room),
    echo_window,
    tolerance,
    rounds_off,
    rng: random.new(seed),
    seen: List.filled(3, Seen {}),
  }
}

fn gap(a: u8, b: u8) -> Int { (Int(a) - b).abs() }

fn World.sent_in_window(self, room: Int) -> List<u8> {
  @seen[room].commands.filter(((at, _)) => @now - at <= @echo_window).map(((_, level)) => level)
}

// The level that a report counts as, in the ticket's words.
fn World.counted(self, room: Int, reported: u8) -> u8 {
  set = @seen[room].level
  var near = @sent_in_window(room)
  if (set == 0) == (reported == 0) { near.push(set) }
  near.retain(known => gap(known, reported) <= @tolerance)
  near.min_by(known => (gap(known, reported), known != set, known)) else reported
}

// A level that's at most this far from the given one.
fn World.near(edit self, level: u8, most: Int) -> u8 {
  u8((level - most + @rng.below(2 * most + 1)).clamp(0, 100))
}

// Delivers each check and echo as it falls due.
fn World.wait_until(edit self, time: Int) {
  loop {
    @echoes.sort_by(echo => echo.due)
    check = @next_check else time + 1
    if @echoes.first() is some(echo) and echo.due < check and echo.due <= time {
      @now = echo.due
      counted = @counted(echo.room, echo.level)
      @seen[echo.room].hear(echo.due, echo.level, counted, is_like_echo: true)
      @handle(switch(echo.room, echo.level))
      _ = @echoes.remove(0)
    } else if check <= time {
      @now = check
      @handle(:tick)
    } else {
      break
    }
  }

  // Rule 6: a call that wasn't asked for finds nothing to do.
  @now = time
  var probe = copy @director
  expect probe.handle(time, :tick).changes == []
  for room in rooms { expect probe.status(room) == @director.status(room) }
}

fn World.act(edit self) {
  room = @rng.below(3)
  door = @rng.below(3)
  match @rng.below(10) {
    0..=3 => {
      @seen[room].sign_at = @now
      if doors_of[room].all(own => not @is_open[own]) { @seen[room].shut_in_at = @now }
      @handle(:motion(room))
      expect @director.status(room)?.presence is some(:likely | :shut_in)
    }
    4 => {
      @is_open[door] = true
      for beside in rooms {
        if doors_of[beside].has(door) { @seen[beside].shut_in_at = none }
      }

      @handle(:door_opened(door))
    }
    5..=7 => {
      @is_open[door] = false
      @handle(:door_closed(door))
    }
    8 => {
      lux = [u32(0), 100, 200, 301][@rng.below(4)]
      if lux != 200 { @seen[room].is_dark = lux <= 100 }
      @handle(daylight(room, lux))
    }
    else => {
      level = [u8(0), 20, 45, 80][@rng.below(4)]
      @press(room, @near(level, 2 * @tolerance))
    }
  }
}

fn World.press(edit self, room: Int, reported: u8) {
  (now, level) = (@now, @counted(room, reported))
  is_like_echo = @sent_in_window(room).any(sent => gap(sent, reported) <= @tolerance)
  edit seen = @seen[room]
  is_change = level != seen.level or (seen.has_strayed and not seen.unechoed.has(level))
  seen.hear(now, reported, level, is_like_echo)
  if not is_like_echo and is_change {
    (seen.manual, seen.level, seen.sign_at, seen.has_strayed) = (level, level, now, false)
    seen.is_as_pressed = true
    if seen.shut_in_at is not none { seen.shut_in_at = now }
  }

  @handle(switch(room, reported))
}

fn World.handle(edit self, event: Event) {
  decision = @director.handle(@now, event)
  @next_check = decision.next_check_ms
  if @next_check is some(check) { expect check > @now }

  for room in rooms {
    command = decision.changes.first_where(change => change.room == room)?.level
    @check(room, command)
    if command is some(level) {
      for _ in 0..@rng.below(3) {
        echoed = if level == 0 and not @rounds_off { level } else { @near(level, @tolerance) }
        @echoes.push(Echo { due: @now + @rng.below(@echo_window + 1), room, level: echoed })
      }
    }
  }
}

fn World.check(edit self, room: Int, command: u8?) {
  (now, window) = (@now, @echo_window)
  status = @director.status(room) else panic("the home has this room")
  is_empty = status.presence == :empty
  edit seen = @seen[room]

  // Rule 1.
  if seen.shut_in_at is some(at) and now >= at + safety { seen.shut_in_at = none }
  expect (status.presence == :shut_in) == (seen.shut_in_at is not none)

  // Rules 2 and 3.
  was_manual = seen.manual is not none
  if is_empty { seen.manual = none }
  expect status.is_manual == (seen.manual is not none)
  is_earlier_echo = replace(edit seen.is_earlier_echo, false)
  if seen.manual is some(level) {
    expect status.level == level
    if seen.is_as_pressed {
      expect command == if is_earlier_echo { level } else { none }
    } else if command is not none {
      expect command == level and seen.commands.last() == (now - window - 1, level)
    }
  }

  // Rule 4.
  if command == 0 and seen.level > 0 and seen.is_dark and not was_manual and not seen.said_off {
    expect (seen.changed_at, seen.level) == (max(now - warning, seen.said_on_again_at), 20)
  }

  if command is some(level) {
    if level != seen.level { seen.changed_at = now }
    (seen.level, seen.lamp, seen.said_off, seen.has_strayed) = (level, level, false, false)
    seen.is_as_pressed = false
    seen.commands.push((now, level))
    seen.unechoed.push_unique(level)
  }

  // Rule 5, and no room empties in less than its exit timeout.
  quiet_for = seen.sign_at.map(at => now - at) else safety
  if is_empty {
    expect seen.level == 0 and seen.lamp == 0 and quiet_for >= exit
  } else {
    expect quiet_for < safety
  }

  // An automatic light is fully on while it's needed, at least until the earliest warning.
  if seen.manual is none and quiet_for < exit - warning {
    expect seen.level == if seen.is_dark { 80 } else { 0 }
  }
}

test "the rules hold through a random day" (seed: u64) {
  // The longer window outlasts the warning, so a dimming can echo after the room has emptied.
  echo_window: u32 = each(10_000, 60_000)
  resends: u8 = each(0, 2)
  (tolerance, rounds_off) = each((u8(0), false), (u8(2), false), (u8(2), true))
  var world = World(seed, echo_window, resends, tolerance, rounds_off)
  for _ in 0..300 {
    longest = [1, 3000, 15_000, 60_000, 700_000, 2_000_000][world.rng.below(6)]
    pause = world.rng.below(longest)

    // Half of the long pauses end just after a check, where a light has just changed.
    is_near_check = longest > 60_000 and world.rng.below(2) == 0
    start = if is_near_check { world.next_check else world.now } else { world.now }
    world.wait_until(start + if is_near_check { pause % 3000 } else { pause })
    world.act()
  }

  // The last off may answer an echo that comes up to a window after the safety timeout.
  resending = if resends == 0 { 0 } else { echo_window + resends * (echo_window + 1) }

  // Repeated echoes of off that come as 0 and then 1 call for further offs.
  world.wait_until(world.now + safety + resending + if rounds_off { 3_600_000 } else { 0 })
  expect world.next_check is none
}
