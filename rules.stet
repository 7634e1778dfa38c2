// The rules of NOTES.md, as what one event may do to one room. `Director.handle` claims each of
// them for every room. They read only fields, and call none of the code that they judge.

import ./door { Door }
import ./presence { Change, Event }
import ./room { Room }

// One room's part in one call.
pub spec data Turn {
  number: Int,
  before: Room,
  after: Room,
  doors: List<Door>,
  now: Int,
  event: Event,
}

spec fn borders(door: Door, number: Int) -> Bool {
  door.plan.room == number or (door.plan.leads_to is :room(other) and other == number)
}

spec fn Turn.saw_motion(self) -> Bool { @event is :motion(seen) and seen == @number }

pub spec fn is_shut(doors: [Door], number: Int) -> Bool {
  every door in doors {
    if borders(door, number) { not door.is_open }
  }
}

spec fn Turn.had_door_opened(self) -> Bool {
  @event is :door_opened(moved) and 0 <= moved < @doors.size and borders(@doors[moved], @number)
}

// The room was occupied, and its time wasn't up when the event came.
spec fn Turn.was_occupied(self) -> Bool {
  @before.occupancy.presence is not :empty and @now < @before.occupancy.empties_at
}

// The switch reported a new level, which no command within the echo window explains.
spec fn Turn.saw_press(self) -> Bool {
  @event is :switch_level(report)
    and report.room == @number
    and report.level <= 100
    and report.level != @before.light.level
    and @now > @before.light.echoes_until[report.level]
}

// Rule 1.
pub spec fn Turn.holds_closed_room(self) -> Bool {
  after = @after.occupancy
  renewed = @now + @before.settings.safety_timeout_ms
  if @saw_motion() and is_shut(@doors, @number) {
    return after.presence is :shut_in and after.empties_at == renewed
  }

  if @before.occupancy.presence is not :shut_in or not @was_occupied() or @had_door_opened() {
    return after.presence is not :shut_in
  }

  after.presence is :shut_in
    and after.empties_at == if @saw_press() { renewed } else { @before.occupancy.empties_at }
}

// Rules 2 and 3. Only a press begins a manual setting or changes it, and only emptying ends it.
pub spec fn Turn.respects_switch(self) -> Bool {
  after = @after.light
  if @saw_press() {
    return after.is_manual and @event is :switch_level(report) and after.level == report.level
  }

  if @before.light.is_manual and @was_occupied() {
    return after.is_manual and after.level == @before.light.level
  }

  not after.is_manual
}

// Rule 4 lets off a room that isn't dark, and a light that's reported off. This says when those
// are.
pub spec fn Turn.believes_reports(self) -> Bool {
  is_dark = if @event is :daylight(reading) and reading.room == @number {
    reading.lux <= @before.settings.dark_lux
      or (@before.is_dark and reading.lux <= @before.settings.bright_lux)
  } else {
    @before.is_dark
  }

  said_off = if @event is :switch_level(report) and report.room == @number {
    report.level == 0
  } else {
    @before.light.was_reported_off
  }

  @after.is_dark == is_dark and (said_off or not @after.light.was_reported_off)
}

// Rule 4. An automatic light is off in daylight. In the dark, it's on until the warning, and
// dimmed during it.
pub spec fn Turn.warns_first(self) -> Bool {
  (settings, light) = (@before.settings, @after.light)
  if @after.occupancy.presence is :empty or light.is_manual { return true }
  if not @after.is_dark { return light.level == 0 }
  if @now < @after.occupancy.empties_at - settings.warning_ms {
    return light.level == settings.on_level
  }

  @before.light.level < settings.warning_level
    or light.was_reported_off
    or light.level == settings.warning_level
}

// Rule 4. No event takes away any of the warning, and motion always puts it off.
pub spec fn Turn.leaves_time_to_wave(self) -> Bool {
  after = @after.occupancy
  has_whole_warning =
    after.presence is not :empty and after.empties_at > @now + @before.settings.warning_ms
  if @saw_motion() or @saw_press() { return has_whole_warning }
  if not @was_occupied() { return after.presence is :empty }
  has_whole_warning
    or (after.presence is not :empty and after.empties_at == @before.occupancy.empties_at)
}

// Rule 5.
pub spec fn Turn.leaves_nothing_burning(self) -> Bool {
  after = @after.occupancy
  if after.presence is :empty { return @after.light.level == 0 }
  latest = if @saw_motion() or @saw_press() {
    @now + @before.settings.safety_timeout_ms
  } else {
    @before.occupancy.empties_at
  }

  @now < after.empties_at <= latest
}

pub spec fn Turn.keeps_the_rules(self) -> Bool {
  @after.settings == @before.settings
    and @holds_closed_room()
    and @respects_switch()
    and @believes_reports()
    and @warns_first()
    and @leaves_time_to_wave()
    and @leaves_nothing_burning()
}

// The daemon is told of each level that the director sets, and of nothing for a manual light. A
// level can echo for the window after each time that it's sent, and at no other time.
pub spec fn Turn.is_told_by(self, changes: [Change]) -> Bool {
  (before, after) = (@before.light, @after.light)
  if changes.any(change => change.room == @number) {
    not after.is_manual and every level in 0..=100 {
      after.echoes_until[level]
        == if level == after.level {
          @now + @before.settings.echo_window_ms
        } else {
          before.echoes_until[level]
        }
    }
  } else {
    (after.is_manual or after.level == before.level) and after.echoes_until == before.echoes_until
  }
}

// Rule 6. The check comes no later than the room's warning, or than its emptying after that.
pub spec fn is_checked_in_time(room: Room, now: Int, check: Int?) -> Bool {
  if room.occupancy.presence is :empty { return true }
  warns_at = room.occupancy.empties_at - room.settings.warning_ms
  check is some(time) and time <= if now < warns_at { warns_at } else { room.occupancy.empties_at }
}
