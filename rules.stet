// The rules of NOTES.md, as what one event may do to one room. `Director.handle` claims each of
// them for every room. They read only fields, and call none of the code that they judge.
//
// So these functions and constants repeat the library's on purpose. Don't merge one with its twin,
// however alike they look, or one slip would change both the code and its check.
//
// The sections follow NOTES.md's headings.

import ./door { Door }
import ./light { Light }
import ./plan { DoorPlan, RoomPlan, place_outside, place_room }
import ./presence { Change, Event }
import ./room { Room }

// How long after a stir someone who appears next door may have come from here.
const crossing_ms = 60_000

// How long after a press whoever made it may be on their way out.
const parting_press_ms = 60_000

// How long after a room's time is up motion may still be a wave.
const late_wave_ms = 30_000

// One room's part in one call.
pub spec data Turn {
  number: Int,
  before: Room,
  after: Room,
  // The whole home, as it was before the call.
  rooms: List<Room>,
  doors: List<Door>,
  now: Int,
  event: Event,
}

// What's claimed of a room after each call. `is_told_by` covers the commands that come out.
pub spec fn Turn.keeps_the_rules(self) -> Bool {
  @after.settings == @before.settings
    and @holds_closed_room()
    and @respects_switch()
    and @remembers_press()
    and @remembers_lost_level()
    and @follows_night()
    and @believes_reports()
    and @expects_echoes()
    and @counts_resends()
    and @warns_first()
    and @leaves_time_to_wave()
    and @leaves_nothing_burning()
    and @remembers_stirs()
    and @times_out()
    and @waits_for_wave()
    and @learns()
    and @keeps_time_of_emptying()
}

// A manual light's room is occupied, isn't waiting for a wave, and at night has gone over. A lost
// level's room is empty and unlit. On night levels, an automatic light is at most the night level.
pub spec fn is_consistent(room: Room) -> Bool {
  is_empty = room.occupancy.presence is :empty
  (if room.light.is_manual { not is_empty and not room.awaits_wave })
    and (if room.light.is_manual and room.is_night { room.is_on_night_levels })
    and (if room.lost_level > 0 { is_empty and room.light.level == 0 })
    and if room.is_on_night_levels and not room.light.is_manual {
      room.light.level <= room.settings.night_level
    }
}

// **Rules that must always hold.** Rules 9, 11 and 14 take a series of calls, so they're only in
// proved.stet. Rules 12 and 13 follow from `counted_level` and `saw_press`, under Reports.

// Rule 1.
pub spec fn Turn.holds_closed_room(self) -> Bool {
  after = @after.occupancy
  renewed = @now + @before.settings.safety_timeout_ms
  if @saw_motion() and is_shut(@doors, @number) {
    return after.presence is :shut_in and after.empties_at == renewed
  }

  if @before.occupancy.presence is not :shut_in or not @was_occupied() or @had_door_opened() {
    return after.presence is not :shut_in
  }

  after.presence is :shut_in
    and after.empties_at == if @saw_press() { renewed } else { @before.occupancy.empties_at }
}

// Rules 2 and 3. Only a press begins a manual setting or changes it, and only emptying ends it. A
// wave on night levels may then bring it back.
pub spec fn Turn.respects_switch(self) -> Bool {
  after = @after.light
  if @saw_press() {
    return after.is_manual and @switch_report() is some((_, counted)) and after.level == counted
  }

  if @brings_back_light() { return after.is_manual and after.level == @before.lost_level }
  if @before.light.is_manual and @was_occupied() {
    return after.is_manual and after.level == @before.light.level
  }

  not after.is_manual
}

// Rule 4. An automatic light is off in daylight. In the dark, it's on until the warning, and
// dimmed during it. One that's already dimmer, or may have been pressed off, is left as it is.
pub spec fn Turn.warns_first(self) -> Bool {
  (settings, light) = (@before.settings, @after.light)
  if @after.occupancy.presence is :empty or light.is_manual { return true }
  if not @after.is_dark { return light.level == 0 }

  (on_level, warning_level) = if @is_on_night_levels() {
    (settings.night_level, settings.night_warning_level)
  } else {
    (settings.on_level, settings.warning_level)
  }

  if @now < @after.occupancy.empties_at - settings.warning_ms { return light.level == on_level }
  is_left_alone = @before.light.level < warning_level or @possible_press() == 0
  light.level == if is_left_alone { @before.light.level } else { warning_level }
}

// Rule 4. No event takes away any of the warning, and motion always puts it off.
pub spec fn Turn.leaves_time_to_wave(self) -> Bool {
  after = @after.occupancy
  has_whole_warning =
    after.presence is not :empty and after.empties_at > @now + @before.settings.warning_ms
  if @saw_motion() or @saw_press() { return has_whole_warning }
  if not @was_occupied() { return after.presence is :empty }
  has_whole_warning
    or (after.presence is not :empty and after.empties_at == @before.occupancy.empties_at)
}

// Rule 5.
pub spec fn Turn.leaves_nothing_burning(self) -> Bool {
  after = @after.occupancy
  if after.presence is :empty {
    return @after.light.level == 0 and not @after.light.may_be_on
  }

  latest = if @saw_motion() or @saw_press() {
    @now + @before.settings.safety_timeout_ms
  } else {
    @before.occupancy.empties_at
  }

  @now < after.empties_at <= latest
}

// Rule 6. The check comes no later than the room or its resend is due.
pub spec fn is_checked_in_time(room: Room, now: Int, check: Int?) -> Bool {
  (room.occupancy.presence is :empty or (check is some(time) and time <= due_at(room, now)))
    and (room.light.resends_left == 0 or (check is some(time) and time <= resend_at(room)))
}

// The daemon is only woken when an occupied room or a resend is due.
pub spec fn is_check_needed(rooms: [Room], now: Int, check: Int) -> Bool {
  any room in rooms {
    (room.occupancy.presence is not :empty and check == due_at(room, now))
      or (room.light.resends_left > 0 and check == resend_at(room))
  }
}

// When an occupied room's warning begins, or if it has begun, when the room empties.
spec fn due_at(room: Room, now: Int) -> Int {
  warns_at = room.occupancy.empties_at - room.settings.warning_ms
  if now < warns_at { warns_at } else { room.occupancy.empties_at }
}

// Just after the echo window of the light's latest command.
spec fn resend_at(room: Room) -> Int { room.light.echoes_until[room.light.level] + 1 }

// Rule 7. These are the limits that plan.stet describes.
pub spec fn is_usable(rooms: [RoomPlan], doors: [DoorPlan]) -> Bool {
  (every door in doors { joins_two_places(door, rooms.size) }) and every room in rooms {
    has_timeouts_in_order(room) and has_levels_in_order(room) and room.dark_lux <= room.bright_lux
  }
}

pub spec fn has_timeouts_in_order(room: RoomPlan) -> Bool {
  room.exit_timeout_ms > room.warning_ms
    and room.quiet_timeout_ms >= room.exit_timeout_ms
    and room.safety_timeout_ms >= room.quiet_timeout_ms
}

pub spec fn has_levels_in_order(room: RoomPlan) -> Bool {
  1 <= room.on_level <= 100
    and room.night_level <= room.on_level
    and room.tolerance <= 5
    and (if room.warning_ms > 0 { 1 <= room.warning_level < room.on_level })
    and if room.warning_ms > 0 and room.night_level > 0 {
      1 <= room.night_warning_level < room.night_level
    }
}

pub spec fn joins_two_places(door: DoorPlan, room_count: Int) -> Bool {
  (kind, other) = (door.leads_to.kind, door.leads_to.room)
  0 <= door.room < room_count
    and (kind == place_outside
      or (kind == place_room and 0 <= other < room_count and other != door.room))
}

pub spec fn room_of(event: Event) -> Int? {
  match event {
    :motion(number) | :night_began(number) | :night_ended(number) => number
    :daylight(reading) => reading.room
    :switch_level(report) => report.room
    :tick | :door_opened(_) | :door_closed(_) => none
  }
}

pub spec fn door_of(event: Event) -> Int? {
  match event {
    :door_opened(number) | :door_closed(number) => number
    :tick | :motion(_) | :daylight(_) | :switch_level(_) | :night_began(_) | :night_ended(_) => none
  }
}

// Rule 8. A new command has the plan's whole count, and each resend uses up one.
pub spec fn Turn.counts_resends(self) -> Bool {
  (before, after) = (@before.light.resends_left, @after.light.resends_left)
  if @calls_for_command() { return after == @before.settings.resends }
  if @calls_for_resend() { return after == before - 1 }
  after == if @ends_wait_for_echo() { 0 } else { before }
}

// Rule 10. Night beginning or ending leaves a room's time of emptying as it was, just as a tick
// does.
pub spec fn Turn.keeps_time_of_emptying(self) -> Bool {
  if @event is :tick | :night_began(_) | :night_ended(_) {
    @after.occupancy.empties_at == @before.occupancy.empties_at
  }
}

// **Presence**

spec fn borders(door: Door, number: Int) -> Bool {
  place = door.plan.leads_to
  door.plan.room == number or (place.kind == place_room and place.room == number)
}

pub spec fn is_shut(doors: [Door], number: Int) -> Bool {
  every door in doors {
    if borders(door, number) { not door.is_open }
  }
}

// The room is occupied, and its time isn't up.
spec fn is_occupied(room: Room, now: Int) -> Bool {
  room.occupancy.presence is not :empty and now < room.occupancy.empties_at
}

spec fn Turn.was_occupied(self) -> Bool { is_occupied(@before, @now) }

spec fn Turn.saw_motion(self) -> Bool { @event is :motion(seen) and seen == @number }

spec fn Turn.had_door_opened(self) -> Bool {
  @event is :door_opened(moved) and 0 <= moved < @doors.size and borders(@doors[moved], @number)
}

// Whether this door of the room is one that the event opened or closed. A repeated report does
// neither.
spec fn Turn.swung(self, door: Int) -> Bool {
  0 <= door < @doors.size
    and borders(@doors[door], @number)
    and if @doors[door].is_open {
      @event == :door_closed(door)
    } else {
      @event == :door_opened(door)
    }
}

// Someone moved in the room, pressed its switch, or opened one of its doors.
spec fn Turn.saw_stir(self) -> Bool {
  @saw_motion() or @saw_press() or (@event is :door_opened(door) and @swung(door))
}

// An outside door opened or closed, or someone appeared in an empty room next door, within a minute
// of a stir here, by a door that has been open since.
spec fn Turn.saw_exit(self) -> Bool {
  before = @before.occupancy
  match @event {
    :door_opened(door) | :door_closed(door) =>
      @swung(door) and @doors[door].plan.leads_to.kind == place_outside
    :motion(seen) => 0 <= seen < @rooms.size
      and seen != @number
      and not is_occupied(@rooms[seen], @now)
      and @now <= before.stirred_at + crossing_ms
      and (before.closed_since_stir.has(seen) or any door in @doors {
        door.is_open and borders(door, @number) and borders(door, seen)
      })
    :tick | :daylight(_) | :switch_level(_) | :night_began(_) | :night_ended(_) => false
  }
}

// Who could have left depends on the last stir, and on the doors that have closed since.
pub spec fn Turn.remembers_stirs(self) -> Bool {
  (before, after) = (@before.occupancy, @after.occupancy)
  if @saw_stir() {
    return after.stirred_at == @now and after.closed_since_stir.size == 0
  }

  after.stirred_at == before.stirred_at and every other: Int {
    after.closed_since_stir.has(other)
      == (before.closed_since_stir.has(other)
        or (@event is :door_closed(door)
          and @swung(door)
          and other != @number
          and borders(@doors[door], other)))
  }
}

// The quiet and exit timeouts. Rule 1 says when the room is shut in instead.
pub spec fn Turn.times_out(self) -> Bool {
  (before, after) = (@before.occupancy, @after.occupancy)
  quiet_ends = @now + @before.settings.quiet_timeout_ms + after.learned_ms
  exit_ends = @now + @before.settings.exit_timeout_ms + after.learned_ms
  if after.presence is :shut_in { return true }
  if @saw_motion() or @saw_press() {
    return after.presence is :likely and after.empties_at == quiet_ends
  }

  if not @was_occupied() {
    return after.presence is :empty and after.empties_at == before.empties_at
  }

  was_set_earlier = @before.light.is_manual and @now > @before.light.pressed_at + parting_press_ms
  if @saw_exit() and not was_set_earlier and before.presence is not :leaving {
    return after.presence is :leaving and after.empties_at == min(before.empties_at, exit_ends)
  }

  if before.presence is :shut_in {
    return after.presence is :likely and after.empties_at == min(before.empties_at, quiet_ends)
  }

  after.presence == before.presence and after.empties_at == before.empties_at
}

// **Warnings, waves and learning**

spec fn could_be_waved_at(room: Room, now: Int) -> Bool {
  room.awaits_wave and now <= room.occupancy.empties_at + late_wave_ms
}

spec fn Turn.saw_wave(self) -> Bool { @saw_motion() and could_be_waved_at(@before, @now) }

// A wave is awaited from when a timeout lowers the light until the next stir. That's a dimming in
// the warning, or the light going out with the room. Nothing else that lowers it counts.
pub spec fn Turn.waits_for_wave(self) -> Bool {
  was_lowered = @calls_for_command()
    and @after.light.level < @before.light.level
    and @now >= @after.occupancy.empties_at - @before.settings.warning_ms
    and (@after.light.level > 0 or @after.occupancy.presence is :empty)
  @after.awaits_wave == (was_lowered or (@before.awaits_wave and not @saw_stir()))
}

// A wave makes the quiet timeout half as long again, and emptying without one forgets an eighth.
// Neither happens on night levels.
pub spec fn Turn.learns(self) -> Bool {
  (before, after, settings) = (@before.occupancy, @after.occupancy, @before.settings)
  if @is_on_night_levels() { return after.learned_ms == before.learned_ms }
  if @saw_wave() {
    longer = ((settings.quiet_timeout_ms + before.learned_ms) * 3 + 1) / 2
    return settings.quiet_timeout_ms + after.learned_ms == min(longer, settings.safety_timeout_ms)
  }

  is_unanswered = before.presence is not :empty and after.presence is :empty and @after.awaits_wave
  after.learned_ms == if is_unanswered { before.learned_ms * 7 / 8 } else { before.learned_ms }
}

// **Reports**

pub spec fn is_within(tolerance: Int, a: Int, b: Int) -> Bool { -tolerance <= a - b <= tolerance }

// The light was sent this level within the echo window. Or it's set to it, and the report agrees on
// whether it's off.
pub spec fn is_known(light: Light, now: Int, reported: Int, level: Int) -> Bool {
  0 <= level <= 100
    and (now <= light.echoes_until[level]
      or (level == light.level and (level == 0) == (reported == 0)))
}

// Whether the level is nearer to the report than the other is. A tie goes to the level that the
// light is set to, and otherwise to the lower.
pub spec fn beats(level: Int, other: Int, set: Int, reported: Int) -> Bool {
  gap = max(level - reported, reported - level)
  other_gap = max(other - reported, reported - other)
  gap < other_gap or (gap == other_gap and other != set and (level == set or level < other))
}

// The best known level for a report, out of those below `end`.
spec fn nearest_known(light: Light, now: Int, reported: Int, end: Int) -> u8? {
  claim if result is some(best) { is_known(light, now, reported, best) }
  claim every other in 0..end {
    if is_known(light, now, reported, other) {
      result is some(best) and not beats(other, best, light.level, reported)
    }
  }

  if end <= 0 { return none }
  (last, best) = (end - 1, nearest_known(light, now, reported, end - 1))
  if not is_known(light, now, reported, last) { return best }
  if best is some(level) and not beats(last, level, light.level, reported) {
    best
  } else {
    u8(last)
  }
}

// The level that a report counts as. Unlike `Light.counted_level`, it tries every level.
pub spec fn counted_level(light: Light, now: Int, reported: u8, tolerance: Int) -> u8 {
  // Rule 12.
  claim if tolerance == 0 { result == reported }

  nearest = nearest_known(light, now, reported, 101) else reported
  if is_within(tolerance, nearest, reported) { nearest } else { reported }
}

// A level within the tolerance of the report was sent within the echo window.
pub spec fn is_like_echo(light: Light, now: Int, reported: Int, tolerance: Int) -> Bool {
  any sent in 0..=100 {
    is_within(tolerance, sent, reported) and now <= light.echoes_until[sent]
  }
}

// The level that this room's switch reported, and the level that it counts as.
spec fn Turn.switch_report(self) -> (u8, u8)? {
  if @event is :switch_level(report) and report.room == @number and report.level <= 100 {
    (report.level, counted_level(@before.light, @now, report.level, @before.settings.tolerance))
  } else {
    none
  }
}

// The switch reported on, and that counts as off.
spec fn Turn.saw_glow(self) -> Bool { @switch_report() is some((reported, 0)) and reported > 0 }

// The switch's report would answer a command for this level. A glow doesn't answer off.
spec fn Turn.saw_answer_to(self, level: Int) -> Bool {
  @switch_report() is some((reported, counted))
    and counted == level
    and (level > 0 or reported == 0)
}

// The switch reported a change, which no command within the echo window explains. That's a new
// level, or the light's own level again after a possible press, unless its echo was still due.
spec fn Turn.saw_press(self) -> Bool {
  light = @before.light
  @switch_report() is some((reported, level))
    and (level != light.level
      or (light.possible_press is not none and not light.is_echo_due[level]))
    and not is_like_echo(light, @now, reported, @before.settings.tolerance)
}

// A light is as it was pressed until it's next sent anything. Only a press changes when that was.
pub spec fn Turn.remembers_press(self) -> Bool {
  (before, after) = (@before.light, @after.light)
  after.is_as_pressed == (@saw_press() or (before.is_as_pressed and not @sends()))
    and after.pressed_at == if @saw_press() { @now } else { before.pressed_at }
}

// The switch's last report since the light was set, if it was of another level and no echo of that
// was due, counting this event. A report of on is never remembered as off.
spec fn Turn.possible_press(self) -> u8? {
  light = @before.light
  if @switch_report() is some((reported, level)) {
    if @saw_press() or level == light.level or light.is_echo_due[level] { return none }
    return if level == 0 { reported } else { level }
  }

  light.possible_press
}

// Whether the light has been set or reported on since it was last set to off, or was pressed off
// from a lit level within the tolerance, counting this event. Only the first glow in a row counts.
spec fn Turn.may_be_on(self) -> Bool {
  if @saw_glow() and @before.light.is_glowing { return @before.light.may_be_on }
  if @switch_report() is some((reported, _)) {
    if reported > 0 { return true }
    if @saw_press() { return 0 < @before.light.level <= @before.settings.tolerance }
  }

  @before.light.may_be_on
}

// Rules 4 and 5 depend on what's remembered of the daylight and the switch. This says what that is.
pub spec fn Turn.believes_reports(self) -> Bool {
  is_dark = if @event is :daylight(reading) and reading.room == @number {
    reading.lux <= @before.settings.dark_lux
      or (@before.is_dark and reading.lux <= @before.settings.bright_lux)
  } else {
    @before.is_dark
  }

  light = @after.light
  @after.is_dark == is_dark
    and light.is_glowing
      == (if @switch_report() is none { @before.light.is_glowing } else { @saw_glow() })
    and if @sends() {
      light.possible_press is none and light.may_be_on == (light.level > 0)
    } else {
      light.possible_press == @possible_press() and light.may_be_on == @may_be_on()
    }
}

// A level's echo is due from when it's sent until it's next reported.
pub spec fn Turn.expects_echoes(self) -> Bool {
  every level in 0..=100 {
    @after.light.is_echo_due[level]
      == ((@sends() and level == @after.light.level)
        or (@before.light.is_echo_due[level] and not @saw_answer_to(level)))
  }
}

// **Commands**

// A manual light reported a command's first echo, of another level, and nothing has been sent to it
// since its last press.
spec fn Turn.saw_press_undone(self) -> Bool {
  light = @before.light
  light.is_manual
    and @was_occupied()
    and light.is_as_pressed
    and @switch_report() is some((_, level))
    and level != light.level
    and light.is_echo_due[level]
    and @now <= light.echoes_until[level]
}

// The only reasons for a new command: a wave brings back a manual light, a command has undone a
// press, an automatic light's level has changed, or an empty room's light may be on.
spec fn Turn.calls_for_command(self) -> Bool {
  if @brings_back_light() or @saw_press_undone() { return true }
  not @after.light.is_manual
    and (@after.light.level != @before.light.level
      or (@after.occupancy.presence is :empty and @may_be_on()))
}

// The switch reported the light's level, a press, or another level that isn't a first echo. A glow
// doesn't answer off.
spec fn Turn.ends_wait_for_echo(self) -> Bool {
  @saw_answer_to(@before.light.level) or @saw_press() or @possible_press() is not none
}

// The latest command's window has ended, and this event has neither answered nor replaced it.
spec fn Turn.calls_for_resend(self) -> Bool {
  light = @before.light
  light.resends_left > 0
    and @now > light.echoes_until[light.level]
    and not @ends_wait_for_echo()
    and not @calls_for_command()
}

pub spec fn Turn.sends(self) -> Bool { @calls_for_command() or @calls_for_resend() }

// The daemon is given each command and resend that's called for, and no other. A level can echo for
// the window after each time that it's sent, and at no other time.
pub spec fn Turn.is_told_by(self, changes: [Change]) -> Bool {
  (before, after) = (@before.light, @after.light)
  if changes.any(change => change.room == @number) {
    @sends() and every level in 0..=100 {
      after.echoes_until[level]
        == if level == after.level {
          @now + @before.settings.echo_window_ms
        } else {
          before.echoes_until[level]
        }
    }
  } else {
    not @sends() and after.echoes_until == before.echoes_until
  }
}

pub spec fn is_one_per_room_in_order(changes: [Change]) -> Bool {
  every later, change in changes {
    every earlier in 0..later { changes[earlier].room < change.room }
  }
}

// **Night**

// It's night, and the light is manual, or is set to off and no motion could count as a wave.
spec fn is_ready_for_night(room: Room, now: Int) -> Bool {
  room.is_night
    and (room.light.is_manual or (room.light.level == 0 and not could_be_waved_at(room, now)))
}

// Whether this event is handled on night levels. Motion or a press by day never is. The time for a
// wave may have run out since the last call, which only matters to motion.
spec fn Turn.is_on_night_levels(self) -> Bool {
  if (@saw_motion() or @saw_press()) and not @before.is_night { return false }
  @before.is_on_night_levels or (@saw_motion() and is_ready_for_night(@before, @now))
}

// It's night as last told. The room goes over as soon as it's ready.
pub spec fn Turn.follows_night(self) -> Bool {
  is_night =
    @event == :night_began(@number) or (@before.is_night and @event != :night_ended(@number))
  @after.is_night == is_night
    and @after.is_on_night_levels == (@is_on_night_levels() or is_ready_for_night(@after, @now))
}

// A manual level is remembered from when the room empties until the next motion or press, unless
// the light may have been pressed off.
pub spec fn Turn.remembers_lost_level(self) -> Bool {
  if @saw_motion() or @saw_press() { return @after.lost_level == 0 }
  light = @before.light
  if not light.is_manual or @was_occupied() { return @after.lost_level == @before.lost_level }
  @after.lost_level == if light.possible_press == 0 { 0 } else { light.level }
}

// A wave on night levels, for a manual light that went out with the room.
spec fn Turn.brings_back_light(self) -> Bool {
  @saw_wave() and @is_on_night_levels() and @before.lost_level > 0
}
