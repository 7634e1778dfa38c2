// The rules of NOTES.md over a whole series of calls, as someone outside the library would judge
// them. Each rule's function makes the real calls, watches one room, and is proved to return true.
// Its verdict rests only on what went in and came out, and on none of the library's own records,
// which rules.stet shares with the code. Only its invariants and proof steps look inside.
//
// The helpers and constants here repeat those of the library and of rules.stet on purpose. A
// verdict that called either would share its mistakes, so keep them apart.
//
// The rules are in NOTES.md's order. Rules 7 and 12 are about one call, so they're only in
// rules.stet.

import ./light { Light }
import ./plan { DoorPlan, RoomPlan, place_room }
import ./presence { Decision, Director, Event, RoomStatus }
import ./raw_event { RawEvent }
import ./room { Room }
import ./rules

const parting_press_ms = 60_000
const late_wave_ms = 30_000

pub data Call { now: Int, event: Event }

fn command_for(room: Int, decision: Decision) -> u8? {
  decision.changes.first_where(change => change.room == room)?.level
}

fn report_from(room: Int, event: Event) -> u8? {
  if event is :switch_level(report) and report.room == room { report.level } else { none }
}

fn gap(a: u8, b: u8) -> u8 {
  if a < b { b - a } else { a - b }
}

// Whether a daemon that sends each tick on time could make this call.
fn Call.is_punctual(self, next_check: Int?) -> Bool {
  check = next_check else return true
  @now < check or (@now == check and @event is :tick)
}

fn borders(door: DoorPlan, room: Int) -> Bool {
  door.room == room or (door.leads_to.kind == place_room and door.leads_to.room == room)
}

// The rules below are about `handle`. This shows that the daemon's call is just that, with the
// decoded event. It isn't one of the rules, and it compares the two directors whole.
pub fn handles_raw_event_as_decoded(
  take director: Director,
  now: Int,
  raw: RawEvent,
) -> ProofOnly<Bool> {
  claim result

  event = raw.decode() else return proof_only(true)
  var direct = copy director, by_raw = director
  expected = direct.handle(now, event) catch why {
    _ = by_raw.handle_raw(now, raw) catch same { return proof_only(same == why) }
    return proof_only(false)
  }

  decision = by_raw.handle_raw(now, raw) catch _ { return proof_only(false) }
  proof_only(decision == expected and identical(by_raw, direct))
}

// Rule 1. Motion after all the room's doors were reported closed holds it, until one is reported
// open or the safety timeout ends.
pub fn holds_closed_room(rooms: [RoomPlan], doors: [DoorPlan], room: Int, calls: [Call]) -> Bool {
  require 0 <= room < rooms.size
  claim if succeeds { result }

  var director = Director(rooms, doors), is_open = List.filled(doors.size, true), held_until = 0
  for call in calls {
    spec inside = director.all_rooms()[room]

    invariant director.all_rooms().size == rooms.size
    invariant inside.settings == rooms[room]
    invariant director.all_doors().size == doors.size == is_open.size
    invariant every number, door in director.all_doors() {
      door.plan == doors[number] and door.is_open == is_open[number]
    }

    invariant held_until <= director.time() + rooms[room].safety_timeout_ms
    invariant held_until == 0
      or (inside.occupancy.presence is :shut_in and held_until <= inside.occupancy.empties_at)

    _ = director.handle(call.now, call.event) catch _ { continue }
    if call.now >= held_until { held_until = 0 }
    if call.event is :door_closed(door) { is_open[door] = false }
    if call.event is :door_opened(door) {
      is_open[door] = true
      if borders(doors[door], room) { held_until = 0 }
    }

    is_shut = every door in 0..doors.size { not (is_open[door] and borders(doors[door], room)) }
    if call.event == :motion(room) and is_shut {
      held_until = call.now + rooms[room].safety_timeout_ms
    }

    if call.now < held_until and director.status(room)?.presence == :empty { return false }
  }

  true
}

// Rule 2. Once a level is reported that's beyond the tolerance of the light's, and of each that was
// sent within the window, the light is sent no level but mine until the room is empty. Nor is it
// sent that, unless its switch has since reported a level that could be an echo.
pub fn never_fights_the_switch(
  rooms: [RoomPlan],
  doors: [DoorPlan],
  room: Int,
  level: u8,
  calls: [Call],
) -> Bool {
  require 0 <= room < rooms.size and level <= 100
  claim if succeeds { result }

  tolerance = rooms[room].tolerance
  var director = Director(rooms, doors)
  var next_check: Int? = none
  var echoes_until = -1, any_echoes_until = -1
  var was_chosen = false, may_be_undone = false
  for call in calls {
    spec inside = director.all_rooms()[room]

    invariant inside.settings == rooms[room]
    invariant every sent in 0..=100 {
      if rules.is_within(tolerance, sent, level) { inside.light.echoes_until[sent] <= echoes_until }
    }

    invariant any_echoes_until <= director.time() + rooms[room].echo_window_ms
    invariant every sent in 0..=100 { inside.light.echoes_until[sent] <= any_echoes_until }

    invariant if was_chosen {
      inside.light.is_manual
        and (may_be_undone or inside.light.resends_left == 0)
        and inside.occupancy.presence is not :empty
        and next_check is some(check)
        and check <= inside.occupancy.empties_at
    }

    // After a missed check, the room may have emptied and filled again unseen.
    if not call.is_punctual(next_check) { was_chosen = false }
    before = director.status(room) else return false
    decision = director.handle(call.now, call.event) catch _ { continue }
    next_check = decision.next_check_ms
    if director.status(room)?.presence == :empty { was_chosen = false }
    report = report_from(room, call.event)
    var mine = before.level
    if report == level and gap(before.level, level) > tolerance and call.now > echoes_until {
      (was_chosen, may_be_undone, mine) = (true, false, level)
    } else if report is not none and call.now <= any_echoes_until {
      may_be_undone = true
    }

    sent = command_for(room, decision) else continue
    if was_chosen and not (may_be_undone and sent == mine) { return false }
    any_echoes_until = call.now + rooms[room].echo_window_ms
    if gap(sent, level) <= tolerance { echoes_until = any_echoes_until }
  }

  true
}

// Rule 2. If I move in a room whose light I set over a minute ago, my setting lasts for the quiet
// timeout, whatever anyone does at the doors or in other rooms. Any report may be a new press.
pub fn keeps_setting_while_others_move(
  rooms: [RoomPlan],
  doors: [DoorPlan],
  room: Int,
  calls: [Call],
) -> Bool {
  require 0 <= room < rooms.size
  claim if succeeds { result }

  plan = rooms[room]
  var director = Director(rooms, doors), reported_at = 0, held_until = 0
  for call in calls {
    spec inside = director.all_rooms()[room]

    invariant inside.light.pressed_at <= reported_at <= director.time()
    invariant held_until <= director.time() + plan.quiet_timeout_ms
    invariant held_until == 0
      or (inside.light.is_manual
        and director.time() - reported_at > parting_press_ms
        and held_until <= inside.occupancy.empties_at)

    before = director.status(room) else return false
    _ = director.handle(call.now, call.event) catch _ { continue }
    after = director.status(room) else return false
    if report_from(room, call.event) is not none { (reported_at, held_until) = (call.now, 0) }
    if call.now >= held_until { held_until = 0 }
    if held_until > 0 and not (after.is_manual and after.level == before.level) { return false }
    if call.event == :motion(room)
        and after.is_manual
        and call.now - reported_at > parting_press_ms {
      held_until = call.now + plan.quiet_timeout_ms
    }
  }

  true
}

// Rule 3. A report that's within the tolerance of a level that was sent within the window never
// begins or changes a manual setting, and never fills an empty room.
pub fn never_takes_echo_for_choice(
  rooms: [RoomPlan],
  doors: [DoorPlan],
  room: Int,
  level: u8,
  calls: [Call],
) -> Bool {
  require 0 <= room < rooms.size and level <= 100
  claim if succeeds { result }

  var director = Director(rooms, doors), echoes_until = -1
  for call in calls {
    spec inside = director.all_rooms()[room]

    invariant inside.settings == rooms[room]
    invariant echoes_until < 0 or echoes_until == inside.light.echoes_until[level]

    before = director.status(room) else return false
    decision = director.handle(call.now, call.event) catch _ { continue }
    after = director.status(room) else return false
    is_near =
      report_from(room, call.event) is some(echo) and gap(echo, level) <= rooms[room].tolerance
    if is_near and call.now <= echoes_until {
      if after.is_manual and not (before.is_manual and after.level == before.level) { return false }
      if before.presence is :empty and after.presence is not :empty { return false }
    }

    if command_for(room, decision) == level { echoes_until = call.now + rooms[room].echo_window_ms }
  }

  true
}

// Rule 4. If the daemon is punctual, a light that the director turned on is turned off only after a
// whole warning, by day or night, unless daylight or a person may have had a say. An off command's
// first echo is no excuse, whenever it comes.
pub fn warns_before_dark(rooms: [RoomPlan], doors: [DoorPlan], room: Int, calls: [Call]) -> Bool {
  require 0 <= room < rooms.size and rooms[room].warning_ms > 0
  claim if succeeds { result }

  plan = rooms[room]
  var director = Director(rooms, doors), next_check: Int? = none
  var is_owed_warning = false, dimmed_at: Int? = none, is_off_echo_due = false
  for call in calls {
    spec inside = director.all_rooms()[room]

    invariant inside.settings == plan
    invariant if is_off_echo_due { inside.light.is_echo_due[0] }
    invariant if is_owed_warning {
      awaits_warning_or_has_it(inside, director.time(), dimmed_at, next_check)
    }

    if not call.is_punctual(next_check) { is_owed_warning = false }
    before = director.status(room) else return false
    decision = director.handle(call.now, call.event) catch _ { continue }
    next_check = decision.next_check_ms
    is_bright =
      call.event is :daylight(reading) and reading.room == room and reading.lux > plan.bright_lux
    is_manual = director.status(room)?.is_manual == true
    if is_bright or is_manual { is_owed_warning = false }
    if report_from(room, call.event) == 0 {
      if not is_off_echo_due { is_owed_warning = false }
      is_off_echo_due = false
    }

    level = command_for(room, decision) else continue
    if level == 0 { is_off_echo_due = true }
    if level == 0 and is_owed_warning and dimmed_at != call.now - plan.warning_ms { return false }
    if level == 0 or is_manual {
      is_owed_warning = false
    } else if level == plan.on_level or level > before.level or call.event == :motion(room) {
      (is_owed_warning, dimmed_at) = (true, none)
    } else if level < before.level {
      // A resend doesn't start the warning again.
      dimmed_at = dimmed_at else call.now
    }
  }

  true
}

spec fn awaits_warning_or_has_it(room: Room, now: Int, dimmed_at: Int?, next_check: Int?) -> Bool {
  plan = room.settings
  warns_at = room.occupancy.empties_at - plan.warning_ms
  on_level = if room.is_on_night_levels { plan.night_level } else { plan.on_level }
  dim_level = if room.is_on_night_levels { plan.night_warning_level } else { plan.warning_level }
  room.occupancy.presence is not :empty
    and room.is_dark
    and on_level > 0
    and not room.light.is_manual
    and room.light.possible_press != 0
    and next_check is some(check)
    and if dimmed_at is some(time) {
      room.light.level == dim_level
        and time == warns_at <= now
        and check <= room.occupancy.empties_at
    } else {
      room.light.level == on_level and check <= warns_at
    }
}

// Rule 5. In an empty room, the latest level to be reported or sent is off. That leaves out a
// report of on that could be a rounded echo of off, if the switch's report before it was one too.
pub fn leaves_no_lamp_burning(
  rooms: [RoomPlan],
  doors: [DoorPlan],
  room: Int,
  calls: [Call],
) -> Bool {
  require 0 <= room < rooms.size
  claim if succeeds { result }

  plan = rooms[room]
  var director = Director(rooms, doors), lamp: u8 = 0, off_echoes_until = -1, was_glow = false
  for call in calls {
    spec inside = director.all_rooms()[room]

    invariant inside.settings == plan
    invariant inside.light.echoes_until[0] <= off_echoes_until
    invariant was_glow or not inside.light.is_glowing
    invariant lamp == 0 or inside.light.may_be_on

    decision = director.handle(call.now, call.event) catch _ { continue }
    if report_from(room, call.event) is some(reported) {
      is_glow = 0 < reported <= plan.tolerance and call.now <= off_echoes_until
      if not (is_glow and was_glow) { lamp = reported }
      was_glow = is_glow
    }

    command = command_for(room, decision)
    if command == 0 { off_echoes_until = call.now + plan.echo_window_ms }
    lamp = command else lamp
    if director.status(room)?.presence == :empty and lamp > 0 { return false }
  }

  true
}

// Rule 6. After any call, a tick that comes before the next check finds nothing to do.
pub fn misses_nothing_while_asleep(
  edit director: Director,
  room: Int,
  call: Call,
  early: Int,
) -> Bool {
  claim if succeeds { result }

  next_check = director.handle(call.now, call.event).next_check_ms
  if next_check is some(check) and early >= check { return true }
  before = director.status(room)
  decision = director.handle(early, :tick)
  decision.changes.is_empty()
    and decision.next_check_ms == next_check
    and director.status(room) == before
}

// Rule 8. A light's latest command is sent again once its window has ended, as often as the plan
// says and no more, until the switch reports anything but an earlier command's first echo, or a
// glow in answer to off. The next check is in time for that.
pub fn repeats_unanswered_command(
  rooms: [RoomPlan],
  doors: [DoorPlan],
  room: Int,
  calls: [Call],
) -> Bool {
  require 0 <= room < rooms.size
  claim if succeeds { result }

  plan = rooms[room]
  var director = Director(rooms, doors), ledger = Ledger {}
  for call in calls {
    spec inside = director.all_rooms()[room]

    invariant inside.settings == plan
    invariant ledger.has_windows_of(inside.light)
    invariant ledger.has_first_echoes_of(inside.light)
    invariant ledger.has_wait_of(inside.light)

    before = director.status(room) else return false
    decision = director.handle(call.now, call.event) catch _ { continue }
    after = director.status(room) else return false
    var is_undone = false
    if report_from(room, call.event) is some(reported) {
      level = ledger.counted_level(before.level, call.now, reported, plan.tolerance)
      proof counts_as_the_rules_do(ledger, inside.light, call.now, reported, plan.tolerance)
      is_earlier_echo = level != before.level and call.now <= ledger.first_echo_until[level]
      ledger.note_report(reported, level, is_earlier_echo)
      if was_pressed_off_from_low(before, after, plan) { ledger.has_said_on = true }
      is_undone = is_earlier_echo and after.is_manual and ledger.resends_left == 0
    }

    if command_for(room, decision) is some(level) {
      is_new =
        level != before.level or is_undone or (ledger.has_said_on and after.presence is :empty)
      if not (is_new or (ledger.is_resend_due(call.now) and level == ledger.latest)) {
        return false
      }

      ledger.note_command(call.now, level, is_new, plan)
    } else if ledger.is_resend_due(call.now) {
      return false
    }

    if not ledger.is_checked_in_time(decision.next_check_ms) { return false }
  }

  true
}

// What a daemon can work out about one light, from the commands that it sent and the reports that
// it passed on. This repeats `Light` on purpose, and mustn't use it.
type Ledger {
  // For each level, the last time at which a report of it is an echo.
  echoes_until: [Int; 101] = [-1; 101],
  // The same, until the level is first reported.
  first_echo_until: [Int; 101] = [-1; 101],
  // The latest command's level, and how many more times it's to be resent.
  latest: u8 = 0,
  resends_left: u8 = 0,
  // Since that command, the switch has shown that the lamp may be on.
  has_said_on: Bool = false,
  // The switch's last report was a glow.
  was_glow: Bool = false,
}

// `level` is what the report counts as.
fn Ledger.note_report(edit self, reported: u8, level: u8, is_earlier_echo: Bool) {
  is_glow = level == 0 and reported > 0
  if not (is_earlier_echo or (is_glow and @latest == 0)) { @resends_left = 0 }
  if not is_glow { @first_echo_until[level] = -1 }
  if reported > 0 and not (is_glow and @was_glow) { @has_said_on = true }
  @was_glow = is_glow
}

fn Ledger.note_command(edit self, now: Int, level: u8, is_new: Bool, plan: RoomPlan) {
  @resends_left = if is_new { plan.resends } else { @resends_left - 1 }
  @echoes_until[level] = now + plan.echo_window_ms
  @first_echo_until[level] = now + plan.echo_window_ms
  (@latest, @has_said_on) = (level, false)
}

fn Ledger.is_resend_due(self, now: Int) -> Bool {
  @resends_left > 0 and now > @echoes_until[@latest]
}

fn Ledger.is_checked_in_time(self, next_check: Int?) -> Bool {
  @resends_left == 0 or (next_check is some(check) and check <= @echoes_until[@latest] + 1)
}

fn was_pressed_off_from_low(before: RoomStatus, after: RoomStatus, plan: RoomPlan) -> Bool {
  0 < before.level <= plan.tolerance and after.is_manual and after.level == 0
}

// What a report counts as, if the light is set to `set`.
fn Ledger.counted_level(self, set: u8, now: Int, reported: u8, tolerance: u8) -> u8 {
  nearest = nearest_known(set, @echoes_until, now, reported) else reported
  if gap(nearest, reported) <= tolerance { nearest } else { reported }
}

// The nearest of the levels that can still echo, and the one that the light is set to, unless just
// one of that and the report is off. It has a twin in rules.stet, which reads the light's own
// records.
fn nearest_known(set: u8, echoes_until: [Int; 101], now: Int, reported: u8) -> u8? {
  require set <= 100
  claim if result is some(best) {
    best <= 100 and is_known(set, echoes_until, now, reported, best)
  }

  claim every other in 0..=100 {
    if is_known(set, echoes_until, now, reported, u8(other)) {
      result is some(best) and not rules.beats(other, best, set, reported)
    }
  }

  var nearest: u8? = if is_known(set, echoes_until, now, reported, set) { set } else { none }
  for level in 0..101 {
    invariant if nearest is some(best) {
      is_known(set, echoes_until, now, reported, best) and (best == set or best < level)
    }

    if now > echoes_until[level] { continue }
    if nearest is some(best) and gap(best, reported) <= gap(u8(level), reported) { continue }
    nearest = u8(level)
  }

  nearest
}

fn is_known(set: u8, echoes_until: [Int; 101], now: Int, reported: u8, level: u8) -> Bool {
  level <= 100 and (now <= echoes_until[level] or (level == set and (set == 0) == (reported == 0)))
}

proof fn counts_as_the_rules_do(
  ledger: Ledger,
  light: Light,
  now: Int,
  reported: u8,
  tolerance: u8,
) {
  require ledger.has_windows_of(light), 0 <= now <= 1 << 62
  claim ledger.counted_level(light.level, now, reported, tolerance)
    == rules.counted_level(light, now, reported, tolerance)
}

spec fn Ledger.has_windows_of(self, light: Light) -> Bool {
  every level in 0..=100 { @echoes_until[level] == light.echoes_until[level] }
}

spec fn Ledger.has_first_echoes_of(self, light: Light) -> Bool {
  every level in 0..=100 {
    @first_echo_until[level]
      == if light.is_echo_due[level] { light.echoes_until[level] } else { -1 }
  }
}

spec fn Ledger.has_wait_of(self, light: Light) -> Bool {
  @resends_left == light.resends_left
    and @was_glow == light.is_glowing
    and (if light.level == 0 and light.may_be_on { @has_said_on })
    and if light.resends_left > 0 {
      light.level == @latest and not light.is_as_pressed and if @has_said_on { light.may_be_on }
    }
}

// Rule 9. At night, a light that's set to off is sent more than its night level only for motion,
// within 30 seconds of the room being seen to empty, and only at the level that it had before it
// was lowered. The on level stands in for a manual level that ended by day.
pub fn lets_sleepers_sleep(rooms: [RoomPlan], doors: [DoorPlan], room: Int, calls: [Call]) -> Bool {
  require 0 <= room < rooms.size
  claim if succeeds { result }

  plan = rooms[room]
  var director = Director(rooms, doors), is_night = false
  var had: u8 = 0, has_ended_by_day = false, emptied_at = 0
  for call in calls {
    spec inside = director.all_rooms()[room]

    invariant inside.settings == plan
    invariant inside.is_night == is_night
    invariant is_lit_only_by_wave(inside, director.time(), emptied_at)
    invariant had_light(inside, had, has_ended_by_day)

    before = director.status(room) else return false
    decision = director.handle(call.now, call.event) catch _ { continue }
    after = director.status(room) else return false
    was_night = is_night
    if call.event == :night_began(room) { is_night = true }
    if call.event == :night_ended(room) { is_night = false }

    is_motion = call.event == :motion(room)
    level = command_for(room, decision) else 0
    if (was_night or is_night) and before.level == 0 and level > plan.night_level {
      is_in_time = before.presence is not :empty or call.now - emptied_at <= late_wave_ms
      is_my_light = level == had or (has_ended_by_day and level == plan.on_level)
      if not (is_motion and is_in_time and is_my_light) { return false }
    }

    if before.presence is not :empty and after.presence is :empty { emptied_at = call.now }
    if is_motion or after.is_manual or after.level > before.level {
      (had, has_ended_by_day) = (after.level, false)
    } else if before.is_manual and before.level > 0 and not was_night {
      has_ended_by_day = true
    }
  }

  true
}

spec fn is_lit_only_by_wave(room: Room, now: Int, emptied_at: Int) -> Bool {
  (light, empties_at) = (room.light, room.occupancy.empties_at)
  is_empty = room.occupancy.presence is :empty
  has_warned = now >= empties_at - room.settings.warning_ms
  is_off_at_day_levels = light.level == 0 and not light.is_manual and not room.is_on_night_levels
  (if is_off_at_day_levels and room.is_night { room.awaits_wave })
    and (if is_off_at_day_levels and room.is_dark and not is_empty { has_warned })
    and (if is_empty { light.level == 0 })
    and if room.awaits_wave {
      has_warned and if is_empty { empties_at <= emptied_at }
    }
}

spec fn had_light(room: Room, had: u8, has_ended_by_day: Bool) -> Bool {
  if room.light.is_manual { return had == room.light.level }
  (if room.lost_level > 0 { had == room.lost_level })
    and if not room.is_on_night_levels and (room.light.level > 0 or room.awaits_wave) {
      had == room.settings.on_level or has_ended_by_day
    }
}

// Rule 10. Night beginning or ending does to every room just what a tick would, apart from what its
// status says of night, and a tick at any later time finds the same presence. That the room's own
// record of when it empties is untouched is `Turn.keeps_time_of_emptying`, in rules.stet.
pub fn changes_nothing_by_itself(
  take director: Director,
  room: Int,
  now: Int,
  event: Event,
  later: Int,
) -> ProofOnly<Bool> {
  require event is :night_began(_) | :night_ended(_)
  claim if succeeds { result }

  var ticked = copy director, told = director
  by_tick = ticked.handle(now, :tick)
  by_night = told.handle(now, event)
  expected = ticked.status(room) else return proof_only(true)
  status = told.status(room) else return proof_only(false)
  if command_for(room, by_night) != command_for(room, by_tick) { return proof_only(false) }
  if (RoomStatus { ..status, is_night: expected.is_night }) != expected { return proof_only(false) }

  _ = ticked.handle(later, :tick)
  _ = told.handle(later, :tick)
  proof_only(told.status(room)?.presence == ticked.status(room)?.presence)
}

// Rule 11. Until night first begins in a room, its light is only ever sent the day's levels, or
// while it's manual, the level that it was already set to by hand.
pub fn keeps_to_day_levels(rooms: [RoomPlan], doors: [DoorPlan], room: Int, calls: [Call]) -> Bool {
  require 0 <= room < rooms.size
  claim if succeeds { result }

  plan = rooms[room]
  var director = Director(rooms, doors)
  for call in calls {
    spec inside = director.all_rooms()[room]

    invariant inside.settings == plan
    invariant has_had_no_night(inside)

    if call.event == :night_began(room) { return true }
    before = director.status(room) else return false
    decision = director.handle(call.now, call.event) catch _ { continue }
    level = command_for(room, decision) else continue
    if director.status(room)?.is_manual == true {
      if not (before.is_manual and level == before.level) { return false }
    } else if not is_day_level(plan, level) {
      return false
    }
  }

  true
}

fn is_day_level(plan: RoomPlan, level: u8) -> Bool {
  level == 0 or level == plan.warning_level or level == plan.on_level
}

spec fn has_had_no_night(room: Room) -> Bool {
  not room.is_night
    and not room.is_on_night_levels
    and (room.light.is_manual or is_day_level(room.settings, room.light.level))
}

// Rule 13. A report of off from a light that's set to on, or the reverse, sets it by hand to just
// that level, unless a level within the tolerance of it was sent within the window.
pub fn tells_off_from_on(
  rooms: [RoomPlan],
  doors: [DoorPlan],
  room: Int,
  level: u8,
  calls: [Call],
) -> Bool {
  require 0 <= room < rooms.size and level <= 100
  claim if succeeds { result }

  plan = rooms[room]
  var director = Director(rooms, doors), echoes_until = -1
  for call in calls {
    spec inside = director.all_rooms()[room]

    invariant echoes_until <= director.time() + plan.echo_window_ms
    invariant every sent in 0..=100 {
      if rules.is_within(plan.tolerance, sent, level) {
        inside.light.echoes_until[sent] <= echoes_until
      }
    }

    before = director.status(room) else return false
    decision = director.handle(call.now, call.event) catch _ { continue }
    after = director.status(room) else return false
    is_switched = report_from(room, call.event) == level and (level == 0) != (before.level == 0)
    if is_switched and call.now > echoes_until {
      if not (after.is_manual and after.level == level) { return false }
    }

    if command_for(room, decision) is some(sent) and gap(sent, level) <= plan.tolerance {
      echoes_until = call.now + plan.echo_window_ms
    }
  }

  true
}

// Rule 14. While a room stays empty, and no lit level can still echo, a switch that doesn't report
// 0 is sent no more than two commands and their resends, whatever else it reports.
pub fn gives_up_on_glowing_lamp(
  rooms: [RoomPlan],
  doors: [DoorPlan],
  room: Int,
  calls: [Call],
) -> Bool {
  require 0 <= room < rooms.size
  claim if succeeds { result }

  plan = rooms[room]
  most = 2 * (1 + Int(plan.resends))
  var director = Director(rooms, doors), lit_until = -1, allowed = most
  for call in calls {
    spec inside = director.all_rooms()[room]

    invariant inside.settings == plan
    invariant lit_until <= director.time() + plan.echo_window_ms
    invariant every sent in 1..=100 { inside.light.echoes_until[sent] <= lit_until }

    invariant 0 <= allowed <= most
    invariant inside.light.resends_left <= plan.resends
    invariant is_within_allowance(inside, allowed)

    before = director.status(room) else return false
    decision = director.handle(call.now, call.event) catch _ { continue }
    stays_empty = before.presence is :empty and director.status(room)?.presence == :empty
    report = report_from(room, call.event)

    // Any other report of on would be a press, which fills the room.
    prove if stays_empty and report is some(on) and on > 0 and call.now > lit_until {
      director.all_rooms()[room].light.is_glowing
    }

    if not stays_empty or report == 0 or (report is not none and call.now <= lit_until) {
      allowed = most
    }

    level = command_for(room, decision) else continue
    if allowed == 0 { return false }
    allowed -= 1
    if level > 0 { lit_until = call.now + plan.echo_window_ms }
  }

  true
}

// An empty room may yet be sent its resends, and unless it's glowing, one more off with its own.
spec fn is_within_allowance(room: Room, allowed: Int) -> Bool {
  light = room.light
  further = if light.is_glowing { 0 } else { 1 + room.settings.resends }
  if room.occupancy.presence is :empty {
    light.level == 0 and not light.may_be_on and allowed >= light.resends_left + further
  }
}
