// Infers which rooms are occupied, and directs their lights. The daemon that owns the radios and
// the clock passes each event to `handle_raw`, sends the changes that it returns, and calls again
// by the time that it asks for.

// A panic would take the daemon down with it, and a call that never returned would hang it.
must not panic
must terminate

import ./door { Door }
import ./occupancy { Presence, Time }
import ./plan { BadPlan, DoorPlan, RoomPlan }
import ./raw_event { RawEvent }
import ./room { Room, Signal }
import ./rules { Turn }

// Rooms and doors are given by their positions in the plan.
pub type Event =
  // Nothing happened, but it's time for the check that was asked for.
  | tick
  | motion(Int)
  | door_opened(Int)
  | door_closed(Int)
  | daylight(Daylight)
  // A wall switch reported its level, which may be a press or the echo of a command.
  | switch_level(SwitchLevel)
  | night_began(Int)
  | night_ended(Int)

pub data Daylight { room: Int, lux: u32 }

// The level is in percent, where 0 is off.
pub data SwitchLevel { room: Int, level: u8 }

// Why an event was refused.
pub type BadEvent =
  | bad_time
  | time_went_back
  | unknown_room
  | unknown_door
  | bad_level
  | unknown_kind

// A command for a room's light, in percent, where 0 is off.
pub data Change { room: Int, level: u8 }

pub data Decision {
  // At most one for each room, in the plan's order.
  changes: List<Change>,
  // When to send a `tick`, unless another event comes first. None if every room is empty and no
  // command is still to be resent.
  next_check_ms: Int?,
}

pub data RoomStatus {
  presence: Presence,
  // What the light was last set to, by a command or by hand.
  level: u8,
  is_manual: Bool,
  // What waves have added to the room's quiet and exit timeouts.
  learned_ms: u32,
  // Whether it's night there, as last told. The room may go over to night levels, or back, later.
  is_night: Bool,
}

// The state of one home.
pub type Director { rooms: List<Room>, doors: List<Door>, now: Time = 0 }
  claim every each_door in @doors { rules.joins_two_places(each_door.plan, @rooms.size) }
  claim every each_room in @rooms { rules.is_consistent(each_room) }
  claim every number, each_room in @rooms {
    if each_room.occupancy.presence is :shut_in { rules.is_shut(@doors, number) }
  }

// Starts in day, with every room empty and every light taken to be off.
export fn Director.new(rooms: [RoomPlan], doors: [DoorPlan]) -> Director fails BadPlan {
  // Exactly the bad plans are refused, and the part that's named has the fault that's named.
  claim succeeds == rules.is_usable(rooms, doors)
  claim if fails :bad_timeouts(number) {
    0 <= number < rooms.size and not rules.has_timeouts_in_order(rooms[number])
  }

  claim if fails :bad_levels(number) {
    0 <= number < rooms.size and not rules.has_levels_in_order(rooms[number])
  }

  claim if fails :bad_lux(number) {
    0 <= number < rooms.size and rooms[number].dark_lux > rooms[number].bright_lux
  }

  claim if fails :bad_door(number) {
    0 <= number < doors.size and not rules.joins_two_places(doors[number], rooms.size)
  }

  claim if succeeds {
    result.rooms.size == rooms.size and result.doors.size == doors.size and result.now == 0
  }

  claim if succeeds {
    every number, made in result.rooms {
      made.settings == rooms[number]
        and made.occupancy.presence is :empty
        and made.occupancy.learned_ms == 0
        and not made.awaits_wave
        and not made.light.is_manual
        and made.light.pressed_at == 0
        and not made.light.is_as_pressed
        and made.is_dark
        and not made.is_night
        and not made.is_on_night_levels
        and made.lost_level == 0
        and made.light.possible_press is none
        and not made.light.may_be_on
        and not made.light.is_glowing
        and made.light.resends_left == 0
        and made.light.level == 0
        and not made.light.is_echo_due.has(true)
        and every until in made.light.echoes_until { until < 0 }
    }
  }

  claim if succeeds {
    every number, made in result.doors { made.plan == doors[number] and made.is_open }
  }

  var checked = List<Room>()
  for number, planned in rooms { checked.push(Room(plan.check_room(number, planned))) }
  if doors.find_where(planned => not planned.fits(rooms.size)) is some(number) {
    fail :bad_door(number)
  }

  Director { rooms: checked, doors: doors.map(planned => Door(planned)) }
}

// Takes one event. `now_ms` is when it reached the daemon, in milliseconds from 0 to 2^62, on a
// clock that never goes back. A refused event changes nothing.
export fn Director.handle_raw(edit self, now_ms: Int, raw: RawEvent) -> Decision fails BadEvent {
  // An unknown kind is named before any other fault.
  claim (fails :unknown_kind) == not 0 <= raw.kind <= 7
  claim if fails { identical(self, old self) }

  event = raw.decode() else fail :unknown_kind
  @handle(now_ms, event)
}

// The same, for an event whose kind is known. It isn't exported, since C could pass any kind.
pub fn Director.handle(edit self, now_ms: Int, event: Event) -> Decision fails BadEvent {
  // **Refusals.** Exactly the bad events are refused, for a fault that they have.
  claim succeeds == (old @now <= now_ms <= 1 << 62 and (old self).can_take(event))
  claim if fails { identical(self, old self) } else { @now == now_ms }
  claim if fails :bad_time { not 0 <= now_ms <= 1 << 62 }
  claim if fails :time_went_back { now_ms < @now }
  claim if fails :unknown_room {
    rules.room_of(event) is some(number) and not 0 <= number < @rooms.size
  }

  claim if fails :unknown_door {
    rules.door_of(event) is some(number) and not 0 <= number < @doors.size
  }

  claim if fails :bad_level { event is :switch_level(report) and report.level > 100 }
  claim never fails :unknown_kind

  // **The rules,** which are in rules.stet.
  claim @rooms.size == old @rooms.size
  claim if succeeds {
    every number, after in @rooms {
      (old self).turn(number, after, now_ms, event).keeps_the_rules()
    }
  }

  // **Commands.** The changes are what was decided for each light.
  claim if succeeds {
    every change in result.changes {
      0 <= change.room < @rooms.size and change.level == @rooms[change.room].light.level
    }
  }

  claim if succeeds {
    every number, after in @rooms {
      (old self).turn(number, after, now_ms, event).is_told_by(result.changes)
    }
  }

  claim if succeeds { rules.is_one_per_room_in_order(result.changes) }

  // **The next check** is in the future, needed by some room, and in time for every room.
  claim if succeeds and result.next_check_ms is some(check) {
    check > now_ms and rules.is_check_needed(@rooms, now_ms, check)
  }

  claim if succeeds {
    every after in @rooms {
      rules.is_checked_in_time(after, now_ms, result.next_check_ms)
    }
  }

  // **Doors** are as they were last reported.
  claim @doors.size == old @doors.size
  claim if succeeds {
    every number, after in @doors {
      after.plan == (old @doors)[number].plan
        and after.is_open
          == (event == :door_opened(number)
            or ((old @doors)[number].is_open and event != :door_closed(number)))
    }
  }

  spec before = self
  now = Time.of(now_ms) else fail :bad_time
  if now < @now { fail :time_went_back }
  if @fault_in(event) is some(fault) { fail fault }

  signals = List.filled_by(@rooms.size, number => @signal_for(number, now, event))
  @now = now
  var changes = List<Change>()
  for number, signal in signals {
    // Each room that has had its turn has kept the rules.
    invariant every done in 0..number {
      before.turn(done, @rooms[done], now, event).keeps_the_rules()
    }

    invariant every done in 0..number {
      before.turn(done, @rooms[done], now, event).is_told_by(changes)
    }

    invariant every each_room in @rooms { rules.is_consistent(each_room) }
    invariant every change in changes {
      0 <= change.room < number and change.level == @rooms[change.room].light.level
    }

    // Rooms take their turns in the plan's order, and each adds at most one change.
    invariant rules.is_one_per_room_in_order(changes)

    // The rest are as they were when their signals were worked out.
    invariant every later in number..@rooms.size { identical(@rooms[later], before.rooms[later]) }

    command = @rooms[number].step(now, signal)
    if command is some(level) { changes.push(Change { room: number, level }) }

    spec turn = before.turn(number, @rooms[number], now, event)
    prove turn.keeps_the_rules()
    prove (command is not none) == turn.sends()
    prove (command is not none) == changes.any(change => change.room == number)
    prove turn.is_told_by(changes)
  }

  if event is :door_opened(number) { @doors[number].open() }
  if event is :door_closed(number) { @doors[number].close() }
  Decision { changes, next_check_ms: earliest_check(@rooms, now) }
}

// Describes a room as of the last event, or returns none if the plan has no such room.
export fn Director.status(self, number: Int) -> RoomStatus? {
  claim (result is not none) == (0 <= number < @rooms.size)
  claim if result is some(shown) {
    shown.presence == @rooms[number].occupancy.presence
      and shown.level == @rooms[number].light.level
      and shown.is_manual == @rooms[number].light.is_manual
      and shown.learned_ms == @rooms[number].occupancy.learned_ms
      and shown.is_night == @rooms[number].is_night
  }

  found = try @rooms.get(number)
  RoomStatus {
    presence: found.occupancy.presence,
    level: found.light.level,
    is_manual: found.light.is_manual,
    learned_ms: found.occupancy.learned_ms,
    is_night: found.is_night,
  }
}

// For the invariants in proved.stet.
pub spec fn Director.all_rooms(self) -> [Room] { @rooms }
pub spec fn Director.all_doors(self) -> [Door] { @doors }
pub spec fn Director.time(self) -> Int { @now }

spec fn Director.turn(self, number: Int, after: Room, now: Int, event: Event) -> Turn {
  require 0 <= number < @rooms.size

  Turn { number, before: @rooms[number], after, rooms: @rooms, doors: @doors, now, event }
}

spec fn Director.can_take(self, event: Event) -> Bool {
  match event {
    :tick => true
    :motion(number) | :night_began(number) | :night_ended(number) => 0 <= number < @rooms.size
    :door_opened(number) | :door_closed(number) => 0 <= number < @doors.size
    :daylight(reading) => 0 <= reading.room < @rooms.size
    :switch_level(report) => 0 <= report.room < @rooms.size and report.level <= 100
  }
}

fn Director.fault_in(self, event: Event) -> BadEvent? {
  match event {
    :motion(number) if not 0 <= number < @rooms.size => :unknown_room
    :door_opened(number) | :door_closed(number) if not 0 <= number < @doors.size => :unknown_door
    :daylight(reading) if not 0 <= reading.room < @rooms.size => :unknown_room
    :switch_level(report) if not 0 <= report.room < @rooms.size => :unknown_room
    :switch_level(report) if report.level > 100 => :bad_level
    :night_began(number) | :night_ended(number) if not 0 <= number < @rooms.size => :unknown_room
    :tick | :motion(_) | :door_opened(_) | :door_closed(_) | :daylight(_) | :switch_level(_) => none
    :night_began(_) | :night_ended(_) => none
  }
}

// What the event means for one room, given the home as it was before it.
fn Director.signal_for(self, number: Int, now: Time, event: Event) -> Signal {
  proved require 0 <= number < @rooms.size and @can_take(event)

  match event {
    :tick => :nothing
    :motion(seen) if seen == number => if door.are_all_closed(@doors, number) {
      :motion_while_shut
    } else {
      :motion
    }
    :motion(seen) => if @could_have_walked(number, seen, now) { :possible_exit } else { :nothing }
    :door_opened(moved) => signal_of_opening(@doors[moved], number)
    :door_closed(moved) => signal_of_closing(@doors[moved], number)
    :daylight(reading) => if reading.room == number { :daylight(reading.lux) } else { :nothing }
    :switch_level(report) => if report.room == number { :switch(report.level) } else { :nothing }
    :night_began(told) => if told == number { :night_began } else { :nothing }
    :night_ended(told) => if told == number { :night_ended } else { :nothing }
  }
}

// Whether motion in `to` could be someone who has just come from `from`. If `to` is occupied, its
// own people explain the motion. Otherwise a cook would keep putting out a reader's light next
// door.
fn Director.could_have_walked(self, from: Int, to: Int, now: Time) -> Bool {
  proved require 0 <= from < @rooms.size and 0 <= to < @rooms.size

  origin = @rooms[from].occupancy
  not @rooms[to].occupancy.is_occupied_at(now)
    and origin.could_be_crossing(now)
    and (origin.closed_since_stir.has(to) or door.is_open_between(@doors, from, to))
}

fn signal_of_opening(moved: Door, number: Int) -> Signal {
  if moved.is_open or not moved.touches(number) { return :nothing }
  if moved.plan.leads_to.is_outside() { :outside_door_opened } else { :inside_door_opened }
}

fn signal_of_closing(moved: Door, number: Int) -> Signal {
  if not moved.is_open or not moved.touches(number) { return :nothing }
  if moved.plan.leads_to.is_outside() { return :possible_exit }
  other = moved.plan.leads_to.room
  :inside_door_closed(if other == number { moved.plan.room } else { other })
}

fn earliest_check(rooms: [Room], now: Time) -> Int? {
  claim if result is some(check) { rules.is_check_needed(rooms, now, check) }
  claim every each_room in rooms { rules.is_checked_in_time(each_room, now, result) }

  var earliest: Int? = none
  for each_room in rooms {
    if each_room.next_check(now) is some(check) { earliest = min(check, earliest else check) }
  }

  earliest
}
