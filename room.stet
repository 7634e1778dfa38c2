// One room, whose light follows its occupancy.

import ./light { Command, Light }
import ./occupancy { Occupancy, Time }
import ./plan { Level, Settings }
import ./rules

// Motion this soon after the light goes out is still taken for a wave.
const late_wave_ms = 30_000

// Someone who pressed the switch no longer ago than this may have done so on their way out.
const parting_press_ms = 60_000

// What an event means for one room.
pub type Signal =
  | nothing
  | motion
  | motion_while_shut
  | inside_door_opened
  | outside_door_opened
  // The door to this other room closed.
  | inside_door_closed(Int)
  // An outside door closed, or someone appeared next door who could have come from here.
  | possible_exit
  | daylight(u32)
  | switch(Level)
  | night_began
  | night_ended

pub type Room {
  pub readonly settings: Settings,
  pub readonly occupancy: Occupancy,
  pub readonly light: Light,
  pub readonly is_dark: Bool = true,
  // The light was dimmed or put out for lack of motion, and nobody has moved or come in since.
  pub readonly awaits_wave: Bool = false,
  // As the daemon last said.
  pub readonly is_night: Bool = false,
  // This follows `is_night` only once that can't leave anyone in the dark, or wake them.
  pub readonly is_on_night_levels: Bool = false,
  // The manual level that ended when the room emptied, or 0 if there was none or it may have been
  // pressed off. It's kept until the next motion or press.
  pub readonly lost_level: Level = 0,
}
  claim @settings.quiet_timeout_ms + @occupancy.learned_ms <= @settings.safety_timeout_ms

pub fn Room.new(settings: Settings) -> Room {
  Room { settings, occupancy: Occupancy(), light: Light() }
}

// Brings the room up to `now`, applies the signal, and returns the level to send its light, if any.
pub fn Room.step(edit self, now: Time, signal: Signal) -> Level? {
  proved require rules.is_consistent(self)

  // Time passes first, so that a signal that comes too late finds the room already empty.
  was_occupied = @occupancy.presence is not :empty
  @pass_time(now)

  // But the light is directed only after the signal, so a late call can't flick it off and on
  // again. It gets at most one command, and any new one replaces a resend.
  command = @apply(now, signal) else @direct_light(now) else @light.due_resend(now)
  level: Level? = if command is some(chosen) { @light.send(now, chosen, @settings) } else { none }

  // Forgetting comes after the command, since putting the light out begins the wait for a wave. It
  // comes before going over, since a room whose time ran out on day levels forgets as by day.
  has_emptied = was_occupied and @occupancy.presence is :empty
  if has_emptied and @awaits_wave and not @is_on_night_levels { @occupancy.learn_from_silence() }
  @go_over_if_ready(now)
  level
}

// Empties the room if its time is up, which ends a manual setting.
fn Room.pass_time(edit self, now: Time) {
  @occupancy.pass_time(now)
  if @occupancy.presence is :empty and @light.is_manual {
    @lost_level = if @light.may_be_pressed_off() { 0 } else { @light.level }
    @light.release()
  }
}

fn Room.go_over_if_ready(edit self, now: Time) {
  if @is_night and (@light.is_manual or (@light.level == 0 and not @could_be_waved_at(now))) {
    @is_on_night_levels = true
  }
}

fn Room.go_back_if_day(edit self) {
  if not @is_night { @is_on_night_levels = false }
}

fn Room.could_be_waved_at(self, now: Time) -> Bool {
  @awaits_wave and now - @occupancy.empties_at <= late_wave_ms
}

// Returns the command that an automatic light needs, if any. If a timeout is lowering the light,
// the room begins to wait for a wave.
fn Room.direct_light(edit self, now: Time) -> Command? {
  wanted = @wanted_level(now)
  if not @light.needs_command(wanted, must_be_sure: @occupancy.presence is :empty) { return none }

  is_for_daylight = @occupancy.presence is not :empty and not @is_dark
  if wanted < @light.level and now >= @warns_at() and not is_for_daylight { @awaits_wave = true }
  :automatic(wanted)
}

// Returns a command only if the signal calls for a manual level to be put back.
fn Room.apply(edit self, now: Time, signal: Signal) -> Command? {
  match signal {
    :nothing => {}
    :motion => return @see_motion(now, is_shut: false)
    :motion_while_shut => return @see_motion(now, is_shut: true)
    :inside_door_opened => @see_door_open(now)
    :outside_door_opened => {
      // No sensor will see them arrive outside, so the door is the only sign that there will be.
      @see_door_open(now)
      @see_possible_exit(now)
    }
    :inside_door_closed(neighbor) => @occupancy.see_door_close(neighbor)
    :possible_exit => @see_possible_exit(now)
    :daylight(lux) => @is_dark = lux <= @darkness_threshold()
    :switch(level) => return @see_report(now, level)
    :night_began => @is_night = true
    :night_ended => @is_night = false
  }

  none
}

// A wave by day teaches the room. On night levels it brings back a manual light instead, since the
// automatic one may be too dim to read by, or off.
fn Room.see_motion(edit self, now: Time, is_shut: Bool) -> Command? {
  @go_over_if_ready(now)  // The time for a wave may have run out since the last call.
  @go_back_if_day()

  is_wave = @could_be_waved_at(now)
  if is_wave and not @is_on_night_levels { @occupancy.learn_from_wave(@settings) }
  @awaits_wave = false
  @occupancy.see_motion(@settings, now, is_shut)

  lost_level = replace(edit @lost_level, 0)
  if is_wave and @is_on_night_levels and lost_level > 0 { :manual(lost_level) } else { none }
}

fn Room.see_report(edit self, now: Time, reported: Level) -> Command? {
  match @light.hear(now, reported, @settings.tolerance) {
    :press => @see_press(now)
    :undone_press => return :manual(@light.level)
    :own_level | :earlier_echo | :possible_press => {}
  }

  none
}

fn Room.see_press(edit self, now: Time) {
  @go_back_if_day()
  @lost_level = 0
  @awaits_wave = false
  @occupancy.see_press(@settings, now)
}

fn Room.see_door_open(edit self, now: Time) {
  @awaits_wave = false  // The next motion may be a newcomer's.
  @occupancy.see_door_open(@settings, now)
}

// Nobody can tell who moved, so whoever set the light a while ago is taken to be staying.
fn Room.see_possible_exit(edit self, now: Time) {
  if @light.is_manual and now - @light.pressed_at > parting_press_ms { return }
  @occupancy.see_possible_exit(@settings, now)
}

// There are two, so that a reading that wavers around one doesn't make the light flicker.
fn Room.darkness_threshold(self) -> u32 {
  if @is_dark { @settings.bright_lux } else { @settings.dark_lux }
}

fn Room.wanted_level(self, now: Time) -> Level {
  if @occupancy.presence is :empty or not @is_dark { return 0 }
  if now < @warns_at() { return @on_level() }

  // A warning never turns a light on.
  if @light.may_be_pressed_off() { @light.level } else { min(@warning_level(), @light.level) }
}

fn Room.on_level(self) -> Level {
  if @is_on_night_levels { @settings.night_level } else { @settings.on_level }
}

fn Room.warning_level(self) -> u8 {
  if @is_on_night_levels { @settings.night_warning_level } else { @settings.warning_level }
}

fn Room.warns_at(self) -> Int { @occupancy.empties_at - @settings.warning_ms }

// When time alone will next change the room, or call for a resend.
pub fn Room.next_check(self, now: Time) -> Int? {
  if @occupancy.presence is :empty { return @light.resend_at() }
  timeout = if now < @warns_at() { @warns_at() } else { @occupancy.empties_at }
  min(timeout, @light.resend_at() else timeout)
}
