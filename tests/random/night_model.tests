// Lives random nights beside a plain model, which follows the rules for night word for word. It
// stops at every moment that matters, where the library waits to be called.
//
// The model repeats parts of room.stet and occupancy.stet on purpose. Don't have it call them, or
// one slip would change both the answer and its check.

import random
import ../../plan { RoomPlan }
import ../../presence { Event }
import ../support/daemon { daylight, switch }
import ../support/home { study, study_door, usual_room }

// A room that nobody is shut in or seen to leave, and whose switch reports only presses.
type Model {
  plan: RoomPlan,
  now: Int = 0,
  empties_at: Int = 0,
  learned: Int = 0,
  level: u8 = 0,
  is_manual: Bool = false,
  is_dark: Bool = true,
  is_night: Bool = false,
  has_gone_over: Bool = false,
  wave_until: Int = -1,
  waves_back_to: u8? = none,
  sent: List<(Duration, u8)> = [],
}

fn Model.send(edit self, level: u8) {
  if level != @level { @sent.push((Duration.from_ms(@now), level)) }
  @level = level
}

fn Model.settle(edit self) {
  if not @is_manual {
    if @now >= @empties_at or not @is_dark {
      @send(0)
    } else if @now < @empties_at - @plan.warning_ms {
      @send(if @has_gone_over { @plan.night_level } else { @plan.on_level })
    } else if @level > 0 {
      dim = if @has_gone_over { @plan.night_warning_level } else { @plan.warning_level }
      if dim < @level { @wave_until = @empties_at + 30_000 }
      @send(dim)
    }
  }

  if @is_night and (@is_manual or (@level == 0 and @now > @wave_until)) { @has_gone_over = true }
}

fn Model.wait_until(edit self, time: Int) {
  for moment in [@empties_at - @plan.warning_ms, @empties_at, @empties_at + 30_001, time] {
    if not @now < moment <= time { continue }
    @now = moment
    if moment == @empties_at { @empty() }
    @settle()
  }
}

fn Model.empty(edit self) {
  if @level > 0 { @wave_until = @now + 30_000 }
  if @level > 0 and @is_manual { @waves_back_to = @level }
  if @now <= @wave_until and not @has_gone_over { @learned = @learned * 7 / 8 }
  @is_manual = false
}

fn Model.see_someone(edit self, press: u8?) {
  if not @is_night { @has_gone_over = false }
  quiet = Int(@plan.quiet_timeout_ms)
  if press is some(level) {
    (@level, @is_manual) = (level, true)
  } else if @now <= @wave_until and not @has_gone_over {
    @learned = min(((quiet + @learned) * 3 + 1) / 2, @plan.safety_timeout_ms) - quiet
  } else if @now <= @wave_until and @waves_back_to is some(level) {
    @send(level)
    @is_manual = true
  }

  (@empties_at, @wave_until, @waves_back_to) = (@now + quiet + @learned, -1, none)
}

// Returns an event that it has taken.
fn Model.act(edit self, edit rng: random.Rng) -> Event {
  match rng.below(10) {
    0 | 1 => {
      @is_night = rng.below(3) > 0
      if @is_night { :night_began(study) } else { :night_ended(study) }
    }
    2 => {
      @is_dark = rng.below(3) > 0
      daylight(study, if @is_dark { 0 } else { 900 })
    }
    3 | 4 => {
      // The level has to be new, and not one that was sent just now.
      level = [u8(0), 5, 10, 60][rng.below(4)]
      if level == @level or @sent.has((Duration.from_ms(@now), level)) { return :tick }
      @see_someone(level)
      switch(study, level)
    }
    5 => {
      @wave_until = -1
      :door_opened(study_door)
    }
    else => {
      @see_someone(none)
      :motion(study)
    }
  }
}

test "a room follows the model through random nights and days" (seed: u64) {
  plan = RoomPlan {
    ..usual_room,
    warning_ms: each(0, 30_000),
    echo_window_ms: 0,
    night_level: each(0, 10, 80),
    night_warning_level: 3,
  }

  var model = Model { plan }, daemon = home.new_daemon(plan), rng = random.new(seed)
  for _ in 0..150 {
    // Most events come near the end of a timeout, and many at its very edges.
    offset = [-30_001, -30_000, -10_000, 0, 10_000, 30_000, 30_001, 90_000][rng.below(8)]
    now = max(model.now + rng.below(2) * 5000, model.empties_at + offset - rng.below(2) * 300_000)
    model.wait_until(now)
    event = model.act(edit rng)
    model.settle()

    at = Duration.from_ms(now)
    if event is :door_opened(door) { daemon.report(at, :door_closed(door)) }
    daemon.report(at, event)
    status = daemon.status(study)
    expect (status.level, status.is_manual) == (model.level, model.is_manual)
    expect status.is_night == model.is_night and status.learned_ms == model.learned
    expect (status.presence == :empty) == (now >= model.empties_at)
  }

  model.wait_until(model.now + plan.safety_timeout_ms)
  expect daemon.commands(study) == model.sent
}
