// A slow planner that's written from the rules, and shares no code with the real one. It walks
// through the forecast an hour at a time, and tries each hour with the lamps on and off, and with
// the screen open and closed.
import ./greenhouse { Crop, Day, Hours }

// The work hours that are left dark, the shortfall, the cost, the number of lamp hours, the sun
// that's shut out, and the hour at which each whole dark period is over. The least is the best.
pub type Score = (Int, i128, i128, Int, i128, List<Int>)

// `screen` has one more item than there are days, for the morning after the forecast.
pub data Schedule { lamps: List<Hours>, screen: List<Hours> }

// The hours outside the forecast have no price, and can't be lit, except for work.
data Hour {
  clock: Int,
  sun: Int,
  price: Int?,
  is_screen_allowed: Bool = false,
  is_work: Bool = false,
}

fn Hour.is_always_sunny(self) -> Bool { @sun > 0 and not @is_screen_allowed }

data Setting { is_lit: Bool, is_closed: Bool }

// `at` is the hour's place in the timeline.
fn Schedule.setting(self, at: Int, hour: Hour) -> Setting {
  Setting {
    is_lit: hour.price is not none and @lamps[(at - 12) / 24][hour.clock],
    is_closed: at >= 12 and @screen[(at - 12) / 24][hour.clock],
  }
}

// The lamps of the morning after the forecast aren't printed, so they may be either way.
fn Schedule.allows(self, at: Int, hour: Hour, setting: Setting) -> Bool {
  given = @setting(at, hour)
  given.is_closed == setting.is_closed and (given.is_lit == setting.is_lit or hour.price is none)
}

// All that the future depends on.
data State { light_today: Int = 0, dark_run: Int = 0, has_had_darkness: Bool = false }

// Lists the hours from the noon before the forecast to the noon after it.
fn timeline(days: [Day], crop: Crop) -> List<Hour> {
  var hours = List<Hour>()
  for clock in 12..24 {
    is_known_dark = crop.dark_before is some(count) and clock >= 24 - count
    hours.push(Hour { clock, sun: if is_known_dark { 0 } else { 1 }, price: none })
  }

  for day in days {
    for clock in 0..24 {
      hours.push(Hour { clock, sun: day.sun[clock].units, price: day.prices[clock].units })
    }
  }

  for clock in 0..12 {
    hours.push(Hour { clock, sun: days[days.size - 1].sun[clock].units, price: none })
  }

  if crop.screen is some(screen) {
    for night in 0..=days.size {
      for at in 24 * night + screen.from - 12..24 * night + 12 + screen.until {
        hours[at].is_screen_allowed = at >= 12
      }
    }
  }

  // The first day's afternoon stands in for the one before it.
  likely_night = hours[24..36] + hours[12..24]
  if crop.dark_before is none
      and not has_room(hours[..24], crop.dark_hours)
      and likely_night.split_where(hour => hour.sun > 0).any(run => run.size >= crop.dark_hours) {
    for edit hour in hours[..24] { hour.is_screen_allowed = false }
  }

  if crop.work is some(work) {
    for edit hour in hours[12..] { hour.is_work = work.from <= hour.clock < work.until }
  }

  hours
}

fn has_room(night: [Hour], dark_hours: Int) -> Bool {
  night.split_where(hour => hour.is_always_sunny()).any(run => run.size >= dark_hours)
}

// Returns none if this breaks a rule about darkness or the screen.
fn advance(
  crop: Crop,
  hour: Hour,
  is_roomy: Bool,
  setting: Setting,
  state: State,
  score: Score,
) -> (State, Score)? {
  if setting.is_closed and not (hour.is_screen_allowed and hour.sun > 0) { return none }
  if setting.is_lit and setting.is_closed and hour.is_work { return none }
  if setting.is_lit and hour.price is none and not hour.is_work { return none }
  sun = if setting.is_closed { 0 } else { hour.sun }
  is_dark = sun == 0 and not setting.is_lit
  if not (is_roomy or is_dark or hour.is_always_sunny()) { return none }

  var next = state, total = score
  if is_dark and hour.is_work { total.0 += 1 }
  total.4 += hour.sun - sun
  if setting.is_lit and hour.price is some(price) {
    total.2 += i128(price) * crop.lamp_kw.units
    total.3 += 1
    next.light_today += crop.lamp_output.units
  }

  next.dark_run = if is_dark { state.dark_run + 1 } else { 0 }
  if next.dark_run >= crop.dark_hours and not next.has_had_darkness {
    next.has_had_darkness = true
    total.5.push((hour.clock + 12) % 24 + 1)
  }

  if next.has_had_darkness { next.dark_run = 0 }
  if hour.clock == 11 {
    if is_roomy and not next.has_had_darkness { return none }
    next = State { light_today: next.light_today }
  }

  if hour.price is not none {
    next.light_today += sun
    if hour.clock == 23 {
      total.1 += max(crop.target.units - next.light_today, 0)
      next.light_today = 0
    }
  }

  (next, total)
}

const settings = [
  Setting { is_lit: false, is_closed: false },
  Setting { is_lit: true, is_closed: false },
  Setting { is_lit: false, is_closed: true },
  Setting { is_lit: true, is_closed: true },
]

// Returns the best score of any schedule that keeps the darkness. With `only`, it tries just that
// schedule, and returns none if it breaks the darkness.
pub fn best_score(days: [Day], crop: Crop, only: Schedule? = none) -> Score? {
  hours = timeline(days, crop)
  var reached = Map<State, Score>()
  reached[State {}] = (0, 0, 0, 0, 0, [])
  for at, hour in hours {
    is_roomy = has_room(hours[at / 24 * 24..][..24], crop.dark_hours)
    var after = Map<State, Score>()
    for setting in settings {
      if only is some(schedule) and not schedule.allows(at, hour, setting) { continue }
      for state, score in reached {
        (next, total) = advance(crop, hour, is_roomy, setting, state, score) else continue
        edit best = after.get_or_insert(next, total)
        if total < best { best = total }
      }
    }

    reached = after
  }

  reached.values().min()
}

// Returns the length of a night's longest stretch that's sunless, or that the screen can make so.
pub fn longest_sunless(days: [Day], crop: Crop, night: Int) -> Int {
  runs = timeline(days, crop)[24 * night..][..24].split_where(hour => hour.is_always_sunny())
  runs.map(run => run.size).max() else 0
}

// Returns when a night's first `length` hours in a row with no sun and no lamp begin, in hours from
// the start of the forecast. The lamps of the morning after it aren't printed, so there a whole
// dark period is the first that leaves them the most work hours.
pub fn first_dark(days: [Day], crop: Crop, schedule: Schedule, night: Int, length: Int) -> Int {
  hours = timeline(days, crop)
  var run = 0, starts = List<Int>()
  for at in 24 * night..24 * night + 24 {
    hour = hours[at]
    setting = schedule.setting(at, hour)
    run = if setting.is_lit or (hour.sun > 0 and not setting.is_closed) { 0 } else { run + 1 }
    if run >= length { starts.push(at + 1 - length) }
  }

  if night == days.size and length == crop.dark_hours {
    starts.sort_by(start => hours[start..][..length].count(hour => hour.is_work))
  }

  starts[0] - 12
}

// Returns the fewest dark hours before the forecast that give the first night its whole dark period
// with this schedule, or none if no evening does.
pub fn evening_needed(days: [Day], crop: Crop, schedule: Schedule) -> Int? {
  for hours in 0..=12 {
    told = Crop { ..crop, dark_before: hours }
    if longest_sunless(days, told, 0) < crop.dark_hours { continue }
    if best_score(days, told, only: schedule) is not none { return hours }
  }

  none
}
