// A slow planner that's written from the rules, and shares no code with the real one. It walks
// through the forecast an hour at a time, and tries each hour with the lamps on and with them off.
import ./greenhouse { Crop, Day, Hours }

// The shortfall, the cost and the number of lamp hours. The least is the best.
pub type Score = (i128, i128, Int)

// The hours outside the forecast have no price, and can't be lit.
data Hour { clock: Int, sun: Int, price: Int? }

// All that the future depends on.
data State { light_today: Int = 0, dark_run: Int = 0, has_had_darkness: Bool = false }

// Lists the hours from the noon before the forecast to the noon after it.
fn timeline(days: [Day], crop: Crop) -> List<Hour> {
  var hours = List<Hour>()
  for clock in 12..24 {
    is_known_dark = crop.dark_before is some(count) and clock >= 24 - count
    hours.push(Hour { clock, sun: if is_known_dark { 0 } else { 1 }, price: none })
  }

  for day in days {
    for clock in 0..24 {
      hours.push(Hour { clock, sun: day.sun[clock].units, price: day.prices[clock].units })
    }
  }

  for clock in 0..12 {
    hours.push(Hour { clock, sun: days[days.size - 1].sun[clock].units, price: none })
  }

  hours
}

fn has_room(night: [Hour], dark_hours: Int) -> Bool {
  night.split_where(hour => hour.sun > 0).any(run => run.size >= dark_hours)
}

// Returns none if this breaks a rule about darkness.
fn advance(
  crop: Crop,
  hour: Hour,
  is_roomy: Bool,
  is_lit: Bool,
  state: State,
  score: Score,
) -> (State, Score)? {
  var next = state, total = score
  if is_lit {
    if hour.sun == 0 and not is_roomy { return none }
    total.1 += i128(try hour.price) * crop.lamp_kw.units
    total.2 += 1
    next.light_today += crop.lamp_output.units
  }

  next.dark_run = if is_lit or hour.sun > 0 { 0 } else { state.dark_run + 1 }
  if next.dark_run >= crop.dark_hours { next.has_had_darkness = true }
  if next.has_had_darkness { next.dark_run = 0 }
  if hour.clock == 11 {
    if is_roomy and not next.has_had_darkness { return none }
    next = State { light_today: next.light_today }
  }

  if hour.price is not none {
    next.light_today += hour.sun
    if hour.clock == 23 {
      total.0 += max(crop.target.units - next.light_today, 0)
      next.light_today = 0
    }
  }

  (next, total)
}

// Returns the best score of any schedule that keeps the darkness. With `only`, it tries just that
// schedule, and returns none if it breaks the darkness.
pub fn best_score(days: [Day], crop: Crop, only: List<Hours>? = none) -> Score? {
  hours = timeline(days, crop)
  var reached = Map<State, Score>()
  reached[State {}] = (0, 0, 0)
  for at, hour in hours {
    is_roomy = has_room(hours[at / 24 * 24..][..24], crop.dark_hours)
    var after = Map<State, Score>()
    for is_lit in [false, true] {
      if only is some(lamps) and hour.price is not none {
        if lamps[(at - 12) / 24][hour.clock] != is_lit { continue }
      }

      for state, score in reached {
        (next, total) = advance(crop, hour, is_roomy, is_lit, state, score) else continue
        edit best = after.get_or_insert(next, total)
        if total < best { best = total }
      }
    }

    reached = after
  }

  reached.values().min()
}

// Returns the length of a night's longest sunless stretch.
pub fn longest_sunless(days: [Day], crop: Crop, night: Int) -> Int {
  runs = timeline(days, crop)[24 * night..][..24].split_where(hour => hour.sun > 0)
  runs.map(run => run.size).max() else 0
}

// Returns when a night's first `length` hours in a row with no sun and no lamp begin, in hours from
// the start of the forecast.
pub fn first_dark(days: [Day], crop: Crop, lamps: [Hours], night: Int, length: Int) -> Int {
  hours = timeline(days, crop)
  var run = 0
  for at in 24 * night..24 * night + 24 {
    hour = hours[at]
    is_lit = hour.price is not none and lamps[(at - 12) / 24][hour.clock]
    run = if is_lit or hour.sun > 0 { 0 } else { run + 1 }
    if run == length { return at - 12 + 1 - length }
  }

  panic("the night has no such stretch")
}

// Returns the fewest dark hours before the forecast that give the first night its whole dark period
// with these lamp hours, or none if no evening does.
pub fn evening_needed(days: [Day], crop: Crop, lamps: [Hours]) -> Int? {
  for hours in 0..=12 {
    told = Crop { ..crop, dark_before: hours }
    if longest_sunless(days, told, 0) < crop.dark_hours { continue }
    if best_score(days, told, only: copy lamps) is not none { return hours }
  }

  none
}
