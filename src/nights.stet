// Finds where in a night the dark period can go.
//
// A night runs from noon to noon. Night n is the one that ends on day n, and one more follows the
// last day.
//
// An hour is darkenable if it has no sun, or if the crop's screen may be closed in it.
import ./greenhouse { Crop, Day, EveningHours, Hours, Screen }
import ./rules

part first_night

pub const noon = 12             // as an hour of the day
pub const midnight = 24 - noon  // as a night hour

pub fn to_hour(night_hour: Int) -> Int {
  if night_hour < midnight { night_hour + noon } else { night_hour - midnight }
}

fn to_night_hour(hour: Int) -> Int {
  if hour < noon { hour + midnight } else { hour - noon }
}

// Returns those of a day's `hours` that are before noon.
pub fn morning_of(hours: Hours) -> Hours {
  var morning = [false; 24]
  for hour in 0..noon { morning[hour] = hours[hour] }
  morning
}

// One way to keep a night dark, in night hours. The stretch from `start` up to `end` is shorter
// than the crop needs only if the night has no room for a whole one. In the hours of `kept_dark`,
// the lamps are off, and the screen is closed if there's sun.
pub data Darkness { start: Int, end: Int, kept_dark: Hours }

pub fn Darkness.length(self) -> Int { @end - @start }

fn may_close(screen: Screen?, hour: Int) -> Bool {
  screen is some(hours) and (hour >= hours.from or hour < hours.until)
}

// Of the evening before the forecast, only the hours that the grower vouches for are darkenable.
// The morning after it is taken to be like the last morning.
pub fn darkenable_hours(days: [Day], crop: Crop, night: Int) -> Hours {
  require days.size > 0 and 0 <= night <= days.size
  claim every night_hour in 0..24 {
    result[night_hour] == rules.can_be_sunless(days, crop, night, night_hour)
  }

  screen = if night == 0 { first_night_screen(days, crop) } else { crop.screen }
  darkenable_under(days, night, screen, crop.dark_before else 0)
}

fn darkenable_under(days: [Day], night: Int, screen: Screen?, dark_before: EveningHours) -> Hours {
  var darkenable = [false; 24]
  for night_hour in 0..24 {
    hour = to_hour(night_hour)
    darkenable[night_hour] = if night_hour >= midnight {
      days[min(night, days.size - 1)].sun[hour] == 0 or may_close(screen, hour)
    } else if night > 0 {
      days[night - 1].sun[hour] == 0 or may_close(screen, hour)
    } else {
      midnight - night_hour <= dark_before
    }
  }

  darkenable
}

fn can_darken(darkenable: Hours, start: Int, end: Int) -> Bool {
  every night_hour in start..end { darkenable[night_hour] }
}

// Whether `choices` would find a whole dark period. This builds no list and stops at the first,
// because a crop's first night is tried with up to 13 evenings.
fn has_room(darkenable: Hours, dark_hours: Int) -> Bool {
  require 0 <= dark_hours <= 24
  claim result == any start in 0..25 - dark_hours { fits(darkenable, start, start + dark_hours) }

  any start in 0..25 - dark_hours { can_darken(darkenable, start, start + dark_hours) }
}

pub spec fn fits(darkenable: Hours, start: Int, end: Int) -> Bool {
  0 <= start <= end <= 24 and every night_hour in start..end { darkenable[night_hour] }
}

pub spec fn is_stretch(dark: Darkness, start: Int, end: Int) -> Bool {
  dark.start == start
    and dark.end == end
    and every night_hour in 0..24 { dark.kept_dark[night_hour] == (start <= night_hour < end) }
}

// Of the darkenable stretches that are over by `until`, this is the longest, and the first on a
// tie.
pub spec fn is_longest(darkenable: Hours, start: Int, end: Int, until: Int) -> Bool {
  every from in 0..until + 1 {
    every to in from..until + 1 {
      if fits(darkenable, from, to) {
        to - from < end - start or (to - from == end - start and start <= from)
      }
    }
  }
}

pub spec fn is_choice(darkenable: Hours, dark_hours: Int, dark: Darkness) -> Bool {
  fits(darkenable, dark.start, dark.end)
    and if any start in 0..25 - dark_hours { fits(darkenable, start, start + dark_hours) } {
      is_stretch(dark, dark.start, dark.start + dark_hours)
    } else {
      dark.kept_dark == darkenable and is_longest(darkenable, dark.start, dark.end, 24)
    }
}

pub spec fn is_in_order(darks: [Darkness]) -> Bool {
  every late in 0..darks.size {
    every early in 0..late { darks[early].start < darks[late].start }
  }
}

// Returns the earliest first, and always at least one.
pub fn choices(darkenable: Hours, dark_hours: Int) -> List<Darkness> {
  require 0 <= dark_hours <= 24
  claim result.size > 0 and every dark in result { is_choice(darkenable, dark_hours, dark) }
  claim is_in_order(result)
  claim every start in 0..25 - dark_hours {
    if fits(darkenable, start, start + dark_hours) {
      any dark in result { dark.start == start }
    }
  }

  var found = List<Darkness>()
  for start in 0..25 - dark_hours {
    end = start + dark_hours
    if can_darken(darkenable, start, end) { found.push(stretch(start, end)) }
  }

  if found.is_empty() { found.push(all_there_is(darkenable)) }
  found
}

fn stretch(start: Int, end: Int) -> Darkness {
  claim is_stretch(result, start, end)

  var kept_dark = [false; 24]
  for night_hour in 0..24 { kept_dark[night_hour] = start <= night_hour < end }
  Darkness { start, end, kept_dark }
}

// When a night is too short, all of its darkenable hours stay dark, and the longest run is
// reported.
fn all_there_is(darkenable: Hours) -> Darkness {
  claim fits(darkenable, result.start, result.end) and result.kept_dark == darkenable
  claim is_longest(darkenable, result.start, result.end, 24)

  var start = 0, end = 0, run_start = 0
  for night_hour in 0..24 {
    invariant fits(darkenable, run_start, night_hour)
      and (run_start == 0 or not darkenable[run_start - 1])

    // Any stretch that ends here is part of the current run, so only that run can take the lead.
    invariant fits(darkenable, start, end)
      and end <= night_hour
      and is_longest(darkenable, start, end, night_hour)

    if not darkenable[night_hour] {
      run_start = night_hour + 1
    } else if night_hour + 1 - run_start > end - start {
      start = run_start
      end = night_hour + 1
    }
  }

  Darkness { start, end, kept_dark: darkenable }
}

pub spec fn work_in(crop: Crop, night: Int, dark: Darkness) -> Int {
  rules.work_between(crop, night, dark.start, dark.end)
}

pub spec fn takes_least(crop: Crop, night: Int, dark: Darkness, darks: [Darkness]) -> Bool {
  every other in darks { work_in(crop, night, dark) <= work_in(crop, night, other) }
}

// Returns how many work hours a night's dark stretch takes. Those before the forecast are past.
fn work_taken(crop: Crop, night: Int, dark: Darkness) -> Int {
  require 0 <= night and 0 <= dark.start <= dark.end <= 24
  claim result == work_in(crop, night, dark)

  var count = 0
  for night_hour in dark.start..dark.end {
    invariant count == rules.work_between(crop, night, dark.start, night_hour)

    if (night > 0 or night_hour >= midnight) and crop.has_work_at(to_hour(night_hour)) {
      count += 1
    }
  }

  count
}

// Keeps the choices that take the fewest work hours. So the dark period goes around the work if it
// can, and is still whole if it can't.
pub fn sparing_work(crop: Crop, night: Int, darks: [Darkness]) -> List<Darkness> {
  claim every dark in result { darks.has(dark) and takes_least(crop, night, dark, darks) }
  claim every dark in darks {
    if takes_least(crop, night, dark, darks) { result.has(dark) }
  }

  claim if darks.size > 0 { result.size > 0 }
  claim if is_in_order(darks) { is_in_order(result) }

  var kept = List<Darkness>(), fewest = 24
  for at, dark in darks {
    invariant every one in kept { darks[..at].has(one) and work_in(crop, night, one) == fewest }
    invariant every seen in darks[..at] { work_in(crop, night, seen) > fewest or kept.has(seen) }
    invariant if at > 0 { kept.size > 0 } else { fewest == 24 }

    taken = work_taken(crop, night, dark)
    if taken < fewest {
      kept.clear()
      fewest = taken
    }

    if taken == fewest { kept.push(dark) }
  }

  kept
}

pub spec fn is_allowed(before: Darkness, after: Darkness, hour: Int) -> Bool {
  (0 <= hour < noon and not before.kept_dark[hour + midnight])
    or (noon <= hour < 24 and not after.kept_dark[hour - noon])
}

// Returns the hours of a day that the night before it allows to be light, which include the whole
// afternoon.
pub fn allowed_after(night: Darkness) -> Hours {
  var allowed = [true; 24]
  for hour in 0..noon { allowed[hour] = not night.kept_dark[to_night_hour(hour)] }
  allowed
}

// Returns the hours of a day that the nights on both sides of it allow to be light.
pub fn allowed_between(before: Darkness, after: Darkness) -> Hours {
  claim every hour in 0..24 { result[hour] == is_allowed(before, after, hour) }

  var allowed = allowed_after(before)
  for hour in noon..24 { allowed[hour] = not after.kept_dark[to_night_hour(hour)] }
  allowed
}

// Returns the hours of a day in which the screen has to be closed, given those that are `allowed`
// to be light.
pub fn screen_hours(day: Day, allowed: Hours) -> Hours {
  claim every hour in 0..24 { result[hour] == (not allowed[hour] and day.sun[hour] > 0) }

  var screen = [false; 24]
  for hour in 0..24 { screen[hour] = not allowed[hour] and day.sun[hour] > 0 }
  screen
}
