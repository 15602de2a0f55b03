// The grower's rules, as the planner's claims use them. Nothing here runs, and nothing here calls
// the planner's code. It only uses the planner's types, to speak of a finished plan.
import ./greenhouse { Crop, Day, EveningHours, Hours }
import ./nights { Darkness }
import ./planner { Plan }

// When the lamps burn and the screen is closed, day by day. Each has one more item, for the morning
// after the forecast.
pub spec data Schedule { lamps: List<Hours>, screen: List<Hours> }

// The planner has its own copies of these, so that one slip can't change both it and its rules.
pub const noon = 12      // as an hour of the day
pub const midnight = 12  // as a night hour

// Counts hours from the start of the forecast. A night begins at the noon before its day.
spec fn time_of(night: Int, night_hour: Int) -> Int { 24 * night - midnight + night_hour }

pub spec fn is_sunless(days: [Day], crop: Crop, night: Int, night_hour: Int) -> Bool {
  time = time_of(night, night_hour)
  if time < 0 { return crop.dark_before is some(hours) and time >= -hours }
  days.size > 0 and days[min(time / 24, days.size - 1)].sun[time % 24] == 0
}

// Whether the grower lets the screen close. It can't change the evening before the forecast.
pub spec fn may_close(crop: Crop, night: Int, night_hour: Int) -> Bool {
  time_of(night, night_hour) >= 0
    and crop.screen is some(screen)
    and screen.from - noon <= night_hour < screen.until + midnight
}

pub spec fn fits_under_screen(days: [Day], crop: Crop, night: Int, start: Int) -> Bool {
  every night_hour in start..start + crop.dark_hours {
    is_sunless(days, crop, night, night_hour) or may_close(crop, night, night_hour)
  }
}

// Whether the dark period would be sunless in a night whose evening and morning are both like
// `day`.
pub spec fn fits_night_like(day: Day, crop: Crop, start: Int) -> Bool {
  start >= 0 and every night_hour in start..start + crop.dark_hours {
    day.sun[(night_hour + noon) % 24] == 0
  }
}

// Without dark_before, a first night that doesn't fit even under the screen is planned with none,
// if the sun alone would leave it room after an evening like the first day's.
pub spec fn goes_unscreened(days: [Day], crop: Crop, night: Int) -> Bool {
  night == 0
    and days.size > 0
    and crop.dark_before is none
    and not (any start in 0..25 - crop.dark_hours { fits_under_screen(days, crop, 0, start) })
    and any start in 0..25 - crop.dark_hours { fits_night_like(days[0], crop, start) }
}

pub spec fn can_be_sunless(days: [Day], crop: Crop, night: Int, night_hour: Int) -> Bool {
  is_sunless(days, crop, night, night_hour)
    or (may_close(crop, night, night_hour) and not goes_unscreened(days, crop, night))
}

pub spec fn is_lit(schedule: Schedule, night: Int, night_hour: Int) -> Bool {
  time = time_of(night, night_hour)
  0 <= time < 24 * schedule.lamps.size and schedule.lamps[time / 24][time % 24]
}

pub spec fn is_closed(schedule: Schedule, night: Int, night_hour: Int) -> Bool {
  time = time_of(night, night_hour)
  0 <= time < 24 * schedule.screen.size and schedule.screen[time / 24][time % 24]
}

pub spec fn is_dark_hour(
  days: [Day],
  crop: Crop,
  schedule: Schedule,
  night: Int,
  night_hour: Int,
) -> Bool {
  (is_sunless(days, crop, night, night_hour) or is_closed(schedule, night, night_hour))
    and not is_lit(schedule, night, night_hour)
}

pub spec fn can_be_sunless_from(days: [Day], crop: Crop, night: Int, start: Int, end: Int) -> Bool {
  every night_hour in start..end { can_be_sunless(days, crop, night, night_hour) }
}

pub spec fn is_dark(
  days: [Day],
  crop: Crop,
  schedule: Schedule,
  night: Int,
  start: Int,
  end: Int,
) -> Bool {
  every night_hour in start..end { is_dark_hour(days, crop, schedule, night, night_hour) }
}

// Whether the sun leaves room for the crop's dark period, or the screen can make it.
pub spec fn has_room(days: [Day], crop: Crop, night: Int) -> Bool {
  any start in 0..25 - crop.dark_hours {
    can_be_sunless_from(days, crop, night, start, start + crop.dark_hours)
  }
}

// Whether the first night has room, if this many hours before the forecast are dark. A screen that
// the night is planned without doesn't help.
pub spec fn has_room_after(days: [Day], crop: Crop, evening: EveningHours) -> Bool {
  screen = if goes_unscreened(days, crop, 0) { none } else { crop.screen }
  has_room(days, Crop { ..crop, dark_before: evening, screen }, 0)
}

// The lamps, the screen and the sun leave no whole dark period that begins before `start`.
pub spec fn is_earliest_dark(
  days: [Day],
  crop: Crop,
  schedule: Schedule,
  night: Int,
  start: Int,
) -> Bool {
  every earlier in 0..start {
    not is_dark(days, crop, schedule, night, earlier, earlier + crop.dark_hours)
  }
}

// No stretch of the night that can be sunless is longer than this one, and none that's as long
// begins earlier.
pub spec fn is_longest_sunless(days: [Day], crop: Crop, night: Int, start: Int, end: Int) -> Bool {
  every from in 0..25 {
    every to in from..25 {
      if can_be_sunless_from(days, crop, night, from, to) {
        to - from < end - start or (to - from == end - start and start <= from)
      }
    }
  }
}

pub spec fn keeps_screen_hours(crop: Crop, schedule: Schedule, night: Int) -> Bool {
  every night_hour in 0..24 {
    if is_closed(schedule, night, night_hour) { may_close(crop, night, night_hour) }
  }
}

pub spec fn keeps_night(days: [Day], crop: Crop, schedule: Schedule, night: Int) -> Bool {
  keeps_screen_hours(crop, schedule, night)
    and if has_room(days, crop, night) {
      any start in 0..25 - crop.dark_hours {
        is_dark(days, crop, schedule, night, start, start + crop.dark_hours)
      }
    } else {
      every night_hour in 0..24 {
        if can_be_sunless(days, crop, night, night_hour) {
          is_dark_hour(days, crop, schedule, night, night_hour)
        } else {
          not is_closed(schedule, night, night_hour)
        }
      }
    }
}

// Whether the schedule has the hours of at least `count` days.
pub spec fn covers(schedule: Schedule, count: Int) -> Bool {
  count <= min(schedule.lamps.size, schedule.screen.size)
}

pub spec fn keeps_darkness(days: [Day], crop: Crop, schedule: Schedule) -> Bool {
  schedule.lamps.size == days.size + 1
    and schedule.screen.size == days.size + 1
    and every night in 0..days.size + 1 { keeps_night(days, crop, schedule, night) }
}

// The evening before the forecast is past, so its work doesn't count.
pub spec fn is_work_hour(crop: Crop, night: Int, night_hour: Int) -> Bool {
  time = time_of(night, night_hour)
  time >= 0 and crop.work is some(work) and work.from <= time % 24 < work.until
}

pub spec fn work_between(crop: Crop, night: Int, start: Int, end: Int) -> Int {
  range_list(0, 24)
    .count(night_hour => start <= night_hour < end and is_work_hour(crop, night, night_hour))
}

pub spec fn work_left_dark(days: [Day], crop: Crop, schedule: Schedule, night: Int) -> Int {
  range_list(0, 24).count(
    night_hour => is_work_hour(crop, night, night_hour)
      and is_dark_hour(days, crop, schedule, night, night_hour)
  )
}

// Wherever the night's whole dark period went, it would take at least `count` work hours.
pub spec fn has_to_take(days: [Day], crop: Crop, night: Int, count: Int) -> Bool {
  every start in 0..25 - crop.dark_hours {
    if can_be_sunless_from(days, crop, night, start, start + crop.dark_hours) {
      count <= work_between(crop, night, start, start + crop.dark_hours)
    }
  }
}

// No more work hours are dark than the night's darkness needs. In a night that has no room,
// `keeps_night` already settles every hour.
pub spec fn keeps_work(days: [Day], crop: Crop, schedule: Schedule, night: Int) -> Bool {
  has_to_take(days, crop, night, work_left_dark(days, crop, schedule, night))
}

pub spec fn keeps_darkness_and_work(days: [Day], crop: Crop, schedule: Schedule) -> Bool {
  keeps_darkness(days, crop, schedule)
    and every night in 0..days.size + 1 { keeps_work(days, crop, schedule, night) }
}

pub spec fn is_sunless_work(day: Day, crop: Crop, hour: Int) -> Bool {
  crop.work is some(work) and work.from <= hour < work.until and day.sun[hour] == 0
}

pub spec fn lamp_count(lamps: Hours) -> Int { range_list(0, 24).count(hour => lamps[hour]) }

pub spec fn sun_let_in(day: Day, screen: Hours) -> Int {
  range_list(0, 24).sum(hour => if screen[hour] { 0 } else { day.sun[hour].units })
}

pub spec fn sun_shut_out(day: Day, screen: Hours) -> Int {
  range_list(0, 24).sum(hour => if screen[hour] { day.sun[hour].units } else { 0 })
}

pub spec fn day_light(day: Day, crop: Crop, lamps: Hours, screen: Hours) -> Int {
  sun_let_in(day, screen) + lamp_count(lamps) * crop.lamp_output.units
}

pub spec fn day_shortfall(day: Day, crop: Crop, lamps: Hours, screen: Hours) -> Int {
  max(crop.target.units - day_light(day, crop, lamps, screen), 0)
}

pub spec fn cost_of_hour(day: Day, crop: Crop, hour: Int) -> Int {
  if 0 <= hour < 24 { day.prices[hour].units * crop.lamp_kw.units } else { 0 }
}

pub spec fn day_cost(day: Day, crop: Crop, lamps: Hours) -> Int {
  range_list(0, 24).sum(hour => if lamps[hour] { cost_of_hour(day, crop, hour) } else { 0 })
}

// None of the first `count` days is short of light, and no night beside them is short of darkness.
// Unless the grower has said how dark the first evening was, all of it may yet be dark.
pub spec fn is_all_well(days: [Day], crop: Crop, schedule: Schedule, count: Int) -> Bool {
  count <= days.size
    and covers(schedule, count)
    and has_room_after(days, crop, crop.dark_before else 12)
    and every at in 0..count {
      day_shortfall(days[at], crop, schedule.lamps[at], schedule.screen[at]) == 0
        and has_room(days, crop, at + 1)
    }
}

// These four add up the first `count` days.
pub spec fn total_shortfall(days: [Day], crop: Crop, schedule: Schedule, count: Int) -> Int {
  if not (0 < count <= days.size and covers(schedule, count)) { return 0 }
  total_shortfall(days, crop, schedule, count - 1)
    + day_shortfall(days[count - 1], crop, schedule.lamps[count - 1], schedule.screen[count - 1])
}

pub spec fn total_cost(days: [Day], crop: Crop, schedule: Schedule, count: Int) -> Int {
  if not (0 < count <= days.size and covers(schedule, count)) { return 0 }
  total_cost(days, crop, schedule, count - 1)
    + day_cost(days[count - 1], crop, schedule.lamps[count - 1])
}

pub spec fn total_lamp_hours(schedule: Schedule, count: Int) -> Int {
  if not (0 < count and covers(schedule, count)) { return 0 }
  total_lamp_hours(schedule, count - 1) + lamp_count(schedule.lamps[count - 1])
}

pub spec fn total_shut_out(days: [Day], schedule: Schedule, count: Int) -> Int {
  if not (0 < count <= days.size and covers(schedule, count)) { return 0 }
  total_shut_out(days, schedule, count - 1)
    + sun_shut_out(days[count - 1], schedule.screen[count - 1])
}

// What a schedule is judged by.
pub spec data Score { shortfall: Int, cost: Int, lamp_hours: Int, shut_out: Int }

pub spec fn day_score(day: Day, crop: Crop, lamps: Hours, screen: Hours) -> Score {
  Score {
    shortfall: day_shortfall(day, crop, lamps, screen),
    cost: day_cost(day, crop, lamps),
    lamp_hours: lamp_count(lamps),
    shut_out: sun_shut_out(day, screen),
  }
}

pub spec fn total_score(days: [Day], crop: Crop, schedule: Schedule, count: Int) -> Score {
  Score {
    shortfall: total_shortfall(days, crop, schedule, count),
    cost: total_cost(days, crop, schedule, count),
    lamp_hours: total_lamp_hours(schedule, count),
    shut_out: total_shut_out(days, schedule, count),
  }
}

// The morning after the forecast has the last morning's sun, and only what's shut out counts.
pub spec fn whole_score(days: [Day], crop: Crop, schedule: Schedule) -> Score {
  score = total_score(days, crop, schedule, days.size)
  if not 0 < days.size < schedule.screen.size { return score }
  last_morning = sun_shut_out(days[days.size - 1], schedule.screen[days.size])
  Score { ..score, shut_out: score.shut_out + last_morning }
}

// A smaller shortfall is better at any price, and a lower cost in any number of lamp hours. The
// sun that's shut out only settles a tie.
pub spec fn is_no_worse(score: Score, other: Score) -> Bool {
  if score.shortfall != other.shortfall { return score.shortfall < other.shortfall }
  if score.cost != other.cost { return score.cost < other.cost }
  if score.lamp_hours != other.lamp_hours { return score.lamp_hours < other.lamp_hours }
  score.shut_out <= other.shut_out
}

// The stretch is dark, and it's whole if the night has room, or else the longest that there can be.
pub spec fn is_true_stretch(
  days: [Day],
  crop: Crop,
  schedule: Schedule,
  night: Int,
  dark: Darkness,
) -> Bool {
  0 <= dark.start <= dark.end <= 24
    and is_dark(days, crop, schedule, night, dark.start, dark.end)
    and if has_room(days, crop, night) {
      dark.end - dark.start == crop.dark_hours
    } else {
      dark.end - dark.start < crop.dark_hours
        and is_longest_sunless(days, crop, night, dark.start, dark.end)
    }
}

// The screen is closed in just the sunny hours of the dark period. If the night has no room for
// one, it's closed in all the sunny hours that the grower allows, unless the night goes unscreened.
pub spec fn closes_for(
  days: [Day],
  crop: Crop,
  schedule: Schedule,
  night: Int,
  dark: Darkness,
) -> Bool {
  every night_hour in 0..24 {
    is_closed(schedule, night, night_hour)
      == (not is_sunless(days, crop, night, night_hour)
        and if has_room(days, crop, night) {
          dark.start <= night_hour < dark.end
        } else {
          may_close(crop, night, night_hour) and not goes_unscreened(days, crop, night)
        })
  }
}

// `other` is as good as the plan, and has the plan's dark periods in the nights before `night`.
pub spec fn ties_until(
  days: [Day],
  crop: Crop,
  planned: Plan,
  other: Schedule,
  night: Int,
) -> Bool {
  keeps_darkness_and_work(days, crop, other)
    and whole_score(days, crop, other) == planned.total.score()
    and night <= planned.nights.size
    and every past in 0..night {
      is_dark(days, crop, other, past, planned.nights[past].start, planned.nights[past].end)
    }
}

// Nothing that ties with the plan until `night` has an earlier dark period in that night.
pub spec fn wins_ties(days: [Day], crop: Crop, planned: Plan, night: Int) -> Bool {
  0 <= night < planned.nights.size and every other: Schedule {
    if ties_until(days, crop, planned, other, night) and has_room(days, crop, night) {
      is_earliest_dark(days, crop, other, night, planned.nights[night].start)
    }
  }
}
