// Why the dark periods that take the fewest work hours are the only ones that need trying.
//
// A schedule leaves dark at least the work hours in its dark period. If it leaves no more than any
// dark period would take, then that one takes the fewest, and no other work hour is dark.
part of planner

proof fn least_work_is_choice(
  days: [Day],
  crop: Crop,
  night: Int,
  darkenable: Hours,
  darks: [Darkness],
  dark: Darkness,
) {
  require every night_hour in 0..24 {
    darkenable[night_hour] == rules.can_be_sunless(days, crop, night, night_hour)
  }

  require every one in darks { nights.is_choice(darkenable, crop.dark_hours, one) }
  require every start in 0..25 - crop.dark_hours {
    if nights.fits(darkenable, start, start + crop.dark_hours) {
      any one in darks { one.start == start }
    }
  }

  require nights.is_choice(darkenable, crop.dark_hours, dark)
    and nights.takes_least(crop, night, dark, darks)
  claim is_choice_for(days, crop, night, dark)

  prove every start in 0..25 - crop.dark_hours {
    nights.fits(darkenable, start, start + crop.dark_hours)
      == rules.can_be_sunless_from(days, crop, night, start, start + crop.dark_hours)
  }
}

spec fn between_until(crop: Crop, night: Int, start: Int, end: Int, until: Int) -> Int {
  if not 0 <= until <= 24 { return 0 }
  range_list(0, until)
    .count(night_hour => start <= night_hour < end and rules.is_work_hour(crop, night, night_hour))
}

spec fn is_dark_work(
  days: [Day],
  crop: Crop,
  schedule: Schedule,
  night: Int,
  night_hour: Int,
) -> Bool {
  rules.is_work_hour(crop, night, night_hour)
    and rules.is_dark_hour(days, crop, schedule, night, night_hour)
}

spec fn left_dark_until(
  days: [Day],
  crop: Crop,
  schedule: Schedule,
  night: Int,
  until: Int,
) -> Int {
  if not 0 <= until <= 24 { return 0 }
  range_list(0, until).count(night_hour => is_dark_work(days, crop, schedule, night, night_hour))
}

proof fn count_dark_work(
  days: [Day],
  crop: Crop,
  schedule: Schedule,
  night: Int,
  start: Int,
  end: Int,
  until: Int,
) {
  require 0 <= until <= 24 and rules.is_dark(days, crop, schedule, night, start, end)
  claim left_dark_until(days, crop, schedule, night, until)
    >= between_until(crop, night, start, end, until)
  claim (left_dark_until(days, crop, schedule, night, until)
      == between_until(crop, night, start, end, until))
    == every night_hour in 0..until {
      if is_dark_work(days, crop, schedule, night, night_hour) { start <= night_hour < end }
    }

  if until > 0 {
    count_dark_work(days, crop, schedule, night, start, end, until - 1)
  }
}

proof fn takes_all_dark_work(days: [Day], crop: Crop, other: Schedule, night: Int, start: Int) {
  require rules.keeps_screen_hours(crop, other, night)
    and rules.keeps_work(days, crop, other, night)
  require 0 <= start < 25 - crop.dark_hours
    and rules.is_dark(days, crop, other, night, start, start + crop.dark_hours)
  claim rules.can_be_sunless_from(days, crop, night, start, start + crop.dark_hours)
  claim rules.has_to_take(
    days,
    crop,
    night,
    rules.work_between(crop, night, start, start + crop.dark_hours),
  )
  claim every night_hour in 0..24 {
    if is_dark_work(days, crop, other, night, night_hour) {
      start <= night_hour < start + crop.dark_hours
    }
  }

  // The dark work hours include the stretch's own, and are no more in number, so they're the same.
  count_dark_work(days, crop, other, night, start, start + crop.dark_hours, 24)
}

proof fn shares_night(days: [Day], crop: Crop, other: Schedule, night: Int, dark: Darkness) {
  require is_choice_for(days, crop, night, dark)
  require rules.keeps_night(days, crop, other, night) and rules.keeps_work(days, crop, other, night)
  require rules.is_dark(days, crop, other, night, dark.start, dark.end)
  claim leaves_dark(days, crop, other, night, dark)
}

proof fn work_is_kept(days: [Day], crop: Crop, schedule: Schedule, night: Int, dark: Darkness) {
  require is_choice_for(days, crop, night, dark) and leaves_dark(days, crop, schedule, night, dark)
  claim rules.keeps_work(days, crop, schedule, night)
}
