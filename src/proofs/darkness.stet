// Why a plan keeps every night dark.
part of planner

spec fn is_choice_for(days: [Day], crop: Crop, night: Int, dark: Darkness) -> Bool {
  0 <= dark.start <= dark.end <= 24
    and rules.can_be_sunless_from(days, crop, night, dark.start, dark.end)
    and if rules.has_room(days, crop, night) {
      nights.is_stretch(dark, dark.start, dark.start + crop.dark_hours)
        and rules.has_to_take(days, crop, night, nights.work_in(crop, night, dark))
    } else {
      rules.is_longest_sunless(days, crop, night, dark.start, dark.end)
        and every night_hour in 0..24 {
          dark.kept_dark[night_hour] == rules.can_be_sunless(days, crop, night, night_hour)
        }
    }
}

// The day is dark in all the hours that the nights on either side of it need, and its other sunless
// work hours are lit.
spec fn stays_between(
  day: Day,
  crop: Crop,
  lamps: Hours,
  screen: Hours,
  before: Darkness,
  after: Darkness,
) -> Bool {
  every hour in 0..24 {
    if not nights.is_allowed(before, after, hour) {
      not lamps[hour] and (screen[hour] or day.sun[hour] == 0)
    } else {
      lamps[hour] or not rules.is_sunless_work(day, crop, hour)
    }
  }
}

// The same, with the screen closed no more than that takes.
spec fn just_stays_between(
  day: Day,
  crop: Crop,
  lamps: Hours,
  screen: Hours,
  before: Darkness,
  after: Darkness,
) -> Bool {
  stays_between(day, crop, lamps, screen, before, after) and every hour in 0..24 {
    if screen[hour] {
      day.sun[hour] > 0 and not nights.is_allowed(before, after, hour)
    }
  }
}

spec fn is_screen_after(last_day: Day, last_night: Darkness, screen: Hours) -> Bool {
  every hour in 0..24 {
    screen[hour]
      == (hour < rules.noon
        and last_night.kept_dark[hour + rules.midnight]
        and last_day.sun[hour] > 0)
  }
}

spec fn lights_last_morning(last_day: Day, crop: Crop, last_night: Darkness, lamps: Hours) -> Bool {
  every hour in 0..rules.noon {
    lamps[hour]
      == (not last_night.kept_dark[hour + rules.midnight]
        and rules.is_sunless_work(last_day, crop, hour))
  }
}

spec fn leads_on(day: Day, crop: Crop, step: Step, later: [Step]) -> Bool {
  step.next < later.size
    and just_stays_between(
      day,
      crop,
      step.lamps,
      step.screen,
      step.darkness,
      later[step.next].darkness,
    )
}

// The steps of night `first`, and of all the later ones, are filled in.
spec fn is_worked_out(days: [Day], crop: Crop, steps: [List<Step>], first: Int) -> Bool {
  steps.size == days.size + 1
    and first >= 0
    and every night in first..days.size + 1 {
      every step in steps[night] { is_choice_for(days, crop, night, step.darkness) }
    }
    and every night in first..days.size {
      every step in steps[night] { leads_on(days[night], crop, step, steps[night + 1]) }
    }
}

proof fn night_is_kept(days: [Day], crop: Crop, schedule: Schedule, darks: [Darkness], night: Int) {
  require days.size > 0 and darks.size == days.size + 1 and 0 <= night <= days.size
  require schedule.lamps.size == days.size + 1 and schedule.screen.size == days.size + 1
  require is_choice_for(days, crop, night, darks[night])
  require every at, day in days {
    just_stays_between(day, crop, schedule.lamps[at], schedule.screen[at], darks[at], darks[at + 1])
  }

  require is_screen_after(days[days.size - 1], darks[days.size], schedule.screen[days.size])
  require lights_last_morning(
    days[days.size - 1],
    crop,
    darks[days.size],
    schedule.lamps[days.size],
  )
  claim rules.keeps_night(days, crop, schedule, night)
  claim leaves_dark(days, crop, schedule, night, darks[night])
  claim rules.is_true_stretch(days, crop, schedule, night, darks[night])
  claim rules.closes_for(days, crop, schedule, night, darks[night])

  spec start = darks[night].start
  prove if rules.has_room(days, crop, night) {
    0 <= start < 25 - crop.dark_hours
      and rules.is_dark(days, crop, schedule, night, start, start + crop.dark_hours)
  }
}
