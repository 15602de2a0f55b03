// What must never happen to a grower, whatever the planner takes "best" to mean.
part of planner

spec fn meets_targets(days: [Day], crop: Crop, schedule: Schedule, count: Int) -> Bool {
  count <= days.size and rules.covers(schedule, count) and every at in 0..count {
    rules.day_light(days[at], crop, schedule.lamps[at], schedule.screen[at]) >= crop.target.units
  }
}

// No day goes short of light, however dear the power, if there's a way to meet every target that
// keeps the darkness and the work hours.
pub proof fn never_saves_by_starving(days: [Day], crop: Crop, other: Schedule) {
  require days.size > 0
  require rules.keeps_darkness_and_work(days, crop, other)
    and meets_targets(days, crop, other, days.size)
  claim if plan(days, crop) returns planned {
    meets_targets(days, crop, planned.schedule(), days.size)
  }

  no_shortfall(days, crop, other, days.size)
  if plan(days, crop) returns planned { no_shortfall(days, crop, planned.schedule(), days.size) }
}

spec fn is_screen_hour(crop: Crop, hour: Int) -> Bool {
  crop.screen is some(screen) and (hour >= screen.from or hour < screen.until)
}

// The screen never overheats a crop, on any day or on the morning after. So for a crop that has
// none, no plan counts on one.
pub proof fn never_closes_out_of_hours(days: [Day], crop: Crop, at: Int, hour: Int) {
  require days.size > 0 and 0 <= at <= days.size and 0 <= hour < 24
  claim if plan(days, crop) returns planned and planned.screen[at][hour] {
    is_screen_hour(crop, hour)
  }

  if plan(days, crop) returns planned {
    if at < days.size { day_keeps_screen_hours(days, crop, planned.schedule(), at) }
    prove rules.keeps_screen_hours(crop, planned.schedule(), at)
  }
}

// The screen never costs the first morning its sun and still leaves that night short, if an evening
// like the first day's would have made it whole with no screen.
pub proof fn never_screens_first_morning_for_nothing(days: [Day], crop: Crop, start: Int) {
  require days.size > 0 and crop.dark_before is none and 0 <= start <= 24 - crop.dark_hours
  require every night_hour in start..start + crop.dark_hours {
    days[0].sun[(night_hour + rules.noon) % 24] == 0
  }

  claim if plan(days, crop) returns planned and planned.nights[0].length() < crop.dark_hours {
    every hour in 0..rules.noon { not planned.screen[0][hour] }
  }
}

// A grower who gives the dark evening that's asked for gets the whole dark period that's named,
// with the lamps and the screen as they're planned.
pub proof fn never_asks_for_too_little(days: [Day], crop: Crop, evening: EveningHours) {
  require days.size > 0
  claim if plan(days, crop) returns planned
      and nights.first_night(days, crop) is :needs_evening(whole)
      and whole.start == nights.midnight - evening {
    whole.end - whole.start == crop.dark_hours
      and rules.is_dark(
        days,
        Crop { ..crop, dark_before: evening },
        planned.schedule(),
        0,
        whole.start,
        whole.end,
      )
  }
}

// No night goes short of darkness if there's any way to give it, whatever light that would lose.
pub proof fn never_trades_darkness(
  days: [Day],
  crop: Crop,
  other: Schedule,
  night: Int,
  start: Int,
) {
  require days.size > 0 and 0 <= night <= days.size and 0 <= start <= 24 - crop.dark_hours
  require rules.keeps_screen_hours(crop, other, night)
  require rules.is_dark(days, crop, other, night, start, start + crop.dark_hours)
  claim if plan(days, crop) returns planned {
    any from in 0..25 - crop.dark_hours {
      rules.is_dark(days, crop, planned.schedule(), night, from, from + crop.dark_hours)
    }
  }

  prove rules.can_be_sunless_from(days, crop, night, start, start + crop.dark_hours)
}

// Nobody works in the dark or under a closed screen, on any day or on the morning after, if that
// night's dark period could go anywhere else, whatever it would cost there.
pub proof fn never_darkens_work_for_nothing(
  days: [Day],
  crop: Crop,
  at: Int,
  hour: Int,
  start: Int,
) {
  require days.size > 0 and 0 <= at <= days.size and at + hour / rules.noon <= days.size
  require crop.work is some(work) and work.from <= hour < work.until
  require 0 <= start <= 24 - crop.dark_hours
  require every night_hour in start..start + crop.dark_hours {
    rules.can_be_sunless(days, crop, at + hour / rules.noon, night_hour)
      and not rules.is_work_hour(crop, at + hour / rules.noon, night_hour)
  }

  claim if plan(days, crop) returns planned {
    not planned.screen[at][hour]
      and (planned.lamps[at][hour] or days[min(at, days.size - 1)].sun[hour] > 0)
  }

  if plan(days, crop) returns planned {
    night = at + hour / rules.noon
    prove rules.can_be_sunless_from(days, crop, night, start, start + crop.dark_hours)
    prove rules.work_between(crop, night, start, start + crop.dark_hours) == 0
    prove rules.work_left_dark(days, crop, planned.schedule(), night) == 0
    count_dark_work(days, crop, planned.schedule(), night, 0, 0, 24)
    prove rules.is_work_hour(crop, night, (hour + rules.midnight) % 24)
  }
}

// A crop with no work hours is still compared with every schedule that keeps its darkness.
pub proof fn no_work_rules_nothing_out(days: [Day], crop: Crop, other: Schedule) {
  require crop.work is none and rules.keeps_darkness(days, crop, other)
  claim rules.keeps_darkness_and_work(days, crop, other)
}

// The sun that no screen could shut out, which is all of it for a crop that has none.
spec fn sure_sun(day: Day, crop: Crop) -> Int {
  range_list(0, 24).sum(hour => if is_screen_hour(crop, hour) { 0 } else { day.sun[hour].units })
}

spec fn has_sun_for_work(day: Day, crop: Crop) -> Bool {
  every hour in 0..24 { not rules.is_sunless_work(day, crop, hour) }
}

// Nobody pays for lamps when the sun outside the screen's hours meets every target, and no work
// hour is sunless.
pub proof fn never_pays_for_nothing(days: [Day], crop: Crop) {
  require days.size > 0
  require every day in days {
    sure_sun(day, crop) >= crop.target.units and has_sun_for_work(day, crop)
  }

  claim if plan(days, crop) returns planned { planned.total.cost <= 0 }

  if plan(days, crop) returns planned { can_go_unlit(days, crop, planned) }
}

// Even free power isn't burned when that sun is enough, unless the grower is paid for it.
pub proof fn never_burns_for_nothing(days: [Day], crop: Crop) {
  require days.size > 0
  require every day in days {
    sure_sun(day, crop) >= crop.target.units and has_sun_for_work(day, crop)
  }

  require every day in days {
    every hour in 0..24 { day.prices[hour] >= 0 }
  }

  claim if plan(days, crop) returns planned { planned.total.lamp_hours == 0 }

  if plan(days, crop) returns planned {
    can_go_unlit(days, crop, planned)
    no_profit(days, crop, planned.schedule(), days.size)
  }
}

spec fn unlit(planned: Plan) -> Schedule {
  Schedule { lamps: planned.lamps.map(_ => [false; 24]), screen: planned.screen }
}

spec fn is_unlit_under_screen(schedule: Schedule, night: Int) -> Bool {
  every night_hour in 0..24 {
    not (rules.is_closed(schedule, night, night_hour) and rules.is_lit(schedule, night, night_hour))
  }
}

// The plan's own screen hours with no lamps would do, and cost nothing.
proof fn can_go_unlit(days: [Day], crop: Crop, planned: Plan) {
  require rules.keeps_darkness_and_work(days, crop, planned.schedule())
  require every night in 0..days.size + 1 { is_unlit_under_screen(planned.schedule(), night) }
  require every day in days {
    sure_sun(day, crop) >= crop.target.units and has_sun_for_work(day, crop)
  }

  claim rules.keeps_darkness_and_work(days, crop, unlit(planned))
  claim rules.total_shortfall(days, crop, unlit(planned), days.size) == 0
  claim rules.total_shortfall(days, crop, planned.schedule(), days.size) >= 0
  claim rules.total_cost(days, crop, unlit(planned), days.size) == 0
  claim rules.total_lamp_hours(unlit(planned), days.size) == 0

  prove every night in 0..days.size + 1 {
    rules.keeps_night(days, crop, unlit(planned), night)
      and rules.keeps_work(days, crop, unlit(planned), night)
  } by {
    work_needs_no_lamps(days, crop, planned, night)
  }

  prove every at, day in days {
    rules.sun_let_in(day, planned.screen[at]) >= sure_sun(day, crop)
  } by {
    day_keeps_screen_hours(days, crop, planned.schedule(), at)
  }

  no_shortfall(days, crop, unlit(planned), days.size)
  no_shortfall(days, crop, planned.schedule(), days.size)
  no_cost(days, crop, unlit(planned), days.size)
}

proof fn work_needs_no_lamps(days: [Day], crop: Crop, planned: Plan, night: Int) {
  require rules.keeps_work(days, crop, planned.schedule(), night)
  require is_unlit_under_screen(planned.schedule(), night)
  require every day in days { has_sun_for_work(day, crop) }
  claim rules.keeps_work(days, crop, unlit(planned), night)

  prove every night_hour in 0..24 {
    is_dark_work(days, crop, unlit(planned), night, night_hour)
      == is_dark_work(days, crop, planned.schedule(), night, night_hour)
  }
}

proof fn day_keeps_screen_hours(days: [Day], crop: Crop, schedule: Schedule, at: Int) {
  require rules.keeps_darkness(days, crop, schedule) and 0 <= at < days.size
  claim every hour in 0..24 {
    if schedule.screen[at][hour] { is_screen_hour(crop, hour) }
  }
}

proof fn no_shortfall(days: [Day], crop: Crop, schedule: Schedule, count: Int) {
  require 0 <= count <= days.size and rules.covers(schedule, count)
  claim rules.total_shortfall(days, crop, schedule, count) >= 0
  claim (rules.total_shortfall(days, crop, schedule, count) == 0)
    == meets_targets(days, crop, schedule, count)

  if count > 0 { no_shortfall(days, crop, schedule, count - 1) }
}

proof fn no_cost(days: [Day], crop: Crop, schedule: Schedule, count: Int) {
  require every hours in schedule.lamps { hours == [false; 24] }
  claim rules.total_cost(days, crop, schedule, count) == 0
    and rules.total_lamp_hours(schedule, count) == 0

  if count > 0 { no_cost(days, crop, schedule, count - 1) }
}

proof fn no_profit(days: [Day], crop: Crop, schedule: Schedule, count: Int) {
  require every day in days {
    every hour in 0..24 { day.prices[hour] >= 0 }
  }

  claim rules.total_cost(days, crop, schedule, count) >= 0
    and rules.total_lamp_hours(schedule, count) >= 0

  if count > 0 { no_profit(days, crop, schedule, count - 1) }
}
