// Why no schedule that keeps the darkness and the work hours is better than the plan.
//
// Any such schedule is dark for one of each night's choices, so it follows some route through the
// steps. Each step is at least as good as every route from it, and a screen that's closed for
// longer than the step's only loses light.
part of planner

spec fn is_no_worse(total: Tally, other: Tally) -> Bool {
  rules.is_no_worse(total.score(), other.score())
}

spec fn plus(one: Score, other: Score) -> Score {
  Score {
    shortfall: one.shortfall + other.shortfall,
    cost: one.cost + other.cost,
    lamp_hours: one.lamp_hours + other.lamp_hours,
    shut_out: one.shut_out + other.shut_out,
  }
}

spec fn adds_up(day: Day, crop: Crop, step: Step, later: [Step]) -> Bool {
  step.next < later.size
    and step.total.score()
      == plus(rules.day_score(day, crop, step.lamps, step.screen), later[step.next].total.score())
}

spec fn is_last_step(last_day: Day, crop: Crop, step: Step) -> Bool {
  is_screen_after(last_day, step.darkness, step.screen)
    and lights_last_morning(last_day, crop, step.darkness, step.lamps)
    and step.total.score() == Score {
      shortfall: 0,
      cost: 0,
      lamp_hours: 0,
      shut_out: rules.sun_shut_out(last_day, step.screen),
    }
}

// However the day is lit and screened between `darkness` and `next`, `total` is at least as good.
spec fn beats_route(day: Day, crop: Crop, total: Tally, darkness: Darkness, next: Step) -> Bool {
  every lamps: Hours {
    every screen: Hours {
      if stays_between(day, crop, lamps, screen, darkness, next.darkness) {
        rules.is_no_worse(
          total.score(),
          plus(rules.day_score(day, crop, lamps, screen), next.total.score()),
        )
      }
    }
  }
}

// Closing the screen for longer never helps a day.
proof fn least_screen_is_best(day: Day, crop: Crop, lamps: Hours, screen: Hours, allowed: Hours) {
  require every other: Hours {
    if daily.is_option(day, crop, other, allowed) {
      daily.does_as_well(day, crop, screen, lamps, other)
    }
  }

  claim every other: Hours {
    every wider: Hours {
      if daily.is_option(day, crop, other, allowed) and daily.is_within(screen, wider) {
        rules.is_no_worse(
          rules.day_score(day, crop, lamps, screen),
          rules.day_score(day, crop, other, wider),
        )
      }
    }
  }
}

proof fn beats_outdone(
  day: Day,
  crop: Crop,
  total: Tally,
  darkness: Darkness,
  step: Step,
  earlier: Step,
) {
  require is_outdone(step, earlier) and beats_route(day, crop, total, darkness, earlier)
  claim beats_route(day, crop, total, darkness, step)
}

spec fn is_best_step(day: Day, crop: Crop, step: Step, later: [Step]) -> Bool {
  adds_up(day, crop, step, later)
    and every next in later { beats_route(day, crop, step.total, step.darkness, next) }
}

spec fn has_every_choice(days: [Day], crop: Crop, night: Int, darks: [Darkness]) -> Bool {
  darks.size > 0 and every start in 0..25 - crop.dark_hours {
    if rules.can_be_sunless_from(days, crop, night, start, start + crop.dark_hours)
        and rules.has_to_take(
          days,
          crop,
          night,
          rules.work_between(crop, night, start, start + crop.dark_hours),
        ) {
      any dark in darks { dark.start == start }
    }
  }
}

spec fn darknesses(steps: [Step]) -> [Darkness] { steps.map(step => step.darkness) }

spec fn is_best_table(days: [Day], crop: Crop, steps: [List<Step>], first: Int) -> Bool {
  steps.size == days.size + 1
    and first >= 0
    and days.size > 0
    and every step in steps[days.size] { is_last_step(days[days.size - 1], crop, step) }
    and every night in first..days.size + 1 {
      has_every_choice(days, crop, night, darknesses(steps[night]))
    }
    and every night in first..days.size {
      every step in steps[night] { is_best_step(days[night], crop, step, steps[night + 1]) }
    }
}

// The schedule is dark in all the hours that `dark` needs, and in no other work hour.
spec fn leaves_dark(
  days: [Day],
  crop: Crop,
  schedule: Schedule,
  night: Int,
  dark: Darkness,
) -> Bool {
  every night_hour in 0..24 {
    if dark.kept_dark[night_hour] or rules.is_work_hour(crop, night, night_hour) {
      dark.kept_dark[night_hour] == rules.is_dark_hour(days, crop, schedule, night, night_hour)
    }
  }
}

// `total` is at least as good as what `other` comes to from day `first` on.
spec fn beats_from(days: [Day], crop: Crop, total: Tally, other: Schedule, first: Int) -> Bool {
  rules.is_no_worse(
    plus(rules.total_score(days, crop, other, first), total.score()),
    rules.whole_score(days, crop, other),
  )
}

// Any whole dark period that `other` has is one of the night's steps.
proof fn has_a_step(
  days: [Day],
  crop: Crop,
  steps: [Step],
  other: Schedule,
  night: Int,
  start: Int,
) {
  require rules.keeps_night(days, crop, other, night) and rules.keeps_work(days, crop, other, night)
  require has_every_choice(days, crop, night, darknesses(steps))
  require every step in steps { is_choice_for(days, crop, night, step.darkness) }
  require 0 <= start < 25 - crop.dark_hours
    and rules.is_dark(days, crop, other, night, start, start + crop.dark_hours)
  claim any step in steps {
    step.darkness.start == start and leaves_dark(days, crop, other, night, step.darkness)
  }

  takes_all_dark_work(days, crop, other, night, start)
}

proof fn follows_a_step(days: [Day], crop: Crop, steps: [Step], other: Schedule, night: Int) {
  require rules.keeps_night(days, crop, other, night) and rules.keeps_work(days, crop, other, night)
  require has_every_choice(days, crop, night, darknesses(steps))
  require every step in steps { is_choice_for(days, crop, night, step.darkness) }
  claim any step in steps { leaves_dark(days, crop, other, night, step.darkness) }

  prove every start in 0..25 - crop.dark_hours {
    if rules.is_dark(days, crop, other, night, start, start + crop.dark_hours) {
      any step in steps {
        step.darkness.start == start and leaves_dark(days, crop, other, night, step.darkness)
      }
    }
  } by {
    has_a_step(days, crop, steps, other, night, start)
  }
}

proof fn lit_between(
  days: [Day],
  crop: Crop,
  other: Schedule,
  day: Int,
  before: Darkness,
  after: Darkness,
) {
  require 0 <= day < days.size
    and rules.covers(other, days.size)
    and leaves_dark(days, crop, other, day, before)
    and leaves_dark(days, crop, other, day + 1, after)
  claim stays_between(days[day], crop, other.lamps[day], other.screen[day], before, after)
}

proof fn last_morning_is_screened(days: [Day], crop: Crop, other: Schedule, step: Step) {
  require days.size > 0 and other.screen.size == days.size + 1
  require is_last_step(days[days.size - 1], crop, step)
    and leaves_dark(days, crop, other, days.size, step.darkness)
  claim beats_from(days, crop, step.total, other, days.size)

  prove every hour in 0..rules.noon {
    if step.screen[hour] {
      rules.is_dark_hour(days, crop, other, days.size, hour + rules.midnight)
    }
  }
}

// What `other` comes to on day `at`.
spec fn score_on(days: [Day], crop: Crop, other: Schedule, at: Int) -> Score {
  require 0 <= at < days.size and rules.covers(other, days.size)

  rules.day_score(days[at], crop, other.lamps[at], other.screen[at])
}

proof fn one_more_day(days: [Day], crop: Crop, other: Schedule, at: Int) {
  require 0 <= at < days.size and rules.covers(other, days.size)
  claim rules.total_score(days, crop, other, at + 1)
    == plus(rules.total_score(days, crop, other, at), score_on(days, crop, other, at))
}

proof fn beats_one_more_day(
  days: [Day],
  crop: Crop,
  other: Schedule,
  at: Int,
  step: Step,
  next: Step,
) {
  require 0 <= at < days.size and rules.covers(other, days.size)
  require stays_between(
    days[at],
    crop,
    other.lamps[at],
    other.screen[at],
    step.darkness,
    next.darkness,
  )
  require beats_route(days[at], crop, step.total, step.darkness, next)
  require beats_from(days, crop, next.total, other, at + 1)
  claim beats_from(days, crop, step.total, other, at)
}

proof fn step_is_better(
  days: [Day],
  crop: Crop,
  steps: [List<Step>],
  other: Schedule,
  night: Int,
  at: Int,
) {
  require is_worked_out(days, crop, steps, 0) and is_best_table(days, crop, steps, 0)
  require rules.keeps_darkness_and_work(days, crop, other)
  require 0 <= night <= days.size and 0 <= at < steps[night].size
  require leaves_dark(days, crop, other, night, steps[night][at].darkness)
  claim beats_from(days, crop, steps[night][at].total, other, night)
  decreases days.size - night

  if night < days.size {
    later = steps[night + 1]
    follows_a_step(days, crop, later, other, night + 1)
    if later.find_where(step => leaves_dark(days, crop, other, night + 1, step.darkness))
        is some(next) {
      step_is_better(days, crop, steps, other, night + 1, next)
      beats_one_more_day(days, crop, other, night, steps[night][at], later[next])
    }
  } else {
    last_morning_is_screened(days, crop, other, steps[night][at])
  }
}

proof fn nothing_is_better(
  days: [Day],
  crop: Crop,
  steps: [List<Step>],
  other: Schedule,
  best: Tally,
) {
  require is_worked_out(days, crop, steps, 0) and is_best_table(days, crop, steps, 0)
  require rules.keeps_darkness_and_work(days, crop, other)
  require every step in steps[0] { is_no_worse(best, step.total) }
  claim beats_from(days, crop, best, other, 0)

  follows_a_step(days, crop, steps[0], other, 0)
  if steps[0].find_where(step => leaves_dark(days, crop, other, 0, step.darkness)) is some(at) {
    step_is_better(days, crop, steps, other, 0, at)
  }
}

spec fn takes_step(planned: Plan, steps: [List<Step>], night: Int, at: Int) -> Bool {
  require 0 <= night < steps.size and night < planned.nights.size
  require night < planned.screen.size and night < planned.lamps.size

  0 <= at < steps[night].size
    and planned.nights[night] == steps[night][at].darkness
    and planned.screen[night] == steps[night][at].screen
    and planned.lamps[night] == steps[night][at].lamps
}

// The plan takes step number `route[night]` in each night.
spec fn follows(planned: Plan, steps: [List<Step>], route: [Int]) -> Bool {
  route.size == planned.lamps.size
    and route.size == planned.nights.size
    and route.size == planned.screen.size
    and route.size <= steps.size
    and every night in 0..route.size { takes_step(planned, steps, night, route[night]) }
    and every night in 0..route.size - 1 { route[night + 1] == steps[night][route[night]].next }
    and planned.total == steps[0][route[0]].total
}

proof fn route_adds_up(
  days: [Day],
  crop: Crop,
  planned: Plan,
  steps: [List<Step>],
  route: [Int],
  night: Int,
) {
  require is_best_table(days, crop, steps, 0) and follows(planned, steps, route)
  require 0 <= night < route.size
  claim planned.total.score() == plus(
    rules.total_score(days, crop, planned.schedule(), night),
    steps[night][route[night]].total.score(),
  )

  if night > 0 {
    route_adds_up(days, crop, planned, steps, route, night - 1)
    prove adds_up(days[night - 1], crop, steps[night - 1][route[night - 1]], steps[night])
  }
}
