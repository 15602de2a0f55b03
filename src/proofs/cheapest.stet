// Why no schedule that keeps the darkness is better than the plan.
//
// Any such schedule leaves the lamps off for one of each night's choices, so it follows some route
// through the steps. Each step is at least as good as every route from it.
part of planner

spec fn is_no_worse(total: Tally, other: Tally) -> Bool {
  rules.is_no_worse(total.score(), other.score())
}

spec fn plus(one: Score, other: Score) -> Score {
  Score {
    shortfall: one.shortfall + other.shortfall,
    cost: one.cost + other.cost,
    lamp_hours: one.lamp_hours + other.lamp_hours,
    shut_out: one.shut_out + other.shut_out,
  }
}

spec fn adds_up(day: Day, crop: Crop, step: Step, later: [Step]) -> Bool {
  step.next < later.size
    and step.total.score()
      == plus(rules.day_score(day, crop, step.lamps, [false; 24]), later[step.next].total.score())
}

// However the day is lit between `darkness` and `next`, `total` is at least as good.
spec fn beats_route(day: Day, crop: Crop, total: Tally, darkness: Darkness, next: Step) -> Bool {
  every other: Hours {
    if stays_between(other, darkness, next.darkness) {
      rules.is_no_worse(
        total.score(),
        plus(rules.day_score(day, crop, other, [false; 24]), next.total.score()),
      )
    }
  }
}

spec fn is_best_step(day: Day, crop: Crop, step: Step, later: [Step]) -> Bool {
  adds_up(day, crop, step, later)
    and every next in later { beats_route(day, crop, step.total, step.darkness, next) }
}

spec fn has_every_choice(days: [Day], crop: Crop, night: Int, darks: [Darkness]) -> Bool {
  darks.size > 0 and every start in 0..25 - crop.dark_hours {
    if rules.is_sunless_from(days, crop, night, start, start + crop.dark_hours) {
      any dark in darks { dark.start == start }
    }
  }
}

spec fn darknesses(steps: [Step]) -> [Darkness] { steps.map(step => step.darkness) }

spec fn is_best_table(days: [Day], crop: Crop, steps: [List<Step>], first: Int) -> Bool {
  steps.size == days.size + 1
    and first >= 0
    and every step in steps[days.size] { step.total == Tally {} }
    and every night in first..days.size + 1 {
      has_every_choice(days, crop, night, darknesses(steps[night]))
    }
    and every night in first..days.size {
      every step in steps[night] { is_best_step(days[night], crop, step, steps[night + 1]) }
    }
}

spec fn leaves_dark(lamps: [Hours], night: Int, dark: Darkness) -> Bool {
  every hour in 0..24 {
    if dark.lamps_off[hour] { not rules.is_lit(lamps, night, hour) }
  }
}

// `total` is at least as good as what `other` comes to from day `first` on.
spec fn beats_from(days: [Day], crop: Crop, total: Tally, other: [Hours], first: Int) -> Bool {
  rules.is_no_worse(
    plus(rules.total_score(days, crop, other, first), total.score()),
    rules.total_score(days, crop, other, days.size),
  )
}

proof fn follows_a_step(days: [Day], crop: Crop, steps: [Step], other: [Hours], night: Int) {
  require rules.keeps_night(days, crop, other, night)
  require has_every_choice(days, crop, night, darknesses(steps))
  require every step in steps { is_choice_for(days, crop, night, step.darkness) }
  claim any step in steps { leaves_dark(other, night, step.darkness) }
}

proof fn lit_between(other: [Hours], day: Int, before: Darkness, after: Darkness) {
  require 0 <= day < other.size
    and leaves_dark(other, day, before)
    and leaves_dark(other, day + 1, after)
  claim stays_between(other[day], before, after)
}

proof fn step_is_better(
  days: [Day],
  crop: Crop,
  steps: [List<Step>],
  other: [Hours],
  night: Int,
  at: Int,
) {
  require is_worked_out(days, crop, steps, 0) and is_best_table(days, crop, steps, 0)
  require rules.keeps_darkness(days, crop, other)
  require 0 <= night <= days.size and 0 <= at < steps[night].size
  require leaves_dark(other, night, steps[night][at].darkness)
  claim beats_from(days, crop, steps[night][at].total, other, night)
  decreases days.size - night

  if night < days.size {
    later = steps[night + 1]
    follows_a_step(days, crop, later, other, night + 1)
    if later.find_where(step => leaves_dark(other, night + 1, step.darkness)) is some(next) {
      step_is_better(days, crop, steps, other, night + 1, next)
      lit_between(other, night, steps[night][at].darkness, later[next].darkness)
    }
  }
}

proof fn nothing_is_better(
  days: [Day],
  crop: Crop,
  steps: [List<Step>],
  other: [Hours],
  best: Tally,
) {
  require is_worked_out(days, crop, steps, 0) and is_best_table(days, crop, steps, 0)
  require rules.keeps_darkness(days, crop, other)
  require every step in steps[0] { is_no_worse(best, step.total) }
  claim beats_from(days, crop, best, other, 0)

  follows_a_step(days, crop, steps[0], other, 0)
  if steps[0].find_where(step => leaves_dark(other, 0, step.darkness)) is some(at) {
    step_is_better(days, crop, steps, other, 0, at)
  }
}

// The plan so far takes step number `route[night]` in each night.
spec fn follows(planned: Plan, steps: [List<Step>], route: [Int]) -> Bool {
  route.size == planned.lamps.size + 1
    and route.size == planned.nights.size
    and route.size <= steps.size
    and every night in 0..route.size {
      0 <= route[night] < steps[night].size
        and planned.nights[night] == steps[night][route[night]].darkness
    }
    and every night in 0..planned.lamps.size {
      planned.lamps[night] == steps[night][route[night]].lamps
        and route[night + 1] == steps[night][route[night]].next
    }
    and planned.total == steps[0][route[0]].total
}

proof fn route_adds_up(
  days: [Day],
  crop: Crop,
  planned: Plan,
  steps: [List<Step>],
  route: [Int],
  night: Int,
) {
  require is_best_table(days, crop, steps, 0) and follows(planned, steps, route)
  require 0 <= night < route.size
  claim planned.total.score() == plus(
    rules.total_score(days, crop, planned.lamps, night),
    steps[night][route[night]].total.score(),
  )

  if night > 0 {
    route_adds_up(days, crop, planned, steps, route, night - 1)
    prove adds_up(days[night - 1], crop, steps[night - 1][route[night - 1]], steps[night])
  }
}
