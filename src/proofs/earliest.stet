// Why the dark periods are the earliest of any schedule that's as good, the plan's own included.
//
// If one had an earlier dark period, the step for that would be at least as good as the step that
// was taken. But a night's steps are in order, and a later one is only taken if it's better.
part of planner

spec fn is_first_best(steps: [Step], at: Int) -> Bool {
  0 <= at < steps.size
    and every earlier in 0..at { not is_no_worse(steps[earlier].total, steps[at].total) }
}

// However the day is lit and screened between `step` and `next`, `step` does better by its own
// route.
spec fn passes_over(day: Day, crop: Crop, step: Step, next: Step) -> Bool {
  every lamps: Hours {
    every screen: Hours {
      if stays_between(day, crop, lamps, screen, step.darkness, next.darkness) {
        not rules.is_no_worse(
          plus(rules.day_score(day, crop, lamps, screen), next.total.score()),
          step.total.score(),
        )
      }
    }
  }
}

spec fn takes_first_best(day: Day, crop: Crop, step: Step, later: [Step]) -> Bool {
  step.next < later.size
    and every earlier in 0..step.next { passes_over(day, crop, step, later[earlier]) }
}

spec fn favors_earliest(days: [Day], crop: Crop, steps: [List<Step>], first: Int) -> Bool {
  steps.size == days.size + 1
    and first >= 0
    and every night in first..days.size + 1 { nights.is_in_order(darknesses(steps[night])) }
    and every night in first..days.size {
      every step in steps[night] { takes_first_best(days[night], crop, step, steps[night + 1]) }
    }
}

// `planned` is the whole plan that `route` picks from the finished steps.
spec fn is_read_from(
  days: [Day],
  crop: Crop,
  planned: Plan,
  steps: [List<Step>],
  route: [Int],
) -> Bool {
  is_worked_out(days, crop, steps, 0)
    and is_best_table(days, crop, steps, 0)
    and favors_earliest(days, crop, steps, 0)
    and follows(planned, steps, route)
    and is_first_best(steps[0], route[0])
    and rules.keeps_darkness_and_work(days, crop, planned.schedule())
}

// While `other` has the plan's dark periods, it gains nothing on the plan.
proof fn keeps_pace(
  days: [Day],
  crop: Crop,
  planned: Plan,
  steps: [List<Step>],
  route: [Int],
  other: Schedule,
  night: Int,
) {
  require is_best_table(days, crop, steps, 0) and follows(planned, steps, route)
  require 0 <= night < route.size and rules.covers(other, days.size)
  require every past in 0..night + 1 { leaves_dark(days, crop, other, past, planned.nights[past]) }
  claim rules.is_no_worse(
    planned.total.score(),
    plus(rules.total_score(days, crop, other, night), steps[night][route[night]].total.score()),
  )

  if night > 0 {
    before = steps[night - 1][route[night - 1]]
    step = steps[night][route[night]]
    keeps_pace(days, crop, planned, steps, route, other, night - 1)
    lit_between(days, crop, other, night - 1, before.darkness, step.darkness)
    one_more_day(days, crop, other, night - 1)
    prove beats_route(days[night - 1], crop, before.total, before.darkness, step)
  }
}

proof fn earlier_step_is_lit(
  days: [Day],
  crop: Crop,
  planned: Plan,
  steps: [List<Step>],
  route: [Int],
  other: Schedule,
  night: Int,
  earlier: Int,
) {
  require is_read_from(days, crop, planned, steps, route)
  require 0 <= night <= days.size and 0 <= earlier < route[night]
  require rules.ties_until(days, crop, planned, other, night)
  claim not leaves_dark(days, crop, other, night, steps[night][earlier].darkness)

  prove every past in 0..night { leaves_dark(days, crop, other, past, planned.nights[past]) } by {
    shares_night(days, crop, other, past, planned.nights[past])
  }

  step = steps[night][earlier]
  if leaves_dark(days, crop, other, night, step.darkness) {
    step_is_better(days, crop, steps, other, night, earlier)
    if night > 0 {
      before = steps[night - 1][route[night - 1]]
      keeps_pace(days, crop, planned, steps, route, other, night - 1)
      lit_between(days, crop, other, night - 1, before.darkness, step.darkness)
      one_more_day(days, crop, other, night - 1)
      prove passes_over(days[night - 1], crop, before, step)
    }
  }
}

proof fn night_is_earliest(
  days: [Day],
  crop: Crop,
  planned: Plan,
  steps: [List<Step>],
  route: [Int],
  other: Schedule,
  night: Int,
) {
  require is_read_from(days, crop, planned, steps, route) and 0 <= night <= days.size
  require rules.ties_until(days, crop, planned, other, night)
  claim if rules.has_room(days, crop, night) {
    rules.is_earliest_dark(days, crop, other, night, planned.nights[night].start)
  }

  prove every earlier in 0..route[night] {
    not leaves_dark(days, crop, other, night, steps[night][earlier].darkness)
  } by {
    earlier_step_is_lit(days, crop, planned, steps, route, other, night, earlier)
  }

  prove nights.is_in_order(darknesses(steps[night]))
  prove every start in 0..25 - crop.dark_hours {
    if rules.is_dark(days, crop, other, night, start, start + crop.dark_hours) {
      any step in steps[night] {
        step.darkness.start == start and leaves_dark(days, crop, other, night, step.darkness)
      }
    }
  } by {
    has_a_step(days, crop, steps[night], other, night, start)
  }
}

proof fn night_wins_ties(
  days: [Day],
  crop: Crop,
  planned: Plan,
  steps: [List<Step>],
  route: [Int],
  night: Int,
) {
  require is_read_from(days, crop, planned, steps, route) and 0 <= night <= days.size
  claim rules.wins_ties(days, crop, planned, night)

  prove every other: Schedule {
    if rules.ties_until(days, crop, planned, other, night) and rules.has_room(days, crop, night) {
      rules.is_earliest_dark(days, crop, other, night, planned.nights[night].start)
    }
  } by {
    night_is_earliest(days, crop, planned, steps, route, other, night)
  }
}
