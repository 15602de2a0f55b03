// Why the dark period that's shown is the earliest that the lamp and screen hours allow.
//
// If they allowed an earlier one, the step for that one would be at least as good as the step that
// was taken. But a night's steps are in order, and a later one is only taken if it's better.
part of planner

spec fn is_first_best(steps: [Step], at: Int) -> Bool {
  0 <= at < steps.size
    and every earlier in 0..at { not is_no_worse(steps[earlier].total, steps[at].total) }
}

// However the day is lit and screened between `step` and `next`, `step` does better by its own
// route.
spec fn passes_over(day: Day, crop: Crop, step: Step, next: Step) -> Bool {
  every lamps: Hours {
    every screen: Hours {
      if stays_between(day, lamps, screen, step.darkness, next.darkness) {
        not rules.is_no_worse(
          plus(rules.day_score(day, crop, lamps, screen), next.total.score()),
          step.total.score(),
        )
      }
    }
  }
}

spec fn takes_first_best(day: Day, crop: Crop, step: Step, later: [Step]) -> Bool {
  step.next < later.size
    and every earlier in 0..step.next { passes_over(day, crop, step, later[earlier]) }
}

spec fn favors_earliest(days: [Day], crop: Crop, steps: [List<Step>], first: Int) -> Bool {
  steps.size == days.size + 1
    and first >= 0
    and every night in first..days.size + 1 { nights.is_in_order(darknesses(steps[night])) }
    and every night in first..days.size {
      every step in steps[night] { takes_first_best(days[night], crop, step, steps[night + 1]) }
    }
}

// `planned` is the whole plan that `route` picks from the finished steps.
spec fn is_read_from(
  days: [Day],
  crop: Crop,
  planned: Plan,
  steps: [List<Step>],
  route: [Int],
) -> Bool {
  is_worked_out(days, crop, steps, 0)
    and is_best_table(days, crop, steps, 0)
    and favors_earliest(days, crop, steps, 0)
    and follows(planned, steps, route)
    and is_first_best(steps[0], route[0])
    and rules.keeps_darkness(days, crop, planned.schedule())
}

proof fn earlier_step_is_lit(
  days: [Day],
  crop: Crop,
  planned: Plan,
  steps: [List<Step>],
  route: [Int],
  night: Int,
  earlier: Int,
) {
  require is_read_from(days, crop, planned, steps, route)
  require 0 <= night <= days.size and 0 <= earlier < route[night]
  claim not leaves_dark(days, crop, planned.schedule(), night, steps[night][earlier].darkness)

  if leaves_dark(days, crop, planned.schedule(), night, steps[night][earlier].darkness) {
    step_is_better(days, crop, steps, planned.schedule(), night, earlier)
    route_adds_up(days, crop, planned, steps, route, night)
    route_adds_up(days, crop, planned, steps, route, days.size)
    prove is_no_worse(steps[night][earlier].total, steps[night][route[night]].total)
    if night > 0 {
      before = steps[night - 1][route[night - 1]]
      prove stays_between(
        days[night - 1],
        before.lamps,
        before.screen,
        before.darkness,
        steps[night][earlier].darkness,
      )
      prove passes_over(days[night - 1], crop, before, steps[night][earlier])
    }
  }
}

proof fn night_is_earliest(
  days: [Day],
  crop: Crop,
  planned: Plan,
  steps: [List<Step>],
  route: [Int],
  night: Int,
) {
  require is_read_from(days, crop, planned, steps, route) and 0 <= night <= days.size
  claim if rules.has_room(days, crop, night) {
    rules.is_earliest_dark(days, crop, planned.schedule(), night, planned.nights[night].start)
  }

  prove every earlier in 0..route[night] {
    not leaves_dark(days, crop, planned.schedule(), night, steps[night][earlier].darkness)
  } by {
    earlier_step_is_lit(days, crop, planned, steps, route, night, earlier)
  }

  prove has_every_choice(days, crop, night, darknesses(steps[night]))
  prove nights.is_in_order(darknesses(steps[night]))
  prove every step in steps[night] { is_choice_for(days, crop, night, step.darkness) }
}
