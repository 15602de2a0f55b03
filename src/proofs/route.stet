// Puts the other proofs together, to show that the plan along the best route meets `plan`'s claims.
part of planner

// `route` has a step's number for every night, and each is the one that the step before leads to.
spec fn is_route(steps: [List<Step>], route: [Int]) -> Bool {
  route.size == steps.size and route.size > 0 and every night in 0..route.size - 1 {
    0 <= route[night] < steps[night].size and route[night + 1] == steps[night][route[night]].next
  }
}

proof fn best_route_is_best_plan(
  days: [Day],
  crop: Crop,
  planned: Plan,
  steps: [List<Step>],
  route: [Int],
) {
  require is_worked_out(days, crop, steps, 0) and is_best_table(days, crop, steps, 0)
  require favors_earliest(days, crop, steps, 0)
  require route.size == days.size + 1 and follows(planned, steps, route)
  require is_first_best(steps[0], route[0])
  require every step in steps[0] { is_no_worse(planned.total, step.total) }
  claim rules.keeps_darkness_and_work(days, crop, planned.schedule())
  claim every night, dark in planned.nights {
    rules.is_true_stretch(days, crop, planned.schedule(), night, dark)
      and rules.closes_for(days, crop, planned.schedule(), night, dark)
      and if rules.has_room(days, crop, night) {
        rules.is_earliest_dark(days, crop, planned.schedule(), night, dark.start)
      }
  }

  claim planned.total.score() == rules.whole_score(days, crop, planned.schedule())
  claim every other: Schedule {
    if rules.keeps_darkness_and_work(days, crop, other) {
      beats_from(days, crop, planned.total, other, 0)
    }
  }

  claim every night in 0..days.size + 1 { rules.wins_ties(days, crop, planned, night) }

  prove every other: Schedule {
    if rules.keeps_darkness_and_work(days, crop, other) {
      beats_from(days, crop, planned.total, other, 0)
    }
  } by {
    nothing_is_better(days, crop, steps, other, planned.total)
  }

  route_adds_up(days, crop, planned, steps, route, days.size)
  prove every night in 0..days.size + 1 {
    rules.keeps_night(days, crop, planned.schedule(), night)
      and rules.keeps_work(days, crop, planned.schedule(), night)
      and rules.is_true_stretch(days, crop, planned.schedule(), night, planned.nights[night])
      and rules.closes_for(days, crop, planned.schedule(), night, planned.nights[night])
  } by {
    night_is_kept(days, crop, planned.schedule(), planned.nights, night)
    work_is_kept(days, crop, planned.schedule(), night, planned.nights[night])
  }

  prove every night in 0..days.size + 1 { rules.wins_ties(days, crop, planned, night) } by {
    night_wins_ties(days, crop, planned, steps, route, night)
  }
}
