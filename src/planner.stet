// Plans one crop over the whole forecast.
//
// A night's dark period takes hours from both the day before and the day after, and nothing else
// ties one day to another. So the planner works back from the last night, and for each place that
// a night's dark period could go, it finds the best way through all the days that follow. The
// screen needs no search of its own, as it's closed in just the dark periods' sunny hours. Nor
// do the work hours, which only rule out some of those places, and light some of a day's hours.
import ./daily { Tally }
import ./greenhouse { Crop, Day, EveningHours, Hours }
import ./nights { Darkness }
import ./rules { Schedule, Score }

part proofs/darkness, proofs/work, proofs/cheapest, proofs/earliest, proofs/route, proofs/harm

// Each list has one more item than there are days. The last of `lamps` and of `screen` is for the
// morning after the forecast.
pub data Plan { lamps: List<Hours>, screen: List<Hours>, nights: List<Darkness>, total: Tally }

pub spec fn Plan.schedule(self) -> Schedule { Schedule { lamps: @lamps, screen: @screen } }

// The best way on from a night that's kept dark by `darkness`. It lights `lamps` and closes
// `screen` the next day, and then takes the next night's step number `next`. `total` covers every
// day that's left, and the morning after.
data Step { darkness: Darkness, lamps: Hours, screen: Hours, next: Size = 0, total: Tally }

// The morning after the forecast has no light to plan, and the lamps for its work aren't paid for,
// but its sun still counts as shut out.
fn last_step(last_day: Day, crop: Crop, darkness: Darkness) -> Step {
  claim result.darkness == darkness and is_last_step(last_day, crop, result)

  allowed = nights.allowed_after(darkness)
  screen = nights.screen_hours(last_day, allowed)
  lamps = nights.morning_of(daily.work_lamps(last_day, crop, allowed))
  Step { darkness, lamps, screen, total: Tally { shut_out: daily.shut_out(last_day, screen) } }
}

fn step_toward(day: Day, crop: Crop, darkness: Darkness, later: [Step], next: Size) -> Step {
  claim result.darkness == darkness and result.next == next and leads_on(day, crop, result, later)
  claim adds_up(day, crop, result, later)
    and beats_route(day, crop, result.total, darkness, later[next])

  allowed = nights.allowed_between(darkness, later[next].darkness)
  screen = nights.screen_hours(day, allowed)
  lamps = daily.best_lamps(day, crop, screen, allowed)
  total = daily.tally(day, crop, lamps, screen).plus(later[next].total)
  prove beats_route(day, crop, total, darkness, later[next]) by {
    least_screen_is_best(day, crop, lamps, screen, allowed)
  }

  Step { darkness, lamps, screen, next, total }
}

// Two steps that keep the same evening hours dark leave the day before them the same choices, so
// the later one only needs trying if its total is better.
fn is_outdone(step: Step, earlier: Step) -> Bool {
  not step.total.is_better_than(earlier.total) and every night_hour in 0..nights.midnight {
    step.darkness.kept_dark[night_hour] == earlier.darkness.kept_dark[night_hour]
  }
}

fn best_step(day: Day, crop: Crop, darkness: Darkness, later: [Step]) -> Step {
  claim result.darkness == darkness and leads_on(day, crop, result, later)
  claim is_best_step(day, crop, result, later) and takes_first_best(day, crop, result, later)

  var best = step_toward(day, crop, darkness, later, 0)
  for next in 1..later.size {
    invariant adds_up(day, crop, best, later) and takes_first_best(day, crop, best, later)
    invariant best.darkness == darkness and best.next < next
    invariant every tried in 0..next { beats_route(day, crop, best.total, darkness, later[tried]) }

    if is_outdone(later[next], later[next - 1]) {
      proof beats_outdone(day, crop, best.total, darkness, later[next], later[next - 1])
      continue
    }

    step = step_toward(day, crop, darkness, later, next)
    if step.total.is_better_than(best.total) { best = step }
  }

  best
}

fn choices_for(days: [Day], crop: Crop, night: Int) -> List<Darkness> {
  claim every dark in result { is_choice_for(days, crop, night, dark) }
  claim has_every_choice(days, crop, night, result) and nights.is_in_order(result)

  darkenable = nights.darkenable_hours(days, crop, night)
  darks = nights.choices(darkenable, crop.dark_hours)
  prove every dark in darks {
    if nights.takes_least(crop, night, dark, darks) { is_choice_for(days, crop, night, dark) }
  } by {
    least_work_is_choice(days, crop, night, darkenable, darks, dark)
  }

  nights.sparing_work(crop, night, darks)
}

// Returns each night's steps, one for each of its choices.
fn all_steps(days: [Day], crop: Crop) -> List<List<Step>> {
  claim is_worked_out(days, crop, result, 0) and is_best_table(days, crop, result, 0)
  claim favors_earliest(days, crop, result, 0)

  var steps = List.filled(days.size + 1, List<Step>())
  steps[days.size] = choices_for(days, crop, days.size)
    .map(darkness => last_step(days[days.size - 1], crop, darkness))
  for night in reverse 0..days.size {
    invariant is_worked_out(days, crop, steps, night) and is_best_table(days, crop, steps, night)

    steps[night] = choices_for(days, crop, night)
      .map(darkness => best_step(days[night], crop, darkness, steps[night + 1]))
  }

  steps
}

fn find_best(steps: [Step]) -> Size {
  require steps.size > 0
  claim every step in steps { is_no_worse(steps[result].total, step.total) }
  claim is_first_best(steps, result)

  var best: Size = 0
  for at in 1..steps.size {
    if steps[at].total.is_better_than(steps[best].total) { best = at }
  }

  best
}

// Returns the number of the step to take in each night: the first night's best, and then whichever
// each step leads to.
fn best_route(steps: [List<Step>]) -> List<Int> {
  claim is_route(steps, result) and is_first_best(steps[0], result[0])
  claim every step in steps[0] { is_no_worse(steps[0][result[0]].total, step.total) }

  var route = List.filled(steps.size, 0)
  route[0] = find_best(steps[0])
  for night in 0..steps.size - 1 { route[night + 1] = steps[night][route[night]].next }
  route
}

fn plan_along(steps: [List<Step>], route: [Int]) -> Plan {
  proved require is_route(steps, route)
  claim follows(result, steps, route)

  var planned = Plan { lamps: [], screen: [], nights: [], total: steps[0][route[0]].total }
  for night, at in route {
    step = steps[night][at]
    planned.lamps.push(step.lamps)
    planned.screen.push(step.screen)
    planned.nights.push(step.darkness)
  }

  planned
}

pub fn plan(days: [Day], crop: Crop) -> Plan {
  require days.size > 0
  claim rules.keeps_darkness(days, crop, result.schedule())

  // It leaves no more work hours dark than that takes.
  claim rules.keeps_darkness_and_work(days, crop, result.schedule())

  // Each stretch that's reported is dark, and it's whole unless even the screen can't make room
  // for that. Then it's the longest that there can be.
  claim result.nights.size == days.size + 1
  claim every night, dark in result.nights {
    rules.is_true_stretch(days, crop, result.schedule(), night, dark)
  }

  // The screen closes for nothing else, and isn't planned beyond the last night.
  claim every night, dark in result.nights {
    rules.closes_for(days, crop, result.schedule(), night, dark)
  }

  claim result.screen.size == days.size + 1
    and every hour in rules.noon..24 { not result.screen[days.size][hour] }

  // A whole dark period is the earliest that the lamp and screen hours allow.
  claim every night, dark in result.nights {
    if rules.has_room(days, crop, night) {
      rules.is_earliest_dark(days, crop, result.schedule(), night, dark.start)
    }
  }

  // The totals are those of the lamp and screen hours.
  claim result.total.score() == rules.whole_score(days, crop, result.schedule())

  // No schedule that keeps the darkness and the work hours falls less short, or falls as short and
  // costs less, or ties on both and has fewer lamp hours, or ties on all three and shuts out less
  // sun.
  claim every other: Schedule {
    if rules.keeps_darkness_and_work(days, crop, other) {
      rules.is_no_worse(result.total.score(), rules.whole_score(days, crop, other))
    }
  }

  // Of the schedules that tie on all four, it has the earliest dark periods, first night first.
  claim every night in 0..days.size + 1 { rules.wins_ties(days, crop, result, night) }

  steps = all_steps(days, crop)
  route = best_route(steps)
  planned = plan_along(steps, route)
  proof best_route_is_best_plan(days, crop, planned, steps, route)
  planned
}
