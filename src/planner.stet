// Plans one crop over the whole forecast.
//
// A night's dark period takes hours from both the day before and the day after, and nothing else
// ties one day to another. So the planner works back from the last night, and for each place that
// a night's dark period could go, it finds the best way through all the days that follow.
import ./daily { Tally }
import ./greenhouse { Crop, Day, Hours }
import ./nights { Darkness }

// `lamps` has an item for each day, and `nights` has one more.
pub data Plan { lamps: List<Hours>, nights: List<Darkness>, total: Tally }

// The best way on from a night that's kept dark by `darkness`. It lights `lamps` the next day, and
// then takes the next night's step number `next`. `total` covers every day that's left.
data Step {
  darkness: Darkness,
  lamps: Hours = [false; 24],
  next: Size = 0,
  total: Tally = Tally {},
}

fn step_toward(day: Day, crop: Crop, darkness: Darkness, later: [Step], next: Size) -> Step {
  lamps = daily.best_lamps(day, crop, nights.allowed_between(darkness, later[next].darkness))
  Step { darkness, lamps, next, total: daily.tally(day, crop, lamps).plus(later[next].total) }
}

fn best_step(day: Day, crop: Crop, darkness: Darkness, later: [Step]) -> Step {
  var best = step_toward(day, crop, darkness, later, 0)
  for next in 1..later.size {
    step = step_toward(day, crop, darkness, later, next)
    if step.total.is_better_than(best.total) { best = step }
  }

  best
}

fn choices_for(days: [Day], crop: Crop, night: Int) -> List<Darkness> {
  nights.choices(nights.sunless_hours(days, crop, night), crop.dark_hours)
}

// Returns each night's steps, one for each of its choices.
fn all_steps(days: [Day], crop: Crop) -> List<List<Step>> {
  var steps = List.filled(days.size + 1, List<Step>())
  steps[days.size] = choices_for(days, crop, days.size).map(darkness => Step { darkness })
  for night in reverse 0..days.size {
    steps[night] = choices_for(days, crop, night)
      .map(darkness => best_step(days[night], crop, darkness, steps[night + 1]))
  }

  steps
}

fn find_best(steps: [Step]) -> Size {
  var best: Size = 0
  for at in 1..steps.size {
    if steps[at].total.is_better_than(steps[best].total) { best = at }
  }

  best
}

pub fn plan(days: [Day], crop: Crop) -> Plan {
  require days.size > 0

  steps = all_steps(days, crop)
  var at = find_best(steps[0])
  var planned = Plan { lamps: [], nights: [steps[0][at].darkness], total: steps[0][at].total }
  for night in 0..days.size {
    planned.lamps.push(steps[night][at].lamps)
    at = steps[night][at].next
    planned.nights.push(steps[night + 1][at].darkness)
  }

  planned
}
