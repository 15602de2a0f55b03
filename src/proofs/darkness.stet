// Why a plan keeps every night dark.
part of planner

spec fn is_choice_for(days: [Day], crop: Crop, night: Int, dark: Darkness) -> Bool {
  0 <= dark.start <= dark.end <= 24
    and rules.is_sunless_from(days, crop, night, dark.start, dark.end)
    and if rules.has_room(days, crop, night) {
      nights.is_stretch(dark, dark.start, dark.start + crop.dark_hours)
    } else {
      rules.is_longest_sunless(days, crop, night, dark.start, dark.end) and every hour in 0..24 {
        dark.lamps_off[hour] == rules.is_sunless(days, crop, night, hour)
      }
    }
}

spec fn stays_between(lamps: Hours, before: Darkness, after: Darkness) -> Bool {
  every hour in 0..24 {
    if lamps[hour] { nights.is_allowed(before, after, hour) }
  }
}

spec fn leads_on(step: Step, later: [Step]) -> Bool {
  step.next < later.size and stays_between(step.lamps, step.darkness, later[step.next].darkness)
}

// The steps of night `first`, and of all the later ones, are filled in.
spec fn is_worked_out(days: [Day], crop: Crop, steps: [List<Step>], first: Int) -> Bool {
  steps.size == days.size + 1
    and first >= 0
    and every night in first..days.size + 1 {
      every step in steps[night] { is_choice_for(days, crop, night, step.darkness) }
    }
    and every night in first..days.size {
      every step in steps[night] { leads_on(step, steps[night + 1]) }
    }
}

proof fn night_is_kept(days: [Day], crop: Crop, lamps: [Hours], darks: [Darkness], night: Int) {
  require lamps.size == days.size and darks.size == days.size + 1 and 0 <= night <= days.size
  require is_choice_for(days, crop, night, darks[night])
  require every day in 0..days.size { stays_between(lamps[day], darks[day], darks[day + 1]) }
  claim rules.keeps_night(days, crop, lamps, night)
  claim is_true_stretch(days, crop, lamps, night, darks[night])
}
