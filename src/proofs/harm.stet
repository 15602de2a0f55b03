// What must never happen to a grower, whatever the planner takes "best" to mean.
part of planner

spec fn meets_targets(days: [Day], crop: Crop, lamps: [Hours], count: Int) -> Bool {
  count <= min(days.size, lamps.size) and every at in 0..count {
    rules.day_light(days[at], crop, lamps[at], [false; 24]) >= crop.target.units
  }
}

// No day goes short of light, however dear the power, if there's a way to meet every target.
pub proof fn never_saves_by_starving(days: [Day], crop: Crop, other: [Hours]) {
  require days.size > 0
  require rules.keeps_darkness(days, crop, other) and meets_targets(days, crop, other, days.size)
  claim if plan(days, crop) returns planned { meets_targets(days, crop, planned.lamps, days.size) }

  no_shortfall(days, crop, other, days.size)
  if plan(days, crop) returns planned { no_shortfall(days, crop, planned.lamps, days.size) }
}

// Nobody pays for lamps when the sun alone meets every target.
pub proof fn never_pays_for_nothing(days: [Day], crop: Crop) {
  require days.size > 0
  require every day in days { day.sun.sum(light => light.units) >= crop.target.units }
  claim if plan(days, crop) returns planned { planned.total.cost <= 0 }

  off = days.map(_ => [false; 24])
  prove rules.keeps_darkness(days, crop, off)
  no_cost(days, crop, off, days.size)
}

// Even free power isn't burned when the sun meets every target, unless the grower is paid for it.
pub proof fn never_burns_for_nothing(days: [Day], crop: Crop) {
  require days.size > 0
  require every day in days { day.sun.sum(light => light.units) >= crop.target.units }
  require every day in days {
    every hour in 0..24 { day.prices[hour] >= 0 }
  }

  claim if plan(days, crop) returns planned { planned.total.lamp_hours == 0 }

  off = days.map(_ => [false; 24])
  prove rules.keeps_darkness(days, crop, off)
  no_cost(days, crop, off, days.size)
  if plan(days, crop) returns planned { no_profit(days, crop, planned.lamps, days.size) }
}

proof fn no_shortfall(days: [Day], crop: Crop, lamps: [Hours], count: Int) {
  require 0 <= count <= min(days.size, lamps.size)
  claim rules.total_shortfall(days, crop, lamps, count) >= 0
  claim (rules.total_shortfall(days, crop, lamps, count) == 0)
    == meets_targets(days, crop, lamps, count)

  if count > 0 { no_shortfall(days, crop, lamps, count - 1) }
}

proof fn no_cost(days: [Day], crop: Crop, lamps: [Hours], count: Int) {
  require every hours in lamps { hours == [false; 24] }
  claim rules.total_cost(days, crop, lamps, count) == 0
    and rules.total_lamp_hours(lamps, count) == 0

  if count > 0 { no_cost(days, crop, lamps, count - 1) }
}

proof fn no_profit(days: [Day], crop: Crop, lamps: [Hours], count: Int) {
  require every day in days {
    every hour in 0..24 { day.prices[hour] >= 0 }
  }

  claim rules.total_cost(days, crop, lamps, count) >= 0
    and rules.total_lamp_hours(lamps, count) >= 0

  if count > 0 { no_profit(days, crop, lamps, count - 1) }
}
