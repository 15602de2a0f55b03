// Why taking the cheapest hours first is the best that a day can do.
part of daily

spec fn count_until(lamps: Hours, end: Int) -> Int {
  if 0 <= end <= 24 { range_list(0, end).count(hour => lamps[hour]) } else { 0 }
}

spec fn cost_until(day: Day, crop: Crop, lamps: Hours, end: Int) -> Int {
  if not 0 <= end <= 24 { return 0 }
  range_list(0, end).sum(hour => if lamps[hour] { cost_of_hour(day, crop, hour) } else { 0 })
}

// No hour that's lit by choice costs more than `dearest`. Unless that's negative, no hour that was
// passed over costs less, and the target would be missed with one lamp hour fewer.
spec fn took_cheapest(
  day: Day,
  crop: Crop,
  screen: Hours,
  allowed: Hours,
  lamps: Hours,
  dearest: Int,
) -> Bool {
  dearest >= -1
    and is_option(day, crop, lamps, allowed)
    and every hour in 0..24 {
      if lamps[hour] and not is_sunless_work(day, crop, hour) {
        cost_of_hour(day, crop, hour) <= dearest
      }
    }
    and if dearest >= 0 {
      crop.lamp_output > 0
        and day_light(day, crop, lamps, screen) - crop.lamp_output.units < crop.target.units
        and every hour in 0..24 {
          if allowed[hour] and not lamps[hour] { cost_of_hour(day, crop, hour) >= dearest }
        }
    }
}

// No hour that's left would help the crop or save money.
spec fn is_finished(day: Day, crop: Crop, screen: Hours, allowed: Hours, lamps: Hours) -> Bool {
  is_within(allowed, lamps)
    or ((day_shortfall(day, crop, lamps, screen) == 0 or crop.lamp_output == 0)
      and every hour in 0..24 {
        if allowed[hour] and not lamps[hour] { cost_of_hour(day, crop, hour) >= 0 }
      })
}

proof fn one_more_lamp(before: Hours, after: Hours, added: Int, end: Int) {
  require 0 <= added < 24 and 0 <= end <= 24 and not before[added]
  require every hour in 0..24 { after[hour] == (before[hour] or hour == added) }
  claim count_until(after, end) == count_until(before, end) + if added < end { 1 } else { 0 }

  if end > 0 { one_more_lamp(before, after, added, end - 1) }
}

// Each hour that's dropped saves at most `line`, and each one that's added costs at least that.
proof fn swapping_hours(day: Day, crop: Crop, lamps: Hours, other: Hours, line: Int, end: Int) {
  require 0 <= end <= 24
  require every hour in 0..24 {
    if lamps[hour] and not other[hour] { cost_of_hour(day, crop, hour) <= line }
  }

  require every hour in 0..24 {
    if other[hour] and not lamps[hour] { cost_of_hour(day, crop, hour) >= line }
  }

  claim cost_until(day, crop, other, end) - cost_until(day, crop, lamps, end)
    >= line * (count_until(other, end) - count_until(lamps, end))

  if end > 0 { swapping_hours(day, crop, lamps, other, line, end - 1) }
}

proof fn cheapest_is_best(
  day: Day,
  crop: Crop,
  screen: Hours,
  allowed: Hours,
  lamps: Hours,
  dearest: Int,
  other: Hours,
) {
  require took_cheapest(day, crop, screen, allowed, lamps, dearest)
    and is_finished(day, crop, screen, allowed, lamps)
  require is_option(day, crop, other, allowed)
  claim does_as_well(day, crop, screen, lamps, other)

  swapping_hours(day, crop, lamps, other, dearest, 24)

  // If the grower is paid for every hour that's lit by choice, then dropping one costs money, and
  // adding one saves none.
  if dearest < 0 { swapping_hours(day, crop, lamps, other, 0, 24) }

  // Otherwise, lighting fewer hours leaves the crop shorter.
  prove if dearest >= 0 and lamp_count(other) < lamp_count(lamps) {
    day_shortfall(day, crop, lamps, screen) < day_shortfall(day, crop, other, screen)
  }
}
