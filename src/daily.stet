// Chooses one day's lamp hours, once it's settled which hours have to stay dark.
import ./greenhouse { Crop, Day, Hours }
import ./rules {
  Score, cost_of_hour, day_light, day_score, day_shortfall, is_no_worse, is_sunless_work,
  lamp_count,
}

part proofs/daily

// What some lamp and screen hours come to. Light is in millionths, and money in millionths of
// millionths.
pub data Tally { shortfall: i128 = 0, cost: i128 = 0, lamp_hours: Int = 0, shut_out: i128 = 0 }

pub spec fn Tally.score(self) -> Score {
  Score { shortfall: @shortfall, cost: @cost, lamp_hours: @lamp_hours, shut_out: @shut_out }
}

pub fn Tally.plus(self, other: Tally) -> Tally {
  Tally {
    shortfall: @shortfall + other.shortfall,
    cost: @cost + other.cost,
    lamp_hours: @lamp_hours + other.lamp_hours,
    shut_out: @shut_out + other.shut_out,
  }
}

// Light comes before money. Fewer lamp hours settle a tie, so that free power isn't burned for
// nothing, and less sun shut out settles any tie that's left.
pub fn Tally.is_better_than(self, other: Tally) -> Bool {
  (@shortfall, @cost, @lamp_hours, @shut_out)
    < (other.shortfall, other.cost, other.lamp_hours, other.shut_out)
}

// Returns the sun that reaches the crop, if its screen is closed in the hours of `screen`.
pub fn sunlight(day: Day, screen: Hours) -> Int {
  claim result == rules.sun_let_in(day, screen)

  var total = 0
  for hour in 0..24 {
    if not screen[hour] { total += day.sun[hour].units }
  }

  total
}

pub fn shut_out(day: Day, screen: Hours) -> Int {
  claim result == rules.sun_shut_out(day, screen)

  var total = 0
  for hour in 0..24 {
    if screen[hour] { total += day.sun[hour].units }
  }

  total
}

pub fn lamplight(crop: Crop, lamp_hours: Int) -> Int { lamp_hours * crop.lamp_output.units }

fn hour_cost(day: Day, crop: Crop, hour: Int) -> i128 {
  i128(day.prices[hour].units) * crop.lamp_kw.units
}

pub fn tally(day: Day, crop: Crop, lamps: Hours, screen: Hours) -> Tally {
  claim result.score() == day_score(day, crop, lamps, screen)

  var cost: i128 = 0, lamp_hours = 0
  for hour in 0..24 {
    if lamps[hour] {
      cost += hour_cost(day, crop, hour)
      lamp_hours += 1
    }
  }

  shortfall = max(crop.target.units - sunlight(day, screen) - lamplight(crop, lamp_hours), 0)
  Tally { shortfall, cost, lamp_hours, shut_out: shut_out(day, screen) }
}

// Returns the allowed hours in which people work with no sun.
pub fn work_lamps(day: Day, crop: Crop, allowed: Hours) -> Hours {
  claim every hour in 0..24 {
    result[hour] == (allowed[hour] and is_sunless_work(day, crop, hour))
  }

  var lamps = [false; 24]
  work = crop.work else return lamps
  for hour in work.from..work.until { lamps[hour] = allowed[hour] and day.sun[hour] == 0 }

  lamps
}

// Returns the cheapest allowed hour that isn't lit yet, and the earliest if several cost the same.
fn cheapest_unlit(day: Day, allowed: Hours, lamps: Hours) -> Int? {
  claim if result is some(hour) { 0 <= hour < 24 and allowed[hour] and not lamps[hour] }
  claim every other in 0..24 {
    if allowed[other] and not lamps[other] {
      result is some(hour) and day.prices[hour] <= day.prices[other]
    }
  }

  var best: Int? = none
  for hour in 0..24 {
    if not allowed[hour] or lamps[hour] { continue }
    if best is some(other) and day.prices[other] <= day.prices[hour] { continue }
    best = hour
  }

  best
}

pub spec fn is_within(lamps: Hours, allowed: Hours) -> Bool {
  every hour in 0..24 {
    if lamps[hour] { allowed[hour] }
  }
}

// The lamps burn only in allowed hours, and in all of those in which people work with no sun.
pub spec fn is_option(day: Day, crop: Crop, lamps: Hours, allowed: Hours) -> Bool {
  is_within(lamps, allowed) and every hour in 0..24 {
    if allowed[hour] and is_sunless_work(day, crop, hour) { lamps[hour] }
  }
}

pub spec fn does_as_well(day: Day, crop: Crop, screen: Hours, lamps: Hours, other: Hours) -> Bool {
  is_no_worse(day_score(day, crop, lamps, screen), day_score(day, crop, other, screen))
}

// Every lamp hour gives the same light, so after those that the work needs, the best schedule takes
// the cheapest hours until the target is met, along with any that the grower is paid to take.
pub fn best_lamps(day: Day, crop: Crop, screen: Hours, allowed: Hours) -> Hours {
  claim is_option(day, crop, result, allowed)
  claim every other: Hours {
    if is_option(day, crop, other, allowed) { does_as_well(day, crop, screen, result, other) }
  }

  var lamps = work_lamps(day, crop, allowed)
  var missing = crop.target.units - sunlight(day, screen)
  if crop.work is not none { missing -= lamplight(crop, lamps.count(is_lit => is_lit)) }
  spec var dearest = -1
  while cheapest_unlit(day, allowed, lamps) is some(hour) {
    invariant missing == crop.target.units - day_light(day, crop, lamps, screen)

    // This is why no other choice of hours can cost less.
    invariant took_cheapest(day, crop, screen, allowed, lamps, dearest)

    is_needed = missing > 0 and crop.lamp_output > 0
    if not is_needed and hour_cost(day, crop, hour) >= 0 { break }
    spec before = lamps
    lamps[hour] = true
    proof one_more_lamp(before, lamps, hour, 24)
    missing -= crop.lamp_output.units
    spec dearest = max(dearest, cost_of_hour(day, crop, hour))
  }

  // The loop only stops when no hour that's left is worth lighting.
  prove is_finished(day, crop, screen, allowed, lamps)
  prove every other: Hours {
    if is_option(day, crop, other, allowed) { does_as_well(day, crop, screen, lamps, other) }
  } by {
    cheapest_is_best(day, crop, screen, allowed, lamps, dearest, other)
  }

  lamps
}
