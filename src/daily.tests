import ./samples { crop, day, hours, worked }

const any_hour = [true; 24]
const open = [false; 24]

test "the lamps make up what the sun lacks, in the cheapest hours" {
  var today = day(8, 16, price: 5)
  today.prices[3] = 2
  today.prices[12] = 1
  today.prices[23] = 3
  expect best_lamps(today, crop(10), open, any_hour) == hours([3, 12])
  expect best_lamps(today, crop(10.000001), open, any_hour) == hours([3, 12, 23])
  expect best_lamps(today, crop(8), open, any_hour) == hours([])
}

test "an hour that isn't allowed stays off, even if the target is missed" {
  lamps = best_lamps(day(8, 16), crop(12), open, hours([6, 7]))
  expect lamps == hours([6, 7])
  expect tally(day(8, 16), crop(12), lamps, open)
    == Tally { shortfall: 2_000_000, cost: 2_000_000_000_000, lamp_hours: 2 }
}

test "sun that the screen shuts out isn't light, so the lamps make it up" {
  screen = hours([8, 15])
  lamps = best_lamps(day(8, 16), crop(8), screen, hours([9, 10, 11]))
  expect lamps == hours([9, 10])
  expect sunlight(day(8, 16), screen) == 6_000_000
  expect tally(day(8, 16), crop(9), lamps, screen)
    == Tally { shortfall: 1_000_000, cost: 2_000_000_000_000, lamp_hours: 2, shut_out: 2_000_000 }
}

test "a work hour with no sun is lit at any price, even if that does the crop no good" {
  basil = worked(Crop { ..crop(0), lamp_output: each(0, 1) }, 6, 17)
  expect best_lamps(day(8, 16, price: 1000), basil, open, any_hour) == hours([6, 7, 16])
}

test "the work's light counts toward the target once, even if its hour is the cheapest" {
  var today = day(8, 16, price: 5)
  today.prices[7] = 1
  today.prices[9] = 2
  basil = worked(crop(11), 6, 14)
  lamps = best_lamps(today, basil, open, any_hour)
  expect lamps == hours([6, 7, 9])
  expect tally(today, basil, lamps, open) == Tally { cost: 8_000_000_000_000, lamp_hours: 3 }
}

test "a work hour that isn't allowed stays off" {
  expect best_lamps(day(8, 16), worked(crop(0), 5, 14), open, hours([7, 8])) == hours([7])
}

test "the sun that's shut out only settles a tie" {
  expect Tally { shut_out: 1 }.is_better_than(Tally { shut_out: 2 })
  expect Tally { shut_out: 2 }.is_better_than(Tally { lamp_hours: 1 })
}

test "an hour with a negative price is lit past the target, but a free one isn't" {
  var today = day(8, 16, price: 0)
  today.prices[4] = -0.01
  expect best_lamps(today, crop(8), open, any_hour) == hours([4])
  expect best_lamps(today, Crop { ..crop(8), lamp_kw: 0 }, open, any_hour) == hours([])
}

test "lamps that give no light aren't paid for" {
  expect best_lamps(day(8, 16), Crop { ..crop(20), lamp_output: 0 }, open, any_hour) == hours([])
}

test "the largest numbers don't overflow" (is_paid: Bool) {
  today = Day {
    ..day(0, 0, price: if is_paid { -1_000_000_000 } else { 1_000_000_000 }),
    sun: [1_000_000_000; 24],
  }

  largest = Crop { ..crop(1_000_000_000), lamp_output: 1_000_000_000, lamp_kw: 1_000_000 }
  expect tally(today, largest, any_hour, open).cost.abs() == 24_000_000_000_000_000_000_000_000_000
  expect best_lamps(today, largest, open, any_hour) == [is_paid; 24]
}
