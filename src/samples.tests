// Short ways for the tests to write days, crops and hours, or to make them up.
import random
import time
import ./greenhouse { Amount, Crop, Day, HourCount, Hours, Light, Price, Screen, Work }

// A day with one unit of sun in each hour from sunrise until sunset, and power at one price.
pub fn day(sunrise: Int, sunset: Int, price: Price = 1) -> Day {
  var sun: [Light; 24] = [0; 24]
  for hour in sunrise..sunset { sun[hour] = 1 }
  Day { date: time.Date { year: 2027, month: 1, day: 6 }, sun, prices: [price; 24] }
}

// Gives the days dates that follow one another, from the first one's.
pub fn in_a_row(days: [Day]) -> List<Day> {
  List.filled_by(days.size, at => {
    Day { ..days[at], date: days[0].date.plus_days(at) else panic("the year is at most 9999") }
  })
}

// Two days with sun from 08:00 to 16:00, and power at one price.
pub fn plain_days() -> List<Day> { in_a_row(List.filled(2, day(8, 16, price: 0.1))) }

// The same, with a glimmer of sun in one hour of the first morning.
pub fn days_with_glimmer(hour: Int) -> List<Day> {
  var days = plain_days()
  days[0].sun[hour] = 0.001
  days
}

pub fn winter_day() -> Day {
  var today = day(0, 0)
  today.prices = [
    0.09, 0.081, 0.08, 0.07, 0.082, 0.091, 0.13, 0.19, 0.21, 0.17, 0.14, 0.12,
    0.11, 0.111, 0.121, 0.15, 0.211, 0.27, 0.28, 0.23, 0.18, 0.141, 0.122, 0.1,
  ]
  daylight: [Light; 8] = [0.2, 0.5, 0.8, 1, 1, 0.8, 0.5, 0.2]
  for at, sun in daylight { today.sun[8 + at] = sun }
  today
}

// The sun from 05:00 to 21:00.
pub const bright: [Light; 16] = [
  0.2, 0.6, 1.1, 1.6, 2, 2.4, 2.6, 2.7, 2.6, 2.3, 1.9, 1.5, 1, 0.5, 0.3, 0.1,
]

pub const dull: [Light; 16] = [
  0.1, 0.25, 0.4, 0.6, 0.7, 0.8, 0.9, 0.9, 0.9, 0.8, 0.7, 0.5, 0.45, 0.3, 0.15, 0.05,
]

pub fn june_day(daylight: [Light; 16]) -> Day {
  var today = Day { ..winter_day(), date: time.Date { year: 2027, month: 6, day: 16 } }
  for at, sun in daylight { today.sun[5 + at] = sun }
  today
}

// A day with the same sun from 08:00 to 16:00, and power that's cheapest at night.
pub fn picking_day(sun: Light) -> Day {
  var today = day(0, 0)
  today.prices = [
    0.09, 0.08, 0.07, 0.06, 0.1, 0.14, 0.22, 0.3, 0.31, 0.25, 0.18, 0.16,
    0.15, 0.17, 0.19, 0.21, 0.32, 0.35, 0.34, 0.28, 0.24, 0.13, 0.12, 0.11,
  ]
  today.sun[8..16].fill(sun)
  today
}

// A crop whose lamps draw 1 kW, and give one unit of light in an hour.
pub fn crop(target: Light, dark_hours: HourCount = 0) -> Crop {
  Crop { name: "Basil", target, dark_hours, lamp_output: 1, lamp_kw: 1 }
}

pub fn screened(basil: Crop, from: Int, until: Int) -> Crop {
  Crop { ..basil, screen: Screen { from, until } }
}

pub fn worked(basil: Crop, from: Int, until: Int) -> Crop {
  Crop { ..basil, work: Work { from, until } }
}

pub fn hours(chosen: [Int]) -> Hours {
  var all = [false; 24]
  for hour in chosen { all[hour] = true }
  all
}

pub fn span(start: Int, end: Int) -> Hours {
  var all = [false; 24]
  for hour in start..end { all[hour] = true }
  all
}

fn tenths(count: Int) -> Amount { Amount.units(count * 100_000) }

// Up to four days, with a few different prices so that ties are common. The days may have no sun
// or nothing but sun, and an odd hour may be dark by day or light by night.
pub fn random_days(edit rng: random.Rng) -> List<Day> {
  lowest_price = [-3, 0, 1][rng.below(3)]
  var days = List<Day>()
  for _ in 0..1 + rng.below(4) {
    var today = if rng.below(5) == 0 { day(0, 0) } else { day(rng.below(12), 13 + rng.below(12)) }
    for hour in 0..24 {
      today.prices[hour] = tenths(lowest_price + rng.below(9))
      if rng.below(30) == 0 { today.sun[hour] = tenths(rng.below(2)) }
    }

    days.push(today)
  }

  in_a_row(days)
}

pub fn random_crop(edit rng: random.Rng) -> Crop {
  Crop {
    name: "Basil",
    target: tenths(rng.below(350)),
    dark_hours: if rng.below(3) == 0 { rng.below(25) } else { rng.below(11) },
    lamp_output: tenths(rng.below(20)),
    lamp_kw: tenths(rng.below(20)),
    dark_before: if rng.below(2) == 0 { none } else { rng.below(13) },
    screen: if rng.below(2) == 0 {
      none
    } else {
      Screen { from: 12 + rng.below(13), until: rng.below(13) }
    },
    work: random_work(edit rng),
  }
}

// Half of the shifts begin in the morning and end in the afternoon, and the rest are at any time.
fn random_work(edit rng: random.Rng) -> Work? {
  if rng.below(3) == 0 { return none }
  if rng.below(2) == 0 {
    return Work { from: 3 + rng.below(6), until: 12 + rng.below(9) }
  }

  from = rng.below(24)
  Work { from, until: from + 1 + rng.below(24 - from) }
}

// One day, whose first night is often too short or broken up by a glimmer of sun, and three crops
// that may need any amount of darkness. The first has no dark_before, and a screen that may stay
// closed until late in the morning.
pub fn random_first_night(edit rng: random.Rng) -> Greenhouse {
  var today = day(3 + rng.below(8), 14 + rng.below(8))
  for hour in 0..24 { today.prices[hour] = tenths(rng.below(9)) }
  if rng.below(2) == 0 { today.sun[(22 + rng.below(8)) % 24] = 0.001 }

  var crops = List<Crop>()
  for name in ["Kale", "Basil", "Sweet pepper"] {
    crops.push(Crop { ..random_crop(edit rng), name, dark_hours: rng.below(25) })
  }

  crops[0] = screened(Crop { ..crops[0], dark_before: none }, 12 + rng.below(13), 9 + rng.below(4))
  Greenhouse { days: [today], crops }
}

pub data Greenhouse { days: List<Day>, crops: List<Crop> }

// One to three crops, on any dates. Light and money are each scaled down to millionths or up toward
// their limits, so that every decimal place is used. A crop may be easy to please, so that plans
// with no warning are common.
pub fn random_greenhouse(edit rng: random.Rng) -> Greenhouse {
  tenth = [100_000, 1, 123_457, 2_800_000_000_001]
  light = tenth[rng.below(4)]
  price = tenth[rng.below(4)]
  power = [100_000, 50_000, 333_333, 50_000_000_001][rng.below(4)]
  first = time.Date { year: rng.below(9999), month: 1 + rng.below(12), day: 28 }

  var days = random_days(edit rng)
  for at, edit today in days {
    today.date = first.plus_days(at) else panic("the year is at most 9999")
    for hour in 0..24 {
      today.sun[hour] = rescaled(today.sun[hour], light)
      today.prices[hour] = rescaled(today.prices[hour], price)
    }
  }

  var crops = List<Crop>()
  for name in ["Kale", "Basil", "Sweet pepper"][..1 + rng.below(3)] {
    var drawn = random_crop(edit rng)
    if rng.below(2) == 0 { drawn.target = tenths(rng.below(120)) }
    crops.push(Crop {
      ..drawn,
      name,
      target: rescaled(drawn.target, light),
      lamp_output: rescaled(drawn.lamp_output, light),
      lamp_kw: rescaled(drawn.lamp_kw, power),
    })
  }

  Greenhouse { days, crops }
}

// Makes each tenth worth `millionths`.
fn rescaled(amount: Amount, millionths: Int) -> Amount {
  Amount.units(amount.units / 100_000 * millionths)
}
