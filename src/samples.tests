// Short ways for the tests to write days, crops and hours.
import time
import ./greenhouse { Crop, Day, HourCount, Hours, Light, Price }

// A day with one unit of sun in each hour from sunrise until sunset, and power at one price.
pub fn day(sunrise: Int, sunset: Int, price: Price = 1) -> Day {
  var sun: [Light; 24] = [0; 24]
  for hour in sunrise..sunset { sun[hour] = 1 }
  Day { date: time.Date { year: 2027, month: 1, day: 6 }, sun, prices: [price; 24] }
}

// A crop whose lamps draw 1 kW, and give one unit of light in an hour.
pub fn crop(target: Light, dark_hours: HourCount = 0) -> Crop {
  Crop { name: "Basil", target, dark_hours, lamp_output: 1, lamp_kw: 1 }
}

pub fn hours(chosen: [Int]) -> Hours {
  var all = [false; 24]
  for hour in chosen { all[hour] = true }
  all
}

pub fn span(start: Int, end: Int) -> Hours {
  var all = [false; 24]
  for hour in start..end { all[hour] = true }
  all
}
