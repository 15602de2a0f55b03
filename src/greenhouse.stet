// What the grower tells the planner: the forecast and the crops.
import time

// Every number is exact, so rounding never decides whether a target is met. The ranges are far
// beyond any greenhouse's, and are only there so that the arithmetic can't overflow.
pub type Amount = Decimal(6)
pub type Light = Amount where 0 <= it <= max_amount
pub type Price = Amount where -max_amount <= it <= max_amount
pub type Power = Amount where 0 <= it <= max_kw

pub const max_amount: Amount = 1_000_000_000
pub const max_kw: Amount = 1_000_000

pub type HourCount = Int where 0 <= it <= 24
pub type EveningHours = Int where 0 <= it <= 12
pub type MorningHour = Int where 0 <= it <= 12
pub type AfternoonHour = Int where 12 <= it <= 24

// Some of the hours of a day, or of a night. In every module, an `hour` counts from midnight, as on
// the clock, and a `night_hour` counts from noon.
pub type Hours = [Bool; 24]

// One calendar day of the forecast, hour by hour from midnight.
pub data Day { date: time.Date, sun: [Light; 24], prices: [Price; 24] }

// A blackout screen may be closed from an hour of the afternoon or evening until an hour of the
// next morning.
pub data Screen { from: AfternoonHour, until: MorningHour }

// People work among a crop from one hour until a later one, the same on every day.
pub data Work { from: HourCount, until: HourCount } where from < until

pub data Crop {
  name: Text,
  target: Light,          // for each day
  dark_hours: HourCount,  // for each night
  lamp_output: Light,     // in one hour
  lamp_kw: Power,
  // of the first night's dark period, before the forecast begins
  dark_before: EveningHours? = none,
  screen: Screen? = none,
  work: Work? = none,
}

pub fn Crop.has_work_at(self, hour: Int) -> Bool {
  @work is some(work) and work.from <= hour < work.until
}

// A column of the crops file that the plan takes nothing from. Columns are counted from 1.
pub type UnusedColumn = named(heading: Text) | nameless(number: Int)
