// Writes the plans out for the grower.
import printf
import time
import unicode
import ./daily
import ./greenhouse { Amount, Crop, Day, Hours, UnusedColumn }
import ./nights { Darkness, FirstNight, midnight, noon }
import ./planner { Plan }
import ./rules

// A warning says that a crop goes short of light or of darkness.
pub data Report { text: Text, warning_count: Int }

// A night's stretch is too short exactly when there's no room for a whole one, even with the
// screen.
pub spec fn shows_short_nights(days: [Day], crop: Crop, plan: Plan) -> Bool {
  plan.lamps.size == days.size + 1
    and plan.screen.size == days.size + 1
    and plan.nights.size == days.size + 1
    and every night, dark in plan.nights {
      (dark.end - dark.start >= crop.dark_hours) == rules.has_room(days, crop, night)
    }
}

pub fn of_plans(days: [Day], plans: [(Crop, Plan)], unused_columns: [UnusedColumn]) -> Report {
  proved require every pair in plans { shows_short_nights(days, pair.0, pair.1) }
  claim (result.warning_count == 0) == every pair in plans {
    rules.is_all_well(days, pair.0, pair.1.schedule(), days.size)
  }

  var text = "", warning_count = 0, cost: i128 = 0
  for (crop, plan) in plans {
    first_night = nights.first_night(days, crop)
    text.add(heading(crop))
    text.add(plan_table(days, crop, plan))
    for warning in warnings(days, crop, plan, first_night) {
      text.add("Warning: {warning}\n")
      warning_count += 1
    }

    for note in notes(days, crop, plan, first_night) { text.add("Note: {note}\n") }
    text.add("\n")
    cost += plan.total.cost
  }

  for column in unused_columns { text.add("Note: {column_note(column)}\n") }

  text.add("Total cost: {money(cost)}\n")
  if warning_count > 0 {
    text.add("See the {warning_count.with_noun("warning", "warnings")} above.\n")
  }

  Report { text, warning_count }
}

fn column_note(column: UnusedColumn) -> Text {
  match column {
    :named(name) => "the crops file's column \"{printf.replace_control_chars(name)}\" isn't used."
    :nameless(number) => "the crops file's column {number} has no name, and isn't used."
  }
}

fn heading(crop: Crop) -> Text {
  name = printf.replace_control_chars(crop.name)
  darkness = crop.dark_hours.with_noun("dark hour", "dark hours")
  "{name}: a light target of {light(crop.target.units)} a day, and {darkness} a night\n"
}

table Column | heading: Str      | alignment: unicode.Align {
  date       | "Date"            | :left
  lamps      | "Lamps on"        | :left
  screen     | "Screen closed"   | :left
  darkness   | "Dark that night" | :left
  sunlight   | "Sunlight"        | :right
  lamplight  | "Lamplight"       | :right
  shortfall  | "Short"           | :right
  cost       | "Cost"            | :right
}

fn plan_table(days: [Day], crop: Crop, plan: Plan) -> Text {
  columns = Column.all.filter(column => column is not :screen or crop.screen is not none)
  var rows = List<List<Text>>()
  rows.push(columns.map(column => "{column.heading}"))
  rows.push(night_before_row(columns, days, plan))
  for at in 0..days.size { rows.push(day_row(columns, days, crop, plan, at)) }
  rows.push(total_row(columns, days, plan))
  unicode.format_table(rows, columns.map(column => column.alignment))
}

fn night_before_row(columns: [Column], days: [Day], plan: Plan) -> List<Text> {
  columns.map(column => match column {
    :date => "Night before"
    :darkness => dark_period(days, plan, 0)
    :lamps | :screen | :sunlight | :lamplight | :shortfall | :cost => ""
  })
}

fn day_row(columns: [Column], days: [Day], crop: Crop, plan: Plan, at: Int) -> List<Text> {
  tally = daily.tally(days[at], crop, plan.lamps[at], plan.screen[at])
  columns.map(column => match column {
    :date => date_name(days[at].date)
    :lamps => hour_runs(plan.lamps[at])
    :screen => hour_runs(plan.screen[at])
    :darkness => dark_period(days, plan, at + 1)
    :sunlight => light(daily.sunlight(days[at], plan.screen[at]))
    :lamplight => light(daily.lamplight(crop, tally.lamp_hours))
    :shortfall => light(Int(tally.shortfall))
    :cost => money(tally.cost)
  })
}

fn total_row(columns: [Column], days: [Day], plan: Plan) -> List<Text> {
  columns.map(column => match column {
    :date => "Total"
    :lamps => plan.total.lamp_hours.with_noun("hour", "hours")
    :screen => {
      closed = plan.screen[..days.size].sum(hours => hours.count(is_closed => is_closed))
      closed.with_noun("hour", "hours")
    }
    :cost => money(plan.total.cost)
    :darkness | :sunlight | :lamplight | :shortfall => ""
  })
}

fn warnings(days: [Day], crop: Crop, plan: Plan, first_night: FirstNight) -> List<Text> {
  proved require shows_short_nights(days, crop, plan)
  proved require nights.is_first_night(days, crop, first_night)
  claim result.is_empty() == rules.is_all_well(days, crop, plan.schedule(), days.size)

  var found = List<Text>()
  if first_night_warning(days, crop, plan.nights[0], first_night) is some(warning) {
    found.push(warning)
  }

  for at, day in days {
    // Each day adds a warning just when it, or the night after it, falls short.
    invariant found.is_empty() == rules.is_all_well(days, crop, plan.schedule(), at)

    shortfall = Int(daily.tally(day, crop, plan.lamps[at], plan.screen[at]).shortfall)
    if shortfall > 0 {
      found.push("{date_name(day.date)} is {light(shortfall)} short of the light target.")
    }

    night = plan.nights[at + 1]
    if night.length() < crop.dark_hours {
      found.push("the sun leaves the night of {date_name(day.date)} {too_few(crop, night)}.")
    }
  }

  found
}

fn first_night_warning(days: [Day], crop: Crop, shown: Darkness, first_night: FirstNight) -> Text? {
  proved require nights.is_first_night(days, crop, first_night)
  claim (result is none) == rules.has_room_after(days, crop, crop.dark_before else 12)

  match first_night {
    :fits | :needs_evening(_) => none
    :short_despite_dark_before =>
      "the night before {date_name(days[0].date)} has {too_few(crop, shown)}."
    :beyond_any_evening =>
      "the first morning has {too_few(crop, shown)}, and no evening could make that up."
  }
}

// Says where the darkness takes work hours, or depends on hours that the forecast doesn't cover.
fn notes(days: [Day], crop: Crop, plan: Plan, first_night: FirstNight) -> List<Text> {
  var found = evening_before_notes(days, crop, plan.nights[0], first_night)
  found.append(dark_work_notes(days, crop, plan))
  found.append(morning_after_notes(days, plan))
  if may_gain_by_dark_before(crop, plan, first_night) {
    found.push("giving dark_before may spare the first morning's sun or work hours.")
  }

  found
}

fn evening_before_notes(
  days: [Day],
  crop: Crop,
  shown: Darkness,
  first_night: FirstNight,
) -> List<Text> {
  var found = List<Text>(), counted_on = shown
  if first_night is :needs_evening(whole) {
    found.push(first_morning_note(days, crop, shown, whole))
    counted_on = whole
  }

  work_before = evening_work(crop, counted_on)
  if work_before.has(true) {
    hours = hour_runs(work_before)
    found.push("the plan counts on darkness in the work hours {hours} of the evening before.")
  }

  found
}

// The stretch that's shown is only part of the whole dark period if it joins up with the evening.
fn first_morning_note(days: [Day], crop: Crop, shown: Darkness, whole: Darkness) -> Text {
  from = night_time(days, 0, whole.start)
  if shown.length() > 0 and shown.start != midnight {
    until = night_time(days, 0, whole.end)
    return "sun breaks up the first morning, so the crop has to be dark from {from} to {until}."
  }

  "the first morning has {too_few(crop, shown)}, so the evening before has to be dark from {from}."
}

// Returns the work hours that a night's dark stretch takes before midnight.
fn evening_work(crop: Crop, night: Darkness) -> Hours {
  var dark = [false; 24]
  for night_hour in night.start..min(night.end, midnight) {
    hour = nights.to_hour(night_hour)
    dark[hour] = crop.has_work_at(hour)
  }

  dark
}

fn dark_work_notes(days: [Day], crop: Crop, plan: Plan) -> List<Text> {
  var found = List<Text>()
  for at in 0..=days.size {
    dark = work_in_the_dark(crop, plan, at)
    if not dark.has(true) { continue }
    when = if at < days.size { date_name(days[at].date) } else { "the morning after the forecast" }
    found.push("on {when}, the crop has to stay dark in the work hours {hour_runs(dark)}.")
  }

  found
}

// Returns the work hours of day `at` that its nights keep dark. The morning after the forecast has
// no night after it.
fn work_in_the_dark(crop: Crop, plan: Plan, at: Int) -> Hours {
  allowed = if plan.nights.get(at + 1) is some(after) {
    nights.allowed_between(plan.nights[at], after)
  } else {
    nights.allowed_after(plan.nights[at])
  }

  var dark = [false; 24]
  for hour in 0..24 { dark[hour] = crop.has_work_at(hour) and not allowed[hour] }
  dark
}

fn morning_after_notes(days: [Day], plan: Plan) -> List<Text> {
  var found = List<Text>()
  last = plan.nights[days.size]
  if last.length() > 0 and last.end > midnight {
    until = night_time(days, days.size, last.end)
    found.push(
      "the last dark period ends after the forecast, and needs no sun or lamps until {until}."
    )
  }

  if plan.screen[days.size].has(true) {
    closed = hour_runs(plan.screen[days.size])
    found.push("on the morning after the forecast, the screen has to be closed {closed}.")
  }

  found
}

// Whether the first morning gives up sun or work hours, in a night that a dark evening could help.
fn may_gain_by_dark_before(crop: Crop, plan: Plan, first_night: FirstNight) -> Bool {
  if crop.dark_before is not none or first_night is :beyond_any_evening { return false }
  dark_work = work_in_the_dark(crop, plan, 0)
  plan.screen[0][..noon].has(true) or dark_work[..noon].has(true)
}

fn too_few(crop: Crop, night: Darkness) -> Text {
  "only {night.length()} of the {crop.dark_hours.with_noun("dark hour", "dark hours")}"
}

fn hour_runs(hours: Hours) -> Text {
  var runs = List<Text>(), start = 0
  for hour in 0..24 {
    if not hours[hour] {
      start = hour + 1
    } else if hour == 23 or not hours[hour + 1] {
      runs.push("{clock(start)}-{clock(hour + 1)}")
    }
  }

  if runs.is_empty() { "none" } else { runs.join(", ") }
}

fn dark_period(days: [Day], plan: Plan, night: Int) -> Text {
  dark = plan.nights[night]
  if dark.length() == 0 { return "none" }
  "{night_time(days, night, dark.start)} to {night_time(days, night, dark.end)}"
}

fn night_time(days: [Day], night: Int, night_hour: Int) -> Text {
  morning = days[0].date.weekday() + night
  weekday = if night_hour < midnight { morning - 1 } else { morning }
  "{weekday_name(weekday)} {clock(nights.to_hour(night_hour))}"
}

const weekday_names = ["Sun", "Mon", "Tue", "Wed", "Thu", "Fri", "Sat"]

// Monday is 1, and the count may run on into the next week.
fn weekday_name(weekday: Int) -> Str { weekday_names[weekday % 7] }

fn date_name(date: time.Date) -> Text { "{weekday_name(date.weekday())} {date}" }

fn clock(hour: Int) -> Text { "{hour.zero_pad(2)}:00" }

// Light is never rounded, so that a small shortfall can't look like none.
fn light(millionths: Int) -> Text { Amount.units(millionths).text().without_trailing_zeros() }

fn money(cost: i128) -> Text {
  cents = cost.div_round(10_000_000_000, :half_up) else panic("the divisor is positive")
  "{if cents < 0 { "-" } else { "" }}{cents.abs() / 100}.{Int(cents.abs() % 100).zero_pad(2)}"
}
