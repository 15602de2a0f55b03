// What the command has to print for a given schedule, down to the last character. It's written from
// README.md and NOTES.md, and shares no code with the planner or the report.
import printf
import unicode
import zone
import server/scenarios { CommandResult }
import ./greenhouse { Crop, Day, Hours, UnusedColumn }
import ./model { Schedule }

fn light(millionths: Int) -> Text {
  whole = "{millionths / 1_000_000}"
  var fraction = (millionths % 1_000_000).zero_pad(6)
  while fraction.ends_with("0") { _ = fraction.pop() }
  if fraction.is_empty() { whole } else { "{whole}.{fraction}" }
}

// Half a hundredth is rounded away from zero.
fn money(cost: i128) -> Text {
  digits = "{(cost.abs() + 5_000_000_000) / 10_000_000_000}".pad_start(3, '0')
  sign = if cost < 0 and digits != "000" { "-" } else { "" }
  "{sign}{digits[..digits.size - 2]}.{digits[digits.size - 2..]}"
}

fn counted(count: Int, noun: Str) -> Text { "{count} {noun}{if count == 1 { "" } else { "s" }}" }

fn date_name(day: Day) -> Text { "{zone.format("%a", day.date.start_of_day())} {day.date}" }

// `hour` counts from the start of the forecast.
fn time_name(days: [Day], hour: Int) -> Text {
  zone.format("%a %H:%M", days[0].date.start_of_day() + 1h * hour)
}

fn listed(hours: Hours) -> List<Int> { List.filled_by(24, hour => hour).filter(at => hours[at]) }

fn times(hours: Hours) -> Text {
  on = listed(hours)
  if on.is_empty() { return "none" }
  starts = on.filter(hour => not on.has(hour - 1))
  ends = on.filter(hour => not on.has(hour + 1)).map(hour => hour + 1)
  List
    .filled_by(starts.size, at => "{starts[at].zero_pad(2)}:00-{ends[at].zero_pad(2)}:00")
    .join(", ")
}

fn cost_of(day: Day, crop: Crop, lamps: Hours) -> i128 {
  i128(listed(lamps).sum(hour => day.prices[hour].units)) * crop.lamp_kw.units
}

// `lack` is only there if the sun leaves the night too short.
data Night { cell: Text = "none", start: Int? = none, end: Int? = none, lack: Text? }

fn night_of(days: [Day], crop: Crop, schedule: Schedule, night: Int) -> Night {
  length = min(model.longest_sunless(days, crop, night), crop.dark_hours)
  lack: Text? = if length < crop.dark_hours {
    "only {length} of the {counted(crop.dark_hours, "dark hour")}"
  } else {
    none
  }

  if length == 0 { return Night { lack } }
  start = model.first_dark(days, crop, schedule, night, length)
  end = start + length
  Night { cell: "{time_name(days, start)} to {time_name(days, end)}", start, end, lack }
}

// Lists the work hours of day `at` that have no sun and no lamp. On the morning after the forecast,
// those are the ones that the last night needs.
fn dark_work(days: [Day], crop: Crop, schedule: Schedule, last: Night, at: Int) -> Hours {
  var dark = [false; 24]
  work = crop.work else return dark
  for hour in work.from..work.until {
    if days[min(at, days.size - 1)].sun[hour] > 0 and not schedule.screen[at][hour] { continue }
    dark[hour] = if at < days.size {
      not schedule.lamps[at][hour]
    } else if last.lack is not none {
      hour < 12
    } else {
      last.end is some(end) and end - crop.dark_hours <= 24 * at + hour < end
    }
  }

  dark
}

// Lists the work hours of the day before the forecast that lie from `start` up to `end`.
fn work_before(crop: Crop, start: Int, end: Int) -> Hours {
  var dark = [false; 24]
  work = crop.work else return dark
  for hour in work.from..work.until { dark[hour] = start <= hour - 24 < end }
  dark
}

data Section { text: Text, warning_count: Int, cost: i128 }

fn section(days: [Day], crop: Crop, schedule: Schedule) -> Section {
  Schedule { lamps, screen } = schedule
  nights = List.filled_by(days.size + 1, night => night_of(days, crop, schedule, night))
  var warnings = List<Text>(), notes = List<Text>(), total: i128 = 0
  var counted_on = (nights[0].start, nights[0].end)
  if nights[0].lack is some(lack) {
    if crop.dark_before is not none {
      warnings.push("the night before {date_name(days[0])} has {lack}")
    } else if model.evening_needed(days, crop, schedule) is some(hours) {
      counted_on = (-hours, crop.dark_hours - hours)
      from = time_name(days, -hours)
      until = time_name(days, crop.dark_hours - hours)
      notes.push(
        if nights[0].start is some(start) and start != 0 {
          "sun breaks up the first morning, so the crop has to be dark from {from} to {until}"
        } else {
          "the first morning has {lack}, so the evening before has to be dark from {from}"
        }
      )
    } else {
      warnings.push("the first morning has {lack}, and no evening could make that up")
    }
  }

  if counted_on is (some(start), some(end)) and work_before(crop, start, end).has(true) {
    dark = times(work_before(crop, start, end))
    notes.push("the plan counts on darkness in the work hours {dark} of the evening before")
  }

  var rows: List<List<Text>> = [
    [
      "Date", "Lamps on", "Screen closed", "Dark that night", "Sunlight", "Lamplight", "Short",
      "Cost",
    ],
    ["Night before", "", "", nights[0].cell],
  ]
  for at, day in days {
    sun = day.sun.sum(hourly => hourly.units) - listed(screen[at]).sum(hour => day.sun[hour].units)
    lamplight = listed(lamps[at]).size * crop.lamp_output.units
    short = max(crop.target.units - sun - lamplight, 0)
    cost = cost_of(day, crop, lamps[at])
    total += cost
    rows.push([
      date_name(day),
      times(lamps[at]),
      times(screen[at]),
      nights[at + 1].cell,
      light(sun),
      light(lamplight),
      light(short),
      money(cost),
    ])
    if short > 0 {
      warnings.push("{date_name(day)} is {light(short)} short of the light target")
    }

    if nights[at + 1].lack is some(lack) {
      warnings.push("the sun leaves the night of {date_name(day)} {lack}")
    }
  }

  lamp_hours = lamps.sum(hours => listed(hours).size)
  screen_hours = screen[..days.size].sum(hours => listed(hours).size)
  rows.push([
    "Total",
    counted(lamp_hours, "hour"),
    counted(screen_hours, "hour"),
    "",
    "",
    "",
    "",
    money(total),
  ])
  for at, when in days.map(date_name) + ["the morning after the forecast"] {
    dark = times(dark_work(days, crop, schedule, nights[days.size], at))
    if dark != "none" {
      notes.push("on {when}, the crop has to stay dark in the work hours {dark}")
    }
  }

  if nights[days.size].end is some(end) and end > 24 * days.size {
    until = time_name(days, end)
    notes.push(
      "the last dark period ends after the forecast, and needs no sun or lamps until {until}"
    )
  }

  if times(screen[days.size]) != "none" {
    notes.push(
      "on the morning after the forecast, the screen has to be closed {times(screen[days.size])}"
    )
  }

  first_dark_work = dark_work(days, crop, schedule, nights[days.size], 0)
  if (listed(screen[0]) + listed(first_dark_work)).any(hour => hour < 12)
      and crop.dark_before is none
      and not warnings.any(warning => warning.contains("no evening could")) {
    notes.push("giving dark_before may spare the first morning's sun or work hours")
  }

  var alignments: List<unicode.Align> = [:left, :left, :left, :left, :right, :right, :right, :right]
  if crop.screen is none {
    for edit row in rows { _ = row.remove(2) }
    _ = alignments.remove(2)
  }

  name = printf.replace_control_chars(crop.name)
  var text = "{name}: a light target of {light(crop.target.units)} a day, "
  text.add("and {counted(crop.dark_hours, "dark hour")} a night\n")
  text.add(unicode.format_table(rows, alignments))
  for warning in warnings { text.add("Warning: {warning}.\n") }
  for note in notes { text.add("Note: {note}.\n") }
  Section { text, warning_count: warnings.size, cost: total }
}

// `schedules` has each crop's lamp and screen hours.
pub fn expected(
  days: [Day],
  crops: [Crop],
  schedules: [Schedule],
  unused_columns: [UnusedColumn],
) -> CommandResult {
  sections = List.filled_by(crops.size, at => section(days, crops[at], schedules[at]))
  var stdout = sections.map(one => one.text + "\n").join("")
  for column in unused_columns {
    which = match column {
      :named(name) => "\"{printf.replace_control_chars(name)}\""
      :nameless(number) => "{number} has no name, and"
    }

    stdout.add("Note: the crops file's column {which} isn't used.\n")
  }

  stdout.add("Total cost: {money(sections.sum(one => one.cost))}\n")
  warning_count = sections.sum(one => one.warning_count)
  if warning_count == 0 { return CommandResult { exit_code: 0, stdout } }
  stdout.add("See the {counted(warning_count, "warning")} above.\n")
  CommandResult { exit_code: 1, stdout }
}
