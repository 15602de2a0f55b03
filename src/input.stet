// Reads the forecast and the crops from CSV.
import csv
import time
import unicode
import ./greenhouse {
  Amount, Crop, Day, Light, Price, Screen, UnusedColumn, Work, max_amount, max_kw,
}

// What's wrong with a file, in words for the grower.
pub data Invalid { message: Text }

pub fn decode(bytes: [u8]) -> Str {
  bytes.utf8() else {
    at = bytes.find_invalid_utf8() else panic("utf8 refused it")
    line = 1 + bytes[..at].count(byte => byte == '\n')
    fail Invalid { message: "line {line}: it isn't UTF-8 text" }
  }
}

// A CSV file that's being read, at one of its rows. csv.named_reader can't be used, as it judges
// the header and each row's length before their space is trimmed.
type Sheet {
  reader: csv.Reader,
  headings: List<Text> = [],  // the columns' names as they're written
  names: List<Text> = [],     // the same in lower case
}

fn open(text: Str, columns: [Str]) -> Sheet {
  var rows = Sheet { reader: csv.reader(text, ',') }
  if skip_to_row(edit rows.reader) {
    rows.headings = rows.reader.row.map(heading => "{unicode.trim(heading)}")
    rows.names = rows.headings.map(heading => heading.lower_ascii())
  }

  named = rows.names.filter(name => not name.is_empty())
  if Set.of(named).size < named.size { fail wrong_shape(rows, :duplicate_column) }
  for column in columns {
    if not rows.names.any(name => name == column) {
      fail Invalid { message: "the first line has no column named {column}" }
    }
  }

  rows
}

// Reads on to the next line that isn't blank, and returns false if there's none.
fn skip_to_row(edit reader: csv.Reader) -> Bool {
  while read_line(edit reader) {
    if reader.row.size > 1 or not unicode.trim(reader.row[0]).is_empty() { return true }
  }

  false
}

// Reads a row, which has to be on one line. CSV would let two stray quotes make one cell of all the
// rows between them.
fn read_line(edit reader: csv.Reader) -> Bool {
  has_row = reader.next() catch e {
    // Only a cell that holds a line break can put a fault below the row's first line.
    if e.line > reader.line { fail split_cell(reader) }
    fail Invalid { message: "{e}" }
  }

  if has_row and reader.row.any(text => text.has('\n') or text.has('\r')) {
    fail split_cell(reader)
  }

  has_row
}

// The first cell that holds a line break begins on the line where its row does.
fn split_cell(reader: csv.Reader) -> Invalid {
  Invalid {
    message: "line {reader.line}: a cell runs over more than one line (look for a stray quote)",
  }
}

fn next_row(edit rows: Sheet) -> Bool {
  if not skip_to_row(edit rows.reader) { return false }
  if rows.reader.row.size != rows.names.size { fail wrong_shape(rows, :wrong_cell_count) }
  true
}

// A column that the file leaves out reads as blank.
fn cell(row: Sheet, column: Str) -> Str {
  at = row.names.find_where(name => name == column) else return ""
  unicode.trim(row.reader.row[at])
}

fn wrong_shape(row: Sheet, kind: csv.ErrorKind) -> Invalid {
  Invalid { message: "{csv.ParseError { line: row.reader.line, kind }}" }
}

fn invalid_row(row: Sheet, problem: Str) -> Invalid {
  Invalid { message: "line {row.reader.line}: {problem}" }
}

fn read_amount(row: Sheet, column: Str, low: Amount, high: Amount) -> Amount {
  claim succeeds == (Amount.read(cell(row, column)) is some(amount) and low <= amount <= high)
  claim if succeeds { Amount.read(cell(row, column)) == result }

  if Amount.read(cell(row, column)) is some(amount) and low <= amount <= high { return amount }

  range = "from {low.text().without_trailing_zeros()} to {high.text().without_trailing_zeros()}"
  fail invalid_row(row, "{column} has to be a number {range}, with at most 6 decimal places")
}

fn read_whole_number(row: Sheet, column: Str, low: Int, high: Int) -> Int {
  claim succeeds == (cell(row, column).to_int() is some(number) and low <= number <= high)
  claim if succeeds { cell(row, column).to_int() == result }

  if cell(row, column).to_int() is some(number) and low <= number <= high { return number }
  fail invalid_row(row, "{column} has to be a whole number from {low} to {high}")
}

fn read_optional_hours(row: Sheet, column: Str, low: Int, high: Int) -> Int? {
  if cell(row, column).is_empty() { none } else { read_whole_number(row, column, low, high) }
}

data Reading { sun: Light, price: Price }

// Returns at least one day. The rows may be in any order, but every hour of every date from the
// first to the last has to be there exactly once.
pub fn read_forecast(text: Str) -> List<Day> {
  claim if succeeds {
    result.size > 0
      and every at, day in result { day.date.day_number() == result[0].date.day_number() + at }
  }

  var rows = open(text, ["date", "hour", "sun", "price"])
  var readings = Map<(time.Date, Int), Reading>()
  while next_row(edit rows) {
    date = time.Date.parse(cell(rows, "date"))
      else fail invalid_row(rows, "date has to be a real date, written like 2027-01-06")
    hour = read_whole_number(rows, "hour", 0, 23)
    if readings.has((date, hour)) {
      fail invalid_row(rows, "hour {hour} of {date} was already given")
    }

    readings[(date, hour)] = Reading {
      sun: read_amount(rows, "sun", 0, max_amount),
      price: read_amount(rows, "price", -max_amount, max_amount),
    }
  }

  dates = readings.map(((date, _), _) => date)
  (some(first), some(last)) = (dates.min(), dates.max())
    else fail Invalid { message: "there are no hours in it" }
  var days = List<Day>()
  for number in first.day_number()..last.day_number() + 1 {
    invariant days.size == number - first.day_number()
    invariant every at, day in days { day.date.day_number() == first.day_number() + at }

    days.push(whole_day(readings, time.Date.from_day_number(number)))
  }

  days
}

fn whole_day(readings: Map<(time.Date, Int), Reading>, date: time.Date) -> Day {
  claim succeeds == every hour in 0..24 { readings.has((date, hour)) }
  claim if succeeds {
    result.date == date and every hour in 0..24 {
      readings.get((date, hour)) is some(reading)
        and result.sun[hour] == reading.sun
        and result.prices[hour] == reading.price
    }
  }

  var day = Day { date, sun: [0; 24], prices: [0; 24] }
  for hour in 0..24 {
    reading = readings.get((date, hour))
      else fail Invalid { message: "hour {hour} of {date} is missing" }
    day.sun[hour] = reading.sun
    day.prices[hour] = reading.price
  }

  day
}

// Both lists are in the file's order.
pub data CropsFile { crops: List<Crop>, unused_columns: List<UnusedColumn> }

const required_crop_columns = ["name", "target", "dark_hours", "lamp_output", "lamp_kw"]

const optional_crop_columns = [
  "dark_before", "screen_from", "screen_until", "work_from", "work_until",
]

// Returns at least one crop.
pub fn read_crops(text: Str) -> CropsFile {
  claim if succeeds {
    result.crops.size > 0 and every at, crop in result.crops {
      every earlier in 0..at { result.crops[earlier].name != crop.name }
    }
  }

  var rows = open(text, required_crop_columns)
  var crops = List<Crop>(), names = Set<Text>()
  var has_value = List.filled(rows.headings.size, false)
  while next_row(edit rows) {
    invariant every at, seen in crops {
      names.has(seen.name) and every earlier in 0..at { crops[earlier].name != seen.name }
    }

    crop = read_crop(rows)
    if names.has(crop.name) { fail invalid_row(rows, "an earlier crop has the same name") }
    names.add(crop.name)
    crops.push(crop)
    for column, value in rows.reader.row {
      if not unicode.trim(value).is_empty() { has_value[column] = true }
    }
  }

  if crops.is_empty() { fail Invalid { message: "there are no crops in it" } }
  CropsFile { crops, unused_columns: find_unused(rows.headings, has_value) }
}

// Leaves out a column that has neither a name nor a value, such as a trailing comma makes.
fn find_unused(headings: [Text], has_value: [Bool]) -> List<UnusedColumn> {
  var unused = List<UnusedColumn>()
  for at, heading in headings {
    if heading.is_empty() {
      if has_value[at] { unused.push(:nameless(at + 1)) }
    } else if not is_crop_column(heading) {
      unused.push(:named(heading))
    }
  }

  unused
}

fn is_crop_column(heading: Str) -> Bool {
  name = heading.lower_ascii()
  required_crop_columns.any(column => column == name)
    or optional_crop_columns.any(column => column == name)
}

fn read_crop(row: Sheet) -> Crop {
  name = cell(row, "name")
  if name.is_empty() { fail invalid_row(row, "name can't be blank") }

  Crop {
    name,
    target: read_amount(row, "target", 0, max_amount),
    dark_hours: read_whole_number(row, "dark_hours", 0, 24),
    lamp_output: read_amount(row, "lamp_output", 0, max_amount),
    lamp_kw: read_amount(row, "lamp_kw", 0, max_kw),
    dark_before: read_optional_hours(row, "dark_before", 0, 12),
    screen: read_screen(row),
    work: read_work(row),
  }
}

fn read_screen(row: Sheet) -> Screen? {
  claim if succeeds {
    if result is some(screen) {
      cell(row, "screen_from").to_int() == screen.from
        and cell(row, "screen_until").to_int() == screen.until
    } else {
      cell(row, "screen_from").is_empty() and cell(row, "screen_until").is_empty()
    }
  }

  match (
    read_optional_hours(row, "screen_from", 12, 24),
    read_optional_hours(row, "screen_until", 0, 12),
  ) {
    (some(from), some(until)) => Screen { from, until }
    (none, none) => none
    else => fail invalid_row(row, "screen_from and screen_until have to be given together")
  }
}

fn read_work(row: Sheet) -> Work? {
  claim if succeeds {
    if result is some(work) {
      cell(row, "work_from").to_int() == work.from
        and cell(row, "work_until").to_int() == work.until
    } else {
      cell(row, "work_from").is_empty() and cell(row, "work_until").is_empty()
    }
  }

  match (
    read_optional_hours(row, "work_from", 0, 23),
    read_optional_hours(row, "work_until", 1, 24),
  ) {
    (some(from), some(until)) if from < until => Work { from, until }
    (some(_), some(_)) => fail invalid_row(row, "work_from has to be before work_until")
    (none, none) => none
    else => fail invalid_row(row, "work_from and work_until have to be given together")
  }
}
