// A plain reader of the two files that's written from README.md and NOTES.md. It shares no code
// with the real one, and uses none of the libraries' parsers for CSV, numbers or dates.
import time
import unicode
import ./greenhouse { Amount, Crop, Day, Screen, UnusedColumn, Work }

// A refusal has to hold these words, which say where the file's first fault is.
pub data Fault { place: Text }

pub fn on_line(line: Int) -> Fault { Fault { place: "line {line}" } }

type Cursor { text: Str, at: Int = 0, line: Int = 1 }

fn Cursor.eat(edit self, wanted: Str) -> Bool {
  if not @text.bytes[@at..].starts_with(wanted) { return false }
  @at += wanted.size
  true
}

fn Cursor.eat_line_end(edit self) -> Bool {
  if not (@eat("\n") or @eat("\r\n")) { return false }
  @line += 1
  true
}

fn Cursor.cell(edit self) -> Text {
  var cell = List<u8>()
  if @eat("\"") {
    loop {
      byte = @text.get(@at) else fail on_line(@line)
      @at += 1
      if byte == '"' and not @eat("\"") { break }
      if byte is '\n' | '\r' { fail on_line(@line) }
      cell.push(byte)
    }
  } else {
    while @text.get(@at) is some(byte) and not ",\"\r\n".has(byte) {
      cell.push(byte)
      @at += 1
    }
  }

  unicode.trim(cell.utf8() else panic("cells end between characters"))
}

data Row { line: Int, cells: List<Text> }

fn Cursor.row(edit self) -> Row? {
  while @at < @text.size {
    var row = Row { line: @line, cells: [@cell()] }
    while @eat(",") { row.cells.push(@cell()) }
    if @at < @text.size and not @eat_line_end() { fail on_line(@line) }
    if row.cells != [""] { return row }
  }

  none
}

data Record { line: Int, cells: Map<Text, Text> }

fn each_record(bytes: [u8], columns: [Str], handle: fn(Record) fails Fault) {
  for at, line in bytes.split('\n').list() {
    if line.utf8() is none { fail on_line(at + 1) }
  }

  var cursor = Cursor { text: bytes.utf8() else panic("every line is UTF-8") }
  _ = cursor.eat("\u{feff}")
  header = cursor.row() else Row { line: 1, cells: [] }
  names = header.cells.map(name => name.lower_ascii())
  if names.any(name => name != "" and names.count(other => other == name) > 1) {
    fail on_line(header.line)
  }

  for column in columns {
    if not names.any(name => name == column) { fail Fault { place: "column named {column}" } }
  }

  while cursor.row() is some(row) {
    if row.cells.size != names.size { fail on_line(row.line) }
    cells = Map.of_pairs(List.filled_by(names.size, at => (names[at], row.cells[at])))
    handle(Record { line: row.line, cells })
  }
}

// Anything above 10^17 is beyond every limit.
fn digits(text: Str) -> Int? {
  if text.is_empty() { return none }
  var value = 0
  for byte in text.bytes {
    if byte is not '0'..='9' or value > 10_000_000_000_000_000 { return none }
    value = 10 * value + Int(byte - '0')
  }

  value
}

fn signed(text: Str, unsigned: fn(Str) -> Int?) -> Int? {
  if text.strip_prefix("-") is some(rest) { return -(try unsigned(rest)) }
  unsigned(text.trim_prefix("+"))
}

fn millionths(text: Str) -> Int? {
  lower = text.lower_ascii()
  (number, exponent) = lower.cut('e')
  (whole, fraction) = number.cut('.')
  var all = "{whole}{fraction else ""}", shift = 6 - (fraction else "").size
  if exponent is some(power) {
    if power.trim_chars(ascii_set("+-")).size > 3 { return none }
    shift += try signed(power, digits)
  }

  if all.is_empty() { return none }
  if shift >= 0 { return digits(all + "0".repeat(shift)) }
  all = "0".repeat(-shift) + all
  if try digits(try all.slice(all.size + shift, all.size)) != 0 { return none }
  digits(all[..all.size + shift])
}

fn Record.text(self, column: Str) -> Str { @cells.get(column) else "" }

fn Record.fault(self, column: Str) -> Fault { Fault { place: "line {@line}: {column}" } }

fn Record.amount(self, column: Str, low: Int, high: Int) -> Amount {
  value = signed(@text(column), millionths) else fail @fault(column)
  if not low * 1_000_000 <= value <= high * 1_000_000 { fail @fault(column) }
  Amount.units(value)
}

fn Record.count(self, column: Str, high: Int, low: Int = 0) -> Int {
  value = signed(@text(column), digits) else fail @fault(column)
  if not low <= value <= high { fail @fault(column) }
  value
}

fn date_of(text: Str) -> time.Date? {
  [year, month, day] = text.split('-').list() else return none
  if (year.size, month.size, day.size) != (4, 2, 2) { return none }
  time.Date.of(try digits(year), try digits(month), try digits(day))
}

const billion = 1_000_000_000

data Reading { date: time.Date, hour: Int, sun: Amount, price: Amount }

pub fn forecast(bytes: [u8]) -> List<Day> {
  var readings = List<Reading>()
  each_record(bytes, ["date", "hour", "sun", "price"], record => {
    date = date_of(record.text("date")) else fail record.fault("date")
    hour = record.count("hour", 23)
    if readings.any(other => other.date == date and other.hour == hour) {
      fail record.fault("hour {hour} of {date}")
    }

    sun = record.amount("sun", 0, billion)
    readings.push(Reading { date, hour, sun, price: record.amount("price", -billion, billion) })
  })

  // Once they're sorted, the readings have to tick off the hours one by one, up to a midnight.
  readings.sort_by(reading => (reading.date, reading.hour))
  first = readings.first() else fail Fault { place: "no hours" }
  var days = List<Day>()
  for at in 0..readings.size.round_up(24) {
    date = first.date.plus_days(at / 24) else panic("a later reading has a date")
    hour = at % 24
    missing = Fault { place: "hour {hour} of {date}" }
    reading = readings.get(at) else fail missing
    if reading.date != date or reading.hour != hour { fail missing }
    if hour == 0 { days.push(Day { date, sun: [0; 24], prices: [0; 24] }) }
    days[at / 24].sun[hour] = reading.sun
    days[at / 24].prices[hour] = reading.price
  }

  days
}

fn Record.screen(self) -> Screen? {
  var given = List<Int>()
  if @text("screen_from") != "" { given.push(@count("screen_from", 24, low: 12)) }
  if @text("screen_until") != "" { given.push(@count("screen_until", 12)) }
  if given.size == 1 { fail @fault("screen_from and screen_until") }
  [from, until] = given else return none
  Screen { from, until }
}

fn Record.work(self) -> Work? {
  var given = List<Int>()
  if @text("work_from") != "" { given.push(@count("work_from", 23)) }
  if @text("work_until") != "" { given.push(@count("work_until", 24, low: 1)) }
  if given.size == 1 { fail @fault("work_from and work_until") }
  [from, until] = given else return none
  if from >= until { fail @fault("work_from has to be before work_until") }
  Work { from, until }
}

pub fn crops(bytes: [u8]) -> List<Crop> {
  var found = List<Crop>()
  each_record(bytes, ["name", "target", "dark_hours", "lamp_output", "lamp_kw"], record => {
    name = record.text("name")
    if name == "" { fail record.fault("name") }
    var crop = Crop {
      name,
      target: record.amount("target", 0, billion),
      dark_hours: record.count("dark_hours", 24),
      lamp_output: record.amount("lamp_output", 0, billion),
      lamp_kw: record.amount("lamp_kw", 0, 1_000_000),
    }

    if record.text("dark_before") != "" { crop.dark_before = record.count("dark_before", 12) }
    crop.screen = record.screen()
    crop.work = record.work()
    if found.any(other => other.name == name) { fail on_line(record.line) }
    found.push(crop)
  })

  if found.is_empty() { fail Fault { place: "no crops" } }
  found
}

// The columns that README.md doesn't list for a crops file, unless they're blank from top to
// bottom.
pub fn unused_columns(crops_file: [u8]) -> List<UnusedColumn> {
  var cursor = Cursor { text: crops_file.utf8() else panic("the file was accepted") }
  _ = cursor.eat("\u{feff}")
  header = cursor.row() else panic("the file was accepted")
  var rows = List<Row>(), found = List<UnusedColumn>()
  while cursor.row() is some(row) { rows.push(row) }
  for at, name in header.cells {
    match name.lower_ascii() {
      "name" | "target" | "dark_hours" | "lamp_output" | "lamp_kw" | "dark_before" => {}
      "screen_from" | "screen_until" | "work_from" | "work_until" => {}
      "" => if rows.any(row => row.cells[at] != "") { found.push(:nameless(at + 1)) }
      else => found.push(:named(name))
    }
  }

  found
}

// A number has to end where the place does, so that line 12 can't pass for line 1.
pub fn Fault.is_named_in(self, message: Str) -> Bool {
  message.cut_text(@place).1 is some(rest) and not (rest.get(0) is some(byte) and byte.is_digit())
}
