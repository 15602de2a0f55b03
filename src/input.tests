import random
import ./reference
import ./sample_files {
  Edit, crop_cells, crops_header, damage, forecast_csv, forecast_header, forecast_rows, joined,
  telling_bytes,
}
import ./samples { random_crop, random_days, random_greenhouse }

const required_header = "name,target,dark_hours,lamp_output,lamp_kw\n"

// The lines for a date's first `count` hours.
fn rows_of(date: Str, count: Int = 24) -> Text {
  var day = samples.day(0, 0, price: 0.1)
  day.date = time.Date.parse(date) else panic("not a date")
  joined(forecast_rows([day])[..count])
}

fn forecast_problem(rows: Str, header: Str = forecast_header) -> Text {
  _ = read_forecast(header + rows) catch e { return e.message }
  "none"
}

fn crops_problem(rows: Str, header: Str = required_header) -> Text {
  _ = read_crops(header + rows) catch e { return e.message }
  "none"
}

test "a forecast reads back, whatever the order of its rows" (seed: u64) {
  var rng = random.new(seed)
  days = random_days(edit rng)
  var rows = forecast_rows(days)
  rng.shuffle(edit rows)
  expect read_forecast(forecast_header + joined(rows)) == days
}

test "a crop reads back, whatever the order of its columns" (seed: u64) {
  var rng = random.new(seed)
  crop = random_crop(edit rng)
  columns = crops_header.trim().split(',').map(name => "{name}")
  text = joined([columns.reversed(), crop_cells(crop).reversed()])
  expect read_crops(text) == CropsFile { crops: [crop], unused_columns: [] }
}

test "a spreadsheet's marks, spaces, capitals and extra columns are fine" {
  text = "\u{feff}Name, Target ,dark_hours,lamp_output,lamp_kw,bay\r\n\"Kale, red\", 17,6,0.5 ,2,B\r\n\r\n"
  kale = Crop { name: "Kale, red", target: 17, dark_hours: 6, lamp_output: 0.5, lamp_kw: 2 }
  expect read_crops(text) == CropsFile { crops: [kale], unused_columns: [:named("bay")] }
}

test "a no-break space beside a column's name doesn't hide the column" {
  text = "\u{a0}name,target,dark_hours,lamp_output,lamp_kw,dark_before\u{a0}\nKale,1,6,1,1,3\u{a0}"
  expect read_crops(text).crops[0].dark_before == 3
}

test "a line with nothing but space on it is blank" {
  expect forecast_problem(rows_of("2027-01-06") + " \n") == "none"
  expect crops_problem("Kale,1,6,1,1\n\t\nMint,1,6,1,1") == "none"
  expect crops_problem("Kale,1,6,1,1", " \n" + required_header) == "none"
}

test "a row with anything in it isn't skipped, and its line number counts the blank lines" {
  expect crops_problem(" \n{each("Kale", ",")}")
    == "a row has a different number of cells than the header, on line 3"
  expect crops_problem(" \n,,,,") == "line 3: name can't be blank"
  expect crops_problem("", " \nName," + required_header)
    == "two columns have the same name, on line 2"
}

test "two columns with only a space for a name don't have the same name" {
  expect crops_problem("Kale,1,6,1,1, , ", "{required_header.trim()}, , \n") == "none"
}

test "a gap or a repeat in the forecast is refused" {
  expect forecast_problem("") == "there are no hours in it"
  expect forecast_problem(rows_of("2027-01-06", 23)) == "hour 23 of 2027-01-06 is missing"
  expect forecast_problem(rows_of("2027-12-31") + rows_of("9999-12-31"))
    == "hour 0 of 2028-01-01 is missing"
  expect forecast_problem(rows_of("2027-01-06") + "2027-01-06,2,0,0.1")
    == "line 26: hour 2 of 2027-01-06 was already given"
}

test "a cell of the forecast that makes no sense is refused" {
  places = "with at most 6 decimal places"
  expect forecast_problem("2027-02-29,0,0,1")
    == "line 2: date has to be a real date, written like 2027-01-06"
  expect forecast_problem("2027-01-06,{each("24", "-1", "1.5", "")},0,1")
    == "line 2: hour has to be a whole number from 0 to 23"
  expect forecast_problem("2027-01-06,0,{each("-0.1", "", "nan", "0.0000001", "1e30")},1")
    == "line 2: sun has to be a number from 0 to 1000000000, {places}"
  expect forecast_problem("2027-01-06,0,0,{each("-1000000001", "1000000001", "", "$1")}")
    == "line 2: price has to be a number from -1000000000 to 1000000000, {places}"
}

test "a crop that makes no sense is refused" {
  expect crops_problem("") == "there are no crops in it"
  expect crops_problem(" ,1,6,1,1") == "line 2: name can't be blank"
  expect crops_problem("Kale,1,6,1,1\nKale,2,6,1,1") == "line 3: an earlier crop has the same name"
  expect crops_problem("Kale,-1,6,1,1").starts_with("line 2: target has to be")
  expect crops_problem("Kale,1,25,1,1").starts_with("line 2: dark_hours has to be")
  expect crops_problem("Kale,1,6,-1,1").starts_with("line 2: lamp_output has to be")
  expect crops_problem("Kale,1,6,1,{each("-1", "1000001")}")
    .starts_with("line 2: lamp_kw has to be")
  expect crops_problem("13,Kale,1,6,1,1", "dark_before," + required_header)
    == "line 2: dark_before has to be a whole number from 0 to 12"
}

// The problem with a good crop that also has these cells, in these columns.
fn optional_problem(cells: Str, columns: Str) -> Text {
  crops_problem("Mum,9,13,0.54,25,{cells}", "{required_header.trim()},{columns}\n")
}

fn screen_problem(cells: Str) -> Text { optional_problem(cells, "screen_from,screen_until") }

test "a screen needs both of its hours or neither" {
  together = "line 2: screen_from and screen_until have to be given together"
  expect screen_problem(each("17,", ",8", "24, ", ",0")) == together
  expect optional_problem("12", each("screen_from", "screen_until")) == together
  expect screen_problem(each(",", "12,12", "24,0")) == "none"
  expect optional_problem("", each("screen_from", "screen_until")) == "none"
}

test "a screen's bad hour is told before its missing one" {
  expect screen_problem("{each("5", "11", "25", "17:00")},{each("", "8", "13")}")
    == "line 2: screen_from has to be a whole number from 12 to 24"
  expect screen_problem("{each("", "17")},{each("-1", "13", "7.5")}")
    == "line 2: screen_until has to be a whole number from 0 to 12"
}

fn work_problem(cells: Str) -> Text { optional_problem(cells, "work_from,work_until") }

test "work needs both of its hours, in order, or neither" {
  together = "line 2: work_from and work_until have to be given together"
  expect work_problem(each("5,", ",14", "0, ", ",24")) == together
  expect optional_problem("5", each("work_from", "work_until")) == together
  expect work_problem(each("14,14", "22,6")) == "line 2: work_from has to be before work_until"
  expect work_problem(each(",", "0,1", "23,24", "0,24")) == "none"
  expect optional_problem("", each("work_from", "work_until")) == "none"
}

test "a bad work hour is told before a missing one, or two that are out of order" {
  expect work_problem("{each("-1", "24", "5:00")},{each("", "14", "0")}")
    == "line 2: work_from has to be a whole number from 0 to 23"
  expect work_problem("{each("", "5")},{each("0", "25", "7.5")}")
    == "line 2: work_until has to be a whole number from 1 to 24"
}

test "the screen's refusals come before the work's" {
  columns = "work_from,work_until,screen_from,screen_until"
  expect optional_problem("{each("x,14", "5,", "14,5")},{each("5,8", "17,13", "17,")}", columns)
    .starts_with("line 2: screen_")
}

test "a file of the wrong shape is refused" {
  expect crops_problem("", each("", forecast_header)) == "the first line has no column named name"
  expect crops_problem("Kale,1,6,0,5,1")
    == "a row has a different number of cells than the header, on line 2"
  expect crops_problem("", "Name," + required_header) == "two columns have the same name, on line 1"
}

const notes_header = "name,target,dark_hours,lamp_output,lamp_kw,notes\n"

fn runs_over(line: Int) -> Text {
  "line {line}: a cell runs over more than one line (look for a stray quote)"
}

test "a line break is refused in a column's name, and in a cell with nothing else in it" {
  expect crops_problem("Lettuce,8,6,0.65,30,May\n", "{required_header.trim()},\"sown\non\"\n")
    == runs_over(1)
  expect crops_problem("Kale,1,6,1,1\n\"{each("\n", "\r\n", "\r")}\"\n") == runs_over(3)
}

test "a line break in a cell is told before the row's other faults" {
  rows = "\r\nLettuce,8,6,0.65,30,bay 1\r\nBasil,lots,6,0.6,20,\"bay 2\r\nby the door\"\r\n"
  expect crops_problem(rows, notes_header.replace("\n", "\r\n")) == runs_over(4)
  expect crops_problem("Kale,\"a\nb\"{each("", ",1,1,1,1,1", "c", ",6\" pots", ",\"c")}")
    == runs_over(2)
  expect crops_problem("", "name,Name,\"a\nb\"") == runs_over(1)
}

test "a ditto mark is named, and not the good cell below whose quote closes it" {
  expect crops_problem("Kale,1,6,1,1,\"\nMint,1,6,1,1,\"bay 2, left\"\n", notes_header)
    == runs_over(2)
}

test "a quote that's never closed, or is out of place on a row's first line, has its own words" {
  expect crops_problem("\nKale,1,6,1,1,\"\nMint,1,6,1,1,bay 2\n", notes_header)
    == "a quote isn't closed, on line 3"
  expect crops_problem("\nKale,1,6,1,1,6\" pots\n", notes_header)
    .starts_with("an unquoted cell contains a quote, on line 3")
}

// A good file's rows, in any order. Row `at` will be on line `at + 2`.
fn random_forecast_rows(edit rng: random.Rng) -> List<List<Text>> {
  var rows = forecast_rows(random_greenhouse(edit rng).days)
  rng.shuffle(edit rows)
  rows
}

fn random_crop_rows(edit rng: random.Rng) -> List<List<Text>> {
  random_greenhouse(edit rng).crops.map(crop_cells)
}

fn random_space(edit rng: random.Rng) -> Str {
  ["", " ", "  ", "\t", "\u{a0}", "\u{3000}"][rng.below(6)]
}

// Adds what a reader of the file can't see: space around cells, empty columns and blank lines.
fn untidy(edit rng: random.Rng, tidy: Str) -> Text {
  empty_columns = ",".repeat(rng.below(4))
  var lines = List<Text>()
  for line in tidy.lines() {
    cells = "{line}{empty_columns}".split(',')
      .map(cell => "{random_space(edit rng)}{cell}{random_space(edit rng)}")
    lines.push(cells.join(","))
  }

  for _ in 0..rng.below(4) {
    lines.insert(rng.below(lines.size + 1), random_space(edit rng))
  }

  lines.join(["\n", "\r\n"][rng.below(2)])
}

test "space, empty columns and blank lines never change what a file says" (seed: u64) {
  var rng = random.new(seed)
  forecast = forecast_header + joined(random_forecast_rows(edit rng))
  expect read_forecast(untidy(edit rng, forecast)) == read_forecast(forecast)
  crops = crops_header + joined(random_crop_rows(edit rng))
  expect read_crops(untidy(edit rng, crops)) == read_crops(crops)
}

const good_remarks: List<Text> = ["", "bay 1", "\"\"", "\"bay 2, left\"", "\"6\"\" pots\""]
const stray_quotes: List<Text> = ["\"", "\"", "\"", "\"bay 3", "6\"", "\"\"\"", "\"a\"b"]

data Remarked { text: Text = "", first_stray: Int? = none }

// Adds a column of remarks, and some blank lines. Up to three remarks have a stray quote, and the
// column's name may be one of them. `first_stray` is a line's number.
fn with_remarks(edit rng: random.Rng, plain: Str) -> Remarked {
  rows = plain.lines().map(line => line.split(',').map(cell => "{cell}"))
  strays = List.filled_by(rng.below(4), _ => rng.below(rows.size))
  column = rng.below(rows[0].size + 1)
  ending = ["\n", "\r\n"][rng.below(2)]
  var file = Remarked {}
  for at, row in rows {
    if rng.below(4) == 0 { file.text.add(ending) }
    if at == strays.min() { file.first_stray = file.text.count("\n") + 1 }
    remarks = if strays.has(at) { stray_quotes } else { good_remarks }
    var cells = copy row
    cells.insert(column, remarks[rng.below(remarks.size)])
    file.text.add(cells.join(",") + ending)
  }

  file
}

test "every line is a row of its own, or the first line that can't be is named" (seed: u64) {
  var rng = random.new(seed)
  plain_forecast = forecast_header + joined(random_forecast_rows(edit rng))
  forecast = with_remarks(edit rng, plain_forecast)
  if forecast.first_stray is some(line) {
    expect reference.on_line(line).is_named_in(forecast_problem(forecast.text, header: ""))
  } else {
    expect read_forecast(forecast.text) == read_forecast(plain_forecast)
  }

  plain_crops = crops_header + joined(random_crop_rows(edit rng))
  crops = with_remarks(edit rng, plain_crops)
  if crops.first_stray is some(line) {
    expect reference.on_line(line).is_named_in(crops_problem(crops.text, header: ""))
  } else {
    expect read_crops(crops.text).crops == read_crops(plain_crops).crops
  }
}

test "any hour that's left out is named" (seed: u64) {
  var rng = random.new(seed), rows = random_forecast_rows(edit rng)
  gone = rows.remove(rng.below(rows.size))
  expect forecast_problem(joined(rows)) == "hour {gone[1]} of {gone[0]} is missing"
}

test "a whole day that's left out between two others is named" (seed: u64) {
  var rng = random.new(seed)
  first = random_greenhouse(edit rng).days[0].date
  dates =
    List.filled_by(3 + rng.below(3), at => first.plus_days(at) else panic("it's before 10000"))
  gone = dates[1 + rng.below(dates.size - 2)]
  var days = dates.filter(date => date != gone).map(date => rows_of("{date}"))
  rng.shuffle(edit days)
  expect forecast_problem(days.join("")) == "hour 0 of {gone} is missing"
}

test "any hour that's given twice is named, whether or not the two agree" (
  seed: u64,
  agrees: Bool,
) {
  var rng = random.new(seed), rows = random_forecast_rows(edit rng)
  first = rng.below(rows.size)
  second = first + 1 + rng.below(rows.size - first)
  var again = rows[first]
  if not agrees { again = [again[0], "0{again[1]}", "7", "7"] }
  rows.insert(second, again)
  expect forecast_problem(joined(rows))
    == "line {second + 2}: hour {rows[first][1]} of {again[0]} was already given"
}

test "any crop that's given twice is named" (seed: u64) {
  var rng = random.new(seed), rows = random_crop_rows(edit rng)
  first = rng.below(rows.size)
  second = first + 1 + rng.below(rows.size - first)
  rows.insert(second, [" {rows[first][0]} ", "7", "7", "7", "7", "", "", "", "", ""])
  expect crops_problem(joined(rows), crops_header)
    == "line {second + 2}: an earlier crop has the same name"
}

// Each column's nonsense includes what's just beyond both of its limits.
fn nonsense_for(column: Str) -> List<Text> {
  beyond: List<Text> = match column {
    "name" => return ["", " ", "\u{a0}"]
    "date" => ["", "2027-02-29", "2100-02-29", "2027-04-31", "2027-13-01", "2027-1-6", "06/01/2027"]
    "hour" => ["", "-1", "24", "1.5", "1:00"]
    "dark_hours" => ["", "-1", "25", "1.5"]
    "dark_before" | "screen_until" => ["-1", "13", "1.5"]
    "screen_from" => ["0", "11", "25", "17.5"]
    "work_from" => ["-1", "24", "5.5"]
    "work_until" => ["0", "25", "14.5"]
    "price" => ["", "-1000000000.000001", "1000000000.000001"]
    "lamp_kw" => ["", "-0.000001", "1000000.000001"]
    else => ["", "-0.000001", "1000000000.000001"]
  }

  beyond + [
    "x", "-", ".", "nan", "inf", "1 2", "1.2.3", "\"1,5\"", "5%", "0.0000001", "1e30",
    "18446744073709551617",
  ]
}

test "nonsense in any cell is refused, with its line and its column" (
  seed: u64,
  is_forecast: Bool,
) {
  var rng = random.new(seed)
  header = if is_forecast { forecast_header } else { crops_header }
  good = if is_forecast { random_forecast_rows(edit rng) } else { random_crop_rows(edit rng) }
  for column, name in header.trim().split(',').list() {
    for nonsense in nonsense_for(name) {
      at = rng.below(good.size)
      var rows = copy good
      rows[at][column] = nonsense
      problem = if is_forecast {
        forecast_problem(joined(rows))
      } else {
        crops_problem(joined(rows), header)
      }

      expect problem.starts_with("line {at + 2}: {name} ")
    }
  }
}

// Returns the file as it would be after each single edit to its first three lines or its last.
fn single_edits(good: [u8]) -> List<List<u8>> {
  lines = good.split_inclusive('\n').list()
  edits: List<Edit> = [:delete, :cut_off]
  var files = List<List<u8>>()
  for at in 0..good.size {
    if lines[..3].sum(line => line.size) <= at < good.size - lines[lines.size - 1].size { continue }
    for change in edits + telling_bytes.flat_map(byte => [Edit.replace(byte), :insert(byte)]) {
      var damaged = copy good
      damage(edit damaged, at, change)
      files.push(damaged)
    }
  }

  files
}

fn expect_same_reading<T: Owned + Equal + Copy>(
  good: Str,
  real: fn(Str) -> T fails Invalid,
  plain: fn([u8]) -> T fails reference.Fault,
) {
  for file in single_edits(good) {
    wanted = plain(file) catch fault {
      message = {
        _ = real(decode(file))
        "it was accepted"
      } catch e {
        e.message
      }

      expect fault.is_named_in(message)
      continue
    }

    expect real(decode(file)) == wanted
  }
}

test "after any single edit, a forecast reads as the reference reads it" {
  expect_same_reading(
    forecast_csv([samples.day(8, 16, price: 0.25)]),
    read_forecast,
    reference.forecast,
  )
}

test "after any single edit, a crops file reads as the reference reads it" {
  // After the blank line, the second crop's line isn't its row's number. A name that takes two
  // lines is refused, unless the edit mends it.
  file = crops_header
    + "\"K{each("", "\n")}\",12.5,8,0.000001,100000,2,,,5,14\n\n"
    + "\"K2\",9,14,1e2,1,,21,1,,\n"
  expect_same_reading(file, read_crops, bytes => CropsFile {
    crops: reference.crops(bytes),
    unused_columns: reference.unused_columns(bytes),
  })
}
