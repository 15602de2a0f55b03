import random
import ./samples { random_crop, random_days }

const forecast_header = "date,hour,sun,price\n"
const crops_header = "name,target,dark_hours,lamp_output,lamp_kw\n"

fn rows_of(date: Str, count: Int = 24) -> Text {
  List.filled_by(count, hour => "{date},{hour},0,0.1\n").join("")
}

fn forecast_problem(rows: Str) -> Text {
  _ = read_forecast(forecast_header + rows) catch e { return e.message }
  "none"
}

fn crops_problem(rows: Str, header: Str = crops_header) -> Text {
  _ = read_crops(header + rows) catch e { return e.message }
  "none"
}

test "a forecast reads back, whatever the order of its rows" (seed: u64) {
  var rng = random.new(seed), rows = List<Text>()
  days = random_days(edit rng)
  for day in days {
    for hour in 0..24 {
      rows.push("{day.date},{hour},{day.sun[hour]},{day.prices[hour]}\n")
    }
  }

  rng.shuffle(edit rows)
  expect read_forecast(forecast_header + rows.join("")) == days
}

test "a crop reads back, whatever the order of its columns" (seed: u64) {
  var rng = random.new(seed)
  crop = random_crop(edit rng)
  before = crop.dark_before.map(count => "{count}") else ""
  text = "dark_before,lamp_kw,lamp_output,dark_hours,target,name\n"
    + "{before},{crop.lamp_kw},{crop.lamp_output},{crop.dark_hours},{crop.target},{crop.name}"
  expect read_crops(text) == [crop]
}

test "a spreadsheet's marks, spaces, capitals and extra columns are fine" {
  text = "\u{feff}Name, Target ,dark_hours,lamp_output,lamp_kw,bay\r\n\"Kale, red\", 17,6,0.5 ,2,B\r\n\r\n"
  expect read_crops(text)
    == [Crop { name: "Kale, red", target: 17, dark_hours: 6, lamp_output: 0.5, lamp_kw: 2 }]
}

test "a no-break space beside a column's name doesn't hide the column" {
  text = "\u{a0}name,target,dark_hours,lamp_output,lamp_kw,dark_before\u{a0}\nKale,1,6,1,1,3\u{a0}"
  expect read_crops(text)[0].dark_before == 3
}

test "a gap or a repeat in the forecast is refused" {
  expect forecast_problem("") == "there are no hours in it"
  expect forecast_problem(rows_of("2027-01-06", 23)) == "hour 23 of 2027-01-06 is missing"
  expect forecast_problem(rows_of("2027-12-31") + rows_of("9999-12-31"))
    == "hour 0 of 2028-01-01 is missing"
  expect forecast_problem(rows_of("2027-01-06") + "2027-01-06,2,0,0.1")
    == "line 26: hour 2 of 2027-01-06 was already given"
}

test "a cell of the forecast that makes no sense is refused" {
  places = "with at most 6 decimal places"
  expect forecast_problem("2027-02-29,0,0,1")
    == "line 2: date has to be a real date, written like 2027-01-06"
  expect forecast_problem("2027-01-06,{each("24", "-1", "1.5", "")},0,1")
    == "line 2: hour has to be a whole number from 0 to 23"
  expect forecast_problem("2027-01-06,0,{each("-0.1", "", "nan", "0.0000001", "1e30")},1")
    == "line 2: sun has to be a number from 0 to 1000000000, {places}"
  expect forecast_problem("2027-01-06,0,0,{each("-1000000001", "1000000001", "", "$1")}")
    == "line 2: price has to be a number from -1000000000 to 1000000000, {places}"
}

test "a crop that makes no sense is refused" {
  expect crops_problem("") == "there are no crops in it"
  expect crops_problem(" ,1,6,1,1") == "line 2: name can't be blank"
  expect crops_problem("Kale,1,6,1,1\nKale,2,6,1,1") == "line 3: an earlier crop has the same name"
  expect crops_problem("Kale,-1,6,1,1").starts_with("line 2: target has to be")
  expect crops_problem("Kale,1,25,1,1").starts_with("line 2: dark_hours has to be")
  expect crops_problem("Kale,1,6,-1,1").starts_with("line 2: lamp_output has to be")
  expect crops_problem("Kale,1,6,1,{each("-1", "1000001")}")
    .starts_with("line 2: lamp_kw has to be")
  expect crops_problem("13,Kale,1,6,1,1", "dark_before," + crops_header)
    == "line 2: dark_before has to be a whole number from 0 to 12"
}

test "a file of the wrong shape is refused" {
  expect crops_problem("", each("", forecast_header)) == "the first line has no column named name"
  expect crops_problem("Kale,1,6,0,5,1")
    == "a row has a different number of cells than the header, on line 2"
  expect crops_problem("", "Name," + crops_header) == "two columns have the same name, on line 1"
}
