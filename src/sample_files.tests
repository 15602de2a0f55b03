// Writes the tests' days and crops as the CSV that a grower would give, and damages such files.
import ./greenhouse { Crop, Day }

pub const forecast_header = "date,hour,sun,price\n"

pub const crops_header = "name,target,dark_hours,lamp_output,lamp_kw,dark_before,screen_from,screen_until,work_from,work_until\n"

// A row for each hour, with its cells in the order of `forecast_header`.
pub fn forecast_rows(days: [Day]) -> List<List<Text>> {
  var rows = List<List<Text>>()
  for day in days {
    for hour in 0..24 {
      rows.push(["{day.date}", "{hour}", "{day.sun[hour]}", "{day.prices[hour]}"])
    }
  }

  rows
}

// A crop's row, in the order of `crops_header`.
pub fn crop_cells(basil: Crop) -> List<Text> {
  [
    basil.name,
    "{basil.target}",
    "{basil.dark_hours}",
    "{basil.lamp_output}",
    "{basil.lamp_kw}",
    basil.dark_before.map(count => "{count}") else "",
    basil.screen.map(screen => "{screen.from}") else "",
    basil.screen.map(screen => "{screen.until}") else "",
    basil.work.map(work => "{work.from}") else "",
    basil.work.map(work => "{work.until}") else "",
  ]
}

pub fn joined(rows: [List<Text>]) -> Text { rows.map(row => row.join(",") + "\n").join("") }

pub fn forecast_csv(days: [Day]) -> Text { forecast_header + joined(forecast_rows(days)) }

pub fn crops_csv(crops: [Crop]) -> Text { crops_header + joined(crops.map(crop_cells)) }

// The bytes that mean something in a file, and a few that can't be in one.
pub const telling_bytes: List<u8> = concat(["0129.-+eE,\"\n\r x", [0, 0xa0]])

pub type Edit = replace(u8) | insert(u8) | delete | cut_off

pub fn damage(edit bytes: List<u8>, at: Int, change: Edit) {
  match change {
    :replace(byte) => bytes[at] = byte
    :insert(byte) => bytes.insert(at, byte)
    :delete => { _ = bytes.remove(at) }
    :cut_off => bytes.truncate(at)
  }
}
