// These tests run the real main on a simulated machine.
import printf
import random
import server/scenarios { CommandResult, run_command, start_command, write_file }
import ./greenhouse { Crop, Day }
import ./read_back { expect_best_plan }
import ./reference
import ./sample_files { crops_csv, crops_header, forecast_csv, forecast_rows, joined }
import ./samples {
  Greenhouse, crop, day, in_a_row, plain_days, random_greenhouse, screened, winter_day,
}

pub fn with_tool(days: [Day], crops: [Crop], scene: fn()) {
  scenarios.run(main, autostart: false, () => {
    write_file("forecast", forecast_csv(days))
    write_file("crops", crops_csv(crops))
    scene()
  })
}

pub fn expect_result(days: [Day], crops: Str, expected: CommandResult) {
  with_tool(days, [], () => {
    write_file("crops", crops)
    expect run_command("forecast crops") == expected
  })
}

test "two crops get their own schedules, and a shortfall exits with 1" with scenarios {
  var today = day(8, 16, price: 0.3)
  today.prices[17] = 0.1
  kale = Crop { ..crop(30, dark_hours: 14), name: "Kale", lamp_kw: 2, dark_before: 7 }
  expected = """
    Basil: a light target of 9 a day, and 6 dark hours a night
    Date            Lamps on     Dark that night         Sunlight  Lamplight  Short  Cost
    Night before                 Wed 00:00 to Wed 06:00
    Wed 2027-01-06  17:00-18:00  Wed 18:00 to Thu 00:00         8          1      0  0.10
    Total           1 hour                                                           0.10

    Kale: a light target of 30 a day, and 14 dark hours a night
    Date            Lamps on     Dark that night         Sunlight  Lamplight  Short  Cost
    Night before                 Tue 17:00 to Wed 07:00
    Wed 2027-01-06  07:00-18:00  Wed 18:00 to Thu 08:00         8         11     11  6.20
    Total           11 hours                                                         6.20
    Warning: Wed 2027-01-06 is 11 short of the light target.
    Note: the last dark period ends after the forecast, and needs no sun or lamps until Thu 08:00.

    Total cost: 6.30
    See the 1 warning above.

    """
  with_tool([today], [crop(9, dark_hours: 6), kale], () => {
    expect run_command("forecast crops") == CommandResult { exit_code: 1, stdout: expected }
  })
}

test "a bad file is named, and no plan is printed" with scenarios {
  with_tool([day(8, 16)], [crop(1), crop(2)], () => {
    expect run_command("x crops")
      == CommandResult { exit_code: 2, stderr: "lightplan: x: no such file or folder\n" }
    expect run_command("forecast crops") == CommandResult {
      exit_code: 2,
      stderr: "lightplan: crops: line 3: an earlier crop has the same name\n",
    }

    expect run_command("forecast").exit_code == 2
  })
}

test "a price with a pound sign in Latin-1 is refused, with its line" with scenarios {
  with_tool([day(8, 16)], [crop(1)], () => {
    write_file("forecast", concat(["date,hour,sun,price\n2027-01-06,0,0,", [0xa3], "1\n"]))
    expect run_command("forecast crops") == CommandResult {
      exit_code: 2,
      stderr: "lightplan: forecast: line 2: it isn't UTF-8 text\n",
    }
  })
}

const runs_over = "a cell runs over more than one line (look for a stray quote)"

test "ditto marks that would swallow a crop are refused" with scenarios {
  crops = """
    name,target,dark_hours,lamp_output,lamp_kw,notes
    Tomato,20,6,0.9,80,bay 1
    Lettuce,14,6,0.65,30,"
    Basil,12,6,0.6,20,"

    """
  with_tool([day(8, 16)], [], () => {
    write_file("crops", crops)
    expect run_command("forecast crops")
      == CommandResult { exit_code: 2, stderr: "lightplan: crops: line 3: {runs_over}\n" }
  })
}

test "ditto marks that would swallow the forecast's last day are refused" with scenarios {
  var rows = forecast_rows(in_a_row(List.filled(2, day(0, 0, price: 0.1))))
  for at, edit row in rows {
    row.push(if at % 24 == 23 { "\"" } else { "met" })
  }

  forecast = "date,hour,sun,price,source\n" + joined(rows)
  with_tool([], [crop(8, dark_hours: 6)], () => {
    write_file("forecast", forecast)
    expect run_command("forecast crops")
      == CommandResult { exit_code: 2, stderr: "lightplan: forecast: line 25: {runs_over}\n" }
  })
}

test "a misspelled column is pointed out, and isn't guessed at" with scenarios {
  expected = """
    Mum: a light target of 7 a day, and 13 dark hours a night
    Date            Lamps on     Dark that night         Sunlight  Lamplight  Short   Cost
    Night before                 Wed 00:00 to Wed 08:00
    Wed 2027-01-06  11:00-15:00  Wed 16:00 to Thu 05:00         5       2.16      0  11.55
    Total           4 hours                                                          11.55
    Note: the first morning has only 8 of the 13 dark hours, so the evening before has to be dark from Tue 19:00.
    Note: the last dark period ends after the forecast, and needs no sun or lamps until Thu 05:00.

    Note: the crops file's column "dark before" isn't used.
    Total cost: 11.55

    """
  with_tool([winter_day()], [], () => {
    write_file(
      "crops",
      "name,target,dark_hours,lamp_output,lamp_kw,dark before\nMum,7,13,0.54,25,2\n",
    )
    expect run_command("forecast crops") == CommandResult { exit_code: 0, stdout: expected }
  })
}

test "only the crops file's unused columns get notes, in their order" with scenarios {
  forecast =
    forecast_csv([winter_day()]).replace("\n", ",met\n").replace("price,met", "price,source")
  crops = " Bay ,name,target,dark_hours,lamp_output,lamp_kw,, Dark_Before ,Notes,Sown\n"
    + "1,Mum,7,13,0.54,25,,2,\"6\"\" pots, by the door\",\n"
    + "2,Lettuce,8,6,0.65,30,x,,,\n"
  expected = """
    Mum: a light target of 7 a day, and 13 dark hours a night
    Date            Lamps on     Dark that night         Sunlight  Lamplight  Short   Cost
    Night before                 Tue 22:00 to Wed 08:00
    Wed 2027-01-06  11:00-15:00  Wed 16:00 to Thu 05:00         5       2.16      0  11.55
    Total           4 hours                                                          11.55
    Warning: the night before Wed 2027-01-06 has only 10 of the 13 dark hours.
    Note: the last dark period ends after the forecast, and needs no sun or lamps until Thu 05:00.

    Lettuce: a light target of 8 a day, and 6 dark hours a night
    Date            Lamps on                               Dark that night         Sunlight  Lamplight  Short   Cost
    Night before                                           Wed 02:00 to Wed 08:00
    Wed 2027-01-06  00:00-02:00, 12:00-14:00, 23:00-24:00  Wed 16:00 to Wed 22:00         5       3.25      0  14.76
    Total           5 hours                                                                                    14.76

    Note: the crops file's column "Bay" isn't used.
    Note: the crops file's column 7 has no name, and isn't used.
    Note: the crops file's column "Notes" isn't used.
    Note: the crops file's column "Sown" isn't used.
    Total cost: 26.31
    See the 1 warning above.

    """
  scenarios.run(main, autostart: false, () => {
    write_file("forecast", forecast)
    write_file("crops", crops)
    expect run_command("forecast crops") == CommandResult { exit_code: 1, stdout: expected }
  })
}

test "a nameless column is pointed out if any of its cells isn't blank" with scenarios {
  crops = """
    name,target,dark_hours,lamp_output,lamp_kw,,bay,,
    Tomato,8,6,1,1,5,north, ,
    Pepper,8,6,1,1,,south,,14
    """
  stdout = """
    Tomato: a light target of 8 a day, and 6 dark hours a night
    Date            Lamps on  Dark that night         Sunlight  Lamplight  Short  Cost
    Night before              Wed 00:00 to Wed 06:00
    Wed 2027-01-06  none      Wed 16:00 to Wed 22:00         8          0      0  0.00
    Thu 2027-01-07  none      Thu 16:00 to Thu 22:00         8          0      0  0.00
    Total           0 hours                                                       0.00

    Pepper: a light target of 8 a day, and 6 dark hours a night
    Date            Lamps on  Dark that night         Sunlight  Lamplight  Short  Cost
    Night before              Wed 00:00 to Wed 06:00
    Wed 2027-01-06  none      Wed 16:00 to Wed 22:00         8          0      0  0.00
    Thu 2027-01-07  none      Thu 16:00 to Thu 22:00         8          0      0  0.00
    Total           0 hours                                                       0.00

    Note: the crops file's column 6 has no name, and isn't used.
    Note: the crops file's column "bay" isn't used.
    Note: the crops file's column 9 has no name, and isn't used.
    Total cost: 0.00

    """
  expect_result(plain_days(), crops, CommandResult { exit_code: 0, stdout })
}

test "a nameless column of the forecast gets no note" with scenarios {
  with_tool(plain_days(), [crop(8)], () => {
    write_file(
      "wider",
      forecast_csv(plain_days()).replace("\n", ",met\n").replace("price,met", "price,"),
    )
    expect run_command("wider crops") == run_command("forecast crops")
  })
}

test "a plan that couldn't be printed exits with 3" with scenarios {
  with_tool([day(8, 16)], [crop(1)], () => {
    process = start_command("forecast crops")
    process.close_output()
    expect process.wait_for_exit(1m) == 3
  })
}

test "what's printed is the model's best schedule, with its own figures" (seed: u64)
    with scenarios {
  var rng = random.new(seed)
  Greenhouse { days, crops } = random_greenhouse(edit rng)
  with_tool(days, crops, () => expect_best_plan(run_command("forecast crops"), days, crops))
}

test "a night that's an hour short exits with 1, whichever crop it's for" with scenarios {
  days = [day(4, 22)]
  dark_hours = each(6, 7)
  var crops = [crop(0), Crop { ..crop(0), name: "Kale" }]
  crops[each(0, 1)].dark_hours = dark_hours
  with_tool(days, crops, () => {
    printed = run_command("forecast crops")
    expect printed.exit_code == dark_hours - 6
    expect_best_plan(printed, days, crops)
  })
}

test "the largest numbers are printed in full" with scenarios {
  var today = day(0, 0, price: each(1_000_000_000, -1_000_000_000))
  for hour in 0..each(0, 24) { today.sun[hour] = 1_000_000_000 }
  largest = Crop {
    ..crop(1_000_000_000),
    lamp_output: each(0.000001, 1_000_000_000),
    lamp_kw: 1_000_000,
  }

  crops = [
    largest,
    Crop { ..largest, name: "Kale" },
    screened(Crop { ..largest, name: "Mum", dark_hours: 24 }, 12, 12),
  ]
  with_tool([today], crops, () => expect_best_plan(run_command("forecast crops"), [today], crops))
}

// A column of a file that has three crops.
data Column { name: Text, cells: List<Text> }

fn same_for_all(name: Str, cell: Text) -> Column { Column { name, cells: List.filled(3, cell) } }

const odd_cells: List<Text> = ["2", "0", "", "", " ", "\u{a0}", "\"\""]

// The columns that a crop needs and some others, in any order. The others' names are near misses,
// blank, or unsafe to print.
fn random_columns(edit rng: random.Rng) -> List<Column> {
  var columns: List<Column> = [
    Column { name: "name", cells: ["Mum", "Kale", "Mint"] },
    same_for_all("target", "7"),
    same_for_all("dark_hours", "13"),
    same_for_all("lamp_output", "0.54"),
    same_for_all("lamp_kw", "25"),
  ]
  others = [
    "dark_before",
    "dark before",
    "dark_befor",
    "dark_before_",
    "dark_hour",
    "screen",
    "screen from",
    "work",
    "work_to",
    "names",
    "lamp_\u{212a}w",
    "price",
    "Größe",
    "a\tb\u{1b}[2J",
    "",
    "",
  ]
  for name in others {
    cells = List.filled_by(3, _ => odd_cells[rng.below(odd_cells.size)])
    if rng.below(4) == 0 { columns.push(Column { name, cells }) }
  }

  if rng.below(2) == 0 {
    columns.push(same_for_all("screen_from", "15"))
    columns.push(same_for_all("screen_until", "9"))
  }

  if rng.below(2) == 0 {
    columns.push(same_for_all("work_from", "6"))
    columns.push(same_for_all("work_until", "14"))
  }

  for edit column in columns {
    if rng.below(3) == 0 { column.name = column.name.upper_ascii() }
  }

  rng.shuffle(edit columns)
  columns
}

fn run_with_columns(columns: [Column]) -> CommandResult {
  header = columns.map(column => " {column.name}\u{a0}").join(",")
  rows = List.filled_by(3, row => columns.map(column => column.cells[row]).join(","))
  write_file("crops", "{header}\n{rows.join("\n")}\n")
  run_command("forecast crops")
}

// This doesn't know which columns are used. They're the ones that are refused when they're full
// of nonsense.
test "each column that holds anything is used or pointed out, and the note changes nothing else" (
  seed: u64,
) with scenarios {
  var rng = random.new(seed)
  columns = random_columns(edit rng)
  with_tool([winter_day()], [], () => {
    printed = run_with_columns(columns)
    var used = List<Column>(), notes = ""
    for at, column in columns {
      var spoiled = copy columns
      spoiled[at] = same_for_all(column.name, "nonsense")
      if run_with_columns(spoiled).exit_code == 2 {
        used.push(column)
      } else if column.name != "" {
        name = printf.replace_control_chars(column.name)
        notes.add("Note: the crops file's column \"{name}\" isn't used.\n")
      } else if column.cells.any(cell => cell is "2" | "0") {
        notes.add("Note: the crops file's column {at + 1} has no name, and isn't used.\n")
      }
    }

    plain = run_with_columns(used)
    expect plain.exit_code <= 1 and not plain.stdout.contains("isn't used")
    expect printed == CommandResult {
      ..plain,
      stdout: plain.stdout.replace("Total cost:", "{notes}Total cost:"),
    }
  })
}

type Edit = replace(u8) | insert(u8) | delete | cut_off

fn damage(edit bytes: List<u8>, at: Int, change: Edit) {
  match change {
    :replace(byte) => bytes[at] = byte
    :insert(byte) => bytes.insert(at, byte)
    :delete => { _ = bytes.remove(at) }
    :cut_off => bytes.truncate(at)
  }
}

fn expect_refusal(printed: CommandResult, file: Str, fault: reference.Fault) {
  expect (printed.exit_code, printed.stdout) == (2, "")
  expect printed.stderr.starts_with("lightplan: {file}: ") and fault.is_named_in(printed.stderr)
}

// Damage can leave a good file with other numbers in it, so the reference reader says which it is.
fn expect_plan_or_refusal(forecast: [u8], crops: [u8]) {
  write_file("forecast", forecast)
  write_file("crops", crops)
  printed = run_command("forecast crops")
  days = reference.forecast(forecast) catch fault {
    return expect_refusal(printed, "forecast", fault)
  }

  read = reference.crops(crops) catch fault { return expect_refusal(printed, "crops", fault) }
  expect_best_plan(printed, days, read, reference.unused_columns(crops))
}

// The bytes that mean something in a file, and a few that can't be in one.
const telling_bytes: List<u8> = concat(["0129.-+eE,\"\n\r x", [0, 0xa0]])

test "a damaged file is refused at its fault, or planned for just what it now says" (
  seed: u64,
  any_byte: u8,
  is_forecast: Bool,
) with scenarios {
  var rng = random.new(seed)
  Greenhouse { days, crops } = random_greenhouse(edit rng)
  var files = [forecast_csv(days).into_bytes(), crops_csv(crops).into_bytes()]
  edit damaged = files[if is_forecast { 0 } else { 1 }]
  for _ in 0..[1, 1, 2, 3][rng.below(4)] {
    if damaged.is_empty() { break }
    byte = if rng.below(4) == 0 { any_byte } else { telling_bytes[rng.below(telling_bytes.size)] }
    edits: List<Edit> = [
      :replace(byte),
      :replace(byte),
      :insert(byte),
      :insert(byte),
      :delete,
      :cut_off,
    ]
    damage(edit damaged, rng.below(damaged.size), edits[rng.below(edits.size)])
  }

  scenarios.run(main, autostart: false, () => expect_plan_or_refusal(files[0], files[1]))
}

// Returns the file as it would be after each single edit to its first three lines or its last.
fn single_edits(good: [u8]) -> List<List<u8>> {
  lines = good.split_inclusive('\n').list()
  edits: List<Edit> = [:delete, :cut_off]
  var files = List<List<u8>>()
  for at in 0..good.size {
    if lines[..3].sum(line => line.size) <= at < good.size - lines[lines.size - 1].size { continue }
    for change in edits + telling_bytes.flat_map(byte => [Edit.replace(byte), :insert(byte)]) {
      var damaged = copy good
      damage(edit damaged, at, change)
      files.push(damaged)
    }
  }

  files
}

fn expect_same_reading<T: Owned + Equal + Copy>(
  good: Str,
  real: fn(Str) -> T fails input.Invalid,
  plain: fn([u8]) -> T fails reference.Fault,
) {
  for file in single_edits(good) {
    wanted = plain(file) catch fault {
      message = {
        _ = real(input.decode(file))
        "it was accepted"
      } catch e {
        e.message
      }

      expect fault.is_named_in(message)
      continue
    }

    expect real(input.decode(file)) == wanted
  }
}

test "after any single edit, a forecast reads as the reference reads it" {
  expect_same_reading(
    forecast_csv([day(8, 16, price: 0.25)]),
    input.read_forecast,
    reference.forecast,
  )
}

test "after any single edit, a crops file reads as the reference reads it" {
  // After the blank line, the second crop's line isn't its row's number. A name that takes two
  // lines is refused, unless the edit mends it.
  file = crops_header
    + "\"K{each("", "\n")}\",12.5,8,0.000001,100000,2,,,5,14\n\n"
    + "\"K2\",9,14,1e2,1,,21,1,,\n"
  expect_same_reading(file, input.read_crops, bytes => input.CropsFile {
    crops: reference.crops(bytes),
    unused_columns: reference.unused_columns(bytes),
  })
}
