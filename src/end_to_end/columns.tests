// Runs the command on files that have columns which it doesn't use.
import printf
import random
import server/scenarios { CommandResult, run_command, write_file }
import ../main { expect_result, expect_result_of_files, with_tool }
import ../sample_files { forecast_csv }
import ../samples { crop, plain_days, winter_day }

// A column of a file that has three crops.
data Column { name: Text, cells: List<Text> }

fn same_for_all(name: Str, cell: Text) -> Column { Column { name, cells: List.filled(3, cell) } }

const odd_cells: List<Text> = ["2", "0", "", "", " ", "\u{a0}", "\"\""]

// The columns that a crop needs and some others, in any order. The others' names are near misses,
// blank, or unsafe to print.
fn random_columns(edit rng: random.Rng) -> List<Column> {
  var columns: List<Column> = [
    Column { name: "name", cells: ["Mum", "Kale", "Mint"] },
    same_for_all("target", "7"),
    same_for_all("dark_hours", "13"),
    same_for_all("lamp_output", "0.54"),
    same_for_all("lamp_kw", "25"),
  ]
  others = [
    "dark_before",
    "dark before",
    "dark_befor",
    "dark_before_",
    "dark_hour",
    "screen",
    "screen from",
    "work",
    "work_to",
    "names",
    "lamp_\u{212a}w",
    "price",
    "Größe",
    "a\tb\u{1b}[2J",
    "",
    "",
  ]
  for name in others {
    cells = List.filled_by(3, _ => odd_cells[rng.below(odd_cells.size)])
    if rng.below(4) == 0 { columns.push(Column { name, cells }) }
  }

  if rng.below(2) == 0 {
    columns.push(same_for_all("screen_from", "15"))
    columns.push(same_for_all("screen_until", "9"))
  }

  if rng.below(2) == 0 {
    columns.push(same_for_all("work_from", "6"))
    columns.push(same_for_all("work_until", "14"))
  }

  for edit column in columns {
    if rng.below(3) == 0 { column.name = column.name.upper_ascii() }
  }

  rng.shuffle(edit columns)
  columns
}

fn run_with_columns(columns: [Column]) -> CommandResult {
  header = columns.map(column => " {column.name}\u{a0}").join(",")
  rows = List.filled_by(3, row => columns.map(column => column.cells[row]).join(","))
  write_file("crops", "{header}\n{rows.join("\n")}\n")
  run_command("forecast crops")
}

test "a misspelled column is pointed out, and isn't guessed at" with scenarios {
  expected = """
    Mum: a light target of 7 a day, and 13 dark hours a night
    Date            Lamps on     Dark that night         Sunlight  Lamplight  Short   Cost
    Night before                 Wed 00:00 to Wed 08:00
    Wed 2027-01-06  11:00-15:00  Wed 16:00 to Thu 05:00         5       2.16      0  11.55
    Total           4 hours                                                          11.55
    Note: the first morning has only 8 of the 13 dark hours, so the evening before has to be dark from Tue 19:00.
    Note: the last dark period ends after the forecast, and needs no sun or lamps until Thu 05:00.

    Note: the crops file's column "dark before" isn't used.
    Total cost: 11.55

    """
  with_tool([winter_day()], [], () => {
    write_file(
      "crops",
      "name,target,dark_hours,lamp_output,lamp_kw,dark before\nMum,7,13,0.54,25,2\n",
    )
    expect run_command("forecast crops") == CommandResult { exit_code: 0, stdout: expected }
  })
}

test "only the crops file's unused columns get notes, in their order" with scenarios {
  forecast =
    forecast_csv([winter_day()]).replace("\n", ",met\n").replace("price,met", "price,source")
  crops = " Bay ,name,target,dark_hours,lamp_output,lamp_kw,, Dark_Before ,Notes,Sown\n"
    + "1,Mum,7,13,0.54,25,,2,\"6\"\" pots, by the door\",\n"
    + "2,Lettuce,8,6,0.65,30,x,,,\n"
  expected = """
    Mum: a light target of 7 a day, and 13 dark hours a night
    Date            Lamps on     Dark that night         Sunlight  Lamplight  Short   Cost
    Night before                 Tue 22:00 to Wed 08:00
    Wed 2027-01-06  11:00-15:00  Wed 16:00 to Thu 05:00         5       2.16      0  11.55
    Total           4 hours                                                          11.55
    Warning: the night before Wed 2027-01-06 has only 10 of the 13 dark hours.
    Note: the last dark period ends after the forecast, and needs no sun or lamps until Thu 05:00.

    Lettuce: a light target of 8 a day, and 6 dark hours a night
    Date            Lamps on                               Dark that night         Sunlight  Lamplight  Short   Cost
    Night before                                           Wed 02:00 to Wed 08:00
    Wed 2027-01-06  00:00-02:00, 12:00-14:00, 23:00-24:00  Wed 16:00 to Wed 22:00         5       3.25      0  14.76
    Total           5 hours                                                                                    14.76

    Note: the crops file's column "Bay" isn't used.
    Note: the crops file's column 7 has no name, and isn't used.
    Note: the crops file's column "Notes" isn't used.
    Note: the crops file's column "Sown" isn't used.
    Total cost: 26.31
    See the 1 warning above.

    """
  expect_result_of_files(forecast, crops, CommandResult { exit_code: 1, stdout: expected })
}

test "a nameless column is pointed out if any of its cells isn't blank" with scenarios {
  crops = """
    name,target,dark_hours,lamp_output,lamp_kw,,bay,,
    Tomato,8,6,1,1,5,north, ,
    Pepper,8,6,1,1,,south,,14
    """
  stdout = """
    Tomato: a light target of 8 a day, and 6 dark hours a night
    Date            Lamps on  Dark that night         Sunlight  Lamplight  Short  Cost
    Night before              Wed 00:00 to Wed 06:00
    Wed 2027-01-06  none      Wed 16:00 to Wed 22:00         8          0      0  0.00
    Thu 2027-01-07  none      Thu 16:00 to Thu 22:00         8          0      0  0.00
    Total           0 hours                                                       0.00

    Pepper: a light target of 8 a day, and 6 dark hours a night
    Date            Lamps on  Dark that night         Sunlight  Lamplight  Short  Cost
    Night before              Wed 00:00 to Wed 06:00
    Wed 2027-01-06  none      Wed 16:00 to Wed 22:00         8          0      0  0.00
    Thu 2027-01-07  none      Thu 16:00 to Thu 22:00         8          0      0  0.00
    Total           0 hours                                                       0.00

    Note: the crops file's column 6 has no name, and isn't used.
    Note: the crops file's column "bay" isn't used.
    Note: the crops file's column 9 has no name, and isn't used.
    Total cost: 0.00

    """
  expect_result(plain_days(), crops, CommandResult { exit_code: 0, stdout })
}

test "a nameless column of the forecast gets no note" with scenarios {
  with_tool(plain_days(), [crop(8)], () => {
    write_file(
      "wider",
      forecast_csv(plain_days()).replace("\n", ",met\n").replace("price,met", "price,"),
    )
    expect run_command("wider crops") == run_command("forecast crops")
  })
}

// This doesn't know which columns are used. They're the ones that are refused when they're full
// of nonsense.
test "each column that holds anything is used or pointed out, and the note changes nothing else" (
  seed: u64,
) with scenarios {
  var rng = random.new(seed)
  columns = random_columns(edit rng)
  with_tool([winter_day()], [], () => {
    printed = run_with_columns(columns)
    var used = List<Column>(), notes = ""
    for at, column in columns {
      var spoiled = copy columns
      spoiled[at] = same_for_all(column.name, "nonsense")
      if run_with_columns(spoiled).exit_code == 2 {
        used.push(column)
      } else if column.name != "" {
        name = printf.replace_control_chars(column.name)
        notes.add("Note: the crops file's column \"{name}\" isn't used.\n")
      } else if column.cells.any(cell => cell is "2" | "0") {
        notes.add("Note: the crops file's column {at + 1} has no name, and isn't used.\n")
      }
    }

    plain = run_with_columns(used)
    expect plain.exit_code <= 1 and not plain.stdout.contains("isn't used")
    expect printed == CommandResult {
      ..plain,
      stdout: plain.stdout.replace("Total cost:", "{notes}Total cost:"),
    }
  })
}
