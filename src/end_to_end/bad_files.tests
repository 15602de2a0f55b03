// Runs the command on files that are missing, malformed or damaged.
import random
import server/scenarios { CommandResult, run_command, write_file }
import ../main { expect_result_of_files, with_tool }
import ../read_back { expect_best_plan }
import ../reference
import ../sample_files {
  Edit, crops_csv, damage, forecast_csv, forecast_header, forecast_rows, joined, telling_bytes,
}
import ../samples { Greenhouse, crop, day, in_a_row, plain_days, random_greenhouse }

const lettuce_csv = "name,target,dark_hours,lamp_output,lamp_kw\nLettuce,10,6,1,1\n"
const runs_over = "a cell runs over more than one line (look for a stray quote)"

fn expect_refusal(printed: CommandResult, file: Str, fault: reference.Fault) {
  expect (printed.exit_code, printed.stdout) == (2, "")
  expect printed.stderr.starts_with("lightplan: {file}: ") and fault.is_named_in(printed.stderr)
}

// Damage can leave a good file with other numbers in it, so the reference reader says which it is.
fn expect_plan_or_refusal(forecast: [u8], crops: [u8]) {
  write_file("forecast", forecast)
  write_file("crops", crops)
  printed = run_command("forecast crops")
  days = reference.forecast(forecast) catch fault {
    return expect_refusal(printed, "forecast", fault)
  }

  read = reference.crops(crops) catch fault { return expect_refusal(printed, "crops", fault) }
  expect_best_plan(printed, days, read, reference.unused_columns(crops))
}

test "a bad file is named, and no plan is printed" with scenarios {
  with_tool([day(8, 16)], [crop(1), crop(2)], () => {
    expect run_command("x crops")
      == CommandResult { exit_code: 2, stderr: "lightplan: x: no such file or folder\n" }
    expect run_command("forecast crops") == CommandResult {
      exit_code: 2,
      stderr: "lightplan: crops: line 3: an earlier crop has the same name\n",
    }

    expect run_command("forecast").exit_code == 2
  })
}

test "an hour that's missing from the forecast is named" with scenarios {
  var rows = forecast_rows(plain_days())
  _ = rows.remove(24 + 5)
  expect_result_of_files(forecast_header + joined(rows), lettuce_csv, CommandResult {
    exit_code: 2,
    stderr: "lightplan: forecast: hour 5 of 2027-01-07 is missing\n",
  })
}

test "an hour that's given again at the end of the forecast is named" with scenarios {
  rows = forecast_rows(plain_days())
  expect_result_of_files(forecast_header + joined(rows + [rows[2]]), lettuce_csv, CommandResult {
    exit_code: 2,
    stderr: "lightplan: forecast: line 50: hour 2 of 2027-01-06 was already given\n",
  })
}

test "a price with a pound sign in Latin-1 is refused, with its line" with scenarios {
  with_tool([day(8, 16)], [crop(1)], () => {
    write_file("forecast", concat(["date,hour,sun,price\n2027-01-06,0,0,", [0xa3], "1\n"]))
    expect run_command("forecast crops") == CommandResult {
      exit_code: 2,
      stderr: "lightplan: forecast: line 2: it isn't UTF-8 text\n",
    }
  })
}

test "ditto marks that would swallow a crop are refused" with scenarios {
  crops = """
    name,target,dark_hours,lamp_output,lamp_kw,notes
    Tomato,20,6,0.9,80,bay 1
    Lettuce,14,6,0.65,30,"
    Basil,12,6,0.6,20,"

    """
  with_tool([day(8, 16)], [], () => {
    write_file("crops", crops)
    expect run_command("forecast crops")
      == CommandResult { exit_code: 2, stderr: "lightplan: crops: line 3: {runs_over}\n" }
  })
}

test "ditto marks that would swallow the forecast's last day are refused" with scenarios {
  var rows = forecast_rows(in_a_row(List.filled(2, day(0, 0, price: 0.1))))
  for at, edit row in rows {
    row.push(if at % 24 == 23 { "\"" } else { "met" })
  }

  forecast = "date,hour,sun,price,source\n" + joined(rows)
  with_tool([], [crop(8, dark_hours: 6)], () => {
    write_file("forecast", forecast)
    expect run_command("forecast crops")
      == CommandResult { exit_code: 2, stderr: "lightplan: forecast: line 25: {runs_over}\n" }
  })
}

test "a damaged file is refused at its fault, or planned for just what it now says" (
  seed: u64,
  any_byte: u8,
  is_forecast: Bool,
) with scenarios {
  var rng = random.new(seed)
  Greenhouse { days, crops } = random_greenhouse(edit rng)
  var files = [forecast_csv(days).into_bytes(), crops_csv(crops).into_bytes()]
  edit damaged = files[if is_forecast { 0 } else { 1 }]
  for _ in 0..[1, 1, 2, 3][rng.below(4)] {
    if damaged.is_empty() { break }
    byte = if rng.below(4) == 0 { any_byte } else { telling_bytes[rng.below(telling_bytes.size)] }
    edits: List<Edit> = [
      :replace(byte),
      :replace(byte),
      :insert(byte),
      :insert(byte),
      :delete,
      :cut_off,
    ]
    damage(edit damaged, rng.below(damaged.size), edits[rng.below(edits.size)])
  }

  with_tool([], [], () => expect_plan_or_refusal(files[0], files[1]))
}
