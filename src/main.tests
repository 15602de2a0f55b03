// These tests run the real main on a simulated machine, and check its plans and exit codes as a
// whole. Those in end_to_end/ run it by the same helpers, with a file for each subject.
import random
import time
import server/scenarios { CommandResult, run_command, start_command, write_file }
import ./greenhouse { Crop, Day }
import ./read_back { expect_best_plan }
import ./sample_files { crops_csv, forecast_csv, forecast_header, forecast_rows, joined }
import ./samples { Greenhouse, crop, day, in_a_row, random_greenhouse, screened }

pub fn with_tool(days: [Day], crops: [Crop], scene: fn()) {
  scenarios.run(main, autostart: false, () => {
    write_file("forecast", forecast_csv(days))
    write_file("crops", crops_csv(crops))
    scene()
  })
}

pub fn expect_result(days: [Day], crops: Str, expected: CommandResult) {
  expect_result_of_files(forecast_csv(days), crops, expected)
}

pub fn expect_result_of_files(forecast: Str, crops: Str, expected: CommandResult) {
  scenarios.run(main, autostart: false, () => {
    write_file("forecast", forecast)
    write_file("crops", crops)
    expect run_command("forecast crops") == expected
  })
}

test "two crops get their own schedules, and a shortfall exits with 1" with scenarios {
  var today = day(8, 16, price: 0.3)
  today.prices[17] = 0.1
  kale = Crop { ..crop(30, dark_hours: 14), name: "Kale", lamp_kw: 2, dark_before: 7 }
  expected = """
    Basil: a light target of 9 a day, and 6 dark hours a night
    Date            Lamps on     Dark that night         Sunlight  Lamplight  Short  Cost
    Night before                 Wed 00:00 to Wed 06:00
    Wed 2027-01-06  17:00-18:00  Wed 18:00 to Thu 00:00         8          1      0  0.10
    Total           1 hour                                                           0.10

    Kale: a light target of 30 a day, and 14 dark hours a night
    Date            Lamps on     Dark that night         Sunlight  Lamplight  Short  Cost
    Night before                 Tue 17:00 to Wed 07:00
    Wed 2027-01-06  07:00-18:00  Wed 18:00 to Thu 08:00         8         11     11  6.20
    Total           11 hours                                                         6.20
    Warning: Wed 2027-01-06 is 11 short of the light target.
    Note: the last dark period ends after the forecast, and needs no sun or lamps until Thu 08:00.

    Total cost: 6.30
    See the 1 warning above.

    """
  with_tool([today], [crop(9, dark_hours: 6), kale], () => {
    expect run_command("forecast crops") == CommandResult { exit_code: 1, stdout: expected }
  })
}

test "a forecast can be in reverse, cross a new year, and pay half a cent for an hour"
    with scenarios {
  var today = Day { ..day(8, 16, price: 0.1), date: time.Date { year: 2028, month: 12, day: 31 } }
  today.prices[12] = -0.005
  var days = in_a_row([today, today])
  days[0].prices[3] = -0.5
  forecast = forecast_header + joined(forecast_rows(days).reversed())
  crops = """
    name,target,dark_hours,lamp_output,lamp_kw,dark_before
    Kale,8,16,1,1,8
    """
  stdout = """
    Kale: a light target of 8 a day, and 16 dark hours a night
    Date            Lamps on     Dark that night         Sunlight  Lamplight  Short   Cost
    Night before                 Sat 16:00 to Sun 08:00
    Sun 2028-12-31  12:00-13:00  Sun 16:00 to Mon 08:00         8          1      0  -0.01
    Mon 2029-01-01  12:00-13:00  Mon 16:00 to Tue 08:00         8          1      0  -0.01
    Total           2 hours                                                          -0.01
    Note: the last dark period ends after the forecast, and needs no sun or lamps until Tue 08:00.

    Total cost: -0.01

    """
  expect_result_of_files(forecast, crops, CommandResult { exit_code: 0, stdout })
}

test "a plan that couldn't be printed exits with 3" with scenarios {
  with_tool([day(8, 16)], [crop(1)], () => {
    process = start_command("forecast crops")
    process.close_output()
    expect process.wait_for_exit(1m) == 3
  })
}

test "what's printed is the model's best schedule, with its own figures" (seed: u64)
    with scenarios {
  var rng = random.new(seed)
  Greenhouse { days, crops } = random_greenhouse(edit rng)
  with_tool(days, crops, () => expect_best_plan(run_command("forecast crops"), days, crops))
}

test "a night that's an hour short exits with 1, whichever crop it's for" with scenarios {
  days = [day(4, 22)]
  dark_hours = each(6, 7)
  var crops = [crop(0), Crop { ..crop(0), name: "Kale" }]
  crops[each(0, 1)].dark_hours = dark_hours
  with_tool(days, crops, () => {
    printed = run_command("forecast crops")
    expect printed.exit_code == dark_hours - 6
    expect_best_plan(printed, days, crops)
  })
}

test "the largest numbers are printed in full" with scenarios {
  var today = day(0, 0, price: each(1_000_000_000, -1_000_000_000))
  for hour in 0..each(0, 24) { today.sun[hour] = 1_000_000_000 }
  largest = Crop {
    ..crop(1_000_000_000),
    lamp_output: each(0.000001, 1_000_000_000),
    lamp_kw: 1_000_000,
  }

  crops = [
    largest,
    Crop { ..largest, name: "Kale" },
    screened(Crop { ..largest, name: "Mum", dark_hours: 24 }, 12, 12),
  ]
  with_tool([today], crops, () => expect_best_plan(run_command("forecast crops"), [today], crops))
}
