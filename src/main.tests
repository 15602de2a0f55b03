// These tests run the real main on a simulated machine.
import printf
import random
import server/scenarios { CommandResult, run_command, start_command, write_file }
import ./greenhouse { Crop, Day, Hours, Screen, UnusedColumn }
import ./model
import ./printout
import ./reference
import ./sample_files { crops_csv, crops_header, forecast_csv, forecast_rows, joined }
import ./samples {
  Greenhouse, bright, crop, day, days_with_glimmer, in_a_row, june_day, plain_days,
  random_first_night, random_greenhouse, screened, winter_day,
}

pub fn with_tool(days: [Day], crops: [Crop], scene: fn()) {
  scenarios.run(main, autostart: false, () => {
    write_file("forecast", forecast_csv(days))
    write_file("crops", crops_csv(crops))
    scene()
  })
}

pub fn expect_result(days: [Day], crops: Str, expected: CommandResult) {
  with_tool(days, [], () => {
    write_file("crops", crops)
    expect run_command("forecast crops") == expected
  })
}

test "two crops get their own schedules, and a shortfall exits with 1" with scenarios {
  var today = day(8, 16, price: 0.3)
  today.prices[17] = 0.1
  kale = Crop { ..crop(30, dark_hours: 14), name: "Kale", lamp_kw: 2, dark_before: 7 }
  expected = """
    Basil: a light target of 9 a day, and 6 dark hours a night
    Date            Lamps on     Dark that night         Sunlight  Lamplight  Short  Cost
    Night before                 Wed 00:00 to Wed 06:00
    Wed 2027-01-06  17:00-18:00  Wed 18:00 to Thu 00:00         8          1      0  0.10
    Total           1 hour                                                           0.10

    Kale: a light target of 30 a day, and 14 dark hours a night
    Date            Lamps on     Dark that night         Sunlight  Lamplight  Short  Cost
    Night before                 Tue 17:00 to Wed 07:00
    Wed 2027-01-06  07:00-18:00  Wed 18:00 to Thu 08:00         8         11     11  6.20
    Total           11 hours                                                         6.20
    Warning: Wed 2027-01-06 is 11 short of the light target.
    Note: the last dark period ends after the forecast, and needs no sun or lamps until Thu 08:00.

    Total cost: 6.30
    See the 1 warning above.

    """
  with_tool([today], [crop(9, dark_hours: 6), kale], () => {
    expect run_command("forecast crops") == CommandResult { exit_code: 1, stdout: expected }
  })
}

test "a bad file is named, and no plan is printed" with scenarios {
  with_tool([day(8, 16)], [crop(1), crop(2)], () => {
    expect run_command("x crops")
      == CommandResult { exit_code: 2, stderr: "lightplan: x: no such file or folder\n" }
    expect run_command("forecast crops") == CommandResult {
      exit_code: 2,
      stderr: "lightplan: crops: line 3: an earlier crop has the same name\n",
    }

    expect run_command("forecast").exit_code == 2
  })
}

test "a price with a pound sign in Latin-1 is refused, with its line" with scenarios {
  with_tool([day(8, 16)], [crop(1)], () => {
    write_file("forecast", concat(["date,hour,sun,price\n2027-01-06,0,0,", [0xa3], "1\n"]))
    expect run_command("forecast crops") == CommandResult {
      exit_code: 2,
      stderr: "lightplan: forecast: line 2: it isn't UTF-8 text\n",
    }
  })
}

const runs_over = "a cell runs over more than one line (look for a stray quote)"

test "ditto marks that would swallow a crop are refused" with scenarios {
  crops = """
    name,target,dark_hours,lamp_output,lamp_kw,notes
    Tomato,20,6,0.9,80,bay 1
    Lettuce,14,6,0.65,30,"
    Basil,12,6,0.6,20,"

    """
  with_tool([day(8, 16)], [], () => {
    write_file("crops", crops)
    expect run_command("forecast crops")
      == CommandResult { exit_code: 2, stderr: "lightplan: crops: line 3: {runs_over}\n" }
  })
}

test "ditto marks that would swallow the forecast's last day are refused" with scenarios {
  var rows = forecast_rows(in_a_row(List.filled(2, day(0, 0, price: 0.1))))
  for at, edit row in rows {
    row.push(if at % 24 == 23 { "\"" } else { "met" })
  }

  forecast = "date,hour,sun,price,source\n" + joined(rows)
  with_tool([], [crop(8, dark_hours: 6)], () => {
    write_file("forecast", forecast)
    expect run_command("forecast crops")
      == CommandResult { exit_code: 2, stderr: "lightplan: forecast: line 25: {runs_over}\n" }
  })
}

test "a misspelled column is pointed out, and isn't guessed at" with scenarios {
  expected = """
    Mum: a light target of 7 a day, and 13 dark hours a night
    Date            Lamps on     Dark that night         Sunlight  Lamplight  Short   Cost
    Night before                 Wed 00:00 to Wed 08:00
    Wed 2027-01-06  11:00-15:00  Wed 16:00 to Thu 05:00         5       2.16      0  11.55
    Total           4 hours                                                          11.55
    Note: the first morning has only 8 of the 13 dark hours, so the evening before has to be dark from Tue 19:00.
    Note: the last dark period ends after the forecast, and needs no sun or lamps until Thu 05:00.

    Note: the crops file's column "dark before" isn't used.
    Total cost: 11.55

    """
  with_tool([winter_day()], [], () => {
    write_file(
      "crops",
      "name,target,dark_hours,lamp_output,lamp_kw,dark before\nMum,7,13,0.54,25,2\n",
    )
    expect run_command("forecast crops") == CommandResult { exit_code: 0, stdout: expected }
  })
}

test "only the crops file's unused columns get notes, in their order" with scenarios {
  forecast =
    forecast_csv([winter_day()]).replace("\n", ",met\n").replace("price,met", "price,source")
  crops = " Bay ,name,target,dark_hours,lamp_output,lamp_kw,, Dark_Before ,Notes,Sown\n"
    + "1,Mum,7,13,0.54,25,,2,\"6\"\" pots, by the door\",\n"
    + "2,Lettuce,8,6,0.65,30,x,,,\n"
  expected = """
    Mum: a light target of 7 a day, and 13 dark hours a night
    Date            Lamps on     Dark that night         Sunlight  Lamplight  Short   Cost
    Night before                 Tue 22:00 to Wed 08:00
    Wed 2027-01-06  11:00-15:00  Wed 16:00 to Thu 05:00         5       2.16      0  11.55
    Total           4 hours                                                          11.55
    Warning: the night before Wed 2027-01-06 has only 10 of the 13 dark hours.
    Note: the last dark period ends after the forecast, and needs no sun or lamps until Thu 05:00.

    Lettuce: a light target of 8 a day, and 6 dark hours a night
    Date            Lamps on                               Dark that night         Sunlight  Lamplight  Short   Cost
    Night before                                           Wed 02:00 to Wed 08:00
    Wed 2027-01-06  00:00-02:00, 12:00-14:00, 23:00-24:00  Wed 16:00 to Wed 22:00         5       3.25      0  14.76
    Total           5 hours                                                                                    14.76

    Note: the crops file's column "Bay" isn't used.
    Note: the crops file's column 7 has no name, and isn't used.
    Note: the crops file's column "Notes" isn't used.
    Note: the crops file's column "Sown" isn't used.
    Total cost: 26.31
    See the 1 warning above.

    """
  scenarios.run(main, autostart: false, () => {
    write_file("forecast", forecast)
    write_file("crops", crops)
    expect run_command("forecast crops") == CommandResult { exit_code: 1, stdout: expected }
  })
}

test "a screen can make the first morning whole, and 24 to 0 allows no hour" with scenarios {
  crops = """
    name,target,dark_hours,lamp_output,lamp_kw,screen_from,screen_until
    Basil,12,6,0.6,20,20,7
    Dahlia,12,9,0.6,20,24,0
    """
  stdout = """
    Basil: a light target of 12 a day, and 6 dark hours a night
    Date            Lamps on  Screen closed  Dark that night         Sunlight  Lamplight  Short  Cost
    Night before                             Wed 00:00 to Wed 06:00
    Wed 2027-06-16  none      05:00-06:00    Wed 21:00 to Thu 03:00      23.2          0      0  0.00
    Total           0 hours   1 hour                                                             0.00
    Note: the last dark period ends after the forecast, and needs no sun or lamps until Thu 03:00.
    Note: giving dark_before may spare the first morning's sun or work hours.

    Dahlia: a light target of 12 a day, and 9 dark hours a night
    Date            Lamps on  Screen closed  Dark that night         Sunlight  Lamplight  Short  Cost
    Night before                             Wed 00:00 to Wed 05:00
    Wed 2027-06-16  none      none           Wed 21:00 to Thu 05:00      23.4          0      0  0.00
    Total           0 hours   0 hours                                                            0.00
    Warning: the sun leaves the night of Wed 2027-06-16 only 8 of the 9 dark hours.
    Note: the first morning has only 5 of the 9 dark hours, so the evening before has to be dark from Tue 20:00.
    Note: the last dark period ends after the forecast, and needs no sun or lamps until Thu 05:00.

    Total cost: 0.00
    See the 1 warning above.

    """
  expect_result([june_day(bright)], crops, CommandResult { exit_code: 1, stdout })
}

test "work hours that dark_before counts as dark are named" with scenarios {
  crops = """
    name,target,dark_hours,lamp_output,lamp_kw,dark_before,work_from,work_until
    Tomato,16,10,1,1,8,14,22
    Pepper,16,10,1,1,2,14,22
    """
  stdout = """
    Tomato: a light target of 16 a day, and 10 dark hours a night
    Date            Lamps on                  Dark that night         Sunlight  Lamplight  Short  Cost
    Night before                              Tue 16:00 to Wed 02:00
    Wed 2027-01-06  02:00-04:00, 16:00-22:00  Wed 22:00 to Thu 08:00         8          8      0  0.80
    Thu 2027-01-07  08:00-10:00, 16:00-22:00  Thu 22:00 to Fri 08:00         8          8      0  0.80
    Total           16 hours                                                                      1.60
    Note: the plan counts on darkness in the work hours 16:00-22:00 of the evening before.
    Note: the last dark period ends after the forecast, and needs no sun or lamps until Fri 08:00.

    Pepper: a light target of 16 a day, and 10 dark hours a night
    Date            Lamps on                  Dark that night         Sunlight  Lamplight  Short  Cost
    Night before                              Tue 22:00 to Wed 08:00
    Wed 2027-01-06  08:00-10:00, 16:00-22:00  Wed 22:00 to Thu 08:00         8          8      0  0.80
    Thu 2027-01-07  08:00-10:00, 16:00-22:00  Thu 22:00 to Fri 08:00         8          8      0  0.80
    Total           16 hours                                                                      1.60
    Note: the last dark period ends after the forecast, and needs no sun or lamps until Fri 08:00.

    Total cost: 3.20

    """
  expect_result(plain_days(), crops, CommandResult { exit_code: 0, stdout })
}

test "work hours in the dark evening that's asked for are named" with scenarios {
  crops = """
    name,target,dark_hours,lamp_output,lamp_kw,work_from,work_until
    Tomato,8,12,1,1,14,22
    """
  stdout = """
    Tomato: a light target of 8 a day, and 12 dark hours a night
    Date            Lamps on     Dark that night         Sunlight  Lamplight  Short  Cost
    Night before                 Wed 00:00 to Wed 08:00
    Wed 2027-01-06  16:00-20:00  Wed 20:00 to Thu 08:00         8          4      0  0.40
    Thu 2027-01-07  16:00-20:00  Thu 20:00 to Fri 08:00         8          4      0  0.40
    Total           8 hours                                                          0.80
    Note: the first morning has only 8 of the 12 dark hours, so the evening before has to be dark from Tue 20:00.
    Note: the plan counts on darkness in the work hours 20:00-22:00 of the evening before.
    Note: on Wed 2027-01-06, the crop has to stay dark in the work hours 20:00-22:00.
    Note: on Thu 2027-01-07, the crop has to stay dark in the work hours 20:00-22:00.
    Note: the last dark period ends after the forecast, and needs no sun or lamps until Fri 08:00.

    Total cost: 0.80

    """
  expect_result(plain_days(), crops, CommandResult { exit_code: 0, stdout })
}

test "a nameless column is pointed out if any of its cells isn't blank" with scenarios {
  crops = """
    name,target,dark_hours,lamp_output,lamp_kw,,bay,,
    Tomato,8,6,1,1,5,north, ,
    Pepper,8,6,1,1,,south,,14
    """
  stdout = """
    Tomato: a light target of 8 a day, and 6 dark hours a night
    Date            Lamps on  Dark that night         Sunlight  Lamplight  Short  Cost
    Night before              Wed 00:00 to Wed 06:00
    Wed 2027-01-06  none      Wed 16:00 to Wed 22:00         8          0      0  0.00
    Thu 2027-01-07  none      Thu 16:00 to Thu 22:00         8          0      0  0.00
    Total           0 hours                                                       0.00

    Pepper: a light target of 8 a day, and 6 dark hours a night
    Date            Lamps on  Dark that night         Sunlight  Lamplight  Short  Cost
    Night before              Wed 00:00 to Wed 06:00
    Wed 2027-01-06  none      Wed 16:00 to Wed 22:00         8          0      0  0.00
    Thu 2027-01-07  none      Thu 16:00 to Thu 22:00         8          0      0  0.00
    Total           0 hours                                                       0.00

    Note: the crops file's column 6 has no name, and isn't used.
    Note: the crops file's column "bay" isn't used.
    Note: the crops file's column 9 has no name, and isn't used.
    Total cost: 0.00

    """
  expect_result(plain_days(), crops, CommandResult { exit_code: 0, stdout })
}

test "a nameless column of the forecast gets no note" with scenarios {
  with_tool(plain_days(), [crop(8)], () => {
    write_file(
      "wider",
      forecast_csv(plain_days()).replace("\n", ",met\n").replace("price,met", "price,"),
    )
    expect run_command("wider crops") == run_command("forecast crops")
  })
}

test "dark_before is suggested if the first morning's work is dark without it" with scenarios {
  crops = """
    name,target,dark_hours,lamp_output,lamp_kw,dark_before,work_from,work_until
    Tomato,8,6,1,1,,5,14
    Pepper,8,6,1,1,0,5,14
    Kale,8,6,1,1,,6,14
    """
  stdout = """
    Tomato: a light target of 8 a day, and 6 dark hours a night
    Date            Lamps on     Dark that night         Sunlight  Lamplight  Short  Cost
    Night before                 Wed 00:00 to Wed 06:00
    Wed 2027-01-06  06:00-08:00  Wed 16:00 to Wed 22:00         8          2      0  0.20
    Thu 2027-01-07  05:00-08:00  Thu 16:00 to Thu 22:00         8          3      0  0.30
    Total           5 hours                                                          0.50
    Note: on Wed 2027-01-06, the crop has to stay dark in the work hours 05:00-06:00.
    Note: giving dark_before may spare the first morning's sun or work hours.

    Pepper: a light target of 8 a day, and 6 dark hours a night
    Date            Lamps on     Dark that night         Sunlight  Lamplight  Short  Cost
    Night before                 Wed 00:00 to Wed 06:00
    Wed 2027-01-06  06:00-08:00  Wed 16:00 to Wed 22:00         8          2      0  0.20
    Thu 2027-01-07  05:00-08:00  Thu 16:00 to Thu 22:00         8          3      0  0.30
    Total           5 hours                                                          0.50
    Note: on Wed 2027-01-06, the crop has to stay dark in the work hours 05:00-06:00.

    Kale: a light target of 8 a day, and 6 dark hours a night
    Date            Lamps on     Dark that night         Sunlight  Lamplight  Short  Cost
    Night before                 Wed 00:00 to Wed 06:00
    Wed 2027-01-06  06:00-08:00  Wed 16:00 to Wed 22:00         8          2      0  0.20
    Thu 2027-01-07  06:00-08:00  Thu 16:00 to Thu 22:00         8          2      0  0.20
    Total           4 hours                                                          0.40

    Total cost: 1.40

    """
  expect_result(plain_days(), crops, CommandResult { exit_code: 0, stdout })
}

test "if sun breaks up the first morning, its note names the whole dark period" with scenarios {
  days = days_with_glimmer(2)
  crops = """
    name,target,dark_hours,lamp_output,lamp_kw,work_from,work_until
    Tomato,8,12,1,1,,
    Pepper,8,12,1,1,5,15
    """
  stdout = """
    Tomato: a light target of 8 a day, and 12 dark hours a night
    Date            Lamps on  Dark that night         Sunlight  Lamplight  Short  Cost
    Night before              Wed 03:00 to Wed 08:00
    Wed 2027-01-06  none      Wed 16:00 to Thu 04:00     8.001          0      0  0.00
    Thu 2027-01-07  none      Thu 16:00 to Fri 04:00         8          0      0  0.00
    Total           0 hours                                                       0.00
    Note: sun breaks up the first morning, so the crop has to be dark from Tue 14:00 to Wed 02:00.
    Note: the last dark period ends after the forecast, and needs no sun or lamps until Fri 04:00.

    Pepper: a light target of 8 a day, and 12 dark hours a night
    Date            Lamps on     Dark that night         Sunlight  Lamplight  Short  Cost
    Night before                 Wed 03:00 to Wed 08:00
    Wed 2027-01-06  none         Wed 16:00 to Thu 04:00     8.001          0      0  0.00
    Thu 2027-01-07  05:00-08:00  Thu 16:00 to Fri 04:00         8          3      0  0.30
    Total           3 hours                                                          0.30
    Note: sun breaks up the first morning, so the crop has to be dark from Tue 14:00 to Wed 02:00.
    Note: the plan counts on darkness in the work hours 14:00-15:00 of the evening before.
    Note: on Wed 2027-01-06, the crop has to stay dark in the work hours 05:00-08:00.
    Note: the last dark period ends after the forecast, and needs no sun or lamps until Fri 04:00.
    Note: giving dark_before may spare the first morning's sun or work hours.

    Total cost: 0.30

    """
  expect_result(days, crops, CommandResult { exit_code: 0, stdout })
}

const example_forecast: [u8] = embed "../example/forecast.csv"

test "a screen stays open on a first morning that a dark evening alone would mend" with scenarios {
  crops = """
    name,target,dark_hours,lamp_output,lamp_kw,screen_from,screen_until
    Plain,9,13,0.54,25,,
    Screened,9,13,0.54,25,12,12
    """
  stdout = """
    Plain: a light target of 9 a day, and 13 dark hours a night
    Date            Lamps on                  Dark that night         Sunlight  Lamplight  Short    Cost
    Night before                              Wed 00:00 to Wed 08:00
    Wed 2027-01-06  10:00-15:00               Wed 16:00 to Thu 05:00       6.6        2.7      0   21.00
    Thu 2027-01-07  05:00-17:00, 18:00-19:00  Thu 19:00 to Fri 08:00      1.98       7.02      0   83.70
    Fri 2027-01-08  12:00-13:00               Fri 16:00 to Sat 05:00      8.58       0.54      0    3.38
    Total           19 hours                                                                      108.08
    Note: the first morning has only 8 of the 13 dark hours, so the evening before has to be dark from Tue 19:00.
    Note: the last dark period ends after the forecast, and needs no sun or lamps until Sat 05:00.

    Screened: a light target of 9 a day, and 13 dark hours a night
    Date            Lamps on     Screen closed  Dark that night         Sunlight  Lamplight  Short    Cost
    Night before                                Wed 00:00 to Wed 08:00
    Wed 2027-01-06  10:00-15:00  15:00-16:00    Wed 15:00 to Thu 04:00       6.4        2.7      0   21.00
    Thu 2027-01-07  04:00-17:00  none           Thu 17:00 to Fri 06:00      1.98       7.02      0   76.20
    Fri 2027-01-08  22:00-23:00  none           Fri 23:00 to Sat 12:00      8.58       0.54      0    2.93
    Total           19 hours     1 hour                                                             100.13
    Note: the first morning has only 8 of the 13 dark hours, so the evening before has to be dark from Tue 19:00.
    Note: the last dark period ends after the forecast, and needs no sun or lamps until Sat 12:00.
    Note: on the morning after the forecast, the screen has to be closed 08:00-12:00.

    Total cost: 208.20

    """
  expect_result(reference.forecast(example_forecast), crops, CommandResult { exit_code: 0, stdout })
}

test "the first night keeps its screen if it then fits, needs it anyway, or has dark_before"
    with scenarios {
  crops = """
    name,target,dark_hours,lamp_output,lamp_kw,dark_before,screen_from,screen_until
    Fits,4,10,1,1,,16,10
    Sixteen,4,16,1,1,,16,10
    Seventeen,4,17,1,1,,16,10
    Given,4,16,1,1,0,16,10
    Hopeless,4,23,1,1,,16,10
    """
  stdout = """
    Fits: a light target of 4 a day, and 10 dark hours a night
    Date            Lamps on  Screen closed  Dark that night         Sunlight  Lamplight  Short  Cost
    Night before                             Wed 00:00 to Wed 10:00
    Wed 2027-01-06  none      08:00-10:00    Wed 16:00 to Thu 02:00         6          0      0  0.00
    Total           0 hours   2 hours                                                            0.00
    Note: the last dark period ends after the forecast, and needs no sun or lamps until Thu 02:00.
    Note: giving dark_before may spare the first morning's sun or work hours.

    Sixteen: a light target of 4 a day, and 16 dark hours a night
    Date            Lamps on  Screen closed  Dark that night         Sunlight  Lamplight  Short  Cost
    Night before                             Wed 00:00 to Wed 08:00
    Wed 2027-01-06  none      none           Wed 16:00 to Thu 08:00         8          0      0  0.00
    Total           0 hours   0 hours                                                            0.00
    Note: the first morning has only 8 of the 16 dark hours, so the evening before has to be dark from Tue 16:00.
    Note: the last dark period ends after the forecast, and needs no sun or lamps until Thu 08:00.

    Seventeen: a light target of 4 a day, and 17 dark hours a night
    Date            Lamps on  Screen closed  Dark that night         Sunlight  Lamplight  Short  Cost
    Night before                             Wed 00:00 to Wed 10:00
    Wed 2027-01-06  none      08:00-10:00    Wed 16:00 to Thu 09:00         6          0      0  0.00
    Total           0 hours   2 hours                                                            0.00
    Note: the first morning has only 10 of the 17 dark hours, so the evening before has to be dark from Tue 17:00.
    Note: the last dark period ends after the forecast, and needs no sun or lamps until Thu 09:00.
    Note: on the morning after the forecast, the screen has to be closed 08:00-09:00.
    Note: giving dark_before may spare the first morning's sun or work hours.

    Given: a light target of 4 a day, and 16 dark hours a night
    Date            Lamps on  Screen closed  Dark that night         Sunlight  Lamplight  Short  Cost
    Night before                             Wed 00:00 to Wed 10:00
    Wed 2027-01-06  none      08:00-10:00    Wed 16:00 to Thu 08:00         6          0      0  0.00
    Total           0 hours   2 hours                                                            0.00
    Warning: the night before Wed 2027-01-06 has only 10 of the 16 dark hours.
    Note: the last dark period ends after the forecast, and needs no sun or lamps until Thu 08:00.

    Hopeless: a light target of 4 a day, and 23 dark hours a night
    Date            Lamps on  Screen closed  Dark that night         Sunlight  Lamplight  Short  Cost
    Night before                             Wed 00:00 to Wed 10:00
    Wed 2027-01-06  none      08:00-10:00    Wed 16:00 to Thu 10:00         6          0      0  0.00
    Total           0 hours   2 hours                                                            0.00
    Warning: the first morning has only 10 of the 23 dark hours, and no evening could make that up.
    Warning: the sun leaves the night of Wed 2027-01-06 only 18 of the 23 dark hours.
    Note: the last dark period ends after the forecast, and needs no sun or lamps until Thu 10:00.
    Note: on the morning after the forecast, the screen has to be closed 08:00-10:00.

    Total cost: 0.00
    See the 3 warnings above.

    """
  expect_result(plain_days()[..1], crops, CommandResult { exit_code: 1, stdout })
}

test "a plan that couldn't be printed exits with 3" with scenarios {
  with_tool([day(8, 16)], [crop(1)], () => {
    process = start_command("forecast crops")
    process.close_output()
    expect process.wait_for_exit(1m) == 3
  })
}

fn read_times(cell: Str) -> Hours {
  var hours = [false; 24]
  if cell == "none" { return hours }
  for run in cell.split_text(", ") {
    (some(start), some(end)) = (run[..2].to_int(), run[6..8].to_int()) else panic("not a run")
    for hour in start..end { hours[hour] = true }
  }

  hours
}

// Reads the lamp and screen hours back from one crop's part of the plan.
fn read_schedule(section: Str, day_count: Int) -> model.Schedule {
  lines = section.lines()
  var schedule = model.Schedule { lamps: [], screen: [] }
  for row in lines[3..][..day_count] {
    cells = row.split_text("  ").map(cell => cell.trim()).filter(cell => not cell.is_empty())
    schedule.lamps.push(read_times(cells[1]))
    schedule.screen.push(read_times(if lines[1].contains("Screen") { cells[2] } else { "none" }))
  }

  schedule.screen.push(read_times(section.cut_text("the screen has to be closed ").1 else "none"))
  schedule
}

// Several schedules may be equally good, so the lamp and screen hours are read from what was
// printed, and the model judges them. Everything else that's printed, and the exit code, has to
// follow from them.
fn expect_best_plan(
  printed: CommandResult,
  days: [Day],
  crops: [Crop],
  unused_columns: [UnusedColumn] = [],
) {
  sections = printed.stdout.split_text("\n\n").list()
  expect sections.size == crops.size + 1
  schedules = sections[..crops.size].map(section => read_schedule(section, days.size))
  for at, basil in crops {
    best = model.best_score(days, basil) else panic("lamps that stay off keep the darkness")
    expect model.best_score(days, basil, only: schedules[at]) == best
  }

  expect printed == printout.expected(days, crops, schedules, unused_columns)
}

test "what's printed is the model's best schedule, with its own figures" (seed: u64)
    with scenarios {
  var rng = random.new(seed)
  Greenhouse { days, crops } = random_greenhouse(edit rng)
  with_tool(days, crops, () => expect_best_plan(run_command("forecast crops"), days, crops))
}

test "what's printed for an awkward first night is the model's too" (seed: u64) with scenarios {
  var rng = random.new(seed)
  Greenhouse { days, crops } = random_first_night(edit rng)
  with_tool(days, crops, () => expect_best_plan(run_command("forecast crops"), days, crops))
}

// Returns the first night's longest darkness, for a grower who goes by one crop's part of the plan,
// and has the lights on in each work hour of the evening before that it doesn't name.
fn first_night_as_told(section: Str, today: Day, basil: Crop) -> Int {
  dark_from = if section.cut_text("has to be dark from Tue ").1 is some(rest) {
    rest[..2].to_int() else panic("not an hour")
  } else {
    24 - (basil.dark_before else 0)
  }

  named = section.cut_text("counts on darkness in the work hours ").1 else "none"
  unlit = read_times(named.cut('\n').0)
  model.Schedule { lamps, screen } = read_schedule(section, 1)
  evening = List
    .filled_by(12, at => at + 12)
    .map(hour => hour >= dark_from and (unlit[hour] or not basil.has_work_at(hour)))
  morning =
    List.filled_by(12, hour => not lamps[0][hour] and (screen[0][hour] or today.sun[hour] == 0))
  night = evening + morning
  night.split_where(is_dark => not is_dark).map(run => run.size).max() else 0
}

test "a grower who does just as the plan says gets a whole first night, or a warning" (seed: u64)
    with scenarios {
  var rng = random.new(seed)
  Greenhouse { days, crops } = random_first_night(edit rng)
  with_tool(days, crops, () => {
    printed = run_command("forecast crops")
    sections = printed.stdout.split_text("\n\n").list()
    for at, basil in crops {
      is_warned = ["Warning: the night before", "Warning: the first morning"].any(
        words => sections[at].contains(words)
      )
      expect is_warned == (first_night_as_told(sections[at], days[0], basil) < basil.dark_hours)
    }
  })
}

test "a night that's an hour short exits with 1, whichever crop it's for" with scenarios {
  days = [day(4, 22)]
  dark_hours = each(6, 7)
  var crops = [crop(0), Crop { ..crop(0), name: "Kale" }]
  crops[each(0, 1)].dark_hours = dark_hours
  with_tool(days, crops, () => {
    printed = run_command("forecast crops")
    expect printed.exit_code == dark_hours - 6
    expect_best_plan(printed, days, crops)
  })
}

test "the largest numbers are printed in full" with scenarios {
  var today = day(0, 0, price: each(1_000_000_000, -1_000_000_000))
  for hour in 0..each(0, 24) { today.sun[hour] = 1_000_000_000 }
  largest = Crop {
    ..crop(1_000_000_000),
    lamp_output: each(0.000001, 1_000_000_000),
    lamp_kw: 1_000_000,
  }

  crops = [
    largest,
    Crop { ..largest, name: "Kale" },
    screened(Crop { ..largest, name: "Mum", dark_hours: 24 }, 12, 12),
  ]
  with_tool([today], crops, () => expect_best_plan(run_command("forecast crops"), [today], crops))
}

// A column of a file that has three crops.
data Column { name: Text, cells: List<Text> }

fn same_for_all(name: Str, cell: Text) -> Column { Column { name, cells: List.filled(3, cell) } }

const odd_cells: List<Text> = ["2", "0", "", "", " ", "\u{a0}", "\"\""]

// The columns that a crop needs and some others, in any order. The others' names are near misses,
// blank, or unsafe to print.
fn random_columns(edit rng: random.Rng) -> List<Column> {
  var columns: List<Column> = [
    Column { name: "name", cells: ["Mum", "Kale", "Mint"] },
    same_for_all("target", "7"),
    same_for_all("dark_hours", "13"),
    same_for_all("lamp_output", "0.54"),
    same_for_all("lamp_kw", "25"),
  ]
  others = [
    "dark_before",
    "dark before",
    "dark_befor",
    "dark_before_",
    "dark_hour",
    "screen",
    "screen from",
    "work",
    "work_to",
    "names",
    "lamp_\u{212a}w",
    "price",
    "Größe",
    "a\tb\u{1b}[2J",
    "",
    "",
  ]
  for name in others {
    cells = List.filled_by(3, _ => odd_cells[rng.below(odd_cells.size)])
    if rng.below(4) == 0 { columns.push(Column { name, cells }) }
  }

  if rng.below(2) == 0 {
    columns.push(same_for_all("screen_from", "15"))
    columns.push(same_for_all("screen_until", "9"))
  }

  if rng.below(2) == 0 {
    columns.push(same_for_all("work_from", "6"))
    columns.push(same_for_all("work_until", "14"))
  }

  for edit column in columns {
    if rng.below(3) == 0 { column.name = column.name.upper_ascii() }
  }

  rng.shuffle(edit columns)
  columns
}

fn run_with_columns(columns: [Column]) -> CommandResult {
  header = columns.map(column => " {column.name}\u{a0}").join(",")
  rows = List.filled_by(3, row => columns.map(column => column.cells[row]).join(","))
  write_file("crops", "{header}\n{rows.join("\n")}\n")
  run_command("forecast crops")
}

// This doesn't know which columns are used. They're the ones that are refused when they're full
// of nonsense.
test "each column that holds anything is used or pointed out, and the note changes nothing else" (
  seed: u64,
) with scenarios {
  var rng = random.new(seed)
  columns = random_columns(edit rng)
  with_tool([winter_day()], [], () => {
    printed = run_with_columns(columns)
    var used = List<Column>(), notes = ""
    for at, column in columns {
      var spoiled = copy columns
      spoiled[at] = same_for_all(column.name, "nonsense")
      if run_with_columns(spoiled).exit_code == 2 {
        used.push(column)
      } else if column.name != "" {
        name = printf.replace_control_chars(column.name)
        notes.add("Note: the crops file's column \"{name}\" isn't used.\n")
      } else if column.cells.any(cell => cell is "2" | "0") {
        notes.add("Note: the crops file's column {at + 1} has no name, and isn't used.\n")
      }
    }

    plain = run_with_columns(used)
    expect plain.exit_code <= 1 and not plain.stdout.contains("isn't used")
    expect printed == CommandResult {
      ..plain,
      stdout: plain.stdout.replace("Total cost:", "{notes}Total cost:"),
    }
  })
}

type Edit = replace(u8) | insert(u8) | delete | cut_off

fn damage(edit bytes: List<u8>, at: Int, change: Edit) {
  match change {
    :replace(byte) => bytes[at] = byte
    :insert(byte) => bytes.insert(at, byte)
    :delete => { _ = bytes.remove(at) }
    :cut_off => bytes.truncate(at)
  }
}

fn expect_refusal(printed: CommandResult, file: Str, fault: reference.Fault) {
  expect (printed.exit_code, printed.stdout) == (2, "")
  expect printed.stderr.starts_with("lightplan: {file}: ") and fault.is_named_in(printed.stderr)
}

// Damage can leave a good file with other numbers in it, so the reference reader says which it is.
fn expect_plan_or_refusal(forecast: [u8], crops: [u8]) {
  write_file("forecast", forecast)
  write_file("crops", crops)
  printed = run_command("forecast crops")
  days = reference.forecast(forecast) catch fault {
    return expect_refusal(printed, "forecast", fault)
  }

  read = reference.crops(crops) catch fault { return expect_refusal(printed, "crops", fault) }
  expect_best_plan(printed, days, read, reference.unused_columns(crops))
}

// The bytes that mean something in a file, and a few that can't be in one.
const telling_bytes: List<u8> = concat(["0129.-+eE,\"\n\r x", [0, 0xa0]])

test "a damaged file is refused at its fault, or planned for just what it now says" (
  seed: u64,
  any_byte: u8,
  is_forecast: Bool,
) with scenarios {
  var rng = random.new(seed)
  Greenhouse { days, crops } = random_greenhouse(edit rng)
  var files = [forecast_csv(days).into_bytes(), crops_csv(crops).into_bytes()]
  edit damaged = files[if is_forecast { 0 } else { 1 }]
  for _ in 0..[1, 1, 2, 3][rng.below(4)] {
    if damaged.is_empty() { break }
    byte = if rng.below(4) == 0 { any_byte } else { telling_bytes[rng.below(telling_bytes.size)] }
    edits: List<Edit> = [
      :replace(byte),
      :replace(byte),
      :insert(byte),
      :insert(byte),
      :delete,
      :cut_off,
    ]
    damage(edit damaged, rng.below(damaged.size), edits[rng.below(edits.size)])
  }

  scenarios.run(main, autostart: false, () => expect_plan_or_refusal(files[0], files[1]))
}

// Returns the file as it would be after each single edit to its first three lines or its last.
fn single_edits(good: [u8]) -> List<List<u8>> {
  lines = good.split_inclusive('\n').list()
  edits: List<Edit> = [:delete, :cut_off]
  var files = List<List<u8>>()
  for at in 0..good.size {
    if lines[..3].sum(line => line.size) <= at < good.size - lines[lines.size - 1].size { continue }
    for change in edits + telling_bytes.flat_map(byte => [Edit.replace(byte), :insert(byte)]) {
      var damaged = copy good
      damage(edit damaged, at, change)
      files.push(damaged)
    }
  }

  files
}

fn expect_same_reading<T: Owned + Equal + Copy>(
  good: Str,
  real: fn(Str) -> T fails input.Invalid,
  plain: fn([u8]) -> T fails reference.Fault,
) {
  for file in single_edits(good) {
    wanted = plain(file) catch fault {
      message = {
        _ = real(input.decode(file))
        "it was accepted"
      } catch e {
        e.message
      }

      expect fault.is_named_in(message)
      continue
    }

    expect real(input.decode(file)) == wanted
  }
}

test "after any single edit, a forecast reads as the reference reads it" {
  expect_same_reading(
    forecast_csv([day(8, 16, price: 0.25)]),
    input.read_forecast,
    reference.forecast,
  )
}

test "after any single edit, a crops file reads as the reference reads it" {
  // After the blank line, the second crop's line isn't its row's number. A name that takes two
  // lines is refused, unless the edit mends it.
  file = crops_header
    + "\"K{each("", "\n")}\",12.5,8,0.000001,100000,2,,,5,14\n\n"
    + "\"K2\",9,14,1e2,1,,21,1,,\n"
  expect_same_reading(file, input.read_crops, bytes => input.CropsFile {
    crops: reference.crops(bytes),
    unused_columns: reference.unused_columns(bytes),
  })
}
