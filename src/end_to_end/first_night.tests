// Runs the command for first nights that depend on the evening before the forecast.
import random
import server/scenarios { CommandResult, run_command }
import ../greenhouse { Crop, Day }
import ../main { expect_result, with_tool }
import ../model
import ../read_back { expect_best_plan, read_schedule, read_times }
import ../reference
import ../samples {
  Greenhouse, bright, day, days_with_glimmer, june_day, plain_days, random_first_night,
}

const example_forecast: [u8] = embed "../../example/forecast.csv"

// Returns the first night's longest darkness, for a grower who goes by one crop's part of the plan,
// and has the lights on in each work hour of the evening before that it doesn't name.
fn first_night_as_told(section: Str, today: Day, basil: Crop) -> Int {
  dark_from = if section.cut_text("has to be dark from Tue ").1 is some(rest) {
    rest[..2].to_int() else panic("not an hour")
  } else {
    24 - (basil.dark_before else 0)
  }

  named = section.cut_text("counts on darkness in the work hours ").1 else "none"
  unlit = read_times(named.cut('\n').0)
  model.Schedule { lamps, screen } = read_schedule(section, 1)
  evening = List
    .filled_by(12, at => at + 12)
    .map(hour => hour >= dark_from and (unlit[hour] or not basil.has_work_at(hour)))
  morning =
    List.filled_by(12, hour => not lamps[0][hour] and (screen[0][hour] or today.sun[hour] == 0))
  night = evening + morning
  night.split_where(is_dark => not is_dark).map(run => run.size).max() else 0
}

test "a first night needs an evening, is short despite dark_before, fits, or is beyond help"
    with scenarios {
  crops = """
    name,target,dark_hours,lamp_output,lamp_kw,dark_before
    Asked,8,8,1,1,
    Told,8,8,1,1,0
    Whole,8,8,1,1,8
    Hopeless,8,13,1,1,
    """
  stdout = """
    Asked: a light target of 8 a day, and 8 dark hours a night
    Date            Lamps on  Dark that night         Sunlight  Lamplight  Short  Cost
    Night before              none
    Wed 2027-01-06  none      Wed 16:00 to Thu 00:00        16          0      0  0.00
    Total           0 hours                                                       0.00
    Note: the first morning has only 0 of the 8 dark hours, so the evening before has to be dark from Tue 16:00.

    Told: a light target of 8 a day, and 8 dark hours a night
    Date            Lamps on  Dark that night         Sunlight  Lamplight  Short  Cost
    Night before              none
    Wed 2027-01-06  none      Wed 16:00 to Thu 00:00        16          0      0  0.00
    Total           0 hours                                                       0.00
    Warning: the night before Wed 2027-01-06 has only 0 of the 8 dark hours.

    Whole: a light target of 8 a day, and 8 dark hours a night
    Date            Lamps on  Dark that night         Sunlight  Lamplight  Short  Cost
    Night before              Tue 16:00 to Wed 00:00
    Wed 2027-01-06  none      Wed 16:00 to Thu 00:00        16          0      0  0.00
    Total           0 hours                                                       0.00

    Hopeless: a light target of 8 a day, and 13 dark hours a night
    Date            Lamps on  Dark that night         Sunlight  Lamplight  Short  Cost
    Night before              none
    Wed 2027-01-06  none      Wed 16:00 to Thu 00:00        16          0      0  0.00
    Total           0 hours                                                       0.00
    Warning: the first morning has only 0 of the 13 dark hours, and no evening could make that up.
    Warning: the sun leaves the night of Wed 2027-01-06 only 8 of the 13 dark hours.

    Total cost: 0.00
    See the 3 warnings above.

    """
  expect_result([day(0, 16, price: 0.1)], crops, CommandResult { exit_code: 1, stdout })
}

test "dark_before is suggested if the first morning's work is dark without it" with scenarios {
  crops = """
    name,target,dark_hours,lamp_output,lamp_kw,dark_before,work_from,work_until
    Tomato,8,6,1,1,,5,14
    Pepper,8,6,1,1,0,5,14
    Kale,8,6,1,1,,6,14
    """
  stdout = """
    Tomato: a light target of 8 a day, and 6 dark hours a night
    Date            Lamps on     Dark that night         Sunlight  Lamplight  Short  Cost
    Night before                 Wed 00:00 to Wed 06:00
    Wed 2027-01-06  06:00-08:00  Wed 16:00 to Wed 22:00         8          2      0  0.20
    Thu 2027-01-07  05:00-08:00  Thu 16:00 to Thu 22:00         8          3      0  0.30
    Total           5 hours                                                          0.50
    Note: on Wed 2027-01-06, the crop has to stay dark in the work hours 05:00-06:00.
    Note: giving dark_before may spare the first morning's sun or work hours.

    Pepper: a light target of 8 a day, and 6 dark hours a night
    Date            Lamps on     Dark that night         Sunlight  Lamplight  Short  Cost
    Night before                 Wed 00:00 to Wed 06:00
    Wed 2027-01-06  06:00-08:00  Wed 16:00 to Wed 22:00         8          2      0  0.20
    Thu 2027-01-07  05:00-08:00  Thu 16:00 to Thu 22:00         8          3      0  0.30
    Total           5 hours                                                          0.50
    Note: on Wed 2027-01-06, the crop has to stay dark in the work hours 05:00-06:00.

    Kale: a light target of 8 a day, and 6 dark hours a night
    Date            Lamps on     Dark that night         Sunlight  Lamplight  Short  Cost
    Night before                 Wed 00:00 to Wed 06:00
    Wed 2027-01-06  06:00-08:00  Wed 16:00 to Wed 22:00         8          2      0  0.20
    Thu 2027-01-07  06:00-08:00  Thu 16:00 to Thu 22:00         8          2      0  0.20
    Total           4 hours                                                          0.40

    Total cost: 1.40

    """
  expect_result(plain_days(), crops, CommandResult { exit_code: 0, stdout })
}

test "if sun breaks up the first morning, its note names the whole dark period" with scenarios {
  days = days_with_glimmer(2)
  crops = """
    name,target,dark_hours,lamp_output,lamp_kw,work_from,work_until
    Tomato,8,12,1,1,,
    Pepper,8,12,1,1,5,15
    """
  stdout = """
    Tomato: a light target of 8 a day, and 12 dark hours a night
    Date            Lamps on  Dark that night         Sunlight  Lamplight  Short  Cost
    Night before              Wed 03:00 to Wed 08:00
    Wed 2027-01-06  none      Wed 16:00 to Thu 04:00     8.001          0      0  0.00
    Thu 2027-01-07  none      Thu 16:00 to Fri 04:00         8          0      0  0.00
    Total           0 hours                                                       0.00
    Note: sun breaks up the first morning, so the crop has to be dark from Tue 14:00 to Wed 02:00.
    Note: the last dark period ends after the forecast, and needs no sun or lamps until Fri 04:00.

    Pepper: a light target of 8 a day, and 12 dark hours a night
    Date            Lamps on     Dark that night         Sunlight  Lamplight  Short  Cost
    Night before                 Wed 03:00 to Wed 08:00
    Wed 2027-01-06  none         Wed 16:00 to Thu 04:00     8.001          0      0  0.00
    Thu 2027-01-07  05:00-08:00  Thu 16:00 to Fri 04:00         8          3      0  0.30
    Total           3 hours                                                          0.30
    Note: sun breaks up the first morning, so the crop has to be dark from Tue 14:00 to Wed 02:00.
    Note: the plan counts on darkness in the work hours 14:00-15:00 of the evening before.
    Note: on Wed 2027-01-06, the crop has to stay dark in the work hours 05:00-08:00.
    Note: the last dark period ends after the forecast, and needs no sun or lamps until Fri 04:00.
    Note: giving dark_before may spare the first morning's sun or work hours.

    Total cost: 0.30

    """
  expect_result(days, crops, CommandResult { exit_code: 0, stdout })
}

test "a screen can make the first morning whole, and 24 to 0 allows no hour" with scenarios {
  crops = """
    name,target,dark_hours,lamp_output,lamp_kw,screen_from,screen_until
    Basil,12,6,0.6,20,20,7
    Dahlia,12,9,0.6,20,24,0
    """
  stdout = """
    Basil: a light target of 12 a day, and 6 dark hours a night
    Date            Lamps on  Screen closed  Dark that night         Sunlight  Lamplight  Short  Cost
    Night before                             Wed 00:00 to Wed 06:00
    Wed 2027-06-16  none      05:00-06:00    Wed 21:00 to Thu 03:00      23.2          0      0  0.00
    Total           0 hours   1 hour                                                             0.00
    Note: the last dark period ends after the forecast, and needs no sun or lamps until Thu 03:00.
    Note: giving dark_before may spare the first morning's sun or work hours.

    Dahlia: a light target of 12 a day, and 9 dark hours a night
    Date            Lamps on  Screen closed  Dark that night         Sunlight  Lamplight  Short  Cost
    Night before                             Wed 00:00 to Wed 05:00
    Wed 2027-06-16  none      none           Wed 21:00 to Thu 05:00      23.4          0      0  0.00
    Total           0 hours   0 hours                                                            0.00
    Warning: the sun leaves the night of Wed 2027-06-16 only 8 of the 9 dark hours.
    Note: the first morning has only 5 of the 9 dark hours, so the evening before has to be dark from Tue 20:00.
    Note: the last dark period ends after the forecast, and needs no sun or lamps until Thu 05:00.

    Total cost: 0.00
    See the 1 warning above.

    """
  expect_result([june_day(bright)], crops, CommandResult { exit_code: 1, stdout })
}

test "a screen stays open on a first morning that a dark evening alone would mend" with scenarios {
  crops = """
    name,target,dark_hours,lamp_output,lamp_kw,screen_from,screen_until
    Plain,9,13,0.54,25,,
    Screened,9,13,0.54,25,12,12
    """
  stdout = """
    Plain: a light target of 9 a day, and 13 dark hours a night
    Date            Lamps on                  Dark that night         Sunlight  Lamplight  Short    Cost
    Night before                              Wed 00:00 to Wed 08:00
    Wed 2027-01-06  10:00-15:00               Wed 16:00 to Thu 05:00       6.6        2.7      0   21.00
    Thu 2027-01-07  05:00-17:00, 18:00-19:00  Thu 19:00 to Fri 08:00      1.98       7.02      0   83.70
    Fri 2027-01-08  12:00-13:00               Fri 16:00 to Sat 05:00      8.58       0.54      0    3.38
    Total           19 hours                                                                      108.08
    Note: the first morning has only 8 of the 13 dark hours, so the evening before has to be dark from Tue 19:00.
    Note: the last dark period ends after the forecast, and needs no sun or lamps until Sat 05:00.

    Screened: a light target of 9 a day, and 13 dark hours a night
    Date            Lamps on     Screen closed  Dark that night         Sunlight  Lamplight  Short    Cost
    Night before                                Wed 00:00 to Wed 08:00
    Wed 2027-01-06  10:00-15:00  15:00-16:00    Wed 15:00 to Thu 04:00       6.4        2.7      0   21.00
    Thu 2027-01-07  04:00-17:00  none           Thu 17:00 to Fri 06:00      1.98       7.02      0   76.20
    Fri 2027-01-08  22:00-23:00  none           Fri 23:00 to Sat 12:00      8.58       0.54      0    2.93
    Total           19 hours     1 hour                                                             100.13
    Note: the first morning has only 8 of the 13 dark hours, so the evening before has to be dark from Tue 19:00.
    Note: the last dark period ends after the forecast, and needs no sun or lamps until Sat 12:00.
    Note: on the morning after the forecast, the screen has to be closed 08:00-12:00.

    Total cost: 208.20

    """
  expect_result(reference.forecast(example_forecast), crops, CommandResult { exit_code: 0, stdout })
}

test "the first night keeps its screen if it then fits, needs it anyway, or has dark_before"
    with scenarios {
  crops = """
    name,target,dark_hours,lamp_output,lamp_kw,dark_before,screen_from,screen_until
    Fits,4,10,1,1,,16,10
    Sixteen,4,16,1,1,,16,10
    Seventeen,4,17,1,1,,16,10
    Given,4,16,1,1,0,16,10
    Hopeless,4,23,1,1,,16,10
    """
  stdout = """
    Fits: a light target of 4 a day, and 10 dark hours a night
    Date            Lamps on  Screen closed  Dark that night         Sunlight  Lamplight  Short  Cost
    Night before                             Wed 00:00 to Wed 10:00
    Wed 2027-01-06  none      08:00-10:00    Wed 16:00 to Thu 02:00         6          0      0  0.00
    Total           0 hours   2 hours                                                            0.00
    Note: the last dark period ends after the forecast, and needs no sun or lamps until Thu 02:00.
    Note: giving dark_before may spare the first morning's sun or work hours.

    Sixteen: a light target of 4 a day, and 16 dark hours a night
    Date            Lamps on  Screen closed  Dark that night         Sunlight  Lamplight  Short  Cost
    Night before                             Wed 00:00 to Wed 08:00
    Wed 2027-01-06  none      none           Wed 16:00 to Thu 08:00         8          0      0  0.00
    Total           0 hours   0 hours                                                            0.00
    Note: the first morning has only 8 of the 16 dark hours, so the evening before has to be dark from Tue 16:00.
    Note: the last dark period ends after the forecast, and needs no sun or lamps until Thu 08:00.

    Seventeen: a light target of 4 a day, and 17 dark hours a night
    Date            Lamps on  Screen closed  Dark that night         Sunlight  Lamplight  Short  Cost
    Night before                             Wed 00:00 to Wed 10:00
    Wed 2027-01-06  none      08:00-10:00    Wed 16:00 to Thu 09:00         6          0      0  0.00
    Total           0 hours   2 hours                                                            0.00
    Note: the first morning has only 10 of the 17 dark hours, so the evening before has to be dark from Tue 17:00.
    Note: the last dark period ends after the forecast, and needs no sun or lamps until Thu 09:00.
    Note: on the morning after the forecast, the screen has to be closed 08:00-09:00.
    Note: giving dark_before may spare the first morning's sun or work hours.

    Given: a light target of 4 a day, and 16 dark hours a night
    Date            Lamps on  Screen closed  Dark that night         Sunlight  Lamplight  Short  Cost
    Night before                             Wed 00:00 to Wed 10:00
    Wed 2027-01-06  none      08:00-10:00    Wed 16:00 to Thu 08:00         6          0      0  0.00
    Total           0 hours   2 hours                                                            0.00
    Warning: the night before Wed 2027-01-06 has only 10 of the 16 dark hours.
    Note: the last dark period ends after the forecast, and needs no sun or lamps until Thu 08:00.

    Hopeless: a light target of 4 a day, and 23 dark hours a night
    Date            Lamps on  Screen closed  Dark that night         Sunlight  Lamplight  Short  Cost
    Night before                             Wed 00:00 to Wed 10:00
    Wed 2027-01-06  none      08:00-10:00    Wed 16:00 to Thu 10:00         6          0      0  0.00
    Total           0 hours   2 hours                                                            0.00
    Warning: the first morning has only 10 of the 23 dark hours, and no evening could make that up.
    Warning: the sun leaves the night of Wed 2027-01-06 only 18 of the 23 dark hours.
    Note: the last dark period ends after the forecast, and needs no sun or lamps until Thu 10:00.
    Note: on the morning after the forecast, the screen has to be closed 08:00-10:00.

    Total cost: 0.00
    See the 3 warnings above.

    """
  expect_result(plain_days()[..1], crops, CommandResult { exit_code: 1, stdout })
}

test "giving dark_before can close a screen that would have stayed open" with scenarios {
  var today = day(8, 16, price: 0.1)
  today.prices[8] = 0.02
  today.prices[9] = 0.03
  crops = """
    name,target,dark_hours,lamp_output,lamp_kw,dark_before,screen_from,screen_until,work_from,work_until
    Open,10,13,1,1,,16,10,7,14
    Closed,10,13,1,1,3,16,10,7,14
    """
  stdout = """
    Open: a light target of 10 a day, and 13 dark hours a night
    Date            Lamps on     Screen closed  Dark that night         Sunlight  Lamplight  Short  Cost
    Night before                                Wed 00:00 to Wed 08:00
    Wed 2027-01-06  08:00-10:00  none           Wed 16:00 to Thu 05:00         8          2      0  0.05
    Total           2 hours      0 hours                                                            0.05
    Note: the first morning has only 8 of the 13 dark hours, so the evening before has to be dark from Tue 19:00.
    Note: on Wed 2027-01-06, the crop has to stay dark in the work hours 07:00-08:00.
    Note: the last dark period ends after the forecast, and needs no sun or lamps until Thu 05:00.
    Note: giving dark_before may spare the first morning's sun or work hours.

    Closed: a light target of 10 a day, and 13 dark hours a night
    Date            Lamps on     Screen closed  Dark that night         Sunlight  Lamplight  Short  Cost
    Night before                                Tue 21:00 to Wed 10:00
    Wed 2027-01-06  10:00-14:00  08:00-10:00    Wed 16:00 to Thu 05:00         6          4      0  0.40
    Total           4 hours      2 hours                                                            0.40
    Note: on Wed 2027-01-06, the crop has to stay dark in the work hours 07:00-10:00.
    Note: the last dark period ends after the forecast, and needs no sun or lamps until Thu 05:00.

    Total cost: 0.45

    """
  expect_result([today], crops, CommandResult { exit_code: 0, stdout })
}

test "work hours that dark_before counts as dark are named" with scenarios {
  crops = """
    name,target,dark_hours,lamp_output,lamp_kw,dark_before,work_from,work_until
    Tomato,16,10,1,1,8,14,22
    Pepper,16,10,1,1,2,14,22
    """
  stdout = """
    Tomato: a light target of 16 a day, and 10 dark hours a night
    Date            Lamps on                  Dark that night         Sunlight  Lamplight  Short  Cost
    Night before                              Tue 16:00 to Wed 02:00
    Wed 2027-01-06  02:00-04:00, 16:00-22:00  Wed 22:00 to Thu 08:00         8          8      0  0.80
    Thu 2027-01-07  08:00-10:00, 16:00-22:00  Thu 22:00 to Fri 08:00         8          8      0  0.80
    Total           16 hours                                                                      1.60
    Note: the plan counts on darkness in the work hours 16:00-22:00 of the evening before.
    Note: the last dark period ends after the forecast, and needs no sun or lamps until Fri 08:00.

    Pepper: a light target of 16 a day, and 10 dark hours a night
    Date            Lamps on                  Dark that night         Sunlight  Lamplight  Short  Cost
    Night before                              Tue 22:00 to Wed 08:00
    Wed 2027-01-06  08:00-10:00, 16:00-22:00  Wed 22:00 to Thu 08:00         8          8      0  0.80
    Thu 2027-01-07  08:00-10:00, 16:00-22:00  Thu 22:00 to Fri 08:00         8          8      0  0.80
    Total           16 hours                                                                      1.60
    Note: the last dark period ends after the forecast, and needs no sun or lamps until Fri 08:00.

    Total cost: 3.20

    """
  expect_result(plain_days(), crops, CommandResult { exit_code: 0, stdout })
}

test "work hours in the dark evening that's asked for are named" with scenarios {
  crops = """
    name,target,dark_hours,lamp_output,lamp_kw,work_from,work_until
    Tomato,8,12,1,1,14,22
    """
  stdout = """
    Tomato: a light target of 8 a day, and 12 dark hours a night
    Date            Lamps on     Dark that night         Sunlight  Lamplight  Short  Cost
    Night before                 Wed 00:00 to Wed 08:00
    Wed 2027-01-06  16:00-20:00  Wed 20:00 to Thu 08:00         8          4      0  0.40
    Thu 2027-01-07  16:00-20:00  Thu 20:00 to Fri 08:00         8          4      0  0.40
    Total           8 hours                                                          0.80
    Note: the first morning has only 8 of the 12 dark hours, so the evening before has to be dark from Tue 20:00.
    Note: the plan counts on darkness in the work hours 20:00-22:00 of the evening before.
    Note: on Wed 2027-01-06, the crop has to stay dark in the work hours 20:00-22:00.
    Note: on Thu 2027-01-07, the crop has to stay dark in the work hours 20:00-22:00.
    Note: the last dark period ends after the forecast, and needs no sun or lamps until Fri 08:00.

    Total cost: 0.80

    """
  expect_result(plain_days(), crops, CommandResult { exit_code: 0, stdout })
}

test "the first night's notes come before the others, and its advice after them" with scenarios {
  crops = """
    name,target,dark_hours,lamp_output,lamp_kw,screen_from,screen_until,work_from,work_until
    Mum,9,14,1,1,18,8,6,19
    """
  stdout = """
    Mum: a light target of 9 a day, and 14 dark hours a night
    Date            Lamps on  Screen closed             Dark that night         Sunlight  Lamplight  Short  Cost
    Night before                                        Wed 00:00 to Wed 08:00
    Wed 2027-01-06  none      05:00-08:00, 18:00-21:00  Wed 18:00 to Thu 08:00        10          0      0  0.00
    Total           0 hours   6 hours                                                                       0.00
    Note: the first morning has only 8 of the 14 dark hours, so the evening before has to be dark from Tue 18:00.
    Note: the plan counts on darkness in the work hours 18:00-19:00 of the evening before.
    Note: on Wed 2027-01-06, the crop has to stay dark in the work hours 06:00-08:00, 18:00-19:00.
    Note: on the morning after the forecast, the crop has to stay dark in the work hours 06:00-08:00.
    Note: the last dark period ends after the forecast, and needs no sun or lamps until Thu 08:00.
    Note: on the morning after the forecast, the screen has to be closed 05:00-08:00.
    Note: giving dark_before may spare the first morning's sun or work hours.

    Total cost: 0.00

    """
  expect_result([day(5, 21, price: 0.1)], crops, CommandResult { exit_code: 0, stdout })
}

test "what's printed for an awkward first night is the model's too" (seed: u64) with scenarios {
  var rng = random.new(seed)
  Greenhouse { days, crops } = random_first_night(edit rng)
  with_tool(days, crops, () => expect_best_plan(run_command("forecast crops"), days, crops))
}

test "a grower who does just as the plan says gets a whole first night, or a warning" (seed: u64)
    with scenarios {
  var rng = random.new(seed)
  Greenhouse { days, crops } = random_first_night(edit rng)
  with_tool(days, crops, () => {
    printed = run_command("forecast crops")
    sections = printed.stdout.split_text("\n\n").list()
    for at, basil in crops {
      is_warned = ["Warning: the night before", "Warning: the first morning"].any(
        words => sections[at].contains(words)
      )
      expect is_warned == (first_night_as_told(sections[at], days[0], basil) < basil.dark_hours)
    }
  })
}
