// Runs the command for crops that have a blackout screen.
import server/scenarios { CommandResult }
import ../greenhouse { Day }
import ../main { expect_result }
import ../samples { bright, dull, in_a_row, june_day, winter_day }

// Returns `today`, and then a day with the same sun and slightly dearer power.
fn with_dearer_day(today: Day) -> List<Day> {
  var next = today
  for hour in 0..24 { next.prices[hour] += 0.005 }
  next.prices[2] = 0.084
  in_a_row([today, next])
}

test "the screen gives a summer night its whole dark period" with scenarios {
  crops = """
    name,target,dark_hours,lamp_output,lamp_kw,dark_before,screen_from,screen_until
    Mum,9,13,0.54,25,6,17,8
    """
  stdout = """
    Mum: a light target of 9 a day, and 13 dark hours a night
    Date            Lamps on  Screen closed             Dark that night         Sunlight  Lamplight  Short  Cost
    Night before                                        Tue 18:00 to Wed 07:00
    Wed 2027-06-16  none      05:00-07:00, 18:00-21:00  Wed 18:00 to Thu 07:00      21.7          0      0  0.00
    Thu 2027-06-17  none      05:00-07:00, 18:00-21:00  Thu 18:00 to Fri 07:00      21.7          0      0  0.00
    Total           0 hours   10 hours                                                                      0.00
    Note: the last dark period ends after the forecast, and needs no sun or lamps until Fri 07:00.
    Note: on the morning after the forecast, the screen has to be closed 05:00-07:00.

    Total cost: 0.00

    """
  expect_result(with_dearer_day(june_day(bright)), crops, CommandResult { exit_code: 0, stdout })
}

test "lamps make up the sun that's shut out, and a crop with no screen has no column"
    with scenarios {
  crops = """
    name,target,dark_hours,lamp_output,lamp_kw,screen_from,screen_until
    Mum,9,13,0.54,25,17,8
    Lettuce,9,5,0.65,30,,
    """
  stdout = """
    Mum: a light target of 9 a day, and 13 dark hours a night
    Date            Lamps on     Screen closed             Dark that night         Sunlight  Lamplight  Short   Cost
    Night before                                           Wed 00:00 to Wed 08:00
    Wed 2027-06-16  11:00-15:00  05:00-08:00, 18:00-21:00  Wed 18:00 to Thu 07:00      7.25       2.16      0  11.55
    Thu 2027-06-17  12:00-14:00  05:00-07:00, 19:00-21:00  Thu 19:00 to Fri 08:00      7.95       1.08      0   5.78
    Total           6 hours      10 hours                                                                      17.33
    Note: the first morning has only 8 of the 13 dark hours, so the evening before has to be dark from Tue 19:00.
    Note: the last dark period ends after the forecast, and needs no sun or lamps until Fri 08:00.
    Note: on the morning after the forecast, the screen has to be closed 05:00-08:00.
    Note: giving dark_before may spare the first morning's sun or work hours.

    Lettuce: a light target of 9 a day, and 5 dark hours a night
    Date            Lamps on     Dark that night         Sunlight  Lamplight  Short  Cost
    Night before                 Wed 00:00 to Wed 05:00
    Wed 2027-06-16  05:00-06:00  Wed 21:00 to Thu 02:00       8.5       0.65      0  2.73
    Thu 2027-06-17  03:00-04:00  Thu 21:00 to Fri 02:00       8.5       0.65      0  2.25
    Total           2 hours                                                          4.98
    Note: the last dark period ends after the forecast, and needs no sun or lamps until Fri 02:00.

    Total cost: 22.31

    """
  expect_result(with_dearer_day(june_day(dull)), crops, CommandResult { exit_code: 0, stdout })
}

test "a screen closes in winter if that's cheaper, and has its column even if it never does"
    with scenarios {
  var today = winter_day()
  today.sun[15] = 0.1
  crops = """
    name,target,dark_hours,lamp_output,lamp_kw,dark_before,screen_from,screen_until
    Mum,6.9,13,0.54,25,10,15,8
    Kale,4,6,0.65,30,0,15,9
    """
  stdout = """
    Mum: a light target of 6.9 a day, and 13 dark hours a night
    Date            Lamps on                  Screen closed  Dark that night         Sunlight  Lamplight  Short   Cost
    Night before                                             Tue 14:00 to Wed 03:00
    Wed 2027-01-06  03:00-06:00, 12:00-13:00  15:00-16:00    Wed 15:00 to Thu 04:00       4.8       2.16      0   8.83
    Thu 2027-01-07  04:00-06:00, 12:00-14:00  none           Thu 16:00 to Fri 05:00       4.9       2.16      0  10.35
    Total           8 hours                   1 hour                                                             19.18
    Note: the last dark period ends after the forecast, and needs no sun or lamps until Fri 05:00.

    Kale: a light target of 4 a day, and 6 dark hours a night
    Date            Lamps on  Screen closed  Dark that night         Sunlight  Lamplight  Short  Cost
    Night before                             Wed 00:00 to Wed 06:00
    Wed 2027-01-06  none      none           Wed 16:00 to Wed 22:00       4.9          0      0  0.00
    Thu 2027-01-07  none      none           Thu 16:00 to Thu 22:00       4.9          0      0  0.00
    Total           0 hours   0 hours                                                            0.00

    Total cost: 19.18

    """
  expect_result(with_dearer_day(today), crops, CommandResult { exit_code: 0, stdout })
}

test "a night that the screen can't make whole is as dark as it can be, with a warning"
    with scenarios {
  crops = """
    name,target,dark_hours,lamp_output,lamp_kw,dark_before,screen_from,screen_until
    Poinsettia,9,14,0.5,20,5,19,7
    """
  stdout = """
    Poinsettia: a light target of 9 a day, and 14 dark hours a night
    Date            Lamps on     Screen closed             Dark that night         Sunlight  Lamplight  Short  Cost
    Night before                                           Tue 19:00 to Wed 07:00
    Wed 2027-06-16  11:00-14:00  05:00-07:00, 19:00-21:00  Wed 19:00 to Thu 07:00      7.95        1.5      0  6.82
    Total           3 hours      4 hours                                                                       6.82
    Warning: the night before Wed 2027-06-16 has only 12 of the 14 dark hours.
    Warning: the sun leaves the night of Wed 2027-06-16 only 12 of the 14 dark hours.
    Note: the last dark period ends after the forecast, and needs no sun or lamps until Thu 07:00.
    Note: on the morning after the forecast, the screen has to be closed 05:00-07:00.

    Total cost: 6.82
    See the 2 warnings above.

    """
  expect_result([june_day(dull)], crops, CommandResult { exit_code: 1, stdout })
}

test "darkness comes before light under a screen too" with scenarios {
  crops = """
    name,target,dark_hours,lamp_output,lamp_kw,dark_before, Screen_From ,SCREEN_UNTIL,Screen
    Mum,16,13,0.54,25,7,17,8,yes
    """
  stdout = """
    Mum: a light target of 16 a day, and 13 dark hours a night
    Date            Lamps on     Screen closed             Dark that night         Sunlight  Lamplight  Short   Cost
    Night before                                           Tue 17:00 to Wed 06:00
    Wed 2027-06-16  06:00-19:00  05:00-06:00, 19:00-21:00  Wed 19:00 to Thu 08:00       8.2       7.02   0.78  55.33
    Total           13 hours     3 hours                                                                       55.33
    Warning: Wed 2027-06-16 is 0.78 short of the light target.
    Note: the last dark period ends after the forecast, and needs no sun or lamps until Thu 08:00.
    Note: on the morning after the forecast, the screen has to be closed 05:00-08:00.

    Note: the crops file's column "Screen" isn't used.
    Total cost: 55.33
    See the 1 warning above.

    """
  expect_result([june_day(dull)], crops, CommandResult { exit_code: 1, stdout })
}

test "half a screen is refused, unless its number is bad too" with scenarios {
  (rows, problem) = each(
    (
      "screen_from\nLettuce,9,5,0.65,30,\nMum,9,13,0.54,25,17\n",
      "line 3: screen_from and screen_until have to be given together",
    ),
    (
      "screen_from,screen_until\nMum,9,13,0.54,25,5,\n",
      "line 2: screen_from has to be a whole number from 12 to 24",
    ),
  )
  expect_result(
    [june_day(bright)],
    "name,target,dark_hours,lamp_output,lamp_kw,{rows}",
    CommandResult { exit_code: 2, stderr: "lightplan: crops: {problem}\n" },
  )
}
