// Runs the command for crops that have work hours.
import time
import server/scenarios { CommandResult }
import ../greenhouse { Day, Price }
import ../main { expect_result }
import ../samples { day, in_a_row, picking_day }

test "work before dawn is lit, and its light isn't bought again" with scenarios {
  days = in_a_row([picking_day(0.5), picking_day(0.75)])
  crops = """
    name,target,dark_hours,lamp_output,lamp_kw,dark_before,work_from,work_until
    Tomato,10,6,1,10,6,5,14
    Pepper,10,6,1,10,6,,
    """
  stdout = """
    Tomato: a light target of 10 a day, and 6 dark hours a night
    Date            Lamps on                  Dark that night         Sunlight  Lamplight  Short   Cost
    Night before                              Tue 18:00 to Wed 00:00
    Wed 2027-01-06  01:00-04:00, 05:00-08:00  Wed 16:00 to Wed 22:00         4          6      0   8.70
    Thu 2027-01-07  03:00-04:00, 05:00-08:00  Thu 16:00 to Thu 22:00         6          4      0   7.20
    Total           10 hours                                                                      15.90

    Pepper: a light target of 10 a day, and 6 dark hours a night
    Date            Lamps on                  Dark that night         Sunlight  Lamplight  Short  Cost
    Night before                              Tue 18:00 to Wed 00:00
    Wed 2027-01-06  00:00-05:00, 23:00-24:00  Wed 16:00 to Wed 22:00         4          6      0  5.10
    Thu 2027-01-07  00:00-04:00               Thu 16:00 to Thu 22:00         6          4      0  3.00
    Total           10 hours                                                                      8.10

    Total cost: 24.00

    """
  expect_result(days, crops, CommandResult { exit_code: 0, stdout })
}

test "work is lit even if the target is already met" with scenarios {
  crops = """
    name,target,dark_hours,lamp_output,lamp_kw,work_from,work_until
    Lettuce,12,4,0.5,20,6,18
    """
  stdout = """
    Lettuce: a light target of 12 a day, and 4 dark hours a night
    Date            Lamps on                  Dark that night         Sunlight  Lamplight  Short   Cost
    Night before                              Wed 00:00 to Wed 04:00
    Wed 2027-01-06  06:00-08:00, 16:00-18:00  Wed 18:00 to Wed 22:00        16          2      0  23.80
    Total           4 hours                                                                       23.80

    Total cost: 23.80

    """
  expect_result([picking_day(2)], crops, CommandResult { exit_code: 0, stdout })
}

test "the screen is open for the work" with scenarios {
  var today = Day { ..picking_day(0), date: time.Date { year: 2027, month: 6, day: 16 } }
  today.sun[5..8].fill(0.5)
  today.sun[8..21].fill(1)
  crops = """
    name,target,dark_hours,lamp_output,lamp_kw,dark_before,screen_from,screen_until,work_from,work_until
    Mum,10,12,0.5,10,6,17,8,6,15
    """
  stdout = """
    Mum: a light target of 10 a day, and 12 dark hours a night
    Date            Lamps on  Screen closed             Dark that night         Sunlight  Lamplight  Short  Cost
    Night before                                        Tue 18:00 to Wed 06:00
    Wed 2027-06-16  none      05:00-06:00, 18:00-21:00  Wed 18:00 to Thu 06:00        11          0      0  0.00
    Total           0 hours   4 hours                                                                       0.00
    Note: the last dark period ends after the forecast, and needs no sun or lamps until Thu 06:00.
    Note: on the morning after the forecast, the screen has to be closed 05:00-06:00.

    Total cost: 0.00

    """
  expect_result([today], crops, CommandResult { exit_code: 0, stdout })
}

test "the last dark period is over in time for the work after the forecast" with scenarios {
  var today = Day { ..picking_day(0.5), prices: [0.3; 24] }
  evening: [Price; 8] = [0.2, 0.19, 0.18, 0.17, 0.05, 0.04, 0.03, 0.02]
  for at, price in evening { today.prices[16 + at] = price }
  crops = """
    name,target,dark_hours,lamp_output,lamp_kw,dark_before,work_from,work_until
    Cucumber,10,7,1,10,7,5,12
    """
  stdout = """
    Cucumber: a light target of 10 a day, and 7 dark hours a night
    Date            Lamps on                  Dark that night         Sunlight  Lamplight  Short   Cost
    Night before                              Tue 17:00 to Wed 00:00
    Wed 2027-01-06  05:00-08:00, 19:00-22:00  Wed 22:00 to Thu 05:00         4          6      0  11.60
    Total           6 hours                                                                       11.60
    Note: the last dark period ends after the forecast, and needs no sun or lamps until Thu 05:00.

    Total cost: 11.60

    """
  expect_result([today], crops, CommandResult { exit_code: 0, stdout })
}

test "a work hour that has sun is lit only if it's among the cheapest" with scenarios {
  var today = Day { ..picking_day(0.5), prices: [0.3; 24] }
  today.prices[11] = 0.05
  today.prices[12] = 0.04
  crops = """
    name,target,dark_hours,lamp_output,lamp_kw,work_from,work_until
    Basil,6,6,1,10,9,15
    Cress,21,0,1,1,0,24
    """
  stdout = """
    Basil: a light target of 6 a day, and 6 dark hours a night
    Date            Lamps on     Dark that night         Sunlight  Lamplight  Short  Cost
    Night before                 Wed 00:00 to Wed 06:00
    Wed 2027-01-06  11:00-13:00  Wed 16:00 to Wed 22:00         4          2      0  0.90
    Total           2 hours                                                          0.90

    Cress: a light target of 21 a day, and 0 dark hours a night
    Date            Lamps on                               Dark that night  Sunlight  Lamplight  Short  Cost
    Night before                                           none
    Wed 2027-01-06  00:00-08:00, 12:00-13:00, 16:00-24:00  none                    4         17      0  4.84
    Total           17 hours                                                                            4.84

    Total cost: 5.74

    """
  expect_result([today], crops, CommandResult { exit_code: 0, stdout })
}

test "work hours that make no sense are refused" with scenarios {
  (cells, problem) = each(
    ("5,", "work_from and work_until have to be given together"),
    ("14,14", "work_from has to be before work_until"),
    ("5,0", "work_until has to be a whole number from 1 to 24"),
  )
  expect_result(
    [picking_day(0.5)],
    "name,target,dark_hours,lamp_output,lamp_kw,work_from,work_until\nTomato,10,6,1,10,{cells}\n",
    CommandResult { exit_code: 2, stderr: "lightplan: crops: line 2: {problem}\n" },
  )
}

test "a dark period takes work hours sooner than cross noon" with scenarios {
  days = in_a_row(List.filled(2, day(0, 0, price: 0.1)))
  crops = """
    name,target,dark_hours,lamp_output,lamp_kw,dark_before,work_from,work_until
    Cress,8,14,1,1,2,16,24
    """
  stdout = """
    Cress: a light target of 8 a day, and 14 dark hours a night
    Date            Lamps on                  Dark that night         Sunlight  Lamplight  Short  Cost
    Night before                              Tue 22:00 to Wed 12:00
    Wed 2027-01-06  12:00-14:00, 16:00-22:00  Wed 22:00 to Thu 12:00         0          8      0  0.80
    Thu 2027-01-07  12:00-14:00, 16:00-22:00  Thu 22:00 to Fri 12:00         0          8      0  0.80
    Total           16 hours                                                                      1.60
    Note: the plan counts on darkness in the work hours 22:00-24:00 of the evening before.
    Note: on Wed 2027-01-06, the crop has to stay dark in the work hours 22:00-24:00.
    Note: on Thu 2027-01-07, the crop has to stay dark in the work hours 22:00-24:00.
    Note: the last dark period ends after the forecast, and needs no sun or lamps until Fri 12:00.

    Total cost: 1.60

    """
  expect_result(days, crops, CommandResult { exit_code: 0, stdout })
}

test "a night that a glimmer makes too short leaves all of its sunless work unlit" with scenarios {
  var days = in_a_row(List.filled(3, day(8, 16, price: 0.1)))
  days[1].sun[3] = 0.001
  crops = """
    name,target,dark_hours,lamp_output,lamp_kw,dark_before,work_from,work_until
    Tomato,8,12,1,1,8,5,14
    """
  stdout = """
    Tomato: a light target of 8 a day, and 12 dark hours a night
    Date            Lamps on     Dark that night         Sunlight  Lamplight  Short  Cost
    Night before                 Tue 16:00 to Wed 04:00
    Wed 2027-01-06  05:00-08:00  Wed 16:00 to Thu 03:00         8          3      0  0.30
    Thu 2027-01-07  none         Thu 16:00 to Fri 04:00     8.001          0      0  0.00
    Fri 2027-01-08  05:00-08:00  Fri 16:00 to Sat 04:00         8          3      0  0.30
    Total           6 hours                                                          0.60
    Warning: the sun leaves the night of Wed 2027-01-06 only 11 of the 12 dark hours.
    Note: on Thu 2027-01-07, the crop has to stay dark in the work hours 05:00-08:00.
    Note: the last dark period ends after the forecast, and needs no sun or lamps until Sat 04:00.

    Total cost: 0.60
    See the 1 warning above.

    """
  expect_result(days, crops, CommandResult { exit_code: 1, stdout })
}
