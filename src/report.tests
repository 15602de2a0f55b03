import random
import ./samples {
  Greenhouse, crop, day, days_with_glimmer, hours, random_first_night, screened, span, worked,
}

fn report_for(days: [Day], basil: Crop) -> Report {
  of_plans(days, [(basil, planner.plan(days, basil))], unused_columns: [])
}

fn remarks(report: Report) -> List<Str> {
  report.text.lines().filter(line => line.starts_with("Warning") or line.starts_with("Note"))
}

test "hours that follow one another are shown as one run" {
  expect hour_runs(hours([])) == "none"
  expect hour_runs(hours([0, 5, 6, 7, 23])) == "00:00-01:00, 05:00-08:00, 23:00-24:00"
  expect hour_runs(span(0, 24)) == "00:00-24:00"
}

test "a night's hours carry the right weekday, from one week into the next" {
  wednesday = [day(8, 16)]
  expect night_time(wednesday, 0, 0) == "Tue 12:00"
  expect night_time(wednesday, 0, 12) == "Wed 00:00"
  expect night_time(wednesday, 5, 11) == "Sun 23:00"
  expect night_time(wednesday, 5, 24) == "Mon 12:00"
}

test "money is rounded to the nearest hundredth, on either side of zero" {
  expect money(12_045_000_000_000) == "12.05"
  expect money(12_044_999_999_999) == "12.04"
  expect money(-45_000_000_000) == "-0.05"
  expect money(-1) == "0.00"
}

test "the smallest shortfall is a warning" {
  report = report_for([day(8, 16)], crop(32.000001))
  expect remarks(report) == ["Warning: Wed 2027-01-06 is 0.000001 short of the light target."]
  expect report.warning_count == 1
  expect report_for([day(8, 16)], crop(32)).warning_count == 0
}

test "a night that the sun cuts short is a warning" {
  report = report_for([day(4, 22)], Crop { ..crop(0, dark_hours: 7), dark_before: 2 })
  expect remarks(report) == [
    "Warning: the night before Wed 2027-01-06 has only 6 of the 7 dark hours.",
    "Warning: the sun leaves the night of Wed 2027-01-06 only 6 of the 7 dark hours.",
    "Note: the last dark period ends after the forecast, and needs no sun or lamps until Thu 04:00.",
  ]
  expect report.warning_count == 2
}

test "darkness outside the forecast is a note" {
  report = report_for([day(8, 16)], crop(0, dark_hours: 9))
  expect remarks(report) == [
    "Note: the first morning has only 8 of the 9 dark hours, so the evening before has to be dark from Tue 23:00.",
    "Note: the last dark period ends after the forecast, and needs no sun or lamps until Thu 01:00.",
  ]
  expect report.warning_count == 0
  expect remarks(report_for([day(8, 16)], crop(0, dark_hours: 8))).is_empty()
}

test "a first morning that no evening could make up is a warning" {
  report = report_for(days_with_glimmer(0), crop(0, dark_hours: 13))
  expect report.warning_count == 1
  expect remarks(report)[0]
    == "Warning: the first morning has only 7 of the 13 dark hours, and no evening could make that up."
}

test "the evening has to make up for morning hours that the sun cuts off from it" {
  // Only one of the morning's hours joins the evening, so the evening needs 7 and not 2.
  report = report_for(days_with_glimmer(1), crop(0, dark_hours: 8))
  expect remarks(report) == [
    "Note: sun breaks up the first morning, so the crop has to be dark from Tue 17:00 to Wed 01:00.",
  ]
  expect report.warning_count == 0
}

test "with sun at midnight, the first morning is only broken up if it shows a dark stretch" {
  expect remarks(report_for(days_with_glimmer(0), crop(0, dark_hours: 8))) == [
    "Note: sun breaks up the first morning, so the crop has to be dark from Tue 16:00 to Wed 00:00.",
  ]
  expect remarks(report_for([day(0, 16)], crop(0, dark_hours: 8))) == [
    "Note: the first morning has only 0 of the 8 dark hours, so the evening before has to be dark from Tue 16:00.",
  ]
}

fn number_after(text: Str, words: Str) -> Int? { (try text.cut_text(words).1)[..2].trim().to_int() }

test "the hours in a note that asks for a dark evening add up to the dark period" (seed: u64) {
  var rng = random.new(seed)
  Greenhouse { days, crops } = random_first_night(edit rng)
  for basil in crops {
    report = report_for(days, basil)
    for note in remarks(report) {
      from = number_after(note, "dark from Tue ") else continue
      morning = number_after(note, "has only ") else number_after(note, " to Wed ")
      expect morning == basil.dark_hours - (24 - from)
    }
  }
}

test "a screen has its own column, and the morning after the forecast is a note" {
  var today = day(4, 22)
  today.sun[5] = 0
  basil = screened(Crop { ..crop(0, dark_hours: 10), dark_before: 6 }, 21, 7)
  expect report_for([today], basil).text == """
    Basil: a light target of 0 a day, and 10 dark hours a night
    Date            Lamps on  Screen closed  Dark that night         Sunlight  Lamplight  Short  Cost
    Night before                             Tue 18:00 to Wed 04:00
    Wed 2027-01-06  none      21:00-22:00    Wed 21:00 to Thu 07:00        16          0      0  0.00
    Total           0 hours   1 hour                                                             0.00
    Note: the last dark period ends after the forecast, and needs no sun or lamps until Thu 07:00.
    Note: on the morning after the forecast, the screen has to be closed 04:00-05:00, 06:00-07:00.

    Total cost: 0.00

    """
}

test "a shortfall that the screen causes is a warning" {
  basil = screened(Crop { ..crop(18, dark_hours: 7), lamp_output: 0, dark_before: 3 }, 21, 0)
  expect remarks(report_for([day(4, 22)], basil))[0]
    == "Warning: Wed 2027-01-06 is 1 short of the light target."
}

test "work hours that have to stay dark are a note, whether they're unlit or under the screen" {
  basil = screened(Crop { ..crop(0, dark_hours: 14), dark_before: 8 }, 17, 5)
  report = report_for([day(7, 18)], worked(basil, 5, 18))
  expect remarks(report) == [
    "Note: the plan counts on darkness in the work hours 16:00-18:00 of the evening before.",
    "Note: on Wed 2027-01-06, the crop has to stay dark in the work hours 05:00-06:00, 17:00-18:00.",
    "Note: on the morning after the forecast, the crop has to stay dark in the work hours 05:00-07:00.",
    "Note: the last dark period ends after the forecast, and needs no sun or lamps until Thu 07:00.",
  ]
  expect report.warning_count == 0
}

test "the first morning's work gives way only if the evening before isn't known to be dark" {
  basil = worked(crop(0, dark_hours: 6), 5, 14)
  expect remarks(report_for([day(8, 16)], basil)) == [
    "Note: on Wed 2027-01-06, the crop has to stay dark in the work hours 05:00-06:00.",
    "Note: giving dark_before may spare the first morning's sun or work hours.",
  ]
  expect remarks(report_for([day(8, 16)], Crop { ..basil, dark_before: 1 })).is_empty()
}

test "a crop's name can't control the terminal" {
  expect heading(Crop { ..crop(1.5, dark_hours: 1), name: "a\u{1b}[2J\nb" })
    == "a\u{fffd}[2J\u{fffd}b: a light target of 1.5 a day, and 1 dark hour a night\n"
}
