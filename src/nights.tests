import ./samples { crop, day, hours, screened, span, worked }

test "a night joins one day's evening to the next day's morning" {
  expect darkenable_hours([day(8, 16), day(7, 18)], crop(0), 1) == span(4, 19)
}

test "the evening before the forecast is dark only if the grower says so" {
  expect darkenable_hours([day(8, 16)], crop(0), 0) == span(12, 20)
  expect darkenable_hours([day(8, 16)], Crop { ..crop(0), dark_before: 3 }, 0) == span(9, 20)
}

test "without dark_before, the first night fits, needs an evening, or is beyond any" {
  days = [day(8, 16)]
  expect first_night(days, crop(0, dark_hours: 8)) == :fits
  expect first_night(days, crop(0, dark_hours: 9)) == :needs_evening(stretch(11, 20))
  expect first_night(days, crop(0, dark_hours: 20)) == :needs_evening(stretch(0, 20))
  expect first_night(days, crop(0, dark_hours: 21)) == :beyond_any_evening
}

test "with dark_before, the first night either fits or is short" {
  basil = crop(0, dark_hours: 10)
  expect first_night([day(8, 16)], Crop { ..basil, dark_before: 2 }) == :fits
  expect first_night([day(8, 16)], Crop { ..basil, dark_before: 1 }) == :short_despite_dark_before
}

test "the morning after the forecast is like the last one" {
  expect darkenable_hours([day(8, 16), day(7, 18)], crop(0), 2) == span(6, 19)
}

test "an hour that the screen may cover is darkenable, but not before the forecast" {
  expect darkenable_hours([day(4, 22)], screened(crop(0), 17, 8), 1) == span(5, 20)
  expect darkenable_hours([day(4, 22)], screened(crop(0), 17, 8), 0) == span(12, 20)
  expect darkenable_hours([day(0, 24)], screened(crop(0), 12, 12), 1) == span(0, 24)
  expect darkenable_hours([day(0, 24)], screened(crop(0), 24, 0), 1) == hours([])
}

test "the faintest sun isn't darkness" {
  var dim = day(0, 0)
  dim.sun[2] = 0.000001
  expect not darkenable_hours([dim], crop(0), 1)[14]
}

test "the dark period can go wherever it fits whole" {
  expect choices(span(4, 19), 13).map(dark => (dark.start, dark.end)) == [(4, 17), (5, 18), (6, 19)]
  expect choices(span(0, 24), 24) == [Darkness { start: 0, end: 24, kept_dark: span(0, 24) }]
  expect choices(hours([]), 0).all(dark => dark.kept_dark == hours([]))
}

test "a night that's too short keeps every darkenable hour, and two runs don't add up" {
  broken = hours([8, 9, 11, 12, 13])
  expect choices(broken, 4) == [Darkness { start: 11, end: 14, kept_dark: broken }]
  expect choices(hours([]), 1).map(dark => dark.length()) == [0]
}

test "of two runs that are equally long, a short night shows the first" {
  expect choices(hours([2, 8, 9, 22, 23]), 3).map(dark => (dark.start, dark.end)) == [(8, 10)]
}

test "only the choices that take the fewest work hours are kept" {
  (from, until, first, last) = each((6, 14, 4, 5), (6, 18, 5, 6), (3, 14, 4, 4), (0, 24, 4, 7))
  kept = sparing_work(worked(crop(0), from, until), 1, choices(span(4, 20), 13))
  expect kept.map(dark => dark.start) == List.filled_by(last + 1 - first, at => first + at)
}

test "a day's lamps burn between the two dark periods" {
  expect allowed_between(stretch(10, 16), stretch(8, 14)) == span(4, 20)
}
