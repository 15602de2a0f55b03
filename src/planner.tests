import random
import ./model
import ./samples {
  Greenhouse, crop, day, hours, random_crop, random_days, random_first_night, screened, span,
  worked,
}

fn stretches(planned: Plan) -> List<(Int, Int)> {
  planned.nights.map(dark => (dark.start, dark.end))
}

test "an evening gives up its cheapest hour when the next morning would lose more" {
  // Lamps at both 23:00 and 00:00 would leave 7 dark hours before them and 7 after.
  var first = day(8, 16, price: 5), second = day(8, 16, price: 9)
  first.prices[23] = 1
  second.prices[0] = 2
  planned = plan([first, second], crop(9, dark_hours: 8))
  expect planned.lamps == [hours([8]), hours([0]), hours([])]
  expect stretches(planned)[1] == (4, 12)
  expect planned.total.cost == (5 + 2) * 1_000_000_000_000
}

test "the dark period crosses midnight when the cheap hours are at dusk and dawn" {
  var today = day(8, 16, price: 9)
  for hour in [6, 7, 16, 17] { today.prices[hour] = 1 }
  planned = plan([today, today], Crop { ..crop(12, dark_hours: 12), dark_before: 6 })
  expect planned.lamps == [hours([6, 7, 16, 17]), hours([6, 7, 16, 17]), hours([])]
  expect stretches(planned) == [(6, 18), (6, 18), (6, 18)]
}

test "a target that's out of reach leaves the darkness alone" {
  planned = plan([day(8, 16), day(8, 16)], crop(100, dark_hours: 16))
  expect planned.lamps == [span(8, 16), span(8, 16), hours([])]
  expect planned.total.shortfall == 2 * 84_000_000
}

test "being paid to use power doesn't break the darkness" {
  planned = plan([day(8, 16, price: -1)], crop(0, dark_hours: 8))
  expect planned.lamps == [span(8, 24), hours([])]
  expect stretches(planned) == [(12, 20), (12, 20)]
}

test "a summer night that's too short stays as dark as it is" {
  planned = plan([day(4, 22), day(4, 22)], crop(100, dark_hours: 12))
  expect planned.lamps == [span(4, 22), span(4, 22), hours([])]
  expect stretches(planned)[1] == (10, 16)
}

test "with no sun at all, every night still has a dark period of its own" {
  planned = plan([day(0, 0), day(0, 0), day(0, 0)], crop(24, dark_hours: 20))
  expect planned.total.lamp_hours == 4 + 4 + 4
  expect plan([day(0, 0)], crop(24, dark_hours: 24)).lamps == [hours([]), hours([])]
  expect plan([day(0, 0)], crop(24, dark_hours: 0)).lamps == [span(0, 24), hours([])]
}

test "the screen makes room in a summer night, and the lamps make up its sun" {
  basil = screened(Crop { ..crop(17, dark_hours: 8), dark_before: 4 }, 20, 4)
  planned = plan([day(4, 22)], basil)
  expect planned.screen == [span(20, 22), hours([])]
  expect planned.lamps == [hours([4]), hours([])]
  expect stretches(planned) == [(8, 16), (8, 16)]
}

test "the screen shuts out the least sun, even on the morning after the forecast" {
  var today = day(4, 22)
  today.sun[4] = each(0.5, 2)
  planned = plan([today], screened(Crop { ..crop(0, dark_hours: 7), dark_before: 3 }, 12, 12))
  expect planned.screen
    == if today.sun[4] < 1 { [hours([]), hours([4])] } else { [hours([21]), hours([])] }
}

test "the screen closes on a night that's long enough, if that frees a cheap hour" {
  var today = day(8, 16, price: 9)
  today.prices[7] = 1
  today.sun[15] = 0.1
  planned = plan([today, today], screened(Crop { ..crop(8, 16), dark_before: 12 }, 15, 0))
  expect planned.lamps == [hours([7]), hours([7]), hours([])]
  expect planned.screen == [hours([15]), hours([]), hours([])]
}

test "a night that's too short even with the screen is closed and unlit wherever it can be" {
  // The longest stretch is in the afternoon, and the screen can't join up with it.
  var today = day(0, 24)
  for hour in 13..19 { today.sun[hour] = 0 }
  planned = plan([today], screened(crop(100, dark_hours: 12), 22, 2))
  expect planned.screen == [hours([0, 1, 22, 23]), hours([0, 1])]
  expect planned.lamps == [hours([2, 3, 4, 5, 6, 7, 8, 9, 10, 11, 12, 19, 20, 21]), hours([])]
  expect stretches(planned) == [(12, 14), (1, 7)]
}

test "the dark period goes around the work, even on the morning after the forecast" {
  // Without the work, the last dark period would be from midnight, to free the cheap evening.
  var today = day(8, 16, price: 9)
  for hour in 20..24 { today.prices[hour] = 1 }
  planned = plan([today], worked(Crop { ..crop(14, dark_hours: 7), dark_before: 7 }, 5, 12))
  expect planned.lamps == [hours([0, 5, 6, 7, 20, 21]), span(5, 8)]
  expect stretches(planned) == [(5, 12), (10, 17)]
  expect planned.total.lamp_hours == 6
}

test "the screen stays open for the work, and shuts out more sun elsewhere" {
  var today = day(4, 22)
  today.sun[4] = 0.5
  basil = screened(Crop { ..crop(0, dark_hours: 7), dark_before: 3 }, 12, 12)
  expect plan([today], worked(basil, 4, 14)).screen == [hours([21]), hours([])]
}

test "a dark period that can't go around the work is whole, and takes as little of it as it can" {
  // Lamps that are never lit would be cheaper.
  planned = plan([day(8, 16)], worked(Crop { ..crop(0, dark_hours: 14), dark_before: 8 }, 5, 14))
  expect planned.lamps == [span(6, 8), span(6, 8)]
  expect stretches(planned) == [(4, 18), (4, 18)]
}

test "the screen closes on the work if the dark period can't be whole without that" {
  basil = screened(Crop { ..crop(0, dark_hours: 13), dark_before: 6 }, 18, 8)
  expect plan([day(4, 22)], worked(basil, 6, 15)).screen
    == [hours([4, 5, 6, 18, 19, 20, 21]), span(4, 7)]
}

test "work doesn't make a night that's too short any shorter" {
  basil = screened(Crop { ..crop(0, dark_hours: 20), dark_before: 6 }, 24, 9)
  planned = plan([day(8, 16)], worked(basil, 5, 18))
  expect planned.lamps == [hours([]), hours([])]
  expect planned.screen == [hours([8]), hours([8])]
}

test "work before the forecast doesn't undo the darkness that the grower vouches for" {
  planned = plan([day(8, 16)], worked(Crop { ..crop(0, dark_hours: 6), dark_before: 6 }, 14, 22))
  expect stretches(planned) == [(6, 12), (10, 16)]
}

test "the plan keeps the darkness, and scores as well as the model's best" (seed: u64) {
  var rng = random.new(seed)
  days = random_days(edit rng)
  basil = random_crop(edit rng)
  Plan { lamps, screen, total, .. } = plan(days, basil)
  best = model.best_score(days, basil) else panic("some schedule keeps the darkness")
  expect model.best_score(days, basil, only: model.Schedule { lamps, screen }) == best
  expect (total.shortfall, total.cost, total.lamp_hours, total.shut_out)
    == (best.1, best.2, best.3, best.4)
}

// Work is left out, as a screen may spare work hours whose lamps then cost more.
test "if the sun leaves room, a screen costs light or money only to make the first night whole" (
  seed: u64,
) {
  var rng = random.new(seed)
  Greenhouse { days, crops } = random_first_night(edit rng)
  for dark_hours in 0..=24 {
    bare = Crop { ..crops[0], dark_hours, dark_before: none, screen: none, work: none }
    without = plan(days, bare)
    under = plan(days, screened(bare, 12 + rng.below(13), rng.below(13)))
    is_made_whole =
      without.nights[0].length() < dark_hours and under.nights[0].length() == dark_hours
    if without.nights[1].length() == dark_hours and not is_made_whole {
      expect (under.total.shortfall, under.total.cost)
        <= (without.total.shortfall, without.total.cost)
    }
  }
}

test "the model refuses a schedule that splits the darkness" {
  days = [day(8, 16), day(8, 16)]
  var schedule = model.Schedule {
    lamps: [hours([23]), hours([])],
    screen: List.filled(3, hours([])),
  }

  expect model.best_score(days, crop(0, 8), only: schedule) is not none
  schedule.lamps[1] = hours([0])
  expect model.best_score(days, crop(0, 8), only: schedule) is none
}

test "the model refuses a screen that's closed outside its hours" {
  schedule = model.Schedule { lamps: [hours([])], screen: [hours([17]), hours([])] }
  expect model.best_score([day(4, 22)], screened(crop(0), 17, 0), only: schedule) is not none
  expect model.best_score([day(4, 22)], screened(crop(0), 18, 0), only: schedule) is none
}
