import random
import ./model
import ./samples { crop, day, hours, random_crop, random_days, span }

fn stretches(planned: Plan) -> List<(Int, Int)> {
  planned.nights.map(dark => (dark.start, dark.end))
}

test "an evening gives up its cheapest hour when the next morning would lose more" {
  // Lamps at both 23:00 and 00:00 would leave 7 dark hours before them and 7 after.
  var first = day(8, 16, price: 5), second = day(8, 16, price: 9)
  first.prices[23] = 1
  second.prices[0] = 2
  planned = plan([first, second], crop(9, dark_hours: 8))
  expect planned.lamps == [hours([8]), hours([0])]
  expect stretches(planned)[1] == (4, 12)
  expect planned.total.cost == (5 + 2) * 1_000_000_000_000
}

test "the dark period crosses midnight when the cheap hours are at dusk and dawn" {
  var today = day(8, 16, price: 9)
  for hour in [6, 7, 16, 17] { today.prices[hour] = 1 }
  planned = plan([today, today], Crop { ..crop(12, dark_hours: 12), dark_before: 6 })
  expect planned.lamps == [hours([6, 7, 16, 17]), hours([6, 7, 16, 17])]
  expect stretches(planned) == [(6, 18), (6, 18), (6, 18)]
}

test "a target that's out of reach leaves the darkness alone" {
  planned = plan([day(8, 16), day(8, 16)], crop(100, dark_hours: 16))
  expect planned.lamps == [span(8, 16), span(8, 16)]
  expect planned.total.shortfall == 2 * 84_000_000
}

test "being paid to use power doesn't break the darkness" {
  planned = plan([day(8, 16, price: -1)], crop(0, dark_hours: 8))
  expect planned.lamps == [span(8, 24)]
  expect stretches(planned) == [(12, 20), (12, 20)]
}

test "a summer night that's too short stays as dark as it is" {
  planned = plan([day(4, 22), day(4, 22)], crop(100, dark_hours: 12))
  expect planned.lamps == [span(4, 22), span(4, 22)]
  expect stretches(planned)[1] == (10, 16)
}

test "with no sun at all, every night still has a dark period of its own" {
  planned = plan([day(0, 0), day(0, 0), day(0, 0)], crop(24, dark_hours: 20))
  expect planned.total.lamp_hours == 4 + 4 + 4
  expect plan([day(0, 0)], crop(24, dark_hours: 24)).lamps == [hours([])]
  expect plan([day(0, 0)], crop(24, dark_hours: 0)).lamps == [span(0, 24)]
}

test "the plan keeps the darkness, and scores as well as the model's best" (seed: u64) {
  var rng = random.new(seed)
  days = random_days(edit rng)
  basil = random_crop(edit rng)
  planned = plan(days, basil)
  score = (planned.total.shortfall, planned.total.cost, planned.total.lamp_hours)
  expect model.best_score(days, basil, only: planned.lamps) == score
  expect model.best_score(days, basil) == score
}

test "the model refuses a schedule that splits the darkness" {
  days = [day(8, 16), day(8, 16)]
  expect model.best_score(days, crop(0, 8), only: [hours([23]), hours([0])]) is none
  expect model.best_score(days, crop(0, 8), only: [hours([23]), hours([])]) is not none
}
