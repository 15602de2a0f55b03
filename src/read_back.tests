// Reads a printed plan back, so that the model can judge it.
import server/scenarios { CommandResult }
import ./greenhouse { Crop, Day, Hours, Screen, UnusedColumn }
import ./model
import ./printout

pub fn read_times(cell: Str) -> Hours {
  var hours = [false; 24]
  if cell == "none" { return hours }
  for run in cell.split_text(", ") {
    (some(start), some(end)) = (run[..2].to_int(), run[6..8].to_int()) else panic("not a run")
    for hour in start..end { hours[hour] = true }
  }

  hours
}

// Reads the lamp and screen hours back from one crop's part of the plan.
pub fn read_schedule(section: Str, day_count: Int) -> model.Schedule {
  lines = section.lines()
  var schedule = model.Schedule { lamps: [], screen: [] }
  for row in lines[3..][..day_count] {
    cells = row.split_text("  ").map(cell => cell.trim()).filter(cell => not cell.is_empty())
    schedule.lamps.push(read_times(cells[1]))
    schedule.screen.push(read_times(if lines[1].contains("Screen") { cells[2] } else { "none" }))
  }

  schedule.screen.push(read_times(section.cut_text("the screen has to be closed ").1 else "none"))
  schedule
}

// Several schedules may be equally good, so the lamp and screen hours are read from what was
// printed, and the model judges them. Everything else that's printed, and the exit code, has to
// follow from them.
pub fn expect_best_plan(
  printed: CommandResult,
  days: [Day],
  crops: [Crop],
  unused_columns: [UnusedColumn] = [],
) {
  sections = printed.stdout.split_text("\n\n").list()
  expect sections.size == crops.size + 1
  schedules = sections[..crops.size].map(section => read_schedule(section, days.size))
  for at, basil in crops {
    best = model.best_score(days, basil) else panic("lamps that stay off keep the darkness")
    expect model.best_score(days, basil, only: schedules[at]) == best
  }

  expect printed == printout.expected(days, crops, schedules, unused_columns)
}
