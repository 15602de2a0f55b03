// lightplan FORECAST CROPS
import cli
import io
import system
import ./input
import ./planner
import ./report

// Picks the cheapest lamp hours that meet each crop's daily light target, and keeps its dark period
// unbroken. If a crop has a blackout screen, it also plans when to close that, between the hour
// screen_from (12 to 24) and the hour screen_until (0 to 12) the next morning. In a crop's work
// hours, from work_from (0 to 23) until work_until (1 to 24), the lamps are on if there's no sun,
// and the screen is open if there is, unless the crop's darkness needs those hours. Exits with 1 if
// a crop goes short of light or darkness.
data Options {
  forecast: cli.File,  // CSV with the columns date, hour, sun and price
  // CSV with name, target, dark_hours, lamp_output and lamp_kw, and maybe dark_before, screen_from,
  // screen_until, work_from and work_until
  crops: cli.File,
}

Options is cli.Cli { forecast as "FORECAST", crops as "CROPS" }

type BadFile { message: Text }

fn load<T: Owned>(file: cli.File, parse: fn(Str) -> T fails input.Invalid) -> T {
  bytes = io.read(file.path()) catch e { fail BadFile { message: e.unquoted() } }
  parse(input.decode(bytes)) catch e { fail BadFile { message: "{file.text()}: {e.message}" } }
}

fn plan_all(options: Options) -> report.Report {
  days = load(options.forecast, input.read_forecast)
  input.CropsFile { crops, unused_columns } = load(options.crops, input.read_crops)
  report.of_plans(days, crops.map(crop => (crop, planner.plan(days, crop))), unused_columns)
}

fn main() -> u8 {
  options = cli.read<Options>("lightplan") catch e { return cli.report(e) }
  planned = plan_all(options) catch e {
    return io.report(2, "lightplan: {system.unquoted_line(e.message)}")
  }

  io.write_stdout(planned.text) catch e { return io.report(3, "lightplan: output was lost: {e}") }

  if planned.warning_count > 0 { 1 } else { 0 }
}
