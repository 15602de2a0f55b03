// lightplan FORECAST CROPS
import cli
import io
import system
import ./input
import ./planner
import ./report

// Picks the cheapest lamp hours that meet each crop's daily light target, and keeps its dark period
// unbroken. Exits with 1 if a crop goes short of light or darkness.
data Options {
  forecast: cli.File,  // CSV with the columns date, hour, sun and price
  crops: cli.File,  // CSV with name, target, dark_hours, lamp_output, lamp_kw and maybe dark_before
}

Options is cli.Cli { forecast as "FORECAST", crops as "CROPS" }

type BadFile { message: Text }

fn load<T: Owned>(file: cli.File, parse: fn(Str) -> T fails input.Invalid) -> T {
  bytes = io.read(file.path()) catch e { fail BadFile { message: e.unquoted() } }
  parse(input.decode(bytes)) catch e { fail BadFile { message: "{file.text()}: {e.message}" } }
}

fn plan_all(options: Options) -> report.Report {
  days = load(options.forecast, input.read_forecast)
  input.CropsFile { crops, unused_columns } = load(options.crops, input.read_crops)
  report.of_plans(days, crops.map(crop => (crop, planner.plan(days, crop))), unused_columns)
}

fn main() -> u8 {
  options = cli.read<Options>("lightplan") catch e { return cli.report(e) }
  planned = plan_all(options) catch e {
    return io.report(2, "lightplan: {system.unquoted_line(e.message)}")
  }

  io.write_stdout(planned.text) catch e { return io.report(3, "lightplan: output was lost: {e}") }

  if planned.warning_count > 0 { 1 } else { 0 }
}
