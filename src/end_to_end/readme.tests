// Runs the examples in README.md.
import server/scenarios { run_command, write_file }
import ../main { with_tool }

const readme: [u8] = embed "../../README.md"
const examples = embed "../../example/"

// A command and what it prints, as README.md sets them out.
fn transcript(command: Str, printed: Str) -> Text {
  lines = printed.lines().map(line => if line.is_empty() { "\n" } else { "    {line}\n" })
  "    $ {command}\n" + lines.join("")
}

test "the README's examples run as they're shown" with scenarios {
  (forecast, crops) = each(
    ("forecast.csv", "crops.csv"),
    ("june_forecast.csv", "screen_crops.csv"),
    ("forecast.csv", "work_crops.csv"),
  )
  with_tool([], [], () => {
    for (name, bytes) in examples {
      write_file(name, bytes)
      if name == crops {
        expect readme.contains(transcript("cat example/{crops}", bytes.utf8_lossy()))
      }
    }

    printed = run_command("{forecast} {crops}")
    expect printed.exit_code == 0
    expect readme.contains(
      transcript("tmp/lightplan example/{forecast} example/{crops}", printed.stdout)
    )
  })
}
