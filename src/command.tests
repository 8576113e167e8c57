// Helpers for the tests that run the real main on a simulated machine.
import server/scenarios { CommandResult, run_command, write_file }
import ./main as command

pub const battery_json: Str = embed "../example/battery.json"

// Plays the scene on a machine where the file "battery" holds the example's battery.
pub fn with_tool(scene: fn()) {
  scenarios.run(command.main, autostart: false, files: [("battery", battery_json)], scene)
}

// Runs the requests, on the example's battery unless another is given.
pub fn expect_run(input: Str, expected: CommandResult, battery: Str = battery_json) {
  with_tool(() => {
    write_file("battery", battery)
    expect run_command("battery", input: input) == expected
  })
}

// Returns the example's battery, but with this much stored at the start.
pub fn starting_with(start_mwh: Int) -> Text {
  battery_json.replace(`"start_mwh": 10`, "\"start_mwh\": {start_mwh}")
}

pub fn rejected(message: Str) -> CommandResult {
  CommandResult { exit_code: 2, stderr: "envelope: {message}\n" }
}
