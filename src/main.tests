// The command's examples, its help and its battery's file. verdicts.tests has what it decides, and
// input.tests has which requests it reads.
import server/scenarios { CommandResult, run_command, write_file }
import ./command { battery_json, expect_run, rejected, starting_with, with_tool }

const example_requests: Str = embed "../example/requests.txt"
const readme: Str = embed "../README.md"

fn as_code_block(text: Str) -> Text {
  "\n\n{text.lines().map(line => if line == "" { "\n" } else { "    {line}\n" }).join("")}\n"
}

// Returns README.md's code blocks, without their indent.
fn readme_blocks() -> List<Text> {
  readme.split_text("\n\n")
    .filter(paragraph => paragraph.starts_with("    "))
    .map(block => block.lines().map(line => "{line.trim_prefix("    ")}\n").join(""))
}

// The examples and the help.

test "the example is decided, and a refusal isn't an error" with scenarios {
  expected = """
    line 2: propose night: accepted
    line 3: propose peak: accepted
    line 6: propose morning: refused: slot 18 would end with 1.5 MWh, below the limit of 2 MWh
      if peak is called to discharge 10 MW in slot 18
    line 7: propose morning: accepted
    line 10: cancel night: refused: slot 18 would end with -7 MWh, below the limit of 2 MWh
      if peak is called to discharge 10 MW in slot 18
    line 11: cancel peak: accepted
    line 12: cancel night: accepted

    """
  with_tool(() => {
    write_file("requests", example_requests)
    expect run_command("battery requests") == CommandResult { stdout: expected }
    expect run_command("battery", input: example_requests) == CommandResult { stdout: expected }
  })

  for shown in [battery_json, example_requests, expected[..]] {
    expect readme.contains(as_code_block(shown))
  }
}

test "README.md shows how to record a called standby, and that runs as shown" with scenarios {
  input = """
    propose dc standby discharge 0-3 1.6
    deal ran
      trim dc 2-3
      propose dc-ran firm discharge 1 0.8
    end
    propose peak standby discharge 18 3.2
    propose peak standby discharge 18 2.4

    """
  stdout = """
    line 1: propose dc: accepted
    line 2: deal ran: accepted
    line 6: propose peak: refused: slot 18 would end with 1 MWh, below the limit of 2 MWh
      if dc is called to discharge 1.6 MW in slots 2-3
      if peak is called to discharge 3.2 MW in slot 18
    line 7: propose peak: accepted

    """
  expect_run(input, CommandResult { stdout })
  expect readme.contains(as_code_block(input)) and readme.contains(as_code_block(stdout))
}

test "README.md's examples of deals and trims run as shown" with scenarios {
  blocks = readme_blocks()
  opening = each("deal dc\n", "propose night firm charge 0-4 2\n")
  at = blocks.find_where(block => block.starts_with(opening)) else panic("that example is gone")

  // Each ends with an error.
  expect_run(blocks[at], CommandResult { exit_code: 1, stdout: blocks[at + 1] })
}

test "the help warns against trimming or canceling slots that ran" with scenarios {
  with_tool(() => {
    run = run_command("--help")
    expect (run.exit_code, run.stderr) == (0, "")
    expect run.stdout.starts_with("usage: envelope BATTERY [REQUESTS]\n")
    expect run.stdout.contains("Don't trim or cancel slots that ran")
  })
}

// The battery's file.

test "nothing is decided without a battery" with scenarios {
  input = "propose a firm charge 0 1\n"
  with_tool(() => {
    expect run_command("missing", input: input) == rejected(`"missing": no such file or folder`)
    expect run_command("", input: input)
      == rejected("too few arguments for BATTERY [REQUESTS]: expected at least 1 (see --help)")
  })
}

test "no field of a battery has a default" with scenarios {
  field = each(
    "slot_seconds",
    "start_mwh",
    "min_mwh",
    "max_mwh",
    "max_charge_mw",
    "max_discharge_mw",
    "charge_efficiency",
    "discharge_efficiency",
  )
  others = battery_json.trim()
    .trim_chars(ascii_set("\{}"))
    .split(',')
    .filter(entry => not entry.contains("\"{field}\""))
  with_tool(() => {
    write_file("bad", "\{{others.join(",")}}")
    expect run_command("bad") == rejected("battery: \"{field}\": is needed")
  })
}

test "an impossible battery is rejected" with scenarios {
  (from, to, message) = each(
    (`"start_mwh": 10`, `"start_mwh": 1`, "start_mwh must be from min_mwh to max_mwh"),
    (`"start_mwh": 10`, `"start_mwh": 21`, "start_mwh must be from min_mwh to max_mwh"),
    ("0.8", "0", `"discharge_efficiency": must be more than 0 and at most 1`),
    ("0.9", "1.1", `"charge_efficiency": must be more than 0 and at most 1`),
    ("0.9", "0.9486833", `"charge_efficiency": must have at most 6 digits after the point`),
    ("3600", "0", `"slot_seconds": must be 1 to 1000000000`),
    ("max_mwh", "max_kwh", "line 5: max_kwh isn't allowed here. Did you mean max_mwh?"),
  )
  with_tool(() => {
    write_file("bad", battery_json.replace(from, to))
    expect run_command("bad") == rejected("battery: {message}")
  })
}

test "nothing is decided for an overfull battery, even if a request would drain it" with scenarios {
  message = "battery: start_mwh must be from min_mwh to max_mwh"
  expect_run("propose a firm discharge 0 1\n", rejected(message), battery: starting_with(21))
}
