// These tests run the real main on a simulated machine.
import server/scenarios { CommandResult, run_command, write_file }

const battery_json: Str = embed "../example/battery.json"
const example_requests: Str = embed "../example/requests.txt"
const readme: Str = embed "../README.md"

fn with_tool(scene: fn()) {
  scenarios.run(main, autostart: false, files: [("battery", battery_json)], scene)
}

fn rejected(message: Str) -> CommandResult {
  CommandResult { exit_code: 2, stderr: "envelope: {message}\n" }
}

test "the example is decided, and a refusal isn't an error" with scenarios {
  expected = """
    line 2: propose night: accepted
    line 3: propose peak: accepted
    line 6: propose morning: refused: slot 18 would end with 1.5 MWh, below the limit of 2 MWh
      if peak is called to discharge 10 MW in slot 18
    line 7: propose morning: accepted
    line 10: cancel night: refused: slot 18 would end with -7 MWh, below the limit of 2 MWh
      if peak is called to discharge 10 MW in slot 18
    line 11: cancel peak: accepted
    line 12: cancel night: accepted

    """
  with_tool(() => {
    write_file("requests", example_requests)
    expect run_command("battery requests") == CommandResult { stdout: expected }
    expect run_command("battery", input: example_requests) == CommandResult { stdout: expected }
  })
}

test "a wrong id is reported, and the rest is still decided" with scenarios {
  input = "cancel a\npropose a firm charge 0 1\npropose a firm charge 1 1\ncancel a\n"
  expected = """
    line 1: cancel a: error: no commitment has that id
    line 2: propose a: accepted
    line 3: propose a: error: a commitment already has that id
    line 4: cancel a: accepted

    """
  with_tool(() => {
    expect run_command("battery", input: input) == CommandResult { exit_code: 1, stdout: expected }
  })
}

test "nothing is decided unless all the requests can be read" with scenarios {
  with_tool(() => {
    expect run_command("battery", input: "propose a firm charge 0 1\npropose b firm up 0 1\n")
      == rejected("line 2: the direction must be charge or discharge")
    expect run_command("battery missing") == rejected(`"missing": no such file or folder`)
    write_file("binary", [0xff, '\n'])
    expect run_command("battery binary") == rejected("the requests aren't UTF-8")
  })
}

test "nothing is decided without a battery" with scenarios {
  input = "propose a firm charge 0 1\n"
  with_tool(() => {
    expect run_command("missing", input: input) == rejected(`"missing": no such file or folder`)
    expect run_command("", input: input)
      == rejected("too few arguments for BATTERY [REQUESTS]: expected at least 1 (see --help)")
  })
}

test "no field of a battery has a default" with scenarios {
  field = each(
    "slot_seconds",
    "start_mwh",
    "min_mwh",
    "max_mwh",
    "max_charge_mw",
    "max_discharge_mw",
    "charge_efficiency",
    "discharge_efficiency",
  )
  others = battery_json.trim()
    .trim_chars(ascii_set("\{}"))
    .split(',')
    .filter(entry => not entry.contains("\"{field}\""))
  with_tool(() => {
    write_file("bad", "\{{others.join(",")}}")
    expect run_command("bad") == rejected("battery: \"{field}\": is needed")
  })
}

test "an impossible battery is rejected" with scenarios {
  (from, to, message) = each(
    (`"start_mwh": 10`, `"start_mwh": 1`, "start_mwh must be from min_mwh to max_mwh"),
    (`"start_mwh": 10`, `"start_mwh": 21`, "start_mwh must be from min_mwh to max_mwh"),
    ("0.8", "0", `"discharge_efficiency": must be more than 0 and at most 1`),
    ("0.9", "1.1", `"charge_efficiency": must be more than 0 and at most 1`),
    ("0.9", "0.9486833", `"charge_efficiency": must have at most 6 digits after the point`),
    ("3600", "0", `"slot_seconds": must be 1 to 1000000000`),
    ("max_mwh", "max_kwh", "line 5: max_kwh isn't allowed here. Did you mean max_mwh?"),
  )
  with_tool(() => {
    write_file("bad", battery_json.replace(from, to))
    expect run_command("bad") == rejected("battery: {message}")
  })
}

// Runs the requests on the example's battery, starting with this much stored.
fn expect_run(start_mwh: Int, input: Str, expected: CommandResult) {
  with_tool(() => {
    write_file("battery", battery_json.replace(`"start_mwh": 10`, "\"start_mwh\": {start_mwh}"))
    expect run_command("battery", input: input) == expected
  })
}

test "a refusal shows a block's slots that bear on it, by the first of those" with scenarios {
  input = """
    propose b standby discharge 4-9 1
    propose a standby discharge 6-12 2
    propose a standby discharge 6-9 2
    propose c firm discharge 7-7 7.5
    cancel b
    propose c firm discharge 7-7 6.4

    """
  stdout = """
    line 1: propose b: accepted
    line 2: propose a: refused: slot 10 would end with 0 MWh, below the limit of 2 MWh
      if b is called to discharge 1 MW in slots 4-9
      if a is called to discharge 2 MW in slots 6-10
    line 3: propose a: accepted
    line 4: propose c: refused: slot 7 would discharge at 10.5 MW, above the limit of 10 MW
      if a is called to discharge 2 MW in slot 7
      if b is called to discharge 1 MW in slot 7
    line 5: cancel b: accepted
    line 6: propose c: accepted

    """
  expect_run(20, input, CommandResult { stdout })
}

test "nothing is decided if a block is too long" with scenarios {
  input = "propose a firm charge 0-39999 0\npropose b firm charge 0-40000 0\n"
  expect_run(
    10,
    input,
    rejected("line 2: a block must run forwards, and cover at most 40000 slots"),
  )
}

test "a deal moves a purchase that a later promise needs" with scenarios {
  input = """
    propose night firm charge 2-3 10
    propose peak standby discharge 17-18 7.2
    cancel night
    propose later firm charge 4-5 10
    deal move
      propose later firm charge 4-5 10
      cancel night
    end
    cancel later

    """
  stdout = """
    line 1: propose night: accepted
    line 2: propose peak: accepted
    line 3: cancel night: refused: slot 17 would end with -7 MWh, below the limit of 2 MWh
      if peak is called to discharge 7.2 MW in slot 17
    line 4: propose later: refused: slot 4 would end with 29 MWh, above the limit of 20 MWh
      with no standby called
    line 5: deal move: accepted
    line 9: cancel later: refused: slot 17 would end with -7 MWh, below the limit of 2 MWh
      if peak is called to discharge 7.2 MW in slot 17

    """
  expect_run(2, input, CommandResult { stdout })
}

test "a deal sells a two-way block whole, or amends one" with scenarios {
  input = """
    deal dc
    propose down standby charge 0-3 2
    propose up standby discharge 0-3 2
    end
    deal dc
    propose down standby charge 0-3 1.6

    # The most that fits.
    propose up standby discharge 0-3 1.6
    end
    deal down
    cancel down
    propose down standby charge 1-6 3
    end
    propose top firm charge 4 5
    cancel down
    propose top firm charge 4 5

    """
  stdout = """
    line 1: deal dc: refused: slot 3 would end with 0 MWh, below the limit of 2 MWh
      if up is called to discharge 2 MW in slots 0-3
    line 5: deal dc: accepted
    line 11: deal down: refused: slot 4 would end with 20.8 MWh, above the limit of 20 MWh
      if down is called to charge 3 MW in slots 1-4
    line 15: propose top: refused: slot 4 would end with 20.26 MWh, above the limit of 20 MWh
      if down is called to charge 1.6 MW in slots 0-3
    line 16: cancel down: accepted
    line 17: propose top: accepted

    """
  expect_run(10, input, CommandResult { stdout })
}

test "a deal's first wrong id is reported, and the rest is still decided" with scenarios {
  input = """
    propose a standby discharge 1 1
    deal one
    propose big firm discharge 0 99
    cancel a
    cancel a
    cancel nobody
    end
    deal two
    propose b firm charge 0 1
    propose b firm charge 1 1
    end
    deal empty
    end
    deal undone
    propose big firm discharge 0 99
    cancel big
    end
    cancel b
    cancel a

    """
  stdout = """
    line 1: propose a: accepted
    line 2: deal one: error: line 5: no commitment has that id
    line 8: deal two: error: line 10: a commitment already has that id
    line 12: deal empty: accepted
    line 14: deal undone: accepted
    line 18: cancel b: error: no commitment has that id
    line 19: cancel a: accepted

    """
  expect_run(10, input, CommandResult { exit_code: 1, stdout })
}

test "a deal restores a book whose commitments rely on each other" with scenarios {
  input = """
    deal restore
    propose sale firm discharge 5-6 12
    propose offset firm charge 4-6 10
    propose trickle standby charge 10-40009 0.0003
    end
    propose last standby charge 9223372036854775805-9223372036854775807 2
    cancel offset

    """
  stdout = """
    line 1: deal restore: accepted
    line 6: propose last: refused: slot 9223372036854775806 would end with 20.4 MWh, above the limit of 20 MWh
      if trickle is called to charge 0.0003 MW in slots 10-40009
      if last is called to charge 2 MW in slots 9223372036854775805-9223372036854775806
    line 7: cancel offset: refused: slot 5 would discharge at 12 MW, above the limit of 10 MW
      with no standby called

    """
  expect_run(2, input, CommandResult { stdout })
}

test "nothing is decided unless each deal has its own end" with scenarios {
  (input, message) = each(
    (
      "propose a firm charge 0 1\ndeal cut\npropose b firm charge 1 1\n",
      "line 2: this deal is never closed by `end`",
    ),
    (
      "deal outer\npropose a firm charge 0 1\ndeal inner\nend\nend\n",
      "line 3: a deal can't be opened inside another",
    ),
    ("propose a firm charge 0 1\nend\n", "line 2: there's no open deal to end"),
  )
  expect_run(10, input, rejected(message))
}

test "a deal's name is printed as an id is" with scenarios {
  expect_run(10, "deal \u{1b}cÜ#\nend\n", CommandResult {
    stdout: "line 1: deal \u{fffd}cÜ#: accepted\n",
  })
}

test "a trim frees the first hours of a standby" with scenarios {
  input = """
    propose dc standby discharge 0-3 1.6
    propose sale firm discharge 5 3.2
    trim dc 2-3
    propose sale firm discharge 5 3.2
    propose more firm discharge 6 0.8

    """
  stdout = """
    line 1: propose dc: accepted
    line 2: propose sale: refused: slot 5 would end with -2 MWh, below the limit of 2 MWh
      if dc is called to discharge 1.6 MW in slots 0-3
    line 3: trim dc: accepted
    line 4: propose sale: accepted
    line 5: propose more: refused: slot 6 would end with 1 MWh, below the limit of 2 MWh
      if dc is called to discharge 1.6 MW in slots 2-3

    """
  expect_run(10, input, CommandResult { stdout })
}

test "a block can be trimmed to itself, and then again and again" with scenarios {
  input = """
    propose down standby charge 4-7 2
    trim down 4-7
    propose buy firm charge 7 9
    trim down 4-5
    trim down 5
    propose buy firm charge 7 9
    propose top firm charge 8 1

    """
  stdout = """
    line 1: propose down: accepted
    line 2: trim down: accepted
    line 3: propose buy: refused: slot 7 would charge at 11 MW, above the limit of 10 MW
      if down is called to charge 2 MW in slot 7
    line 4: trim down: accepted
    line 5: trim down: accepted
    line 6: propose buy: accepted
    line 7: propose top: refused: slot 8 would end with 20.8 MWh, above the limit of 20 MWh
      if down is called to charge 2 MW in slot 5

    """
  expect_run(10, input, CommandResult { stdout })
}

test "a firm block can be trimmed at both ends, and then canceled" with scenarios {
  input = """
    propose night firm charge 0-4 2
    propose noon firm charge 12 5
    trim night 1-3
    propose noon firm charge 12 5
    cancel night
    propose late firm charge 13 7

    """
  stdout = """
    line 1: propose night: accepted
    line 2: propose noon: refused: slot 12 would end with 23.5 MWh, above the limit of 20 MWh
      with no standby called
    line 3: trim night: accepted
    line 4: propose noon: accepted
    line 5: cancel night: accepted
    line 6: propose late: refused: slot 13 would end with 20.8 MWh, above the limit of 20 MWh
      with no standby called

    """
  expect_run(10, input, CommandResult { stdout })
}

test "a trim's wrong id or slots are reported, and the rest is still decided" with scenarios {
  input = """
    propose dc standby discharge 4-7 1
    trim cd 4-5
    trim dc 3-5
    trim dc 5-6
    trim dc 5-7
    trim dc 9
    propose sale firm discharge 8 5

    """
  stdout = """
    line 1: propose dc: accepted
    line 2: trim cd: error: no commitment has that id
    line 3: trim dc: error: that commitment doesn't cover those slots
    line 4: trim dc: accepted
    line 5: trim dc: error: that commitment doesn't cover those slots
    line 6: trim dc: error: that commitment doesn't cover those slots
    line 7: propose sale: refused: slot 8 would end with 1.25 MWh, below the limit of 2 MWh
      if dc is called to discharge 1 MW in slots 5-6

    """
  expect_run(10, input, CommandResult { exit_code: 1, stdout })
}

test "a trim in a deal acts on what the earlier steps left" with scenarios {
  input = """
    propose dc standby discharge 0-3 1.6
    deal big
      trim dc 0-1
      propose sale firm discharge 5 4
    end
    propose sale firm discharge 5 0.8
    deal fit
      propose sale firm discharge 4-7 1.6
      trim sale 4-5
      trim dc 0-1
    end

    """
  stdout = """
    line 1: propose dc: accepted
    line 2: deal big: refused: slot 5 would end with 1 MWh, below the limit of 2 MWh
      if dc is called to discharge 1.6 MW in slots 0-1
    line 6: propose sale: refused: slot 5 would end with 1 MWh, below the limit of 2 MWh
      if dc is called to discharge 1.6 MW in slots 0-3
    line 7: deal fit: accepted

    """
  expect_run(10, input, CommandResult { stdout })
}

test "a trim's mistake in a deal is named by its line" with scenarios {
  input = """
    propose dc standby discharge 0-3 1.6
    deal twice
      trim dc 1-2
      trim dc 0-1
    end
    deal gone
      cancel dc
      trim dc 1
    end
    trim dc 0

    """
  stdout = """
    line 1: propose dc: accepted
    line 2: deal twice: error: line 4: that commitment doesn't cover those slots
    line 6: deal gone: error: line 8: no commitment has that id
    line 10: trim dc: accepted

    """
  expect_run(10, input, CommandResult { exit_code: 1, stdout })
}

test "a trim is refused if a later promise needs the slots that it gives up" with scenarios {
  input = """
    propose night firm charge 0-4 2
    propose peak standby discharge 18 10
    trim night 0-1
    trim night 0-2

    """
  stdout = """
    line 1: propose night: accepted
    line 2: propose peak: accepted
    line 3: trim night: refused: slot 18 would end with 1.1 MWh, below the limit of 2 MWh
      if peak is called to discharge 10 MW in slot 18
    line 4: trim night: accepted

    """
  expect_run(10, input, CommandResult { stdout })
}

test "nothing is decided if a trim is garbled" with scenarios {
  forms = "`propose ID KIND DIRECTION SLOT MW` or `cancel ID`, or `deal NAME` or `end`"
  (trim, message): (Str, Text) = each(
    ("trim dc 3-1", "a block must run forwards, and cover at most 40000 slots"),
    ("trim dc 1 2", "expected {forms}, or `trim ID SLOT`"),
  )
  expect_run(10, "propose dc standby discharge 0-3 1.6\n{trim}\n", rejected("line 2: {message}"))
}

fn cut_short(line_number: Int) -> CommandResult {
  rejected(
    "line {line_number}: this line's ending is missing (LF or CR LF), so it may have been cut short"
  )
}

test "nothing is decided if the last line has no ending" with scenarios {
  (input, line_number) = each(
    ("propose dc standby discharge 16-31 0.4\ntrim dc 20", 2),
    ("propose a1 standby discharge 1 1\npropose a10 standby discharge 2 1\ncancel a1", 3),
    ("propose a firm discharge 0 1\n# next day", 2),
    ("propose a firm discharge 0 1\n  ", 2),
    ("propose a firm discharge 0 1\r\npropose b firm discharge 1 1\r", 2),
  )
  with_tool(() => {
    write_file("requests", input)
    expect run_command("battery requests") == cut_short(line_number)
    expect run_command("battery", input: input) == cut_short(line_number)
  })
}

test "requests are decided only if a cut falls between lines, and outside a deal" with scenarios {
  ending = each("\n", "\r\n")
  lines = [
    "# Überlandwerk",
    "propose 電池10 standby discharge 16-31 0.25",
    " \u{3000}",
    "\u{3000}",
    "deal évening",
    "  trim 電池10 20-27",
    "end",
    "cancel 電池10",
  ]
  whole = lines.map(line => "{line}{ending}").join("")
  with_tool(
    () => for size in 0..=whole.size {
      input = whole.bytes[..size]  // This may end inside a character.
      ended = input.count(byte => byte == '\n')
      run = run_command("battery", input: input)
      if size > 0 and input[size - 1] != '\n' {
        expect run == cut_short(ended + 1)
      } else if ended is 5 | 6 {
        expect run == rejected("line 5: this deal is never closed by `end`")
      } else {
        expect (run.exit_code, run.stderr) == (0, "")
        expect run.stdout.count(": accepted\n") == [2, 7, 8].count(line => line <= ended)
      }
    }
  )
}

test "a malformed line is named ahead of a later line's missing ending" with scenarios {
  with_tool(() => {
    expect run_command("battery", input: "end\ncancel a")
      == rejected("line 1: there's no open deal to end")
    expect run_command("battery", input: [0xff, '\n', '#']) == rejected("the requests aren't UTF-8")
    expect run_command("battery", input: ['#', '\n', 0xff]) == cut_short(2)
  })
}

test "empty requests and the battery's file need no ending" with scenarios {
  input = each("", "\u{feff}")
  with_tool(() => {
    write_file("battery", battery_json.trim())
    expect run_command("battery", input: input) == CommandResult {}
  })
}

test "the help warns against trimming or canceling slots that ran" with scenarios {
  with_tool(() => {
    run = run_command("--help")
    expect (run.exit_code, run.stderr) == (0, "")
    expect run.stdout.starts_with("usage: envelope BATTERY [REQUESTS]\n")
    expect run.stdout.contains("Don't trim or cancel slots that ran")
  })
}

fn as_code_block(text: Str) -> Text { "\n\n{text.lines().map(line => "    {line}\n").join("")}\n" }

test "README.md shows how to record a called standby, and that runs as shown" with scenarios {
  input = """
    propose dc standby discharge 0-3 1.6
    deal ran
      trim dc 2-3
      propose dc-ran firm discharge 1 0.8
    end
    propose peak standby discharge 18 3.2
    propose peak standby discharge 18 2.4

    """
  stdout = """
    line 1: propose dc: accepted
    line 2: deal ran: accepted
    line 6: propose peak: refused: slot 18 would end with 1 MWh, below the limit of 2 MWh
      if dc is called to discharge 1.6 MW in slots 2-3
      if peak is called to discharge 3.2 MW in slot 18
    line 7: propose peak: accepted

    """
  expect_run(10, input, CommandResult { stdout })
  expect readme.contains(as_code_block(input)) and readme.contains(as_code_block(stdout))
}

fn hidden_in_id(line_number: Int, code: Str) -> CommandResult {
  rejected(
    "line {line_number}: an id can't hold {code}, or any control, space or invisible character"
  )
}

test "a pasted repeat with a hidden character can't count a charge twice" with scenarios {
  (hidden, code) = each(("\u{200b}", "U+200B"), ("\u{a0}", "U+00A0"), ("\u{1}", "U+0001"))
  input = """
    propose night firm charge 0 5
    propose night{hidden} firm charge 0 5
    propose peak standby discharge 18-19 6

    """
  expect_run(10, input, hidden_in_id(2, code))
}

test "the first step with a hidden character in its id is named" with scenarios {
  input = """
    propose dc standby discharge 0-3 1
    deal swap
      trim dc\u{a0} 1-3
      cancel d\u{1}c
    end

    """
  expect_run(10, input, hidden_in_id(3, "U+00A0"))
}

test "an id may be in any script, and a comment may hide characters" with scenarios {
  input = """
    # pasted\u{200b} note\r
    propose café firm charge 0 5\r
    propose 電池 standby discharge 18-19 5\r
    cancel café\r

    """
  stdout = """
    line 2: propose café: accepted
    line 3: propose 電池: accepted
    line 4: cancel café: refused: slot 19 would end with -2.5 MWh, below the limit of 2 MWh
      if 電池 is called to discharge 5 MW in slots 18-19

    """
  expect_run(10, input, CommandResult { stdout })
}

test "a trim that's refused alone is accepted in a deal that trims the standby too" with scenarios {
  input = """
    propose night firm charge 0-4 2
    propose peak standby discharge 18-19 6
    trim night 0-2
    deal both
      trim night 0-2
      trim peak 18
    end
    cancel peak
    trim night 1

    """
  stdout = """
    line 1: propose night: accepted
    line 2: propose peak: accepted
    line 3: trim night: refused: slot 19 would end with 0.4 MWh, below the limit of 2 MWh
      if peak is called to discharge 6 MW in slots 18-19
    line 4: deal both: accepted
    line 8: cancel peak: accepted
    line 9: trim night: accepted

    """
  expect_run(10, input, CommandResult { stdout })
}

test "a limit can be met exactly, and one watt more is refused" with scenarios {
  input = """
    propose thirds standby discharge 0-2 1
    propose watt firm discharge 3 0.000001
    propose fill firm charge 4 8.888889
    propose fill firm charge 4 8.888888

    """
  stdout = """
    line 1: propose thirds: accepted
    line 2: propose watt: refused: slot 3 would end with about 1.999996 MWh, below the limit of 2 MWh
      if thirds is called to discharge 1 MW in slots 0-2
    line 3: propose fill: refused: slot 4 would end with about 20.000001 MWh, above the limit of 20 MWh
      with no standby called
    line 4: propose fill: accepted

    """
  battery = battery_json.replace(`"start_mwh": 10`, `"start_mwh": 12`).replace("0.8", "0.3")
  with_tool(() => {
    write_file("battery", battery)
    expect run_command("battery", input: input) == CommandResult { stdout }
  })
}

test "opposite commitments net off, and one for no power only takes up its id" with scenarios {
  input = """
    propose idle standby discharge 0 0
    propose idle firm charge 1 1
    propose in firm charge 0 10
    propose out firm discharge 0 16.4
    cancel in
    propose more firm discharge 1 0.08

    """
  stdout = """
    line 1: propose idle: accepted
    line 2: propose idle: error: a commitment already has that id
    line 3: propose in: accepted
    line 4: propose out: accepted
    line 5: cancel in: refused: slot 0 would discharge at 16.4 MW, above the limit of 10 MW
      with no standby called
    line 6: propose more: refused: slot 1 would end with 1.9 MWh, below the limit of 2 MWh
      with no standby called

    """
  expect_run(10, input, CommandResult { exit_code: 1, stdout })
}

test "a refusal lists its calls in order, and names the first of two limits" with scenarios {
  input = """
    propose a standby charge 10 4
    propose d standby charge 2 1
    propose b standby charge 2 2
    propose c standby charge 2 5
    deal both
      propose down standby charge 1 12
      propose up standby discharge 1 12
    end

    """
  stdout = """
    line 1: propose a: accepted
    line 2: propose d: accepted
    line 3: propose b: accepted
    line 4: propose c: refused: slot 10 would end with 20.8 MWh, above the limit of 20 MWh
      if b is called to charge 2 MW in slot 2
      if c is called to charge 5 MW in slot 2
      if d is called to charge 1 MW in slot 2
      if a is called to charge 4 MW in slot 10
    line 5: deal both: refused: slot 1 would charge at 12 MW, above the limit of 10 MW
      if down is called to charge 12 MW in slot 1

    """
  expect_run(10, input, CommandResult { stdout })
}

test "a byte order mark and indents are passed over, and ids are compared exactly" with scenarios {
  input = """
    \u{feff}propose PO#7 firm charge 0 1
      # cancel PO#7
    cancel po#7
    deal a\u{1b}b
    \tcancel PO#7
    end

    """
  stdout = """
    line 1: propose PO#7: accepted
    line 3: cancel po#7: error: no commitment has that id
    line 4: deal a\u{fffd}b: accepted

    """
  expect_run(10, input, CommandResult { exit_code: 1, stdout })
}

test "nothing is decided if a soft line break hides a request" with scenarios {
  input = "propose a firm charge 0 1\n# Sold by phone\u{2028}propose peak standby discharge 18 6\n"
  message = "a line must end with LF or CR LF, and not with CR alone or another line break (U+2028)"
  expect_run(10, input, rejected("line 2: {message}"))
}

test "nothing is decided if a power is finer than a watt" with scenarios {
  input = "propose a firm charge 0 1\npropose b firm charge 1 0.0000001\n"
  message = "the power must be from 0 to 1000000000 MW, with at most 6 decimal places"
  expect_run(10, input, rejected("line 2: {message}"))
}

test "nothing is decided for an overfull battery, even if a request would drain it" with scenarios {
  message = "battery: start_mwh must be from min_mwh to max_mwh"
  expect_run(21, "propose a firm discharge 0 1\n", rejected(message))
}
