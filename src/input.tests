// Which requests the command reads, and what it says of those that it rejects.
import server/scenarios { CommandResult, run_command, write_file }
import ./command { battery_json, expect_run, rejected, with_tool }

fn cut_short(line_number: Int) -> CommandResult {
  rejected(
    "line {line_number}: this line's ending is missing (LF or CR LF), so it may have been cut short"
  )
}

fn hidden_in_id(line_number: Int, code: Str) -> CommandResult {
  rejected(
    "line {line_number}: an id can't hold {code}, or any control, space or invisible character"
  )
}

// Malformed requests.

test "nothing is decided unless all the requests can be read" with scenarios {
  with_tool(() => {
    expect run_command("battery", input: "propose a firm charge 0 1\npropose b firm up 0 1\n")
      == rejected("line 2: the direction must be charge or discharge")
    expect run_command("battery missing") == rejected(`"missing": no such file or folder`)
    write_file("binary", [0xff, '\n'])
    expect run_command("battery binary") == rejected("the requests aren't UTF-8")
  })
}

test "nothing is decided if a block is too long" with scenarios {
  input = "propose a firm charge 0-39999 0\npropose b firm charge 0-40000 0\n"
  expect_run(input, rejected("line 2: a block must run forwards, and cover at most 40000 slots"))
}

test "nothing is decided if a power is finer than a watt" with scenarios {
  input = "propose a firm charge 0 1\npropose b firm charge 1 0.0000001\n"
  message = "the power must be from 0 to 1000000000 MW, with at most 6 decimal places"
  expect_run(input, rejected("line 2: {message}"))
}

test "nothing is decided if a trim is garbled" with scenarios {
  forms = "`propose ID KIND DIRECTION SLOT MW` or `cancel ID`, or `deal NAME` or `end`"
  (trim, message): (Str, Text) = each(
    ("trim dc 3-1", "a block must run forwards, and cover at most 40000 slots"),
    ("trim dc 1 2", "expected {forms}, or `trim ID SLOT`"),
  )
  expect_run("propose dc standby discharge 0-3 1.6\n{trim}\n", rejected("line 2: {message}"))
}

test "nothing is decided unless each deal has its own end" with scenarios {
  (input, message) = each(
    (
      "propose a firm charge 0 1\ndeal cut\npropose b firm charge 1 1\n",
      "line 2: this deal is never closed by `end`",
    ),
    (
      "deal outer\npropose a firm charge 0 1\ndeal inner\nend\nend\n",
      "line 3: a deal can't be opened inside another",
    ),
    ("propose a firm charge 0 1\nend\n", "line 2: there's no open deal to end"),
  )
  expect_run(input, rejected(message))
}

// Line endings, and files that were cut short.

test "nothing is decided if the last line has no ending" with scenarios {
  (input, line_number) = each(
    ("propose dc standby discharge 16-31 0.4\ntrim dc 20", 2),
    ("propose a1 standby discharge 1 1\npropose a10 standby discharge 2 1\ncancel a1", 3),
    ("propose a firm discharge 0 1\n# next day", 2),
    ("propose a firm discharge 0 1\n  ", 2),
    ("propose a firm discharge 0 1\r\npropose b firm discharge 1 1\r", 2),
  )
  with_tool(() => {
    write_file("requests", input)
    expect run_command("battery requests") == cut_short(line_number)
    expect run_command("battery", input: input) == cut_short(line_number)
  })
}

test "requests are decided only if a cut falls between lines, and outside a deal" with scenarios {
  ending = each("\n", "\r\n")
  lines = [
    "# Überlandwerk",
    "propose 電池10 standby discharge 16-31 0.25",
    " \u{3000}",
    "\u{3000}",
    "deal évening",
    "  trim 電池10 20-27",
    "end",
    "cancel 電池10",
  ]
  whole = lines.map(line => "{line}{ending}").join("")
  with_tool(
    () => for size in 0..=whole.size {
      input = whole.bytes[..size]  // This may end inside a character.
      ended = input.count(byte => byte == '\n')
      run = run_command("battery", input: input)
      if size > 0 and input[size - 1] != '\n' {
        expect run == cut_short(ended + 1)
      } else if ended is 5 | 6 {
        expect run == rejected("line 5: this deal is never closed by `end`")
      } else {
        expect (run.exit_code, run.stderr) == (0, "")
        expect run.stdout.count(": accepted\n") == [2, 7, 8].count(line => line <= ended)
      }
    }
  )
}

test "a malformed line is named ahead of a later line's missing ending" with scenarios {
  with_tool(() => {
    expect run_command("battery", input: "end\ncancel a")
      == rejected("line 1: there's no open deal to end")
    expect run_command("battery", input: [0xff, '\n', '#']) == rejected("the requests aren't UTF-8")
    expect run_command("battery", input: ['#', '\n', 0xff]) == cut_short(2)
  })
}

test "empty requests and the battery's file need no ending" with scenarios {
  input = each("", "\u{feff}")
  with_tool(() => {
    write_file("battery", battery_json.trim())
    expect run_command("battery", input: input) == CommandResult {}
  })
}

test "nothing is decided if a soft line break hides a request" with scenarios {
  input = "propose a firm charge 0 1\n# Sold by phone\u{2028}propose peak standby discharge 18 6\n"
  message = "a line must end with LF or CR LF, and not with CR alone or another line break (U+2028)"
  expect_run(input, rejected("line 2: {message}"))
}

// The characters in ids.

test "an id may be in any script, and a comment may hide characters" with scenarios {
  input = """
    # pasted\u{200b} note\r
    propose café firm charge 0 5\r
    propose 電池 standby discharge 18-19 5\r
    cancel café\r

    """
  stdout = """
    line 2: propose café: accepted
    line 3: propose 電池: accepted
    line 4: cancel café: refused: slot 19 would end with -2.5 MWh, below the limit of 2 MWh
      if 電池 is called to discharge 5 MW in slots 18-19

    """
  expect_run(input, CommandResult { stdout })
}

test "a byte order mark and indents are passed over, and ids are compared exactly" with scenarios {
  input = """
    \u{feff}propose PO#7 firm charge 0 1
      # cancel PO#7
    cancel po#7
    deal a\u{1b}b
    \tcancel PO#7
    end

    """
  stdout = """
    line 1: propose PO#7: accepted
    line 3: cancel po#7: error: no commitment has that id
    line 4: deal a\u{fffd}b: accepted

    """
  expect_run(input, CommandResult { exit_code: 1, stdout })
}

test "a pasted repeat with a hidden character can't count a charge twice" with scenarios {
  (hidden, code) = each(("\u{200b}", "U+200B"), ("\u{a0}", "U+00A0"), ("\u{1}", "U+0001"))
  input = """
    propose night firm charge 0 5
    propose night{hidden} firm charge 0 5
    propose peak standby discharge 18-19 6

    """
  expect_run(input, hidden_in_id(2, code))
}

test "the first step with a hidden character in its id is named" with scenarios {
  input = """
    propose dc standby discharge 0-3 1
    deal swap
      trim dc\u{a0} 1-3
      cancel d\u{1}c
    end

    """
  expect_run(input, hidden_in_id(3, "U+00A0"))
}
