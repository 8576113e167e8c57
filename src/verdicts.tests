// What the command prints for each kind of request.
import server/scenarios { CommandResult, run_command }
import ./command { expect_run, starting_with, with_tool }

// Proposals and cancellations.

test "a wrong id is reported, and the rest is still decided" with scenarios {
  input = "cancel a\npropose a firm charge 0 1\npropose a firm charge 1 1\ncancel a\n"
  expected = """
    line 1: cancel a: error: no commitment has that id
    line 2: propose a: accepted
    line 3: propose a: error: a commitment already has that id
    line 4: cancel a: accepted

    """
  with_tool(() => {
    expect run_command("battery", input: input) == CommandResult { exit_code: 1, stdout: expected }
  })
}

test "a limit can be met exactly, and one watt more is refused" with scenarios {
  input = """
    propose thirds standby discharge 0-2 1
    propose watt firm discharge 3 0.000001
    propose fill firm charge 4 8.888889
    propose fill firm charge 4 8.888888

    """
  stdout = """
    line 1: propose thirds: accepted
    line 2: propose watt: refused: slot 3 would end with about 1.999996 MWh, below the limit of 2 MWh
      if thirds is called to discharge 1 MW in slots 0-2
    line 3: propose fill: refused: slot 4 would end with about 20.000001 MWh, above the limit of 20 MWh
      with no standby called
    line 4: propose fill: accepted

    """
  battery = starting_with(12).replace(`"discharge_efficiency": 0.8`, `"discharge_efficiency": 0.3`)
  expect_run(input, CommandResult { stdout }, battery: battery)
}

test "opposite commitments net off, and one for no power only takes up its id" with scenarios {
  input = """
    propose idle standby discharge 0 0
    propose idle firm charge 1 1
    propose in firm charge 0 10
    propose out firm discharge 0 16.4
    cancel in
    propose more firm discharge 1 0.08

    """
  stdout = """
    line 1: propose idle: accepted
    line 2: propose idle: error: a commitment already has that id
    line 3: propose in: accepted
    line 4: propose out: accepted
    line 5: cancel in: refused: slot 0 would discharge at 16.4 MW, above the limit of 10 MW
      with no standby called
    line 6: propose more: refused: slot 1 would end with 1.9 MWh, below the limit of 2 MWh
      with no standby called

    """
  expect_run(input, CommandResult { exit_code: 1, stdout })
}

test "a refusal lists its calls in order, and names the first of two limits" with scenarios {
  input = """
    propose a standby charge 10 4
    propose d standby charge 2 1
    propose b standby charge 2 2
    propose c standby charge 2 5
    deal both
      propose down standby charge 1 12
      propose up standby discharge 1 12
    end

    """
  stdout = """
    line 1: propose a: accepted
    line 2: propose d: accepted
    line 3: propose b: accepted
    line 4: propose c: refused: slot 10 would end with 20.8 MWh, above the limit of 20 MWh
      if b is called to charge 2 MW in slot 2
      if c is called to charge 5 MW in slot 2
      if d is called to charge 1 MW in slot 2
      if a is called to charge 4 MW in slot 10
    line 5: deal both: refused: slot 1 would charge at 12 MW, above the limit of 10 MW
      if down is called to charge 12 MW in slot 1

    """
  expect_run(input, CommandResult { stdout })
}

test "a refusal shows a block's slots that bear on it, by the first of those" with scenarios {
  input = """
    propose b standby discharge 4-9 1
    propose a standby discharge 6-12 2
    propose a standby discharge 6-9 2
    propose c firm discharge 7-7 7.5
    cancel b
    propose c firm discharge 7-7 6.4

    """
  stdout = """
    line 1: propose b: accepted
    line 2: propose a: refused: slot 10 would end with 0 MWh, below the limit of 2 MWh
      if b is called to discharge 1 MW in slots 4-9
      if a is called to discharge 2 MW in slots 6-10
    line 3: propose a: accepted
    line 4: propose c: refused: slot 7 would discharge at 10.5 MW, above the limit of 10 MW
      if a is called to discharge 2 MW in slot 7
      if b is called to discharge 1 MW in slot 7
    line 5: cancel b: accepted
    line 6: propose c: accepted

    """
  expect_run(input, CommandResult { stdout }, battery: starting_with(20))
}

// Deals.

test "a deal moves a purchase that a later promise needs" with scenarios {
  input = """
    propose night firm charge 2-3 10
    propose peak standby discharge 17-18 7.2
    cancel night
    propose later firm charge 4-5 10
    deal move
      propose later firm charge 4-5 10
      cancel night
    end
    cancel later

    """
  stdout = """
    line 1: propose night: accepted
    line 2: propose peak: accepted
    line 3: cancel night: refused: slot 17 would end with -7 MWh, below the limit of 2 MWh
      if peak is called to discharge 7.2 MW in slot 17
    line 4: propose later: refused: slot 4 would end with 29 MWh, above the limit of 20 MWh
      with no standby called
    line 5: deal move: accepted
    line 9: cancel later: refused: slot 17 would end with -7 MWh, below the limit of 2 MWh
      if peak is called to discharge 7.2 MW in slot 17

    """
  expect_run(input, CommandResult { stdout }, battery: starting_with(2))
}

test "a deal sells a two-way block whole, or amends one" with scenarios {
  input = """
    deal dc
    propose down standby charge 0-3 2
    propose up standby discharge 0-3 2
    end
    deal dc
    propose down standby charge 0-3 1.6

    # The most that fits.
    propose up standby discharge 0-3 1.6
    end
    deal down
    cancel down
    propose down standby charge 1-6 3
    end
    propose top firm charge 4 5
    cancel down
    propose top firm charge 4 5

    """
  stdout = """
    line 1: deal dc: refused: slot 3 would end with 0 MWh, below the limit of 2 MWh
      if up is called to discharge 2 MW in slots 0-3
    line 5: deal dc: accepted
    line 11: deal down: refused: slot 4 would end with 20.8 MWh, above the limit of 20 MWh
      if down is called to charge 3 MW in slots 1-4
    line 15: propose top: refused: slot 4 would end with 20.26 MWh, above the limit of 20 MWh
      if down is called to charge 1.6 MW in slots 0-3
    line 16: cancel down: accepted
    line 17: propose top: accepted

    """
  expect_run(input, CommandResult { stdout })
}

test "a deal's first wrong id is reported, and the rest is still decided" with scenarios {
  input = """
    propose a standby discharge 1 1
    deal one
    propose big firm discharge 0 99
    cancel a
    cancel a
    cancel nobody
    end
    deal two
    propose b firm charge 0 1
    propose b firm charge 1 1
    end
    deal empty
    end
    deal undone
    propose big firm discharge 0 99
    cancel big
    end
    cancel b
    cancel a

    """
  stdout = """
    line 1: propose a: accepted
    line 2: deal one: error: line 5: no commitment has that id
    line 8: deal two: error: line 10: a commitment already has that id
    line 12: deal empty: accepted
    line 14: deal undone: accepted
    line 18: cancel b: error: no commitment has that id
    line 19: cancel a: accepted

    """
  expect_run(input, CommandResult { exit_code: 1, stdout })
}

test "a deal restores a book whose commitments rely on each other" with scenarios {
  input = """
    deal restore
    propose sale firm discharge 5-6 12
    propose offset firm charge 4-6 10
    propose trickle standby charge 10-40009 0.0003
    end
    propose last standby charge 9223372036854775805-9223372036854775807 2
    cancel offset

    """
  stdout = """
    line 1: deal restore: accepted
    line 6: propose last: refused: slot 9223372036854775806 would end with 20.4 MWh, above the limit of 20 MWh
      if trickle is called to charge 0.0003 MW in slots 10-40009
      if last is called to charge 2 MW in slots 9223372036854775805-9223372036854775806
    line 7: cancel offset: refused: slot 5 would discharge at 12 MW, above the limit of 10 MW
      with no standby called

    """
  expect_run(input, CommandResult { stdout }, battery: starting_with(2))
}

test "a control character in a deal's name is printed as U+FFFD" with scenarios {
  expect_run("deal \u{1b}cÜ#\nend\n", CommandResult {
    stdout: "line 1: deal \u{fffd}cÜ#: accepted\n",
  })
}

// Trims.

test "a trim frees the first hours of a standby" with scenarios {
  input = """
    propose dc standby discharge 0-3 1.6
    propose sale firm discharge 5 3.2
    trim dc 2-3
    propose sale firm discharge 5 3.2
    propose more firm discharge 6 0.8

    """
  stdout = """
    line 1: propose dc: accepted
    line 2: propose sale: refused: slot 5 would end with -2 MWh, below the limit of 2 MWh
      if dc is called to discharge 1.6 MW in slots 0-3
    line 3: trim dc: accepted
    line 4: propose sale: accepted
    line 5: propose more: refused: slot 6 would end with 1 MWh, below the limit of 2 MWh
      if dc is called to discharge 1.6 MW in slots 2-3

    """
  expect_run(input, CommandResult { stdout })
}

test "a block can be trimmed to itself, and then again and again" with scenarios {
  input = """
    propose down standby charge 4-7 2
    trim down 4-7
    propose buy firm charge 7 9
    trim down 4-5
    trim down 5
    propose buy firm charge 7 9
    propose top firm charge 8 1

    """
  stdout = """
    line 1: propose down: accepted
    line 2: trim down: accepted
    line 3: propose buy: refused: slot 7 would charge at 11 MW, above the limit of 10 MW
      if down is called to charge 2 MW in slot 7
    line 4: trim down: accepted
    line 5: trim down: accepted
    line 6: propose buy: accepted
    line 7: propose top: refused: slot 8 would end with 20.8 MWh, above the limit of 20 MWh
      if down is called to charge 2 MW in slot 5

    """
  expect_run(input, CommandResult { stdout })
}

test "a firm block can be trimmed at both ends, and then canceled" with scenarios {
  input = """
    propose night firm charge 0-4 2
    propose noon firm charge 12 5
    trim night 1-3
    propose noon firm charge 12 5
    cancel night
    propose late firm charge 13 7

    """
  stdout = """
    line 1: propose night: accepted
    line 2: propose noon: refused: slot 12 would end with 23.5 MWh, above the limit of 20 MWh
      with no standby called
    line 3: trim night: accepted
    line 4: propose noon: accepted
    line 5: cancel night: accepted
    line 6: propose late: refused: slot 13 would end with 20.8 MWh, above the limit of 20 MWh
      with no standby called

    """
  expect_run(input, CommandResult { stdout })
}

test "a trim is refused if a later promise needs the slots that it gives up" with scenarios {
  input = """
    propose night firm charge 0-4 2
    propose peak standby discharge 18 10
    trim night 0-1
    trim night 0-2

    """
  stdout = """
    line 1: propose night: accepted
    line 2: propose peak: accepted
    line 3: trim night: refused: slot 18 would end with 1.1 MWh, below the limit of 2 MWh
      if peak is called to discharge 10 MW in slot 18
    line 4: trim night: accepted

    """
  expect_run(input, CommandResult { stdout })
}

test "a trim's wrong id or slots are reported, and the rest is still decided" with scenarios {
  input = """
    propose dc standby discharge 4-7 1
    trim cd 4-5
    trim dc 3-5
    trim dc 5-6
    trim dc 5-7
    trim dc 9
    propose sale firm discharge 8 5

    """
  stdout = """
    line 1: propose dc: accepted
    line 2: trim cd: error: no commitment has that id
    line 3: trim dc: error: that commitment doesn't cover those slots
    line 4: trim dc: accepted
    line 5: trim dc: error: that commitment doesn't cover those slots
    line 6: trim dc: error: that commitment doesn't cover those slots
    line 7: propose sale: refused: slot 8 would end with 1.25 MWh, below the limit of 2 MWh
      if dc is called to discharge 1 MW in slots 5-6

    """
  expect_run(input, CommandResult { exit_code: 1, stdout })
}

// Trims in deals.

test "a trim in a deal acts on what the earlier steps left" with scenarios {
  input = """
    propose dc standby discharge 0-3 1.6
    deal big
      trim dc 0-1
      propose sale firm discharge 5 4
    end
    propose sale firm discharge 5 0.8
    deal fit
      propose sale firm discharge 4-7 1.6
      trim sale 4-5
      trim dc 0-1
    end

    """
  stdout = """
    line 1: propose dc: accepted
    line 2: deal big: refused: slot 5 would end with 1 MWh, below the limit of 2 MWh
      if dc is called to discharge 1.6 MW in slots 0-1
    line 6: propose sale: refused: slot 5 would end with 1 MWh, below the limit of 2 MWh
      if dc is called to discharge 1.6 MW in slots 0-3
    line 7: deal fit: accepted

    """
  expect_run(input, CommandResult { stdout })
}

test "a trim that's refused alone is accepted in a deal that trims the standby too" with scenarios {
  input = """
    propose night firm charge 0-4 2
    propose peak standby discharge 18-19 6
    trim night 0-2
    deal both
      trim night 0-2
      trim peak 18
    end
    cancel peak
    trim night 1

    """
  stdout = """
    line 1: propose night: accepted
    line 2: propose peak: accepted
    line 3: trim night: refused: slot 19 would end with 0.4 MWh, below the limit of 2 MWh
      if peak is called to discharge 6 MW in slots 18-19
    line 4: deal both: accepted
    line 8: cancel peak: accepted
    line 9: trim night: accepted

    """
  expect_run(input, CommandResult { stdout })
}

test "a trim's mistake in a deal is named by its line" with scenarios {
  input = """
    propose dc standby discharge 0-3 1.6
    deal twice
      trim dc 1-2
      trim dc 0-1
    end
    deal gone
      cancel dc
      trim dc 1
    end
    trim dc 0

    """
  stdout = """
    line 1: propose dc: accepted
    line 2: deal twice: error: line 4: that commitment doesn't cover those slots
    line 6: deal gone: error: line 8: no commitment has that id
    line 10: trim dc: accepted

    """
  expect_run(input, CommandResult { exit_code: 1, stdout })
}
