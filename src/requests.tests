fn step_in(line: Str) -> Step {
  [:single(request)] = parse("{line}\n") else panic("that isn't one request")
  request.step
}

fn bad_line_in(text: Str) -> BadLine {
  _ = parse(text) catch BadLine(e) { return e }
  panic("a bad file was read")
}

// These are written out from Unicode's tables, and not asked of the library that the reader uses.
fn is_ruled_out(code: Int) -> Bool {
  control = code is 0..=0x1f | 0x7f..=0x9f
  space =
    code is 0x20 | 0xa0 | 0x1680 | 0x2000..=0x200a | 0x2028 | 0x2029 | 0x202f | 0x205f | 0x3000
  ignorable = code is 0xad | 0x34f | 0x61c | 0x115f | 0x1160 | 0x17b4 | 0x17b5 | 0x180b..=0x180f
    or code is 0x200b..=0x200f | 0x202a..=0x202e | 0x2060..=0x206f | 0x3164 | 0xfe00..=0xfe0f
    or code is 0xfeff | 0xffa0 | 0xfff0..=0xfff8 | 0x1bca0..=0x1bca3 | 0x1d173..=0x1d17a
    or code is 0xe0000..=0xe0fff
  control or space or ignorable
}

// Requests.

test "requests are read with their line numbers" {
  proposal = Commitment { kind: :standby, direction: :discharge, slot: 18, power: 2.5 }
  expect parse("# Monday\r\n\n  propose  a\tstandby discharge 18 2.5\r\ncancel a\n") == [
    :single(Request { line_number: 3, step: :propose("a", proposal) }),
    :single(Request { line_number: 4, step: :cancel("a") }),
  ]
}

test "an empty file has no requests" { expect parse("").is_empty() }

test "any commitment reads back" (proposal: Commitment) {
  Commitment { kind, direction, slot, power, .. } = proposal
  start = "propose a {kind.name} {direction.name}"
  expect step_in("{start} {slot}-{proposal.last_slot()} {power}") == :propose("a", proposal)
  expect step_in("{start} {slot} {power}")
    == :propose("a", Commitment { ..proposal, slot_count: 1 })
}

test "a block includes both of its ends" {
  (slots, slot, slot_count): (Str, Slot, SlotCount) = each(
    ("16-31", 16, 16),
    ("5-5", 5, 1),
    ("0-39999", 0, 40_000),
    ("9223372036854775806-9223372036854775807", Int.max_value() - 1, 2),
    ("-0", 0, 1),
    ("+5", 5, 1),
  )
  expect step_in("propose a firm charge {slots} 1")
    == :propose("a", Commitment { kind: :firm, direction: :charge, slot, slot_count, power: 1 })
  expect step_in("trim a {slots}") == :trim("a", Slots { slot, slot_count })
}

test "a bad line is named, and no number is rounded to fit" {
  cases: List<(Str, Problem)> = [
    ("sell a", :bad_form),
    ("cancel", :bad_form),
    ("cancel a b", :bad_form),
    ("trim", :bad_form),
    ("trim a", :bad_form),
    ("trim a 1 2", :bad_form),
    ("trim a -1", :bad_slot),
    ("trim a 1-", :bad_slot),
    ("trim a 9223372036854775808", :bad_slot),
    ("trim a 3-1", :bad_block),
    ("trim a 0-40000", :bad_block),
    ("deal", :bad_form),
    ("deal a b", :bad_form),
    ("end a", :bad_form),
    ("cancel a # a comment", :bad_form),
    ("// a comment", :bad_form),
    ("propose a firm charge 1 2 MW", :bad_form),
    ("propose a maybe charge 1 2", :bad_kind),
    ("propose a firm up 1 2", :bad_direction),
    ("propose a firm charge -1 2", :bad_slot),
    ("propose a firm charge 1.5 2", :bad_slot),
    ("propose a firm charge 9223372036854775808 2", :bad_slot),
    ("propose a firm charge 1- 2", :bad_slot),
    ("propose a firm charge -1-3 2", :bad_slot),
    ("propose a firm charge 1--3 2", :bad_slot),
    ("propose a firm charge 1-2-3 2", :bad_slot),
    ("propose a firm charge 9223372036854775807-9223372036854775808 2", :bad_slot),
    ("propose a firm charge 1 - 3 2", :bad_form),
    ("propose a firm charge 5-4 2", :bad_block),
    ("propose a firm charge 0-40000 2", :bad_block),
    ("propose a firm charge 0-9223372036854775807 2", :bad_block),
    ("propose a firm charge 9223372036854775807-0 2", :bad_block),
    ("propose a firm charge 1 -2", :bad_power),
    ("propose a firm charge 1 0.0000001", :bad_power),
    ("propose a firm charge 1 1000000000.000001", :bad_power),
    ("propose a firm charge 1 NaN", :bad_power),
  ]
  for (line, expected) in cases {
    expect bad_line_in("cancel a\n{line}\n") == BadLine { line_number: 2, problem: expected }
  }
}

// Deals.

test "a deal holds the requests up to its end" {
  text = "cancel a\ndeal end\n  cancel deal\n\n# end\ncancel c\n end \r\ndeal end\nend\n"
  steps: List<Step> = [:cancel("deal"), :cancel("c")]
  expect parse(text) == [
    :single(Request { line_number: 1, step: :cancel("a") }),
    :deal(Deal {
      line_number: 2,
      name: "end",
      steps,
      step_line_numbers: [3, 6],
      end_line_number: 7,
    }),
    :deal(Deal {
      line_number: 8,
      name: "end",
      steps: [],
      step_line_numbers: [],
      end_line_number: 9,
    }),
  ]
}

test "a deal that's nested, stray or unclosed is named by its line" {
  (text, line_number, problem): (Str, Int, Problem) = each(
    ("deal outer\ncancel a\ndeal inner\nend\nend\n", 3, :nested_deal),
    ("cancel a\nend\n", 2, :stray_end),
    ("deal a\nend\nend\ngarbled\n", 3, :stray_end),
    ("deal a\nend\ndeal cut\ncancel a\n", 3, :unclosed_deal),
    ("deal a\n# end\n", 1, :unclosed_deal),
    ("deal a\ngarbled\nend\n", 2, :bad_form),
  )
  expect bad_line_in(text) == BadLine { line_number, problem }
}

// Comments and line breaks.

test "a # only begins a comment at the start of a line" {
  proposal = Commitment { kind: :firm, direction: :discharge, slot: 0, power: 1 }
  expect parse("propose PO#7 firm discharge 0 1\n \t#cancel PO#7\ncancel #7\ncancel PO#\n") == [
    :single(Request { line_number: 1, step: :propose("PO#7", proposal) }),
    :single(Request { line_number: 3, step: :cancel("#7") }),
    :single(Request { line_number: 4, step: :cancel("PO#") }),
  ]
}

test "a comment can't swallow the requests in a file whose lines end with CR alone" {
  expect parse("# Monday\rpropose a firm charge 0 1\r") fails BadLine {
    line_number: 1,
    problem: :no_ending,
  }

  expect parse("# Monday\rpropose a firm charge 0 1\r\n") fails BadLine {
    line_number: 1,
    problem: :bad_ending('\r'),
  }

  expect parse("# Monday\r\r\ncancel a\r\r\n").size == 1
}

test "a comment can't swallow a request that follows a soft line break" {
  expect parse("# Sold by phone\u{2028}propose peak standby discharge 18 6\n") fails BadLine {
    line_number: 1,
    problem: :bad_ending('\u{2028}'),
  }
}

test "a comment can hold any character but those that Unicode says end a line" {
  // Those are all of its white space, apart from the tab and the spaces.
  for code in 0..=0xffff {
    character = Char.of(u32(code)) else continue
    if character == '\n' { continue }

    text = "# Monday{character}cancel a\n"
    is_gap = character == '\t' or unicode.category(character) == :space_separator
    if is_gap or not character.is_space() {
      expect parse(text).is_empty()
    } else {
      expect bad_line_in(text) == BadLine { line_number: 1, problem: :bad_ending(character) }
    }
  }
}

// The characters in ids.

test "an id can hold any character but a control, white space or a default ignorable" {
  for code in 0..=0x10ffff {
    character = Char.of(u32(code)) else continue
    if character is ' ' | '\t' | '\n' | '\r' | '\u{c}' { continue }  // These end a word.

    id = "a{character}b"
    text = "cancel {id}\n"
    if is_ruled_out(code) {
      expect bad_line_in(text) == BadLine { line_number: 1, problem: :bad_id(character) }
    } else {
      expect parse(text) == [:single(Request { line_number: 1, step: :cancel(id) })]
    }
  }
}

test "an id's first hidden character is named, in any request or step" {
  (id, code) = each(
    ("\u{feff}a", "U+FEFF"),
    ("\u{3164}", "U+3164"),
    ("a\u{85}", "U+0085"),
    ("é\u{e0001}\u{0}", "U+E0001"),
    ("a\u{2028}b\u{200b}", "U+2028"),
    ("a\u{200b}\u{2028}b", "U+200B"),
    ("a\u{c}b", "U+000C"),
    ("a\rb\u{200b}", "U+000D"),
    ("a\u{200b}\rb", "U+200B"),
  )
  request = each("propose {id} firm charge 0 1", "cancel {id}", "trim {id} 0")
  bad = bad_line_in(each("cancel a\n{request}\n", "deal d\n{request}\nend\n"))
  expect bad.line_number == 2 and bad.problem.message().contains(code)
}

test "a deal's name and a comment may hide characters" {
  name = "a\u{200b}\u{a0}\u{1}"
  expect parse("# cancel {name}\ndeal {name}\nend\n")
    == [:deal(Deal { line_number: 2, name, steps: [], step_line_numbers: [], end_line_number: 3 })]
}
