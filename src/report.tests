import ./battery { Power }
import ./book { Book }
import ./commitments { Commitment, Direction }
import ./envelope { Slot }
import ./samples { lossless }

// Returns what's said about the last of these requests.
fn last_verdict(battery: Battery, lines: [Str]) -> Text {
  var book = Book.new(battery), text = ""
  for order in requests.parse(lines.join("\n") + "\n") {
    :single(request) = order else panic("these tests have no deals")
    text = verdict_text(order, book.take_step(request.step), battery)
  }

  text
}

test "calls are listed by slot, and then by id" {
  // Sorting by id, by power, by arrival or by the slot's digits would each give another order.
  lines: List<Str> = [
    "propose a standby charge 10 4",
    "propose d standby charge 2 0.5",
    "propose b standby charge 2 1",
    "propose c standby charge 2 5",
  ]
  expect last_verdict(lossless, lines) == """
    line 4: propose c: refused: slot 10 would end with 20.5 MWh, above the limit of 20 MWh
      if b is called to charge 1 MW in slot 2
      if c is called to charge 5 MW in slot 2
      if d is called to charge 0.5 MW in slot 2
      if a is called to charge 4 MW in slot 10

    """
}

test "a call is printed to the watt, however large or late" (
  direction: Direction,
  slot: Slot,
  power: Power,
) {
  battery = Battery { ..lossless, max_charge_mw: 0, max_discharge_mw: 0 }
  verdict = last_verdict(battery, ["propose a standby {direction.name} {slot} {power}"])
  if power == 0 {
    expect verdict == "line 1: propose a: accepted\n"
    return
  }

  megawatts = power.text().without_trailing_zeros()
  breach = "slot {slot} would {direction.name} at {megawatts} MW, above the limit of 0 MW"
  expect verdict == """
    line 1: propose a: refused: {breach}
      if a is called to {direction.name} {megawatts} MW in slot {slot}

    """
}

test "a limit is printed to its last place" {
  battery = Battery {
    ..lossless,
    min_mwh: 9.000001,
    max_mwh: 11.000002,
    max_charge_mw: 3.000003,
    max_discharge_mw: 3.000004,
  }

  (request, breach) = each(
    ("discharge 0 1", "9 MWh, below the limit of 9.000001 MWh"),
    ("charge 0 1.000003", "11.000003 MWh, above the limit of 11.000002 MWh"),
    ("charge 0 3.000004", "3.000004 MW, above the limit of 3.000003 MW"),
    ("discharge 0 3.000005", "3.000005 MW, above the limit of 3.000004 MW"),
  )
  expect last_verdict(battery, ["propose a firm {request}"]).contains(" {breach}\n")
}

test "each power limit is named" {
  battery = Battery { ..lossless, max_charge_mw: 3, max_discharge_mw: 4.5 }
  expect last_verdict(battery, ["propose a firm charge 1 5"])
    .contains("slot 1 would charge at 5 MW, above the limit of 3 MW\n  with no standby called\n")
  expect last_verdict(battery, ["propose a firm discharge 1 5"])
    .contains("slot 1 would discharge at 5 MW, above the limit of 4.5 MW\n")
}

test "a breach of less than a watt-hour still shows" {
  battery = Battery { ..lossless, slot_seconds: 1, start_mwh: 0, max_mwh: 0 }
  expect last_verdict(battery, ["propose a firm charge 0 0.000001"])
    .contains("about 0.000001 MWh, above the limit of 0 MWh")
  expect last_verdict(battery, ["propose a firm discharge 0 0.000001"])
    .contains("about -0.000001 MWh, below the limit of 0 MWh")
}

test "the deepest breach can be written" {
  battery = Battery {
    ..lossless,
    slot_seconds: 1_000_000_000,
    max_discharge_mw: 1_000_000_000,
    discharge_efficiency: 0.000001,
  }

  expect last_verdict(battery, ["propose a firm discharge 0 1000000000"])
    .contains("about -277777777777777777767.777778 MWh")
}

test "an id is printed as it was written" {
  expect last_verdict(lossless, ["propose Überlandwerk/PO#7 standby charge 0 11"])
      .count(" Überlandwerk/PO#7")
    == 2
}

test "an id's character that stands for a stray byte is printed as U+FFFD" {
  id = each("\u{10fe80}c", "\u{10feff}c")
  expect last_verdict(lossless, ["propose {id} standby charge 0 11"]).count(" \u{fffd}c") == 2
}

test "an id can't send codes to the terminal" {
  // The reader rejects this id, so this only shows that the report doesn't rely on that.
  id = "\u{1b}c"
  proposal = Commitment { kind: :standby, direction: :charge, slot: 0, power: 11 }
  order = Order.single(Request { line_number: 1, step: :propose(id, proposal) })
  var book = Book.new(lossless)
  expect verdict_text(order, book.propose(id, proposal), lossless).count("\u{fffd}c") == 2
}

test "any battery's verdict can be written" (battery: Battery, direction: Direction, power: Power) {
  expect last_verdict(battery, ["propose a firm {direction.name} 0 {power}"])
    .starts_with("line 1: propose a: ")
}
