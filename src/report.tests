import ./battery { Power }
import ./book { Book }
import ./commitments { Direction }
import ./samples { lossless }

// Returns what's said about the last of these requests.
fn last_verdict(battery: Battery, lines: [Str]) -> Text {
  var book = Book.new(battery), text = ""
  for request in requests.parse(lines.join("\n")) {
    :propose(proposal) = request.action else panic("these tests only propose")
    text = verdict_text(request, book.propose(request.id, proposal), battery)
  }

  text
}

test "calls are listed by slot, and then by id" {
  lines: List<Str> = [
    "propose late standby charge 9 4",
    "propose b standby charge 2 0.5",
    "propose a standby charge 2 6",
  ]
  expect last_verdict(lossless, lines) == """
    line 3: propose a: refused: slot 9 would end with 20.5 MWh, above the limit of 20 MWh
      if a is called to charge 6 MW in slot 2
      if b is called to charge 0.5 MW in slot 2
      if late is called to charge 4 MW in slot 9

    """
}

test "each power limit is named" {
  battery = Battery { ..lossless, max_charge_mw: 3, max_discharge_mw: 4.5 }
  expect last_verdict(battery, ["propose a firm charge 1 5"])
    .contains("slot 1 would charge at 5 MW, above the limit of 3 MW\n  with no standby called\n")
  expect last_verdict(battery, ["propose a firm discharge 1 5"])
    .contains("slot 1 would discharge at 5 MW, above the limit of 4.5 MW\n")
}

test "a breach of less than a watt-hour still shows" {
  battery = Battery { ..lossless, slot_seconds: 1, start_mwh: 0, max_mwh: 0 }
  expect last_verdict(battery, ["propose a firm charge 0 0.000001"])
    .contains("about 0.000001 MWh, above the limit of 0 MWh")
  expect last_verdict(battery, ["propose a firm discharge 0 0.000001"])
    .contains("about -0.000001 MWh, below the limit of 0 MWh")
}

test "the deepest breach can be written" {
  battery = Battery {
    ..lossless,
    slot_seconds: 1_000_000_000,
    max_discharge_mw: 1_000_000_000,
    discharge_efficiency: 0.000001,
  }

  expect last_verdict(battery, ["propose a firm discharge 0 1000000000"])
    .contains("about -277777777777777777767.777778 MWh")
}

test "an id can't send codes to the terminal" {
  expect last_verdict(lossless, ["propose \u{1b}c standby charge 0 11"]).count("\u{fffd}c") == 2
}

test "any battery's verdict can be written" (battery: Battery, direction: Direction, power: Power) {
  expect last_verdict(battery, ["propose a firm {direction.name} 0 {power}"])
    .starts_with("line 1: propose a: ")
}
