import ./samples { is_exactly, lossless, lossy }

// Each row has a slot, and its least and most power in MW.
fn envelope_of(rows: [(Slot, Int, Int)]) -> Envelope {
  var envelope = Envelope.new()
  for (slot, low, high) in rows {
    envelope.shift(slot, slot, low * 1_000_000, high * 1_000_000)
  }

  envelope
}

fn is_breach(found: Breach?, slot: Slot, limit: Limit, reached: Int) -> Bool {
  breach = found else return false
  breach.slot == slot and breach.limit == limit and is_exactly(breach.reached, reached)
}

test "slots are kept in order, and idle ones are dropped" {
  envelope = envelope_of([(9, 0, 1), (2, 0, 1), (5, 0, 1), (7, 0, 0), (2, -3, 3), (5, 0, -1)])
  expect envelope.swings == [
    Swing { slot: 2, low: -3_000_000, high: 4_000_000 },
    Swing { slot: 9, low: 0, high: 1_000_000 },
  ]
}

test "a run of slots is shifted whether they're idle or not, and the rest are left alone" {
  var envelope = envelope_of([(1, 0, 1), (3, -2, -2), (4, 0, 1), (6, 0, 1)])
  envelope.shift(2, 5, 2_000_000, 2_000_000)
  expect envelope == envelope_of([(1, 0, 1), (2, 2, 2), (4, 2, 3), (5, 2, 2), (6, 0, 1)])
}

test "every limit may be reached" {
  expect envelope_of([(0, -10, 10)]).first_breach(lossless) is none
}

test "power is limited in both directions" {
  expect is_breach(envelope_of([(3, 0, 11)]).first_breach(lossless), 3, :max_charge, 11)
  expect is_breach(envelope_of([(3, -11, 0)]).first_breach(lossless), 3, :max_discharge, 11)
}

test "energy adds up across slots, with its losses" {
  expect is_breach(envelope_of([(0, 0, 10), (8, 0, 5)]).first_breach(lossy), 8, :max_energy, 22)
  expect is_breach(envelope_of([(0, -3, 0), (8, -3, 0)]).first_breach(lossy), 8, :min_energy, -2)
}

test "a charge that may not come can't pay for a discharge" {
  envelope = envelope_of([(0, 0, 5), (1, -10, -10), (2, -1, -1)])
  expect is_breach(envelope.first_breach(lossless), 2, :min_energy, -1)
}

test "the earliest breach is found, even if the battery would recover" {
  envelope = envelope_of([(2, 11, 11), (1, 5, 5), (0, -6, -6)])
  expect is_breach(envelope.first_breach(lossy), 0, :min_energy, -2)
}
