import ./battery { Limit, Power }
import ./commitments { Call, Direction, Kind }
import ./envelope { Slot }
import ./samples { is_exactly, lossless, lossy }

fn firm(direction: Direction, slot: Slot, power: Power) -> Commitment {
  Commitment { kind: :firm, direction, slot, power }
}

fn standby(direction: Direction, slot: Slot, power: Power) -> Commitment {
  Commitment { kind: :standby, direction, slot, power }
}

fn block(kind: Kind, direction: Direction, first: Slot, last: Slot, power: Power) -> Commitment {
  Commitment { kind, direction, slot: first, slot_count: last - first + 1, power }
}

fn slots(first: Slot, last: Slot) -> Slots { Slots { slot: first, slot_count: last - first + 1 } }

fn book_with(battery: Battery, proposals: [(Str, Commitment)]) -> Book {
  var book = Book.new(battery)
  for (id, proposal) in proposals { expect book.propose(id, proposal) is :accepted }
  book
}

fn expect_refusal(verdict: Verdict, slot: Slot, limit: Limit, reached: Int, called: [Text]) {
  :refused(Refusal { breach, calls }) = verdict else panic("it was accepted")
  expect (breach.slot, breach.limit) == (slot, limit)
  expect is_exactly(breach.reached, reached)
  expect calls.keys().sorted() == called
}

// Proposals.

test "commitments in one slot share its power" {
  var book = book_with(lossless, [("a", standby(:charge, 0, 1)), ("b", standby(:charge, 1, 6))])
  expect_refusal(book.propose("c", standby(:charge, 1, 5)), 1, :max_charge, 11, ["b", "c"])
}

test "a proposal that fits its own slot is refused if it endangers a later promise" {
  var book = book_with(lossless, [("evening", standby(:discharge, 18, 8))])
  verdict = book.propose("morning", firm(:discharge, 7, 3))
  expect_refusal(verdict, 18, :min_energy, -1, ["evening"])
  expect verdict is :refused(refusal)
    and refusal.calls["evening"] == Call { direction: :discharge, slot: 18, power: 8 }
  expect book.commitments.keys() == ["evening"]
  expect book.propose("morning", firm(:discharge, 7, 2)) is :accepted
}

test "standbys in opposite directions don't offset each other" {
  var book =
    book_with(lossless, [("up", standby(:discharge, 0, 10)), ("down", standby(:charge, 0, 10))])
  expect_refusal(book.propose("a", firm(:charge, 1, 1)), 1, :max_energy, 21, ["down"])
  expect_refusal(book.propose("a", firm(:discharge, 1, 1)), 1, :min_energy, -1, ["up"])
}

test "losses apply to a slot's net power" {
  // Calling all of this leaves 5 MW flowing out, which takes just the 10 MWh that's stored.
  var book = book_with(lossy, [("in", firm(:charge, 0, 10)), ("out", standby(:discharge, 0, 15))])
  expect_refusal(book.propose("a", firm(:discharge, 0, 1)), 0, :min_energy, -2, ["out"])
}

test "a limit is met exactly, though no slot's loss is a whole number" {
  battery = Battery { ..lossless, discharge_efficiency: 0.3 }
  var book = Book.new(battery)
  for slot in 0..3 {
    expect book.propose("{slot}", standby(:discharge, slot, 1)) is :accepted
  }

  expect book.propose("one watt", firm(:discharge, 3, 0.000001)) is :refused(_)
}

test "an id names one commitment, even if it's for no power" {
  var book = book_with(lossless, [("a", firm(:charge, 0, 0))])
  expect book.propose("a", firm(:charge, 1, 1)) fails :id_in_use
}

test "a refusal doesn't name a standby for no power" {
  var book = book_with(lossy, [("idle", standby(:discharge, 0, 0))])
  expect_refusal(book.propose("a", firm(:discharge, 1, 6)), 1, :min_energy, -2, [])
}

test "the largest numbers are handled exactly" {
  battery = Battery {
    slot_seconds: 1_000_000_000,
    start_mwh: 1_000_000_000,
    min_mwh: 0,
    max_mwh: 1_000_000_000,
    max_charge_mw: 1_000_000_000,
    max_discharge_mw: 1_000_000_000,
    charge_efficiency: 1,
    discharge_efficiency: 1,
  }

  last = Int.max_value()
  var book = book_with(battery, [("a", standby(:discharge, last, 3600))])
  var verdict = book.propose("b", firm(:discharge, last, 1_000_000_000))
  expect_refusal(verdict, last, :max_discharge, 1_000_003_600, ["a"])
  verdict = book.propose("b", firm(:charge, 0, 900_000_000))
  expect_refusal(verdict, 0, :max_energy, 250_001_000_000_000, [])
}

// Cancellations.

test "a charge can't be canceled while a later promise needs its energy" {
  var book = book_with(lossless, [
    ("in", firm(:charge, 0, 5)),
    ("out", firm(:discharge, 1, 6)),
    ("up", standby(:discharge, 2, 7)),
  ])
  expect_refusal(book.cancel("in"), 2, :min_energy, -3, ["up"])
  expect book.commitments.size == 3
  expect book.cancel("up") is :accepted
  expect book.cancel("in") is :accepted
  expect book.commitments.keys() == ["out"]
}

test "a discharge can't be canceled while a later promise needs its room" {
  var book = book_with(lossless, [
    ("out", firm(:discharge, 0, 5)),
    ("in", firm(:charge, 1, 6)),
    ("down", standby(:charge, 2, 7)),
  ])
  expect_refusal(book.cancel("out"), 2, :max_energy, 23, ["down"])
}

test "a cancellation can break a power limit in its own slot" {
  var book = book_with(lossless, [("in", firm(:charge, 0, 4)), ("up", standby(:discharge, 0, 14))])
  expect_refusal(book.cancel("in"), 0, :max_discharge, 14, ["up"])
}

test "a cancellation frees its id and its energy" {
  var book = book_with(lossless, [("a", standby(:discharge, 0, 10))])
  expect book.cancel("a") is :accepted
  expect book.cancel("a") fails :unknown_id
  expect book.propose("a", firm(:discharge, 5, 10)) is :accepted
}

// Blocks.

test "a block is accepted, refused and canceled whole" {
  var book = Book.new(lossless)
  expect_refusal(book.propose("a", block(:firm, :discharge, 3, 8, 2)), 8, :min_energy, -2, [])
  expect book.propose("a", block(:firm, :discharge, 3, 7, 2)) is :accepted
  expect book.propose("b", block(:firm, :charge, 9, 10, 10)) is :accepted
  expect_refusal(book.cancel("a"), 10, :max_energy, 30, [])
  expect book.cancel("b") is :accepted
  expect book.cancel("a") is :accepted
  expect book.commitments.is_empty() and book.envelope == Envelope.new()
}

test "a refusal calls a block in just the slots that bear on the breach" {
  (proposal, slot, slot_count): (Commitment, Slot, Int) = each(
    (firm(:discharge, 6, 10), 6, 1),  // This breaks a power limit.
    (firm(:discharge, 6, 8), 4, 3),
    (firm(:discharge, 3, 10), 4, 1),
    (firm(:discharge, 20, 5), 4, 6),
  )
  var book = book_with(lossless, [("a", block(:standby, :discharge, 4, 9, 1))])
  expect book.propose("b", proposal) is :refused(refusal)
    and refusal.calls["a"] == Call { direction: :discharge, slot, slot_count, power: 1 }
}

test "a refusal leaves out a block that has no slot to bear on the breach" {
  var book = book_with(lossy, [("a", block(:standby, :discharge, 4, 6, 1))])
  expect_refusal(book.propose("b", firm(:discharge, 3, 6)), 3, :min_energy, -2, [])
  expect_refusal(book.propose("b", firm(:discharge, 7, 11)), 7, :max_discharge, 11, [])
}

test "the longest block can end in the last slot" {
  last = Int.max_value()
  var book = book_with(lossless, [("a", block(:standby, :charge, last - 39_999, last, 0.00025))])
  expect_refusal(book.propose("b", firm(:charge, last, 1)), last, :max_energy, 21, ["a"])
  expect book.cancel("a") is :accepted
}

// Deals.

test "a deal moves a purchase that can be neither canceled nor replaced alone" {
  var book = book_with(lossless, [
    ("night", firm(:charge, 2, 10)),
    ("peak", block(:standby, :discharge, 17, 18, 10)),
  ])
  later = firm(:charge, 4, 10)
  expect book.cancel("night") is :refused(_)
  expect book.propose("later", later) is :refused(_)
  expect book.deal([:propose("later", later), :cancel("night")]) is :accepted
  expect book.commitments.keys().sorted() == ["later", "peak"]
}

test "a refused deal changes nothing, and its calls are on the book that it would have left" {
  var book = book_with(lossless, [
    ("kept", standby(:discharge, 0, 1)),
    ("dropped", standby(:discharge, 0, 1)),
    ("amended", standby(:discharge, 0, 1)),
    ("firmed", standby(:discharge, 0, 1)),
  ])
  before = book
  verdict = book.deal([
    :propose("undone", standby(:discharge, 0, 1)),
    :cancel("dropped"),
    :cancel("amended"),
    :propose("amended", standby(:discharge, 1, 9)),
    :cancel("firmed"),
    :propose("firmed", firm(:discharge, 0, 1)),
    :cancel("undone"),
  ])
  expect_refusal(verdict, 1, :min_energy, -1, ["amended", "kept"])
  expect verdict is :refused(refusal) and refusal.calls["amended"].power == 9
  expect book == before
}

test "a deal's first wrong id is reported, however unsafe the deal is, and nothing changes" {
  var book = book_with(lossless, [("a", standby(:charge, 1, 1))])
  before = book
  huge = firm(:discharge, 0, 99)
  expect book.deal([
    :propose("b", huge),
    :cancel("a"),
    :cancel("a"),
    :propose("b", huge),
  ]) fails BadStep { index: 2, mistake: :unknown_id }
  expect book.deal([:propose("b", huge), :propose("b", huge)]) fails BadStep {
    index: 1,
    mistake: :id_in_use,
  }

  expect book.deal([:propose("a", huge), :cancel("a")]) fails BadStep {
    index: 0,
    mistake: :id_in_use,
  }

  expect book == before
  expect book.deal([]) is :accepted
  expect book == before
}

test "a deal's steps can add up to more than 64 bits" {
  charges: List<Step> =
    List.filled_by(20_000, n => :propose("in{n}", firm(:charge, 0, 1_000_000_000)))
  discharges: List<Step> =
    List.filled_by(20_000, n => :propose("out{n}", firm(:discharge, 0, 1_000_000_000)))
  var book = Book.new(lossless)
  expect_refusal(book.deal(charges), 0, :max_charge, 20_000_000_000_000, [])
  expect book.deal(charges + discharges) is :accepted
  verdict = book.deal(List.filled_by(20_000, n => Step.cancel("in{n}")))
  expect_refusal(verdict, 0, :max_discharge, 20_000_000_000_000, [])
}

// Trims.

test "a trim leaves the book that selling just those slots would have" {
  kind = each(Kind.all)
  (first, last) = each((16, 31), (20, 31), (16, 27), (20, 27), (16, 16), (31, 31))
  other = ("other", standby(:charge, 18, 1))
  var book = book_with(lossless, [("dc", block(kind, :discharge, 16, 31, 0.5)), other])
  expect book.trim("dc", slots(first, last)) is :accepted
  expect book == book_with(lossless, [("dc", block(kind, :discharge, first, last, 0.5)), other])
}

test "a trim can't reach a slot that the commitment doesn't now cover" {
  var book = book_with(lossless, [("a", block(:standby, :charge, 2, 9, each(0, 1)))])
  expect book.trim("a", slots(4, 7)) is :accepted
  before = book
  (first, last) = each((3, 7), (4, 8), (2, 9), (3, 3), (8, 8), (Int.max_value(), Int.max_value()))
  expect book.trim("a", slots(first, last)) fails :not_covered
  expect book.trim("b", slots(first, last)) fails :unknown_id
  expect book == before
}

test "a firm block can't be trimmed while a later promise needs its energy, except in a deal" {
  var book = book_with(lossless, [
    ("in", block(:firm, :charge, 0, 3, 2)),
    ("up", block(:standby, :discharge, 8, 10, 5)),
  ])
  before = book
  expect_refusal(book.trim("in", slots(1, 2)), 10, :min_energy, -1, ["up"])
  expect book == before
  expect book.deal([:trim("in", slots(1, 2)), :trim("up", slots(8, 9))]) is :accepted
}

test "a trim can break a power limit in a slot that it gives up" {
  var book = book_with(lossless, [
    ("in", block(:firm, :charge, 0, 1, 4)),
    ("up", standby(:discharge, 1, 14)),
  ])
  expect_refusal(book.trim("in", slots(0, 0)), 1, :max_discharge, 14, ["up"])
}

test "a refused deal calls a standby in just the slots that its trims would have left" {
  var book = book_with(lossless, [
    ("shorter", block(:standby, :discharge, 0, 9, 1)),
    ("later", block(:standby, :discharge, 0, 9, 0)),
  ])
  before = book
  verdict = book.deal([
    :cancel("later"),
    :propose("later", block(:standby, :discharge, 0, 9, 1)),
    :trim("later", slots(6, 9)),
    :trim("shorter", slots(1, 8)),
    :trim("shorter", slots(2, 7)),
    :propose("sale", firm(:discharge, 5, 7)),
  ])
  expect_refusal(verdict, 5, :min_energy, -1, ["shorter"])
  expect verdict is :refused(refusal)
    and refusal.calls["shorter"] == Call { direction: :discharge, slot: 2, slot_count: 4, power: 1 }
  expect book == before
}

test "the longest block can be trimmed to the last slot" {
  last = Int.max_value()
  var book = book_with(lossless, [("a", block(:standby, :charge, last - 39_999, last, 0.00025))])
  expect book.trim("a", Slots { slot: last }) is :accepted
  expect book == book_with(lossless, [("a", standby(:charge, last, 0.00025))])
}
