// Lemmas about the envelope's list of slots, which leaves out the idle ones.
part of envelope

// Across slots that aren't in the list, the battery keeps its energy, and so stays within its
// limits.
proof fn idle_slots_fit(envelope: Envelope, battery: Battery, from: Int, to: Int) {
  require 0 <= from <= to
  require every swing in envelope.swings { swing.slot < from or swing.slot >= to }
  require not battery.is_broken(:max_energy, 0, envelope.stored(battery, :top, from))
  require not battery.is_broken(:min_energy, 0, envelope.stored(battery, :bottom, from))
  decreases to - from

  claim envelope.stored(battery, :top, to) == envelope.stored(battery, :top, from)
  claim envelope.stored(battery, :bottom, to) == envelope.stored(battery, :bottom, from)
  claim every slot in from..to { envelope.fits(battery, slot) }

  if from < to { idle_slots_fit(envelope, battery, from, to - 1) }
}

proof fn splice_keeps_the_rest(
  swings: [Swing],
  from: Int,
  to: Int,
  middle: [Swing],
  first: Int,
  last: Int,
) {
  require 0 <= from <= to <= swings.size
  require every at in 0..swings.size { (from <= at < to) == (first <= swings[at].slot <= last) }
  require every swing in middle { first <= swing.slot <= last }

  spec spliced = swings[..from] + middle + swings[to..]
  claim every slot: Int {
    source = if first <= slot <= last { middle } else { swings }
    low_in(spliced, slot) == low_in(source, slot)
      and high_in(spliced, slot) == high_in(source, slot)
  }
}

// There's only one way to hold a set of ranges, so undoing a shift leaves no trace.
pub proof fn same_ranges_are_identical(a: Envelope, b: Envelope) {
  require every slot: Int { a.low(slot) == b.low(slot) and a.high(slot) == b.high(slot) }

  claim identical(a, b)

  swings_are_found(a, b)
  swings_are_found(b, a)
}

proof fn swings_are_found(a: Envelope, b: Envelope) {
  require every slot: Int { a.low(slot) == b.low(slot) and a.high(slot) == b.high(slot) }

  claim every swing in a.swings { b.swings.has(swing) }

  prove every swing in a.swings { b.swings.has(swing) } by {
    prove a.low(swing.slot) == swing.low and a.high(swing.slot) == swing.high
    if b.swings.find_where(other => other.slot == swing.slot) is some(at) {
      prove b.low(swing.slot) == b.swings[at].low and b.high(swing.slot) == b.swings[at].high
    }
  }
}
