// Why one deal can always restore a book.
part of book

// A book's commitments, proposed in any order as one deal to a new book for the same battery, are
// always accepted. Nothing calls this, since it's only here to make the calls that its claim is
// about.
pub fn is_restored(book: Book, entries: [MapEntry<Text, Commitment>]) -> Bool {
  proved require is_permutation(entries, book.commitments.entry_list())

  claim succeeds and result

  steps = entries.map(entry => Step.propose(entry.key, entry.value))
  var restored = Book.new(book.battery)
  spec empty = SpecMap.of(restored.commitments)
  spec held = SpecMap.of(book.commitments)
  proof proposals_are_listed(empty, entries, steps, steps.size)
  proof reordered_is_equal(after(empty, steps), held)
  proof order_is_ignored(book.envelope, held, after(empty, steps))
  proof fitting_is_safe(book.battery, after(empty, steps), book.envelope)
  restored.deal(steps) is :accepted and restored.commitments == book.commitments
}

proof fn proposals_are_listed(
  empty: Commitments,
  entries: [MapEntry<Text, Commitment>],
  steps: [Step],
  count: Int,
) {
  require empty.is_empty(), 0 <= count <= steps.size, steps.size == entries.size
  require every at in 0..steps.size { steps[at] == :propose(entries[at].key, entries[at].value) }
  require every i in 0..entries.size, j in 0..i { entries[i].key != entries[j].key }
  decreases count

  claim has_no_mistake(empty, steps[..count])
  claim identical(after(empty, steps[..count]).entry_list(), entries[..count])

  if count > 0 {
    proposals_are_listed(empty, entries, steps, count - 1)
    one_more_step(empty, steps, count - 1)
  }
}

proof fn reordered_is_equal(a: Commitments, b: Commitments) {
  require is_permutation(a.entry_list(), b.entry_list())

  claim a == b
}
