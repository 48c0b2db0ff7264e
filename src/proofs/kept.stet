part of kept

// Rising positions leave room for each other.
pub proof fn removals_rise(kept: Kept, first: Int, last: Int) {
  require every number in 0..kept.removals.size { kept.can_remove(number) }
  require 0 <= first <= last < kept.removals.size
  decreases last - first
  claim 0 <= kept.removals[first] <= kept.removals[last] - (last - first)
  claim kept.removals[last] < kept.sorted.count

  if first < last { removals_rise(kept, first, last - 1) }
}

// Whether just the first `removed` removals are below the position `passed`.
pub spec fn Kept.has_removed(self, removed: Int, passed: Int) -> Bool {
  opaque

  claim if result { 0 <= removed <= @removals.size }

  0 <= removed <= @removals.size
    and every number, position in @removals { (number < removed) == (position < passed) }
}

// Only the next removal can be of the next book, and the rest still have books to remove.
pub proof fn next_removal(kept: Kept, removed: Int, passed: Int) {
  spec is_removed = removed < kept.removals.size and kept.removals[removed] == passed

  require kept.is_valid(), kept.has_removed(removed, passed), 0 <= passed < kept.sorted.count

  claim kept.removals.has(passed) == is_removed
  claim kept.has_removed(removed + Int(is_removed), passed + 1)
}

pub proof fn removals_left(kept: Kept, removed: Int, passed: Int) {
  require kept.is_valid(), kept.has_removed(removed, passed), passed <= kept.sorted.count
  claim 0 <= kept.removals.size - removed <= kept.sorted.count - passed
}

// It makes no difference if the new books were put in order first, so long as their ties were kept.
pub proof fn joined_after_sorting(
  kept: Kept,
  updated: [Book],
  pages: [Page],
  added: [Book],
  given: [Book],
) {
  require kept.is_joined(updated, pages, added), order.keeps_ties(added, given)
  claim kept.is_joined(updated, pages, given)

  books = kept.on(pages)
  order.ties_kept_in_parts(books, added, books, given)

  // So the result has the ties of `books + added`, which has those of `books + given`.
  order.ties_kept_in_turn(updated, books + added, books + given)
}
