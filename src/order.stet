// For proofs: what it means to sort books stably.

part proofs/order

// A record, and its key as a number. Keys of one size are in the same order as their numbers.
pub spec data Book { key: Int, bytes: [u8] } where key >= 0

// Whether `sorted` has the same books as `given`, in order of key, with ties in their given order.
pub spec fn is_stable_sort(sorted: [Book], given: [Book]) -> Bool {
  is_sorted(sorted) and keeps_ties(sorted, given)
}

pub spec fn is_sorted(books: [Book]) -> Bool {
  every later in 0..books.size {
    every earlier in 0..later { books[earlier].key <= books[later].key }
  }
}

// Whether this is the first position whose book has a smaller key than the one before it.
pub spec fn is_first_out_of_order(books: [Book], position: Int) -> Bool {
  1 <= position < books.size
    and is_sorted(books[..position])
    and books[position].key < books[position - 1].key
}

// Whether each key has the same books, in the same order, in both lists.
pub spec fn keeps_ties(a: [Book], b: [Book]) -> Bool {
  opaque

  claim if result { a.size == b.size }

  a.size == b.size and every book in a + b { with_key(a, book.key) == with_key(b, book.key) }
}

pub spec fn with_key(books: [Book], key: Int) -> [Book] { books.filter(book => book.key == key) }

// No book is lost, repeated or made up.
pub proof fn has_every_book_once(sorted: [Book], given: [Book]) {
  require keeps_ties(sorted, given)
  claim is_permutation(sorted, given)

  prove every book in sorted + given { sorted.count_of(book) == given.count_of(book) } by {
    count_with_key(sorted, book)
  }
}

// A list has only one stable order, so all plans give the same one.
pub proof fn stable_order_is_unique(a: [Book], b: [Book], given: [Book]) {
  require is_stable_sort(a, given), is_stable_sort(b, given)
  claim a == b

  sorted_ties_agree(a, b)
}

// Whether each stretch of `run_size` books is sorted.
pub spec fn has_sorted_runs(books: [Book], run_size: Int) -> Bool {
  opaque

  require run_size >= 1

  every at in 1..books.size { at % run_size == 0 or books[at - 1].key <= books[at].key }
}

// Whether `runs` has the books of `given` in sorted runs, and no two that tie have changed places.
pub spec fn is_sorted_in_runs(runs: [Book], given: [Book], run_size: Int) -> Bool {
  run_size >= 1 and has_sorted_runs(runs, run_size) and keeps_ties(runs, given)
}

// Where a book comes in the stable order: a key, and a position in the list that settles ties.
pub spec data Entry { key: Int, position: Int }

pub spec fn Entry.is_before(self, other: Entry) -> Bool {
  @key < other.key or (@key == other.key and @position < other.position)
}
