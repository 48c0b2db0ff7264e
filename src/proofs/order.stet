part of order

pub proof fn same_with_key(a: [Book], b: [Book], key: Int) {
  require keeps_ties(a, b)
  claim with_key(a, key) == with_key(b, key)
}

proof fn count_with_key(books: [Book], book: Book) {
  claim with_key(books, book.key).count_of(book) == books.count_of(book)
}

pub proof fn keeps_own_ties(books: [Book]) { claim keeps_ties(books, books) }

pub proof fn ties_kept_in_turn(a: [Book], b: [Book], c: [Book]) {
  require keeps_ties(a, b), keeps_ties(b, c) or keeps_ties(c, b)
  claim keeps_ties(a, c)

  prove every book in a + c { with_key(a, book.key) == with_key(c, book.key) }
}

pub proof fn ties_kept_in_parts(a: [Book], b: [Book], given_a: [Book], given_b: [Book]) {
  require keeps_ties(a, given_a), keeps_ties(b, given_b)
  claim keeps_ties(a + b, given_a + given_b)

  prove every book in (a + b) + (given_a + given_b) {
    with_key(a + b, book.key) == with_key(given_a + given_b, book.key)
  } by {
    same_with_key(a, given_a, book.key)
  }
}

// Two stretches can change places if no key is in both.
pub proof fn exchange_keeps_ties(high: [Book], low: [Book], limit: Int) {
  require every book in high { book.key >= limit }, every book in low { book.key < limit }
  claim keeps_ties(low + high, high + low)

  prove every book in (low + high) + (high + low) {
    with_key(low + high, book.key) == with_key(high + low, book.key)
  } by {
    if book.key < limit { filter_none(high, other => other.key == book.key) }
  }
}

proof fn sorted_ties_agree(a: [Book], b: [Book]) {
  require is_sorted(a), is_sorted(b), keeps_ties(a, b)
  decreases a.size
  claim a == b

  if a.size > 0 {
    prove a[0].key == b[0].key

    // The first books are the same, so the rest still have the same ties.
    prove every book in a[1..] + b[1..] { with_key(a[1..], book.key) == with_key(b[1..], book.key) }

    sorted_ties_agree(a[1..], b[1..])
  }
}

pub proof fn short_runs_are_sorted(books: [Book], run_size: Int) {
  require run_size == 1 or (run_size > 1 and books.size == 0)
  claim is_sorted_in_runs(books, books, run_size)
}

pub proof fn run_is_sorted(books: [Book], run_size: Int, run: Int, end: Int) {
  spec start = run * run_size

  require run_size >= 1, has_sorted_runs(books, run_size)
  require run >= 0, start <= end <= min(start + run_size, books.size)
  decreases end - start

  claim is_sorted(books[start..end])

  if end > start + 1 { run_is_sorted(books, run_size, run, end - 1) }
}

pub proof fn add_run(runs: [Book], given: [Book], run: [Book], more: [Book], run_size: Int) {
  require is_sorted_in_runs(runs, given, run_size), runs.size % run_size == 0
  require is_stable_sort(run, more)
  claim is_sorted_in_runs(runs + run, given + more, run_size)

  ties_kept_in_parts(runs, run, given, more)
}
