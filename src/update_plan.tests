import ./samples { library, merging }

// The sorted list takes 416 bytes of the memory, for a page and a key.
fn passes_for(new_books: Int, memory_size: Size, plan: Plan) -> List<Pass>? {
  kept = Kept { sorted: library, removals: [] }
  schedule(BookList { ..library, count: new_books }, kept, memory_size, plan)
}

test "a scan has as many regions as fit beside the sorted list" {
  expect passes_for(400, 416 + 835, :scan) is none
  expect passes_for(400, 416 + 836, :scan) == [:scan(100)]
  expect passes_for(400, 416 + 1600, :scan) == [:scan(3)]
}

test "with no new books, every plan just copies the kept ones" {
  plan = each(Plan.scan, :merge, :mixed(0))
  expect passes_for(0, 815, plan) is none
  expect passes_for(0, 816, plan) == [:in_memory]
}

test "new books that fit in memory are only written to the result" {
  expect passes_for(10, 1816, :merge) == [:in_memory]
  expect passes_for(10, 1815, :merge) == [:write_runs(3), merging(3, 1, 1)]
}

test "merging goes on until the last pass can take all the runs" {
  expect passes_for(400, 2500, :merge) == [:write_runs(6), merging(6, 5, 5), merging(30, 4, 4)]
  expect passes_for(400, 2495, :merge)
    == [:write_runs(6), merging(6, 4, 4), merging(24, 4, 4), merging(96, 2, 2)]
  expect passes_for(400, 1716, :mixed(0)) == [:write_runs(4), merging(4, 25, 1)]
  expect passes_for(400, 1715, :mixed(0)) == [:write_runs(4), merging(4, 25, 2), merging(100, 1, 1)]
}

test "a plan fits exactly when the memory is at least its least" {
  plan = each(Plan.scan, :merge, :mixed(0), :mixed(1), :mixed(2))
  books = BookList { ..library, count: each(0, 1, 4, 5, 8, 9, 12, 13, 400) }
  kept = Kept { sorted: BookList { ..library, count: each(0, 1) }, removals: [] }
  least = least_memory(plan, books, kept)
  for size in (least - min(least, 450))..least + 450 {
    expect (schedule(books, kept, size, plan) is not none) == (size >= least)
  }
}
