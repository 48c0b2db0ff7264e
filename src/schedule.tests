import ./books { max_books }
import ./samples { library, merging }

test "a scan has as many regions as the index can hold" {
  expect schedule(library, 835, :scan) is none
  expect schedule(library, 836, :scan) == [:scan(100)]
  expect schedule(library, 1600, :scan) == [:scan(3)]
  expect schedule(library, 2816, :scan) == [:scan(1)]
}

test "an ordinary merge needs a page and an entry for each run, and a page for the output" {
  expect schedule(library, 1239, :merge) is none
  expect schedule(library, 1240, :merge)?.size == 7
  expect schedule(library, 2500, :merge) == [:write_runs(6), merging(6, 5, 5), merging(30, 4, 4)]
}

test "a list that fits in memory takes one pass" {
  expect schedule(library, 40_000, :merge) == [:write_runs(100)]
  expect schedule(BookList { ..library, count: 2 }, 200, :merge) == [:write_runs(1)]
}

test "a mixture shares buffers once its ordinary passes are done" {
  expect schedule(library, 839, :mixed(0)) is none
  expect schedule(library, 1600, :mixed(0)) == [:write_runs(4), merging(4, 25, 1)]
  expect schedule(library, 1600, :mixed(1)) == [:write_runs(4), merging(4, 2, 2), merging(8, 13, 2)]
}

test "a mixture with the most ordinary passes is an ordinary merge, even of the largest list" {
  largest = BookList { ..library, count: max_books, page_size: 100 }
  expect schedule(largest, 340, :mixed(max_ordinary_passes)) == schedule(largest, 340, :merge)
}

test "a plan fits exactly when the memory is at least its least" {
  plan = each(Plan.scan, :merge, :mixed(0), :mixed(1), :mixed(2))
  books = BookList { ..library, count: each(0, 1, 4, 5, 8, 9, 12, 13, 400) }
  for size in 0..2000 {
    expect (schedule(books, size, plan) is not none) == (size >= plan.least_memory(books))
  }
}
