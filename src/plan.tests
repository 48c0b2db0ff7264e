import ./books { max_books }
import ./samples { Bench, Few, dirty_memory, library, merging, plain_sort, positions_in, small }

test "a scan has as many regions as the index can hold" {
  expect schedule(library, 835, :scan) is none
  expect schedule(library, 836, :scan) == [:scan(100)]
  expect schedule(library, 1600, :scan) == [:scan(3)]
  expect schedule(library, 2816, :scan) == [:scan(1)]
}

test "an ordinary merge needs a page and an entry for each run, and a page for the output" {
  expect schedule(library, 1239, :merge) is none
  expect schedule(library, 1240, :merge)?.size == 7
  expect schedule(library, 2500, :merge) == [:write_runs(6), merging(6, 5, 5), merging(30, 4, 4)]
}

test "a list that fits in memory takes one pass" {
  expect schedule(library, 40_000, :merge) == [:write_runs(100)]
  expect schedule(BookList { ..library, count: 2 }, 200, :merge) == [:write_runs(1)]
}

test "a mixture shares buffers once its ordinary passes are done" {
  expect schedule(library, 839, :mixed(0)) is none
  expect schedule(library, 1600, :mixed(0)) == [:write_runs(4), merging(4, 25, 1)]
  expect schedule(library, 1600, :mixed(1)) == [:write_runs(4), merging(4, 2, 2), merging(8, 13, 2)]
}

test "a mixture with the most ordinary passes is an ordinary merge, even of the largest list" {
  largest = BookList { ..library, count: max_books, page_size: 100 }
  expect schedule(largest, 340, :mixed(max_ordinary_passes)) == schedule(largest, 340, :merge)
}

test "every plan that fits gives the stable order" (keys: List<u8>, per_page: Few, size: u8) {
  var bench = Bench(keys, per_page), memory = dirty_memory(size)
  passes = schedule(bench.books, size, each(Plan.scan, :merge, :mixed(0), :mixed(1))) else return
  sorted = carry_out(edit bench.flash, edit memory, bench.books, Kept.nothing(bench.books), passes)
  expect sorted.load(edit bench.flash) == plain_sort(small, bench.records)
  expect bench.flash.page_count() == sorted.first_page + sorted.page_count()
}

test "a plan fits exactly when the memory is at least its least" {
  plan = each(Plan.scan, :merge, :mixed(0), :mixed(1), :mixed(2))
  books = BookList { ..library, count: each(0, 1, 4, 5, 8, 9, 12, 13, 400) }
  for size in 0..2000 {
    expect (schedule(books, size, plan) is not none) == (size >= plan.least_memory(books))
  }
}

// Every kind of schedule, for four pages of new books.
fn each_schedule() -> List<Pass> {
  each<List<Pass>>(
    [:in_memory],
    [:scan(2)],
    [:write_runs(4), merging(4, 1, 1)],
    [:write_runs(1), merging(1, 2, 2), merging(2, 2, 1)],
    [:write_runs(1), merging(1, 3, 1), merging(3, 2, 2), merging(6, 1, 1)],
  )
}

test "only the last pass takes the kept books, and the other passes' pages are given back" (
  listed: List<u8>,
  mask: u8,
) {
  var bench = Bench([5, 3, 7, 3, 1, 0, 5], 2), memory = dirty_memory(60)
  removals = positions_in(listed.size, mask)
  (sorted, expected) = bench.add_sorted(listed.map(key => key % 8), removals)
  passes = each_schedule()

  pages = bench.flash.page_count()
  updated = carry_out(edit bench.flash, edit memory, bench.books, Kept { sorted, removals }, passes)
  expect updated.load(edit bench.flash) == expected
  expect bench.flash.page_count() == pages + updated.page_count()
}

test "the passes can end on pages that the flash has, and leave the later ones alone" (
  listed: List<u8>,
  mask: u8,
) {
  var bench = Bench([5, 3, 7, 3, 1, 0, 5], 2), memory = dirty_memory(60)
  removals = positions_in(listed.size, mask)
  (sorted, expected) = bench.add_sorted(listed.map(key => key % 8), removals)
  later = BookList.store(edit bench.flash, small, "end")

  (pages, kept) = (bench.flash.page_count(), Kept { sorted, removals })
  carry_out_into(edit bench.flash, edit memory, bench.books, bench.target, kept, each_schedule())
  expect bench.target.load(edit bench.flash) == expected
  expect bench.flash.page_count() == pages and later.load(edit bench.flash) == "end".bytes
}
