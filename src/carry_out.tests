import ./plan { Plan }
import ./samples { Bench, Few, dirty_memory, merging, plain_sort, positions_in, small }
import ./schedule { schedule }

test "every plan that fits gives the stable order" (keys: List<u8>, per_page: Few, size: u8) {
  var bench = Bench(keys, per_page), memory = dirty_memory(size)
  passes = schedule(bench.books, size, each(Plan.scan, :merge, :mixed(0), :mixed(1))) else return
  sorted = carry_out(edit bench.flash, edit memory, bench.books, Kept.nothing(bench.books), passes)
  expect sorted.load(edit bench.flash) == plain_sort(small, bench.records)
  expect bench.flash.page_count() == sorted.first_page + sorted.page_count()
}

// Every kind of schedule, for four pages of new books.
fn each_schedule() -> List<Pass> {
  each<List<Pass>>(
    [:in_memory],
    [:scan(2)],
    [:write_runs(4), merging(4, 1, 1)],
    [:write_runs(1), merging(1, 2, 2), merging(2, 2, 1)],
    [:write_runs(1), merging(1, 3, 1), merging(3, 2, 2), merging(6, 1, 1)],
  )
}

test "only the last pass takes the kept books, and the other passes' pages are given back" (
  listed: List<u8>,
  mask: u8,
) {
  var bench = Bench([5, 3, 7, 3, 1, 0, 5], 2), memory = dirty_memory(60)
  removals = positions_in(listed.size, mask)
  (sorted, expected) = bench.add_sorted(listed.map(key => key % 8), removals)
  passes = each_schedule()

  pages = bench.flash.page_count()
  updated = carry_out(edit bench.flash, edit memory, bench.books, Kept { sorted, removals }, passes)
  expect updated.load(edit bench.flash) == expected
  expect bench.flash.page_count() == pages + updated.page_count()
}

test "the passes can end on pages that the flash has, and leave the later ones alone" (
  listed: List<u8>,
  mask: u8,
) {
  var bench = Bench([5, 3, 7, 3, 1, 0, 5], 2), memory = dirty_memory(60)
  removals = positions_in(listed.size, mask)
  (sorted, expected) = bench.add_sorted(listed.map(key => key % 8), removals)
  later = BookList.store(edit bench.flash, small, "end")

  (pages, kept) = (bench.flash.page_count(), Kept { sorted, removals })
  carry_out_into(edit bench.flash, edit memory, bench.books, bench.target, kept, each_schedule())
  expect bench.target.load(edit bench.flash) == expected
  expect bench.flash.page_count() == pages and later.load(edit bench.flash) == "end".bytes
}
