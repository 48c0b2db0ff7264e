import ./samples { Bench, Few, dirty_memory, plain_sort, positions_in, small }

fn Bench.scan(edit self, region_pages: Positive) {
  regions = @books.page_count().ceil_div(region_pages)
  var memory = dirty_memory(Int(memory_needed(@books, regions)))
  scan(edit @flash, edit memory, @books, @target, Kept.nothing(@books), region_pages)
}

test "a scan sorts, and writes each output page once" (keys: List<u8>, per_page: Few, region: Few) {
  var bench = Bench(keys, per_page)
  bench.scan(region)
  expect bench.target.load(edit bench.flash) == plain_sort(small, bench.records)

  // The input's pages were each written once too, when it was stored.
  for page in 0..bench.flash.page_count() { expect bench.flash.times_written(page) == 1 }
}

test "a region is read once at the start, and once for each key that it has" {
  var bench = Bench([0xff, 0, 0xff, 0, 5, 5, 5, 5, 3, 2, 1], 2)
  bench.scan(2)
  expect bench.flash.reads == 2 * (1 + 2) + 2 * (1 + 1) + 2 * (1 + 3)
}

test "a page that's still in the buffer isn't read again" {
  var bench = Bench([2, 1, 4, 3], 2)
  bench.scan(1)
  expect bench.flash.reads == 4
}

test "a scan puts the kept books in its output" (
  keys: List<u8>,
  listed: List<u8>,
  mask: u8,
  per_page: Few,
  region: Few,
) {
  var bench = Bench(keys.map(key => key % 8), per_page)
  removals = positions_in(listed.size, mask)
  (sorted, expected) = bench.add_sorted(listed.map(key => key % 8), removals)
  kept = Kept { sorted, removals }

  regions = bench.books.page_count().ceil_div(region)
  var memory = dirty_memory(Int(memory_needed(bench.books, regions)) + kept.memory_needed())
  scan(edit bench.flash, edit memory, bench.books, bench.target, kept, region)
  expect bench.target.load(edit bench.flash) == expected
}
