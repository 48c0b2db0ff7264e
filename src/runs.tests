import ./samples { Bench, Few, dirty_memory, plain_sort, records_with, small }

test "sorting in place is stable, for every list of up to seven books with three keys" {
  count = each(0..=7)
  for code in 0..3.pow(count) {
    given = records_with(List.filled_by(count, at => u8(code / 3.pow(at) % 3)))
    var records = copy given
    sort_in_place(small, edit records)
    expect records == plain_sort(small, given)
  }
}

test "each run is its part of the list, sorted" (keys: List<u8>, per_page: Few, run_pages: Few) {
  var bench = Bench(keys, per_page)
  run_size = run_pages * bench.books.buffer_size()
  var memory = dirty_memory(min(run_size, bench.records.size))
  write_runs(edit bench.flash, edit memory, bench.books, bench.target, run_pages)

  pages = bench.books.page_count()
  expect bench.flash.reads == pages and bench.flash.writes == 2 * pages
  expect bench.target.load(edit bench.flash)
    == bench.records.chunks(run_size).map(run => plain_sort(small, run)).flatten()
}
