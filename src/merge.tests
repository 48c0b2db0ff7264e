import ./samples { Bench, Few, dirty_memory, plain_sort, positions_in, small }

// A bench whose list is already in sorted runs.
fn bench_of_runs(keys: [u8], per_page: Int, run_pages: Int) -> Bench {
  Bench(keys.chunks(per_page * run_pages).map(run => run.sorted()).flatten(), per_page)
}

fn Bench.merge(edit self, pass: MergePass) {
  var memory = dirty_memory(Int(memory_needed(@books, pass.fan_in, pass.buffers)))
  merge(edit @flash, edit memory, @books, @target, Kept.nothing(@books), pass)
}

test "a pass sorts each group of runs, however many buffers it has" (
  keys: List<u8>,
  per_page: Few,
  run_pages: Few,
  fan_in: Few,
  buffers: Few,
) {
  var bench = bench_of_runs(keys, per_page, run_pages)
  bench.merge(MergePass { run_pages, fan_in, buffers })

  pages = bench.books.page_count()
  expect bench.flash.writes == 2 * pages
  if buffers >= fan_in { expect bench.flash.reads == pages }

  groups = bench.records.chunks(fan_in * run_pages * bench.books.buffer_size())
  expect bench.target.load(edit bench.flash)
    == groups.map(group => plain_sort(small, group)).flatten()
}

test "only the runs that share a buffer are reread" {
  (buffers, rereads) = each((1, 6), (2, 4), (3, 0))
  var bench = bench_of_runs([1, 4, 2, 5, 3, 6], 2, 1)
  bench.merge(MergePass { run_pages: 1, fan_in: 3, buffers })
  expect bench.flash.reads == 3 + rereads
}

test "a merge of all the runs puts the kept books in its output" (
  keys: List<u8>,
  listed: List<u8>,
  mask: u8,
  per_page: Few,
  buffers: Few,
) {
  var bench = bench_of_runs(keys.map(key => key % 8), per_page, 2)
  removals = positions_in(listed.size, mask)
  (sorted, expected) = bench.add_sorted(listed.map(key => key % 8), removals)
  kept = Kept { sorted, removals }

  pass = MergePass { run_pages: 2, fan_in: 1 + bench.books.page_count() / 2, buffers }
  var memory =
    dirty_memory(Int(memory_needed(bench.books, pass.fan_in, buffers)) + kept.memory_needed())
  merge(edit bench.flash, edit memory, bench.books, bench.target, kept, pass)
  expect bench.target.load(edit bench.flash) == expected
}
