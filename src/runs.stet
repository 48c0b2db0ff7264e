// The first pass of a merge, which sorts the list one load of memory at a time.
//
// A load is sorted in place. An index or a second buffer would be quicker, but the room for it
// would shorten the runs, and so could cost a whole pass of writes.

must only panic explicitly

part proofs/runs

import ./books as lists { BookList, Layout }
import ./flash { Flash, Positive }
import ./kept { Kept, joined_after_sorting }
import ./keys
import ./order { Book, is_sorted, is_sorted_in_runs, is_stable_sort }
import ./output as outputs { OutOfOrder, Output }

// Writes the list to `runs`, with each stretch of `run_pages` pages sorted.
pub fn write_runs(
  edit flash: Flash,
  edit memory: [u8],
  books: BookList,
  runs: BookList,
  run_pages: Positive,
) {
  spec before = (old flash).pages()
  spec given = books.on(before)
  spec run_size = run_pages * books.books_per_page()

  proved require books.can_pass_to(runs, flash), runs.count == books.count
  proved require min(run_pages * books.buffer_size(), books.byte_count()) <= memory.size
  claim runs.is_all_written(before, flash.pages())
  claim is_sorted_in_runs(runs.on(flash.pages()), given, run_size)
  claim flash.reads == old flash.reads + books.page_count()
  claim books.is_read(old flash, flash, 0, books.page_count())
  claim flash.writes == old flash.writes + books.page_count()
  claim before Flash.write(device, page, _) { runs.is_next_page(old flash, device, page) }
  claim before Flash.write(device, _, _) { books.is_read_alone(old flash, device) }

  spec var done: [Book] = []
  var page = 0
  while page < books.page_count() {
    invariant page == books.page_count() or page % run_pages == 0
    invariant flash.reads == old flash.reads + page and flash.writes == old flash.writes + page
    invariant books.is_read(old flash, flash, 0, page)

    // The pages so far have been written once, and hold their part of the list in runs.
    invariant runs.is_written(before, flash.pages(), 0, page, done)
    invariant is_sorted_in_runs(done, given[..books.start_of(page)], run_size)

    end = min(page + run_pages, books.page_count())
    proof lists.page_range(books, page, end)
    proof lists.run_of_pages(books, page, run_pages)
    proof lists.written_apart(runs, before, flash.pages(), 0, page, done, books)
    spec so_far = flash.pages()

    edit load = memory[..books.count_on(page, end) * books.layout.record_size]
    books.read_pages(edit flash, page, end, edit load)
    sort_in_place(books.layout, edit load)
    runs.write_pages(edit flash, page, end, load)

    spec run = books.layout.books_in(load)
    proof {
      (start, stop) = (books.start_of(page), books.start_of(end))
      lists.written_in_turn(runs, before, so_far, flash.pages(), 0, page, end, done, run)
      order.add_run(done, given[..start], run, given[start..stop], run_size)
    }

    spec done = done + run
    page = end
  }

  proof lists.all_written(runs, before, flash.pages(), done)
}

// Sorts a list that fits in memory beside the output's buffer, and writes it among the kept books.
pub fn sort_in_memory(
  edit flash: Flash,
  edit memory: [u8],
  books: BookList,
  updated: BookList,
  kept: Kept,
) fails OutOfOrder {
  spec before = (old flash).pages()

  proved require kept.can_join(books, updated, flash)
  proved require books.byte_count() + outputs.buffer_size(updated, kept) <= memory.size
  claim if fails OutOfOrder { position } { kept.has_stopped(position, updated, old flash, flash) }
  claim if succeeds {
    kept.has_read(kept.sorted.page_count(), books, old flash, flash)
  }

  claim if succeeds { updated.is_all_written(before, flash.pages()) }
  claim if succeeds {
    kept.is_joined(updated.on(flash.pages()), before, books.on(before))
  }

  claim if succeeds and kept.sorted.count == 0 {
    is_stable_sort(updated.on(flash.pages()), books.on(before))
  }

  claim flash.reads <= old flash.reads + books.page_count() + kept.sorted.page_count()
  claim if succeeds {
    flash.reads == old flash.reads + books.page_count() + kept.sorted.page_count()
  }

  claim if succeeds { flash.writes == old flash.writes + updated.page_count() }
  claim before Flash.write(device, page, _) { updated.is_next_page(old flash, device, page) }

  output_at = Int(books.byte_count())
  end = output_at + outputs.buffer_size(updated, kept)
  books.read_pages(edit flash, 0, books.page_count(), edit memory[..output_at])
  sort_in_place(books.layout, edit memory[..output_at])

  var output = Output(updated, kept, flash)
  output_all(edit output, edit flash, edit memory[output_at..end], memory[..output_at])
  output.finish(edit flash, edit memory[output_at..end])
  proof joined_after_sorting(
    kept,
    updated.on(flash.pages()),
    before,
    output.added,
    books.on(before),
  )
}

fn output_all(edit output: Output, edit flash: Flash, edit buffer: [u8], records: [u8])
    fails OutOfOrder {
  spec books = (old output).writer.books.layout.books_in(records)

  proved require output.is_ready(flash, buffer), output.added == []
  proved require output.kept.count() + books.size == output.writer.books.count
  claim if fails OutOfOrder { position } { output.has_stopped(position, flash) }
  claim if succeeds { output.is_ready(flash, buffer) and output.added == books }
  claim output.has_read_on(old output, old flash, flash)

  claim before Flash.write(device, page, _) { (old output).is_next_page(device, page) }

  layout = output.writer.books.layout
  for position in 0..records.size / layout.record_size {
    // The records so far have been output, and only the sorted list has been read for them.
    invariant output.is_ready(flash, buffer)
      and output.added == books[..position]
      and output.has_read_on(old output, old flash, flash)

    output.add(edit flash, edit buffer, layout.record(records, position))
  }
}

// A stable merge sort that needs no buffer.
fn sort_in_place(layout: Layout, edit records: [u8]) {
  spec given = layout.books_in(old records)

  claim is_stable_sort(layout.books_in(records), given)

  count = records.size / layout.record_size
  var width = 1
  while width < count {
    // Each round doubles the length of the sorted runs.
    invariant width >= 1 and is_sorted_in_runs(layout.books_in(records), given, width)

    spec before = layout.books_in(records)
    merge_pairs(layout, edit records, width)
    proof order.ties_kept_in_turn(layout.books_in(records), before, given)
    width *= 2
  }
}

// Merges each two neighboring runs of `width` records.
inline fn merge_pairs(layout: Layout, edit records: [u8], width: Int) {
  spec given = layout.books_in(old records)

  proved require 1 <= width < given.size, order.has_sorted_runs(given, width)
  claim is_sorted_in_runs(layout.books_in(records), given, 2 * width)

  count = records.size / layout.record_size
  var start = 0
  spec var pairs = 0
  while start < count {
    invariant pairs >= 0 and start == min(2 * pairs * width, count) and 0 <= start
    invariant is_sorted_in_runs(layout.books_in(records)[..start], given[..start], 2 * width)

    (middle, end) = (min(start + width, count), min(start + 2 * width, count))
    spec before = layout.books_in(records)
    proof pair_is_ready(before, given, width, pairs)
    merge_in_place(layout, edit records, start, middle, end)
    proof pair_is_merged(layout.books_in(records), before, given, width, pairs)
    start = end
    spec pairs += 1
  }
}

// Merges the sorted records `start..middle` and `middle..end`, by Kim and Kutzner's SymMerge.
// Exchanging the left side's tail with the right side's head leaves two merges of half the size, so
// the recursion is at most 31 calls deep.
fn merge_in_place(layout: Layout, edit records: [u8], start: Int, middle: Int, end: Int) {
  spec given = layout.books_in(old records)

  require 0 <= start <= middle <= end
  proved require end <= given.size, is_sorted(given[start..middle]), is_sorted(given[middle..end])
  decreases end - start
  claim is_sorted_within(layout.books_in(records), given, start, end)

  if start == middle or middle == end or not is_less(layout, records, middle, middle - 1) { return }

  // Finds the tail `cut..middle` that belongs in the second half.
  half = (start + end) / 2
  mirror = half + middle
  var cut = max(start, mirror - end), limit = min(middle, half)
  while cut < limit {
    invariant max(start, mirror - end) <= cut <= limit <= min(middle, half)

    // What stays on the left is no greater than what stays on the right. What moves left is
    // strictly less than what it passes, so no tie changes places.
    invariant cut == max(start, mirror - end) or given[cut - 1].key <= given[mirror - cut].key
    invariant limit == min(middle, half) or given[mirror - 1 - limit].key < given[limit].key
    decreases limit - cut

    probe = (cut + limit) / 2
    if is_less(layout, records, mirror - 1 - probe, probe) {
      limit = probe
    } else {
      cut = probe + 1
    }
  }

  exchange(layout, edit records, cut, middle, mirror - cut)
  spec split = layout.books_in(records)
  proof halves_are_ready(given, split, start, cut, middle, mirror - cut, end)
  merge_in_place(layout, edit records, start, cut, half)
  spec halfway = layout.books_in(records)
  merge_in_place(layout, edit records, half, mirror - cut, end)
  proof halves_are_merged(
    given,
    split,
    halfway,
    layout.books_in(records),
    start,
    cut,
    middle,
    mirror - cut,
    end,
  )
}

// Puts the records `middle..end` in front of the records `start..middle`.
inline fn exchange(layout: Layout, edit records: [u8], start: Int, middle: Int, end: Int) {
  spec given = layout.books_in(old records)

  proved require 0 <= start <= middle <= end <= given.size
  claim layout.books_in(records) == exchanged(given, start, middle, end)

  size = layout.record_size
  proof exchange_by_bytes(layout, records, start, middle, end)
  records[start * size..end * size].rotate_left((middle - start) * size)
}

inline fn is_less(layout: Layout, records: [u8], a: Int, b: Int) -> Bool {
  spec books = layout.books_in(records)

  proved require 0 <= a < books.size, 0 <= b < books.size
  claim result == (books[a].key < books[b].key)

  keys.compare(layout.key(records, a), layout.key(records, b)) is :less
}
