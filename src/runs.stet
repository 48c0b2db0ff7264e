// The first pass of a merge, which sorts the list one load of memory at a time.
//
// A load is sorted in place. An index or a second buffer would be quicker, but the room for it
// would shorten the runs, and so could cost a whole pass of writes.

import ./books { BookList, Layout }
import ./flash { Flash, Positive }
import ./keys

// Writes the list to `runs`, with each stretch of `run_pages` pages sorted.
pub fn write_runs(
  edit flash: Flash,
  edit memory: [u8],
  books: BookList,
  runs: BookList,
  run_pages: Positive,
) {
  for page in 0..books.page_count() by run_pages {
    end = min(page + run_pages, books.page_count())
    edit load = memory[..books.count_on(page, end) * books.layout.record_size]
    books.read_pages(edit flash, page, end, edit load)
    sort_in_place(books.layout, edit load)
    runs.write_pages(edit flash, page, end, load)
  }
}

// A stable merge sort that needs no buffer.
fn sort_in_place(layout: Layout, edit records: [u8]) {
  count = records.size / layout.record_size
  var width = 1
  while width < count {
    for start in 0..count - width by 2 * width {
      merge_in_place(layout, edit records, start, start + width, min(start + 2 * width, count))
    }

    width *= 2
  }
}

// Merges the sorted records `start..middle` and `middle..end`, by Kim and Kutzner's SymMerge.
// Exchanging the left side's tail with the right side's head leaves two merges of half the size, so
// the recursion is at most 31 calls deep.
fn merge_in_place(layout: Layout, edit records: [u8], start: Int, middle: Int, end: Int) {
  require 0 <= start <= middle <= end
  decreases end - start

  if start == middle or middle == end or not is_less(layout, records, middle, middle - 1) { return }

  // Finds the tail `cut..middle` that belongs in the second half.
  half = (start + end) / 2
  mirror = half + middle
  var cut = max(start, mirror - end), limit = min(middle, half)
  while cut < limit {
    probe = (cut + limit) / 2
    if is_less(layout, records, mirror - 1 - probe, probe) {
      limit = probe
    } else {
      cut = probe + 1
    }
  }

  size = layout.record_size
  records[cut * size..(mirror - cut) * size].rotate_left((middle - cut) * size)
  merge_in_place(layout, edit records, start, cut, half)
  merge_in_place(layout, edit records, half, mirror - cut, end)
}

inline fn is_less(layout: Layout, records: [u8], a: Int, b: Int) -> Bool {
  keys.compare(layout.key(records, a), layout.key(records, b)) is :less
}
