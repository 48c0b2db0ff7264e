// Sample lists for the tests, and the plain sort that they're compared with.

import ./books { BookList, Layout }
import ./flash { Flash, Positive }
import ./kept { Kept }
import ./merge { MergePass }
import ./plan { Pass }

// A small count to generate, such as the books on a page or the pages in a run.
pub type Few = Int where 1 <= it <= 5

// A record is a byte, a key of one byte, and a byte that tells equal keys apart.
pub const small = Layout { record_size: 3, key_start: 1, key_size: 1 }

// A list to schedule and to estimate. It has 100 pages of 400 bytes, and an index entry takes 20.
pub const library = BookList {
  layout: Layout { record_size: 100, key_start: 0, key_size: 16 },
  count: 400,
  page_size: 400,
}

pub fn merging(run_pages: Positive, fan_in: Positive, buffers: Positive) -> Pass {
  :merge(MergePass { run_pages, fan_in, buffers })
}

pub fn records_with(keys: [u8]) -> List<u8> {
  var records = List<u8>()
  for number, key in keys { records.extend([~key, key, ~u8.wrap(number)]) }
  records
}

pub fn plain_sort(layout: Layout, records: [u8]) -> List<u8> {
  var all = records.chunks(layout.record_size).map(record => copy record)
  all.sort_by(record => copy record[layout.key_start..layout.key_start + layout.key_size])
  all.flatten()
}

// The records that aren't at any of these positions.
pub fn plain_remove(layout: Layout, records: [u8], positions: [Int]) -> List<u8> {
  var left = List<u8>()
  for position, record in records.chunks(layout.record_size).list() {
    if not positions.has(position) { left.extend(record) }
  }

  left
}

pub data Bench { flash: Flash, records: List<u8>, books: BookList, target: BookList }

// A flash with a list of these keys, and blank pages for another. Each page has a byte to spare.
pub fn Bench.new(keys: [u8], books_per_page: Int) -> Bench {
  var flash = Flash.new(3 * books_per_page + 1)
  records = records_with(keys)
  books = BookList.store(edit flash, small, records) catch e { panic("{e}") }
  target = books.on_new_pages(edit flash)
  Bench { flash, records, books, target }
}

// Stores a sorted list with these keys, and gives the bench a target with room for those that are
// kept. Returns the list, and the records that an update should give.
pub fn Bench.add_sorted(edit self, keys: [u8], removals: [Int]) -> (BookList, List<u8>) {
  // Its records differ from the bench's own in their first byte.
  var listed = records_with(keys.sorted())
  for position in 0..keys.size { listed[3 * position] = listed[3 * position + 1] }

  sorted = BookList.store(edit @flash, small, listed) catch e { panic("{e}") }
  count = @books.count + Kept { sorted, removals }.count()
  @target = BookList { ..@books, count }.on_new_pages(edit @flash)
  (sorted, plain_sort(small, plain_remove(small, listed, removals) + @records))
}

// The positions in a list of this size whose bits are set in `mask`, which repeats.
pub fn positions_in(size: Int, mask: u8) -> List<Int> {
  List.filled_by(size, at => at).filter(at => ((mask >> (at % 8)) & 1) == 1)
}

// Memory that's lent to a sort may hold anything.
pub fn dirty_memory(size: Int) -> List<u8> { List.filled_by(size, at => u8.wrap(at * 37)) }
