// Sample lists for the tests, and the plain sort that they're compared with.

import ./books { BookList, Layout }
import ./flash { Flash }

// A record is a byte, a key of one byte, and a byte that tells equal keys apart.
pub const small = Layout { record_size: 3, key_start: 1, key_size: 1 }

pub fn records_with(keys: [u8]) -> List<u8> {
  var records = List<u8>()
  for number, key in keys { records.extend([~key, key, ~u8.wrap(number)]) }
  records
}

pub fn plain_sort(layout: Layout, records: [u8]) -> List<u8> {
  var all = records.chunks(layout.record_size).map(record => copy record)
  all.sort_by(record => copy record[layout.key_start..layout.key_start + layout.key_size])
  all.flatten()
}

// The records that aren't at any of these positions.
pub fn plain_remove(layout: Layout, records: [u8], positions: [Int]) -> List<u8> {
  var left = List<u8>()
  for position, record in records.chunks(layout.record_size).list() {
    if not positions.has(position) { left.extend(record) }
  }

  left
}

pub data Bench { flash: Flash, records: List<u8>, books: BookList, target: BookList }

// A flash with a list of these keys, and blank pages for another. Each page has a byte to spare.
pub fn Bench.new(keys: [u8], books_per_page: Int) -> Bench {
  var flash = Flash.new(3 * books_per_page + 1)
  records = records_with(keys)
  books = BookList.store(edit flash, small, records) catch e { panic("{e}") }
  target = books.on_new_pages(edit flash)
  Bench { flash, records, books, target }
}

// Memory that's lent to a sort may hold anything.
pub fn dirty_memory(size: Int) -> List<u8> { List.filled_by(size, at => u8.wrap(at * 37)) }
