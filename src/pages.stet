// Reads and writes a list through buffers of one page, which the caller lends to each call.

import ./books { BookList }
import ./flash { Flash }

// Remembers which page its buffer holds, so that asking for it again costs nothing.
pub type Reader { books: BookList, held: Int? = none }

pub fn Reader.new(books: BookList) -> Reader { Reader { books } }

pub inline fn Reader.fetch(edit self, edit flash: Flash, edit buffer: [u8], page: Int) {
  if @held == page { return }
  @books.read_page(edit flash, page, edit buffer)
  @held = page
}

// Collects records, and writes each page when it's full.
pub type Writer { next_page: Size, filled: Size = 0 }

pub fn Writer.new(books: BookList) -> Writer { Writer { next_page: books.first_page } }

pub inline fn Writer.add(edit self, edit flash: Flash, edit buffer: [u8], record: [u8]) {
  buffer[@filled..][..record.size].copy_from(record)
  @filled += record.size
  if @filled == buffer.size { @flush(edit flash, buffer) }
}

// Writes the page that's being filled, unless it's empty.
pub fn Writer.flush(edit self, edit flash: Flash, buffer: [u8]) {
  if @filled == 0 { return }
  flash.write(@next_page, buffer[..@filled])
  @next_page += 1
  @filled = 0
}
