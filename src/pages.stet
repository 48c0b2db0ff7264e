// Reads and writes a list through buffers of one page, which the caller lends to each call.

must only panic explicitly

import ./books as lists { BookList }
import ./flash { Flash, Page }
import ./order { Book }

// Remembers which page its buffer holds, so that asking for it again costs nothing.
pub type Reader { pub readonly books: BookList, pub readonly held: Int? = none }

pub fn Reader.new(books: BookList) -> Reader { Reader { books } }

// Whether the buffer is as the reader left it.
pub spec fn Reader.is_ready(self, flash: Flash, buffer: [u8]) -> Bool {
  @books.is_on(flash)
    and buffer.size == @books.buffer_size()
    and if @held is some(page) { @books.is_page_in(buffer, page, @books.on(flash.pages())) }
}

pub inline fn Reader.fetch(edit self, edit flash: Flash, edit buffer: [u8], page: Int) {
  proved require @is_ready(flash, buffer), 0 <= page < @books.page_count()
  claim @is_ready(flash, buffer) and @held == page
  claim flash.pages() == (old flash).pages()
  claim flash.reads == old flash.reads + Int(old @held != page)
  claim @books.is_read(old flash, flash, page, page + Int(old @held != page))

  if @held == page { return }
  @books.read_page(edit flash, page, edit buffer)
  @held = page
}

// Collects records, and writes each page when it's full.
pub type Writer {
  pub readonly books: BookList,
  next_page: Size = 0,
  filled: Size = 0,
  // The flash when the writer was made, and the books that it has been given since.
  pub readonly start: ProofOnly<Flash>,
  pub readonly added: ProofOnly<[Book]>,
}

pub fn Writer.new(books: BookList, flash: Flash) -> Writer {
  claim result.books == books and result.start == flash and result.added == []
  claim every buffer: List<u8> { result.holds_its_books(flash.pages(), buffer) }
  claim result.has_counted(flash)

  Writer { books, start: proof_only(flash), added: proof_only([]) }
}

// Whether the flash and the buffer are as the writer left them.
pub spec fn Writer.is_ready(self, flash: Flash, buffer: [u8]) -> Bool {
  @books.is_on(flash)
    and flash.page_count() == @start.page_count()
    and buffer.size == @books.buffer_size()
    and @has_counted(flash)
    and @holds_its_books(flash.pages(), buffer)
}

pub spec fn Writer.has_counted(self, flash: Flash) -> Bool {
  flash.writes == @start.writes + @next_page
}

pub spec fn Writer.is_next_page(self, flash: Flash, page: Int) -> Bool {
  @books.is_next_page(@start, flash, page)
}

// The books so far are on the pages that it has written, and then in the buffer.
pub spec fn Writer.holds_its_books(self, pages: [Page], buffer: [u8]) -> Bool {
  opaque

  written = @books.start_of(@next_page)
  @next_page <= @books.page_count()
    and 0 <= written <= @added.size <= @books.count
    and @added.size - written < @books.books_per_page()
    and @filled == (@added.size - written) * @books.layout.record_size
    and @filled <= buffer.size
    and @books.is_written(@start.pages(), pages, 0, @next_page, @added[..written])
    and @books.layout.books_in(buffer[..@filled]) == @added[written..]
}

pub proof fn writes_only_its_own(writer: Writer, flash: Flash, buffer: [u8]) {
  require writer.is_ready(flash, buffer)
  claim writer.books.is_only_change(writer.start.pages(), flash.pages())
  claim flash.writes <= writer.start.writes + writer.books.page_count()
}

pub inline fn Writer.add(edit self, edit flash: Flash, edit buffer: [u8], record: [u8]) {
  spec layout = (old self).books.layout

  proved require @is_ready(flash, buffer), @added.size < @books.count
  proved require record.size == layout.record_size
  claim @is_ready(flash, buffer) and @added == old @added + layout.books_in(record)
  claim every other: BookList {
    if other.is_apart_from(@books) { other.on(flash.pages()) == other.on((old flash).pages()) }
  }

  spec held = @added.size - @books.start_of(@next_page)
  proof {
    lists.page_range(@books, @next_page, @next_page + 1)
    scaling_keeps_order(held + 1, @books.books_per_page(), layout.record_size)
    lists.books_in_joined(layout, buffer[..@filled], record, held)
  }

  buffer[@filled..][..record.size].copy_from(record)
  @filled += record.size
  @added = proof_only(@added + layout.books_in(record))
  prove layout.books_in(buffer[..@filled]) == @added[@books.start_of(@next_page)..]
  if @filled == buffer.size { @write_page(edit flash, buffer) }
}

// Writes the last page, if it wasn't full.
pub fn Writer.finish(edit self, edit flash: Flash, buffer: [u8]) {
  proved require @is_ready(flash, buffer), @added.size == @books.count
  claim @books.is_all_written(@start.pages(), flash.pages()) and @books.on(flash.pages()) == @added
  claim flash.writes == @start.writes + @books.page_count()

  proof {
    lists.fits_on_its_pages(@books)
    if @next_page < @books.page_count() { lists.page_range(@books, @next_page, @next_page + 1) }
  }

  if @filled > 0 { @write_page(edit flash, buffer) }
}

fn Writer.write_page(edit self, edit flash: Flash, buffer: [u8]) {
  spec written = (old self).books.start_of((old self).next_page)

  proved require @books.is_on(flash), @next_page < @books.page_count(), @filled <= buffer.size
  proved require 0 <= written <= @added.size, @added.size == @books.start_of(@next_page + 1)
  proved require @filled == (@added.size - written) * @books.layout.record_size
  proved require @books.is_written(@start.pages(), flash.pages(), 0, @next_page, @added[..written])
  proved require @books.layout.books_in(buffer[..@filled]) == @added[written..]
  claim @next_page == old @next_page + 1 and @filled == 0 and flash.writes == old flash.writes + 1
  claim @books.is_written(@start.pages(), flash.pages(), 0, @next_page, @added)
  claim every other: BookList {
    if other.is_apart_from(@books) { other.on(flash.pages()) == other.on((old flash).pages()) }
  }

  @books.write_page(edit flash, @next_page, buffer[..@filled])
  proof {
    (before, after, page) = ((old flash).pages(), flash.pages(), @next_page)
    lists.written_in_turn(
      @books,
      @start.pages(),
      before,
      after,
      0,
      page,
      page + 1,
      @added[..written],
      @added[written..],
    )
    prove every other: BookList {
      if other.is_apart_from(@books) { other.on(after) == other.on(before) }
    } by {
      lists.written_apart(@books, before, after, page, page + 1, @added[written..], other)
    }
  }

  @next_page += 1
  @filled = 0
}
