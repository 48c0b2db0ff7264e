// How a book list lies on flash: records of one size, as many to a page as fit whole.

import ./flash { Flash, Positive }

// A record's position has to fit in four bytes of an index entry, and the reads of the worst scan,
// which grow as the square of the count, in an Int.
pub const max_books = 1 << 31

pub type BookCount = Size where it <= max_books

// Where the key is in each record. Keys are compared as unsigned bytes, from the first.
pub data Layout { record_size: Positive, key_start: Size, key_size: Positive }
  where key_start + key_size <= record_size

// The key of the record that begins at byte `at`.
internal inline fn Layout.key(self, bytes: [u8], at: Int) -> [u8] {
  from bytes

  bytes[at + @key_start..][..@key_size]
}

// A list that fills consecutive pages. This only says where it is, and holds none of its records.
pub data BookList { layout: Layout, count: BookCount, page_size: Positive, first_page: Size = 0 }
  where layout.record_size <= page_size

pub fn BookList.books_per_page(self) -> Positive { @page_size / @layout.record_size }

pub fn BookList.page_count(self) -> Size { @count.ceil_div(@books_per_page()) }

// The size of all the records together. A list that's only estimated can be too large for an Int.
pub fn BookList.byte_count(self) -> i128 { i128(@count) * @layout.record_size }

// The position of a page's first book. Past the last page, it's the end of the list.
internal fn BookList.start_of(self, page: Int) -> Int { min(page * @books_per_page(), @count) }

// The memory that it takes to hold the records of a full page.
internal fn BookList.buffer_size(self) -> Positive { @books_per_page() * @layout.record_size }

pub fn BookList.is_on(self, flash: Flash) -> Bool {
  @page_size == flash.page_size and @first_page + @page_count() <= flash.page_count()
}

// Fills `records` from the list's own page number `page` onward.
internal fn BookList.read_pages(self, edit flash: Flash, page: Int, edit records: [u8]) {
  size = @buffer_size()
  for number in 0..records.size.ceil_div(size) {
    flash.read(@first_page + page + number, edit records.chunk_up_to(number, size))
  }
}

// Writes `records` to the list's own page number `page` onward.
internal fn BookList.write_pages(self, edit flash: Flash, page: Int, records: [u8]) {
  size = @buffer_size()
  for number in 0..records.size.ceil_div(size) {
    flash.write(@first_page + page + number, records.chunk_up_to(number, size))
  }
}

pub type StoreError = record_larger_than_page | partial_record | too_many_books

StoreError is Shown {
  fn text(self) -> Text {
    match self {
      :record_larger_than_page => "a record doesn't fit in a page"
      :partial_record => "the bytes end partway through a record"
      :too_many_books => "a list can have at most {max_books} books"
    }
  }
}

pub data NotOnFlash {}

NotOnFlash is Shown {
  fn text(self) -> Text { "the book list's pages aren't on this flash" }
}

// Writes records, which are given end to end, to new pages.
pub fn BookList.store(edit flash: Flash, layout: Layout, records: [u8]) -> BookList
    fails StoreError {
  if layout.record_size > flash.page_size { fail :record_larger_than_page }
  if records.size % layout.record_size != 0 { fail :partial_record }
  count = BookCount.of(records.size / layout.record_size) else fail :too_many_books

  books = BookList { layout, count, page_size: flash.page_size }.on_new_pages(edit flash)
  books.write_pages(edit flash, 0, records)
  books
}

// Adds blank pages for another list of the same size and layout.
internal fn BookList.on_new_pages(self, edit flash: Flash) -> BookList {
  BookList { ..self, first_page: flash.add_pages(@page_count()) }
}

// Reads all the records, end to end.
pub fn BookList.load(self, edit flash: Flash) -> List<u8> fails NotOnFlash {
  if not @is_on(flash) { fail NotOnFlash {} }

  var records = List.filled(Int(@byte_count()), u8(0))
  @read_pages(edit flash, 0, edit records)
  records
}
