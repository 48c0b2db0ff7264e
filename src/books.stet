// How a book list lies on flash: records of one size, as many to a page as fit whole.

must only panic explicitly

part proofs/books

import ./chunks { chunks_of, chunks_of_joined, chunks_of_part }
import ./flash { Flash, Page, Positive }
import ./key_counts { key_count }
import ./order { Book }

// A record's position has to fit in four bytes of an index entry, and the reads of the worst scan,
// which grow as the square of the count, in an Int.
pub const max_books = 1 << 31

pub type BookCount = Size where it <= max_books

// Where the key is in each record. Keys are compared as unsigned bytes, from the first.
pub data Layout { record_size: Positive, key_start: Size, key_size: Positive }
  where key_start + key_size <= record_size

// The most different keys that a list with this layout can have.
internal fn Layout.possible_keys(self) -> Size {
  claim result == min(pow256(@key_size), max_books)

  if @key_size < 4 { 1 << (8 * @key_size) } else { max_books }
}

// The books whose records lie end to end in these bytes.
pub spec fn Layout.books_in(self, bytes: [u8]) -> [Book] {
  opaque

  claim result.size == bytes.size / @record_size

  chunks_of(bytes, @record_size).map(record => {
    Book { key: big_endian(record[@key_start..@key_start + @key_size]), bytes: record }
  })
}

// The record at this position among those that lie end to end in `bytes`.
internal inline fn Layout.record(self, bytes: [u8], position: Int) -> [u8] {
  from bytes
  proved require 0 <= position < @books_in(bytes).size
  claim result.size == @record_size and @books_in(result) == [@books_in(bytes)[position]]

  bytes[position * @record_size..][..@record_size]
}

internal inline fn Layout.key(self, bytes: [u8], position: Int) -> [u8] {
  from bytes
  proved require 0 <= position < @books_in(bytes).size
  claim result.size == @key_size and big_endian(result) == @books_in(bytes)[position].key

  bytes[position * @record_size + @key_start..][..@key_size]
}

// A list that fills consecutive pages. This only says where it is, and holds none of its records.
pub data BookList { layout: Layout, count: BookCount, page_size: Positive, first_page: Size = 0 }
  where layout.record_size <= page_size

pub fn BookList.books_per_page(self) -> Positive {
  // They fit whole, and one more wouldn't.
  claim result * @layout.record_size <= @page_size < (result + 1) * @layout.record_size

  @page_size / @layout.record_size
}

pub fn BookList.page_count(self) -> Size {
  // They hold all the books, and one fewer wouldn't.
  claim (result - 1) * @books_per_page() < @count <= result * @books_per_page()

  @count.ceil_div(@books_per_page())
}

// The size of all the records together. A list that's only estimated can be too large for an Int.
pub fn BookList.byte_count(self) -> i128 { i128(@count) * @layout.record_size }

// The position of a page's first book. Past the last page, it's the end of the list.
pub spec fn BookList.start_of(self, page: Int) -> Int { min(page * @books_per_page(), @count) }

// The number of books on the list's own pages `first..end`.
internal inline fn BookList.count_on(self, first: Int, end: Int) -> Int {
  proved require 0 <= first < end <= @page_count()
  claim result == @start_of(end) - @start_of(first)
  claim 1 <= result <= (end - first) * @books_per_page()

  min(end * @books_per_page(), @count) - first * @books_per_page()
}

// The memory that it takes to hold the records of a full page.
internal fn BookList.buffer_size(self) -> Positive { @books_per_page() * @layout.record_size }

pub fn BookList.is_on(self, flash: Flash) -> Bool {
  @page_size == flash.page_size and @first_page + @page_count() <= flash.page_count()
}

// The books that the list has on a flash with these pages.
pub spec fn BookList.on(self, pages: [Page]) -> [Book] {
  opaque

  claim result.size == @count

  range_list(0, @count).map(position => @book_on(pages, position))
}

spec fn BookList.book_on(self, pages: [Page], position: Int) -> Book {
  missing = Book { key: 0, bytes: [] }
  page = pages.get(@first_page + position / @books_per_page()) else return missing
  @layout.books_in(page.bytes).get(position % @books_per_page()) else missing
}

// Whether `buffer` begins with the books on one page of a list that has `all`.
pub spec fn BookList.is_page_in(self, buffer: [u8], page: Int, all: [Book]) -> Bool {
  0 <= @start_of(page) < @start_of(page + 1) <= all.size
    and all[@start_of(page)..@start_of(page + 1)].is_prefix_of(@layout.books_in(buffer))
}

// Whether the list's own pages `first..end` have each been written once and now hold `books`, and
// no other page of the flash has been written.
pub spec fn BookList.is_written(
  self,
  before: [Page],
  after: [Page],
  first: Int,
  end: Int,
  books: [Book],
) -> Bool {
  opaque

  claim if result {
    after.size == before.size and books.size == @start_of(end) - @start_of(first)
  }

  0 <= first <= end
    and after.size == before.size
    and (every page in 0..before.size {
      if @first_page + first <= page < @first_page + end {
        after[page].times_written == before[page].times_written + 1
      } else {
        after[page] == before[page]
      }
    })
    and @on(after)[@start_of(first)..@start_of(end)] == books
}

// Whether the list's own pages `first..end` have each been read once, and no other page has.
pub spec fn BookList.is_read(self, before: Flash, after: Flash, first: Int, end: Int) -> Bool {
  after.has_read(before, @first_page + first, @first_page + end)
}

// Whether this page of the flash is one of the list's.
pub spec fn BookList.has_page(self, page: Int) -> Bool {
  @first_page <= page < @first_page + @page_count()
}

// Whether no page has been read but the list's.
pub spec fn BookList.is_read_alone(self, before: Flash, after: Flash) -> Bool {
  every page: Int {
    @has_page(page) or after.times_read(page) == before.times_read(page)
  }
}

// Whether two lists have no page in common. An empty list has none, wherever it begins.
pub fn BookList.is_apart_from(self, other: BookList) -> Bool {
  @count == 0
    or other.count == 0
    or @first_page + @page_count() <= other.first_page
    or other.first_page + other.page_count() <= @first_page
}

// Whether every list that's apart from this one has the books that it had.
pub spec fn BookList.changes_alone(self, before: [Page], after: [Page]) -> Bool {
  every other: BookList {
    if other.is_apart_from(self) { other.on(after) == other.on(before) }
  }
}

// Whether the earlier pages are all there, with the same bytes and wear, but for the list's own.
// Those may hold anything, and have lost none of their wear.
pub spec fn BookList.is_only_change(self, before: [Page], after: [Page]) -> Bool {
  before.size <= after.size and every page in 0..before.size {
    if @has_page(page) {
      after[page].times_written >= before[page].times_written
    } else {
      after[page] == before[page]
    }
  }
}

// Whether each of the list's pages has been written again, and only once if `is_once`.
pub spec fn BookList.is_rewritten(self, before: [Page], after: [Page], is_once: Bool) -> Bool {
  @first_page + @page_count() <= min(before.size, after.size)
    and every page in @first_page..@first_page + @page_count() {
      writes = after[page].times_written - before[page].times_written
      if is_once { writes == 1 } else { writes >= 1 }
    }
}

pub spec fn BookList.is_laid_out_like(self, other: BookList) -> Bool {
  @layout == other.layout and @page_size == other.page_size
}

// Whether a pass can read this list and write `target`, which has the same layout.
pub spec fn BookList.can_pass_to(self, target: BookList, flash: Flash) -> Bool {
  @is_laid_out_like(target) and @is_on(flash) and target.is_on(flash) and @is_apart_from(target)
}

// Whether each of the list's pages has been written once, and no other page has.
pub spec fn BookList.is_all_written(self, before: [Page], after: [Page]) -> Bool {
  @is_written(before, after, 0, @page_count(), @on(after))
}

// Whether `page` is the one to write now, if the list has been written in order since `start`.
pub spec fn BookList.is_next_page(self, start: Flash, now: Flash, page: Int) -> Bool {
  now.page_count() == start.page_count()
    and @has_page(page)
    and page - @first_page == now.writes - start.writes
}

// Fills `buffer` from the list's own page number `page`.
internal inline fn BookList.read_page(self, edit flash: Flash, page: Int, edit buffer: [u8]) {
  proved require @is_on(flash), 0 <= page < @page_count(), buffer.size <= @page_size
  proved require (@start_of(page + 1) - @start_of(page)) * @layout.record_size <= buffer.size
  claim flash.reads == old flash.reads + 1 and flash.pages() == (old flash).pages()
  claim @is_page_in(buffer, page, @on(flash.pages()))
  claim @is_read(old flash, flash, page, page + 1)

  flash.read(@first_page + page, edit buffer)
  proof page_holds(self, flash.pages(), page, buffer)
}

internal inline fn BookList.write_page(self, edit flash: Flash, page: Int, records: [u8]) {
  proved require @is_on(flash), 0 <= page < @page_count()
  proved require records.size == (@start_of(page + 1) - @start_of(page)) * @layout.record_size
  claim flash.writes == old flash.writes + 1
  claim @is_written((old flash).pages(), flash.pages(), page, page + 1, @layout.books_in(records))

  proof page_range(self, page, page + 1)
  flash.write(@first_page + page, records)
  proof page_holds(self, flash.pages(), page, records)
}

// Fills `records` from the list's own pages `first..end`.
internal fn BookList.read_pages(self, edit flash: Flash, first: Int, end: Int, edit records: [u8]) {
  spec all = @on((old flash).pages())

  proved require @is_on(flash), 0 <= first <= end <= @page_count()
  proved require records.size == (@start_of(end) - @start_of(first)) * @layout.record_size
  claim flash.reads == old flash.reads + end - first and flash.pages() == (old flash).pages()
  claim @layout.books_in(records) == all[@start_of(first)..@start_of(end)]
  claim @is_read(old flash, flash, first, end)

  var at = 0
  for page in first..end {
    invariant @layout.books_in(records[..at]) == all[@start_of(first)..@start_of(page)]

    spec done = records[..at]
    next = at + @count_on(page, page + 1) * @layout.record_size
    @read_page(edit flash, page, edit records[at..next])
    proof books_in_joined(@layout, done, records[at..next], @start_of(page) - @start_of(first))
    at = next
  }
}

// Writes `records` to the list's own pages `first..end`.
internal fn BookList.write_pages(self, edit flash: Flash, first: Int, end: Int, records: [u8]) {
  spec before = (old flash).pages()

  proved require @is_on(flash), 0 <= first <= end <= @page_count()
  proved require records.size == (@start_of(end) - @start_of(first)) * @layout.record_size
  claim flash.writes == old flash.writes + end - first
  claim @is_written(before, flash.pages(), first, end, @layout.books_in(records))

  var at = 0
  for page in first..end {
    // `at` is where this page's records begin.
    invariant at == (@start_of(page) - @start_of(first)) * @layout.record_size
      and 0 <= at <= records.size

    // The pages so far have been written once, and hold the records before `at`.
    invariant @is_written(before, flash.pages(), first, page, @layout.books_in(records[..at]))

    // This page's records are all in `records`.
    proof page_within(self, first, page, end)
    spec so_far = flash.pages()
    next = at + @count_on(page, page + 1) * @layout.record_size
    @write_page(edit flash, page, records[at..next])
    proof {
      (done, more) = (records[..at], records[at..next])
      books_in_joined(@layout, done, more, @start_of(page) - @start_of(first))
      written_in_turn(
        self,
        before,
        so_far,
        flash.pages(),
        first,
        page,
        page + 1,
        @layout.books_in(done),
        @layout.books_in(more),
      )
    }

    at = next
  }
}

pub type StoreError = record_larger_than_page | partial_record | too_many_books

StoreError is Shown {
  fn text(self) -> Text {
    match self {
      :record_larger_than_page => "a record doesn't fit in a page"
      :partial_record => "the bytes end partway through a record"
      :too_many_books => "a list can have at most {max_books} books"
    }
  }
}

pub data NotOnFlash {}

NotOnFlash is Shown {
  fn text(self) -> Text { "the book list's pages aren't on this flash" }
}

// Writes records, which are given end to end, to new pages.
pub fn BookList.store(edit flash: Flash, layout: Layout, records: [u8]) -> BookList
    fails StoreError {
  claim fails
    == (layout.record_size > flash.page_size
      or records.size % layout.record_size != 0
      or records.size / layout.record_size > max_books)
  claim if fails { identical(flash, old flash) }
  claim if succeeds { result.layout == layout and result.is_on(flash) }
  claim if succeeds { result.on(flash.pages()) == layout.books_in(records) }
  claim (old flash).pages().is_prefix_of(flash.pages())

  if layout.record_size > flash.page_size { fail :record_larger_than_page }
  if records.size % layout.record_size != 0 { fail :partial_record }
  count = BookCount.of(records.size / layout.record_size) else fail :too_many_books

  books = BookList { layout, count, page_size: flash.page_size }.on_new_pages(edit flash)
  books.write_pages(edit flash, 0, books.page_count(), records)
  books
}

// Adds blank pages for another list of the same size and layout.
internal fn BookList.on_new_pages(self, edit flash: Flash) -> BookList {
  BookList { ..self, first_page: flash.add_pages(@page_count()) }
}

// Reads all the records, end to end.
pub fn BookList.load(self, edit flash: Flash) -> List<u8> fails NotOnFlash {
  claim fails == not @is_on(old flash)
  claim flash.pages() == (old flash).pages()
  claim if succeeds {
    result.size == @byte_count() and @layout.books_in(result) == @on(flash.pages())
  }

  if not @is_on(flash) { fail NotOnFlash {} }

  proof fits_on_its_pages(self)
  var records = List.filled(Int(@byte_count()), u8(0))
  @read_pages(edit flash, 0, @page_count(), edit records)
  records
}
