part of books

pub proof fn books_in_part(layout: Layout, bytes: [u8], start: Int, end: Int) {
  spec size = layout.record_size

  require 0 <= start <= end <= layout.books_in(bytes).size

  claim 0 <= start * size <= end * size <= bytes.size
  claim layout.books_in(bytes[start * size..end * size]) == layout.books_in(bytes)[start..end]

  chunks_of_part(bytes, size, start, end)
}

pub proof fn books_in_joined(layout: Layout, front: [u8], back: [u8], count: Int) {
  require front.size == count * layout.record_size
  claim layout.books_in(front).size == count
  claim layout.books_in(front + back) == layout.books_in(front) + layout.books_in(back)

  chunks_of_joined(front, back, layout.record_size, count)
}

// A list has no more different keys than its layout allows.
pub proof fn keys_are_possible(books: BookList, pages: [Page]) {
  claim key_count(books.on(pages)) <= books.layout.possible_keys()

  key_counts.keys_in_range(books.on(pages), -1, pow256(books.layout.key_size))
}

// Where some pages begin and end. Every page has books, and all but the last are full.
pub proof fn page_range(books: BookList, first: Int, end: Int) {
  spec per_page = books.books_per_page()

  require 0 <= first < end <= books.page_count()

  claim books.start_of(first) == first * per_page
  claim 0 <= books.start_of(first) < books.start_of(end) <= books.count
  claim end * per_page < books.count + per_page
  claim (books.start_of(end) == books.count) == (end == books.page_count())
  claim books.start_of(end) - books.start_of(first) <= (end - first) * per_page
  claim books.buffer_size() <= books.page_size
  claim (books.start_of(end) - books.start_of(first)) * books.layout.record_size
    <= (end - first) * books.buffer_size()
}

// Runs of whole pages begin at multiples of their size.
pub proof fn run_of_pages(books: BookList, page: Int, run_pages: Int) {
  spec run_size = run_pages * books.books_per_page()

  require run_pages >= 1, 0 <= page < books.page_count(), page % run_pages == 0

  claim run_size >= 1 and books.start_of(page) == page / run_pages * run_size
  claim books.start_of(page) % run_size == 0 and (page + run_pages) % run_pages == 0
}

pub proof fn page_within(books: BookList, first: Int, page: Int, end: Int) {
  spec (start, size) = (books.start_of(first), books.layout.record_size)

  require 0 <= first <= page < end <= books.page_count()

  claim 0 <= start <= books.start_of(page) < books.start_of(page + 1) <= books.start_of(end)
  claim (books.start_of(page + 1) - start) * size <= (books.start_of(end) - start) * size
  claim 0 < (books.start_of(page + 1) - books.start_of(page)) * size <= books.page_size
}

pub proof fn fits_on_its_pages(books: BookList) {
  claim books.start_of(books.page_count()) == books.count
  claim books.byte_count() <= books.page_count() * books.page_size
}

// The start of a page is enough to hold its books.
proof fn page_holds(books: BookList, pages: [Page], page: Int, buffer: [u8]) {
  spec (start, end) = (books.start_of(page), books.start_of(page + 1))

  require 0 <= page < books.page_count(), books.first_page + page < pages.size
  require buffer.is_prefix_of(pages[books.first_page + page].bytes)
  require (end - start) * books.layout.record_size <= buffer.size

  claim books.is_page_in(buffer, page, books.on(pages))

  page_range(books, page, page + 1)
  whole = pages[books.first_page + page].bytes
  books_in_part(books.layout, buffer, 0, end - start)
  books_in_part(books.layout, whole, 0, end - start)
  prove books.layout.books_in(buffer)[..end - start] == books.layout.books_in(whole)[..end - start]
  prove every slot in 0..end - start {
    books.on(pages)[start + slot] == books.layout.books_in(whole)[slot]
  } by {
    index_splits(page, slot, books.books_per_page())
  }
}

// Pages that come after a list make no difference to it.
pub proof fn all_pages_same(books: BookList, fewer: [Page], more: [Page]) {
  require fewer.is_prefix_of(more), books.first_page + books.page_count() <= fewer.size
  claim books.on(fewer) == books.on(more)
}

pub proof fn written_in_turn(
  books: BookList,
  a: [Page],
  b: [Page],
  c: [Page],
  first: Int,
  middle: Int,
  end: Int,
  front: [Book],
  back: [Book],
) {
  require books.is_written(a, b, first, middle, front), books.is_written(b, c, middle, end, back)
  claim books.is_written(a, c, first, end, front + back)

  unfold books.is_written(a, b, first, middle, front)
}

// Writing one list leaves another alone.
pub proof fn written_apart(
  books: BookList,
  before: [Page],
  after: [Page],
  first: Int,
  end: Int,
  written: [Book],
  other: BookList,
) {
  require books.is_written(before, after, first, end, written), end <= books.page_count()
  require other.is_apart_from(books)
  claim other.on(after) == other.on(before)
}

// So does changing it in any other way.
pub proof fn changed_apart(books: BookList, before: [Page], after: [Page], other: BookList) {
  require books.is_only_change(before, after), other.is_apart_from(books)
  require other.first_page + other.page_count() <= before.size
  claim other.on(after) == other.on(before)
}

// Two lists that aren't apart both have the later of their first pages.
pub proof fn apart_by_page(a: BookList, b: BookList) {
  claim a.is_apart_from(b) == not any page: Int { a.has_page(page) and b.has_page(page) }

  later = max(a.first_page, b.first_page)
  prove a.is_apart_from(b) or (a.has_page(later) and b.has_page(later))
}

pub proof fn fewer_books_fewer_pages(fewer: BookList, more: BookList) {
  require fewer.is_laid_out_like(more), fewer.count <= more.count
  claim fewer.page_count() <= more.page_count()
}

pub proof fn all_written(books: BookList, before: [Page], after: [Page], written: [Book]) {
  require books.is_written(before, after, 0, books.page_count(), written)
  require books.first_page + books.page_count() <= before.size
  claim books.on(after) == written
  claim books.is_only_change(before, after)
  claim every page in books.first_page..books.first_page + books.page_count() {
    after[page].times_written == before[page].times_written + 1
  }
}
