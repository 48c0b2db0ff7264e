// The books that an update keeps from a sorted list. A sort is an update that has no such list.

must only panic explicitly

part proofs/kept

import ./books { BookList, max_books }
import ./flash { Flash, Page }
import ./order { Book, is_first_out_of_order, is_sorted, is_stable_sort }

pub data Kept { sorted: BookList, removals: [Int] }

// What a sort of these books keeps.
pub fn Kept.nothing(books: BookList) -> Kept {
  Kept { sorted: BookList { ..books, count: 0, first_page: 0 }, removals: [] }
}

// Whether the removal with this number is in the list, and above the one before it.
pub spec fn Kept.can_remove(self, number: Int) -> Bool {
  0 <= number < @removals.size
    and 0 <= @removals[number] < @sorted.count
    and (number == 0 or @removals[number - 1] < @removals[number])
}

pub spec fn Kept.is_valid(self) -> Bool {
  opaque

  claim if result { @removals.size <= @sorted.count } by {
    if result and @removals.size > 0 { removals_rise(self, 0, @removals.size - 1) }
  }

  claim if @removals.size == 0 { result }

  every number in 0..@removals.size { @can_remove(number) }
}

pub fn Kept.count(self) -> Int { @sorted.count - @removals.size }

// Whether the kept books and these can be one list.
pub spec fn Kept.can_take(self, books: BookList) -> Bool {
  @is_valid() and @sorted.is_laid_out_like(books) and @count() + books.count <= max_books
}

// A list with room for the kept books and these.
pub fn Kept.joined_with(self, books: BookList) -> BookList {
  proved require @can_take(books)

  BookList { ..books, count: @count() + books.count }
}

// The kept books, on a flash with these pages.
pub spec fn Kept.on(self, pages: [Page]) -> [Book] { without(@sorted.on(pages), @removals) }

// The books that aren't at any of these positions.
pub spec fn without(books: [Book], positions: [Int]) -> [Book] {
  opaque

  last = books.last() else return []
  without(books[..books.size - 1], positions)
    + if positions.has(books.size - 1) { [] } else { [last] }
}

// Whether a pass can read `source`, and write its books and the kept ones to `target`.
pub spec fn Kept.can_join(self, source: BookList, target: BookList, flash: Flash) -> Bool {
  @is_valid()
    and source.can_pass_to(target, flash)
    and @sorted.can_pass_to(target, flash)
    and target.count == source.count + @count()
}

// Whether the sorted list was in order, and `updated` is the stable sort of the kept books followed
// by `added`.
pub spec fn Kept.is_joined(self, updated: [Book], pages: [Page], added: [Book]) -> Bool {
  is_sorted(@sorted.on(pages)) and is_stable_sort(updated, @on(pages) + added)
}

// Whether the sorted list's first `count` pages have each been read once, and no other page has,
// leaving aside those of `source`.
pub spec fn Kept.has_read(self, count: Int, source: BookList, before: Flash, after: Flash) -> Bool {
  opaque

  every page: Int {
    source.has_page(page)
      or after.times_read(page)
        == before.times_read(page) + Int(0 <= page - @sorted.first_page < count)
  }
}

// Whether each of the sorted list's pages has been read once, unless it also holds new books.
pub spec fn Kept.is_read_once(self, new_books: BookList, before: Flash, after: Flash) -> Bool {
  every page in @sorted.first_page..@sorted.first_page + @sorted.page_count() {
    new_books.has_page(page) or after.times_read(page) == before.times_read(page) + 1
  }
}

// Whether a pass stopped at the first book that's out of order, changed no page but its
// target's, and made no more writes than that has pages.
pub spec fn Kept.has_stopped(
  self,
  position: Int,
  target: BookList,
  before: Flash,
  after: Flash,
) -> Bool {
  is_first_out_of_order(@sorted.on(before.pages()), position)
    and after.page_count() == before.page_count()
    and target.is_only_change(before.pages(), after.pages())
    and after.reads >= before.reads
    and 0 <= after.writes - before.writes <= target.page_count()
}

// It takes a page to read the sorted list, and room for a key to check its order between pages.
pub fn Kept.memory_needed(self) -> Int {
  if @sorted.count == 0 { 0 } else { @sorted.buffer_size() + @sorted.layout.key_size }
}
