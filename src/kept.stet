// The books that an update keeps from a sorted list. A sort is an update that has no such list.

must only panic explicitly

import ./books { BookList }
import ./flash { Page }
import ./order { Book }

pub data Kept { sorted: BookList, removals: [Int] }

// What a sort of these books keeps.
pub fn Kept.nothing(books: BookList) -> Kept {
  Kept { sorted: BookList { ..books, count: 0, first_page: 0 }, removals: [] }
}

// Whether the removal with this number is in the list, and above the one before it.
pub spec fn Kept.can_remove(self, number: Int) -> Bool {
  0 <= number < @removals.size
    and 0 <= @removals[number] < @sorted.count
    and (number == 0 or @removals[number - 1] < @removals[number])
}

pub spec fn Kept.is_valid(self) -> Bool {
  every number in 0..@removals.size { @can_remove(number) }
}

pub fn Kept.count(self) -> Int { @sorted.count - @removals.size }

// The kept books, on a flash with these pages.
pub spec fn Kept.on(self, pages: [Page]) -> [Book] { without(@sorted.on(pages), @removals) }

// The books that aren't at any of these positions.
pub spec fn without(books: [Book], positions: [Int]) -> [Book] {
  opaque

  last = books.last() else return []
  without(books[..books.size - 1], positions)
    + if positions.has(books.size - 1) { [] } else { [last] }
}

// It takes a page to read the sorted list, and room for a key to check its order between pages.
pub fn Kept.memory_needed(self) -> Int {
  if @sorted.count == 0 { 0 } else { @sorted.buffer_size() + @sorted.layout.key_size }
}
