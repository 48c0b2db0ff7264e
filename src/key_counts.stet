// For proofs: the different keys that a list has, which decide how often a page is reread.

import ./order { Book }

// The number of different keys. Each is counted at the first book that has it.
pub spec fn key_count(books: [Book]) -> Int { keys_above(books, -1) }

pub spec fn keys_above(books: [Book], floor: Int) -> Int {
  opaque

  claim 0 <= result <= books.size

  last = books.last() else return 0
  earlier = books[..books.size - 1]
  keys_above(earlier, floor) + Int(last.key > floor and not has_key(earlier, last.key))
}

pub spec fn has_key(books: [Book], key: Int) -> Bool {
  any book in books { book.key == key }
}

// The smallest of the books' keys that's greater than `floor`.
pub spec fn key_after(books: [Book], floor: Int) -> Int? {
  opaque

  claim every book in books {
    book.key <= floor or (result is some(key) and key <= book.key)
  }

  claim if result is some(key) {
    key > floor and any book in books { book.key == key }
  }

  last = books.last() else return none
  least = key_after(books[..books.size - 1], floor)
  if last.key > floor and last.key < (least else last.key + 1) { last.key } else { least }
}

// Raising the floor to the next key leaves out just that key.
pub proof fn raise_floor(books: [Book], floor: Int, key: Int) {
  require floor < key, every book in books { book.key <= floor or key <= book.key }
  decreases books.size
  claim keys_above(books, floor) == keys_above(books, key) + Int(has_key(books, key))

  if books.size > 0 { raise_floor(books[..books.size - 1], floor, key) }
}

pub proof fn no_keys_above(books: [Book], floor: Int) {
  require every book in books { book.key <= floor }
  decreases books.size
  claim keys_above(books, floor) == 0

  if books.size > 0 { no_keys_above(books[..books.size - 1], floor) }
}

// There are no more keys than there are numbers between the floor and a limit on them.
pub proof fn keys_in_range(books: [Book], floor: Int, limit: Int) {
  require floor < limit, every book in books { book.key < limit }
  decreases limit - floor
  claim keys_above(books, floor) < limit - floor

  if floor + 1 < limit {
    raise_floor(books, floor, floor + 1)
    keys_in_range(books, floor + 1, limit)
  }
}

// Some of a list's books, in any order, have no more keys than it has.
pub proof fn fewer_keys(some_books: [Book], all: [Book], floor: Int) {
  require every book in some_books { all.has(book) }
  decreases keys_above(all, floor)
  claim keys_above(some_books, floor) <= keys_above(all, floor)

  if key_after(all, floor) is some(key) {
    raise_floor(some_books, floor, key)
    fewer_keys(some_books, all, key)
  }
}
