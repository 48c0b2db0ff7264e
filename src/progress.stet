// For proofs: how much of the sorted list has been output.
//
// A scan and a merge both move a cursor through the stable order, and output each book as they pass
// it. So both only have to show that they never move it past another book.

import ./order { Book, Entry, is_sorted, is_stable_sort, with_key }

pub spec fn entry_at(books: [Book], position: Int) -> Entry {
  require 0 <= position < books.size

  Entry { key: books[position].key, position }
}

// The books that come before the cursor, in stable order.
pub spec fn sorted_before(books: [Book], cursor: Entry) -> [Book] {
  opaque

  require 0 <= cursor.position <= books.size

  below_key(books, cursor.key) + with_key(books[..cursor.position], cursor.key)
}

spec fn below_key(books: [Book], key: Int) -> [Book] {
  decreases key

  if key <= 0 { [] } else { below_key(books, key - 1) + with_key(books, key - 1) }
}

// Moving the cursor along the list outputs the books there that have its key.
pub proof fn pass_books(books: [Book], key: Int, start: Int, end: Int) {
  spec output = sorted_before(books, Entry { key, position: end })

  require 0 <= start <= end <= books.size

  claim output
    == sorted_before(books, Entry { key, position: start }) + with_key(books[start..end], key)
  claim output.size <= books.size

  below_key_is_sorted(books, key + 1)
}

// The cursor can jump over a stretch of the order that has no books.
pub proof fn skip(books: [Book], from: Entry, to: Entry) {
  require 0 <= from.position <= books.size, 0 <= to.position <= books.size, not to.is_before(from)
  require every at in 0..books.size {
    entry_at(books, at).is_before(from) or not entry_at(books, at).is_before(to)
  }

  decreases to.key - from.key
  claim sorted_before(books, from) == sorted_before(books, to)

  end = if from.key == to.key { to.position } else { books.size }
  filter_none(books[from.position..end], book => book.key == from.key)
  if from.key < to.key {
    next = Entry { key: from.key + 1, position: 0 }
    one_more_key(books, from.key)
    skip(books, next, to)
  }
}

pub proof fn all_are_passed(books: [Book], cursor: Entry) {
  require 0 <= cursor.position <= books.size
  require every at in 0..books.size { entry_at(books, at).is_before(cursor) }
  claim is_stable_sort(sorted_before(books, cursor), books)

  end = Entry { key: cursor.key + 1, position: 0 }
  skip(books, cursor, end)
  sorted = below_key(books, end.key)
  below_key_is_sorted(books, end.key)
  prove every book in sorted + books {
    with_key(sorted, book.key) == with_key(books, book.key)
  } by {
    below_key_keeps_ties(books, end.key, book.key)
  }
}

proof fn one_more_key(books: [Book], key: Int) {
  claim below_key(books, key + 1) == below_key(books, key) + with_key(books, key)
}

proof fn below_key_is_sorted(books: [Book], key: Int) {
  spec sorted = below_key(books, key)

  decreases key

  claim is_sorted(sorted) and every book in sorted { book.key < key }
  claim sorted.size == books.count(book => book.key < key)

  if key > 0 { below_key_is_sorted(books, key - 1) }
}

proof fn below_key_keeps_ties(books: [Book], limit: Int, key: Int) {
  require 0 <= key < limit
  decreases limit
  claim with_key(below_key(books, limit), key) == with_key(books, key)

  if key == limit - 1 {
    filter_none(below_key(books, key), book => book.key == key)
    filter_all(with_key(books, key), book => book.key == key)
  } else {
    below_key_keeps_ties(books, limit - 1, key)
  }
}
