// Claims about several calls, in terms of the bytes that a caller stores and loads.

import ./flashsort {
  BookList, Flash, Job, Layout, NotSorted, Page, Place, Plan, Positive, Prices, TooLittleMemory,
  UpdateJob,
}
import ./src/as_asked { sort_as_asked, update_as_asked }
import ./src/books as lists
import ./src/kept { without }
import ./src/key_counts { key_count }
import ./src/order { is_stable_sort }
import ./src/update_job { kept_by }

// Storing records, sorting them and loading the result gives each record once, in the stable order.
pub fn sort_records(
  page_size: Positive,
  layout: Layout,
  records: [u8],
  edit memory: [u8],
  plan: Plan,
) -> List<u8> {
  spec given = layout.books_in(records)

  claim never fails lists.NotOnFlash
  claim if succeeds {
    result.size == records.size and records.size % layout.record_size == 0
  }

  claim if succeeds { is_stable_sort(layout.books_in(result), given) }
  claim if succeeds { is_permutation(layout.books_in(result), given) }

  var flash = Flash.new(page_size)
  books = BookList.store(edit flash, layout, records)
  job = Job { books, prices: Prices { per_read: 1, per_write: 1 } }
  sorted = flashsort.sort_with_plan(edit flash, edit memory, job, plan).sorted.load(edit flash)
  proof order.has_every_book_once(layout.books_in(sorted), given)
  sorted
}

// Any two plans give the same bytes, even with different memory.
pub fn plans_agree(
  page_size: Positive,
  layout: Layout,
  records: [u8],
  edit memory: [u8],
  plan: Plan,
  edit other_memory: [u8],
  other_plan: Plan,
) -> Bool {
  claim if succeeds { result }

  a = sort_records(page_size, layout, records, edit memory, plan)
  b = sort_records(page_size, layout, records, edit other_memory, other_plan)
  proof order.stable_order_is_unique(
    layout.books_in(a),
    layout.books_in(b),
    layout.books_in(records),
  )
  proof same_books_same_bytes(layout, a, b)
  a == b
}

// Storing two lists, updating one with the other and loading the result gives each kept record and
// each new one once, in the stable order.
pub fn update_records(
  page_size: Positive,
  layout: Layout,
  listed: [u8],
  removals: [Int],
  added: [u8],
  edit memory: [u8],
  plan: Plan,
) -> List<u8> {
  spec given = without(layout.books_in(listed), removals) + layout.books_in(added)

  claim never fails lists.NotOnFlash
  claim if succeeds { result.size == given.size * layout.record_size }
  claim if succeeds { is_stable_sort(layout.books_in(result), given) }
  claim if succeeds { is_permutation(layout.books_in(result), given) }

  var flash = Flash.new(page_size)
  sorted = BookList.store(edit flash, layout, listed)
  spec first_pages = flash.pages()
  new_books = BookList.store(edit flash, layout, added)
  proof lists.all_pages_same(sorted, first_pages, flash.pages())

  job = UpdateJob { sorted, new_books, removals, prices: Prices { per_read: 1, per_write: 1 } }
  updated = flashsort.update_with_plan(edit flash, edit memory, job, plan).sorted.load(edit flash)
  proof order.has_every_book_once(layout.books_in(updated), given)
  updated
}

// An update by any plan gives the same bytes as a sort of `joined` by any plan, if that has the
// kept records followed by the new ones.
pub fn update_agrees_with_sort(
  page_size: Positive,
  layout: Layout,
  listed: [u8],
  removals: [Int],
  added: [u8],
  joined: [u8],
  edit memory: [u8],
  plan: Plan,
  edit sort_memory: [u8],
  sort_plan: Plan,
) -> Bool {
  spec given = without(layout.books_in(listed), removals) + layout.books_in(added)

  claim if succeeds and layout.books_in(joined) == given { result }

  a = update_records(page_size, layout, listed, removals, added, edit memory, plan)
  b = sort_records(page_size, layout, joined, edit sort_memory, sort_plan)
  proof if layout.books_in(joined) == given {
    order.stable_order_is_unique(layout.books_in(a), layout.books_in(b), given)
    same_books_same_bytes(layout, a, b)
  }

  a == b
}

// With a place and without one, an update has the same plan, estimate and writes, and loading its
// result gives the same bytes. If no plan is named, each takes the cheapest.
pub fn place_only_moves_result(
  flash: Flash,
  edit memory: [u8],
  job: UpdateJob,
  place: Place,
  plan: Plan?,
) -> Bool {
  spec given = kept_by(job).on(flash.pages()) + job.new_books.on(flash.pages())

  claim if succeeds { result }

  var reused = copy flash, grown = copy flash
  placed = update_as_asked(edit reused, edit memory, job, place, plan)
  unplaced = update_as_asked(edit grown, edit memory, job, none, plan)

  has_same_writes = reused.writes == grown.writes
  (a, b) = (placed.sorted.load(edit reused), unplaced.sorted.load(edit grown))
  layout = job.sorted.layout
  proof order.stable_order_is_unique(layout.books_in(a), layout.books_in(b), given)
  proof same_books_same_bytes(layout, a, b)
  placed.plan == unplaced.plan
    and placed.estimated == unplaced.estimated
    and has_same_writes
    and a == b
}

// A sort that's refused for memory succeeds in the advised memory, or in any more. If no plan is
// named, a mixture fits there.
pub fn advice_suits_sort(
  edit flash: Flash,
  edit memory: [u8],
  edit more_memory: [u8],
  job: Job,
  plan: Plan?,
) -> Bool {
  claim if succeeds { result }

  _ = sort_as_asked(edit flash, edit memory, job, plan) catch TooLittleMemory(refusal) {
    if more_memory.size < refusal.advised { return true }
    _ = sort_as_asked(edit flash, edit more_memory, job, plan) catch _ { return false }
    return job.estimate(more_memory.size, plan else :mixed(0)) is not none
  }

  true
}

// The same for an update, with a place or without, though it may then find its list out of order.
pub fn advice_suits_update(
  edit flash: Flash,
  edit memory: [u8],
  edit more_memory: [u8],
  job: UpdateJob,
  place: Place?,
  plan: Plan?,
) -> Bool {
  claim if succeeds { result }

  _ = update_as_asked(edit flash, edit memory, job, place, plan) catch TooLittleMemory(refusal) {
    if more_memory.size < refusal.advised { return true }
    _ = update_as_asked(edit flash, edit more_memory, job, place, plan) catch e {
      if e is not NotSorted(_) { return false }
    }

    return job.estimate(more_memory.size, plan else :mixed(0)) is not none
  }

  true
}

// A job that doesn't say how many different keys there are never understates them.
pub proof fn any_keys_by_default(sorted: BookList, books: BookList, prices: Prices, pages: [Page]) {
  spec keys = key_count(books.on(pages))

  claim keys <= Job { books, prices }.distinct_keys
  claim keys <= UpdateJob { sorted, new_books: books, prices }.distinct_keys
}

// The books that claims speak of are the records themselves, and their keys are ordered as bytes.
pub proof fn books_are_records(layout: Layout, bytes: [u8], a: Int, b: Int) {
  spec books = layout.books_in(bytes)
  spec key_a = books[a].bytes[layout.key_start..][..layout.key_size]
  spec key_b = books[b].bytes[layout.key_start..][..layout.key_size]

  require 0 <= a < books.size, 0 <= b < books.size

  claim books[a].bytes == bytes[a * layout.record_size..][..layout.record_size]
  claim (books[a].key < books[b].key) == (key_a < key_b)
  claim (books[a].key == books[b].key) == (key_a == key_b)

  big_endian_order(key_a, key_b)
}

proof fn same_books_same_bytes(layout: Layout, a: [u8], b: [u8]) {
  require a.size == b.size,
    a.size % layout.record_size == 0,
    layout.books_in(a) == layout.books_in(b)
  claim a == b

  prove every at in 0..a.size { a[at] == b[at] } by {
    position = at / layout.record_size
    books_are_records(layout, a, position, position)
  }
}
