// Refusals, apart from those for memory, and lists that turn out not to be sorted.

import flashsort {
  BookList, Cost, Flash, Job, Layout, NotOnFlash, NotSorted, Place, PlaceError, Prices, StoreError,
  TooLittleMemory, UpdateError, sort, sort_with_plan,
}
import ../src/samples { dirty_memory, small }
import ../src/snapshots { changed_pages, counts_of }
import ./fixtures { Shelf, at, by_year, each_choice, five_books, ten_pages }

test "a list that isn't on the flash is refused" {
  var flash = Flash.new(12), memory = dirty_memory(100)
  prices = Prices { per_read: 3, per_write: 70 }
  job = Job { books: BookList { layout: small, count: 1, page_size: 12 }, prices }
  expect sort(edit flash, edit memory, job) fails NotOnFlash {}
  expect sort_with_plan(edit flash, edit memory, job, :scan) fails NotOnFlash {}
}

test "the first refusal that applies is given, and spends nothing" {
  var shelf = Shelf { ..Shelf(five_books, "1965 Ariel, 1811 Undine"), memory_size: each(12, 240) }
  (before, plan) = (copy shelf.flash, each_choice())
  expect shelf.update([3, 1], plan) fails UpdateError.bad_position(1)
  expect shelf.update([2, 2], plan) fails UpdateError.bad_position(2)
  expect shelf.update([5], plan) fails UpdateError.bad_position(5)

  shelf.new_books = BookList { ..shelf.new_books, layout: Layout { ..by_year, key_size: 3 } }
  expect shelf.update([], plan) fails UpdateError.layouts_differ
  expect shelf.update([5], plan) fails UpdateError.layouts_differ

  match each(0, 1, 2) {
    0 => shelf.sorted = BookList { ..shelf.sorted, first_page: 2 }
    1 => shelf.new_books = BookList { ..shelf.new_books, count: 3 }
    else => shelf.new_books = BookList { ..shelf.new_books, page_size: 48 }
  }

  expect shelf.update([5], plan) fails NotOnFlash {}
  expect counts_of(shelf.flash) == counts_of(before)
}

test "a place is refused after the lists and before the memory, and nothing is spent" {
  var shelf = Shelf { ..ten_pages(), memory_size: each(12, 240) }
  (before, plan) = (copy shelf.flash, each_choice())
  (place, reason) = each<(Place, PlaceError)>(
    (at(5, 3), :too_few_pages(4)),
    (at(7, 4), :past_last_page),
    (at(8, 3), :past_last_page),
    (at(0, 10), :overlaps_a_list),
    (at(3, 4), :overlaps_a_list),
  )

  expect shelf.update_into(place, [], plan) fails PlaceError(given) and given == reason
  expect shelf.update_into(place, [3, 1], plan) fails UpdateError.bad_position(1)

  shelf.memory_size = 12
  expect shelf.update_into(at(5, 4), [], plan) fails TooLittleMemory { needed, advised }
    and advised == needed
    and needed == if plan == :scan { 88 } else { 76 }

  shelf.sorted = BookList { ..shelf.sorted, first_page: 8 }
  expect shelf.update_into(place, [], plan) fails NotOnFlash {}
  expect counts_of(shelf.flash) == counts_of(before)
  expect changed_pages(before, shelf.flash).is_empty()
}

test "a place of no pages is too small for one book" {
  var shelf = Shelf(five_books, "")
  before = counts_of(shelf.flash)
  expect shelf.update_into(at(0, 0), [0, 1, 2, 3]) fails PlaceError(reason)
    and "{reason}" == "the updated list needs 1 page"
  expect counts_of(shelf.flash) == before
}

test "storing a partial record is refused, after a record that's too large for a page" {
  (page_size, message) =
    each((24, "the bytes end partway through a record"), (8, "a record doesn't fit in a page"))
  var flash = Flash.new(page_size)
  expect BookList.store(edit flash, by_year, dirty_memory(13)) fails StoreError(reason)
    and "{reason}" == message
  expect counts_of(flash) == (0, 0, 0)
}

test "a list that isn't sorted fails at its first book out of order, even if that's removed" {
  var shelf = Shelf("1815 Emma, 1897 Dracula, 1847 Omoo, 1811 Undine", "1901 Kim")
  before = copy shelf.flash
  _ = shelf.update(each<List<Int>>([], [1], [2]), each_choice()) catch NotSorted(failure) {
    (reads, writes) = (shelf.flash.reads - before.reads, shelf.flash.writes - before.writes)
    expect failure.position == 2 and reads > 0
    expect failure.spent == Cost { reads, writes, energy: reads + 50 * writes }
    expect shelf.flash.page_count() == before.page_count()
    return
  }

  expect false
}

test "a list that isn't sorted spoils only the pages that the result would have taken" {
  var shelf = ten_pages("1815 Emma, 1897 Dracula, 1847 Omoo, 1811 Undine, 1901 Kim")
  before = copy shelf.flash
  _ = shelf.update_into(at(5, each(4, 5)), [], each_choice()) catch NotSorted(failure) {
    (reads, writes) = (shelf.flash.reads - before.reads, shelf.flash.writes - before.writes)
    expect failure.position == 2
    expect failure.spent == Cost { reads, writes, energy: reads + 50 * writes }
    expect changed_pages(before, shelf.flash).all(page => 5 <= page <= 8)
    return
  }

  expect false
}

test "a refusal says what's wrong" {
  expect "{TooLittleMemory { needed: 46, advised: 46 }}" == "at least 46 bytes of memory are needed"
  expect "{TooLittleMemory { needed: 46, advised: 47 }}"
    == "at least 46 bytes of memory are needed, and 47 for a mixture"
  expect "{NotOnFlash {}}" == "the book list's pages aren't on this flash"
  expect "{StoreError.too_many_books}" == "a list can have at most 2147483648 books"
}

test "a failure says what's wrong" {
  spent = Cost { reads: 3, writes: 1, energy: 53 }
  expect "{NotSorted { position: 2, spent }}"
    == "the book at position 2 of the sorted list is out of order"
  expect "{UpdateError.layouts_differ}" == "the new books don't have the sorted list's layout"
  expect "{UpdateError.bad_position(5)}"
    == "position 5 is outside the sorted list, or isn't above the one before it"
  expect "{UpdateError.too_many_books}" == "the updated list would have more than 2147483648 books"
}
