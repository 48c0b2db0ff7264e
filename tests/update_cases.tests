// Updates of some particular lists, as a caller sees them.

import flashsort { BookList, Cost, Layout, NotOnFlash, NotSorted, TooLittleMemory, UpdateError }
import ../src/snapshots { counts_of }
import ./fixtures { Shelf, by_year, each_choice, five_books, large_shelf }

test "new books go after the kept ones with the same key" {
  var shelf = Shelf(five_books, "1965 Ariel, 1811 Undine")
  report = shelf.update([], each_choice())
  expect report.actual.writes == 4 and report.actual.reads <= 6
  expect shelf.has(report, "1811 Undine, {five_books}, 1965 Ariel")
}

test "removing books reads the whole list, and writes what's left" {
  var shelf = Shelf(five_books, "")
  report = shelf.update([0, 3], each_choice())
  expect report.actual == Cost { reads: 3, writes: 2, energy: 103 }
  expect report.estimated == report.actual
  expect shelf.has(report, "1847 Omoo, 1897 Dracula, 1965 Stoner")

  emptied = shelf.update([0, 1, 2, 3, 4], each_choice())
  expect emptied.sorted.count == 0 and emptied.actual == Cost { reads: 3, writes: 0, energy: 3 }
}

test "a book that's removed and added again is a new one" {
  var shelf = Shelf(five_books, "1965 Dune")
  report = shelf.update([3], each_choice())
  expect report.actual.writes == 3
  expect shelf.has(report, "1815 Emma, 1847 Omoo, 1897 Dracula, 1965 Stoner, 1965 Dune")
}

test "an update of an empty list sorts the new books" {
  var shelf = Shelf("", "1965 Stoner, 1815 Emma, 1965 Dune")
  report = shelf.update([], each_choice())
  expect report.actual.writes == 2 and shelf.has(report, "1815 Emma, 1965 Stoner, 1965 Dune")
}

test "an update of nothing takes no memory and no energy" {
  var shelf = Shelf { ..Shelf("", ""), memory_size: 0 }
  expect shelf.update([], each_choice()).actual == Cost { reads: 0, writes: 0, energy: 0 }
}

test "a list can be added to itself" {
  var shelf = Shelf("1815 Emma, 1965 Dune, 1965 Stoner", "")
  shelf.new_books = shelf.sorted
  report = shelf.update([1], each_choice())
  expect shelf.has(report, "1815 Emma, 1815 Emma, 1965 Stoner, 1965 Dune, 1965 Stoner")
}

test "the first refusal that applies is given, and spends nothing" {
  var shelf = Shelf { ..Shelf(five_books, "1965 Ariel, 1811 Undine"), memory_size: each(12, 240) }
  (before, plan) = (copy shelf.flash, each_choice())
  expect shelf.update([3, 1], plan) fails UpdateError.bad_position(1)
  expect shelf.update([2, 2], plan) fails UpdateError.bad_position(2)
  expect shelf.update([5], plan) fails UpdateError.bad_position(5)

  shelf.new_books = BookList { ..shelf.new_books, layout: Layout { ..by_year, key_size: 3 } }
  expect shelf.update([], plan) fails UpdateError.layouts_differ
  expect shelf.update([5], plan) fails UpdateError.layouts_differ

  match each(0, 1, 2) {
    0 => shelf.sorted = BookList { ..shelf.sorted, first_page: 2 }
    1 => shelf.new_books = BookList { ..shelf.new_books, count: 3 }
    else => shelf.new_books = BookList { ..shelf.new_books, page_size: 48 }
  }

  expect shelf.update([5], plan) fails NotOnFlash {}
  expect counts_of(shelf.flash) == counts_of(before)
}

test "too little memory is refused with the least that would do" {
  var shelf = Shelf { ..Shelf(five_books, "1965 Ariel, 1811 Undine"), memory_size: 12 }
  (before, plan) = (copy shelf.flash, each_choice())

  // It takes three pages and a key, and a scan also has its own key and an index entry.
  least = if plan == :scan { 88 } else { 76 }
  for size in [12, least - 1] {
    shelf.memory_size = size
    expect shelf.update([], plan) fails TooLittleMemory { needed, advised }
      and needed == least
      and advised == least
    expect counts_of(shelf.flash) == counts_of(before)
  }

  shelf.memory_size = least
  expect shelf.has(shelf.update([], plan), "1811 Undine, {five_books}, 1965 Ariel")
}

test "a list that isn't sorted fails at its first book out of order, even if that's removed" {
  var shelf = Shelf("1815 Emma, 1897 Dracula, 1847 Omoo, 1811 Undine", "1901 Kim")
  before = copy shelf.flash
  _ = shelf.update(each<List<Int>>([], [1], [2]), each_choice()) catch NotSorted(failure) {
    (reads, writes) = (shelf.flash.reads - before.reads, shelf.flash.writes - before.writes)
    expect failure.position == 2 and reads > 0
    expect failure.spent == Cost { reads, writes, energy: reads + 50 * writes }
    expect shelf.flash.page_count() == before.page_count()
    return
  }

  expect false
}

test "adding 20 books to 30,000 writes the list once" {
  var shelf = large_shelf(20)
  report = shelf.update([])
  expect report.actual.writes == 939 and report.estimated.energy <= 38_519
}

test "adding 10,000 books to 30,000 gives the same list by the cheapest plan and by a scan" {
  var shelf = large_shelf(10_000)
  (chosen, scanned) = (shelf.update([]), shelf.update([], :scan))
  expect chosen.estimated.energy <= 87_000 and scanned.actual.writes == 1250
  expect chosen.sorted.load(edit shelf.flash) == scanned.sorted.load(edit shelf.flash)
}

test "a failure says what's wrong" {
  spent = Cost { reads: 3, writes: 1, energy: 53 }
  expect "{NotSorted { position: 2, spent }}"
    == "the book at position 2 of the sorted list is out of order"
  expect "{UpdateError.layouts_differ}" == "the new books don't have the sorted list's layout"
  expect "{UpdateError.bad_position(5)}"
    == "position 5 is outside the sorted list, or isn't above the one before it"
  expect "{UpdateError.too_many_books}" == "the updated list would have more than 2147483648 books"
}
