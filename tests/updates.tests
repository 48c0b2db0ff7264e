// The lists that some particular updates give, and what they cost.

import flashsort { Cost }
import ./fixtures { Shelf, each_choice, five_books, large_shelf, seven_books }

test "new books go after the kept ones with the same key" {
  var shelf = Shelf(five_books, "1965 Ariel, 1811 Undine")
  report = shelf.update([], each_choice())
  expect report.actual.writes == 4 and report.actual.reads <= 6
  expect shelf.has(report, seven_books)
}

test "removing books reads the whole list, and writes what's left" {
  var shelf = Shelf(five_books, "")
  report = shelf.update([0, 3], each_choice())
  expect report.actual == Cost { reads: 3, writes: 2, energy: 103 }
  expect report.estimated == report.actual
  expect shelf.has(report, "1847 Omoo, 1897 Dracula, 1965 Stoner")

  emptied = shelf.update([0, 1, 2, 3, 4], each_choice())
  expect emptied.sorted.count == 0 and emptied.actual == Cost { reads: 3, writes: 0, energy: 3 }
}

test "a book that's removed and added again is a new one" {
  var shelf = Shelf(five_books, "1965 Dune")
  report = shelf.update([3], each_choice())
  expect report.actual.writes == 3
  expect shelf.has(report, "1815 Emma, 1847 Omoo, 1897 Dracula, 1965 Stoner, 1965 Dune")
}

test "an update of an empty list sorts the new books" {
  var shelf = Shelf("", "1965 Stoner, 1815 Emma, 1965 Dune")
  report = shelf.update([], each_choice())
  expect report.actual.writes == 2 and shelf.has(report, "1815 Emma, 1965 Stoner, 1965 Dune")
}

test "a list can be added to itself" {
  var shelf = Shelf("1815 Emma, 1965 Dune, 1965 Stoner", "")
  shelf.new_books = shelf.sorted
  report = shelf.update([1], each_choice())
  expect shelf.has(report, "1815 Emma, 1815 Emma, 1965 Stoner, 1965 Dune, 1965 Stoner")
}

test "adding 20 books to 30,000 writes the list once" {
  var shelf = large_shelf(20)
  report = shelf.update([])
  expect report.actual.writes == 939 and report.estimated.energy == 38_499
}

test "adding 10,000 books to 30,000 gives the same list by the cheapest plan and by a scan" {
  var shelf = large_shelf(10_000)
  (chosen, scanned) = (shelf.update([]), shelf.update([], :scan))
  expect chosen.estimated.energy == 74_084 and scanned.actual.writes == 1250
  expect chosen.sorted.load(edit shelf.flash) == scanned.sorted.load(edit shelf.flash)
}
