// Where an update's result goes if it's given a place, and which pages change.

import flashsort { BookList, Cost, TooLittleMemory }
import ../src/snapshots { changed_pages }
import ./fixtures {
  Shelf, at, each_choice, five_books, large_shelf, records_of, seven_books, ten_pages,
}

// Empties the list of new books, and has it begin at this page.
fn add_nothing(edit shelf: Shelf, first_page: Size) {
  shelf.new_books = BookList { ..shelf.new_books, count: 0, first_page }
}

test "the result replaces the place's pages, and their wear counts on" {
  var shelf = ten_pages()
  (before, plan) = (copy shelf.flash, each_choice())
  report = shelf.update_into(at(5, 4), [], plan)
  expect report.sorted.first_page == 5 and shelf.has(report, seven_books)
  expect changed_pages(before, shelf.flash) == [5, 6, 7, 8]
  expect shelf.flash.times_written(each(5..9)) == 2
  if plan is none {
    expect report.actual == Cost { reads: 4, writes: 4, energy: 204 }
    expect report.estimated == report.actual
  }
}

test "the next update can reuse the old list's pages" {
  var shelf = ten_pages()
  shelf.sorted = shelf.update_into(at(5, 4), []).sorted
  add_nothing(edit shelf, each(0, 1))
  report = shelf.update_into(at(0, 3), [1, 5], each_choice())
  expect report.actual == Cost { reads: 4, writes: 3, energy: 154 }
  expect report.sorted.first_page == 0 and shelf.flash.page_count() == 10
  expect shelf.has(report, "1811 Undine, 1847 Omoo, 1897 Dracula, 1965 Dune, 1965 Ariel")
}

test "the rest of the place is left as it was" {
  var shelf = ten_pages()
  add_nothing(edit shelf, 5)
  before = copy shelf.flash
  report = shelf.update_into(at(4, 6), [0, 3], each_choice())
  expect report.actual == Cost { reads: 3, writes: 2, energy: 103 }
  expect report.sorted.first_page == 4 and shelf.has(report, "1847 Omoo, 1897 Dracula, 1965 Stoner")
  expect changed_pages(before, shelf.flash) == [4, 5]
}

test "an empty result needs no pages" {
  var shelf = ten_pages()
  add_nothing(edit shelf, 4)
  before = copy shelf.flash
  report = shelf.update_into(at(each(4, 1, 10), 0), [0, 1, 2, 3, 4], each_choice())
  expect report.actual == Cost { reads: 3, writes: 0, energy: 3 } and shelf.has(report, "")
  expect changed_pages(before, shelf.flash).is_empty()
}

test "adding 10,000 books to 30,000 has the same list, plan and cost in a place" {
  var shelf = large_shelf(10_000, unused_pages: 1250)
  placed = shelf.update_into(at(0, 1250), [])
  expect placed.estimated.energy == 74_084 and placed.actual.writes == 1563
  expect shelf.flash.page_count() == 2501

  unplaced = shelf.update([])
  expect placed.plan == unplaced.plan and placed.actual == unplaced.actual
  expect placed.sorted.load(edit shelf.flash) == unplaced.sorted.load(edit shelf.flash)
}

test "ten syncs between two areas never need more pages" {
  var shelf = large_shelf(0)
  _ = shelf.flash.add_pages(2000 - shelf.flash.page_count())
  for sync in 0..10 {
    var added = List.filled(20 * 128, u8(sync + 1))
    for number in 0..20 {
      added.store_be64(number * 128, u64((number * 37_001 + sync) % 90_000))
    }

    removals = List.filled_by(20, number => 1400 * number + sync)

    shelf.new_books = BookList.store(edit shelf.flash, shelf.sorted.layout, added)
    report = shelf.update_into(at(1000 - shelf.sorted.first_page, 1000), removals)
    shelf.flash.keep_pages(shelf.new_books.first_page)
    shelf.sorted = report.sorted
    expect report.actual.energy == 38_459 and shelf.flash.page_count() == 2000
  }

  expect shelf.sorted.count == 30_000
    and shelf.flash.times_written(0) == 6
    and shelf.flash.times_written(1000) == 5
}

test "a place may hold both lists, after the pages that the result takes" {
  var shelf = Shelf(five_books, "1965 Ariel, 1811 Undine", unused_pages: 4)
  before = copy shelf.flash
  report = shelf.update_into(at(0, 8), [])
  expect report.sorted.first_page == 0 and shelf.has(report, seven_books)
  expect report.actual.energy == 204 and changed_pages(before, shelf.flash) == [0, 1, 2, 3]
}

test "a list whose pages are used again isn't refused, and loads what they now hold" {
  var shelf = Shelf("1815 Emma, 1847 Omoo, 1897 Dracula, 1965 Dune", "")
  _ = shelf.flash.add_pages(2)
  (first_list, three_books) = (shelf.sorted, "1847 Omoo, 1897 Dracula, 1965 Dune")

  there = shelf.update_into(at(2, 2), [0])
  shelf.sorted = there.sorted
  back = shelf.update_into(at(0, 2), [])
  expect there.actual.energy == 102 and back.actual.energy == 102 and shelf.has(back, three_books)
  expect first_list.load(edit shelf.flash)
    == concat([records_of(three_books), List.filled(12, u8(0xff))])
}

// How often each of the first 1,250 pages has been written.
fn wear_of_place(shelf: Shelf) -> List<Int> {
  List.filled_by(1250, page => shelf.flash.times_written(page))
}

test "in the advised memory, a mixture keeps its runs on the start of the place once" {
  var shelf = Shelf { ..large_shelf(10_000, unused_pages: 1250), memory_size: 12_356 }
  expect shelf.update_into(at(0, 1250), [], :merge) fails TooLittleMemory {
    needed: 12_360,
    advised: 12_360,
  }

  report = shelf.update_into(at(0, 1250), [])
  expect report.plan == :mixed(0)
  expect report.estimated == Cost { reads: 11_877, writes: 1876, energy: 86_917 }
  expect wear_of_place(shelf) == List.filled(313, 2) + List.filled(937, 1)
}

test "a merge of many passes wears the start of the place" {
  var shelf = large_shelf(10_000, unused_pages: 1250)
  report = shelf.update_into(at(0, 1250), [], :merge)
  expect report.actual == Cost { reads: 3755, writes: 3754, energy: 153_915 }
  expect report.estimated == report.actual
  expect wear_of_place(shelf) == List.filled(313, 5) + List.filled(937, 1)
}
