// Where an update's result goes if it's given a place, and which pages change.

import flashsort { BookList, Cost }
import ../src/snapshots { changed_pages }
import ./fixtures { Shelf, at, each_choice, large_shelf, seven_books, ten_pages }

// Empties the list of new books, and has it begin at this page.
fn add_nothing(edit shelf: Shelf, first_page: Size) {
  shelf.new_books = BookList { ..shelf.new_books, count: 0, first_page }
}

test "the result replaces the place's pages, and their wear counts on" {
  var shelf = ten_pages()
  (before, plan) = (copy shelf.flash, each_choice())
  report = shelf.update_into(at(5, 4), [], plan)
  expect report.sorted.first_page == 5 and shelf.has(report, seven_books)
  expect changed_pages(before, shelf.flash) == [5, 6, 7, 8]
  expect shelf.flash.times_written(each(5..9)) == 2
  if plan is none {
    expect report.actual == Cost { reads: 4, writes: 4, energy: 204 }
    expect report.estimated == report.actual
  }
}

test "the next update can reuse the old list's pages" {
  var shelf = ten_pages()
  shelf.sorted = shelf.update_into(at(5, 4), []).sorted
  add_nothing(edit shelf, each(0, 1))
  report = shelf.update_into(at(0, 3), [1, 5], each_choice())
  expect report.actual == Cost { reads: 4, writes: 3, energy: 154 }
  expect report.sorted.first_page == 0 and shelf.flash.page_count() == 10
  expect shelf.has(report, "1811 Undine, 1847 Omoo, 1897 Dracula, 1965 Dune, 1965 Ariel")
}

test "the rest of the place is left as it was" {
  var shelf = ten_pages()
  add_nothing(edit shelf, 5)
  before = copy shelf.flash
  report = shelf.update_into(at(4, 6), [0, 3], each_choice())
  expect report.actual == Cost { reads: 3, writes: 2, energy: 103 }
  expect report.sorted.first_page == 4 and shelf.has(report, "1847 Omoo, 1897 Dracula, 1965 Stoner")
  expect changed_pages(before, shelf.flash) == [4, 5]
}

test "an empty result needs no pages" {
  var shelf = ten_pages()
  add_nothing(edit shelf, 4)
  before = copy shelf.flash
  report = shelf.update_into(at(each(4, 1, 10), 0), [0, 1, 2, 3, 4], each_choice())
  expect report.actual == Cost { reads: 3, writes: 0, energy: 3 } and shelf.has(report, "")
  expect changed_pages(before, shelf.flash).is_empty()
}

test "adding 10,000 books to 30,000 has the same list, plan and cost in a place" {
  var shelf = large_shelf(10_000, unused_pages: 1250)
  placed = shelf.update_into(at(0, 1250), [])
  expect placed.estimated.energy == 74_084 and placed.actual.writes == 1563
  expect shelf.flash.page_count() == 2501

  unplaced = shelf.update([])
  expect placed.plan == unplaced.plan and placed.actual == unplaced.actual
  expect placed.sorted.load(edit shelf.flash) == unplaced.sorted.load(edit shelf.flash)
}

test "ten syncs between two areas never need more pages" {
  var shelf = large_shelf(0)
  _ = shelf.flash.add_pages(2000 - shelf.flash.page_count())
  for sync in 0..10 {
    var added = List.filled(20 * 128, u8(sync + 1))
    for number in 0..20 {
      added.store_be64(number * 128, u64((number * 37_001 + sync) % 90_000))
    }

    removals = List.filled_by(20, number => 1400 * number + sync)

    shelf.new_books = BookList.store(edit shelf.flash, shelf.sorted.layout, added)
    report = shelf.update_into(at(1000 - shelf.sorted.first_page, 1000), removals)
    shelf.flash.keep_pages(shelf.new_books.first_page)
    shelf.sorted = report.sorted
    expect report.actual.energy == 38_459 and shelf.flash.page_count() == 2000
  }

  expect shelf.sorted.count == 30_000
    and shelf.flash.times_written(0) == 6
    and shelf.flash.times_written(1000) == 5
}
