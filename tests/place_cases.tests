// Updates that are given a place, as a caller sees them.

import flashsort {
  BookList, Cost, Flash, NotOnFlash, NotSorted, Place, PlaceError, Plan, TooLittleMemory,
  UpdateError,
}
import ../src/snapshots { changed_pages, counts_of }
import ./fixtures { Shelf, each_choice, five_books, large_shelf }

const seven_books = "1811 Undine, {five_books}, 1965 Ariel"

// The sorted list is on pages 0 to 2, and the new books on page 3. Six pages hold other bytes.
fn ten_pages(sorted_titles: Str = five_books) -> Shelf {
  var shelf = Shelf(sorted_titles, "1965 Ariel, 1811 Undine")
  for page in 4..10 { shelf.flash.write(shelf.flash.add_pages(1), "page {page}") }
  shelf
}

fn at(first_page: Size, page_count: Size) -> Place { Place { first_page, page_count } }

// Empties the list of new books, and has it begin at this page.
fn add_nothing(edit shelf: Shelf, first_page: Size) {
  shelf.new_books = BookList { ..shelf.new_books, count: 0, first_page }
}

test "the result replaces the place's pages, and their wear counts on" {
  var shelf = ten_pages()
  (before, plan) = (copy shelf.flash, each_choice())
  report = shelf.update_into(at(5, 4), [], plan)
  expect report.sorted.first_page == 5 and shelf.has(report, seven_books)
  expect changed_pages(before, shelf.flash) == [5, 6, 7, 8]
  expect shelf.flash.times_written(each(5..9)) == 2
  if plan is none {
    expect report.actual == Cost { reads: 4, writes: 4, energy: 204 }
    expect report.estimated == report.actual
  }
}

test "the next update can reuse the old list's pages" {
  var shelf = ten_pages()
  shelf.sorted = shelf.update_into(at(5, 4), []).sorted
  add_nothing(edit shelf, each(0, 1))
  report = shelf.update_into(at(0, 3), [1, 5], each_choice())
  expect report.actual == Cost { reads: 4, writes: 3, energy: 154 }
  expect report.sorted.first_page == 0 and shelf.flash.page_count() == 10
  expect shelf.has(report, "1811 Undine, 1847 Omoo, 1897 Dracula, 1965 Dune, 1965 Ariel")
}

test "the rest of the place is left as it was" {
  var shelf = ten_pages()
  add_nothing(edit shelf, 5)
  before = copy shelf.flash
  report = shelf.update_into(at(4, 6), [0, 3], each_choice())
  expect report.actual == Cost { reads: 3, writes: 2, energy: 103 }
  expect report.sorted.first_page == 4 and shelf.has(report, "1847 Omoo, 1897 Dracula, 1965 Stoner")
  expect changed_pages(before, shelf.flash) == [4, 5]
}

test "an empty result needs no pages" {
  var shelf = ten_pages()
  add_nothing(edit shelf, 4)
  before = copy shelf.flash
  report = shelf.update_into(at(each(4, 1, 10), 0), [0, 1, 2, 3, 4], each_choice())
  expect report.actual == Cost { reads: 3, writes: 0, energy: 3 } and shelf.has(report, "")
  expect changed_pages(before, shelf.flash).is_empty()
}

test "a place is refused after the lists and before the memory, and nothing is spent" {
  var shelf = Shelf { ..ten_pages(), memory_size: each(12, 240) }
  (before, plan) = (copy shelf.flash, each_choice())
  (place, reason) = each<(Place, PlaceError)>(
    (at(5, 3), :too_few_pages(4)),
    (at(7, 4), :past_last_page),
    (at(8, 3), :past_last_page),
    (at(0, 10), :overlaps_a_list),
    (at(3, 4), :overlaps_a_list),
  )

  expect shelf.update_into(place, [], plan) fails PlaceError(given) and given == reason
  expect shelf.update_into(place, [3, 1], plan) fails UpdateError.bad_position(1)

  shelf.memory_size = 12
  expect shelf.update_into(at(5, 4), [], plan) fails TooLittleMemory { needed, advised }
    and advised == needed
    and needed == if plan == :scan { 88 } else { 76 }

  shelf.sorted = BookList { ..shelf.sorted, first_page: 8 }
  expect shelf.update_into(place, [], plan) fails NotOnFlash {}
  expect counts_of(shelf.flash) == counts_of(before)
  expect changed_pages(before, shelf.flash).is_empty()
}

test "a list that isn't sorted spoils only the pages that the result would have taken" {
  var shelf = ten_pages("1815 Emma, 1897 Dracula, 1847 Omoo, 1811 Undine, 1901 Kim")
  before = copy shelf.flash
  _ = shelf.update_into(at(5, each(4, 5)), [], each_choice()) catch NotSorted(failure) {
    (reads, writes) = (shelf.flash.reads - before.reads, shelf.flash.writes - before.writes)
    expect failure.position == 2
    expect failure.spent == Cost { reads, writes, energy: reads + 50 * writes }
    expect changed_pages(before, shelf.flash).all(page => 5 <= page <= 8)
    return
  }

  expect false
}

test "adding 10,000 books to 30,000 has the same list, plan and cost in a place" {
  var shelf = large_shelf(10_000, unused_pages: 1250)
  placed = shelf.update_into(at(0, 1250), [])
  expect placed.estimated.energy == 74_084 and placed.actual.writes == 1563
  expect shelf.flash.page_count() == 2501

  unplaced = shelf.update([])
  expect placed.plan == unplaced.plan and placed.actual == unplaced.actual
  expect placed.sorted.load(edit shelf.flash) == unplaced.sorted.load(edit shelf.flash)
}

test "an update goes by the number of keys that it's given, with a place or without" {
  (distinct_keys, plan, energy) =
    each<(Size?, Plan, Int)>((8, :scan, 53_755), (none, :mixed(0), 74_084))
  var shelf = Shelf { ..large_shelf(10_000, unused_pages: 1250, key_choices: 8), distinct_keys }
  for report in [shelf.update([]), shelf.update_into(at(0, 1250), [])] {
    expect report.plan == plan and report.estimated.energy == energy
    expect report.actual.energy <= energy
  }
}

test "ten syncs between two areas never need more pages" {
  var shelf = large_shelf(0)
  _ = shelf.flash.add_pages(2000 - shelf.flash.page_count())
  for sync in 0..10 {
    var added = List.filled(20 * 128, u8(sync + 1))
    for number in 0..20 {
      added.store_be64(number * 128, u64((number * 37_001 + sync) % 90_000))
    }

    removals = List.filled_by(20, number => 1400 * number + sync)

    shelf.new_books = BookList.store(edit shelf.flash, shelf.sorted.layout, added)
    report = shelf.update_into(at(1000 - shelf.sorted.first_page, 1000), removals)
    shelf.flash.keep_pages(shelf.new_books.first_page)
    shelf.sorted = report.sorted
    expect report.actual.energy == 38_459 and shelf.flash.page_count() == 2000
  }

  expect shelf.sorted.count == 30_000
    and shelf.flash.times_written(0) == 6
    and shelf.flash.times_written(1000) == 5
}
