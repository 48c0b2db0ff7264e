// What the tests of particular updates share.

import flashsort { BookList, Flash, Job, Layout, Place, Plan, Prices, Report, UpdateJob }
import random
import ../src/as_asked { sort_as_asked, update_as_asked }

pub const by_year = Layout { record_size: 12, key_start: 0, key_size: 4 }
pub const five_books = "1815 Emma, 1847 Omoo, 1897 Dracula, 1965 Dune, 1965 Stoner"

// A flash with a sorted list and a list of new books.
pub data Shelf {
  flash: Flash,
  sorted: BookList,
  new_books: BookList,
  prices: Prices,
  memory_size: Size,
  distinct_keys: Size? = none,
}

fn records_of(titles: Str) -> Text {
  if titles.is_empty() { return "" }
  titles.split(',').map(title => title.trim().pad_end(12)).join("")
}

pub fn Shelf.new(sorted_titles: Str, new_titles: Str) -> Shelf {
  var flash = Flash.new(24)
  sorted = BookList.store(edit flash, by_year, records_of(sorted_titles))
  new_books = BookList.store(edit flash, by_year, records_of(new_titles))
  Shelf {
    flash,
    sorted,
    new_books,
    prices: Prices { per_read: 1, per_write: 50 },
    memory_size: 240,
  }
}

fn Shelf.job(self, removals: [Int]) -> UpdateJob {
  from removals

  job = UpdateJob { sorted: @sorted, new_books: @new_books, removals, prices: @prices }
  UpdateJob { ..job, distinct_keys: @distinct_keys else job.distinct_keys }
}

// The job of sorting the new books alone.
pub fn Shelf.sorting(self) -> Job { Job { books: @new_books, prices: @prices } }

pub fn Shelf.sort(edit self, plan: Plan? = none) -> Report {
  var memory = List.filled(@memory_size, u8(0))
  sort_as_asked(edit @flash, edit memory, @sorting(), plan)
}

pub fn Shelf.update(edit self, removals: [Int], plan: Plan? = none) -> Report {
  @update_into(none, removals, plan)
}

pub fn Shelf.update_into(edit self, place: Place?, removals: [Int], plan: Plan? = none) -> Report {
  var memory = List.filled(@memory_size, u8(0))
  update_as_asked(edit @flash, edit memory, @job(removals), place, plan)
}

pub fn Shelf.has(edit self, report: Report, titles: Str) -> Bool {
  report.sorted.load(edit @flash).utf8_lossy() == records_of(titles)
}

// Lets the update choose its plan, and names each one in turn.
pub fn each_choice() -> Plan? { each<Plan?>(none, :scan, :merge, :mixed(0), :mixed(1)) }

// Any unused pages, then a sorted list of 30,000 books, and then new ones in random order. Their
// keys are drawn from `key_choices` that are spread over the sorted list's.
pub fn large_shelf(new_count: Int, unused_pages: Size = 0, key_choices: Int = 90_000) -> Shelf {
  layout = Layout { record_size: 128, key_start: 0, key_size: 32 }
  var rng = random.new(1), records = List.filled((30_000 + new_count) * 128, u8(0))
  for number in 0..30_000 + new_count {
    key = if number < 30_000 { 3 * number } else { rng.below(key_choices) * 90_000 / key_choices }
    records.store_be64(number * 128, u64(key))
    records.store_be64(number * 128 + 32, u64(number))
  }

  var flash = Flash.new(4096)
  _ = flash.add_pages(unused_pages)
  sorted = BookList.store(edit flash, layout, records[..30_000 * 128])
  new_books = BookList.store(edit flash, layout, records[30_000 * 128..])
  Shelf {
    flash,
    sorted,
    new_books,
    prices: Prices { per_read: 1, per_write: 40 },
    memory_size: 16_384,
  }
}
