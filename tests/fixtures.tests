// What the tests of particular calls share: a Pile to sort, and a Shelf to update.

import flashsort { BookList, Flash, Job, Layout, Place, Plan, Prices, Report, UpdateJob }
import random
import ../src/as_asked { sort_as_asked, update_as_asked }

pub const by_year = Layout { record_size: 12, key_start: 0, key_size: 4 }
pub const five_books = "1815 Emma, 1847 Omoo, 1897 Dracula, 1965 Dune, 1965 Stoner"
pub const seven_books = "1811 Undine, {five_books}, 1965 Ariel"

pub fn records_of(titles: Str) -> Text {
  if titles.is_empty() { return "" }
  titles.split(',').map(title => title.trim().pad_end(12)).join("")
}

// A large list has 32 books to a page, and is given four pages of memory.
const large = Layout { record_size: 128, key_start: 0, key_size: 32 }
const large_page = 4096
const large_prices = Prices { per_read: 1, per_write: 40 }

// Each record has its number after its key, which tells equal keys apart.
fn store_large(edit flash: Flash, keys: [Int], first_number: Int = 0) -> BookList {
  var records = List.filled(keys.size * large.record_size, u8(0))
  for number, key in keys {
    records.store_be64(number * large.record_size, u64(key))
    records.store_be64(number * large.record_size + large.key_size, u64(first_number + number))
  }

  BookList.store(edit flash, large, records)
}

pub fn rising_keys(count: Int) -> List<Int> { List.filled_by(count, number => 3 * number) }

// They're drawn from `choices` keys, which are spread over those of 30,000 rising ones.
pub fn random_keys(count: Int, choices: Int = 90_000) -> List<Int> {
  var rng = random.new(1)
  List.filled_by(count, _ => rng.below(choices) * 90_000 / choices)
}

// Lets a call choose its plan, and names each one in turn.
pub fn each_choice() -> Plan? { each<Plan?>(none, :scan, :merge, :mixed(0), :mixed(1)) }

// A flash with a list to sort, and nothing else.
pub data Pile { flash: Flash, job: Job, memory_size: Size }

pub fn large_pile(keys: [Int], memory_size: Size = 4 * large_page) -> Pile {
  var flash = Flash.new(large_page)
  job = Job { books: store_large(edit flash, keys), prices: large_prices }
  Pile { flash, job, memory_size }
}

pub fn Pile.sort(edit self, plan: Plan? = none) -> Report {
  var memory = List.filled(@memory_size, u8(0))
  sort_as_asked(edit @flash, edit memory, @job, plan)
}

// A flash with a sorted list and a list of new books.
pub data Shelf {
  flash: Flash,
  sorted: BookList,
  new_books: BookList,
  prices: Prices,
  memory_size: Size,
  distinct_keys: Size? = none,
}

// Any unused pages, then the sorted list, and then the new books, with two books to a page.
pub fn Shelf.new(sorted_titles: Str, new_titles: Str, unused_pages: Size = 0) -> Shelf {
  var flash = Flash.new(24)
  _ = flash.add_pages(unused_pages)
  sorted = BookList.store(edit flash, by_year, records_of(sorted_titles))
  new_books = BookList.store(edit flash, by_year, records_of(new_titles))
  Shelf {
    flash,
    sorted,
    new_books,
    prices: Prices { per_read: 1, per_write: 50 },
    memory_size: 240,
  }
}

// Any unused pages, then a sorted list of 30,000 books, and then new ones in random order.
pub fn large_shelf(new_count: Int, unused_pages: Size = 0, key_choices: Int = 90_000) -> Shelf {
  var flash = Flash.new(large_page)
  _ = flash.add_pages(unused_pages)
  sorted = store_large(edit flash, rising_keys(30_000))
  new_books = store_large(edit flash, random_keys(new_count, key_choices), sorted.count)
  Shelf { flash, sorted, new_books, prices: large_prices, memory_size: 4 * large_page }
}

fn Shelf.job(self, removals: [Int]) -> UpdateJob {
  from removals

  job = UpdateJob { sorted: @sorted, new_books: @new_books, removals, prices: @prices }
  UpdateJob { ..job, distinct_keys: @distinct_keys else job.distinct_keys }
}

pub fn Shelf.update(edit self, removals: [Int], plan: Plan? = none) -> Report {
  @update_into(none, removals, plan)
}

pub fn Shelf.update_into(edit self, place: Place?, removals: [Int], plan: Plan? = none) -> Report {
  var memory = List.filled(@memory_size, u8(0))
  update_as_asked(edit @flash, edit memory, @job(removals), place, plan)
}

pub fn Shelf.has(edit self, report: Report, titles: Str) -> Bool {
  report.sorted.load(edit @flash).utf8_lossy() == records_of(titles)
}

// The sorted list is on pages 0 to 2, and the new books on page 3. Six pages hold other bytes.
pub fn ten_pages(sorted_titles: Str = five_books) -> Shelf {
  var shelf = Shelf(sorted_titles, "1965 Ariel, 1811 Undine")
  for page in 4..10 { shelf.flash.write(shelf.flash.add_pages(1), "page {page}") }
  shelf
}

pub fn at(first_page: Size, page_count: Size) -> Place { Place { first_page, page_count } }
