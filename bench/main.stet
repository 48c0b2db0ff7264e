// Times each plan on a list of random books, and checks that they all give the plain sort's order.
// Then it times an update of the sorted list, which replaces a tenth of the books, onto new pages
// and then into a place.
//
// Its arguments are the number of books and the pages of memory, and then the plans to time, if not
// all three.

import flashsort { BookList, Flash, Job, Layout, Place, Plan, Prices, Report, UpdateJob }
import random

const page_size = 4096
const layout = Layout { record_size: 128, key_start: 8, key_size: 32 }
const plans = [("scan", Plan.scan), ("merge", Plan.merge), ("mixed", Plan.mixed(0))]

// A key has 12 bytes that all share, and then a number. About a third of the books tie with
// another.
fn make_records(count: Size) -> List<u8> {
  var rng = random.new(1), records = List.filled(count * layout.record_size, u8(' '))
  for number in 0..count {
    records.store_be64(number * layout.record_size, u64(number))
    records.store_be64(number * layout.record_size + 20, u64(rng.below(2 * count)))
  }

  records
}

fn plain_sort(records: [u8]) -> List<u8> {
  var books = records.chunks(layout.record_size).list(), sorted = List<u8>()
  books.sort_by(book => book[layout.key_start..][..layout.key_size])
  for book in books { sorted.extend(book) }
  sorted
}

fn plain_update(sorted: [u8], removals: [Int], added: [u8]) -> List<u8> {
  removed = Set.of(removals)
  var kept = List<u8>()
  for position, book in sorted.chunks(layout.record_size).list() {
    if not removed.has(position) { kept.extend(book) }
  }

  plain_sort(kept + added)
}

// Prints how a call went, and gives up its pages. Returns whether it did as it should.
fn check(
  name: Str,
  start: MonotonicTime,
  report: Report,
  edit flash: Flash,
  expected: [u8],
) -> Bool {
  elapsed = Clock.monotonic() - start
  Console.print(
    "{name}: {elapsed.ms()} ms, energy {report.actual.energy} of {report.estimated.energy}"
  )

  is_right =
    report.sorted.load(edit flash) == expected and report.actual.energy <= report.estimated.energy
  if not is_right {
    Log.line("{name} gave the wrong order, or cost more than its estimate")
  }

  flash.keep_pages(report.sorted.first_page)
  is_right
}

fn usage() -> u8 {
  Log.line("usage: bench BOOKS MEMORY_PAGES [scan] [merge] [mixed]")
  2
}

fn main() -> u8 {
  arguments = Env.args()
  [count_text, pages_text, ..] = arguments else return usage()
  count = Size.of(count_text.to_int() else return usage()) else return usage()
  memory_pages = Size.of(pages_text.to_int() else return usage()) else return usage()
  names = arguments[2..]
  if not names.all(name => plans.any(plan => name == plan.0)) { return usage() }

  records = make_records(count)
  expected = plain_sort(records)
  var flash = Flash.new(page_size), memory = List.filled(memory_pages * page_size, u8(0))
  books = BookList.store(edit flash, layout, records)
  job = Job { books, prices: Prices { per_read: 1, per_write: 40 } }

  // The new books are the first tenth of the unsorted list, so many tie with a kept one.
  sync = UpdateJob {
    sorted: BookList.store(edit flash, layout, expected),
    new_books: BookList { ..books, count: count / 10 },
    removals: List.filled_by(count / 10, number => 10 * number),
    prices: job.prices,
  }

  updated = plain_update(expected, sync.removals, records[..count / 10 * layout.record_size])

  for (name, plan) in plans {
    if not names.is_empty() and not names.any(wanted => wanted == name) { continue }

    var start = Clock.monotonic()
    report = flashsort.sort_with_plan(edit flash, edit memory, job, plan)
    if not check(name, start, report, edit flash, expected) { return 1 }

    start = Clock.monotonic()
    synced = flashsort.update_with_plan(edit flash, edit memory, sync, plan)
    if not check("update by {name}", start, synced, edit flash, updated) { return 1 }

    place = Place {
      first_page: flash.add_pages(books.page_count()),
      page_count: books.page_count(),
    }

    start = Clock.monotonic()
    placed = flashsort.update_into_with_plan(edit flash, edit memory, sync, place, plan)
    if not check("update into a place by {name}", start, placed, edit flash, updated) { return 1 }
    if placed.actual != synced.actual {
      Log.line("the place changed what the update by {name} cost")
      return 1
    }
  }

  0
}
