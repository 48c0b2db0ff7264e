// Sorts and updates of generated lists, against plain models. Particular cases are in tests/.

import random
import ./src/as_asked { update_as_asked }
import ./src/samples { dirty_memory, plain_remove, plain_sort, positions_in, records_with, small }
import ./src/snapshots { changed_pages, counts_of, image_of }

const prices = Prices { per_read: 3, per_write: 70 }
const some_plans: List<Plan> = [:scan, :merge, :mixed(0), :mixed(1), :mixed(2)]

// Expects all that a sort promises, given the flash before and after it. An update promises the
// same, of the kept records followed by the new ones.
fn expect_sound(report: Report, job: Job, records: [u8], before: Flash, edit after: Flash) {
  reads = after.reads - before.reads
  writes = after.writes - before.writes
  energy = reads * job.prices.per_read + writes * job.prices.per_write
  expect report.actual == Cost { reads, writes, energy }
  expect writes == report.estimated.writes and reads <= report.estimated.reads
  if report.plan is :merge { expect report.actual == report.estimated }

  pages = (records.size / job.books.layout.record_size).ceil_div(job.books.books_per_page())
  expect report.sorted.first_page == before.page_count()
  expect after.page_count() == before.page_count() + pages
  expect image_of(after).starts_with(image_of(before))
  if report.plan is :scan {
    expect writes == pages
    for page in before.page_count()..after.page_count() { expect after.times_written(page) == 1 }
  }

  sorted = plain_sort(job.books.layout, records)
  expect report.sorted.load(edit after) == sorted

  // Nothing that was in the memory ends up in the spare bytes of a page.
  var fresh = Flash.new(after.page_size)
  _ = BookList.store(edit fresh, job.books.layout, sorted)
  expect image_of(after) == image_of(before) + image_of(fresh)
}

// Returns a layout, and a pool of keys for it. They're mostly 0xff, so many tie or nearly do.
fn draw_layout(edit rng: random.Rng) -> (Layout, List<List<u8>>) {
  key_size = 1 + rng.below(20)
  key_start = rng.below(3)
  layout = Layout { record_size: key_start + key_size + rng.below(4), key_start, key_size }
  pool = List.filled_by(1 + rng.below(40), _ => {
    List.filled_by(key_size, _ => if rng.below(key_size) < 2 { u8(rng.below(256)) } else { 0xff })
  })

  (layout, pool)
}

fn draw_records(
  edit rng: random.Rng,
  layout: Layout,
  pool: [List<u8>],
  limit: Int = 120,
) -> List<u8> {
  count = rng.below(limit)
  var records = List.filled_by(count * layout.record_size, _ => u8(rng.below(256)))
  for number in 0..count {
    edit record = records.chunk(number, layout.record_size)
    record[layout.key_start..][..layout.key_size].copy_from(pool[rng.below(pool.size)])
  }

  records
}

test "every plan keeps every rule, for any layout and memory" (seed: u64) {
  var rng = random.new(seed)
  (layout, pool) = draw_layout(edit rng)
  records = draw_records(edit rng, layout, pool)

  // The list has neighbors on both sides.
  var before = Flash.new(layout.record_size + rng.below(5 * layout.record_size))
  before.write(before.add_pages(1), "<")
  books = BookList.store(edit before, layout, records)
  before.write(before.add_pages(1), ">")

  job = Job { books, prices, distinct_keys: pool.size }
  spare = rng.below(4 * before.page_size)
  for plan in some_plans {
    var flash = copy before, memory = dirty_memory(plan.least_memory(books) + spare)
    report = sort_with_plan(edit flash, edit memory, job, plan)
    expect_sound(report, job, records, before, edit flash)
  }
}

test "the sort takes the lowest estimate, or says how much memory it needs" (
  keys: List<u8>,
  size: u8,
  per_read: u8,
  per_write: u16,
) {
  records = records_with(keys)
  var before = Flash.new(each(3, 16))
  books = BookList.store(edit before, small, records)
  job = Job { books, prices: Prices { per_read, per_write } }
  estimates = some_plans.filter_map(plan => job.estimate(size, plan))

  var flash = copy before, memory = dirty_memory(size)
  report = sort(edit flash, edit memory, job) catch TooLittleMemory(refusal) {
    expect estimates.is_empty() and flash.reads == 0 and flash.writes == before.writes
    expect job.cheapest(refusal.needed - 1) is none and job.cheapest(refusal.needed) is not none
    return
  }

  expect estimates.all(cost => report.estimated.energy <= cost.energy)
  expect_sound(report, job, records, before, edit flash)
}

test "a sorted list can be sorted by another key, whose ties keep the first key's order" (
  keys: List<u8>,
) {
  by_tag = Layout { ..small, key_start: 2 }
  records = records_with(keys.map(key => key % 4))
  var flash = Flash.new(10), memory = dirty_memory(40)
  books = BookList.store(edit flash, by_tag, records)
  first = sort_with_plan(edit flash, edit memory, Job { books, prices }, each(some_plans))

  // The second sort reuses the pages that the first gave back.
  before = copy flash
  job = Job { books: BookList { ..first.sorted, layout: small }, prices }
  second = sort_with_plan(edit flash, edit memory, job, each(some_plans))
  expect_sound(second, job, plain_sort(by_tag, records), before, edit flash)
}

// An estimate that no list can reach may lose the choice to a plan that costs more.
test "for any layout, some list costs a scan or a mixture its whole estimate" (seed: u64) {
  var rng = random.new(seed)
  key_size = 1 + rng.below(3)
  layout = Layout { record_size: key_size + 4, key_start: 0, key_size }
  per_page = 4 + rng.below(150)
  page_size = per_page * layout.record_size
  (parts, part_books) = (2 + rng.below(3), 3 * per_page)
  distinct_keys = if rng.below(2) == 0 { 1 + rng.below(part_books) } else { book_lists.max_books }

  // Each part of three pages has as many keys as it can, and they're those of every other part.
  var records = List.filled(parts * part_books * layout.record_size, u8(0))
  for number in 0..parts * part_books {
    key = u32(number % part_books % distinct_keys).le_bytes()
    records.chunk(number, layout.record_size)[..key_size].copy_from(key[..key_size])
  }

  var flash = Flash.new(page_size)
  job = Job { books: BookList.store(edit flash, layout, records), prices, distinct_keys }

  // In this much memory, each part is a region or a run.
  for_scan = Plan.scan.least_memory(job.books) + (parts - 1) * (key_size + 4)
  for (plan, size) in [(Plan.scan, for_scan), (Plan.mixed(0), 3 * page_size)] {
    var memory = dirty_memory(size)
    report = sort_with_plan(edit flash, edit memory, job, plan)
    expect report.actual == report.estimated
  }
}

// An update's lists on a flash, and their records.
data Sync {
  flash: Flash,
  listed: List<u8>,
  added: List<u8>,
  sorted: BookList,
  removals: List<Int>,
  adding: Job,
}

// Short lists are drawn as often as long ones. The sorted list may have a few books out of place.
fn Sync.draw(edit rng: random.Rng, swaps: Int = 0) -> Sync {
  (layout, pool) = draw_layout(edit rng)
  limits = [[4, 120][rng.below(2)], [4, 120][rng.below(2)]]
  var listed = plain_sort(layout, draw_records(edit rng, layout, pool, limits[0]))
  added = draw_records(edit rng, layout, pool, limits[1])

  var books = listed.chunks(layout.record_size).map(record => copy record)
  for _ in 0..min(swaps, books.size) { books.swap(rng.below(books.size), rng.below(books.size)) }
  listed = books.flatten()

  var flash = Flash.new(layout.record_size + rng.below(5 * layout.record_size))
  adding = Job {
    books: BookList.store(edit flash, layout, added),
    prices,
    distinct_keys: pool.size,
  }

  sorted = BookList.store(edit flash, layout, listed)
  flash.write(flash.add_pages(1), ">")

  mask: u8 = [0, 0xff, u8(rng.below(256))][min(rng.below(6), 2)]
  Sync { flash, listed, added, sorted, removals: positions_in(sorted.count, mask), adding }
}

fn Sync.job(self) -> UpdateJob {
  UpdateJob {
    sorted: @sorted,
    new_books: @adding.books,
    removals: @removals,
    prices: @adding.prices,
    distinct_keys: @adding.distinct_keys,
  }
}

fn Sync.expect_sound(self, report: Report, edit after: Flash) {
  records = plain_remove(@sorted.layout, @listed, @removals) + @added
  expect_sound(report, @adding, records, @flash, edit after)
}

test "every plan of an update keeps every rule, for any layout and memory" (seed: u64) {
  var rng = random.new(seed)
  sync = Sync.draw(edit rng)
  spare = [0, rng.below(4 * sync.flash.page_size)][min(rng.below(4), 1)]
  for plan in some_plans {
    var flash = copy sync.flash, memory = dirty_memory((try sync.job().least_memory(plan)) + spare)
    report = update_with_plan(edit flash, edit memory, sync.job(), plan)
    expect report.estimated == sync.job().estimate(memory.size, plan)
    sync.expect_sound(report, edit flash)
  }
}

test "an update takes the lowest estimate, or says how much memory it needs" (
  seed: u64,
  per_read: u8,
  per_write: u8,
) {
  var rng = random.new(seed), sync = Sync.draw(edit rng)
  sync.adding.prices = Prices { per_read, per_write }
  var flash = copy sync.flash, memory = dirty_memory(rng.below(8 * flash.page_size))
  job = sync.job()
  estimates = some_plans.filter_map(plan => job.estimate(memory.size, plan))

  report = update(edit flash, edit memory, job) catch TooLittleMemory(refusal) {
    expect estimates.is_empty() and flash.reads == 0 and flash.writes == sync.flash.writes
    expect job.cheapest(refusal.needed - 1) is none and job.cheapest(refusal.needed) is not none
    return
  }

  expect estimates.all(cost => report.estimated.energy <= cost.energy)
  sync.expect_sound(report, edit flash)
}

test "a longer sorted list costs one more read for each page, and only the result's writes" (
  seed: u64,
) {
  var rng = random.new(seed)
  sync = Sync.draw(edit rng)
  if sync.sorted.count == 0 { return }

  short = UpdateJob { ..sync.job(), sorted: BookList { ..sync.sorted, count: 1 }, removals: [] }
  spare = rng.below(4 * sync.flash.page_size)
  for plan in some_plans {
    var flash = copy sync.flash, memory = dirty_memory((try short.least_memory(plan)) + spare)
    a = update_with_plan(edit flash, edit memory, short, plan)
    b = update_with_plan(edit flash, edit memory, sync.job(), plan)
    expect b.actual.reads - a.actual.reads == sync.sorted.page_count() - 1
    expect b.actual.writes - a.actual.writes == b.sorted.page_count() - a.sorted.page_count()
  }
}

test "every plan fails at the first book that's out of order, and gives its pages back" (
  seed: u64,
) {
  var rng = random.new(seed)
  sync = Sync.draw(edit rng, swaps: 2)
  layout = sync.sorted.layout
  keys = sync.listed.chunks(layout.record_size)
    .map(record => copy record[layout.key_start..][..layout.key_size])
  first_wrong = List.filled_by(keys.size, at => at > 0 and keys[at] < keys[at - 1]).find(true)

  spare = rng.below(4 * sync.flash.page_size)
  for plan in some_plans {
    var flash = copy sync.flash, memory = dirty_memory((try sync.job().least_memory(plan)) + spare)
    _ = update_with_plan(edit flash, edit memory, sync.job(), plan) catch NotSorted(failure) {
      (reads, writes) = (flash.reads, flash.writes - sync.flash.writes)
      expect failure.position == first_wrong and image_of(flash) == image_of(sync.flash)
      expect failure.spent == Cost { reads, writes, energy: 3 * reads + 70 * writes }

      estimated = try sync.job().estimate(memory.size, plan)
      expect reads <= estimated.reads and writes <= estimated.writes
      continue
    }

    expect first_wrong is none
  }
}

// Lays the lists out again in any order, among used pages. The result would fit before them,
// between them and after them.
fn Sync.scatter(edit self, edit rng: random.Rng) {
  gap = @sorted.page_count() + @adding.books.page_count() + 1
  var flash = Flash.new(@flash.page_size)
  sorted_turn = rng.below(2)
  for turn in 0..3 {
    for _ in 0..gap { flash.write(flash.add_pages(1), [u8(rng.below(256))]) }
    if turn == sorted_turn {
      @sorted = BookList.store(edit flash, @sorted.layout, @listed)
    } else if turn < 2 {
      @adding.books = BookList.store(edit flash, @sorted.layout, @added)
    }
  }

  @flash = flash
}

fn pages_of(list: BookList) -> List<Int> {
  List.filled_by(list.page_count(), number => list.first_page + number)
}

// Why a place is refused, worked out page by page, if the result would be `target`.
fn Sync.plain_refusal(self, place: Place, target: BookList) -> PlaceError? {
  in_use = pages_of(@sorted) + pages_of(@adding.books)
  if place.first_page + place.page_count > @flash.page_count() { return :past_last_page }
  if place.page_count < target.page_count() { return :too_few_pages(target.page_count()) }
  if pages_of(target).any(page => in_use.has(page)) { :overlaps_a_list } else { none }
}

// How an update ends, if it isn't refused.
type Outcome = done(Report) | stopped(NotSorted)

fn Sync.run(self, edit flash: Flash, memory_size: Size, place: Place?, plan: Plan?) -> Outcome {
  var memory = dirty_memory(memory_size)
  report = update_as_asked(edit flash, edit memory, @job(), place, plan) catch NotSorted(failure) {
    return :stopped(failure)
  }

  :done(report)
}

test "any place is refused for nothing, or changes only where the result goes" (seed: u64) {
  var rng = random.new(seed), sync = Sync.draw(edit rng, swaps: rng.below(4) / 3)
  sync.scatter(edit rng)
  count = sync.sorted.count - sync.removals.size + sync.adding.books.count
  target = BookList { ..sync.sorted, count, first_page: rng.below(sync.flash.page_count() + 2) }
  page_count = max(target.page_count() + rng.below(6) - 1, 0)
  place = Place { first_page: target.first_page, page_count }

  plan = each<Plan?>(none, :scan, :merge, :mixed(0), :mixed(1))
  size = (try sync.job().least_memory(plan else :scan)) + rng.below(4 * sync.flash.page_size)
  var flash = copy sync.flash, unplaced = copy sync.flash
  outcome = sync.run(edit flash, size, place, plan) catch PlaceError(reason) {
    expect reason == sync.plain_refusal(place, target)
    expect changed_pages(sync.flash, flash).is_empty() and counts_of(flash) == counts_of(sync.flash)
    return
  }

  expect sync.plain_refusal(place, target) is none
  expect changed_pages(sync.flash, flash).all(page => pages_of(target).has(page))

  expected = sync.run(edit unplaced, size, none, plan)
  expect flash.reads == unplaced.reads and flash.writes == unplaced.writes
  :done(report) = expected else {
    expect outcome == expected
    return
  }

  // The result's pages have the bytes that new ones get, and that wear on top of their own.
  expect outcome == :done(Report { ..report, sorted: target })
  (image, unplaced_image) = (image_of(flash), image_of(unplaced))
  for number, page in pages_of(target) {
    new_page = report.sorted.first_page + number
    expect image.chunk(page, flash.page_size) == unplaced_image.chunk(new_page, flash.page_size)
    expect flash.times_written(page)
      == sync.flash.times_written(page) + unplaced.times_written(new_page)
  }
}
