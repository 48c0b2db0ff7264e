// Sorts a book list on simulated flash, by whichever plan is estimated to take the least energy.
// It can also add books to a sorted list and remove others, without sorting it again.

pub module

must only panic explicitly

import ./src/books as book_lists
import ./src/carry_out { is_next_new_page, leaves_unread }
import ./src/energy
import ./src/flash as storage
import ./src/kept { Kept }
import ./src/key_counts { key_count }
import ./src/order { is_first_out_of_order, is_sorted, is_stable_sort }
import ./src/place as places { list_in, refusal_of }
import ./src/plan as plans { any_plan_fits }
import ./src/report
import ./src/runner { check_lists, check_place, choose_plan, run }
import ./src/update_job { can_run, kept_by, mistake_in, sorting_of }

pub type Book = order.Book

pub type Page = storage.Page

pub type Flash = storage.Flash
pub type Count = storage.Count
pub type Positive = storage.Positive

pub type Layout = book_lists.Layout
pub type BookList = book_lists.BookList
pub type BookCount = book_lists.BookCount
pub type StoreError = book_lists.StoreError
pub type NotOnFlash = book_lists.NotOnFlash

pub type Plan = plans.Plan
pub type OrdinaryPasses = plans.OrdinaryPasses

pub type Job = energy.Job
pub type Prices = energy.Prices
pub type Cost = energy.Cost
pub type Quote = energy.Quote

pub type UpdateJob = update_job.UpdateJob
pub type UpdateError = update_job.UpdateError

pub type Place = places.Place
pub type PlaceError = places.PlaceError

pub type Report = report.Report
pub type TooLittleMemory = report.TooLittleMemory
pub type NotSorted = report.NotSorted

// Sorts the job's books onto new pages, by the plan with the lowest estimate among those that fit
// in `memory`. Books with equal keys stay in their order. What `memory` holds is overwritten.
pub fn sort(edit flash: Flash, edit memory: [u8], job: Job) -> Report
    fails TooLittleMemory | NotOnFlash {
  spec temporary =
    temporary_pages(job.books, job.books.page_count(), job.cheapest(old memory.size)?.cost)

  claim terminates
  claim fails == (not job.books.is_on(old flash) or job.cheapest(memory.size) is none)
  claim (fails NotOnFlash) == not job.books.is_on(old flash)
  claim if fails TooLittleMemory { needed, .. } {
    every size: Size { (size >= needed) == any_plan_fits(job.books, size) }
  }

  claim if fails TooLittleMemory { advised, .. } {
    every size: Size {
      (size >= advised) == any passes: OrdinaryPasses { Plan.mixed(passes).fits(job.books, size) }
    }
  }

  claim if fails { identical(flash, old flash) }
  claim if succeeds { has_sorted(result.sorted, job.books, old flash, flash) }
  claim if succeeds { only_adds(result.sorted, old flash, flash) }
  claim if succeeds and result.plan is :scan { only_writes_once(result.sorted, old flash, flash) }
  claim if succeeds { is_exact(result.actual, old flash, flash, job.prices) }
  claim if succeeds {
    keeps_to_estimate(result, job.books, job.distinct_keys, old flash)
  }

  claim if succeeds { job.estimate(memory.size, result.plan) == result.estimated }
  claim if succeeds {
    job.cheapest(memory.size) == Quote { plan: result.plan, cost: result.estimated }
  }

  claim before storage.Flash.add_pages(device, count) {
    device.page_count() + count <= old flash.page_count() + job.books.page_count() + temporary
  }

  claim before storage.Flash.write(_, page, _) { page >= old flash.page_count() }
  claim if succeeds {
    every plan: Plan {
      if job.estimate(memory.size, plan) is some(cost) { result.estimated.energy <= cost.energy }
    }
  }

  if not job.books.is_on(flash) { fail NotOnFlash {} }
  plan = choose_plan(job, Kept.nothing(job.books), memory.size)
  sort_with_plan(edit flash, edit memory, job, plan)
}

// Sorts as `sort` does, but by a plan of the caller's choice.
pub fn sort_with_plan(edit flash: Flash, edit memory: [u8], job: Job, plan: Plan) -> Report
    fails TooLittleMemory | NotOnFlash {
  spec temporary =
    temporary_pages(job.books, job.books.page_count(), job.estimate(old memory.size, plan))

  claim terminates
  claim fails == (not job.books.is_on(old flash) or job.estimate(memory.size, plan) is none)
  claim (fails NotOnFlash) == not job.books.is_on(old flash)
  claim if fails TooLittleMemory { needed, advised } {
    advised == needed and every size: Size { (size >= needed) == plan.fits(job.books, size) }
  }

  claim if fails { identical(flash, old flash) }
  claim if succeeds { has_sorted(result.sorted, job.books, old flash, flash) }
  claim if succeeds { only_adds(result.sorted, old flash, flash) }
  claim if succeeds and result.plan is :scan { only_writes_once(result.sorted, old flash, flash) }
  claim if succeeds { is_exact(result.actual, old flash, flash, job.prices) }
  claim if succeeds {
    keeps_to_estimate(result, job.books, job.distinct_keys, old flash)
  }

  claim if succeeds {
    result.plan == plan and job.estimate(memory.size, plan) == result.estimated
  }

  claim before storage.Flash.add_pages(device, count) {
    device.page_count() + count <= old flash.page_count() + job.books.page_count() + temporary
  }

  claim before storage.Flash.write(_, page, _) { page >= old flash.page_count() }

  // A scan has no pages but the output's, and writes them in order, so it writes none twice.
  claim before storage.Flash.write(device, page, _) {
    if plan is :scan { is_next_new_page(job.books, old flash, device, page) }
  }

  if not job.books.is_on(flash) { fail NotOnFlash {} }
  kept = Kept.nothing(job.books)
  run(edit flash, edit memory, job, kept, none, plan) catch NotSorted(_) { never }
}

// Writes the sorted list's kept books and the new ones to new pages, in order of key, by the plan
// with the lowest estimate among those that fit in `memory`. Among equal keys the kept books come
// first. What `memory` holds is overwritten.
pub fn update(edit flash: Flash, edit memory: [u8], job: UpdateJob) -> Report
    fails NotOnFlash | UpdateError | TooLittleMemory | NotSorted {
  spec can_start = is_on(job, old flash) and job.cheapest(memory.size) is not none
  spec temporary =
    temporary_pages(job.new_books, pages_of_result(job), job.cheapest(old memory.size)?.cost)

  claim terminates
  claim (fails NotOnFlash) == not is_on(job, old flash)
  claim (fails UpdateError) == (is_on(job, old flash) and mistake_in(job) is not none)
  claim if fails UpdateError(mistake) { mistake_in(job) == mistake }
  claim (fails TooLittleMemory)
    == (is_on(job, old flash) and mistake_in(job) is none and not can_start)
  claim if fails TooLittleMemory { needed, .. } {
    every size: Size {
      (size >= needed) == any plan: Plan { can_run(job, size, plan) }
    }
  }

  claim if fails TooLittleMemory { advised, .. } {
    every size: Size {
      (size >= advised) == any passes: OrdinaryPasses { can_run(job, size, :mixed(passes)) }
    }
  }

  claim if not can_start { fails and identical(flash, old flash) }
  claim (fails NotSorted) == (can_start and not is_sorted(job.sorted.on((old flash).pages())))
  claim if fails NotSorted { spent, .. } {
    job.cheapest(memory.size)?.cost is some(ceiling)
      and is_within(spent, ceiling, job.new_books, job.distinct_keys, old flash)
  }

  claim if fails NotSorted { position, spent } {
    is_first_out_of_order(job.sorted.on((old flash).pages()), position)
      and is_exact(spent, old flash, flash, job.prices)
      and flash.pages() == (old flash).pages()
  }

  claim if succeeds { has_updated(result.sorted, job, old flash, flash) }
  claim if succeeds { kept_by(job).is_read_once(job.new_books, old flash, flash) }
  claim if succeeds { only_adds(result.sorted, old flash, flash) }
  claim if succeeds and result.plan is :scan { only_writes_once(result.sorted, old flash, flash) }
  claim if succeeds { is_exact(result.actual, old flash, flash, job.prices) }
  claim if succeeds {
    keeps_to_estimate(result, job.new_books, job.distinct_keys, old flash)
  }

  claim if succeeds { job.estimate(memory.size, result.plan) == result.estimated }
  claim if succeeds {
    job.cheapest(memory.size) == Quote { plan: result.plan, cost: result.estimated }
  }

  claim before storage.Flash.add_pages(device, count) {
    device.page_count() + count <= old flash.page_count() + pages_of_result(job) + temporary
  }

  claim before storage.Flash.write(_, page, _) { page >= old flash.page_count() }
  claim before storage.Flash.write(device, page, _) {
    spares_sorted_books(job, old flash.page_count(), old flash, device, page)
  }

  claim if succeeds {
    every plan: Plan {
      if job.estimate(memory.size, plan) is some(cost) { result.estimated.energy <= cost.energy }
    }
  }

  check_lists(flash, job)
  plan = choose_plan(sorting_of(job), kept_by(job), memory.size)
  update_with_plan(edit flash, edit memory, job, plan)
}

// Updates as `update` does, but by a plan of the caller's choice.
pub fn update_with_plan(edit flash: Flash, edit memory: [u8], job: UpdateJob, plan: Plan) -> Report
    fails NotOnFlash | UpdateError | TooLittleMemory | NotSorted {
  spec can_start = is_on(job, old flash) and can_run(job, memory.size, plan)
  spec temporary =
    temporary_pages(job.new_books, pages_of_result(job), job.estimate(old memory.size, plan))

  claim terminates
  claim (fails NotOnFlash) == not is_on(job, old flash)
  claim (fails UpdateError) == (is_on(job, old flash) and mistake_in(job) is not none)
  claim if fails UpdateError(mistake) { mistake_in(job) == mistake }
  claim (fails TooLittleMemory)
    == (is_on(job, old flash) and mistake_in(job) is none and not can_start)
  claim if fails TooLittleMemory { needed, advised } {
    advised == needed and every size: Size { (size >= needed) == can_run(job, size, plan) }
  }

  claim if not can_start { fails and identical(flash, old flash) }
  claim (fails NotSorted) == (can_start and not is_sorted(job.sorted.on((old flash).pages())))
  claim if fails NotSorted { spent, .. } {
    job.estimate(memory.size, plan) is some(ceiling)
      and is_within(spent, ceiling, job.new_books, job.distinct_keys, old flash)
  }

  claim if fails NotSorted { position, spent } {
    is_first_out_of_order(job.sorted.on((old flash).pages()), position)
      and is_exact(spent, old flash, flash, job.prices)
      and flash.pages() == (old flash).pages()
  }

  claim if succeeds { has_updated(result.sorted, job, old flash, flash) }
  claim if succeeds { kept_by(job).is_read_once(job.new_books, old flash, flash) }
  claim if succeeds { only_adds(result.sorted, old flash, flash) }
  claim if succeeds and result.plan is :scan { only_writes_once(result.sorted, old flash, flash) }
  claim if succeeds { is_exact(result.actual, old flash, flash, job.prices) }
  claim if succeeds {
    keeps_to_estimate(result, job.new_books, job.distinct_keys, old flash)
  }

  claim if succeeds {
    result.plan == plan and job.estimate(memory.size, plan) == result.estimated
  }

  claim before storage.Flash.add_pages(device, count) {
    device.page_count() + count <= old flash.page_count() + pages_of_result(job) + temporary
  }

  claim before storage.Flash.write(_, page, _) { page >= old flash.page_count() }
  claim before storage.Flash.write(device, page, _) {
    spares_sorted_books(job, old flash.page_count(), old flash, device, page)
  }

  claim before storage.Flash.write(device, page, _) {
    if plan is :scan {
      is_next_new_page(kept_by(job).joined_with(job.new_books), old flash, device, page)
    }
  }

  check_lists(flash, job)
  run(edit flash, edit memory, sorting_of(job), kept_by(job), none, plan)
}

// Updates as `update` does, but writes the result over the first pages of `place`, and leaves the
// flash with as many pages as it had. If the sorted list isn't in order, the pages that the result
// would have taken may hold anything.
pub fn update_into(edit flash: Flash, edit memory: [u8], job: UpdateJob, place: Place) -> Report
    fails NotOnFlash | UpdateError | PlaceError | TooLittleMemory | NotSorted {
  spec has_good_lists = is_on(job, old flash) and mistake_in(job) is none
  spec can_place =
    has_good_lists and refusal_of(place, old flash, job.new_books, kept_by(job)) is none
  spec can_start = can_place and job.cheapest(memory.size) is not none
  spec temporary =
    temporary_pages(job.new_books, pages_of_result(job), job.cheapest(old memory.size)?.cost)

  claim terminates
  claim (fails NotOnFlash) == not is_on(job, old flash)
  claim (fails UpdateError) == (is_on(job, old flash) and mistake_in(job) is not none)
  claim if fails UpdateError(mistake) { mistake_in(job) == mistake }
  claim (fails PlaceError) == (has_good_lists and not can_place)
  claim if fails PlaceError(reason) {
    has_good_lists and refusal_of(place, old flash, job.new_books, kept_by(job)) == reason
  }

  claim (fails TooLittleMemory) == (can_place and not can_start)
  claim if fails TooLittleMemory { needed, .. } {
    every size: Size {
      (size >= needed) == any plan: Plan { can_run(job, size, plan) }
    }
  }

  claim if fails TooLittleMemory { advised, .. } {
    every size: Size {
      (size >= advised) == any passes: OrdinaryPasses { can_run(job, size, :mixed(passes)) }
    }
  }

  claim if not can_start { fails and identical(flash, old flash) }
  claim (fails NotSorted) == (can_start and not is_sorted(job.sorted.on((old flash).pages())))
  claim if fails NotSorted { spent, .. } {
    job.cheapest(memory.size)?.cost is some(ceiling)
      and is_within(spent, ceiling, job.new_books, job.distinct_keys, old flash)
  }

  claim if fails NotSorted { position, spent } {
    is_first_out_of_order(job.sorted.on((old flash).pages()), position)
      and is_exact(spent, old flash, flash, job.prices)
      and list_in(place, job.new_books, kept_by(job))
        .is_only_change((old flash).pages(), flash.pages())
  }

  claim stays_within(place, old flash, flash) and leaves_lists(job, old flash, flash)
  claim if succeeds { has_updated(result.sorted, job, old flash, flash) }
  claim if succeeds { kept_by(job).is_read_once(job.new_books, old flash, flash) }
  claim if succeeds { only_replaces(result, place, old flash, flash) }
  claim if succeeds { is_exact(result.actual, old flash, flash, job.prices) }
  claim if succeeds {
    keeps_to_estimate(result, job.new_books, job.distinct_keys, old flash)
  }

  claim if succeeds {
    job.cheapest(memory.size) == Quote { plan: result.plan, cost: result.estimated }
  }

  claim before storage.Flash.add_pages(device, count) {
    device.page_count() + count <= old flash.page_count() + temporary
  }

  claim before storage.Flash.write(device, page, _) {
    spares_sorted_books(job, place.first_page, old flash, device, page)
  }

  check_lists(flash, job)
  check_place(flash, job, place)
  plan = choose_plan(sorting_of(job), kept_by(job), memory.size)
  update_into_with_plan(edit flash, edit memory, job, place, plan)
}

// Updates as `update_into` does, but by a plan of the caller's choice.
pub fn update_into_with_plan(
  edit flash: Flash,
  edit memory: [u8],
  job: UpdateJob,
  place: Place,
  plan: Plan,
) -> Report fails NotOnFlash | UpdateError | PlaceError | TooLittleMemory | NotSorted {
  spec has_good_lists = is_on(job, old flash) and mistake_in(job) is none
  spec can_place =
    has_good_lists and refusal_of(place, old flash, job.new_books, kept_by(job)) is none
  spec can_start = can_place and can_run(job, memory.size, plan)
  spec temporary =
    temporary_pages(job.new_books, pages_of_result(job), job.estimate(old memory.size, plan))

  claim terminates
  claim (fails NotOnFlash) == not is_on(job, old flash)
  claim (fails UpdateError) == (is_on(job, old flash) and mistake_in(job) is not none)
  claim if fails UpdateError(mistake) { mistake_in(job) == mistake }
  claim (fails PlaceError) == (has_good_lists and not can_place)
  claim if fails PlaceError(reason) {
    has_good_lists and refusal_of(place, old flash, job.new_books, kept_by(job)) == reason
  }

  claim (fails TooLittleMemory) == (can_place and not can_start)
  claim if fails TooLittleMemory { needed, advised } {
    advised == needed and every size: Size { (size >= needed) == can_run(job, size, plan) }
  }

  claim if not can_start { fails and identical(flash, old flash) }
  claim (fails NotSorted) == (can_start and not is_sorted(job.sorted.on((old flash).pages())))
  claim if fails NotSorted { spent, .. } {
    job.estimate(memory.size, plan) is some(ceiling)
      and is_within(spent, ceiling, job.new_books, job.distinct_keys, old flash)
  }

  claim if fails NotSorted { position, spent } {
    is_first_out_of_order(job.sorted.on((old flash).pages()), position)
      and is_exact(spent, old flash, flash, job.prices)
      and list_in(place, job.new_books, kept_by(job))
        .is_only_change((old flash).pages(), flash.pages())
  }

  claim stays_within(place, old flash, flash) and leaves_lists(job, old flash, flash)
  claim if succeeds { has_updated(result.sorted, job, old flash, flash) }
  claim if succeeds { kept_by(job).is_read_once(job.new_books, old flash, flash) }
  claim if succeeds { only_replaces(result, place, old flash, flash) }
  claim if succeeds { is_exact(result.actual, old flash, flash, job.prices) }
  claim if succeeds {
    keeps_to_estimate(result, job.new_books, job.distinct_keys, old flash)
  }

  claim if succeeds {
    result.plan == plan and job.estimate(memory.size, plan) == result.estimated
  }

  claim before storage.Flash.add_pages(device, count) {
    device.page_count() + count <= old flash.page_count() + temporary
  }

  claim before storage.Flash.write(device, page, _) {
    spares_sorted_books(job, place.first_page, old flash, device, page)
  }

  check_lists(flash, job)
  check_place(flash, job, place)
  run(edit flash, edit memory, sorting_of(job), kept_by(job), place, plan)
}

spec fn is_on(job: UpdateJob, flash: Flash) -> Bool {
  job.sorted.is_on(flash) and job.new_books.is_on(flash)
}

// The most pages that a call with this estimate may add besides its result's, as it puts `books` in
// order.
spec fn temporary_pages(books: BookList, result_pages: Int, estimate: Cost?) -> Int {
  if estimate?.writes == result_pages { 0 } else { books.page_count() }
}

spec fn pages_of_result(job: UpdateJob) -> Int {
  count = job.sorted.count - job.removals.size + job.new_books.count
  count.ceil_div(job.new_books.books_per_page())
}

// Whether writing `page` now can't put a book of the sorted list outside the result, which begins
// at `first_page`. Either the page is one of the result's, or nothing has been read yet but the new
// books and their runs.
spec fn spares_sorted_books(
  job: UpdateJob,
  first_page: Size,
  start: Flash,
  now: Flash,
  page: Int,
) -> Bool {
  kept = kept_by(job)
  if not kept.can_take(job.new_books) { return false }

  updated = BookList { ..kept.joined_with(job.new_books), first_page }
  updated.has_page(page) or leaves_unread(job.new_books, updated, start, now)
}

// Whether `updated` is the stable sort of the kept books followed by the new ones.
spec fn has_updated(updated: BookList, job: UpdateJob, before: Flash, after: Flash) -> Bool {
  given = kept_by(job).on(before.pages()) + job.new_books.on(before.pages())
  updated.layout == job.sorted.layout
    and updated.is_on(after)
    and is_stable_sort(updated.on(after.pages()), given)
}

// Whether `sorted` has the books that `books` had, each once and in the stable order.
spec fn has_sorted(sorted: BookList, books: BookList, before: Flash, after: Flash) -> Bool {
  sorted.layout == books.layout
    and sorted.is_on(after)
    and is_stable_sort(sorted.on(after.pages()), books.on(before.pages()))
}

// Whether the earlier pages are all there, with the same bytes and wear, and the list's pages are
// the only others.
spec fn only_adds(sorted: BookList, before: Flash, after: Flash) -> Bool {
  before.pages().is_prefix_of(after.pages())
    and sorted.first_page == before.page_count()
    and after.page_count() == before.page_count() + sorted.page_count()
}

// Whether the result begins the place, and its pages are the only ones that have changed. Their
// wear has counted on, and a scan has written each of them once and made no other write.
spec fn only_replaces(report: Report, place: Place, before: Flash, after: Flash) -> Bool {
  (sorted, is_scan) = (report.sorted, report.plan is :scan)
  sorted.first_page == place.first_page
    and sorted.is_only_change(before.pages(), after.pages())
    and sorted.is_rewritten(before.pages(), after.pages(), is_once: is_scan)
    and if is_scan { after.writes - before.writes == sorted.page_count() }
}

// Whether the flash has as many pages as it had, with the same bytes and wear outside the place.
spec fn stays_within(place: Place, before: Flash, after: Flash) -> Bool {
  after.page_count() == before.page_count() and every page in 0..before.page_count() {
    0 <= page - place.first_page < place.page_count or after.pages()[page] == before.pages()[page]
  }
}

// Whether the pages of the sorted list and of the new books have the same bytes and wear.
spec fn leaves_lists(job: UpdateJob, before: Flash, after: Flash) -> Bool {
  every page in 0..before.page_count() {
    if job.sorted.has_page(page) or job.new_books.has_page(page) {
      after.pages().get(page) == before.pages()[page]
    }
  }
}

// Whether each of the list's pages has been written once, and there were no other writes.
spec fn only_writes_once(sorted: BookList, before: Flash, after: Flash) -> Bool {
  after.writes - before.writes == sorted.page_count()
    and every page in sorted.first_page..sorted.first_page + sorted.page_count() {
      after.pages().get(page)?.times_written == 1
    }
}

// Whether a cost is what the flash counted between two moments, at these prices.
spec fn is_exact(cost: Cost, before: Flash, after: Flash, prices: Prices) -> Bool {
  cost.reads == after.reads - before.reads
    and cost.writes == after.writes - before.writes
    and cost.energy == cost.reads * prices.per_read + cost.writes * prices.per_write
}

// Whether the writes are as estimated, and the cost is within the estimate.
spec fn keeps_to_estimate(
  report: Report,
  books: BookList,
  distinct_keys: Size,
  before: Flash,
) -> Bool {
  report.actual.writes == report.estimated.writes
    and is_within(report.actual, report.estimated, books, distinct_keys, before)
}

// Whether the writes are no higher than estimated, and nor are the reads and the energy, unless
// `distinct_keys` understates the books' different keys. Give it the caller's own number, since one
// that the code had worked out could be wrong in both.
spec fn is_within(
  cost: Cost,
  estimate: Cost,
  books: BookList,
  distinct_keys: Size,
  before: Flash,
) -> Bool {
  cost.writes <= estimate.writes
    and if key_count(books.on(before.pages())) <= distinct_keys {
      cost.reads <= estimate.reads and cost.energy <= estimate.energy
    }
}
