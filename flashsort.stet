// Sorts a book list on simulated flash, by whichever plan is estimated to take the least energy.

pub module

must only panic explicitly

import ./src/books as book_lists
import ./src/energy
import ./src/flash as storage
import ./src/kept { Kept }
import ./src/key_counts { key_count }
import ./src/order { is_stable_sort }
import ./src/plan as plans { any_plan_fits }
import ./src/update_job

pub type Book = order.Book

pub type Page = storage.Page

pub type Flash = storage.Flash
pub type Count = storage.Count
pub type Positive = storage.Positive

pub type Layout = book_lists.Layout
pub type BookList = book_lists.BookList
pub type BookCount = book_lists.BookCount
pub type StoreError = book_lists.StoreError
pub type NotOnFlash = book_lists.NotOnFlash

pub type Plan = plans.Plan
pub type OrdinaryPasses = plans.OrdinaryPasses

pub type Job = energy.Job
pub type Prices = energy.Prices
pub type Cost = energy.Cost
pub type Quote = energy.Quote

pub type UpdateJob = update_job.UpdateJob
pub type UpdateError = update_job.UpdateError

pub data Report { sorted: BookList, plan: Plan, estimated: Cost, actual: Cost }

// `needed` is the fewest bytes with which the same call would succeed.
pub data TooLittleMemory { needed: Int }

TooLittleMemory is Shown {
  fn text(self) -> Text { "the sort needs at least {@needed} bytes of memory" }
}

// Sorts the job's books onto new pages, by the plan with the lowest estimate among those that fit
// in `memory`. Books with equal keys stay in their order. What `memory` holds is overwritten.
pub fn sort(edit flash: Flash, edit memory: [u8], job: Job) -> Report
    fails TooLittleMemory | NotOnFlash {
  claim terminates
  claim fails == (not job.books.is_on(old flash) or job.cheapest(memory.size) is none)
  claim (fails NotOnFlash) == not job.books.is_on(old flash)
  claim if fails TooLittleMemory { needed } {
    every size: Size { (size >= needed) == any_plan_fits(job.books, size) }
  }

  claim if fails { identical(flash, old flash) }
  claim if succeeds { has_sorted(result.sorted, job.books, old flash, flash) }
  claim if succeeds { only_adds(result.sorted, old flash, flash) }
  claim if succeeds and result.plan is :scan { only_writes_once(result.sorted, old flash, flash) }
  claim if succeeds { is_exact(result.actual, old flash, flash, job.prices) }
  claim if succeeds { keeps_to_estimate(result, job, old flash) }
  claim if succeeds { job.estimate(memory.size, result.plan) == result.estimated }
  claim if succeeds {
    job.cheapest(memory.size) == Quote { plan: result.plan, cost: result.estimated }
  }

  claim before storage.Flash.write(_, page, _) { page >= old flash.page_count() }
  claim if succeeds {
    every plan: Plan {
      if job.estimate(memory.size, plan) is some(cost) { result.estimated.energy <= cost.energy }
    }
  }

  if not job.books.is_on(flash) { fail NotOnFlash {} }
  quote = job.cheapest(memory.size) else {
    // No mixture fits in less than both of these.
    needed = min(Plan.scan.least_memory(job.books), Plan.merge.least_memory(job.books))
    fail TooLittleMemory { needed }
  }

  sort_with_plan(edit flash, edit memory, job, quote.plan)
}

// Sorts as `sort` does, but by a plan of the caller's choice.
pub fn sort_with_plan(edit flash: Flash, edit memory: [u8], job: Job, plan: Plan) -> Report
    fails TooLittleMemory | NotOnFlash {
  claim terminates
  claim fails == (not job.books.is_on(old flash) or job.estimate(memory.size, plan) is none)
  claim (fails NotOnFlash) == not job.books.is_on(old flash)
  claim if fails TooLittleMemory { needed } {
    every size: Size { (size >= needed) == plan.fits(job.books, size) }
  }

  claim if fails { identical(flash, old flash) }
  claim if succeeds { has_sorted(result.sorted, job.books, old flash, flash) }
  claim if succeeds { only_adds(result.sorted, old flash, flash) }
  claim if succeeds and result.plan is :scan { only_writes_once(result.sorted, old flash, flash) }
  claim if succeeds { is_exact(result.actual, old flash, flash, job.prices) }
  claim if succeeds { keeps_to_estimate(result, job, old flash) }
  claim if succeeds {
    result.plan == plan and job.estimate(memory.size, plan) == result.estimated
  }

  claim before storage.Flash.write(_, page, _) { page >= old flash.page_count() }

  // A scan has no pages but the output's, and writes them in order, so it writes none twice.
  claim before storage.Flash.write(device, page, _) {
    if plan is :scan {
      device.page_count() == old flash.page_count() + job.books.page_count()
        and page == old flash.page_count() + device.writes - old flash.writes
    }
  }

  if not job.books.is_on(flash) { fail NotOnFlash {} }
  passes = plans.schedule(job.books, memory.size, plan)
    else fail TooLittleMemory { needed: plan.least_memory(job.books) }

  kept = Kept.nothing(job.books)
  (reads, writes) = (flash.reads, flash.writes)
  sorted = plans.carry_out(edit flash, edit memory, job.books, kept, passes) catch _ { never }

  spec distinct_keys = key_count(job.books.on((old flash).pages()))
  proof if distinct_keys <= job.distinct_keys {
    book_lists.keys_are_possible(job.books, (old flash).pages())
    plans.more_keys_more_reads(passes, job.books, distinct_keys, energy.key_limit(job))
  }

  actual = job.prices.cost(flash.reads - reads, flash.writes - writes)
  Report { sorted, plan, estimated: energy.estimate_passes(job, kept, passes), actual }
}

// Whether `sorted` has the books that `books` had, each once and in the stable order.
spec fn has_sorted(sorted: BookList, books: BookList, before: Flash, after: Flash) -> Bool {
  sorted.layout == books.layout
    and sorted.is_on(after)
    and is_stable_sort(sorted.on(after.pages()), books.on(before.pages()))
}

// Whether the earlier pages are all there, with the same bytes and wear, and the list's pages are
// the only others.
spec fn only_adds(sorted: BookList, before: Flash, after: Flash) -> Bool {
  before.pages().is_prefix_of(after.pages())
    and sorted.first_page == before.page_count()
    and after.page_count() == before.page_count() + sorted.page_count()
}

// Whether each of the list's pages has been written once, and there were no other writes.
spec fn only_writes_once(sorted: BookList, before: Flash, after: Flash) -> Bool {
  after.writes - before.writes == sorted.page_count()
    and every page in sorted.first_page..sorted.first_page + sorted.page_count() {
      after.pages().get(page)?.times_written == 1
    }
}

// Whether a cost is what the flash counted between two moments, at these prices.
spec fn is_exact(cost: Cost, before: Flash, after: Flash, prices: Prices) -> Bool {
  cost.reads == after.reads - before.reads
    and cost.writes == after.writes - before.writes
    and cost.energy == cost.reads * prices.per_read + cost.writes * prices.per_write
}

// Whether the writes are as estimated, and the reads and the energy are no higher, unless the job
// understates the different keys.
spec fn keeps_to_estimate(report: Report, job: Job, before: Flash) -> Bool {
  report.actual.writes == report.estimated.writes
    and if key_count(job.books.on(before.pages())) <= job.distinct_keys {
      report.actual.reads <= report.estimated.reads
        and report.actual.energy <= report.estimated.energy
    }
}
