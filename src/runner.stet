// The steps that the six public calls share, from their refusals to their report. A sort is an
// update that keeps no books.

must only panic explicitly

import ./books { NotOnFlash }
import ./carry_out { carry_out, carry_out_into, temporary_pages_of }
import ./energy { Job, cheapest_beside, estimate_beside, estimate_passes }
import ./flash { Flash }
import ./kept { Kept }
import ./place { Place, PlaceError, list_in, refusal_of }
import ./plan { Plan }
import ./promises { is_exact, is_within, most_temporary_pages }
import ./report { NotSorted, Report, TooLittleMemory }
import ./update_job { UpdateError, UpdateJob, kept_by, mistake_in }
import ./update_plan { least_memory, schedule }

// Makes the refusals that come before those for a place and for memory.
pub fn check_lists(flash: Flash, job: UpdateJob) fails NotOnFlash | UpdateError {
  if not job.sorted.is_on(flash) or not job.new_books.is_on(flash) { fail NotOnFlash {} }
  if mistake_in(job) is some(mistake) { fail mistake }
}

pub fn check_place(flash: Flash, job: UpdateJob, place: Place) fails PlaceError {
  proved require kept_by(job).can_take(job.new_books)

  if refusal_of(place, flash, job.new_books, kept_by(job)) is some(reason) { fail reason }
}

pub fn choose_plan(job: Job, kept: Kept, memory_size: Size) -> Plan fails TooLittleMemory {
  proved require kept.can_take(job.books)

  quote = cheapest_beside(job, kept, memory_size) else {
    // No plan fits in less than both of these.
    to_scan = least_memory(:scan, job.books, kept)
    to_mix = least_memory(:mixed(0), job.books, kept)
    fail TooLittleMemory { needed: min(to_scan, to_mix), advised: to_mix }
  }

  quote.plan
}

// Sorts the job's books in among the kept ones. By now it can only be refused for memory.
pub fn run(
  edit flash: Flash,
  edit memory: [u8],
  job: Job,
  kept: Kept,
  place: Place?,
  plan: Plan,
) -> Report fails TooLittleMemory | NotSorted {
  spec unsorted = job.books.on((old flash).pages())
  spec estimate = estimate_beside(job, kept, old memory.size, plan)
  spec result_pages = (kept.count() + job.books.count).ceil_div(job.books.books_per_page())
  spec added = if place is none { result_pages } else { 0 }
  spec temporary = most_temporary_pages(job.books, result_pages, estimate)

  proved require job.books.is_on(flash), kept.sorted.is_on(flash), kept.can_take(job.books)
  proved require if place is some(given) { refusal_of(given, flash, job.books, kept) is none }

  // The public calls' claims about costs and temporary pages rest on these, and so on the steps
  // below. For their other claims, the prover reads the body.
  claim if succeeds {
    estimate == result.estimated
      and is_exact(result.actual, old flash, flash, job.prices)
      and is_within(result.actual, result.estimated, unsorted, job.distinct_keys)
  }

  claim if fails NotSorted { spent, .. } {
    estimate is some(ceiling)
      and is_exact(spent, old flash, flash, job.prices)
      and is_within(spent, ceiling, unsorted, job.distinct_keys)
  }

  claim before Flash.add_pages(device, count) {
    device.page_count() + count <= old flash.page_count() + added + temporary
  }

  books = job.books
  passes = schedule(books, kept, memory.size, plan) else {
    needed = least_memory(plan, books, kept)
    fail TooLittleMemory { needed, advised: needed }
  }

  estimated = estimate_passes(job, kept, passes)

  // The passes only add pages for runs that the estimate has writes for.
  prove estimate == estimated and kept.joined_with(books).page_count() == result_pages
  prove temporary_pages_of(passes, books) <= temporary

  proof energy.estimate_is_ceiling(job, passes, flash.pages())

  (reads, writes) = (flash.reads, flash.writes)
  sorted = {
    if place is some(given) {
      target = list_in(given, books, kept)
      carry_out_into(edit flash, edit memory, books, target, kept, passes)
      target
    } else {
      carry_out(edit flash, edit memory, books, kept, passes)
    }
  } catch e {
    spent = job.prices.cost(flash.reads - reads, flash.writes - writes)
    fail NotSorted { position: e.position, spent }
  }

  actual = job.prices.cost(flash.reads - reads, flash.writes - writes)
  proof energy.less_costs_less(actual, estimated, job.prices)
  Report { sorted, plan, estimated, actual }
}
