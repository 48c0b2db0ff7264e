// What an update is given, why it may be refused, and what it will cost.

must only panic explicitly

import ./books { BookList, max_books }
import ./energy { Cost, Job, Prices, Quote, cheapest_beside, estimate_beside, is_no_worse }
import ./flash { Count }
import ./kept { Kept }
import ./plan { Plan }
import ./update_plan

pub data UpdateJob {
  sorted: BookList,
  new_books: BookList,
  // The positions in `sorted` of the books to remove, counted from 0 and strictly rising.
  removals: [Int] = [],
  prices: Prices,
  // The most different keys that the new books can have, as for a sort's job.
  distinct_keys: Size = max_books,
}

// `bad_position` has the first of the removals that's wrong.
pub type UpdateError = layouts_differ | bad_position(Int) | too_many_books

UpdateError is Shown {
  fn text(self) -> Text {
    match self {
      :layouts_differ => "the new books don't have the sorted list's layout"
      :bad_position(position) =>
        "position {position} is outside the sorted list, or isn't above the one before it"
      :too_many_books => "the updated list would have more than {max_books} books"
    }
  }
}

pub fn kept_by(job: UpdateJob) -> Kept { Kept { sorted: job.sorted, removals: job.removals } }

pub fn sorting_of(job: UpdateJob) -> Job {
  Job { books: job.new_books, prices: job.prices, distinct_keys: job.distinct_keys }
}

// Returns the first reason that no flash or memory would do for the update.
pub fn mistake_in(job: UpdateJob) -> UpdateError? {
  spec kept = kept_by(job)
  spec is_alike = job.sorted.is_laid_out_like(job.new_books)

  claim (result is none) == kept.can_take(job.new_books)
  claim (result is some(:layouts_differ)) == not is_alike
  claim (result is some(:bad_position(_))) == (is_alike and not kept.is_valid())
  claim if result is some(:bad_position(position)) {
    any number in 0..job.removals.size {
      job.removals[number] == position
        and not kept.can_remove(number)
        and every earlier in 0..number { kept.can_remove(earlier) }
    }
  }

  if job.sorted.layout != job.new_books.layout or job.sorted.page_size != job.new_books.page_size {
    return :layouts_differ
  }

  for number, position in job.removals {
    lowest = if number == 0 { 0 } else { job.removals[number - 1] + 1 }
    if position < lowest or position >= job.sorted.count { return :bad_position(position) }
  }

  if kept_by(job).count() + job.new_books.count > max_books { :too_many_books } else { none }
}

// Whether the update isn't refused for its own sake, and the plan fits in the memory.
pub spec fn can_run(job: UpdateJob, memory_size: Size, plan: Plan) -> Bool {
  kept_by(job).can_take(job.new_books)
    and update_plan.fits(plan, job.new_books, kept_by(job), memory_size)
}

// Returns the most that a plan can cost, or none if it doesn't fit or the update would be refused.
pub fn UpdateJob.estimate(self, memory_size: Size, plan: Plan) -> Cost? {
  claim never panics
  claim terminates
  claim (result is not none) == can_run(self, memory_size, plan)
  claim if result is some(cost) { cost.is_at(@prices) }

  if mistake_in(self) is not none { return none }
  estimate_beside(sorting_of(self), kept_by(self), memory_size, plan)
}

// Returns the plan with the lowest estimate, or none if no plan has one.
pub fn UpdateJob.cheapest(self, memory_size: Size) -> Quote? {
  claim never panics
  claim terminates
  claim (result is not none) == any plan: Plan { can_run(self, memory_size, plan) }
  claim if result is some(chosen) { @estimate(memory_size, chosen.plan) == chosen.cost }
  claim every plan: Plan { is_no_worse(result, @estimate(memory_size, plan)) }

  if mistake_in(self) is not none { return none }
  cheapest_beside(sorting_of(self), kept_by(self), memory_size)
}

// Returns the smallest memory that a plan fits in, or none if the update would be refused in any.
pub fn UpdateJob.least_memory(self, plan: Plan) -> Count? {
  claim never panics
  claim (result is not none) == kept_by(self).can_take(@new_books)
  claim if result is some(least) {
    every size: Size { can_run(self, size, plan) == (size >= least) }
  }

  if mistake_in(self) is not none { return none }
  update_plan.least_memory(plan, @new_books, kept_by(self))
}
