// Sorts a book list on simulated flash, by whichever plan is estimated to take the least energy.
// It can also add books to a sorted list and remove others, without sorting it again.
//
// The six calls make the same promises, which src/promises.stet words. Each one's `Call` has what
// sets it apart: whether it sorts or updates, and whether it's given a place or a plan.

pub module

must only panic explicitly

import ./src/books as book_lists
import ./src/energy
import ./src/flash as storage
import ./src/kept { Kept }
import ./src/order
import ./src/place as places
import ./src/plan as plans
import ./src/promises { Call }
import ./src/report
import ./src/runner { check_lists, check_place, choose_plan, run }
import ./src/update_job { kept_by, sorting_of }

pub type Book = order.Book

pub type Page = storage.Page

pub type Flash = storage.Flash
pub type Count = storage.Count
pub type Positive = storage.Positive

pub type Layout = book_lists.Layout
pub type BookList = book_lists.BookList
pub type BookCount = book_lists.BookCount
pub type StoreError = book_lists.StoreError
pub type NotOnFlash = book_lists.NotOnFlash

pub type Plan = plans.Plan
pub type OrdinaryPasses = plans.OrdinaryPasses

pub type Job = energy.Job
pub type Prices = energy.Prices
pub type Cost = energy.Cost
pub type Quote = energy.Quote

pub type UpdateJob = update_job.UpdateJob
pub type UpdateError = update_job.UpdateError

pub type Place = places.Place
pub type PlaceError = places.PlaceError

pub type Report = report.Report
pub type TooLittleMemory = report.TooLittleMemory
pub type NotSorted = report.NotSorted

// Sorts the job's books onto new pages, by the plan with the lowest estimate among those that fit
// in `memory`. Books with equal keys stay in their order. What `memory` holds is overwritten.
pub fn sort(edit flash: Flash, edit memory: [u8], job: Job) -> Report
    fails TooLittleMemory | NotOnFlash {
  spec call = Call { work: :sort(job), flash: old flash, memory: old memory }

  claim terminates
  claim if fails NotOnFlash(_) { call.is_refused(:not_on_flash, flash) }
  claim if fails TooLittleMemory(figures) { call.lacks_memory(figures, flash) }
  claim if succeeds { call.is_done(result, flash) }
  claim before Flash.add_pages(device, count) { call.may_add(device, count) }
  claim before Flash.write(device, page, _) { call.may_write(device, page) }

  if not job.books.is_on(flash) { fail NotOnFlash {} }
  plan = choose_plan(job, Kept.nothing(job.books), memory.size)
  sort_with_plan(edit flash, edit memory, job, plan)
}

// Sorts as `sort` does, but by a plan of the caller's choice.
pub fn sort_with_plan(edit flash: Flash, edit memory: [u8], job: Job, plan: Plan) -> Report
    fails TooLittleMemory | NotOnFlash {
  spec call = Call { work: :sort(job), plan, flash: old flash, memory: old memory }

  claim terminates
  claim if fails NotOnFlash(_) { call.is_refused(:not_on_flash, flash) }
  claim if fails TooLittleMemory(figures) { call.lacks_memory(figures, flash) }
  claim if succeeds { call.is_done(result, flash) }
  claim before Flash.add_pages(device, count) { call.may_add(device, count) }
  claim before Flash.write(device, page, _) { call.may_write(device, page) }

  if not job.books.is_on(flash) { fail NotOnFlash {} }
  kept = Kept.nothing(job.books)
  run(edit flash, edit memory, job, kept, none, plan) catch NotSorted(_) { never }
}

// Writes the sorted list's kept books and the new ones to new pages, in order of key, by the plan
// with the lowest estimate among those that fit in `memory`. Among equal keys the kept books come
// first. What `memory` holds is overwritten.
pub fn update(edit flash: Flash, edit memory: [u8], job: UpdateJob) -> Report
    fails NotOnFlash | UpdateError | TooLittleMemory | NotSorted {
  spec call = Call { work: :update(job), flash: old flash, memory: old memory }

  claim terminates
  claim if fails NotOnFlash(_) { call.is_refused(:not_on_flash, flash) }
  claim if fails UpdateError(mistake) { call.is_refused(:bad_job(mistake), flash) }
  claim if fails TooLittleMemory(figures) { call.lacks_memory(figures, flash) }
  claim if fails NotSorted(failure) { call.has_stopped(failure, flash) }
  claim if succeeds { call.is_done(result, flash) }
  claim before Flash.add_pages(device, count) { call.may_add(device, count) }
  claim before Flash.write(device, page, _) { call.may_write(device, page) }

  check_lists(flash, job)
  plan = choose_plan(sorting_of(job), kept_by(job), memory.size)
  update_with_plan(edit flash, edit memory, job, plan)
}

// Updates as `update` does, but by a plan of the caller's choice.
pub fn update_with_plan(edit flash: Flash, edit memory: [u8], job: UpdateJob, plan: Plan) -> Report
    fails NotOnFlash | UpdateError | TooLittleMemory | NotSorted {
  spec call = Call { work: :update(job), plan, flash: old flash, memory: old memory }

  claim terminates
  claim if fails NotOnFlash(_) { call.is_refused(:not_on_flash, flash) }
  claim if fails UpdateError(mistake) { call.is_refused(:bad_job(mistake), flash) }
  claim if fails TooLittleMemory(figures) { call.lacks_memory(figures, flash) }
  claim if fails NotSorted(failure) { call.has_stopped(failure, flash) }
  claim if succeeds { call.is_done(result, flash) }
  claim before Flash.add_pages(device, count) { call.may_add(device, count) }
  claim before Flash.write(device, page, _) { call.may_write(device, page) }

  check_lists(flash, job)
  run(edit flash, edit memory, sorting_of(job), kept_by(job), none, plan)
}

// Updates as `update` does, but writes the result over the first pages of `place`, and leaves the
// flash with as many pages as it had. If the sorted list isn't in order, the pages that the result
// would have taken may hold anything.
pub fn update_into(edit flash: Flash, edit memory: [u8], job: UpdateJob, place: Place) -> Report
    fails NotOnFlash | UpdateError | PlaceError | TooLittleMemory | NotSorted {
  spec call = Call { work: :update(job), place, flash: old flash, memory: old memory }

  claim terminates
  claim if fails NotOnFlash(_) { call.is_refused(:not_on_flash, flash) }
  claim if fails UpdateError(mistake) { call.is_refused(:bad_job(mistake), flash) }
  claim if fails PlaceError(reason) { call.is_refused(:bad_place(reason), flash) }
  claim if fails TooLittleMemory(figures) { call.lacks_memory(figures, flash) }
  claim if fails NotSorted(failure) { call.has_stopped(failure, flash) }
  claim if succeeds { call.is_done(result, flash) }
  claim before Flash.add_pages(device, count) { call.may_add(device, count) }
  claim before Flash.write(device, page, _) { call.may_write(device, page) }

  check_lists(flash, job)
  check_place(flash, job, place)
  plan = choose_plan(sorting_of(job), kept_by(job), memory.size)
  update_into_with_plan(edit flash, edit memory, job, place, plan)
}

// Updates as `update_into` does, but by a plan of the caller's choice.
pub fn update_into_with_plan(
  edit flash: Flash,
  edit memory: [u8],
  job: UpdateJob,
  place: Place,
  plan: Plan,
) -> Report fails NotOnFlash | UpdateError | PlaceError | TooLittleMemory | NotSorted {
  spec call = Call { work: :update(job), place, plan, flash: old flash, memory: old memory }

  claim terminates
  claim if fails NotOnFlash(_) { call.is_refused(:not_on_flash, flash) }
  claim if fails UpdateError(mistake) { call.is_refused(:bad_job(mistake), flash) }
  claim if fails PlaceError(reason) { call.is_refused(:bad_place(reason), flash) }
  claim if fails TooLittleMemory(figures) { call.lacks_memory(figures, flash) }
  claim if fails NotSorted(failure) { call.has_stopped(failure, flash) }
  claim if succeeds { call.is_done(result, flash) }
  claim before Flash.add_pages(device, count) { call.may_add(device, count) }
  claim before Flash.write(device, page, _) { call.may_write(device, page) }

  check_lists(flash, job)
  check_place(flash, job, place)
  run(edit flash, edit memory, sorting_of(job), kept_by(job), place, plan)
}
