// For proved.stet and the tests: picks one of the six public calls by an optional place and plan.
// It goes through those calls, so that what's proved or tested is what a caller gets.

import ../flashsort { Flash, Job, Place, Plan, Report, UpdateJob }

pub fn sort_as_asked(edit flash: Flash, edit memory: [u8], job: Job, plan: Plan?) -> Report {
  named = plan else return flashsort.sort(edit flash, edit memory, job)
  flashsort.sort_with_plan(edit flash, edit memory, job, named)
}

pub fn update_as_asked(
  edit flash: Flash,
  edit memory: [u8],
  job: UpdateJob,
  place: Place?,
  plan: Plan?,
) -> Report {
  match (place, plan) {
    (none, none) => flashsort.update(edit flash, edit memory, job)
    (none, some(named)) => flashsort.update_with_plan(edit flash, edit memory, job, named)
    (some(given), none) => flashsort.update_into(edit flash, edit memory, job, given)
    (some(given), some(named)) =>
      flashsort.update_into_with_plan(edit flash, edit memory, job, given, named)
  }
}
