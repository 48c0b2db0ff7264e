// What some particular lists are estimated at, which plan is chosen, and what `distinct_keys` does.

import flashsort { BookList, Flash, Job, Plan, Prices, UpdateJob, sort, sort_with_plan, update }
import random
import ../src/samples { dirty_memory, plain_sort, records_with, small }
import ./fixtures { Shelf, at, large_pile, large_shelf, rising_keys }

const prices = Prices { per_read: 3, per_write: 70 }

test "a sort by a key of one byte takes the mixture, which rereads a run at most 256 times" {
  var rng = random.new(1), flash = Flash.new(1536), memory = dirty_memory(3 * 1536)
  records = records_with(List.filled_by(10_000, _ => u8(rng.below(256))))
  books = BookList.store(edit flash, small, records)
  job = Job { books, prices: Prices { per_read: 1, per_write: 5 } }

  chosen = sort(edit flash, edit memory, job)
  mixture = sort_with_plan(edit flash, edit memory, job, :mixed(0))
  expect chosen.actual.energy == mixture.actual.energy
  expect chosen.sorted.load(edit flash) == plain_sort(small, records)
}

test "an update goes by the number of keys that it's given, with a place or without" {
  (distinct_keys, plan, energy) =
    each<(Size?, Plan, Int)>((8, :scan, 53_755), (none, :mixed(0), 74_084))
  var shelf = Shelf { ..large_shelf(10_000, unused_pages: 1250, key_choices: 8), distinct_keys }
  for report in [shelf.update([]), shelf.update_into(at(0, 1250), [])] {
    expect report.plan == plan and report.estimated.energy == energy
    expect report.actual.energy <= energy
  }
}

test "understating the different keys spoils the estimate, but not the order" {
  records = records_with(List.filled_by(60, at => u8(at * 7 % 60)))
  var flash = Flash.new(12), memory = dirty_memory(48)
  job = Job { books: BookList.store(edit flash, small, records), prices, distinct_keys: each(0, 1) }
  report = sort(edit flash, edit memory, job)
  expect report.actual.energy > report.estimated.energy
  expect report.sorted.load(edit flash) == plain_sort(small, records)
}

test "understating the new books' keys spoils an update's estimate, but not its order" {
  (listed, added) =
    (records_with([9, 30, 59]), records_with(List.filled_by(60, at => u8(at * 7 % 60))))
  var flash = Flash.new(12), memory = dirty_memory(60)
  sorted = BookList.store(edit flash, small, listed)
  new_books = BookList.store(edit flash, small, added)
  job = UpdateJob { sorted, new_books, prices, distinct_keys: each(0, 1) }
  report = update(edit flash, edit memory, job)
  expect report.actual.reads > report.estimated.reads
  expect report.sorted.load(edit flash) == plain_sort(small, listed + added)
}

test "a list that's already in order gets the lowest estimate, and not the lowest cost" {
  var pile = large_pile(rising_keys(10_000))
  (chosen, mixture) = (pile.sort(), pile.sort(:mixed(0)))
  expect chosen.plan == :scan and chosen.estimated.energy == 32_817
  expect chosen.actual.energy == 32_802
  expect mixture.estimated.energy == 35_538 and mixture.actual.energy == 25_744
}
