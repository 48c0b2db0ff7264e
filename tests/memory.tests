// Refusals for memory, and what more of it gains, as a caller sees them.

import flashsort {
  BookList, Cost, Flash, Job, Place, Plan, Prices, TooLittleMemory, sort, sort_with_plan,
}
import ../src/samples { dirty_memory, small }
import ../src/snapshots { counts_of }
import ./fixtures {
  Shelf, each_choice, five_books, large_pile, large_shelf, random_keys, seven_books,
}

const prices = Prices { per_read: 3, per_write: 70 }

test "a refusal warns that a mixture needs more than the least memory" {
  var pile = large_pile(random_keys(30_000), memory_size: 8192)
  before = counts_of(pile.flash)
  expect pile.sort() fails TooLittleMemory(refusal)
    and "{refusal}" == "at least 8260 bytes of memory are needed, and 8264 for a mixture"
  expect counts_of(pile.flash) == before
}

test "an update's refusal doesn't speak of a sort" {
  var shelf = Shelf { ..large_shelf(10_000, unused_pages: 1250), memory_size: 4096 }
  message = "at least 12356 bytes of memory are needed"
  expect shelf.update([]) fails TooLittleMemory(refusal) and "{refusal}" == message
  expect shelf.update_into(Place { first_page: 0, page_count: 1250 }, []) fails TooLittleMemory(
    refusal
  ) and "{refusal}" == message
}

test "the least memory leaves only a scan, and the advised one takes a mixture" {
  var pile = large_pile(random_keys(30_000), memory_size: 8192)
  expect pile.sort() fails TooLittleMemory { needed: 8260, advised: 8264 }

  in_least = try pile.job.cheapest(8260)
  expect in_least.plan == :scan and in_least.cost.energy == 28_178_458

  pile.memory_size = 8264
  report = pile.sort()
  expect report.plan == :mixed(0) and report.estimated.energy == 652_852
  expect report.actual.energy <= report.estimated.energy
}

test "a sort is advised its least memory if it names a plan, or the whole list fits there" {
  (count, plan, expected) = each<(Int, Plan?, TooLittleMemory)>(
    (30_000, :scan, TooLittleMemory { needed: 8260, advised: 8260 }),
    (30_000, :merge, TooLittleMemory { needed: 12_360, advised: 12_360 }),
    (64, none, TooLittleMemory { needed: 8192, advised: 8192 }),
    (65, none, TooLittleMemory { needed: 8260, advised: 8264 }),
  )

  var pile = large_pile(random_keys(count), memory_size: if plan is none { 4096 } else { 8192 })
  expect pile.sort(plan) fails TooLittleMemory(refusal) and refusal == expected
}

test "an update has the same figures with a place and without" {
  (listed, plan, expected) = each<(Int, Plan?, TooLittleMemory)>(
    (30_000, none, TooLittleMemory { needed: 12_356, advised: 12_356 }),
    (30_000, :scan, TooLittleMemory { needed: 12_388, advised: 12_388 }),
    (0, none, TooLittleMemory { needed: 8260, advised: 8264 }),
  )

  var shelf = Shelf { ..large_shelf(10_000, unused_pages: 1250), memory_size: 4096 }
  shelf.sorted = BookList { ..shelf.sorted, count: listed }
  place = Place { first_page: 0, page_count: 1250 }
  expect shelf.update([], plan) fails TooLittleMemory(refusal) and refusal == expected
  expect shelf.update_into(place, [], plan) fails TooLittleMemory(refusal) and refusal == expected
}

test "a scan gains nothing from memory beyond one key for each page" {
  job = large_pile(random_keys(30_000)).job
  enough = 2 * 4096 + 32 + 938 * (32 + 4)
  expect job.estimate(each(enough, 49_152, 1 << 20), :scan)?.energy == 68_458
  expect (try job.estimate(enough - 1, :scan)).energy > 68_458
}

test "a plan that doesn't fit is refused, even if another would" {
  var flash = Flash.new(12), memory = dirty_memory(36)
  job = Job { books: BookList.store(edit flash, small, dirty_memory(90)), prices }
  expect sort_with_plan(edit flash, edit memory, job, :merge) fails TooLittleMemory {
    needed: 46,
    advised: 46,
  }

  expect sort(edit flash, edit memory, job) succeeds
}

test "too little memory is refused with the least that would do" {
  var shelf = Shelf { ..Shelf(five_books, "1965 Ariel, 1811 Undine"), memory_size: 12 }
  (before, plan) = (copy shelf.flash, each_choice())

  // It takes three pages and a key, and a scan also has its own key and an index entry.
  least = if plan == :scan { 88 } else { 76 }
  for size in [12, least - 1] {
    shelf.memory_size = size
    expect shelf.update([], plan) fails TooLittleMemory { needed, advised }
      and needed == least
      and advised == least
    expect counts_of(shelf.flash) == counts_of(before)
  }

  shelf.memory_size = least
  expect shelf.has(shelf.update([], plan), seven_books)
}

test "an empty list takes no memory and no energy" {
  var flash = Flash.new(12), memory = List<u8>()
  job = Job { books: BookList.store(edit flash, small, ""), prices }
  expect sort(edit flash, edit memory, job).actual == Cost { reads: 0, writes: 0, energy: 0 }
}

test "an update of nothing takes no memory and no energy" {
  var shelf = Shelf { ..Shelf("", ""), memory_size: 0 }
  expect shelf.update([], each_choice()).actual == Cost { reads: 0, writes: 0, energy: 0 }
}

test "removing a book takes two pages and a key, and rewrites the whole list" {
  var shelf = Shelf { ..large_shelf(0), memory_size: 4096 }
  expect shelf.update([5]) fails TooLittleMemory { needed: 8224, advised: 8224 }

  shelf.memory_size = 8224
  expect shelf.update([5]).actual == Cost { reads: 938, writes: 938, energy: 38_458 }
}
