// Refusals for memory, and what more of it gains, as a caller sees them.

import flashsort { BookList, Place, Plan, TooLittleMemory }
import ../src/snapshots { counts_of }
import ./fixtures { Shelf, large_pile, large_shelf, random_keys }

test "a refusal warns that a mixture needs more than the least memory" {
  var pile = large_pile(random_keys(30_000), memory_size: 8192)
  before = counts_of(pile.flash)
  expect pile.sort() fails TooLittleMemory(refusal)
    and "{refusal}" == "at least 8260 bytes of memory are needed, and 8264 for a mixture"
  expect counts_of(pile.flash) == before
}

test "an update's refusal doesn't speak of a sort" {
  var shelf = Shelf { ..large_shelf(10_000, unused_pages: 1250), memory_size: 4096 }
  message = "at least 12356 bytes of memory are needed"
  expect shelf.update([]) fails TooLittleMemory(refusal) and "{refusal}" == message
  expect shelf.update_into(Place { first_page: 0, page_count: 1250 }, []) fails TooLittleMemory(
    refusal
  ) and "{refusal}" == message
}

test "the least memory leaves only a scan, and the advised one takes a mixture" {
  var pile = large_pile(random_keys(30_000), memory_size: 8192)
  expect pile.sort() fails TooLittleMemory { needed: 8260, advised: 8264 }

  in_least = try pile.job.cheapest(8260)
  expect in_least.plan == :scan and in_least.cost.energy == 28_178_458

  pile.memory_size = 8264
  report = pile.sort()
  expect report.plan == :mixed(0) and report.estimated.energy == 652_852
  expect report.actual.energy <= report.estimated.energy
}

test "a sort is advised its least memory if it names a plan, or the whole list fits there" {
  (count, plan, expected) = each<(Int, Plan?, TooLittleMemory)>(
    (30_000, :scan, TooLittleMemory { needed: 8260, advised: 8260 }),
    (30_000, :merge, TooLittleMemory { needed: 12_360, advised: 12_360 }),
    (64, none, TooLittleMemory { needed: 8192, advised: 8192 }),
    (65, none, TooLittleMemory { needed: 8260, advised: 8264 }),
  )

  var pile = large_pile(random_keys(count), memory_size: if plan is none { 4096 } else { 8192 })
  expect pile.sort(plan) fails TooLittleMemory(refusal) and refusal == expected
}

test "an update has the same figures with a place and without" {
  (listed, plan, expected) = each<(Int, Plan?, TooLittleMemory)>(
    (30_000, none, TooLittleMemory { needed: 12_356, advised: 12_356 }),
    (30_000, :scan, TooLittleMemory { needed: 12_388, advised: 12_388 }),
    (0, none, TooLittleMemory { needed: 8260, advised: 8264 }),
  )

  var shelf = Shelf { ..large_shelf(10_000, unused_pages: 1250), memory_size: 4096 }
  shelf.sorted = BookList { ..shelf.sorted, count: listed }
  place = Place { first_page: 0, page_count: 1250 }
  expect shelf.update([], plan) fails TooLittleMemory(refusal) and refusal == expected
  expect shelf.update_into(place, [], plan) fails TooLittleMemory(refusal) and refusal == expected
}

test "a scan gains nothing from memory beyond one key for each page" {
  job = large_pile(random_keys(30_000)).job
  enough = 2 * 4096 + 32 + 938 * (32 + 4)
  expect job.estimate(each(enough, 49_152, 1 << 20), :scan)?.energy == 68_458
  expect (try job.estimate(enough - 1, :scan)).energy > 68_458
}
