// Refusals for memory, as a caller sees them.

import flashsort { Place, TooLittleMemory }
import ./shelf as shelves { Shelf, counts_of, large_shelf }

test "a refusal warns that a mixture needs more than the least memory" {
  var shelf = Shelf { ..large_shelf(30_000), memory_size: 8192 }
  before = counts_of(shelf.flash)
  expect shelf.sort() fails TooLittleMemory(refusal)
    and "{refusal}" == "at least 8260 bytes of memory are needed, and 8264 for a mixture"
  expect counts_of(shelf.flash) == before
}

test "an update's refusal doesn't speak of a sort" {
  var shelf = Shelf { ..large_shelf(10_000, unused_pages: 1250), memory_size: 4096 }
  message = "at least 12356 bytes of memory are needed"
  expect shelf.update([]) fails TooLittleMemory(refusal) and "{refusal}" == message
  expect shelf.update_into(Place { first_page: 0, page_count: 1250 }, []) fails TooLittleMemory(
    refusal
  ) and "{refusal}" == message
}
