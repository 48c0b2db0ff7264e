import ./books { BookCount }
import ./samples { small }

// A page holds two books.
fn list_at(first_page: Size, count: BookCount) -> BookList {
  BookList { layout: small, count, page_size: 6, first_page }
}

fn twenty_pages() -> Flash {
  var flash = Flash.new(6)
  _ = flash.add_pages(20)
  flash
}

// The sorted list is on pages 4 to 6 and the new books on page 12. The result takes four pages.
fn ask(first_page: Size, page_count: Size) -> PlaceError? {
  kept = Kept { sorted: list_at(4, 5), removals: [] }
  refusal_of(Place { first_page, page_count }, twenty_pages(), list_at(12, 2), kept)
}

test "a place has to be on the flash, and then to have room" {
  expect ask(16, 4) is none
  expect ask(16, 5) == :past_last_page and ask(18, 3) == :past_last_page
  expect ask(1 << 56, 1 << 56) == :past_last_page
  expect ask(each(3, 16), each(0, 3)) == :too_few_pages(4)
}

test "the result can't take a page of either list" {
  expect ask(each(1, 2, 3, 4, 5, 6, 9, 10, 11, 12), 4) == :overlaps_a_list
  expect ask(each(0, 7, 8, 13), 4) is none
}

test "the rest of the place may hold the lists" { expect ask(0, 20) is none }

test "an empty list is in nobody's way" {
  (flash, place) = (twenty_pages(), Place { first_page: 8, page_count: 3 })
  expect refusal_of(place, flash, list_at(9, 0), Kept { sorted: list_at(4, 5), removals: [] })
    is none
  expect refusal_of(place, flash, list_at(4, 5), Kept { sorted: list_at(9, 0), removals: [] })
    is none
}

test "an empty result can go anywhere on the flash" {
  first_page = each(0..25)
  kept = Kept { sorted: list_at(4, 5), removals: [0, 1, 2, 3, 4] }
  refusal = refusal_of(Place { first_page, page_count: 0 }, twenty_pages(), list_at(12, 0), kept)
  expect if first_page <= 20 { refusal is none } else { refusal == :past_last_page }
}

test "a refusal says what's wrong with the place" {
  expect "{PlaceError.past_last_page}" == "the place reaches past the flash's last page"
  expect "{PlaceError.too_few_pages(4)}" == "the updated list needs 4 pages"
  expect "{PlaceError.overlaps_a_list}"
    == "the updated list would overwrite the sorted list or the new books"
}
