// Pages that a caller lends for an update's result, and why they may be refused.

must only panic explicitly

import ./books as lists { BookList }
import ./flash { Flash }
import ./kept { Kept }

// Consecutive pages that the flash already has.
pub data Place { first_page: Size, page_count: Size }

// `too_few_pages` has the number of pages that the result needs.
pub type PlaceError = past_last_page | too_few_pages(Int) | overlaps_a_list

PlaceError is Shown {
  fn text(self) -> Text {
    match self {
      :past_last_page => "the place reaches past the flash's last page"
      :too_few_pages(needed) => "the updated list needs {needed.with_noun("page", "pages")}"
      :overlaps_a_list => "the updated list would overwrite the sorted list or the new books"
    }
  }
}

// Where the kept books and these will be.
pub fn list_in(place: Place, books: BookList, kept: Kept) -> BookList {
  proved require kept.can_take(books)

  BookList { ..kept.joined_with(books), first_page: place.first_page }
}

// Returns the first reason that the kept books and these can't be put in the place.
pub fn refusal_of(place: Place, flash: Flash, books: BookList, kept: Kept) -> PlaceError? {
  spec count = kept.count() + books.count
  spec per_page = books.books_per_page()
  spec is_on_flash = place.first_page + place.page_count <= flash.page_count()
  spec has_room = count <= place.page_count * per_page

  proved require kept.can_take(books)
  claim (result is some(:past_last_page)) == not is_on_flash
  claim (result is some(:too_few_pages(_))) == (is_on_flash and not has_room)
  claim if result is some(:too_few_pages(needed)) {
    (needed - 1) * per_page < count <= needed * per_page
  }

  claim (result is some(:overlaps_a_list))
    == (is_on_flash and has_room and any page: Int {
      list_in(place, books, kept).has_page(page)
        and (kept.sorted.has_page(page) or books.has_page(page))
    })

  if place.first_page + place.page_count > flash.page_count() { return :past_last_page }

  updated = list_in(place, books, kept)
  if updated.page_count() > place.page_count { return :too_few_pages(updated.page_count()) }

  proof lists.apart_by_page(updated, kept.sorted)
  proof lists.apart_by_page(updated, books)

  // The result could otherwise be written over books that haven't been read yet.
  if not updated.is_apart_from(kept.sorted) or not updated.is_apart_from(books) {
    return :overlaps_a_list
  }

  none
}
