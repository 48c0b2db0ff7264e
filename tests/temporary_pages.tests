// How many pages the flash has at its fullest, during some particular calls.
//
// A test can't watch a call from inside, so each limit is a claim on a function. Those have no
// parameters, since they would then be tried on other lists too.

import flashsort { Flash, NotSorted, Place }
import ./fixtures { large_pile, large_shelf, random_keys }

const unused = Place { first_page: 0, page_count: 1250 }

fn update_by_runs() {
  tested claim before Flash.add_pages(device, count) { device.page_count() + count <= 2814 }

  var shelf = large_shelf(10_000, unused_pages: 1250)
  expect shelf.flash.page_count() == 2501
  expect shelf.update_into(unused, []).estimated.writes == 1563
  expect shelf.update_into(unused, [], :merge).estimated.writes == 3754

  shelf.flash.write(shelf.sorted.first_page + 900, List.filled(4096, u8(0)))
  expect shelf.update_into(unused, []) fails NotSorted { position: 28_800, .. }
}

fn update_by_scan() {
  tested claim before Flash.add_pages(device, count) { device.page_count() + count <= 2501 }

  var shelf = large_shelf(10_000, unused_pages: 1250)
  expect shelf.update_into(unused, [], :scan).estimated.writes == 1250
}

fn update_in_memory() {
  tested claim before Flash.add_pages(device, count) { device.page_count() + count <= 2189 }

  var shelf = large_shelf(20, unused_pages: 1250)
  expect shelf.flash.page_count() == 2189
  expect shelf.update_into(unused, []).estimated.writes == 939
}

test "an update that writes runs adds at most the new books' pages, even if it fails" {
  update_by_runs()
}

test "an update that writes only its result adds no pages" {
  update_by_scan()
  update_in_memory()
}

fn sort_by_runs() {
  tested claim before Flash.add_pages(device, count) { device.page_count() + count <= 2814 }

  var pile = large_pile(random_keys(30_000))
  expect pile.flash.page_count() == 938 and pile.sort().estimated.writes == 2814
}

fn sort_by_scan() {
  tested claim before Flash.add_pages(device, count) { device.page_count() + count <= 1876 }

  var pile = large_pile(random_keys(30_000), memory_size: 49_152)
  expect pile.flash.page_count() == 938 and pile.sort().estimated.writes == 938
}

test "a sort adds its result's pages, and as many again only if it writes runs" {
  sort_by_runs()
  sort_by_scan()
}
