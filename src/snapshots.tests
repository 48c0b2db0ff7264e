// For the tests: what a flash holds and has counted, to compare before and after a call.

import ./flash { Flash }

pub fn counts_of(flash: Flash) -> (Int, Int, Int) {
  (flash.page_count(), flash.reads, flash.writes)
}

// Everything that's on the flash. Reading it from a copy leaves the counts alone.
pub fn image_of(flash: Flash) -> List<u8> {
  var twin = copy flash, image = List.filled(flash.page_count() * flash.page_size, u8(0))
  for page in 0..flash.page_count() { twin.read(page, edit image.chunk(page, flash.page_size)) }
  image
}

// The pages whose bytes or wear differ. It also expects that none has been added or given up.
pub fn changed_pages(before: Flash, after: Flash) -> List<Int> {
  expect after.page_count() == before.page_count()

  (was, now, size) = (image_of(before), image_of(after), before.page_size)
  List.filled_by(before.page_count(), page => page).filter(page => {
    now.chunk(page, size) != was.chunk(page, size)
      or after.times_written(page) != before.times_written(page)
  })
}
