// Simulated flash: numbered pages, and a count of every read and write.

must only panic explicitly

import ./chunks { chunk_is_at, chunks_of, chunks_of_part, one_chunk_changes }

const erased: u8 = 0xff

pub type Positive = Size where it >= 1
pub type Count = Int where it >= 0

// It has as many pages as have been added, so a sort never runs out of room.
pub type Flash {
  pub readonly page_size: Positive,
  pub readonly reads: Size = 0,
  pub readonly writes: Size = 0,
  bytes: List<u8> = [],
  writes_by_page: List<Size> = [],
  // The page of each read so far.
  pub readonly pages_read: ProofOnly<[Int]> = proof_only([]),
}
  claim @bytes.size == @writes_by_page.size * @page_size

  // So a limit on each call of add_pages is a limit at every moment.
  claim every method except [add_pages] { @page_count() <= (old self).page_count() }

pub spec data Page { bytes: [u8], times_written: Int }

// All that the flash holds, as claims see it.
pub spec fn Flash.pages(self) -> [Page] {
  opaque

  claim result.size == @page_count()
  claim every page in result { page.bytes.size == @page_size }

  pages_of(@bytes, @page_size, @writes_by_page)
}

spec fn pages_of(bytes: [u8], page_size: Int, writes_by_page: [Int]) -> [Page] {
  require page_size >= 1, bytes.size == writes_by_page.size * page_size

  contents = chunks_of(bytes, page_size)
  range_list(0, writes_by_page.size)
    .map(page => Page { bytes: contents[page], times_written: writes_by_page[page] })
}

pub fn Flash.new(page_size: Positive) -> Flash { Flash { page_size } }

pub fn Flash.page_count(self) -> Size { @writes_by_page.size }

// How often a page has been written since it was added.
pub fn Flash.times_written(self, page: Size) -> Count {
  require page < @page_count()
  claim result == @pages()[page].times_written

  @writes_by_page[page]
}

pub spec fn Flash.times_read(self, page: Int) -> Int { @pages_read.count_of(page) }

// Whether each of the pages `first..end` has been read once since `before`, and no other has.
pub spec fn Flash.has_read(self, before: Flash, first: Int, end: Int) -> Bool {
  every page: Int {
    @times_read(page) == before.times_read(page) + Int(first <= page < end)
  }
}

// Adds erased pages at the end, and returns the number of the first.
pub fn Flash.add_pages(edit self, count: Size) -> Size {
  claim result == (old self).page_count() and @page_count() == result + count
  claim @pages()[..result] == (old self).pages()
  claim every page in result..result + count { @pages()[page].times_written == 0 }

  first_page = @page_count()
  size = count.checked_mul(@page_size) else panic("the simulated flash can't be that large")
  @bytes.grow_by(size, erased)
  @writes_by_page.grow_by(count, 0)
  proof chunks_of_part(@bytes, @page_size, 0, first_page)
  first_page
}

// Gives up all but the first `count` pages.
pub fn Flash.keep_pages(edit self, count: Size) {
  require count <= @page_count()
  claim @pages() == (old self).pages()[..count]

  proof chunks_of_part(@bytes, @page_size, 0, count)
  @bytes.truncate(count * @page_size)
  @writes_by_page.truncate(count)
}

// Fills `buffer` from the start of a page. It's one read, however short the buffer is.
pub fn Flash.read(edit self, page: Size, edit buffer: [u8]) {
  require page < @page_count(), buffer.size <= @page_size
  claim @reads == old @reads + 1 and @writes == old @writes
  claim @pages() == (old self).pages() and buffer == @pages()[page].bytes[..buffer.size]
  claim @has_read(old self, page, page + 1)

  proof chunk_is_at(@bytes, @page_size, page)
  buffer.copy_from(@bytes.chunk(page, @page_size)[..buffer.size])
  @reads += 1
  @pages_read = proof_only(@pages_read + [page])
}

// Replaces a whole page. Whatever `contents` doesn't cover is left erased.
pub fn Flash.write(edit self, page: Size, contents: [u8]) {
  require page < @page_count(), contents.size <= @page_size
  claim @writes == old @writes + 1 and @reads == old @reads
  claim @pages() == (old self).pages().with_item_at(page, Page {
    bytes: contents + repeated_byte(erased, @page_size - contents.size),
    times_written: (old self).pages()[page].times_written + 1,
  })

  edit target = @bytes.chunk(page, @page_size)
  target[..contents.size].copy_from(contents)
  target[contents.size..].fill(erased)
  @writes_by_page[page] += 1
  @writes += 1

  spec written = contents + repeated_byte(erased, @page_size - contents.size)
  proof one_chunk_changes(old @bytes, @bytes, @page_size, page, written)
}
