// Simulated flash: numbered pages, and a count of every read and write.

const erased: u8 = 0xff

pub type Positive = Size where it >= 1
pub type Count = Int where it >= 0

// It has as many pages as have been added, so a sort never runs out of room.
pub type Flash {
  pub readonly page_size: Positive,
  pub readonly reads: Count = 0,
  pub readonly writes: Count = 0,
  bytes: List<u8> = [],
  writes_by_page: List<Count> = [],
}

pub fn Flash.new(page_size: Positive) -> Flash { Flash { page_size } }

pub fn Flash.page_count(self) -> Size { @writes_by_page.size }

// How often a page has been written since it was added.
pub fn Flash.times_written(self, page: Size) -> Count {
  require page < @page_count()

  @writes_by_page[page]
}

// Adds erased pages at the end, and returns the number of the first.
pub fn Flash.add_pages(edit self, count: Size) -> Size {
  first_page = @page_count()
  @bytes.grow_by(count * @page_size, erased)
  @writes_by_page.grow_by(count, 0)
  first_page
}

// Gives up all but the first `count` pages.
pub fn Flash.keep_pages(edit self, count: Size) {
  require count <= @page_count()

  @bytes.truncate(count * @page_size)
  @writes_by_page.truncate(count)
}

// Fills `buffer` from the start of a page. It's one read, however short the buffer is.
pub fn Flash.read(edit self, page: Size, edit buffer: [u8]) {
  require page < @page_count(), buffer.size <= @page_size
  claim @reads == old @reads + 1 and @writes == old @writes

  buffer.copy_from(@bytes.chunk(page, @page_size)[..buffer.size])
  @reads += 1
}

// Replaces a whole page. Whatever `contents` doesn't cover is left erased.
pub fn Flash.write(edit self, page: Size, contents: [u8]) {
  require page < @page_count(), contents.size <= @page_size
  claim @writes == old @writes + 1 and @reads == old @reads

  edit target = @bytes.chunk(page, @page_size)
  target[..contents.size].copy_from(contents)
  target[contents.size..].fill(erased)
  @writes_by_page[page] += 1
  @writes += 1
}
