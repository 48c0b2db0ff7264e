// Sorts by rereading, and writes nothing but the output.
//
// The list is divided into regions, and the index has each one's smallest key that hasn't been
// output. A visit to the first region in the index outputs its records with that key, and finds the
// key that comes next there.

import ./books { BookList }
import ./flash { Flash, Positive }
import ./index { Index, entry_size }
import ./keys
import ./pages { Reader, Writer }

// The memory holds an input page, an output page, a region's next key and then the index.
pub fn memory_needed(books: BookList, regions: Int) -> Int {
  key_size = books.layout.key_size
  2 * books.buffer_size() + key_size + regions * entry_size(key_size)
}

pub fn scan(
  edit flash: Flash,
  edit memory: [u8],
  books: BookList,
  sorted: BookList,
  region_pages: Positive,
) {
  output_at = books.buffer_size()
  key_at = 2 * output_at
  entries_at = key_at + books.layout.key_size

  var scanner = Scanner {
    books,
    region_pages,
    reader: Reader(books),
    writer: Writer(sorted, flash),
  }

  scanner.run(
    edit flash,
    edit memory[..output_at],
    edit memory[output_at..key_at],
    edit memory[key_at..entries_at],
    edit memory[entries_at..],
  )
}

type Scanner { books: BookList, region_pages: Positive, reader: Reader, writer: Writer }

fn Scanner.run(
  edit self,
  edit flash: Flash,
  edit input: [u8],
  edit output: [u8],
  edit next_key: [u8],
  edit entries: [u8],
) {
  // An entry's position is the first page of its region.
  var index = Index(@books.layout.key_size)
  for region in 0..@books.page_count() by @region_pages {
    if @visit(edit flash, edit input, edit output, region, none, edit next_key) {
      index.add(edit entries, next_key, region)
    }
  }

  while index.size > 0 {
    region = index.first_position(entries)
    if @visit(
      edit flash,
      edit input,
      edit output,
      region,
      index.first_key(entries),
      edit next_key,
    ) {
      index.replace_first(edit entries, next_key, region)
    } else {
      index.remove_first(edit entries)
    }
  }

  @writer.finish(edit flash, output)
}

// Outputs the region's records that have the key `wanted`, and puts its smallest greater key in
// `next_key`. If none is wanted, that's its smallest key. Returns false if there's no such key.
inline fn Scanner.visit(
  edit self,
  edit flash: Flash,
  edit input: [u8],
  edit output: [u8],
  region: Int,
  wanted: [u8]?,
  edit next_key: [u8],
) -> Bool {
  layout = @books.layout
  var has_next = false
  for page in region..min(region + @region_pages, @books.page_count()) {
    @reader.fetch(edit flash, edit input, page)
    for slot in 0..@books.count_on(page, page + 1) {
      key = layout.key(input, slot)

      // Few keys are below the best so far, so this test is easy to predict, and comes first.
      if has_next and keys.compare(key, next_key) is not :less { continue }

      match if wanted is some(current) { keys.compare(key, current) } else { :greater } {
        :less => {}
        :same => @writer.add(edit flash, edit output, layout.record(input, slot))
        :greater => {
          next_key.copy_from(key)
          has_next = true
        }
      }
    }
  }

  has_next
}
