// Writes what a pass outputs, with an update's kept books in their places among it.
//
// The sorted list is read once, just ahead of the output, and its order is checked on the way.

must only panic explicitly

import ./books { BookList }
import ./flash { Flash }
import ./kept { Kept }
import ./keys
import ./order { Book }
import ./pages { Reader, Writer }

// The sorted list's book at this position has a smaller key than the one before it.
pub data OutOfOrder { position: Int }

pub type Output {
  pub readonly kept: Kept,
  pub readonly writer: Writer,
  reader: Reader,
  // How many of the sorted list's books have been passed, and how many of those were removed.
  passed: Size = 0,
  removed: Size = 0,
  // The books that the pass has output.
  pub readonly added: ProofOnly<[Book]>,
}

// Each call is lent the same buffer. It holds an output page, and then, if there's a sorted list, a
// page of that and the key that was last passed.
pub fn buffer_size(target: BookList, kept: Kept) -> Int {
  target.buffer_size() + kept.memory_needed()
}

pub fn Output.new(target: BookList, kept: Kept, flash: Flash) -> Output {
  from kept

  Output { kept, writer: Writer(target, flash), reader: Reader(kept.sorted), added: proof_only([]) }
}

// How many of the sorted list's pages have been read.
pub spec fn Output.pages_read(self) -> Int { (@reader.held else -1) + 1 }

// The flash's count of reads, apart from those.
pub spec fn Output.other_reads(self, flash: Flash) -> Int { flash.reads - @pages_read() }

// Whether the flash and the buffer are as the output left them.
pub spec fn Output.is_ready(self, flash: Flash, buffer: [u8]) -> Bool {
  buffer.size == buffer_size(@writer.books, @kept)
    and @writer.is_ready(flash, buffer[..@writer.books.buffer_size()])
}

pub spec fn Output.can_take(self, source: BookList, flash: Flash) -> Bool {
  @kept.can_join(source, @writer.books, flash)
}

pub spec fn Output.has_stopped(self, position: Int, flash: Flash) -> Bool {
  @kept.has_stopped(position, @writer.books, @writer.start, flash)
}

pub spec fn Output.is_next_page(self, flash: Flash, page: Int) -> Bool {
  @writer.is_next_page(flash, page)
}

// Writes the kept books whose keys are no greater than the record's, and then the record.
pub inline fn Output.add(edit self, edit flash: Flash, edit buffer: [u8], record: [u8])
    fails OutOfOrder {
  target = @writer.books
  if @passed < @kept.sorted.count {
    @pass_up_to(edit flash, edit buffer, target.layout.key(record, 0))
  }

  @writer.add(edit flash, edit buffer[..target.buffer_size()], record)
  @added = proof_only(@added + target.layout.books_in(record))
}

// Writes the kept books that are left, and the last page.
pub fn Output.finish(edit self, edit flash: Flash, edit buffer: [u8]) fails OutOfOrder {
  if @passed < @kept.sorted.count { @pass_up_to(edit flash, edit buffer, none) }
  @writer.finish(edit flash, buffer[..@writer.books.buffer_size()])
}

// Passes the sorted list's books until one has a key above `limit`, and writes those that are kept.
fn Output.pass_up_to(edit self, edit flash: Flash, edit buffer: [u8], limit: [u8]?)
    fails OutOfOrder {
  while @passed < @kept.sorted.count {
    input_at = @kept.sorted.buffer_size()
    key_at = 2 * input_at
    has_passed = @pass_one(
      edit flash,
      edit buffer[..input_at],
      edit buffer[input_at..key_at],
      edit buffer[key_at..],
      limit,
    )

    if not has_passed { return }
  }
}

// Passes the sorted list's next book, unless its key is above `limit`.
inline fn Output.pass_one(
  edit self,
  edit flash: Flash,
  edit output: [u8],
  edit input: [u8],
  edit last_key: [u8],
  limit: [u8]?,
) -> Bool fails OutOfOrder {
  (layout, per_page) = (@kept.sorted.layout, @kept.sorted.books_per_page())
  @reader.fetch(edit flash, edit input, @passed / per_page)
  slot = @passed % per_page
  key = layout.key(input, slot)
  if @passed > 0 and keys.compare(key, last_key) is :less { fail OutOfOrder { position: @passed } }
  if limit is some(new_key) and keys.compare(new_key, key) is :less { return false }

  if @kept.removals.get(@removed) == @passed {
    @removed += 1
  } else {
    @writer.add(edit flash, edit output, layout.record(input, slot))
  }

  last_key.copy_from(key)
  @passed += 1
  true
}
