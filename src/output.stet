// Writes what a pass outputs, with an update's kept books in order among it.
//
// The sorted list is read once, just ahead of the output, and its order is checked on the way.

must only panic explicitly

part proofs/output

import ./books as lists { BookList }
import ./flash { Flash, Positive }
import ./kept as kept_books { Kept, without }
import ./keys
import ./order { Book, is_sorted, is_stable_sort, keeps_ties }
import ./pages { Reader, Writer }

// The sorted list's book at this position has a smaller key than the one before it.
pub data OutOfOrder { position: Int }

pub type Output {
  pub readonly kept: Kept,
  pub readonly writer: Writer,
  reader: Reader,
  // The size of a page's buffer, which would take a division to work out for each book.
  page_end: Positive,
  // How many of the sorted list's books have been passed, and how many of those were removed.
  passed: Size = 0,
  removed: Size = 0,
  // The books that the pass has output.
  pub readonly added: ProofOnly<[Book]>,
}

// Each call is lent the same buffer. It holds an output page, and then, if there's a sorted list, a
// page of that and the key that was last passed.
pub fn buffer_size(target: BookList, kept: Kept) -> Int {
  target.buffer_size() + kept.memory_needed()
}

pub fn Output.new(target: BookList, kept: Kept, flash: Flash) -> Output {
  from kept
  proved require kept.is_valid(), kept.sorted.can_pass_to(target, flash), target.is_on(flash)
  claim result.kept == kept and result.writer.books == target and result.writer.start == flash
  claim result.added == [] and result.pages_read() == 0
  claim every buffer: List<u8> {
    if buffer.size == buffer_size(target, kept) { result.is_ready(flash, buffer) }
  }

  output = Output {
    kept,
    writer: Writer(target, flash),
    reader: Reader(kept.sorted),
    page_end: target.buffer_size(),
    added: proof_only([]),
  }

  proof begin_join(output.join())
  output
}

// How many of the sorted list's pages have been read.
pub spec fn Output.pages_read(self) -> Int { (@reader.held else -1) + 1 }

// The flash's count of reads, apart from those.
pub spec fn Output.other_reads(self, flash: Flash) -> Int { flash.reads - @pages_read() }

// Whether the only reads since `before` were one of each page that the output has moved on to.
pub spec fn Output.has_read_on(self, earlier: Output, before: Flash, after: Flash) -> Bool {
  earlier.pages_read() <= @pages_read()
    and @other_reads(after) == earlier.other_reads(before)
    and @kept.sorted.is_read(before, after, earlier.pages_read(), @pages_read())
}

// Whether the flash and the buffer are as the output left them.
pub spec fn Output.is_ready(self, flash: Flash, buffer: [u8]) -> Bool {
  @can_pass(flash, buffer) and @join().has_waited()
}

pub spec fn Output.can_take(self, source: BookList, flash: Flash) -> Bool {
  @kept.can_join(source, @writer.books, flash)
    and @kept.has_read(@pages_read(), source, @writer.start, flash)
}

pub spec fn Output.has_stopped(self, position: Int, flash: Flash) -> Bool {
  @kept.has_stopped(position, @writer.books, @writer.start, flash)
    and @pages_read() <= @kept.sorted.page_count()
}

pub spec fn Output.is_next_page(self, flash: Flash, page: Int) -> Bool {
  @writer.is_next_page(flash, page)
}

// Writes the kept books whose keys are no greater than the record's, and then the record.
pub inline fn Output.add(edit self, edit flash: Flash, edit buffer: [u8], record: [u8])
    fails OutOfOrder {
  spec layout = (old self).writer.books.layout

  proved require @is_ready(flash, buffer), @kept.count() + @added.size < @writer.books.count
  proved require record.size == layout.record_size
  claim if fails OutOfOrder { position } { @has_stopped(position, flash) }
  claim if succeeds {
    @is_ready(flash, buffer) and @added == old @added + layout.books_in(record)
  }

  claim @has_read_on(old self, old flash, flash)
  claim if succeeds {
    @writer.books.changes_alone((old flash).pages(), flash.pages())
  }

  claim before Flash.write(device, page, _) { (old self).is_next_page(device, page) }
  claim before Flash.write(device, _, _) {
    (old self).kept.sorted.count > 0 or device.has_read(old flash, 0, 0)
  }

  spec before = @join()
  spec book = layout.books_in(record)[0]
  proof unfold @holds_input(buffer[@page_end..])
  if @passed < @kept.sorted.count {
    @pass_up_to(edit flash, edit buffer, @writer.books.layout.key(record, 0))
  }

  spec join = @join()
  spec rest = buffer[@page_end..]
  proof unfold @holds_input(rest)
  proof kept_books.removals_left(@kept, @removed, @passed)
  @writer.add(edit flash, edit buffer[..@page_end], record)
  @added = proof_only(@added + layout.books_in(record))
  proof add_book(before, join, book, @join())
}

// Writes the kept books that are left, and the last page.
pub fn Output.finish(edit self, edit flash: Flash, edit buffer: [u8]) fails OutOfOrder {
  spec target = (old self).writer.books
  spec before = (old self).writer.start.pages()

  proved require @is_ready(flash, buffer), @kept.count() + @added.size == target.count
  claim if fails OutOfOrder { position } { @has_stopped(position, flash) }
  claim if succeeds { target.is_all_written(before, flash.pages()) }
  claim if succeeds and is_sorted(@added) {
    @kept.is_joined(target.on(flash.pages()), before, @added)
  }

  claim if succeeds and @kept.sorted.count == 0 { target.on(flash.pages()) == @added }
  claim if succeeds { flash.writes == @writer.start.writes + target.page_count() }
  claim @has_read_on(old self, old flash, flash)
  claim if succeeds { @pages_read() == @kept.sorted.page_count() }

  claim before Flash.write(device, page, _) { (old self).is_next_page(device, page) }
  claim before Flash.write(device, _, _) {
    (old self).kept.sorted.count > 0 or device.has_read(old flash, 0, 0)
  }

  proof unfold @holds_input(buffer[@page_end..])
  if @passed < @kept.sorted.count { @pass_up_to(edit flash, edit buffer, none) }

  proof unfold @holds_input(buffer[@page_end..])
  proof kept_books.removals_left(@kept, @removed, @passed)
  proof end_join(@join())
  @writer.finish(edit flash, buffer[..@page_end])
}

// Passes the sorted list's books until one has a key above `limit`, and writes those that are kept.
fn Output.pass_up_to(edit self, edit flash: Flash, edit buffer: [u8], limit: [u8]?)
    fails OutOfOrder {
  spec size = (old self).writer.books.buffer_size()

  proved require @can_pass(flash, buffer), @has_room_for(limit)
  claim if fails OutOfOrder { position } { @has_stopped(position, flash) }
  claim if succeeds { @can_pass(flash, buffer) and @is_past(limit) }
  claim if succeeds { keeps_within(limit, old @writer.added, @writer.added) }
  claim @has_read_on(old self, old flash, flash)
  claim if succeeds {
    @writer.books.changes_alone((old flash).pages(), flash.pages())
  }

  claim before Flash.write(device, page, _) { (old self).is_next_page(device, page) }

  while @passed < @kept.sorted.count {
    invariant @can_pass(flash, buffer) and keeps_within(limit, old @writer.added, @writer.added)

    // Each page that has been moved on to has been read once, and no other has.
    invariant @has_read_on(old self, old flash, flash)
    decreases @kept.sorted.count - @passed

    prove buffer[size..][..size] == buffer[size..2 * size]
      and buffer[size..][size..] == buffer[2 * size..]
    input_at = @page_end
    key_at = 2 * input_at
    has_passed = @pass_one(
      edit flash,
      edit buffer[..input_at],
      edit buffer[input_at..key_at],
      edit buffer[key_at..],
      limit,
    )

    proof unfold @holds_input(buffer[size..])
    if not has_passed { return }
  }
}

// Passes the sorted list's next book, unless its key is above `limit`.
inline fn Output.pass_one(
  edit self,
  edit flash: Flash,
  edit output: [u8],
  edit input: [u8],
  edit last_key: [u8],
  limit: [u8]?,
) -> Bool fails OutOfOrder {
  proved require @can_write(flash, output), @has_counted(), @holds(input, last_key)
  proved require @passed < @kept.sorted.count, @has_room_for(limit)
  claim if fails OutOfOrder { position } { @has_stopped(position, flash) }
  claim if succeeds {
    @can_write(flash, output) and @has_counted() and @holds(input, last_key)
  }

  claim if succeeds {
    if result { @passed == old @passed + 1 } else { @is_past(limit) }
  }

  claim if succeeds { keeps_within(limit, old @writer.added, @writer.added) }
  claim @has_read_on(old self, old flash, flash)
  claim if succeeds {
    @writer.books.changes_alone((old flash).pages(), flash.pages())
  }

  claim before Flash.write(device, page, _) { (old self).is_next_page(device, page) }

  spec join = @join()
  proof find_page(@kept.sorted, @passed, @pages_read())
  proof stop_at(join)
  proof pages.writes_only_its_own(@writer, flash, output)
  (layout, per_page) = (@kept.sorted.layout, @kept.sorted.books_per_page())
  @reader.fetch(edit flash, edit input, @passed / per_page)
  slot = @passed % per_page
  prove layout.books_in(input)[slot] == join.all[@passed]
  key = layout.key(input, slot)
  if @passed > 0 and keys.compare(key, last_key) is :less { fail OutOfOrder { position: @passed } }
  if limit is some(new_key) and keys.compare(new_key, key) is :less { return false }

  proof kept_books.next_removal(@kept, @removed, @passed)
  proof kept_books.removals_left(@kept, @removed + Int(@kept.removals.has(@passed)), @passed + 1)
  if @kept.removals.get(@removed) == @passed {
    @removed += 1
  } else {
    @writer.add(edit flash, edit output, layout.record(input, slot))
  }

  last_key.copy_from(key)
  @passed += 1
  proof pass_book(join, @join())
  true
}
