// One pass that merges sorted runs into fewer and longer ones.
//
// An ordinary merge has a page buffer for each run. With fewer buffers than runs, the runs left
// over share the last one. The index still has each run's smallest remaining key, so a run's page
// is reread when its turn comes. That spends reads to merge many more runs for the same writes.

must only panic explicitly

part proofs/merge, proofs/merge_reads

import ./books as lists { BookList }
import ./chunks { chunk_is_at, chunks_of, one_chunk_changes }
import ./flash { Flash, Positive }
import ./index { Index, entry_size, first_is_least }
import ./key_counts { key_count, keys_above }
import ./kept { Kept, joined_after_sorting }
import ./order { Book, Entry, has_sorted_runs, is_sorted_in_runs, is_stable_sort }
import ./output as outputs { OutOfOrder, Output }
import ./pages { Reader }
import ./progress { entry_at, sorted_before }

// Merges each `fan_in` neighboring runs, of `run_pages` pages each, through `buffers` input pages.
pub data MergePass { run_pages: Positive, fan_in: Positive, buffers: Positive }

// Whether the pass asks for no more than a list of this length can use.
pub spec fn MergePass.suits(self, books: BookList) -> Bool {
  @buffers <= @fan_in <= books.page_count() and @fan_in * @run_pages < 2 * books.page_count()
}

// The number of runs in a group that begins this many pages from the end of the list.
fn MergePass.run_count(self, pages_left: Int) -> Int {
  min(@fan_in, pages_left.ceil_div(@run_pages))
}

// The memory holds the input pages, an output page and then the index. An update's output takes
// more.
pub fn memory_needed(books: BookList, fan_in: Size, buffers: Size) -> i128 {
  i128(buffers + 1) * books.buffer_size() + i128(fan_in) * entry_size(books.layout.key_size)
}

// The most pages that are read again in merging `count` books with this many different keys.
pub spec fn MergePass.most_rereads(self, count: Int, per_page: Int, key_limit: Int) -> Int {
  require per_page >= 1, key_limit >= 0
  decreases count
  claim 0 <= result <= max(count, 0)

  if count <= 0 { return 0 }
  group_books = min(count, @fan_in * (@run_pages * per_page))
  @group_rereads(group_books, @run_pages * per_page, key_limit)
    + @most_rereads(count - group_books, per_page, key_limit)
}

// Only the runs that share the last buffer are reread, and only if there are several.
pub spec fn MergePass.group_rereads(self, count: Int, run_size: Int, key_limit: Int) -> Int {
  require run_size >= 1, key_limit >= 0
  claim 0 <= result <= max(count, 0)

  sharing = count - (@buffers - 1) * run_size
  if sharing <= run_size { 0 } else { most_turns(sharing, run_size, key_limit) }
}

// A run has one turn for each key that it has.
pub spec fn most_turns(count: Int, run_size: Int, key_limit: Int) -> Int {
  require run_size >= 1, key_limit >= 0
  decreases count
  claim 0 <= result <= max(count, 0)

  if count <= 0 { return 0 }
  min(min(count, run_size), key_limit) + most_turns(count - run_size, run_size, key_limit)
}

pub fn merge(
  edit flash: Flash,
  edit memory: [u8],
  runs: BookList,
  merged: BookList,
  kept: Kept,
  pass: MergePass,
) fails OutOfOrder {
  spec before = (old flash).pages()
  spec given = runs.on(before)
  spec group_size = pass.fan_in * pass.run_pages * runs.books_per_page()

  proved require kept.can_join(runs, merged, flash), pass.suits(runs)
  proved require memory_needed(runs, pass.fan_in, pass.buffers) + kept.memory_needed()
    <= memory.size
  proved require has_sorted_runs(given, pass.run_pages * runs.books_per_page())
  claim if fails OutOfOrder { position } { kept.has_stopped(position, merged, old flash, flash) }
  claim if succeeds {
    kept.has_read(kept.sorted.page_count(), runs, old flash, flash)
  }

  claim if succeeds { merged.is_all_written(before, flash.pages()) }
  claim if succeeds and kept.sorted.count == 0 {
    is_sorted_in_runs(merged.on(flash.pages()), given, group_size)
  }

  claim if succeeds and group_size >= runs.count {
    kept.is_joined(merged.on(flash.pages()), before, given)
  }

  claim if succeeds { flash.writes == old flash.writes + merged.page_count() }
  claim if succeeds { flash.reads >= old flash.reads + kept.sorted.page_count() }
  claim flash.reads - old flash.reads - kept.sorted.page_count()
    <= runs.page_count() + pass.most_rereads(runs.count, runs.books_per_page(), key_count(given))

  claim before Flash.write(device, page, _) { merged.is_next_page(old flash, device, page) }
  claim before Flash.write(device, _, _) {
    kept.sorted.count > 0 or runs.is_read_alone(old flash, device)
  }

  output_at = pass.buffers * runs.buffer_size()
  entries_at = output_at + outputs.buffer_size(merged, kept)

  var merger = Merger {
    runs,
    pass,
    shared_reader: Reader(runs),
    output: Output(merged, kept, flash),
  }

  merger.run(
    edit flash,
    edit memory[..output_at],
    edit memory[output_at..entries_at],
    edit memory[entries_at..],
  )

  merger.output.finish(edit flash, edit memory[output_at..entries_at])
  proof if group_size >= runs.count {
    added = merger.output.added
    order.run_is_sorted(added, group_size, 0, runs.count)
    joined_after_sorting(kept, merged.on(flash.pages()), before, added, given)
  }
}

type Merger {
  runs: BookList,
  pass: MergePass,
  shared_reader: Reader,
  output: Output,
  // The group's books that come before this have been output.
  cursor: ProofOnly<Entry> = proof_only(Entry { key: -1, position: 0 }),
}

fn Merger.run(
  edit self,
  edit flash: Flash,
  edit inputs: [u8],
  edit output: [u8],
  edit entries: [u8],
) fails OutOfOrder {
  spec reads_before = (old self).output.other_reads(old flash)
  spec runs = old @runs
  spec pass = old @pass
  spec given = runs.on((old flash).pages())
  spec group_size = pass.fan_in * pass.run_pages * runs.books_per_page()

  proved require @is_ready(flash, inputs, output), @output.added == [], pass.suits(runs)
  proved require pass.fan_in * entry_size(runs.layout.key_size) <= entries.size
  proved require has_sorted_runs(given, pass.run_pages * runs.books_per_page())
  claim if fails OutOfOrder { position } { @output.has_stopped(position, flash) }
  claim if succeeds {
    @is_ready(flash, inputs, output) and is_sorted_in_runs(@output.added, given, group_size)
  }

  claim 0 <= @output.other_reads(flash) - reads_before <= reads_from(runs, given, pass, 0)

  claim before Flash.write(device, page, _) { (old self).output.is_next_page(device, page) }
  claim before Flash.write(device, _, _) { (old self).has_only_read_runs(device) }

  var first_page = 0
  proof order.short_runs_are_sorted([], group_size)
  while first_page < @runs.page_count() {
    invariant @is_ready(flash, inputs, output) and runs.on(flash.pages()) == given
    invariant first_page >= 0 and first_page % (pass.fan_in * pass.run_pages) == 0
    invariant is_sorted_in_runs(@output.added, given[..runs.start_of(first_page)], group_size)
    invariant @output.other_reads(flash) - reads_before
      <= reads_from(runs, given, pass, 0) - reads_from(runs, given, pass, first_page)

    spec (group, done) = (@group(flash, first_page), @output.added[..])
    proof group_is_valid(group)
    proof group_is_paid(group)
    @merge_group(edit flash, edit inputs, edit output, edit entries, first_page)
    proof add_group(group, done, @output.added)
    first_page += @pass.fan_in * @pass.run_pages
  }
}

fn Merger.merge_group(
  edit self,
  edit flash: Flash,
  edit inputs: [u8],
  edit output: [u8],
  edit entries: [u8],
  first_page: Int,
) fails OutOfOrder {
  spec reads_before = (old self).output.other_reads(old flash)
  spec group = (old self).group(old flash, first_page)
  spec done = (old self).output.added[..]

  proved require @is_ready(flash, inputs, output), group.is_valid(), done.size == group.start()
  proved require @pass.fan_in * entry_size(@runs.layout.key_size) <= entries.size
  claim if fails OutOfOrder { position } { @output.has_stopped(position, flash) }
  claim if succeeds {
    @is_ready(flash, inputs, output) and @runs.on(flash.pages()) == group.all
  }

  claim if succeeds {
    done.is_prefix_of(@output.added) and is_stable_sort(@output.added[done.size..], group.books())
  }

  claim 0 <= @output.other_reads(flash) - reads_before <= group.reads_from(0)

  claim before Flash.write(device, page, _) { (old self).output.is_next_page(device, page) }
  claim before Flash.write(device, _, _) { (old self).has_only_read_runs(device) }

  // An entry's position is that of its run's next record in the list.
  var index = Index(@runs.layout.key_size)
  proof begin_index(group, @buffers_in(inputs))
  for run in 0..@pass.run_count(@runs.page_count() - first_page) {
    spec state = @state(index, inputs, entries)

    invariant @is_ready(flash, inputs, output) and @runs.on(flash.pages()) == group.all
    invariant index.is_in(entries) and group.has_begun(run, state)
    invariant 0
      <= @output.other_reads(flash) - reads_before
      <= group.reads_from(0) - group.reads_from(run) - group.reads_owed(state.held)

    @begin_run(edit flash, edit inputs, edit entries, edit index, first_page, run)
  }

  @cursor = proof_only(Entry { key: -1, position: group.start() })
  proof begin_output(group, index.held(entries))
  proof group_in_pages(group)
  end_page = min(first_page + @pass.fan_in * @pass.run_pages, @runs.page_count())
  for taken in 0..@runs.count_on(first_page, end_page) {
    spec state = @state(index, inputs, entries)

    invariant @is_ready(flash, inputs, output) and @runs.on(flash.pages()) == group.all
    invariant done.is_prefix_of(@output.added) and @output.added.size == done.size + taken
    invariant index.is_in(entries) and group.has_reached(@cursor, state, @output.added)
    invariant 0
      <= @output.other_reads(flash) - reads_before
      <= group.reads_from(0) - group.reads_owed(state.held)

    proof if index.size == 0 {
      all_are_taken(group, @cursor, [], @output.added[done.size..])
    }

    @output_first(edit flash, edit inputs, edit output, edit entries, edit index, first_page)
  }

  proof first_is_least(index, entries)
  proof all_are_taken(group, @cursor, index.held(entries), @output.added[done.size..])
}

// Reads the first page of one of the group's runs, and adds its first book to the index.
fn Merger.begin_run(
  edit self,
  edit flash: Flash,
  edit inputs: [u8],
  edit entries: [u8],
  edit index: Index,
  first_page: Int,
  run: Int,
) {
  spec group = (old self).group(old flash, first_page)
  spec before = (old self).state(old index, old inputs, old entries)

  proved require @can_read(flash, inputs), @has_room(index, entries), index.is_in(entries)
  proved require group.is_valid(), 0 <= run < group.run_count(), group.has_begun(run, before)
  claim @can_read(flash, inputs) and flash.pages() == (old flash).pages()
  claim @runs.is_read_alone(old flash, flash)
  claim index.is_in(entries) and group.has_begun(run + 1, @state(index, inputs, entries))
  claim 0
    <= flash.reads - old flash.reads
    <= group.reads_from(run)
      - group.reads_from(run + 1)
      + group.reads_owed(before.held)
      - group.reads_owed(index.held(entries))

  proof run_begins(group, run)
  page = first_page + run * @pass.run_pages
  @load(edit flash, edit inputs, run, page)
  index.add(edit entries, @runs.layout.key(@buffer(inputs, run), 0), page * @runs.books_per_page())

  proof {
    after = @state(index, inputs, entries)
    add_head(group, run, before.held, before.buffers, after.held, after.buffers)
    share_new_run(group, run, before.held, before.shared_page, after.held, after.shared_page)
    run_is_paid(group, run, before.held, after.held)
  }
}

// Outputs the index's first book, and puts the next one of its run in its place.
fn Merger.output_first(
  edit self,
  edit flash: Flash,
  edit inputs: [u8],
  edit output: [u8],
  edit entries: [u8],
  edit index: Index,
  first_page: Int,
) fails OutOfOrder {
  spec reads_before = (old self).output.other_reads(old flash)
  spec group = (old self).group(old flash, first_page)
  spec before = (old self).state(old index, old inputs, old entries)

  proved require @is_ready(flash, inputs, output), @has_room(index, entries), index.is_in(entries)
  proved require index.size > 0, group.has_reached(@cursor, before, @output.added)
  claim if fails OutOfOrder { position } { @output.has_stopped(position, flash) }
  claim if succeeds {
    @is_ready(flash, inputs, output) and @runs.on(flash.pages()) == group.all
  }

  claim if succeeds {
    index.is_in(entries)
      and group.has_reached(@cursor, @state(index, inputs, entries), @output.added)
  }

  claim if succeeds { (old @output.added).is_prefix_of(@output.added) }
  claim if succeeds { @output.added.size == old @output.added.size + 1 }
  claim if succeeds {
    0
      <= @output.other_reads(flash) - reads_before
      <= group.reads_owed(before.held) - group.reads_owed(index.held(entries))
  }

  claim if fails {
    0 <= @output.other_reads(flash) - reads_before <= group.reads_owed(before.held)
  }

  claim before Flash.write(device, page, _) { (old self).output.is_next_page(device, page) }
  claim before Flash.write(device, _, _) { (old self).has_only_read_runs(device) }

  layout = @runs.layout
  per_page = @runs.books_per_page()
  position = index.first_position(entries)
  spec merged = @output.added[group.start()..]
  proof {
    first_is_least(index, entries)
    first_is_next(group, @cursor, before.held, merged)
    first_has_page(group, before.held, before.buffers)
    first_has_shared_page(group, before.held, before.shared_page)
    locate(group, position)
    reread_is_owed(group, before.held)
  }

  (page, slot) = (position / per_page, position % per_page)
  run = (page - first_page) / @pass.run_pages
  if run >= @pass.buffers - 1 { @load(edit flash, edit inputs, run, page) }
  prove layout.books_in(@buffers_in(inputs)[group.buffer_of(position)])[slot] == group.all[position]
  @output.add(edit flash, edit output, layout.record(@buffer(inputs, run), slot))

  run_end = min((first_page + (run + 1) * @pass.run_pages) * per_page, @runs.count)
  if position + 1 == run_end {
    index.remove_first(edit entries)
  } else {
    is_page_done = slot + 1 == per_page
    if is_page_done { @load(edit flash, edit inputs, run, page + 1) }
    prove group.has_book(@buffers_in(inputs), position + 1)
    next_key = layout.key(@buffer(inputs, run), if is_page_done { 0 } else { slot + 1 })
    prove big_endian(next_key) == group.all[position + 1].key
    index.replace_first(edit entries, next_key, position + 1)
  }

  proof {
    (held, after) = (before.held, @state(index, inputs, entries))
    take_first(group, @cursor, held, merged, after.held)
    pages_are_kept(group, @cursor, held, merged, before.buffers, after.held, after.buffers)
    shared_page_is_kept(
      group, @cursor, held, merged, before.shared_page, after.held, after.shared_page,
    )
    book_is_paid(group, held, after.held)
  }

  @cursor = proof_only(Entry { key: before.held[0].key, position: position + 1 })
}

// Has the run's buffer hold a page. The runs that share one only read it if it isn't there.
inline fn Merger.load(edit self, edit flash: Flash, edit inputs: [u8], run: Int, page: Int) {
  spec all = (old self).runs.on((old flash).pages())
  spec number = min(run, (old self).pass.buffers - 1)

  proved require @can_read(flash, inputs), run >= 0, 0 <= page < @runs.page_count()
  claim @can_read(flash, inputs) and flash.pages() == (old flash).pages()
  claim @runs.is_read_alone(old flash, flash)
  claim @buffers_in(inputs)
    == @buffers_in(old inputs).with_item_at(number, @buffers_in(inputs)[number])
  claim @runs.is_page_in(@buffers_in(inputs)[number], page, all)
  claim if run < @pass.buffers - 1 {
    flash.reads == old flash.reads + 1 and @shared_reader.held == old @shared_reader.held
  } else {
    flash.reads == old flash.reads + Int(old @shared_reader.held != page)
      and @shared_reader.held == page
  }

  size = @runs.buffer_size()
  proof chunk_is_at(inputs, size, number)
  edit input = inputs.chunk(min(run, @pass.buffers - 1), size)
  if run < @pass.buffers - 1 {
    @runs.read_page(edit flash, page, edit input)
  } else {
    @shared_reader.fetch(edit flash, edit input, page)
  }

  spec loaded = input[..]
  proof one_chunk_changes(old inputs, inputs, size, number, loaded)
}

inline fn Merger.buffer(self, inputs: [u8], run: Int) -> [u8] {
  spec number = min(run, @pass.buffers - 1)

  from inputs
  proved require run >= 0, @buffers_in(inputs).size == @pass.buffers
  claim result == @buffers_in(inputs)[number]

  inputs.chunk(min(run, @pass.buffers - 1), @runs.buffer_size())
}
