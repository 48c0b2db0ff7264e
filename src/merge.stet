// One pass that merges sorted runs into fewer and longer ones.
//
// An ordinary merge has a page buffer for each run. With fewer buffers than runs, the runs left
// over share the last one. The index still has each run's smallest remaining key, so a run's page
// is reread when its turn comes. That spends reads to merge many more runs for the same writes.

import ./books { BookList }
import ./flash { Flash, Positive }
import ./index { Index, entry_size }
import ./pages { Reader, Writer }

// Merges each `fan_in` neighboring runs, of `run_pages` pages each, through `buffers` input pages.
pub data Pass { run_pages: Positive, fan_in: Positive, buffers: Positive }

// The memory holds the input pages, an output page and then the index.
pub fn memory_needed(books: BookList, fan_in: Int, buffers: Int) -> Int {
  (buffers + 1) * books.buffer_size() + fan_in * entry_size(books.layout.key_size)
}

pub fn merge(edit flash: Flash, edit memory: [u8], runs: BookList, merged: BookList, pass: Pass) {
  output_at = pass.buffers * runs.buffer_size()
  entries_at = output_at + runs.buffer_size()

  var merger = Merger { runs, pass, shared_reader: Reader(runs), writer: Writer(merged, flash) }
  for first_page in 0..runs.page_count() by pass.fan_in * pass.run_pages {
    merger.merge_group(
      edit flash,
      edit memory[..output_at],
      edit memory[output_at..entries_at],
      edit memory[entries_at..],
      first_page,
    )
  }

  merger.writer.finish(edit flash, memory[output_at..entries_at])
}

type Merger { runs: BookList, pass: Pass, shared_reader: Reader, writer: Writer }

fn Merger.merge_group(
  edit self,
  edit flash: Flash,
  edit inputs: [u8],
  edit output: [u8],
  edit entries: [u8],
  first_page: Int,
) {
  layout = @runs.layout
  per_page = @runs.books_per_page()
  last_buffer = @pass.buffers - 1

  // An entry's position is that of its run's next record in the list.
  var index = Index(layout.key_size)
  for run in 0..min(@pass.fan_in, (@runs.page_count() - first_page).ceil_div(@pass.run_pages)) {
    page = first_page + run * @pass.run_pages
    edit input = inputs.chunk(min(run, last_buffer), output.size)
    @load(edit flash, edit input, run, page)
    index.add(edit entries, layout.key(input, 0), page * per_page)
  }

  while index.size > 0 {
    position = index.first_position(entries)
    page = position / per_page
    run = (page - first_page) / @pass.run_pages
    edit input = inputs.chunk(min(run, last_buffer), output.size)
    if run >= last_buffer { @shared_reader.fetch(edit flash, edit input, page) }

    var slot = position % per_page
    @writer.add(edit flash, edit output, layout.record(input, slot))

    run_end = min((first_page + (run + 1) * @pass.run_pages) * per_page, @runs.count)
    if position + 1 == run_end {
      index.remove_first(edit entries)
      continue
    }

    slot += 1
    if slot == per_page {
      @load(edit flash, edit input, run, page + 1)
      slot = 0
    }

    index.replace_first(edit entries, layout.key(input, slot), position + 1)
  }
}

// Reads a page of a run for the first time.
fn Merger.load(edit self, edit flash: Flash, edit input: [u8], run: Int, page: Int) {
  if run < @pass.buffers - 1 {
    @runs.read_page(edit flash, page, edit input)
  } else {
    @shared_reader.fetch(edit flash, edit input, page)
  }
}
