// Remembers the smallest remaining key of each region or run, and which of them comes first.
//
// It's a binary heap in bytes that the caller lends to each call. An entry is a key and a position
// in the list. Equal keys come out by position, which is what makes every plan stable.

must only panic explicitly

part proofs/index

import ./chunks { chunk_is_at, chunks_of, one_chunk_changes }
import ./flash { Positive }
import ./keys
import ./order { Entry }

const position_size = 4

pub fn entry_size(key_size: Positive) -> Int { key_size + position_size }

pub type Index { pub readonly key_size: Positive, pub readonly size: Size = 0 }

// The index's entries, in no particular order but for the first.
pub spec fn Index.held(self, entries: [u8]) -> [Entry] {
  slots_in(entries, @key_size).first_items(@size)
}

// Whether these bytes are as the index left them.
pub spec fn Index.is_in(self, entries: [u8]) -> Bool {
  @size <= slots_in(entries, @key_size).size and is_heap(@held(entries))
}

pub spec fn entry_of(key: [u8], position: Int) -> Entry { Entry { key: big_endian(key), position } }

pub fn Index.new(key_size: Positive) -> Index {
  claim result.key_size == key_size and result.size == 0

  Index { key_size }
}

pub inline fn Index.first_key(self, entries: [u8]) -> [u8] {
  from entries
  require @size > 0
  proved require @is_in(entries)
  claim result.size == @key_size and big_endian(result) == @held(entries)[0].key

  @key(entries, 0)
}

pub inline fn Index.first_position(self, entries: [u8]) -> Int {
  spec held = @held(entries)

  require @size > 0
  proved require @is_in(entries)
  claim result == held[0].position

  @position(entries, 0)
}

pub proof fn first_is_least(index: Index, entries: [u8]) {
  spec held = index.held(entries)

  require index.is_in(entries)

  claim every entry in held { not entry.is_before(held[0]) }

  if index.size > 0 { root_is_least(held) }
}

pub fn Index.add(edit self, edit entries: [u8], key: [u8], position: Int) {
  spec added = entry_of(key, position)
  spec expected = (old self).held(old entries) + [added]

  proved require @is_in(entries), (@size + 1) * entry_size(@key_size) <= entries.size
  proved require key.size == @key_size, 0 <= position <= u32.max_value()
  claim @is_in(entries) and is_permutation(@held(entries), expected)
  claim @size == old @size + 1

  var slot = @size
  @size = slot + 1
  spec var heap = expected
  while slot > 0 {
    invariant slot < @size and heap == @held(entries).with_item_at(slot, added)
    invariant is_permutation(heap, expected) and may_rise(heap, slot)

    parent = (slot - 1) / 2
    if @comes_before(entries, parent, key, position) { break }
    @move(edit entries, parent, slot)
    proof rise(heap, slot)
    spec heap = heap.swapped(slot, parent)
    slot = parent
  }

  @put(edit entries, slot, key, position)
  prove @held(entries) == heap
}

pub fn Index.replace_first(self, edit entries: [u8], key: [u8], position: Int) {
  spec added = entry_of(key, position)
  spec expected = @held(old entries).with_item_at(0, added)

  require @size > 0
  proved require @is_in(entries), key.size == @key_size, 0 <= position <= u32.max_value()
  claim @is_in(entries) and is_permutation(@held(entries), expected)

  var slot = 0
  spec var heap = expected
  while 2 * slot + 1 < @size {
    invariant 0 <= slot < @size and heap == @held(entries).with_item_at(slot, added)
    invariant is_permutation(heap, expected) and may_sink(heap, slot)
    decreases @size - slot

    child = @first_child(entries, slot)
    if not @comes_before(entries, child, key, position) { break }
    @move(edit entries, child, slot)
    proof sink(heap, slot, child)
    spec heap = heap.swapped(slot, child)
    slot = child
  }

  @put(edit entries, slot, key, position)
  proof end_sinking(heap, slot)
  prove @held(entries) == heap
}

pub fn Index.remove_first(edit self, edit entries: [u8]) {
  spec before = (old self).held(old entries)

  require @size > 0
  proved require @is_in(entries)
  claim @is_in(entries) and is_permutation(@held(entries), before[1..])
  claim @size == old @size - 1

  @size -= 1
  if @size == 0 { return }

  proof slots_in_front(entries, @key_size, @size)
  proof slot_is_at(entries, @key_size, @size)
  end = @size * entry_size(@key_size)
  position = @position(entries, @size)
  @replace_first(edit entries[..end], entries[end..][..@key_size], position)
  proof slots_in_front(entries, @key_size, @size)
}

inline fn Index.key(self, entries: [u8], slot: Int) -> [u8] {
  from entries
  proved require 0 <= slot < slots_in(entries, @key_size).size
  claim result.size == @key_size and big_endian(result) == slots_in(entries, @key_size)[slot].key

  entries[slot * entry_size(@key_size)..][..@key_size]
}

inline fn Index.position(self, entries: [u8], slot: Int) -> Int {
  proved require 0 <= slot < slots_in(entries, @key_size).size
  claim result == slots_in(entries, @key_size)[slot].position and 0 <= result <= u32.max_value()

  proof slot_is_at(entries, @key_size, slot)
  entries.load_le32(slot * entry_size(@key_size) + @key_size)
}

// Whether the entry in `slot` comes before one with this key and position.
inline fn Index.comes_before(self, entries: [u8], slot: Int, key: [u8], position: Int) -> Bool {
  proved require 0 <= slot < slots_in(entries, @key_size).size, key.size == @key_size
  claim result == slots_in(entries, @key_size)[slot].is_before(entry_of(key, position))

  match keys.compare(@key(entries, slot), key) {
    :less => true
    :same => @position(entries, slot) < position
    :greater => false
  }
}

inline fn Index.first_child(self, entries: [u8], slot: Int) -> Int {
  proved require slot >= 0, 2 * slot + 1 < @size <= slots_in(entries, @key_size).size
  claim is_first_child(@held(entries), slot, result)

  left = 2 * slot + 1
  right = left + 1
  if right == @size { return left }
  left + Int(@comes_before(entries, right, @key(entries, left), @position(entries, left)))
}

inline fn Index.move(self, edit entries: [u8], source: Int, target: Int) {
  spec before = slots_in(old entries, @key_size)

  proved require 0 <= source < before.size, 0 <= target < before.size
  claim slots_in(entries, @key_size) == before.with_item_at(target, before[source])

  proof slot_is_at(entries, @key_size, source)
  size = entry_size(@key_size)
  entries.copy_items(source * size, target * size, size)
  proof one_slot_changes(
    old entries,
    entries,
    @key_size,
    target,
    (old entries)[source * size..][..size],
  )
}

inline fn Index.put(self, edit entries: [u8], slot: Int, key: [u8], position: Int) {
  spec before = slots_in(old entries, @key_size)

  proved require 0 <= slot < before.size, key.size == @key_size, 0 <= position <= u32.max_value()
  claim slots_in(entries, @key_size) == before.with_item_at(slot, entry_of(key, position))

  edit entry = entries.chunk(slot, entry_size(@key_size))
  entry[..@key_size].copy_from(key)
  entry.store_le32(@key_size, u32(position))
  spec written = entry[..]
  proof one_slot_changes(old entries, entries, @key_size, slot, written)
}
