// Remembers the smallest remaining key of each region or run, and which of them comes first.
//
// It's a binary heap in bytes that the caller lends to each call. An entry is a key and a position
// in the list. Equal keys come out by position, which is what makes every plan stable.

import ./flash { Positive }
import ./keys

const position_size = 4

pub fn entry_size(key_size: Positive) -> Int { key_size + position_size }

pub type Index { key_size: Positive, pub readonly size: Size = 0 }

pub fn Index.new(key_size: Positive) -> Index { Index { key_size } }

pub inline fn Index.first_key(self, entries: [u8]) -> [u8] {
  from entries
  require @size > 0

  @key(entries, 0)
}

pub inline fn Index.first_position(self, entries: [u8]) -> Int {
  require @size > 0

  @position(entries, 0)
}

pub fn Index.add(edit self, edit entries: [u8], key: [u8], position: Int) {
  var slot = @size
  @size += 1
  while slot > 0 {
    parent = (slot - 1) / 2
    if @comes_before(entries, parent, key, position) { break }
    @move(edit entries, parent, slot)
    slot = parent
  }

  @put(edit entries, slot, key, position)
}

pub fn Index.replace_first(self, edit entries: [u8], key: [u8], position: Int) {
  require @size > 0

  var slot = 0
  while 2 * slot + 1 < @size {
    child = @first_child(entries, slot)
    if not @comes_before(entries, child, key, position) { break }
    @move(edit entries, child, slot)
    slot = child
  }

  @put(edit entries, slot, key, position)
}

pub fn Index.remove_first(edit self, edit entries: [u8]) {
  require @size > 0

  @size -= 1
  if @size == 0 { return }

  end = @size * entry_size(@key_size)
  position = @position(entries, @size)
  @replace_first(edit entries[..end], entries[end..][..@key_size], position)
}

inline fn Index.key(self, entries: [u8], slot: Int) -> [u8] {
  from entries

  entries[slot * entry_size(@key_size)..][..@key_size]
}

inline fn Index.position(self, entries: [u8], slot: Int) -> Int {
  entries.load_le32(slot * entry_size(@key_size) + @key_size)
}

// Whether the entry in `slot` comes before one with this key and position.
inline fn Index.comes_before(self, entries: [u8], slot: Int, key: [u8], position: Int) -> Bool {
  match keys.compare(@key(entries, slot), key) {
    :less => true
    :same => @position(entries, slot) < position
    :greater => false
  }
}

inline fn Index.first_child(self, entries: [u8], slot: Int) -> Int {
  left = 2 * slot + 1
  right = left + 1
  if right == @size { return left }
  left + Int(@comes_before(entries, right, @key(entries, left), @position(entries, left)))
}

inline fn Index.move(self, edit entries: [u8], source: Int, target: Int) {
  size = entry_size(@key_size)
  entries.copy_items(source * size, target * size, size)
}

inline fn Index.put(self, edit entries: [u8], slot: Int, key: [u8], position: Int) {
  edit entry = entries.chunk(slot, entry_size(@key_size))
  entry[..@key_size].copy_from(key)
  entry.store_le32(@key_size, u32(position))
}
