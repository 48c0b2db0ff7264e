// The order of keys.

pub type Order = less | same | greater

// Compares keys as `<` does, eight bytes at a time, and tells all three outcomes apart in one pass.
pub inline fn compare(a: [u8], b: [u8]) -> Order {
  require a.size == b.size
  tested claim result == if a < b { Order.less } else if a == b { :same } else { :greater }

  size = a.size
  if size < 8 {
    for at in 0..size {
      if a[at] != b[at] { return order_of(a[at], b[at]) }
    }

    return :same
  }

  var at = 0
  while at < size - 8 and a.load_be64(at) == b.load_be64(at) { at += 8 }

  // The last word may overlap bytes that were already found to be equal.
  word_at = min(at, size - 8)
  order_of(a.load_be64(word_at), b.load_be64(word_at))
}

inline fn order_of(a: u64, b: u64) -> Order {
  if a < b { :less } else if a == b { :same } else { :greater }
}
