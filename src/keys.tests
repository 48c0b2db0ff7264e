test "the first byte that differs decides, wherever it is" {
  for size in 1..=25 {
    for at in 0..size {
      var low = List.filled(size, u8(7)), high = List.filled(size, u8(7))
      high[at] = 0x80
      low[at + 1..].fill(0xff)
      expect compare(low, high) == :less and compare(high, low) == :greater
      expect compare(low, low) == :same
    }
  }
}
