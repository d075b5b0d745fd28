fn expect_each_bit_is_found(word: u64) {
  var rank = 0, previous = 0
  for bit in 0..64 {
    expect count_below(word, bit) == rank
    if (word >> bit) & 1 == 0 { continue }
    expect nth_set(word, rank) == bit
    if rank > 0 { expect clear_below(word, bit) == bit - previous - 1 }
    (rank, previous) = (rank + 1, bit)
  }

  expect word & lowest(64) == word
}

test "each set bit is found by its rank" (word: u64) { expect_each_bit_is_found(word) }

test "a bit is found in every byte, whether the others are empty or full" {
  for byte in 0..256 {
    for shift in 0..64 by 8 {
      expect_each_bit_is_found(u64(byte) << shift)
      expect_each_bit_is_found(~(u64(byte) << shift))
    }
  }
}

test "an inserted bit moves the higher ones up" (word: u64, at: Bit, is_set: Bool) {
  result = inserted(word, at, is_set)
  for bit in 0..64 {
    expected = if bit == at { u64(is_set) } else { (word >> (bit - Int(bit > at))) & 1 }
    expect (result >> bit) & 1 == expected
  }
}
