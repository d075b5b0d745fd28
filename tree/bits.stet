// Counts and finds the set bits of a word, without a branch.

pub type Bit = Int where 0 <= it < 64

// A word with the lowest `count` bits set.
pub inline fn lowest(count: Int) -> u64 {
  require 0 <= count <= 64

  if count == 64 { u64.max_value() } else { (u64(1) << count) - 1 }
}

pub inline fn count_below(word: u64, bit: Int) -> Int { (word & lowest(bit)).count_ones() }

// Counts the clear bits between a bit and the set one below it. There has to be one.
pub inline fn clear_below(word: u64, bit: Bit) -> Int {
  ((word <<% 1) <<% (63 - bit)).leading_zeros()
}

// Moves the bits from one on up by one, losing the highest, and puts a new bit in the gap.
pub inline fn inserted(word: u64, bit: Bit, is_set: Bool) -> u64 {
  (word & lowest(bit)) | (u64(is_set) << bit) | ((word & ~lowest(bit)) <<% 1)
}

// Finds the set bit that has `rank` set bits below it.
pub inline fn nth_set(word: u64, rank: Bit) -> Bit {
  require rank < word.count_ones()
  tested claim (word >> result) & 1 == 1 and count_below(word, result) == rank

  // Each byte of `totals` counts the bits in that byte of the word and the bytes below it.
  pairs = word - ((word >> 1) & 0x5555_5555_5555_5555)
  nibbles = (pairs & 0x3333_3333_3333_3333) + ((pairs >> 2) & 0x3333_3333_3333_3333)
  totals = ((nibbles + (nibbles >> 4)) & 0x0f0f_0f0f_0f0f_0f0f) *% every_byte

  // This sets the top bit of each byte whose total is above the rank.
  passed = (totals + u64(127 - rank) * every_byte) & (every_byte << 7)
  shift = passed.trailing_zeros() - 7
  rank_in_byte = rank - Int(((totals <<% 8) >> shift) & 255)
  shift + nth_in_byte[Int((word >> shift) & 255)][rank_in_byte]
}

const every_byte: u64 = 0x0101_0101_0101_0101

type BitOfByte = u8 where it < 8

const nth_in_byte: [[BitOfByte; 8]; 256] = set_bits_of_each_byte()

fn set_bits_of_each_byte() -> [[BitOfByte; 8]; 256] {
  var found = [[BitOfByte(0); 8]; 256]
  for byte in 0..256 {
    var rank = 0
    for bit in 0..8 {
      if (byte >> bit) & 1 == 0 { continue }
      found[byte][rank] = u8(bit)
      rank += 1
    }
  }

  found
}
