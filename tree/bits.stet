// Counts and finds the set bits of a word, without a branch.

internal type Bit = Int where 0 <= it < 64

// The number of set bits below a bit, counted one at a time.
internal spec fn ones_below(word: u64, bit: Int) -> Int {
  opaque
  if bit <= 0 { 0 } else { ones_below(word, bit - 1) + Int(has_bit(word, bit - 1)) }
}

// A word with the lowest `count` bits set.
internal inline fn lowest(count: Int) -> u64 {
  require 0 <= count <= 64
  claim every bit in 0..64 { has_bit(result, bit) == (bit < count) }

  if count == 64 { u64.max_value() } else { (u64(1) << count) - 1 }
}

// The bits that two words both have.
internal inline fn both(word: u64, other: u64) -> u64 {
  claim every bit in 0..64 {
    has_bit(result, bit) == (has_bit(word, bit) and has_bit(other, bit))
  }

  word & other
}

// Clears the bits from `end` on.
internal inline fn only_below(word: u64, end: Int) -> u64 {
  require 0 <= end <= 64
  claim every bit in 0..64 { has_bit(result, bit) == (bit < end and has_bit(word, bit)) }

  word & lowest(end)
}

// Clears the bits below `start`.
internal inline fn only_from(word: u64, start: Bit) -> u64 {
  claim every bit in 0..64 {
    has_bit(result, bit) == (bit >= start and has_bit(word, bit))
  }

  word & ~lowest(start)
}

internal inline fn count_below(word: u64, bit: Int) -> Int {
  require 0 <= bit <= 64
  claim result == ones_below(word, bit)

  proof masking_counts(word, bit)
  (word & lowest(bit)).count_ones()
}

internal proof fn masking_counts(word: u64, bit: Int) {
  require 0 <= bit <= 64
  claim (word & lowest(bit)).count_ones() == ones_below(word, bit)

  if bit > 0 {
    masking_counts(word, bit - 1)
    one_more_bit(word, bit - 1)
  }
}

internal proof fn all_ones_are_below(word: u64) { claim word.count_ones() == ones_below(word, 64) }

internal proof fn ranks_rise(word: u64) {
  claim every high in 0..=64 {
    every low in 0..high {
      ones_below(word, low) + Int(has_bit(word, low)) <= ones_below(word, high)
    }
  }
}

proof fn one_more_bit(word: u64, bit: Int) {
  require 0 <= bit < 64
  claim (word & lowest(bit + 1)).count_ones()
    == (word & lowest(bit)).count_ones() + Int(has_bit(word, bit))
}

// Counts the clear bits between a bit and the set one below it. There has to be one.
internal inline fn clear_below(word: u64, bit: Bit) -> Int {
  claim every lower in 0..64 {
    if lower < bit and has_bit(word, lower) {
      lower < bit - result and has_bit(word, bit - result - 1)
    }
  }

  ((word <<% 1) <<% (63 - bit)).leading_zeros()
}

// Moves the bits from one on up by one, losing the highest, and puts a new bit in the gap.
internal inline fn inserted(word: u64, bit: Bit, is_set: Bool) -> u64 {
  claim every other in 0..64 {
    has_bit(result, other)
      == if other == bit { is_set } else { has_bit(word, other - Int(other > bit)) }
  }

  (word & lowest(bit)) | (u64(is_set) << bit) | ((word & ~lowest(bit)) <<% 1)
}

// Finds the set bit that has `rank` set bits below it.
internal inline fn nth_set(word: u64, rank: Bit) -> Bit {
  require rank < word.count_ones()
  claim has_bit(word, result) and ones_below(word, result) == rank
  claim never panics

  (shift, rank_in_byte) = find_byte(word, rank)
  byte = Int((word >> shift) & 255)
  bit = Int(nth_in_byte[byte][rank_in_byte])
  proof ones_of_a_byte(word, shift, bit)
  proof masking_counts(word, shift)
  shift + bit
}

// Returns the first bit of the byte that has that set bit, and its rank in that byte.
inline fn find_byte(word: u64, rank: Bit) -> (Int, Int) {
  require rank < word.count_ones()
  claim 0 <= result.0 <= 56 and result.0 % 8 == 0
  claim result.1 == rank - (word & lowest(result.0)).count_ones()
  claim 0 <= result.1 < ((word >> result.0) & 255).count_ones() <= 8
  claim never panics

  totals = running_totals(word)
  shift = first_byte_above(totals, rank)
  proof totals_around(word, totals, shift)
  proof one_more_byte(word, shift)
  (shift, rank - Int(((totals <<% 8) >> shift) & 255))
}

inline fn first_byte_above(totals: u64, rank: Bit) -> Int {
  proved require every byte in 0..8 { (totals >> (8 * byte)) & 255 <= 64 }
  proved require rank < (totals >> 56) & 255
  claim 0 <= result <= 56 and result % 8 == 0
  claim ((totals <<% 8) >> result) & 255 <= rank < (totals >> result) & 255 by bits
  claim never panics

  // This sets the top bit of each byte whose total is above the rank.
  passed = (totals + u64(127 - rank) * every_byte) & (every_byte << 7)
  passed.trailing_zeros() - 7
}

spec fn are_totals(word: u64, totals: u64) -> Bool {
  every byte in 0..8 {
    (totals >> (8 * byte)) & 255 == (word & lowest(8 * byte + 8)).count_ones()
  }
}

proof fn totals_around(word: u64, totals: u64, shift: Int) {
  require are_totals(word, totals), 0 <= shift <= 56, shift % 8 == 0
  claim ((totals <<% 8) >> shift) & 255 == (word & lowest(shift)).count_ones()
  claim (totals >> shift) & 255 == (word & lowest(shift + 8)).count_ones()

  spec byte = shift / 8
  prove (totals >> (8 * byte)) & 255 == (word & lowest(8 * byte + 8)).count_ones()
  if byte > 0 {
    prove (totals >> (8 * (byte - 1))) & 255 == (word & lowest(8 * (byte - 1) + 8)).count_ones()
    prove ((totals <<% 8) >> shift) & 255 == (totals >> (shift - 8)) & 255 by bits
  }
}

proof fn one_more_byte(word: u64, shift: Int) {
  require 0 <= shift <= 56, shift % 8 == 0
  claim (word & lowest(shift + 8)).count_ones()
    == (word & lowest(shift)).count_ones() + ((word >> shift) & 255).count_ones()

  masking_counts(word, shift)
  masking_counts(word, shift + 8)
  ones_of_a_byte(word, shift, 8)
}

proof fn ones_of_a_byte(word: u64, shift: Int, bit: Int) {
  require 0 <= shift <= 56, 0 <= bit <= 8
  claim ones_below(word, shift + bit)
    == ones_below(word, shift) + ones_below((word >> shift) & 255, bit)

  if bit > 0 {
    ones_of_a_byte(word, shift, bit - 1)
    bit_of_a_byte(word, shift, bit - 1)
  }
}

// Each byte of the result counts the bits in that byte of the word and the bytes below it.
inline fn running_totals(word: u64) -> u64 {
  claim are_totals(word, result)
  claim never panics

  pairs = word - ((word >> 1) & 0x5555_5555_5555_5555)
  nibbles = (pairs & 0x3333_3333_3333_3333) + ((pairs >> 2) & 0x3333_3333_3333_3333)
  ((nibbles + (nibbles >> 4)) & 0x0f0f_0f0f_0f0f_0f0f) *% every_byte
}

proof fn bit_of_a_byte(word: u64, shift: Int, bit: Int) {
  require 0 <= shift <= 56, 0 <= bit < 8
  claim has_bit(word, shift + bit) == has_bit((word >> shift) & 255, bit)
}

const every_byte: u64 = 0x0101_0101_0101_0101

type BitOfByte = u8 where it < 8

// The build tests every entry.
type ByteTable = [[BitOfByte; 8]; 256]
  where every byte in 0..256 {
    every rank in 0..8 { is_nth(byte, rank, it[byte][rank]) }
  }

fn is_nth(byte: Int, rank: Int, bit: BitOfByte) -> Bool {
  word = u64.wrap(byte)
  rank >= word.count_ones()
    or ((word >> bit) & 1 == 1 and (word & lowest(bit)).count_ones() == rank)
}

const nth_in_byte: ByteTable = set_bits_of_each_byte()

fn set_bits_of_each_byte() -> [[BitOfByte; 8]; 256] {
  var found = [[BitOfByte(0); 8]; 256]
  for byte in 0..256 {
    var rank = 0
    for bit in 0..8 {
      if (byte >> bit) & 1 == 0 { continue }
      found[byte][rank] = u8(bit)
      rank += 1
    }
  }

  found
}
