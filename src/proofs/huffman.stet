// Why a codeword reads back as its rank.
part of huffman

// The first codeword of this length, as a number.
spec fn first_of(per_length: [u32], length: Int) -> Int {
  claim result >= 0

  if length <= 0 { return 0 }
  2 * (first_of(per_length, length - 1) + (per_length.get(length - 1) else 0))
}

// The codewords of each of the first few lengths fit in that many bits.
spec fn has_room(per_length: [u32], lengths: Int) -> Bool {
  every length in 0..min(lengths, per_length.size) {
    first_of(per_length, length) + per_length[length] <= 1 << length
  }
}

// Returns none if these bits aren't a codeword.
spec fn rank_of(per_length: [u32], value: Int, length: Int) -> Int? {
  count = try per_length.get(length)
  offset = value - first_of(per_length, length)
  if 0 <= offset < count { per_length[..length].sum() + offset } else { none }
}

// A word's first few bits, as a number.
spec fn prefix(word: u64, length: Int) -> Int {
  claim result >= 0

  if length <= 0 or length > 64 { return 0 }
  2 * prefix(word, length - 1) + Int((word <<% (length - 1)) >> 63)
}

// An entry of the short table either defers to the long way, or has the codeword that its index
// starts with.
spec fn is_entry_for(per_length: [u32], index: Int, entry: u8) -> Bool {
  length = Int(entry) % 8
  entry == not_short
    or (length <= short_length
      and rank_of(per_length, index >> (short_length - length), length) == Int(entry) / 8)
}

proof fn short_prefixes(word: u64) {
  claim every length in 0..=short_length {
    prefix(word, length) == Int(word >> (64 - short_length)) >> (short_length - length)
  }
}

proof fn longer_codewords_come_later(per_length: [u32], word: u64, shorter: Int, longer: Int) {
  require 0 <= shorter < longer < per_length.size <= 64
  require prefix(word, longer) >= first_of(per_length, longer)

  claim prefix(word, shorter) >= first_of(per_length, shorter) + per_length[shorter]

  if shorter < longer - 1 {
    longer_codewords_come_later(per_length, word, shorter, longer - 1)
  }
}

proof fn no_codeword_starts_another(per_length: [u32], word: u64, length: Int) {
  require per_length.size <= 64

  claim every other in 0..per_length.size {
    if rank_of(per_length, prefix(word, length), length) is not none
        and rank_of(per_length, prefix(word, other), other) is not none {
      other == length
    }
  } by {
    if other < length { longer_codewords_come_later(per_length, word, other, length) }
    if length < other { longer_codewords_come_later(per_length, word, length, other) }
  }
}

spec fn bit_of(value: Int, place: Int) -> Int {
  Int(0 <= place < 64 and has_bit(u64.wrap(value), place))
}

// How many bits have been written.
spec fn Writer.size(self) -> Int { 8 * @bytes.size + @pending }

spec fn Writer.bit(self, at: Int) -> Int {
  if at < 8 * @bytes.size { bits.bit_at(@bytes, at) } else { bit_of(@word, @size() - 1 - at) }
}

// It has the bits that `before` had, and then the lowest bits of the value.
spec fn Writer.adds(self, before: Writer, value: Int, length: Int) -> Bool {
  @size() == before.size() + length
    and (every at in 0..before.size() { @bit(at) == before.bit(at) })
    and every at in before.size()..@size() { @bit(at) == bit_of(value, @size() - 1 - at) }
}

proof fn high_half(value: Int) {
  require Int.min_value() <= value <= Int.max_value()

  claim every place in 32..64 { bit_of(value, place) == bit_of(value >> 32, place - 32) }
}

proof fn word_takes_bits(before: u64, value: Int, length: Int, after: u64) {
  require 0 <= length <= 32
  require after == (before <<% length) | (u64.wrap(value) & ((u64(1) <<% length) -% 1))

  claim every place in 0..length { bit_of(after, place) == bit_of(value, place) }
  claim every place in length..64 { bit_of(after, place) == bit_of(before, place - length) }
}

// The added bytes are the first of the `count` bits that end the word.
proof fn bytes_take_bits(before: [u8], after: [u8], word: u64, count: Int) {
  require 0 <= count < 64, before.is_prefix_of(after), after.size <= before.size + 4
  require every i in 0..after.size - before.size {
    after[before.size + i] == u8.wrap(((word <<% (63 - count)) <<% 1) >> (56 - 8 * i))
  }

  claim every at in 0..8 * before.size { bits.bit_at(after, at) == bits.bit_at(before, at) }
  claim every at in 8 * before.size..min(8 * after.size, 8 * before.size + count) {
    bits.bit_at(after, at) == bit_of(word, 8 * before.size + count - 1 - at)
  } by {
    bit_of_byte(word, count, at / 8 - before.size, at % 8)
  }
}

proof fn bit_of_byte(word: u64, count: Int, byte: Int, bit: Int) {
  require 0 <= byte < 4, 0 <= bit < 8, 8 * byte + bit < count < 64

  claim Int(u8.wrap(((word <<% (63 - count)) <<% 1) >> (56 - 8 * byte)) >> (7 - bit)) % 2
    == bit_of(word, count - 1 - 8 * byte - bit) by bits
}

proof fn four_bytes(word: u64, left: Int) {
  require 0 <= left < 32

  claim every i in 0..4 {
    u8.wrap(u32.wrap(word >> left) >> (24 - 8 * i))
      == u8.wrap(((word <<% (31 - left)) <<% 1) >> (56 - 8 * i))
  } by bits
}

// How many bits the first few codewords take.
spec fn start_of(codewords: [Codeword], count: Int) -> Int {
  claim result >= 0

  if count <= 0 {
    0
  } else {
    start_of(codewords, count - 1) + (codewords.get(count - 1)?.length else 0)
  }
}

// If the bytes have a value's bits, then the word that's read there starts with that value.
proof fn prefix_is_codeword(
  word: u64,
  bytes: [u8],
  start: Int,
  value: Int,
  length: Int,
  done: Int,
) {
  require 0 <= done <= length <= max_length, 0 <= value < 1 << length
  require bits.word_matches(word, bytes, start, 57)
  require every at in start..start + length {
    bits.bit_at(bytes, at) == bit_of(value, start + length - 1 - at)
  }

  claim prefix(word, done) == value >> (length - done)

  if done > 0 {
    prefix_is_codeword(word, bytes, start, value, length, done - 1)
    prove Int((word <<% (done - 1)) >> 63) == Int(has_bit(word, 64 - done)) by bits
    prove value >> (length - done)
      == 2 * (value >> (length - done + 1)) + bit_of(value, length - done) by bits
  }
}
