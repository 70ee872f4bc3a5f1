// Why a codeword reads back as its rank.
part of huffman

// The first codeword of this length, as a number.
spec fn first_of(per_length: [u32], length: Int) -> Int {
  claim result >= 0

  if length <= 0 { return 0 }
  2 * (first_of(per_length, length - 1) + (per_length.get(length - 1) else 0))
}

// The codewords of each of the first few lengths fit in that many bits.
spec fn has_room(per_length: [u32], lengths: Int) -> Bool {
  every length in 0..min(lengths, per_length.size) {
    first_of(per_length, length) + per_length[length] <= 1 << length
  }
}

// Returns none if these bits aren't a codeword.
spec fn rank_of(per_length: [u32], value: Int, length: Int) -> Int? {
  count = try per_length.get(length)
  offset = value - first_of(per_length, length)
  if 0 <= offset < count { per_length[..length].sum() + offset } else { none }
}

// A word's first few bits, as a number.
spec fn prefix(word: u64, length: Int) -> Int {
  claim result >= 0

  if length <= 0 or length > 64 { return 0 }
  2 * prefix(word, length - 1) + Int((word <<% (length - 1)) >> 63)
}

// An entry of the short table either defers to the long way, or has the codeword that its index
// starts with.
spec fn is_entry_for(per_length: [u32], index: Int, entry: u8) -> Bool {
  length = Int(entry) % 8
  entry == not_short
    or (length <= short_length
      and rank_of(per_length, index >> (short_length - length), length) == Int(entry) / 8)
}

proof fn short_prefixes(word: u64) {
  claim every length in 0..=short_length {
    prefix(word, length) == Int(word >> (64 - short_length)) >> (short_length - length)
  } by {
    unfold prefix 6
  }
}

proof fn longer_codewords_come_later(per_length: [u32], word: u64, shorter: Int, longer: Int) {
  require 0 <= shorter < longer < per_length.size <= 64
  require prefix(word, longer) >= first_of(per_length, longer)

  claim prefix(word, shorter) >= first_of(per_length, shorter) + per_length[shorter]

  if shorter < longer - 1 {
    longer_codewords_come_later(per_length, word, shorter, longer - 1)
  }
}

proof fn no_codeword_starts_another(per_length: [u32], word: u64, length: Int) {
  require per_length.size <= 64

  claim every other in 0..per_length.size {
    if rank_of(per_length, prefix(word, length), length) is not none
        and rank_of(per_length, prefix(word, other), other) is not none {
      other == length
    }
  } by {
    if other < length { longer_codewords_come_later(per_length, word, other, length) }
    if length < other { longer_codewords_come_later(per_length, word, length, other) }
  }
}
