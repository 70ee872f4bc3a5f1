// A canonical Huffman code, for choosing among a few things that are ranked from the commonest
// down. Where there's only one thing to choose, that takes no bits at all.
part proofs/huffman

import cursor/bits

// This many bits can be read with one load. A longer codeword would need a text of about a million
// million syllables.
const max_length = 56

pub type Length = Int where 0 <= it <= max_length

// Nearly every codeword that's read is this short, and is looked up in a table with no branch to
// mispredict. An entry has the rank in its top five bits, and the length in the other three.
const short_length = 5
const not_short: u8 = 0xff

// `per_length` says how many codewords have 0 bits, how many have 1, and so on. Codewords are given
// out in numerical order, shortest first, so that's all that has to be saved.
pub type Code { per_length: List<u32>, short: [u8; 1 << short_length] }
  claim @per_length.size <= max_length + 1 and has_room(@per_length, @per_length.size)
  claim every index in 0..1 << short_length { is_entry_for(@per_length, index, @short[index]) }

// Whether this is the rank's codeword.
pub spec fn Code.gives(self, rank: Int, codeword: Codeword) -> Bool {
  rank_of(@per_length, codeword.bits, codeword.length) == rank
}

pub Code is StandIn {
  fn stand_in(self) -> List<u32> { copy @per_length }
  fn from_stand_in(take per_length: List<u32>) -> Code? { Code.of(per_length) }
}

// Returns none if there's no room for that many codewords, or some are too long.
fn Code.of(take per_length: List<u32>) -> Code? {
  claim if result is some(code) { code.per_length == per_length }

  if per_length.size > max_length + 1 { return none }
  var short = [not_short; 1 << short_length], filled = 0, rank = 0, room = 1
  for length, count in per_length {
    invariant has_room(per_length, length) and room == (1 << length) - first_of(per_length, length)
    invariant if length <= short_length {
      rank == per_length[..length].sum()
        and filled == first_of(per_length, length) * (1 << (short_length - length))
        and 0 <= rank <= filled
    }

    if count > room { return none }
    room = 2 * (room - count)
    if length > short_length { continue }

    span = 1 << (short_length - length)
    for done in 0..count {
      invariant rank == per_length[..length].sum() + done and 0 <= rank <= filled
      invariant filled == (first_of(per_length, length) + done) * span
      invariant every index in 0..1 << short_length {
        is_entry_for(per_length, index, short[index])
      }

      prove every index in filled..filled + span {
        is_entry_for(per_length, index, u8.wrap((rank << 3) | length))
      } by {
        cases length
      }

      short[filled..filled + span].fill(u8((rank << 3) | length))
      filled += span
      rank += 1
    }
  }

  Code { per_length, short }
}

pub data Codeword { bits: Int, length: Length }

// Returns the code that takes the fewest bits for ranks that occur this often.
pub fn Code.for_counts(counts: [u32]) -> Code {
  // Every rank gets a codeword.
  claim result.per_length.sum() == counts.size

  // The leaves, rarest first, are followed by the joined nodes, which are made in order of weight
  // too. So the lightest node that's left is always at the front of one of those two runs.
  leaves = counts.size
  if leaves == 0 {
    return Code { per_length: [], short: [not_short; 1 << short_length] }
  }

  var weights = counts.map(count => Int(count)).sorted()
  var parents = List.filled(2 * leaves - 1, 0)
  var next_leaf = 0, next_joined = leaves
  for node in leaves..2 * leaves - 1 {
    var weight = 0
    for _ in 0..2 {
      takes_leaf =
        next_leaf < leaves and (next_joined == node or weights[next_leaf] <= weights[next_joined])
      child = if takes_leaf { next_leaf } else { next_joined }
      if takes_leaf { next_leaf += 1 } else { next_joined += 1 }
      parents[child] = node
      weight += weights[child]
    }

    weights.push(weight)
  }

  var depths = List.filled(parents.size, 0)
  for node in reverse 0..parents.size - 1 { depths[node] = depths[parents[node]] + 1 }

  var per_length = List<u32>()
  for done, depth in depths[..leaves] {
    invariant per_length.sum() == done

    per_length.grow_to(depth + 1, 0)
    per_length[depth] += 1
  }

  Code.of(per_length) else panic("no text is long enough to need such a codeword")
}

// Returns the codeword of each rank.
pub fn Code.codewords(self) -> List<Codeword> {
  claim result.size == @per_length.sum()
  claim every rank, codeword in result { @gives(rank, codeword) }

  var codewords = List<Codeword>(), next = 0
  for length, count in @per_length {
    invariant next == first_of(@per_length, length)
      and codewords.size == @per_length[..length].sum()

    for done in 0..count {
      invariant next == first_of(@per_length, length) + done
      invariant codewords.size == @per_length[..length].sum() + done

      // Each codeword so far is read back as its own rank.
      invariant every rank, codeword in codewords { @gives(rank, codeword) }

      codewords.push(Codeword { bits: next, length })
      next += 1
    }

    next *= 2
  }

  codewords
}

// This is a bits.Writer whose fields the claims can name. `word` ends with the `pending` bits that
// aren't in `bytes` yet.
pub type Writer { bytes: List<u8> = [], word: u64 = 0, pending: Int = 0 } where 0 <= pending < 32

pub fn Writer.new() -> Writer { Writer {} }

pub inline fn Writer.write(edit self, codeword: Codeword) {
  claim @adds(old self, codeword.bits, codeword.length)

  proof high_half(codeword.bits)
  if codeword.length > 32 { @put(codeword.bits >> 32, codeword.length - 32) }
  @put(codeword.bits, min(codeword.length, 32))
}

inline fn Writer.put(edit self, value: Int, length: Int) {
  require 0 <= length <= 32
  claim @adds(old self, value, length)

  bits.append(edit @bytes, edit @word, edit @pending, u64.wrap(value), length)
  proof word_takes_bits(old @word, value, length, @word)
  proof if @bytes.size > old @bytes.size {
    prove every i in 0..4 {
      @bytes[old @bytes.size + i] == u8.wrap(u32.wrap(@word >> @pending) >> (24 - 8 * i))
    } by {
      cases i
    }

    four_bytes(@word, @pending)
  }

  proof bytes_take_bits(old @bytes, @bytes, @word, old @pending + length)
}

pub fn Writer.finish(take self) -> List<u8> {
  claim result.size == (@size() + 7) / 8
  claim every at in 0..@size() { bits.bit_at(result, at) == @bit(at) }

  Writer { bytes, word, pending } = take self
  spec before = bytes
  var out = take bytes, last = word, count = pending
  bits.pad(edit out, edit last, edit count)
  proof bytes_take_bits(before, out, word, pending)
  out
}

// Reads one rank. Returns none if the bits run out, or aren't a codeword.
pub inline fn Code.read(self, edit input: bits.Reader) -> Int? {
  claim reads(@per_length, old input, input, result)

  entry = @short[Int(input.peek() >> (64 - short_length))]
  proof short_prefixes(input.peek())
  proof no_codeword_starts_another(@per_length, input.peek(), entry & 7)
  if entry == not_short { return @read_long(edit input) }
  input.skip(entry & 7) catch _ { return none }
  Int(entry >> 3)
}

fn Code.read_long(self, edit input: bits.Reader) -> Int? {
  claim reads(@per_length, old input, input, result)

  spec whole = input.peek()

  // `offset` is how far the bits read so far come after the first codeword of their length.
  var window = input.peek(), offset = 0, shorter = 0
  for length, count in @per_length {
    invariant window == whole <<% length and shorter == @per_length[..length].sum()
    invariant 0 <= offset and offset == prefix(whole, length) - first_of(@per_length, length)
    invariant every earlier in 0..length {
      rank_of(@per_length, prefix(whole, earlier), earlier) is none
    }

    if offset < count {
      proof no_codeword_starts_another(@per_length, whole, length)
      input.skip(length) catch _ { return none }
      return shorter + offset
    }

    shorter += count
    offset = 2 * (offset - count) + Int(window >> 63)
    window = window <<% 1
  }

  none
}

// Any ranks that are written in a code are read back, with less than a byte left over. Nothing
// calls this, and it's only here to be proved.
pub fn reads_back(counts: [u32], ranks: [Size]) -> Bool {
  require every rank in ranks { rank < counts.size }
  claim result

  code = Code.for_counts(counts)
  codewords = code.codewords()
  spec written = ranks.map(rank => codewords[rank])
  var out = Writer.new()
  for done, rank in ranks {
    invariant out.size() == start_of(written, done)
    invariant every i in 0..done {
      every at in start_of(written, i)..start_of(written, i + 1) {
        out.bit(at) == bit_of(written[i].bits, start_of(written, i + 1) - 1 - at)
      }
    }

    out.write(codewords[rank])
  }

  bytes = out.finish()
  var input = bits.reader(bytes)
  for done, rank in ranks {
    invariant input.position == start_of(written, done)

    proof prefix_is_codeword(
      input.peek(),
      bytes,
      input.position,
      written[done].bits,
      written[done].length,
      written[done].length,
    )
    if code.read(edit input) != rank { return false }
  }

  input.remaining() < 8
}

// If the input starts with a rank's whole codeword, that rank is read, and the input is moved past
// it.
spec fn reads(per_length: [u32], before: bits.Reader, after: bits.Reader, read_rank: Int?) -> Bool {
  every length in 0..per_length.size {
    if length <= before.remaining()
        and rank_of(per_length, prefix(before.peek(), length), length) is some(rank) {
      read_rank == rank and after.position == before.position + length
    }
  }
}
