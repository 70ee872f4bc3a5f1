// A canonical Huffman code, for choosing among a few things that are ranked from the commonest
// down. Where there's only one thing to choose, that takes no bits at all.
import cursor/bits

// This many bits can be read with one load. A longer codeword would need a text of about a million
// million syllables.
const max_length = 56

pub type Length = Int where 0 <= it <= max_length

// Nearly every codeword that's read is this short, and is looked up in a table with no branch to
// mispredict. An entry has the rank in its top five bits, and the length in the other three.
const short_length = 5
const not_short: u8 = 0xff

// `per_length` says how many codewords have 0 bits, how many have 1, and so on. Codewords are given
// out in numerical order, shortest first, so that's all that has to be saved.
pub type Code { per_length: List<u32>, short: [u8; 1 << short_length] }

pub Code is StandIn {
  fn stand_in(self) -> List<u32> { copy @per_length }
  fn from_stand_in(take per_length: List<u32>) -> Code? { Code.of(per_length) }
}

// Returns none if there's no room for that many codewords, or some are too long.
fn Code.of(take per_length: List<u32>) -> Code? {
  if per_length.size > max_length + 1 { return none }
  var short = [not_short; 1 << short_length], filled = 0, rank = 0, room = 1
  for length, count in per_length {
    if count > room { return none }
    room = 2 * (room - count)
    if length > short_length { continue }

    span = 1 << (short_length - length)
    for _ in 0..count {
      short[filled..filled + span].fill(u8((rank << 3) | length))
      filled += span
      rank += 1
    }
  }

  Code { per_length, short }
}

pub data Codeword { bits: Int, length: Length }

// Returns the code that takes the fewest bits for ranks that occur this often.
pub fn Code.for_counts(counts: [u32]) -> Code {
  // The leaves, rarest first, are followed by the joined nodes, which are made in order of weight
  // too. So the lightest node that's left is always at the front of one of those two runs.
  leaves = counts.size
  if leaves == 0 {
    return Code { per_length: [], short: [not_short; 1 << short_length] }
  }

  var weights = counts.map(count => Int(count)).sorted()
  var parents = List.filled(2 * leaves - 1, 0)
  var next_leaf = 0, next_joined = leaves
  for node in leaves..2 * leaves - 1 {
    var weight = 0
    for _ in 0..2 {
      takes_leaf =
        next_leaf < leaves and (next_joined == node or weights[next_leaf] <= weights[next_joined])
      child = if takes_leaf { next_leaf } else { next_joined }
      if takes_leaf { next_leaf += 1 } else { next_joined += 1 }
      parents[child] = node
      weight += weights[child]
    }

    weights.push(weight)
  }

  var depths = List.filled(parents.size, 0)
  for node in reverse 0..parents.size - 1 { depths[node] = depths[parents[node]] + 1 }

  var per_length = List<u32>()
  for depth in depths[..leaves] {
    per_length.grow_to(depth + 1, 0)
    per_length[depth] += 1
  }

  Code.of(per_length) else panic("no text is long enough to need such a codeword")
}

// Returns the codeword of each rank.
pub fn Code.codewords(self) -> List<Codeword> {
  var codewords = List<Codeword>(), next = 0
  for length, count in @per_length {
    for _ in 0..count {
      codewords.push(Codeword { bits: next, length })
      next += 1
    }

    next *= 2
  }

  codewords
}

pub inline fn Codeword.write(self, edit out: bits.Writer) {
  if @length > 32 { out.put(@bits >> 32, @length - 32) }
  out.put(@bits, min(@length, 32))
}

// Reads one rank. Returns none if the bits run out, or aren't a codeword.
pub inline fn Code.read(self, edit input: bits.Reader) -> Int? {
  entry = @short[Int(input.peek() >> (64 - short_length))]
  if entry == not_short { return @read_long(edit input) }
  input.skip(entry & 7) catch _ { return none }
  Int(entry >> 3)
}

fn Code.read_long(self, edit input: bits.Reader) -> Int? {
  // `offset` is how far the bits read so far come after the first codeword of their length.
  var window = input.peek(), offset = 0, shorter = 0
  for length, count in @per_length {
    if offset < count {
      input.skip(length) catch _ { return none }
      return shorter + offset
    }

    shorter += count
    offset = 2 * (offset - count) + Int(window >> 63)
    window = window <<% 1
  }

  none
}
