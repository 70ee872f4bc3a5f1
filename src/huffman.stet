// A canonical Huffman code, for choosing among a few things that are ranked from the commonest
// down. Where there's only one thing to choose, that takes no bits at all.
import cursor/bits

// This many bits can be read with one load. A longer codeword would need a text of about a million
// million syllables.
const max_length = 56

pub type Length = Int where 0 <= it <= max_length

// How many codewords have 0 bits, how many have 1, and so on. Codewords are given out in numerical
// order, shortest first, so this is all that has to be saved.
pub data Code { per_length: List<u32> } where per_length.size <= max_length + 1

pub data Codeword { bits: Int, length: Length }

// Returns the code that takes the fewest bits for ranks that occur this often.
pub fn Code.for_counts(counts: [u32]) -> Code {
  // The leaves, rarest first, are followed by the joined nodes, which are made in order of weight
  // too. So the lightest node that's left is always at the front of one of those two runs.
  leaves = counts.size
  if leaves == 0 { return Code { per_length: [] } }
  var weights = counts.map(count => Int(count)).sorted()
  var parents = List.filled(2 * leaves - 1, 0)
  var next_leaf = 0, next_joined = leaves
  for node in leaves..2 * leaves - 1 {
    var weight = 0
    for _ in 0..2 {
      takes_leaf =
        next_leaf < leaves and (next_joined == node or weights[next_leaf] <= weights[next_joined])
      child = if takes_leaf { next_leaf } else { next_joined }
      if takes_leaf { next_leaf += 1 } else { next_joined += 1 }
      parents[child] = node
      weight += weights[child]
    }

    weights.push(weight)
  }

  var depths = List.filled(parents.size, 0)
  for node in reverse 0..parents.size - 1 { depths[node] = depths[parents[node]] + 1 }

  var per_length = List<u32>()
  for depth in depths[..leaves] {
    per_length.grow_to(depth + 1, 0)
    per_length[depth] += 1
  }

  Code { per_length }
}

// Returns the codeword of each rank.
pub fn Code.codewords(self) -> List<Codeword> {
  var codewords = List<Codeword>(), next = 0
  for length, count in @per_length {
    for _ in 0..count {
      codewords.push(Codeword { bits: next, length })
      next += 1
    }

    next *= 2
  }

  codewords
}

pub inline fn Codeword.write(self, edit out: bits.Writer) {
  if @length > 32 { out.put(@bits >> 32, @length - 32) }
  out.put(@bits, min(@length, 32))
}

// Reads one rank. Returns none if the bits run out, or aren't a codeword.
pub inline fn Code.read(self, edit input: bits.Reader) -> Int? {
  // `offset` is how far the bits read so far come after the first codeword of their length.
  var window = input.peek(), offset = 0, shorter = 0
  for length, count in @per_length {
    if offset < count {
      input.skip(length) catch _ { return none }
      return shorter + offset
    }

    shorter += count
    offset = 2 * (offset - count) + Int(window >> 63)
    window = window <<% 1
  }

  none
}
