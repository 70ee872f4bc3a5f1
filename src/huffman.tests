fn written(code: Code, ranks: [Int]) -> List<u8> {
  codewords = code.codewords()
  var out = Writer.new()
  for rank in ranks { out.write(codewords[rank]) }
  out.finish()
}

fn decodes(code: Code, ranks: [Int]) -> Bool {
  bytes = written(code, ranks)
  var input = bits.reader(bytes)
  ranks.all(rank => code.read(edit input) == rank) and input.remaining() < 8
}

test "a code, worked by hand" {
  code = Code.for_counts([9, 4, 2, 1])
  expect code.per_length == [0, 1, 1, 2]
  expect written(code, [0, 1, 2, 3]) == [0b0_10_110_11, 0b1_0000000]
}

test "the only choice takes no bits" {
  code = Code.for_counts([7])
  expect written(code, [0, 0, 0]).is_empty() and decodes(code, [0, 0, 0])
}

test "any ranks read back" (first: u32, others: List<u32>, picks: List<u8>) {
  counts = others + [first]
  expect decodes(Code.for_counts(counts), picks.map(pick => Int(pick) % counts.size))
}

// The least total is the sum of all the weights that are made by joining the two lightest.
test "no code would be shorter" (counts: List<u32>) {
  var weights = counts.map(count => Int(count)), least = 0
  while weights.size > 1 {
    weights.sort()
    joined = weights.remove(0) + weights.remove(0)
    least += joined
    weights.push(joined)
  }

  ranked = counts.sorted().reversed()
  var total = 0
  for rank, codeword in Code.for_counts(ranked).codewords() {
    total += Int(ranked[rank]) * codeword.length
  }

  expect total == least
}

test "codewords of over 32 bits read back" {
  var counts: List<u32> = [1, 1]
  for i in 2..46 { counts.push(counts[i - 1] + counts[i - 2]) }
  code = Code.for_counts(counts.reversed())
  expect code.per_length.size > 40
  expect decodes(code, List.filled_by(counts.size, rank => rank))
}

test "bits that run out or aren't a codeword are refused" {
  var empty = bits.reader([]), ones = bits.reader([0xff])
  expect Code.for_counts([1, 1]).read(edit empty) is none
  incomplete = try Code.of([0, 1])
  expect incomplete.read(edit ones) is none
}

test "a long codeword that's cut short is refused" {
  var input = bits.reader([0])
  nine_bits = try Code.of([0, 0, 0, 0, 0, 0, 0, 0, 0, 1])
  expect nine_bits.read(edit input) is none
}

test "an impossible code is refused" {
  expect Code.of([2]) is none and Code.of([0, 1, 3]) is none
  expect Code.of(List.filled(max_length + 2, u32(0))) is none
}
