fn encode(numbers: [u32]) -> List<u8> {
  var sequence = List<u8>()
  for number in numbers { put(edit sequence, number) }
  sequence
}

test "the first and last number of each length, worked by hand" {
  expect encode([0, 239]) == [0, 239]
  expect encode([240, 4079]) == [240, 0, 255, 239]
  expect encode([4080, 65_519]) == [240, 240, 0, 255, 255, 239]
  expect encode([7920]) == [241, 240, 0]
}

test "decoding undoes encoding" (numbers: List<u32>) {
  expect decode(encode(numbers), 1 << 32) == numbers
  expect count(encode(numbers)) == numbers.size
}

test "a number that's cut short or too large is refused" {
  expect decode([1, 240], 1000) is none
  expect decode([240, 0], 240) is none
  expect decode([255, 255, 255, 255, 255, 255, 255, 255, 255, 0], 1 << 32) is none
}

// The code of each of the first three is the tail of the next one's.
table Sample | number: u32 {
  short      | 1
  medium     | 241
  long       | 4081
  other      | 2
}

test "a search finds what a scan of the numbers does" (
  samples: List<Sample>,
  first: Sample,
  second: Sample?,
) {
  numbers = samples.map(sample => sample.number)
  var wanted: List<u32> = [first.number]
  if second is some(sample) { wanted.push(sample.number) }

  var expected = List<Size>()
  for at in 0..numbers.size {
    if numbers[at..].first_items(wanted.size) == wanted { expected.push(at) }
  }

  expect find_all(encode(numbers), encode(wanted)) == expected
}
