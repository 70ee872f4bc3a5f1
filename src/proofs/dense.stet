// Why the dense code reads back, and why it can be searched as it is.
part of dense

// The bytes that `put` writes.
spec fn leaders_for(lead: Int) -> [u8] {
  if lead <= 0 { return [] }
  leaders_for((lead - 1) / leaders) + [u8.wrap(enders + (lead - 1) % leaders)]
}

spec fn code_for(number: Int) -> [u8] { leaders_for(number / enders) + [u8.wrap(number % enders)] }

spec fn encoded(numbers: [Int]) -> [u8] {
  last = numbers.last() else return []
  encoded(numbers[..numbers.size - 1]) + code_for(last)
}

// The pattern's bytes are at this offset, and a number starts there.
spec fn is_hit(sequence: [u8], pattern: [u8], at: Int) -> Bool {
  appears_at(sequence, pattern, at) and (at == 0 or sequence[at - 1] < enders)
}

proof fn leaders_read_back(before: [u8], lead: Int) {
  require is_whole(before), lead >= 0

  claim lead_of(before + leaders_for(lead)) == lead
  claim numbers_in(before + leaders_for(lead)) == numbers_in(before)

  if lead > 0 { leaders_read_back(before, (lead - 1) / leaders) }
}

proof fn code_reads_back(before: [u8], number: Int) {
  require number >= 0

  claim is_whole(before + code_for(number))
  claim if is_whole(before) {
    numbers_in(before + code_for(number)) == numbers_in(before) + [number]
  }

  if is_whole(before) { leaders_read_back(before, number / enders) }
}

proof fn all_read_back(numbers: [Int]) {
  require every number in numbers { number >= 0 }

  claim is_whole(encoded(numbers)) and numbers_in(encoded(numbers)) == numbers

  if numbers.last() is some(last) {
    all_read_back(numbers[..numbers.size - 1])
    code_reads_back(encoded(numbers[..numbers.size - 1]), last)
  }
}

// No numbers can be written in two ways.
proof fn has_one_spelling(bytes: [u8]) {
  claim bytes == encoded(numbers_in(bytes)) + leaders_for(lead_of(bytes))

  if bytes.size > 0 { has_one_spelling(bytes[..bytes.size - 1]) }
}

proof fn encodings_join(first: [Int], second: [Int]) {
  claim encoded(first + second) == encoded(first) + encoded(second)

  if second.size > 0 { encodings_join(first, second[..second.size - 1]) }
}

proof fn numbers_join(first: [u8], second: [u8]) {
  require is_whole(first)

  claim numbers_in(first + second) == numbers_in(first) + numbers_in(second)
  claim lead_of(first + second) == lead_of(second)

  if second.size > 0 { numbers_join(first, second[..second.size - 1]) }
}

// More bytes leave the numbers so far alone, and can only make an unfinished one larger.
proof fn later_bytes_only_add(bytes: [u8], at: Int) {
  require 0 <= at <= bytes.size

  claim numbers_in(bytes[..at]).is_prefix_of(numbers_in(bytes))
  claim lead_of(bytes[..at])
    <= (numbers_in(bytes).get(numbers_in(bytes[..at]).size) else lead_of(bytes))

  if at < bytes.size { later_bytes_only_add(bytes[..bytes.size - 1], at) }
}

// Where the bytes are found, so are the numbers.
proof fn bytes_have_numbers(sequence: [u8], pattern: [u8], at: Int) {
  require is_whole(pattern)

  claim if is_hit(sequence, pattern, at) {
    occurs_at(numbers_in(sequence), numbers_in(pattern), numbers_in(sequence[..at]).size)
  }

  if is_hit(sequence, pattern, at) {
    prove sequence == sequence[..at] + pattern + sequence[at + pattern.size..]
    numbers_join(sequence[..at], pattern)
    numbers_join(sequence[..at] + pattern, sequence[at + pattern.size..])
  }
}

// Where the numbers are, the bytes are found.
proof fn numbers_have_bytes(sequence: [u8], pattern: [u8], place: Int) {
  require is_whole(pattern), occurs_at(numbers_in(sequence), numbers_in(pattern), place)

  claim is_hit(sequence, pattern, encoded(numbers_in(sequence)[..place]).size)
  claim numbers_in(sequence[..encoded(numbers_in(sequence)[..place]).size]).size == place

  spec numbers = numbers_in(sequence)
  spec wanted = numbers_in(pattern)
  spec before = numbers[..place]
  spec after = numbers[place + wanted.size..]
  prove numbers == before + wanted + after

  // Both are the only spelling of their numbers, so the pattern's bytes are among the sequence's.
  has_one_spelling(sequence)
  has_one_spelling(pattern)  // It's whole, so it has no leading bytes left over.
  encodings_join(before + wanted, after)
  all_read_back(before)
}
