// A compressed sequence of numbers that can be searched without decoding it: an (s, c)-dense code.
//
// A byte below 240 ends a number, and the other 16 values lead up to one. So the 240 smallest
// numbers take one byte, the next 3,840 take two, and so on. A number is always written in the same
// way, and each byte says whether it ends one, so a run of numbers is found by looking for its
// bytes.

part proofs/dense

must only panic explicitly

const enders = 240
const leaders = 16

// The numbers that some bytes stand for. The claims below all speak of these.
pub spec fn numbers_in(bytes: [u8]) -> [Int] {
  claim result.size == bytes.count(byte => byte < enders)
  claim every number in result { number >= 0 }

  last = bytes.last() else return []
  before = bytes[..bytes.size - 1]
  if last < enders {
    numbers_in(before) + [lead_of(before) * enders + last]
  } else {
    numbers_in(before)
  }
}

// What the leading bytes at the end add up to.
spec fn lead_of(bytes: [u8]) -> Int {
  claim result >= 0 and (result == 0) == is_whole(bytes)

  if is_whole(bytes) { return 0 }
  lead_of(bytes[..bytes.size - 1]) * leaders + (bytes[bytes.size - 1] - enders + 1)
}

// The bytes don't stop inside a number.
pub spec fn is_whole(bytes: [u8]) -> Bool { bytes.size == 0 or bytes[bytes.size - 1] < enders }

pub spec fn occurs_at(numbers: [Int], wanted: [Int], place: Int) -> Bool {
  0 <= place <= numbers.size - wanted.size and numbers[place..place + wanted.size] == wanted
}

pub fn put(edit out: List<u8>, number: u32) {
  claim is_whole(out) and out.size > old out.size
  claim if is_whole(old out) { numbers_in(out) == numbers_in(old out) + [Int(number)] }

  proof code_reads_back(out, number)
  if number >= enders { put_leaders(edit out, number / enders) }
  out.push(u8(number % enders))
}

// Writes n in base 16 with the digits 1 to 16, so that no number has two spellings.
fn put_leaders(edit out: List<u8>, n: u32) {
  claim out == old out + leaders_for(n)

  start = out.size
  var rest = n
  while rest > 0 {
    invariant leaders_for(n) == leaders_for(rest) + out[start..].reversed()

    out.push(u8(enders + (rest - 1) % leaders))
    rest = (rest - 1) / leaders
  }

  out[start..].reverse()
}

// Returns how many numbers end within these bytes.
pub simd fn count(sequence: [u8]) -> Size { sequence.count(byte => byte < enders) }

// Returns none if the bytes stop inside a number, or if a number isn't below `limit`.
pub fn decode(sequence: [u8], limit: Size) -> List<u32>? {
  claim if result is some(numbers) {
    every number in numbers { number < limit }
  }

  claim if result is some(numbers) { numbers.map(number => Int(number)) == numbers_in(sequence) }
  claim (result is not none)
    == (is_whole(sequence)
      and every number in numbers_in(sequence) { number < min(limit, 1 << 32) })

  var numbers = List<u32>(), lead = u32(0)
  numbers.reserve(count(sequence))
  for at, byte in sequence {
    invariant lead == lead_of(sequence[..at])

    proof later_bytes_only_add(sequence, at + 1)
    if byte < enders {
      number = try u32.of(Int(lead) * enders + byte)
      if number >= limit { return none }
      numbers.push(number)
      lead = 0
    } else {
      lead = try u32.of(Int(lead) * leaders + (byte - enders + 1))
    }
  }

  if lead == 0 { numbers } else { none }
}

// Decoding undoes encoding, for any numbers. Nothing calls this, and it's only here to be proved.
pub fn reads_back(numbers: [u32]) -> Bool {
  claim result

  var sequence = List<u8>()
  for at, number in numbers {
    invariant is_whole(sequence) and numbers_in(sequence) == numbers[..at].map(each => Int(each))

    put(edit sequence, number)
  }

  decode(sequence, 1 << 32) == numbers
}

// Returns each place where the encoded `pattern` occurs, as a count of the numbers before it.
// Places may overlap.
pub fn find_all(sequence: [u8], pattern: [u8]) -> List<Size> {
  require not pattern.is_empty()
  proved require is_whole(pattern)

  // Searching the bytes gives just the places that a scan of the numbers would, once each.
  claim every place in result { occurs_at(numbers_in(sequence), numbers_in(pattern), place) }
  claim every place in 0..numbers_in(sequence).size {
    if occurs_at(numbers_in(sequence), numbers_in(pattern), place) {
      result.any(found => found == place)
    }
  } by {
    numbers_have_bytes(sequence, pattern, place)
  }

  claim every j in 0..result.size {
    every i in 0..j { result[i] < result[j] }
  }

  var places = List<Size>(), place: Size = 0, counted: Size = 0, start: Size = 0
  while sequence[start..].find_bytes(pattern) is some(distance) {
    invariant counted <= start <= sequence.size and place <= counted
    invariant place == numbers_in(sequence[..counted]).size
    invariant every found in places { occurs_at(numbers_in(sequence), numbers_in(pattern), found) }
    invariant every earlier in 0..start {
      if is_hit(sequence, pattern, earlier) {
        places.any(found => found == numbers_in(sequence[..earlier]).size)
      }
    }

    invariant every found in places { found <= place }
    invariant places.is_empty() or counted < start
    invariant every j in 0..places.size {
      every i in 0..j { places[i] < places[j] }
    }

    at = start + distance
    proof bytes_have_numbers(sequence, pattern, at)

    // After a leading byte, the pattern's first number would only be the tail of a larger one.
    if at == 0 or sequence[at - 1] < enders {
      place += count(sequence[counted..at])
      counted = at
      places.push(place)
    }

    start = at + 1
  }

  places
}
