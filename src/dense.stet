// A compressed sequence of numbers that can be searched without decoding it: an (s, c)-dense code.
//
// A byte below 240 ends a number, and the other 16 values lead up to one. So the 240 smallest
// numbers take one byte, the next 3,840 take two, and so on. A number is always written in the same
// way, and each byte says whether it ends one, so a run of numbers is found by looking for its
// bytes.

must only panic explicitly

const enders = 240
const leaders = 16

pub fn put(edit out: List<u8>, number: u32) {
  if number >= enders { put_leaders(edit out, number / enders) }
  out.push(u8(number % enders))
}

// Writes n in base 16 with the digits 1 to 16, so that no number has two spellings.
fn put_leaders(edit out: List<u8>, n: u32) {
  start = out.size
  var rest = n
  while rest > 0 {
    out.push(u8(enders + (rest - 1) % leaders))
    rest = (rest - 1) / leaders
  }

  out[start..].reverse()
}

// Returns how many numbers end within these bytes.
pub simd fn count(sequence: [u8]) -> Size { sequence.count(byte => byte < enders) }

// Returns none if the bytes stop inside a number, or if a number isn't below `limit`.
pub fn decode(sequence: [u8], limit: Size) -> List<u32>? {
  claim if result is some(numbers) {
    every number in numbers { number < limit }
  }

  var numbers = List<u32>(), lead = u32(0)
  numbers.reserve(count(sequence))
  for byte in sequence {
    if byte < enders {
      number = try u32.of(Int(lead) * enders + byte)
      if number >= limit { return none }
      numbers.push(number)
      lead = 0
    } else {
      lead = try u32.of(Int(lead) * leaders + (byte - enders + 1))
    }
  }

  if lead == 0 { numbers } else { none }
}

// Returns each place where the encoded `pattern` occurs, as a count of the numbers before it.
// Places may overlap.
pub fn find_all(sequence: [u8], pattern: [u8]) -> List<Size> {
  require not pattern.is_empty()

  var places = List<Size>(), place: Size = 0, counted: Size = 0, start: Size = 0
  while sequence[start..].find_bytes(pattern) is some(distance) {
    invariant counted <= start <= sequence.size and place <= counted

    at = start + distance

    // After a leading byte, the pattern's first number would only be the tail of a larger one.
    if at == 0 or sequence[at - 1] < enders {
      place += count(sequence[counted..at])
      counted = at
      places.push(place)
    }

    start = at + 1
  }

  places
}
