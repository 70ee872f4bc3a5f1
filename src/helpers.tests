// Helpers that the tests of several modules share.
import unicode
import ./book { Book, Texts }
import ./packing

// The characters that have this property or general category, in Unicode's own ranges.
pub fn ranges_with(property: Str) -> List<List<Char>> {
  ends = unicode.property_ranges(property) else panic("Unicode has this property")
  ends.chunks(2).map(range => List.filled_by(range[1] - range[0] + 1, offset => {
    Char.of(u32(range[0] + offset)) else panic("it's a character")
  }))
}

pub fn chars_with(property: Str) -> Set<Char> {
  var chars = Set<Char>()
  for range in ranges_with(property) { chars.extend(range) }
  chars
}

// This text alone, under the name "a".
pub fn one_recipe(text: Str) -> Texts { Map.of_pairs([("a", "{text}")]) }

pub fn book_of(text: Str) -> Book { packing.pack(one_recipe(text)) }
