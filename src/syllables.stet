// Splits text into syllables and the gaps between them.
//
// A syllable is a run of letters with their marks, or a run of digits, so "2muỗng" has two. A gap
// is whatever lies between, and may be empty. A text is a gap, and then any number of syllables
// that each have a gap after them. An invisible character, such as a soft hyphen, goes with what
// comes before it, so it never ends a syllable or starts one.
import unicode

type Kind = letter | digit | mark | invisible | other

// A syllable and the gap that follows it.
pub data Piece { syllable: Str, gap: Str }

pub type Pieces { pub readonly first_gap: Str, pub readonly rest: Str }
  claim @rest.is_empty() or kind_at(@rest, 0).0 is :letter | :digit

pub fn split(text: Str) -> Pieces {
  claim result.first_gap + result.rest == text

  end = gap_end(text, 0)
  Pieces { first_gap: text[..end], rest: text[end..] }
}

pub Pieces is Iterator {
  fn next(edit self) -> Piece? {
    claim (result is none) == (old @rest).is_empty()
    claim if result is some(piece) { old @rest == piece.syllable + piece.gap + @rest }

    // Lines are counted in the gaps alone.
    claim if result is some(piece) {
      not piece.syllable.is_empty() and not piece.syllable.bytes.has('\n')
    }

    text = @rest
    if text.is_empty() { return none }
    middle = syllable_end(text)
    end = gap_end(text, middle)
    @rest = text[end..]
    Piece { syllable: text[..middle], gap: text[middle..end] }
  }
}

// The pieces of any text join up to make it again. Nothing calls this, and it's only here to be
// proved.
pub fn reads_back(text: Str) -> Bool {
  claim result

  pieces = split(text)
  var joined = "{pieces.first_gap}"
  for piece in pieces {
    joined.add(piece.syllable)
    joined.add(piece.gap)
  }

  joined == text
}

pub fn any_in(text: Str) -> Bool { gap_end(text, 0) < text.size }

pub fn is_number(syllable: Str) -> Bool { kind_at(syllable, 0).0 is :digit }

// Whether c is a visible mark that's written as a character of its own, after its letter.
pub fn is_mark(c: Char) -> Bool { kind_of(c) is :mark }

pub fn is_invisible(c: Char) -> Bool { kind_of(c) is :invisible }

fn syllable_end(text: Str) -> Size {
  if kind_at(text, 0).0 is :digit { return run_end(text, 0, kind => kind is :digit) }
  run_end(text, 0, kind => kind is :letter | :mark)
}

fn gap_end(text: Str, start: Size) -> Size { run_end(text, start, kind => kind is :other | :mark) }

inline fn run_end(text: Str, start: Size, belongs: fn(Kind) -> Bool) -> Size {
  var at = start
  while at < text.size {
    (kind, size) = kind_at(text, at)
    if not (belongs(kind) or kind is :invisible) { break }
    at += size
  }

  at
}

// Returns the kind of the character that starts at this offset, and its size in bytes.
inline fn kind_at(text: Str, at: Size) -> (Kind, Size) {
  byte = text.bytes[at]
  if byte.is_letter() { return (:letter, 1) }
  if byte < 0x80 {
    return (if byte.is_digit() { :digit } else { :other }, 1)
  }

  (c, size) = text.bytes.decode_char(at) else panic("the offset is at the start of a character")
  (kind_of(c), size)
}

fn kind_of(c: Char) -> Kind {
  // Unicode counts the emoji ℹ as a letter, and the frame of a keycap emoji as a mark.
  if c is '\u{2139}' | '\u{20e3}' { return :other }
  match unicode.category(c) {
    :uppercase_letter | :lowercase_letter | :titlecase_letter => :letter
    :modifier_letter => if is_spacing_accent(c) { :other } else { :letter }
    :decimal_number | :letter_number | :other_number => :digit
    _ if unicode.is_default_ignorable(c) => :invisible
    :other_letter => :letter
    :nonspacing_mark | :spacing_mark | :enclosing_mark => :mark
    else => :other
  }
}

// Unicode counts some of these as letters, such as ˆ and the apostrophe ʼ. The five that are left
// out are raised letters, and U+0374 is just another form of U+02B9.
fn is_spacing_accent(c: Char) -> Bool {
  c is '\u{2b9}'..='\u{2df}' | '\u{2e5}'..='\u{2ff}' | '\u{374}'
}
