// Reads a typed phrase into its syllables, and notes where it has a sentence's end.
import ./marks { Syllable }
import ./syllables

pub table BadPhrase | message: Str {
  empty             | "the phrase has no letters or digits to look for"
  stray_mark        | "the phrase has a mark that isn't on a letter"
}

// A typed syllable, and whether a sentence ends between it and the one before.
pub data Term { syllable: Syllable, follows_stop: Bool }

pub type Typed = List<Term> where it.size > 0

// Punctuation is ignored, except where it ends a sentence. A mark with no letter can't be, since it
// would then match any other.
pub fn parse(phrase: Str) -> Typed {
  pieces = syllables.split(phrase)
  refuse_marks(pieces.first_gap)
  var typed = List<Term>(), follows_stop = false
  for piece in pieces {
    refuse_marks(piece.gap)
    typed.push(Term { syllable: marks.read(piece.syllable), follows_stop })
    follows_stop = ends_sentence(piece.gap)
  }

  if typed.is_empty() { fail BadPhrase.empty }
  typed
}

fn refuse_marks(gap: Str) {
  for c in gap.chars {
    if syllables.is_mark(c) or is_loose_accent(c) { fail BadPhrase.stray_mark }
  }
}

// A keyboard gives these when an accent misses its letter. The plain ^ and ~ aren't among them,
// since messages often have "ngon^^" or "ngon~".
fn is_loose_accent(c: Char) -> Bool { c is '´' | '`' | 'ˆ' | '˜' | '˘' }

pub fn ends_sentence(gap: Str) -> Bool {
  claim result == has_stop(gap)

  gap.chars.any(c => c is '.' | '!' | '?' | '…')
}

pub spec fn has_stop(gap: Str) -> Bool {
  gap.chars.has('.') or gap.chars.has('!') or gap.chars.has('?') or gap.chars.has('…')
}
