// Lays a recipe out as words, each of which knows its line and its chain. A chain is as many
// syllables in a row as have only white space between them on one line, so a stretch is any short
// part of a chain.
import ./syllables

// A syllable and the gap that follows it. Lines count from 1, and chains from 0.
pub data Word { syllable: Str, gap: Str, line: Int, chain: Int }

pub data Layout { first_gap: Str, words: List<Word> }

// The text that some words make up, after this first gap.
pub spec fn joined(first_gap: Str, words: [Word]) -> [u8] {
  first_gap.bytes + words.flat_map(word => word.syllable.bytes + word.gap.bytes)
}

pub fn of(text: Str) -> Layout {
  claim joined(result.first_gap, result.words) == text.bytes

  pieces = syllables.split(text)
  var words = List<Word>(), line = 1 + pieces.first_gap.count("\n"), chain = 0
  for piece in pieces {
    invariant joined(pieces.first_gap, words) + _rest.rest.bytes == text.bytes

    words.push(Word { syllable: piece.syllable, gap: piece.gap, line, chain })
    if ends_chain(piece.gap) {
      line += piece.gap.count("\n")
      chain += 1
    }
  }

  Layout { first_gap: pieces.first_gap, words }
}

fn ends_chain(gap: Str) -> Bool {
  gap.chars.any(c => c == '\n' or not (c.is_space() or syllables.is_invisible(c)))
}
