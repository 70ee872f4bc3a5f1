// Finds a typed phrase in one recipe. The bare forms are looked for in the compressed bytes, and
// the accents are only unpacked for a recipe that has them.
import ./book { Book, Recipe, Streams }
import ./dense
import ./marks { Fit, Syllable }
import ./syllables

pub table BadPhrase | message: Str {
  empty             | "the phrase has no letters or digits to look for"
  stray_mark        | "the phrase has a mark that isn't on a letter"
}

pub type Typed = List<Syllable> where it.size > 0

// Punctuation is ignored. A mark with no letter can't be, since it would then match any other.
pub fn parse(phrase: Str) -> Typed {
  pieces = syllables.split(phrase)
  refuse_marks(pieces.first_gap)
  var typed = List<Syllable>()
  for piece in pieces {
    refuse_marks(piece.gap)
    typed.push(marks.read(piece.syllable))
  }

  if typed.is_empty() { fail BadPhrase.empty }
  typed
}

fn refuse_marks(gap: Str) {
  for c in gap.chars {
    if syllables.is_mark(c) { fail BadPhrase.stray_mark }
  }
}

// A phrase in the terms of one book.
pub type Phrase {
  pattern: List<u8>,        // its bare forms, as a recipe's stream would have them
  fits: List<List<Fit?>>,   // for each syllable, how it fits each spelling of its form
  is_marked: List<Bool>,    // whether each syllable was typed with a mark
  line_breaks: List<Size>,  // how many each of the book's gaps has
}
  claim dense.is_whole(@pattern)

// Returns none if the book doesn't have one of the bare forms.
pub fn Phrase.in_book(typed: Typed, book: Book) -> Phrase? {
  var pattern = List<u8>(), fits = List<List<Fit?>>()
  for syllable in typed {
    number = try book.forms.find_where(form => form.bare == syllable.bare)
    dense.put(edit pattern, u32(number))
    fits.push(book.forms[number].spellings.map(written => marks.fit(syllable, marks.read(written))))
  }

  is_marked = typed.map(syllable => not syllable.marks.is_empty())
  Phrase { pattern, fits, is_marked, line_breaks: book.gaps.map(gap => gap.count("\n")) }
}

// The syllables `start..end` of a recipe, which begin on `line`, counting from 1.
pub data Match { start: Size, end: Size, line: Int, fit: Fit }

pub fn Phrase.each_match(self, book: Book, streams: Streams, visit: fn(Recipe, Match)) {
  starts = dense.find_all(streams.bare, @pattern)
  if starts.is_empty() { return }

  recipe = book.unpack(streams)
  var line = 1, gaps_counted = 0
  for start in starts {
    fit = @fit_at(recipe, start) else continue
    for gap in recipe.gaps[gaps_counted..start + 1] { line += @line_breaks[gap] }
    gaps_counted = start + 1
    visit(recipe, Match { start, end: start + @fits.size, line, fit })
  }
}

// The bare forms at `start` have to be the phrase's.
fn Phrase.fit_at(self, recipe: Recipe, start: Size) -> Fit? {
  var adds_marks = false, keeps_marks = false, lacks_marks = false
  for i, fits in @fits {
    // A phrase may wrap onto the next line, but not run on into the next paragraph.
    if i > 0 and @line_breaks[recipe.gaps[start + i]] > 1 { return none }
    match try fits[recipe.spellings[start + i]] {
      :same => if @is_marked[i] { keeps_marks = true }
      :fuller => adds_marks = true
      :unmarked => lacks_marks = true
    }
  }

  if not lacks_marks {
    return if adds_marks { :fuller } else { :same }
  }

  // Someone who marked part of the phrase meant the rest to be bare: "cá kho" isn't "cá khô".
  if adds_marks or keeps_marks { none } else { :unmarked }
}
