// Finds a typed phrase in one recipe. The bare forms are looked for in the compressed bytes, and
// the accents are only unpacked for a recipe that has them.
part proofs/matcher

import ./book { Book, Form, Recipe, Streams }
import ./dense
import ./marks { Fit, Syllable }
import ./passage_rule { breaks_before, may_cross, passage_fit, written_at }
import ./phrase { Term, Typed, ends_sentence, has_stop }

// What one of the book's gaps does to a search.
data GapEffect { line_breaks: Size, is_stop: Bool }

// A phrase may wrap onto the next line, but not run on into the next paragraph. It only runs on
// into the next sentence if it was typed that way.
fn GapEffect.cuts_off(self, next: Term) -> Bool {
  @line_breaks > 1 or (@is_stop and not next.follows_stop)
}

// A phrase in the terms of one book.
pub type Matcher {
  pub readonly typed: read Typed,
  pub readonly book: read Book,
  pattern: List<u8>,       // its bare forms, as a recipe's stream would have them
  fits: List<List<Fit?>>,  // for each syllable, how it fits each spelling of its form
  gaps: List<GapEffect>,   // in the order of the book's
}
  claim dense.is_whole(@pattern)
  claim dense.numbers_in(@pattern).size == @typed.size and @fits.size == @typed.size
  claim every i, number in dense.numbers_in(@pattern) {
    number < @book.forms.size and is_table_for(@fits[i], @typed[i].syllable, @book.forms[number])
  }
  claim @gaps.size == @book.gaps.size
  claim every i, gap in @book.gaps {
    @gaps[i].line_breaks == gap.count("\n") and @gaps[i].is_stop == has_stop(gap)
  }

spec fn is_table_for(fits: [Fit?], typed: Syllable, form: Form) -> Bool {
  form.bare == typed.bare
    and fits.size == form.spellings.size
    and every rank, spelling in form.spellings {
      fits[rank] == marks.fit(typed, marks.parts_of(spelling))
    }
}

// Returns none if the book doesn't have one of the bare forms.
pub fn Matcher.of(typed: Typed, book: Book) -> Matcher? {
  claim if result is some(matcher) { matcher.typed == typed and identical(matcher.book, book) }
  claim (result is none) == any term in typed {
    every form in book.forms { form.bare != term.syllable.bare }
  }

  var pattern = List<u8>(), fits = List<List<Fit?>>()
  for done, term in typed {
    invariant dense.is_whole(pattern)
      and dense.numbers_in(pattern).size == done
      and fits.size == done

    syllable = term.syllable
    number = try book.forms.find_where(form => form.bare == syllable.bare)
    dense.put(edit pattern, u32(number))
    fits.push(book.forms[number].spellings.map(written => marks.fit(syllable, marks.read(written))))
  }

  gaps =
    book.gaps.map(gap => GapEffect { line_breaks: gap.count("\n"), is_stop: ends_sentence(gap) })
  Matcher { typed, book, pattern, fits, gaps }
}

// The syllables `start..end` of a recipe, which begin on `line`, counting from 1.
pub data Match { start: Size, end: Size, line: Int, fit: Fit }

pub data Found { recipe: Recipe, matches: List<Match> }

// Returns none, without unpacking the recipe, if it doesn't have the phrase's bare forms.
pub fn Matcher.search(self, streams: Streams) -> Found? {
  claim if succeeds and result is some(found) {
    @book.unpack(streams) returns recipe and identical(found.recipe, recipe)
  }

  // Each match is a passage that fits, and is given once, in order, with its fit and its line.
  claim if succeeds and result is some(found) {
    every each in found.matches { is_right(each, @typed, found.recipe) }
      and every j in 0..found.matches.size {
        every i in 0..j { found.matches[i].start < found.matches[j].start }
      }
  }

  // No passage that fits is missed.
  claim if @book.is_indexed() and @book.unpack(streams) returns recipe {
    succeeds and every start in 0..recipe.size() {
      if passage_fit(@typed, recipe, start) is not none {
        result is some(found) and found.matches.any(each => each.start == start)
      }
    }
  }

  proof if @book.unpack(streams) returns recipe {
    prove every start in 0..recipe.size() {
      if @book.is_indexed() and passage_fit(@typed, recipe, start) is not none {
        dense.occurs_at(dense.numbers_in(streams.bare), dense.numbers_in(@pattern), start)
      }
    } by {
      fitting_passage_has_forms(self, recipe, start)
    }
  }

  starts = dense.find_all(streams.bare, @pattern)
  if starts.is_empty() { return none }

  recipe = @book.unpack(streams)
  var matches = List<Match>(), line = 1, gaps_counted = 0
  for done, start in starts {
    invariant every later in done..starts.size { gaps_counted <= starts[later] }
    invariant 0 <= gaps_counted <= recipe.size() and line == 1 + breaks_in(recipe, gaps_counted)
    invariant every each in matches { is_right(each, @typed, recipe) and each.start < gaps_counted }

    invariant every earlier in starts[..done] {
      if passage_fit(@typed, recipe, earlier) is not none {
        matches.any(each => each.start == earlier)
      }
    }

    fit = @fit_at(recipe, start) else continue
    for i, gap in recipe.gaps[gaps_counted..start + 1] {
      invariant line == 1 + breaks_in(recipe, gaps_counted + i)

      line += @gaps[gap].line_breaks
    }

    gaps_counted = start + 1
    matches.push(Match { start, end: start + @fits.size, line, fit })
  }

  Found { recipe, matches }
}

// The passage at `start` has the phrase's bare forms. Returns none if its marks rule it out, or a
// gap cuts it off.
fn Matcher.fit_at(self, recipe: Recipe, start: Size) -> Fit? {
  proved require identical(recipe.book, @book)
  proved require dense.occurs_at(
    recipe.forms.map(form => Int(form)),
    dense.numbers_in(@pattern),
    start,
  )
  claim result == passage_fit(@typed, recipe, start)

  prove every i in 0..@typed.size {
    @fits[i][recipe.spellings[start + i]] == syllable_fit(@typed, recipe, start, i)
  }

  // This is none until a syllable has a mark, either typed or written.
  var so_far: Fit? = none
  for i, fits in @fits {
    invariant every j in 0..i { syllable_fit(@typed, recipe, start, j) is not none }
    invariant every j in 1..i { may_cross(@typed[j], recipe, start + j) }

    // What `so_far` says of the syllables up to here: whether one has a written mark, whether one
    // lacks a typed mark, and if none does, whether one adds a mark.
    invariant (so_far is some(:same | :fuller | :half_marked))
      == any j in 0..i { not written_at(recipe, start + j).marks.is_empty() }
    invariant (so_far is some(:half_marked | :unmarked)) == any j in 0..i {
      syllable_fit(@typed, recipe, start, j) is some(:half_marked | :unmarked)
    }

    invariant if so_far is not some(:half_marked | :unmarked) {
      (so_far == :fuller) == any j in 0..i { syllable_fit(@typed, recipe, start, j) == :fuller }
    }

    if i > 0 and @gaps[recipe.gaps[start + i]].cuts_off(@typed[i]) { return none }
    fit = try fits[recipe.spellings[start + i]]

    // A syllable with no marks, typed or written, could be in a passage of any sort.
    if fit is :same and @typed[i].syllable.marks.is_empty() { continue }
    so_far = if so_far is some(before) { together(before, fit) } else { fit }
  }

  so_far else :same
}

// The fit of two parts of a passage, each of which has a mark that's typed or written.
table together(first: Fit, second: Fit) -> Fit {
  :same            | :same            => :same
  :same or :fuller | :same or :fuller => :fuller
  :unmarked        | :unmarked        => :unmarked
  _                | _                => :half_marked
}

spec fn syllable_fit(typed: [Term], recipe: Recipe, start: Int, i: Int) -> Fit? {
  require 0 <= i < typed.size and 0 <= start + i < recipe.size()

  marks.fit(typed[i].syllable, written_at(recipe, start + i))
}

// The line feeds in the first so many gaps.
spec fn breaks_in(recipe: Recipe, gaps: Int) -> Int {
  if gaps <= 0 {
    0
  } else {
    breaks_in(recipe, gaps - 1) + breaks_before(recipe, gaps - 1)
  }
}

spec fn is_right(found: Match, typed: [Term], recipe: Recipe) -> Bool {
  found.end == found.start + typed.size
    and passage_fit(typed, recipe, found.start) == found.fit
    and found.line == 1 + breaks_in(recipe, found.start + 1)
}
