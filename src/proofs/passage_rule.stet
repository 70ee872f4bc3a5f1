// What the rule promises to someone who searches.
part of passage_rule

// A mark that's typed is never matched to a different mark, anywhere in a phrase.
pub proof fn no_mark_is_mistaken(typed: [Term], recipe: Recipe, start: Int) {
  require passage_fit(typed, recipe, start) is not none

  claim every i, mine in typed {
    written_at(recipe, start + i).bare == mine.syllable.bare
      and not marks.clashes(mine.syllable, written_at(recipe, start + i))
  }

  // Either the passage has every mark that was typed, or it's set apart. Then it has none at all,
  // or each of its syllables has every typed mark or only typed marks.
  claim every i, mine in typed {
    theirs = written_at(recipe, start + i)
    match passage_fit(typed, recipe, start) {
      some(:unmarked) => theirs.marks.is_empty()
      some(:half_marked) =>
        marks.has_marks_of(theirs, mine.syllable) or marks.has_marks_of(mine.syllable, theirs)
      else => marks.has_marks_of(theirs, mine.syllable)
    }
  }

  // A half-marked passage is of neither other sort: it has a mark, and lacks one that was typed.
  claim if passage_fit(typed, recipe, start) == :half_marked {
    any i in 0..typed.size { not written_at(recipe, start + i).marks.is_empty() }
      and any i, mine in typed {
        marks.lacks_a_mark_of(written_at(recipe, start + i), mine.syllable)
      }
  }
}

// Words that only meet across a sentence's end are never a passage, of any sort.
pub proof fn no_chance_meeting(typed: [Term], recipe: Recipe, start: Int) {
  require passage_fit(typed, recipe, start) is not none

  claim every i in 1..typed.size {
    if any c in recipe.gap_before(start + i).chars { c is '.' | '!' | '?' | '…' } {
      typed[i].follows_stop
    }
  }
}

// A passage within one paragraph is a sure match, however many of its marks are left out, so long
// as any sentence's end in it was typed too.
pub proof fn marks_may_be_left_out(typed: [Term], recipe: Recipe, start: Int) {
  require 0 <= start <= recipe.size() - typed.size
  require every i in 1..typed.size { may_cross(typed[i], recipe, start + i) }
  require every i, mine in typed {
    written_at(recipe, start + i).bare == mine.syllable.bare
      and mine.syllable.marks.all(mark => written_at(recipe, start + i).marks.has(mark))
  }

  claim passage_fit(typed, recipe, start) is some(:same | :fuller)
}

// Nor is a passage lost because its writer left marks out, whichever they were, even if others
// were left out of the phrase's other syllables. A letter that's typed with two competing marks,
// which Vietnamese never has, is left out: to find just one would match it to the other.
pub proof fn marks_may_be_unwritten(typed: [Term], recipe: Recipe, start: Int) {
  require 0 <= start <= recipe.size() - typed.size
  require every i in 1..typed.size { may_cross(typed[i], recipe, start + i) }
  require every mine in typed { not marks.has_competing_marks(mine.syllable) }
  require every i, mine in typed {
    written_at(recipe, start + i).bare == mine.syllable.bare
      and (written_at(recipe, start + i).marks.all(mark => mine.syllable.marks.has(mark))
        or mine.syllable.marks.all(mark => written_at(recipe, start + i).marks.has(mark)))
  }

  claim passage_fit(typed, recipe, start) is not none
}
