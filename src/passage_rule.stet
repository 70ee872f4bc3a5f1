// The rule for which passages a phrase finds, and of which sort. It compares each typed syllable
// with the text that the recipe shows in that place, and knows nothing of forms or codes.
//
// None of this runs. matcher.stet is proved to follow it, so keep the two from sharing code.
part proofs/passage_rule

import ./book { Recipe }
import ./marks { Fit, Syllable }
import ./phrase { Term, has_stop }

// Returns none if the phrase doesn't find the passage that begins at `start`.
pub spec fn passage_fit(typed: [Term], recipe: Recipe, start: Int) -> Fit? {
  if start < 0 or start + typed.size > recipe.size() { return none }
  if any i in 1..typed.size { not may_cross(typed[i], recipe, start + i) } { return none }
  if every i, mine in typed {
    marks.fit(mine.syllable, written_at(recipe, start + i)) == :same
  } {
    return :same
  }

  if every i, mine in typed {
    marks.fit(mine.syllable, written_at(recipe, start + i)) is some(:same | :fuller)
  } {
    return :fuller
  }

  is_bare = every i, mine in typed {
    written_at(recipe, start + i) == Syllable { bare: mine.syllable.bare, marks: [] }
  }

  if is_bare { return :unmarked }
  if every i, mine in typed {
    marks.fit(mine.syllable, written_at(recipe, start + i)) is not none
  } {
    return :half_marked
  }

  none
}

// Whether a passage may go on to the syllable at `at`, for which `next` was typed.
pub spec fn may_cross(next: Term, recipe: Recipe, at: Int) -> Bool {
  breaks_before(recipe, at) <= 1 and (next.follows_stop or not has_stop_before(recipe, at))
}

pub spec fn has_stop_before(recipe: Recipe, at: Int) -> Bool {
  0 <= at <= recipe.size() and has_stop(recipe.gap_before(at))
}

pub spec fn written_at(recipe: Recipe, at: Int) -> Syllable {
  require 0 <= at < recipe.size()

  marks.parts_of(recipe.syllable(at))
}

pub spec fn breaks_before(recipe: Recipe, at: Int) -> Int {
  if 0 <= at <= recipe.size() { recipe.gap_before(at).count("\n") } else { 0 }
}
