part of matcher

// Why it's enough to look where the stream has the phrase's bare forms.
proof fn fitting_passage_has_forms(matcher: Matcher, recipe: Recipe, start: Int) {
  require identical(recipe.book, matcher.book), matcher.book.is_indexed()
  require passage_fit(matcher.typed, recipe, start) is not none

  claim dense.occurs_at(
    recipe.forms.map(form => Int(form)),
    dense.numbers_in(matcher.pattern),
    start,
  )

  prove every i in 0..matcher.typed.size {
    written_at(recipe, start + i).bare == matcher.typed[i].syllable.bare
  }
}

// Nothing is missed when `Matcher.of` gives up.
pub proof fn no_passage_lacks_a_form(typed: Typed, recipe: Recipe, start: Int) {
  require recipe.book.is_indexed(), passage_fit(typed, recipe, start) is not none

  claim if Matcher.of(typed, recipe.book) returns matcher { matcher is not none }
}
