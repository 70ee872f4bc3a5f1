part of phrase

// Why it's enough to look where the stream has the phrase's bare forms.
proof fn fitting_passage_has_forms(phrase: Phrase, recipe: Recipe, start: Int) {
  require identical(recipe.book, phrase.book), phrase.book.is_indexed()
  require passage_fit(phrase.typed, recipe, start) is not none

  claim dense.occurs_at(
    recipe.forms.map(form => Int(form)),
    dense.numbers_in(phrase.pattern),
    start,
  )

  prove every i in 0..phrase.typed.size {
    written_at(recipe, start + i).bare == phrase.typed[i].syllable.bare
  }
}

// Nothing is missed when `Phrase.in_book` gives up.
pub proof fn no_passage_lacks_a_form(typed: Typed, recipe: Recipe, start: Int) {
  require recipe.book.is_indexed(), passage_fit(typed, recipe, start) is not none

  claim if Phrase.in_book(typed, recipe.book) returns phrase { phrase is not none }
}
