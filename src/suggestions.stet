// Counts the accented spellings that a phrase was found with. A spelling is only ever cut out of a
// passage, and never put together from syllables that were seen apart.
import unicode
import ./book { Recipe }
import ./excerpt
import ./matcher { Match }
import ./sightings { Place, Sightings, SpellingCount }
import ./syllables

// Texts are counted just as they're written, so that each is tidied only once, at the end.
pub type Suggestions { seen: Map<Text, Sightings<Place>> = Map() }

pub fn Suggestions.new() -> Suggestions { Suggestions {} }

pub fn Suggestions.note(edit self, name: Str, recipe: Recipe, found: Match) {
  // Only a passage that has every typed mark, and adds one, may give a suggestion.
  proved require found.fit is :fuller

  var written = "{recipe.syllable(found.start)}"
  for at in found.start + 1..found.end {
    written.add(recipe.gap_before(at))
    written.add(recipe.syllable(at))
  }

  edit seen = @seen.get_or_insert_by(written, () => {
    Sightings { count: 0, first: Place { recipe: name, line: found.line } }
  })

  seen.count += 1
}

pub fn Suggestions.join(edit self, later: Suggestions) {
  for written, seen in later.seen { @add(written, seen) }
}

fn Suggestions.add(edit self, text: Str, seen: Sightings<Place>) {
  @seen.get_or_insert(text, Sightings { ..seen, count: 0 }).count += seen.count
}

// Returns the spellings from the commonest down, and in the order they were seen where they tie.
// Those that differ only in capitals, spacing, invisible characters or Unicode form count as one.
pub fn Suggestions.ranked(self) -> List<SpellingCount> {
  var tidied = Suggestions {}
  for written, seen in @seen { tidied.add(tidy(written), seen) }

  var ranked = tidied.seen.map((spelling, seen) => {
    SpellingCount { spelling, count: seen.count, first: seen.first }
  })

  ranked.sort_by_int(suggestion => -suggestion.count)
  ranked
}

// The capital of the Icelandic ð is often typed for Đ, and would look wrong in lower case.
pub fn tidy(written: Str) -> Text {
  var visible = ""
  for c in written.chars {
    if not syllables.is_invisible(c) { visible.push_char(c) }
  }

  unicode.nfc(unicode.lower(excerpt.on_one_line(visible).replace("\u{d0}", "Đ")))
}
