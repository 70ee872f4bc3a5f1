// Shows a match with the words around it, as one line that's safe to print.
import printf
import unicode
import ./book { Recipe }
import ./matcher { Match }

// How many syllables are shown on each side. A message may be one very long line.
const context = 8

pub fn around(recipe: Recipe, found: Match) -> Text {
  var first = found.start, end = found.end
  while first > max(found.start - context, 0) and not recipe.gap_before(first).has('\n') {
    first -= 1
  }

  while end < min(found.end + context, recipe.size()) and not recipe.gap_before(end).has('\n') {
    end += 1
  }

  var text = "{opening(recipe, first)}"
  for at in first..end {
    if at > first { text.add(recipe.gap_before(at)) }
    if at == found.start { text.push('[') }
    text.add(recipe.syllable(at))
    if at == found.end - 1 { text.push(']') }
  }

  text.add(closing(recipe, end))
  on_one_line(text)
}

// What the line has before this syllable, or an ellipsis if that includes other syllables.
fn opening(recipe: Recipe, first: Int) -> Str {
  gap = recipe.gap_before(first)
  gap.cut_last('\n').1 else if first == 0 { gap.trim_prefix("\u{feff}") } else { "… " }
}

fn closing(recipe: Recipe, end: Int) -> Str {
  (rest_of_line, next_line) = recipe.gap_before(end).cut('\n')
  if next_line is none and end < recipe.size() { " …" } else { rest_of_line }
}

pub fn on_one_line(text: Str) -> Text {
  printf.replace_control_chars(unicode.words(text).join(" "))
}
