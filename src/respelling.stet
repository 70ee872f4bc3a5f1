// Gives a written syllable the marks of a fuller spelling.
import unicode
import ./marks
import ./syllables

// A letter, and the marks that follow it as characters of their own.
data Letter { base: Char, signs: Text }

// Returns the syllable in composed form, with its own capitals and invisible characters. The
// spelling is in lower case, and has the same letters with more marks.
pub fn respell(written: Str, spelling: Str) -> Text {
  claim marks.are_alike(marks.parts_of(result), marks.parts_of(spelling))

  respelled = with_marks_of(written, spelling)
  made = marks.read(respelled)
  wanted = marks.read(spelling)
  if made.bare != wanted.bare or Set.of(made.marks) != Set.of(wanted.marks) {
    panic("a syllable was wrongly respelled")
  }

  respelled
}

fn with_marks_of(written: Str, spelling: Str) -> Text {
  letters = letters_of(spelling)
  var respelled = "", done = 0
  for c in unicode.nfd(written).chars {
    if syllables.is_invisible(c) {
      respelled.push_char(c)
    } else if not syllables.is_mark(c) {
      respelled.add(marked_like(c, letters[done]))
      done += 1
    }
  }

  unicode.nfc(respelled)
}

fn letters_of(spelling: Str) -> List<Letter> {
  var letters = List<Letter>()
  for c in unicode.nfd(spelling).chars {
    if syllables.is_mark(c) {
      letters[letters.size - 1].signs.push_char(c)
    } else {
      letters.push(Letter { base: c, signs: "" })
    }
  }

  letters
}

// The bar of đ is the one mark that may be part of its letter. A letter that doesn't gain one stays
// as it was written, even if the spelling has its bar as a separate character.
fn marked_like(own: Char, theirs: Letter) -> Text {
  is_barred = marks.has_bar(unicode.fold_char(own))
  if is_barred == marks.has_bar(theirs.base) { return "{own}{theirs.signs}" }
  if is_barred { return "{own}{theirs.signs.replace("{marks.bar}", "")}" }
  "{if unicode.is_upper(own) { unicode.upper_char(theirs.base) } else { theirs.base }}{theirs.signs}"
}
