// The rules for naming, opening, adding and removing recipes.
import printf
import unicode
import ./book { Texts }
import ./emoji
import ./marks
import ./syllables

pub data NameTaken { name: Text }
pub data WouldEmpty { name: Text }
pub data NoSuchName { name: Text }

// Returns none for a name that couldn't be shown on one line and typed back. Some systems keep a
// file name's marks as separate characters, so names are put in the composed form that's typed.
pub fn name_from(given: Str) -> Text? {
  if given.is_empty() or given.trim() != given { return none }
  if printf.replace_control_chars(given) != given { return none }
  if unicode.graphemes(given).any(grapheme => hides_something(grapheme)) { return none }
  unicode.nfc(given)
}

// Whether this would pass for a plain space, for something shorter or for nothing. An emoji may
// have invisible parts, which change how it looks.
fn hides_something(grapheme: Str) -> Bool {
  if grapheme.chars.any(c => c.is_space()) { return grapheme != " " }
  grapheme.chars.any(c => is_unseen(c)) and not emoji.is_one(grapheme)
}

// Unicode's list leaves out the blank Braille cell, and the controls for annotations and
// hieroglyphs.
fn is_unseen(c: Char) -> Bool {
  unicode.is_default_ignorable(c)
    or c is '\u{2800}' | '\u{fff9}'..='\u{fffb}' | '\u{13430}'..='\u{1343f}'
}

// Returns a file's name without its folder or its extension.
pub fn file_stem(path: Str) -> Str {
  file_name = path.cut_last('/').1 else path
  (stem, some(ending)) = file_name.cut_last('.') else return file_name
  if is_extension(ending) and not stem.is_empty() { stem } else { file_name }
}

// Anything else after a dot is part of the name, as in "1. Phở bò" or "Cá kho v1.5".
fn is_extension(ending: [u8]) -> Bool {
  [first, ..] = ending else return false
  first.is_letter() and ending.all(byte => byte.is_letter() or byte.is_digit())
}

// Returns the name that was typed if it's there, and otherwise each one that has its letters and
// marks.
pub fn names_meant(typed: Str, names: [Text]) -> List<Text> {
  if names.has(typed) { return [typed] }
  wanted = marks.read(typed)
  names.filter(name => marks.is_sure_match(wanted, marks.read(name)))
}

// Returns the text from the start of this line on, counting from 1, or none if there's no such
// line.
pub fn from_line(text: Str, line: Int) -> Str? {
  require line >= 1

  // What's left out is whole lines, and just those before this one.
  claim if result is some(rest) {
    rest.size <= text.size
      and text.bytes[text.size - rest.size..] == rest.bytes
      and line_starts_at(text.bytes, line, text.size - rest.size)
  }

  // Every line that has something on it can be opened.
  claim every at in 0..text.size {
    if line_at(text.bytes, at) == line { result is some(rest) and rest.size >= text.size - at }
  }

  var rest = text
  for reached in 1..line {
    invariant rest.size <= text.size and text.bytes[text.size - rest.size..] == rest.bytes
    invariant line_starts_at(text.bytes, reached, text.size - rest.size)

    rest = try rest.cut('\n').1
  }

  if rest.is_empty() and line > 1 { none } else { rest }
}

spec fn line_at(text: [u8], at: Int) -> Int {
  require 0 <= at <= text.size

  1 + text[..at].count(byte => byte == '\n')
}

spec fn line_starts_at(text: [u8], line: Int, at: Int) -> Bool {
  0 <= at <= text.size and line_at(text, at) == line and (at == 0 or text[at - 1] == '\n')
}

pub type Change = add(added: Texts, replaces: Bool) | remove(name: Text)

// Whether the change takes the recipes from `was` to `now`, and does nothing else.
pub spec fn Change.leads(self, was: Texts, now: Texts) -> Bool {
  match self {
    :add(added, replaces) => every name: Text {
      now.get(name) == (if added.has(name) { added.get(name) } else { was.get(name) })
        and (replaces or not was.has(name) or now.get(name) == was.get(name))
    }
    :remove(gone) => every name: Text {
      if name == gone { not now.has(name) } else { now.get(name) == was.get(name) }
    }
  }
}

// No recipe that had words is left with none. One that's been removed isn't left at all.
pub spec fn keeps_words(was: Texts, now: Texts) -> Bool {
  every name: Text {
    if was.get(name) is some(before) and now.get(name) is some(after) {
      syllables.any_in(after) or not syllables.any_in(before)
    }
  }
}

pub fn Change.apply(self, edit texts: Texts) {
  claim if succeeds { @leads(old texts, texts) }
  claim if succeeds { keeps_words(old texts, texts) }

  match self {
    :add(added, replaces) => for name, text in added { add(edit texts, name, text, replaces) }
    :remove(name) => if not remove(edit texts, name) { fail NoSuchName { name } }
  }
}

fn add(edit texts: Texts, name: Str, text: Str, replaces: Bool) {
  // It's refused exactly when it would write over a different text without being told to, or put a
  // text that has no syllables in place of one that has some.
  claim fails
    == ((old texts).get(name) is some(kept)
      and ((not replaces and kept != text)
        or (syllables.any_in(kept) and not syllables.any_in(text))))
  claim if succeeds { texts.has(name) and texts[name] == text } else { texts == old texts }
  claim every other: Text {
    if other != name { texts.get(other) == (old texts).get(other) }
  }

  if texts.get(name) is some(kept) {
    // This comes first, so that nobody is advised to use --replace where it wouldn't work.
    if syllables.any_in(kept) and not syllables.any_in(text) { fail WouldEmpty { name } }
    if not replaces and kept != text { fail NameTaken { name } }
  }

  texts[name] = text
}

// Returns false if there's no such recipe.
fn remove(edit texts: Texts, name: Str) -> Bool {
  claim result == (old texts).has(name) and not texts.has(name)
  claim every other: Text {
    if other != name { texts.get(other) == (old texts).get(other) }
  }

  had = texts.has(name)
  texts.retain((other, _) => other != name)
  had
}
