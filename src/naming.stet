// The rules for names: which one a file gives, which are allowed, and which recipe one opens.
import printf
import unicode
import ./emoji
import ./marks

// Returns none for a name that couldn't be shown on one line and typed back. Some systems keep a
// file name's marks as separate characters, so names are put in the composed form that's typed.
pub fn name_from(given: Str) -> Text? {
  if given.is_empty() or given.trim() != given { return none }
  if printf.replace_control_chars(given) != given { return none }
  if unicode.graphemes(given).any(grapheme => hides_something(grapheme)) { return none }
  unicode.nfc(given)
}

// Whether this would pass for a plain space, for something shorter or for nothing. An emoji may
// have invisible parts, which change how it looks.
fn hides_something(grapheme: Str) -> Bool {
  if grapheme.chars.any(c => c.is_space()) { return grapheme != " " }
  grapheme.chars.any(c => is_unseen(c)) and not emoji.is_one_with_working_invisibles(grapheme)
}

// Unicode's list leaves out the blank Braille cell, and the controls for annotations and
// hieroglyphs.
fn is_unseen(c: Char) -> Bool {
  unicode.is_default_ignorable(c)
    or c is '\u{2800}' | '\u{fff9}'..='\u{fffb}' | '\u{13430}'..='\u{1343f}'
}

// Returns a file's name without its folder or its extension.
pub fn file_stem(path: Str) -> Str {
  file_name = path.cut_last('/').1 else path
  (stem, some(ending)) = file_name.cut_last('.') else return file_name
  if is_extension(ending) and not stem.is_empty() { stem } else { file_name }
}

// Anything else after a dot is part of the name, as in "1. Phở bò" or "Cá kho v1.5".
fn is_extension(ending: [u8]) -> Bool {
  [first, ..] = ending else return false
  first.is_letter() and ending.all(byte => byte.is_letter() or byte.is_digit())
}

// Returns the name that was typed if it's there, and otherwise each one that has its letters and
// marks.
pub fn names_meant(typed: Str, names: [Text]) -> List<Text> {
  if names.has(typed) { return [typed] }
  wanted = marks.read(typed)
  names.filter(name => marks.is_sure_match(wanted, marks.read(name)))
}
