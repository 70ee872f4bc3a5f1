// The rules for naming, adding and removing recipes.
import printf
import unicode
import ./book { Texts }

pub data NameTaken { name: Text }

// Returns none for a name that couldn't be shown on one line and typed back. Some systems keep a
// file name's marks as separate characters, so names are put in the composed form that's typed.
pub fn name_from(given: Str) -> Text? {
  if unicode.trim(given).is_empty() or printf.replace_control_chars(given) != given { return none }
  unicode.nfc(given)
}

// Returns a file's name without its folder or its extension.
pub fn file_stem(path: Str) -> Str {
  file_name = path.cut_last('/').1 else path
  (stem, extension) = file_name.cut_last('.')
  if extension is none or stem.is_empty() { file_name } else { stem }
}

pub fn add(edit texts: Texts, name: Str, text: Str, replaces: Bool) {
  // It's refused exactly when it would write over a different text without being told to.
  claim fails == (not replaces and (old texts).has(name) and (old texts)[name] != text)
  claim if succeeds { texts.has(name) and texts[name] == text } else { texts == old texts }
  claim every other: Text {
    if other != name { texts.get(other) == (old texts).get(other) }
  }

  if not replaces and texts.get(name) is some(kept) and kept != text { fail NameTaken { name } }
  texts[name] = text
}

// Returns false if there's no such recipe.
pub fn remove(edit texts: Texts, name: Str) -> Bool {
  claim result == (old texts).has(name) and not texts.has(name)
  claim every other: Text {
    if other != name { texts.get(other) == (old texts).get(other) }
  }

  had = texts.has(name)
  texts.retain((other, _) => other != name)
  had
}

test file_stem {
  "pho.txt"               => "pho"
  "mẹ/v1.2/bún bò.v2.txt" => "bún bò.v2"
  "a.b/pho"               => "pho"
  ".pho"                  => ".pho"
}

test name_from {
  "pho\u{31b}\u{309} bò" => "phở bò"
  " "                    => none
  "a\nb"                 => none
}
