// Shows each syllable in angle brackets.
fn bracketed(text: Str) -> Text {
  pieces = split(text)
  var shown = "{pieces.first_gap}"
  for piece in pieces { shown.add("<{piece.syllable}>{piece.gap}") }
  shown
}

test bracketed {
  ""                               => ""
  " ...\r\n"                       => " ...\r\n"
  "Phở bò"                         => "<Phở> <bò>"
  "- 2muỗng, ½ củ.\n"              => "- <2><muỗng>, <½> <củ>.\n"
  "pho\u{31b}\u{309} \u{301}a"     => "<pho\u{31b}\u{309}> \u{301}<a>"
  "\u{feff}ngon\u{fe0f}🍜qua"      => "\u{feff}<ngon\u{fe0f}>🍜<qua>"
  "nư\u{ad}ớc \u{200b}2\u{200b}5g" => "<nư\u{ad}ớc> \u{200b}<2\u{200b}5><g>"
  "ℹ\u{fe0f}Lưu ý"                 => "ℹ\u{fe0f}<Lưu> <ý>"
}

test "the pieces of any text join up to make it again" (text: Text) {
  pieces = split(text)
  var joined = "{pieces.first_gap}"
  for piece in pieces {
    expect not piece.syllable.is_empty()
    joined.add("{piece.syllable}{piece.gap}")
  }

  expect joined == text
}

// The owner counts the spacing accents, bar five raised letters, whatever Unicode calls them. That
// goes for each of a character's Unicode forms.
fn is_punctuation(c: Char) -> Bool {
  unicode.is_punctuation_or_symbol(c)
    or unicode.nfd("{c}").chars
      .all(part => 0x2b9 <= Int(part) <= 0x2ff and not "ˠˡˢˣˤ".chars.has(part))
}

test "no punctuation joins a word that it touches, or is a word itself" {
  for code in 0..=0x10ffff {
    c = Char.of(u32(code)) else continue
    if not is_punctuation(c) { continue }
    expect bracketed("{c}phở{c}bò{c}{c}2{c}") == "{c}<phở>{c}<bò>{c}{c}<2>{c}"
    expect not any_in("{c}{c} {c}\n")
  }
}

test "a raised letter is still a letter" {
  for c in "ʰʷʸˠˡˢˣˤ".chars { expect bracketed("k{c}a {c}") == "<k{c}a> <{c}>" }
}

// Unicode's categories say what a letter or a digit is, apart from the emoji ℹ, the spacing accents
// and the blank letters.
test "a text has a syllable just if it has a visible letter or digit" (drawn: Text) {
  text = each("", " \r\n", "\u{feff}- … 🍜\u{301}\u{3164}") + drawn
  expect any_in(text) == text.chars.any(c => {
    unicode.is_letter(c)
        and c != 'ℹ'
        and not is_punctuation(c)
        and not unicode.is_default_ignorable(c)
      or unicode.category(c) is :decimal_number | :letter_number | :other_number
  })
}
