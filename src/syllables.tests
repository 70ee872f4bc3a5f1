// Shows each syllable in angle brackets.
fn bracketed(text: Str) -> Text {
  pieces = split(text)
  var shown = "{pieces.first_gap}"
  for piece in pieces { shown.add("<{piece.syllable}>{piece.gap}") }
  shown
}

test bracketed {
  ""                               => ""
  " ...\r\n"                       => " ...\r\n"
  "Phở bò"                         => "<Phở> <bò>"
  "- 2muỗng, ½ củ.\n"              => "- <2><muỗng>, <½> <củ>.\n"
  "pho\u{31b}\u{309} \u{301}a"     => "<pho\u{31b}\u{309}> \u{301}<a>"
  "\u{feff}ngon\u{fe0f}🍜qua"      => "\u{feff}<ngon\u{fe0f}>🍜<qua>"
  "nư\u{ad}ớc \u{200b}2\u{200b}5g" => "<nư\u{ad}ớc> \u{200b}<2\u{200b}5><g>"
  "ℹ\u{fe0f}Lưu ý"                 => "ℹ\u{fe0f}<Lưu> <ý>"
}

test "the pieces of any text join up to make it again" (text: Text) {
  pieces = split(text)
  var joined = "{pieces.first_gap}"
  for piece in pieces {
    expect not piece.syllable.is_empty()
    joined.add("{piece.syllable}{piece.gap}")
  }

  expect joined == text
}

// Unicode's categories say what a letter or a digit is, apart from the emoji ℹ and the blank
// letters.
test "a text has a syllable just if it has a visible letter or digit" (drawn: Text) {
  text = each("", " \r\n", "\u{feff}- … 🍜\u{301}\u{3164}") + drawn
  expect any_in(text) == text.chars.any(c => {
    unicode.is_letter(c) and c != 'ℹ' and not unicode.is_default_ignorable(c)
      or unicode.category(c) is :decimal_number | :letter_number | :other_number
  })
}
