// Shows each syllable in angle brackets.
fn bracketed(text: Str) -> Text {
  pieces = split(text)
  var shown = "{pieces.first_gap}"
  for piece in pieces { shown.add("<{piece.syllable}>{piece.gap}") }
  shown
}

test bracketed {
  ""                               => ""
  " ...\r\n"                       => " ...\r\n"
  "Phở bò"                         => "<Phở> <bò>"
  "- 2muỗng, ½ củ.\n"              => "- <2><muỗng>, <½> <củ>.\n"
  "pho\u{31b}\u{309} \u{301}a"     => "<pho\u{31b}\u{309}> \u{301}<a>"
  "\u{feff}ngon\u{fe0f}🍜qua"      => "\u{feff}<ngon\u{fe0f}>🍜<qua>"
  "nư\u{ad}ớc \u{200b}2\u{200b}5g" => "<nư\u{ad}ớc> \u{200b}<2\u{200b}5><g>"
  "ℹ\u{fe0f}Lưu ý"                 => "ℹ\u{fe0f}<Lưu> <ý>"
}

test "the pieces of any text join up to make it again" (text: Text) {
  pieces = split(text)
  var joined = "{pieces.first_gap}"
  for piece in pieces {
    expect not piece.syllable.is_empty()
    joined.add("{piece.syllable}{piece.gap}")
  }

  expect joined == text
}
