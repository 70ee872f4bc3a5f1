import ./helpers { chars_with }

test "a phrase that can't be looked for is refused" {
  expect parse(" … ") fails :empty
  expect parse(each("\u{301}pho", "pho \u{301}", "2\u{301}")) fails :stray_mark
}

pub const loose_accents = "\u{b4}\u{60}\u{2dc}\u{2d8}\u{2c6}"

test "a loose accent is refused wherever it's put in any phrase" (before: Text, after: Text) {
  for accent in loose_accents.chars {
    for start in ["", "ca", "cá 2", "ca\u{ad}", before] {
      for end in ["", "n", " kho", after] { expect parse("{start}{accent}{end}") fails :stray_mark }
    }
  }
}

test "a phrase knows which of its syllables follow a sentence's end" {
  expect parse("…nho.cho ca, vao?!)\n1.5 kg.").map(term => term.follows_stop)
    == [false, true, false, false, true, true, false]
}

test "no emoji, or part of one, is taken for a letter or a mark" {
  for c in chars_with(each("Emoji", "Emoji_Component")) {
    if not c.is_digit() { expect parse("{c}Ướp{c} {c} 2{c} cá") == parse("Ướp 2 cá") }
  }
}
