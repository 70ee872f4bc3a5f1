import unicode
import ./syllables

fn drafted(mine: Str, other: Str) -> Text {
  texts: Texts = Map.of_pairs([("mine", "{mine}"), ("other", "{other}")])
  of("mine", texts).text()
}

test "a spelling wins with four fifths of the votes, and no fewer" {
  ayes = each(0..=13)
  noes = each(0..=3)
  wins = ayes > 0 and ayes >= 4 * noes
  expect (drafted("ca", "cà\n".repeat(noes) + "cá\n".repeat(ayes)) == "cá") == wins
}

test "a winner that adds no mark leaves the syllable just as it was written" {
  mine = each("ho\u{300}a", "HÒA", "kho")
  expect drafted(mine, "hoà kho") == mine
}

test "the same tone twice in one run of vowels counts as one" {
  expect drafted("núóc", "nước") == "nước" and drafted("hòà", "hòa") == "hòà"
}

test "with no winner, shorter stretches aren't tried" {
  other = "cá kho, cà kho\n" + "cá\n".repeat(20)
  expect drafted("ca kho, ca", other) == "ca kho, cá"
}

test "marks that the draft adds don't affect another syllable's votes" {
  // If the first were taken as "cá", then "khô" would win with seven votes of eight.
  other = "cá khô\n".repeat(7) + "cá khổ\n" + "cà khổ\n".repeat(2)
  expect drafted("ca kho", other) == "cá kho" and drafted("cá kho", other) == "cá khô"
}

test "all but the syllables that gain marks is kept byte for byte" {
  mine = "\u{feff}- 2MUO\u{301}\u{ad}I\u{200b},\tca\u{300}  \u{301}Duong\r\n\r\n"
  expect drafted(mine, "muối, cà, đường")
    == "\u{feff}- 2MUỐ\u{ad}I\u{200b},\tca\u{300}  \u{301}Đường\r\n\r\n"
}

test "any text is its own draft if there's nothing to take marks from" (text: Text) {
  expect drafted(text, "") == text
}

// Each piece is one of a few letters, marks and other characters, so that syllables often meet.
const pieces: List<Text> = [
  "a",
  "O",
  "d",
  "D",
  "đ",
  "\u{d0}",
  "ò",
  "Ấ",
  "ơ",
  "\u{301}",
  "\u{302}",
  "\u{323}",
  "\u{335}",
  "\u{ad}",
  " ",
  " ",
  " ",
  ",",
  "\r\n",
  "2",
]

fn without_marks(text: Str) -> Text {
  unicode.nfd(text).chars
    .filter(c => not syllables.is_mark(c))
    .map(c => "{c}")
    .join("")
    .replace("đ", "d")
    .replace("Đ", "D")
}

// The other recipe is mine with more marks, so that most syllables have a source.
test "a draft only adds marks, however oddly they're written" (drawn: List<(u8, u8)>) {
  var mine = "", other = ""
  for (piece, extra) in drawn {
    mine.add(pieces[piece % pieces.size])
    other.add(pieces[piece % pieces.size])
    other.add(["", "\u{301}", "\u{31b}", "\u{309}\u{306}"][extra % 4])
  }

  guess = drafted(mine, other)
  expect without_marks(guess) == without_marks(mine)
  after = layout.of(guess).words
  for i, word in layout.of(mine).words {
    expect after[i].gap == word.gap
    expect after[i].syllable == word.syllable
      or marks.fit(marks.read(word.syllable), marks.read(after[i].syllable)) == :fuller
  }
}
