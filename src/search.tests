import ./helpers { book_of, ranges_with }
import ./packing

fn excerpts(typed: Str, text: Str) -> List<Text> {
  find(book_of(text), phrase.parse(typed), 100).sure.shown.map(passage => copy passage.excerpt)
}

test "an excerpt is the match's own line, tidied and safe to print" {
  expect excerpts("muoi", "Cần:\r\n - 2\tthìa  muối (hạt).\r\nHết") == ["- 2 thìa [muối] (hạt)."]
  expect excerpts("muoi", "\u{feff}# Muối!") == ["# [Muối]!"]
  expect excerpts("nuoc mam", "a\nnêm nước\nmắm vào\nb") == ["nêm [nước mắm] vào"]
  expect excerpts("muoi", "muối \u{1b}[2J") == ["[muối] \u{fffd}[2J"]
}

test "a long line is cut down to the match's surroundings" {
  expect excerpts("x", "(1 2 3 4 5 6 7 8 x 1 2 3 4 5 6 7 8)")
    == ["(1 2 3 4 5 6 7 8 [x] 1 2 3 4 5 6 7 8)"]
  expect excerpts("x", "0 1 2 3 4 5 6 7 8 x 1 2 3 4 5 6 7 8 9")
    == ["… 1 2 3 4 5 6 7 8 [x] 1 2 3 4 5 6 7 8 …"]
}

// Fifty copies of a text, named "00" to "49" and put in the book backward.
fn book_of_copies(text: Str) -> Book {
  packing.pack(Map.of_pairs(List.filled_by(50, n => ((49 - n).zero_pad(2), "{text}"))))
}

test "with more recipes than parts, all are counted and the first by name are shown" {
  book = book_of_copies("cá\nca")
  limit = each(0, 1, 7, 50, 99)
  found = find(book, phrase.parse("cá"), limit)
  expect found.sure.total == 50 and found.unmarked.total == 50
  expect found.unmarked.shown.map(passage => copy passage.place)
    == List.filled_by(min(limit, 50), n => Place { recipe: n.zero_pad(2), line: 2 })
}

test "half-marked passages are counted and limited in the same way" {
  book = book_of_copies("dầu")
  limit = each(0, 1, 7, 50, 99)
  found = find(book, phrase.parse("đầu"), limit)
  expect found.half_marked.total == 50 and found.sure.total == 0 and found.unmarked.total == 0
  expect found.half_marked.shown.map(passage => copy passage.place)
    == List.filled_by(min(limit, 50), n => Place { recipe: n.zero_pad(2), line: 1 })
}

fn suggested(typed: Str, texts: [Str]) -> List<Text> {
  book = packing.pack(Map.of_pairs(List.filled_by(texts.size, n => ("{n}", "{texts[n]}"))))
  find(book, phrase.parse(typed), 0).suggestions
    .ranked()
    .map(seen => "{seen.count} {seen.spelling} {seen.first.recipe}:{seen.first.line}")
}

test "spellings are counted whatever their capitals, spacing and Unicode form" {
  texts = ["ca kho, cá khô", "\nCÁ KHO\n\nca\u{301}  kho", "cá\nkho. Cà, khô"]
  expect suggested("ca kho", texts) == ["3 cá kho 1:2", "1 cá khô 0:1", "1 cà, khô 2:2"]
}

test "the look-alike of Đ is suggested and counted as đ" {
  expect suggested("duong", ["\u{d0}ường", "đường, Đường"]) == ["3 đường 0:1"]
}

// Text from the old TCVN3 encoding often has a soft hyphen after ư.
test "an invisible character doesn't cut a syllable in two" {
  text = "Pha nư\u{ad}ớc mắm"
  expect excerpts(each("nuoc mam", "nước mắm"), text) == ["Pha [nư\u{ad}ớc mắm]"]
  expect suggested("nu", [text]).is_empty()
}

test "spellings that only differ by invisible characters are counted as one" {
  texts = ["cá kho", "cá \u{200b}\u{200b}kho", "cá\u{200e} kho"]
  expect suggested("ca kho", texts) == ["3 cá kho 0:1"]
}

test "a suggestion keeps every mark that was typed, and adds one" {
  texts = ["cá kho; cá khô; cà khô; ca khô"]
  expect suggested("cá kho", texts) == ["1 cá khô 0:1"]
  expect suggested("cá khô", texts).is_empty()
  expect suggested("ca khô", texts) == ["1 cá khô 0:1", "1 cà khô 0:1"]
}

test "syllables that were never seen together aren't suggested" {
  expect suggested("ca kho", ["cá rô, tôm khô, ca kho", "cá", "khô", "cá\n\nkhô"]).is_empty()
}

// Unicode's own list of the characters that show as nothing. A range is drawn first, since one of
// them has nearly all of the characters.
const invisible_ranges: List<List<Char>> = ranges_with("Default_Ignorable_Code_Point")

// Puts an invisible character into the text for each of these numbers, which choose what and where.
fn with_invisibles(text: Str, choices: [(u8, u8, u8)]) -> Text {
  var chars = text.char_list()
  for (place, drawn, offset) in choices {
    range = invisible_ranges[drawn % invisible_ranges.size]
    chars.insert(place % (chars.size + 1), range[min(Int(offset), range.size - 1)])
  }

  chars.map(c => "{c}").join("")
}

// What a search tells the user, apart from the excerpts.
fn outcome(typed: Str, text: Str) -> (List<Int>, List<Int>, List<Int>, List<Text>) {
  found = find(book_of(text), phrase.parse(typed), 100)
  (
    found.sure.shown.map(passage => passage.place.line),
    found.half_marked.shown.map(passage => passage.place.line),
    found.unmarked.shown.map(passage => passage.place.line),
    suggested(typed, [text]),
  )
}

test "no invisible character, in a recipe or a phrase, changes what's found or suggested" (
  in_text: List<(u8, u8, u8)>,
  in_phrase: List<(u8, u8, u8)>,
) {
  text = "Cá kho, ca\u{300} kho\u{302}\nca kho 25phút\n\nkho cá\nkho, cá kho"
  for typed in ["ca kho", "ca\u{301} kho", "ca kho\u{302}", "25 phut", "ca"] {
    expected = outcome(typed, text)
    expect not expected.0.is_empty()
    expect outcome(with_invisibles(typed, in_phrase), with_invisibles(text, in_text)) == expected
  }
}
