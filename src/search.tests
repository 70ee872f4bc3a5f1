import ./packing

fn excerpts(typed: Str, text: Str) -> List<Text> {
  book = packing.pack(Map.of_pairs([("a", "{text}")]))
  find(book, phrase.parse(typed), 100).sure.shown.map(passage => copy passage.excerpt)
}

test "an excerpt is the match's own line, tidied and safe to print" {
  expect excerpts("muoi", "Cần:\r\n - 2\tthìa  muối (hạt).\r\nHết") == ["- 2 thìa [muối] (hạt)."]
  expect excerpts("muoi", "\u{feff}# Muối!") == ["# [Muối]!"]
  expect excerpts("nuoc mam", "a\nnêm nước\nmắm vào\nb") == ["nêm [nước mắm] vào"]
  expect excerpts("muoi", "muối \u{1b}[2J") == ["[muối] \u{fffd}[2J"]
}

test "a long line is cut down to the match's surroundings" {
  expect excerpts("x", "(1 2 3 4 5 6 7 8 x 1 2 3 4 5 6 7 8)")
    == ["(1 2 3 4 5 6 7 8 [x] 1 2 3 4 5 6 7 8)"]
  expect excerpts("x", "0 1 2 3 4 5 6 7 8 x 1 2 3 4 5 6 7 8 9")
    == ["… 1 2 3 4 5 6 7 8 [x] 1 2 3 4 5 6 7 8 …"]
}

test "with more recipes than parts, all are counted and the first by name are shown" {
  book = packing.pack(Map.of_pairs(List.filled_by(50, n => ("{(49 - n).zero_pad(2)}", "cá\nca"))))
  limit = each(0, 1, 7, 50, 99)
  found = find(book, phrase.parse("cá"), limit)
  expect found.sure.total == 50 and found.unmarked.total == 50
  expect found.unmarked.shown.map(passage => copy passage.place)
    == List.filled_by(min(limit, 50), n => Place { recipe: n.zero_pad(2), line: 2 })
}

fn suggested(typed: Str, texts: [Str]) -> List<Text> {
  book = packing.pack(Map.of_pairs(List.filled_by(texts.size, n => ("{n}", "{texts[n]}"))))
  find(book, phrase.parse(typed), 0).spellings
    .ranked()
    .map(seen => "{seen.count} {seen.spelling} {seen.recipe}:{seen.line}")
}

test "spellings are counted whatever their capitals, spacing and Unicode form" {
  texts = ["ca kho, cá khô", "\nCÁ KHO\n\nca\u{301}  kho", "cá\nkho. Cà, khô"]
  expect suggested("ca kho", texts) == ["3 cá kho 1:2", "1 cá khô 0:1", "1 cà, khô 2:2"]
}

test "the look-alike of Đ is suggested and counted as đ" {
  expect suggested("duong", ["\u{d0}ường", "đường, Đường"]) == ["3 đường 0:1"]
}

// Text from the old TCVN3 encoding often has a soft hyphen after ư.
test "an invisible character doesn't cut a syllable in two" {
  text = "Pha nư\u{ad}ớc mắm"
  expect excerpts(each("nuoc mam", "nước mắm"), text) == ["Pha [nư\u{ad}ớc mắm]"]
  expect suggested("nu", [text]).is_empty()
}

test "spellings that only differ by invisible characters are counted as one" {
  texts = ["cá kho", "cá \u{200b}\u{200b}kho", "cá\u{200e} kho"]
  expect suggested("ca kho", texts) == ["3 cá kho 0:1"]
}

test "a suggestion keeps every mark that was typed, and adds one" {
  texts = ["cá kho; cá khô; cà khô; ca khô"]
  expect suggested("cá kho", texts) == ["1 cá khô 0:1"]
  expect suggested("cá khô", texts).is_empty()
}

test "syllables that were never seen together aren't suggested" {
  expect suggested("ca kho", ["cá rô, tôm khô, ca kho", "cá", "khô", "cá\n\nkhô"]).is_empty()
}
