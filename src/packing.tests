import ./helpers { book_of, one_recipe }

test "a small book, worked by hand" {
  packed = book_of("cá bò bò bơ")
  expect packed.forms.map(form => "{form.bare}: {form.spellings.join(" ")}")
    == ["bo: bò bơ", "ca: cá"]
  expect packed.gaps == [" ", ""]

  // "cá" is the only spelling of its form, so it has no accent bit.
  expect packed.recipes["a"]
    == Streams { bare: [1, 0, 0, 0], accents: [0b001_00000], gaps: [0b10001_000] }
}

test "any texts read back exactly" (texts: Texts) { expect pack(texts).texts() == texts }

test "capitals, Unicode forms, line endings and odd characters read back exactly" {
  texts = one_recipe(
    each(
      "",
      "\n",
      "a a a a",
      "\u{feff}PHỞ Phở phở pHở pho\u{31b}\u{309} phơ\u{309} pho\u{309}\u{31b}\r\n",
      "hòa hoà\t Ðường Đường İ ß ǅ 𡨸喃 ❤\u{fe0f} \u{301}\u{0}\u{1b}[0m  \r",
    )
  )
  expect pack(texts).texts() == texts
}

test "a book with enough forms for three-byte numbers reads back" {
  texts = one_recipe(List.filled_by(5000, n => "{n}{" ".repeat(n % 40)},").join(""))
  expect pack(texts).texts() == texts
}

test "streams that don't fit the book are refused" {
  packed = book_of("cá bò bò bơ")
  good = packed.recipes["a"]
  for streams in [
    Streams { ..good, bare: [2, 0, 0, 0] },
    Streams { ..good, accents: [] },
    Streams { ..good, accents: [0, 0] },
    Streams { ..good, gaps: [] },
    Streams { ..good, gaps: [0, 0] },
  ] {
    expect packed.unpack(streams) fails book.Damaged {}
  }
}

test "a codeword for a spelling that the book doesn't list is refused" {
  var packed = book_of("cá bò bò bơ")
  packed.forms[0].spellings.truncate(1)
  expect packed.unpack(packed.recipes["a"]) fails book.Damaged {}
}
