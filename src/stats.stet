// Works out where a book's bytes go.
import unicode
import ./book { Book }
import ./dense

pub fn describe(book: Book, file_size: Size) -> Text {
  var syllables = 0, bare = 0, accents = 0, gaps = 0, written = 0
  for _, streams in book.recipes {
    syllables += dense.count(streams.bare)
    bare += streams.bare.size
    accents += streams.accents.size
    gaps += streams.gaps.size
    written += book.unpack(streams).text().size
  }

  counts = [
    book.recipes.size.with_noun("recipe", "recipes"),
    syllables.with_noun("syllable", "syllables"),
    book.forms.size.with_noun("bare form", "bare forms"),
    book.forms.sum(form => form.spellings.size).with_noun("spelling", "spellings"),
  ]
  rows: List<List<Text>> = [
    ["", "bytes", "bits a syllable"],
    row("as written", written, syllables),
    row("as stored", file_size, syllables),
    row("  bare syllables", bare, syllables),
    row("  accents and capitals", accents, syllables),
    row("  spaces and punctuation", gaps, syllables),
    row("  word lists and names", file_size - bare - accents - gaps, syllables),
  ]
  "{counts.join(", ")}\n\n{unicode.format_table(rows, [:left, :right, :right])}"
}

fn row(label: Str, size: Int, syllables: Int) -> List<Text> {
  bits: Text = if syllables == 0 { "-" } else { (F64(8 * size) / F64(syllables)).to_fixed(1) }
  [label, size.with_commas(), bits]
}
