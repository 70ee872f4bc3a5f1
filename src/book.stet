// A packed collection of recipes, and how one is read back.
//
// Each recipe is three streams, with an item in each for every syllable:
//
//   bare     the number of its bare form, in a dense code. This is the stream that's searched
//   accents  which of that form's spellings it has, in the form's own Huffman code
//   gaps     which gap comes before it, in one Huffman code. One more gap ends the text
//
// A spelling is kept just as it was written, so "Phở", "phở" and a "phở" whose marks are separate
// characters are three spellings of "pho". Reading back therefore needs none of Unicode's rules.
import bytes { Bytes }
import parallel
import cursor/bits
import ./dense
import ./huffman { Code }
import ./marks

// Forms, spellings and gaps are each listed from the commonest down.
pub data Book { forms: List<Form>, gaps: List<Text>, gap_code: Code, recipes: Map<Text, Streams> }
pub data Form { bare: Text, spellings: List<Text>, code: Code }
pub data Streams { bare: List<u8>, accents: List<u8>, gaps: List<u8> }

pub Book is Bytes { is_saved = true }

// The text of each recipe, by its name.
pub type Texts = Map<Text, Text>

pub data Damaged {}

// Each spelling is listed under its own bare form, and no form is listed twice. A search only looks
// under one form for each syllable, so it relies on this to miss nothing.
pub spec fn Book.is_indexed(self) -> Bool {
  every i, form in @forms {
    form.owns_its_spellings() and every j in 0..i { @forms[j].bare != form.bare }
  }
}

spec fn Form.owns_its_spellings(self) -> Bool {
  every spelling in @spellings { marks.parts_of(spelling).bare == @bare }
}

pub fn Book.check_index(self) -> Bool {
  claim result == @is_indexed()

  var seen = Set<Str>()
  for done, form in @forms {
    invariant every i in 0..done { seen.has(@forms[i].bare) }
    invariant every bare in seen {
      any i in 0..done { @forms[i].bare == bare }
    }

    if seen.has(form.bare) or not form.check_spellings() { return false }
    seen.add(form.bare)
  }

  true
}

fn Form.check_spellings(self) -> Bool {
  claim result == @owns_its_spellings()

  for spelling in @spellings {
    if marks.read(spelling).bare != @bare { return false }
  }

  true
}

// A recipe's streams as numbers, each of which is known to be in the book's lists.
pub type Recipe {
  pub readonly book: read Book,
  pub readonly forms: List<u32>,
  pub readonly spellings: List<u32>,
  pub readonly gaps: List<u32>,
}
  claim @spellings.size == @forms.size and @gaps.size == @forms.size + 1
  claim every at, form in @forms {
    form < @book.forms.size and @spellings[at] < @book.forms[form].spellings.size
  }
  claim every gap in @gaps { gap < @book.gaps.size }

pub fn Book.unpack(self, streams: Streams) -> Recipe {
  claim if succeeds {
    identical(result.book, self)
      and result.forms.map(form => Int(form)) == dense.numbers_in(streams.bare)
  }

  forms = dense.decode(streams.bare, @forms.size) else fail Damaged {}

  var spellings = List.filled(forms.size, u32(0)), accent_bits = bits.reader(streams.accents)
  for i, number in forms {
    form = @forms[number]
    spellings[i] = read_rank(form.code, form.spellings.size, edit accent_bits)
  }

  var gaps = List.filled(forms.size + 1, u32(0)), gap_bits = bits.reader(streams.gaps)
  for edit gap in gaps { gap = read_rank(@gap_code, @gaps.size, edit gap_bits) }

  if accent_bits.remaining() >= 8 or gap_bits.remaining() >= 8 { fail Damaged {} }
  Recipe { book: self, forms, spellings, gaps }
}

inline fn read_rank(code: Code, choices: Size, edit input: bits.Reader) -> u32 {
  rank = code.read(edit input) else fail Damaged {}
  if rank >= choices { fail Damaged {} }
  u32(rank)
}

pub fn Book.texts(self) -> Texts {
  Map.of_pairs(parallel.filled_by(@recipes.size, i => {
    (copy @recipes.key_at(i), @unpack(@recipes.value_at(i)).text())
  }))
}

// The number of syllables.
pub fn Recipe.size(self) -> Size { @forms.size }

pub inline fn Recipe.syllable(self, at: Int) -> Str {
  @book.forms[@forms[at]].spellings[@spellings[at]]
}

// `at` may be the recipe's size, for the gap at its end.
pub inline fn Recipe.gap_before(self, at: Int) -> Str { @book.gaps[@gaps[at]] }

pub fn Recipe.text(self) -> Text {
  var text = ""
  for at in 0..@size() {
    text.add(@gap_before(at))
    text.add(@syllable(at))
  }

  text.add(@gap_before(@size()))
  text
}
