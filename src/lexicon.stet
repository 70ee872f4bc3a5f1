// Numbers the spellings of syllables and their bare forms, so that each is taken apart only once.
import ./marks { Syllable }
import ./suggestions

// Spellings are told apart as suggestions are, so "CÁ" and "cá" have one number.
pub type Lexicon {
  by_writing: Map<Text, Size> = Map(),
  spellings: Map<Text, Spelling> = Map(),
  forms: Map<Text, List<Size>> = Map(),  // the spellings that each has
}

data Spelling { parts: Syllable, form: Size, rank: Size }

pub fn Lexicon.new() -> Lexicon { Lexicon {} }

pub fn Lexicon.number(edit self, written: Str) -> Size {
  if @by_writing.get(written) is some(known) { return known }
  tidied = suggestions.tidy(written)
  number = @spellings.position(tidied) else @add(tidied)
  @by_writing[written] = number
  number
}

fn Lexicon.add(edit self, spelling: Str) -> Size {
  number = @spellings.size
  parts = marks.read(spelling)
  form = @forms.position_or_insert(parts.bare, [])
  @spellings[spelling] = Spelling { parts, form, rank: @forms.value_at(form).size }
  @forms.value_at(form).push(number)
  number
}

pub fn Lexicon.spelling(self, number: Size) -> Str { @spellings.key_at(number) }

pub fn Lexicon.form(self, number: Size) -> Size { @spellings.value_at(number).form }

pub fn Lexicon.is_marked(self, number: Size) -> Bool {
  not @spellings.value_at(number).parts.marks.is_empty()
}

// A spelling's position among those of its form.
pub fn Lexicon.rank(self, number: Size) -> Size { @spellings.value_at(number).rank }

// Returns whether each spelling of this one's form is a sure match for it, by rank.
pub fn Lexicon.sure_matches(self, number: Size) -> List<Bool> {
  mine = @spellings.value_at(number)
  @forms.value_at(mine.form).map(theirs => {
    // A word with very many marks would take long to compare with itself.
    theirs == number or marks.is_sure_match(mine.parts, @spellings.value_at(theirs).parts)
  })
}
