// Numbers the spellings of syllables and their bare forms, so that each is taken apart only once.
import ./marks { Syllable }
import ./suggestions

// Spellings are told apart as suggestions are, so "CÁ" and "cá" have one number.
pub type Lexicon {
  by_writing: Map<Text, Size> = Map(),
  spellings: Map<Text, Spelling> = Map(),
  forms: Map<Text, Size> = Map(),
}

data Spelling { parts: Syllable, form: Size }

pub fn Lexicon.new() -> Lexicon { Lexicon {} }

pub fn Lexicon.number(edit self, written: Str) -> Size {
  if @by_writing.get(written) is some(known) { return known }
  parts = marks.read(written)
  form = @forms.get_or_insert(parts.bare, @forms.size)
  number = @spellings.position_or_insert(suggestions.tidy(written), Spelling { parts, form })
  @by_writing[written] = number
  number
}

pub fn Lexicon.spelling(self, number: Size) -> Str { @spellings.key_at(number) }

pub fn Lexicon.form(self, number: Size) -> Size { @spellings.value_at(number).form }

pub fn Lexicon.is_marked(self, number: Size) -> Bool {
  not @spellings.value_at(number).parts.marks.is_empty()
}

pub fn Lexicon.is_sure_match(self, mine: Size, theirs: Size) -> Bool {
  marks.fit(@spellings.value_at(mine).parts, @spellings.value_at(theirs).parts)
    is some(:same | :fuller)
}
