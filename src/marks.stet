// Takes a syllable apart into its bare letters and its marks, and decides whether a syllable that
// was typed in a search finds one that's written in a recipe.
import unicode
import ./syllables

// The five tones: huyền, sắc, ngã, hỏi and nặng.
fn is_tone(sign: Char) -> Bool {
  sign is '\u{300}' | '\u{301}' | '\u{303}' | '\u{309}' | '\u{323}'
}

// Unicode doesn't take đ apart, so this stands for its bar.
pub const bar: Char = '\u{335}'

// The capital of the Icelandic ð looks just like Đ, and is often typed for it.
pub fn has_bar(lower: Char) -> Bool { lower is 'đ' | 'ð' }

// `letter` is the position of the letter that has the mark. `vowel_run` is where that letter's run
// of vowels starts, or for a consonant its own position.
pub data Mark { sign: Char, letter: Int, vowel_run: Int }

// `bare` is in lower case.
pub data Syllable { bare: Text, marks: List<Mark> }

pub fn read(syllable: Str) -> Syllable {
  var bare = "", marks = List<Mark>(), letter = -1, vowel_run = -1, was_vowel = false
  for c in unicode.nfd(syllable).chars {
    if syllables.is_invisible(c) { continue }
    if syllables.is_mark(c) {
      marks.push(Mark { sign: c, letter, vowel_run })
      continue
    }

    lower = unicode.fold_char(c)
    is_vowel = lower is 'a' | 'e' | 'i' | 'o' | 'u' | 'y'
    letter += 1
    if not (is_vowel and was_vowel) { vowel_run = letter }
    was_vowel = is_vowel

    if has_bar(lower) {
      bare.push('d')
      marks.push(Mark { sign: bar, letter, vowel_run })
    } else {
      bare.push_char(lower)
    }
  }

  Syllable { bare, marks }
}

// What `read` gives, for claims. They can't call it themselves, as it might run out of memory.
pub spec fn parts_of(syllable: Str) -> Syllable {
  read_if_it_returns(syllable) else Syllable { bare: "", marks: [] }
}

fn read_if_it_returns(syllable: Str) -> Syllable? { read(syllable) }

// A sure match has every mark that was typed. The other sorts lack one, so they may be other words.
pub type Sort = sure | half_marked | unmarked

// How the written text compares with what was typed.
pub table Fit | sort: Sort {
  same        | :sure         // it has just the marks that were typed
  fuller      | :sure         // it has those and more
  half_marked | :half_marked  // it has some marks, but lacks one that was typed
  unmarked    | :unmarked     // it has no marks, though some were typed
}

pub fn is_sure_match(typed: Syllable, written: Syllable) -> Bool {
  claim result == (fit(typed, written) is some(:same | :fuller))

  fit(typed, written)?.sort == :sure
}

// Returns none if the typed syllable doesn't find the written one.
pub fn fit(typed: Syllable, written: Syllable) -> Fit? {
  // Nothing is found under other letters.
  claim if result is not none { typed.bare == written.bare }

  // A typed mark is never matched to a different one. If its letter is written with a mark of the
  // same sort, then that letter has the very mark that was typed.
  claim if result is not none { not clashes(typed, written) }

  // In a sure match, each typed mark is on the same letter, or is a tone in the same run of vowels.
  claim if result is some(:same | :fuller) { has_marks_of(written, typed) }

  // A half-marked match has some mark, and none that wasn't typed.
  claim if result == :half_marked {
    not written.marks.is_empty() and has_marks_of(typed, written)
  }

  // A syllable that has no marks at all is always found.
  claim (result == :unmarked)
    == (typed.bare == written.bare and written.marks.is_empty() and not typed.marks.is_empty())

  // Leaving out some or all of a syllable's marks still gives a sure match.
  claim if typed.bare == written.bare and typed.marks.all(mine => written.marks.has(mine)) {
    result is some(:same | :fuller)
  }

  // Where no marks were typed, it's fuller exactly if it has some.
  claim if typed.bare == written.bare and typed.marks.is_empty() {
    (result == :fuller) == not written.marks.is_empty()
  }

  // It has just those marks only if each of its own was typed. A fuller one has a mark that
  // wasn't, and a half-marked one lacks a mark that was.
  claim if result == :same { has_marks_of(typed, written) }
  claim if result == :fuller { lacks_a_mark_of(typed, written) }
  claim if result == :half_marked { lacks_a_mark_of(written, typed) }

  // A Vietnamese syllable has one tone at most, and then it doesn't matter which vowel has it.
  claim if typed.bare == written.bare
      and has_one_tone_at_most(typed)
      and has_one_tone_at_most(written) {
    (result == :same) == (has_marks_of(written, typed) and has_marks_of(typed, written))
      and (result == :fuller) == (has_marks_of(written, typed) and not has_marks_of(typed, written))
      and (result is some(:half_marked | :unmarked))
        == (has_marks_of(typed, written)
          and not has_marks_of(written, typed)
          and not clashes(typed, written))
  }

  if typed.bare != written.bare { return none }
  has_no_others = written.marks.all(mark => typed.carries(mark))
  if typed.marks.all(mark => written.carries(mark)) {
    return if has_no_others { :same } else { :fuller }
  }

  if written.marks.is_empty() { return :unmarked }
  if not has_no_others { return none }

  // If a letter is typed with two tones and written with one, that one is in the other's place.
  if typed.marks.any(mark => written.displaces(mark)) { none } else { :half_marked }
}

// Syllables that differ only in which vowel of a run has the tone, as "hoà" and "hòa" do, find each
// other. Neither has more marks, so neither is suggested for the other.
pub proof fn tone_may_move(a: Syllable, b: Syllable, tone: Mark, moved: Mark) {
  require a.bare == b.bare
  require is_tone(tone.sign) and moved.sign == tone.sign and moved.vowel_run == tone.vowel_run
  require a.marks.filter(mark => is_tone(mark.sign)) == [tone]
  require b.marks.filter(mark => is_tone(mark.sign)) == [moved]
  require a.marks.filter(mark => not is_tone(mark.sign))
    == b.marks.filter(mark => not is_tone(mark.sign))

  claim fit(a, b) == :same and fit(b, a) == :same
}

// A tone belongs to its whole run of vowels, since "hòa" and "hoà" are both in use.
fn Syllable.carries(self, mark: Mark) -> Bool {
  if @marks.any(own => own.sign == mark.sign and own.letter == mark.letter) { return true }
  is_tone(mark.sign)
    and @marks.any(own => own.sign == mark.sign and own.vowel_run == mark.vowel_run)
    and not @marks.any(own => is_tone(own.sign) and own.letter == mark.letter)
}

fn Syllable.displaces(self, mark: Mark) -> Bool {
  not @carries(mark)
    and @marks.any(own => own.letter == mark.letter and is_tone(own.sign) == is_tone(mark.sign))
}

// Two tones on one letter compete, and so do two other marks, such as those of â and ă.
spec fn competes(a: Mark, b: Mark) -> Bool {
  a.letter == b.letter and is_tone(a.sign) == is_tone(b.sign)
}

pub spec fn has_competing_marks(syllable: Syllable) -> Bool {
  any a in syllable.marks { syllable.marks.any(b => competes(a, b) and a.sign != b.sign) }
}

// Some letter was typed with one mark, and is written with another of the same sort in its place.
pub spec fn clashes(typed: Syllable, written: Syllable) -> Bool {
  any mine in typed.marks {
    written.marks.any(theirs => competes(mine, theirs))
      and not written.marks.any(theirs => theirs.letter == mine.letter and theirs.sign == mine.sign)
  }
}

spec fn stands_for(a: Mark, b: Mark) -> Bool {
  a.sign == b.sign and (a.letter == b.letter or (is_tone(a.sign) and a.vowel_run == b.vowel_run))
}

// They have the same letters, and the same marks on each, in whatever order.
pub spec fn are_alike(a: Syllable, b: Syllable) -> Bool {
  a.bare == b.bare
    and a.marks.all(mark => b.marks.has(mark))
    and b.marks.all(mark => a.marks.has(mark))
}

pub spec fn has_marks_of(syllable: Syllable, other: Syllable) -> Bool {
  every mark in other.marks {
    any own in syllable.marks { stands_for(own, mark) }
  }
}

// Either nothing stands for one of the other's marks, or that mark's letter has another tone.
pub spec fn lacks_a_mark_of(syllable: Syllable, other: Syllable) -> Bool {
  any mark in other.marks {
    not syllable.marks.any(own => own.letter == mark.letter and own.sign == mark.sign)
      and (not syllable.marks.any(own => stands_for(own, mark))
        or syllable.marks.any(own => competes(own, mark)))
  }
}

spec fn has_one_tone_at_most(syllable: Syllable) -> Bool {
  every a in syllable.marks {
    every b in syllable.marks {
      if is_tone(a.sign) and is_tone(b.sign) { a == b }
    }
  }
}
