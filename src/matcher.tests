import ./helpers { book_of }
import ./packing
import ./phrase { loose_accents, parse }
import ./search
import ./sightings { Place }
import ./syllables

fn matches(phrase: Str, text: Str) -> List<Match> {
  book = book_of(text)
  prepared = Matcher.of(parse(phrase), book) else return []
  found = prepared.search(book.recipes["a"]) else return []
  found.matches
}

test "a phrase is found with any of its marks, and never under others" {
  text = "Phở bò\npho bo\nphố bò, phở bơ"
  expect matches("pho bo", text).map(m => m.fit) == [:fuller, :same, :fuller, :fuller]
  expect matches("phơ bo", text).map(m => m.start) == [0, 2, 6]
  expect matches("phở bò", text) == [
    Match { start: 0, end: 2, line: 1, fit: :same },
    Match { start: 2, end: 4, line: 2, fit: :unmarked },
  ]
  expect matches("bún", text).is_empty() and matches("ph", text).is_empty()
}

test "a missing mark sets a passage apart, and a different one leaves it out" {
  text = "cá kho, cà kho, ca kho, cá khó"
  expect matches("cá khô", text).map(m => (m.start, m.fit)) == [(0, :half_marked), (4, :unmarked)]
  expect matches("ca khô", text).map(m => (m.start, m.fit))
    == [(0, :half_marked), (2, :half_marked), (4, :unmarked)]
}

test "a sentence ends at a stop, whatever else stands with it" {
  gap = each("", " ", ")", "\r\n", "🍜\u{200b}") + each(".", "!", "?", "…") + each("", " ", "”, ")
  text = "nhỏ{gap}Cho, nho{gap}cho, nhơ{gap}cho"
  expect matches(each("nho cho", "nhỏ cho", "nhớ cho", "nho, cho", ".nho cho."), text).is_empty()
}

test "a phrase is found across the sentence ends that it's typed with, and no others" {
  text = "Mua 1.5 kg. Để lửa nhỏ... Cho cá, nhớ cho me"
  expect matches(text, text) == [Match { start: 0, end: 12, line: 1, fit: :same }]
  expect matches("1.5 kg", text).map(m => m.start) == [1]
  expect matches("nho… cho", text).map(m => m.start) == [6, 9]
  expect matches(each("1 5 kg", "1 5. kg", "1.5 kg de", "lua. nho cho"), text).is_empty()
}

const stops = ".!?…"

test "all other punctuation is ignored, in a phrase and in a recipe" {
  for code in 0..0x3000 {
    c = Char.of(u32(code)) else panic("it's a character")
    if syllables.any_in("{c}") or syllables.is_mark(c) { continue }
    text = "{c}cá{c} {c}kho{c}"
    is_stop = stops.contains("{c}")
    expect matches("cá kho", text).map(m => m.fit)
      == if c == '\n' or is_stop { [] } else { [:same] }
    if not loose_accents.contains("{c}") {
      expect parse(text) == parse(if is_stop { "cá. kho" } else { "cá kho" })
    }
  }
}

test "a step that's numbered with a keycap emoji is found by pasting it" {
  step = "1\u{fe0f}\u{20e3} Ướp cá"
  expect matches(step, step) == [Match { start: 0, end: 3, line: 1, fit: :same }]
}

// The model knows a syllable only by these columns. `marks` is in the Telex way of typing them.
table Word       | text: Str          | bare: Str | marks: Str {
  bo             | "bo"               | "bo"      | ""
  beef           | "Bò"               | "bo"      | "f"
  butter         | "bơ"               | "bo"      | "w"
  shore          | "bờ"               | "bo"      | "wf"
  shore_in_parts | "BO\u{31b}\u{300}" | "bo"      | "wf"
  dau            | "dau"              | "dau"     | ""
  oil            | "dầu"              | "dau"     | "af"
  bean           | "đậu"              | "dau"     | "daj"
  head           | "đầu"              | "dau"     | "daf"
}

table Gap   | text: Str | breaks: Int | is_stop: Bool {
  space     | " "       | 0           | false
  comma     | ", "      | 0           | false
  line      | "\r\n"    | 1           | false
  paragraph | "\n \n"   | 2           | false
  stop      | "."       | 0           | true
  stop_line | "…)\n"    | 1           | true
}

fn model_fit(typed: [(Gap, Word)], written: [(Gap, Word)]) -> Fit? {
  var lacks_marks = false, adds_marks = false
  for i, (typed_gap, mine) in typed {
    (gap, theirs) = written[i]
    if mine.bare != theirs.bare or (i > 0 and gap.breaks > 1) { return none }
    if i > 0 and gap.is_stop and not typed_gap.is_stop { return none }
    has_every_typed = mine.marks.bytes.all(mark => theirs.marks.bytes.has(mark))
    has_only_typed = theirs.marks.bytes.all(mark => mine.marks.bytes.has(mark))
    if not (has_every_typed or has_only_typed) { return none }
    if not has_every_typed { lacks_marks = true }
    if not has_only_typed { adds_marks = true }
  }

  if not lacks_marks {
    return if adds_marks { :fuller } else { :same }
  }

  if written[..typed.size].any(((_, word)) => word.marks != "") { :half_marked } else { :unmarked }
}

fn model_matches(typed: [(Gap, Word)], written: [(Gap, Word)]) -> List<Match> {
  var expected = List<Match>()
  for start in 0..written.size - typed.size + 1 {
    fit = model_fit(typed, written[start..]) else continue
    line = 1 + written[..start + 1].sum(((gap, _)) => gap.breaks)
    expected.push(Match { start, end: start + typed.size, line, fit })
  }

  expected
}

fn text_of(written: [(Gap, Word)]) -> Text {
  written.map(((gap, word)) => "{gap.text}{word.text}").join("")
}

test "the matches are those of a plain model" (
  written: List<(Gap, Word)>,
  words: [(Gap, Word); 3],
) {
  for size in 1..=3 {
    typed = words[..size]
    expect matches(text_of(typed), text_of(written)) == model_matches(typed, written)
  }
}

// Numbers for the two forms, where the code of one is the tail of the other's, or starts like it.
table Numbering | numbers: [u32; 2] {
  one_and_two   | [1, 241]
  three_and_one | [4081, 1]
  two_and_three | [241, 4081]
  the_same_lead | [241, 240]
}

// Gives a book's forms the numbers that they might have in a large collection.
fn renumbered(take small: Book, numbers: [u32]) -> Book {
  var forms = List.filled(4082, Form { bare: "", spellings: [], code: small.gap_code })
  for i, form in small.forms { forms[numbers[i]] = form }
  for _, edit streams in small.recipes {
    before = dense.decode(streams.bare, numbers.size) else panic("there are two bare forms")
    streams.bare.clear()
    for number in before { dense.put(edit streams.bare, numbers[number]) }
  }

  Book { ..small, forms }
}

test "several recipes, whose forms take up to three bytes, are searched as the model is" (
  recipes: [List<(Gap, Word)>; 3],
  words: [(Gap, Word); 3],
  numbering: Numbering,
) {
  texts = Map.of_pairs(List.filled_by(3, i => ("{2 - i}", text_of(recipes[2 - i]))))
  large = renumbered(packing.pack(texts), numbering.numbers)
  expect large.texts() == texts
  for size in 1..=3 {
    var sure = List<Place>(), half_marked = List<Place>(), unmarked = List<Place>(), suggested = 0
    for i, written in recipes {
      for expected in model_matches(words[..size], written) {
        edit places = match expected.fit {
          :same | :fuller => sure
          :half_marked => half_marked
          :unmarked => unmarked
        }

        places.push(Place { recipe: "{i}", line: expected.line })
        if expected.fit is :fuller { suggested += 1 }
      }
    }

    typed = parse(text_of(words[..size]))
    found = search.find(large, typed, sure.size + half_marked.size + unmarked.size)
    expect found.sure.shown.map(passage => copy passage.place) == sure
    expect found.half_marked.shown.map(passage => copy passage.place) == half_marked
    expect found.unmarked.shown.map(passage => copy passage.place) == unmarked
    expect found.sure.total == sure.size and found.unmarked.total == unmarked.size
    expect found.half_marked.total == half_marked.size
    expect found.suggestions.ranked().sum(suggestion => suggestion.count) == suggested
  }
}
