// Packs texts into a book. The codes depend on what's common in the whole collection, so one pass
// counts every spelling and gap, and a second writes the streams.
import parallel
import ./book { Book, Form, Streams, Texts }
import ./dense
import ./huffman { Code, Codeword }
import ./marks
import ./syllables

// Numbers each different string in the order that it's first seen, and counts it.
type Tally { counts: Map<Str, u32> = Map() }

inline fn Tally.add(edit self, text: Str) -> u32 {
  from text

  number = @counts.position_or_insert(text, 0)
  @counts.value_at(number) += 1
  u32(number)
}

// Some of a tally's strings, from the commonest down, with a code for choosing among them.
data Ranking { numbers: List<Int>, texts: List<Text>, code: Code }

fn Tally.rank(self, chosen: [Int]) -> Ranking {
  numbers = chosen.sorted_by(number => -Int(@counts.value_at(number)))
  Ranking {
    numbers,
    texts: numbers.map(number => "{@counts.key_at(number)}"),
    code: Code.for_counts(numbers.map(number => @counts.value_at(number))),
  }
}

// A text, as the tallies' numbers for its syllables and gaps.
data Numbered { spellings: List<u32>, gaps: List<u32> }

// What's written for one spelling.
data Encoding { form: u32 = 0, accent: Codeword = no_bits }

const no_bits = Codeword { bits: 0, length: 0 }

pub fn pack(texts: Texts) -> Book {
  var spellings = Tally {}, gaps = Tally {}, numbered = List<Numbered>()
  for _, text in texts {
    pieces = syllables.split(text)
    var numbers = Numbered { spellings: [], gaps: [gaps.add(pieces.first_gap)] }
    for piece in pieces {
      numbers.spellings.push(spellings.add(piece.syllable))
      numbers.gaps.push(gaps.add(piece.gap))
    }

    numbered.push(numbers)
  }

  (forms, encodings) = make_forms(spellings)
  gap_ranking = gaps.rank(List.filled_by(gaps.counts.size, number => number))
  var gap_codewords = List.filled(gaps.counts.size, no_bits)
  for rank, codeword in gap_ranking.code.codewords() {
    gap_codewords[gap_ranking.numbers[rank]] = codeword
  }

  var recipes = Map<Text, Streams>()
  streams = parallel.map(numbered, numbers => write_streams(numbers, encodings, gap_codewords))
  for i, written in take streams { recipes[texts.key_at(i)] = written }
  Book { forms, gaps: gap_ranking.texts, gap_code: gap_ranking.code, recipes }
}

// Groups the spellings by their bare forms. Also returns the encoding for each of the tally's
// numbers.
fn make_forms(spellings: Tally) -> (List<Form>, List<Encoding>) {
  var by_bare = Map<Text, List<Int>>()
  for number in 0..spellings.counts.size {
    by_bare.get_or_insert(marks.read(spellings.counts.key_at(number)).bare, []).push(number)
  }

  var groups = by_bare.into_list()
  groups.sort_by_int(group => -group.1.sum(number => Int(spellings.counts.value_at(number))))

  var forms = List<Form>(), encodings = List.filled(spellings.counts.size, Encoding {})
  for (bare, numbers) in take groups {
    ranking = spellings.rank(numbers)
    for rank, accent in ranking.code.codewords() {
      encodings[ranking.numbers[rank]] = Encoding { form: u32(forms.size), accent }
    }

    forms.push(Form { bare, spellings: ranking.texts, code: ranking.code })
  }

  (forms, encodings)
}

fn write_streams(numbers: Numbered, encodings: [Encoding], gap_codewords: [Codeword]) -> Streams {
  var bare = List<u8>(), accents = huffman.Writer.new(), gaps = huffman.Writer.new()
  for number in numbers.spellings {
    encoding = encodings[number]
    dense.put(edit bare, encoding.form)
    accents.write(encoding.accent)
  }

  for number in numbers.gaps { gaps.write(gap_codewords[number]) }
  Streams { bare, accents: accents.finish(), gaps: gaps.finish() }
}
