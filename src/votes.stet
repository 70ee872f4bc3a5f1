// Counts the votes that the other recipes give to each syllable of one recipe.
//
// A common syllable has far too many sources to visit them each time it comes up. So one pass over
// the book counts the ways that each of the recipe's runs of bare forms is spelled, and a
// syllable's votes are worked out from those counts.
import parallel
import ./book { Texts }
import ./layout { Word }
import ./lexicon { Lexicon }
import ./sightings { Place, Sightings, SpellingCount }

const longest_stretch = 3

// The spellings that got a syllable's votes, from the commonest down, each with its first vote.
pub type Poll = Frozen<List<SpellingCount>>

// The lexicon's numbers for some syllables in a row, or for their bare forms.
type Run = List<Size>

// A syllable of the book, in numbers that are cheap to copy and compare. `recipe` counts along the
// sorted names, and `word` along that recipe.
data Position { recipe: Int, word: Int, line: Int }

type Sources {
  names: List<Text>,
  lexicon: Lexicon = Lexicon.new(),
  runs: Map<Run, Map<Run, Sightings<Position>>> = Map(),  // by bare forms, and then by spellings
}

// Returns a poll for each of these words, which are those of the recipe with this name.
pub fn count(words: [Word], name: Str, texts: Texts) -> List<Poll> {
  var sources = Sources { names: texts.keys().filter(other => other != name).sorted() }
  chains = words.chunks_by(word => word.chain).map(chain => sources.spellings_of(chain))
  for chain in chains { sources.look_for(chain) }
  for recipe in 0..sources.names.size { sources.read(recipe, texts[sources.names[recipe]]) }

  // Syllables that have the same neighbors share a poll.
  var contexts = Map<(Run, Int), Size>(), numbers = List<Size>()
  for chain in chains {
    for at in 0..chain.size {
      before = min(at, longest_stretch - 1)
      near = chain[at - before..min(at + longest_stretch, chain.size)]
      numbers.push(contexts.get_or_insert((copy near, before), contexts.size))
    }
  }

  polls = parallel.map(contexts.keys(), ((near, at)) => sources.poll(near, at))
  numbers.map(number => polls[number])
}

fn Sources.spellings_of(edit self, words: [Word]) -> Run {
  words.map(word => @lexicon.number(word.syllable))
}

fn Sources.forms_of(self, spellings: [Size]) -> Run {
  spellings.map(spelling => @lexicon.form(spelling))
}

// Asks for each stretch of this chain to be counted, and each run that two stretches make up.
fn Sources.look_for(edit self, chain: [Size]) {
  forms = @forms_of(chain)
  for start in 0..chain.size {
    for end in start + 1..=min(start + longest_stretch + 1, chain.size) {
      @runs.set(forms[start..end], Map())
    }
  }
}

// Recipes have to be read in order, so that the first sighting of a run is its first place.
fn Sources.read(edit self, recipe: Int, text: Str) {
  var word = 0
  for line in layout.of(text).words.chunks_by(each => each.line) {
    marked = @spellings_of(line).count(spelling => @lexicon.is_marked(spelling))
    for chain in line.chunks_by(each => each.chain) {
      if 2 * marked >= line.size {
        @note(@spellings_of(chain), Position { recipe, word, line: chain[0].line })
      }

      word += chain.size
    }
  }
}

fn Sources.note(edit self, chain: [Size], position: Position) {
  forms = @forms_of(chain)
  for start in 0..chain.size {
    for end in start + 1..=chain.size {
      edit spelled = @runs.get(forms[start..end]) else break
      first = Position { ..position, word: position.word + start }
      spelled.get_or_insert(chain[start..end], Sightings { count: 0, first }).count += 1
    }
  }
}

fn Sources.poll(self, chain: [Size], at: Int) -> Poll {
  for size in reverse 1..=longest_stretch {
    votes = @votes(chain, at, size)
    if not votes.is_empty() { return @rank(votes) }
  }

  Frozen.of([])
}

// Returns the votes for a syllable from its stretches of this size, by spelling.
fn Sources.votes(self, chain: [Size], at: Int, size: Int) -> Map<Size, Sightings<Position>> {
  var votes = Map<Size, Sightings<Position>>()
  earliest = max(at + 1 - size, 0)
  for start in earliest..=min(at, chain.size - size) {
    @for_each_source(chain[start..start + size], (run, seen) => {
      first = Position { ..seen.first, word: seen.first.word + at - start }
      edit vote = votes.get_or_insert(run[at - start], Sightings { count: 0, first })
      vote.count += seen.count
      if first.order() < vote.first.order() { vote.first = first }
    })

    // A written syllable votes once. If an earlier stretch led to it too, then so did the one just
    // before this, and the two together have a source there.
    if start > earliest {
      @for_each_source(chain[start - 1..start + size], (run, seen) => {
        votes[run[at - start + 1]].count -= seen.count
      })
    }
  }

  votes
}

fn Sources.for_each_source(self, mine: [Size], visit: fn([Size], Sightings<Position>)) {
  spelled = @runs[@forms_of(mine)]
  if spelled.is_empty() { return }

  fits = mine.map(spelling => @lexicon.sure_matches(spelling))
  for run, seen in spelled {
    if every i, theirs in run { fits[i][@lexicon.rank(theirs)] } { visit(run, seen) }
  }
}

fn Sources.rank(self, votes: Map<Size, Sightings<Position>>) -> Poll {
  ranked = votes.entry_list().sorted_by(vote => (-vote.value.count, vote.value.first.order()))
  Frozen.of(ranked.map(vote => SpellingCount {
    spelling: @lexicon.spelling(vote.key),
    count: vote.value.count,
    first: @place_of(vote.value.first),
  }))
}

fn Sources.place_of(self, position: Position) -> Place {
  Place { recipe: @names[position.recipe], line: position.line }
}

fn Position.order(self) -> (Int, Int) { (@recipe, @word) }
