// Searches a whole book, with its recipes shared among the cores.
import parallel
import ./book { Book, Recipe }
import ./excerpt
import ./matcher { Match, Matcher }
import ./phrase { Typed }
import ./sightings { Place }
import ./suggestions { Suggestions }

// The recipes are split into this many runs, whose findings are joined in order.
const parts = 16

pub data Passage { place: Place, excerpt: Text }

// `shown` has the first few of the `total` that were found.
pub data Passages { shown: List<Passage> = [], total: Int = 0 }

// The passages of each sort, and the spellings of the sure ones that add a mark.
pub data Findings {
  sure: Passages = Passages {},
  half_marked: Passages = Passages {},
  unmarked: Passages = Passages {},
  suggestions: Suggestions = Suggestions.new(),
}

// Goes through the recipes in order of name, and shows at most `limit` passages of each sort.
pub fn find(book: Book, typed: Typed, limit: Size) -> Findings {
  prepared = Matcher.of(typed, book) else return Findings {}
  names = book.recipes.keys().sorted()
  parallel.fold(
    names.size,
    parts,
    Findings {},
    (edit findings, i) => if prepared.search(book.recipes[names[i]]) is some(found) {
      for each_match in found.matches { findings.note(names[i], found.recipe, each_match, limit) }
    },
    (edit findings, take later) => findings.join(later, limit),
  )
}

pub fn Findings.is_empty(self) -> Bool { @sure.total + @half_marked.total + @unmarked.total == 0 }

fn Findings.note(edit self, name: Str, recipe: Recipe, found: Match, limit: Size) {
  if found.fit is :fuller { @suggestions.note(name, recipe, found) }
  edit passages = match found.fit.sort {
    :sure => @sure
    :half_marked => @half_marked
    :unmarked => @unmarked
  }

  passages.total += 1
  if passages.shown.size < limit {
    place = Place { recipe: name, line: found.line }
    passages.shown.push(Passage { place, excerpt: excerpt.around(recipe, found) })
  }
}

fn Findings.join(edit self, take later: Findings, limit: Size) {
  @suggestions.join(later.suggestions)
  @sure.join(take later.sure, limit)
  @half_marked.join(take later.half_marked, limit)
  @unmarked.join(take later.unmarked, limit)
}

fn Passages.join(edit self, take later: Passages, limit: Size) {
  @total += later.total
  @shown.append(take later.shown)
  @shown.truncate(limit)
}
