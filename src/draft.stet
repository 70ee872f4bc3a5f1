// Puts into a recipe the marks that the other recipes agree on.
import ./book { Texts }
import ./layout { Word }
import ./marks { Syllable }
import ./respelling
import ./sightings { SpellingCount }
import ./votes { Poll }

pub type Verdict =
  | respelled(Text)  // the winner has more marks, and this is the syllable with them
  | confirmed        // the winner adds no mark
  | disputed         // it has votes, but no winner
  | not_found        // it has no votes

pub data Choice { word: Word, poll: Poll, verdict: Verdict }

// There's a choice for each syllable, in order.
pub data Draft { first_gap: Str, choices: List<Choice> }

// It has the same letters and every written mark, none in another's place, and some mark besides.
spec fn only_adds_marks(written: Syllable, fuller: Syllable) -> Bool {
  fuller.bare == written.bare
    and marks.has_marks_of(fuller, written)
    and not marks.clashes(written, fuller)
    and marks.lacks_a_mark_of(written, fuller)
}

pub fn of(name: Str, texts: Texts) -> Draft {
  from texts

  // The choices are those for all of the recipe, and one that changes a syllable only adds marks.
  claim layout.joined(result.first_gap, result.choices.map(choice => choice.word))
    == texts[name].bytes
  claim every choice in result.choices {
    if choice.verdict is :respelled(fuller) {
      only_adds_marks(marks.parts_of(choice.word.syllable), marks.parts_of(fuller))
    }
  }

  recipe = layout.of(texts[name])
  polls = votes.count(recipe.words, name, texts)
  var choices = List<Choice>()
  for i, word in recipe.words {
    choices.push(Choice { word, poll: polls[i], verdict: decide(word.syllable, polls[i].value) })
  }

  Draft { first_gap: recipe.first_gap, choices }
}

fn decide(written: Str, ranked: [SpellingCount]) -> Verdict {
  claim (result is :not_found) == ranked.is_empty()

  // The leader wins just if it has four votes for each one that the others have.
  claim (result is :respelled(_) | :confirmed)
    == (not ranked.is_empty() and ranked[0].count >= 4 * ranked[1..].sum(each => each.count))

  // A syllable gets just the winner's marks, and is left alone only if they aren't more than its
  // own.
  claim if result is :respelled(fuller) {
    marks.are_alike(marks.parts_of(fuller), marks.parts_of(ranked[0].spelling))
      and only_adds_marks(marks.parts_of(written), marks.parts_of(fuller))
  }

  claim if result is :confirmed {
    marks.fit(marks.parts_of(written), marks.parts_of(ranked[0].spelling)) != :fuller
  }

  leader = ranked.first() else return :not_found
  if 5 * leader.count < 4 * ranked.sum(each => each.count) { return :disputed }
  if marks.fit(marks.read(written), marks.read(leader.spelling)) != :fuller { return :confirmed }
  :respelled(respelling.respell(written, leader.spelling))
}

pub fn Draft.text(self) -> Text {
  // It's the recipe byte for byte, but for the syllables that were respelled.
  claim result.bytes
    == @first_gap.bytes + @choices.flat_map(choice => match choice.verdict {
      :respelled(fuller) => fuller.bytes + choice.word.gap.bytes
      else => choice.word.syllable.bytes + choice.word.gap.bytes
    })

  var text = "{@first_gap}"
  for choice in @choices {
    text.add(if choice.verdict is :respelled(fuller) { fuller } else { choice.word.syllable })
    text.add(choice.word.gap)
  }

  text
}
