// Puts into a recipe the marks that the other recipes agree on.
import ./book { Texts }
import ./layout { Word }
import ./marks
import ./respelling
import ./suggestions { Suggestion }
import ./votes { Poll }

pub type Verdict =
  | respelled(Text)  // the winner has more marks, and this is the syllable with them
  | confirmed        // the winner adds no mark
  | disputed         // it has votes, but no winner
  | not_found        // it has no votes

pub data Choice { word: Word, poll: Poll, verdict: Verdict }

// There's a choice for each syllable, in order.
pub data Draft { first_gap: Str, choices: List<Choice> }

pub fn of(name: Str, texts: Texts) -> Draft {
  from texts

  recipe = layout.of(texts[name])
  var choices = List<Choice>()
  for i, poll in votes.count(recipe.words, name, texts) {
    word = recipe.words[i]
    choices.push(Choice { word, poll, verdict: decide(word.syllable, poll.value) })
  }

  Draft { first_gap: recipe.first_gap, choices }
}

fn decide(written: Str, ranked: [Suggestion]) -> Verdict {
  leader = ranked.first() else return :not_found
  if 5 * leader.count < 4 * ranked.sum(each => each.count) { return :disputed }
  if marks.fit(marks.read(written), marks.read(leader.spelling)) != :fuller { return :confirmed }
  :respelled(respelling.respell(written, leader.spelling))
}

pub fn Draft.text(self) -> Text {
  var text = "{@first_gap}"
  for choice in @choices {
    text.add(if choice.verdict is :respelled(fuller) { fuller } else { choice.word.syllable })
    text.add(choice.word.gap)
  }

  text
}
