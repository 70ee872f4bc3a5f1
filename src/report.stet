// Words the results for the terminal.
import ./draft { Choice, Draft }
import ./search { Findings, Passages }
import ./sightings { Place, SpellingCount }
import ./syllables

pub fn findings(found: Findings) -> Text {
  var text = ""
  add_passages(edit text, found.sure, "found")
  add_passages(edit text, found.half_marked, "with some marks missing, so perhaps other words")
  add_passages(edit text, found.unmarked, "written without marks, so perhaps other words")
  add_suggestions(edit text, found.suggestions.ranked())
  text
}

fn add_passages(edit text: Text, passages: Passages, sort: Str) {
  if passages.total == 0 { return }
  add_heading(edit text, "{passages.total.with_noun("passage", "passages")} {sort}")
  for passage in passages.shown { text.add("  {cite(passage.place)}: {passage.excerpt}\n") }
  hidden = passages.total - passages.shown.size
  if hidden > 0 { text.add("  ({hidden.with_commas()} not shown)\n") }
}

// Only the counts are lined up, since one spelling may be far longer than the rest.
fn add_suggestions(edit text: Text, ranked: [SpellingCount]) {
  commonest = ranked.first() else return
  width = commonest.count.with_commas().size
  add_heading(edit text, "Spellings with more marks")
  for suggestion in ranked {
    count = suggestion.count.with_commas().pad_start(width)
    text.add("  {count}  {suggestion.spelling}  ({see(suggestion)})\n")
  }
}

fn add_heading(edit text: Text, heading: Str) {
  if not text.is_empty() { text.push('\n') }
  text.add("{heading}:\n")
}

// Has a line for each syllable of letters that gained marks, had no winner or had no votes.
pub fn reasons(drafted: Draft) -> Text {
  var text = ""
  for choice in drafted.choices {
    if syllables.is_number(choice.word.syllable) { continue }
    reason = reason_for(choice) else continue
    text.add("{choice.word.line}: {choice.word.syllable} {reason}\n")
  }

  text
}

fn reason_for(choice: Choice) -> Text? {
  ranked = choice.poll.value
  match choice.verdict {
    :respelled(fuller) => {
      total = ranked.sum(each => each.count)
      "-> {fuller} ({ranked[0].count.with_commas()} of {total.with_commas()}, {see(ranked[0])})"
    }
    :confirmed => none
    :disputed => "? "
      + ranked.map(each => "{each.spelling} ({each.count.with_commas()}, {see(each)})").join(", ")
    :not_found => "? not found"
  }
}

fn see(counted: SpellingCount) -> Text { "see {cite(counted.first)}" }

fn cite(place: Place) -> Text { "{place.recipe}:{place.line}" }
