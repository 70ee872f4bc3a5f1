// Adds and removes recipes, without losing or changing any other.
import ./book { Texts }
import ./syllables

pub data NameTaken { name: Text }
pub data WouldEmpty { name: Text }
pub data NoSuchName { name: Text }

pub type Change = add(added: Texts, replaces: Bool) | remove(name: Text)

// Whether the change takes the recipes from `was` to `now`, and does nothing else.
pub spec fn Change.leads(self, was: Texts, now: Texts) -> Bool {
  match self {
    :add(added, replaces) => every name: Text {
      now.get(name) == (if added.has(name) { added.get(name) } else { was.get(name) })
        and (replaces or not was.has(name) or now.get(name) == was.get(name))
    }
    :remove(gone) => every name: Text {
      if name == gone { not now.has(name) } else { now.get(name) == was.get(name) }
    }
  }
}

// No recipe that had words is left with none. One that's been removed isn't left at all.
pub spec fn keeps_words(was: Texts, now: Texts) -> Bool {
  every name: Text {
    if was.get(name) is some(before) and now.get(name) is some(after) {
      syllables.any_in(after) or not syllables.any_in(before)
    }
  }
}

pub fn Change.apply(self, edit texts: Texts) {
  claim if succeeds { @leads(old texts, texts) }
  claim if succeeds { keeps_words(old texts, texts) }

  match self {
    :add(added, replaces) => for name, text in added { add(edit texts, name, text, replaces) }
    :remove(name) => if not remove(edit texts, name) { fail NoSuchName { name } }
  }
}

fn add(edit texts: Texts, name: Str, text: Str, replaces: Bool) {
  // It's refused exactly when it would write over a different text without being told to, or put a
  // text that has no syllables in place of one that has some.
  claim fails
    == ((old texts).get(name) is some(kept)
      and ((not replaces and kept != text)
        or (syllables.any_in(kept) and not syllables.any_in(text))))
  claim if succeeds { texts.has(name) and texts[name] == text } else { texts == old texts }
  claim every other: Text {
    if other != name { texts.get(other) == (old texts).get(other) }
  }

  if texts.get(name) is some(kept) {
    // This comes first, so that nobody is advised to use --replace where it wouldn't work.
    if syllables.any_in(kept) and not syllables.any_in(text) { fail WouldEmpty { name } }
    if not replaces and kept != text { fail NameTaken { name } }
  }

  texts[name] = text
}

// Returns false if there's no such recipe.
fn remove(edit texts: Texts, name: Str) -> Bool {
  claim result == (old texts).has(name) and not texts.has(name)
  claim every other: Text {
    if other != name { texts.get(other) == (old texts).get(other) }
  }

  had = texts.has(name)
  texts.retain((other, _) => other != name)
  had
}
