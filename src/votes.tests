// Shows the poll for each syllable of "mine". The other recipes are named by their positions, and
// are put in the book backward.
fn polls(mine: Str, others: [Str]) -> List<Text> {
  var texts: Texts = Map.of_pairs([("mine", "{mine}")])
  for i, text in reverse others { texts["{i}"] = text }
  count(layout.of(mine).words, "mine", texts).map(poll => {
    poll.value
      .map(vote => "{vote.count} {vote.spelling} {vote.first.recipe}:{vote.first.line}")
      .join(", ")
  })
}

test "only a careful line of another recipe votes, and digits count against it" {
  expect polls("ca\ncá", []) == ["", ""]
  expect polls("ca", ["cà ri ga\ncá, kho\ncả 2 con\nđi ca"]) == ["1 cá 0:2, 1 ca 0:4"]
}

test "a source has every mark that mine has, and needn't have more" {
  expect polls("mâm", ["mắm, mầm, mâm, mam"]) == ["1 mầm 0:1, 1 mâm 0:1"]
  expect polls("cá kho", ["cà kho, ca khô, cá khổ"]) == ["1 cá 0:1", "1 khổ 0:1"]
}

test "only the longest stretches that have a source vote" {
  others = ["cà, cà, cà", "cá khô, cá khô", "cá kho tộ"]
  expect polls("ca", others) == ["3 cà 0:1, 3 cá 1:1"]
  expect polls("ca kho", others) == ["3 cá 1:1", "2 khô 1:1, 1 kho 2:1"]
  expect polls("ca kho to", others) == ["1 cá 2:1", "1 kho 2:1", "1 tộ 2:1"]
}

test "a stretch doesn't cross punctuation or a line's end, in my recipe or in a source" {
  gap = each(", ", "\n", " 🍜 ")
  expect polls("ca{gap}kho", ["cà", "cá kho"])[0] == "1 cà 0:1, 1 cá 1:1"
  expect polls("ca kho", ["cà", "cá{gap}khô"])[0] == "1 cà 0:1, 1 cá 1:1"
}

test "stretches that tie all vote, but a written syllable votes once" {
  others = ["cá đó, có cà đó", "ăn có cá", "ăn có cá đó à"]
  expect polls("an co ca do a", others)[2] == "2 cá 1:1, 1 cà 0:1"
  expect polls("ca ca ca ca ca", ["cá cá cá cá cá cá"])[2] == "6 cá 0:1"
}

test "spellings that tie are ranked by where the vote is, and not where its source starts" {
  expect polls("an ca ca ca to", ["ăn cà cá tộ"])[2] == "1 cà 0:1, 1 cá 0:1"
}

test "spellings are told apart as suggestions are" {
  expect polls("hoa", ["hòa\nHOÀ, hoa\u{300}, ho\u{ad}à"]) == ["3 hoà 0:2, 1 hòa 0:1"]
  expect polls("duong", ["\u{d0}ường, đường"]) == ["2 đường 0:1"]
}

// The model below knows these syllables by this chart, and uses none of the program's own rules.
table Token  | text: Str   | lower: Str | bare: Str | signs: Str {
  ca         | "ca"        | "ca"       | "ca"      | ""
  fish       | "cá"        | "cá"       | "ca"      | "/"
  fish_apart | "CA\u{301}" | "cá"       | "ca"      | "/"
  eggplant   | "cà"        | "cà"       | "ca"      | "`"
  kho        | "Kho"       | "kho"      | "kho"     | ""
  dried      | "kh\u{ad}ô" | "khô"      | "kho"     | "^"
  loincloth  | "khố"       | "khố"      | "kho"     | "^/"
}

table Gap | text: Str   | joins: Bool {
  space   | " "         | true
  tab     | "\t"        | true
  unseen  | " \u{200b}" | true
  wide    | "\u{a0} "   | true
  comma   | ", "        | false
}

type Line = List<(Token, Gap)> where it.size <= 8
type Lines = List<Line> where it.size <= 4

fn text_of(lines: Lines) -> Text {
  lines.map(line => line.map(((token, gap)) => "{token.text}{gap.text}").join("")).join("\n")
}

fn is_stretch(line: Line, start: Int, size: Int) -> Bool {
  0 <= start <= line.size - size and line[start..start + size - 1].all(word => word.1.joins)
}

fn is_source(mine: Line, my_start: Int, theirs: Line, start: Int, size: Int) -> Bool {
  is_stretch(mine, my_start, size)
    and is_stretch(theirs, start, size)
    and 2 * theirs.count(word => word.0.signs != "") >= theirs.size
    and every i in 0..size {
      mine[my_start + i].0.bare == theirs[start + i].0.bare
        and mine[my_start + i].0.signs.bytes.all(sign => theirs[start + i].0.signs.has(sign))
    }
}

// Asks each syllable of the book in turn whether some stretch leads to it.
fn plain_poll(mine: Line, at: Int, others: [Lines]) -> Text {
  for size in [3, 2, 1] {
    var votes = Map<Text, (Int, Text)>()
    for name, lines in others {
      for number, line in lines {
        for i, (token, _) in line {
          if any back in 0..size { is_source(mine, at - back, line, i - back, size) } {
            votes.get_or_insert(token.lower, (0, "{name}:{number + 1}")).0 += 1
          }
        }
      }
    }

    if not votes.is_empty() {
      rows = votes.into_list().sorted_by(row => -row.1.0)
      return rows.map(((spelling, (total, place))) => "{total} {spelling} {place}").join(", ")
    }
  }

  ""
}

test "the votes are those of a plain count" (mine: Lines, others: [Lines; 3]) {
  var expected = List<Text>()
  for line in mine {
    for at in 0..line.size { expected.push(plain_poll(line, at, others)) }
  }

  texts = others.map(lines => text_of(lines))
  expect polls(text_of(mine), texts.map(text => text[..])) == expected
}
