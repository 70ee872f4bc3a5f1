// What `find` lists, counts and suggests.
import server/scenarios { CommandResult, run_command, write_file }
import ../main { refused, with_book, with_no_book, with_pho }

test "a marked phrase finds the careful recipe first, and then the message" with scenarios {
  with_pho(() => {
    expect run_command("add message.txt").exit_code == 0
    expect run_command("find nước mắm").stdout == """
      1 passage found:
        phở:3: Nêm [nước mắm], rồi thái thịt bò.

      1 passage written without marks, so perhaps other words:
        message:1: con nho mua [nuoc mam] va thit bo nhe

      """
    expect run_command("find 'thịt bò' -n 0").stdout.count("(1 not shown)") == 2
  })
}

test "an unmarked phrase is shown with its accented spellings" with scenarios {
  with_pho(() => {
    write_file("bánh.txt", "Bơ\n")
    expect run_command("add message.txt bánh.txt").exit_code == 0
    expect run_command("find bo").stdout == """
      4 passages found:
        bánh:1: [Bơ]
        message:1: con nho mua nuoc mam va thit [bo] nhe
        phở:1: Phở [bò]
        phở:3: Nêm nước mắm, rồi thái thịt [bò].

      Spellings with more marks:
        2  bò  (see phở:1)
        1  bơ  (see bánh:1)

      """
  })
}

test "a search that finds nothing, or can't be made, says so" with scenarios {
  with_pho(() => {
    expect run_command(each("find phố", "find bún", "find bo pho"))
      == CommandResult { exit_code: 1, stderr: "recipes: no recipe has that phrase\n" }
    expect run_command("find ...") == refused("the phrase has no letters or digits to look for")
  })
}

const half_marked: [(Str, Str)] = [
  (
    "nua",
    """
      kho ca voi nuoc mắm va đuong
      thêm nươc măm cho vừa
      nước mam ngon
      nước mâm, nuốc mắm
      cà tím, đậu hũ

      """,
  ),
  ("pho", "Phở bò\nNêm nước mắm và đường.\nPhi hành với dầu.\n"),
  ("tin", "dung cho nhieu nuoc mam\n"),
]

test "half-marked passages are listed between the sure and the unmarked ones" with scenarios {
  with_book(half_marked, () => {
    expect run_command("find nước mắm").stdout == """
      1 passage found:
        pho:2: Nêm [nước mắm] và đường.

      3 passages with some marks missing, so perhaps other words:
        nua:1: kho ca voi [nuoc mắm] va đuong
        nua:2: thêm [nươc măm] cho vừa
        nua:3: [nước mam] ngon

      1 passage written without marks, so perhaps other words:
        tin:1: dung cho nhieu [nuoc mam]

      """
    expect run_command("find đường").stdout.contains("  nua:1: kho ca voi nuoc mắm va [đuong]\n")
  })
}

test "half-marked passages are limited by -n, and give no suggestion" with scenarios {
  with_book(half_marked, () => {
    expect run_command("find nuoc mắm -n 1").stdout == """
      3 passages found:
        nua:1: kho ca voi [nuoc mắm] va đuong
        (2 not shown)

      2 passages with some marks missing, so perhaps other words:
        nua:2: thêm [nươc măm] cho vừa
        (1 not shown)

      1 passage written without marks, so perhaps other words:
        tin:1: dung cho nhieu [nuoc mam]

      Spellings with more marks:
        1  nuốc mắm  (see nua:4)
        1  nước mắm  (see pho:2)

      """
  })
}

test "a search that only finds a half-marked passage succeeds" with scenarios {
  with_book(half_marked, () => {
    expect run_command("find đầu") == CommandResult {
      stdout: "1 passage with some marks missing, so perhaps other words:\n"
        + "  pho:3: Phi hành với [dầu].\n",
    }
  })
}

const sentences: [(Str, Str)] = [
  ("canh", "Canh chua\nĐổ nước vào nồi, nhớ cho me. Nếm lại.\nĐể lửa nhỏ. Cho cá vào.\n"),
  (
    "kho",
    "Kho lửa nhỏ.\nCho thêm tiêu, nhớ\ncho hành (lửa nhỏ), cho ớt\nRắc tiêu: xong 🍜 ăn nóng\n",
  ),
  ("nua", "con nhơ!) cho ít thôi, nhơ cho me\n"),
  ("tin", "de lua nho.cho ca vao nhe, nho cho me\nngon chua?gui anh… gui ba nua\n"),
]

test "a match that runs past a sentence's end isn't listed, counted or suggested" with scenarios {
  with_book(sentences, () => {
    expect run_command("find nho cho") == CommandResult {
      stdout: """
        5 passages found:
          canh:2: Đổ nước vào nồi, [nhớ cho] me. Nếm lại.
          kho:2: Cho thêm tiêu, [nhớ cho] hành (lửa nhỏ), cho ớt
          kho:3: cho hành (lửa [nhỏ), cho] ớt
          nua:1: con nhơ!) cho ít thôi, [nhơ cho] me
          tin:1: de lua nho.cho ca vao nhe, [nho cho] me

        Spellings with more marks:
          2  nhớ cho  (see canh:2)
          1  nhỏ), cho  (see kho:3)
          1  nhơ cho  (see nua:1)

        """,
    }

    expect run_command("find nhớ cho -n 1") == CommandResult {
      stdout: """
        2 passages found:
          canh:2: Đổ nước vào nồi, [nhớ cho] me. Nếm lại.
          (1 not shown)

        1 passage with some marks missing, so perhaps other words:
          nua:1: con nhơ!) cho ít thôi, [nhơ cho] me

        1 passage written without marks, so perhaps other words:
          tin:1: de lua nho.cho ca vao nhe, [nho cho] me

        """,
    }

    expect run_command("find lua nho cho") == CommandResult {
      stdout: """
        1 passage found:
          kho:3: cho hành ([lửa nhỏ), cho] ớt

        Spellings with more marks:
          1  lửa nhỏ), cho  (see kho:3)

        """,
    }
  })
}

test "a phrase that's only met across a sentence's end isn't found" with scenarios {
  with_book(sentences, () => {
    expect run_command(each("find chua gui", "find anh gui"))
      == CommandResult { exit_code: 1, stderr: "recipes: no recipe has that phrase\n" }
  })
}

test "a passage may cross other punctuation, and end where its sentence does" with scenarios {
  with_book(sentences, () => {
    expect run_command("find tieu xong an") == CommandResult {
      stdout: """
        1 passage found:
          kho:4: Rắc [tiêu: xong 🍜 ăn] nóng

        Spellings with more marks:
          1  tiêu: xong 🍜 ăn  (see kho:4)

        """,
    }

    expect run_command("find cho me.") == CommandResult {
      stdout: """
        3 passages found:
          canh:2: Đổ nước vào nồi, nhớ [cho me]. Nếm lại.
          nua:1: con nhơ!) cho ít thôi, nhơ [cho me]
          tin:1: de lua nho.cho ca vao nhe, nho [cho me]

        """,
    }
  })
}

test "a passage that's pasted with its sentence's end is still found" with scenarios {
  with_book(sentences, () => {
    expect run_command("find 'Để lửa nhỏ. Cho cá'").stdout == """
      1 passage found:
        canh:3: [Để lửa nhỏ. Cho cá] vào.

      1 passage written without marks, so perhaps other words:
        tin:1: [de lua nho.cho ca] vao nhe, nho cho me

      """
  })
}

test "an accent that's typed beside its letter doesn't find another accent" with scenarios {
  with_pho(() => {
    expect run_command("add - --name ca", input: "cà tím ngon\n").exit_code == 0
    expect run_command("find ca´") == refused("the phrase has a mark that isn't on a letter")
    expect run_command("find ngon^^~").stdout == "1 passage found:\n  ca:1: cà tím [ngon]\n"
  })
}

test "a loose accent or an apostrophe doesn't hide the word that it touches" with scenarios {
  with_pho(() => {
    write_file("pho.txt", "Phở ngonˆˆ\n")
    write_file("tin.txt", "me nau ˇphoˊ ngon lam\nthit ʼnuongʼ \u{2cb}ngon\n")
    expect run_command("add pho.txt tin.txt").exit_code == 0
    expect run_command("find pho ngon").stdout == """
      2 passages found:
        pho:1: [Phở ngon]ˆˆ
        tin:1: me nau ˇ[phoˊ ngon] lam

      Spellings with more marks:
        1  phở ngon  (see pho:1)

      """
    expect run_command("find nuong ngon").stdout.contains("  tin:2: thit ʼ[nuongʼ \u{2cb}ngon]\n")
    expect run_command("draft tin").stdout == "me nau ˇphởˊ ngon lam\nthịt ʼnuongʼ \u{2cb}ngon\n"
    expect run_command("find phoˆ") == refused("the phrase has a mark that isn't on a letter")
  })
}

table Word      | text: Str   | lower: Str {
  bo            | "bo"        | "bo"
  beef          | "bò"        | "bò"
  beef_in_parts | "BO\u{300}" | "bò"
  butter        | "Bơ"        | "bơ"
}

// Each line of these recipes is two words, and a paragraph of its own.
test "the suggestions are those of a plain count" (recipes: [List<(Word, Word)>; 3])
    with scenarios {
  var expected = Map<Text, (Int, Text)>()
  for name, lines in recipes {
    for i, (first, second) in lines {
      spelling = "{first.lower} {second.lower}"
      if spelling != "bo bo" {
        expected.get_or_insert(spelling, (0, "{name}:{2 * i + 1}")).0 += 1
      }
    }
  }

  rows = expected.into_list()
    .sorted_by(row => -row.1.0)
    .map(((spelling, (count, place))) => "{count}  {spelling}  (see {place})")
  with_no_book(() => {
    for name, lines in recipes {
      write_file(
        "{name}",
        lines.map(((first, second)) => "{first.text} {second.text}\n\n").join(""),
      )
    }

    expect run_command("add 2 0 1").exit_code == 0
    printed = run_command("find bo bo").stdout
    table_text = printed.cut_text("Spellings with more marks:\n").1 else ""
    expect table_text.lines().map(line => "{line.trim()}") == rows
  })
}

table Gap   | text: Str {
  space     | " "
  comma     | ",\t"
  line      | "\n"
  crlf      | ".\r\n"
  paragraph | "\r\n\r\n"
  lone_cr   | "\r"
  separator | "\u{2028}"
}

// Puts these words and gaps as a suggestion would, without the program's Unicode tables.
fn plainly(text: Str) -> Text {
  var plain = text.replace("\u{2028}", " ")
  for word in Word.all { plain = plain.replace(word.text, word.lower) }
  plain.words().list().join(" ")
}

// Opens a place such as "phở:3", and says whether these words begin on its first line.
fn opens_at(place: Str, words: Str) -> Bool {
  (name, some(line)) = place.cut_last(':') else return false
  shown = run_command("show '{name}' --line {line}").stdout
  plainly(shown).find_bytes(words) is some(at) and at < plainly(shown.cut('\n').0).size
}

// Each of these would also fit the name after it, if it weren't taken exactly.
const similar_names: [Text; 3] = ["pho: 1", "phơ: 1", "Phở: 1"]

type ShortRecipe = List<(Gap, Word)> where it.size <= 8

test "each place that find prints opens at its passage or its spelling" (
  recipes: [ShortRecipe; 3],
  typed: Word,
  has_second_word: Bool,
) with scenarios {
  with_no_book(() => {
    for i, words in recipes {
      text = words.map(((gap, word)) => "{gap.text}{word.text}").join("") + "\n\nbờ\nbò Bơ bò"
      expect run_command("add - --name '{similar_names[i]}'", input: text).exit_code == 0
    }

    printed = run_command("find {typed.text}{if has_second_word { " bo" } else { "" }}").stdout
    (passages, spellings) = printed.cut_text("Spellings with more marks:\n")
    expect not passages.is_empty() and (spellings is not none or not has_second_word)
    for row in passages.lines().filter(line => line.starts_with("  ")) {
      (before, some(after)) = row.trim().cut('[') else panic("a passage has its match in brackets")
      place = before[..before.find_last(':') else 0]
      expect opens_at(place, plainly(after.cut(']').0))
    }

    for row in (spellings else "").lines() {
      [_, spelling, see] = row.trim().split_text("  ") else panic("a suggestion has three columns")
      expect opens_at(see.trim_prefix("(see ").trim_suffix(")"), spelling)
    }
  })
}
