// These tests run the real main on a simulated machine.
import server/scenarios {
  CommandResult, check_all_or_nothing, check_concurrent, read_file_bytes, run_command, write_file,
}

const pho = "Phở bò\r\n\r\nNêm nước mắm, rồi thái thịt bò.\r\n"
const message = "con nho mua nuoc mam va thit bo nhe"

// Runs a test's commands on a machine that has no files.
fn with_no_book(scene: fn()) { scenarios.run(main, autostart: false, scene) }

// Starts with a book of these names and texts. Each is added from NAME.txt, which stays there.
fn with_book(recipes: [(Str, Str)], scene: fn()) {
  with_no_book(() => {
    for (name, text) in recipes { write_file("{name}.txt", text) }
    files = recipes.map(((name, _)) => "'{name}.txt'").join(" ")
    expect run_command("add {files}")
      == CommandResult { stdout: recipes.map(((name, _)) => "added {name}\n").join("") }
    scene()
  })
}

// Starts with a book that has "phở", and with message.txt, which isn't added yet.
fn with_pho(scene: fn()) {
  with_book([("phở", pho)], () => {
    write_file("message.txt", message)
    scene()
  })
}

// Starts with a book whose file has these bytes.
fn with_saved_book(file: [u8], scene: fn()) {
  with_no_book(() => {
    write_file("recipes.book", file)
    scene()
  })
}

fn refused(reason: Str) -> CommandResult {
  CommandResult { exit_code: 2, stderr: "recipes: {reason}\n" }
}

test "recipes are listed, and read back as they were written" with scenarios {
  with_pho(() => {
    expect run_command("add message.txt") == CommandResult { stdout: "added message\n" }
    expect run_command("list") == CommandResult { stdout: "message\nphở\n" }
    expect run_command("show phở") == CommandResult { stdout: pho }
    expect run_command("show pho\u{31b}\u{309}") == CommandResult { stdout: pho }
    expect run_command("show message") == CommandResult { stdout: message }
    expect run_command("show bún") == refused("there's no recipe named bún")
  })
}

test "any text reads back from standard input" (text: Text) with scenarios {
  with_pho(() => {
    expect run_command("add - --name x", input: text).exit_code == 0
    expect run_command("show x") == CommandResult { stdout: text }
  })
}

test "a marked phrase finds the careful recipe first, and then the message" with scenarios {
  with_pho(() => {
    expect run_command("add message.txt").exit_code == 0
    expect run_command("find nước mắm").stdout == """
      1 passage found:
        phở:3: Nêm [nước mắm], rồi thái thịt bò.

      1 passage written without marks, so perhaps other words:
        message:1: con nho mua [nuoc mam] va thit bo nhe

      """
    expect run_command("find 'thịt bò' -n 0").stdout.count("(1 not shown)") == 2
  })
}

const half_marked: [(Str, Str)] = [
  (
    "nua",
    """
      kho ca voi nuoc mắm va đuong
      thêm nươc măm cho vừa
      nước mam ngon
      nước mâm, nuốc mắm
      cà tím, đậu hũ

      """,
  ),
  ("pho", "Phở bò\nNêm nước mắm và đường.\nPhi hành với dầu.\n"),
  ("tin", "dung cho nhieu nuoc mam\n"),
]

test "half-marked passages are listed between the sure and the unmarked ones" with scenarios {
  with_book(half_marked, () => {
    expect run_command("find nước mắm").stdout == """
      1 passage found:
        pho:2: Nêm [nước mắm] và đường.

      3 passages with some marks missing, so perhaps other words:
        nua:1: kho ca voi [nuoc mắm] va đuong
        nua:2: thêm [nươc măm] cho vừa
        nua:3: [nước mam] ngon

      1 passage written without marks, so perhaps other words:
        tin:1: dung cho nhieu [nuoc mam]

      """
    expect run_command("find đường").stdout.contains("  nua:1: kho ca voi nuoc mắm va [đuong]\n")
  })
}

test "half-marked passages are limited by -n, and give no suggestion" with scenarios {
  with_book(half_marked, () => {
    expect run_command("find nuoc mắm -n 1").stdout == """
      3 passages found:
        nua:1: kho ca voi [nuoc mắm] va đuong
        (2 not shown)

      2 passages with some marks missing, so perhaps other words:
        nua:2: thêm [nươc măm] cho vừa
        (1 not shown)

      1 passage written without marks, so perhaps other words:
        tin:1: dung cho nhieu [nuoc mam]

      Spellings with more marks:
        1  nuốc mắm  (see nua:4)
        1  nước mắm  (see pho:2)

      """
  })
}

test "a search that only finds a half-marked passage succeeds" with scenarios {
  with_book(half_marked, () => {
    expect run_command("find đầu") == CommandResult {
      stdout: "1 passage with some marks missing, so perhaps other words:\n"
        + "  pho:3: Phi hành với [dầu].\n",
    }
  })
}

test "an unmarked phrase is shown with its accented spellings" with scenarios {
  with_pho(() => {
    write_file("bánh.txt", "Bơ\n")
    expect run_command("add message.txt bánh.txt").exit_code == 0
    expect run_command("find bo").stdout == """
      4 passages found:
        bánh:1: [Bơ]
        message:1: con nho mua nuoc mam va thit [bo] nhe
        phở:1: Phở [bò]
        phở:3: Nêm nước mắm, rồi thái thịt [bò].

      Spellings with more marks:
        2  bò  (see phở:1)
        1  bơ  (see bánh:1)

      """
  })
}

const sentences: [(Str, Str)] = [
  ("canh", "Canh chua\nĐổ nước vào nồi, nhớ cho me. Nếm lại.\nĐể lửa nhỏ. Cho cá vào.\n"),
  (
    "kho",
    "Kho lửa nhỏ.\nCho thêm tiêu, nhớ\ncho hành (lửa nhỏ), cho ớt\nRắc tiêu: xong 🍜 ăn nóng\n",
  ),
  ("nua", "con nhơ!) cho ít thôi, nhơ cho me\n"),
  ("tin", "de lua nho.cho ca vao nhe, nho cho me\nngon chua?gui anh… gui ba nua\n"),
]

test "a match that runs past a sentence's end isn't listed, counted or suggested" with scenarios {
  with_book(sentences, () => {
    expect run_command("find nho cho") == CommandResult {
      stdout: """
        5 passages found:
          canh:2: Đổ nước vào nồi, [nhớ cho] me. Nếm lại.
          kho:2: Cho thêm tiêu, [nhớ cho] hành (lửa nhỏ), cho ớt
          kho:3: cho hành (lửa [nhỏ), cho] ớt
          nua:1: con nhơ!) cho ít thôi, [nhơ cho] me
          tin:1: de lua nho.cho ca vao nhe, [nho cho] me

        Spellings with more marks:
          2  nhớ cho  (see canh:2)
          1  nhỏ), cho  (see kho:3)
          1  nhơ cho  (see nua:1)

        """,
    }

    expect run_command("find nhớ cho -n 1") == CommandResult {
      stdout: """
        2 passages found:
          canh:2: Đổ nước vào nồi, [nhớ cho] me. Nếm lại.
          (1 not shown)

        1 passage with some marks missing, so perhaps other words:
          nua:1: con nhơ!) cho ít thôi, [nhơ cho] me

        1 passage written without marks, so perhaps other words:
          tin:1: de lua nho.cho ca vao nhe, [nho cho] me

        """,
    }

    expect run_command("find lua nho cho") == CommandResult {
      stdout: """
        1 passage found:
          kho:3: cho hành ([lửa nhỏ), cho] ớt

        Spellings with more marks:
          1  lửa nhỏ), cho  (see kho:3)

        """,
    }
  })
}

test "a phrase that's only met across a sentence's end isn't found" with scenarios {
  with_book(sentences, () => {
    expect run_command(each("find chua gui", "find anh gui"))
      == CommandResult { exit_code: 1, stderr: "recipes: no recipe has that phrase\n" }
  })
}

test "a passage may cross other punctuation, and end where its sentence does" with scenarios {
  with_book(sentences, () => {
    expect run_command("find tieu xong an") == CommandResult {
      stdout: """
        1 passage found:
          kho:4: Rắc [tiêu: xong 🍜 ăn] nóng

        Spellings with more marks:
          1  tiêu: xong 🍜 ăn  (see kho:4)

        """,
    }

    expect run_command("find cho me.") == CommandResult {
      stdout: """
        3 passages found:
          canh:2: Đổ nước vào nồi, nhớ [cho me]. Nếm lại.
          nua:1: con nhơ!) cho ít thôi, nhơ [cho me]
          tin:1: de lua nho.cho ca vao nhe, nho [cho me]

        """,
    }
  })
}

test "a passage that's pasted with its sentence's end is still found" with scenarios {
  with_book(sentences, () => {
    expect run_command("find 'Để lửa nhỏ. Cho cá'").stdout == """
      1 passage found:
        canh:3: [Để lửa nhỏ. Cho cá] vào.

      1 passage written without marks, so perhaps other words:
        tin:1: [de lua nho.cho ca] vao nhe, nho cho me

      """
  })
}

table Word      | text: Str   | lower: Str {
  bo            | "bo"        | "bo"
  beef          | "bò"        | "bò"
  beef_in_parts | "BO\u{300}" | "bò"
  butter        | "Bơ"        | "bơ"
}

// Each line of these recipes is two words, and a paragraph of its own.
test "the suggestions are those of a plain count" (recipes: [List<(Word, Word)>; 3])
    with scenarios {
  var expected = Map<Text, (Int, Text)>()
  for name, lines in recipes {
    for i, (first, second) in lines {
      spelling = "{first.lower} {second.lower}"
      if spelling != "bo bo" {
        expected.get_or_insert(spelling, (0, "{name}:{2 * i + 1}")).0 += 1
      }
    }
  }

  rows = expected.into_list()
    .sorted_by(row => -row.1.0)
    .map(((spelling, (count, place))) => "{count}  {spelling}  (see {place})")
  with_no_book(() => {
    for name, lines in recipes {
      write_file(
        "{name}",
        lines.map(((first, second)) => "{first.text} {second.text}\n\n").join(""),
      )
    }

    expect run_command("add 2 0 1").exit_code == 0
    printed = run_command("find bo bo").stdout
    table_text = printed.cut_text("Spellings with more marks:\n").1 else ""
    expect table_text.lines().map(line => "{line.trim()}") == rows
  })
}

table Gap   | text: Str {
  space     | " "
  comma     | ",\t"
  line      | "\n"
  crlf      | ".\r\n"
  paragraph | "\r\n\r\n"
  lone_cr   | "\r"
  separator | "\u{2028}"
}

// Puts these words and gaps as a suggestion would, without the program's Unicode tables.
fn plainly(text: Str) -> Text {
  var plain = text.replace("\u{2028}", " ")
  for word in Word.all { plain = plain.replace(word.text, word.lower) }
  plain.words().list().join(" ")
}

// Opens a place such as "phở:3", and says whether these words begin on its first line.
fn opens_at(place: Str, words: Str) -> Bool {
  (name, some(line)) = place.cut_last(':') else return false
  shown = run_command("show '{name}' --line {line}").stdout
  plainly(shown).find_bytes(words) is some(at) and at < plainly(shown.cut('\n').0).size
}

// Each of these would also fit the name after it, if it weren't taken exactly.
const similar_names: [Text; 3] = ["pho: 1", "phơ: 1", "Phở: 1"]

type ShortRecipe = List<(Gap, Word)> where it.size <= 8

test "each place that find prints opens at its passage or its spelling" (
  recipes: [ShortRecipe; 3],
  typed: Word,
  has_second_word: Bool,
) with scenarios {
  with_no_book(() => {
    for i, words in recipes {
      text = words.map(((gap, word)) => "{gap.text}{word.text}").join("") + "\n\nbờ\nbò Bơ bò"
      expect run_command("add - --name '{similar_names[i]}'", input: text).exit_code == 0
    }

    printed = run_command("find {typed.text}{if has_second_word { " bo" } else { "" }}").stdout
    (passages, spellings) = printed.cut_text("Spellings with more marks:\n")
    expect not passages.is_empty() and (spellings is not none or not has_second_word)
    for row in passages.lines().filter(line => line.starts_with("  ")) {
      (before, some(after)) = row.trim().cut('[') else panic("a passage has its match in brackets")
      place = before[..before.find_last(':') else 0]
      expect opens_at(place, plainly(after.cut(']').0))
    }

    for row in (spellings else "").lines() {
      [_, spelling, see] = row.trim().split_text("  ") else panic("a suggestion has three columns")
      expect opens_at(see.trim_prefix("(see ").trim_suffix(")"), spelling)
    }
  })
}

test "a search that finds nothing, or can't be made, says so" with scenarios {
  with_pho(() => {
    expect run_command(each("find phố", "find bún", "find bo pho"))
      == CommandResult { exit_code: 1, stderr: "recipes: no recipe has that phrase\n" }
    expect run_command("find ...") == refused("the phrase has no letters or digits to look for")
  })
}

test "an accent that's typed beside its letter doesn't find another accent" with scenarios {
  with_pho(() => {
    expect run_command("add - --name ca", input: "cà tím ngon\n").exit_code == 0
    expect run_command("find ca´") == refused("the phrase has a mark that isn't on a letter")
    expect run_command("find ngon^^~").stdout == "1 passage found:\n  ca:1: cà tím [ngon]\n"
  })
}

test "a loose accent or an apostrophe doesn't hide the word that it touches" with scenarios {
  with_pho(() => {
    write_file("pho.txt", "Phở ngonˆˆ\n")
    write_file("tin.txt", "me nau ˇphoˊ ngon lam\nthit ʼnuongʼ \u{2cb}ngon\n")
    expect run_command("add pho.txt tin.txt").exit_code == 0
    expect run_command("find pho ngon").stdout == """
      2 passages found:
        pho:1: [Phở ngon]ˆˆ
        tin:1: me nau ˇ[phoˊ ngon] lam

      Spellings with more marks:
        1  phở ngon  (see pho:1)

      """
    expect run_command("find nuong ngon").stdout.contains("  tin:2: thit ʼ[nuongʼ \u{2cb}ngon]\n")
    expect run_command("draft tin").stdout == "me nau ˇphởˊ ngon lam\nthịt ʼnuongʼ \u{2cb}ngon\n"
    expect run_command("find phoˆ") == refused("the phrase has a mark that isn't on a letter")
  })
}

test "a passage is opened by its line, and a recipe by its name with fewer marks" with scenarios {
  with_pho(() => {
    expect run_command("show pho --line 3").stdout == "Nêm nước mắm, rồi thái thịt bò.\r\n"
    expect run_command("show pho --line 4") == refused("phở has no line 4")
    expect run_command("show pho --line 0").exit_code == 2
    expect run_command("show phố") == refused("there's no recipe named phố")
    expect run_command("add message.txt --name Phố").exit_code == 0
    expect run_command("show pho") == refused("pho could be phở or Phố")
    expect run_command("add - --name pho", input: "bare").exit_code == 0
    expect run_command("show pho").stdout == "bare"
  })
}

const tin = "CA, Duong: ca kho thi de lua nho.\r\nca kho,  ca chua, 2 muong Nuoc mam 🍜\r\n\r\n"
  + "nho cho ca, kho\nme, rac me, them chanh"

const drafting: [(Str, Str)] = [
  ("ca-kho", "Cá kho tộ\nƯớp với nước mắm, đường.\nCá kho thì để lửa nhỏ.\n"),
  ("goi", "Nướng cá khô rồi xé nhỏ.\nNhớ cho cá, cà chua.\nMẹ rắc mè\nThêm chanh\n"),
  ("nua", "nuoc mắm, nuoc mâm, ca khô, duong\nroi xe nhỏ\n"),
  ("tin", tin),
]

test "a draft has the marks that the other recipes agree on, and isn't saved" with scenarios {
  with_book(drafting, () => {
    saved = read_file_bytes("recipes.book")
    expect run_command("draft tin") == CommandResult {
      stdout: "CÁ, Đường: cá kho thì để lửa nhỏ.\r\ncá kho,  cà chua, 2 muong Nước mắm 🍜\r\n\r\n"
        + "nhớ cho cá, kho\nme, rắc mè, thêm chanh",
    }

    expect run_command("draft NUA")
      == CommandResult { stdout: "nước mắm, nước mâm, cá khô, đường\nrồi xé nhỏ\n" }
    expect run_command("show tin") == CommandResult { stdout: tin }
    expect read_file_bytes("recipes.book") == saved
  })
}

test "--why lists what gained marks, what had no winner and what had no votes" with scenarios {
  with_book(drafting, () => {
    expect run_command("draft tin --why").stdout == """
      1: CA -> CÁ (4 of 5, see ca-kho:1)
      1: Duong -> Đường (1 of 1, see ca-kho:2)
      1: ca -> cá (1 of 1, see ca-kho:3)
      1: thi -> thì (1 of 1, see ca-kho:3)
      1: de -> để (1 of 1, see ca-kho:3)
      1: lua -> lửa (1 of 1, see ca-kho:3)
      1: nho -> nhỏ (1 of 1, see ca-kho:3)
      2: ca -> cá (3 of 3, see ca-kho:1)
      2: kho ? kho (2, see ca-kho:1), khô (1, see goi:1)
      2: ca -> cà (1 of 1, see goi:2)
      2: muong ? not found
      2: Nuoc -> Nước (1 of 1, see ca-kho:2)
      2: mam -> mắm (1 of 1, see ca-kho:2)
      4: nho -> nhớ (1 of 1, see goi:2)
      4: ca -> cá (1 of 1, see goi:2)
      4: kho ? kho (2, see ca-kho:1), khô (1, see goi:1)
      5: me ? mẹ (1, see goi:3), mè (1, see goi:3)
      5: rac -> rắc (1 of 1, see goi:3)
      5: me -> mè (1 of 1, see goi:3)
      5: them -> thêm (1 of 1, see goi:4)

      """
    expect run_command("draft nua --why").stdout == """
      1: nuoc -> nước (1 of 1, see ca-kho:2)
      1: nuoc -> nước (1 of 1, see ca-kho:2)
      1: mâm ? not found
      1: ca -> cá (1 of 1, see goi:1)
      1: duong -> đường (1 of 1, see ca-kho:2)
      2: roi -> rồi (1 of 1, see goi:1)
      2: xe -> xé (1 of 1, see goi:1)

      """
  })
}

test "--why gives a syllable as it's written, commas in counts, and no digits" with scenarios {
  careful = "Cá, mè, MẸ, mẹ\n".repeat(1200) + "½ muối"
  mine = "\n".repeat(1000) + "C\u{ad}a, Me, ½, 25, muo\u{301}i, ca\u{301}"
  with_book([("a", careful), ("b", mine)], () => {
    expect run_command("draft b --why") == CommandResult {
      stdout: "1001: C\u{ad}a -> C\u{ad}á (1,200 of 1,200, see a:1)\n"
        + "1001: Me ? mẹ (2,400, see a:1), mè (1,200, see a:1)\n"
        + "1001: muo\u{301}i -> muối (1 of 1, see a:1201)\n",
    }
  })
}

test "draft opens and refuses names as show does, and succeeds if it adds nothing" with scenarios {
  with_pho(() => {
    expect run_command("draft pho") == CommandResult { stdout: pho }
    expect run_command("draft bun") == refused("there's no recipe named bun")
    expect run_command("add - --name Phố", input: "").exit_code == 0
    expect run_command("draft phố") == CommandResult {}
    expect run_command("draft pho") == refused("pho could be phở or Phố")
  })
}

test "a recipe is only written over on request" with scenarios {
  with_pho(() => {
    write_file("phở.md", "Phở gà")
    expect run_command("add message.txt phở.md")
      == refused("there's already a recipe named phở. Use --replace, or give this one a --name")
    expect run_command("add --replace phở.txt phở.md")
      == refused("two of those files would both be named phở")
    expect run_command("add phở.txt").exit_code == 0
    expect run_command("list").stdout == "phở\n" and run_command("show phở").stdout == pho
    expect run_command("add --replace phở.md").exit_code == 0
    expect run_command("show phở").stdout == "Phở gà"
  })
}

test "files with no extension keep their whole names" with scenarios {
  with_pho(() => {
    write_file("1. Phở bò", pho)
    write_file("1. Bún chả", "Bún chả\n")
    write_file("2. Cá kho v1.5", "Cá kho\n")
    write_file("3. tin.MD", message)
    expect run_command("add '1. Phở bò'") == CommandResult { stdout: "added 1. Phở bò\n" }
    expect run_command("add '1. Bún chả' '2. Cá kho v1.5' '3. tin.MD' {each("", "--replace")}")
      == CommandResult { stdout: "added 1. Bún chả\nadded 2. Cá kho v1.5\nadded 3. tin\n" }
    expect run_command("list").stdout == "1. Bún chả\n1. Phở bò\n2. Cá kho v1.5\n3. tin\nphở\n"
    expect run_command("show '1. Phở bò'") == CommandResult { stdout: pho }
  })
}

fn refused_as_empty(name: Str) -> CommandResult {
  refused(
    "there's already a recipe named {name}, and even --replace won't swap it for an empty text"
  )
}

test "a pipe whose writer failed doesn't empty a recipe" with scenarios {
  with_pho(() => {
    expect run_command("add - --name phở --replace", input: each("", " \n"))
      == refused_as_empty("phở")
    expect run_command("show phở") == CommandResult { stdout: pho }
  })
}

test "a text of loose accents doesn't replace a recipe" with scenarios {
  with_pho(() => {
    expect run_command("add - --name phở --replace", input: "ˆˆ\n") == refused_as_empty("phở")
    expect run_command("show phở") == CommandResult { stdout: pho }
  })
}

test "a file with no words doesn't empty a recipe, and nothing is added with it" with scenarios {
  with_pho(() => {
    write_file("phở.md", "\u{feff}- …\r\n")
    files = each("message.txt phở.md", "phở.md message.txt")
    expect run_command("add {files} {each("--replace", "")}") == refused_as_empty("phở")
    expect run_command("list").stdout == "phở\n" and run_command("show phở").stdout == pho
  })
}

test "a text with no words may go under a new name, and be replaced by any other" with scenarios {
  with_pho(() => {
    expect run_command("add - --name x", input: each("", "...\n")).exit_code == 0
    text = each("", " \n", "2", pho)
    expect run_command("add - --name x --replace", input: text)
      == CommandResult { stdout: "added x\n" }
    expect run_command("show x") == CommandResult { stdout: text }
  })
}

test "removing a recipe leaves the others" with scenarios {
  with_pho(() => {
    expect run_command("add message.txt").exit_code == 0
    expect run_command("remove pho") == refused("there's no recipe named pho")
    expect run_command("remove phở") == CommandResult { stdout: "removed phở\n" }
    expect run_command("list").stdout == "message\n"
    expect run_command("show message").stdout == message
    expect run_command("remove message").exit_code == 0
    expect run_command("list") == CommandResult {}
  })
}

test "stats accounts for the book's bytes" with scenarios {
  with_pho(() => {
    expect read_file_bytes("recipes.book")?.size == 181

    // Nine syllables take a byte each. Each has one spelling, so no accent bits are needed.
    expect run_command("stats").stdout == """
      1 recipe, 9 syllables, 8 bare forms, 8 spellings

                                bytes  bits a syllable
      as written                   58             51.6
      as stored                   181            160.9
        bare syllables              9              8.0
        accents and capitals        0              0.0
        spaces and punctuation      3              2.7
        word lists and names      169            150.2

      """
    expect run_command("remove phở").exit_code == 0
    expect run_command("stats").stdout.starts_with("0 recipes, 0 syllables")
  })
}

test "what can't be added is refused" with scenarios {
  with_pho(() => {
    expect run_command("add nothing") == refused("nothing: no such file or folder")
    write_file("old.txt", [0x62, 0xf2])  // This is "bò" in Windows-1258.
    expect run_command("add old.txt") == refused("old.txt isn't UTF-8 text. Save it as UTF-8 first")
    expect run_command("add -") == refused("a recipe from standard input needs a --name")
    expect run_command("add message.txt --name ' '")
      == refused("message.txt needs a --name that's one line of visible text")
  })
}

fn refused_as_book(file: Str) -> CommandResult {
  refused("{file} is a recipe book, not a recipe. Leave it out")
}

test "adding all of the book's folder says to leave the book out" with scenarios {
  with_pho(() => {
    expect run_command("add message.txt phở.txt recipes.book") == refused_as_book("recipes.book")
    expect run_command("list").stdout == "phở\n"
  })
}

// The book is whole, or damaged anywhere after the four bytes that it begins with. Of its files'
// names, one is a recipe's, one is another file's, and one would be refused.
test "whatever begins as a book does is refused as one, under any name" (kept: u8, tail: List<u8>)
    with scenarios {
  with_pho(() => {
    saved = read_file_bytes("recipes.book") else panic("the book was saved")
    for input in [saved, concat([saved.first_items(4 + Int(kept)), tail])] {
      for file in ["backup", "phở.txt", "message.bak", "copy .book"] {
        write_file(file, input)
        for arguments in ["'{file}' message.txt", "message.txt '{file}' --replace"] {
          expect run_command("add {arguments}") == refused_as_book(file)
        }
      }

      expect run_command("add - --name phở --replace", input: input) == refused_as_book("-")
    }

    expect read_file_bytes("recipes.book") == saved
  })
}

// Each hides a character after a digit, a dash or a letter, and would pass for another name.
const twin_names: List<Text> = [
  "pho2\u{200d}",
  "pho2\u{fe0f}",
  "pho-\u{200c}bo",
  "pho\u{2800}",
  "phở\u{200b}",
]

test "a name that would pass for another, or for none, is refused" with scenarios {
  with_pho(() => {
    expect run_command("add - --name pho2", input: "bò\n").exit_code == 0
    for name in twin_names + ["ph\u{ad}ở", "\u{200b}", "phở "] {
      for file in ["message.txt", "-"] {
        expect run_command("add {file} --name '{name}'", input: "gà\n")
          == refused("{file} needs a --name that's one line of visible text")
      }
    }

    with_emoji = "pho2 ❤\u{fe0f} 👩\u{200d}🍳 1\u{fe0f}\u{20e3}"
    expect run_command("add - --name '{with_emoji}'", input: "gà\n")
      == CommandResult { stdout: "added {with_emoji}\n" }
    expect run_command("list").stdout == "pho2\n{with_emoji}\nphở\n"
  })
}

test "an older book keeps names that are now refused, and they're shown and removed"
    with scenarios {
  names = twin_names + ["pho", "pho2", "pho-bo"]
  with_saved_book(book_file.encode(Map.of(names, name => (copy name, "{pho}{name}"))), () => {
    is_changed = each(false, true)
    if is_changed {
      expect run_command("add - --name message", input: message).exit_code == 0
    }

    added = if is_changed { "message\n" } else { "" }
    expect run_command("list").stdout == "{added}{names.sorted().join("\n")}\n"
    expect run_command("show phở").stdout == "{pho}phở\u{200b}"
    is_decomposed = each(false, true)
    for name in names {
      expect run_command("show '{name}'") == CommandResult { stdout: "{pho}{name}" }
      typed: Text = if is_decomposed { name.replace("ở", "o\u{31b}\u{309}") } else { name }
      expect run_command("remove '{typed}'") == CommandResult { stdout: "removed {name}\n" }
    }

    expect run_command("list") == CommandResult { stdout: added }
  })
}

test "a missing, wrong or damaged book is reported and left alone" with scenarios {
  with_pho(() => {
    expect run_command("-b other list")
      == refused("there's no book at other. Adding a recipe starts one")
    expect run_command("-b phở.txt add message.txt") == refused("phở.txt isn't a recipe book")

    var damaged = read_file_bytes("recipes.book") else panic("the book was saved")
    damaged[damaged.size / 2] ^= 1
    write_file("recipes.book", damaged)
    expect run_command(each("list", "show phở", "find pho", "draft phở", "add message.txt"))
      == refused("recipes.book is damaged, and has been left as it is")
    expect read_file_bytes("recipes.book") == damaged
  })
}

// The first build saved this book from these texts. Never save it again, since it stands for the
// books that people already have. It has forms of two bytes, and codewords of over five bits.
const old_book: [u8] = embed "../test/old_book/recipes.book"
const old_texts = embed "../test/old_book/texts/"

test "a book from the first build reads back, before and after a change" with scenarios {
  with_saved_book(old_book, () => {
    if each(false, true) {
      expect run_command("add - --name new", input: pho).exit_code == 0
    }

    expect old_texts.size == 6
    for (name, text) in old_texts { expect run_command("show {name}").stdout.bytes == text }
  })
}

// This fails if a later build takes syllables apart in a way that the saved forms don't fit.
test "a book from the first build has each of its lines found as a new book does" with scenarios {
  with_saved_book(old_book, () => {
    for (name, text) in old_texts {
      write_file(name, text)
      expect run_command("-b new.book add {name}").exit_code == 0
    }

    for (name, text) in old_texts {
      for i, line in text.utf8_lossy().lines() {
        if line.is_empty() { continue }
        found = run_command("find '{line}'")
        expect found.stdout.contains("  {name}:{i + 1}: ")
        expect found == run_command("-b new.book find '{line}'")
      }
    }
  })
}

test "a search stops at a sentence's end in a book from the first build" with scenarios {
  with_saved_book(old_book, () => {
    expect run_command("find tieu kho").exit_code == 1
    expect run_command("find tieu. kho").stdout.contains("[tiêu. Kho]")
    expect read_file_bytes("recipes.book") == copy old_book
  })
}

// A build that ended a syllable at an invisible character saved this. Never save it again either.
const cut_book: [u8] = embed "../test/old_book/cut-syllables.book"

test "a book whose syllables were cut is mended by adding a recipe again" with scenarios {
  with_saved_book(cut_book, () => {
    text = "Pha nư\u{ad}ớc mắm\n"
    expect run_command("show sauce").stdout == text
    expect run_command("add - --name sauce", input: text).exit_code == 0
    expect run_command("find nước mắm").stdout
      == "1 passage found:\n  sauce:1: Pha [nư\u{ad}ớc mắm]\n"
  })
}

test "a book whose syllables were cut is drafted from whole ones" with scenarios {
  with_saved_book(cut_book, () => {
    expect run_command("draft sauce --why").stdout
      == "1: Pha ? not found\n1: nư\u{ad}ớc ? not found\n1: mắm ? not found\n"
  })
}

// A build that took ˆ for a letter saved this. Never save it again either.
const hidden_words_book: [u8] = embed "../test/old_book/hidden-words.book"

test "a book with hidden words reads back, and they're found after any change" with scenarios {
  with_saved_book(hidden_words_book, () => {
    expect run_command("show pho").stdout == "Phở ngonˆˆ\n"
    expect run_command("show smile").stdout == "ˆˆ\n"
    expect run_command("draft pho --why").stdout == "1: Phở ? not found\n1: ngon ? not found\n"
    expect run_command("add - --name pho --replace", input: "ˆˆ\n") == refused_as_empty("pho")

    expect run_command(each("add - --name smile", "remove smile"), input: "ˆˆ\n").exit_code == 0
    expect run_command("find phở ngon").stdout == "1 passage found:\n  pho:1: [Phở ngon]ˆˆ\n"
    expect run_command("show pho").stdout == "Phở ngonˆˆ\n"
  })
}

table Concurrent | arguments: Str {
  add            | "add message.txt"
  replace        | "add message.txt --replace --name phở"
  show           | "show phở"
  draft          | "draft phở"
  remove         | "remove phở"
}

const reads: List<Text> = ["list", "show phở", "show message"]

test "two commands at once act as if one ran after the other" (
  first: Concurrent,
  second: Concurrent,
) with scenarios {
  with_pho(() => check_concurrent(first.arguments, second.arguments, reads: reads))
}

test "whatever fails during an add, the book is the old one or the new one" with scenarios {
  with_pho(() => check_all_or_nothing("add message.txt", reads: reads))
}

test "whatever fails during a removal, the book is the old one or the new one" with scenarios {
  with_pho(() => {
    expect run_command("add message.txt").exit_code == 0
    check_all_or_nothing("remove phở", reads: reads)
  })
}
