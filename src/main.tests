// These tests run the real main on a simulated machine.
import server/scenarios {
  CommandResult, check_all_or_nothing, check_concurrent, read_file_bytes, run_command, write_file,
}

pub const pho = "Phở bò\r\n\r\nNêm nước mắm, rồi thái thịt bò.\r\n"
pub const message = "con nho mua nuoc mam va thit bo nhe"

// Runs a test's commands on a machine that has no files.
pub fn with_no_book(scene: fn()) { scenarios.run(main, autostart: false, scene) }

// Starts with a book of these names and texts. Each is added from NAME.txt, which stays there.
pub fn with_book(recipes: [(Str, Str)], scene: fn()) {
  with_no_book(() => {
    for (name, text) in recipes { write_file("{name}.txt", text) }
    files = recipes.map(((name, _)) => "'{name}.txt'").join(" ")
    expect run_command("add {files}")
      == CommandResult { stdout: recipes.map(((name, _)) => "added {name}\n").join("") }
    scene()
  })
}

// Starts with a book that has "phở", and with message.txt, which isn't added yet.
pub fn with_pho(scene: fn()) {
  with_book([("phở", pho)], () => {
    write_file("message.txt", message)
    scene()
  })
}

// Starts with a book whose file has these bytes.
pub fn with_saved_book(file: [u8], scene: fn()) {
  with_no_book(() => {
    write_file("recipes.book", file)
    scene()
  })
}

pub fn refused(reason: Str) -> CommandResult {
  CommandResult { exit_code: 2, stderr: "recipes: {reason}\n" }
}

pub fn refused_as_empty(name: Str) -> CommandResult {
  refused(
    "there's already a recipe named {name}, and even --replace won't swap it for an empty text"
  )
}

test "recipes are listed, and read back as they were written" with scenarios {
  with_pho(() => {
    expect run_command("add message.txt") == CommandResult { stdout: "added message\n" }
    expect run_command("list") == CommandResult { stdout: "message\nphở\n" }
    expect run_command("show phở") == CommandResult { stdout: pho }
    expect run_command("show pho\u{31b}\u{309}") == CommandResult { stdout: pho }
    expect run_command("show message") == CommandResult { stdout: message }
    expect run_command("show bún") == refused("there's no recipe named bún")
  })
}

test "any text reads back from standard input" (text: Text) with scenarios {
  with_pho(() => {
    expect run_command("add - --name x", input: text).exit_code == 0
    expect run_command("show x") == CommandResult { stdout: text }
  })
}

const tin = "CA, Duong: ca kho thi de lua nho.\r\nca kho,  ca chua, 2 muong Nuoc mam 🍜\r\n\r\n"
  + "nho cho ca, kho\nme, rac me, them chanh"

const drafting: [(Str, Str)] = [
  ("ca-kho", "Cá kho tộ\nƯớp với nước mắm, đường.\nCá kho thì để lửa nhỏ.\n"),
  ("goi", "Nướng cá khô rồi xé nhỏ.\nNhớ cho cá, cà chua.\nMẹ rắc mè\nThêm chanh\n"),
  ("nua", "nuoc mắm, nuoc mâm, ca khô, duong\nroi xe nhỏ\n"),
  ("tin", tin),
]

test "a draft has the marks that the other recipes agree on, and isn't saved" with scenarios {
  with_book(drafting, () => {
    saved = read_file_bytes("recipes.book")
    expect run_command("draft tin") == CommandResult {
      stdout: "CÁ, Đường: cá kho thì để lửa nhỏ.\r\ncá kho,  cà chua, 2 muong Nước mắm 🍜\r\n\r\n"
        + "nhớ cho cá, kho\nme, rắc mè, thêm chanh",
    }

    expect run_command("draft NUA")
      == CommandResult { stdout: "nước mắm, nước mâm, cá khô, đường\nrồi xé nhỏ\n" }
    expect run_command("show tin") == CommandResult { stdout: tin }
    expect read_file_bytes("recipes.book") == saved
  })
}

test "--why lists what gained marks, what had no winner and what had no votes" with scenarios {
  with_book(drafting, () => {
    expect run_command("draft tin --why").stdout == """
      1: CA -> CÁ (4 of 5, see ca-kho:1)
      1: Duong -> Đường (1 of 1, see ca-kho:2)
      1: ca -> cá (1 of 1, see ca-kho:3)
      1: thi -> thì (1 of 1, see ca-kho:3)
      1: de -> để (1 of 1, see ca-kho:3)
      1: lua -> lửa (1 of 1, see ca-kho:3)
      1: nho -> nhỏ (1 of 1, see ca-kho:3)
      2: ca -> cá (3 of 3, see ca-kho:1)
      2: kho ? kho (2, see ca-kho:1), khô (1, see goi:1)
      2: ca -> cà (1 of 1, see goi:2)
      2: muong ? not found
      2: Nuoc -> Nước (1 of 1, see ca-kho:2)
      2: mam -> mắm (1 of 1, see ca-kho:2)
      4: nho -> nhớ (1 of 1, see goi:2)
      4: ca -> cá (1 of 1, see goi:2)
      4: kho ? kho (2, see ca-kho:1), khô (1, see goi:1)
      5: me ? mẹ (1, see goi:3), mè (1, see goi:3)
      5: rac -> rắc (1 of 1, see goi:3)
      5: me -> mè (1 of 1, see goi:3)
      5: them -> thêm (1 of 1, see goi:4)

      """
    expect run_command("draft nua --why").stdout == """
      1: nuoc -> nước (1 of 1, see ca-kho:2)
      1: nuoc -> nước (1 of 1, see ca-kho:2)
      1: mâm ? not found
      1: ca -> cá (1 of 1, see goi:1)
      1: duong -> đường (1 of 1, see ca-kho:2)
      2: roi -> rồi (1 of 1, see goi:1)
      2: xe -> xé (1 of 1, see goi:1)

      """
  })
}

test "--why gives a syllable as it's written, commas in counts, and no digits" with scenarios {
  careful = "Cá, mè, MẸ, mẹ\n".repeat(1200) + "½ muối"
  mine = "\n".repeat(1000) + "C\u{ad}a, Me, ½, 25, muo\u{301}i, ca\u{301}"
  with_book([("a", careful), ("b", mine)], () => {
    expect run_command("draft b --why") == CommandResult {
      stdout: "1001: C\u{ad}a -> C\u{ad}á (1,200 of 1,200, see a:1)\n"
        + "1001: Me ? mẹ (2,400, see a:1), mè (1,200, see a:1)\n"
        + "1001: muo\u{301}i -> muối (1 of 1, see a:1201)\n",
    }
  })
}

test "removing a recipe leaves the others" with scenarios {
  with_pho(() => {
    expect run_command("add message.txt").exit_code == 0
    expect run_command("remove pho") == refused("there's no recipe named pho")
    expect run_command("remove phở") == CommandResult { stdout: "removed phở\n" }
    expect run_command("list").stdout == "message\n"
    expect run_command("show message").stdout == message
    expect run_command("remove message").exit_code == 0
    expect run_command("list") == CommandResult {}
  })
}

test "stats accounts for the book's bytes" with scenarios {
  with_pho(() => {
    expect read_file_bytes("recipes.book")?.size == 181

    // Nine syllables take a byte each. Each has one spelling, so no accent bits are needed.
    expect run_command("stats").stdout == """
      1 recipe, 9 syllables, 8 bare forms, 8 spellings

                                bytes  bits a syllable
      as written                   58             51.6
      as stored                   181            160.9
        bare syllables              9              8.0
        accents and capitals        0              0.0
        spaces and punctuation      3              2.7
        word lists and names      169            150.2

      """
    expect run_command("remove phở").exit_code == 0
    expect run_command("stats").stdout.starts_with("0 recipes, 0 syllables")
  })
}

test "a missing, wrong or damaged book is reported and left alone" with scenarios {
  with_pho(() => {
    expect run_command("-b other list")
      == refused("there's no book at other. Adding a recipe starts one")
    expect run_command("-b phở.txt add message.txt") == refused("phở.txt isn't a recipe book")

    var damaged = read_file_bytes("recipes.book") else panic("the book was saved")
    damaged[damaged.size / 2] ^= 1
    write_file("recipes.book", damaged)
    expect run_command(each("list", "show phở", "find pho", "draft phở", "add message.txt"))
      == refused("recipes.book is damaged, and has been left as it is")
    expect read_file_bytes("recipes.book") == damaged
  })
}

// The first build saved this book from these texts. Never save it again, since it stands for the
// books that people already have. It has forms of two bytes, and codewords of over five bits.
const old_book: [u8] = embed "../test/old_book/recipes.book"
const old_texts = embed "../test/old_book/texts/"

test "a book from the first build reads back, before and after a change" with scenarios {
  with_saved_book(old_book, () => {
    if each(false, true) {
      expect run_command("add - --name new", input: pho).exit_code == 0
    }

    expect old_texts.size == 6
    for (name, text) in old_texts { expect run_command("show {name}").stdout.bytes == text }
  })
}

// This fails if a later build takes syllables apart in a way that the saved forms don't fit.
test "a book from the first build has each of its lines found as a new book does" with scenarios {
  with_saved_book(old_book, () => {
    for (name, text) in old_texts {
      write_file(name, text)
      expect run_command("-b new.book add {name}").exit_code == 0
    }

    for (name, text) in old_texts {
      for i, line in text.utf8_lossy().lines() {
        if line.is_empty() { continue }
        found = run_command("find '{line}'")
        expect found.stdout.contains("  {name}:{i + 1}: ")
        expect found == run_command("-b new.book find '{line}'")
      }
    }
  })
}

test "a search stops at a sentence's end in a book from the first build" with scenarios {
  with_saved_book(old_book, () => {
    expect run_command("find tieu kho").exit_code == 1
    expect run_command("find tieu. kho").stdout.contains("[tiêu. Kho]")
    expect read_file_bytes("recipes.book") == copy old_book
  })
}

// A build that ended a syllable at an invisible character saved this. Never save it again either.
const cut_book: [u8] = embed "../test/old_book/cut-syllables.book"

test "a book whose syllables were cut is mended by adding a recipe again" with scenarios {
  with_saved_book(cut_book, () => {
    text = "Pha nư\u{ad}ớc mắm\n"
    expect run_command("show sauce").stdout == text
    expect run_command("add - --name sauce", input: text).exit_code == 0
    expect run_command("find nước mắm").stdout
      == "1 passage found:\n  sauce:1: Pha [nư\u{ad}ớc mắm]\n"
  })
}

test "a book whose syllables were cut is drafted from whole ones" with scenarios {
  with_saved_book(cut_book, () => {
    expect run_command("draft sauce --why").stdout
      == "1: Pha ? not found\n1: nư\u{ad}ớc ? not found\n1: mắm ? not found\n"
  })
}

// A build that took ˆ for a letter saved this. Never save it again either.
const hidden_words_book: [u8] = embed "../test/old_book/hidden-words.book"

test "a book with hidden words reads back, and they're found after any change" with scenarios {
  with_saved_book(hidden_words_book, () => {
    expect run_command("show pho").stdout == "Phở ngonˆˆ\n"
    expect run_command("show smile").stdout == "ˆˆ\n"
    expect run_command("draft pho --why").stdout == "1: Phở ? not found\n1: ngon ? not found\n"
    expect run_command("add - --name pho --replace", input: "ˆˆ\n") == refused_as_empty("pho")

    expect run_command(each("add - --name smile", "remove smile"), input: "ˆˆ\n").exit_code == 0
    expect run_command("find phở ngon").stdout == "1 passage found:\n  pho:1: [Phở ngon]ˆˆ\n"
    expect run_command("show pho").stdout == "Phở ngonˆˆ\n"
  })
}

table Concurrent | arguments: Str {
  add            | "add message.txt"
  replace        | "add message.txt --replace --name phở"
  show           | "show phở"
  draft          | "draft phở"
  remove         | "remove phở"
}

const reads: List<Text> = ["list", "show phở", "show message"]

test "two commands at once act as if one ran after the other" (
  first: Concurrent,
  second: Concurrent,
) with scenarios {
  with_pho(() => check_concurrent(first.arguments, second.arguments, reads: reads))
}

test "whatever fails during an add, the book is the old one or the new one" with scenarios {
  with_pho(() => check_all_or_nothing("add message.txt", reads: reads))
}

test "whatever fails during a removal, the book is the old one or the new one" with scenarios {
  with_pho(() => {
    expect run_command("add message.txt").exit_code == 0
    check_all_or_nothing("remove phở", reads: reads)
  })
}
