// Books that earlier builds saved have to go on working.
import server/scenarios { read_file_bytes, run_command, write_file }
import ../main { pho, refused_as_empty, with_saved_book }

// The first build saved this book from these texts. Never save it again, since it stands for the
// books that people already have. It has forms of two bytes, and codewords of over five bits.
const old_book: [u8] = embed "../../test/old_book/recipes.book"
const old_texts = embed "../../test/old_book/texts/"

test "a book from the first build reads back, before and after a change" with scenarios {
  with_saved_book(old_book, () => {
    if each(false, true) {
      expect run_command("add - --name new", input: pho).exit_code == 0
    }

    expect old_texts.size == 6
    for (name, text) in old_texts { expect run_command("show {name}").stdout.bytes == text }
  })
}

// This fails if a later build takes syllables apart in a way that the saved forms don't fit.
test "a book from the first build has each of its lines found as a new book does" with scenarios {
  with_saved_book(old_book, () => {
    for (name, text) in old_texts {
      write_file(name, text)
      expect run_command("-b new.book add {name}").exit_code == 0
    }

    for (name, text) in old_texts {
      for i, line in text.utf8_lossy().lines() {
        if line.is_empty() { continue }
        found = run_command("find '{line}'")
        expect found.stdout.contains("  {name}:{i + 1}: ")
        expect found == run_command("-b new.book find '{line}'")
      }
    }
  })
}

test "a search stops at a sentence's end in a book from the first build" with scenarios {
  with_saved_book(old_book, () => {
    expect run_command("find tieu kho").exit_code == 1
    expect run_command("find tieu. kho").stdout.contains("[tiêu. Kho]")
    expect read_file_bytes("recipes.book") == copy old_book
  })
}

// A build that ended a syllable at an invisible character saved this. Never save it again either.
const cut_book: [u8] = embed "../../test/old_book/cut-syllables.book"

test "a book whose syllables were cut is mended by adding a recipe again" with scenarios {
  with_saved_book(cut_book, () => {
    text = "Pha nư\u{ad}ớc mắm\n"
    expect run_command("show sauce").stdout == text
    expect run_command("add - --name sauce", input: text).exit_code == 0
    expect run_command("find nước mắm").stdout
      == "1 passage found:\n  sauce:1: Pha [nư\u{ad}ớc mắm]\n"
  })
}

test "a book whose syllables were cut is drafted from whole ones" with scenarios {
  with_saved_book(cut_book, () => {
    expect run_command("draft sauce --why").stdout
      == "1: Pha ? not found\n1: nư\u{ad}ớc ? not found\n1: mắm ? not found\n"
  })
}

// A build that took ˆ for a letter saved this. Never save it again either.
const hidden_words_book: [u8] = embed "../../test/old_book/hidden-words.book"

test "a book with hidden words reads back, and they're found after any change" with scenarios {
  with_saved_book(hidden_words_book, () => {
    expect run_command("show pho").stdout == "Phở ngonˆˆ\n"
    expect run_command("show smile").stdout == "ˆˆ\n"
    expect run_command("draft pho --why").stdout == "1: Phở ? not found\n1: ngon ? not found\n"
    expect run_command("add - --name pho --replace", input: "ˆˆ\n") == refused_as_empty("pho")

    expect run_command(each("add - --name smile", "remove smile"), input: "ˆˆ\n").exit_code == 0
    expect run_command("find phở ngon").stdout == "1 passage found:\n  pho:1: [Phở ngon]ˆˆ\n"
    expect run_command("show pho").stdout == "Phở ngonˆˆ\n"
  })
}
