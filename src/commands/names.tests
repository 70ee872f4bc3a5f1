// Which names a recipe may be given, and which recipe a name opens.
import server/scenarios { CommandResult, run_command, write_file }
import ../book_file
import ../main { message, pho, refused, with_pho, with_saved_book }

test "files with no extension keep their whole names" with scenarios {
  with_pho(() => {
    write_file("1. Phở bò", pho)
    write_file("1. Bún chả", "Bún chả\n")
    write_file("2. Cá kho v1.5", "Cá kho\n")
    write_file("3. tin.MD", message)
    expect run_command("add '1. Phở bò'") == CommandResult { stdout: "added 1. Phở bò\n" }
    expect run_command("add '1. Bún chả' '2. Cá kho v1.5' '3. tin.MD' {each("", "--replace")}")
      == CommandResult { stdout: "added 1. Bún chả\nadded 2. Cá kho v1.5\nadded 3. tin\n" }
    expect run_command("list").stdout == "1. Bún chả\n1. Phở bò\n2. Cá kho v1.5\n3. tin\nphở\n"
    expect run_command("show '1. Phở bò'") == CommandResult { stdout: pho }
  })
}

// Each hides a character after a digit, a dash or a letter, and would pass for another name.
const twin_names: List<Text> = [
  "pho2\u{200d}",
  "pho2\u{fe0f}",
  "pho-\u{200c}bo",
  "pho\u{2800}",
  "phở\u{200b}",
]

test "a name that would pass for another, or for none, is refused" with scenarios {
  with_pho(() => {
    expect run_command("add - --name pho2", input: "bò\n").exit_code == 0
    for name in twin_names + ["ph\u{ad}ở", "\u{200b}", "phở "] {
      for file in ["message.txt", "-"] {
        expect run_command("add {file} --name '{name}'", input: "gà\n")
          == refused("{file} needs a --name that's one line of visible text")
      }
    }

    with_emoji = "pho2 ❤\u{fe0f} 👩\u{200d}🍳 1\u{fe0f}\u{20e3}"
    expect run_command("add - --name '{with_emoji}'", input: "gà\n")
      == CommandResult { stdout: "added {with_emoji}\n" }
    expect run_command("list").stdout == "pho2\n{with_emoji}\nphở\n"
  })
}

test "an older book keeps names that are now refused, and they're shown and removed"
    with scenarios {
  names = twin_names + ["pho", "pho2", "pho-bo"]
  with_saved_book(book_file.encode(Map.of(names, name => (copy name, "{pho}{name}"))), () => {
    is_changed = each(false, true)
    if is_changed {
      expect run_command("add - --name message", input: message).exit_code == 0
    }

    added = if is_changed { "message\n" } else { "" }
    expect run_command("list").stdout == "{added}{names.sorted().join("\n")}\n"
    expect run_command("show phở").stdout == "{pho}phở\u{200b}"
    is_decomposed = each(false, true)
    for name in names {
      expect run_command("show '{name}'") == CommandResult { stdout: "{pho}{name}" }
      typed: Text = if is_decomposed { name.replace("ở", "o\u{31b}\u{309}") } else { name }
      expect run_command("remove '{typed}'") == CommandResult { stdout: "removed {name}\n" }
    }

    expect run_command("list") == CommandResult { stdout: added }
  })
}

test "a passage is opened by its line, and a recipe by its name with fewer marks" with scenarios {
  with_pho(() => {
    expect run_command("show pho --line 3").stdout == "Nêm nước mắm, rồi thái thịt bò.\r\n"
    expect run_command("show pho --line 4") == refused("phở has no line 4")
    expect run_command("show pho --line 0").exit_code == 2
    expect run_command("show phố") == refused("there's no recipe named phố")
    expect run_command("add message.txt --name Phố").exit_code == 0
    expect run_command("show pho") == refused("pho could be phở or Phố")
    expect run_command("add - --name pho", input: "bare").exit_code == 0
    expect run_command("show pho").stdout == "bare"
  })
}

test "draft opens and refuses names as show does, and succeeds if it adds nothing" with scenarios {
  with_pho(() => {
    expect run_command("draft pho") == CommandResult { stdout: pho }
    expect run_command("draft bun") == refused("there's no recipe named bun")
    expect run_command("add - --name Phố", input: "").exit_code == 0
    expect run_command("draft phố") == CommandResult {}
    expect run_command("draft pho") == refused("pho could be phở or Phố")
  })
}
