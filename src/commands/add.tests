// What `add` accepts, refuses and writes over.
import server/scenarios { CommandResult, read_file_bytes, run_command, write_file }
import ../main { pho, refused, refused_as_empty, with_pho }

test "what can't be added is refused" with scenarios {
  with_pho(() => {
    expect run_command("add nothing") == refused("nothing: no such file or folder")
    write_file("old.txt", [0x62, 0xf2])  // This is "bò" in Windows-1258.
    expect run_command("add old.txt") == refused("old.txt isn't UTF-8 text. Save it as UTF-8 first")
    expect run_command("add -") == refused("a recipe from standard input needs a --name")
    expect run_command("add message.txt --name ' '")
      == refused("message.txt needs a --name that's one line of visible text")
  })
}

test "a recipe is only written over on request" with scenarios {
  with_pho(() => {
    write_file("phở.md", "Phở gà")
    expect run_command("add message.txt phở.md")
      == refused("there's already a recipe named phở. Use --replace, or give this one a --name")
    expect run_command("add --replace phở.txt phở.md")
      == refused("two of those files would both be named phở")
    expect run_command("add phở.txt").exit_code == 0
    expect run_command("list").stdout == "phở\n" and run_command("show phở").stdout == pho
    expect run_command("add --replace phở.md").exit_code == 0
    expect run_command("show phở").stdout == "Phở gà"
  })
}

test "a pipe whose writer failed doesn't empty a recipe" with scenarios {
  with_pho(() => {
    expect run_command("add - --name phở --replace", input: each("", " \n"))
      == refused_as_empty("phở")
    expect run_command("show phở") == CommandResult { stdout: pho }
  })
}

test "a text of loose accents doesn't replace a recipe" with scenarios {
  with_pho(() => {
    expect run_command("add - --name phở --replace", input: "ˆˆ\n") == refused_as_empty("phở")
    expect run_command("show phở") == CommandResult { stdout: pho }
  })
}

test "a file with no words doesn't empty a recipe, and nothing is added with it" with scenarios {
  with_pho(() => {
    write_file("phở.md", "\u{feff}- …\r\n")
    files = each("message.txt phở.md", "phở.md message.txt")
    expect run_command("add {files} {each("--replace", "")}") == refused_as_empty("phở")
    expect run_command("list").stdout == "phở\n" and run_command("show phở").stdout == pho
  })
}

test "a text with no words may go under a new name, and be replaced by any other" with scenarios {
  with_pho(() => {
    expect run_command("add - --name x", input: each("", "...\n")).exit_code == 0
    text = each("", " \n", "2", pho)
    expect run_command("add - --name x --replace", input: text)
      == CommandResult { stdout: "added x\n" }
    expect run_command("show x") == CommandResult { stdout: text }
  })
}

fn refused_as_book(file: Str) -> CommandResult {
  refused("{file} is a recipe book, not a recipe. Leave it out")
}

test "adding all of the book's folder says to leave the book out" with scenarios {
  with_pho(() => {
    expect run_command("add message.txt phở.txt recipes.book") == refused_as_book("recipes.book")
    expect run_command("list").stdout == "phở\n"
  })
}

// The book is whole, or damaged anywhere after the four bytes that it begins with. Of its files'
// names, one is a recipe's, one is another file's, and one would be refused.
test "whatever begins as a book does is refused as one, under any name" (kept: u8, tail: List<u8>)
    with scenarios {
  with_pho(() => {
    saved = read_file_bytes("recipes.book") else panic("the book was saved")
    for input in [saved, concat([saved.first_items(4 + Int(kept)), tail])] {
      for file in ["backup", "phở.txt", "message.bak", "copy .book"] {
        write_file(file, input)
        for arguments in ["'{file}' message.txt", "message.txt '{file}' --replace"] {
          expect run_command("add {arguments}") == refused_as_book(file)
        }
      }

      expect run_command("add - --name phở --replace", input: input) == refused_as_book("-")
    }

    expect read_file_bytes("recipes.book") == saved
  })
}

test "standard input has its name checked before it's read, and a file after" with scenarios {
  with_pho(() => {
    saved = read_file_bytes("recipes.book") else panic("the book was saved")
    expect run_command("add -", input: saved)
      == refused("a recipe from standard input needs a --name")
    expect run_command("add - --name ' '", input: saved)
      == refused("- needs a --name that's one line of visible text")
    expect run_command("add message.txt - --name x", input: saved)
      == refused("two of those files would both be named x")

    expect run_command("add nothing --name ' '") == refused("nothing: no such file or folder")
    write_file("old.txt", [0xf2])
    expect run_command("add old.txt --name ' '")
      == refused("old.txt needs a --name that's one line of visible text")
  })
}
