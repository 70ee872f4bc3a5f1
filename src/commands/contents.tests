// What `list`, `show` and `stats` say that a book has, and what `remove` leaves in it.
import server/scenarios { CommandResult, read_file_bytes, run_command }
import ../main { message, pho, refused, with_pho }

test "recipes are listed, and read back as they were written" with scenarios {
  with_pho(() => {
    expect run_command("add message.txt") == CommandResult { stdout: "added message\n" }
    expect run_command("list") == CommandResult { stdout: "message\nphở\n" }
    expect run_command("show phở") == CommandResult { stdout: pho }
    expect run_command("show pho\u{31b}\u{309}") == CommandResult { stdout: pho }
    expect run_command("show message") == CommandResult { stdout: message }
    expect run_command("show bún") == refused("there's no recipe named bún")
  })
}

test "any text reads back from standard input" (text: Text) with scenarios {
  with_pho(() => {
    expect run_command("add - --name x", input: text).exit_code == 0
    expect run_command("show x") == CommandResult { stdout: text }
  })
}

test "removing a recipe leaves the others" with scenarios {
  with_pho(() => {
    expect run_command("add message.txt").exit_code == 0
    expect run_command("remove pho") == refused("there's no recipe named pho")
    expect run_command("remove phở") == CommandResult { stdout: "removed phở\n" }
    expect run_command("list").stdout == "message\n"
    expect run_command("show message").stdout == message
    expect run_command("remove message").exit_code == 0
    expect run_command("list") == CommandResult {}
  })
}

test "stats accounts for the book's bytes" with scenarios {
  with_pho(() => {
    expect read_file_bytes("recipes.book")?.size == 181

    // Nine syllables take a byte each. Each has one spelling, so no accent bits are needed.
    expect run_command("stats").stdout == """
      1 recipe, 9 syllables, 8 bare forms, 8 spellings

                                bytes  bits a syllable
      as written                   58             51.6
      as stored                   181            160.9
        bare syllables              9              8.0
        accents and capitals        0              0.0
        spaces and punctuation      3              2.7
        word lists and names      169            150.2

      """
    expect run_command("remove phở").exit_code == 0
    expect run_command("stats").stdout.starts_with("0 recipes, 0 syllables")
  })
}
