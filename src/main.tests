// Helpers that run the real main on a simulated machine, and one test of the commands together.
// The rest are in commands/, with a file for each subject.
import server/scenarios { CommandResult, run_command, write_file }

pub const pho = "Phở bò\r\n\r\nNêm nước mắm, rồi thái thịt bò.\r\n"
pub const message = "con nho mua nuoc mam va thit bo nhe"

// Runs a test's commands on a machine that has no files.
pub fn with_no_book(scene: fn()) { scenarios.run(main, autostart: false, scene) }

// Starts with a book of these names and texts. Each is added from NAME.txt, which stays there.
pub fn with_book(recipes: [(Str, Str)], scene: fn()) {
  with_no_book(() => {
    for (name, text) in recipes { write_file("{name}.txt", text) }
    files = recipes.map(((name, _)) => "'{name}.txt'").join(" ")
    expect run_command("add {files}")
      == CommandResult { stdout: recipes.map(((name, _)) => "added {name}\n").join("") }
    scene()
  })
}

// Starts with a book that has "phở", and with message.txt, which isn't added yet.
pub fn with_pho(scene: fn()) {
  with_book([("phở", pho)], () => {
    write_file("message.txt", message)
    scene()
  })
}

// Starts with a book whose file has these bytes.
pub fn with_saved_book(file: [u8], scene: fn()) {
  with_no_book(() => {
    write_file("recipes.book", file)
    scene()
  })
}

pub fn refused(reason: Str) -> CommandResult {
  CommandResult { exit_code: 2, stderr: "recipes: {reason}\n" }
}

pub fn refused_as_empty(name: Str) -> CommandResult {
  refused(
    "there's already a recipe named {name}, and even --replace won't swap it for an empty text"
  )
}

test "recipes are added, found, drafted, shown and removed in a book of one's own" with scenarios {
  with_no_book(() => {
    write_file(
      "Cá kho.txt",
      "Cá kho\r\n\r\nHoà đường với nước mắm, rồi rưới lên cá và kho lửa nhỏ cho tới khi cạn\r\n"
        + "1/2 kg thịt\r\n",
    )
    write_file("Cá khô.txt", "Cá khô\nHòa \u{d0}ường, nướng cá\n")
    write_file("tin.txt", "hoa duong, them thit")
    expect run_command("-b me.book add 'Cá kho.txt' 'Cá khô.txt' tin.txt")
      == CommandResult { stdout: "added Cá kho\nadded Cá khô\nadded tin\n" }
    expect run_command("-b me.book find hoa duong") == CommandResult {
      stdout: """
        3 passages found:
          Cá kho:3: [Hoà đường] với nước mắm, rồi rưới lên cá và …
          Cá khô:2: [Hòa \u{d0}ường], nướng cá
          tin:1: [hoa duong], them thit

        Spellings with more marks:
          1  hoà đường  (see Cá kho:3)
          1  hòa đường  (see Cá khô:2)

        """,
    }

    expect run_command("-b me.book draft tin --why") == CommandResult {
      stdout: """
        1: hoa ? hoà (1, see Cá kho:3), hòa (1, see Cá khô:2)
        1: duong -> đường (2 of 2, see Cá kho:3)
        1: them ? not found
        1: thit ? not found

        """,
    }

    expect run_command("-b me.book show 'ca khô' --line 2")
      == CommandResult { stdout: "Hòa \u{d0}ường, nướng cá\n" }
    expect run_command("-b me.book show 'ca kho'") == refused("ca kho could be Cá kho or Cá khô")
    expect run_command("-b me.book remove 'ca khô'") == refused("there's no recipe named ca khô")
    expect run_command("-b me.book remove 'Cá kho'") == CommandResult { stdout: "removed Cá kho\n" }
    expect run_command("-b me.book draft tin") == CommandResult { stdout: "hòa đường, them thit" }
  })
}
