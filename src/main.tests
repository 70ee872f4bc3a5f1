// These tests run the real main on a simulated machine.
import server/scenarios {
  CommandResult, check_all_or_nothing, check_concurrent, read_file_bytes, run_command, write_file,
}

pub const pho = "Phở bò\r\n\r\nNêm nước mắm, rồi thái thịt bò.\r\n"
pub const message = "con nho mua nuoc mam va thit bo nhe"

// Runs a test's commands on a machine that has no files.
pub fn with_no_book(scene: fn()) { scenarios.run(main, autostart: false, scene) }

// Starts with a book of these names and texts. Each is added from NAME.txt, which stays there.
pub fn with_book(recipes: [(Str, Str)], scene: fn()) {
  with_no_book(() => {
    for (name, text) in recipes { write_file("{name}.txt", text) }
    files = recipes.map(((name, _)) => "'{name}.txt'").join(" ")
    expect run_command("add {files}")
      == CommandResult { stdout: recipes.map(((name, _)) => "added {name}\n").join("") }
    scene()
  })
}

// Starts with a book that has "phở", and with message.txt, which isn't added yet.
pub fn with_pho(scene: fn()) {
  with_book([("phở", pho)], () => {
    write_file("message.txt", message)
    scene()
  })
}

// Starts with a book whose file has these bytes.
pub fn with_saved_book(file: [u8], scene: fn()) {
  with_no_book(() => {
    write_file("recipes.book", file)
    scene()
  })
}

pub fn refused(reason: Str) -> CommandResult {
  CommandResult { exit_code: 2, stderr: "recipes: {reason}\n" }
}

pub fn refused_as_empty(name: Str) -> CommandResult {
  refused(
    "there's already a recipe named {name}, and even --replace won't swap it for an empty text"
  )
}

test "recipes are listed, and read back as they were written" with scenarios {
  with_pho(() => {
    expect run_command("add message.txt") == CommandResult { stdout: "added message\n" }
    expect run_command("list") == CommandResult { stdout: "message\nphở\n" }
    expect run_command("show phở") == CommandResult { stdout: pho }
    expect run_command("show pho\u{31b}\u{309}") == CommandResult { stdout: pho }
    expect run_command("show message") == CommandResult { stdout: message }
    expect run_command("show bún") == refused("there's no recipe named bún")
  })
}

test "any text reads back from standard input" (text: Text) with scenarios {
  with_pho(() => {
    expect run_command("add - --name x", input: text).exit_code == 0
    expect run_command("show x") == CommandResult { stdout: text }
  })
}

test "removing a recipe leaves the others" with scenarios {
  with_pho(() => {
    expect run_command("add message.txt").exit_code == 0
    expect run_command("remove pho") == refused("there's no recipe named pho")
    expect run_command("remove phở") == CommandResult { stdout: "removed phở\n" }
    expect run_command("list").stdout == "message\n"
    expect run_command("show message").stdout == message
    expect run_command("remove message").exit_code == 0
    expect run_command("list") == CommandResult {}
  })
}

test "stats accounts for the book's bytes" with scenarios {
  with_pho(() => {
    expect read_file_bytes("recipes.book")?.size == 181

    // Nine syllables take a byte each. Each has one spelling, so no accent bits are needed.
    expect run_command("stats").stdout == """
      1 recipe, 9 syllables, 8 bare forms, 8 spellings

                                bytes  bits a syllable
      as written                   58             51.6
      as stored                   181            160.9
        bare syllables              9              8.0
        accents and capitals        0              0.0
        spaces and punctuation      3              2.7
        word lists and names      169            150.2

      """
    expect run_command("remove phở").exit_code == 0
    expect run_command("stats").stdout.starts_with("0 recipes, 0 syllables")
  })
}

test "a missing, wrong or damaged book is reported and left alone" with scenarios {
  with_pho(() => {
    expect run_command("-b other list")
      == refused("there's no book at other. Adding a recipe starts one")
    expect run_command("-b phở.txt add message.txt") == refused("phở.txt isn't a recipe book")

    var damaged = read_file_bytes("recipes.book") else panic("the book was saved")
    damaged[damaged.size / 2] ^= 1
    write_file("recipes.book", damaged)
    expect run_command(each("list", "show phở", "find pho", "draft phở", "add message.txt"))
      == refused("recipes.book is damaged, and has been left as it is")
    expect read_file_bytes("recipes.book") == damaged
  })
}

table Concurrent | arguments: Str {
  add            | "add message.txt"
  replace        | "add message.txt --replace --name phở"
  show           | "show phở"
  draft          | "draft phở"
  remove         | "remove phở"
}

const reads: List<Text> = ["list", "show phở", "show message"]

test "two commands at once act as if one ran after the other" (
  first: Concurrent,
  second: Concurrent,
) with scenarios {
  with_pho(() => check_concurrent(first.arguments, second.arguments, reads: reads))
}

test "whatever fails during an add, the book is the old one or the new one" with scenarios {
  with_pho(() => check_all_or_nothing("add message.txt", reads: reads))
}

test "whatever fails during a removal, the book is the old one or the new one" with scenarios {
  with_pho(() => {
    expect run_command("add message.txt").exit_code == 0
    check_all_or_nothing("remove phở", reads: reads)
  })
}
