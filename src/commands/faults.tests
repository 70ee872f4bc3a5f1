// The book stays whole through damage, crashes and runs that overlap.
import server/scenarios {
  check_all_or_nothing, check_concurrent, read_file_bytes, run_command, write_file,
}
import ../main { refused, with_pho }

test "a missing, wrong or damaged book is reported and left alone" with scenarios {
  with_pho(() => {
    expect run_command("-b other list")
      == refused("there's no book at other. Adding a recipe starts one")
    expect run_command("-b phở.txt add message.txt") == refused("phở.txt isn't a recipe book")

    var damaged = read_file_bytes("recipes.book") else panic("the book was saved")
    damaged[damaged.size / 2] ^= 1
    write_file("recipes.book", damaged)
    expect run_command(each("list", "show phở", "find pho", "draft phở", "add message.txt"))
      == refused("recipes.book is damaged, and has been left as it is")
    expect read_file_bytes("recipes.book") == damaged
  })
}

table Concurrent | arguments: Str {
  add            | "add message.txt"
  replace        | "add message.txt --replace --name phở"
  show           | "show phở"
  draft          | "draft phở"
  remove         | "remove phở"
}

const reads: List<Text> = ["list", "show phở", "show message"]

test "two commands at once act as if one ran after the other" (
  first: Concurrent,
  second: Concurrent,
) with scenarios {
  with_pho(() => check_concurrent(first.arguments, second.arguments, reads: reads))
}

test "whatever fails during an add, the book is the old one or the new one" with scenarios {
  with_pho(() => check_all_or_nothing("add message.txt", reads: reads))
}

test "whatever fails during a removal, the book is the old one or the new one" with scenarios {
  with_pho(() => {
    expect run_command("add message.txt").exit_code == 0
    check_all_or_nothing("remove phở", reads: reads)
  })
}
