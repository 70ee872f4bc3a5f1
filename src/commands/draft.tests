// What `draft` prints, with and without --why.
import server/scenarios { CommandResult, read_file_bytes, run_command }
import ../main { with_book }

const tin = "CA, Duong: ca kho thi de lua nho.\r\nca kho,  ca chua, 2 muong Nuoc mam 🍜\r\n\r\n"
  + "nho cho ca, kho\nme, rac me, them chanh"

const drafting: [(Str, Str)] = [
  ("ca-kho", "Cá kho tộ\nƯớp với nước mắm, đường.\nCá kho thì để lửa nhỏ.\n"),
  ("goi", "Nướng cá khô rồi xé nhỏ.\nNhớ cho cá, cà chua.\nMẹ rắc mè\nThêm chanh\n"),
  ("nua", "nuoc mắm, nuoc mâm, ca khô, duong\nroi xe nhỏ\n"),
  ("tin", tin),
]

test "a draft has the marks that the other recipes agree on, and isn't saved" with scenarios {
  with_book(drafting, () => {
    saved = read_file_bytes("recipes.book")
    expect run_command("draft tin") == CommandResult {
      stdout: "CÁ, Đường: cá kho thì để lửa nhỏ.\r\ncá kho,  cà chua, 2 muong Nước mắm 🍜\r\n\r\n"
        + "nhớ cho cá, kho\nme, rắc mè, thêm chanh",
    }

    expect run_command("draft NUA")
      == CommandResult { stdout: "nước mắm, nước mâm, cá khô, đường\nrồi xé nhỏ\n" }
    expect run_command("show tin") == CommandResult { stdout: tin }
    expect read_file_bytes("recipes.book") == saved
  })
}

test "--why lists what gained marks, what had no winner and what had no votes" with scenarios {
  with_book(drafting, () => {
    expect run_command("draft tin --why").stdout == """
      1: CA -> CÁ (4 of 5, see ca-kho:1)
      1: Duong -> Đường (1 of 1, see ca-kho:2)
      1: ca -> cá (1 of 1, see ca-kho:3)
      1: thi -> thì (1 of 1, see ca-kho:3)
      1: de -> để (1 of 1, see ca-kho:3)
      1: lua -> lửa (1 of 1, see ca-kho:3)
      1: nho -> nhỏ (1 of 1, see ca-kho:3)
      2: ca -> cá (3 of 3, see ca-kho:1)
      2: kho ? kho (2, see ca-kho:1), khô (1, see goi:1)
      2: ca -> cà (1 of 1, see goi:2)
      2: muong ? not found
      2: Nuoc -> Nước (1 of 1, see ca-kho:2)
      2: mam -> mắm (1 of 1, see ca-kho:2)
      4: nho -> nhớ (1 of 1, see goi:2)
      4: ca -> cá (1 of 1, see goi:2)
      4: kho ? kho (2, see ca-kho:1), khô (1, see goi:1)
      5: me ? mẹ (1, see goi:3), mè (1, see goi:3)
      5: rac -> rắc (1 of 1, see goi:3)
      5: me -> mè (1 of 1, see goi:3)
      5: them -> thêm (1 of 1, see goi:4)

      """
    expect run_command("draft nua --why").stdout == """
      1: nuoc -> nước (1 of 1, see ca-kho:2)
      1: nuoc -> nước (1 of 1, see ca-kho:2)
      1: mâm ? not found
      1: ca -> cá (1 of 1, see goi:1)
      1: duong -> đường (1 of 1, see ca-kho:2)
      2: roi -> rồi (1 of 1, see goi:1)
      2: xe -> xé (1 of 1, see goi:1)

      """
  })
}

test "--why gives a syllable as it's written, commas in counts, and no digits" with scenarios {
  careful = "Cá, mè, MẸ, mẹ\n".repeat(1200) + "½ muối"
  mine = "\n".repeat(1000) + "C\u{ad}a, Me, ½, 25, muo\u{301}i, ca\u{301}"
  with_book([("a", careful), ("b", mine)], () => {
    expect run_command("draft b --why") == CommandResult {
      stdout: "1001: C\u{ad}a -> C\u{ad}á (1,200 of 1,200, see a:1)\n"
        + "1001: Me ? mẹ (2,400, see a:1), mè (1,200, see a:1)\n"
        + "1001: muo\u{301}i -> muối (1 of 1, see a:1201)\n",
    }
  })
}
