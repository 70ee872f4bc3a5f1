fn sample() -> Texts {
  Map.of_pairs([("phở", "Phở bò, phở gà\n"), ("message", "pho bo ngon")])
}

test "any texts come back from their file" (texts: Texts) {
  expect decode(encode(texts)).texts() == texts
}

test "the check before a save notices a changed, missing or extra recipe" {
  var changed = sample(), fewer = sample(), more = sample()
  changed["phở"] = "Phở bò, phố gà\n"
  fewer.swap_remove("message")
  more["empty"] = ""
  file = encode(sample())
  expect holds(file, sample())
  expect not holds(file, changed) and not holds(file, fewer) and not holds(file, more)
}

fn file_of(book: Book) -> List<u8> {
  var file = signature + bytes.encode(book)
  file.put_le32(crc.crc32(0, file))
  file
}

test "the check before a save notices a book that reads back but would be searched wrongly" {
  good = packing.pack(sample())
  var misfiled = copy good, doubled = copy good
  misfiled.forms[0].bare = "bun"
  doubled.forms.push(good.forms[0])
  expect holds(file_of(good), sample())
  for bad in [misfiled, doubled] {
    expect bad.texts() == sample() and not holds(file_of(bad), sample())
  }
}

test "every flipped bit and every cut is noticed" {
  file = encode(sample())
  for at in 0..file.size {
    expect decode(file[..at]) fails _
    for bit in 0..8 {
      var flipped = copy file
      flipped[at] ^= u8(1) << bit
      expect decode(flipped) fails _
    }
  }
}

test "other files aren't books" {
  expect decode("") fails NotABook {}
  expect decode("Phở bò\n") fails NotABook {}
}

test "a wrong byte under a right checksum never causes a panic" {
  file = encode(sample())
  var refused = 0
  for at in 0..file.size - checksum_size {
    for byte in [u8(0), 1, 3, 0x40, 0x7f, 0xef, 0xff] {
      var forged = copy file[..file.size - checksum_size]
      forged[at] = byte
      forged.put_le32(crc.crc32(0, forged))
      _ = decode(forged).texts() catch _ { refused += 1 }
    }
  }

  expect refused > 0
}
