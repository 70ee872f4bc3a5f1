const ascii_letters = "abcdefghijklmnopqrstuvwxyzABCDEFGHIJKLMNOPQRSTUVWXYZ"

test "a file's name loses its extension and nothing else, whatever follows its last dot" (
  drawn: Text,
) {
  title = each("1", "Cá kho v1", ".pho", "pho.txt", drawn.replace("/", ""))
  path = each("", "v1.a/") + title
  expect file_stem("{path}.") == "{title}."
  for code in 0..0x180 {
    c = Char.of(u32(code)) else panic("it's a character")
    if c is '.' | '/' { continue }
    may_start = ascii_letters.chars.has(c)
    may_follow = may_start or "0123456789".chars.has(c)
    endings = [("{c}", may_start), ("{c}x", may_start), ("x{c}", may_follow), ("X{c}3", may_follow)]
    for (ending, is_extension) in endings {
      expect file_stem("{path}.{ending}")
        == if is_extension and not title.is_empty() { title } else { "{title}.{ending}" }
    }
  }
}
