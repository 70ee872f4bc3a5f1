import ./helpers { chars_with }
import ./suggestions

test respell {
  "ca", "cá"                    => "cá"
  "CA", "cá"                    => "CÁ"
  "DuOng", "đường"              => "ĐưỜng"
  "nuo\u{301}c", "nước"         => "nước"
  "nu\u{ad}oc\u{200b}", "nước"  => "nư\u{ad}ớc\u{200b}"
  "nu\u{ad}\u{31b}oc", "nước"   => "nư\u{ad}ớc"
  "nứoc", "nước"                => "nước"
  "núóc", "nước"                => "nước"
  "\u{d0}uong", "đường"         => "\u{d0}ường"
  "D\u{335}uong", "đường"       => "Đường"
  "Đuong", "d\u{335}ường"       => "Đường"
  "\u{d0}d", "d\u{335}d\u{301}" => "\u{d0}d\u{301}"
  "đ", "d\u{334}\u{335}"        => "đ\u{334}"
  "Creme", "crème"              => "Crème"
  "\u{b5}a", "\u{3bc}á"         => "\u{b5}á"
}

// Some letters fall into several, and some have a capital that doesn't lead back to them.
test "any letter is kept, and its tidied spelling has the same marks" {
  for c in chars_with("L") {
    spelling = suggestions.tidy("a\u{301}{c}")
    expect marks.read(spelling) == marks.read("a\u{301}{c}")
    expect respell("A{c}", spelling) == unicode.nfc("Á{c}")
  }
}
