// Shows each chain after the number of its line.
fn chains(text: Str) -> Text {
  of(text).words
    .chunks_by(word => word.chain)
    .map(chain => "{chain[0].line}:{chain.map(word => word.syllable).join("+")}")
    .join(" ")
}

test chains {
  ""                                     => ""
  "cá kho tộ ngon"                       => "1:cá+kho+tộ+ngon"
  "cá, kho-tộ 🍜 ngon"                   => "1:cá 1:kho 1:tộ 1:ngon"
  "\n\r\ncá \nkho.\r\n\r\ntộ"            => "3:cá 4:kho 6:tộ"
  "2muỗng\t \u{a0}cá\rkho\u{2028}tộ"     => "1:2+muỗng+cá+kho+tộ"
  "cá \u{200b} kho \u{301}tộ \u{1f}ngon" => "1:cá+kho 1:tộ 1:ngon"
}
