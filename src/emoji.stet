// Recognizes an emoji in which each invisible character has work to do, as of Unicode 17. The
// selector U+FE0F turns a symbol into a picture, and the joiner U+200D makes one picture of
// several.
import unicode

// The flags of England, Scotland and Wales are the only ones that are spelled in invisible tags.
const tagged_flags: List<Text> = [
  "🏴\u{e0067}\u{e0062}\u{e0065}\u{e006e}\u{e0067}\u{e007f}",
  "🏴\u{e0067}\u{e0062}\u{e0073}\u{e0063}\u{e0074}\u{e007f}",
  "🏴\u{e0067}\u{e0062}\u{e0077}\u{e006c}\u{e0073}\u{e007f}",
]

// The emoji that joiners make one of. Each word of a row has the choices for one part. Any others
// are drawn side by side, just as if no joiner were there.
const joins: List<Text> = [
  "👨👩🧑 ⚕⚖✈🌾🍳🍼🎓🎤🎨🏫🏭💻💼🔧🔬🚀🚒🦯🦼🦽🦰🦱🦲🦳",
  "🧑 🎄🩰",
  "⛹🏃🏄🏊🏋🏌👮👯👰👱👳👷💁💂💆💇🕵🙅🙆🙇🙋🙍🙎🚣🚴🚵 ♀♂",
  "🚶🤦🤵🤷🤸🤹🤼🤽🤾🦸🦹🧍🧎🧏🧔🧖🧗🧘🧙🧚🧛🧜🧝🧞🧟 ♀♂",
  "🏃🚶🧎 ➡",
  "🏃🚶🧎 ♀♂ ➡",
  "👨👩🧑 🦯🦼🦽 ➡",
  "👨 ❤🤝🐰🫯 👨",
  "👩 ❤🤝🐰🫯 👩",
  "🧑 ❤🤝🐰🫯 🧑",
  "👩 ❤🤝 👨",
  "🫱 🫲",
  "👨👩 ❤ 💋 👨",
  "👩 ❤ 💋 👩",
  "🧑 ❤ 💋 🧑",
  "👨👩 👦👧",
  "👨👩 👦👧 👦",
  "👨👩 👧 👧",
  "👨 👨👩 👦👧",
  "👨 👨👩 👦👧 👦",
  "👨 👨👩 👧 👧",
  "👩 👩 👦👧",
  "👩 👩 👦👧 👦",
  "👩 👩 👧 👧",
  "🧑 🧒",
  "🧑 🧑🧒 🧒",
  "🧑 🧑 🧒 🧒",
  "😮 💨",
  "😵 💫",
  "😶 🌫",
  "🙂 ↔↕",
  "❤ 🔥🩹",
  "👁 🗨",
  "⛓ 💥",
  "🏳 ⚧🌈",
  "🏴 ☠",
  "🐈 ⬛",
  "🐕 🦺",
  "🐦 ⬛🔥",
  "🐻 ❄",
  "🍄 🟫",
  "🍋 🟩",
]

// Each is a list of the first and last code points of some ranges.
const all_emoji: List<Int> = ranges_of("Emoji")
const always_pictures: List<Int> = ranges_of("Emoji_Presentation")
const with_skin: List<Int> = ranges_of("Emoji_Modifier_Base")
const skin_tones: List<Int> = ranges_of("Emoji_Modifier")

fn ranges_of(property: Str) -> List<Int> {
  unicode.property_ranges(property) else panic("Unicode has this property")
}

fn is_in(c: Char, ranges: [Int]) -> Bool {
  ranges.chunks(2).any(range => range[0] <= Int(c) <= range[1])
}

// Whether the text is a single emoji, and each invisible character in it changes how it looks. So
// it's false of "☕" followed by a selector, since "☕" is a picture without one.
pub fn is_one_with_working_invisibles(text: Str) -> Bool {
  if tagged_flags.has(text) or is_keycap(text) { return true }
  var pictures = List<Char>()
  for part in text.split_text("\u{200d}") { pictures.push(picture_in(part) else return false) }
  pictures.size == 1 or joins.any(row => fits(pictures, row))
}

fn is_keycap(text: Str) -> Bool {
  text.char_list() is ['0'..='9' | '#' | '*', '\u{fe0f}', '\u{20e3}']
}

// Returns the part's own character, if all that follows it is a selector that it needs or a skin
// tone that it can take. Unicode counts the digits, # and * as emoji, but only for keycaps.
fn picture_in(part: Str) -> Char? {
  chars = part.char_list()
  picture = try chars.first()
  if Int(picture) < 0x80 or not is_in(picture, all_emoji) { return none }
  is_whole = match chars {
    [_] => true
    [_, '\u{fe0f}'] => not is_in(picture, always_pictures)
    [_, tone] => is_in(picture, with_skin) and is_in(tone, skin_tones)
    else => false
  }

  if is_whole { picture } else { none }
}

fn fits(pictures: [Char], row: Str) -> Bool {
  if row.count(" ") + 1 != pictures.size { return false }
  for i, choices in row.words().list() {
    if not choices.chars.has(pictures[i]) { return false }
  }

  true
}
