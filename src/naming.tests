import unicode
import ./helpers { chars_with }

test file_stem {
  "pho.txt"               => "pho"
  "mẹ/v1.2/bún bò.v2.txt" => "bún bò.v2"
  "a.b/pho"               => "pho"
  ".pho"                  => ".pho"
  "pho.MD"                => "pho"
  "1. Phở bò"             => "1. Phở bò"
  "Cá kho v1.5"           => "Cá kho v1.5"
  "Bún bò TP.HCM"         => "Bún bò TP"
}

const ascii_letters = "abcdefghijklmnopqrstuvwxyzABCDEFGHIJKLMNOPQRSTUVWXYZ"

test "a file's name loses its extension and nothing else, whatever follows its last dot" (
  drawn: Text,
) {
  title = each("1", "Cá kho v1", ".pho", "pho.txt", drawn.replace("/", ""))
  path = each("", "v1.a/") + title
  expect file_stem("{path}.") == "{title}."
  for code in 0..0x180 {
    c = Char.of(u32(code)) else panic("it's a character")
    if c is '.' | '/' { continue }
    may_start = ascii_letters.chars.has(c)
    may_follow = may_start or "0123456789".chars.has(c)
    endings = [("{c}", may_start), ("{c}x", may_start), ("x{c}", may_follow), ("X{c}3", may_follow)]
    for (ending, is_extension) in endings {
      expect file_stem("{path}.{ending}")
        == if is_extension and not title.is_empty() { title } else { "{title}.{ending}" }
    }
  }
}

test name_from {
  "pho\u{31b}\u{309} bò" => "phở bò"
  " "                    => none
  "a\nb"                 => none
}

test "nothing that can't be seen gets into a name, wherever it's put" {
  for c in chars_with(each("Default_Ignorable_Code_Point", "White_Space")) {
    for name in ["{c}", "{c}phở bò", "phở bò{c}"] { expect name_from(name) is none }
    for name in ["ph{c}ở bò", "phở{c}bò", "phở {c}bò"] {
      expect (name_from(name) is none) == (c != ' ')
    }
  }
}

test "a name may have emoji, which are joined and colored by invisible characters" {
  name = each("❤\u{fe0f} phở", "phở 👩\u{200d}🍳", "1\u{fe0f}\u{20e3} phở")
  expect name_from(name) == name
}

// Each of these already has all the invisible characters that it can use.
const whole_names: List<Text> = [
  "pho2-(#)",
  "🍜☕🇻🇳👍🏽",
  "❤\u{fe0f}ℹ\u{fe0f}",
  "1\u{fe0f}\u{20e3}",
  "👩🏽\u{200d}🍳",
  "🏳\u{fe0f}\u{200d}🌈",
  "🏴\u{e0067}\u{e0062}\u{e0077}\u{e006c}\u{e0073}\u{e007f}",
  "\u{600}5",
]

test "no name has a twin with one more character that can't be seen" {
  name = each(whole_names)
  expect name_from(name) == name
  unseen = chars_with("Default_Ignorable_Code_Point")
    .union(chars_with("Format").difference(chars_with("Prepended_Concatenation_Mark")))
    .union(Set.of(['\u{a0}', '\u{2800}']))
  for c in unseen {
    expect name_from("{name}{c}") is none
    for (at, _) in unicode.char_indices(name) {
      expect name_from("{name[..at]}{c}{name[at..]}") is none
    }
  }
}

test "a selector only follows a character that it turns into an emoji, and a joiner ends nothing" {
  pictures =
    chars_with("Emoji").difference(chars_with("Emoji_Presentation")).difference(chars_with("ASCII"))
  for code in 0..0x20000 {
    c = Char.of(u32(code)) else continue
    expect (name_from("{c}\u{fe0f}") is not none) == pictures.has(c)
    expect (name_from("{c}\u{fe0f}\u{20e3}") is not none) == "0123456789#*".chars.has(c)
    expect name_from("{c}\u{200d}") is none
  }
}

// Unicode's joined emoji, with + for the joiner, and without their selectors and skin tones. Those
// up to version 15.0 are from ICU's list, and the later ones were added by hand.
const joined_emoji: [u8] = embed "../test/joined-emoji.txt"

test "a joiner only stands between emoji that it makes one of" {
  listed = Set.of(joined_emoji.utf8_lossy().words().map(word => word.replace("+", "\u{200d}")))
  parts =
    Set.of("🍜2-{joined_emoji.utf8_lossy().words().list().join("").replace("+", "")}".char_list())
  for emoji in listed {
    for part in parts {
      var tries: List<Text> = ["{emoji}\u{200d}{part}"]
      for (at, c) in unicode.char_indices(emoji) {
        if c != '\u{200d}' {
          tries.push("{emoji[..at]}{part}{emoji[at + c.utf8_size()..]}")
        }
      }

      for name in tries { expect (name_from(name) is not none) == listed.has(name) }
    }
  }
}

test "a joined emoji may have its skin tones and selectors" {
  name = each(
    "🧑🏿\u{200d}❤\u{fe0f}\u{200d}💋\u{200d}🧑🏻",
    "🏃🏽\u{200d}♀\u{fe0f}\u{200d}➡\u{fe0f}",
    "⛹\u{fe0f}\u{200d}♂\u{fe0f}",
    "⛹🏾\u{200d}♂",
  )
  expect name_from(name) == name
  expect name_from(each("👩\u{200d}🍳🏽", "👩🏽🏽\u{200d}🍳", "⛹\u{fe0f}🏾", "👩\u{fe0f}\u{200d}🍳"))
    is none
}

test "names that merely look alike are allowed" {
  expect name_from("\u{d0}ậu") == "\u{d0}ậu" and name_from("Đậu") == "Đậu"
}
