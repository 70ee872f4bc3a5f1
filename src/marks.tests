import unicode

fn compare(typed: Str, written: Str) -> Fit? { fit(read(typed), read(written)) }

test compare {
  "pho", "pho"               => :same
  "pho", "PHỞ"               => :fuller
  "phơ", "phở"               => :fuller
  "phỏ", "phở"               => :fuller
  "phở", "Phở"               => :same
  "phở", "pho"               => :unmarked
  "phở", "phố"               => none
  "phở", "phơ"               => :half_marked
  "phơ", "phỏ"               => none
  "nước", "nứoc"             => :half_marked
  "nước", "nuốc"             => none
  "đầu", "đậu"               => none
  "phở", "bở"                => none
  "bò", "bô"                 => none
  "đầu", "dầu"               => :half_marked
  "dầu", "đầu"               => :fuller
  "đường", "Ðường"           => :same
  "hoà", "hòa"               => :same
  "hòa", "hòà"               => :same
  "hòà", "hòa"               => :same
  "hoá", "hòa"               => none
  "thủy", "thuỷ"             => :same
  "thuơ", "thưo"             => none
  "phởbo", "phơbỏ"           => none
  "aó", "áò"                 => none
  "áò", "aó"                 => none
  "áò", "áo"                 => :half_marked
  "a\u{301}\u{323}", "á"     => none
  "a\u{301}\u{323}", "à"     => none
  "pho\u{309}\u{31b}", "phở" => :same
  "creme", "crème"           => :fuller
  "ü", "ư"                   => none
  "500", "500"               => :same
}

// A row for each vowel, and a column for each tone.
const vowels = [
  "aàáãảạ", "ăằắẵẳặ", "âầấẫẩậ", "eèéẽẻẹ", "êềếễểệ", "iìíĩỉị", "oòóõỏọ", "ôồốỗổộ", "ơờớỡởợ",
  "uùúũủụ", "ưừứữửự", "yỳýỹỷỵ",
]

// The row of each vowel's bare letter.
const bare_rows = [0, 0, 0, 3, 3, 5, 6, 6, 6, 9, 9, 11]

// This works from the alphabet's chart, and knows nothing of how Unicode takes a letter apart.
fn charted_fit(row: Int, tone: Int, written_row: Int, written_tone: Int) -> Fit? {
  bare_row = bare_rows[row]
  if bare_row != bare_rows[written_row] { return none }
  if row == written_row and tone == written_tone { return :same }
  if (row == bare_row or row == written_row) and (tone == 0 or tone == written_tone) {
    return :fuller
  }

  if written_row == bare_row and written_tone == 0 { return :unmarked }
  if (written_row == bare_row or written_row == row)
      and (written_tone == 0 or written_tone == tone) {
    return :half_marked
  }

  none
}

test "every Vietnamese vowel against every other, in each case and each Unicode form" {
  for row, typed_row in vowels {
    for tone, typed in typed_row.char_list() {
      for written_row, letters in vowels {
        for written_tone, written in letters.char_list() {
          expected = charted_fit(row, tone, written_row, written_tone)
          expect compare("t{typed}n", "t{written}n") == expected
          expect compare("t{typed}n", unicode.upper("t{written}n")) == expected
          expect compare(unicode.nfd("T{typed}n"), "t{written}n") == expected
        }
      }
    }
  }
}

// The claims take `is_tone` and the runs of vowels on trust, so this tries each tone on each run.
test "a tone moves within its run of vowels, and no other mark does" {
  for run in ["oa", "oă", "oe", "uy", "ua", "ia", "ươ", "iê", "oai", "uyê", "ươu"] {
    letters = run.char_list()
    for tone in "\u{300}\u{301}\u{303}\u{309}\u{323}".chars {
      placed = List.filled_by(letters.size, at => {
        List
          .filled_by(letters.size, i => if i == at { "{letters[i]}{tone}" } else { "{letters[i]}" })
          .join("")
      })

      for typed in placed {
        for written in placed {
          expect compare("h{typed}n", unicode.nfc("h{written}n")) == :same
          expect compare("d{typed}n", "đ{written}n") == :fuller
          expect compare("đ{typed}n", "d{written}n") == :half_marked
          expect compare("{typed}n{run}", "{run}n{written}") is none
        }
      }
    }
  }

  for shape in "\u{302}\u{306}\u{31b}".chars { expect compare("o{shape}a", "oa{shape}") is none }
}
