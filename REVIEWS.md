# Reviews

## 2027-01-09, at 49ffe44
I found two small bugs. Neither loses a recipe or mistakes a mark.

### Bugs, worst first
1. **A name can hide an invisible character after a digit or punctuation, and pass for another.**
   - Input, in bash, where `\u200d` is a zero-width joiner. `pho2\ufe0f` and `pho-\u200cbo` are accepted too.

         echo bò | recipes add - --name pho2
         echo gà | recipes add - --name $'pho2\u200d'
         recipes find ga
         recipes show pho2

   - Right: the second `add` is refused, as it is when that character follows a letter. NOTES.md says that a name is visible text, and that a suggestion's passage can be opened.
   - Seen: it's added, and `list` shows `pho2` twice. `find` suggests `gà` with what looks like `see pho2:1`, but `show pho2` prints `bò`.
2. **`list`, `add` and `remove` exit with 101 if their output goes to a full disk.**
   - Input: `recipes list > /dev/full`.
   - Right: exit code 2, which README.md gives for a command that fails, and which `show`, `find`, `draft` and `stats` give here.
   - Seen: "The program couldn't write its standard output.", and 101. `add` and `remove` do the same, after saving their change.

### For the owner to decide
I saw each of these. They follow the written rules or a gap that's named, but could hurt.
1. **A passage is lost if you and its writer each left out a different mark of one syllable.** `nươc măm` is listed for `nước mắm` and for `nuoc mam`, but `nươc mám` gets "no recipe has that phrase". Should it be listed as half-marked?
2. **A saved draft passes for real spelling.** With the samples, after `draft tin-nhan | recipes add - --name tin-nhan --replace`, `find nuoc soi` suggests the wrong guess `nước sợi`, which nobody wrote. Your mother's own text is gone from the book, too.
3. **A draft changes text that was right.** If another recipe has `Cơm tấm` and `50.000đ`, then `me@gmail.com` becomes `me@gmail.cơm`, links are broken likewise, and `vitamin D` becomes `vitamin Đ`. The fully marked `Phi hành với dầu` becomes `… đầu` if the rest of the book only has `đầu`.
4. **A replacement that was cut short has no undo.** `show pho-bo | head -c 9 | recipes add - --name pho-bo --replace` leaves just the title, with no warning.
5. **A file with no extension loses its name at its last dot.** `1. Phở bò` is added as `1`. Then `1. Bún chả` is refused with the advice to use `--replace`, which writes over the first.
6. **A dot in a number ends a sentence.** `1,5 kg` misses `1.5 kg`, though it finds `1/5 kg` and `1-5 kg`. `1 uop` misses the step `1. Ướp`.
7. **A typed sentence's end lets a search pass one** (the open question in NOTES.md). `nho. cho` and `nho? cho` both suggest `nhỏ. cho`, which the ticket as worded leaves out. I'd keep this, or `1.5 kg` couldn't be found.
8. **Some written phrases are silently missed.** `nuoc mam` misses those words with only a zero-width space between them, and `ca kho` misses `cá 1️⃣ kho`, as that emoji is a digit. An unmarked message in UTF-16 with no byte order mark is added, but none of its words is found. In test/old_book/cut-syllables.book, `nuoc` isn't found and `nu` suggests `nư`, until the next change.
9. **An accent that's typed as `'`, `^` or `~` is ignored.** `pho^` lists and suggests `phở` as well as `phố`.
10. **A small `ð` spreads.** If a recipe has `ðường`, it's suggested that way, and a draft turns `duong` into `ðường`. Only the capital is mended to `đ`.

### Tried, with no fault found
- 12,000 searches and 960 drafts, with `--why`, against a model of my own. The texts mixed capitals, Unicode forms, moved tones, `Ð`, invisible characters, digits, emoji, sentence ends and line endings. Sorts, places, counts, ranks and drafts all agreed.
- A recipe of every Unicode character, which read back. Drafts of words with the letters, marks and digits of other scripts, none of which panicked.
- 8,000 recipes, with a 4 MB cookbook, a 5 MB line and pictures pasted as base64. No search took over 0.3 s. Drafting those large texts took up to 6 s and 1.3 GB.
- 40 runs that added, removed and searched at once, some through a link. 60 adds that were killed at random times, and one that hit a limit on file size. A book that's cut short, empty, a folder or a dangling link, and piping `show` and `draft` into `add`.

## 2027-01-09, a second review, at 1999b6f
I looked where the review above didn't, and found one more small bug. The code hasn't changed since that review, so its findings stand.

### Bug
1. **The loose circumflex `ˆ` (U+02C6) is taken for a letter, so it hides the word that it touches.** A Mac's circumflex key gives it when it misses its letter, as its tilde key gives `˜`.
   - Input:

         echo 'Phở ngonˆˆ' | recipes add - --name pho
         recipes find pho ngon
         echo 'ˆˆ' | recipes add - --name pho --replace
         recipes show pho

   - Right: `find` lists `[Phở ngon]ˆˆ`, and the second `add` is refused as empty. NOTES.md says that loose accents other than the four refused ones are punctuation, and its rules 3 and 7 then apply. `^^` and `˜˜` do work that way.
   - Seen: "no recipe has that phrase", and exit code 1. The second `add` succeeds, and the recipe is then just `ˆˆ`. In a phrase, `phoˆ` is neither refused like `pho˜` nor searched like `pho¨`, and finds nothing. `ˇ`, `ˊ`, `ˋ` and the apostrophe `ʼ` (U+02BC) hide a word too.

### For the owner to decide
I saw each of these. They follow the written rules, but could hurt.
1. **A half-marked line keeps a mark out of a draft, and `--why` doesn't say so.** With `nuoc mắm` in one recipe and `Pha nước, mắm, đường` in another, `them nuoc mam` becomes `them nuoc mắm`, and `--why` has no line for `nuoc`. A sender's name does the same: `Mẹ Hoà: nuoc mam` counts as careful, and votes for no marks.
2. **A fully marked line may not count as careful.** `1/2 kg thịt` and `Canh chua cá` give no votes, and nor does the pasted message `[09/01/2027, 12:55:01] Mẹ: Nêm nước mắm cho vừa ăn`. So `--why` says `thit ? not found`, while `find thit` suggests `thịt`.
3. **Two ways of placing a tone split a draft's vote.** With `hòa tan` and `hoà tan` in the book, `hoa tan` stays unmarked, though both are the same word.
4. **Copies of a recipe outvote the rest.** `nho` is disputed between one `nhỏ` and one `nhớ`. Save the first recipe under three more names, and it becomes `nhỏ`, "4 of 5".
5. **Chance meetings remain where a line has no full stop.** `Làm sạch cá` above `Kho gừng` is counted for `cá kho`, and is shown with no sign of the break. The list items `- Nước` and `- Mắm tôm` suggest `nước - mắm`.
6. **Only a line feed ends a line.** A text whose lines end in a carriage return alone, or in U+2028, is all line 1, and a search runs across its blank lines.
7. **`recipes add *` advises a step that would ruin the book.** Once the folder has one, it says "recipes.book isn't UTF-8 text. Save it as UTF-8 first". After converting it with `iconv`, it "isn't a recipe book".
8. **An RTF or HTML file is added with no warning, and its marked words may not be found.** `pho bo` misses `Ph&#7903; b&ograve;`, and RTF's `Ph\uc0\u7903  b\'f2`.
9. **A passage shows `�` for a direction mark,** such as the U+200E that chat exports have, so a sound recipe looks damaged. `draft --why` prints one that's inside a syllable as it is.
10. **More names pass for others,** like the first bug above. `pho` followed by a blank Braille cell (U+2800) is accepted beside `pho`, and `Ðậu` beside `Đậu`.

### Tried, with no fault found
- 3,000 adds, replacements, removals and shows against a model, with names in both Unicode forms, `--line`, `list` and the written size in `stats`.
- Drafts of 3,444 letters that have a case or a decomposition, against sources in five casings. None panicked or changed a letter.
- The command line: each way to give `--book`, numbers out of range, words and names that start with a dash, and names that aren't UTF-8. Closed and non-blocking standard streams.
- A book with a bit flipped in each byte in turn, doubled or zeroed. One that's emptied of recipes, a pipe, private, or has a 255-byte name. One that's replaced during an add, and an add that's interrupted, or suspended while another waits.
- A recipe of 320 MB, which took 4 s to add and read back exactly. One of 1.2 million different words, searched at each change in the length of their code. The same answers on one core as on four.
