# recipes

Keeps a collection of Vietnamese recipes in one compressed file, and finds phrases in it whether they were typed with all of their accents, some or none.

    stet build -o recipes
    ./recipes add samples/*.txt

Search with no marks, and it also tells you how the phrase is spelled elsewhere:

    $ ./recipes find ca kho
    4 passages found:
      ca-kho-to:1: [Cá kho] tộ
      ca-kho-to:5: [Cá kho] càng lâu càng ngon.
      goi-xoai:3: Nướng [cá khô] rồi xé nhỏ. Bào xoài xanh thành sợi.
      tin-nhan:1: con oi [ca kho] thi nho de lua nho, dung cho nhieu …

    Spellings with more marks:
      2  cá kho  (see ca-kho-to:1)
      1  cá khô  (see goi-xoai:3)

Each mark that you remember narrows the search. Passages that lack some of your marks, or have none at all, are listed apart, and never give a suggestion:

    $ ./recipes find ca khô
    1 passage found:
      goi-xoai:3: Nướng [cá khô] rồi xé nhỏ. Bào xoài xanh thành sợi.

    2 passages with some marks missing, so perhaps other words:
      ca-kho-to:1: [Cá kho] tộ
      ca-kho-to:5: [Cá kho] càng lâu càng ngon.

    1 passage written without marks, so perhaps other words:
      tin-nhan:1: con oi [ca kho] thi nho de lua nho, dung cho nhieu …

    Spellings with more marks:
      1  cá khô  (see goi-xoai:3)

    $ ./recipes show goi-xoai --line 3
    Nướng cá khô rồi xé nhỏ. Bào xoài xanh thành sợi.
    Hoà đường với nước mắm, trộn đều, rắc mè rang lên trên.

**A search stops at the end of a sentence,** which is wherever `.`, `!`, `?` or `…` stands between two syllables, with or without a space. So `nho cho` finds `nhớ cho`, and `lửa nhỏ. Cho cá` isn't listed, counted or suggested. To search past a sentence's end, type one in the same place, as in `nho. cho` or `1.5 kg`. A search also stops at a line that has no syllables. It goes on across any other punctuation or emoji, and onto the next line.

`draft` prints a whole recipe with its missing marks put in, taken from your other recipes. The book isn't changed.

    $ ./recipes draft tin-nhan
    con oi cá kho thi nho để lửa nhỏ, dùng cho nhieu nước mắm
    canh chua thi dam mè với nước sợi truoc nhe

**A draft is a guess.** A word that your book only has in another sense gets the wrong marks. Here `dùng`, `mè` and `sợi` should be `đừng`, `me` and `sôi`. `--why` lists what to check: each syllable that gained marks, had no winner or wasn't found.

    $ ./recipes draft tin-nhan --why
    1: con ? not found
    1: oi ? not found
    1: ca -> cá (3 of 3, see ca-kho-to:1)
    1: kho ? kho (2, see ca-kho-to:1), khô (1, see goi-xoai:3)
    …

Each syllable is looked up with its neighbors, in the longest stretches of up to three syllables that another recipe has too. A stretch doesn't cross punctuation or a line's end, and only counts on a line where at least half of the syllables have a mark. Each syllable that's found in its place is a vote, and a spelling needs four fifths of the votes to win.

| Command | What it does |
|-|-|
| `add FILE...` | Adds UTF-8 files, each named after its file. `add - --name NAME` reads standard input, and `--replace` writes over a recipe |
| `find WORDS...` | Finds a phrase. `-n 5` shows at most five passages of each sort, and still counts them all |
| `show NAME` | Prints a recipe exactly as it was written, or from `--line N` on |
| `draft NAME` | Prints a recipe with its missing marks guessed, or with `--why` the votes behind them |
| `list`, `remove NAME` | Lists the recipes, or removes one for good |
| `stats` | Shows how much room the syllables and their accents take |

The book is `recipes.book` in the current folder, or the file that `--book` names. The exit code is 1 if a search finds nothing, and 2 if a command is refused or fails. That includes output that goes to a full disk, though an `add` or `remove` has been saved by then, and stays saved.

A recipe is named after its file, without the extension. What follows the last dot is an extension only if it's an ASCII letter and then any ASCII letters or digits. So `pho.txt` and `pho.MD` give `pho`, while `1. Phở bò`, `Cá kho v1.5` and `.pho` stay whole.

A new name may have an invisible character only as a working part of an emoji, as in ❤️, 👩‍🍳 or 1️⃣, and never has the blank Braille cell (U+2800). A recipe that already has such a name keeps it, and can still be shown and removed.

`add` refuses a recipe book, even a backup or a damaged one, and then adds nothing. So leave the book out of `recipes add *`.

A phrase is refused if it has an accent that missed its letter: `´`, `` ` ``, `ˆ`, `˜` or `˘`. In a recipe those are punctuation, as `ˇ`, the apostrophe `ʼ` and the plain `^` and `~` are everywhere.

An empty text, or one with no letters or digits, never replaces a recipe that has words, so a pipe that gives nothing can't wipe one out. **Any other replacement has no undo,** even if the text was cut short.

## Limits
- The end of a file's name may pass for an extension, so `Bún bò TP.HCM` is added as `Bún bò TP`. Use `--name` to keep all of it.
- Names that merely look alike, such as `Ðậu` and `Đậu`, are both allowed, and are different recipes.
- A name is refused if it has a U+FE0F that changes nothing, as some keyboards put after `☕`.
- Telex and VNI aren't understood, so `mef` and `me2` don't find `mè`.
- `Ð`, for `Đ`, is the only look-alike that's found. `pho bo` misses a title in fancy letters such as `𝐏𝐡𝐨̛̉ 𝐛𝐨̀`, and `180°C` misses `180ºC`.
- A search doesn't pack an older book again, so one from an earlier build may still break its syllables at invisible characters, or hide a word that touches `ˆ`, `ˇ`, `ʼ` or the like. The next `add` or `remove` packs it again and mends that, even an `add` of the same text.

## How it's stored
Each syllable is the number of its bare form, such as `pho`, which takes one byte for the 240 commonest forms and two for the next 3,840. A search looks for those bytes without unpacking them. A second stream has a Huffman code that chooses among that form's spellings (`phở`, `Phở`, `phố`), and takes no bits if it has just one. A third has the spaces and punctuation. src/book.stet has the details.

On a made-up collection of 109 MB, a syllable takes 10.4 bits and its accents and capitals 2.5, and the book is 31% of the text's size. On four cores, searching it takes from 0.06 s to about 0.2 s, and 0.8 s to print every passage of its commonest word. A change packs the whole book again, which at that size takes about 2 s and 450 MB. A draft of 5,000 syllables takes about 2 s at that size, and 0.15 s against 2,000 recipes. A book of just a few recipes is larger than they are, because of its word list.

## How far to trust it
The proofs cover calls that finish, so they don't rule out a panic or running out of memory. They also rely on two jobs that are only tested: telling which characters are letters, marks and punctuation, and printing the answers.

**Proved of a syllable,** once it's taken apart into letters and marks (src/marks.stet):
- A typed syllable only matches one with the same letters, and a typed mark is never matched to a different mark.
- A *sure* match has every mark that you typed, though a tone may be on another vowel of the same run of vowels. Any other match lacks a typed mark, and has no mark that wasn't typed.
- If you type only marks that the written syllable has, or none, it's a sure match.
- A sure match counts as having *more marks* just when it has one that you didn't type.
- Syllables that differ only in which vowel of a run has the tone, as `hoà` and `hòa` do, find each other, and neither counts as having more marks.

**Proved of searching one recipe** (src/phrase.stet and src/dense.stet):
- Each typed syllable is compared with the one that's written in its place, and no mark in a phrase is matched to a different mark.
- Each passage is of one sort. A sure one, which `find` lists first, has every typed mark. An unmarked one has no marks at all. A half-marked one has some mark and lacks a typed one, and each of its syllables has every typed mark or only typed marks.
- No passage of any sort runs past a `.`, `!`, `?` or `…`, unless the phrase has a sentence's end in the same place. Nothing else cuts one off but a line that has no syllables. Finding the sentence ends in what you typed is only tested.
- Short of those stops, a passage is found if each of its syllables has every mark that you typed for it, or only marks that you typed. The one exception is a letter that you type with two tones, or two other marks. **If you and the writer each left out a different mark of one syllable, it's missed:** `măm` is found by `mắm` and by `mam`, but not by `mám`.
- Only a sure passage in which some syllable has more marks is counted for a suggestion.
- Searching the compressed bytes gives every passage that meets these rules, and no other. Each comes once, in order, with the number of the line that it starts on. That none is missed relies on the check of the word list below. That each recipe is stored as the right syllables is only tested.

**Proved of storing recipes:**
- Three steps of packing lose nothing, whatever they're given: splitting a text into syllables, the code for bare forms, and the Huffman code that accents and punctuation use.
- Cutting a text for `show --line N` keeps all of it from the start of that line on.
- The book that `add` or `remove` saves has that change, and every other recipe just as the old file had it. Reading your files and options is only tested, and so is that a change which should be allowed goes through.
- Adding never writes over a different text without being told to, and a recipe that has a syllable is never replaced by a text that has none.
- A book is only saved once it has passed the checks below, and never over a file whose checksum is wrong.

**Proved of a draft** (src/draft.stet):
- It's the recipe byte for byte, but for the syllables that it respells.
- A respelled syllable keeps its letters and marks, and gains a mark, though its tone may move to another vowel of its run. This relies on a check of each one as the draft is made, which would stop the program if it failed. Keeping capitals and invisible characters is only tested.
- The leading spelling wins if it has at least four fifths of the votes, and otherwise none does. Finding, counting and ranking the votes, and giving each syllable its own winner, is only tested.
- Drafting writes to no file.

**Checked on every change,** before the new book is saved: it's unpacked and each recipe is compared byte for byte with its text, and its word list has to have each spelling under its own bare form, and no form twice. **Checked on every run:** the book's checksum, but not its word list, so a book from another build may hide a passage until it's next changed.

**Only tested:**
- Taking a phrase and its syllables apart, and which marks are tones. Every Vietnamese vowel is tried against every other, and each tone on each vowel of a run. Emoji and invisible characters are tried in and around syllables, and loose accents anywhere in a phrase. Every punctuation character is tried beside a word and alone.
- Which name a file gives, which names are accepted, and which recipe a name opens.
- That a book is refused as a recipe.
- Gathering the matches of all the recipes under their sorts, counting the suggestions, and printing them. They're compared with plain models, on forms of up to three bytes. One model is in Python, and searches 2,000 recipes for about 150 phrases, each with and without its marks.
- That each place that `find` prints opens by `show NAME --line N`, with its passage or spelling starting on the first line.
- A draft's votes, their counts and their places, and what `--why` prints. They're compared with two plain models. One is in Python, and drafts 5,000 syllables against 2,000 recipes.
- That packing as a whole, with its word lists and its file, works for any text, and that `show` prints what was stored.
- That books which earlier builds saved still read back and can be searched (test/old_book).
- That each command exits with 2 if its output goes to a full disk.
- That a crash, a power cut or a second run leaves the book whole, and that a damaged book is reported.
