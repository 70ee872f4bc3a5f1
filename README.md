# recipes

This command is for someone who collects Vietnamese recipes, some typed carefully and some sent as messages with no accent marks. It keeps them all in one compressed file, called the book, and gives each one back exactly as it was written. You can search with whatever marks you remember, see how your other recipes spell a phrase, and have the missing marks of a message guessed for you.

## Getting started
Build the program in this folder, and add the sample recipes. The first `add` starts the book.

    $ stet build -o recipes
    $ ./recipes add samples/*.txt
    added ca-kho-to
    added goi-xoai
    added pho-bo
    added tin-nhan

Now find a phrase. If you type it with no marks, you also learn how it's spelled elsewhere.

    $ ./recipes find ca kho
    4 passages found:
      ca-kho-to:1: [Cá kho] tộ
      ca-kho-to:5: [Cá kho] càng lâu càng ngon.
      goi-xoai:3: Nướng [cá khô] rồi xé nhỏ. Bào xoài xanh thành sợi.
      tin-nhan:1: con oi [ca kho] thi nho de lua nho, dung cho nhieu …

    Spellings with more marks:
      2  cá kho  (see ca-kho-to:1)
      1  cá khô  (see goi-xoai:3)

Each passage comes with its recipe's name and its line, so you can open it.

    $ ./recipes show goi-xoai --line 3
    Nướng cá khô rồi xé nhỏ. Bào xoài xanh thành sợi.
    Hoà đường với nước mắm, trộn đều, rắc mè rang lên trên.

## Commands
| Command | What it does |
|-|-|
| `add FILE...` | It adds UTF-8 files as recipes. `add - --name NAME` reads standard input, and `--replace` writes over a recipe. |
| `find WORDS...` | It finds a phrase. With `-n 5` it shows at most five passages of each sort, and still counts them all. |
| `show NAME` | It prints a recipe exactly as it was written, or with `--line N` from that line on. |
| `draft NAME` | It prints a recipe with its missing marks guessed, or with `--why` the votes behind them. |
| `list` | It lists the recipes' names. |
| `remove NAME` | It removes a recipe for good. |
| `stats` | It shows how much room the syllables and their accents take. |

The book is `recipes.book` in the current folder, or the file that `--book` names. The exit code is 1 if a search finds nothing, and 2 if a command is refused or fails. That includes output that goes to a full disk, though an `add` or `remove` has been saved by then, and stays saved.

## Adding recipes
If one file of an `add` is refused, none is added. A file is refused if it isn't UTF-8, or if it's a recipe book, even a backup or a damaged one. So leave the book out of `recipes add *`.

A text that has no letters or digits never replaces a recipe that has words, so a pipe that gives nothing can't wipe one out. **Any other replacement has no undo,** even if the text was cut short.

## Names
- A recipe is named after its file, without the extension, unless you give it a `--name`. What follows the last dot is an extension only if it's an ASCII letter and then any ASCII letters or digits. So `pho.txt` and `pho.MD` give `pho`, while `1. Phở bò`, `Cá kho v1.5` and `.pho` stay whole. `Bún bò TP.HCM` gives `Bún bò TP`, so use `--name` to keep all of it.
- A name has to be one line of visible text, with only plain spaces and none at either end. It may have an invisible character only as a working part of an emoji, as in ❤️, 👩‍🍳 or 1️⃣, and never has the blank Braille cell (U+2800). A recipe that already has such a name keeps it, and can still be shown and removed.
- Names that merely look alike, such as `Ðậu` and `Đậu`, are both allowed, and are different recipes.
- `show` and `draft` accept a name with fewer marks or other capitals if only one recipe fits. `remove` needs the exact name.

## Searching
A search matches whole syllables, whatever their capitals or Unicode form, and a mark that you type never matches a different mark. Passages come in three sorts, which are listed in this order:
1. A *sure* passage has every mark that you typed. If it has more, its spelling is suggested.
2. A *half-marked* passage has some marks, but lacks one that you typed.
3. An *unmarked* passage has no marks at all, though you typed some.

So each mark that you remember narrows the search.

    $ ./recipes find ca khô
    1 passage found:
      goi-xoai:3: Nướng [cá khô] rồi xé nhỏ. Bào xoài xanh thành sợi.

    2 passages with some marks missing, so perhaps other words:
      ca-kho-to:1: [Cá kho] tộ
      ca-kho-to:5: [Cá kho] càng lâu càng ngon.

    1 passage written without marks, so perhaps other words:
      tin-nhan:1: con oi [ca kho] thi nho de lua nho, dung cho nhieu …

    Spellings with more marks:
      1  cá khô  (see goi-xoai:3)

**A search stops at the end of a sentence,** which is wherever `.`, `!`, `?` or `…` stands between two syllables, with or without a space. So `nho cho` finds `nhớ cho`, and `lửa nhỏ. Cho cá` isn't listed, counted or suggested. To search past a sentence's end, type one in the same place, as in `nho. cho` or `1.5 kg`. A search also stops at a line that has no syllables. It goes on across any other punctuation or emoji, and onto the next line.

A phrase is refused if it has an accent that missed its letter: `´`, `` ` ``, `ˆ`, `˜` or `˘`. In a recipe those are punctuation, as `ˇ`, the apostrophe `ʼ` and the plain `^` and `~` are everywhere.

## Drafting
`draft` prints a whole recipe with its missing marks put in, taken from your other recipes. The book isn't changed.

    $ ./recipes draft tin-nhan
    con oi cá kho thi nho để lửa nhỏ, dùng cho nhieu nước mắm
    canh chua thi dam mè với nước sợi truoc nhe

**A draft is a guess.** A word that your book only has in another sense gets the wrong marks. Here `dùng`, `mè` and `sợi` should be `đừng`, `me` and `sôi`. `--why` lists what to check, which is each syllable that gained marks, had no winner or wasn't found.

    $ ./recipes draft tin-nhan --why | head -4
    1: con ? not found
    1: oi ? not found
    1: ca -> cá (3 of 3, see ca-kho-to:1)
    1: kho ? kho (2, see ca-kho-to:1), khô (1, see goi-xoai:3)

Each syllable is looked up with its neighbors, in the longest stretches of up to three syllables that another recipe has too. A stretch doesn't cross punctuation or a line's end, and only counts on a line where at least half of the syllables have a mark. Each syllable that's found in its place is a vote, and a spelling needs four fifths of the votes to win.

## Limits
Names and searches have these limits:
- A name is refused if it has a U+FE0F that changes nothing, as some keyboards put after `☕`.
- Only plain text is searched. RTF, HTML or UTF-16 may get added, and have its words missed. Only a line feed ends a line.
- A passage is missed if you and its writer each left out a different mark of one syllable. So `măm` is found by `mắm` and by `mam`, but not by `mám`.
- Telex and VNI aren't understood, so `mef` and `me2` don't find `mè`.
- `Ð`, for `Đ`, is the only look-alike that's found. `pho bo` misses a title in fancy letters such as `𝐏𝐡𝐨̛̉ 𝐛𝐨̀`, and `180°C` misses `180ºC`.
- A passage shows `�` for a direction mark, as in a chat export.
- A book from an earlier build may still break its syllables at invisible characters, or hide a word that touches `ˆ`, `ˇ`, `ʼ` or the like. The next `add` or `remove` packs it again and mends that, even an `add` of the same text.

Drafts have these:
- If you save a draft as a recipe, its guesses count as real spellings. Each copy of a recipe votes, too.
- A draft may mark text that was right, such as `gmail.com` or `vitamin D`.
- A line that's mostly numbers, such as `1/2 kg thịt`, gives no votes.
- `hòa` and `hoà` split a vote, though they're one word.
- A half-marked line such as `nuoc mắm` can vote for no marks, and `--why` doesn't list a syllable that stays bare for that reason.

## What's proved and what's only tested
**These are proved,** for runs that finish, so a panic or running out of memory isn't ruled out:
- A mark that you type is never matched to a different mark. A syllable is a sure match if you type only marks that it has, or none, and `hoà` and `hòa` find each other.
- Searching a stored recipe gives every passage that fits the phrase, and no other. Each comes once, in order, with the right sort and line, and none runs past a sentence's end that you didn't type. Only a sure passage that adds a mark is counted for a suggestion.
- The book that `add` or `remove` saves has that change, and every other recipe as it was. A different text is only written over on request, and words are never replaced by a text that has none. A file whose checksum is wrong is never written over.
- Splitting a text into syllables loses nothing, and nor does either of the codes that store them. `show --line` cuts a text at the start of the right line.
- A draft is the recipe byte for byte, but for the syllables that it respells. The leading spelling wins just if it has four fifths of the votes. Drafting writes to no file.

**These are checked as the program runs,** and it stops if a check fails:
- Before a book is saved, each recipe is unpacked and compared with its text. The word list is checked then too, and a search relies on it to miss nothing. So a book from another build may hide a passage until it's next changed.
- Whenever a book is read, its checksum has to be right.
- A syllable that a draft respells has to come out with the winner's letters and marks. Given that, it's proved to keep its own marks and gain one.

**The rest is only tested,** including some jobs that the proofs rely on:
- The tests cover telling letters, marks, tones and punctuation apart, reading your phrase, files and options, storing each recipe as the right syllables, the rules for names, and printing the answers.
- Gathering the passages of all the recipes, counting the suggestions, and finding and counting a draft's votes are compared with plain models, on up to 2,000 recipes. The tests also open the places that `find` prints, and see that a draft keeps capitals and invisible characters.
- Other tests show that any text can be added and read back, that older books still open, and that a damaged book or a full disk is reported. They also show that a crash, a power cut or a second run leaves the book whole.

`stet prove --list-claims` gives the exact claims, and `stet test --scripts` runs the tests.

## How it's stored
Each syllable is the number of its bare form, such as `pho`, which takes one byte for the 240 commonest forms and two for the next 3,840. A search looks for those bytes without unpacking them. A second stream has a Huffman code that chooses among that form's spellings (`phở`, `Phở`, `phố`), and takes no bits if it has just one. A third has the spaces and punctuation. src/book.stet has the details.

On a made-up collection of 109 MB, a syllable takes 10.4 bits and its accents and capitals 2.5, and the book is 31% of the text's size. On four cores, searching it takes from 0.06 s to about 0.2 s, and 0.8 s to print every passage of its commonest word. A change packs the whole book again, which at that size takes about 2 s and 450 MB. A draft of 5,000 syllables takes about 2 s at that size, and 0.15 s against 2,000 recipes. A book of just a few recipes is larger than they are, because of its word list.
