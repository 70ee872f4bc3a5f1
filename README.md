# recipes

Keeps a collection of Vietnamese recipes in one compressed file, and finds phrases in it whether they were typed with all of their accents, some or none.

    stet build -o recipes
    ./recipes add samples/*.txt

Search with no marks, and it also tells you how the phrase is spelled elsewhere:

    $ ./recipes find ca kho
    4 passages found:
      ca-kho-to:1: [Cá kho] tộ
      ca-kho-to:5: [Cá kho] càng lâu càng ngon.
      goi-xoai:3: Nướng [cá khô] rồi xé nhỏ. Bào xoài xanh thành sợi.
      tin-nhan:1: con oi [ca kho] thi nho de lua nho, dung cho nhieu …

    Spellings with more marks:
      2  cá kho  (see ca-kho-to:1)
      1  cá khô  (see goi-xoai:3)

Each mark that you remember narrows the search. Messages that have no marks are listed apart:

    $ ./recipes find ca khô
    1 passage found:
      goi-xoai:3: Nướng [cá khô] rồi xé nhỏ. Bào xoài xanh thành sợi.

    1 passage written without marks, so perhaps other words:
      tin-nhan:1: con oi [ca kho] thi nho de lua nho, dung cho nhieu …

    Spellings with more marks:
      1  cá khô  (see goi-xoai:3)

    $ ./recipes show goi-xoai --line 3
    Nướng cá khô rồi xé nhỏ. Bào xoài xanh thành sợi.
    Hoà đường với nước mắm, trộn đều, rắc mè rang lên trên.

| Command | What it does |
|-|-|
| `add FILE...` | Adds UTF-8 files, each named after its file. `add - --name NAME` reads standard input, and `--replace` writes over a recipe |
| `find WORDS...` | Finds a phrase. `-n 5` shows at most five passages of each sort, and still counts them all |
| `show NAME` | Prints a recipe exactly as it was written, or from `--line N` on |
| `list`, `remove NAME` | Lists the recipes, or removes one for good |
| `stats` | Shows how much room the syllables and their accents take |

The book is `recipes.book` in the current folder, or the file that `--book` names. The exit code is 1 if a search finds nothing, and 2 if a command is refused or fails.

## How it's stored
Each syllable is the number of its bare form, such as `pho`, which takes one byte for the 240 commonest forms and two for the next 3,840. A search looks for those bytes without unpacking them. A second stream has a Huffman code that chooses among that form's spellings (`phở`, `Phở`, `phố`), and takes no bits if it has just one. A third has the spaces and punctuation. src/book.stet has the details.

On a made-up collection of 109 MB, a syllable takes 10.4 bits and its accents and capitals 2.5, and the book is 31% of the text's size. On four cores, searching it takes from 0.06 s to about 0.2 s, and 0.8 s to print every passage of its commonest word. A change packs the whole book again, which at that size takes about 2 s and 450 MB. A book of just a few recipes is larger than they are, because of its word list.

## How far to trust it
**Proved,** for one typed syllable and one written one, once each is taken apart into letters and marks:
- They only match if their letters are the same, and a typed mark is never matched to a different mark.
- In a sure match, the written syllable has every typed mark, though a tone may be on another vowel of the same run. The only other match is with a syllable that has no marks.
- Leaving out some or all of a syllable's marks still finds it.

Also proved: the steps that add and remove a recipe leave every other recipe's text alone, adding never writes over a different text without being told to, and only the one function that changes the book writes to a file.

**Checked on every change:** the new book is unpacked, and each recipe compared byte for byte with its text, before it's saved. **Checked on every run:** the book's checksum.

**Only tested:**
- Taking syllables apart, with every Vietnamese vowel against every other.
- Finding whole phrases, their line numbers, and the suggestions and their counts, against plain models. One is in Python, and runs on 2,000 recipes.
- That packing works for any text, and that `show` prints what was stored.
- That a crash, a power cut or a second run leaves the book whole, and that a damaged book is reported and left alone.
