# Notes

## What must always hold
1. Every recipe reads back exactly as it was written, byte for byte.
2. A mark that I type is never matched to a different mark, in any sort of passage.
3. I find a phrase wherever it's written, however many of its marks I leave out, and whatever punctuation is beside it. An older book's hidden words may stay hidden until its next change.
4. Each passage is listed under one sort only. Every count and suggestion that `find` prints is right, and comes from real passages that I can open and that it lists, or would list without `-n`. A suggestion only comes from a passage that has every mark I typed.
5. Adding or removing one recipe never loses or changes another, even after a crash or beside a second run.
6. If the book is damaged I'm told so. It's never shown as if it were right, or written over.
7. A recipe that has words is never replaced by a text that has none, such as punctuation alone.
8. Every recipe that's in a book keeps its name, and can be shown and removed, even if that name would now be refused.
9. A draft differs from its recipe only by added marks, and never changes the book. No written mark is lost or swapped for a different one.
10. Each spelling that a draft uses or offers is really written at the place that `--why` gives, and its count is right.

## Other rules
### Syllables and marks
- Digits are a syllable of their own, so `muong` finds `2muỗng`. An emoji isn't a syllable.
- Invisible characters, such as a soft hyphen or a zero-width space, count for nothing in a search.
- Every character from U+02B9 to U+02FF is punctuation, except the raised letters U+02E0 to U+02E4. So is U+0374, which is another Unicode form of U+02B9.
- The bar of `đ` is a mark, so `dau` finds `đầu`, and `đầu` only lists `dầu` as half-marked. Other languages' marks, as in `crème`, work like Vietnamese ones.
- A tone may be on any vowel of its run of vowels, so neither of `hoà` and `hòa` has more marks than the other. The same tone twice in one run counts as one, so the same goes for `hòa` and `hòà`, and a draft may turn `núóc` into `nước`.

### Searching
- A phrase is refused if it has no letters or digits, has a mark with no letter, or isn't UTF-8. Loose accents other than README.md's five, such as `｀` and `¨`, are punctuation.
- Each syllable of a half-marked passage has either every mark that was typed for it or no mark that wasn't. So `ca khô` lists `cá kho`, but `phơ` doesn't list `phỏ`.
- A letter that's typed with two tones, or two other marks such as those of `â` and `ă`, doesn't list a passage that has just one of them.
- A sentence's end that's typed stands for any of the four, and needn't be written, so `nho. cho` also finds `nhớ cho`.
- Matches may overlap, and each is a passage, but none runs into another recipe. Passages come in order of recipe name and then position, and show up to eight syllables on each side, from the same line.
- A suggestion is the passage's own visible text with its punctuation, in lower case, with a line break shown as a space and the look-alike `Ð` as `đ`. `hoà` and `hòa` are counted apart. The commonest comes first, with its first passage.

### Adding
- An input is a book if it begins with a book's first four bytes, whatever its name and whatever follows them. Only standard input has its name checked before it's read, so that nothing is typed in vain.
- A text that has no syllables may go under a new name, or replace another like it. Over a recipe that has one, it's refused as empty, with or without `--replace`.
- Adding the same text under the same name again succeeds, and changes no recipe.
- An invisible character works in an emoji if it's a U+FE0F that makes a picture of a symbol or a keycap, a joiner in one of Unicode 17's joined emoji, whatever its skin tones, or a tag in the flag of England, Scotland or Wales. `add` refuses a name that has any other, even with `--replace` for a recipe that already has that name.

### Drafting
- The syllables of a stretch have only white space and invisible characters between them, or nothing, as in `2muỗng`. A source for a stretch is a sure match for it that's a stretch too, and needn't have more marks.
- Each written syllable votes once, and spellings are told apart and ranked as suggestions are. Marks that the draft adds never affect a vote. If no spelling wins, shorter stretches aren't tried.
- A syllable takes a winner that has more marks, in composed form, and its tone may move within its run of vowels. It keeps its own capitals, even the look-alike `Ð`, and its invisible characters, which come after their letter's marks. A draft that adds nothing exits with 0.
- `draft --why` gives each syllable as it's written, and leaves out digits. A spelling's place is its first vote, by recipe name and then position.
