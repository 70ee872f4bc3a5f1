# Notes

## What must always hold
1. Every recipe reads back exactly as it was written, byte for byte.
2. A mark that I type is never matched to a different mark, in any sort of passage.
3. I find a phrase wherever it's written, however many of its marks I leave out.
4. A suggested spelling comes from a real passage that I can open, and its count is right.
5. Adding or removing one recipe never loses or changes another, even after a crash or beside a second run.
6. If the book is damaged I'm told so. It's never shown as if it were right, or written over.
7. A recipe that has words is never replaced by a text that has none.
8. Each passage is listed under one sort only, and a suggestion only comes from a passage that has every mark I typed.
9. A draft differs from its recipe only by added marks. No written mark is lost or swapped for a different one.
10. Each spelling that a draft uses or offers is really written at the place that `--why` gives, and its count is right.
11. Drafting never changes the book.
12. Every count and suggestion that `find` prints comes from passages that it lists, or would list without `-n`.
13. Punctuation beside a word never hides it, and a text of punctuation alone never replaces a recipe that has words. An older book's hidden words may stay hidden until its next change.
14. Every recipe that's in a book keeps its name, and can be shown and removed, even if that name would now be refused.

## Other rules
- A search matches whole syllables, whatever their capitals or Unicode form. Digits are a syllable of their own, so `muong` finds `2muỗng`.
- A marked search lists a passage that has no marks at all apart, after the other two sorts, since `me` may not be `mè`.
- A passage is half-marked if it has some mark, lacks a typed one, and each of its syllables has either every mark that was typed for it or no mark that wasn't. So `ca khô` lists `cá kho`, but `phơ` doesn't list `phỏ`. A search that finds only half-marked or unmarked passages exits with 0.
- A letter that's typed with two tones, or two other marks such as those of `â` and `ă`, doesn't list a passage that has just one of them.
- Invisible characters, such as a soft hyphen or a zero-width space, count for nothing in a search, and are left out of a suggestion.
- The bar of `đ` is a mark, so `dau` finds `đầu`, and `đầu` only lists `dầu` as half-marked. The look-alike `Ð` counts as `Đ`, and is suggested as `đ`. Other languages' marks, as in `crème`, work like Vietnamese ones.
- A tone may be on any vowel of its run, so `hoà` and `hòa` find each other. As suggestions they're counted apart.
- The same tone twice in one run of vowels counts as one, so `hòa` and `hòà` find each other, and neither is suggested for the other. That holds in a draft too, so `núóc` may become `nước`.
- A sentence ends wherever `.`, `!`, `?` or `…` stands between two syllables, whatever else is there, even in `1.5`. A match that runs past one isn't listed, counted or suggested, unless the phrase has any of those four between the same two syllables. One that's typed needn't be written, so `nho. cho` still finds `nhớ cho`.
- Other punctuation and emoji are ignored in a search. A phrase may wrap onto the next line, but not cross a line that has no syllables, or run into another recipe.
- Every character from U+02B9 to U+02FF is punctuation, in drafts too, except the raised letters U+02E0 to U+02E4. So is U+0374, which is another Unicode form of U+02B9.
- Matches may overlap, and each is a passage. It shows up to eight syllables on each side, from the same line, even if they're in another sentence.
- Passages come in order of recipe name and then position. Only a line feed ends a line.
- A suggestion has every mark that was typed and at least one more. It's the passage's own visible text with its punctuation, in lower case, and with a line break shown as a space. The commonest comes first, with its first passage.
- A phrase is refused if it has no letters or digits, has a mark with no letter, or isn't UTF-8. Only the five loose accents that README.md names are refused. Others, such as `｀` and `¨`, are punctuation.
- A recipe that isn't UTF-8 is refused, since it couldn't be searched. If one file of an `add` is refused, none is added.
- An input that begins with a book's first four bytes is refused as a book, whatever its name and whatever follows them. Only standard input has its name checked before it's read, so that nothing is typed in vain.
- A text that has no syllables may go under a new name, or replace another like it. Over a recipe that has one, it's refused as empty, with or without `--replace`. A digit is a syllable, and an emoji isn't.
- Adding the same text under the same name again succeeds, and changes nothing.
- A recipe's name has to be one line of visible text, with only plain spaces and none at either end. `show` and `draft` accept a name with fewer marks or other capitals if only one recipe fits. `remove` needs the exact name.
- An invisible character works in an emoji if it's a U+FE0F that makes a picture of a symbol or a keycap, a joiner in one of Unicode 17's joined emoji, whatever its skin tones, or a tag in the flag of England, Scotland or Wales. `add` refuses a name that has any other, even with `--replace` for a recipe that already has that name.
- In a draft, a stretch is one to three syllables in a row on one line, with only white space and invisible characters between them, or nothing, as in `2muỗng`. A line is careful if at least half of its syllables have a mark, and digits count as syllables.
- A source for a stretch is a sure match for it that's a stretch on a careful line of another recipe. It needn't have more marks.
- A syllable's votes are the syllables in its place in the sources of its longest stretches that have any. Each written syllable votes once, and spellings are told apart and ranked as suggestions are. Marks that the draft adds never affect a vote.
- A spelling with at least four fifths of the votes wins. If none does, shorter stretches aren't tried.
- A syllable takes a winner that has more marks, in composed form, and its tone may move within its run of vowels. It keeps its own capitals, even the look-alike `Ð`, and its invisible characters, which come after their letter's marks. All else is printed byte for byte, and a draft that adds nothing exits with 0.
- `draft --why` lists each syllable of letters, as it's written, that gained marks, had no winner or had no votes. A spelling's place is its first vote, by recipe name and then position.
