# Notes

## Open questions about the spec
- **Should a letter that's typed with two tones list a passage that has just one of them?** `á` with a dot below as well doesn't list `á` as half-marked, though it has no mark that wasn't typed. The typed dot would be matched to the sắc that's on its letter, and rule 2 comes first. The same goes for two other marks on one letter, such as those of `â` and `ă`. No Vietnamese word has either.
- **Should other loose accents be refused too?** Only the four that README.md names are. Their look-alikes, such as the full-width `｀`, and other languages' accents, such as `¨`, are still punctuation, so `ca｀` also finds `cá`.

## What must always hold
1. Every recipe reads back exactly as it was written, byte for byte.
2. A mark that I type is never matched to a different mark, in any sort of passage.
3. I find a phrase wherever it's written, however many of its marks I leave out.
4. A suggested spelling comes from a real passage that I can open, and its count is right.
5. Adding or removing one recipe never loses or changes another, even after a crash or beside a second run.
6. If the book is damaged I'm told so. It's never shown as if it were right, or written over.
7. A recipe that has words is never replaced by a text that has none.
8. Each passage is listed under one sort only, and a suggestion only comes from a passage that has every mark I typed.

## Other rules
- A search matches whole syllables, whatever their capitals or Unicode form. Digits are a syllable of their own, so `muong` finds `2muỗng`.
- A marked search lists a passage that has no marks at all apart, after the other two sorts, since `me` may not be `mè`.
- A passage is half-marked if it has some mark, lacks a typed one, and each of its syllables has either every mark that was typed for it or no mark that wasn't. So `ca khô` lists `cá kho`, but `phơ` doesn't list `phỏ`. A search that finds only half-marked or unmarked passages exits with 0.
- Invisible characters, such as a soft hyphen or a zero-width space, count for nothing in a search, and are left out of a suggestion.
- The bar of `đ` is a mark, so `dau` finds `đầu`, and `đầu` only lists `dầu` as half-marked. The look-alike `Ð` counts as `Đ`, and is suggested as `đ`. Other languages' marks, as in `crème`, work like Vietnamese ones.
- A tone may be on any vowel of its run, so `hoà` and `hòa` find each other. As suggestions they're counted apart.
- The same tone twice in one run of vowels counts as one, so `hòa` and `hòà` find each other, and neither is suggested for the other.
- Punctuation and emoji are ignored in a search. A phrase may wrap onto the next line, but not cross a line that has no syllables, or run into another recipe.
- Matches may overlap, and each is a passage. It shows up to eight syllables on each side, from the same line.
- Passages come in order of recipe name and then position. Only a line feed ends a line.
- A suggestion has every mark that was typed and at least one more. It's the passage's own visible text with its punctuation, in lower case, and with a line break shown as a space. The commonest comes first, with its first passage.
- A phrase is refused if it has no letters or digits, has a mark with no letter, or isn't UTF-8.
- A recipe that isn't UTF-8 is refused, since it couldn't be searched. If one file of an `add` is refused, none is added.
- A text that has no syllables may go under a new name, or replace another like it. Over a recipe that has one, it's refused as empty, with or without `--replace`. A digit is a syllable, and an emoji isn't.
- Adding the same text under the same name again succeeds, and changes nothing.
- A recipe's name is its file's without the extension, and has to be one line of visible text, with only plain spaces and none at either end. `show` accepts a name with fewer marks or other capitals if only one recipe fits. `remove` needs the exact name.
