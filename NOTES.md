# Notes

## Open questions about the spec
- **Should a marked search find a message that has no marks?** The spec only forbids matching a mark to a *different* mark, and the messages are part of the collection, so `phở` finds `pho`. But `mè` (sesame) then finds `me` (tamarind) too, so such passages are listed apart, after the sure ones, and never give a suggestion. The whole phrase has to be bare: `cá khô` doesn't find `cá kho`, and so `nước mắm` doesn't find a half-marked `nuoc mắm` either, though `nuoc mam` does.
- **Should a half-marked passage be listed too?** `nước mắm` misses `nuoc mắm` and `nươc măm`, and `đường` misses `đuong`, with no hint that they're there. No mark in those differs from a typed one, so they could be listed apart as well, but `cá khô` would then list `cá kho`.
- **Should look-alikes other than `Ð` be found?** `pho bo` misses a title in fancy letters such as `𝐏𝐡𝐨̛̉ 𝐛𝐨̀`, and `180°C` misses `180ºC`, whose `º` is a letter. Treating them as plain would change the forms in saved books.
- **Should a search pack an older book again?** A book's syllables and word list follow the build that last changed it, and a search trusts them. So one from an earlier build still breaks its syllables at invisible characters, until the next `add` or `remove`, even an `add` of the same text. A search could notice that and pack it in memory, if the file recorded which rules it follows.
- **Is `hoà` the same as `hòa`?** Both ways of placing the tone are in use, so each finds the other. As suggestions they're counted apart.

## What must always hold
1. Every recipe reads back exactly as it was written, byte for byte.
2. A mark that I type is never matched to a different mark.
3. I find a phrase wherever it's written, however many of its marks I leave out.
4. A suggested spelling comes from a real passage that I can open, and its count is right.
5. Adding or removing one recipe never loses or changes another, even after a crash or beside a second run.
6. If the book is damaged I'm told so. It's never shown as if it were right, or written over.
7. A recipe that has words is never replaced by a text that has none.

## Other rules
- A search matches whole syllables, whatever their capitals or Unicode form. Digits are a syllable of their own, so `muong` finds `2muỗng`.
- Invisible characters, such as a soft hyphen or a zero-width space, count for nothing in a search, and are left out of a suggestion.
- The bar of `đ` is a mark, so `dau` finds `đầu`, and `đầu` doesn't find `dầu`. The look-alike `Ð` counts as `Đ`, and is suggested as `đ`. Other languages' marks, as in `crème`, work like Vietnamese ones.
- The same tone twice in one run of vowels counts as one, so `hòa` and `hòà` find each other, and neither is suggested for the other.
- Punctuation and emoji are ignored in a search. A phrase may wrap onto the next line, but not cross a line that has no syllables, or run into another recipe.
- Matches may overlap, and each is a passage. It shows up to eight syllables on each side, from the same line.
- Passages come in order of recipe name and then position. Only a line feed ends a line.
- A suggestion has every mark that was typed and at least one more. It's the passage's own visible text with its punctuation, in lower case, and with a line break shown as a space. The commonest comes first, with its first passage.
- A phrase is refused if it has no letters or digits, has a mark with no letter, or isn't UTF-8.
- A recipe that isn't UTF-8 is refused, since it couldn't be searched. If one file of an `add` is refused, none is added.
- A text that has no syllables may go under a new name, or replace another like it. Over a recipe that has one, it's refused as empty, with or without `--replace`. A digit is a syllable, and an emoji isn't.
- Adding the same text under the same name again succeeds, and changes nothing.
- A recipe's name is its file's without the extension, and has to be one line of visible text, with only plain spaces and none at either end. `show` accepts a name with fewer marks or other capitals if only one recipe fits. `remove` needs the exact name.
