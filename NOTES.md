# Notes

## Open questions about the spec
- **Should a marked search find a message that has no marks?** The spec only forbids matching a mark to a *different* mark, and the messages are part of the collection, so `phở` finds `pho`. But `mè` (sesame) then finds `me` (tamarind) too, so such passages are listed apart, after the sure ones, and never give a suggestion. The whole phrase has to be bare: `cá khô` doesn't find `cá kho`, and so `nước mắm` doesn't find a half-marked `nuoc mắm` either, though `nuoc mam` does.
- **Is `hoà` the same as `hòa`?** Both ways of placing the tone are in use, so each finds the other. As suggestions they're counted apart.

## What must always hold
1. Every recipe reads back exactly as it was written, byte for byte.
2. A mark that I type is never matched to a different mark.
3. I find a phrase wherever it's written, however many of its marks I leave out.
4. A suggested spelling comes from a real passage that I can open, and its count is right.
5. Adding or removing one recipe never loses or changes another, even after a crash or beside a second run.
6. If the book is damaged I'm told so. It's never shown as if it were right, or written over.
