// Where something is written in the book, and how often. Searches and drafts both answer in these
// terms.

// What `show NAME --line N` opens. Lines count from 1.
pub data Place { recipe: Text, line: Int }

// A count that's under way: how often something has been seen, and where it first was.
pub data Sightings<At> { count: Int, first: At }

// A finished count, of a phrase's passages or of a syllable's votes.
pub data SpellingCount { spelling: Text, count: Int, first: Place }
