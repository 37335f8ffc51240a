// Searches names for a query that may be half typed.

part of hangul

// A name, cut around the part that a query matched. Joined, the pieces are the name again.
pub data Highlight { before: Text, matched: Text, after: Text }

// Returns the name cut around its match, or none if the query doesn't find it.
//
// The query is read as the keys that type it, so its last block may be half typed, and any block
// may be given by its opening consonant: 입구, 홍ㄷㅇㄱ and 홍대 입 all find 홍대입구. White space
// is ignored, and A to Z match in either case. A query with no keys finds any name, and puts all of
// it in `after`.
pub fn highlight(query: Str, name: Str) -> Highlight? {
  chars = name.char_list()
  cut_around(chars, try first_match(search_keys(query.char_list()), chars))
}

// The matched part is `start..end` of the name's Chars.
type Match { start: Size, end: Size }

fn first_match(query: [Keystroke], name: [Char]) -> Match? {
  if query.is_empty() { return Match { start: 0, end: 0 } }

  characters = characters_of(name)
  for first in 0..characters.size {
    run = run_from(characters[first..], query) else continue
    return Match { start: characters[first].start, end: characters[first + run.size - 1].end }
  }

  none
}

fn cut_around(name: [Char], found: Match) -> Highlight {
  Highlight {
    before: text_of(name[..found.start]),
    matched: text_of(name[found.start..found.end]),
    after: text_of(name[found.end..]),
  }
}
