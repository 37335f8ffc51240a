// Searches names for a query that may be half typed.

part of hangul

// A name, cut around the part that a query matched. Joined, the pieces are the name again.
pub data Highlight { before: Text, matched: Text, after: Text }

// Returns the name cut around its best match, or none if the query doesn't find it.
//
// The query is read as the keys that type it, so its last block may be half typed, and any block
// may be given by its opening consonant: 입구, 홍ㄷㅇㄱ and 홍대 입 all find 홍대입구. White space
// is ignored, and A to Z match in either case. A query with no keys finds any name, and puts all of
// it in `after`.
pub fn highlight(query: Str, name: Str) -> Highlight? {
  chars = name.char_list()
  cut_around(chars, try best_match(search_keys(query.char_list()), chars))
}

fn cut_around(name: [Char], found: Match) -> Highlight {
  Highlight {
    before: text_of(name[..found.start]),
    matched: text_of(name[found.start..found.end]),
    after: text_of(name[found.end..]),
  }
}
