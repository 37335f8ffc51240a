// Searches names for a query that may be half typed.

part of hangul

// A name, cut around the part that a query matched. Joined, the pieces are the name again.
pub data Highlight { before: Text, matched: Text, after: Text }

// A name that a search found. Its position in the list counts from 0.
pub data Hit { position: Size, highlight: Highlight }

// Returns the names that `highlight` finds, best first. Matches whose characters were all typed in
// full come before the others. Within each group, those that cover the whole name come first, then
// those that start it, then those after white space or punctuation. Ties keep the list's order.
pub fn search(query: Str, names: [Text]) -> List<Hit> {
  claim terminates

  keys = search_keys(query.char_list())
  var matches = List<(Size, Match)>()
  for position, name in names {
    invariant every (at, found) in matches {
      at < position and may_cut_around(chars_of(names[at]), found.start, found.end)
    }

    if best_match(keys, name.char_list()) is some(found) { matches.push((position, found)) }
  }

  matches.sort_by_int(((_, found)) => found.rank())
  matches.map(((position, found)) => {
    Hit { position, highlight: cut_around(names[position].char_list(), found) }
  })
}

// Returns the name cut around its best match, or none if the query doesn't find it.
//
// The query is read as the keys that type it, so its last block may be half typed, and any block
// may be given by its opening consonant: 입구, 홍ㄷㅇㄱ and 홍대 입 all find 홍대입구. White space
// is ignored, and A to Z match in either case. A query with no keys finds any name, and puts all of
// it in `after`.
pub fn highlight(query: Str, name: Str) -> Highlight? {
  claim terminates
  claim if result is some(pieces) { is_cleanly_cut(pieces, chars_of(name)) }

  chars = name.char_list()
  cut_around(chars, try best_match(search_keys(query.char_list()), chars))
}

fn cut_around(name: [Char], found: Match) -> Highlight {
  proved require may_cut_around(name, found.start, found.end)
  claim is_cleanly_cut(result, name)

  Highlight {
    before: text_of(name[..found.start]),
    matched: text_of(name[found.start..found.end]),
    after: text_of(name[found.end..]),
  }
}
