// Searches names for a query that may be half typed.

part of hangul

// A name, cut around the part that a query matched. Joined, the pieces are the name again.
pub data Highlight { before: Text, matched: Text, after: Text }

// A name that a search found. Its position in the list counts from 0.
pub data Hit { position: Size, highlight: Highlight }

// Returns the names that `highlight` finds, best first. Matches whose characters were all typed in
// full come before the others. Within each group, those that cover the whole name come first, then
// those that start it, then those after white space or punctuation. Ties keep the list's order.
// Names that only the second try finds come after all the rest, and are ordered in the same way.
pub fn search(query: Str, names: [Text]) -> List<Hit> {
  claim terminates

  // The hits are just the names that are found alone, each once, with the same pieces.
  claim every hit in result {
    hit.position < names.size and highlight(query, names[hit.position]) == hit.highlight
  }

  claim every position, name in names {
    highlight(query, name) is none or any hit in result { hit.position == position }
  }

  claim result.all_distinct(hit => hit.position)

  claim are_best_first(query, names, result)

  keys = Query.of(query)
  var matches = List<(Size, Finding)>()
  for position, name in names {
    invariant every (at, found) in matches { at < position and keys.match_in(names[at]) == found }

    invariant every at in 0..position {
      keys.match_in(names[at]) is none or any entry in matches { entry.0 == at }
    }

    invariant every later in 0..matches.size {
      every earlier in 0..later { matches[earlier].0 < matches[later].0 }
    }

    if keys.match_in(name) is some(found) { matches.push((position, found)) }
  }

  matches.sort_by(((_, found)) => found.rank())
  matches.map(((position, found)) => {
    Hit { position, highlight: cut_around(names[position], found.best) }
  })
}

// The hits are in order of rank, and then of position.
spec fn are_best_first(query: Str, names: [Text], hits: [Hit]) -> Bool {
  every later in 0..hits.size {
    every earlier in 0..later {
      is_listed_before(query, names, hits[earlier].position, hits[later].position)
    }
  }
}

spec fn is_listed_before(query: Str, names: [Text], earlier: Int, later: Int) -> Bool {
  if not (0 <= earlier < names.size and 0 <= later < names.size) { return false }
  keys = Query.of(query)
  first = keys.match_in(names[earlier]) else return false
  second = keys.match_in(names[later]) else return false
  first.rank() < second.rank() or (first.rank() == second.rank() and earlier < later)
}

// Returns the name cut around its best match, or none if the query doesn't find it.
//
// The query is read as the keys that type it, so its last block may be half typed, and any block
// may be given by its opening consonant: 입구, 홍ㄷㅇㄱ and 홍대 입 all find 홍대입구. White space
// and invisible characters are ignored, and A to Z match in either case. A query with no keys finds
// any name, and puts all of it in `after`. An emoji is matched whole, or not at all.
//
// If the query doesn't find the name as it was typed, it gets a second try as if the keyboard had
// been in Korean, so rkdska finds 강남.
pub fn highlight(query: Str, name: Str) -> Highlight? {
  claim terminates
  claim (result is not none) == (finds(first_try(query), name) or finds(second_try(query), name))

  claim if result is some(pieces) { is_cleanly_cut(pieces, chars_of(name)) }

  found = try Query.of(query).match_in(name)
  cut_around(name, found.best)
}

fn cut_around(name: Str, found: Match) -> Highlight {
  proved require may_cut_around(chars_of(name), found.start, found.end)
  claim is_cleanly_cut(result, chars_of(name))

  (before, rest) = split_after_chars(name, found.start)
  (matched, after) = split_after_chars(rest, found.end - found.start)
  Highlight { before, matched, after }
}
