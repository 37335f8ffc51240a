// Ranks matches, and picks a name's best.

part of hangul

import unicode

// Where a match is in its name, from best to worst.
type Place = whole_name | start_of_name | start_of_word | elsewhere

// The matched part is `start..end` of the name's Chars.
type Match { start: Size, end: Size, is_full: Bool, place: Place }

// A better match has a lower rank. Every full match comes before every other, and then the place
// decides.
fn Match.rank(self) -> (Bool, Int) { (not @is_full, Int(@place)) }

// Returns true if no later match can rank better. At best, one would be full and start a word.
fn Match.is_unbeatable_later(self) -> Bool { @is_full and @place != :elsewhere }

// Returns the match with the lowest rank, and of equals the earliest.
fn best_match(query: [Keystroke], name: [Char], characters: [Character]) -> Match? {
  proved require not query.is_empty() and lie_in(characters, name)
  claim (result is not none) == is_found(characters, query)
  claim if query.is_prefix_of(all_keys(characters)) { result is not none }
  claim if result is some(found) { may_cut_around(name, found.start, found.end) }

  // No match beats the result, and none that ties with it starts earlier.
  claim every first in 0..characters.size {
    is_no_worse(result, match_at(first, query, name, characters))
  }

  claim result is none
    or any first in 0..characters.size { result == match_at(first, query, name, characters) }

  proof own_keys_are_used_up(characters, query)
  var best: Match? = none
  for first in 0..characters.size {
    invariant every done in 0..first { is_no_worse(best, match_at(done, query, name, characters)) }
    invariant best is none
      or any done in 0..first { best == match_at(done, query, name, characters) }

    if best is some(earlier) and earlier.is_unbeatable_later() { break }
    found = match_at(first, query, name, characters) else continue
    if best is some(earlier) and earlier.rank() <= found.rank() { continue }
    best = found
  }

  best
}

spec fn is_no_worse(best: Match?, other: Match?) -> Bool {
  rival = other else return true
  found = best else return false
  found.rank() < rival.rank() or (found.rank() == rival.rank() and found.start <= rival.start)
}

// Returns the match that starts at `characters[first]`, if there is one.
fn match_at(first: Size, query: [Keystroke], name: [Char], characters: [Character]) -> Match? {
  proved require first < characters.size and lie_in(characters, name)
  claim (result is not none) == uses_up(characters[first..], query)
  claim if result is some(found) { may_cut_around(name, found.start, found.end) }

  run = try run_from(characters[first..], query)
  start = characters[first].start
  place: Place = if run.size == characters.size {
    :whole_name
  } else if first == 0 {
    :start_of_name
  } else if name[..start].last_where(char => not is_invisible_to_search(char)) is some(previous)
      and parts_words(previous) {
    :start_of_word
  } else {
    :elsewhere
  }

  Match { start, end: characters[first + run.size - 1].end, is_full: run.is_full, place }
}

fn parts_words(char: Char) -> Bool {
  // The labels of Unicode's seven kinds of punctuation all start with P.
  char.is_space() or unicode.category(char).label.starts_with("P")
}
