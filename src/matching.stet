// Matches a query's keys against a run of a name's characters.

part of hangul

// The characters that use up a query. It's full if each of them took all of its keys.
type Run { size: Size, is_full: Bool }

// Returns the run that starts at the first of these characters, if there is one. There can't be
// two, since a block takes more than its opening consonant just when the query goes on to a vowel.
fn run_from(characters: [Character], query: [Keystroke]) -> Run? {
  claim (result is not none) == uses_up(characters, query)
  claim if result is some(run) { 1 <= run.size <= characters.size }

  var rest = query, is_full = true
  for at, character in characters {
    // What's left of the query fits the rest of the characters just when the whole of it fits.
    invariant uses_up(characters[at..], rest) == uses_up(characters, query)

    // An initial is tried first since it's the cheapest test, and it rules out the other two.
    keys = character.keys
    if may_take_initial(keys, rest) {
      rest = rest[1..]
      is_full = false
    } else if keys.starts_with(rest) {
      return Run { size: at + 1, is_full: is_full and rest.size == keys.size }
    } else if rest.starts_with(keys) {
      rest = rest[keys.size..]
    } else {
      return none
    }
  }

  none
}

// Returns true if these are a block's keys, and the query has its opening consonant and then a key
// that isn't a vowel.
fn may_take_initial(keys: [Keystroke], query: [Keystroke]) -> Bool {
  keys is [:consonant(initial), :vowel(_), ..]
    and query is [:consonant(typed), :consonant(_) | :other(_), ..]
    and typed == initial
}
