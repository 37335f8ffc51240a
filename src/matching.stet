// Matches a query's keys against a run of a name's characters.

part of hangul

// One character of a name, which is `start..end` of its Chars. Only a decomposed (NFD) block or an
// emoji has more than one Char.
type Character { start: Size, end: Size, keys: List<Keystroke> }

// The keys that a search compares. They leave out white space and invisible characters, and have A
// to Z in lower case.
fn search_keys(chars: [Char]) -> List<Keystroke> {
  claim result == searched(keys_for(chars))

  var keys = List<Keystroke>()
  keys.reserve(5)  // A block has up to five keys, and this is called for each one.
  for at, char in chars {
    invariant keys == searched(keys_for(chars[..at]))

    proof char_is_searched(char)
    if not char.is_space() and not is_invisible_to_search(char) {
      push_keys(edit keys, char.lower_ascii())
    }
  }

  keys
}

// Returns a name's characters, apart from those that have no keys.
fn characters_of(name: [Char]) -> List<Character> {
  claim lie_in(result, name)
  claim all_keys(result) == searched(keys_for(name))

  tails = emoji_tails(name)
  var characters = List<Character>(), start = 0
  characters.reserve(name.size)
  while start < name.size {
    invariant may_cut(name, start) and lie_in(characters, name)
    invariant every character in characters { character.end <= start }
    invariant all_keys(characters) == searched(keys_for(name[..start]))

    var end = start + character_size(name[start..])

    // An emoji runs on to its last part.
    while end < name.size and tails.get(end) == true { end += character_size(name[end..]) }

    keys = search_keys(name[start..end])
    if not keys.is_empty() { characters.push(Character { start, end, keys }) }
    start = end
  }

  characters
}

// Returns how many Chars the first character has. These ranges are the modern initials, vowels and
// finals of decomposed text.
fn character_size(chars: [Char]) -> Size {
  match chars {
    ['\u{1100}'..='\u{1112}', '\u{1161}'..='\u{1175}', '\u{11a8}'..='\u{11c2}', ..] => 3
    ['\u{1100}'..='\u{1112}', '\u{1161}'..='\u{1175}', ..] => 2
    [block, '\u{11a8}'..='\u{11c2}', ..]
      if Syllable.of(block) is some(Syllable { final: none, .. }) => 2
    else => 1
  }
}

// The characters that use up a query. It's full if each of them took all of its keys.
type Run { size: Size, is_full: Bool }

// Returns the run that starts at the first of these characters, if there is one. There can't be
// two, since a block takes more than its opening consonant just when the query goes on to a vowel.
fn run_from(characters: [Character], query: [Keystroke]) -> Run? {
  claim (result is not none) == uses_up(characters, query)
  claim if result is some(run) { 1 <= run.size <= characters.size }

  var rest = query, is_full = true
  for at, character in characters {
    // What's left of the query fits the rest of the characters just when the whole of it fits.
    invariant uses_up(characters[at..], rest) == uses_up(characters, query)

    // An initial is tried first since it's the cheapest test, and it rules out the other two.
    keys = character.keys
    if may_take_initial(keys, rest) {
      rest = rest[1..]
      is_full = false
    } else if keys.starts_with(rest) {
      return Run { size: at + 1, is_full: is_full and rest.size == keys.size }
    } else if rest.starts_with(keys) {
      rest = rest[keys.size..]
    } else {
      return none
    }
  }

  none
}

// Returns true if these are a block's keys, and the query has its opening consonant and then a key
// that isn't a vowel.
fn may_take_initial(keys: [Keystroke], query: [Keystroke]) -> Bool {
  keys is [:consonant(initial), :vowel(_), ..]
    and query is [:consonant(typed), :consonant(_) | :other(_), ..]
    and typed == initial
}
