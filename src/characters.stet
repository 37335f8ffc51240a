// Splits a name into the characters that a search matches whole, each with its keys.

part of hangul

// One character of a name, which is `start..end` of its Chars. Only a decomposed (NFD) block or an
// emoji has more than one Char.
type Character { start: Size, end: Size, keys: List<Keystroke> }

// The keys that a search compares. They leave out white space and invisible characters, and have A
// to Z in lower case.
fn search_keys(chars: [Char]) -> List<Keystroke> {
  claim result == searched(keys_for(chars))

  var keys = List<Keystroke>()
  keys.reserve(5)  // A block has up to five keys, and this is called for each one.
  for at, char in chars {
    invariant keys == searched(keys_for(chars[..at]))

    proof char_is_searched(char)
    if char.is_space() or is_invisible_to_search(char) { continue }

    // Other characters are their own keys, so they skip the tables of letters.
    if is_hangul(char) { push_keys(edit keys, char) } else { keys.push(:other(char.lower_ascii())) }
  }

  keys
}

// Returns a name's characters, apart from those that have no keys.
fn characters_of(name: Str, chars: [Char]) -> List<Character> {
  proved require chars == chars_of(name)
  claim lie_in(result, chars)
  claim all_keys(result) == searched(keys_for(chars))

  var characters = List<Character>(), graphemes = GraphemeReader.of(name), start = 0
  characters.reserve(chars.size)
  while start < chars.size {
    // No character so far ends inside a block, so the next can't start inside one.
    invariant may_cut(chars, start) and lie_in(characters, chars)
    invariant every character in characters { character.end <= start }

    // Those that were left out had no keys to lose.
    invariant all_keys(characters) == searched(keys_for(chars[..start]))

    end = character_end(chars, start, edit graphemes)
    keys = search_keys(chars[start..end])
    if not keys.is_empty() { characters.push(Character { start, end, keys }) }
    start = end
  }

  characters
}

// Returns where the character that begins at `start` ends. The ranges are the modern initials,
// vowels and finals of decomposed text.
fn character_end(name: [Char], start: Size, edit graphemes: GraphemeReader) -> Size {
  proved require start < name.size and may_cut(name, start)
  claim start < result <= name.size and may_cut(name, result)

  match name[start..] {
    ['\u{1100}'..='\u{1112}', '\u{1161}'..='\u{1175}', '\u{11a8}'..='\u{11c2}', ..] => start + 3
    ['\u{1100}'..='\u{1112}', '\u{1161}'..='\u{1175}', ..] => start + 2
    [block, '\u{11a8}'..='\u{11c2}', ..]
      if Syllable.of(block) is some(Syllable { final: none, .. }) => start + 2
    rest if starts_emoji(rest) => emoji_end(name, start, edit graphemes)
    else => start + 1
  }
}
