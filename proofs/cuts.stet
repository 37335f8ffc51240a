// Describes where a search may cut a name.

part of hangul

// The pieces are the whole name, and neither cut is inside a modern block.
spec fn is_cleanly_cut(pieces: Highlight, name: [Char]) -> Bool {
  before = chars_of(pieces.before)
  matched = chars_of(pieces.matched)
  before + matched + chars_of(pieces.after) == name
    and may_cut(name, before.size)
    and may_cut(name, before.size + matched.size)
}

// This looks at both sides of the cut, where the code reads a name from its start.
spec fn may_cut(name: [Char], at: Int) -> Bool {
  if not (0 < at < name.size) { return at == 0 or at == name.size }
  if name[at] is not '\u{11a8}'..='\u{11c2}' { return not opens_block(name[at - 1], name[at]) }

  // A decomposed final belongs to a block that has none yet, whether that's composed or not.
  is_composed = name[at - 1] is '가'..='힣' and (Int(name[at - 1]) - 0xac00) % 28 == 0
  not (is_composed or (at >= 2 and opens_block(name[at - 2], name[at - 1])))
}

spec fn opens_block(initial: Char, vowel: Char) -> Bool {
  initial is '\u{1100}'..='\u{1112}' and vowel is '\u{1161}'..='\u{1175}'
}

spec fn may_cut_around(name: [Char], start: Int, end: Int) -> Bool {
  0 <= start <= end <= name.size and may_cut(name, start) and may_cut(name, end)
}

// The characters are in order, and the name may be cut around each.
spec fn lie_in(characters: [Character], name: [Char]) -> Bool {
  (every character in characters { may_cut_around(name, character.start, character.end) })
    and every later in 0..characters.size {
      every earlier in 0..later { characters[earlier].end <= characters[later].start }
    }
}

// The pieces have the name's very bytes, so nothing was normalized or changed in case.
pub proof fn pieces_join_to_the_name(query: Str, name: Str, pieces: Highlight) {
  require highlight(query, name) == pieces

  claim name == pieces.before + pieces.matched + pieces.after

  text_encodes(name)
  text_encodes(pieces.before)
  text_encodes(pieces.matched)
  text_encodes(pieces.after)
}
