// Makes the inputs that several files of tests share.

import unicode

// Returns the characters that pass a test, in Unicode's order.
pub fn chars_where(passes: fn(Char) -> Bool) -> Text {
  var chars = ""
  for code in 0..=0x10ffff {
    char = Char.of(u32(code)) else continue
    if passes(char) { chars.push_char(char) }
  }

  chars
}

// Returns the 11,172 modern syllables.
pub fn all_syllables() -> List<Text> {
  List.filled_by(0xd7a4 - 0xac00, at => "{Char(u32(0xac00 + at))}")
}

expect all_syllables().join("") == chars_where(char => char is '가'..='힣')

// Returns every list of up to `size` of these parts.
pub fn all_lists<T: Owned + Copy>(parts: [T], size: Int) -> List<List<T>> {
  var lists: List<List<T>> = [[]]
  if size == 0 { return lists }
  for start in all_lists(parts, size - 1) {
    for last in parts { lists.push(start + [last]) }
  }

  lists
}

// Returns every text of up to `size` of these characters.
pub fn all_texts(chars: Str, size: Int) -> List<Text> {
  all_lists(chars.char_list(), size).map(list => Text.from_chars(list))
}

expect all_texts("ab", 2) == ["", "a", "b", "aa", "ab", "ba", "bb"]

// Turns the bytes that a test was given into choices among these parts.
pub fn picked<T: Owned + Copy>(parts: [T], picks: [u8]) -> List<T> {
  picks.map(pick => parts[Int(pick) % parts.size])
}

// The same, for a choice among characters.
pub fn picked_text(chars: Str, picks: [u8]) -> Text {
  Text.from_chars(picked(chars.char_list(), picks))
}

// A block, a lone letter, or a letter of decomposed (NFD) text.
pub fn is_modern_hangul(char: Char) -> Bool {
  char is '가'..='힣' | 'ㄱ'..='ㅣ'
    or char is '\u{1100}'..='\u{1112}' | '\u{1161}'..='\u{1175}' | '\u{11a8}'..='\u{11c2}'
}

pub fn is_visible(char: Char) -> Bool { not unicode.is_default_ignorable(char) }
