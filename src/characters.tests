// Helpers for the tests that try every character that there is, or every short text.

import unicode

// Returns the characters that pass a test, in Unicode's order.
pub fn chars_where(passes: fn(Char) -> Bool) -> Text {
  var chars = ""
  for code in 0..=0x10ffff {
    char = Char.of(u32(code)) else continue
    if passes(char) { chars.push_char(char) }
  }

  chars
}

// Returns every text of up to `size` of these parts.
pub fn all_texts(parts: [Char], size: Int) -> List<Text> {
  if size == 0 { return [""] }
  [""] + all_texts(parts, size - 1).flat_map(start => parts.map(last => "{start}{last}"))
}

// A block, a lone letter, or a letter of decomposed (NFD) text.
pub fn is_modern_hangul(char: Char) -> Bool {
  char is '가'..='힣' | 'ㄱ'..='ㅣ'
    or char is '\u{1100}'..='\u{1112}' | '\u{1161}'..='\u{1175}' | '\u{11a8}'..='\u{11c2}'
}

pub fn is_visible(char: Char) -> Bool { not unicode.is_default_ignorable(char) }
