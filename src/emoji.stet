// Finds the emoji in a name, including its flags and keycaps.

part of hangul

import unicode

// Returns a Bool for each of a name's Chars, which is true if it's part of an emoji that started
// earlier. The list is empty if the name has no emoji, as most don't.
fn emoji_tails(name: [Char]) -> List<Bool> {
  claim terminates

  var tails = List<Bool>()
  if not name.any(char => is_picture(char) or char is '\u{fe0f}' | '\u{20e3}') { return tails }

  tails.reserve(name.size)
  text = text_of(name)
  for grapheme in unicode.graphemes(text) {
    // A grapheme may start with something else, such as a letter, which is a character of its own.
    var rest = grapheme, is_in_emoji = false
    while rest.next_char() is some(char) {
      tails.push(is_in_emoji)
      is_in_emoji = is_in_emoji or (not rest.is_empty() and starts_emoji(char, rest))
    }
  }

  tails
}

// A digit, a # or a * needs a keycap or an emoji's variation selector after it.
fn starts_emoji(char: Char, after: Str) -> Bool {
  if char is not '0'..='9' | '#' | '*' { return is_picture(char) }
  after.starts_with("\u{fe0f}") or after.trim_prefix("\u{fe0e}").starts_with("\u{20e3}")
}

// The first and the last code of each range, in order.
const pictographs =
  unicode.property_ranges("Extended_Pictographic") else panic("this is one of Unicode's properties")

// A pictograph, half of a flag or a skin tone.
fn is_picture(char: Char) -> Bool {
  if Int(char) < 128 or is_hangul(char) { return false }  // This saves most names the lookup.
  if char is '\u{1f1e6}'..='\u{1f1ff}' | '\u{1f3fb}'..='\u{1f3ff}' { return true }

  at = pictographs.partition_point(code => code < Int(char))
  at % 2 == 1 or pictographs.get(at) == Int(char)
}
