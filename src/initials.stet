// Makes the keys that Korean search boxes and address books match on.

part of hangul

// Returns the text with each block replaced by its opening consonant, so "한글 2" becomes "ㅎㄱ 2".
// Other characters are kept, except that a lone compound such as ㅄ is split, since some keyboards
// join the ㅂㅅ of a query that way.
pub fn initials(text: Str) -> Text {
  claim if every char in chars_of(text) { not is_loose_letter(char) } {
    chars_of(result) == chars_of(text).map(initial_or_same)
  }

  chars = text.char_list()
  var key = List<Char>()
  for at, char in chars {
    invariant if every done in chars[..at] { not is_loose_letter(done) } {
      key == chars[..at].map(initial_or_same)
    }

    push_initials(edit key, char)
  }

  text_of(key)
}

spec fn initial_or_same(char: Char) -> Char { Syllable.of(char)?.initial.char else char }

fn push_initials(edit key: List<Char>, char: Char) {
  // In decomposed (NFD) text, these are the vowel and the final that follow a block's initial.
  if char is '\u{1160}'..='\u{11ff}' { return }

  if Syllable.of(char) is some(syllable) {
    key.push(syllable.initial.char)
  } else if Consonant.of(char) is some(consonant) {
    key.push(consonant.char)
  } else if Final.of(char) is some(final) and final.second is some(second) {
    key.push(final.first.char)
    key.push(second.char)
  } else {
    key.push(char)
  }
}
