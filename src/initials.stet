// Makes the keys that Korean search boxes and address books match on.

part of hangul

// Returns the text with each block replaced by its opening consonant, so "한글 2" becomes "ㅎㄱ 2".
// Other characters are kept, except that a lone compound such as ㅄ is split, since some keyboards
// join the ㅂㅅ of a query that way.
pub fn initials(text: Str) -> Text {
  claim terminates
  claim chars_of(result) == chars_of(text).flat_map(initials_of)

  // In everyday text, the key has one character for each of the text's.
  claim if every char in chars_of(text) {
    not is_loose_letter(char) and not continues_block(char)
  } {
    chars_of(result) == chars_of(text).map(initial_or_same)
  }

  chars = text.char_list()
  var key = List<Char>()
  for at, char in chars {
    invariant key == chars[..at].flat_map(initials_of)
    invariant if every done in chars[..at] {
      not is_loose_letter(done) and not continues_block(done)
    } {
      key == chars[..at].map(initial_or_same)
    }

    push_initials(edit key, char)
  }

  text_of(key)
}

spec fn initials_of(char: Char) -> [Char] {
  if continues_block(char) { return [] }

  // A consonant outside a block, or one that opens a decomposed block, gives its keys.
  if char is 'ㄱ'..='ㅎ' | '\u{1100}'..='\u{1112}' { return char_keys(char).map(key => key.char()) }
  [initial_or_same(char)]
}

// Every vowel and final of decomposed text, whether it's modern or old.
spec fn continues_block(char: Char) -> Bool {
  char is '\u{1160}'..='\u{11a7}' | '\u{d7b0}'..='\u{d7c6}'
    or char is '\u{11a8}'..='\u{11ff}' | '\u{d7cb}'..='\u{d7fb}'
}

spec fn initial_or_same(char: Char) -> Char { Syllable.of(char)?.initial.char else char }

fn push_initials(edit key: List<Char>, char: Char) {
  claim key == old key + initials_of(char)

  // In decomposed (NFD) text, these are the vowel and the final that follow a block's initial. The
  // last two ranges hold more of the old ones.
  if char is '\u{1160}'..='\u{11ff}' | '\u{d7b0}'..='\u{d7c6}' | '\u{d7cb}'..='\u{d7fb}' { return }

  if Syllable.of(char) is some(syllable) {
    key.push(syllable.initial.char)
  } else if Consonant.of(char) is some(consonant) {
    key.push(consonant.char)
  } else if Final.of(char) is some(final) and final.second is some(second) {
    key.push(final.first.char)
    key.push(second.char)
  } else {
    key.push(char)
  }
}
