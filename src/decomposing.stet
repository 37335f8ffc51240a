// Breaks text down into the letters that it's typed with.

part of hangul

// Returns the keys that type this text on the standard two-set keyboard, so "값" becomes "ㄱㅏㅂㅅ"
// and "꽈" becomes "ㄲㅗㅏ". Whatever isn't modern Hangul is kept as it is.
//
// A half-typed word's letters are the start of the whole word's, which suits searching as you type.
pub fn decompose(text: Str) -> Text {
  claim terminates
  claim chars_of(result) == keys_for(chars_of(text)).map(key => key.char())

  text_of(keys_of(text).map(key => key.char()))
}

// One press of a key. Its vowel is never a compound.
type Keystroke = consonant(Consonant) | vowel(Vowel) | other(Char)

fn Keystroke.char(self) -> Char {
  match self {
    :consonant(consonant) => consonant.char
    :vowel(vowel) => vowel.char
    :other(char) => char
  }
}

fn keys_of(text: Str) -> List<Keystroke> {
  claim result == keys_for(chars_of(text))

  var keys = List<Keystroke>()
  for char in text.chars {
    invariant keys + keys_for(chars_of(_rest)) == keys_for(chars_of(text))

    push_keys(edit keys, char)
  }

  keys
}

fn push_keys(edit keys: List<Keystroke>, char: Char) {
  claim keys == old keys + char_keys(char)

  if Syllable.of(char) is some(syllable) {
    keys.push(:consonant(syllable.initial))
    push_vowel(edit keys, syllable.vowel)
    if syllable.final is some(final) { push_final(edit keys, final) }
  } else if Consonant.of(char) is some(consonant) {
    keys.push(:consonant(consonant))
  } else if Vowel.of(char) is some(vowel) {
    push_vowel(edit keys, vowel)
  } else if Final.of(char) is some(final) {
    push_final(edit keys, final)
  } else {
    keys.push(:other(char))
  }
}

fn push_vowel(edit keys: List<Keystroke>, vowel: Vowel) {
  if halves(vowel) is some((first, second)) {
    keys.push(:vowel(first))
    keys.push(:vowel(second))
  } else {
    keys.push(:vowel(vowel))
  }
}

fn push_final(edit keys: List<Keystroke>, final: Final) {
  keys.push(:consonant(final.first))
  if final.second is some(second) { keys.push(:consonant(second)) }
}
