// Describes decomposing and composing on lists of any length, and proves the laws that relate them.

part of hangul

spec fn chars_of(text: Str) -> [Char] { text.chars.remaining() }

spec fn keys_for(chars: [Char]) -> [Keystroke] { chars.flat_map(char_keys) }

spec fn char_keys(char: Char) -> [Keystroke] {
  if Syllable.of(char) is some(syllable) { return syllable_keys(syllable) }
  if Consonant.of(char) is some(consonant) { return [:consonant(consonant)] }
  if Vowel.of(char) is some(vowel) { return vowel_keys(vowel) }
  if Final.of(char) is some(final) { return final_keys(final) }
  [:other(char)]
}

spec fn syllable_keys(syllable: Syllable) -> [Keystroke] {
  [Keystroke.consonant(syllable.initial)] + vowel_keys(syllable.vowel) + final_keys(syllable.final)
}

spec fn vowel_keys(vowel: Vowel) -> [Keystroke] {
  (first, second) = halves(vowel) else return [:vowel(vowel)]
  [:vowel(first), :vowel(second)]
}

spec fn final_keys(closing: Final?) -> [Keystroke] {
  final = closing else return []
  second = final.second else return [:consonant(final.first)]
  [:consonant(final.first), :consonant(second)]
}

spec fn typed(keys: [Keystroke]) -> [Block] {
  key = keys.last() else return []
  pressed(typed(keys[..keys.size - 1]), key)
}

spec fn pressed(blocks: [Block], key: Keystroke) -> [Block] {
  open = blocks.last() else return [alone(key)]
  (changed, started) = open.after(key)
  blocks[..blocks.size - 1] + if started is some(next) { [changed, next] } else { [changed] }
}

// Texts with the same characters are the same text.
proof fn same_text(a: Str, b: Str) {
  require chars_of(a) == chars_of(b)
  claim a == b

  utf8_back(a, b)
}

spec fn is_on_keyboard(key: Keystroke) -> Bool { char_keys(key.char()) == [key] }

proof fn char_keys_are_on_keyboard(char: Char) {
  claim every key in char_keys(char) { is_on_keyboard(key) }
}

proof fn block_keeps_keys(open: Block, key: Keystroke) {
  require is_on_keyboard(key)
  claim char_keys(open.char()) + [key] == match open.after(key) {
    (changed, none) => char_keys(changed.char())
    (changed, some(next)) => char_keys(changed.char()) + char_keys(next.char())
  }
}

proof fn typing_keeps_keys(keys: [Keystroke]) {
  require every key in keys { is_on_keyboard(key) }
  claim keys_for(typed(keys).map(block => block.char())) == keys

  if keys.last() is some(key) {
    typing_keeps_keys(keys[..keys.size - 1])
    if typed(keys[..keys.size - 1]).last() is some(open) { block_keeps_keys(open, key) }
  }
}

proof fn keys_are_on_keyboard(chars: [Char]) {
  claim every key in keys_for(chars) { is_on_keyboard(key) }

  if chars.last() is some(char) {
    keys_are_on_keyboard(chars[..chars.size - 1])
    char_keys_are_on_keyboard(char)
  }
}

// Composing never loses, adds or reorders a letter, or any other character.
pub proof fn composing_keeps_every_letter(letters: Str) {
  claim decompose(compose(letters)) == decompose(letters)

  keys_are_on_keyboard(chars_of(letters))
  typing_keeps_keys(keys_for(chars_of(letters)))
  same_text(decompose(compose(letters)), decompose(letters))
}
