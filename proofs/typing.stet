// Describes decomposing and composing on lists of any length, and proves the laws that relate them.

part of hangul

spec fn keys_for(chars: [Char]) -> [Keystroke] { chars.flat_map(char_keys) }

spec fn char_keys(char: Char) -> [Keystroke] {
  if Syllable.of(char) is some(syllable) { return syllable_keys(syllable) }
  if Consonant.of(char) is some(consonant) { return [:consonant(consonant)] }
  if Vowel.of(char) is some(vowel) { return vowel_keys(vowel) }
  if Final.of(char) is some(final) { return final_keys(final) }
  [:other(char)]
}

spec fn syllable_keys(syllable: Syllable) -> [Keystroke] {
  [Keystroke.consonant(syllable.initial)] + vowel_keys(syllable.vowel) + final_keys(syllable.final)
}

spec fn vowel_keys(vowel: Vowel) -> [Keystroke] {
  (first, second) = halves(vowel) else return [:vowel(vowel)]
  [:vowel(first), :vowel(second)]
}

spec fn final_keys(closing: Final?) -> [Keystroke] {
  final = closing else return []
  second = final.second else return [:consonant(final.first)]
  [:consonant(final.first), :consonant(second)]
}

spec fn typed(keys: [Keystroke]) -> [Block] {
  key = keys.last() else return []
  pressed(typed(keys[..keys.size - 1]), key)
}

spec fn pressed(blocks: [Block], key: Keystroke) -> [Block] {
  open = blocks.last() else return [alone(key)]
  (changed, started) = open.after(key)
  blocks[..blocks.size - 1] + if started is some(next) { [changed, next] } else { [changed] }
}

spec fn is_on_keyboard(key: Keystroke) -> Bool { char_keys(key.char()) == [key] }

proof fn char_keys_are_on_keyboard(char: Char) {
  claim every key in char_keys(char) { is_on_keyboard(key) }
}

proof fn block_keeps_keys(open: Block, key: Keystroke) {
  require is_on_keyboard(key)
  claim char_keys(open.char()) + [key] == match open.after(key) {
    (changed, none) => char_keys(changed.char())
    (changed, some(next)) => char_keys(changed.char()) + char_keys(next.char())
  }
}

proof fn typing_keeps_keys(keys: [Keystroke]) {
  require every key in keys { is_on_keyboard(key) }
  claim keys_for(typed(keys).map(block => block.char())) == keys

  if keys.last() is some(key) {
    typing_keeps_keys(keys[..keys.size - 1])
    if typed(keys[..keys.size - 1]).last() is some(open) { block_keeps_keys(open, key) }
  }
}

proof fn keys_are_on_keyboard(chars: [Char]) {
  claim every key in keys_for(chars) { is_on_keyboard(key) }

  if chars.last() is some(char) {
    keys_are_on_keyboard(chars[..chars.size - 1])
    char_keys_are_on_keyboard(char)
  }
}

// Composing never loses, adds or reorders a letter, or any other character.
pub proof fn composing_keeps_every_letter(letters: Str) {
  claim decompose(compose(letters)) == decompose(letters)

  composing_keeps_keys(letters)
}

proof fn typed_one_more(keys: [Keystroke], key: Keystroke) {
  claim typed(keys + [key]) == pressed(typed(keys), key)
}

proof fn typing_a_vowel(keys: [Keystroke], blocks: [Block], initial: Consonant, vowel: Vowel) {
  spec first = halves(vowel)?.0 else vowel

  require typed(keys + [Keystroke.vowel(first)])
    == blocks + [Block.syllable(Syllable { initial, vowel: first })]

  claim typed(keys + vowel_keys(vowel)) == blocks + [Block.syllable(Syllable { initial, vowel })]
}

proof fn typing_a_final(keys: [Keystroke], blocks: [Block], syllable: Syllable) {
  require typed(keys) == blocks + [Block.syllable(Syllable { ..syllable, final: none })]
  claim typed(keys + final_keys(syllable.final)) == blocks + [Block.syllable(syllable)]

  if syllable.final is some(final) {
    typed_one_more(keys, :consonant(final.first))
    if final.second is some(second) {
      typed_one_more(keys + [Keystroke.consonant(final.first)], :consonant(second))
    }
  }
}

// The block before may take the consonant as its final, but then the vowel takes it back.
proof fn typing_an_opening(blocks: [Block], initial: Consonant, vowel: Vowel) {
  claim pressed(pressed(blocks, :consonant(initial)), :vowel(vowel))
    == blocks + [Block.syllable(Syllable { initial, vowel })]
}

proof fn typing_a_syllable(keys: [Keystroke], syllable: Syllable) {
  claim typed(keys + syllable_keys(syllable)) == typed(keys) + [Block.syllable(syllable)]

  spec first = halves(syllable.vowel)?.0 else syllable.vowel
  spec opened = keys + [Keystroke.consonant(syllable.initial)]
  typing_an_opening(typed(keys), syllable.initial, first)

  // A compound vowel takes a second key.
  typing_a_vowel(opened, typed(keys), syllable.initial, syllable.vowel)
  typing_a_final(opened + vowel_keys(syllable.vowel), typed(keys), syllable)
}

// A letter outside a block, in either of Unicode's forms.
spec fn is_loose_letter(char: Char) -> Bool { char is 'ㄱ'..='ㅣ' | '\u{1100}'..='\u{11ff}' }

proof fn typing_a_char(keys: [Keystroke], char: Char) {
  require not is_loose_letter(char)
  claim typed(keys + char_keys(char)).map(block => block.char())
    == typed(keys).map(block => block.char()) + [char]

  if Syllable.of(char) is some(syllable) { typing_a_syllable(keys, syllable) }
}

proof fn typing_restores_chars(chars: [Char]) {
  require every char in chars { not is_loose_letter(char) }
  claim typed(keys_for(chars)).map(block => block.char()) == chars

  if chars.last() is some(char) {
    spec before = chars[..chars.size - 1]
    typing_restores_chars(before)
    typing_a_char(keys_for(before), char)
  }
}

proof fn keys_read_back(keys: [Keystroke]) {
  require every key in keys { is_on_keyboard(key) }
  claim keys_for(keys.map(key => key.char())) == keys

  if not keys.is_empty() { keys_read_back(keys[..keys.size - 1]) }
}

// Any text of syllables comes back as itself, with whatever else it holds but loose letters, which
// may join the block before them.
pub proof fn text_recomposes_to_itself(text: Str) {
  require every char in chars_of(text) { not is_loose_letter(char) }
  claim compose(decompose(text)) == text

  keys_are_on_keyboard(chars_of(text))
  keys_read_back(keys_for(chars_of(text)))
  typing_restores_chars(chars_of(text))
  same_text(compose(decompose(text)), text)
}

// A vowel after a final takes its last consonant into a new block, and the text before is
// untouched.
pub proof fn vowel_takes_the_final(
  letters: Str,
  before: Str,
  syllable: Syllable,
  final: Final,
  vowel: Vowel,
) {
  spec kept = if final.second is none { none } else { Final.of(final.first.char) }
  spec moved = final.second else final.first

  require syllable.final == final
  require chars_of(letters) == chars_of(before) + [syllable.char(), vowel.char]

  claim chars_of(compose(letters))
    == chars_of(compose(before))
      + [Syllable { ..syllable, final: kept }.char(), Syllable { initial: moved, vowel }.char()]

  spec keys = keys_for(chars_of(before))
  spec left = Syllable { ..syllable, final: kept }
  spec right = Syllable { initial: moved, vowel }
  final_moves_on(syllable, final, vowel)
  keys_for_two_more(chars_of(before), syllable.char(), vowel.char)
  typing_a_syllable(keys, left)
  typing_a_syllable(keys + syllable_keys(left), right)
  prove keys_for(chars_of(letters)) == keys + syllable_keys(left) + syllable_keys(right)
}

proof fn keys_for_two_more(chars: [Char], a: Char, b: Char) {
  claim keys_for(chars + [a, b]) == keys_for(chars) + char_keys(a) + char_keys(b)
}

proof fn final_moves_on(syllable: Syllable, final: Final, vowel: Vowel) {
  spec kept = if final.second is none { none } else { Final.of(final.first.char) }
  spec moved = final.second else final.first

  require syllable.final == final

  claim char_keys(syllable.char()) + char_keys(vowel.char)
    == syllable_keys(Syllable { ..syllable, final: kept })
      + syllable_keys(Syllable { initial: moved, vowel })

  prove char_keys(syllable.char()) == syllable_keys(syllable)
  prove char_keys(vowel.char) == vowel_keys(vowel) by { cases vowel }
  prove final_keys(final) == final_keys(kept) + [Keystroke.consonant(moved)] by { cases final }
}

// Composing again after each key, or after any run of them, shows what typing it all at once does.
pub proof fn typing_can_be_resumed(first: Str, more: Str, resumed: Str, whole: Str) {
  require resumed == compose(first) + more
  require whole == first + more

  claim compose(resumed) == compose(whole)

  composing_keeps_keys(first)
  same_text(compose(resumed), compose(whole))
}

// Wherever the typing of a word stops, the keys of what's shown are the start of the word's keys.
pub proof fn half_typed_word_is_a_prefix(word: Str, keys_so_far: Str) {
  require decompose(word).starts_with(keys_so_far)

  claim decompose(word).starts_with(decompose(compose(keys_so_far)))

  spec keys = keys_for(chars_of(word))
  spec done = keys[..chars_of(keys_so_far).size]
  chars_of_prefix(keys_so_far, decompose(word))
  keys_are_on_keyboard(chars_of(word))
  prove chars_of(keys_so_far) == done.map(key => key.char())
  keys_read_back(done)
  same_text(decompose(keys_so_far), keys_so_far)
  composing_keeps_every_letter(keys_so_far)
}

proof fn composing_keeps_keys(letters: Str) {
  claim keys_for(chars_of(compose(letters))) == keys_for(chars_of(letters))

  keys_are_on_keyboard(chars_of(letters))
  typing_keeps_keys(keys_for(chars_of(letters)))
}

// A block, a lone letter, or a letter of decomposed (NFD) text. This doesn't use the package's
// tables, so the claims that name it also check which characters they accept.
spec fn is_block_or_letter(char: Char) -> Bool {
  char is '가'..='힣' | 'ㄱ'..='ㅣ'
    or char is '\u{1100}'..='\u{1112}' | '\u{1161}'..='\u{1175}' | '\u{11a8}'..='\u{11c2}'
}

// Anything that isn't modern Hangul is kept, and parts the letters before it from those after it.
pub proof fn other_characters_pass_through(text: Str, before: Str, char: Char, after: Str) {
  require not is_block_or_letter(char)
  require chars_of(text) == chars_of(before) + [char] + chars_of(after)

  claim chars_of(decompose(text))
    == chars_of(decompose(before)) + [char] + chars_of(decompose(after))

  claim chars_of(compose(text)) == chars_of(compose(before)) + [char] + chars_of(compose(after))

  prove char_keys(char) == [Keystroke.other(char)]
  prove keys_for(chars_of(text))
    == keys_for(chars_of(before)) + [Keystroke.other(char)] + keys_for(chars_of(after))

  typing_starts_afresh(keys_for(chars_of(before)), char, keys_for(chars_of(after)))
}

proof fn typing_starts_afresh(before: [Keystroke], char: Char, after: [Keystroke]) {
  claim typed(before + [Keystroke.other(char)] + after)
    == typed(before) + [Block.other(char)] + typed(after)

  if after.last() is some(key) { typing_starts_afresh(before, char, after[..after.size - 1]) }
}
