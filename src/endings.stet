// Works out the sound that a word ends with.

part of hangul

// The sounds that particles tell apart. ㄹ (rieul) has its own case because 로 follows it, where
// other consonants take 으로.
pub type Ending = vowel | rieul | consonant

// Returns the sound that a word, a number or a phrase ends with, or none if its spelling doesn't
// tell. It looks past closing quotes, and past an aside such as the one in "사과(apple)".
pub fn ending(word: Str) -> Ending? {
  claim terminates
  claim result == sound_of(chars_of(word))
  claim if last_char(word) is some(char) and Syllable.of(char) is some(syllable) {
    result == match syllable.final {
      none => Ending.vowel
      some(final) => if final.char == 'ㄹ' { Ending.rieul } else { Ending.consonant }
    }
  }

  // The sound of an English word is never guessed.
  claim if last_char(word) is none | some('a'..='z' | 'A'..='Z') { result is none }

  ending_with(word, insertions: [])
}

// The same for a message, in which it matters whether a mark came from a value or the template.
fn ending_with(word: Str, insertions: [Insertion]) -> Ending? {
  proved require are_in_order(insertions)
  claim terminates
  claim result == sound_with(chars_of(word), insertions)

  var rest = word, may_have_unit = false, brackets = Brackets {}
  while pop_char(edit rest) is some(char) {
    invariant rest.size <= word.size and rest == word.bytes[..rest.size]
    invariant sound_behind_marks(chars_of(rest), may_have_unit, insertions)
      == sound_with(chars_of(word), insertions)
    invariant brackets.are_right_for(rest, insertions)

    if hangul_ending(char) is some(sound) { return sound }
    if char.is_digit() {
      return if may_have_unit { none } else { number_ending(word.first_bytes(rest.size + 1)) }
    }

    // 27" ends with 인치, and 6' with 피트.
    if closes_nothing(rest, char, insertions) { may_have_unit = true }

    proof brackets_stay_right(
      brackets,
      rest,
      word.first_bytes(rest.size + char.utf8_size()),
      insertions,
    )
    if char == ']' and brackets.may_end_footnote(rest, insertions) { return none }

    // A date such as 2027. 1. 2. ends with an unwritten 일.
    if char == '.' and ends_with_digit(rest) { return none }
    if char == ')' {
      said = try said_before_parenthesis(rest, insertions)
      proof brackets_stay_right(brackets, said, rest, insertions)
      rest = said
    } else if not is_closing_mark(char) and not is_invisible(char) {
      break
    }

    // Once all of a value has been passed over, any sound would be that of another word.
    if not is_invisible(char) and starts_a_value(rest, insertions) { return none }
  }

  none
}

fn ends_with_digit(text: Str) -> Bool {
  claim result == (last_except(chars_of(text), is_invisible_spec) is some('0'..='9'))

  (visible, _) = split_suffix_where(text, is_invisible)
  last_char(visible) is some('0'..='9')
}

// Takes the text up to a closing parenthesis, and returns the part that a particle agrees with.
// Parentheses that touch a word are an aside to it. After a space they may be an aside or a word of
// their own, so the space is left to make the sound unknown.
fn said_before_parenthesis(text: Str, insertions: [Insertion]) -> Str? {
  spec chars = chars_of(text)
  proved require are_in_order(insertions)
  claim if opening_parenthesis(chars, insertions) is some(at) {
    result is some(said) and chars_of(said) == if at == 0 { chars } else { chars[..at] }
  } else {
    result is none
  }

  claim if result is some(said) { text.starts_with(said) }

  (opened, _) = split_suffix_where(text, char => char is not '(' | ')')
  var before = opened
  if pop_char(edit before) != '(' { return none }
  if not have_one_source(before, text, insertions) { return none }
  if before.is_empty() { text } else { before }
}

// A lone letter is read by its name. A consonant's name ends with a consonant, as in 기역, and only
// 리을 ends with ㄹ. A compound's ends with the name of its second half, which is never ㄹ.
fn hangul_ending(char: Char) -> Ending? {
  claim result == hangul_sound(char)

  if Syllable.of(char) is some(syllable) {
    final_ending(syllable.final else return :vowel)
  } else if Final.of(char) is some(final) {
    final_ending(final)
  } else if Vowel.of(char) is not none {
    :vowel
  } else if char is 'ㄸ' | 'ㅃ' | 'ㅉ' {
    :consonant
  } else {
    none
  }
}

// A compound counts as a consonant even where it's said as ㄹ, as in 여덟으로.
fn final_ending(final: Final) -> Ending {
  if final == :r { :rieul } else { :consonant }
}
