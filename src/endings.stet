// Works out the sound that a word ends with.

part of hangul

// The sounds that particles tell apart. ㄹ (rieul) has its own case because 로 follows it, where
// other consonants take 으로.
pub type Ending = vowel | rieul | consonant

// Returns the sound that a word, a number or a phrase ends with, or none if its spelling doesn't
// tell. It looks past closing quotes, and past an aside such as the one in "사과(apple)".
pub fn ending(word: Str) -> Ending? {
  claim terminates
  claim result == sound_of(chars_of(word))
  claim if last_char(word) is some(char) and Syllable.of(char) is some(syllable) {
    result == match syllable.final {
      none => Ending.vowel
      some(final) => if final.char == 'ㄹ' { Ending.rieul } else { Ending.consonant }
    }
  }

  // The sound of an English word is never guessed.
  claim if last_char(word) is none | some('a'..='z' | 'A'..='Z') { result is none }

  ending_with(word, insertions: [])
}

// The same for a message, in which it matters whether a mark came from a value or the template.
fn ending_with(word: Str, insertions: [Insertion]) -> Ending? {
  proved require follow_one_another(insertions)
  claim terminates
  claim result == sound_with(chars_of(word), insertions)

  var rest = word, may_have_unit = false, brackets = Brackets {}
  loop {
    invariant sound_behind_marks(chars_of(rest), may_have_unit, insertions)
      == sound_with(chars_of(word), insertions)
    invariant brackets.are_right_for(rest, insertions)
    decreases rest.size

    var before = rest
    last = try pop_char(edit before)
    if hangul_ending(last) is some(sound) { return sound }
    if last.is_digit() {
      return if may_have_unit { none } else { number_ending(rest) }
    }

    // A quote that closes nothing may be a unit: 27" ends with 인치, and 6' with 피트.
    may_have_unit = may_have_unit or closes_nothing(before, last, insertions)

    proof brackets_stay_right(brackets, before, rest, insertions)
    rest = try pass_over(before, last, edit brackets, insertions)
  }
}

// A lone letter is read by its name. A consonant's name ends with a consonant, as in 기역, and only
// 리을 ends with ㄹ. A compound's ends with the name of its second half, which is never ㄹ.
fn hangul_ending(char: Char) -> Ending? {
  claim result == hangul_sound(char)

  if Syllable.of(char) is some(syllable) {
    final_ending(syllable.final else return :vowel)
  } else if Final.of(char) is some(final) {
    final_ending(final)
  } else if Vowel.of(char) is not none {
    :vowel
  } else if char is 'ㄸ' | 'ㅃ' | 'ㅉ' {
    :consonant
  } else {
    none
  }
}

// A compound counts as a consonant even where it's said as ㄹ, as in 여덟으로.
fn final_ending(final: Final) -> Ending {
  if final == :r { :rieul } else { :consonant }
}
