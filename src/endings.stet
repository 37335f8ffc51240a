// Works out the sound that a word ends with.

part of hangul

// The sounds that particles tell apart. ㄹ (rieul) has its own case because 로 follows it, where
// other consonants take 으로.
pub type Ending = vowel | rieul | consonant

// Returns the sound that a word or a phrase ends with, or none if its spelling doesn't tell.
pub fn ending(word: Str) -> Ending? {
  var rest = word
  hangul_ending(try rest.next_back())
}

// A lone letter is read by its name. A consonant's name ends with a consonant, as in 기역, and only
// 리을 ends with ㄹ. A compound's ends with the name of its second half, which is never ㄹ.
fn hangul_ending(char: Char) -> Ending? {
  if Syllable.of(char) is some(syllable) {
    final_ending(syllable.final else return :vowel)
  } else if Final.of(char) is some(final) {
    final_ending(final)
  } else if Vowel.of(char) is not none {
    :vowel
  } else if char is 'ㄸ' | 'ㅃ' | 'ㅉ' {
    :consonant
  } else {
    none
  }
}

// A compound counts as a consonant even where it's said as ㄹ, as in 여덟으로.
fn final_ending(final: Final) -> Ending {
  if final == :r { :rieul } else { :consonant }
}
