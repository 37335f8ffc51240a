// Converts between a syllable block's character and its letters.

part of hangul

// Unicode lists all 11,172 modern syllables from 가 on, sorted by initial, vowel and final.
const first_syllable = 0xac00
const last_syllable = 0xd7a3
const vowel_count = 21
const final_choices = 28  // Having no final is the first choice.

// One block, such as 한. Every combination of these fields is a modern syllable.
pub data Syllable { initial: Consonant, vowel: Vowel, final: Final? = none }

// Takes a block apart, or returns none if the character isn't a modern syllable.
pub fn Syllable.of(char: Char) -> Syllable? {
  claim (result is not none) == (char is '가'..='힣')
  claim if result is some(syllable) { syllable.char() == char }

  if not (first_syllable <= Int(char) <= last_syllable) { return none }
  position = Int(char) - first_syllable
  final_choice = position % final_choices
  Syllable {
    initial: Consonant.all[position / final_choices / vowel_count],
    vowel: Vowel.all[position / final_choices % vowel_count],
    final: if final_choice == 0 { none } else { Final.all[final_choice - 1] },
  }
}

// Returns the character that shows this block.
pub fn Syllable.char(self) -> Char {
  final_choice = if @final is some(final) { Int(final) + 1 } else { 0 }
  position = (Int(@initial) * vowel_count + Int(@vowel)) * final_choices + final_choice
  Char(u32(first_syllable + position))
}
