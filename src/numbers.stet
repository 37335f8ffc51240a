// Works out the sound that a number ends with, when it's read the Sino-Korean way.

part of hangul

import unicode

// Takes text that ends with a digit. Only the last word that's said matters, so a number of any
// length can be read without working out its value.
fn number_ending(text: Str) -> Ending? {
  claim result == number_sound(chars_of(text))

  (before, number) = split_suffix_where(text, char => char is '0'..='9' | ',' | '.')
  if not may_precede_number(before) { return none }

  digits = number.replace(",", "")
  proof commas_are_dropped(number, digits)
  digits_ending(digits)
}

// Takes a number without its commas.
fn digits_ending(digits: Str) -> Ending? {
  claim result == digits_sound(digits.bytes.map(byte => Char(byte)))

  proof points_are_counted(digits)
  if digits.count(".") > 1 { return none }

  significant = digits.trim_end_chars("0")
  zeros = digits.size - significant.size
  if zeros == 0 { return digit_ending(try digits.bytes.last()) }

  // Fractions and codes such as 010 are read a digit at a time.
  if digits.has('.') or digits.starts_with("0") { digit_ending('0') } else { unit_ending(zeros) }
}

// Digits that are joined to other writing may be read some other way: MP3 ends with 쓰리, $5 with
// 달러, and 1/2 with 일. An invisible mark, as is often put around a value, doesn't part them.
fn may_precede_number(before: Str) -> Bool {
  claim result == not is_joined(chars_of(before))

  (rest, _) = split_suffix_where(before, char => { char is '+' | '-' | '#' or is_invisible(char) })

  if leaves_a_figure_open(rest) { return false }
  char = last_char(rest) else return true
  char.is_space() or hangul_ending(char) is not none or is_opening_mark(char)
}

// Returns true if digits after this text may be the last part of something longer, as they are in
// $ 3, 2027. 1. 2, 1 / 2, 3 : 32, 5'3, 1 000 and iPhone 6. A tab or a line break ends a figure.
fn leaves_a_figure_open(text: Str) -> Bool {
  claim result == is_mid_figure(chars_of(text))

  (rest, _) = split_suffix_where(text, char => {
    char is '.' | ':' | '/' | '\'' | '’'
      or unicode.category(char) == :space_separator
      or is_invisible(char)
  })

  char = last_char(rest) else return false
  char.is_digit() or unicode.category(char) == :currency_symbol or ends_with_foreign_letter(rest)
}

// The letter's accents may follow it as characters of their own, as they do in decomposed text.
fn ends_with_foreign_letter(text: Str) -> Bool {
  claim result
    == (last_except(chars_of(text), may_be_in_accent) is some(char) and is_foreign_letter(char))

  (bare, _) = split_suffix_where(text, char => {
    unicode.category(char) is :nonspacing_mark | :spacing_mark | :enclosing_mark
      or is_invisible(char)
  })

  last_char(bare) is some(char) and unicode.is_letter(char) and not is_hangul(char)
}

table digit_ending(digit: u8) -> Ending? {
  '2' or '4' or '5' or '9' => :vowel      // 이, 사, 오, 구
  '1' or '7' or '8'        => :rieul      // 일, 칠, 팔
  '0' or '3' or '6'        => :consonant  // 영 or 공, 삼, 육
  else                     => none
}

// A round number ends with the name of a unit. Those past 해 aren't in common use.
table unit_ending(zeros: Int) -> Ending? {
  1..=11  => :consonant  // 십, 백, 천, 만, 억
  12..=15 => :vowel      // 조
  16..=19 => :consonant  // 경
  20..=23 => :vowel      // 해
  else    => none
}
