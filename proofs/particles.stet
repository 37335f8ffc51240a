// Proves what a reader of the finished text relies on: that a particle is never guessed, and that
// marks and asides don't change it.

part of hangul

import unicode

// With no Hangul and no digit to go by, both forms are shown, whatever marks the word has.
pub proof fn foreign_word_gets_both_forms(word: Str, particle: Particle) {
  require every char in chars_of(word) { not is_block_or_letter(char) and char is not '0'..='9' }
  claim attach(word, particle) == word + particle.both

  foreign_text_has_no_sound(chars_of(word), false)
}

proof fn foreign_text_has_no_sound(text: [Char], has_stray_quote: Bool) {
  require every char in text { not is_block_or_letter(char) and char is not '0'..='9' }
  claim sound_behind_marks(text, has_stray_quote, []) is none
  decreases text.size

  if not text.is_empty() {
    spec before = text[..text.size - 1]
    foreign_text_has_no_sound(before, true)
    foreign_text_has_no_sound(before, false)
    if before.find_last_where(char => char is '(' | ')') is some(at) {
      foreign_text_has_no_sound(before[..at], has_stray_quote)
    }
  }
}

// A symbol or a foreign letter may be said aloud, so the Hangul before it settles nothing.
pub proof fn other_last_character_gets_both_forms(word: Str, last: Char, particle: Particle) {
  require chars_of(word).last() == last
  require not is_block_or_letter(last) and last is not '0'..='9' | ')'
  require not is_closing_mark_spec(last) and not is_invisible_spec(last)

  claim attach(word, particle) == word + particle.both
}

// A point is left out, since it may end a date. A quote that closes nothing may be a number's unit.
// A ] that may end a footnote mark is left out too.
pub proof fn closing_mark_keeps_the_particle(
  marked: Str,
  word: Str,
  mark: Char,
  particle: Particle,
) {
  require chars_of(marked) == chars_of(word) + [mark]
  require (is_closing_mark_spec(mark) and mark != '.') or is_invisible_spec(mark)
  require mark != ']' or not is_in_footnote(chars_of(word))

  claim if not is_stray_quote(chars_of(word), mark, []) {
    particle.after(marked) == particle.after(word)
  }

  claim if every char in chars_of(word) { char is not '0'..='9' } {
    particle.after(marked) == particle.after(word)
  }

  claim if chars_of(word).last() is some(last) and hangul_sound(last) is not none {
    particle.after(marked) == particle.after(word)
  }

  // At worst, it brings both forms.
  claim particle.after(marked) == particle.after(word) or particle.after(marked) == particle.both

  stray_quote_only_hides_numbers(chars_of(word))
}

proof fn stray_quote_only_hides_numbers(text: [Char]) {
  claim sound_behind_marks(text, true, []) is none
    or sound_behind_marks(text, true, []) == sound_of(text)
  claim if every char in text { char is not '0'..='9' } {
    sound_behind_marks(text, true, []) == sound_of(text)
  }

  decreases text.size

  if not text.is_empty() {
    spec before = text[..text.size - 1]
    stray_quote_only_hides_numbers(before)
    if before.find_last_where(char => char is '(' | ')') is some(at) {
      stray_quote_only_hides_numbers(before[..at])
    }
  }
}

// A mark after a digit can't be closing a quotation if none was opened, so it may be said aloud.
pub proof fn unit_mark_gets_both_forms(
  word: Str,
  before: [Char],
  digit: Char,
  mark: Char,
  particle: Particle,
) {
  require chars_of(word) == before + [digit, mark]
  require digit is '0'..='9' and mark is '"' | '\'' | '’' | '”'
  require every char in before { char is not '"' | '\'' | '‘' | '“' }

  claim attach(word, particle) == word + particle.both
}

pub proof fn aside_keeps_the_particle(whole: Str, word: Str, aside: Str, particle: Particle) {
  require chars_of(whole) == chars_of(word) + ['('] + chars_of(aside) + [')']
  require not chars_of(word).is_empty()
  require every char in chars_of(aside) { char is not '(' | ')' }

  claim particle.after(whole) == particle.after(word)
}

// Digits that touch a symbol or a foreign letter, as in €5 or GPT-4, get both forms. A sign or an
// invisible mark between them makes no difference.
pub proof fn joined_digits_get_both_forms(
  word: Str,
  before: [Char],
  symbol: Char,
  gap: [Char],
  digits: [Char],
  particle: Particle,
) {
  require chars_of(word) == before + [symbol] + gap + digits
  require not is_block_or_letter(symbol) and not symbol.is_space()
  require not is_opening_mark_spec(symbol) and not is_invisible_spec(symbol)
  require symbol is not '0'..='9' | ',' | '.' | '+' | '-' | '#'
  require every char in gap { char is '+' | '-' | '#' or is_invisible_spec(char) }
  require not digits.is_empty() and every char in digits { char is '0'..='9' }

  claim attach(word, particle) == word + particle.both
}

// Spaces don't make a plain number of digits that may belong with a currency sign or other digits.
pub proof fn spaced_digits_get_both_forms(
  word: Str,
  before: [Char],
  start: Char,
  spaces: [Char],
  digits: [Char],
  particle: Particle,
) {
  require chars_of(word) == before + [start] + spaces + digits
  require start is '0'..='9' | '$' | '€' | '£' | '¥' | '₩'
  require not spaces.is_empty() and every char in spaces { char is ' ' | '\u{a0}' | '\u{202f}' }
  require not digits.is_empty() and every char in digits { char is '0'..='9' }

  claim attach(word, particle) == word + particle.both

  spec lead = before + [start] + spaces
  prove every char in spaces { is_figure_separator(char) and not is_invisible_spec(char) }
  prove not is_figure_separator(start)
  prove start is '0'..='9' or unicode.category(start) == :currency_symbol
  prove lead.find_last_where(char => not is_figure_separator(char)) == before.size
  prove is_mid_figure(lead)
  prove is_joined(lead)
  prove chars_of(word).find_last_where(char => char is not '0'..='9' | ',' | '.') == lead.size - 1
  prove chars_of(word)[..lead.size] == lead
}

// A number after a foreign word may be said in that language, or before the word, as in USD 3.
pub proof fn digits_after_foreign_word_get_both_forms(
  word: Str,
  before: [Char],
  letter: Char,
  gap: [Char],
  digits: [Char],
  particle: Particle,
) {
  require chars_of(word) == before + [letter] + gap + [' '] + digits
  require unicode.is_letter(letter) and not is_invisible_spec(letter)

  // Hangul's first letter is U+1100, and those in the second range are Chinese.
  require letter is '\u{0}'..='\u{10ff}' | '\u{4e00}'..='\u{9fff}'
  require every char in gap { char is ' ' | '.' | ':' | '/' }
  require not digits.is_empty() and every char in digits { char is '0'..='9' }

  claim attach(word, particle) == word + particle.both

  spec lead = before + [letter] + gap + [' ']
  prove every char in gap + [' '] { is_figure_separator(char) }
  prove not is_figure_separator(letter) and not may_be_in_accent(letter)
  prove is_foreign_letter(letter)
  prove lead.find_last_where(char => not is_figure_separator(char)) == before.size
  prove last_except(lead[..before.size + 1], may_be_in_accent) == letter
  prove is_mid_figure(lead)
  prove is_joined(lead)
  prove chars_of(word).find_last_where(char => char is not '0'..='9' | ',' | '.') == lead.size - 1
  prove chars_of(word)[..lead.size] == lead
}

// Brackets that touch a word may hold a footnote mark, which isn't said, or an index, which is.
pub proof fn footnote_mark_gets_both_forms(
  word: Str,
  before: [Char],
  last: Char,
  note: [Char],
  particle: Particle,
) {
  require chars_of(word) == before + [last, '['] + note + [']']
  require not last.is_space() and not is_opening_mark_spec(last) and not is_invisible_spec(last)
  require every char in note { char != '[' }

  claim attach(word, particle) == word + particle.both
}
