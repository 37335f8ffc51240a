// Describes the sound that any text ends with, in the terms of README.md and NOTES.md. It shares no
// list of characters with the code, so that a slip in either one is caught.

part of hangul

import unicode

spec fn sound_of(text: [Char]) -> Ending? { sound_with(text, []) }

// The sound of a message. All of it but the insertions is the template's.
spec fn sound_with(text: [Char], insertions: [Insertion]) -> Ending? {
  sound_behind_marks(text, false, insertions)
}

// The sound of a text that only silent marks and asides follow, which may include a stray quote.
spec fn sound_behind_marks(
  text: [Char],
  has_stray_quote: Bool,
  insertions: [Insertion],
) -> Ending? {
  decreases text.size

  last = try text.last()
  before = text[..text.size - 1]
  if hangul_sound(last) is some(sound) { return sound }
  if last is '0'..='9' {
    return if has_stray_quote { none } else { number_sound(text) }
  }

  sound_behind_marks(
    try left_to_read(before, last, insertions),
    has_stray_quote or is_stray_quote(before, last, insertions),
    insertions,
  )
}

// What's left of this text once the character after it has been passed over, if it can be.
spec fn left_to_read(before: [Char], last: Char, insertions: [Insertion]) -> [Char]? {
  if last == '.' and last_except(before, is_invisible_spec) is some('0'..='9') { return none }
  if last == ']' and (is_in_footnote(before) or is_in_own_footnote(before, insertions)) {
    return none
  }

  if is_invisible_spec(last) { return before }
  if is_closing_mark_spec(last) {
    return if is_first_in_value(before, insertions) { none } else { before }
  }

  if last != ')' { return none }

  at = try opening_parenthesis(before, insertions)
  said = if at == 0 { before } else { before[..at] }
  if is_first_in_value(said, insertions) { none } else { said }
}

// The ( that pairs with a ) after this text.
spec fn opening_parenthesis(before: [Char], insertions: [Insertion]) -> Int? {
  at = try before.find_last_where(char => char is '(' | ')')
  if before[at] == ')' or is_split(before[..at], before, insertions) { none } else { at }
}

// True if a value holds one of the marks that follow these two texts, but not the other.
spec fn is_split(to_opening: [Char], to_closing: [Char], insertions: [Insertion]) -> Bool {
  (opening, closing) = (encoded(to_opening).size, encoded(to_closing).size)
  any insertion in insertions { holds(insertion, opening) != holds(insertion, closing) }
}

// True if the mark that follows this text is the first thing that can be seen of a value.
spec fn is_first_in_value(before: [Char], insertions: [Insertion]) -> Bool {
  visible = before[..suffix_start(before, is_invisible_spec)]
  any insertion in insertions {
    holds(insertion, encoded(before).size) and encoded(visible).size <= insertion.start
  }
}

spec fn holds(insertion: Insertion, at: Int) -> Bool { insertion.start <= at < insertion.end }

// True if the mark is a quote that closes no quotation.
spec fn is_stray_quote(before: [Char], mark: Char, insertions: [Insertion]) -> Bool {
  if mark is not '"' | '\'' | '”' | '’' { return false }
  at = opening_quote_in(before, mark) else return true
  is_split(before[..at], before, insertions)
}

// The nearest quote of the mark's kind, if it opens a quotation.
spec fn opening_quote_in(before: [Char], mark: Char) -> Int? {
  if mark is '”' | '’' {
    opening = if mark == '”' { '“' } else { '‘' }
    at = try before.find_last_where(char => char == opening or char == mark)
    return if before[at] == opening { at } else { none }
  }

  at = try before.find_last_where(char => char == mark)
  is_in_word = last_except(
    before[..at],
    char => is_invisible_spec(char) or (is_opening_mark_spec(char) and char != mark),
  ) is some(char) and not char.is_space()

  if is_in_word { none } else { at }
}

// True if a ] after this text may end a footnote mark, because the nearest [ doesn't start a word.
spec fn is_in_footnote(before: [Char]) -> Bool {
  at = before.find_last_where(char => char == '[') else return false
  last_except(before[..at], char => is_invisible_spec(char) or is_opening_mark_spec(char))
      is some(char)
    and not char.is_space()
}

// The same for a ] that the template wrote, and the template's own nearest [.
spec fn is_in_own_footnote(before: [Char], insertions: [Insertion]) -> Bool {
  is_from_template(before, insertions) and is_in_footnote(up_to_own_bracket(before, insertions))
}

spec fn up_to_own_bracket(text: [Char], insertions: [Insertion]) -> [Char] {
  decreases text.size

  at = text.find_last_where(char => char == '[') else return []
  if is_from_template(text[..at], insertions) {
    text[..at + 1]
  } else {
    up_to_own_bracket(text[..at], insertions)
  }
}

// True if no value holds the mark that follows this text.
spec fn is_from_template(before: [Char], insertions: [Insertion]) -> Bool {
  every insertion in insertions { not holds(insertion, encoded(before).size) }
}

// This goes by Unicode's numbering, in which ㄹ is the eighth final, and not by the package's
// tables.
spec fn hangul_sound(char: Char) -> Ending? {
  match char {
    '가'..='힣' => match (Int(char) - 0xac00) % 28 {
      0 => :vowel
      8 => :rieul
      else => :consonant
    }
    'ㅏ'..='ㅣ' | '\u{1161}'..='\u{1175}' => :vowel
    'ㄹ' | '\u{11af}' => :rieul
    'ㄱ'..='ㅎ' | '\u{11a8}'..='\u{11c2}' => :consonant
    else => none
  }
}

spec fn last_except(text: [Char], is_skipped: fn(Char) -> Bool) -> Char? {
  text[try text.find_last_where(char => not is_skipped(char))]
}

spec fn number_sound(text: [Char]) -> Ending? {
  start = (text.find_last_where(char => char is not '0'..='9' | ',' | '.') else -1) + 1
  if is_joined(text[..start]) {
    none
  } else {
    digits_sound(text[start..].filter(char => char != ','))
  }
}

// True if a number after this text would be part of a figure, or joined to other writing than
// Hangul.
spec fn is_joined(before: [Char]) -> Bool {
  at = before.find_last_where(char => not (char is '+' | '-' | '#' or is_invisible_spec(char)))
    else return false
  last = before[at]
  is_mid_figure(before[..at + 1])
    or not (last.is_space() or hangul_sound(last) is not none or is_opening_mark_spec(last))
}

spec fn is_mid_figure(text: [Char]) -> Bool {
  at = text.find_last_where(char => not is_figure_separator(char)) else return false
  text[at] is '0'..='9'
    or unicode.category(text[at]) == :currency_symbol
    or (last_except(text[..at + 1], may_be_in_accent) is some(char) and is_foreign_letter(char))
}

spec fn may_be_in_accent(char: Char) -> Bool {
  [unicode.Category.nonspacing_mark, :spacing_mark, :enclosing_mark].has(unicode.category(char))
    or is_invisible_spec(char)
}

// These are Unicode's ranges for Hangul's syllables and for its letters, modern and old.
spec fn is_foreign_letter(char: Char) -> Bool {
  unicode.is_letter(char)
    and Int(char) is not 0xac00..=0xd7a3 | 0x3131..=0x318e
    and Int(char) is not 0x1100..=0x11ff | 0xa960..=0xa97f | 0xd7b0..=0xd7ff
}

spec fn is_figure_separator(char: Char) -> Bool {
  ['.', ':', '/', '\'', '’'].has(char)
    or unicode.category(char) == :space_separator
    or is_invisible_spec(char)
}

// The sound is that of the last word that's said, which is a digit or a unit.
spec fn digits_sound(digits: [Char]) -> Ending? {
  points = digits.count(char => char == '.')
  zeros = digits.size - 1 - (digits.find_last_where(char => char != '0') else -1)
  last = try digits.last()
  if points > 1 or last is not '0'..='9' { return none }
  if zeros == 0 or points == 1 or digits[0] == '0' {
    return hangul_sound(
      ['영', '일', '이', '삼', '사', '오', '육', '칠', '팔', '구'][Int(last) - '0']
    )
  }

  hangul_sound(
    if zeros < 4 {
      ['십', '백', '천'][zeros - 1]
    } else {
      try ['만', '억', '조', '경', '해'].get(zeros / 4 - 1)
    }
  )
}
