// Reads back past the marks and asides that may follow a word without being said.

part of hangul

// Takes the text before a character that has no sound of its own, and returns what's left to read
// once that has been passed over. Returns none if it can't be, which leaves the sound unknown.
// It's inline since a call for each mark slows a long run of them by up to a fifth.
inline fn pass_over(
  before: Str,
  char: Char,
  edit brackets: Brackets,
  insertions: [Insertion],
) -> Str? {
  proved require follow_one_another(insertions) and brackets.are_right_for(before, insertions)
  claim if left_to_read(chars_of(before), char, insertions) is some(chars) {
    result is some(rest) and chars_of(rest) == chars
  } else {
    result is none
  }

  claim if result is some(rest) {
    before.starts_with(rest) and brackets.are_right_for(rest, insertions)
  }

  if is_invisible(char) { return before }
  rest = match char {
    ')' => try said_before_parenthesis(before, insertions)
    ']' if brackets.may_end_footnote(before, insertions) => return none
    '.' if ends_with_digit(before) => return none  // 2027. 1. 2. ends with an unwritten 일.
    _ if is_closing_mark(char) => before
    else => return none
  }

  proof brackets_stay_right(brackets, rest, before, insertions)

  // Once all of a value has been passed over, any sound would be that of another word.
  if starts_a_value(rest, insertions) { none } else { rest }
}

// Takes the text up to a closing parenthesis, and returns the part that a particle agrees with.
// Parentheses that touch a word are an aside to it. After a space they may be an aside or a word of
// their own, so the space is left to make the sound unknown.
fn said_before_parenthesis(text: Str, insertions: [Insertion]) -> Str? {
  spec chars = chars_of(text)
  proved require follow_one_another(insertions)
  claim if opening_parenthesis(chars, insertions) is some(at) {
    result is some(said) and chars_of(said) == if at == 0 { chars } else { chars[..at] }
  } else {
    result is none
  }

  claim if result is some(said) { text.starts_with(said) }

  (opened, _) = split_suffix_where(text, char => char is not '(' | ')')
  var before = opened
  if pop_char(edit before) != '(' { return none }
  if not have_one_source(before, text, insertions) { return none }
  if before.is_empty() { text } else { before }
}

fn ends_with_digit(text: Str) -> Bool {
  claim result == (last_except(chars_of(text), is_invisible_spec) is some('0'..='9'))

  (visible, _) = split_suffix_where(text, is_invisible)
  last_char(visible) is some('0'..='9')
}

// Returns true if the mark is a quote, and the text before it has left no quotation of its kind
// open. In a message, a quote can only close one that came from the same place.
fn closes_nothing(before: Str, mark: Char, insertions: [Insertion]) -> Bool {
  proved require follow_one_another(insertions)
  claim result == is_stray_quote(chars_of(before), mark, insertions)

  opening = opening_quote(mark) else return false
  (through_quote, _) = split_suffix_where(before, char => char != opening and char != mark)
  var earlier = through_quote
  if pop_char(edit earlier) != opening { return true }
  if not have_one_source(earlier, before, insertions) { return true }

  // A straight quote looks the same at both ends, so it only opens a quotation if it starts a word.
  opening == mark and not starts_a_word(earlier, mark)
}

// Only these four quotes are also written for units.
table opening_quote(closing: Char) -> Char? {
  '"'  => '"'
  '\'' => '\''
  '”'  => '“'
  '’'  => '‘'
  else => none
}

// Takes the text before an opening mark. Returns true if only invisible characters and more opening
// marks part it from white space or the start of the text.
fn starts_a_word(before: Str, mark: Char) -> Bool {
  is_straight = mark is '"' | '\''
  (outside, _) = split_suffix_where(before, char => {
    // A straight quote that follows one of its own kind closes it, as in "".
    if is_straight and char == mark { false } else { is_opening_mark(char) or is_invisible(char) }
  })

  previous = last_char(outside) else return true
  previous.is_space()
}
