// Tells a mark that closes a quotation from one that may stand for a unit, as in 27" or 6', or end
// a footnote mark, as in 사과[1].

part of hangul

import unicode

// Returns true if the mark is a quote, and the text before it has left no quotation of its kind
// open. In a message, a quote can only close one that came from the same place.
fn closes_nothing(before: Str, mark: Char, insertions: [Insertion]) -> Bool {
  proved require are_in_order(insertions)
  claim result == is_stray_quote(chars_of(before), mark, insertions)

  opening = opening_quote(mark) else return false
  (through_quote, _) = split_suffix_where(before, char => char != opening and char != mark)
  var earlier = through_quote
  if pop_char(edit earlier) != opening { return true }
  if not have_one_source(earlier, before, insertions) { return true }
  if opening != mark { return false }

  // A straight quote looks the same at both ends, so it only opens a quotation if it starts a word.
  (outside, _) = split_suffix_where(earlier, char => {
    (is_opener(char) and char != mark) or unicode.is_default_ignorable(char)
  })

  last_char(outside) is some(char) and not char.is_space()
}

// Only these four quotes are also written for units.
table opening_quote(closing: Char) -> Char? {
  '"'  => '"'
  '\'' => '\''
  '”'  => '“'
  '’'  => '‘'
  else => none
}

// Takes the text before a ], and returns it up to and including the nearest [, or "" if there's no
// [. Returns none if that [ doesn't start a word, since it may open a footnote mark or an index.
fn through_opening_bracket(before: Str) -> Str? {
  claim (result is none) == is_in_footnote(chars_of(before))
  claim if result is some(start) { ends_at_last_bracket(start, before) }

  (through_bracket, _) = split_suffix_where(before, char => char != '[')
  (outside, _) = split_suffix_where(through_bracket, char => {
    is_opener(char) or unicode.is_default_ignorable(char)
  })

  if last_char(outside) is some(char) and not char.is_space() { none } else { through_bracket }
}

// Returns a message up to and including the template's own last [, or "" if it wrote none.
fn through_template_bracket(message: Str, insertions: [Insertion]) -> Str {
  proved require are_in_order(insertions)
  claim terminates
  claim message.starts_with(result)
  claim chars_of(result) == up_to_own_bracket(chars_of(message), insertions)

  var rest = message
  loop {
    decreases rest.size

    (through_bracket, _) = split_suffix_where(rest, char => char != '[')
    rest = through_bracket
    if pop_char(edit rest) is none or insertion_at(insertions, rest.size) is none {
      return through_bracket
    }
  }
}

fn is_opener(char: Char) -> Bool {
  claim result == is_opening_mark(char)

  char is '"' | '\'' | '`' | '‘' | '“' | '«' | '「' | '『' | '〈' | '《' | '【' | '[' | '<' | '('
}
