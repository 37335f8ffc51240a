// Says which values are inert, and proves that a message of those has the sound that it would have
// as one word.

part of hangul

spec fn are_inert(values: [(Str, Str)]) -> Bool {
  every value in values { is_inert(chars_of(value.1)) }
}

// True if a value has no quote, no [ and no stray parenthesis, and the first thing that can be seen
// of it isn't a closing mark or a parenthesis.
spec fn is_inert(value: [Char]) -> Bool {
  every at in 0..value.size {
    not is_quote_or_bracket(value[at])
      and not is_stray_parenthesis(value, at)
      and (not may_be_passed_over(value[at])
        or value[..at].any(char => not is_invisible_spec(char)))
  }
}

// True of a value's first parenthesis if it closes, and of its last if it opens.
spec fn is_stray_parenthesis(value: [Char], at: Int) -> Bool {
  (value.get(at) == ')' and not value[..at].any(is_parenthesis))
    or (value.get(at) == '(' and not value[at + 1..].any(is_parenthesis))
}

spec fn is_parenthesis(char: Char) -> Bool { char is '(' | ')' }

spec fn is_quote_or_bracket(char: Char) -> Bool { char is '"' | '\'' | '“' | '”' | '‘' | '’' | '[' }

spec fn may_be_passed_over(char: Char) -> Bool {
  not is_invisible_spec(char) and (is_closing_mark_spec(char) or char is '(' | ')')
}

spec fn holds_inert_value(insertion: Insertion, message: [u8]) -> Bool {
  0 <= insertion.start <= insertion.end <= message.size
    and is_utf8(message[insertion.start..insertion.end])
    and is_inert(decoded(message[insertion.start..insertion.end]))
}

proof fn insertions_are_inert(parts: [Part], values: [(Str, Str)]) {
  require are_inert(values)
  claim every insertion in insertions_in(parts, values) {
    holds_inert_value(insertion, message_of(parts, values))
  }

  if parts.last() is some(part) {
    insertions_are_inert(parts[..parts.size - 1], values)
    if part is :value(name) and values.find_where(value => value.0 == name) is some(at) {
      text_decodes(values[at].1)
    }
  }
}

// What inert values mean for one character of the message.
spec fn is_inert_at(text: [Char], at: Int, insertions: [Insertion]) -> Bool {
  not (0 <= at < text.size)
    or ((not is_quote_or_bracket(text[at]) or is_from_template(text[..at], insertions))
      and not (may_be_passed_over(text[at]) and is_first_in_value(text[..at], insertions))
      and if text[at] == ')' and opening_parenthesis(text[..at], []) is some(opening) {
        not is_split(text[..opening], text[..at], insertions)
      })
}

proof fn value_is_inert_at(text: [Char], start: Int, end: Int, insertion: Insertion, at: Int) {
  require 0 <= start <= end <= text.size and 0 <= at < text.size
  require is_inert(text[start..end])
  require insertion.start == encoded(text[..start]).size
  require insertion.end == encoded(text[..end]).size

  claim is_inert_at(text, at, [insertion])

  encoding_grows(text, at, start)
  encoding_grows(text, at, end)
  if text[at] == ')' and opening_parenthesis(text[..at], []) is some(opening) {
    encoding_grows(text, opening, start)
    encoding_grows(text, opening, end)
    prove if start <= at < end { not is_stray_parenthesis(text[start..end], at - start) }
    prove if start <= opening < end { not is_stray_parenthesis(text[start..end], opening - start) }
    prove (start <= opening < end) == (start <= at < end)
  }
}

proof fn insertion_is_inert_at(message: Str, insertion: Insertion, at: Int) {
  require holds_inert_value(insertion, message)
  claim is_inert_at(chars_of(message), at, [insertion])

  Insertion { start, end } = insertion
  if start < end and 0 <= at < chars_of(message).size {
    part_decodes(message, start, end)
    spec first = decoded(message.bytes[..start]).size
    spec last = decoded(message.bytes[..end]).size
    value_is_inert_at(chars_of(message), first, last, insertion, at)
  }
}

proof fn message_is_inert_at(message: Str, insertions: [Insertion], at: Int) {
  require every insertion in insertions { holds_inert_value(insertion, message) }
  claim is_inert_at(chars_of(message), at, insertions)

  prove every insertion in insertions { is_inert_at(chars_of(message), at, [insertion]) } by {
    insertion_is_inert_at(message, insertion, at)
  }
}

proof fn inert_values_hide_no_sound(text: [Char], has_stray_quote: Bool, insertions: [Insertion]) {
  require every at in 0..text.size { is_inert_at(text, at, insertions) }

  claim sound_behind_marks(text, has_stray_quote, insertions)
    == sound_behind_marks(text, has_stray_quote, [])

  decreases text.size

  if text.last() is some(last) {
    spec before = text[..text.size - 1]
    inert_values_hide_no_sound(before, true, insertions)
    inert_values_hide_no_sound(before, false, insertions)
    own_footnote_is_a_footnote(before, insertions)
    own_footnote_is_a_footnote(before, [])
    prove is_inert_at(text, before.size, insertions)
    prove is_stray_quote(before, last, insertions) == is_stray_quote(before, last, [])
    if last == ')' and opening_parenthesis(before, []) is some(at) {
      inert_values_hide_no_sound(before[..at], has_stray_quote, insertions)
      prove opening_parenthesis(before, insertions) == at
      prove is_inert_at(text, at, insertions)
      prove not is_first_in_value(before[..at], insertions)
    }
  }
}
