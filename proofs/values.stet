// Relates the marks of a message to the values in it.

part of hangul

spec fn is_quote_or_bracket(char: Char) -> Bool { char is '"' | '\'' | '“' | '”' | '‘' | '’' | '[' }

spec fn may_be_passed_over(char: Char) -> Bool {
  not is_invisible_spec(char) and (is_closing_mark_spec(char) or char is '(' | ')')
}

// True if a value has no quote and no [, and the first thing that can be seen of it isn't a closing
// mark or a parenthesis.
spec fn is_plain(value: [Char]) -> Bool {
  every at in 0..value.size {
    not is_quote_or_bracket(value[at])
      and (not may_be_passed_over(value[at])
        or value[..at].any(char => not is_invisible_spec(char)))
  }
}

spec fn are_plain(values: [(Str, Str)]) -> Bool {
  every value in values { is_plain(chars_of(value.1)) }
}

spec fn holds_plain_value(insertion: Insertion, message: [u8]) -> Bool {
  0 <= insertion.start <= insertion.end <= message.size
    and is_utf8(message[insertion.start..insertion.end])
    and is_plain(decoded(message[insertion.start..insertion.end]))
}

proof fn insertions_are_plain(parts: [Part], values: [(Str, Str)]) {
  require are_plain(values)
  claim every insertion in insertions_in(parts, values) {
    holds_plain_value(insertion, message_of(parts, values))
  }

  if parts.last() is some(part) {
    insertions_are_plain(parts[..parts.size - 1], values)
    if part is :value(name) and values.find_where(value => value.0 == name) is some(at) {
      text_decodes(values[at].1)
    }
  }
}

// What plain values mean for one character of the message.
spec fn is_plain_at(text: [Char], at: Int, insertions: [Insertion]) -> Bool {
  not (0 <= at < text.size)
    or ((not is_quote_or_bracket(text[at]) or is_from_template(text[..at], insertions))
      and not (may_be_passed_over(text[at]) and is_first_in_value(text[..at], insertions)))
}

proof fn encoding_grows(text: [Char], a: Int, b: Int) {
  require 0 <= a <= text.size and 0 <= b <= text.size
  claim (a < b) == (encoded(text[..a]).size < encoded(text[..b]).size)
}

proof fn value_is_plain_at(text: [Char], start: Int, end: Int, insertion: Insertion, at: Int) {
  require 0 <= start <= end <= text.size and 0 <= at < text.size
  require is_plain(text[start..end])
  require insertion.start == encoded(text[..start]).size
  require insertion.end == encoded(text[..end]).size

  claim is_plain_at(text, at, [insertion])

  encoding_grows(text, at, start)
}

proof fn insertion_is_plain_at(message: Str, insertion: Insertion, at: Int) {
  require holds_plain_value(insertion, message)
  claim is_plain_at(chars_of(message), at, [insertion])

  Insertion { start, end } = insertion
  if start < end and 0 <= at < chars_of(message).size {
    prove is_utf8(message.bytes[..end])
    chars_of_joined(message[..start], message[start..end], message[..end])
    chars_of_prefix(message[..end], message)
    text_decodes(message[start..end])
    text_encodes(message[..start])
    spec first = chars_of(message[..start]).size
    spec last = chars_of(message[..end]).size
    value_is_plain_at(chars_of(message), first, last, insertion, at)
  }
}

proof fn message_is_plain_at(message: Str, insertions: [Insertion], at: Int) {
  require every insertion in insertions { holds_plain_value(insertion, message) }
  claim is_plain_at(chars_of(message), at, insertions)

  prove every insertion in insertions { is_plain_at(chars_of(message), at, [insertion]) } by {
    insertion_is_plain_at(message, insertion, at)
  }
}

// Reading a message as its values and its template can only take a sound away.
proof fn values_only_hide_a_sound(
  text: [Char],
  is_stray: Bool,
  was_stray: Bool,
  insertions: [Insertion],
) {
  require is_stray or not was_stray
  claim sound_behind_marks(text, is_stray, insertions) is none
    or sound_behind_marks(text, is_stray, insertions) == sound_behind_marks(text, was_stray, [])
  decreases text.size

  if text.last() is some(last) {
    spec before = text[..text.size - 1]
    values_only_hide_a_sound(
      before,
      is_stray or is_stray_quote(before, last, insertions),
      was_stray or is_stray_quote(before, last, []),
      insertions,
    )
    if last == ')' and opening_parenthesis(before, []) is some(at) {
      values_only_hide_a_sound(before[..at], is_stray, was_stray, insertions)
    }
  }
}

proof fn own_footnote_is_a_footnote(before: [Char], insertions: [Insertion]) {
  require every at in 0..before.size {
    before[at] != '[' or is_from_template(before[..at], insertions)
  }

  claim is_in_footnote(up_to_own_bracket(before, insertions)) == is_in_footnote(before)
}

proof fn plain_values_hide_no_sound(
  text: [Char],
  has_stray_quote: Bool,
  insertions: [Insertion],
  message: [u8],
) {
  require encoded(text).is_prefix_of(message) and hold_no_strays(insertions, message)
  require every at in 0..text.size { is_plain_at(text, at, insertions) }

  claim sound_behind_marks(text, has_stray_quote, insertions)
    == sound_behind_marks(text, has_stray_quote, [])

  decreases text.size

  if text.last() is some(last) {
    spec before = text[..text.size - 1]
    plain_values_hide_no_sound(before, true, insertions, message)
    plain_values_hide_no_sound(before, false, insertions, message)
    own_footnote_is_a_footnote(before, insertions)
    own_footnote_is_a_footnote(before, [])
    prove is_plain_at(text, before.size, insertions)
    prove is_stray_quote(before, last, insertions) == is_stray_quote(before, last, [])
    if last == ')' and opening_parenthesis(before, []) is some(at) {
      encoding_is_cut(before, at)
      plain_values_hide_no_sound(before[..at], has_stray_quote, insertions, message)
      encoding_adds_no_parenthesis(before[at + 1..])
      pair_is_not_split(message, encoded(before[..at]).size, encoded(before).size, insertions)
      prove opening_parenthesis(before, insertions) == at
      prove is_plain_at(text, at, insertions)
      prove not is_first_in_value(before[..at], insertions)
    }
  }
}

proof fn unit_mark_is_stray(start: [Char], number: [Char], mark: Char, insertions: [Insertion]) {
  require is_inserted(start, number + [mark], insertions)
  require mark is '"' | '\'' | '’' | '”'
  require every char in number { char is not '"' | '\'' | '‘' | '“' }
  claim is_stray_quote(start + number, mark, insertions)

  if opening_quote_in(start + number, mark) is some(at) { encoding_is_cut(start, at) }
}

// `unread` is the part of a value that's left once some marks and asides have been passed over.
proof fn sound_is_the_values(
  start: [Char],
  unread: [Char],
  insertion: Insertion,
  insertions: [Insertion],
  is_stray: Bool,
  is_stray_alone: Bool,
) {
  spec sound = sound_behind_marks(start + unread, is_stray, insertions)

  require insertions.has(insertion)
  require insertion.start == encoded(start).size and encoded(start + unread).size <= insertion.end
  require unread.any(char => not is_invisible_spec(char))
  require every char in unread { char is not '0'..='9' }

  claim sound is none or sound == sound_behind_marks(unread, is_stray_alone, [])

  decreases unread.size

  spec last = unread[unread.size - 1]
  spec before = unread[..unread.size - 1]
  prove holds(insertion, encoded(start + before).size)
  if before.any(char => not is_invisible_spec(char)) {
    sound_is_the_values(
      start,
      before,
      insertion,
      insertions,
      is_stray or is_stray_quote(start + before, last, insertions),
      is_stray_alone or is_stray_quote(before, last, []),
    )
    sound_is_the_values(start, before, insertion, insertions, is_stray, is_stray_alone)
  } else {
    invisible_start_is_first(start, before, insertion, insertions)
  }

  own_footnote_is_a_footnote(before, [])
  prove if is_in_footnote(before) { is_in_footnote(start + before) }
  if last == ')' and opening_parenthesis(start + before, insertions) is some(at) {
    if at < start.size { encoding_is_cut(start, at) }
    spec said = before[..at - start.size]
    prove opening_parenthesis(before, []) == said.size
    encoding_is_cut(start + before, at)
    if said.any(char => not is_invisible_spec(char)) {
      sound_is_the_values(start, said, insertion, insertions, is_stray, is_stray_alone)
    } else {
      invisible_start_is_first(start, said, insertion, insertions)
    }
  }
}

proof fn invisible_start_is_first(
  start: [Char],
  hidden: [Char],
  insertion: Insertion,
  insertions: [Insertion],
) {
  require insertions.has(insertion)
  require insertion.start == encoded(start).size and encoded(start + hidden).size < insertion.end
  require every char in hidden { is_invisible_spec(char) }
  claim is_first_in_value(start + hidden, insertions)

  encoding_grows(start + hidden, start.size, suffix_start(start + hidden, is_invisible_spec))
}
