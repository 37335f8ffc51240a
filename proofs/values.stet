// Proves what a value's own marks do to the sound of a message, whatever was written before it.

part of hangul

// Reading a message as its values and its template can only take a sound away.
proof fn values_only_hide_a_sound(
  text: [Char],
  is_stray: Bool,
  was_stray: Bool,
  insertions: [Insertion],
) {
  require is_stray or not was_stray
  claim sound_behind_marks(text, is_stray, insertions) is none
    or sound_behind_marks(text, is_stray, insertions) == sound_behind_marks(text, was_stray, [])
  decreases text.size

  if text.last() is some(last) {
    spec before = text[..text.size - 1]
    values_only_hide_a_sound(
      before,
      is_stray or is_stray_quote(before, last, insertions),
      was_stray or is_stray_quote(before, last, []),
      insertions,
    )
    if last == ')' and opening_parenthesis(before, []) is some(at) {
      values_only_hide_a_sound(before[..at], is_stray, was_stray, insertions)
    }
  }
}

proof fn own_footnote_is_a_footnote(before: [Char], insertions: [Insertion]) {
  require every at in 0..before.size {
    before[at] != '[' or is_from_template(before[..at], insertions)
  }

  claim is_in_footnote(up_to_own_bracket(before, insertions)) == is_in_footnote(before)
}

// True if one of the insertions is just this value, where it follows `start`.
spec fn is_inserted(start: [Char], value: [Char], insertions: [Insertion]) -> Bool {
  any insertion in insertions {
    insertion.start == encoded(start).size and insertion.end == encoded(start + value).size
  }
}

proof fn stray_closing_is_split(start: [Char], value: [Char], insertions: [Insertion]) {
  require is_inserted(start, value, insertions)
  require value.last() == ')' and every char in value { char != '(' }

  claim sound_with(start + value, insertions) is none

  spec before = start + value[..value.size - 1]
  if before.find_last_where(char => char is '(' | ')') is some(at) and before[at] == '(' {
    encoding_is_cut(start, at)
  }
}

proof fn stray_opening_is_split(start: [Char], value: [Char], insertions: [Insertion]) {
  spec before = start + value

  require is_inserted(start, value, insertions)
  require value.has('(')

  claim sound_with(before + [')'], insertions) is none

  if before.find_last_where(char => char is '(' | ')') is some(at) {
    prove before[..at] == start + value[..at - start.size]
    encoding_is_cut(before, at)
  }
}

proof fn unit_mark_is_stray(start: [Char], number: [Char], mark: Char, insertions: [Insertion]) {
  require is_inserted(start, number + [mark], insertions)
  require mark is '"' | '\'' | '’' | '”'
  require every char in number { char is not '"' | '\'' | '‘' | '“' }
  claim is_stray_quote(start + number, mark, insertions)

  if opening_quote_in(start + number, mark) is some(at) { encoding_is_cut(start, at) }
}

// `unread` is the part of a value that's left once some marks and asides have been passed over.
proof fn sound_is_the_values(
  start: [Char],
  unread: [Char],
  insertion: Insertion,
  insertions: [Insertion],
  is_stray: Bool,
  is_stray_alone: Bool,
) {
  spec sound = sound_behind_marks(start + unread, is_stray, insertions)

  require insertions.has(insertion)
  require insertion.start == encoded(start).size and encoded(start + unread).size <= insertion.end
  require unread.any(char => not is_invisible_spec(char))
  require every char in unread { char is not '0'..='9' }

  claim sound is none or sound == sound_behind_marks(unread, is_stray_alone, [])

  decreases unread.size

  spec last = unread[unread.size - 1]
  spec before = unread[..unread.size - 1]
  prove holds(insertion, encoded(start + before).size)
  if before.any(char => not is_invisible_spec(char)) {
    sound_is_the_values(
      start,
      before,
      insertion,
      insertions,
      is_stray or is_stray_quote(start + before, last, insertions),
      is_stray_alone or is_stray_quote(before, last, []),
    )
    sound_is_the_values(start, before, insertion, insertions, is_stray, is_stray_alone)
  } else {
    invisible_start_is_first(start, before, insertion, insertions)
  }

  own_footnote_is_a_footnote(before, [])
  prove if is_in_footnote(before) { is_in_footnote(start + before) }
  if last == ')' and opening_parenthesis(start + before, insertions) is some(at) {
    if at < start.size { encoding_is_cut(start, at) }
    spec said = before[..at - start.size]
    prove opening_parenthesis(before, []) == said.size
    encoding_is_cut(start + before, at)
    if said.any(char => not is_invisible_spec(char)) {
      sound_is_the_values(start, said, insertion, insertions, is_stray, is_stray_alone)
    } else {
      invisible_start_is_first(start, said, insertion, insertions)
    }
  }
}

proof fn invisible_start_is_first(
  start: [Char],
  hidden: [Char],
  insertion: Insertion,
  insertions: [Insertion],
) {
  require insertions.has(insertion)
  require insertion.start == encoded(start).size and encoded(start + hidden).size < insertion.end
  require every char in hidden { is_invisible_spec(char) }
  claim is_first_in_value(start + hidden, insertions)

  encoding_grows(start + hidden, start.size, suffix_start(start + hidden, is_invisible_spec))
}
