// Proves that what `Brackets` remembers stays true as a text is read back from its end.

part of hangul

// Each [ that's remembered, and that's still in the text, is its nearest and starts a word.
spec fn Brackets.are_right_for(self, text: Str, insertions: [Insertion]) -> Bool {
  (if @nearest_end is some(end) and end <= text.size {
    text.slice(0, end) is some(start)
      and ends_at_last_bracket(start, text)
      and not is_in_footnote(chars_of(text))
  })
    and if @own_end is some(end) and end <= text.size {
      text.slice(0, end) is some(start)
        and ends_at_own_bracket(start, text, insertions)
        and not is_in_footnote(chars_of(start))
    }
}

proof fn brackets_stay_right(brackets: Brackets, shorter: Str, text: Str, insertions: [Insertion]) {
  require text.starts_with(shorter) and brackets.are_right_for(text, insertions)
  claim brackets.are_right_for(shorter, insertions)

  if brackets.nearest_end is some(end) and text.slice(0, end) is some(start) {
    bracket_stays_last(start, shorter, text)
  }

  if brackets.own_end is some(end) and text.slice(0, end) is some(start) {
    own_bracket_stays_last(start, shorter, text, insertions)
  }
}

spec fn ends_at_last_bracket(start: Str, text: Str) -> Bool {
  text.starts_with(start)
    and chars_of(start).size == suffix_start(chars_of(text), char => char != '[')
}

// Cutting a text after its last [ doesn't change what a ] would close.
proof fn bracket_stays_last(start: Str, shorter: Str, text: Str) {
  require text.starts_with(shorter)
  claim if ends_at_last_bracket(start, text) and start.size <= shorter.size {
    ends_at_last_bracket(start, shorter)
      and is_in_footnote(chars_of(shorter)) == is_in_footnote(chars_of(text))
  }

  if text.starts_with(start) and start.size <= shorter.size { chars_of_prefix(start, shorter) }
}

spec fn ends_at_own_bracket(start: Str, text: Str, insertions: [Insertion]) -> Bool {
  text.starts_with(start) and chars_of(start) == up_to_own_bracket(chars_of(text), insertions)
}

// Nor does cutting it after the template's last [ change what the template's ] would close.
proof fn own_bracket_stays_last(start: Str, shorter: Str, text: Str, insertions: [Insertion]) {
  require text.starts_with(shorter)
  claim if ends_at_own_bracket(start, text, insertions) and start.size <= shorter.size {
    ends_at_own_bracket(start, shorter, insertions)
  }

  if ends_at_own_bracket(start, text, insertions) and start.size <= shorter.size {
    chars_of_prefix(start, shorter)
    own_bracket_is_kept(chars_of(text), chars_of(shorter).size, insertions)
  }
}

proof fn own_bracket_is_kept(text: [Char], end: Int, insertions: [Insertion]) {
  require up_to_own_bracket(text, insertions).size <= end <= text.size
  claim up_to_own_bracket(text[..end], insertions) == up_to_own_bracket(text, insertions)
  decreases text.size

  if text.find_last_where(char => char == '[') is some(at) and end <= at {
    own_bracket_is_kept(text[..at], end, insertions)
  }
}
