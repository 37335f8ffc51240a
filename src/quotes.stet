// Tells a mark that closes a quotation from one that may stand for a unit, as in 27" or 6', or end
// a footnote mark, as in 사과[1].

part of hangul

// Returns true if the mark is a quote, and the text before it has left no quotation of its kind
// open. In a message, a quote can only close one that came from the same place.
fn closes_nothing(before: Str, mark: Char, insertions: [Insertion]) -> Bool {
  proved require are_in_order(insertions)
  claim result == is_stray_quote(chars_of(before), mark, insertions)

  opening = opening_quote(mark) else return false
  (through_quote, _) = split_suffix_where(before, char => char != opening and char != mark)
  var earlier = through_quote
  if pop_char(edit earlier) != opening { return true }
  if not have_one_source(earlier, before, insertions) { return true }
  if opening != mark { return false }

  // A straight quote looks the same at both ends, so it only opens a quotation if it starts a word.
  (outside, _) = split_suffix_where(earlier, char => {
    (is_opening_mark(char) and char != mark) or is_invisible(char)
  })

  last_char(outside) is some(char) and not char.is_space()
}

// Only these four quotes are also written for units.
table opening_quote(closing: Char) -> Char? {
  '"'  => '"'
  '\'' => '\''
  '”'  => '“'
  '’'  => '‘'
  else => none
}

// A text up to the [ that was last found to start a word, and up to the last such [ of the
// template's. Each [ is only looked for once, or a long run of ] would take quadratic time.
type Brackets { through_nearest: Str? = none, through_own: Str? = none }

// Takes the text before a ]. Returns true if the nearest [ doesn't start a word, or if the template
// wrote the ] and its own nearest [ doesn't.
fn Brackets.may_end_footnote(edit self, before: Str, insertions: [Insertion]) -> Bool {
  from before, insertions
  proved require are_in_order(insertions) and @are_right_for(before, insertions)
  claim result
    == (is_in_footnote(chars_of(before)) or is_in_own_footnote(chars_of(before), insertions))
  claim result or @are_right_for(before, insertions)

  if not is_still_ahead(@through_nearest, before) {
    @through_nearest = through_opening_bracket(before) else return true
  }

  if not is_still_ahead(@through_own, before) and is_in_template(before, insertions) {
    through_own = through_template_bracket(before, insertions)
    if through_opening_bracket(through_own) is none { return true }
    @through_own = through_own
  }

  false
}

// Returns true if a [ has been found, and reading backward hasn't passed it yet.
fn is_still_ahead(through_bracket: Str?, unread: Str) -> Bool {
  through_bracket is some(start) and start.size <= unread.size
}

// Takes the text before a ], and returns it up to and including the nearest [, or "" if there's no
// [. Returns none if that [ doesn't start a word, since it may open a footnote mark or an index.
fn through_opening_bracket(before: Str) -> Str? {
  claim (result is none) == is_in_footnote(chars_of(before))
  claim if result is some(start) { ends_at_last_bracket(start, before) }

  (through_bracket, _) = split_suffix_where(before, char => char != '[')
  (outside, _) =
    split_suffix_where(through_bracket, char => { is_opening_mark(char) or is_invisible(char) })

  if last_char(outside) is some(char) and not char.is_space() { none } else { through_bracket }
}

// Returns a message up to and including the template's own last [, or "" if it wrote none.
fn through_template_bracket(message: Str, insertions: [Insertion]) -> Str {
  proved require are_in_order(insertions)
  claim terminates
  claim message.starts_with(result)
  claim chars_of(result) == up_to_own_bracket(chars_of(message), insertions)

  var rest = message
  loop {
    invariant message.starts_with(rest)
    invariant up_to_own_bracket(chars_of(rest), insertions)
      == up_to_own_bracket(chars_of(message), insertions)
    decreases rest.size

    (through_bracket, _) = split_suffix_where(rest, char => char != '[')
    rest = through_bracket
    if pop_char(edit rest) is none or is_in_template(rest, insertions) { return through_bracket }
  }
}
