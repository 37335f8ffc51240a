// Tells square brackets that quote a word, as in [검], from a footnote mark, as in 사과[1].

part of hangul

// Where the [ ends that was last found to start a word, and the last such [ of the template's, in
// bytes. Each [ is only looked for once, or a long run of ] would take quadratic time.
type Brackets { nearest_end: Size? = none, own_end: Size? = none }

// Takes the text before a ]. Returns true if the nearest [ doesn't start a word, or if the template
// wrote the ] and its own nearest [ doesn't.
fn Brackets.may_end_footnote(edit self, before: Str, insertions: [Insertion]) -> Bool {
  proved require follow_one_another(insertions) and @are_right_for(before, insertions)
  claim result
    == (is_in_footnote(chars_of(before)) or is_in_own_footnote(chars_of(before), insertions))
  claim result or @are_right_for(before, insertions)

  if not is_still_ahead(@nearest_end, before) {
    through_nearest = through_last_bracket(before)
    if may_open_footnote(through_nearest) { return true }
    @nearest_end = through_nearest.size
  }

  if not is_still_ahead(@own_end, before) and is_in_template(before, insertions) {
    through_own = through_template_bracket(before, insertions)
    if may_open_footnote(through_own) { return true }
    @own_end = through_own.size
  }

  false
}

// Returns true if a [ has been found, and reading backward hasn't passed it yet.
fn is_still_ahead(bracket_end: Size?, unread: Str) -> Bool {
  bracket_end is some(end) and end <= unread.size
}

// Takes a text up to and including a [, or "" if there's none. Returns true if that [ doesn't start
// a word, since it may then open a footnote mark or an index.
fn may_open_footnote(through_bracket: Str) -> Bool {
  proved require last_char(through_bracket) is none | some('[')
  claim result == is_in_footnote(chars_of(through_bracket))

  var before = through_bracket
  pop_char(edit before) is some(bracket) and not starts_a_word(before, bracket)
}

// Returns a text up to and including its last [, or "" if it has none.
fn through_last_bracket(text: Str) -> Str {
  claim ends_at_last_bracket(result, text) and text.slice(0, result.size) == result
  claim last_char(result) is none | some('[')
  claim is_in_footnote(chars_of(result)) == is_in_footnote(chars_of(text))

  split_suffix_where(text, char => char != '[').0
}

// Returns a message up to and including the template's own last [, or "" if it wrote none.
fn through_template_bracket(message: Str, insertions: [Insertion]) -> Str {
  proved require follow_one_another(insertions)
  claim terminates
  claim message.starts_with(result) and message.slice(0, result.size) == result
  claim last_char(result) is none | some('[')
  claim chars_of(result) == up_to_own_bracket(chars_of(message), insertions)

  var rest = message
  loop {
    invariant message.starts_with(rest)
    invariant up_to_own_bracket(chars_of(rest), insertions)
      == up_to_own_bracket(chars_of(message), insertions)
    decreases rest.size

    through_bracket = through_last_bracket(rest)
    rest = through_bracket
    if pop_char(edit rest) is none or is_in_template(rest, insertions) { return through_bracket }
  }
}
