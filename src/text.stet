// Builds text, splits it and reads it from its end, with each result stated in the characters that
// this package's claims use.

part of hangul

fn text_of(chars: [Char]) -> Text {
  claim chars_of(result) == chars

  Text.from_chars(chars)
}

// Splits text after its first `count` characters.
fn split_after_chars(text: Str, count: Size) -> (Str, Str) {
  proved require count <= chars_of(text).size
  claim chars_of(text) == chars_of(result.0) + chars_of(result.1)
  claim chars_of(result.0).size == count

  start = text.first_chars(count)
  proof chars_of_joined(start, text[start.size..], text)
  (start, text[start.size..])
}

fn last_char(text: Str) -> Char? {
  claim result == chars_of(text).last()

  var rest = text
  pop_char(edit rest)
}

fn pop_char(edit text: Str) -> Char? {
  claim (old text).starts_with(text)
  claim (result is none) == (old text.size == 0)
  claim if result is some(char) {
    text.size + char.utf8_size() == old text.size and chars_of(old text) == chars_of(text) + [char]
  } else {
    chars_of(old text) == []
  }

  spec whole = text
  char = try text.next_back()
  proof chars_of_joined(text, whole[text.size..], whole)
  char
}

// Splits text before the longest suffix whose characters all pass a test. `unicode` has this too,
// but claims nothing about its result.
fn split_suffix_where(text: Str, passes: pure fn(Char) -> Bool) -> (Str, Str) {
  claim terminates
  claim text == result.0 + result.1
  claim chars_of(text) == chars_of(result.0) + chars_of(result.1)
  claim chars_of(result.0).size == suffix_start(chars_of(text), passes)

  var before = text
  loop {
    // This is why the text can be cut where `before` ends.
    invariant text.starts_with(before) and text.is_boundary(before.size)
    decreases before.size

    // Only characters that pass have been dropped, so the suffix still starts at the same place.
    invariant suffix_start(chars_of(before), passes) == suffix_start(chars_of(text), passes)

    var rest = before
    char = pop_char(edit rest) else break
    if not passes(char) { break }
    before = rest
  }

  (before, text[before.size..])
}
