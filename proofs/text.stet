// Relates a text's bytes to its characters.

part of hangul

spec fn chars_of(text: Str) -> [Char] { text.chars.remaining() }

// Texts with the same characters are the same text.
proof fn same_text(a: Str, b: Str) {
  require chars_of(a) == chars_of(b)
  claim a == b

  utf8_back(a, b)
}

proof fn chars_of_joined(first: Str, second: Str, whole: Str) {
  require whole == first + second
  claim chars_of(whole) == chars_of(first) + chars_of(second)

  utf8_chars_join(first, second)
}

proof fn chars_of_prefix(start: Str, whole: Str) {
  require whole.starts_with(start)
  claim chars_of(start).is_prefix_of(chars_of(whole))

  utf8_chars_join(start, whole.bytes[start.size..])
}
