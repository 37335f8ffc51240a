// Relates a text's bytes to its characters.

part of hangul

spec fn chars_of(text: Str) -> [Char] { text.chars.remaining() }

// Texts with the same characters are the same text.
proof fn same_text(a: Str, b: Str) {
  require chars_of(a) == chars_of(b)
  claim a == b

  utf8_back(a, b)
}

proof fn chars_of_joined(first: Str, second: Str, whole: Str) {
  require whole == first + second
  claim chars_of(whole) == chars_of(first) + chars_of(second)
}

proof fn chars_of_prefix(start: Str, whole: Str) {
  require whole.starts_with(start)
  claim chars_of(start).is_prefix_of(chars_of(whole))
}

// Where the longest suffix begins whose characters all pass a test.
spec fn suffix_start(chars: [Char], passes: fn(Char) -> Bool) -> Int {
  (chars.find_last_where(char => not passes(char)) else -1) + 1
}

proof fn ascii_is_its_bytes(text: Str) {
  require every char in chars_of(text) { Int(char) < 128 }
  claim chars_of(text) == text.bytes.map(byte => Char(byte))
  decreases text.size

  if text.size > 0 { ascii_is_its_bytes(text[1..]) }
}

// The same as `chars_of`, for bytes that a proof has put together.
spec fn decoded(bytes: [u8]) -> [Char] {
  utf8_chars(bytes).map(code => Char.of(u32.of(code) else 0) else '\u{0}')
}

proof fn text_decodes(text: Str) { claim decoded(text) == chars_of(text) }

spec fn encoded(chars: [Char]) -> [u8] { chars.flat_map(char => utf8_of(Int(char))) }

proof fn text_encodes(text: Str) { claim encoded(chars_of(text)) == text.bytes }

proof fn decodings_are_joined(first: [u8], second: [u8]) {
  require is_utf8(first)
  claim decoded(first + second) == decoded(first) + decoded(second)
}

proof fn texts_are_joined(first: Str, second: Str) {
  claim decoded(first.bytes + second) == chars_of(first) + chars_of(second)
  claim encoded(chars_of(first)) == first.bytes
  claim encoded(chars_of(first) + chars_of(second)) == first.bytes + second

  text_decodes(first)
  text_encodes(first)
}

proof fn encoding_is_cut(chars: [Char], at: Int) {
  require 0 <= at < chars.size
  claim encoded(chars) == encoded(chars[..at]) + utf8_of(Int(chars[at])) + encoded(chars[at + 1..])
}

proof fn encoding_grows(text: [Char], a: Int, b: Int) {
  require 0 <= a <= text.size and 0 <= b <= text.size
  claim (a < b) == (encoded(text[..a]).size < encoded(text[..b]).size)
}

// A part of a text's bytes that's a text itself is a run of its characters.
proof fn part_decodes(text: Str, start: Int, end: Int) {
  require 0 <= start < end <= text.size and is_utf8(text.bytes[start..end])

  spec first = decoded(text.bytes[..start]).size
  spec last = decoded(text.bytes[..end]).size

  claim first <= last <= chars_of(text).size
    and chars_of(text)[first..last] == decoded(text.bytes[start..end])
    and encoded(chars_of(text)[..first]).size == start
    and encoded(chars_of(text)[..last]).size == end

  chars_of_joined(text[..start], text[start..end], text[..end])
  chars_of_prefix(text[..end], text)
  text_decodes(text[start..end])
  text_encodes(text[..start])
}
