// Describes the kinds of character that src/kinds.stet tells apart. It shares no list with the
// code, so that a slip in either one is caught.

part of hangul

import unicode

spec fn is_invisible_spec(char: Char) -> Bool { unicode.is_default_ignorable(char) }

spec fn is_opening_mark_spec(char: Char) -> Bool {
  ['"', '\'', '`', '‘', '“', '«', '「', '『', '〈', '《', '【', '[', '<', '('].has(char)
}

spec fn is_closing_mark_spec(char: Char) -> Bool {
  [
    '"', '\'', '`', '’', '”', '»', '」', '』', '〉', '》', '】', ']', '>', '.', '!', '?', '…', '~',
  ].has(char)
}

// A search reads past these, in a query and in a name.
spec fn gives_no_key(char: Char) -> Bool {
  char.is_space() or (is_invisible_spec(char) and Int(char) is not 0xe0020..=0xe007f)
}
