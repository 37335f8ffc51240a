// The kinds of character that particles and searches tell apart. Claims use the twins in
// proofs/kinds.stet, which have lists of their own.

part of hangul

import unicode

// A character that isn't drawn, such as a zero-width space or a mark for the text's direction.
fn is_invisible(char: Char) -> Bool {
  claim result == is_invisible_spec(char)

  unicode.is_default_ignorable(char)
}

// A search still sees the tags that spell a regional flag, since they tell one flag from another.
fn is_invisible_to_search(char: Char) -> Bool {
  is_invisible(char) and char is not '\u{e0020}'..='\u{e007f}'
}

// A quote or a bracket that may come before a word.
fn is_opening_mark(char: Char) -> Bool {
  claim result == is_opening_mark_spec(char)

  char is '"' | '\'' | '`' | '‘' | '“' | '«' | '「' | '『' | '〈' | '《' | '【' | '[' | '<' | '('
}

// A mark that may follow a word, and isn't said. Symbols such as % and * aren't here, since they're
// said aloud or hide a letter. Nor is ), which may end an aside.
fn is_closing_mark(char: Char) -> Bool {
  claim result == is_closing_mark_spec(char)

  char is '"' | '\'' | '`' | '’' | '”' | '»' | '」' | '』' | '〉' | '》' | '】' | ']' | '>'
    or char is '.' | '!' | '?' | '…' | '~'
}

// Old Hangul is included, though its sounds are unknown.
fn is_hangul(letter: Char) -> Bool {
  letter is '가'..='힣' | 'ㄱ'..='ㆎ'
    or letter is '\u{1100}'..='\u{11ff}' | '\u{a960}'..='\u{a97f}' | '\u{d7b0}'..='\u{d7ff}'
}
