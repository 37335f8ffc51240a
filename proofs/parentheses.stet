// Relates the parentheses of a message to those of the values in it.

part of hangul

spec fn is_parenthesis(byte: u8) -> Bool { byte is '(' | ')' }

// True unless the first parenthesis closes, or the last one opens.
spec fn has_no_stray(value: [u8]) -> Bool {
  every at in 0..value.size {
    (value[at] != ')' or value[..at].any(is_parenthesis))
      and (value[at] != '(' or value[at + 1..].any(is_parenthesis))
  }
}

spec fn have_no_strays(values: [(Str, Str)]) -> Bool {
  every value in values { has_no_stray(value.1) }
}

spec fn hold_no_strays(insertions: [Insertion], message: [u8]) -> Bool {
  every insertion in insertions {
    0 <= insertion.start <= insertion.end <= message.size
      and has_no_stray(message[insertion.start..insertion.end])
  }
}

proof fn insertions_are_values(parts: [Part], values: [(Str, Str)]) {
  claim if have_no_strays(values) {
    hold_no_strays(insertions_in(parts, values), message_of(parts, values))
  }

  if not parts.is_empty() { insertions_are_values(parts[..parts.size - 1], values) }
}

proof fn pair_is_not_split(message: [u8], opening: Int, closing: Int, insertions: [Insertion]) {
  require 0 <= opening < closing < message.size
  require message[opening] == '(' and message[closing] == ')'
  require every at in opening + 1..closing { not is_parenthesis(message[at]) }
  require hold_no_strays(insertions, message)
  claim every insertion in insertions { holds(insertion, opening) == holds(insertion, closing) }
}

// True if one of the insertions is just this value, where it follows `start`.
spec fn is_inserted(start: [Char], value: [Char], insertions: [Insertion]) -> Bool {
  any insertion in insertions {
    insertion.start == encoded(start).size and insertion.end == encoded(start + value).size
  }
}

proof fn stray_closing_is_split(start: [Char], value: [Char], insertions: [Insertion]) {
  require is_inserted(start, value, insertions)
  require value.last() == ')' and every char in value { char != '(' }

  claim sound_with(start + value, insertions) is none

  spec before = start + value[..value.size - 1]
  if before.find_last_where(char => char is '(' | ')') is some(at) and before[at] == '(' {
    encoding_is_cut(start, at)
  }
}

proof fn stray_opening_is_split(start: [Char], value: [Char], insertions: [Insertion]) {
  spec before = start + value

  require is_inserted(start, value, insertions)
  require value.has('(')

  claim sound_with(before + [')'], insertions) is none

  if before.find_last_where(char => char is '(' | ')') is some(at) {
    prove before[..at] == start + value[..at - start.size]
    encoding_is_cut(before, at)
  }
}

proof fn encoding_is_cut(chars: [Char], at: Int) {
  require 0 <= at < chars.size
  claim encoded(chars) == encoded(chars[..at]) + utf8_of(Int(chars[at])) + encoded(chars[at + 1..])
}

proof fn encoding_adds_no_parenthesis(chars: [Char]) {
  require every char in chars { char is not '(' | ')' }
  claim every byte in encoded(chars) { not is_parenthesis(byte) }
}
