// Describes a query's two tries, and proves the laws about a keyboard that was left in English.

part of hangul

spec fn first_try(query: Str) -> [Keystroke] { searched(keys_for(chars_of(query))) }

spec fn second_try(query: Str) -> [Keystroke] { searched(switched(keys_for(chars_of(query)))) }

// What the same presses would have typed with the keyboard in Korean.
spec fn switched(keys: [Keystroke]) -> [Keystroke] { keys.flat_map(as_switched) }

spec fn as_switched(key: Keystroke) -> [Keystroke] {
  :other(char) = key else return [key]
  char_keys(on_korean_keyboard(char))
}

// The second try's keys, even where it's skipped.
spec fn Query.retried(self) -> [Keystroke] {
  if @in_korean is some(keys) { keys } else { @as_typed }
}

proof fn char_is_switched(char: Char) {
  claim switched(char_keys(char)) == char_keys(on_korean_keyboard(char))
}

proof fn keys_are_switched(chars: [Char]) {
  claim keys_for(chars.map(on_korean_keyboard)) == switched(keys_for(chars))

  if chars.last() is some(char) {
    keys_are_switched(chars[..chars.size - 1])
    char_is_switched(char)
  }
}

proof fn changed_query_has_keys(chars: [Char]) {
  spec korean = chars.map(on_korean_keyboard)

  claim korean == chars or not searched(keys_for(korean)).is_empty()

  if chars.last() is some(char) {
    changed_query_has_keys(chars[..chars.size - 1])
    char_is_searched(on_korean_keyboard(char))
  }
}

proof fn tries_are_joined(first: Str, more: Str, whole: Str) {
  require whole == first + more
  claim first_try(whole) == first_try(first) + first_try(more)
  claim second_try(whole) == second_try(first) + second_try(more)
}
