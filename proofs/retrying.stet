// Describes a query's two tries, and proves the laws about a keyboard that was left in English.

part of hangul

spec fn first_try(query: Str) -> [Keystroke] { searched(keys_for(chars_of(query))) }

spec fn second_try(query: Str) -> [Keystroke] { searched(switched(keys_for(chars_of(query)))) }

// What the same presses would have typed with the keyboard in Korean.
spec fn switched(keys: [Keystroke]) -> [Keystroke] { keys.flat_map(as_switched) }

spec fn as_switched(key: Keystroke) -> [Keystroke] {
  :other(char) = key else return [key]
  char_keys(on_korean_keyboard(char))
}

// The second try's keys, even where it's skipped.
spec fn Query.retried(self) -> [Keystroke] {
  if @in_korean is some(keys) { keys } else { @as_typed }
}

proof fn char_is_switched(char: Char) {
  claim switched(char_keys(char)) == char_keys(on_korean_keyboard(char))
}

proof fn keys_are_switched(chars: [Char]) {
  claim keys_for(chars.map(on_korean_keyboard)) == switched(keys_for(chars))

  if chars.last() is some(char) {
    keys_are_switched(chars[..chars.size - 1])
    char_is_switched(char)
  }
}

proof fn changed_query_has_keys(chars: [Char]) {
  spec korean = chars.map(on_korean_keyboard)

  claim korean == chars or not searched(keys_for(korean)).is_empty()

  if chars.last() is some(char) {
    changed_query_has_keys(chars[..chars.size - 1])
    char_is_searched(on_korean_keyboard(char))
  }
}

proof fn tries_are_joined(first: Str, more: Str, whole: Str) {
  require whole == first + more
  claim first_try(whole) == first_try(first) + first_try(more)
  claim second_try(whole) == second_try(first) + second_try(more)
}

// A name that's found as typed is cut just as that one try cuts it.
pub proof fn second_try_changes_no_match(query: Str, name: Str) {
  spec keys = search_keys(chars_of(query))
  spec chars = chars_of(name)

  require finds(keys, name)

  claim if keys.is_empty() {
    highlight(query, name) is some(pieces) and pieces.before == "" and pieces.matched == ""
  } else {
    best_match(keys, chars, characters_of(name, chars)) is some(found)
      and highlight(query, name) == cut_around(name, found)
  }
}

// In a list, no name that needs the second try comes before one that's found as typed.
//
// Here and below, `returns _` only leaves out a name so long that memory runs out.
pub proof fn matches_as_typed_come_first(query: Str, names: [Text], earlier: Size, later: Size) {
  spec hits = search(query, names)

  require every name in names { highlight(query, name) returns _ }
  require earlier < later < hits.size
  require finds(first_try(query), names[hits[later].position])

  claim finds(first_try(query), names[hits[earlier].position])
}

// `korean` has the keys that the query's presses type in Korean, however they're joined in blocks.
spec fn is_in_korean(query: Str, korean: Str) -> Bool {
  keys_for(chars_of(korean)) == keys_for(chars_of(query).map(on_korean_keyboard))
}

proof fn korean_has_one_reading(query: Str, korean: Str) {
  require is_in_korean(query, korean)
  claim first_try(korean) == second_try(query) and second_try(korean) == second_try(query)

  keys_are_switched(chars_of(query))
  keys_are_switched(chars_of(query).map(on_korean_keyboard))
}

proof fn second_try_is_the_korean_match(query: Str, korean: Str, name: Str) {
  require is_in_korean(query, korean)
  require not finds(first_try(query), name)

  claim match Query.of(korean).match_in(name) {
    none => Query.of(query).match_in(name) is none
    some(found) => not found.is_second_try
      and Query.of(query).match_in(name) == Finding { ..found, is_second_try: true }
  }

  korean_has_one_reading(query, korean)
}

// Keys that don't find a name as typed give just what they give in Korean.
pub proof fn english_keys_find_the_same(query: Str, korean: Str, name: Str) {
  require is_in_korean(query, korean)
  require not finds(first_try(query), name)

  claim highlight(query, name) == highlight(korean, name)

  second_try_is_the_korean_match(query, korean, name)
}

// Keys that find none of a list as typed give just the list that they give in Korean.
pub proof fn english_keys_list_the_same(query: Str, korean: Str, names: [Text]) {
  require is_in_korean(query, korean)
  require every name in names { not finds(first_try(query), name) }
  require every name in names { highlight(query, name) returns _ }
  require every name in names { highlight(korean, name) returns _ }

  claim search(query, names) == search(korean, names)

  prove every name in names { highlight(query, name) == highlight(korean, name) } by {
    english_keys_find_the_same(query, korean, name)
  }

  spec hits = search(korean, names)
  prove every later in 0..hits.size {
    every earlier in 0..later {
      is_listed_before(query, names, hits[earlier].position, hits[later].position)
    }
  } by {
    second_try_keeps_order(query, korean, names, hits[earlier].position, hits[later].position)
  }

  same_order_gives_same_hits(query, names, search(query, names), hits)
}

proof fn second_try_keeps_order(query: Str, korean: Str, names: [Text], earlier: Int, later: Int) {
  require is_in_korean(query, korean)
  require every name in names { not finds(first_try(query), name) }
  require every name in names { highlight(query, name) returns _ }
  require every name in names { highlight(korean, name) returns _ }
  require is_listed_before(korean, names, earlier, later)

  claim is_listed_before(query, names, earlier, later)

  // Both names go from the first try to the second.
  second_try_is_the_korean_match(query, korean, names[earlier])
  second_try_is_the_korean_match(query, korean, names[later])
}

proof fn same_order_gives_same_hits(query: Str, names: [Text], a: [Hit], b: [Hit]) {
  require are_best_first(query, names, a) and are_best_first(query, names, b)
  require every hit in a { b.has(hit) }
  require every hit in b { a.has(hit) }

  claim a == b

  if not a.is_empty() and not b.is_empty() {
    // Otherwise each of these would have to be listed before the other.
    prove a[0] == b[0]
    same_order_gives_same_hits(query, names, a[1..], b[1..])
  }
}
