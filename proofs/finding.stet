// Describes when a query finds a name, and proves the laws about typing one.

part of hangul

spec fn searched(keys: [Keystroke]) -> [Keystroke] { keys.flat_map(as_searched) }

spec fn as_searched(key: Keystroke) -> [Keystroke] {
  :other(char) = key else return [key]
  if gives_no_key(char) { [] } else { [:other(char.lower_ascii())] }
}

spec fn all_keys(characters: [Character]) -> [Keystroke] {
  characters.flat_map(character => character.keys)
}

// A run that starts at the first of these characters uses up the query.
spec fn uses_up(characters: [Character], query: [Keystroke]) -> Bool {
  character = characters.first() else return false
  keys = character.keys
  if query.is_prefix_of(keys) { return true }
  if keys.is_prefix_of(query) { return uses_up(characters[1..], query[keys.size..]) }
  keys.size >= 2
    and keys[0] is :consonant(_)
    and keys[1] is :vowel(_)
    and query.size >= 2
    and query[0] == keys[0]
    and query[1] is not :vowel(_)
    and uses_up(characters[1..], query[1..])
}

spec fn is_found(characters: [Character], query: [Keystroke]) -> Bool {
  query.is_empty() or any first in 0..characters.size { uses_up(characters[first..], query) }
}

spec fn finds(query: [Keystroke], name: Str) -> Bool {
  is_found(characters_of(name, chars_of(name)), query)
}

proof fn char_is_searched(char: Char) {
  claim searched(char_keys(char))
    == if gives_no_key(char) { [] } else { char_keys(char.lower_ascii()) }
}

proof fn own_keys_are_used_up(characters: [Character], query: [Keystroke]) {
  require not query.is_empty()
  claim if query.is_prefix_of(all_keys(characters)) { uses_up(characters, query) }

  if characters.first() is some(character) and query.size > character.keys.size {
    own_keys_are_used_up(characters[1..], query[character.keys.size..])
  }
}

proof fn fewer_keys_are_used_up(characters: [Character], query: [Keystroke], more: [Keystroke]) {
  require uses_up(characters, query + more)
  claim uses_up(characters, query)

  if characters.first() is some(character) and not query.is_prefix_of(character.keys) {
    spec taken = if character.keys.is_prefix_of(query) { character.keys.size } else { 1 }
    fewer_keys_are_used_up(characters[1..], query[taken..], more)
  }
}

proof fn fewer_keys_are_found(characters: [Character], query: [Keystroke], more: [Keystroke]) {
  claim if is_found(characters, query + more) { is_found(characters, query) }

  prove every first in 0..characters.size {
    if uses_up(characters[first..], query + more) { uses_up(characters[first..], query) }
  } by {
    if uses_up(characters[first..], query + more) {
      fewer_keys_are_used_up(characters[first..], query, more)
    }
  }
}

proof fn first_keys_are_searched_first(name: [Char], so_far: [Char]) {
  require so_far.is_prefix_of(keys_for(name).map(key => key.char()))
  claim searched(keys_for(so_far)).is_prefix_of(searched(keys_for(name)))

  spec keys = keys_for(name)
  spec done = keys[..so_far.size]
  keys_are_on_keyboard(name)
  keys_read_back(done)
  prove searched(keys) == searched(done) + searched(keys[done.size..])
}

// Wherever the typing of a name stops, what's shown finds the name.
pub proof fn name_is_found_while_typed(name: Str, keys_so_far: Str) {
  require decompose(name).starts_with(keys_so_far)

  claim highlight(compose(keys_so_far), name) is not none

  first_keys_are_searched_first(chars_of(name), chars_of(keys_so_far))
  composing_keeps_keys(keys_so_far)
}

// More keys never bring in a name that was missed, whether or not the keyboard joins them on.
pub proof fn more_keys_find_no_more(name: Str, query: Str, more: Str, longer: Str) {
  require longer == query + more
  require highlight(query, name) is none

  claim highlight(longer, name) is none and highlight(compose(longer), name) is none

  composing_keeps_keys(longer)
  tries_are_joined(query, more, longer)
  fewer_keys_are_found(characters_of(name, chars_of(name)), first_try(query), first_try(more))
  fewer_keys_are_found(characters_of(name, chars_of(name)), second_try(query), second_try(more))
}
