// Tries a query on a name as it was typed, and then as if the keyboard had been in Korean.

part of hangul

// The keys of a query, read both ways. `in_korean` is none if it has no letter from A to Z, since a
// second try would then only repeat the first.
type Query { as_typed: List<Keystroke>, in_korean: List<Keystroke>? }
  claim if @in_korean is some(keys) { not keys.is_empty() }

fn Query.of(text: Str) -> Query {
  claim result.as_typed == first_try(text)
  claim result.retried() == second_try(text)

  chars = text.char_list()
  korean = chars.map(on_korean_keyboard)
  proof keys_are_switched(chars)
  proof changed_query_has_keys(chars)
  Query {
    as_typed: search_keys(chars),
    in_korean: if korean == chars { none } else { search_keys(korean) },
  }
}

// A name's best match, and which try found it.
type Finding { is_second_try: Bool, best: Match }

// Whatever is found as typed comes before all that the second try finds.
fn Finding.rank(self) -> (Bool, (Bool, Int)) { (@is_second_try, @best.rank()) }

// Returns the best match of the query as it was typed, or failing that, as it reads in Korean.
//
// Each name gets its own second try. If that depended on the rest of a list, the list could miss a
// name that's found alone, and one more key could bring that name in.
fn Query.match_in(self, name: Str) -> Finding? {
  spec all = characters_of(name, chars_of(name))

  claim (result is not none) == (is_found(all, @as_typed) or is_found(all, @retried()))
  claim if @as_typed.is_prefix_of(searched(keys_for(chars_of(name)))) { result is not none }
  claim if result is some(found) { found.is_second_try == not is_found(all, @as_typed) }
  claim if result is some(found) {
    may_cut_around(chars_of(name), found.best.start, found.best.end)
  }

  // All names tie for a query with no keys.
  if @as_typed.is_empty() {
    best = Match { start: 0, end: 0, is_full: true, place: :start_of_name }
    return Finding { is_second_try: false, best }
  }

  chars = name.char_list()
  characters = characters_of(name, chars)
  if best_match(@as_typed, chars, characters) is some(best) {
    return Finding { is_second_try: false, best }
  }

  Finding { is_second_try: true, best: try best_match(try @in_korean, chars, characters) }
}
