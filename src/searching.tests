// Compares searches with the plain model in search_model.tests. The examples are beside the code
// that they show, in matching.tests, ranking.tests, emoji.tests and keyboard.tests.

import ./helpers { all_texts, chars_where, picked_text }
import ./search_helpers { listed, shown }
import ./search_model { in_english, model_is_invisible_to_search, model_match }

// These share their keys, so that random queries often match, and in several places.
const name_parts = "고곡과곿가시ㄱㅅㄳㅗㅏㅘ\u{1100}\u{1169}\u{11a8}\u{119e}aA (+\u{200b}"

const query_parts = "ㄱㅅㅗㅏ고\u{1100}A (\u{200b}"

type NamePicks = List<u8> where it.size <= 12
type QueryPicks = List<u8> where it.size <= 4

fn expect_as_modeled(query: Str, name: Str) {
  expect (query, name, shown(query, name)) == (query, name, model_match(query, name)?.1)
}

// Returns what's been typed after each of these keys. Each bit of `kept` says whether its key is
// pressed or skipped, which gives initials and near misses.
fn typed_with_skips(keys: Str, kept: u64) -> List<Text> {
  var typed = "", stages = List<Text>()
  for at, key in keys.char_list() {
    if ((kept >> at) & 1) == 1 { typed.push_char(key) }
    stages.push(typed)
  }

  stages
}

test "every short query and name match a plain model" {
  queries = all_texts("ㄱㅅㅗㅏ", 3)
  for name in all_texts(name_parts, 2) {
    for query in queries { expect_as_modeled(query, name) }
  }
}

test "every short name's best match is a plain model's" {
  query = each("ㄱ", "고", "곡", "ㄱㄱ")
  for name in all_texts("고곡ㄱ (", 4) { expect_as_modeled(query, name) }
}

test "a query that's made from the name matches a plain model" (picks: NamePicks, kept: u64) {
  name = picked_text(name_parts, picks)
  for typed in typed_with_skips(decompose(name), kept) { expect_as_modeled(compose(typed), name) }
}

test "any query matches a plain model" (query: QueryPicks, name: NamePicks) {
  expect_as_modeled(picked_text(query_parts, query), picked_text(name_parts, name))
}

fn expect_listed_as_modeled(query: Str, names: [Text]) {
  var expected = List<(Int, Size, Text)>()
  for position, name in names {
    if model_match(query, name) is some((rank, pieces)) { expected.push((rank, position, pieces)) }
  }

  expect listed(query, names) == expected.sorted().map(((_, at, pieces)) => (at, pieces))
}

test "a list's results are a plain model's, in its order" {
  query = each("", "ㄱ", "고", "곡", "ㄱㄱ", "ㄱ고", "(")
  expect_listed_as_modeled(query, all_texts("고곡ㄱ (", 3))
}

test "a list of names with invisible characters is a plain model's, in its order" {
  query = each("ㄱ", "고", "ㄱㄱ", "ㄱ\u{200b}ㅗ", "r\u{2069}r", "\u{ad}", "고\u{e0067}")
  expect_listed_as_modeled(query, all_texts("고 (\u{200b}\u{e0067}", 4))
}

test "just white space and invisible characters are ignored, apart from a flag's tags" {
  ignored = chars_where(char => char.is_space() or model_is_invisible_to_search(char))
  expect chars_where(char => highlight("1{char}2", "12") is not none) == ignored
  expect chars_where(char => shown("ㄱㅏ", "ㄱ{char}ㅏ") == "|ㄱ{char}ㅏ|") == ignored
}

fn as_seen(text: Str) -> Text {
  Text.from_chars(text.chars.filter(char => not model_is_invisible_to_search(char)))
}

// This doesn't go by the rules, but by what the user sees.
test "queries and names that look the same give results that look the same" (
  query_picks: QueryPicks,
  name_picks: List<NamePicks>,
) {
  query = picked_text("ㄱㅗ고r \u{200b}\u{2068}", query_picks)
  names = name_picks.map(picks => picked_text("고곡ㄱr (\u{200b}\u{feff}\u{3164}", picks))
  expect listed(query, names).map(((position, pieces)) => (position, as_seen(pieces)))
    == listed(as_seen(query), names.map(name => as_seen(name)))
}

const emoji_parts = "👩🏽\u{200d}\u{fe0f}🇰🇷1\u{20e3}"

const emoji_neighbors = "‼\u{fe0e}\u{e0067}\u{301}\u{903}\u{600}\u{200b} 고\u{1100}\u{1169}"

test "a list of names with parts of emoji is a plain model's, in its order" {
  query = each("👩", "👩👩", "👩🏽", "🏽", "🇰", "🇷🇰", "1", "1\u{20e3}", "\u{20e3}")
  expect_listed_as_modeled(query, all_texts(emoji_parts, 4))
}

test "a query that's made from a name with emoji matches a plain model" (
  picks: NamePicks,
  kept: u64,
) {
  name = picked_text(emoji_parts + emoji_neighbors, picks)
  for typed in typed_with_skips(decompose(name), kept) { expect_as_modeled(typed, name) }
}

test "a query that's made from the name and typed in English matches a plain model" (
  picks: NamePicks,
  kept: u64,
) {
  name = picked_text("고곡꼬과ㄱㄲㅗ\u{1100}\u{1169}rRh (", picks)
  for typed in typed_with_skips(in_english(name), kept) { expect_as_modeled(typed, name) }
}

test "a list that both tries find names in is a plain model's, in its order" {
  query = each("r", "R", "rh", "rH", "rr", "rㄱ", "r r", "(r")
  expect_listed_as_modeled(query, all_texts("고꼬ㄱrH (", 3))
}
