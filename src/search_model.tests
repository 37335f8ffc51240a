// A slow, plain model of searching, written from the rules in README.md and NOTES.md. It tries
// every run of characters, and every number of keys that each might take.

import hangul { decompose }
import unicode
import ./helpers { is_visible }

// Returns the rank of a name's best match, and its pieces with bars between them.
pub fn model_match(query: Str, name: Str) -> (Int, Text)? {
  if model_try(query, name) is some(as_typed) { return as_typed }
  (rank, pieces) = try model_try(Text.from_chars(query.chars.map(model_in_korean)), name)
  (100 + rank, pieces)
}

const english_keys = "qwertyuiopasdfghjklzxcvbnmQWERTOP".char_list()

const korean_keys = "ㅂㅈㄷㄱㅅㅛㅕㅑㅐㅔㅁㄴㅇㄹㅎㅗㅓㅏㅣㅋㅌㅊㅍㅠㅜㅡㅃㅉㄸㄲㅆㅒㅖ".char_list()

pub fn model_in_korean(char: Char) -> Char {
  at = english_keys.find(char) else english_keys.find(char.lower_ascii())
  korean_keys[at else return char]
}

// Returns what's shown if the keys of this text are pressed with the keyboard in English.
pub fn in_english(text: Str) -> Text {
  Text.from_chars(decompose(text).chars.map(key => {
    if korean_keys.find(key) is some(at) { english_keys[at] } else { key }
  }))
}

fn model_try(query: Str, name: Str) -> (Int, Text)? {
  keys = model_keys(query)
  if keys.is_empty() { return (0, "||{name}") }

  characters = model_characters(name)
  var matches = List<(Int, Text)>()
  for start in 0..characters.size {
    for end in start + 1..=characters.size {
      if has_no_keys(characters[start]) or has_no_keys(characters[end - 1]) { continue }
      run = characters[start..end].filter(character => not has_no_keys(character))
      if not can_use_up(run, keys) { continue }

      before = characters[..start].join("")
      matched = characters[start..end].join("")
      after = characters[end..].join("")
      group = if model_keys(matched) == keys { 10 } else { 20 }
      matches.push((group + model_place(before, after), "{before}|{matched}|{after}"))
    }
  }

  try matches.sorted_by(((rank, _)) => rank).first()
}

pub fn model_is_invisible_to_search(char: Char) -> Bool {
  not is_visible(char) and not (0xe0020 <= Int(char) <= 0xe007f)
}

fn has_no_keys(text: Str) -> Bool {
  text.chars.all(char => char.is_space() or model_is_invisible_to_search(char))
}

fn model_keys(text: Str) -> List<Char> {
  decompose(text.lower_ascii()).chars.filter(key => not has_no_keys("{key}"))
}

fn is_block(text: Str) -> Bool { unicode.nfc(text).char_list() is ['가'..='힣'] }

const emoji_ranges =
  unicode.property_ranges("Emoji") else panic("this is one of Unicode's properties")

// Unicode counts the digits, # and * as emoji too, but they need a second part to be drawn as one.
fn is_emoji(text: Str) -> Bool {
  first = text.chars.first() else return false
  is_listed = emoji_ranges.chunks(2).any(range => range[0] <= Int(first) <= range[1])
  is_drawn = Int(first) > 127
    or ["\u{fe0f}", "\u{20e3}", "\u{fe0e}\u{20e3}"].any(second => text[1..].starts_with(second))
  is_listed and is_drawn
}

fn model_characters(name: Str) -> List<Text> {
  var characters = List<Text>(), rest = name
  while rest.chars.first() is some(char) {
    next: Text = if is_emoji(rest) { unicode.first_graphemes(rest, 1) } else { "{char}" }
    rest = rest[next.size..]
    if edit characters.last() is some(last) and is_block("{last}{next}") {
      last.add(next)
    } else {
      characters.push(next)
    }
  }

  characters
}

fn can_use_up(run: [Text], keys: [Char]) -> Bool {
  character = run.first() else return keys.is_empty()
  own = model_keys(character)
  for taken in 1..=own.size {
    rest = keys.strip_prefix(own[..taken]) else continue
    is_initial = taken == 1 and is_block(character) and rest is not ['ㅏ'..='ㅣ', ..]
    if (taken == own.size or is_initial or run.size == 1) and can_use_up(run[1..], rest) {
      return true
    }
  }

  false
}

fn model_place(before: Str, after: Str) -> Int {
  if has_no_keys(before) {
    return if has_no_keys(after) { 1 } else { 2 }
  }

  previous = before.char_list().last_where(char => not model_is_invisible_to_search(char))
    else panic("this isn't all ignored")
  is_punctuation = unicode.category(previous) is :connector_punctuation | :dash_punctuation
    | :open_punctuation | :close_punctuation | :initial_punctuation | :final_punctuation
    | :other_punctuation

  if previous.is_space() or is_punctuation { 3 } else { 4 }
}
