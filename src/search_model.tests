// A slow, plain model of searching, written from the rules in README.md. It tries every run of
// characters, and every number of keys that each might take.

import hangul { decompose }
import unicode

// Returns the rank of a name's best match, and its pieces with bars between them.
pub fn model_match(query: Str, name: Str) -> (Int, Text)? {
  if model_try(query, name) is some(as_typed) { return as_typed }
  (rank, pieces) = try model_try(Text.from_chars(query.chars.map(model_in_korean)), name)
  (100 + rank, pieces)
}

pub const english_keys = "qwertyuiopasdfghjklzxcvbnmQWERTOP".char_list()

pub const korean_keys =
  "ㅂㅈㄷㄱㅅㅛㅕㅑㅐㅔㅁㄴㅇㄹㅎㅗㅓㅏㅣㅋㅌㅊㅍㅠㅜㅡㅃㅉㄸㄲㅆㅒㅖ".char_list()

pub fn model_in_korean(char: Char) -> Char {
  at = english_keys.find(char) else english_keys.find(char.lower_ascii())
  korean_keys[at else return char]
}

fn model_try(query: Str, name: Str) -> (Int, Text)? {
  keys = model_keys(query)
  if keys.is_empty() { return (0, "||{name}") }

  characters = model_characters(name)
  var matches = List<(Int, Text)>()
  for start in 0..characters.size {
    for end in start + 1..=characters.size {
      if is_white(characters[start]) or is_white(characters[end - 1]) { continue }
      run = characters[start..end].filter(character => not is_white(character))
      if not can_use_up(run, keys) { continue }

      before = characters[..start].join("")
      matched = characters[start..end].join("")
      after = characters[end..].join("")
      group = if model_keys(matched) == keys { 10 } else { 20 }
      matches.push((group + model_place(before, after), "{before}|{matched}|{after}"))
    }
  }

  try matches.sorted_by(((rank, _)) => rank).first()
}

fn is_white(text: Str) -> Bool { text.chars.all(char => char.is_space()) }

fn model_keys(text: Str) -> List<Char> {
  decompose(text.lower_ascii()).chars.filter(key => not key.is_space())
}

fn is_block(text: Str) -> Bool { unicode.nfc(text).char_list() is ['가'..='힣'] }

fn model_characters(name: Str) -> List<Text> {
  var characters = List<Text>()
  for char in name.chars {
    if edit characters.last() is some(last) and is_block("{last}{char}") {
      last.push_char(char)
    } else {
      characters.push("{char}")
    }
  }

  characters
}

fn can_use_up(run: [Text], keys: [Char]) -> Bool {
  character = run.first() else return keys.is_empty()
  own = model_keys(character)
  for taken in 1..=own.size {
    rest = keys.strip_prefix(own[..taken]) else continue
    is_initial = taken == 1 and is_block(character) and rest is not ['ㅏ'..='ㅣ', ..]
    if (taken == own.size or is_initial or run.size == 1) and can_use_up(run[1..], rest) {
      return true
    }
  }

  false
}

fn model_place(before: Str, after: Str) -> Int {
  if is_white(before) {
    return if is_white(after) { 1 } else { 2 }
  }

  previous = before.chars.last() else panic("an empty text is all white space")
  is_punctuation = unicode.category(previous) is :connector_punctuation | :dash_punctuation
    | :open_punctuation | :close_punctuation | :initial_punctuation | :final_punctuation
    | :other_punctuation

  if previous.is_space() or is_punctuation { 3 } else { 4 }
}
