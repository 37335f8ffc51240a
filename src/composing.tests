import unicode
import ./helpers { all_syllables, chars_where, picked_text }

expect compose("") == ""
expect compose("ㅇㅏㄴㄴㅕㅇㅎㅏㅅㅔㅇㅛ") == "안녕하세요"

test "each key changes the text as it would on a keyboard" {
  var shown = "", seen = List<Text>()
  for key in "ㄱㅗㅐㄴㅎㅣ".chars {
    shown = compose("{shown}{key}")
    seen.push(shown)
  }

  expect seen == ["ㄱ", "고", "괘", "괜", "괞", "괜히"]
}

test "a vowel takes the final consonant into a new block" {
  expect compose("ㄱㅏㄴㅏ") == "가나"
  expect compose("강ㅏ") == "가아"
  expect compose("삭ㅗㅏ") == "사과"
}

test "a doubled final moves whole" {
  expect compose("밖ㅜ") == "바꾸"
  expect compose("있ㅓ") == "이써"
}

test "a vowel splits every compound final" {
  expect compose("몫ㅏ 앉ㅏ 많ㅏ 닭ㅏ 삶ㅏ 넓ㅏ") == "목사 안자 만하 달가 살마 널바"
  expect compose("곬ㅏ 핥ㅏ 읊ㅏ 싫ㅏ 값ㅣ") == "골사 할타 을파 실하 갑시"
}

test "a letter that fits no block stands alone" {
  expect compose("ㅋㅋㅋ ㅠㅠ ㅂㅅ ㅏㄱ") == "ㅋㅋㅋ ㅠㅠ ㅂㅅ ㅏㄱ"
  expect compose("가ㄸ 가ㅃ 가ㅉ 각ㄱ 닭ㅅ 가ㅣ 과ㅣ") == "가ㄸ 가ㅃ 가ㅉ 각ㄱ 닭ㅅ 가ㅣ 과ㅣ"
  expect compose("ㄱㄱㅏ") == "ㄱ가"
}

test "every modern letter counts as typed, even a lone one or one in an old block" {
  expect compose("좋아ㅋㅋ") == "좋앜ㅋ"
  expect compose("가\u{1112}\u{119e}\u{11ab}") == "갛\u{119e}ㄴ"
}

test "a compound letter counts as its two keys" {
  expect compose("ㄱㅘ ㄷㅏㄺ ㅘ ㅄ") == "과 닭 ㅘ ㅂㅅ"
}

test "any other character ends the block" {
  expect compose("ㄱㅏㄴ ㅏ, ㄱ1ㅏ🙂ㄴ") == "간 ㅏ, ㄱ1ㅏ🙂ㄴ"
}

test "every syllable decomposes and recomposes to itself" {
  for block in all_syllables() {
    expect compose(decompose(block)) == block
    expect compose(unicode.nfd(block)) == block
  }
}

test "a word decomposes and recomposes to itself" (syllables: List<Syllable>) {
  word = Text.from_chars(syllables.map(syllable => syllable.char()))
  expect compose(decompose(word)) == word
}

// A plain model, which looks ahead in place of changing what it has written: a block is a
// consonant, the longest vowel, and the longest final that leaves the next vowel its consonant.
const model_initials = "ㄱㄲㄴㄷㄸㄹㅁㅂㅃㅅㅆㅇㅈㅉㅊㅋㅌㅍㅎ"
const model_vowels = "ㅏ ㅐ ㅑ ㅒ ㅓ ㅔ ㅕ ㅖ ㅗ ㅗㅏ ㅗㅐ ㅗㅣ ㅛ ㅜ ㅜㅓ ㅜㅔ ㅜㅣ ㅠ ㅡ ㅡㅣ ㅣ"
const model_finals = "ㄱ ㄲ ㄱㅅ ㄴ ㄴㅈ ㄴㅎ ㄷ ㄹ ㄹㄱ ㄹㅁ ㄹㅂ ㄹㅅ ㄹㅌ ㄹㅍ ㄹㅎ ㅁ ㅂ ㅂㅅ ㅅ ㅆ ㅇ ㅈ ㅊ ㅋ ㅌ ㅍ ㅎ"

// Returns the position of the longest spelling that starts the text, and what follows it.
fn longest(spellings: Str, text: Str, may_follow: fn(Str) -> Bool) -> (Int, Str)? {
  var best: (Int, Str)? = none
  for position, spelling in spellings.words().list() {
    rest = text.strip_prefix(spelling) else continue
    if may_follow(rest) and rest.size < (best?.1.size else text.size) { best = (position, rest) }
  }

  best
}

fn model_compose(keys: Str) -> Text {
  var text = "", rest = keys
  loop {
    if longest(model_vowels, rest, _ => true) is some((vowel, after)) {
      text.push_char(Char(u32(0x314f + vowel)))
      rest = after
      continue
    }

    key = rest.next_char() else return text
    if model_initials.char_list().find(key) is some(initial)
        and longest(model_vowels, rest, _ => true) is some((vowel, after_vowel)) {
      (final, after) = longest(model_finals, after_vowel, next => {
        longest(model_vowels, next, _ => true) is none
      }) else (-1, after_vowel)

      text.push_char(Char(u32(0xac00 + initial * 588 + vowel * 28 + final + 1)))
      rest = after
    } else {
      text.push_char(key)
    }
  }
}

const keyboard = "ㅂㅈㄷㄱㅅㅛㅕㅑㅐㅔㅁㄴㅇㄹㅎㅗㅓㅏㅣㅋㅌㅊㅍㅠㅜㅡㅃㅉㄸㄲㅆㅒㅖ "

test "typing matches a plain model" (presses: List<u8>) {
  keys = picked_text(keyboard, presses)
  expect compose(keys) == model_compose(keys)
}

// These two tests start again at every key, so they keep their inputs short.
type Presses = List<u8> where it.size <= 40
type Word = List<Syllable> where it.size <= 20

test "composing after each key is the same as typing it all" (presses: Presses) {
  var keys = "", shown = ""
  for key in picked_text(keyboard, presses).chars {
    keys.push_char(key)
    shown = compose("{shown}{key}")
    expect shown == model_compose(keys)
  }
}

test "at each key of a word, what's shown is the start of its keys" (syllables: Word) {
  word = Text.from_chars(syllables.map(syllable => syllable.char()))
  var shown = ""
  for key in decompose(word).chars {
    shown = compose("{shown}{key}")
    expect decompose(word).starts_with(decompose(shown))
  }

  expect shown == word
}

test "any two keys match the model, from each kind of block" {
  start = each("", "ㄱ", "ㅗ", "ㄱㅗ", "ㄱㅜㅓ", "ㄱㅡㄹ", "ㄱㅏㅂㅅ")
  for first in keyboard.chars {
    for second in keyboard.chars {
      keys = "{start}{first}{second}"
      expect compose(keys) == model_compose(keys)
    }
  }
}

test "any key matches the model, after each lone letter and each vowel and final" {
  for block in chars_where(char => char is 'ㄱ'..='ㅣ' | '가'..='깋').chars {
    for key in keyboard.chars {
      expect compose("{block}{key}") == model_compose(decompose("{block}{key}"))
    }
  }
}
