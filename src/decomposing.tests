import unicode
import ./helpers { all_syllables, chars_where, is_modern_hangul }

expect decompose("") == ""
expect decompose("한글") == "ㅎㅏㄴㄱㅡㄹ"

test "a compound is two letters" {
  expect decompose("값") == "ㄱㅏㅂㅅ"
  expect decompose("뷁") == "ㅂㅜㅔㄹㄱ"
  expect decompose("ㅘㅙㅚㅝㅞㅟㅢ") == "ㅗㅏㅗㅐㅗㅣㅜㅓㅜㅔㅜㅣㅡㅣ"
  expect decompose("ㄳㄵㄶㄺㄻㄼㄽㄾㄿㅀㅄ") == "ㄱㅅㄴㅈㄴㅎㄹㄱㄹㅁㄹㅂㄹㅅㄹㅌㄹㅍㄹㅎㅂㅅ"
}

test "a letter with a key of its own stays whole" {
  expect decompose("깎았얘") == "ㄲㅏㄲㅇㅏㅆㅇㅒ"
  keyboard = "ㅂㅈㄷㄱㅅㅛㅕㅑㅐㅔㅁㄴㅇㄹㅎㅗㅓㅏㅣㅋㅌㅊㅍㅠㅜㅡㅃㅉㄸㄲㅆㅒㅖ"
  expect decompose(keyboard) == keyboard
}

test "other characters are kept" {
  expect decompose("A4 용지, 韓 🙂 ㆍ\n") == "A4 ㅇㅛㅇㅈㅣ, 韓 🙂 ㆍ\n"
}

test "old, half-width and circled Hangul pass through, like every other character" {
  expect chars_where(char => {
    not is_modern_hangul(char)
      and (decompose("가{char}ㅏ") != "ㄱㅏ{char}ㅏ" or compose("ㄱㅏ{char}ㅏ") != "가{char}ㅏ")
  }) == ""
}

test "the modern letters of an old block are loose letters" {
  expect compose("\u{1112}\u{119e}\u{11ab}") == "ㅎ\u{119e}ㄴ"
}

test "all modern Hangul comes apart into the keyboard's keys" {
  keys = decompose(chars_where(is_modern_hangul))
  expect Text.from_chars(Set.of(keys.char_list()).keys().sorted())
    == "ㄱㄲㄴㄷㄸㄹㅁㅂㅃㅅㅆㅇㅈㅉㅊㅋㅌㅍㅎㅏㅐㅑㅒㅓㅔㅕㅖㅗㅛㅜㅠㅡㅣ"
}

test "every syllable has the same letters in Unicode's decomposed form" {
  for block in all_syllables() { expect decompose(unicode.nfd(block)) == decompose(block) }
}

test "a half-typed word is the start of the whole word" {
  expect decompose("과일").starts_with(decompose(each("ㄱ", "고", "과", "광", "과이")))
  expect decompose("달걀").starts_with(decompose("닭"))
}
