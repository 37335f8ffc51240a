import unicode
import ./helpers { all_syllables, chars_where }

expect initials("") == ""
expect initials("대한민국") == "ㄷㅎㅁㄱ"
expect initials("까치와 닭") == "ㄲㅊㅇ ㄷ"

test "other characters are kept" {
  expect initials("KTX 2호차 ㅠㅠ ㅘ🙂") == "KTX 2ㅎㅊ ㅠㅠ ㅘ🙂"
}

test "a query finds its word, even if the keyboard joined two consonants" {
  expect initials("부산역").starts_with(initials(each("ㅂㅅ", "ㅄ", "부ㅅ")))
}

test "every syllable has the same key in Unicode's decomposed form" {
  for block in all_syllables() { expect initials(unicode.nfd(block)) == initials(block) }
}

test "an old block keeps only its opening consonant" {
  expect initials("\u{1112}\u{119e}\u{11ab}글") == "ㅎㄱ"  // With the lost vowel ㆍ.
  expect initials("\u{1100}\u{1161}\u{11eb}") == "ㄱ"      // With the lost final ㅿ.
  expect initials("\u{1100}\u{d7b0}\u{d7cb}") == "ㄱ"      // With rarer letters.
  expect initials("\u{1140}\u{1161} \u{a960}\u{1161}") == "\u{1140} \u{a960}"
}

test "what's dropped is just the letters that Unicode says continue a block" {
  expect chars_where(char => initials("{char}") == "") == chars_where(char => {
    unicode.script(char) == :hangul
      and unicode.is_letter(char)
      and unicode.grapheme_count("가{char}") == 1
  })
}

test "a key is its own key" (text: Text, syllable: Syllable) {
  key = initials("{text}{syllable.char()}")
  expect initials(key) == key
}
