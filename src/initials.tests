import unicode

expect initials("") == ""
expect initials("대한민국") == "ㄷㅎㅁㄱ"
expect initials("까치와 닭") == "ㄲㅊㅇ ㄷ"

test "other characters are kept" {
  expect initials("KTX 2호차 ㅠㅠ ㅘ🙂") == "KTX 2ㅎㅊ ㅠㅠ ㅘ🙂"
}

test "a query finds its word, even if the keyboard joined two consonants" {
  expect initials("부산역").starts_with(initials(each("ㅂㅅ", "ㅄ", "부ㅅ")))
}

test "every syllable has the same key in Unicode's decomposed form" {
  for code in 0xac00..=0xd7a3 {
    block = "{Char(u32(code))}"
    expect initials(unicode.nfd(block)) == initials(block)
  }
}

test "a key is its own key" (text: Text, syllable: Syllable) {
  key = initials("{text}{syllable.char()}")
  expect initials(key) == key
}
