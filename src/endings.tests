import unicode

test "a word ends with its last block's final, or else its vowel" {
  expect ending(each("사과", "학교", "의사", "Apple 워치")) == :vowel
  expect ending(each("서울", "물")) == :rieul
  expect ending(each("책", "사랑", "닭", "여덟", "밖")) == :consonant
}

test "a lone letter ends as its name does" {
  expect ending(each("ㅏ", "ㅢ", "ㅠㅠ")) == :vowel
  expect ending("ㄹ") == :rieul
  expect ending(each("ㄱ", "ㅇ", "ㄸ", "ㅃ", "ㅉ", "ㄺ", "ㅋㅋ")) == :consonant
}

test "other writing has no known ending" {
  expect ending(each("", "Tom", "Anna", "韓國", "さくら", "사과🍎", "홍길*", "사과 ", "ㆍ")) is none
}

test "every syllable has the same ending in Unicode's decomposed form" {
  for code in 0xac00..=0xd7a3 {
    block = "{Char(u32(code))}"
    expect ending(unicode.nfd(block)) == ending(block)
  }
}
