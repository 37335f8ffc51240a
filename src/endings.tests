import unicode

test "a word ends with its last block's final, or else its vowel" {
  expect ending(each("사과", "학교", "의사", "Apple 워치")) == :vowel
  expect ending(each("서울", "물")) == :rieul
  expect ending(each("책", "사랑", "닭", "여덟", "밖")) == :consonant
}

test "a lone letter ends as its name does" {
  expect ending(each("ㅏ", "ㅢ", "ㅠㅠ")) == :vowel
  expect ending("ㄹ") == :rieul
  expect ending(each("ㄱ", "ㅇ", "ㄸ", "ㅃ", "ㅉ", "ㄺ", "ㅋㅋ")) == :consonant
}

test "other writing has no known ending" {
  expect ending(each("", "Tom", "Anna", "韓國", "さくら", "사과🍎", "홍길*", "사과 ", "ㆍ")) is none
}

test "every syllable has the same ending in Unicode's decomposed form" {
  for code in 0xac00..=0xd7a3 {
    block = "{Char(u32(code))}"
    expect ending(unicode.nfd(block)) == ending(block)
  }
}

test "quotes, closing punctuation and invisible characters aren't said" {
  expect ending(each("‘책’", "\"책\"", "「책」", "[책]", "<책>", "책?!", "“책…”")) == :consonant
  expect ending("\u{2068}사과\u{2069}") == :vowel
  expect ending(each("‘Tom’", "''", "책 ''", "?!")) is none
}

test "an aside in parentheses is passed over" {
  expect ending(each("사과(apple)", "삼성전자(주)", "사과(과일)(빨강)", "‘사과(책)’")) == :vowel
  expect ending("Apple(사과)") is none
}

test "a word that's all in parentheses is said" {
  expect ending(each("(책)", "(주)한진")) == :consonant
}

test "parentheses that could be read two ways leave the sound unknown" {
  expect ending(each("보고서 (최종)", "사과)", "사과(과일(빨강))", "()")) is none
}
