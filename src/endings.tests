import unicode
import ./helpers { all_syllables, chars_where, is_modern_hangul, is_visible }

test "a word ends with its last block's final, or else its vowel" {
  expect ending(each("사과", "학교", "의사", "Apple 워치")) == :vowel
  expect ending(each("서울", "물")) == :rieul
  expect ending(each("책", "사랑", "닭", "여덟", "밖")) == :consonant
}

test "a lone letter ends as its name does" {
  expect ending(each("ㅏ", "ㅢ", "ㅠㅠ")) == :vowel
  expect ending("ㄹ") == :rieul
  expect ending(each("ㄱ", "ㅇ", "ㄸ", "ㅃ", "ㅉ", "ㄺ", "ㅋㅋ")) == :consonant
}

test "every lone letter ends as its name does" {
  consonants = "기역 쌍기역 시옷 니은 지읒 히읗 디귿 쌍디귿 리을 기역 미음 비읍 시옷 티읕 피읖 히읗 미음 비읍 쌍비읍 시옷 시옷 쌍시옷 이응 지읒 쌍지읒 치읓 키읔 티읕 피읖 히읗"
  vowels = "아 애 야 얘 어 에 여 예 오 와 왜 외 요 우 워 웨 위 유 으 의 이"

  // A compound is listed by its second half.
  names = "{consonants} {vowels}"
  expect chars_where(char => char is 'ㄱ'..='ㅣ').char_list().map(letter => ending("{letter}"))
    == names.words().map(name => ending(name))
}

test "other writing has no known ending" {
  expect ending(each("", "Tom", "Anna", "韓國", "さくら", "사과🍎", "홍길*", "사과 ", "ㆍ")) is none
}

test "every syllable has the same ending in Unicode's decomposed form" {
  for block in all_syllables() { expect ending(unicode.nfd(block)) == ending(block) }
}

test "quotes, closing punctuation and invisible characters aren't said" {
  expect ending(each("‘책’", "\"책\"", "「책」", "[책]", "<책>", "책?!", "“책…”")) == :consonant
  expect ending("\u{2068}사과\u{2069}") == :vowel
  expect ending(each("‘Tom’", "''", "책 ''", "?!")) is none
}

const closing_marks = "!\"'.>?]`~»’”…〉》」』】"

test "each closing mark leaves the sound as it was" {
  word = each("사과", "서울", "책", "Tom", "")
  expect ending("{word}{each(closing_marks.char_list())}") == ending(word)
}

test "no other visible character is read past" {
  expect chars_where(char => {
    not is_modern_hangul(char)
      and not char.is_digit()
      and is_visible(char)
      and ending("책{char}") is not none
  }) == closing_marks
}

test "every invisible character is read past" {
  expect chars_where(char => not is_visible(char) and ending("물{char}") != :rieul) == ""
}

test "a symbol or a foreign letter after Hangul or a number leaves the sound unknown" {
  expect ending(each("카페+", "카페é", "다#", "30°", "30%", "사과,", "사과-", "３", "②", "㉮", "ﾡ"))
    is none
}

test "an aside in parentheses is passed over" {
  expect ending(each("사과(apple)", "삼성전자(주)", "사과(과일)(빨강)", "‘사과(책)’")) == :vowel
  expect ending("Apple(사과)") is none
}

test "a word that's all in parentheses is said" {
  expect ending(each("(책)", "(주)한진")) == :consonant
}

test "parentheses that could be read two ways leave the sound unknown" {
  expect ending(each("보고서 (최종)", "사과)", "사과(과일(빨강))", "()")) is none
}

// A reader says 사과를 and 책을, but a[3] may be read with its index.
test "a bracket that touches a word leaves the sound unknown" {
  word = each("사과[1]", "사과[주석]", "책[1][2]", "a[3]", "‘사과[1]’", "[사과[1]]")
  expect attach(word, :eul_reul) == "{word}을(를)"
}

test "a bracket that starts a word, or was never opened, is read as a quote" {
  for word in ["[검]", "‘[검]’", "책]", "영화〈괴물〉"] {
    expect attach(word, :eul_reul) == "{word}을"
  }

  for word in ["보낸 [사과]", "[[사과]]", "사과[1] 상자"] {
    expect attach(word, :eul_reul) == "{word}를"
  }
}

test "each ] is judged by its own nearest [, even one in an aside" {
  expect ending(each("책[1]( [)]", "책[1]]( [)]]", "[책](a[)]", "책(\"[검]")) is none
  expect ending(each("[책]( [)]", "[책](주)]", "책[1] [검]", "책\t(“\u{2068}[검]")) == :consonant
}
