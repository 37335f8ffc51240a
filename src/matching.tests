import unicode
import ./helpers { all_syllables }
import ./search_helpers { listed, shown }

test "the last character may be half typed" {
  expect shown(each("ㅅ", "서"), "서울역") == "|서|울역"
  expect shown(each("성", "서우", "서울"), "서울역") == "|서울|역"
  expect shown(each("서울ㅇ", "서울여"), "서울역") == "|서울역|"
  expect shown("성남", "서울역") is none
  expect shown(each("고", "과"), "광주") == "|광|주"
}

test "initials and whole blocks can be mixed, however the keyboard joined them" {
  expect shown("ㅊㅅ", "김철수") == "김|철수|"
  expect shown(each("김ㅊㅅ", "ㄱ철ㅅ"), "김철수") == "|김철수|"
  expect shown("잇ㅅ", "이순신") == "|이순신|"
  expect shown("ㅄ", "부산") == "|부산|"
  expect shown("ㅋㅋ", "안녕ㅋㅋㅋ") == "안녕|ㅋㅋ|ㅋ"
}

test "a match skips no character, and never starts inside one" {
  expect shown(each("ㄱㅅ", "기철", "ㅁ"), "김철수") is none
  expect shown("ㅓ", "서울") is none
  expect shown("ㄱ", "까치") is none
  expect shown("cafe", "Caf\u{e9}") is none
}

test "a block doesn't take just its opening consonant before a vowel" {
  expect shown("가", "기ㅏ") is none
  expect shown("가", "ㄱㅏ") == "|ㄱㅏ|"
  expect shown("ㄱㆍ", "기ㆍ") == "|기ㆍ|"
}

test "a lone compound isn't a block" {
  expect shown("ㅂㅅㄱ", "ㅄ가") == "|ㅄ가|"
  expect shown("ㅂ", "ㅄ가") == "|ㅄ|가"
  expect shown(each("ㅂㄱ", "ㅅ"), "ㅄ가") is none
  expect shown("ㅗㄱ", "ㅘ가") is none
}

test "a match may be anywhere, and ignores white space and the case of A to Z" {
  expect shown("입구", "홍대입구역") == "홍대|입구|역"
  expect shown("서울역", "구 서울 역 앞") == "구 |서울 역| 앞"
  expect shown("ktx ㅅ", "KTX산천") == "|KTX산|천"
  expect shown("\u{3000}A\tB ", "\u{a0}a\r\nb\u{2003}") == "\u{a0}|a\r\nb|\u{2003}"
  expect shown("\u{c9}", "\u{e9}") is none
}

test "a query with no keys finds any name" {
  name = each("", " ", "가 나")
  expect shown(each("", "  ", "\u{3000}\n"), name) == "||{name}"
}

test "a decomposed block is one character, and its pieces stay decomposed" {
  name = unicode.nfd("새 한글.txt")
  expect shown("하", name) == unicode.nfd("새 |한|글.txt")
  expect shown("한그", name) == unicode.nfd("새 |한글|.txt")
  expect shown(unicode.nfd("한그"), "새 한글.txt") == "새 |한글|.txt"
  expect shown("ㅎㄱ", name) == unicode.nfd("새 |한글|.txt")
  expect shown(each("ㄴ", "ㅏ"), name) is none
}

test "every decomposed or half decomposed syllable is one character" {
  for block in all_syllables() {
    letters = unicode.nfd(block)
    half = unicode.nfc(letters[..6]) + letters[6..]
    expect shown(initials(block), letters) == "|{letters}|"
    expect shown(initials(block), half) == "|{half}|"
  }
}

test "a decomposed final only joins a block that has none" {
  expect shown("ㅅ", "각\u{11ba}") == "각|\u{11ba}|"
  expect shown("ㅅ", "\u{1100}\u{1161}\u{11a8}\u{11ba}") == "\u{1100}\u{1161}\u{11a8}|\u{11ba}|"
}

test "accents and old blocks are read a character at a time" {
  expect shown("cafe", "Cafe\u{301}") == "|Cafe|\u{301}"
  expect shown("caf\u{e9}", "Cafe\u{301}") is none
  expect shown("ㅎ", "\u{1112}\u{119e}\u{11ab}") == "|\u{1112}|\u{119e}\u{11ab}"
  expect shown("ㅎㄱ", "\u{1112}\u{119e}\u{11ab}글") is none
}

test "an invisible character hides no name, whether the name or the query holds it" {
  expect shown(each("강남", "ㄱㄴ", "rkdska"), "강\u{200b}남역") == "|강\u{200b}남|역"
  expect shown("서울", "서\u{200b}울") == "|서\u{200b}울|"
  expect shown("\u{2068}강남\u{2069}", "강남") == "|강남|"
  expect listed("\u{200b}", ["가", "", "\u{200b}"]) == [(0, "||가"), (1, "||"), (2, "||\u{200b}")]
}

test "an invisible character inside a decomposed block parts its letters" {
  expect shown("ㄱㄴ", "\u{1100}\u{1161}\u{200b}나") == "|\u{1100}\u{1161}\u{200b}나|"
  expect shown("ㄱㄴ", "\u{1100}\u{200b}\u{1161}나") is none
  expect shown("가", "\u{1100}\u{200b}\u{1161}") == "|\u{1100}\u{200b}\u{1161}|"
}
