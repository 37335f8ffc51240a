import unicode
import ./search_helpers { listed, positions, shown }

test "of a name's matches, the best is shown, and of equals the earliest" {
  expect shown("산", "부산 산성") == "부산 |산|성"
  expect shown("산", "사남 부산") == "사남 부|산|"
  expect shown("ㄴ", "바나나") == "바|나|나"
  expect shown("ㅅ", " 산 산") == " |산| 산"
}

const word_separators: List<Text> = [" ", "\u{3000}", "_", "-", "(", ")", "“", "”", "·"]

test "a match ranks higher after white space or punctuation, but not after a symbol" {
  mark = each(word_separators)
  symbol = each("+", "~", "<", "$")
  expect shown("산", "부산{symbol}산{mark}산") == "부산{symbol}산{mark}|산|"
}

test "an invisible character doesn't part words, as a space or punctuation does" {
  mark = each(word_separators)
  expect shown("산", "부산\u{200b}산{mark}산") == "부산\u{200b}산{mark}|산|"
}

test "full matches come first, then the order is by place, and ties keep the list's order" {
  expect positions("성", ["서울", "화성", "성남", "부산", "수원 성곽", "성", "성수"])
    == [5, 2, 6, 4, 1, 0]
  expect positions("ㅇㅅ", ["독일식", "총신대입구(이수)", "용산역", "일산", "일산"])
    == [3, 4, 2, 1, 0]
}

test "white space at a name's ends doesn't change its place" {
  expect positions("성", ["화성", "(성)", " 성남", " 성 ", "성"]) == [3, 4, 2, 1, 0]
}

test "a decomposed name ranks like its composed form" {
  names: List<Text> = ["서울", "화성", "성남", "수원 성곽", "성"]
  expect positions("성", names + names.map(name => unicode.nfd(name)))
    == [4, 9, 2, 7, 3, 8, 1, 6, 0, 5]
}

test "a query with no keys finds every name, in the list's order" {
  expect listed(each("", "  "), ["가", "", "나"]) == [(0, "||가"), (1, "||"), (2, "||나")]
  expect listed("ㄱ", ["가", "", "나"]) == [(0, "|가|")]
  expect listed(each("ㄱ", ""), []) == []
}

test "a name ranks as if its invisible characters weren't there" {
  expect listed("강남", ["신\u{200b}강남", "신 \u{200b}강남", "강남역", "\u{feff}강남\u{200b}"])
    == [
      (3, "\u{feff}|강남|\u{200b}"),
      (2, "|강남|역"),
      (1, "신 \u{200b}|강남|"),
      (0, "신\u{200b}|강남|"),
    ]
}

test "an emoji doesn't part words, as a space or punctuation does" {
  expect positions("ㅅ", ["❤\u{fe0f}서울", "❤\u{fe0f} 서울", "(서울)"]) == [1, 2, 0]
}
