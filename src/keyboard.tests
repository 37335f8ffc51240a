import unicode
import ./helpers { all_syllables, chars_where }
import ./search_helpers { listed, positions, shown }
import ./search_model { in_english, model_in_korean }

test "keys that were pressed in English find what they type in Korean" {
  expect shown(each("r", "rk", "rkd"), "강남역") == "|강|남역"
  expect shown(each("rkds", "rkdska", "강ska"), "강남역") == "|강남|역"
  expect shown("rkdqnr", "강남역") is none
}

test "the second try takes initials" {
  expect shown(each("rlacjftn", "rct"), "김철수") == "|김철수|"
  expect shown("ct", "김철수") == "김|철수|"
  expect shown("rt", "김철수") is none
}

test "on the second try, a capital means Shift" {
  expect shown("Rkcl", "까치") == "|까치|"
  expect shown("dPtks", "예산") == "|예산|"
  expect shown("rKDSKA", "강남") == "|강남|"
  expect shown("rkcl", "까치") is none
  expect shown("Rkdska", "강남") is none
}

test "the second try keeps all but A to Z, and cuts a name as usual" {
  expect shown("whdfh 3rk", "종로3가") == "|종로3가|"
  expect shown("gksrm", unicode.nfd("새 한글.txt")) == unicode.nfd("새 |한글|.txt")
  expect shown("rk\u{e9}", "가\u{e9}") == "|가\u{e9}|"
  expect shown("ｒｋ", "강남") is none
}

test "the second try reads an emoji as the first does" {
  expect shown("whgdk👍", "좋아👍🏽요") == "|좋아👍🏽|요"
  expect shown("ㅈㅇ👍🏽ㅇ", "좋아👍🏽요") == "|좋아👍🏽요|"
  expect shown("whgdk👍dy", "좋아👍🏽요") is none
}

test "a letter is still a key before a combining accent, so the accent brings in no name" {
  expect shown(each("rke", "rke\u{301}"), "가e\u{301}") is none
}

test "a match as typed is shown, even if the second try's would be better" {
  expect shown("ktx", "KTX산천") == "|KTX|산천"
  expect shown("go", "해운대") == "|해|운대"
  expect shown("go", "해운대 go") == "해운대 |go|"
}

test "only a query is read as Korean, and then all of it is" {
  expect shown(each("ktxtks", "ㅏㅅㅌ"), "KTX산천") is none
  expect shown("강남", "rkdska") is none
  expect compose("rkdska") == "rkdska"
}

test "the second try orders a list as the Korean query does" {
  names: List<Text> = ["서울", "화성", "성남", "부산", "수원 성곽", "성", "성수"]
  expect positions("tjd", names) == [5, 2, 6, 4, 1, 0]
  expect listed("tjd", names) == listed("성", names)
}

test "a name gets its second try whatever else is listed, and follows those found as typed" {
  expect listed("go", ["해", "해운대 go", "김해", "Chicago"])
    == [(1, "해운대 |go|"), (3, "Chica|go|"), (0, "|해|"), (2, "김|해|")]

  // The worst match as typed still comes before the second try's best.
  expect listed("rㅅ", ["ㄱㅅ", "Mr수"]) == [(1, "M|r수|"), (0, "|ㄱㅅ|")]

  // The k brings in no name that r missed.
  expect positions("r", ["강남", "rain"]) == [1, 0]
  expect positions("rk", ["강남", "rain"]) == [0]
}

test "every character stands for what the keyboard's rows say" {
  expect chars_where(char => on_korean_keyboard(char) != model_in_korean(char)) == ""
}

test "every syllable is found by its keys in English" {
  for block in all_syllables() {
    expect in_english(block).is_ascii() and shown(in_english(block), block) == "|{block}|"
  }
}
