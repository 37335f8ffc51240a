import unicode

test "a block is taken apart into its letters" {
  expect Syllable.of('가') == Syllable { initial: :g, vowel: :a }
  expect Syllable.of('한') == Syllable { initial: :h, vowel: :a, final: :n }
  expect Syllable.of('뷁') == Syllable { initial: :b, vowel: :we, final: :rg }
  expect Syllable.of('힣') == Syllable { initial: :h, vowel: :i, final: :h }
}

test "other characters aren't syllables" {
  expect Syllable.of(each('a', 'ㄱ', 'ㅏ', '韓', '\u{abff}', '\u{d7a4}')) is none
}

test "every syllable has the initial and the vowel that Unicode gives it" {
  for initial in Consonant.all {
    for vowel in Vowel.all {
      expect unicode.nfkc("{initial.char}{vowel.char}") == "{Syllable { initial, vowel }.char()}"
    }
  }
}

test "each final is the one in a real word" {
  blocks = "국밖몫산앉많곧물닭삶넓곬핥읊싫밤밥값옷있강낮꽃녘밭앞좋".char_list()
  finals = blocks.filter_map(block => Syllable.of(block)?.final)
  expect Text.from_chars(finals.map(final => final.char))
    == "ㄱㄲㄳㄴㄵㄶㄷㄹㄺㄻㄼㄽㄾㄿㅀㅁㅂㅄㅅㅆㅇㅈㅊㅋㅌㅍㅎ"
}
