// Writes numbers as people do, and compares each with the word that's said last when it's read
// aloud. These tests know nothing of the package's rules, so a rule that's wrong fails them.

import unicode
import /hangul { ending }

// Showing both forms is never wrong.
fn is_never_wrong(written: Str, said_last: Str) -> Bool {
  ending(written) is none or ending(written) == ending(said_last)
}

// What a message may hold before a value. Its quotes are all closed, or aren't quotes.
const lead_ins: List<Text> = [
  "",
  "모니터 ",
  `24" 또는 `,
  "6' 또는 ",
  "24'' 또는 ",
  "24” 또는 ",
  "Tom's 것 ",
  "Tom’s 것 ",
  `"책"과 `,
  "'책'과 ",
  "‘책’과 ",
  "“책”과 ",
  `"'책'" `,
  `"100%" `,
  `"" `,
  "'' ",
]

// What a message may put around a value.
const wrappings: List<(Str, Str)> = [
  ("", ""),
  (`"`, `"`),
  ("'", "'"),
  ("‘", "’"),
  ("“", "”"),
  ("[", "]"),
  ("\u{2068}", "\u{2069}"),
  ("\"\u{2068}", "\u{2069}\""),
  ("", "(약)"),
  (`"`, `(약)"`),
  ("", "!"),
]

test "a measure never gets its number's particle in place of its unit's" {
  (mark, unit) = each((`"`, "인치"), ("”", "인치"), ("''", "인치"), ("'", "피트"), ("’", "피트"))
  for lead_in in lead_ins + ["Tom's ", "Tom’s "] {
    for (open, close) in wrappings {
      for number in 0..=30 {
        expect is_never_wrong("{lead_in}{open}{number}{mark}{close}", unit)
      }
    }
  }
}

test "a number keeps its particle in any quotes, whatever was written before them" {
  (number, said) = each(("2", "이"), ("27", "칠"), ("1,000", "천"), ("레벨 3", "삼"))
  for lead_in in lead_ins {
    for (open, close) in wrappings {
      written = "{lead_in}{open}{number}{close}"
      expect (written, ending(written)) == (written, ending(said))
    }
  }
}

// Each _ is a place where writers may or may not leave a space, and N is any number.
const figures: List<(Str, Str)> = [
  ("$_N", "달러"),
  ("US$_-N", "달러"),
  ("€_N,50", "유로"),
  ("₩_N", "원"),
  ("USD_N", "달러"),
  ("EUR_-N", "유로"),
  ("3_:_N", "분"),
  ("1_:_20_:_N", "초"),
  ("2027._1._N", "일"),
  ("1_/_N", "일"),
  ("5'_N", "인치"),
  ("5’_N", "인치"),
  ("N_000_000_000_000", "조"),
  ("N'000'000'000'000", "조"),
]

test "a price, a date or any other figure never gets a wrong particle, however it's spaced" {
  (figure, said_last) = each(figures)
  space = each("", " ", "  ", "\u{a0}", "\u{202f}", "\u{3000}", "\u{2069} \u{2068}")
  for (open, close) in wrappings {
    for number in 1..=30 {
      written = figure.replace("_", space).replace("N", "{number}")
      expect is_never_wrong("{open}{written}{close}", said_last)
    }
  }
}

// As above, each _ may be a space. A number after one of these may well be said in English.
const names: List<Text> = [
  "iPhone_",
  "신형 Galaxy S_",
  "No._",
  "Issue_#",
  "Part_:_",
  "PS_/_",
  "Summer_'",
  "Café_",
  "Phở_",
  "Союз_",
  "हिन्दी_",
  "ドラクエ_",
  "三國志_",
]

test "a number in a foreign name never gets a wrong particle, however it's spaced or encoded" {
  name = each(names)
  space = each("", " ", "  ", "\u{a0}", "\u{3000}", "\u{2069} \u{2068}")
  for (open, close) in wrappings {
    for at, said_last in "원 투 쓰리 포 파이브 식스 세븐 에이트 나인 텐".words().list() {
      written = "{open}{name.replace("_", space)}{at + 1}{close}"
      expect is_never_wrong(written, said_last) and is_never_wrong(unicode.nfd(written), said_last)
    }
  }
}

test "a number that's said on its own keeps its particle, though another comes before it" {
  before =
    each("1, 2, ", "1 + ", "1 - ", "점수 : ", "1~2 중 ", "1월 ", "[12:30] ", "1\n", "1\t", "끝. ")
  expect ending("{before}3") == ending("삼")
}

test "a word with a footnote mark never gets the mark's particle" {
  word = each("사과", "책", "서울")
  written = each(word, "‘{word}’", "[{word}]", "{word}(주)", "{word}.", "\u{2068}{word}\u{2069}")
  for lead_in in lead_ins + ["[공지] "] {
    for (open, close) in wrappings {
      for mark in ["[1]", "[2]", "[주 3]", "[주석]", "[1][2]", "[[2]]", "[2](쪽)", "[‘가’]"] {
        expect is_never_wrong("{lead_in}{open}{written}{mark}{close}", word)
      }
    }
  }
}

test "a name in brackets keeps its particle, whatever was written before it" {
  name = each("사과", "검", "전설의 칼", "레벨 2")
  for lead_in in lead_ins + ["책[1] ", "책[1]\n", "책[1]\u{3000}", "[공지] "] {
    for (open, close) in wrappings {
      written = "{lead_in}{open}[{name}]{close}"
      expect (written, ending(written)) == (written, ending(name))
    }
  }
}
