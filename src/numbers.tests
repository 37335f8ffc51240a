import unicode
import ./helpers { chars_where, is_modern_hangul, is_visible }

test "a number ends as it's said" {
  expect ending(each("2", "14", "-5", "3.14", "1,009", "제2", "레벨 2", "‘2’", "#42")) == :vowel
  expect ending(each("1", "007", "0.8", "(21)")) == :rieul
  expect ending(each("0", "3", "16", "20", "500", "10,000", "2.0", "010")) == :consonant
}

test "only a whole number ends with a unit" {
  expect ending("1,000,000,000,000") == :vowel
  expect ending(each("1.000000000000", "0.1000000000000", "000000000000")) == :consonant
}

test "a number past the common units is unknown only if it ends with one of them" {
  expect ending("1" + "0".repeat(24)) is none
  expect ending("1" + "0".repeat(24) + "2") == :vowel
}

test "digits that may be read another way are unknown" {
  expect ending(each("MP3", "GPT-4", "$5", "1/2", "3:32", "2027-01-02", "1.2.3", "5%")) is none
  expect ending("2027. 1. 2.") is none
}

const signs = "#+-"
const opening_marks = "\"'(<[`«‘“〈《「『【"

test "a number may follow a space, Hangul or an opening mark, with or without a sign" {
  before = each("", " ", "\n", "\u{a0}", "\u{3000}", "제", "ㄱ", "\u{2066}", "\u{2067}", "\u{2068}")
  sign = each("", "#", "+", "-")
  expect ending("{before}{sign}2") == :vowel
  expect ending("{each(opening_marks.char_list())}{sign}3") == :consonant
}

test "no other visible character may stand before a number" {
  expect chars_where(char => {
    not is_modern_hangul(char)
      and not char.is_space()
      and is_visible(char)
      and char is not '0'..='9' | ',' | '.'
      and ending("{char}2") is not none
  }) == Text.from_chars((signs + opening_marks).char_list().sorted())
}

test "a price or a range is unknown, with or without a sign" {
  expect ending("{each("₩", "€", "$", "~", "3~", "1", "A")}{each(signs.char_list())}5") is none
  expect ending(each("₩5", "€5", "~5", "3~5")) is none
}

// Localization libraries put U+2068 and U+2069 around each value, and a reader sees neither.
test "an invisible mark doesn't part digits from what they're joined to" {
  expect ending("{each("$", "GPT-", "MP", "1/", "3:", "2027-01-")}\u{2068}3\u{2069}") is none
  expect ending("2027. 1. \u{2068}2\u{2069}.") is none
  expect ending(each("-\u{2068}2\u{2069}", "\u{2068}제\u{2069}\u{2068}2\u{2069}")) == :vowel
}

test "every invisible character before a number is passed over" {
  expect chars_where(char => {
    not is_visible(char) and (ending("제{char}2") != :vowel or ending("${char}2") is not none)
  }) == ""
}

test "an invisible mark never makes up a sound, or changes one" {
  pieces = ["", "책", "소", "A", "2", "0", ".", ",", "-", " ", "(", ")", "'"]
  for a in pieces {
    for b in pieces {
      for c in pieces {
        for d in pieces {
          seen = ending("{a}{b}{c}{d}")
          for marked in ["{a}\u{2068}{b}{c}{d}", "{a}{b}\u{2068}{c}{d}", "{a}{b}{c}\u{2069}{d}"] {
            expect ending(marked) is none or ending(marked) == seen
          }
        }
      }
    }
  }
}

// Spells a number out in full, in groups of four digits.
fn spelled(digits: Str) -> Text {
  names = "영일이삼사오육칠팔구".char_list()
  var words = "", group_is_said = false
  for at, digit in digits.bytes {
    place = digits.size - 1 - at
    if digit != '0' {
      words.add("{names[digit - '0']}{["", "십", "백", "천"][place % 4]}")
      group_is_said = true
    }

    if place % 4 == 0 and group_is_said {
      words.add(["", "만", "억", "조", "경", "해"][place / 4])
      group_is_said = false
    }
  }

  words
}

expect spelled("230004005") == "이억삼천만사천오"

test "a number ends as its spelling does" {
  for zeros in 0..24 {
    for head in 1..100 {
      digits = "{head}{"0".repeat(zeros)}"
      if digits.size <= 24 { expect ending(digits) == ending(spelled(digits)) }
    }
  }
}

// These end with 인치 or 피트, though their digits end with a consonant.
test "a mark for inches or feet isn't taken for a closing quote" {
  expect attach("모니터 27\"", :eul_reul) == "모니터 27\"을(를)"
  expect ending(each("5'3\"", "5' 3\"", "6'", "27”", "27''")) is none
}

// These end with 달러, 일, 일, 조 and 인치.
test "a space or a quote doesn't part digits from the rest of their figure" {
  expect attach("$ 3", :eul_reul) == "$ 3을(를)"
  expect ending(each("2027. 1. 2", "1 / 2", "1 000 000 000 000", "5'3")) is none
}

// These end with 식스, 달러 and 분.
test "a number after a foreign word or a spaced colon gets both forms" {
  word =
    each("iPhone 6", "USD 3", "3 : 32", "No. 3", "Issue #3", "HP: 3", "Café 3", "Cafe\u{301} 3")
  expect attach(word, :eul_reul) == "{word}을(를)"
  expect attach("Windows 7", :euro_ro) == "Windows 7(으)로"
}

test "a number stays plain after Hangul, a comma, an opening quote or a line break" {
  word = each("레벨 3", "아이폰6", "1, 2, 3", "Tom ‘3’", "Tom\n3")
  expect attach(word, :eul_reul) == "{word}을"
  expect attach("점수: 2", :eul_reul) == "점수: 2를"
}

test "after a space, a number is unknown just after a digit, a currency sign or a foreign letter" {
  expect chars_where(char => {
    is_hangul = unicode.script(char) == :hangul and char is not '\u{ffa0}'..='\u{ffdc}'
    is_foreign = unicode.is_letter(char) and is_visible(char) and not is_hangul
    is_figure = char.is_digit() or unicode.category(char) == :currency_symbol
    (ending("{char} 2") is none) != (is_foreign or is_figure)
  }) == ""
}

test "an accent belongs to the character before it" {
  accent = each("\u{301}", "\u{323}\u{302}", "\u{93e}", "\u{20dd}", "\u{200d}\u{301}\u{2069}")
  expect ending("e{accent} 2") is none
  expect ending("{each("", "가", "1", "$", "=", "e ")}{accent} 2") == :vowel
}
