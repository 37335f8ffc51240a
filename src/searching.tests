import unicode
import ./helpers { all_syllables, all_texts, chars_where, picked_text }
import ./search_model { english_keys, korean_keys, model_in_korean, model_is_unseen, model_match }

fn with_bars(pieces: Highlight) -> Text { "{pieces.before}|{pieces.matched}|{pieces.after}" }

fn shown(query: Str, name: Str) -> Text? { with_bars(try highlight(query, name)) }

test "the last character may be half typed" {
  expect shown(each("ㅅ", "서"), "서울역") == "|서|울역"
  expect shown(each("성", "서우", "서울"), "서울역") == "|서울|역"
  expect shown(each("서울ㅇ", "서울여"), "서울역") == "|서울역|"
  expect shown("성남", "서울역") is none
  expect shown(each("고", "과"), "광주") == "|광|주"
}

test "initials and whole blocks can be mixed, however the keyboard joined them" {
  expect shown("ㅊㅅ", "김철수") == "김|철수|"
  expect shown(each("김ㅊㅅ", "ㄱ철ㅅ"), "김철수") == "|김철수|"
  expect shown("잇ㅅ", "이순신") == "|이순신|"
  expect shown("ㅄ", "부산") == "|부산|"
  expect shown("ㅋㅋ", "안녕ㅋㅋㅋ") == "안녕|ㅋㅋ|ㅋ"
}

test "a match skips no character, and never starts inside one" {
  expect shown(each("ㄱㅅ", "기철", "ㅁ"), "김철수") is none
  expect shown("ㅓ", "서울") is none
  expect shown("ㄱ", "까치") is none
  expect shown("cafe", "Caf\u{e9}") is none
}

test "a block doesn't take just its opening consonant before a vowel" {
  expect shown("가", "기ㅏ") is none
  expect shown("가", "ㄱㅏ") == "|ㄱㅏ|"
  expect shown("ㄱㆍ", "기ㆍ") == "|기ㆍ|"
}

test "a lone compound isn't a block" {
  expect shown("ㅂㅅㄱ", "ㅄ가") == "|ㅄ가|"
  expect shown("ㅂ", "ㅄ가") == "|ㅄ|가"
  expect shown(each("ㅂㄱ", "ㅅ"), "ㅄ가") is none
  expect shown("ㅗㄱ", "ㅘ가") is none
}

test "a match may be anywhere, and ignores white space and the case of A to Z" {
  expect shown("입구", "홍대입구역") == "홍대|입구|역"
  expect shown("서울역", "구 서울 역 앞") == "구 |서울 역| 앞"
  expect shown("ktx ㅅ", "KTX산천") == "|KTX산|천"
  expect shown("\u{3000}A\tB ", "\u{a0}a\r\nb\u{2003}") == "\u{a0}|a\r\nb|\u{2003}"
  expect shown("\u{c9}", "\u{e9}") is none
}

test "a query with no keys finds any name" {
  name = each("", " ", "가 나")
  expect shown(each("", "  ", "\u{3000}\n"), name) == "||{name}"
}

test "a decomposed block is one character, and its pieces stay decomposed" {
  name = unicode.nfd("새 한글.txt")
  expect shown("하", name) == unicode.nfd("새 |한|글.txt")
  expect shown("한그", name) == unicode.nfd("새 |한글|.txt")
  expect shown(unicode.nfd("한그"), "새 한글.txt") == "새 |한글|.txt"
  expect shown("ㅎㄱ", name) == unicode.nfd("새 |한글|.txt")
  expect shown(each("ㄴ", "ㅏ"), name) is none
}

test "every decomposed or half decomposed syllable is one character" {
  for block in all_syllables() {
    letters = unicode.nfd(block)
    half = unicode.nfc(letters[..6]) + letters[6..]
    expect shown(initials(block), letters) == "|{letters}|"
    expect shown(initials(block), half) == "|{half}|"
  }
}

test "a decomposed final only joins a block that has none" {
  expect shown("ㅅ", "각\u{11ba}") == "각|\u{11ba}|"
  expect shown("ㅅ", "\u{1100}\u{1161}\u{11a8}\u{11ba}") == "\u{1100}\u{1161}\u{11a8}|\u{11ba}|"
}

test "accents and old blocks are read a character at a time" {
  expect shown("cafe", "Cafe\u{301}") == "|Cafe|\u{301}"
  expect shown("caf\u{e9}", "Cafe\u{301}") is none
  expect shown("ㅎ", "\u{1112}\u{119e}\u{11ab}") == "|\u{1112}|\u{119e}\u{11ab}"
  expect shown("ㅎㄱ", "\u{1112}\u{119e}\u{11ab}글") is none
}

test "of a name's matches, the best is shown, and of equals the earliest" {
  expect shown("산", "부산 산성") == "부산 |산|성"
  expect shown("산", "사남 부산") == "사남 부|산|"
  expect shown("ㄴ", "바나나") == "바|나|나"
  expect shown("ㅅ", " 산 산") == " |산| 산"
}

test "a match ranks higher after white space or punctuation, but not after a symbol" {
  mark = each(" ", "\u{3000}", "_", "-", "(", ")", "“", "”", "·")
  symbol = each("+", "~", "<", "$", "\u{200b}")
  expect shown("산", "부산{symbol}산{mark}산") == "부산{symbol}산{mark}|산|"
}

fn positions(query: Str, names: [Text]) -> List<Size> {
  search(query, names).map(hit => hit.position)
}

fn listed(query: Str, names: [Text]) -> List<(Size, Text)> {
  search(query, names).map(hit => (hit.position, with_bars(hit.highlight)))
}

test "full matches come first, then the order is by place, and ties keep the list's order" {
  expect positions("성", ["서울", "화성", "성남", "부산", "수원 성곽", "성", "성수"])
    == [5, 2, 6, 4, 1, 0]
  expect positions("ㅇㅅ", ["독일식", "총신대입구(이수)", "용산역", "일산", "일산"])
    == [3, 4, 2, 1, 0]
}

test "white space at a name's ends doesn't change its place" {
  expect positions("성", ["화성", "(성)", " 성남", " 성 ", "성"]) == [3, 4, 2, 1, 0]
}

test "a decomposed name ranks like its composed form" {
  names: List<Text> = ["서울", "화성", "성남", "수원 성곽", "성"]
  expect positions("성", names + names.map(name => unicode.nfd(name)))
    == [4, 9, 2, 7, 3, 8, 1, 6, 0, 5]
}

test "a query with no keys finds every name, in the list's order" {
  expect listed(each("", "  "), ["가", "", "나"]) == [(0, "||가"), (1, "||"), (2, "||나")]
  expect listed("ㄱ", ["가", "", "나"]) == [(0, "|가|")]
  expect listed(each("ㄱ", ""), []) == []
}

test "an invisible character hides no name, whether the name or the query holds it" {
  expect shown(each("강남", "ㄱㄴ", "rkdska"), "강\u{200b}남역") == "|강\u{200b}남|역"
  expect shown("서울", "서\u{200b}울") == "|서\u{200b}울|"
  expect shown("\u{2068}강남\u{2069}", "강남") == "|강남|"
  expect listed("\u{200b}", ["가", "", "\u{200b}"]) == [(0, "||가"), (1, "||"), (2, "||\u{200b}")]
}

test "a name ranks as if its invisible characters weren't there" {
  expect listed("강남", ["신\u{200b}강남", "신 \u{200b}강남", "강남역", "\u{feff}강남\u{200b}"])
    == [
      (3, "\u{feff}|강남|\u{200b}"),
      (2, "|강남|역"),
      (1, "신 \u{200b}|강남|"),
      (0, "신\u{200b}|강남|"),
    ]
}

test "an emoji doesn't part words, as a space or punctuation does" {
  expect positions("ㅅ", ["❤\u{fe0f}서울", "❤\u{fe0f} 서울", "(서울)"]) == [1, 2, 0]
}

test "an invisible character inside a decomposed block parts its letters" {
  expect shown("ㄱㄴ", "\u{1100}\u{1161}\u{200b}나") == "|\u{1100}\u{1161}\u{200b}나|"
  expect shown("ㄱㄴ", "\u{1100}\u{200b}\u{1161}나") is none
  expect shown("가", "\u{1100}\u{200b}\u{1161}") == "|\u{1100}\u{200b}\u{1161}|"
}

const england = "🏴\u{e0067}\u{e0062}\u{e0065}\u{e006e}\u{e0067}\u{e007f}"
const scotland = "🏴\u{e0067}\u{e0062}\u{e0073}\u{e0063}\u{e0074}\u{e007f}"

test "the tags of a regional flag have to match" {
  expect listed(england, [scotland, "🏴", england]) == [(2, "|{england}|")]
}

test "an emoji is matched whole, even by just its first keys" {
  expect shown("❤", "민준❤\u{fe0f}") == "민준|❤\u{fe0f}|"
  expect shown("❤\u{fe0f}", "❤") == "|❤|"
  expect shown(each("👩", "👩💻"), "👩\u{200d}💻") == "|👩\u{200d}💻|"
  expect shown("1", "1\u{fe0f}\u{20e3}번") == "|1\u{fe0f}\u{20e3}|번"
  expect shown("🇰", "🇰🇷🇺🇸") == "|🇰🇷|🇺🇸"
  expect shown("🏴", england) == "|{england}|"
}

test "a match doesn't start inside an emoji" {
  expect shown("💻", "👩\u{200d}💻") is none
  expect shown("🏽", "👍🏽") is none
  expect shown("🇷🇺", "🇰🇷🇺🇸") is none
  expect shown("🇺🇸", "🇰🇷🇺🇸") == "🇰🇷|🇺🇸|"
}

test "only a match's last emoji may take just its first keys, and then the match isn't full" {
  expect listed("👍", ["👍🏽", "좋아👍"]) == [(1, "좋아|👍|"), (0, "|👍🏽|")]
  expect listed("❤", ["❤\u{fe0f}", "좋아❤"]) == [(0, "|❤\u{fe0f}|"), (1, "좋아|❤|")]
  expect shown("👍좋", "👍🏽좋아") is none
  expect shown("1번", "1\u{fe0f}\u{20e3}번") is none
}

test "an emoji takes the marks after it, but a letter or a plain digit doesn't" {
  expect shown("👍", "👍\u{301}\u{200d}\u{200b}") == "|👍\u{301}\u{200d}|\u{200b}"
  expect shown("#", "#\u{20e3}") == "|#\u{20e3}|"
  expect shown("1", "1\u{301}") == "|1|\u{301}"
  expect shown("가", "가\u{fe0f}") == "|가|\u{fe0f}"
  expect shown("💻", "가\u{200d}💻") == "가\u{200d}|💻|"
}

test "keys that were pressed in English find what they type in Korean" {
  expect shown(each("r", "rk", "rkd"), "강남역") == "|강|남역"
  expect shown(each("rkds", "rkdska", "강ska"), "강남역") == "|강남|역"
  expect shown("rkdqnr", "강남역") is none
}

test "the second try takes initials" {
  expect shown(each("rlacjftn", "rct"), "김철수") == "|김철수|"
  expect shown("ct", "김철수") == "김|철수|"
  expect shown("rt", "김철수") is none
}

test "on the second try, a capital means Shift" {
  expect shown("Rkcl", "까치") == "|까치|"
  expect shown("dPtks", "예산") == "|예산|"
  expect shown("rKDSKA", "강남") == "|강남|"
  expect shown("rkcl", "까치") is none
  expect shown("Rkdska", "강남") is none
}

test "the second try keeps all but A to Z, and cuts a name as usual" {
  expect shown("whdfh 3rk", "종로3가") == "|종로3가|"
  expect shown("gksrm", unicode.nfd("새 한글.txt")) == unicode.nfd("새 |한글|.txt")
  expect shown("rk\u{e9}", "가\u{e9}") == "|가\u{e9}|"
  expect shown("ｒｋ", "강남") is none
}

test "the second try reads an emoji as the first does" {
  expect shown("whgdk👍", "좋아👍🏽요") == "|좋아👍🏽|요"
  expect shown("ㅈㅇ👍🏽ㅇ", "좋아👍🏽요") == "|좋아👍🏽요|"
  expect shown("whgdk👍dy", "좋아👍🏽요") is none
}

test "a letter is still a key before a combining accent, so the accent brings in no name" {
  expect shown(each("rke", "rke\u{301}"), "가e\u{301}") is none
}

test "a match as typed is shown, even if the second try's would be better" {
  expect shown("ktx", "KTX산천") == "|KTX|산천"
  expect shown("go", "해운대") == "|해|운대"
  expect shown("go", "해운대 go") == "해운대 |go|"
}

test "only a query is read as Korean, and then all of it is" {
  expect shown(each("ktxtks", "ㅏㅅㅌ"), "KTX산천") is none
  expect shown("강남", "rkdska") is none
  expect compose("rkdska") == "rkdska"
}

test "the second try orders a list as the Korean query does" {
  names: List<Text> = ["서울", "화성", "성남", "부산", "수원 성곽", "성", "성수"]
  expect positions("tjd", names) == [5, 2, 6, 4, 1, 0]
  expect listed("tjd", names) == listed("성", names)
}

test "a name gets its second try whatever else is listed, and follows those found as typed" {
  expect listed("go", ["해", "해운대 go", "김해", "Chicago"])
    == [(1, "해운대 |go|"), (3, "Chica|go|"), (0, "|해|"), (2, "김|해|")]

  // The worst match as typed still comes before the second try's best.
  expect listed("rㅅ", ["ㄱㅅ", "Mr수"]) == [(1, "M|r수|"), (0, "|ㄱㅅ|")]

  // The k brings in no name that r missed.
  expect positions("r", ["강남", "rain"]) == [1, 0]
  expect positions("rk", ["강남", "rain"]) == [0]
}

// These share their keys, so that random queries often match, and in several places.
const name_parts = "고곡과곿가시ㄱㅅㄳㅗㅏㅘ\u{1100}\u{1169}\u{11a8}\u{119e}aA (+\u{200b}"

const query_parts = "ㄱㅅㅗㅏ고\u{1100}A (\u{200b}"

type NamePicks = List<u8> where it.size <= 12
type QueryPicks = List<u8> where it.size <= 4

fn expect_as_modeled(query: Str, name: Str) {
  expect (query, name, shown(query, name)) == (query, name, model_match(query, name)?.1)
}

test "every short query and name match a plain model" {
  queries = all_texts("ㄱㅅㅗㅏ", 3)
  for name in all_texts(name_parts, 2) {
    for query in queries { expect_as_modeled(query, name) }
  }
}

test "every short name's best match is a plain model's" {
  query = each("ㄱ", "고", "곡", "ㄱㄱ")
  for name in all_texts("고곡ㄱ (", 4) { expect_as_modeled(query, name) }
}

test "a query that's made from the name matches a plain model" (picks: NamePicks, kept: u64) {
  name = picked_text(name_parts, picks)

  // Each bit of `kept` says whether a key is typed, which gives initials and near misses.
  var typed = ""
  for at, key in decompose(name).char_list() {
    if ((kept >> at) & 1) == 1 { typed.push_char(key) }
    expect_as_modeled(compose(typed), name)
  }
}

test "any query matches a plain model" (query: QueryPicks, name: NamePicks) {
  expect_as_modeled(picked_text(query_parts, query), picked_text(name_parts, name))
}

fn expect_listed_as_modeled(query: Str, names: [Text]) {
  var expected = List<(Int, Size, Text)>()
  for position, name in names {
    if model_match(query, name) is some((rank, pieces)) { expected.push((rank, position, pieces)) }
  }

  expect listed(query, names) == expected.sorted().map(((_, at, pieces)) => (at, pieces))
}

test "a list's results are a plain model's, in its order" {
  query = each("", "ㄱ", "고", "곡", "ㄱㄱ", "ㄱ고", "(")
  expect_listed_as_modeled(query, all_texts("고곡ㄱ (", 3))
}

test "a list of names with invisible characters is a plain model's, in its order" {
  query = each("ㄱ", "고", "ㄱㄱ", "ㄱ\u{200b}ㅗ", "r\u{2069}r", "\u{ad}", "고\u{e0067}")
  expect_listed_as_modeled(query, all_texts("고 (\u{200b}\u{e0067}", 4))
}

test "just white space and invisible characters are ignored, apart from a flag's tags" {
  ignored = chars_where(char => char.is_space() or model_is_unseen(char))
  expect chars_where(char => highlight("1{char}2", "12") is not none) == ignored
  expect chars_where(char => shown("ㄱㅏ", "ㄱ{char}ㅏ") == "|ㄱ{char}ㅏ|") == ignored
}

fn without_unseen(text: Str) -> Text {
  Text.from_chars(text.chars.filter(char => not model_is_unseen(char)))
}

// This doesn't go by the rules, but by what the user sees.
test "queries and names that look the same give results that look the same" (
  query_picks: QueryPicks,
  name_picks: List<NamePicks>,
) {
  query = picked_text("ㄱㅗ고r \u{200b}\u{2068}", query_picks)
  names = name_picks.map(picks => picked_text("고곡ㄱr (\u{200b}\u{feff}\u{3164}", picks))
  expect listed(query, names).map(((position, pieces)) => (position, without_unseen(pieces)))
    == listed(without_unseen(query), names.map(name => without_unseen(name)))
}

const emoji_parts = "👩🏽\u{200d}\u{fe0f}🇰🇷1\u{20e3}"

const emoji_neighbors = "‼\u{fe0e}\u{e0067}\u{301}\u{903}\u{600}\u{200b} 고\u{1100}\u{1169}"

test "a list of names with parts of emoji is a plain model's, in its order" {
  query = each("👩", "👩👩", "👩🏽", "🏽", "🇰", "🇷🇰", "1", "1\u{20e3}", "\u{20e3}")
  expect_listed_as_modeled(query, all_texts(emoji_parts, 4))
}

test "a query that's made from a name with emoji matches a plain model" (
  picks: NamePicks,
  kept: u64,
) {
  name = picked_text(emoji_parts + emoji_neighbors, picks)
  var typed = ""
  for at, key in decompose(name).char_list() {
    if ((kept >> at) & 1) == 1 { typed.push_char(key) }
    expect_as_modeled(typed, name)
  }
}

const whole_emoji: List<Text> = [
  "🙂",
  "❤\u{fe0f}",
  "©\u{fe0f}",
  "👍🏽",
  "👩🏽\u{200d}💻",
  "👨\u{200d}👩\u{200d}👧",
  "🏳\u{fe0f}\u{200d}🌈",
  "🇰🇷",
  "🇷🇺",
  "🇺🇸",
  england,
  "1\u{fe0f}\u{20e3}",
  "*\u{20e3}",
]

// This doesn't go by Unicode's rules, but by the emoji that the name was written with.
test "no part of a name, used as a query, cuts one of its emoji" {
  first = each(whole_emoji)
  for second in whole_emoji {
    for between in ["", "고", "1", " ", "\u{200b}"] {
      name = first + between + second
      cuts = [0, first.size, first.size + between.size, name.size]
      chars = name.char_list()
      for start in 0..chars.size {
        for end in start + 1..=chars.size {
          pieces = highlight(Text.from_chars(chars[start..end]), name) else continue
          is_clean = cuts.has(pieces.before.size) and cuts.has(name.size - pieces.after.size)
          expect (with_bars(pieces), is_clean) == (with_bars(pieces), true)
        }
      }
    }
  }
}

test "every emoji is matched with its variation selector, and no other character is" {
  ranges = ["Emoji", "Extended_Pictographic"].flat_map(name => {
    unicode.property_ranges(name) else panic("this is one of Unicode's properties")
  })

  var emoji = Set<Int>()
  for range in ranges.chunks(2) {
    for code in range[0]..=range[1] { emoji.add(code) }
  }

  expect chars_where(char => highlight("{char}", "{char}\u{fe0f}")?.after == "")
    == chars_where(char => emoji.has(Int(char)))
}

test "every character stands for what the keyboard's rows say" {
  expect chars_where(char => on_korean_keyboard(char) != model_in_korean(char)) == ""
}

// Returns what's shown if the keys of this text are pressed with the keyboard in English.
fn in_english(text: Str) -> Text {
  Text.from_chars(decompose(text).chars.map(key => {
    if korean_keys.find(key) is some(at) { english_keys[at] } else { key }
  }))
}

test "every syllable is found by its keys in English" {
  for block in all_syllables() {
    expect in_english(block).is_ascii() and shown(in_english(block), block) == "|{block}|"
  }
}

test "a query that's made from the name and typed in English matches a plain model" (
  picks: NamePicks,
  kept: u64,
) {
  name = picked_text("고곡꼬과ㄱㄲㅗ\u{1100}\u{1169}rRh (", picks)
  var typed = ""
  for at, key in in_english(name).char_list() {
    if ((kept >> at) & 1) == 1 { typed.push_char(key) }
    expect_as_modeled(typed, name)
  }
}

test "a list that both tries find names in is a plain model's, in its order" {
  query = each("r", "R", "rh", "rH", "rr", "rㄱ", "r r", "(r")
  expect_listed_as_modeled(query, all_texts("고꼬ㄱrH (", 3))
}
