// A program that uses the package. It searches a list of stations as a name is typed, and then for
// some whole queries, and reports each search in a sentence.
import hangul

const stations: List<Text> = ["서울", "서대전", "수원", "부산", "광명", "광주", "대구", "홍대입구"]

// A particle is read past 」, but not past a ] that touches a word, which may be a footnote mark.
fn marked(name: hangul.Highlight) -> Text { "{name.before}「{name.matched}」{name.after}" }

fn report(query: Str) -> Text {
  found = hangul.search(query, stations).map(hit => marked(hit.highlight)).join(", ")
  if found.is_empty() {
    return hangul.fill(`‘{query}’{이라/라}는 역은 없습니다.`, [("query", query)])
  }

  hangul.fill(`‘{query}’{으로/로} {found}{을/를} 찾았습니다.`, [("query", query), ("found", found)])
}

fn main() {
  var typed = ""
  for key in "ㅅㅓㅇㅜㄹ".chars {
    typed = hangul.compose("{typed}{key}")
    Console.print(report(typed))
  }

  for query in ["ㄱㅈ", "대", "입구", "홍ㄷㅇㄱ", "홍대 입구", "평양", "Seoul"] {
    Console.print(report(query))
  }
}
