# hangul
A Stet package that assembles Korean letters into syllable blocks, takes them apart again, picks the
particle form that suits the word before it, and searches names as a query is typed. It uses no
ports.

Add it to your project with `stet add PATH/TO/THIS/FOLDER korean/hangul`, and then:

```stet
import korean/hangul

fn main() {
  Console.print(hangul.compose("ㅎㅏㄴㄱㅡㄹ"))  // 한글
  Console.print(hangul.compose("값ㅣ"))  // 갑시
  Console.print(hangul.decompose("사과값"))  // ㅅㅏㄱㅗㅏㄱㅏㅂㅅ
  Console.print(hangul.initials("대한민국"))  // ㄷㅎㅁㄱ
  Console.print(hangul.attach("서울", :euro_ro))  // 서울로

  // Backticks keep Stet from filling in the braces itself.
  sent = `{who}{이/가} ‘{what}’{을/를} 보냈습니다.`
  Console.print(hangul.fill(sent, [("who", "민준"), ("what", "사과")]))  // 민준이 ‘사과’를 보냈습니다.
  Console.print(hangul.fill(sent, [("who", "Tom"), ("what", "3")]))  // Tom이(가) ‘3’을 보냈습니다.

  // This prints 2 |압구|정, and then 0 홍대|입구|.
  for hit in hangul.search("ㅇㄱ", ["홍대입구", "서울", "압구정"]) {
    name = hit.highlight
    Console.print("{hit.position} {name.before}|{name.matched}|{name.after}")
  }
}
```

demo/main.stet is a longer example, which searches a list as a name is typed.

| Call | What it returns |
|-|-|
| `compose(letters)` | The text that typing these keys on the standard two-set keyboard would show. To type one more key, add it to the last result and compose again. |
| `decompose(text)` | The keys that type the text. A half-typed word's keys are the start of the whole word's. |
| `initials(text)` | The text with each block replaced by its opening consonant. |
| `Syllable.of(char)`, `syllable.char()` | One block's `initial`, `vowel` and `final`, and the way back. |
| `ending(word)` | `:vowel`, `:rieul` (ㄹ) or `:consonant`, or none if the sound is unknown. |
| `attach(word, particle)` | The word with its particle. `particle.after(word)` is the particle alone. |
| `particle.after_sound(ending)` | The form for a sound that you know and the package doesn't, such as an English name's. |
| `fill(template, values)` | The finished message. `Template.parse(text)` checks a template early, and has its own `fill(values)`. |
| `search(query, names)` | The names that the query finds, best first. Each `Hit` has the name's `position` in the list, from 0, and its `highlight`. |
| `highlight(query, name)` | One name cut into `before`, `matched` and `after`, or none if the query doesn't find it. |

Characters that aren't modern Hangul pass through, and decomposed (NFD) Hangul is understood.

## Particles and templates
In a template, `{name}` is a value, `{을/를}` is a particle with its forms in either order, and `{{`
and `}}` are braces. A particle suits all that's been written before it. A stray brace or an unknown
pair fails with a `TemplateError`, and a value that's missing or given twice with a `ValueError`.

Two parentheses in a message are only read as a pair if both come from one insertion of a value, or
both from the template. Any other pair brings both forms, so the nickname `민준:)` can't close the
template's aside and take another word's particle. A quote after a number only closes a quotation on
the same terms, so the value `모니터 27"` gets both forms even in a sentence that the template quotes.

A value that's all closing marks and asides, such as `...` or `(제목 없음)`, doesn't take the particle of
the word before it, and brings both forms. That goes for `{a}{b}` with `사과` and `(빨강)` too, so write
the aside in the template, as `{a}({b})`. An empty or invisible value is passed over.

A `]` that the template wrote also brings both forms if the template's own nearest `[` doesn't start a
word. So `{a}[{b}]{이/가}` gives `지우[전설 [불꽃]]이(가)`, whatever brackets b has.

The pairs are 은/는, 이/가, 을/를, 과/와, 아/야, 으로/로, 이나/나, 이랑/랑, 이라/라, 이란/란, 이며/며,
이든/든, 이야/야, 이여/여, 이다/다, 이에요/예요 and 이었/였. In code they're `:eun_neun`, `:i_ga` and so
on, as src/particles.stet lists them. Write a longer particle as `{으로/로}부터`. Where another
form of 이다 just drops its 이 after a vowel, use the bare `{이/}`, as in `{이/}지만`. Write the rest
in full, since 이어서, 인 and 입니다 suit any word.

| The word ends with | Its sound is | For example |
|-|-|-|
| Hangul | the last block's, or that of a lone letter's name | 책을, 사과를, ㄹ로 |
| A plain number | that of its Sino-Korean reading | 2를, 3을, 1,000을 |
| A closing quote, or `.` `!` `?` `…` `~` | that of what comes before | ‘책’을 |
| A `]` whose nearest `[` starts a word, or that has none | that of what comes before | [검]을 |
| An aside that touches the word | that of the word | 사과(apple)를 |
| Anything else | unknown, so both forms are shown | Tom을(를), MP3(으)로, 27"을(를), iPhone 6을(를), 사과[1]을(를) |

A number isn't plain if only spaces or `.` `:` `/` `'` ’ part it from other digits, a currency sign or
a letter that isn't Hangul, as in 3 : 32, $ 3 and Level 3.

## Searching
A query is read as the keys that type it, however the keyboard joined them, so 잇ㅅ is ㅇㅣㅅㅅ. White
space is ignored in the query and the name, and so are invisible characters such as the zero-width
space, apart from the tags that spell a regional flag (U+E0020 to U+E007F). A to Z match in either
case. No query or name is refused.

A match is an unbroken run of the name's characters, anywhere in it, that uses up the query's keys in
order. A decomposed (NFD) block is one character. So is an emoji, a flag or a keycap, as far as
Unicode's grapheme rules take it, and its keys are its parts, less those that are ignored. Each
character takes all of its own keys, except that:
- A block may take just its opening consonant, unless the query's next key is a vowel. So ㅊㅅ, 김ㅊㅅ
  and ㄱ철ㅅ find 김철수, but ㄱㅅ and 기철 don't.
- The last character may take just its first keys, since it may be half typed. So 성 finds 서울, and
  👍 finds all of 👍🏽.

A match is full if each of its characters took all of its keys, and full matches come before all
others. Within each of those two groups, the order is:
1. It covers the whole name, apart from white space.
2. It starts the name, apart from white space.
3. It comes right after white space or punctuation.
4. It's anywhere else.

For that order, a name is read as if its ignored invisible characters weren't there, so one doesn't
count as a space.

A name's result is its best match, and of equals the earliest. Names that tie keep the list's order.
A query that's empty or all ignored finds every name, with the whole name in `after`.

### A keyboard that was left in English
If a query doesn't find a name as it was typed, it gets a second try as if the keyboard had been in
Korean, so `rkdska` finds 강남. Each of its letters A to Z then stands for the letter on the same key:

| Keys | Letters |
|-|-|
| qwertyuiop | ㅂㅈㄷㄱㅅㅛㅕㅑㅐㅔ |
| asdfghjkl | ㅁㄴㅇㄹㅎㅗㅓㅏㅣ |
| zxcvbnm | ㅋㅌㅊㅍㅠㅜㅡ |
| QWERTOP | ㅃㅉㄸㄲㅆㅒㅖ |

Any other capital stands for the same letter as its small form. All else in the query stays as it is,
and names are never read this way. The second try matches, cuts and orders names just as the Korean
query would.

Each name gets its own second try, whatever else is in the list, and the names that are found as typed
come first. So `go` lists Chicago and then 해운대.

## Limits
- All of a query's letters are read the same way, so it can't be half English and half mistyped
  Korean: `ktxtks` doesn't find KTX산천.
- On the second try, a capital always means Shift, even if it came from Caps Lock. So `RKDSKA` is 깡남,
  and doesn't find 강남.
- English that was typed with the keyboard in Korean isn't turned back, so ㅏㅅㅌ doesn't find KTX.
- In a search, anything that isn't modern Hangul matches only itself, apart from the case of A to Z, the
  ignored characters and the second try. So `cafe` doesn't find Café if its é is one character, É doesn't find é, and nor does
  é find an e with a combining accent. A cut may fall before such an accent, and the second try reads
  the e before it as ㄷ.
- Punctuation and full-width letters have to be typed as the name has them. So `01012` misses
  010-1234-5678, `Tom’s` misses Tom's, and `ktx` misses ＫＴＸ.
- A name is only sure to be found after every key on the two-set keyboard. A keypad such as 천지인 shows
  `ㅅㆍ` on the way to 서울, which doesn't find it.
- An old Hangul block isn't one character to a search, which reads each of its obsolete letters as a
  character of its own. So its opening consonant can only stand for it at the end of a match, and a
  cut may fall inside it.
- At worst, a search's time grows with the query's keys times the names' characters. So a query of
  many thousands of keys may be slow on a name that's as long. An emoji takes about as long as its
  parts would.
- A number after Hangul is always read the Sino-Korean way, since nothing tells 아이폰6 from 시즌6. So
  아이폰6 gets 을, though it's said with 식스. If you know the sound, use `after_sound`.
- A number or a footnote in a form that the rules don't name is read as a plain number, and may get the
  wrong particle. `iPhone® 6`, `Windows "7"`, `$ - 3`, `사과【1】` and `사과 [1]` all get 을.
- A price with a Korean unit gets that unit's particle. So `$100만` gets 을, though it's said with 달러.
- Markup is read as text, so a tag can lend its particle to the word before it, as in `<이름>지우</이름>이`.
  Add markup after filling in the particles.
- Within one word or value, nothing tells the quotation `"모니터 27"` from inches after an open quote.
  It's read as a quotation, and gets 을.
- A template has just the form above, and only ASCII spaces are ignored inside its braces. A no-break
  or full-width space counts as part of the name or the particle, which then isn't found.
- `compose` is for modern Hangul. It retypes the modern letters of an old block, so 가ᄒᆞᆫ becomes
  갛ᆞㄴ.
- Templates should come from your program's own authors, since a huge one may be slow: 40,000 `{이/}`
  in a row take seconds. Values may come from anyone.

## What's proved
Letters and blocks:
- Every modern syllable decomposes and recomposes to itself. So does any text, unless it has loose
  letters (such as ㅋ, or NFD text), which may join a block.
- A vowel after a final consonant takes it into a new block, or just the second half of a compound,
  and leaves the blocks before it as they were.
- Composing never loses, adds or reorders a letter: its result decomposes just as its input does.
- Adding keys to an earlier result and composing again is the same as typing it all.
- Wherever the typing of a word stops, the keys of what's shown are the start of the word's keys.
- `compose` and `decompose` keep each character that isn't modern Hangul, and no block spans one.
- In any text, `initials` replaces each block with its opening consonant, and drops every vowel and
  final of decomposed text, modern or old. A lone compound such as ㅄ is split, and nothing else
  changes.

Particles:
- For any text, `ending` follows the table above, with the marks and the rules for numbers,
  brackets and parentheses that NOTES.md gives. `attach` adds the form for that sound, or both if
  it's unknown.
- So a word gets both forms if it has no Hangul and no digit, or if it ends with a foreign letter or
  a symbol such as + or °.
- A number gets both forms if it's joined to other writing than Hangul (€5, GPT-4), or if only spaces
  part it from a currency sign, other digits or a foreign letter ($ 3, 1 000, iPhone 6).
- A number with a mark for inches or feet (27") gets both forms, unless an earlier quote of that kind
  is still open in the same word. Then the mark is read as closing it, and the particle may be wrong.
- A word gets both forms if it ends with square brackets that touch it and hold no other `[`
  (사과[1]).
- An invisible character after a word doesn't change its particle. Nor does an aside that touches it
  and holds no more parentheses, or a closing quote that isn't read as inches or feet.

Templates:
- `fill` succeeds just when the template is well formed and each value that it names is given
  exactly once. Otherwise it fails, and there's no message. The same holds for `Template.parse`
  followed by its `fill`.
- The message is the template's own text, with each value exactly as it was given under that very
  name, and each particle as `attach` would add it to what's been written so far. A value can only
  change a particle from that to both forms. It can't even do that unless it holds a stray parenthesis,
  a quote or a `[`, or the first thing that can be seen of it is a closing mark or a parenthesis.
- A parenthesis in a value never pairs with one outside that insertion of it, and nor does a quote
  after a number. If finding the sound meets such a pair, both forms are shown.
- Both forms are shown too if finding the sound passes over the whole of a value that can be seen,
  other than in the template's aside, or meets a `]` of the template's whose own nearest `[` doesn't
  start a word.
- So whatever is written before it, a value that can be seen and has no digit is followed by the
  particle that it gets alone, or by both forms. One that ends with inches or feet, and has no earlier
  quote of its own, is followed by both forms. These two are proved for `{이/가}`.

Searching:
- Wherever the typing of a name stops, what's shown finds the name. More keys never bring in a name
  that was missed before them.
- A result's three pieces, joined, are the name exactly as it was given, and no cut falls inside a
  modern block, even a decomposed one.
- `search` returns just the names that `highlight` finds, each once, with the same pieces.
- Results are sorted by rank, and ties keep the list's order.
- The second try never changes the pieces of a name that's found as typed, and such a name is listed
  before any that needs the second try.
- If a query doesn't find a name as typed, it gives just what the same keys give in Korean. If it
  finds none of a list as typed, it gives the Korean query's hits, in the same order.
- The second try changes only the letters A to Z.

The rest of searching is only tested: which other queries find a name, such as its initials or a word
from its middle; that `matched` is the best match in it; that no cut falls inside an emoji; that
invisible characters change no result; that ranks follow the order under "Searching"; and which Korean
letter is on each key.

No call panics or loops forever.

The proofs of endings and templates compare the code with separate descriptions, in
proofs/sounds.stet and proofs/messages.stet. They can't show that those are good Korean, so a
particle can still be wrong, as in 아이폰6을. REVIEWS.md lists more such cases. The proofs take spaces,
letters, accents, currency signs, invisible characters and composed (NFC) forms from Stet's Unicode
data.

## What's only tested
- The tables that the proofs rely on: which letter is which, what each compound is made of, and how
  each particle is spelled. They're compared with Unicode's data or with real words.
- The rest of typing, such as that two lone vowels join, which is compared with a plain model.
- That decomposed (NFD) text has the same keys, initials and ending as its blocks, which is tried
  for every syllable, and that a template's particles can be written that way.
- That a number's last word is the one that ends its full reading, which is tried for 1 to 99
  followed by zeros, up to 24 digits.
- That inches, feet, prices, dates, times, fractions, numbers in foreign names, words with footnote
  marks and nicknames with parentheses, quotes or brackets never get a wrong particle, which is tried for some common
  ways to write them.
- Which letters count as Hangul before a number, which is compared with Unicode's data.
- Which error a refused template gives, and its position. They're compared with a plain model.
- That a search's matches and their ranks follow the rules above. They're compared with a plain model
  that tries every run of characters, on short names and queries.
- That no cut falls inside an emoji, which is tried with every part of a name as the query, for each
  kind of emoji. Which characters start an emoji, and which are ignored, is tried for every character.
- That queries and names which differ only in ignored invisible characters give the same results, which
  is tried on generated ones without emoji or decomposed blocks.
- Which Korean letter is on each key, which is compared with the table above for every character.
  Every syllable is also found by its keys in English.
- That a query of up to 20 keys searches 100,000 names of 20 characters, or one name of a million,
  within a second, which is timed for the shapes that take the most matching, and for emoji of up to
  four parts.
- That a word or a value of a million characters gets its particle within a second, which is timed
  for the shapes that take the most reading. How long other calls take isn't tested.
