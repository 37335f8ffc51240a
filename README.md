# hangul
This Stet package is for programs that handle Korean text. It assembles letters into syllable blocks
and takes them apart again, picks the particle form that suits the word before it, and searches names
as a query is typed. It uses no ports.

## Getting started
Add it to your project with `stet add PATH/TO/THIS/FOLDER korean/hangul`. Then save this as
example.stet, and run it with `stet run example.stet`:

```stet
import korean/hangul

fn main() {
  Console.print(hangul.compose("ㅎㅏㄴㄱㅡㄹ"))  // 한글
  Console.print(hangul.compose("값ㅣ"))  // 갑시
  Console.print(hangul.decompose("사과값"))  // ㅅㅏㄱㅗㅏㄱㅏㅂㅅ
  Console.print(hangul.initials("대한민국"))  // ㄷㅎㅁㄱ
  Console.print(hangul.attach("서울", :euro_ro))  // 서울로

  // Backticks keep Stet from filling in the braces itself.
  sent = `{who}{이/가} ‘{what}’{을/를} 보냈습니다.`
  Console.print(hangul.fill(sent, [("who", "민준"), ("what", "사과")]))  // 민준이 ‘사과’를 보냈습니다.
  Console.print(hangul.fill(sent, [("who", "Tom"), ("what", "3")]))  // Tom이(가) ‘3’을 보냈습니다.

  // This prints 2 |압구|정, and then 0 홍대|입구|.
  for hit in hangul.search("ㅇㄱ", ["홍대입구", "서울", "압구정"]) {
    name = hit.highlight
    Console.print("{hit.position} {name.before}|{name.matched}|{name.after}")
  }
}
```

In this folder, `stet run demo/main.stet` runs a longer example, `stet prove` checks the proofs, and
`stet test --scripts` runs the tests. NOTES.md has the finer rules that this page leaves out.

| Call | What it returns |
|-|-|
| `compose(letters)` | The text that typing these keys on the standard two-set keyboard would show. To type one more key, add it to the last result and compose again. |
| `decompose(text)` | The keys that type the text. |
| `initials(text)` | The text with each block replaced by its opening consonant. |
| `Syllable.of(char)`, `syllable.char()` | One block's `initial`, `vowel` and `final`, and the way back. |
| `ending(word)` | `:vowel`, `:rieul` (ㄹ) or `:consonant`, or none if the sound is unknown. |
| `attach(word, particle)` | The word with its particle. `particle.after(word)` is the particle alone. |
| `particle.after_sound(ending)` | The form for a sound that you know and the package doesn't, such as an English name's. |
| `fill(template, values)` | The finished message. `Template.parse(text)` checks a template early, and has its own `fill(values)`. |
| `search(query, names)` | The names that the query finds, best first. Each `Hit` has the name's `position` in the list, from 0, and its `highlight`. |
| `highlight(query, name)` | One name cut into `before`, `matched` and `after`, or none if the query doesn't find it. |

Characters that aren't modern Hangul pass through, and decomposed (NFD) Hangul is understood.

## Particles
The pairs are 은/는, 이/가, 을/를, 과/와, 아/야, 으로/로, 이나/나, 이랑/랑, 이라/라, 이란/란, 이며/며,
이든/든, 이야/야, 이여/여, 이다/다, 이에요/예요 and 이었/였. In code they're `:eun_neun`, `:i_ga` and so
on, as src/particles.stet lists them. The form depends on the sound that the word ends with:

| The word ends with | Its sound is | For example |
|-|-|-|
| Hangul | the last block's, or that of a lone letter's name | 책을, 사과를, ㄹ로 |
| A plain number, which isn't part of a date, a price or a foreign name | that of its Sino-Korean reading | 2를, 3을, 1,000을 |
| A closing quote or bracket, or `.` `!` `?` `…` `~` | that of what comes before | ‘책’을, [검]을 |
| An aside that touches the word | that of the word | 사과(apple)를 |
| Anything else, including a unit's mark or a footnote | unknown, so both forms are shown | Tom을(를), MP3(으)로, iPhone 6을(를), 27"을(를), 사과[1]을(를) |

## Templates
In a template, `{name}` is a value, `{을/를}` is a particle with its forms in either order, and `{{`
and `}}` are braces. A particle suits all that's been written before it. A stray brace or an unknown
pair fails with a `TemplateError`, and a value that's missing or given twice with a `ValueError`.

Write a longer particle as `{으로/로}부터`. Where another form of 이다 just drops its 이 after a vowel,
use the bare `{이/}`, as in `{이/}지만`. Write the rest in full, since 이어서, 인 and 입니다 suit any word.

Values may come from anyone. Where a value's marks would mix with those around it, both forms are
shown, so the nickname `민준:)` can't close your aside and take another word's particle. A value that's
all marks, such as `...` or `(빨강)`, brings both forms too, so write an aside in the template, as
`{a}({b})`.

## Searching
A query is read as the keys that type it, however the keyboard joined them, and may match anywhere in a
name. White space and invisible characters are ignored, and A to Z match in either case. An empty query
finds every name.

A match is an unbroken run of the name's characters, where a block or an emoji is one character. Each
takes all of its own keys from the query, except that:
- A block may take just its opening consonant, unless the query's next key is a vowel. So ㅊㅅ, 김ㅊㅅ
  and ㄱ철ㅅ find 김철수, but ㄱㅅ and 기철 don't.
- The last character may take just its first keys, since it may be half typed. So 성 finds 서울, and
  👍 finds all of 👍🏽.

Full matches, whose characters took all of their keys, come before all others. Within each of those two
groups, a match of the whole name is best, then one that starts it, then one after white space or
punctuation, and then any other. Names that tie keep the list's order.

If a query doesn't find a name as it was typed, it gets a second try as if the keyboard had been in
Korean, so `rkdska` finds 강남. Names that are found as typed come first, and the rest follow in the
order above. So `go` lists Chicago and then 해운대.

## Limits
### Typing
- `compose` treats every letter as typed, so 좋아ㅋㅋ becomes 좋앜ㅋ, as it does on a keyboard.
- It's for modern Hangul. It retypes the modern letters of an old block, so 가ᄒᆞᆫ becomes 갛ᆞㄴ.

### Particles and templates
- A word is never rewritten to suit its particle, so 나 with 이/가 is 나가 and not 내가.
- A number after Hangul is always read the Sino-Korean way, since nothing tells 아이폰6 from 시즌6. So
  아이폰6 gets 을, though it's said with 식스. If you know the sound, use `after_sound`.
- A number or a footnote in a form that the rules don't name is read as a plain number, and may get the
  wrong particle. `iPhone® 6`, `Windows "7"`, `$ - 3`, `민준 <3`, `사과【1】` and `사과 [1]` all get 을.
- A price with a Korean unit gets that unit's particle. So `$100만` gets 을, though it's said with 달러.
- Within one word or value, nothing tells the quotation `"모니터 27"` from inches after an open quote.
  It's read as a quotation, and gets 을.
- Markup is read as text, so a tag can lend its particle to the word before it, as in
  `<이름>지우</이름>이`. Add markup after filling in the particles.
- Templates should come from your program's own authors, since a huge one may be slow: 40,000 `{이/}`
  in a row take seconds.

### Searches
- Other characters than modern Hangul and A to Z match only themselves, so punctuation, accents and
  full-width letters have to be typed as the name has them. `01012` misses 010-1234-5678, `Tom’s` misses
  Tom's, `ktx` misses ＫＴＸ, and É misses é.
- A letter with a combining accent is two characters, so é doesn't find it, a plain e does, and a cut
  may fall before the accent. A cut may also fall inside an old Hangul block.
- A name is only sure to be found after every key on the two-set keyboard. A keypad such as 천지인 shows
  `ㅅㆍ` on the way to 서울, which doesn't find it.
- The second try reads the whole query as Korean, so `ktxtks` doesn't find KTX산천. It never turns
  Korean into English, so ㅏㅅㅌ doesn't find KTX. A `Hit` doesn't say which try found it.
- On the second try, a capital means Shift, even if it came from Caps Lock or a phone added it. So
  `RKDSKA` doesn't find 강남, and `Tjdnf` doesn't find 서울.
- At worst, a search's time grows with the query's keys times the names' characters, and an emoji
  takes about as long as its parts. So a query of thousands of keys may be slow on a very long name.

## What's proved
No call panics or loops forever.

Letters and blocks:
- Every modern syllable decomposes and recomposes to itself. So does any text without loose letters
  (such as ㅋ, or NFD text), which may join a block.
- A vowel after a final consonant takes it into a new block, or just the second half of a compound,
  and leaves the blocks before it as they were.
- Composing never loses, adds or reorders a letter. `compose` and `decompose` keep each character that
  isn't modern Hangul, and no block spans one.
- Adding keys to an earlier result is the same as typing it all. Wherever the typing of a word stops,
  the keys of what's shown are the start of the word's keys.
- `initials` replaces each block with its opening consonant, drops every vowel and final of decomposed
  text, modern or old, and splits a lone compound such as ㅄ. Nothing else changes.

Particles and templates:
- For any text, `ending` follows the table above and the rules in NOTES.md, and `attach` adds the form
  for that sound. So a word with no Hangul and no digit always gets both forms.
- `fill` succeeds just when the template is well formed and each value that it names is given exactly
  once, and the same holds for `Template.parse` followed by its `fill`.
- The message is the template's own text, each value exactly as it was given, and each particle as
  `attach` would add it to what's been written so far. A value can only change that to both forms. To
  do so it has to hold a stray parenthesis, a quote or a `[`, or visibly start with a closing mark or
  a parenthesis.
- Both forms are shown wherever NOTES.md says that a value's marks mix with others. So whatever comes
  before it, a visible value with no digit gets the particle that it would alone, or both forms. One
  that ends with inches or feet, and has no earlier quote of its own, gets both. These two are proved
  for `{이/가}`.

Searching:
- Wherever the typing of a name stops, what's shown finds the name. More keys never bring in a name
  that was missed before them.
- A result's three pieces, joined, are the name exactly as it was given, and no cut falls inside a
  modern block, even a decomposed one.
- `search` returns just the names that `highlight` finds, each once, with the same pieces. They're
  sorted by rank, and ties keep the list's order.
- A name that's found as typed is cut as if there were no second try, and is listed before any that
  needs one. The second try changes only the letters A to Z, and gives just what the same keys give in
  Korean. If nothing is found as typed, the whole list is the Korean query's.

The proofs of particles and templates compare the code with separate descriptions, in
proofs/sounds.stet and proofs/messages.stet. They can't show that those are good Korean, so a particle
can still be wrong, as the limits say. The proofs take spaces, letters, accents, currency signs,
invisible characters and composed (NFC) forms from Stet's Unicode data.

## What's only tested
- The tables of letters, compounds, particles and keys are compared with Unicode's data, real words
  and the keyboard's rows. Every character is tried for whether it counts as Hangul before a number,
  starts an emoji or is ignored by a search.
- The rest of typing, such as that two lone vowels join, is compared with a plain model. Every syllable
  is tried in decomposed (NFD) form too, and so is every particle in a template.
- Round numbers of up to 24 digits are compared with their full readings. Common ways to write
  measures, prices, dates, foreign names, footnotes and nicknames are tried for a wrong particle.
- Which error a refused template gives, and its position, are compared with a plain model.
- Which other queries find a name, such as its initials, which match is shown and how it ranks are
  compared with a plain model, on short names and queries.
- Tests check that no cut falls inside an emoji, for each kind of emoji, and that invisible characters
  change no result, on names without emoji or decomposed blocks.
- Two times are measured against a limit of one second. One is a query of up to 20 keys in 100,000 names
  of 20 characters, or in one name of a million, with emoji of up to four parts. The other is the
  particle for a word or a value of a million characters. Other calls aren't timed.
