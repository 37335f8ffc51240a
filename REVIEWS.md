# Reviews

## 2027-01-07, of commit dcbe34d
One bug was found, in particles. None was found in composing or searching.

### What was tried
All of it went through a separate program that imports the package. README.md's example ran too.
- `compose` and `decompose`, against a new model, on 200,000 random texts. Every syllable was also
  recomposed, from its keys and from NFD, and given to `initials`.
- `search`, against a new model of the two search tickets, on 30,000 lists with queries made from
  their names: half typed, by initials, in NFD, in English keys and with capitals. Also 100,000 names
  that mostly tie, and every assigned character from U+0005 to U+2FFFF just before a match.
- About 120 words and templates by hand: numbers, units, product names, nicknames, empty values,
  values that look like templates, and faulty templates.
- Times. The slowest of about 3,500 shapes of a million-character value took 0.09 s. With up to 20
  keys, the slowest search of 100,000 names, or of one of a million characters, took 0.33 s.

### Bug: inches and feet get the wrong particle if a quote is open earlier in the message
| Template | Values | What `fill` gave |
|-|-|-|
| `"{a}{을/를} 주문했습니다."` | a = `모니터 27"` | `"모니터 27"을 주문했습니다."` |
| `“{a}{을/를} 주문했습니다.”` | a = `모니터 27”` | `“모니터 27”을 주문했습니다.”` |
| `{who} 님이 {a}{을/를} 주문했습니다.` | who = `"민준`, a = `모니터 27"` | `"민준 님이 모니터 27"을 주문했습니다.` |
| `{who} 님이 {a}{을/를} 주문했습니다.` | who = `'95 민준`, a = `사다리 6'` | `'95 민준 님이 사다리 6'을 주문했습니다.` |

The right answer is 을(를) in each. The values end with 인치 and 피트, which take 를, and rule 5 in
NOTES.md says that a word never gets the wrong particle. The same value does get 을(를) without the
template's quotes, or with who = `민준`. So quoting a sentence, or one person's choice of nickname,
gives another value a wrong particle with no warning.

NOTES.md's smaller rule that "all else is read across values" describes this behavior, and it's the
owner's. But its ticket was about parentheses, and here it conflicts with rule 5.

### For the owner to decide
Each of these was seen. They follow the written rules, but could hurt a user.
1. **A value that touches the text before it can take that text's particle.** `[공지]{a}{이/가}` with
   `(제목 없음)` gives `[공지](제목 없음)가`, where a reader says 없음이. The value is read as an aside
   to 공지. The value `...` takes 공지's particle too.
2. **Near misses of two mended faults still get a wrong particle.** `iPhone® 6`, `iPhone™ 6`,
   `iPhone - 6` and `$ - 3` get 을, and `2027 - 01 - 02` and `3 ： 32` (a full-width colon) get 를. The
   footnote marks in `사과【1】`, `사과〈1〉` and `사과 [1]` bring 을, as does the heart in `민준 <3`.
3. **A number after Hangul,** which is a settled limit, is common in product names: `윈도우 7로` and
   `갤럭시 노트 9를`, though they're said with 세븐 and 나인.
4. **An English query also lists Korean names when it has found something as typed.** `eh` lists
   Tehran and then 도서관. This is NOTES.md's open question. A `Hit` doesn't say which try found it, so
   a caller can't easily leave those out.
5. **A phone that capitalizes the first letter defeats the second try** for names that start with ㅂ,
   ㅈ, ㄷ, ㄱ or ㅅ: `Tjdnf` doesn't find 서울. It follows from the limit that a capital means Shift.
6. **A search can cut an emoji in two,** which README.md only says of accents and old blocks. 👩 cuts
   👩‍💻 after the 👩, and the flag 🇰🇷 is found across the two flags 🇸🇰🇷🇴.
7. **Names that look alike aren't found alike.** `cafe` finds Café only in NFD, `ktx` misses the
   full-width ＫＴＸ, and 강남 misses itself with a zero-width space inside.

## 2027-01-07, a second review, of commit 3649b77
No new bug was found. The code hasn't changed since the review above, and its bug is still there.

### What was tried
This looked where the review above didn't, again through programs that import the package.
- Whether one value can change another's particle from a word away, in 1.6 million messages made of
  quotes, brackets, signs and digits. Apart from bringing both forms, only an open quote did, which is
  the bug above. Curly quotes do it too, even at the end of a nickname (`민준“`).
- 200,000 random messages, each also in NFD and with isolating marks (U+2068, U+2069) around its
  values. Neither turned one form into the other.
- Every number up to 100,000, and 100,000 random ones of up to 24 digits, against their full readings.
- About 200 words and templates by hand: prices with Korean units, file names, nested brackets, HTML
  and Markdown, two particles in a row, and faulty templates. All 18 particles after each sound.
- A caller under `must not panic`, which proved, and 4,000 tasks that share one `Template` and list.
- Times that no test takes. `compose`, `decompose` and `initials` took at most 0.11 s for a million
  syllables or keys. A pasted query of 100,000 characters searched 100,000 names in 0.11 s, as a short
  one does. A template with 10,000 values took at most 0.9 s. README.md's slow case, with 1,001 keys
  and a name of a million characters, took 4.8 s.

Builds for JavaScript or Wasm weren't tried.

### For the owner to decide
Each of these was seen. They follow the written rules, but could hurt a user.
1. **A price with a Korean unit takes the unit's particle, and not the currency's.** `$1,000,000` gets
   을(를), since it's said with 달러, but `$100만` gets 을, as do `US$1억` and `$3만 5000`. `₩3조` gets
   를, though it's said with 원. These suit the last thing that's written, so they aren't counted as a
   bug, but they're wrong when the price is read aloud.
2. **A value with brackets of its own defeats the rule for brackets that touch a word.**
   `{a}[{b}]{이/가}` with 지우 and `길드원` gives both forms. With b = `전설 [불꽃]` it gives
   `지우[전설 [불꽃]]이`, where 지우 takes 가. README.md names this gap ("hold no other `[`").
3. **Markup can lend its particle to the word before it,** since `"` and `>` are read past.
   `{a}<img alt="인증 배지">{이/가}` gives 민준 the particle 가, and `<이름>{a}</이름>{이/가}` gives 지우
   the particle 이. A reader who doesn't see the tags gets 민준가 and 지우이.
4. **A foreign name's number still gets a particle if it's in quotes or brackets, or after a symbol.**
   `Windows "7"`, `Windows [7]`, `Windows(R) 7` and `C# 7` get 을, where `Windows 7` gets both forms.
   In `{name} "{version}"{을/를}`, it's the template that adds the quotes.
5. **A name isn't found after every key on a phone's 천지인 keypad.** On the way to 서울 it shows `ㅅㆍ`,
   and on the way to 강남 it shows `기`, and neither finds its name. Rule 9 holds for the two-set
   keyboard, but README.md's limits don't mention other keyboards.
6. **Punctuation has to be typed exactly.** `01012` misses 010-1234-5678, and `Tom’s`, with the curly
   apostrophe that a phone may put in, misses Tom's.
