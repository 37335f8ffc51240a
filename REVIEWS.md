# Reviews

## 2027-01-07, of commit dcbe34d
One bug was found, in particles. None was found in composing or searching.

### What was tried
All of it went through a separate program that imports the package. README.md's example ran too.
- `compose` and `decompose`, against a new model, on 200,000 random texts. Every syllable was also
  recomposed, from its keys and from NFD, and given to `initials`.
- `search`, against a new model of the two search tickets, on 30,000 lists with queries made from
  their names: half typed, by initials, in NFD, in English keys and with capitals. Also 100,000 names
  that mostly tie, and every assigned character from U+0005 to U+2FFFF just before a match.
- About 120 words and templates by hand: numbers, units, product names, nicknames, empty values,
  values that look like templates, and faulty templates.
- Times. The slowest of about 3,500 shapes of a million-character value took 0.09 s. With up to 20
  keys, the slowest search of 100,000 names, or of one of a million characters, took 0.33 s.

### Bug: inches and feet get the wrong particle if a quote is open earlier in the message
| Template | Values | What `fill` gave |
|-|-|-|
| `"{a}{을/를} 주문했습니다."` | a = `모니터 27"` | `"모니터 27"을 주문했습니다."` |
| `“{a}{을/를} 주문했습니다.”` | a = `모니터 27”` | `“모니터 27”을 주문했습니다.”` |
| `{who} 님이 {a}{을/를} 주문했습니다.` | who = `"민준`, a = `모니터 27"` | `"민준 님이 모니터 27"을 주문했습니다.` |
| `{who} 님이 {a}{을/를} 주문했습니다.` | who = `'95 민준`, a = `사다리 6'` | `'95 민준 님이 사다리 6'을 주문했습니다.` |

The right answer is 을(를) in each. The values end with 인치 and 피트, which take 를, and rule 5 in
NOTES.md says that a word never gets the wrong particle. The same value does get 을(를) without the
template's quotes, or with who = `민준`. So quoting a sentence, or one person's choice of nickname,
gives another value a wrong particle with no warning.

NOTES.md's smaller rule that "all else is read across values" describes this behavior, and it's the
owner's. But its ticket was about parentheses, and here it conflicts with rule 5.

### For the owner to decide
Each of these was seen. They follow the written rules, but could hurt a user.
1. **A value that touches the text before it can take that text's particle.** `[공지]{a}{이/가}` with
   `(제목 없음)` gives `[공지](제목 없음)가`, where a reader says 없음이. The value is read as an aside
   to 공지. The value `...` takes 공지's particle too.
2. **Near misses of two mended faults still get a wrong particle.** `iPhone® 6`, `iPhone™ 6`,
   `iPhone - 6` and `$ - 3` get 을, and `2027 - 01 - 02` and `3 ： 32` (a full-width colon) get 를. The
   footnote marks in `사과【1】`, `사과〈1〉` and `사과 [1]` bring 을, as does the heart in `민준 <3`.
3. **A number after Hangul,** which is a settled limit, is common in product names: `윈도우 7로` and
   `갤럭시 노트 9를`, though they're said with 세븐 and 나인.
4. **An English query also lists Korean names when it has found something as typed.** `eh` lists
   Tehran and then 도서관. This is NOTES.md's open question. A `Hit` doesn't say which try found it, so
   a caller can't easily leave those out.
5. **A phone that capitalizes the first letter defeats the second try** for names that start with ㅂ,
   ㅈ, ㄷ, ㄱ or ㅅ: `Tjdnf` doesn't find 서울. It follows from the limit that a capital means Shift.
6. **A search can cut an emoji in two,** which README.md only says of accents and old blocks. 👩 cuts
   👩‍💻 after the 👩, and the flag 🇰🇷 is found across the two flags 🇸🇰🇷🇴.
7. **Names that look alike aren't found alike.** `cafe` finds Café only in NFD, `ktx` misses the
   full-width ＫＴＸ, and 강남 misses itself with a zero-width space inside.
