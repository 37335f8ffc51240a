# hangul
A Stet package that assembles Korean letters into syllable blocks, takes them apart again, and picks
the particle form that suits the word before it. It uses no ports.

Add it to your project with `stet add PATH/TO/THIS/FOLDER korean/hangul`, and then:

```stet
import korean/hangul

fn main() {
  Console.print(hangul.compose("ㅎㅏㄴㄱㅡㄹ"))  // 한글
  Console.print(hangul.compose("값ㅣ"))  // 갑시
  Console.print(hangul.decompose("사과값"))  // ㅅㅏㄱㅗㅏㄱㅏㅂㅅ
  Console.print(hangul.initials("대한민국"))  // ㄷㅎㅁㄱ
  Console.print(hangul.attach("서울", :euro_ro))  // 서울로

  // Backticks keep Stet from filling in the braces itself.
  sent = `{who}{이/가} ‘{what}’{을/를} 보냈습니다.`
  Console.print(hangul.fill(sent, [("who", "민준"), ("what", "사과")]))  // 민준이 ‘사과’를 보냈습니다.
  Console.print(hangul.fill(sent, [("who", "Tom"), ("what", "3")]))  // Tom이(가) ‘3’을 보냈습니다.
}
```

demo/main.stet is a longer example, which searches a list as a name is typed.

| Call | What it returns |
|-|-|
| `compose(letters)` | The text that typing these keys on the standard two-set keyboard would show. To type one more key, add it to the last result and compose again. |
| `decompose(text)` | The keys that type the text. A half-typed word's keys are the start of the whole word's. |
| `initials(text)` | The text with each block replaced by its opening consonant. |
| `Syllable.of(char)`, `syllable.char()` | One block's `initial`, `vowel` and `final`, and the way back. |
| `ending(word)` | `:vowel`, `:rieul` (ㄹ) or `:consonant`, or none if the sound is unknown. |
| `attach(word, particle)` | The word with its particle. `particle.after(word)` is the particle alone. |
| `particle.after_sound(ending)` | The form for a sound that you know and the package doesn't, such as an English name's. |
| `fill(template, values)` | The finished message. `Template.parse(text)` checks a template early, and has its own `fill(values)`. |

Characters that aren't modern Hangul pass through, and decomposed (NFD) Hangul is understood.

## Particles and templates
In a template, `{name}` is a value, `{을/를}` is a particle with its forms in either order, and `{{`
and `}}` are braces. A particle suits all that's been written before it. A stray brace or an unknown
pair fails with a `TemplateError`, and a value that's missing or given twice with a `ValueError`.

The pairs are 은/는, 이/가, 을/를, 과/와, 아/야, 으로/로, 이나/나, 이랑/랑, 이라/라, 이란/란, 이며/며,
이든/든, 이야/야, 이여/여, 이다/다, 이에요/예요 and 이었/였. In code they're `:eun_neun`, `:i_ga` and so
on, as src/particles.stet lists them. Write a longer particle as `{으로/로}부터`, and any other form
of 이다 with the bare `{이/}`, as in `{이/}지만`.

| The word ends with | Its sound is | For example |
|-|-|-|
| Hangul | the last block's, or that of a lone letter's name | 책을, 사과를, ㄹ로 |
| A plain number | that of its Sino-Korean reading | 2를, 3을, 1,000을 |
| A closing quote, or `.` `!` `?` `…` `~` | that of what comes before | ‘책’을 |
| An aside that touches the word | that of the word | 사과(apple)를 |
| Anything else | unknown, so both forms are shown | Tom을(를), MP3(으)로 |

## What's proved
- Every modern syllable decomposes and recomposes to itself. So does any text, unless it has loose
  letters (such as ㅋ, or NFD text), which may join a block.
- A vowel after a final consonant takes it into a new block, or just the second half of a compound,
  and leaves the blocks before it as they were.
- Composing never loses, adds or reorders a letter: its result decomposes just as its input does.
- In text with no loose letters, `initials` replaces each block with its opening consonant, and
  changes nothing else.
- `attach` gives a word that ends with a block the form for that block's final, and gives both forms
  to an empty word or one that ends with a letter from A to Z.
- No call panics or loops forever.

## What's only tested
- The tables that the proofs rely on: which letter is which, what each compound is made of, and how
  each particle is spelled. They're compared with Unicode's data or with real words.
- The rest of typing, which is compared with a plain model.
- NFD text, and the initials of loose letters.
- The endings of lone letters, numbers, quotes and asides.
- Templates, including that values appear as they were given.
