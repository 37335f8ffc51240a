# Notes

## Open questions
None.

## Rules that must always hold
1. Every modern syllable, and every word made of them, comes back as itself when I take it apart
   and put it together again.
2. A vowel that I type after a final consonant takes that consonant into a new block. From a
   compound final, it takes only the second half.
3. Nothing that I type is lost, added or put out of order.
4. A word's initial-consonant key has the opening consonant of each of its blocks, in order.
5. A word never gets the wrong particle. If its ending sound is unknown, I'm shown both forms.
6. What I put into a message appears exactly as I gave it, and a faulty template is refused rather
   than half filled in.
7. A parenthesis in one value never pairs with one outside that value, and nor does a quote after a
   number.
8. A word or a value of a million characters, whatever they are, gets its particle in well under a
   second.
9. While I type a name, it's found after every key. One more key never brings in a name that was
   missed before it.
10. A result's three pieces, joined, are the name exactly as I gave it, and no cut falls inside a
    modern block or an emoji.
11. A search of a list returns just the names that are found when asked about alone, each once, with
    the same pieces.
12. No query or name is refused. With a query of up to 20 keys, a search of 100,000 names of 20
    characters takes well under a second, and so does one of a name of a million characters.
13. If I press the right keys with the keyboard in English, and that finds nothing as typed, I get
    just what those keys find in Korean.
14. A name that a query finds as typed is always found by it, with the same three pieces as if there
    were no second try.

## Other rules
### Letters
- A letter is a key of the standard two-set keyboard. So ㅘ and ㅄ are two letters each, while ㄲ and
  ㅐ are one. Half-width and circled Hangul count as other characters.
- Two lone vowels join, so ㅗㅏ is ㅘ. Two lone consonants never do, so ㄱㄱ isn't ㄲ, and `compose` turns
  a lone ㅄ into ㅂㅅ.

### The sound of a word
- A compound final takes 으로, even where it's said as ㄹ (여덟으로).
- The sound is unknown after a space, an obsolete letter or the initial of an unfinished NFD block.
- Invisible characters, which include the Hangul fillers, are passed over at a word's end and before a
  number. So $5 is unknown even with the marks that a localization library puts around the 5.
- The closing marks that are read past are `"` `'` `` ` `` ’ ” » 」 』 〉 》 】 `]` `>` and `.` `!` `?` … `~`.
  The opening marks are `"` `'` `` ` `` ‘ “ « 「 『 〈 《 【 `[` `<` `(`. A mark starts a word if only opening
  marks and invisible characters part it from white space or the start of the text.
- A `]` is only read past if there's no `[` before it, or if the nearest one starts a word.
- Parentheses after a space, or inside other parentheses, leave the sound unknown. Those around the
  whole text are read as quotes, and so are angle brackets anywhere.
- A number is plain if it starts the text, or follows white space, Hangul or an opening mark. It may
  have the signs `+`, `-` and `#` before it, and its commas are ignored. A decimal, or a code that starts
  with 0, is read a digit at a time. All other digits have an unknown sound ($5, GPT-4, 1/2, 3:30), and
  so do these:
  - Digits with two points or a trailing one, and a whole number that ends with 24 or more zeros.
  - Digits that only spaces or `.` `:` `/` `'` ’ part, with their sign, from other digits, a currency
    sign or a foreign letter (1 000, 3 : 32, 5'3, $ 3, Issue #3). A tab or a line break starts a new
    number. The letter may be of any script, and may have combining accents. An obsolete Hangul letter
    isn't foreign, and a half-width one is.
  - Digits before a `"` `'` ’ or ” that closes no quotation. A straight quote only opens one if it
    starts a word and doesn't follow one of its own kind, so 답:"3" is unknown too.

### Templates
- A value's name has to match exactly, including its case, and values that aren't named are ignored.
  Only ASCII spaces are ignored inside braces, so a no-break or full-width one is part of the name or
  the particle.
- The template, which includes a particle's two forms, is one source of marks, and each insertion of a
  value is another. Both forms are shown if finding the sound meets any of these:
  - A pair of parentheses from two sources.
  - A quote after a number, if the nearest earlier quote of its kind is from another source, even if
    its own source has one further back.
  - A `]` of the template's, if the template's own nearest `[` doesn't start a word in the message. So
    `{a}[{b}]{이/가}` gives `지우[전설 [불꽃]]이(가)`, whatever brackets b has.
  - A value that it would pass over whole, as closing marks or as its own aside. One that's empty, all
    invisible or inside the template's aside is passed over freely. Parentheses around the whole message
    aren't an aside.
- All else is read across values, so `1/{a}` is a fraction.

### Searching
- White space is Unicode's, so it includes the no-break and full-width spaces. The tags that spell a
  regional flag (U+E0020 to U+E007F) are the only invisible characters that aren't ignored. A query
  that's empty or all ignored puts each whole name in `after`.
- A name's result is its best match, and of equals the earliest. Its rank is as if the name had no
  ignored invisible characters, and no white space at its ends.
- Punctuation is Unicode's category P. So it includes `_`, `-`, `·` and `(`, but not a symbol such as `+`,
  `~` or `<`.
- A block in a name is one character even if it's decomposed, or half decomposed, as 가 followed by the
  NFD final ㄱ is. An invisible character inside one parts its letters, as a space would.
- Lone letters as a keyboard types them (ㄱㅏ) are a character each. A lone compound, such as ㅄ or ㅘ,
  isn't a block, so it takes both of its keys unless it ends the match.
- An old block is read as its composed (NFC) form would be, a character at a time. So its opening
  consonant only stands for it at the end of a match. An obsolete vowel in a query isn't a vowel.
- An emoji starts with one of Unicode's pictographs (such as © and ❤), half of a flag, a lone skin tone,
  or a digit, `#` or `*` before U+FE0F or a keycap. It runs to the end of its grapheme, and its keys are
  its parts, less those that are ignored. Any other character leaves an accent, a variation selector or a
  joiner after it out of the match.
- Each name gets its own second try, whatever else is in the list. In it, each of the query's letters A
  to Z is the Korean letter on its key, even before a combining accent, and all else stays as it is. A
  capital that isn't in this table is read as its small form. Names are never read this way.

  | Keys | Letters |
  |-|-|
  | qwertyuiop | ㅂㅈㄷㄱㅅㅛㅕㅑㅐㅔ |
  | asdfghjkl | ㅁㄴㅇㄹㅎㅗㅓㅏㅣ |
  | zxcvbnm | ㅋㅌㅊㅍㅠㅜㅡ |
  | QWERTOP | ㅃㅉㄸㄲㅆㅒㅖ |
