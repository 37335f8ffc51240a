# Notes

## Open questions
None.

## Rules that must always hold
1. Every modern syllable, and every word made of them, comes back as itself when I take it apart
   and put it together again.
2. A vowel that I type after a final consonant takes that consonant into a new block. From a
   compound final, it takes only the second half.
3. Nothing that I type is lost, added or put out of order.
4. A word's initial-consonant key has the opening consonant of each of its blocks, in order.
5. A word never gets the wrong particle. If its ending sound is unknown, I'm shown both forms.
6. What I put into a message appears exactly as I gave it, and a faulty template is refused rather
   than half filled in.
7. A parenthesis in one value never pairs with one outside that value, and nor does a quote after a
   number.
8. A word or a value of a million characters, whatever they are, gets its particle in well under a
   second.
9. While I type a name, it's found after every key. One more key never brings in a name that was
   missed before it.
10. A result's three pieces, joined, are the name exactly as I gave it, and no cut falls inside a
    modern block or an emoji.
11. A search of a list returns just the names that are found when asked about alone, each once, with
    the same pieces.
12. No query or name is refused. With a query of up to 20 keys, a search of 100,000 names of 20
    characters takes well under a second, and so does one of a name of a million characters.
13. If I press the right keys with the keyboard in English, and that finds nothing as typed, I get
    just what those keys find in Korean.
14. A name that a query finds as typed is always found by it, with the same three pieces as if there
    were no second try.

## Other rules
- A letter is a key of the standard two-set keyboard. So ㅘ and ㅄ are two letters each, while ㄲ and
  ㅐ are one.
- `compose` treats every letter as typed, so 좋아ㅋㅋ becomes 좋앜ㅋ, as it does on a keyboard.
- Two lone consonants never join: ㄱㄱ isn't ㄲ, and a lone ㅄ comes out of `compose` and `initials` as
  ㅂㅅ. Two lone vowels do join, so ㅗㅏ is ㅘ.
- `compose` is for modern Hangul. Obsolete letters pass through, and the modern letters of an old
  block are retyped as loose ones, so 가ᄒᆞᆫ becomes 갛ᆞㄴ. `initials` drops the vowel and final of
  an old block, as of a modern one.
- The ending sound of Hangul is known, and so is that of a plain number, which is read the
  Sino-Korean way (3 is 삼). All others are unknown, including English words and Chinese characters.
- A word that ends with an obsolete letter, or with the initial of an unfinished NFD block, has an
  unknown sound.
- Half-width and circled Hangul count as other characters.
- A compound final takes 으로, even where it's said as ㄹ (여덟으로).
- A word is never rewritten to suit its particle, so 나 with 이/가 is 나가 and not 내가.
- A word that ends with a space has an unknown sound, so an empty value never takes its particle
  from the word before the space.
- Invisible characters are passed over, both at a word's end and before a number. So $5 is unknown
  even with the marks that a localization library puts around the 5.
- Parentheses after a space, or inside other parentheses, leave the sound unknown. Those around the
  whole text are read as quotes, and so are angle brackets anywhere.
- A `]` is only read past if there's no `[` before it, or if the nearest one starts a word. It does if
  only opening marks (those that a number may follow, below) and invisible characters part it from
  white space or the start of the text. So [검] is known, and 사과[1] and a[3] aren't.
- The closing marks that are read past are `"` `'` `` ` `` ’ ” » 」 』 〉 》 】 `]` `>` and `.` `!` `?` … `~`.
- A number is unknown before a `"` `'` ’ or ” that closes no quotation, since 27" and 6' end with a
  unit. A straight quote only opens a quotation at the start of a word, so 답:"3" is unknown too.
- A plain number starts the text, or follows a space, Hangul or one of `"` `'` `` ` `` ‘ “ « 「 『 〈 《
  【 `[` `<` `(`. It may have the signs `+`, `-` and `#` before it, and its commas are ignored. A
  fraction, or a code that starts with 0, is read a digit at a time.
- Digits that are joined to other writing than Hangul ($5, GPT-4, 1/2, 3:30, 2027-01-02) have an
  unknown sound. So do digits with two points or a trailing one, and a whole number that ends with
  24 or more zeros.
- Digits are unknown too if only spaces or `.` `:` `/` `'` ’ part them, or their sign, from other
  digits, a currency sign or a letter that isn't Hangul (1 000, 2027. 1. 2, 3 : 32, 5'3, $ 3,
  iPhone 6, Issue #3). A tab or a line break starts a new number.
- Such a letter may be of any script, and may have combining accents. An obsolete Hangul letter isn't
  one, and a half-width one is.
- A number after Hangul is read the Sino-Korean way, even in 아이폰6, since nothing tells that from
  시즌6.
- In a message, two parentheses only pair if both come from one insertion of a value, or both from
  the template, which includes a particle's two forms. If finding the sound meets any other pair,
  both forms are shown.
- A quote after a number is paired with the nearest quote of its kind, whoever wrote that. If they
  come from different places, both forms are shown, even if the template has a quote further back.
- If finding the sound passes over the whole of a value, as closing marks or as its own aside, both
  forms are shown. A value that's empty, all invisible or inside the template's own aside is passed
  over freely. Parentheses around the whole message aren't an aside.
- A `]` that the template wrote is only read past if the template's own nearest `[` before it, if
  there is one, starts a word in the message too.
- All else is read across values, so `1/{a}` is a fraction.
- A value's name has to match exactly, including its case.
- Values that a template doesn't name are ignored.
- In a template, `{name}` stands for a value, and `{이/가}` for a particle. Only ASCII spaces are
  ignored inside the braces, so a no-break or full-width one is part of the name or the particle.
- Templates come from the program's own authors, so a huge one may be slow. Values may come from
  anyone.
- In a search, white space is Unicode's, so it includes the no-break and full-width spaces. The
  invisible characters are those that particles pass over, which include the Hangul fillers.
- An invisible character inside a decomposed block parts its letters, as a space would.
- Punctuation is Unicode's category P. So a match after `_`, `-`, `·` or `(` ranks as one after
  punctuation, and a match after a symbol such as `+`, `~` or `<` doesn't.
- A block in a name may be half decomposed, as 가 followed by the NFD final ㄱ is. That's one character
  too. Lone letters as a keyboard types them (ㄱㅏ) are a character each.
- An emoji starts with one of Unicode's pictographs (such as © and ❤), half of a flag or a lone skin
  tone. A digit, `#` or `*` only starts one before U+FE0F or a keycap. It runs to the end of its
  grapheme, so it takes an accent or a joiner that follows it.
- Any other character leaves a variation selector or a joiner after it out of the match.
- A lone compound in a name, such as ㅄ or ㅘ, isn't a block. It takes both of its keys, unless it
  ends the match.
- An old block in a name is read as its composed (NFC) form would be, a character at a time. An
  obsolete vowel in a query doesn't count as a vowel.
- A name that a query doesn't find as typed gets its own second try, whatever else is in the list. In
  it, each of the query's letters A to Z is the Korean letter on its key. Names that are found as typed
  come before all of those, however well the second try matches.
- A letter A to Z that's followed by a combining accent is still a key on the second try, since rule
  9 wouldn't let the accent bring in a name. Only an accented letter that's one character stays as
  it is.
