# Notes

## Open questions
SPEC.md is silent on these, so each is a decision that the owner may want to change.

- **Which ending sounds are unknown?** Hangul is known, and so is a plain number, which is read the
  Sino-Korean way (3 is 삼). Everything else is unknown, including English words and Chinese
  characters, since their spelling doesn't settle how they're said.
- **What is a letter?** A key of the standard two-set keyboard. So ㅘ and ㅄ are two letters each,
  while ㄲ and ㅐ are one.
- **What does a template look like?** `{name}` stands for a value, and `{이/가}` for a particle.

## Rules that must always hold
1. Every modern syllable, and every word made of them, comes back as itself when I take it apart
   and put it together again.
2. A vowel that I type after a final consonant takes that consonant into a new block. From a
   compound final, it takes only the second half.
3. Nothing that I type is lost, added or put out of order.
4. A word's initial-consonant key has the opening consonant of each of its blocks, in order.
5. A word never gets the wrong particle. If its ending sound is unknown, I'm shown both forms.
6. What I put into a message appears exactly as I gave it, and a faulty template is refused rather
   than half filled in.
