// Writes numbers as people do, and compares each with the word that's said last when it's read
// aloud. These tests know nothing of the package's rules, so a rule that's wrong fails them.

import /hangul { ending }

// Showing both forms is never wrong.
fn is_never_wrong(written: Str, said_last: Str) -> Bool {
  ending(written) is none or ending(written) == ending(said_last)
}

// What a message may hold before a value. Its quotes are all closed, or aren't quotes.
const lead_ins: List<Text> = [
  "",
  "모니터 ",
  `24" 또는 `,
  "6' 또는 ",
  "24'' 또는 ",
  "24” 또는 ",
  "Tom's ",
  "Tom’s ",
  `"책"과 `,
  "'책'과 ",
  "‘책’과 ",
  "“책”과 ",
  `"'책'" `,
  `"100%" `,
  `"" `,
  "'' ",
]

// What a message may put around a value.
const wrappings: List<(Str, Str)> = [
  ("", ""),
  (`"`, `"`),
  ("'", "'"),
  ("‘", "’"),
  ("“", "”"),
  ("[", "]"),
  ("\u{2068}", "\u{2069}"),
  ("\"\u{2068}", "\u{2069}\""),
  ("", "(약)"),
  (`"`, `(약)"`),
  ("", "!"),
]

test "a measure never gets its number's particle in place of its unit's" {
  (mark, unit) = each((`"`, "인치"), ("”", "인치"), ("''", "인치"), ("'", "피트"), ("’", "피트"))
  for lead_in in lead_ins {
    for (open, close) in wrappings {
      for number in 0..=30 {
        expect is_never_wrong("{lead_in}{open}{number}{mark}{close}", unit)
      }
    }
  }
}

test "a number keeps its particle in any quotes, whatever was written before them" {
  (number, said) = each(("2", "이"), ("27", "칠"), ("1,000", "천"), ("레벨 3", "삼"))
  for lead_in in lead_ins {
    for (open, close) in wrappings {
      written = "{lead_in}{open}{number}{close}"
      expect (written, ending(written)) == (written, ending(said))
    }
  }
}
