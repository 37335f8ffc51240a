// Picks the form of a particle that suits the word before it.

part of hangul

// The particles that have two forms. `both` is what's shown when the sound before one is unknown.
//
// A longer particle that starts with one of these is written by adding the rest, as in 으로 and
// 부터. `i` is the bare 이 that many other forms of 이다 drop after a vowel, as in 이지만 and
// 지만.
pub table Particle | after_consonant: Str | after_vowel: Str | both: Str {
  eun_neun         | "은"                 | "는"             | "은(는)"
  i_ga             | "이"                 | "가"             | "이(가)"
  eul_reul         | "을"                 | "를"             | "을(를)"
  gwa_wa           | "과"                 | "와"             | "과(와)"
  a_ya             | "아"                 | "야"             | "아(야)"
  euro_ro          | "으로"               | "로"             | "(으)로"
  ina_na           | "이나"               | "나"             | "(이)나"
  irang_rang       | "이랑"               | "랑"             | "(이)랑"
  ira_ra           | "이라"               | "라"             | "(이)라"
  iran_ran         | "이란"               | "란"             | "(이)란"
  imyeo_myeo       | "이며"               | "며"             | "(이)며"
  ideun_deun       | "이든"               | "든"             | "(이)든"
  iya_ya           | "이야"               | "야"             | "(이)야"
  iyeo_yeo         | "이여"               | "여"             | "(이)여"
  ida_da           | "이다"               | "다"             | "(이)다"
  ieyo_yeyo        | "이에요"             | "예요"           | "이에요(예요)"
  ieot_yeot        | "이었"               | "였"             | "이었(였)"
  i                | "이"                 | ""               | "(이)"
}

// Returns the form that follows a sound, or both forms if the sound is unknown.
pub fn Particle.after_sound(self, sound: Ending?) -> Str {
  match sound else return @both {
    :vowel => @after_vowel
    :rieul => if self == :euro_ro { @after_vowel } else { @after_consonant }
    :consonant => @after_consonant
  }
}

// Returns the form that follows a word.
pub fn Particle.after(self, word: Str) -> Str {
  claim result == match ending(word) {
    none => @both
    some(:vowel) => @after_vowel
    some(:rieul) if @after_vowel == "로" => @after_vowel
    some(:rieul | :consonant) => @after_consonant
  }

  @after_sound(ending(word))
}

// Returns the word followed by its particle, as in "사과를", "책을" or "Tom을(를)".
pub fn attach(word: Str, particle: Particle) -> Text {
  claim terminates
  claim result == word + particle.after(word)

  "{word}{particle.after(word)}"
}
