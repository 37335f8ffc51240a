fn with_every_particle(word: Str) -> Text {
  Particle.all.map(particle => attach(word, particle)).join(" ")
}

expect with_every_particle("집")
  == "집은 집이 집을 집과 집아 집으로 집이나 집이랑 집이라 집이란 집이며 집이든 집이야 집이여 집이다 집이에요 집이었 집이"

expect with_every_particle("소")
  == "소는 소가 소를 소와 소야 소로 소나 소랑 소라 소란 소며 소든 소야 소여 소다 소예요 소였 소"

// Only 로 treats ㄹ as it does a vowel.
expect with_every_particle("길")
  == "길은 길이 길을 길과 길아 길로 길이나 길이랑 길이라 길이란 길이며 길이든 길이야 길이여 길이다 길이에요 길이었 길이"

expect attach("닭", :euro_ro) == "닭으로"

test "both forms are shown after an unknown sound" {
  expect attach("Tom", :eun_neun) == "Tom은(는)"
  expect attach("Seoul", :euro_ro) == "Seoul(으)로"
  expect attach("", :i_ga) == "이(가)"
}

test "a caller who knows a sound gets the form for it" {
  expect Particle.euro_ro.after_sound(:rieul) == "로"
  expect Particle.euro_ro.after_sound(:consonant) == "으로"
  expect Particle.euro_ro.after_sound(none) == "(으)로"
  expect Particle.eul_reul.after_sound(:rieul) == "을"
  expect Particle.eul_reul.after_sound(:vowel) == "를"
}

test "each particle's two forms can be read from what's shown" {
  particle = each(Particle.all)
  (long, short) = (particle.after_consonant, particle.after_vowel)
  expect particle.after("Tom")
    == if long.strip_suffix(short) is some(extra) { "({extra}){short}" } else { "{long}({short})" }
}
