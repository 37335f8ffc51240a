import unicode
import ./helpers { all_texts, picked }

expect fill("", []) == ""

test "each particle suits the value before it" {
  sent = Template.parse(`{누가}{이/가} {무엇}{을/를} {어디}{으로/로} 보냈다.`)
  expect sent.fill([("누가", "민준"), ("무엇", "사과"), ("어디", "서울")])
    == "민준이 사과를 서울로 보냈다."
  expect sent.fill([("어디", "부산"), ("무엇", "책"), ("누가", "지우")])
    == "지우가 책을 부산으로 보냈다."
  expect sent.fill([("누가", "Tom"), ("무엇", "PDF"), ("어디", "LA")])
    == "Tom이(가) PDF을(를) LA(으)로 보냈다."
}

test "a particle suits all that's written before it" {
  expect fill(`‘{a}’{은/는}`, [("a", "책")]) == "‘책’은"
  expect fill(`{a}님{이/가}`, [("a", "Tom")]) == "Tom님이"
  expect fill(`{a}({b}){과/와}`, [("a", "지우"), ("b", "팀장")]) == "지우(팀장)와"
  expect fill(`{a}{으로/로}{은/는}`, [("a", "Tom")]) == "Tom(으)로는"
  expect fill(`{a}{이/}{이/가}`, [("a", "민준")]) == "민준이가"
}

test "a longer particle is written by adding the rest" {
  template = Template.parse(`{a}{으로/로}부터 {b}{이/}지만`)
  expect template.fill([("a", "서울"), ("b", "학생")]) == "서울로부터 학생이지만"
  expect template.fill([("a", "부산"), ("b", "의사")]) == "부산으로부터 의사지만"
  expect template.fill([("a", "LA"), ("b", "CEO")]) == "LA(으)로부터 CEO(이)지만"
}

test "a value's stray parenthesis doesn't pair with the template's, or with another value's" {
  expect fill(`안내(대상: {a}{이/가})`, [("a", "민준:)")]) == "안내(대상: 민준:)이(가))"
  expect fill(`{a}({b}){이/가}`, [("a", "민준"), ("b", "소(")]) == "민준(소()이(가)"
  expect fill(`{a}{b}{이/가}`, [("a", "책("), ("b", "소)")]) == "책(소)이(가)"
}

test "parentheses pair within a value, a template or a word, and the rest is read across values" {
  expect fill(`안내(대상: {a}{이/가})`, [("a", "민준(학교)")]) == "안내(대상: 민준(학교)이)"
  expect fill(`{a}({b}){이/가}`, [("a", "민준"), ("b", "소")]) == "민준(소)이"
  expect attach("책(소)", :i_ga) == "책(소)이"
  expect fill(`{a}{과/와}{은/는}`, [("a", "Tom")]) == "Tom과(와)는"
  expect fill(`1/{a}{을/를}`, [("a", "2")]) == "1/2을(를)"
}

test "a mark for inches or feet doesn't close a quotation that was opened somewhere else" {
  (open, close) = each((`"`, `"`), ("“", "”"))
  expect fill(open + `{a}{을/를} 주문했습니다.` + close, [("a", "모니터 27{close}")])
    == "{open}모니터 27{close}을(를) 주문했습니다.{close}"

  for (who, a) in [(`"민준`, `모니터 27"`), ("'95 민준", "사다리 6'")] {
    expect fill(`{who} 님이 {a}{을/를}`, [("who", who), ("a", a)]) == "{who} 님이 {a}을(를)"
  }

  expect fill(`{who} 님이 {a}"{을/를}`, [("who", `"민준`), ("a", "27")]) == `"민준 님이 27"을(를)`

  // Each insertion of a value counts as a place of its own.
  expect fill(`{a} 3{a}{을/를}`, [("a", `"`)]) == `" 3"을(를)`
}

test "quotes pair within a value or a template, and after Hangul they needn't pair" {
  expect fill(`"{a}"{을/를}`, [("a", "3")]) == `"3"을`
  expect fill(`{a}{을/를}`, [("a", `"3"`)]) == `"3"을`
  expect fill(`“{a}”{을/를}`, [("a", "‘2’")]) == "“‘2’”를"
  expect fill(`"{a}{을/를}`, [("a", `사과"`)]) == `"사과"를`
  expect attach(`"모니터 27"`, :eul_reul) == `"모니터 27"을`
}

test "a quote after a number is paired with the nearest of its kind, whoever wrote that" {
  expect fill(`“{a} 3”{을/를}`, [("a", "‘책’")]) == "“‘책’ 3”을"
  expect fill(`“{a} 3”{을/를}`, [("a", "“책”")]) == "““책” 3”을(를)"
  expect fill(`'2{a}{이/} 3{을/를}`, [("a", "'")]) == "'2'(이) 3을"
}

test "a value that's all marks and asides doesn't take the particle of the word before it" {
  a = each("(제목 없음)", "...", "~(웃음)", "\u{2068}...\u{2069}")
  expect fill(`[공지]{a}{이/가}`, [("a", a)]) == "[공지]{a}이(가)"
  expect fill(`{a}{b}{이/가}`, [("a", "사과"), ("b", "(빨강)")]) == "사과(빨강)이(가)"

  // Parentheses around the whole message are quotes, and not an aside.
  expect fill(`(공지{a}){이/가}`, [("a", "...")]) == "(공지...)이(가)"
}

test "a value is passed over if it's empty, invisible or in the template's aside" {
  a = each("", "\u{2068}\u{2069}")
  expect fill(`[공지]{a}{이/가}`, [("a", a)]) == "[공지]{a}가"
  expect fill(`{a}({b}){이/가}`, [("a", "사과"), ("b", "...")]) == "사과(...)가"
}

test "a value that has a sound of its own gives the particle" {
  expect fill(`[공지]{a}{이/가}`, [("a", "민준...")]) == "[공지]민준...이"
  expect fill(`{a}{이/가}`, [("a", "(제목 없음)")]) == "(제목 없음)이"
  expect fill(`1{a}{을/를}`, [("a", "0")]) == "10을"
}

test "a value's bracket doesn't hide a template's that touches a word" {
  b = each("길드원", "전설 [불꽃]", "전설 [불꽃")
  expect fill(`{a}[{b}]{이/가}`, [("a", "지우"), ("b", b)]) == "지우[{b}]이(가)"
}

test "a template's bracket that starts a word is read as a quote, around a value's brackets too" {
  expect fill(`[{b}]{이/가}`, [("b", "[전설] 검")]) == "[[전설] 검]이"
  expect fill(`{a} [{b}]{이/가}`, [("a", "지우"), ("b", "전설 [불꽃]")]) == "지우 [전설 [불꽃]]이"
  expect fill(`{a}[{b}]{이/가}`, [("a", "지우 "), ("b", "전설 [불꽃]")]) == "지우 [전설 [불꽃]]이"
}

test "a value's own ] isn't judged by the template's [" {
  expect fill(`주[1] {b}{이/가}`, [("b", "[검]")]) == "주[1] [검]이"
}

test "an empty value doesn't borrow the sound of the word before it" {
  expect fill(`오늘 {a}{이/가} 왔다`, [("a", "")]) == "오늘 이(가) 왔다"
}

test "every particle can be written in either order" {
  particle = each(Particle.all)
  (one, other) = (particle.after_consonant, particle.after_vowel)
  word = each("집", "소", "길", "Tom")
  expect fill(each("{word}\{{one}/{other}}", "{word}\{{other}/{one}}"), [])
    == attach(word, particle)
}

test "every particle can be written in Unicode's decomposed form" {
  particle = each(Particle.all)
  (one, other) = (particle.after_consonant, particle.after_vowel)
  word = unicode.nfd(each("집", "소", "길", "Tom"))
  template = unicode.nfd(each("{word}\{{one}/{other}}", "{word}\{{other}/{one}}"))
  expect fill(template, []) == attach(word, particle)
}

test "spaces in braces, reused values and unused values are allowed" {
  expect fill(`{ a }{ 과 / 와 } {a}`, [("a", "너"), ("b", "나")]) == "너와 너"
}

test "only ASCII spaces are ignored in braces" {
  expect fill("\{\u{a0}a}", [("a", "너")]) fails :missing("\u{a0}a")
  expect Template.parse("\{이/\u{3000}가}") fails :unknown_particle("이/\u{3000}가")
}

test "a doubled brace is one brace" {
  expect fill(`{{a}} {{{a}}} 1/2`, [("a", "값")]) == `{a} {값} 1/2`
}

test "a value isn't read as a template" {
  expect fill(`{a}`, [("a", `{b}{이/가}}}`), ("b", "비밀")]) == `{b}{이/가}}}`
}

test "any value appears as it was given" (value: Text) {
  expect fill(`{a}{을/를} {a}`, [("a", value)]) == "{attach(value, :eul_reul)} {value}"
}

test "any text is its own message once its braces are doubled" (text: Text) {
  expect fill(text.replace(`{`, `{{`).replace(`}`, `}}`), []) == text
}

test "a faulty template is refused" {
  expect Template.parse(each(`가{a`, `가{`, `가{a{b}`)) fails :unclosed_brace(3)
  expect Template.parse(`{a}} b`) fails :unopened_brace(3)
  expect Template.parse(each(`a{}`, `a{ }`)) fails :empty_braces(1)
  expect Template.parse(`{a}{은/가}`) fails :unknown_particle("은/가")
  expect Template.parse(`{은/는/이}`) fails :unknown_particle("은/는/이")
}

test "a value has to be given exactly once" {
  template = Template.parse(`{a} {b}`)
  expect template.fill([("a", "하나")]) fails :missing("b")
  expect template.fill([("a", "하나"), ("b", "둘"), ("a", "셋")]) fails :repeated("a")
}

test "a value is found by its whole name, exactly" {
  other = (each("name2", "nam", "my name", "Name", " name", ""), "남")
  expect fill(`{name}`, [other]) fails :missing("name")
  expect fill(`{name}`, [other, ("name", "나"), other]) == "나"
}

test "spaces, marks and decomposed letters in a value are kept" {
  value = each(" 책 ", "\n", "ㄱㅏ", "\u{1100}\u{1161}", "\u{2068}Tom\u{2069}", "\u{0}")
  expect fill(` {a} `, [("a", value)]) == " {value} "
}

test "a mistake in a template is reported before a missing value" {
  expect fill(`{a} {`, []) fails :unclosed_brace(4)
}

test "an error says what's wrong" {
  expect "{TemplateError.unclosed_brace(3)}" == `the { at byte 3 isn't closed`
  expect "{ValueError.missing("name")}" == "no value is given for name"
  expect "{TemplateError.unopened_brace(3)}" == "the } at byte 3 closes nothing"
  expect "{TemplateError.empty_braces(3)}" == "the braces at byte 3 are empty"
  expect "{TemplateError.unknown_particle("은/가")}" == "은/가 isn't a known pair of particle forms"
  expect "{ValueError.repeated("name")}" == "more than one value is given for name"
}

// A plain model, which reads a character at a time. It knows the particles 이/가 and 이/, and that
// "a" has a value, "aa" has two, and no other name has any.
const model_values: List<(Str, Str)> = [("aa", "하나"), ("a", "책"), ("aa", "둘")]

type Outcome = message(Text) | bad_template(TemplateError) | bad_values(ValueError)

fn model_fill(template: Str) -> Outcome {
  var message = "", rest = template, first_problem: ValueError? = none
  loop {
    at = template.size - rest.size
    char = rest.next_char() else break
    if char is not '{' | '}' or rest.starts_with("{char}") {
      message.push_char(char)
      if char is '{' | '}' { _ = rest.next_char() }
      continue
    }

    if char == '}' { return :bad_template(:unopened_brace(at)) }
    (inside, after) = rest.cut('}')
    if after is none or inside.has('{') { return :bad_template(:unclosed_brace(at)) }
    rest = after else ""
    field = inside.trim()
    match field.split('/').map(form => form.trim()).join("/") {
      "" => return :bad_template(:empty_braces(at))
      "이/가" | "가/이" => message = attach(message, :i_ga)
      "이/" | "/이" => message = attach(message, :i)
      "a" => message.add("책")
      "aa" => first_problem = first_problem else ValueError.repeated(field)
      _ if field.has('/') => return :bad_template(:unknown_particle(field))
      else => first_problem = first_problem else ValueError.missing(field)
    }
  }

  if first_problem is some(problem) { :bad_values(problem) } else { :message(message) }
}

fn outcome(template: Str) -> Outcome {
  Outcome.message(fill(template, model_values)) catch e {
    match e {
      TemplateError(problem) => :bad_template(problem)
      ValueError(problem) => :bad_values(problem)
    }
  }
}

const symbols = `{}/ a이가`

test "every template of up to six characters matches the model" {
  for template in all_texts(symbols, 6) {
    expect (template, outcome(template)) == (template, model_fill(template))
  }
}

const fields: List<Text> = [`{a}`, `{aa}`, `{b}`, `{이/가}`, `{ /이}`, `{{`, `}}`, "(", ")", "3"]

type Choices = List<u8> where it.size <= 16

test "a longer template matches the model" (choices: Choices) {
  template = picked(fields + symbols.chars.map(char => "{char}"), choices).join("")
  expect outcome(template) == model_fill(template)
}
