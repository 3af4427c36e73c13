const two_questions = "question age 0..120\nquestion job 1..9, 99\n"

fn span(low: Answer, high: Answer) -> Span { Span { low, high } }

fn rule_of_job(rule: Str) -> List<List<Test>> {
  parse("{two_questions}edition 1\nage\njob {rule}").editions[0].items[1].rule.alternatives
}

fn mistake_in(text: Str) -> Text {
  _ = parse(text) catch mistake { return "{mistake.line_number}: {mistake.message}" }
  "none"
}

test "each edition has its own questions and order" {
  parsed =
    parse("\u{feff}# 2027\r\n{two_questions}\nedition 7 # pilot\n  job\n  age\nedition 0\n\tage")
  expect parsed.questions == [
    Question { name: "age", codes: [span(0, 120)] },
    Question { name: "job", codes: [span(1, 9), span(99, 99)] },
  ]
  expect parsed.editions.map(edition => edition.number) == [7, 0]
  expect parsed.editions[0].items.map(item => item.question) == [1, 0]
  expect parsed.editions[1].items.map(item => item.question) == [0]
}

test "a question allows just its codes" {
  job = parse("{two_questions}edition 1").questions[1]
  codes: List<Code> = [0, 1, 9, 10, 98, 99, 100, blank, answers.refusal]
  expect codes.filter(code => job.allows(code)) == [1, 9, 99]
}

test "a question with no rule has one alternative, which tests nothing" {
  expect rule_of_job("") == [[]]
}

test "'and' binds more tightly than 'or'" {
  expect rule_of_job("if age>=15 and age!=70 or age in 1,3..5") == [
    [
      Test { decider: 0, spans: [span(15, 65_533)] },
      Test { decider: 0, spans: [span(70, 70)], is_negated: true },
    ],
    [Test { decider: 0, spans: [span(1, 1), span(3, 5)] }],
  ]
}

test "a rule's text is kept as its edition has it, without a comment or the space around it" {
  text = two_questions
    + "edition 1\nage # if known\njob \tif \t age>=015  or\tage in 1,2 \t# if = ?\r\n"
    + "edition 2\njob\nage if job = 1 \r\n"
  expect parse(text).editions.map(edition => edition.items.map(item => item.rule_text))
    == [["", "age>=015  or\tage in 1,2"], ["", "job = 1"]]
}

test "each operator passes the answers that it should" {
  passing = [
    ("=", "15"),
    ("!=", "14 16"),
    ("<", "14"),
    ("<=", "14 15"),
    (">", "16"),
    (">=", "15 16"),
  ]
  for (symbol, expected) in passing {
    comparison = rule_of_job("if age {symbol} 15")[0][0]
    ages = [u16(14), 15, 16].filter(age => comparison.spans[0].has(age) != comparison.is_negated)
    expect ages.map(age => "{age}").join(" ") == expected
  }
}

test "mistakes in declarations" {
  expect mistake_in("") == "1: there's no edition of the form"
  expect mistake_in("age") == "1: expected 'question' or 'edition', but found 'age'"
  expect mistake_in("question a 1\nquestion a 2") == "2: a is declared twice"
  expect mistake_in("edition 1\nedition 1") == "2: edition 1 is declared twice"
  expect mistake_in("question person 1") == "1: expected a question's name, but found 'person'"
  expect mistake_in("question âge 1") == "1: expected a question's name, but found 'âge 1'"
  expect mistake_in("question a 5..1") == "1: 5..1 is backward"
  expect mistake_in("question a 1 2") == "1: expected the end of the line, but found '2'"
  expect mistake_in("question a 65534") == "1: expected a number from 0 to 65533, but found '65534'"
  expect mistake_in("edition 65536") == "1: expected a number from 0 to 65535, but found '65536'"
}

test "mistakes on a form" {
  form = "{two_questions}edition 1\nage\n"
  expect mistake_in("{form}pay") == "5: pay hasn't been declared as a question"
  expect mistake_in("{form}age") == "5: age is already on this form"
  expect mistake_in("{form}job if job = 1")
    == "5: job isn't earlier on this form, so it can't decide"
  expect mistake_in("{form}edition 2\njob if age = 1")
    == "6: age isn't earlier on this form, so it can't decide"
  expect mistake_in("{form}job if age > 150") == "5: 150 isn't one of the codes of age"
  expect mistake_in("{form}job if age in 5..121") == "5: 121 isn't one of the codes of age"
  expect mistake_in("{two_questions}edition 1\njob\nage if job in 0..5")
    == "5: 0 isn't one of the codes of job"
  expect mistake_in("{form}job if age => 1")
    == "5: expected =, !=, <, <=, >, >= or 'in', but found '=>'"
  expect mistake_in("{form}job if age = 1 and")
    == "5: expected a question's name, but found the end of the line"
}

test "no line makes the parser panic" (line: Text) {
  _ = mistake_in(
    "{two_questions}edition 1\nage\n{each("", "job if ", "job if age ", "question ")}{line}"
  )
}

const comma_in_number =
  "a number can't have a comma in it. Between two codes, put a space after the comma"

test "a comma is only a number's between a digit and exactly three more" {
  codes = each("1,2,9", "1,99", "1,1000", "01..12", "1..5,3..7", "1, 500", "1 ,500", "1 # 1,500")
  expect mistake_in("question a {codes}\nedition 1") == "none"
}

test "a number with thousands commas is refused, wherever it's written" (drawn: u32, digits: u8) {
  number = (1000 + Int(drawn) % 10.pow(3 + digits % 7)).with_commas()
  codes = each(number, "0..{number}", "{number}..65533", "7, {number}, 9", "7,{number},9")
  line = each(
    "question pay {codes}",
    "benefit if income in {codes}",
    "benefit if income = 0 or income in {codes} and income > 0",
    "benefit if income >= {number}",
    "edition {number}",
  )
  form = "question income 0..65533\nquestion benefit 0..1\nedition 1\nincome\n"
  expect mistake_in(form + line + each("", "\r\n", "# a year's")) == "5: {comma_in_number}"
}

// A span, with the widths that its ends are padded to, and what comes between it and the one
// before.
type WrittenSpan { ends: [Answer; 2], widths: [Width; 2], comma: Comma }
type Width = u8 where it <= 6

table Comma    | text: Str {
  bare         | ","
  space_after  | ", "
  tab_after    | ",\t"
  space_before | " ,"
}

test "a list means the codes that it gives, unless a comma could be a number's" (
  first: Answer,
  rest: List<WrittenSpan>,
) {
  var list = "{first}", spans: List<Span> = [span(first, first)], is_ambiguous = false
  for written in rest {
    (low, high) = (min(written.ends[0], written.ends[1]), max(written.ends[0], written.ends[1]))
    low_digits = Int(low).zero_pad(written.widths[0])
    list.add(written.comma.text + low_digits)
    if high > low { list.add("..{Int(high).zero_pad(written.widths[1])}") }
    spans.push(span(low, high))
    if written.comma is :bare and low_digits.size == 3 { is_ambiguous = true }
  }

  text = "question code {list}  # about 1,500 of them\nedition 1"
  if is_ambiguous {
    expect mistake_in(text) == "1: {comma_in_number}"
  } else {
    expect parse(text).questions[0].codes == spans
  }
}

const lone_cr = "a CR alone doesn't end a line. Use LF or CR LF"

test "wherever CRs are put, they're refused or they change nothing" (places: List<u8>) {
  sound = "# 2027\n{two_questions}\nedition 1\n  age # years\n  job if age >= 15 \n# the end"
  var text = copy sound
  for place in places.first_items(3) { text.insert(place % (text.size + 1), "\r") }
  text.insert(each(0..=text.size), "\r")

  plain = text.replace("\r\n", "\n")
  if plain.find('\r') is some(at) {
    expect mistake_in(text) == "{1 + plain[..at].count("\n")}: {lone_cr}"
  } else {
    expect parse(text) == parse(sound)
  }
}

test "a CR alone outranks the other mistakes on its line, but not an earlier line's" {
  line = each("\r", "age\r\r\n", "question a 1,000 # \r.", "question a 5..1\r")
  expect mistake_in(line) == "1: {lone_cr}"
  expect mistake_in("question a 5..1\n{line}") == "1: 5..1 is backward"
}
