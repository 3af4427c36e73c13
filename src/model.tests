// A slow, plain model of a census, for other tests to compare with. It's written from README.md,
// and has to stay independent of the program's code.
import random { Rng }

pub type Stored = nothing | refusal | number(Int)

// Its codes are ranges, in order, that include both their ends.
pub data Question { name: Text, codes: List<(Int, Int)> }

// The operator "in" passes `single`, and the numbers from `from` to the operand.
pub data Comparison { decider: Int, operator: Text, operand: Int, single: Int, from: Int }

// A question with no alternatives is always asked.
pub data FormLine { question: Int, alternatives: List<List<Comparison>> }

pub data Form { number: Int, lines: List<FormLine> }

// `stored` has an entry for each question, in the order that they're declared.
pub data Interview { household: Int, person: Int, form: Form, stored: List<Stored> }

pub data Census { questions: List<Question>, forms: List<Form>, interviews: List<Interview> }

// Squeezing has one way to read codes that all have one digit, and another for up to four.
const kinds_of_codes: List<List<(Int, Int)>> = [
  [(0, 3), (300, 300), (65_533, 65_533)],
  [(0, 1)],
  [(1, 4), (9, 9)],
  [(0, 10)],
  [(2, 99), (1000, 9999)],
]

const numbers = [0, 1, 2, 3, 4, 9, 10, 99, 299, 300, 1000, 9999, 10_000, 32_768, 65_532, 65_533]

pub fn Question.allows(self, number: Int) -> Bool {
  @codes.any(((low, high)) => low <= number <= high)
}

fn Question.any_code(self, edit rng: Rng) -> Int {
  pick(edit rng, numbers.filter(number => @allows(number)))
}

fn pick(edit rng: Rng, choices: [Int]) -> Int { choices[rng.below(choices.size)] }

// The sizes reach past a group of 8 questions, a word of 64, and a batch of 64 people.
pub fn any_census(seed: u64) -> Census {
  var rng = random.new(seed)
  question_count = pick(edit rng, [1, 2, 3, 5, 7, 8, 9, 16, 17, 30, 70])
  questions = List.filled_by(question_count, index => any_question(edit rng, index))
  var forms = List<Form>()
  for number in [300, 0, 1][..1 + rng.below(3)] {
    form = any_form(edit rng, number, questions)
    is_revision = not forms.is_empty() and rng.below(2) == 0
    forms.push(if is_revision { any_revision(edit rng, forms[0], number) } else { form })
  }

  var interviews = List<Interview>()
  for _ in 0..pick(edit rng, [0, 1, 2, 5, 10, 63, 64, 65, 130]) {
    form = forms[rng.below(forms.size)]
    var stored = List.filled(question_count, Stored.nothing)
    for line in form.lines {
      stored[line.question] = any_stored(edit rng, questions[line.question])
    }

    interviews.push(Interview {
      household: if rng.below(4) == 0 { pick(edit rng, [0, 0xffff_ffff]) } else { rng.below(200) },
      person: pick(edit rng, [0, 1, 2, 0xffff]),
      form,
      stored,
    })
  }

  Census { questions, forms, interviews }
}

// A report writes the first 32 letters of a name in one way, and the rest in another.
fn any_question(edit rng: Rng, index: Int) -> Question {
  Question {
    name: "q{index}".pad_end(pick(edit rng, [0, 0, 0, 0, 31, 32, 33, 200]), 'x'),
    codes: kinds_of_codes[rng.below(kinds_of_codes.size)],
  }
}

fn any_form(edit rng: Rng, number: Int, questions: [Question]) -> Form {
  var order = List.filled_by(questions.size, question => Int(question))
  if rng.below(3) > 0 { rng.shuffle(edit order) }
  if rng.below(2) == 0 { order.truncate(rng.below(questions.size + 1)) }

  var lines = List<FormLine>()
  for position, question in order {
    var alternatives = List<List<Comparison>>()
    for _ in 0..if position == 0 { 0 } else { pick(edit rng, [0, 0, 1, 1, 2]) } {
      var comparisons = List<Comparison>()
      for _ in 0..pick(edit rng, [1, 1, 2]) {
        decider = order[rng.below(position)]
        operand = questions[decider].any_code(edit rng)
        comparisons.push(Comparison {
          decider,
          operator: ["=", "!=", "<", "<=", ">", ">=", "in"][rng.below(7)],
          operand,
          single: questions[decider].any_code(edit rng),
          from: min(operand, questions[decider].any_code(edit rng)),
        })
      }

      alternatives.push(comparisons)
    }

    lines.push(FormLine { question, alternatives })
  }

  Form { number, lines }
}

// A later edition that keeps most of the rules. Some questions are moved up, and some lose their
// rules or get the one of the question before.
fn any_revision(edit rng: Rng, original: Form, number: Int) -> Form {
  var lines = List<FormLine>()
  for line in original.lines {
    match rng.below(8) {
      0 => lines.insert(rng.below(lines.size + 1), FormLine { ..line, alternatives: [] })
      1 => lines.push(FormLine { ..line, alternatives: lines.last()?.alternatives else [] })
      else => lines.push(line)
    }
  }

  Form { number, lines }
}

fn any_stored(edit rng: Rng, question: Question) -> Stored {
  match rng.below(12) {
    0 | 1 => :nothing
    2 => :refusal
    3 => :number(pick(edit rng, numbers.filter(number => not question.allows(number))))
    else => :number(question.any_code(edit rng))
  }
}

pub fn Census.questionnaire(self) -> Text {
  var text = ""
  for question in @questions {
    codes = question.codes.map(((low, high)) => if low == high { "{low}" } else { "{low}..{high}" })
    text.add("question {question.name} {codes.join(", ")}\n")
  }

  for form in @forms {
    text.add("edition {form.number}\n")
    for line in form.lines {
      rule = if line.alternatives.is_empty() { "" } else { " if {line.rule(@questions)}" }
      text.add("  {@questions[line.question].name}{rule}\n")
    }
  }

  text
}

fn FormLine.rule(self, questions: [Question]) -> Text {
  alternatives = @alternatives.map(comparisons => {
    comparisons.map(each => "{questions[each.decider].name} {each.text()}").join(" and ")
  })

  alternatives.join(" or ")
}

fn FormLine.deciders(self) -> List<Int> {
  @alternatives.flat_map(comparisons => comparisons.map(each => each.decider))
}

fn Comparison.text(self) -> Text {
  if @operator == "in" { "in {@single}, {@from}..{@operand}" } else { "{@operator} {@operand}" }
}

fn little_endian(number: Int, size: Int) -> List<u8> {
  List.filled_by(size, at => u8((number >> (8 * at)) % 256))
}

pub fn Interview.record(self) -> List<u8> {
  var mask = List.filled((@form.lines.size + 7) / 8, u8(0)), codes = List<u8>()
  for position, line in @form.lines {
    code = match @stored[line.question] {
      :nothing => continue
      :refusal => 65_535
      :number(number) => number
    }

    mask[position / 8] += u8(1 << (position % 8))
    codes += little_endian(code, 2)
  }

  little_endian(@household, 4)
    + little_endian(@person, 2)
    + little_endian(@form.number, 2)
    + mask
    + codes
}

pub fn Census.records(self) -> List<u8> { @interviews.flat_map(interview => interview.record()) }

// Returns the name of each question's mark.
pub fn Interview.marks(self, questions: [Question]) -> List<Text> {
  var marks: List<Text> = @stored.map(_ => "absent")
  for line in @form.lines {
    deciders = line.deciders()
    applies = line.alternatives.is_empty() or line.alternatives.any(comparisons => {
      comparisons.all(
        each => marks[each.decider] == "answered" and each.passes(@stored[each.decider])
      )
    })

    stored = @stored[line.question]
    marks[line.question] = if deciders.any(decider => is_missing(marks[decider])) {
      "undecidable"
    } else if not applies {
      if stored is :nothing { "skipped" } else { "unexpected" }
    } else {
      match stored {
        :nothing => "missed"
        :refusal => "refused"
        :number(number) => if questions[line.question].allows(number) {
          "answered"
        } else {
          "invalid"
        }
      }
    }
  }

  marks
}

fn is_missing(mark: Str) -> Bool { mark is "missed" | "refused" | "invalid" | "undecidable" }

fn Comparison.passes(self, stored: Stored) -> Bool {
  :number(number) = stored else return false
  match @operator {
    "=" => number == @operand
    "!=" => number != @operand
    "<" => number < @operand
    "<=" => number <= @operand
    ">" => number > @operand
    ">=" => number >= @operand
    else => number == @single or @from <= number <= @operand
  }
}

pub fn Census.full_forms(self) -> Text {
  var text = "household,person,edition"
  for question in @questions { text.add(",{question.name}") }
  for interview in @interviews {
    text.add("\n{interview.household},{interview.person},{interview.form.number}")
    for question, mark in interview.marks(@questions) {
      cell = match interview.stored[question] {
        :nothing => mark
        :refusal => if mark == "refused" { mark } else { "{mark}:refused" }
        :number(number) => if mark == "answered" { "{number}" } else { "{mark}:{number}" }
      }

      text.add(",{cell}")
    }
  }

  text + "\n"
}

// What `--codes` is given: some of the words, each with its number.
pub data Codes { numbers: Map<Text, Int> }

// No number is used twice, or is one of a question's codes. Many are stored as invalid answers.
pub fn Census.any_codes(self, seed: u64) -> Codes {
  var rng = random.new(seed)
  var words: List<Text> = ["skipped", "missed", "refused", "undecidable", "absent"]
  var free = [
    -99_999, -11, -1, 4, 5, 10, 299, 10_000, 32_768, 65_534, 65_535, 65_537, 99_999,
  ].filter(number => not @questions.any(question => question.allows(number)))
  rng.shuffle(edit words)
  rng.shuffle(edit free)
  Codes { numbers: Map.of_pairs(List.filled_by(1 + rng.below(5), at => (words[at], free[at]))) }
}

pub fn Codes.list(self) -> Text { @numbers.map((word, number) => "{word}={number}").join(",") }

// Puts its number in each cell that's just a listed word. The model names no question after one.
pub fn Codes.recode(self, forms: Str) -> Text {
  var text = ""
  for line in forms.lines() {
    cells = line.split(',')
      .map(cell => if @numbers.get(cell) is some(number) { "{number}" } else { "{cell}" })
    text.add("{cells.join(",")}\n")
  }

  text
}

// Returns the exit code and the output of check.
pub fn Census.report(self) -> (Int, Text) {
  var text = "", listed = List<Text>(), owing = List<Int>()
  for interview in @interviews {
    for question, mark in interview.marks(@questions) {
      if mark is "answered" | "refused" | "skipped" | "absent" { continue }
      stored = match interview.stored[question] {
        :nothing => ""
        :refusal => " = refused"
        :number(number) => " = {number}"
      }

      who = "household {interview.household}, person {interview.person}"
      text.add("{mark}: {who}: {@questions[question].name}{stored}\n")
      listed.push(mark)
      if mark is "missed" | "invalid" { owing.push(interview.household) }
    }
  }

  households = Set.of(owing).keys().sorted()
  for household in households {
    owed = owing.count(each => each == household)
    text.add(
      "revisit: household {household}: {owed} answer{if owed == 1 { "" } else { "s" }} owed\n"
    )
  }

  text.add("total: {@interviews.size} {if @interviews.size == 1 { "person" } else { "people" }}, ")
  for mark in ["missed", "invalid", "unexpected", "undecidable"] {
    text.add("{listed.count(each => each == mark)} {mark}, ")
  }

  text.add("{households.size} household{if households.size == 1 { "" } else { "s" }} to revisit\n")
  (if listed.all(mark => mark == "undecidable") { 0 } else { 1 }, text)
}

fn is_owed(mark: Str) -> Bool { mark is "missed" | "invalid" }

// Returns each question that the interviewers' list has for this record, with its line.
fn Interview.to_ask(self, questions: [Question]) -> List<(Int, Text)> {
  marks = @marks(questions)
  var open = Set<Int>(), lines = List<(Int, Text)>()
  for line in @form.lines {
    (question, stored) = (questions[line.question], @stored[line.question])
    missing = line.deciders().filter(decider => is_missing(marks[decider]))
    if is_owed(marks[line.question]) {
      open.add(line.question)
      was = if stored is :number(number) { ", was {number}" } else { "" }
      lines.push((line.question, "ask {question.name}{was}"))
    } else if marks[line.question] == "undecidable" and missing.all(decider => open.has(decider)) {
      open.add(line.question)
      if stored is :refusal or (stored is :number(number) and question.allows(number)) { continue }
      lines.push((line.question, "maybe {question.name} if {line.rule(questions)}"))
    }
  }

  lines
}

// Returns the output of visits.
pub fn Census.visits(self) -> Text {
  var text = ""
  for household in Set.of(@interviews.map(each => each.household)).keys().sorted() {
    members = @interviews.filter(each => each.household == household)
    owed = members.sum(each => each.marks(@questions).count(mark => is_owed(mark)))
    if owed == 0 { continue }
    text.add("household {household}: {owed} answer{if owed == 1 { "" } else { "s" }} owed\n")
    for interview in members.sorted_by(each => each.person) {
      if not interview.marks(@questions).any(mark => is_owed(mark)) { continue }
      text.add("  person {interview.person}, edition {interview.form.number}\n")
      for (_, line) in interview.to_ask(@questions) { text.add("    {line}\n") }
    }
  }

  text
}

// Returns the exit code, the output and the errors of merge.
pub fn Census.merged(self) -> (Int, List<u8>, Text) {
  var output = List<u8>(), errors = ""
  for (household, person) in Set.of(@interviews.map(each => (each.household, each.person))) {
    own = @interviews.filter(each => each.household == household and each.person == person)
    stored = List.filled_by(@questions.size, question => {
      @questions[question].best_of(own.map(each => each.stored[question]))
    })

    kept = stored.count(each => each is not :nothing)
    earliest = own.first_where(each => {
      each.form.lines.count(line => stored[line.question] is not :nothing) == kept
    })

    if earliest is some(interview) {
      output += Interview { ..interview, stored }.record()
      var changes = List<Text>()
      for index, question in @questions {
        change = question.change_in(own.map(each => each.stored[index])) else continue
        changes.push(change)
      }

      if changes.is_empty() { continue }
      errors.add("skips: household {household}, person {person}: changed {changes.join(", ")}\n")
    } else {
      output += own.flat_map(each => each.record())
      errors.add("skips: household {household}, person {person}: ")
      errors.add("none of their editions has a place for every answer\n")
    }
  }

  (if errors.is_empty() { 0 } else { 1 }, output, errors)
}

fn Question.best_of(self, stored: [Stored]) -> Stored {
  stored.filter(each => each is :number(number) and @allows(number)).last()
    else stored.filter(each => each is :refusal).last()
    else stored.filter(each => each is :number(_)).last()
    else :nothing
}

fn Question.change_in(self, stored: [Stored]) -> Text? {
  valid = stored.filter_map(each => if each is :number(number) and @allows(number) {
    number
  } else {
    none
  })

  kept = try valid.last()
  "{@name} from {try valid.first_where(code => code != kept)} to {kept}"
}

// Leaves out each record whose person has an earlier one.
pub fn Census.without_repeats(self) -> Census {
  by_person = @interviews.group_by(each => (each.household, each.person))
  Census { ..self, interviews: by_person.map((_, own) => own[0]) }
}

// The record of an interviewer who goes down this one's list, and gets a valid code or a refusal
// for each question that turns out to apply.
pub fn Interview.second_visit(self, questions: [Question], edit rng: Rng) -> Interview {
  var known = copy self, second = Interview { ..self, stored: @stored.map(_ => Stored.nothing) }
  for (question, _) in @to_ask(questions) {
    if known.marks(questions)[question] is "skipped" | "unexpected" | "undecidable" { continue }
    answer: Stored = if rng.below(5) == 0 {
      :refusal
    } else {
      :number(questions[question].any_code(edit rng))
    }

    known.stored[question] = answer
    second.stored[question] = answer
  }

  second
}
