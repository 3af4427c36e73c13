// The questions, and the editions of the form that ask them. README.md has the file's syntax.
import ./answers { Answer, Code, Span, blank, max_answer }

pub data Question { name: Text, codes: List<Span> }

// Whether it's one of its codes. A blank or a refusal never is.
pub inline fn Question.allows(self, code: Code) -> Bool {
  claim result == any span in @codes { span.low <= code <= span.high }

  // A second visit leaves most questions blank, and a list of codes can be long.
  code != blank and @codes.any(span => span.has(code))
}

// Passes if the deciding question was properly answered, with a code that's in one of the spans, or
// if it's negated, in none of them.
pub data Test { decider: Size, spans: List<Span>, is_negated: Bool = false }

// A question is asked if every test in one of the alternatives passes.
pub data Rule { alternatives: List<List<Test>> }

// A question's place on a form. Its rule only tests questions that are earlier on that form.
// `rule_text` is what's written after its `if`. It's kept out of the Rule, so that editions can
// share a rule however they spell it.
pub data Item { question: Size, rule: Rule, rule_text: Text }

pub data Edition { number: u16, items: List<Item> }

// A `question` or a `decider` is an index into `questions`, whose order is that of a full form.
pub type Questionnaire {
  pub readonly questions: List<Question>,
  pub readonly editions: List<Edition>,
}
  claim are_well_formed(@editions, @questions.size)

// No two editions have the same number, and each is a form that an interviewer could go through.
pub spec fn are_well_formed(editions: [Edition], question_count: Int) -> Bool {
  every index, edition in editions {
    is_askable(edition.items, question_count)
      and every earlier in 0..index { editions[earlier].number != edition.number }
  }
}

// Each question is declared, is asked once, and depends only on those that are asked before it.
pub spec fn is_askable(items: [Item], question_count: Int) -> Bool {
  every place, item in items {
    item.question < question_count
      and not asks(items, place, item.question)
      and every decider: Size {
        if item.rule.tests(decider) { asks(items, place, decider) }
      }
  }
}

// Whether a question is among the first `count` on a form.
pub spec fn asks(items: [Item], count: Int, question: Int) -> Bool {
  any place, item in items { place < count and item.question == question }
}

pub spec fn Rule.tests(self, question: Int) -> Bool {
  any tests in @alternatives {
    any each in tests { each.decider == question }
  }
}

pub data Mistake { line_number: Int, message: Text }

// A mistake whose line isn't known yet.
type Problem { message: Text }

// These are the file's keywords, and the columns that come before the questions in a full form.
const reserved_names: List<Text> = [
  "question", "edition", "if", "and", "or", "in", "household", "person",
]

pub fn parse(text: Str) -> Questionnaire {
  var parser = Parser {}
  lines = text.trim_prefix("\u{feff}").lines()
  for index, line in lines {
    parser.add_line(line) catch Problem(problem) {
      fail Mistake { line_number: index + 1, message: problem.message }
    }
  }

  if parser.editions.is_empty() {
    fail Mistake { line_number: max(lines.size, 1), message: "there's no edition of the form" }
  }

  Questionnaire { questions: parser.questions, editions: parser.editions }
}

type Parser {
  questions: List<Question> = [],
  editions: List<Edition> = [],
  indexes: Map<Text, Size> = Map(),
  on_current_form: Set<Size> = Set(),
}
  claim are_well_formed(@editions, @questions.size)
  claim every _, question in @indexes { question < @questions.size }
  claim if @editions.last() is some(form) {
    every question: Size {
      @on_current_form.has(question) == asks(form.items, form.items.size, question)
    }
  }

fn Parser.add_line(edit self, with_comment: Str) {
  // An editor may show a new line there, which a comment would swallow.
  if with_comment.has('\r') {
    fail Problem { message: "a CR alone doesn't end a line. Use LF or CR LF" }
  }

  line = with_comment.cut('#').0
  if has_thousands_comma(line) {
    fail Problem {
      message: "a number can't have a comma in it. Between two codes, put a space after the comma",
    }
  }

  var tokens = Tokens(line.trim())
  if tokens.rest.is_empty() { return }
  if tokens.accept("question") {
    @add_question(edit tokens)
  } else if tokens.accept("edition") {
    @add_edition(edit tokens)
  } else {
    @add_item(edit tokens)
  }

  if not tokens.rest.is_empty() { fail tokens.expected("the end of the line") }
}

const digits = ascii_set("0123456789")

// Commas separate codes, so `0..12,500` would otherwise be read as 0 to 12, and 500.
fn has_thousands_comma(line: Str) -> Bool {
  for at in 1..line.size {
    if line[at] == ',' and digits.has(line[at - 1]) and line.skip(at + 1, digits) == at + 4 {
      return true
    }
  }

  false
}

fn Parser.add_question(edit self, edit tokens: Tokens) {
  name = tokens.name()
  if @indexes.has(name) { fail Problem { message: "{name} is declared twice" } }
  codes = tokens.spans()
  @indexes[name] = @questions.size
  @questions.push(Question { name, codes })
}

fn Parser.add_edition(edit self, edit tokens: Tokens) {
  number = u16(tokens.number(u16.max_value()))
  if @editions.any(edition => edition.number == number) {
    fail Problem { message: "edition {number} is declared twice" }
  }

  @editions.push(Edition { number, items: [] })
  @on_current_form.clear()
}

fn Parser.add_item(edit self, edit tokens: Tokens) {
  if @editions.is_empty() { fail tokens.expected("'question' or 'edition'") }
  question = @question(edit tokens)
  if @on_current_form.has(question) {
    fail Problem { message: "{@questions[question].name} is already on this form" }
  }

  has_rule = tokens.accept("if")
  rule_text = tokens.rest
  rule = if has_rule { @rule(edit tokens) } else { Rule { alternatives: [[]] } }
  @on_current_form.add(question)
  @editions[@editions.size - 1].items.push(Item { question, rule, rule_text })
}

fn Parser.question(self, edit tokens: Tokens) -> Size {
  name = tokens.name()
  @indexes.get(name) else fail Problem { message: "{name} hasn't been declared as a question" }
}

fn Parser.rule(self, edit tokens: Tokens) -> Rule {
  claim if succeeds {
    every decider: Size {
      if result.tests(decider) { @on_current_form.has(decider) }
    }
  }

  var alternatives = List<List<Test>>()
  loop {
    var tests: List<Test> = [@comparison(edit tokens)]
    while tokens.accept("and") { tests.push(@comparison(edit tokens)) }
    alternatives.push(tests)
    if not tokens.accept("or") { return Rule { alternatives } }
  }
}

fn Parser.comparison(self, edit tokens: Tokens) -> Test {
  claim if succeeds { @on_current_form.has(result.decider) }

  decider = @question(edit tokens)
  question = @questions[decider]
  if not @on_current_form.has(decider) {
    fail Problem { message: "{question.name} isn't earlier on this form, so it can't decide" }
  }

  if tokens.accept("in") {
    spans = tokens.spans()
    for span in spans {
      question.check_code(span.low)
      question.check_code(span.high)
    }

    return Test { decider, spans }
  }

  operator = Operator.all.first_where(operator => operator.symbol == tokens.next)
    else fail tokens.expected("=, !=, <, <=, >, >= or 'in'")
  tokens.advance()
  answer = tokens.answer()
  question.check_code(answer)
  Test { decider, spans: [operator.span(answer)], is_negated: operator.is_negated }
}

// A rule that names an impossible code is almost surely a slip, and would misjudge a whole
// district.
fn Question.check_code(self, answer: Answer) {
  if not @allows(answer) {
    fail Problem { message: "{answer} isn't one of the codes of {@name}" }
  }
}

table Operator | symbol: Str | is_negated: Bool {
  equal        | "="         | false
  not_equal    | "!="        | true
  at_least     | ">="        | false
  below        | "<"         | true
  at_most      | "<="        | false
  above        | ">"         | true
}

fn Operator.span(self, answer: Answer) -> Span {
  match self {
    :equal | :not_equal => Span { low: answer, high: answer }
    :at_least | :below => Span { low: answer, high: max_answer }
    :at_most | :above => Span { low: 0, high: answer }
  }
}

// What's left of a line, with no space at its start, and the token that it starts with. That's
// empty at the end of the line.
type Tokens { rest: Str, next: Str }

fn Tokens.new(rest: Str) -> Tokens { Tokens { rest, next: first_token(rest) } }

const word_characters = ascii_set_where(c => c is 'a'..='z' | 'A'..='Z' | '0'..='9' | '_')
const operator_characters = ascii_set("<>=!")

fn first_token(text: Str) -> Str {
  for set in [word_characters, operator_characters, ascii_set(".")] {
    end = text.skip(0, set)
    if end > 0 { return text[..end] }
  }

  if text.starts_with(",") { text[..1] } else { text }
}

fn Tokens.advance(edit self) { self = Tokens(@rest[@next.size..].trim_start()) }

fn Tokens.accept(edit self, token: Str) -> Bool {
  if @next != token { return false }
  @advance()
  true
}

fn Tokens.expected(self, wanted: Str) -> Problem {
  found = if @rest.is_empty() { "the end of the line" } else { "'{@next}'" }
  Problem { message: "expected {wanted}, but found {found}" }
}

fn Tokens.name(edit self) -> Str {
  name = @next
  if name.is_empty() or not name[0].is_letter() or reserved_names.has(name) {
    fail @expected("a question's name")
  }

  @advance()
  name
}

fn Tokens.number(edit self, largest: Int) -> Int {
  number =
    @next.bytes.parse_digits_max(10, largest) else fail @expected("a number from 0 to {largest}")
  @advance()
  number
}

fn Tokens.answer(edit self) -> Answer { Answer(@number(max_answer)) }

// Reads a list such as `1..5, 9`.
fn Tokens.spans(edit self) -> List<Span> {
  var spans = List<Span>()
  loop {
    low = @answer()
    high = if @accept("..") { @answer() } else { low }
    if low > high { fail Problem { message: "{low}..{high} is backward" } }
    spans.push(Span { low, high })
    if not @accept(",") { return spans }
  }
}
