// Decides what became of a question: whether it was answered, refused, missed, skipped and so on.
// It judges 64 people at once, with one bit of a word for each.
import masks { Lane64 }
import ./answers { Code, Span, blank, refusal }
import ./questionnaire { Rule, Test }

pub type Mark =
  | answered     // It applies, and has one of the question's codes.
  | refused      // It applies, and the person wouldn't say.
  | missed       // It applies, and nothing was stored.
  | invalid      // It applies, and has a number that isn't one of its codes.
  | skipped      // It doesn't apply, and nothing was stored.
  | unexpected   // It doesn't apply, but has an answer or a refusal.
  | undecidable  // A deciding answer is missing, so nobody can say whether it applies.
  | absent       // It isn't on this person's edition of the form.

pub const batch_size = 64

// A set of the people in a batch, with a bit for each.
pub type People = u64

// One question's code for each person in a batch.
pub type Column = [Code; batch_size]

// Who has each mark for one question. It's absent for anyone who's in none of these.
pub data Marks {
  answered: People = 0,
  refused: People = 0,
  missed: People = 0,
  invalid: People = 0,
  skipped: People = 0,
  unexpected: People = 0,
  undecidable: People = 0,
}

pub inline fn includes(people: People, person: Lane64) -> Bool { (people >> person) & 1 == 1 }

pub inline fn Marks.of(self, person: Lane64) -> Mark {
  if includes(@answered, person) { return :answered }
  if includes(@skipped, person) { return :skipped }
  if includes(@refused, person) { return :refused }
  if includes(@missed, person) { return :missed }
  if includes(@invalid, person) { return :invalid }
  if includes(@unexpected, person) { return :unexpected }
  if includes(@undecidable, person) { :undecidable } else { :absent }
}

// Takes the marks of `people` from `other`. They mustn't have any here yet.
pub inline fn Marks.add(edit self, other: Marks, people: People) {
  claim is_added(old self, other, people, self)

  @answered |= other.answered & people
  @refused |= other.refused & people
  @missed |= other.missed & people
  @invalid |= other.invalid & people
  @skipped |= other.skipped & people
  @unexpected |= other.unexpected & people
  @undecidable |= other.undecidable & people
}

// The people whose answer can't decide a later question. One that was properly skipped isn't
// missing: it's known to have no answer, so it fails every test.
pub inline fn Marks.missing(self) -> People { @refused | @missed | @invalid | @undecidable }

// The people whose households need another visit for this question.
pub inline fn Marks.owed(self) -> People { @missed | @invalid }

// The people for whom a report lists this question.
pub inline fn Marks.to_list(self) -> People { @owed() | @unexpected | @undecidable }

pub const listed_marks: [Mark; 4] = [:missed, :invalid, :unexpected, :undecidable]

// Which of the `listed_marks` a listed person has. Unlike `of`, this takes no branch.
pub inline fn Marks.listed_as(self, person: Lane64) -> Size {
  Int(includes(@invalid | @undecidable, person))
    + 2 * Int(includes(@unexpected | @undecidable, person))
}

// Who a question applies to. For those who are `undecidable`, `applies` means nothing.
pub data Route { applies: People, undecidable: People }

// `columns` and `marks` have an entry for each question, and the deciding ones are already marked.
pub inline fn route(rule: Rule, columns: [Column], marks: [Marks]) -> Route {
  // A question is undecidable exactly when one of its deciding answers is missing.
  claim every person in 0..batch_size {
    includes(result.undecidable, person)
      == rule.alternatives.any(tests => lacks_an_answer(tests, marks, person))
  }

  // It applies exactly when all the tests of some alternative pass.
  claim every person in 0..batch_size {
    includes(result.applies, person)
      == rule.alternatives.any(tests => passes_all(tests, columns, marks, person))
  }

  var applies: People = 0, undecidable: People = 0
  for tests in rule.alternatives {
    applies |= who_passes_all(tests, columns, marks)
    undecidable |= who_lacks_an_answer(tests, marks)
  }

  Route { applies, undecidable }
}

inline fn who_lacks_an_answer(tests: [Test], marks: [Marks]) -> People {
  claim every person in 0..batch_size {
    includes(result, person) == lacks_an_answer(tests, marks, person)
  }

  var people: People = 0
  for each in tests { people |= marks[each.decider].missing() }
  people
}

inline fn who_passes_all(tests: [Test], columns: [Column], marks: [Marks]) -> People {
  claim every person in 0..batch_size {
    includes(result, person) == passes_all(tests, columns, marks, person)
  }

  var people = u64.max_value()
  for each in tests {
    people &= who_passes(each, columns[each.decider], marks[each.decider])
  }

  people
}

inline fn who_passes(comparison: Test, column: Column, marks: Marks) -> People {
  claim every person in 0..batch_size {
    includes(result, person) == passes(comparison, column, marks, person)
  }

  inside = who_is_within(comparison.spans, column)
  marks.answered & if comparison.is_negated { ~inside } else { inside }
}

inline fn who_is_within(spans: [Span], column: Column) -> People {
  claim every person in 0..batch_size {
    includes(result, person) == is_within(spans, column[person])
  }

  var people: People = 0
  for span in spans {
    (low, high) = (span.low, span.high)
    people |= masks.bitmask_x64(person => (low <= column[person]) & (column[person] <= high))
  }

  people
}

// `codes` are the answers that the question allows.
pub inline fn judge(path: Route, codes: [Span], column: Column) -> Marks {
  claim every person in 0..batch_size {
    has_only(result, person, right_mark(path, codes, column[person], person))
  }

  empty = masks.bitmask_x64(person => column[person] == blank)
  refusing = masks.bitmask_x64(person => column[person] == refusal)
  allowed = who_is_within(codes, column)
  asked = path.applies & ~path.undecidable
  not_asked = ~path.applies & ~path.undecidable
  Marks {
    answered: asked & allowed,
    refused: asked & refusing,
    missed: asked & empty,
    invalid: asked & ~(allowed | refusing | empty),
    skipped: not_asked & empty,
    unexpected: not_asked & ~empty,
    undecidable: path.undecidable,
  }
}

// The rest of this file states the rules for one person at a time, for the claims above.

spec fn lacks_an_answer(tests: [Test], marks: [Marks], person: Lane64) -> Bool {
  any each in tests {
    each.decider < marks.size and is_missing(marks[each.decider], person)
  }
}

pub spec fn is_missing(marks: Marks, person: Lane64) -> Bool {
  includes(marks.refused, person)
    or includes(marks.missed, person)
    or includes(marks.invalid, person)
    or includes(marks.undecidable, person)
}

spec fn passes_all(tests: [Test], columns: [Column], marks: [Marks], person: Lane64) -> Bool {
  every each in tests {
    each.decider < min(columns.size, marks.size)
      and passes(each, columns[each.decider], marks[each.decider], person)
  }
}

spec fn passes(comparison: Test, column: Column, marks: Marks, person: Lane64) -> Bool {
  includes(marks.answered, person)
    and is_within(comparison.spans, column[person]) != comparison.is_negated
}

spec fn is_within(spans: [Span], code: Code) -> Bool {
  any span in spans { span.low <= code <= span.high }
}

pub spec fn right_mark(path: Route, codes: [Span], code: Code, person: Lane64) -> Mark {
  mark_of(includes(path.undecidable, person), includes(path.applies, person), codes, code)
}

spec fn mark_of(is_undecidable: Bool, applies: Bool, codes: [Span], code: Code) -> Mark {
  if is_undecidable { return :undecidable }
  if not applies {
    return if code == blank { :skipped } else { :unexpected }
  }

  if code == blank { return :missed }
  if code == refusal { return :refused }
  if is_within(codes, code) { :answered } else { :invalid }
}

// The mark that a person should have for a question, given their marks for its deciding questions.
pub spec fn ruled_mark(
  rule: Rule,
  codes: [Span],
  code: Code,
  columns: [Column],
  marks: [Marks],
  person: Lane64,
) -> Mark {
  mark_of(
    rule.alternatives.any(tests => lacks_an_answer(tests, marks, person)),
    rule.alternatives.any(tests => passes_all(tests, columns, marks, person)),
    codes,
    code,
  )
}

// Whether the person has this mark, and no other.
pub spec fn has_only(marks: Marks, person: Lane64, mark: Mark) -> Bool {
  includes(marks.answered, person) == (mark is :answered)
    and includes(marks.refused, person) == (mark is :refused)
    and includes(marks.missed, person) == (mark is :missed)
    and includes(marks.invalid, person) == (mark is :invalid)
    and includes(marks.skipped, person) == (mark is :skipped)
    and includes(marks.unexpected, person) == (mark is :unexpected)
    and includes(marks.undecidable, person) == (mark is :undecidable)
}

// Whether a person has the same marks in both.
pub spec fn agree(first: Marks, second: Marks, person: Lane64) -> Bool {
  includes(first.answered, person) == includes(second.answered, person)
    and includes(first.refused, person) == includes(second.refused, person)
    and includes(first.missed, person) == includes(second.missed, person)
    and includes(first.invalid, person) == includes(second.invalid, person)
    and includes(first.skipped, person) == includes(second.skipped, person)
    and includes(first.unexpected, person) == includes(second.unexpected, person)
    and includes(first.undecidable, person) == includes(second.undecidable, person)
}

// Whether `people` have taken their marks from `other`, and nobody else's have changed.
pub spec fn is_added(before: Marks, other: Marks, people: People, after: Marks) -> Bool {
  every person in 0..batch_size {
    if not includes(people, person) {
      agree(after, before, person)
    } else if has_only(before, person, :absent) {
      agree(after, other, person)
    }
  }
}

// Only the marks of its deciding questions matter to a rule.
pub proof fn only_deciders_matter(
  rule: Rule,
  codes: [Span],
  code: Code,
  columns: [Column],
  before: [Marks],
  after: [Marks],
  person: Lane64,
) {
  require after.size == before.size
  require every question in 0..after.size {
    if rule.tests(question) { agree(before[question], after[question], person) }
  }

  claim ruled_mark(rule, codes, code, columns, after, person)
    == ruled_mark(rule, codes, code, columns, before, person)
}

// Two people, in any two batches, get the same mark from a rule if their deciding answers are
// alike.
pub proof fn like_deciders_give_like_marks(
  rule: Rule,
  codes: [Span],
  code: Code,
  columns: [Column],
  marks: [Marks],
  person: Lane64,
  other_columns: [Column],
  other_marks: [Marks],
  other: Lane64,
) {
  require every question: Size {
    if rule.tests(question) {
      question < min(min(columns.size, marks.size), min(other_columns.size, other_marks.size))
        and columns[question][person] == other_columns[question][other]
        and is_missing(marks[question], person) == is_missing(other_marks[question], other)
        and includes(marks[question].answered, person)
          == includes(other_marks[question].answered, other)
    }
  }

  claim ruled_mark(rule, codes, code, columns, marks, person)
    == ruled_mark(rule, codes, code, other_columns, other_marks, other)
}

// `of` reports the mark that a person has.
pub proof fn marks_are_read_back(marks: Marks, person: Lane64, mark: Mark) {
  require has_only(marks, person, mark)

  claim marks.of(person) == mark
}

// A report follows up and lists the marks that README.md says it does, and no others.
pub proof fn the_right_marks_are_reported(marks: Marks, person: Lane64, mark: Mark) {
  require has_only(marks, person, mark)

  claim includes(marks.owed(), person) == (mark is :missed | :invalid)
  claim includes(marks.to_list(), person)
    == (mark is :missed | :invalid | :unexpected | :undecidable)
  claim if includes(marks.to_list(), person) { listed_marks[marks.listed_as(person)] == mark }
}

// The harms that must never happen, whatever the rules are.
pub proof fn nobody_is_wronged(path: Route, codes: [Span], column: Column, person: Lane64) {
  spec judged = judge(path, codes, column)

  // No answer, not even a zero, is reported as skipped, missed or refused.
  claim if column[person] < blank { judged.of(person) is not :skipped | :missed | :refused }

  // A refusal never passes for a blank or an answer, and never sends an interviewer back.
  claim if column[person] == refusal {
    judged.of(person) is not :skipped | :missed | :answered and not includes(judged.owed(), person)
  }

  // A blank never passes for an answer or a refusal, and one that's known to be needed is followed
  // up.
  claim if column[person] == blank { judged.of(person) is :skipped | :missed | :undecidable }
  claim if column[person] == blank and includes(path.applies & ~path.undecidable, person) {
    includes(judged.owed(), person) and includes(judged.to_list(), person)
  }

  // Nobody is blamed, or visited again, over a question that may not have applied.
  claim if includes(path.undecidable, person) {
    judged.of(person) is :undecidable and not includes(judged.owed(), person)
  }
}
