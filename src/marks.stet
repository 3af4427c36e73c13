// Decides what became of a question: whether it was answered, refused, missed, skipped and so on.
// It judges 64 people at once, with one bit of a word for each.
import masks { Lane64 }
import ./answers { Code, Span, blank, refusal }
import ./questionnaire { Rule, Test }

pub type Mark =
  | answered     // It applies, and has one of the question's codes.
  | refused      // It applies, and the person wouldn't say.
  | missed       // It applies, and nothing was stored.
  | invalid      // It applies, and has a number that isn't one of its codes.
  | skipped      // It doesn't apply, and nothing was stored.
  | unexpected   // It doesn't apply, but has an answer or a refusal.
  | undecidable  // A deciding answer is missing, so nobody can say whether it applies.
  | absent       // It isn't on this person's edition of the form.

pub const batch_size = 64

// A set of the people in a batch, with a bit for each.
pub type People = u64

// One question's code for each person in a batch.
pub type Column = [Code; batch_size]

// Who has each mark for one question. It's absent for anyone who's in none of these.
pub data Marks {
  answered: People = 0,
  refused: People = 0,
  missed: People = 0,
  invalid: People = 0,
  skipped: People = 0,
  unexpected: People = 0,
  undecidable: People = 0,
}

pub inline fn includes(people: People, person: Lane64) -> Bool { (people >> person) & 1 == 1 }

pub inline fn Marks.of(self, person: Lane64) -> Mark {
  if includes(@answered, person) { return :answered }
  if includes(@skipped, person) { return :skipped }
  if includes(@refused, person) { return :refused }
  if includes(@missed, person) { return :missed }
  if includes(@invalid, person) { return :invalid }
  if includes(@unexpected, person) { return :unexpected }
  if includes(@undecidable, person) { :undecidable } else { :absent }
}

// Takes the marks of `people` from `other`. They mustn't have any here yet.
pub inline fn Marks.add(edit self, other: Marks, people: People) {
  @answered |= other.answered & people
  @refused |= other.refused & people
  @missed |= other.missed & people
  @invalid |= other.invalid & people
  @skipped |= other.skipped & people
  @unexpected |= other.unexpected & people
  @undecidable |= other.undecidable & people
}

// The people whose answer can't decide a later question. One that was properly skipped isn't
// missing: it's known to have no answer, so it fails every test.
inline fn Marks.missing(self) -> People { @refused | @missed | @invalid | @undecidable }

// The people whose households need another visit for this question.
pub inline fn Marks.owed(self) -> People { @missed | @invalid }

// The people for whom a report lists this question.
pub inline fn Marks.to_list(self) -> People { @owed() | @unexpected | @undecidable }

// Who a question applies to. For those who are `undecidable`, `applies` means nothing.
pub data Route { applies: People, undecidable: People }

// `columns` and `marks` have an entry for each question, and the deciding ones are already marked.
pub inline fn route(rule: Rule, columns: [Column], marks: [Marks]) -> Route {
  var applies: People = 0, undecidable: People = 0
  for tests in rule.alternatives {
    var pass_all = u64.max_value()
    for each_test in tests {
      pass_all &= who_passes(each_test, columns[each_test.decider], marks[each_test.decider])
      undecidable |= marks[each_test.decider].missing()
    }

    applies |= pass_all
  }

  Route { applies, undecidable }
}

inline fn who_passes(comparison: Test, column: Column, marks: Marks) -> People {
  inside = who_is_within(comparison.spans, column)
  marks.answered & if comparison.is_negated { ~inside } else { inside }
}

inline fn who_is_within(spans: [Span], column: Column) -> People {
  var people: People = 0
  for span in spans {
    (low, high) = (span.low, span.high)
    people |= masks.bitmask_x64(person => (low <= column[person]) & (column[person] <= high))
  }

  people
}

// `codes` are the answers that the question allows.
pub inline fn judge(path: Route, codes: [Span], column: Column) -> Marks {
  empty = masks.bitmask_x64(person => column[person] == blank)
  refusing = masks.bitmask_x64(person => column[person] == refusal)
  allowed = who_is_within(codes, column)
  asked = path.applies & ~path.undecidable
  not_asked = ~path.applies & ~path.undecidable
  Marks {
    answered: asked & allowed,
    refused: asked & refusing,
    missed: asked & empty,
    invalid: asked & ~(allowed | refusing | empty),
    skipped: not_asked & empty,
    unexpected: not_asked & ~empty,
    undecidable: path.undecidable,
  }
}
