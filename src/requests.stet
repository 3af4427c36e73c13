// Decides what a second visit has to ask one person, from the marks on their form.
import masks { Lane64 }
import ./answers { Code, Span, refusal }
import ./marks { Marks, includes }
import ./questionnaire { Item, Rule }

pub type Request =
  | ask    // It's owed.
  | maybe  // It may turn out to apply, and would then be owed.

// `codes` are the answers that the question allows, and `code` is what it holds.
pub fn request(marks: Marks, person: Lane64, is_open: Bool, codes: [Span], code: Code) -> Request? {
  if not is_open { return none }
  if includes(marks.owed(), person) { return :ask }
  if code == refusal or codes.any(span => span.has(code)) { none } else { :maybe }
}

// Says which of the questions on a person's form are open, so that a visit could change their
// marks. It leaves the other questions' entries alone.
pub fn find_open(items: [Item], all_marks: [Marks], person: Lane64, edit open: [Bool]) {
  for item in items {
    own = all_marks[item.question]
    open[item.question] = includes(own.owed(), person)
      or (includes(own.undecidable, person) and can_be_decided(item.rule, all_marks, person, open))
  }
}

// Whether all of a rule's missing deciders are open.
fn can_be_decided(rule: Rule, all_marks: [Marks], person: Lane64, open: [Bool]) -> Bool {
  rule.alternatives.all(tests => {
    tests.all(each => open[each.decider] or not includes(all_marks[each.decider].missing(), person))
  })
}
