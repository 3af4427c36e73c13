// Decides what a second visit has to ask one person, from the marks on their form.
import masks { Lane64 }
import ./answers { Code, refusal }
import ./marks { Marks, includes, is_missing }
import ./questionnaire { Item, Question, Rule, is_askable }

pub type Request =
  | ask    // It's owed.
  | maybe  // It may turn out to apply, and would then be owed.

// `marks` are the question's own, and `code` is what it holds.
pub fn request(
  marks: Marks,
  person: Lane64,
  is_open: Bool,
  question: Question,
  code: Code,
) -> Request? {
  claim (result is some(:ask))
    == (is_open and (includes(marks.missed, person) or includes(marks.invalid, person)))
  claim (result is some(:maybe))
    == (is_open
      and result is not some(:ask)
      and code != refusal
      and every span in question.codes { code < span.low or code > span.high })

  if not is_open { return none }
  if includes(marks.owed(), person) { return :ask }
  if code == refusal or question.allows(code) { none } else { :maybe }
}

// Says which of the questions on a person's form are open, so that a visit could change their
// marks. It leaves the other questions' entries alone.
pub fn find_open(items: [Item], all_marks: [Marks], person: Lane64, edit open: [Bool]) {
  proved require is_askable(items, open.size)
  claim every item in items { is_open_by_rule(item, all_marks, person, open) }

  for place, item in items {
    invariant every done in 0..place { is_open_by_rule(items[done], all_marks, person, open) }

    own = all_marks[item.question]
    open[item.question] = includes(own.owed(), person)
      or (includes(own.undecidable, person) and can_be_decided(item.rule, all_marks, person, open))
  }
}

// Whether all of a rule's missing deciders are open.
fn can_be_decided(rule: Rule, all_marks: [Marks], person: Lane64, open: [Bool]) -> Bool {
  claim result == has_open_deciders(rule, all_marks, person, open)

  rule.alternatives.all(tests => {
    tests.all(each => open[each.decider] or not includes(all_marks[each.decider].missing(), person))
  })
}

// A question is open if it's owed, or if it's undecidable and all its missing deciders are open.
pub spec fn is_open_by_rule(item: Item, all_marks: [Marks], person: Lane64, open: [Bool]) -> Bool {
  own = all_marks.get(item.question) else return false
  open.get(item.question)
    == (includes(own.missed, person)
      or includes(own.invalid, person)
      or (includes(own.undecidable, person)
        and has_open_deciders(item.rule, all_marks, person, open)))
}

spec fn has_open_deciders(rule: Rule, all_marks: [Marks], person: Lane64, open: [Bool]) -> Bool {
  every decider: Size {
    if rule.tests(decider) and open.get(decider) != true {
      decider < all_marks.size and not is_missing(all_marks[decider], person)
    }
  }
}
