// Why one round of `visits` and `merge` is enough. Nothing here is built.
import masks { Lane64 }
import ./answers { Code, blank, refusal }
import ./marks { Column, Mark, Marks, has_only, includes }
import ./merger
import ./questionnaire { Item, Questionnaire, is_askable }
import ./requests
import ./schedule { is_marked }

// A person's place in a batch, with the batch's codes and marks.
pub data Form { columns: List<Column>, marks: List<Marks>, person: Lane64 }

spec fn Form.code(self, question: Int) -> Code {
  if @columns.get(question) is some(column) { column[@person] } else { blank }
}

spec fn Form.mark(self, question: Int) -> Mark {
  if @marks.get(question) is some(own) { own.of(@person) } else { :absent }
}

// One person's form before a second visit, and after it's merged in. `items` are their edition's.
// `open` has an entry for each question, and so has `second`, which is what the visit stored.
pub data Round {
  survey: Questionnaire,
  items: List<Item>,
  first: Form,
  open: List<Bool>,
  second: List<Code>,
  merged: Form,
}

// Whether the marks, the open questions and the merged codes are as the program is proved to make
// them.
spec fn Round.is_worked_out(self) -> Bool {
  is_askable(@items, @survey.questions.size)
    and is_marked(@survey, @items, @first.columns, @first.marks, @first.person)
    and is_marked(@survey, @items, @merged.columns, @merged.marks, @merged.person)
    and every item in @items {
      requests.is_open_by_rule(item, @first.marks, @first.person, @open)
        and @is_merged(item.question)
    }
}

spec fn Round.is_merged(self, question: Size) -> Bool {
  declared = @survey.questions.get(question) else return false
  given = @second.get(question) else return false
  @merged.code(question) == merger.better(declared, @first.code(question), given)
}

// Whether the visit stored a valid code or a refusal if the question was listed and turned out to
// apply, and otherwise nothing.
spec fn Round.follows_list(self, question: Size) -> Bool {
  declared = @survey.questions.get(question) else return false
  given = @second.get(question) else return false
  own = @first.marks.get(question) else return false
  request =
    requests.request(own, @first.person, @is_open(question), declared, @first.code(question))
  if request is none or @merged.mark(question) is :skipped | :unexpected | :undecidable {
    return given == blank
  }

  given == refusal or any span in declared.codes { span.low <= given <= span.high }
}

spec fn Round.is_open(self, question: Int) -> Bool { @open.get(question) == true }

spec fn Round.is_unchanged(self, question: Int) -> Bool {
  @merged.code(question) == @first.code(question)
    and @merged.mark(question) == @first.mark(question)
}

// The harm that must never happen is a third visit, after the interviewer did all that was listed.
pub proof fn one_visit_is_enough(round: Round) {
  require round.is_worked_out(), every item in round.items { round.follows_list(item.question) }

  claim every each in round.merged.marks { not includes(each.owed(), round.merged.person) }

  only_open_questions_change(round, round.items.size)
}

proof fn only_open_questions_change(round: Round, count: Size) {
  require round.is_worked_out(), every item in round.items { round.follows_list(item.question) }
  require count <= round.items.size
  decreases count

  claim every place in 0..count {
    round.is_open(round.items[place].question) or round.is_unchanged(round.items[place].question)
  }

  if count > 0 {
    only_open_questions_change(round, count - 1)
    item = round.items[count - 1]
    if not round.is_open(item.question) { closed_question_stays(round, item) }
  }
}

// Either none of its deciders is open, or one that's missing stays missing.
proof fn closed_question_stays(round: Round, item: Item) {
  require round.is_worked_out(), round.items.has(item), round.follows_list(item.question)
  require not round.is_open(item.question)
  require every decider: Size {
    if item.rule.tests(decider) { round.is_open(decider) or round.is_unchanged(decider) }
  }

  claim round.is_unchanged(item.question)

  (first, merged) = (round.first, round.merged)
  prove merged.code(item.question) == first.code(item.question)
  prove every decider: Size {
    if item.rule.tests(decider) {
      decider < first.marks.size
        and decider < merged.marks.size
        and decider < first.columns.size
        and decider < merged.columns.size
        and has_only(first.marks[decider], first.person, first.mark(decider))
        and has_only(merged.marks[decider], merged.person, merged.mark(decider))
        and (not round.is_open(decider) or marks.is_missing(first.marks[decider], first.person))
    }
  }

  if first.mark(item.question) is :undecidable {
    prove any decider in 0..first.marks.size {
      item.rule.tests(decider)
        and not round.is_open(decider)
        and marks.is_missing(first.marks[decider], first.person)
    }

    prove every decider in 0..first.marks.size {
      if item.rule.tests(decider)
          and not round.is_open(decider)
          and marks.is_missing(first.marks[decider], first.person) {
        decider < merged.marks.size and marks.is_missing(merged.marks[decider], merged.person)
      }
    }
  } else {
    prove every decider: Size {
      if item.rule.tests(decider) { not round.is_open(decider) }
    }

    marks.like_deciders_give_like_marks(
      item.rule,
      round.survey.questions[item.question].codes,
      first.code(item.question),
      first.columns,
      first.marks,
      first.person,
      merged.columns,
      merged.marks,
      merged.person,
    )
  }
}
