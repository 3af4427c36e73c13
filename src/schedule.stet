// The order in which to mark a batch's questions. Editions mostly share their rules, so one step
// marks a question for everyone whose form has the same rule for it.
part proofs/schedule

import masks { Lane64 }
import ./marks { Column, Marks, People, agree, batch_size, has_only, includes, ruled_mark }
import ./questionnaire { Item, Questionnaire, Rule, asks }
import ./answers { Span }

// For every edition, the steps of a question's deciders come before its own.
pub type Schedule {
  runs: List<Run>,
  audiences: List<List<Size>>,  // each is a set of editions, by their places in the questionnaire
  pub readonly survey: ProofOnly<Questionnaire>,
  drafts: ProofOnly<List<Draft>>,  // one for each step
}
  claim every edition, form in @survey.editions {
    serves(@drafts, edition, form.items, form.items.size)
  }
  claim are_runs_of(@runs, @audiences, @survey, @drafts, @drafts.size)

// Steps in a row that have the same rule, which is worked out once for them all.
type Run { rule: Rule, steps: List<Step>, first: ProofOnly<Size> }

type Step { question: Size, codes: List<Span>, audience: Size }

type Draft { question: Size, rule: Rule, editions: List<Size> }

pub fn Schedule.new(survey: Questionnaire) -> Schedule {
  claim result.survey == survey

  var runs = List<Run>(), audiences = Map<List<Size>, Size>()
  drafts = draft_steps(survey)
  for index, draft in drafts {
    invariant are_runs_of(runs, audiences.keys(), survey, drafts, index)
    invariant every at, entry in audiences.entry_list() { entry.value == at }

    if runs.is_empty() or runs[runs.size - 1].rule != draft.rule {
      runs.push(Run { rule: draft.rule, steps: [], first: proof_only(index) })
    }

    next_audience = audiences.size
    runs[runs.size - 1].steps.push(Step {
      question: draft.question,
      codes: survey.questions[draft.question].codes,
      audience: audiences.get_or_insert(draft.editions, next_audience),
    })
  }

  Schedule {
    runs,
    audiences: audiences.keys(),
    survey: proof_only(survey),
    drafts: proof_only(drafts),
  }
}

fn draft_steps(survey: Questionnaire) -> List<Draft> {
  claim every edition, form in survey.editions {
    serves(result, edition, form.items, form.items.size)
  }

  var drafts = List<Draft>()
  var steps_of = List.filled(survey.questions.size, List<Size>())
  var latest_step_of = List.filled(survey.questions.size, Size(0))
  for edition_index, edition in survey.editions {
    for place, item in edition.items {
      invariant are_listed(steps_of, drafts)
      invariant every done in 0..edition_index {
        serves(drafts, done, survey.editions[done].items, survey.editions[done].items.size)
      }

      invariant every draft in drafts {
        every each in draft.editions { each <= edition_index }
      }

      invariant serves(drafts, edition_index, edition.items, place)
      invariant every step, draft in drafts {
        if draft.editions.has(edition_index) {
          draft.question < latest_step_of.size and latest_step_of[draft.question] == step
        }
      }

      spec before = drafts
      earliest = step_after_deciders(item.rule, latest_step_of)
      edit steps = steps_of[item.question]
      step = steps.first_where(step => step >= earliest and drafts[step].rule == item.rule)
        else drafts.size
      if step == drafts.size {
        steps.push(step)
        drafts.push(Draft { question: item.question, rule: item.rule, editions: [] })
      }

      drafts[step].editions.push(edition_index)
      latest_step_of[item.question] = step
      proof joining_serves_one_more(
        before, drafts, step, edition_index, edition.items, place, survey.questions.size,
      )
      prove every done in 0..edition_index {
        serves(drafts, done, survey.editions[done].items, survey.editions[done].items.size)
      } by {
        joining_leaves_others(
          before,
          drafts,
          step,
          edition_index,
          item,
          done,
          survey.editions[done].items,
        )
      }
    }
  }

  drafts
}

fn step_after_deciders(rule: Rule, step_of: [Size]) -> Size {
  claim every question, step in step_of {
    if rule.tests(question) { step < result }
  }

  var earliest: Size = 0
  for tests in rule.alternatives {
    for each in tests { earliest = max(earliest, step_of[each.decider] + 1) }
  }

  earliest
}

// `by_edition` has the people who had each form, and `columns` their codes.
pub simd fn Schedule.mark_all(
  self,
  by_edition: [People],
  columns: [Column],
  edit all_marks: [Marks],
) {
  claim every person in 0..batch_size {
    every edition, form in @survey.editions {
      if had(by_edition, person, edition) {
        is_marked(@survey, form.items, columns, all_marks, person)
      }
    }
  }

  by_audience = @audiences.map(editions => who_had_any(editions, by_edition))
  for edit question_marks in all_marks { question_marks = Marks {} }

  for index, run in @runs {
    invariant @has_done(first_of(@runs, index, @drafts.size), by_edition, columns, all_marks)

    if run.steps.all(step => by_audience[step.audience] == 0) {
      proof idle_run_changes_nothing(self, index, by_edition, by_audience, columns, all_marks)
      continue
    }

    spec at_start = all_marks
    route = marks.route(run.rule, columns, all_marks)
    for at, step in run.steps {
      invariant @has_done(run.first + at, by_edition, columns, all_marks)
      invariant @keeps_deciders(run.rule, by_edition, at_start, all_marks)

      spec before = all_marks
      prove run.first + at < @drafts.size
        and step.follows(@drafts[run.first + at], @audiences, @survey)
        and @drafts[run.first + at].rule == run.rule
      judged = marks.judge(route, step.codes, columns[step.question])
      prove every person in 0..batch_size {
        has_only(
          judged,
          person,
          ruled_mark(
            run.rule,
            step.codes,
            columns[step.question][person],
            columns,
            at_start,
            person,
          ),
        )
      }

      all_marks[step.question].add(judged, by_audience[step.audience])
      proof batch_takes_step(
        self,
        run.first + at,
        by_edition,
        by_audience[step.audience],
        columns,
        at_start,
        before,
        all_marks,
        judged,
      )
    }
  }

  proof every_step_marks_the_form(self, by_edition, columns, all_marks)
}

inline fn who_had_any(editions: [Size], by_edition: [People]) -> People {
  claim are_those_with(result, editions, by_edition)

  var people: People = 0
  for edition in editions { people |= by_edition[edition] }
  people
}

// Whether a person had this edition of the form, and no other.
pub spec fn had(by_edition: [People], person: Lane64, edition: Int) -> Bool {
  0 <= edition < by_edition.size
    and every index, people in by_edition { includes(people, person) == (index == edition) }
}

// Whether each question on a person's form has the mark that its rule gives, from the marks that
// its deciding questions end up with, and every other question is absent.
pub spec fn is_marked(
  survey: Questionnaire,
  items: [Item],
  columns: [Column],
  all_marks: [Marks],
  person: Lane64,
) -> Bool {
  (every item in items {
    obeys(survey, item.question, item.rule, columns, all_marks, person)
  })
    and every question, each in all_marks {
      asks(items, items.size, question) or has_only(each, person, :absent)
    }
}

spec fn obeys(
  survey: Questionnaire,
  question: Size,
  rule: Rule,
  columns: [Column],
  all_marks: [Marks],
  person: Lane64,
) -> Bool {
  if question >= min(survey.questions.size, min(columns.size, all_marks.size)) { return false }
  (codes, code) = (survey.questions[question].codes, columns[question][person])
  has_only(all_marks[question], person, ruled_mark(rule, codes, code, columns, all_marks, person))
}

// The harm that must never happen. Once an answer is missing, every question down a chain of rules
// is undecidable, however long the chain is, and none of them is owed.
pub proof fn doubt_passes_down(
  survey: Questionnaire,
  items: [Item],
  columns: [Column],
  all_marks: [Marks],
  person: Lane64,
  first: Size,
  chain: [Item],
) {
  require is_marked(survey, items, columns, all_marks, person)
  require first < all_marks.size, all_marks[first].of(person) is :missed | :refused | :invalid
  require every link, item in chain {
    items.has(item) and item.rule.tests(if link == 0 { first } else { chain[link - 1].question })
  }

  claim every item in chain {
    all_marks[item.question].of(person) is :undecidable
      and not includes(all_marks[item.question].owed(), person)
  }

  prove every link in 0..chain.size {
    has_only(all_marks[chain[link].question], person, :undecidable)
  }
}

// Nobody is undecidable, and so let off, without a missing answer to show for it.
pub proof fn doubt_has_a_cause(
  survey: Questionnaire,
  items: [Item],
  columns: [Column],
  all_marks: [Marks],
  person: Lane64,
) {
  require is_marked(survey, items, columns, all_marks, person),
    questionnaire.is_askable(items, all_marks.size)
  require every item in items {
    all_marks[item.question].of(person) is not :missed | :refused | :invalid
  }

  claim every item in items { all_marks[item.question].of(person) is not :undecidable }

  prove every place in 0..items.size {
    not marks.is_missing(all_marks[items[place].question], person)
  } by {
    prove every decider in 0..all_marks.size {
      if items[place].rule.tests(decider) { not marks.is_missing(all_marks[decider], person) }
    }
  }
}
