// Why a schedule marks each edition's form as if it were gone through alone.
part of schedule

// Whether an edition has one step for each of its first `count` items and no others, and the steps
// of a question's deciders come before its own.
spec fn serves(drafts: [Draft], edition: Size, items: [Item], count: Int) -> Bool {
  opaque

  (every draft in drafts {
    if draft.editions.has(edition) {
      any place, item in items { place < count and draft.is_for(item) }
    }
  })
    and (every place, item in items {
      if place < count {
        any draft in drafts { draft.editions.has(edition) and draft.is_for(item) }
      }
    })
    and is_ordered(drafts, edition)
}

spec fn Draft.is_for(self, item: Item) -> Bool { @question == item.question and @rule == item.rule }

spec fn is_ordered(drafts: [Draft], edition: Size) -> Bool {
  every step, draft in drafts {
    every later in step..drafts.size {
      if draft.editions.has(edition) and drafts[later].editions.has(edition) {
        not draft.rule.tests(drafts[later].question)
          and (later == step or drafts[later].question != draft.question)
      }
    }
  }
}

spec fn are_listed(steps_of: [List<Size>], drafts: [Draft]) -> Bool {
  every question, steps in steps_of {
    every step in steps { step < drafts.size and drafts[step].question == question }
  }
}

// Whether the only change is that the edition has joined a step for this item, which may be new.
spec fn is_joined(before: [Draft], after: [Draft], step: Size, edition: Size, item: Item) -> Bool {
  step <= before.size
    and after.size == max(before.size, step + 1)
    and after[step].is_for(item)
    and (every other, draft in before { other == step or after[other] == draft })
    and (step == before.size or before[step].is_for(item))
    and every each: Size {
      after[step].editions.has(each)
        == (each == edition or (step < before.size and before[step].editions.has(each)))
    }
}

proof fn joining_serves_one_more(
  before: [Draft],
  after: [Draft],
  step: Size,
  edition: Size,
  items: [Item],
  place: Size,
  question_count: Int,
) {
  require place < items.size, questionnaire.is_askable(items, question_count)
  require serves(before, edition, items, place),
    is_joined(before, after, step, edition, items[place])
  require every other, draft in before {
    if draft.editions.has(edition) and items[place].rule.tests(draft.question) { other < step }
  }

  claim serves(after, edition, items, place + 1)
  claim every draft in before {
    if draft.editions.has(edition) { draft.question != items[place].question }
  }
}

proof fn joining_leaves_others(
  before: [Draft],
  after: [Draft],
  step: Size,
  edition: Size,
  item: Item,
  other: Size,
  items: [Item],
) {
  require other != edition,
    serves(before, other, items, items.size),
    is_joined(before, after, step, edition, item)

  claim serves(after, other, items, items.size)
}

// Whether the runs have a step for each of the first `count` drafts, in order.
spec fn are_runs_of(
  runs: [Run],
  audiences: [List<Size>],
  survey: Questionnaire,
  drafts: [Draft],
  count: Int,
) -> Bool {
  first_of(runs, 0, count) == 0 and every index, run in runs {
    first_of(runs, index + 1, count) == run.first + run.steps.size
      and run.first + run.steps.size <= drafts.size
      and every at, step in run.steps {
        step.follows(drafts[run.first + at], audiences, survey)
          and drafts[run.first + at].rule == run.rule
      }
  }
}

spec fn first_of(runs: [Run], index: Int, count: Int) -> Int {
  if 0 <= index < runs.size { runs[index].first } else { count }
}

spec fn Step.follows(self, draft: Draft, audiences: [List<Size>], survey: Questionnaire) -> Bool {
  @question == draft.question
    and @question < survey.questions.size
    and @codes == survey.questions[@question].codes
    and @audience < audiences.size
    and audiences[@audience] == draft.editions
}

// Whether a person's marks are those of the first `count` steps that are for their edition.
spec fn is_done(
  survey: Questionnaire,
  drafts: [Draft],
  count: Int,
  edition: Size,
  columns: [Column],
  all_marks: [Marks],
  person: Lane64,
) -> Bool {
  opaque

  (every step, draft in drafts {
    if step < count and draft.editions.has(edition) {
      obeys(survey, draft.question, draft.rule, columns, all_marks, person)
    }
  })
    and every question, each in all_marks {
      has_only(each, person, :absent) or any step, draft in drafts {
        step < count and draft.editions.has(edition) and draft.question == question
      }
    }
}

spec fn Schedule.has_done(
  self,
  count: Int,
  by_edition: [People],
  columns: [Column],
  all_marks: [Marks],
) -> Bool {
  every person in 0..batch_size {
    every edition in 0..@survey.editions.size {
      if had(by_edition, person, edition) {
        is_done(@survey, @drafts, count, edition, columns, all_marks, person)
      }
    }
  }
}

spec fn deciders_agree(rule: Rule, before: [Marks], after: [Marks], person: Lane64) -> Bool {
  after.size == before.size and every question in 0..after.size {
    if rule.tests(question) { agree(before[question], after[question], person) }
  }
}

spec fn Schedule.keeps_deciders(
  self,
  rule: Rule,
  by_edition: [People],
  before: [Marks],
  after: [Marks],
) -> Bool {
  every person in 0..batch_size {
    every edition in 0..@survey.editions.size {
      if had(by_edition, person, edition) { deciders_agree(rule, before, after, person) }
    }
  }
}

spec fn are_those_with(people: People, editions: [Size], by_edition: [People]) -> Bool {
  every person in 0..batch_size {
    includes(people, person) == any edition in editions {
      edition < by_edition.size and includes(by_edition[edition], person)
    }
  }
}

// The step was `judged` by the marks that there were at the start of its run.
proof fn batch_takes_step(
  schedule: Schedule,
  step: Int,
  by_edition: [People],
  audience: People,
  columns: [Column],
  at_start: [Marks],
  before: [Marks],
  after: [Marks],
  judged: Marks,
) {
  require 0 <= step < schedule.drafts.size

  spec question = schedule.drafts[step].question
  spec rule = schedule.drafts[step].rule

  require question < schedule.survey.questions.size,
    question < columns.size,
    question < before.size,
    after.size == before.size

  spec codes = schedule.survey.questions[question].codes

  require are_those_with(audience, schedule.drafts[step].editions, by_edition)
  require schedule.has_done(step, by_edition, columns, before)
  require schedule.keeps_deciders(rule, by_edition, at_start, before)
  require every person in 0..batch_size {
    has_only(
      judged,
      person,
      ruled_mark(rule, codes, columns[question][person], columns, at_start, person),
    )
  }

  require every other in 0..after.size { other == question or after[other] == before[other] }
  require marks.is_added(before[question], judged, audience, after[question])

  claim schedule.has_done(step + 1, by_edition, columns, after)
  claim schedule.keeps_deciders(rule, by_edition, at_start, after)

  prove every person in 0..batch_size {
    every edition in 0..schedule.survey.editions.size {
      if had(by_edition, person, edition) {
        is_done(schedule.survey, schedule.drafts, step + 1, edition, columns, after, person)
          and deciders_agree(rule, at_start, after, person)
      }
    }
  } by {
    marks.only_deciders_matter(
      rule,
      codes,
      columns[question][person],
      columns,
      at_start,
      before,
      person,
    )
    person_takes_step(
      schedule.survey, schedule.drafts, step, edition, columns, before, after, judged, person,
    )
  }
}

proof fn person_takes_step(
  survey: Questionnaire,
  drafts: [Draft],
  step: Int,
  edition: Size,
  columns: [Column],
  before: [Marks],
  after: [Marks],
  judged: Marks,
  person: Lane64,
) {
  require 0 <= step < drafts.size, edition < survey.editions.size
  require serves(
    drafts,
    edition,
    survey.editions[edition].items,
    survey.editions[edition].items.size,
  )
  require is_done(survey, drafts, step, edition, columns, before, person)

  spec question = drafts[step].question
  spec rule = drafts[step].rule

  require question < survey.questions.size,
    question < columns.size,
    question < before.size,
    after.size == before.size
  require has_only(
    judged,
    person,
    ruled_mark(
      rule,
      survey.questions[question].codes,
      columns[question][person],
      columns,
      before,
      person,
    ),
  )
  require every other in 0..after.size { other == question or after[other] == before[other] }
  require if not drafts[step].editions.has(edition) {
    agree(after[question], before[question], person)
  } else if has_only(before[question], person, :absent) {
    agree(after[question], judged, person)
  }

  claim is_done(survey, drafts, step + 1, edition, columns, after, person)
  claim deciders_agree(rule, before, after, person)

  prove is_ordered(drafts, edition)
  prove if drafts[step].editions.has(edition) { has_only(before[question], person, :absent) }
  prove every done in 0..step + 1 {
    if drafts[done].editions.has(edition) {
      obeys(survey, drafts[done].question, drafts[done].rule, columns, after, person)
    }
  } by {
    draft = drafts[done]
    marks.only_deciders_matter(
      draft.rule,
      survey.questions[draft.question].codes,
      columns[draft.question][person],
      columns,
      before,
      after,
      person,
    )
  }
}

proof fn idle_run_changes_nothing(
  schedule: Schedule,
  index: Size,
  by_edition: [People],
  by_audience: [People],
  columns: [Column],
  all_marks: [Marks],
) {
  require index < schedule.runs.size, by_audience.size == schedule.audiences.size

  spec run = schedule.runs[index]

  require every step in run.steps {
    step.audience < by_audience.size and by_audience[step.audience] == 0
  }

  require every audience, editions in schedule.audiences {
    are_those_with(by_audience[audience], editions, by_edition)
  }

  require schedule.has_done(run.first, by_edition, columns, all_marks)

  claim schedule.has_done(run.first + run.steps.size, by_edition, columns, all_marks)

  prove every person in 0..batch_size {
    every edition in 0..schedule.survey.editions.size {
      if had(by_edition, person, edition) {
        every step in run.first..run.first + run.steps.size {
          not includes(by_audience[run.steps[step - run.first].audience], person)
            and not schedule.drafts[step].editions.has(edition)
        }
      }
    }
  }
}

proof fn every_step_marks_the_form(
  schedule: Schedule,
  by_edition: [People],
  columns: [Column],
  all_marks: [Marks],
) {
  require schedule.has_done(schedule.drafts.size, by_edition, columns, all_marks)

  claim every person in 0..batch_size {
    every edition, form in schedule.survey.editions {
      if had(by_edition, person, edition) {
        is_marked(schedule.survey, form.items, columns, all_marks, person)
      }
    }
  }
}
