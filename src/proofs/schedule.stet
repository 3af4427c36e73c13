// Why a schedule marks each edition's form as if it were gone through alone.
part of schedule

// Whether an edition has one step for each of its first `count` items and no others, and the steps
// of a question's deciders come before its own.
spec fn serves(drafts: [Draft], edition: Size, items: [Item], count: Int) -> Bool {
  opaque

  (every draft in drafts {
    if draft.editions.has(edition) {
      any place, item in items { place < count and draft.is_for(item) }
    }
  })
    and (every place, item in items {
      if place < count {
        any draft in drafts { draft.editions.has(edition) and draft.is_for(item) }
      }
    })
    and is_ordered(drafts, edition)
}

spec fn Draft.is_for(self, item: Item) -> Bool { @question == item.question and @rule == item.rule }

spec fn is_ordered(drafts: [Draft], edition: Size) -> Bool {
  every step, draft in drafts {
    every later in step..drafts.size {
      if draft.editions.has(edition) and drafts[later].editions.has(edition) {
        not draft.rule.tests(drafts[later].question)
          and (later == step or drafts[later].question != draft.question)
      }
    }
  }
}

spec fn are_listed(steps_of: [List<Size>], drafts: [Draft]) -> Bool {
  every question, steps in steps_of {
    every step in steps { step < drafts.size and drafts[step].question == question }
  }
}

// Whether the only change is that the edition has joined a step for this item, which may be new.
spec fn is_joined(before: [Draft], after: [Draft], step: Size, edition: Size, item: Item) -> Bool {
  step <= before.size
    and after.size == max(before.size, step + 1)
    and after[step].is_for(item)
    and (every other, draft in before { other == step or after[other] == draft })
    and (step == before.size or before[step].is_for(item))
    and every each: Size {
      after[step].editions.has(each)
        == (each == edition or (step < before.size and before[step].editions.has(each)))
    }
}

proof fn joining_serves_one_more(
  before: [Draft],
  after: [Draft],
  step: Size,
  edition: Size,
  items: [Item],
  place: Size,
  question_count: Int,
) {
  require place < items.size, questionnaire.is_askable(items, question_count)
  require serves(before, edition, items, place),
    is_joined(before, after, step, edition, items[place])
  require every other, draft in before {
    if draft.editions.has(edition) and items[place].rule.tests(draft.question) { other < step }
  }

  claim serves(after, edition, items, place + 1)
  claim every draft in before {
    if draft.editions.has(edition) { draft.question != items[place].question }
  }

  item = items[place]
  prove not item.rule.tests(item.question)
  prove every draft in before {
    if draft.editions.has(edition) {
      draft.question != item.question and not draft.rule.tests(item.question)
    }
  }

  prove is_ordered(after, edition)
}

proof fn joining_leaves_others(
  before: [Draft],
  after: [Draft],
  step: Size,
  edition: Size,
  item: Item,
  other: Size,
  items: [Item],
) {
  require other != edition,
    serves(before, other, items, items.size),
    is_joined(before, after, step, edition, item)

  claim serves(after, other, items, items.size)

  prove every at, draft in before {
    after[at].question == draft.question
      and after[at].rule == draft.rule
      and after[at].editions.has(other) == draft.editions.has(other)
  }
}

// Whether the runs have a step for each of the first `count` drafts, in order.
spec fn are_runs_of(
  runs: [Run],
  audiences: [List<Size>],
  survey: Questionnaire,
  drafts: [Draft],
  count: Int,
) -> Bool {
  first_of(runs, 0, count) == 0 and every index, run in runs {
    first_of(runs, index + 1, count) == run.first + run.steps.size
      and run.first + run.steps.size <= drafts.size
      and every at, step in run.steps {
        step.follows(drafts[run.first + at], audiences, survey)
          and drafts[run.first + at].rule == run.rule
      }
  }
}

spec fn first_of(runs: [Run], index: Int, count: Int) -> Int {
  if 0 <= index < runs.size { runs[index].first } else { count }
}

spec fn Step.follows(self, draft: Draft, audiences: [List<Size>], survey: Questionnaire) -> Bool {
  @question == draft.question
    and @question < survey.questions.size
    and @codes == survey.questions[@question].codes
    and @audience < audiences.size
    and audiences[@audience] == draft.editions
}
