// The order in which to mark a batch's questions. Editions mostly share their rules, so one step
// marks a question for everyone whose form has the same rule for it.
part proofs/schedule

import ./marks { Column, Marks, People }
import ./questionnaire { Item, Questionnaire, Rule, asks }
import ./answers { Span }

// For every edition, the steps of a question's deciders come before its own.
pub type Schedule {
  runs: List<Run>,
  audiences: List<List<Size>>,  // each is a set of editions, by their places in the questionnaire
  pub readonly survey: ProofOnly<Questionnaire>,
  drafts: ProofOnly<List<Draft>>,  // one for each step
}
  claim every edition, form in @survey.editions {
    serves(@drafts, edition, form.items, form.items.size)
  }
  claim are_runs_of(@runs, @audiences, @survey, @drafts, @drafts.size)

// Steps in a row that have the same rule, which is worked out once for them all.
type Run { rule: Rule, steps: List<Step>, first: ProofOnly<Size> }

type Step { question: Size, codes: List<Span>, audience: Size }

type Draft { question: Size, rule: Rule, editions: List<Size> }

pub fn Schedule.new(survey: Questionnaire) -> Schedule {
  claim result.survey == survey

  var runs = List<Run>(), audiences = Map<List<Size>, Size>()
  drafts = draft_steps(survey)
  for index, draft in drafts {
    invariant are_runs_of(runs, audiences.keys(), survey, drafts, index)
    invariant every at, entry in audiences.entry_list() { entry.value == at }

    if runs.is_empty() or runs[runs.size - 1].rule != draft.rule {
      runs.push(Run { rule: draft.rule, steps: [], first: proof_only(index) })
    }

    next_audience = audiences.size
    runs[runs.size - 1].steps.push(Step {
      question: draft.question,
      codes: survey.questions[draft.question].codes,
      audience: audiences.get_or_insert(draft.editions, next_audience),
    })
  }

  Schedule {
    runs,
    audiences: audiences.keys(),
    survey: proof_only(survey),
    drafts: proof_only(drafts),
  }
}

fn draft_steps(survey: Questionnaire) -> List<Draft> {
  claim every edition, form in survey.editions {
    serves(result, edition, form.items, form.items.size)
  }

  var drafts = List<Draft>()
  var steps_of = List.filled(survey.questions.size, List<Size>())
  var latest_step_of = List.filled(survey.questions.size, Size(0))
  for edition_index, edition in survey.editions {
    invariant are_listed(steps_of, drafts)
    invariant every done in 0..edition_index {
      serves(drafts, done, survey.editions[done].items, survey.editions[done].items.size)
    }

    invariant every draft in drafts {
      every each in draft.editions { each < edition_index }
    }

    for place, item in edition.items {
      invariant are_listed(steps_of, drafts)
      invariant every done in 0..edition_index {
        serves(drafts, done, survey.editions[done].items, survey.editions[done].items.size)
      }

      invariant every draft in drafts {
        every each in draft.editions { each <= edition_index }
      }

      invariant serves(drafts, edition_index, edition.items, place)
      invariant every step, draft in drafts {
        if draft.editions.has(edition_index) {
          draft.question < latest_step_of.size and latest_step_of[draft.question] == step
        }
      }

      spec before = drafts
      earliest = step_after_deciders(item.rule, latest_step_of)
      edit steps = steps_of[item.question]
      step = steps.first_where(step => step >= earliest and drafts[step].rule == item.rule)
        else drafts.size
      if step == drafts.size {
        steps.push(step)
        drafts.push(Draft { question: item.question, rule: item.rule, editions: [] })
      }

      drafts[step].editions.push(edition_index)
      latest_step_of[item.question] = step
      prove is_joined(before, drafts, step, edition_index, item)
      proof joining_serves_one_more(
        before, drafts, step, edition_index, edition.items, place, survey.questions.size,
      )
      prove every done in 0..edition_index {
        serves(drafts, done, survey.editions[done].items, survey.editions[done].items.size)
      } by {
        joining_leaves_others(
          before,
          drafts,
          step,
          edition_index,
          item,
          done,
          survey.editions[done].items,
        )
      }
    }
  }

  drafts
}

fn step_after_deciders(rule: Rule, step_of: [Size]) -> Size {
  claim every question, step in step_of {
    if rule.tests(question) { step < result }
  }

  var earliest: Size = 0
  for tests in rule.alternatives {
    for each in tests { earliest = max(earliest, step_of[each.decider] + 1) }
  }

  earliest
}

// `by_edition` has the people who had each form, and `columns` their codes.
pub simd fn Schedule.mark_all(
  self,
  by_edition: [People],
  columns: [Column],
  edit all_marks: [Marks],
) {
  by_audience = @audiences.map(editions => editions.sum(edition => by_edition[edition]))
  for edit question_marks in all_marks { question_marks = Marks {} }
  for run in @runs {
    if run.steps.all(step => by_audience[step.audience] == 0) { continue }
    route = marks.route(run.rule, columns, all_marks)
    for step in run.steps {
      judged = marks.judge(route, step.codes, columns[step.question])
      all_marks[step.question].add(judged, by_audience[step.audience])
    }
  }
}
