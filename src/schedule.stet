// The order in which to mark a batch's questions. Editions mostly share their rules, so one step
// marks a question for everyone whose form has the same rule for it.
import ./marks { Column, Marks, People }
import ./questionnaire { Questionnaire, Rule }
import ./answers { Span }

// For every edition, the steps of a question's deciders come before its own.
pub type Schedule {
  runs: List<Run>,
  audiences: List<List<Size>>,  // each is a set of editions, by their places in the questionnaire
}

// Steps in a row that have the same rule, which is worked out once for them all.
type Run { rule: Rule, steps: List<Step> }

type Step { question: Size, codes: List<Span>, audience: Size }

type Draft { question: Size, rule: read Rule, editions: List<Size> }

pub fn Schedule.new(survey: Questionnaire) -> Schedule {
  var runs = List<Run>(), audiences = Map<List<Size>, Size>()
  for draft in draft_steps(survey) {
    if runs.is_empty() or runs[runs.size - 1].rule != draft.rule {
      runs.push(Run { rule: draft.rule, steps: [] })
    }

    next_audience = audiences.size
    runs[runs.size - 1].steps.push(Step {
      question: draft.question,
      codes: survey.questions[draft.question].codes,
      audience: audiences.get_or_insert(draft.editions, next_audience),
    })
  }

  Schedule { runs, audiences: audiences.keys() }
}

fn draft_steps(survey: Questionnaire) -> List<Draft> {
  var drafts = List<Draft>()
  var steps_of = List.filled(survey.questions.size, List<Size>())
  var latest_step_of = List.filled(survey.questions.size, Size(0))
  for edition_index, edition in survey.editions {
    for item in edition.items {
      var earliest: Size = 0
      for tests in item.rule.alternatives {
        for each in tests { earliest = max(earliest, latest_step_of[each.decider] + 1) }
      }

      edit steps = steps_of[item.question]
      step = steps.first_where(step => step >= earliest and drafts[step].rule == item.rule)
        else drafts.size
      if step == drafts.size {
        steps.push(step)
        drafts.push(Draft { question: item.question, rule: item.rule, editions: [] })
      }

      drafts[step].editions.push(edition_index)
      latest_step_of[item.question] = step
    }
  }

  drafts
}

// `by_edition` has the people who had each form, and `columns` their codes.
pub simd fn Schedule.mark_all(
  self,
  by_edition: [People],
  columns: [Column],
  edit all_marks: [Marks],
) {
  by_audience = @audiences.map(editions => editions.sum(edition => by_edition[edition]))
  for edit question_marks in all_marks { question_marks = Marks {} }
  for run in @runs {
    if run.steps.all(step => by_audience[step.audience] == 0) { continue }
    route = marks.route(run.rule, columns, all_marks)
    for step in run.steps {
      judged = marks.judge(route, step.codes, columns[step.question])
      all_marks[step.question].add(judged, by_audience[step.audience])
    }
  }
}
