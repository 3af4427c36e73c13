const questions = "question a 0..9\nquestion b 0..9\nquestion c 0..9\n"

// Each step's question, and the editions that it's for. A bar comes between runs.
fn steps(editions: Str) -> Text {
  survey = questionnaire.parse(questions + editions.replace(";", "\n"))
  schedule = Schedule(survey)
  schedule.runs
    .map(run => {
      run.steps
        .map(step => "{survey.questions[step.question].name}{schedule.audiences[step.audience]}")
        .join(" ")
    })
    .join(" | ")
}

test "editions share the steps of a rule, wherever they ask it" {
  expect steps("edition 1; a; b if a = 1; c if a = 1; edition 2; a; c if a = 1; b if a = 1")
    == "a[0, 1] | b[0, 1] c[0, 1]"
}

test "a step isn't shared if an edition's decider is only marked after it" {
  expect steps("edition 1; a; b if a = 1; edition 2; c; a if c = 1; b if a = 1")
    == "a[0] | b[0] | c[1] | a[1] | b[1]"
}
