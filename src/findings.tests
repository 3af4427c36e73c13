import random

test "each person gets the questions that list them, in order" (seed: u64, question_count: u8) {
  var rng = random.new(seed)
  all_marks = List.filled_by(question_count, _ => Marks {
    missed: u64(rng.below(1 << 32)) << 32,
    undecidable: u64(1) << rng.below(64),
    answered: u64.max_value(),
  })

  var findings = Findings(question_count)
  findings.collect(List.filled(question_count, Marks { invalid: u64.max_value() }))
  findings.collect(all_marks)
  for person in 0..marks.batch_size {
    var visited = List<Int>()
    for question in findings.questions(person) { visited.push(question) }
    questions = List.filled_by(question_count, question => question)
    expect visited == questions.filter(each => marks.includes(all_marks[each].to_list(), person))
    expect marks.includes(findings.people, person) == not visited.is_empty()
  }
}
