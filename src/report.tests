import random
import tasks
import ./driver
import ./questionnaire

// Checks a person who missed every question but the first, in memory that's in proportion to the
// questionnaire. Returns the number of lines in the report.
fn count_findings(name_sizes: [Int]) -> Int {
  names = List.filled_by(name_sizes.size, index => "q{index}".pad_end(name_sizes[index], 'x'))
  text = names.map(name => "question {name} 1\n").join("") + "edition 0\n" + names[1..].join("\n")
  plan = Plan(questionnaire.parse(text))
  record = List.filled(8 + (names.size - 1).ceil_div(8), u8(0))
  (lines, _) = tasks.isolated(limits: tasks.Limits { memory: (2 << 20) + 100 * text.size }, () => {
    var checker = Checker(plan)
    driver.run(edit checker, record, batches.piece_sizes(plan.codec))
  })

  lines.count(byte => byte == '\n')
}

test "one long name doesn't take room in every other question's line" {
  expect count_findings([20_000] + List.filled(2000, 0)) == 2000
}

test "nor does any mix of names take memory out of proportion" (seed: u64) {
  var rng = random.new(seed)
  var name_sizes = List.filled_by(1 + rng.below(1000), _ => Int(rng.below(64)))
  for _ in 0..rng.below(5) { name_sizes[rng.below(name_sizes.size)] = rng.below(50_000) }
  expect count_findings(name_sizes) == name_sizes.size - 1
}
