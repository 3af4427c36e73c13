import random
import ./driver
import ./model
import ./pieces { Sizes }
import ./questionnaire

test "records come back in the order of the input, whichever cores had them" (seed: u64) {
  census = model.any_census(seed)
  plan = Plan(questionnaire.parse(census.questionnaire()))
  selection = each(Selection.every_record, :owing)
  var rng = random.new(seed), archive = Archive()
  for _ in 0..2 {
    var collector = Collector(plan, selection)
    sizes = Sizes { piece: 1 + rng.below(2000), slack: records.slack }
    expect driver.run(edit collector, census.records(), sizes) == ([], none)

    var by_core = List.filled(3, List<Bundle>())
    for bundle in collector.into_bundles() { by_core[rng.below(3)].push(bundle) }
    archive.add(by_core)
  }

  selected = census.interviews.filter(interview => {
    selection is :every_record
      or interview.marks(census.questions).any(mark => mark is "missed" | "invalid")
  })

  expected = selected.map(interview => interview.record())
  expect archive.records().map(record => copy record) == expected + expected
}
