import random
import ./batches { Plan }
import ./forms { Expander }
import ./model
import ./numberings { Numbering }
import ./quads
import ./questionnaire
import ./report { Checker }
import ./squeezer { Squeezer }

// Returns how much a job leaves for the next piece, of some sound input and then a lot of junk.
fn left_over<J: Job>(take job: J, sizes: Sizes, sound: [u8], junk: [u8]) -> Int {
  size = sound.size + 2 * sizes.piece
  bytes = concat([sound, junk.repeat((2 * sizes.piece + sizes.slack).ceil_div(junk.size))])
  size - job.start(bytes, Place { offset: 0, size, is_last: false }, 0)
}

// What's left over is all that the pipeline keeps of its input.
test "no job leaves more than a piece over, whatever it's given" (seed: u64, junk: [u8; 8]) {
  census = model.any_census(seed)
  plan = Plan(questionnaire.parse(census.questionnaire()))
  var rng = random.new(seed), records = census.records(), lines = census.full_forms().into_bytes()
  records.truncate(rng.below(records.size + 1))
  lines.truncate(rng.below(lines.size + 1))

  for_records = batches.piece_sizes(plan.codec)
  expect left_over(Checker(plan), for_records, records, junk) <= for_records.piece
  tables = quads.Tables(Numbering())
  expect left_over(Expander(plan, tables), for_records, records, junk) <= for_records.piece
  for_lines = squeezer.piece_sizes(plan.survey)
  expect left_over(Squeezer(plan.survey, plan.codec, Numbering()), for_lines, lines, junk)
    <= for_lines.piece
}
