import ./model

// Reads `bytes` in chunks of one size, and adds a line with each person's marks to `seen`.
fn read_marks(survey: Questionnaire, bytes: [u8], chunk_size: Size, edit seen: List<Text>) {
  var at: Size = 0
  for_each(
    survey,
    () => {
      if at == bytes.size { return none }
      chunk = bytes[at..].first_items(chunk_size)
      at += chunk.size
      copy chunk
    },
    batch => for person, header in batch.headers {
      names = List.filled_by(survey.questions.size, question => batch.mark(person, question).name)
      seen.push("{header.household}: {names.join(" ")}")
    },
  )
}

test "the marks agree with the model, wherever the chunks end" (seed: u64, chunk_size: u8) {
  census = model.any_census(seed)
  var seen = List<Text>()
  read_marks(
    questionnaire.parse(census.questionnaire()),
    census.records(),
    Int(chunk_size) + 1,
    edit seen,
  )
  expect seen == census.interviews.map(each => "{each.household}: {each.marks().join(" ")}")
}

test "the records before a damaged one are all visited, and its place is given" {
  survey = questionnaire.parse("question a 0..9\nedition 1\na")
  good_records = each(0, 1, 63, 64, 65)
  var bytes = List<u8>()
  for _ in 0..good_records { bytes.extend([7, 0, 0, 0, 1, 0, 1, 0, 1, 5, 0]) }
  is_cut = each(false, true)
  bytes.extend([8, 0, 0, 0, 1, 0, if is_cut { 1 } else { 2 }, 0, 1, 5])

  var seen = List<Text>(), reported: Damaged? = none
  read_marks(survey, bytes, each(1, 25, 4096), edit seen) catch damaged { reported = damaged }
  problem: BadRecord = if is_cut { :cut_short } else { :unknown_edition(2) }
  expect reported == Damaged { record_number: good_records + 1, offset: 11 * good_records, problem }
  expect seen == List.filled(good_records, "7: answered")
}
