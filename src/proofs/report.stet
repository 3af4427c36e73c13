// Why the people and the questions that a report passes over would add nothing to it.
part of report

spec fn is_named(batch: Batch, person: Lane64, whose: Phrase) -> Bool {
  batch.headers.get(person) is some(header)
    and whose.text() == wording.person_text(header.household, header.person)
}

spec fn are_named(batch: Batch, whose: [Phrase; batch_size], count: Int) -> Bool {
  every person in 0..batch_size {
    if person < count and has_bit(batch.findings.people, person) {
      is_named(batch, person, whose[person])
    }
  }
}

proof fn unlisted_add_nothing(
  batch: Batch,
  questions: [Question],
  person: Lane64,
  from: Int,
  to: Int,
) {
  require 0 <= from <= to <= batch.marks.size,
    every question in from..to { not is_listed(batch.marks, person, question) }
  decreases to - from

  claim person_lines(batch, questions, person, to) == person_lines(batch, questions, person, from)
  claim person_debt(batch, person, to) == person_debt(batch, person, from)

  if from < to { unlisted_add_nothing(batch, questions, person, from, to - 1) }
}

proof fn others_add_nothing(batch: Batch, questions: [Question], from: Int, to: Int) {
  require 0 <= from <= to <= batch_size,
    every person in from..to { not has_bit(batch.findings.people, person) }
  decreases to - from

  claim batch_lines(batch, questions, to) == batch_lines(batch, questions, from)
  claim every household: u32 {
    batch_debt(batch, household, to) == batch_debt(batch, household, from)
  }

  if from < to {
    others_add_nothing(batch, questions, from, to - 1)
    unlisted_add_nothing(batch, questions, to - 1, 0, batch.marks.size)
  }
}
