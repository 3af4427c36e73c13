// What a supervisor is told: a line for each finding as it's read, and then the households to
// revisit.
import masks
import ./answers { blank, refusal }
import ./batches { Batch }
import ./marks { People, batch_size }
import ./questionnaire { Questionnaire }

pub type Report {
  survey: read Questionnaire,
  people: Int = 0,
  missed: Int = 0,
  invalid: Int = 0,
  unexpected: Int = 0,
  undecidable: Int = 0,
  owed_by_household: Map<u32, Int> = Map(),
  findings: List<List<Size>>,  // scratch space: the questions to list for each person in a batch
}

pub fn Report.new(survey: Questionnaire) -> Report {
  Report { survey, findings: List.filled(batch_size, List<Size>()) }
}

// Counts the batch's findings, and appends a line for each, person by person.
pub fn Report.add(edit self, batch: Batch, edit output: List<u8>) {
  var owed = [0; batch_size]
  for edit questions in @findings { questions.clear() }
  for question, found in batch.marks {
    @missed += found.missed.count_ones()
    @invalid += found.invalid.count_ones()
    @unexpected += found.unexpected.count_ones()
    @undecidable += found.undecidable.count_ones()
    for_each_person(found.to_list(), person => @findings[person].push(question))
    for_each_person(found.owed(), person => { owed[person] += 1 })
  }

  @people += batch.headers.size
  for person, header in batch.headers {
    if owed[person] > 0 {
      @owed_by_household.get_or_insert(header.household, 0) += owed[person]
    }

    if @findings[person].is_empty() { continue }

    who = ": household {header.household}, person {header.person}: "
    for question in @findings[person] {
      output.extend(batch.mark(person, question).name)
      output.extend(who)
      output.extend(@survey.questions[question].name)
      code = batch.code(person, question)
      if code == refusal {
        output.extend(" = refused")
      } else if code != blank {
        output.extend(" = {code}")
      }

      output.push('\n')
    }
  }
}

inline fn for_each_person(people: People, visit: fn(Int)) {
  var left = people
  while left != 0 {
    visit(masks.first_set_bit(left))
    left = masks.clear_first_set_bit(left)
  }
}

// The households to revisit, in order, and then the totals.
pub fn Report.ending(self) -> Text {
  var text = "", revisits = @owed_by_household.entry_list()
  revisits.sort_by_int(entry => Int(entry.key))
  for entry in revisits {
    text.add("revisit: household {entry.key}: {counted(entry.value, "answer", "answers")} owed\n")
  }

  text.add("total: {counted(@people, "person", "people")}, {@missed} missed, {@invalid} invalid, ")
  text.add("{@unexpected} unexpected, {@undecidable} undecidable, ")
  text.add("{counted(revisits.size, "household", "households")} to revisit\n")
  text
}

// Unlike `with_noun`, this puts no commas in the number, since they separate the totals.
fn counted(count: Int, singular: Str, plural: Str) -> Text {
  "{count} {if count == 1 { singular } else { plural }}"
}

// An undecidable question isn't itself a fault, since it may only follow from a refusal.
pub fn Report.has_faults(self) -> Bool { @missed > 0 or @invalid > 0 or @unexpected > 0 }
