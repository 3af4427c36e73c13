// What a supervisor is told: a line for each finding as it's read, and then the households to
// revisit.
import masks
import ./answers { blank, refusal }
import ./batches { Reader }
import ./marks { People, batch_size }
import ./outputs { Output }
import ./pieces { Job, Place }
import ./questionnaire { Questionnaire }
import ./records { Codec }

// What was found in some of the records.
pub type Tally {
  people: Int = 0,
  missed: Int = 0,
  invalid: Int = 0,
  unexpected: Int = 0,
  undecidable: Int = 0,
  owed_by_household: Map<u32, Int> = Map(),
}

pub fn Tally.new() -> Tally { Tally {} }

pub fn Tally.add(edit self, take other: Tally) {
  @people += other.people
  @missed += other.missed
  @invalid += other.invalid
  @unexpected += other.unexpected
  @undecidable += other.undecidable
  for household, owed in other.owed_by_household {
    @owed_by_household.get_or_insert(household, 0) += owed
  }
}

pub type Checker {
  survey: read Questionnaire,
  reader: Reader,
  tally: Tally = Tally {},
  findings: List<List<Size>>,  // scratch space: the questions to list for each person in a batch
}

pub fn Checker.new(survey: Questionnaire, codec: Codec) -> Checker {
  Checker { survey, reader: Reader(survey, codec), findings: List.filled(batch_size, List<Size>()) }
}

pub fn Checker.into_tally(take self) -> Tally { take @tally }

pub Checker is Job {
  fn start(edit self, bytes: [u8], place: Place, _seen: Size) -> Size {
    @reader.start(bytes, place)
  }

  fn step(edit self, edit bytes: [u8], edit output: Output) -> Int? {
    if @reader.next_batch(bytes) is some(records) { return records }
    @list_findings(edit output)
    none
  }
}

// Counts the batch's findings, and appends a line for each, person by person.
fn Checker.list_findings(edit self, edit output: Output) {
  batch = @reader.batch
  var owed = [0; batch_size]
  for edit questions in @findings { questions.clear() }
  for question, found in batch.marks {
    @tally.missed += found.missed.count_ones()
    @tally.invalid += found.invalid.count_ones()
    @tally.unexpected += found.unexpected.count_ones()
    @tally.undecidable += found.undecidable.count_ones()
    for_each_person(found.to_list(), person => @findings[person].push(question))
    for_each_person(found.owed(), person => { owed[person] += 1 })
  }

  @tally.people += batch.headers.size
  for person, header in batch.headers {
    if owed[person] > 0 {
      @tally.owed_by_household.get_or_insert(header.household, 0) += owed[person]
    }

    if @findings[person].is_empty() { continue }

    who = ": household {header.household}, person {header.person}: "
    for question in @findings[person] {
      output.add(batch.mark(person, question).name)
      output.add(who)
      output.add(@survey.questions[question].name)
      code = batch.code(person, question)
      if code == refusal {
        output.add(" = refused")
      } else if code != blank {
        output.add(" = {code}")
      }

      output.add("\n")
    }
  }
}

inline fn for_each_person(people: People, visit: fn(Int)) {
  var left = people
  while left != 0 {
    visit(masks.first_set_bit(left))
    left = masks.clear_first_set_bit(left)
  }
}

// The households to revisit, in order, and then the totals.
pub fn Tally.ending(self) -> Text {
  var text = "", revisits = @owed_by_household.entry_list()
  revisits.sort_by_int(entry => Int(entry.key))
  for entry in revisits {
    text.add("revisit: household {entry.key}: {counted(entry.value, "answer", "answers")} owed\n")
  }

  text.add("total: {counted(@people, "person", "people")}, {@missed} missed, {@invalid} invalid, ")
  text.add("{@unexpected} unexpected, {@undecidable} undecidable, ")
  text.add("{counted(revisits.size, "household", "households")} to revisit\n")
  text
}

// Unlike `with_noun`, this puts no commas in the number, since they separate the totals.
fn counted(count: Int, singular: Str, plural: Str) -> Text {
  "{count} {if count == 1 { singular } else { plural }}"
}

// An undecidable question isn't itself a fault, since it may only follow from a refusal.
pub fn Tally.has_faults(self) -> Bool { @missed > 0 or @invalid > 0 or @unexpected > 0 }
