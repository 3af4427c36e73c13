// What a supervisor is told: a line for each finding as it's read, and then the households to
// revisit.
part proofs/report

import masks { Lane64 }
import ./answers { Code }
import ./batches { Batch, Plan, Reader }
import ./bits { SetBits }
import ./cells
import ./chunks
import ./digits
import ./findings { is_listed }
import ./households { Ledger, owed_in }
import ./marks { Mark, batch_size, listed_marks }
import ./outputs { Output }
import ./phrases { Phrase }
import ./pieces { Job, Place }
import ./questionnaire { Question }
import ./records { Header }
import ./wording

// What was found in some of the records.
pub type Tally {
  people: Int = 0,
  findings: [Int; 4] = [0; 4],  // for each of the `listed_marks`
  ledger: Ledger = Ledger(),
}

// What was found in all of them. It keeps a ledger for each core, so that none has to be copied.
pub type Report { people: Int = 0, findings: [Int; 4] = [0; 4], ledgers: List<Ledger> = [] }

pub fn Report.new() -> Report {
  claim every household: u32 { owed_in(result.ledgers, household) == 0 }

  Report {}
}

// Adds what the cores found in one input.
pub fn Report.add(edit self, take tallies: List<Tally>) {
  claim every household: u32 {
    owed_in(@ledgers, household)
      == owed_in(old @ledgers, household) + (old tallies).sum(tally => tally.ledger.owed(household))
  }

  @ledgers.grow_to(tallies.size, Ledger())
  for core, edit tally in tallies {
    invariant every household: u32 {
      owed_in(@ledgers, household)
        == owed_in(old @ledgers, household)
          + (old tallies)[..core].sum(each => each.ledger.owed(household))
    }

    @people += tally.people
    for kind, count in tally.findings { @findings[kind] += count }
    @ledgers[core].add_all(replace(edit tally.ledger, Ledger()))
  }
}

pub type Checker {
  reader: Reader,
  tally: Tally = Tally {},
  names: List<Name>,  // of the questions
  rests_size: Size,  // of all the names together, since a person's lines have each at most once
  whose: [Phrase; batch_size] = [Phrase {}; batch_size],  // scratch space, for each person's lines
  questions: ProofOnly<List<Question>>,
}
  claim @names.size == @questions.size
    and every index, name in @names { name.text() == @questions[index].name.bytes }

type Name { start: Phrase, rest: List<u8> }

spec fn Name.text(self) -> [u8] { @start.text() + @rest }

pub fn Checker.new(plan: Plan) -> Checker {
  claim result.questions == plan.survey.questions
  claim every household: u32 { result.tally.ledger.owed(household) == 0 }

  names = plan.survey.questions.map(question => {
    start = question.name.bytes.first_items(phrases.room)
    Name { start: Phrase(start), rest: question.name.bytes[start.size..] }
  })

  rests_size = names.sum(name => name.rest.size)
  Checker { reader: Reader(plan), names, rests_size, questions: proof_only(plan.survey.questions) }
}

pub fn Checker.into_tally(take self) -> Tally { take @tally }

pub Checker is Job {
  fn start(edit self, bytes: [u8], place: Place, _seen: Size) -> Size {
    @reader.start(bytes, place)
  }

  fn step(edit self, edit bytes: [u8], edit output: Output) -> Int? {
    claim if succeeds { @reader.follows(old @reader, result) }

    // Every batch that's read has its findings listed and its debts noted, and nothing else does.
    spec people = if succeeds and result is none { batch_size } else { 0 }
    claim output.bytes() == (old output).bytes() + batch_lines(@reader.batch, @questions, people)
    claim every household: u32 {
      @tally.ledger.owed(household)
        == (old @tally).ledger.owed(household) + batch_debt(@reader.batch, household, people)
    }

    if @reader.next_batch(bytes) is some(records) { return records }
    @list_findings(edit output)
    none
  }
}

const openings = listed_marks.map(mark => Phrase("{mark.name}: household "))

// The most bytes that writing a line touches, apart from the `rest` of its question's name.
const line_room = 4 * phrases.room

// Counts the batch's findings, and appends a line for each, person by person.
simd fn Checker.list_findings(edit self, edit output: Output) {
  claim output.bytes() == (old output).bytes() + batch_lines(@reader.batch, @questions, batch_size)
  claim every household: u32 {
    @tally.ledger.owed(household)
      == (old @tally).ledger.owed(household) + batch_debt(@reader.batch, household, batch_size)
  }

  batch = @reader.batch
  people = SetBits { left: batch.findings.people }
  @tally.people += batch.headers.size
  for person in people {
    invariant _rest.is_rest_of(people.left) and are_named(batch, @whose, _rest.position())

    name_person(batch.headers[person], edit @whose[person])
  }

  proof others_add_nothing(batch, @questions, 0, people.position())
  for person in people {
    invariant _rest.is_rest_of(people.left)
    invariant output.bytes()
      == (old output).bytes() + batch_lines(batch, @questions, _rest.position())
    invariant every household: u32 {
      @tally.ledger.owed(household)
        == (old @tally).ledger.owed(household) + batch_debt(batch, household, _rest.position())
    }

    var owed: Size = 0
    output.write(batch.findings.count(person) * line_room + @rests_size, (edit text) => {
      (size, debt) = list_person(
        batch,
        person,
        @whose[person],
        @names,
        @questions,
        edit @tally.findings,
        edit text,
      )
      owed = debt
      size
    })

    if owed > 0 { @tally.ledger.add(batch.headers[person].household, owed) }
    proof others_add_nothing(
      batch,
      @questions,
      person + 1,
      SetBits { left: people.left & ~bits.low_bits(person + 1) }.position(),
    )
  }
}

// Writes and counts a person's findings. Returns the size of their lines, and the answers owed.
inline fn list_person(
  batch: Batch,
  person: Lane64,
  whose: Phrase,
  names: [Name],
  questions: ProofOnly<List<Question>>,
  edit counts: [Int; 4],
  edit text: [u8],
) -> (Size, Size) {
  proved require is_named(batch, person, whose)
  proved require names.size == questions.size
    and every index, name in names { name.text() == questions[index].name.bytes }
  claim result.0 <= text.size
    and text[..result.0] == person_lines(batch, questions, person, batch.marks.size)
  claim result.1 == person_debt(batch, person, batch.marks.size)

  var end: Size = 0, owed: Size = 0
  spec var passed = 0
  for question in batch.findings.questions(person) {
    invariant _rest.findings == batch.findings
      and _rest.person == person
      and _rest.passed == passed
      and passed <= batch.marks.size
    invariant end <= text.size and text[..end] == person_lines(batch, questions, person, passed)
    invariant owed == person_debt(batch, person, passed)

    proof unlisted_add_nothing(batch, questions, person, passed, question)
    kind = batch.marks[question].listed_as(person)
    counts[kind] += 1
    owed += Int(marks.includes(batch.marks[question].owed(), person))
    end = write_finding(kind, whose, names[question], batch.code(person, question), edit text, end)
    spec passed = question + 1
  }

  proof unlisted_add_nothing(batch, questions, person, passed, batch.marks.size)
  (end, owed)
}

inline fn write_finding(
  kind: Size,
  whose: Phrase,
  name: Name,
  code: Code,
  edit text: [u8],
  at: Size,
) -> Size {
  claim result <= text.size
    and text[..result]
      == (old text)[..at]
        + wording.mark_text(listed_marks[kind])
        + ": household "
        + whose.text()
        + name.text()
        + wording.stored_ending(code)
        + "\n"

  var end = openings[kind].write(edit text, at)

  end = whose.write(edit text, end)
  end = name.write(edit text, end)
  end = cells.write_stored(code, edit text, end)
  text[end] = '\n'
  end + 1
}

const person_label = ", person".bytes.load_le64(0)

inline fn name_person(header: Header, edit phrase: Phrase) {
  claim phrase.text() == wording.person_text(header.household, header.person)

  var end = digits.write(header.household, edit phrase.bytes, 0)
  phrase.bytes.store_le64(end, person_label)
  phrase.bytes[end + 8] = ' '
  end = digits.write(header.person, edit phrase.bytes, end + 9)
  phrase.bytes[end] = ':'
  phrase.bytes[end + 1] = ' '
  phrase.size = phrases.Length(end + 2)
}

inline fn Name.write(self, edit text: [u8], at: Size) -> Size {
  claim result <= text.size and text[..result] == (old text)[..at] + @text()

  end = @start.write(edit text, at)
  if @rest.is_empty() { return end }
  text[end..end + @rest.size].copy_from(@rest)
  end + @rest.size
}

const revisit = Phrase("revisit: household ")
const owed_endings = [Phrase(" answer owed\n"), Phrase(" answers owed\n")]

// Prints the households to revisit, in order, and then the totals.
pub simd fn Report.print_ending<E>(self, print: fn([u8]) fails E) {
  var output = Output(), revisits = 0
  households.for_each(@ledgers, (household, owed) => {
    revisits += 1
    write_revisit(household, owed, edit output)
    chunks.flush_if_full(edit output, print)
  })

  output.add("total: {counted(@people, "person", "people")}, ")
  for kind, mark in listed_marks { output.add("{@findings[kind]} {mark.name}, ") }
  output.add("{counted(revisits, "household", "households")} to revisit\n")
  chunks.flush(edit output, print)
}

inline fn write_revisit(household: u32, owed: Size, edit output: Output) {
  claim output.bytes() == (old output).bytes() + wording.revisit_line(household, owed)

  output.write(3 * phrases.room, (edit text) => {
    var end = digits.write(household, edit text, revisit.write(edit text, 0))
    text[end] = ':'
    text[end + 1] = ' '
    end = if u32.of(owed) is some(few) {
      digits.write(few, edit text, end + 2)
    } else {
      Phrase("{owed}").write(edit text, end + 2)
    }

    owed_endings[Int(owed > 1)].write(edit text, end)
  })
}

// Unlike `with_noun`, this puts no commas in the number, since they separate the totals.
pub fn counted(count: Int, singular: Str, plural: Str) -> Text {
  "{count} {if count == 1 { singular } else { plural }}"
}

// An undecidable question isn't itself a fault, since it may only follow from a refusal.
pub fn Report.has_faults(self) -> Bool {
  for kind, mark in listed_marks {
    if mark is not :undecidable and @findings[kind] > 0 { return true }
  }

  false
}

// The rest of this file says what a batch adds to the report, for the claims above.

// The lines for the first `count` people.
spec fn batch_lines(batch: Batch, questions: [Question], count: Int) -> [u8] {
  if not 0 < count <= batch_size { return [] }
  batch_lines(batch, questions, count - 1)
    + person_lines(batch, questions, count - 1, batch.marks.size)
}

// A person's lines for the first `count` questions.
spec fn person_lines(batch: Batch, questions: [Question], person: Lane64, count: Int) -> [u8] {
  if count <= 0 { return [] }
  (earlier, question) = (person_lines(batch, questions, person, count - 1), count - 1)
  if not is_listed(batch.marks, person, question) { return earlier }
  header = batch.headers.get(person) else return earlier
  name = questions.get(question)?.name else return earlier
  mark = listed_marks[batch.marks[question].listed_as(person)]
  earlier + wording.finding_line(
    mark,
    header.household,
    header.person,
    name.bytes,
    batch.code_at(person, question),
  )
}

// The answers owed by those of the first `count` people who are in this household.
spec fn batch_debt(batch: Batch, household: u32, count: Int) -> Int {
  if not 0 < count <= batch_size { return 0 }
  is_member = batch.headers.get(count - 1)?.household == household
  batch_debt(batch, household, count - 1)
    + if is_member { person_debt(batch, count - 1, batch.marks.size) } else { 0 }
}

spec fn person_debt(batch: Batch, person: Lane64, count: Int) -> Int {
  if not 0 < count <= batch.marks.size { return 0 }
  person_debt(batch, person, count - 1) + Int(marks.includes(batch.marks[count - 1].owed(), person))
}
