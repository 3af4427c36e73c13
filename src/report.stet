// What a supervisor is told: a line for each finding as it's read, and then the households to
// revisit.
import ./batches { Batch, Plan, Reader }
import ./bits { for_each_bit }
import ./cells
import ./digits
import ./households { Ledger }
import ./marks { Mark, batch_size, listed_marks }
import ./outputs { Output }
import ./phrases { Phrase }
import ./pieces { Job, Place }
import ./records { Header }

// What was found in some of the records.
pub type Tally {
  people: Int = 0,
  findings: [Int; 4] = [0; 4],  // for each of the `listed_marks`
  ledger: Ledger = Ledger(),
}

// What was found in all of them. It keeps a ledger for each core, so that none has to be copied.
pub type Report { people: Int = 0, findings: [Int; 4] = [0; 4], ledgers: List<Ledger> = [] }

pub fn Report.new() -> Report { Report {} }

// Adds what the cores found in one input.
pub fn Report.add(edit self, take tallies: List<Tally>) {
  @ledgers.grow_to(tallies.size, Ledger())
  for core, edit tally in tallies {
    @people += tally.people
    for kind, count in tally.findings { @findings[kind] += count }
    @ledgers[core].add_all(replace(edit tally.ledger, Ledger()))
  }
}

pub type Checker {
  reader: Reader,
  tally: Tally = Tally {},
  names: List<Name>,  // of the questions
  line_room: Size,
  whose: [Phrase; batch_size] = [Phrase {}; batch_size],  // scratch space, for each person's lines
}

type Name { start: Phrase, rest: List<u8> }

pub fn Checker.new(plan: Plan) -> Checker {
  names = plan.survey.questions.map(question => {
    start = question.name.bytes.first_items(phrases.room)
    Name { start: Phrase(start), rest: question.name.bytes[start.size..] }
  })

  line_room = 4 * phrases.room + (names.map(name => name.rest.size).max() else 0)
  Checker { reader: Reader(plan), names, line_room }
}

pub fn Checker.into_tally(take self) -> Tally { take @tally }

pub Checker is Job {
  fn start(edit self, bytes: [u8], place: Place, _seen: Size) -> Size {
    @reader.start(bytes, place)
  }

  fn step(edit self, edit bytes: [u8], edit output: Output) -> Int? {
    if @reader.next_batch(bytes) is some(records) { return records }
    @list_findings(edit output)
    none
  }
}

const openings = listed_marks.map(mark => Phrase("{mark.name}: household "))

// Counts the batch's findings, and appends a line for each, person by person.
simd fn Checker.list_findings(edit self, edit output: Output) {
  batch = @reader.batch
  @tally.people += batch.headers.size
  for_each_bit(
    batch.findings.people,
    person => name_person(batch.headers[person], edit @whose[person]),
  )
  for_each_bit(batch.findings.people, person => {
    var owed: Size = 0
    output.write(batch.findings.count(person) * @line_room, (edit text) => {
      var end: Size = 0
      for question in batch.findings.questions(person) {
        kind = batch.marks[question].listed_as(person)
        @tally.findings[kind] += 1
        owed += Int(marks.includes(batch.marks[question].owed(), person))
        end = openings[kind].write(edit text, end)
        end = @whose[person].write(edit text, end)
        end = @names[question].write(edit text, end)
        end = cells.write_stored(batch.code(person, question), edit text, end)
        text[end] = '\n'
        end += 1
      }

      end
    })

    if owed > 0 { @tally.ledger.add(batch.headers[person].household, owed) }
  })
}

const person_label = ", person".bytes.load_le64(0)

inline fn name_person(header: Header, edit phrase: Phrase) {
  var end = digits.write(header.household, edit phrase.bytes, 0)
  phrase.bytes.store_le64(end, person_label)
  phrase.bytes[end + 8] = ' '
  end = digits.write(header.person, edit phrase.bytes, end + 9)
  phrase.bytes[end] = ':'
  phrase.bytes[end + 1] = ' '
  phrase.size = u8(end + 2)
}

inline fn Name.write(self, edit text: [u8], at: Size) -> Size {
  end = @start.write(edit text, at)
  if @rest.is_empty() { return end }
  text[end..end + @rest.size].copy_from(@rest)
  end + @rest.size
}

const revisit = Phrase("revisit: household ")
const owed_endings = [Phrase(" answer owed\n"), Phrase(" answers owed\n")]
const ending_chunk_bytes = 1 << 16

// Prints the households to revisit, in order, and then the totals.
pub simd fn Report.print_ending<E>(self, print: fn([u8]) fails E) {
  var output = Output(), revisits = 0
  households.for_each(@ledgers, (household, owed) => {
    revisits += 1
    write_revisit(household, owed, edit output)
    if output.size >= ending_chunk_bytes {
      print(output.bytes())
      output.clear()
    }
  })

  output.add("total: {counted(@people, "person", "people")}, ")
  for kind, mark in listed_marks { output.add("{@findings[kind]} {mark.name}, ") }
  output.add("{counted(revisits, "household", "households")} to revisit\n")
  print(output.bytes())
}

inline fn write_revisit(household: u32, owed: Size, edit output: Output) {
  output.write(3 * phrases.room, (edit text) => {
    var end = digits.write(household, edit text, revisit.write(edit text, 0))
    text[end] = ':'
    text[end + 1] = ' '
    end = if u32.of(owed) is some(few) {
      digits.write(few, edit text, end + 2)
    } else {
      Phrase("{owed}").write(edit text, end + 2)
    }

    owed_endings[Int(owed > 1)].write(edit text, end)
  })
}

// Unlike `with_noun`, this puts no commas in the number, since they separate the totals.
fn counted(count: Int, singular: Str, plural: Str) -> Text {
  "{count} {if count == 1 { singular } else { plural }}"
}

// An undecidable question isn't itself a fault, since it may only follow from a refusal.
pub fn Report.has_faults(self) -> Bool {
  for kind, mark in listed_marks {
    if mark is not :undecidable and @findings[kind] > 0 { return true }
  }

  false
}
