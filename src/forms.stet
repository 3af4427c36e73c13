// Full forms, as CSV with a line for each person and a column for each question. No name or cell
// can hold a comma or a quote, so nothing is quoted.
part proofs/forms

import masks { Lane64 }
import cpu/simd512
import ./answers
import ./batches { Batch, Plan, Reader }
import ./bits { SetBits }
import ./cells { Note }
import ./digits
import ./findings { is_listed }
import ./marks { batch_size, includes }
import ./numberings { Numbering }
import ./outputs { Output }
import ./pieces { Job, Place }
import ./quads
import ./questionnaire { Questionnaire, asks }
import ./records { BadRecord, Codec, Header }
import ./shuffles
import ./wording

pub fn heading(survey: Questionnaire) -> Text {
  var text = "household,person,edition"
  for question in survey.questions { text.add(",{question.name}") }
  text
}

pub type Expander {
  plan: read Plan,
  tables: read quads.Tables,
  reader: Reader,
  notes: List<Note>,  // for each cell in the batch's rows
  writer: quads.Writer,
}
  claim @reader.codec == @plan.codec and @notes.size == batch_size * @plan.codec.row_size
  claim @writer.padded_size() == (@plan.survey.questions.size + 31) / 32 * 32

pub fn Expander.new(plan: Plan, tables: quads.Tables) -> Expander {
  Expander {
    plan,
    tables,
    reader: Reader(plan),
    notes: List.filled(batch_size * plan.codec.row_size, cells.no_note),
    writer: quads.Writer(plan.survey.questions.size),
  }
}

pub Expander is Job {
  fn start(edit self, bytes: [u8], place: Place, _seen: Size) -> Size {
    @reader.start(bytes, place)
  }

  fn step(edit self, edit bytes: [u8], edit output: Output) -> Int? {
    claim if succeeds { @reader.follows(old @reader, result) }

    // Each person in the batch gets a line, with the cell of their mark and code for each question.
    claim output.bytes()
      == (old output).bytes()
        + if succeeds and result is none {
          form_lines(@tables.numbering(), @reader.batch, @reader.batch.headers.size)
        } else {
          []
        }

    if @reader.next_batch(bytes) is some(records) { return records }
    take_notes(@plan.codec, @reader.batch, edit @notes)
    prove every person in 0..@reader.batch.headers.size {
      is_noted(@plan.codec, @reader.batch, @notes, person)
    } by {
      notes_stand_for_marks(@plan.codec, @reader.batch, @notes, person)
    }

    @write_forms(edit output)
    none
  }
}

simd fn take_notes(codec: Codec, batch: Batch, edit notes: [Note]) {
  proved require batch.suits(codec) and notes.size == batch_size * codec.row_size
  claim have_notes(notes, codec, batch, batch.by_edition.size, batch_size)

  notes.fill(cells.no_note)
  for edition, people in batch.by_edition {
    invariant have_notes(notes, codec, batch, edition, 0)

    if people == 0 { continue }
    absent = codec.absent_questions(edition)
    spec before = notes
    for index, (question, _) in absent {
      invariant every person in 0..batch_size {
        every place in 0..codec.row_size {
          is_added = includes(people, person) and any done in 0..index { absent[done].0 == place }
          note_at(notes, codec.row_size, person, place)
            == if is_added {
              cells.absent_note
            } else {
              note_at(before, codec.row_size, person, place)
            }
        }
      }

      note_absence(people, question, codec.row_size, edit notes)
    }
  }

  listed = SetBits { left: batch.findings.people }
  for person in listed {
    invariant _rest.is_rest_of(listed.left)
      and have_notes(notes, codec, batch, batch.by_edition.size, _rest.position())

    note_findings(batch, person, codec.row_size, edit notes)
  }
}

inline fn note_absence(people: u64, question: Size, row_size: Size, edit notes: [Note]) {
  proved require question < row_size
  claim are_changed(
    old notes,
    notes,
    row_size,
    (person, place) => includes(people, person) and place == question,
    (_, _) => cells.absent_note,
  )

  for person in (SetBits { left: people }) {
    invariant _rest.is_rest_of(people)
    invariant are_changed(
      old notes,
      notes,
      row_size,
      (each, place) => includes(people, each) and each < _rest.position() and place == question,
      (_, _) => cells.absent_note,
    )

    set_note(cells.absent_note, person, question, row_size, edit notes)
  }
}

inline fn note_findings(batch: Batch, person: Lane64, row_size: Size, edit notes: [Note]) {
  proved require batch.marks.size <= row_size
  claim are_changed(
    old notes,
    notes,
    row_size,
    (each, place) => each == person and is_listed(batch.marks, person, place),
    (_, place) => finding_note(batch, person, place),
  )

  for question in batch.findings.questions(person) {
    invariant are_changed(
      old notes,
      notes,
      row_size,
      (each, place) => each == person
        and place < _rest.passed
        and is_listed(batch.marks, person, place),
      (_, place) => finding_note(batch, person, place),
    )

    set_note(
      cells.listed_note(batch.marks[question].listed_as(person)),
      person,
      question,
      row_size,
      edit notes,
    )
  }
}

inline fn set_note(note: Note, person: Lane64, question: Size, row_size: Size, edit notes: [Note]) {
  proved require question < row_size
  claim are_changed(
    old notes,
    notes,
    row_size,
    (each, place) => each == person and place == question,
    (_, _) => note,
  )

  notes[person * row_size + question] = note
}

simd fn Expander.write_forms(edit self, edit output: Output) {
  proved require every person in 0..@reader.batch.headers.size {
    is_noted(@plan.codec, @reader.batch, @notes, person)
  }

  claim output.bytes()
    == (old output).bytes()
      + form_lines(@tables.numbering(), @reader.batch, @reader.batch.headers.size)
  claim @reader == old @reader

  simd512.enable()
  (row_size, question_count) = (@plan.codec.row_size, @plan.survey.questions.size)
  line_room = 3 * (digits.room + 1) + row_size / shuffles.strip_size * quads.strip_room
  for person, header in @reader.batch.headers {
    invariant output.bytes()
      == (old output).bytes() + form_lines(@tables.numbering(), @reader.batch, person)
    invariant @writer.padded_size() == (old @writer).padded_size()

    proof row_is_ready(
      @tables.numbering(),
      @plan.codec,
      @reader.batch,
      @notes,
      person,
      @writer.padded_size(),
    )
    output.write(line_room, (edit text) => {
      var end = write_header(header, edit text)
      (row, notes) = (@reader.batch.rows[person * row_size..], @notes[person * row_size..])
      end = @writer.write_row(@tables, row, notes, question_count, edit text, end)
      text[end] = '\n'
      end + 1
    })
  }
}

inline fn write_header(header: Header, edit text: [u8]) -> Size {
  claim result <= text.size
    and text[..result] == wording.line_start(header.household, header.person, header.edition)

  var end = digits.write(header.household, edit text, 0)
  text[end] = ','
  end = digits.write(header.person, edit text, end + 1)
  text[end] = ','
  digits.write(header.edition, edit text, end + 1)
}

// The lines of a batch's first `count` people.
spec fn form_lines(numbering: Numbering, batch: Batch, count: Int) -> [u8] {
  if not 0 < count <= min(batch.headers.size, batch_size) { return [] }
  header = batch.headers[count - 1]
  form_lines(numbering, batch, count - 1)
    + wording.line_start(header.household, header.person, header.edition)
    + form_cells(numbering, batch, count - 1, batch.marks.size)
    + "\n"
}

// A comma and a cell for each of a person's first `count` questions.
spec fn form_cells(numbering: Numbering, batch: Batch, person: Lane64, count: Int) -> [u8] {
  if not 0 < count <= batch.marks.size { return [] }
  cell = wording.numbered_text(
    numbering,
    batch.marks[count - 1].of(person),
    batch.code_at(person, count - 1),
  )
  form_cells(numbering, batch, person, count - 1) + "," + cell
}
