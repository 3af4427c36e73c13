// Full forms, as CSV with a line for each person and a column for each question. No name or cell
// can hold a comma or a quote, so nothing is quoted.
import cpu/simd512
import ./batches { Batch, Plan, Reader }
import ./bits { for_each_bit }
import ./cells { Note }
import ./digits
import ./marks { batch_size }
import ./outputs { Output }
import ./pieces { Job, Place }
import ./quads
import ./questionnaire { Questionnaire }
import ./records { BadRecord, Codec, Header }
import ./shuffles

pub fn heading(survey: Questionnaire) -> Text {
  var text = "household,person,edition"
  for question in survey.questions { text.add(",{question.name}") }
  text
}

pub type Expander {
  plan: read Plan,
  reader: Reader,
  notes: List<Note>,  // for each cell in the batch's rows
  writer: quads.Writer,
}

pub fn Expander.new(plan: Plan) -> Expander {
  Expander {
    plan,
    reader: Reader(plan),
    notes: List.filled(batch_size * plan.codec.row_size, cells.no_note),
    writer: quads.Writer(plan.survey.questions.size),
  }
}

pub Expander is Job {
  fn start(edit self, bytes: [u8], place: Place, _seen: Size) -> Size {
    @reader.start(bytes, place)
  }

  fn step(edit self, edit bytes: [u8], edit output: Output) -> Int? {
    if @reader.next_batch(bytes) is some(records) { return records }
    take_notes(@plan.codec, @reader.batch, edit @notes)
    @write_forms(edit output)
    none
  }
}

simd fn take_notes(codec: Codec, batch: Batch, edit notes: [Note]) {
  notes.fill(cells.no_note)
  for edition, people in batch.by_edition {
    if people == 0 { continue }
    for (question, _) in codec.absent_questions(edition) {
      for_each_bit(people, person => {
        notes[person * codec.row_size + question] = cells.absent_note
      })
    }
  }

  for_each_bit(batch.findings.people, person => {
    for question in batch.findings.questions(person) {
      kind = batch.marks[question].listed_as(person)
      notes[person * codec.row_size + question] = cells.listed_note(kind)
    }
  })
}

simd fn Expander.write_forms(edit self, edit output: Output) {
  simd512.enable()
  (row_size, question_count) = (@plan.codec.row_size, @plan.survey.questions.size)
  line_room = 3 * (digits.room + 1) + row_size / shuffles.strip_size * quads.strip_room
  for person, header in @reader.batch.headers {
    output.write(line_room, (edit text) => {
      var end = digits.write(header.household, edit text, 0)
      text[end] = ','
      end = digits.write(header.person, edit text, end + 1)
      text[end] = ','
      end = digits.write(header.edition, edit text, end + 1)
      (row, notes) = (@reader.batch.rows[person * row_size..], @notes[person * row_size..])
      end = @writer.write_row(row, notes, question_count, edit text, end)
      text[end] = '\n'
      end + 1
    })
  }
}
