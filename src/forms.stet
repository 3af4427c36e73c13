// Full forms, as CSV with a line for each person and a column for each question. No name or cell
// can hold a comma or a quote, so nothing is quoted.
import cpu/simd512
import ./answers { Code, max_answer }
import ./batches { Batch, Plan, Reader }
import ./cells { Note }
import ./digits
import ./findings { for_each_bit }
import ./marks { batch_size }
import ./outputs { Output }
import ./pieces { Fault, Job, Place, Sizes }
import ./quads
import ./questionnaire { Questionnaire }
import ./records { BadRecord, Codec, Header }
import ./shuffles

pub fn heading(survey: Questionnaire) -> Text {
  var text = "household,person,edition"
  for question in survey.questions { text.add(",{question.name}") }
  text
}

pub type Expander {
  plan: read Plan,
  reader: Reader,
  notes: List<Note>,  // for each cell in the batch's rows
  writer: quads.Writer,
}

pub fn Expander.new(plan: Plan) -> Expander {
  Expander {
    plan,
    reader: Reader(plan),
    notes: List.filled(batch_size * plan.codec.row_size, cells.no_note),
    writer: quads.Writer(plan.survey.questions.size),
  }
}

pub Expander is Job {
  fn start(edit self, bytes: [u8], place: Place, _seen: Size) -> Size {
    @reader.start(bytes, place)
  }

  fn step(edit self, edit bytes: [u8], edit output: Output) -> Int? {
    if @reader.next_batch(bytes) is some(records) { return records }
    take_notes(@plan.codec, @reader.batch, edit @notes)
    @write_forms(edit output)
    none
  }
}

simd fn take_notes(codec: Codec, batch: Batch, edit notes: [Note]) {
  notes.fill(cells.no_note)
  for edition, people in batch.by_edition {
    if people == 0 { continue }
    for (question, _) in codec.absent_questions(edition) {
      for_each_bit(people, person => {
        notes[person * codec.row_size + question] = cells.absent_note
      })
    }
  }

  for_each_bit(batch.findings.people, person => batch.findings.for_each(person, question => {
    kind = batch.marks[question].listed_as(person)
    notes[person * codec.row_size + question] = cells.listed_note(kind)
  }))
}

simd fn Expander.write_forms(edit self, edit output: Output) {
  simd512.enable()
  (row_size, question_count) = (@plan.codec.row_size, @plan.survey.questions.size)
  line_room = 3 * (digits.room + 1) + row_size / shuffles.strip_size * quads.strip_room
  for person, header in @reader.batch.headers {
    output.write(line_room, (edit text) => {
      var end = digits.write(header.household, edit text, 0)
      text[end] = ','
      end = digits.write(header.person, edit text, end + 1)
      text[end] = ','
      end = digits.write(header.edition, edit text, end + 1)
      (row, notes) = (@reader.batch.rows[person * row_size..], @notes[person * row_size..])
      end = @writer.write_row(row, notes, question_count, edit text, end)
      text[end] = '\n'
      end + 1
    })
  }
}

pub fn piece_sizes(survey: Questionnaire) -> Sizes {
  Sizes { piece: max(1 << 18, 512 * survey.questions.size), slack: 0 }
}

const byte_order_mark = "\u{feff}"

// Turns the lines of full forms back into records.
pub type Squeezer {
  survey: read Questionnaire,
  codec: read Codec,
  row: List<Code>,
  edition_row: List<Code>,
  end: Size = 0,  // of the piece's whole lines
  expects_heading: Bool = false,
  line_number: Int = 0,
}

pub fn Squeezer.new(survey: Questionnaire, codec: Codec) -> Squeezer {
  row = shuffles.blank_rows(1, codec.row_size)
  Squeezer { survey, codec, row, edition_row: row }
}

pub Squeezer is Job {
  fn start(edit self, bytes: [u8], place: Place, seen: Size) -> Size {
    last_break = bytes[seen..place.size].find_last('\n')
    @end = if place.is_last { place.size } else { last_break.map(at => seen + at + 1) else 0 }

    // Empty input is what a failed expand leaves, and mustn't pass for a district with nobody in
    // it.
    @expects_heading = place.offset == 0 and (@end > 0 or place.is_last)
    @line_number = 0
    @end
  }

  fn step(edit self, edit bytes: [u8], edit output: Output) -> Int? {
    var rest = bytes[..@end]
    while @expects_heading or not rest.is_empty() {
      (line, after) = rest.cut('\n')
      @add_line(if after is none { line } else { line.strip_suffix("\r") else line }, edit output)
      rest = after else break
    }

    @line_number
  }
}

// Appends the line's record to `output`, unless it's the heading or is empty.
fn Squeezer.add_line(edit self, line: [u8], edit output: Output) {
  @line_number += 1
  if @expects_heading {
    @expects_heading = false
    if (line.strip_prefix(byte_order_mark) else line) != heading(@survey).bytes {
      fail @bad_line("expected the heading {heading(@survey)}")
    }
  } else if not line.is_empty() {
    header = @read_form(line)
    @codec.squeeze(header, @row, edit @edition_row, edit output) catch problem {
      fail @bad_line(problem.message())
    }
  }
}

fn Squeezer.bad_line(self, message: Str) -> Fault {
  Fault { item_number: @line_number, offset: 0, message }
}

// Reads the line's codes into `row`.
fn Squeezer.read_form(edit self, line: [u8]) -> Header {
  var at: Size = 0
  header = Header {
    household: u32(@read_number(line, edit at, "household", u32.max_value())),
    person: u16(@read_number(line, edit at, "person", u16.max_value())),
    edition: u16(@read_number(line, edit at, "edition", u16.max_value())),
  }

  for index, question in @survey.questions {
    if line.le64(at) is some(word) and cells.read_ordinary(word) is some((code, size)) {
      @row[index] = code
      at += size + 1
    } else {
      @row[index] = cells.read(@next_cell(line, edit at, question.name))
        else fail @bad_line("{question.name} isn't a mark, or an answer from 0 to {max_answer}")
    }
  }

  if at <= line.size { fail @bad_line("there are more cells than questions") }
  header
}

fn Squeezer.read_number(self, line: [u8], edit at: Size, column: Str, largest: Int) -> Int {
  @next_cell(line, edit at, column).parse_digits_max(10, largest)
    else fail @bad_line("{column} isn't a number from 0 to {largest}")
}

// `at` is where the cell starts. After the last cell, it's one past the end of the line.
inline fn Squeezer.next_cell(self, line: [u8], edit at: Size, column: Str) -> [u8] {
  if at > line.size { fail @bad_line("there's no cell for {column}") }
  cell = line[at..].cut(',').0
  at += cell.size + 1
  cell
}
