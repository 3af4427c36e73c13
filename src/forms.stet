// Full forms, as CSV with a line for each person and a column for each question. No name or cell
// can hold a comma or a quote, so nothing is quoted.
import ./answers { Code, blank, max_answer, refusal }
import ./batches { Batch }
import ./marks { Mark }
import ./questionnaire { Questionnaire }
import ./records { BadRecord, Codec, Header }
import ./shuffles { Group, group_size }

pub fn heading(survey: Questionnaire) -> Text {
  var text = "household,person,edition"
  for question in survey.questions { text.add(",{question.name}") }
  text
}

pub fn write_batch(batch: Batch, edit output: List<u8>) {
  for person, header in batch.headers {
    output.extend("{header.household},{header.person},{header.edition}")
    for question in 0..batch.marks.size {
      output.push(',')
      write_cell(batch.mark(person, question), batch.code(person, question), edit output)
    }

    output.push('\n')
  }
}

// Whatever was stored is always shown, even if it's wrong, so that the record can be rebuilt.
fn write_cell(mark: Mark, code: Code, edit output: List<u8>) {
  if mark is not :answered | :refused {
    output.extend(mark.name)
    if code == blank { return }
    output.push(':')
  }

  if code == refusal { output.extend("refused") } else { output.extend("{code}") }
}

pub data BadLine { line_number: Int, message: Text }

// Turns the lines of full forms back into records.
pub type Squeezer {
  survey: read Questionnaire,
  codec: Codec,
  row: List<Group>,
  line_number: Int = 0,
}

pub fn Squeezer.new(survey: Questionnaire) -> Squeezer {
  Squeezer { survey, codec: Codec(survey), row: shuffles.blank_row(survey.questions.size) }
}

// Appends the line's record to `output`, unless it's the heading or is empty.
pub fn Squeezer.add_line(edit self, line: [u8], edit output: List<u8>) {
  @line_number += 1
  if @line_number == 1 {
    if line != heading(@survey).bytes { fail @wrong_heading() }
  } else if not line.is_empty() {
    header = @read_form(line)
    @codec.squeeze(header, @row, edit output) catch problem { fail @bad_line(problem.message()) }
  }
}

// Empty input is what a failed expand leaves, and mustn't pass for a district with nobody in it.
pub fn Squeezer.finish(self) {
  if @line_number == 0 { fail @wrong_heading() }
}

fn Squeezer.wrong_heading(self) -> BadLine {
  BadLine { line_number: 1, message: "expected the heading {heading(@survey)}" }
}

fn Squeezer.bad_line(self, message: Str) -> BadLine {
  BadLine { line_number: @line_number, message }
}

// Reads the line's codes into `row`.
fn Squeezer.read_form(edit self, line: [u8]) -> Header {
  var cells = line.split(',')
  header = Header {
    household: u32(@read_number(cells.next(), "household", u32.max_value())),
    person: u16(@read_number(cells.next(), "person", u16.max_value())),
    edition: u16(@read_number(cells.next(), "edition", u16.max_value())),
  }

  for index, question in @survey.questions {
    cell = cells.next() else fail @bad_line("there's no cell for {question.name}")
    @row[index / group_size][index % group_size] = read_cell(cell)
      else fail @bad_line("{question.name} isn't a mark, or an answer from 0 to {max_answer}")
  }

  if cells.next() is not none { fail @bad_line("there are more cells than questions") }
  header
}

fn Squeezer.read_number(self, cell: [u8]?, column: Str, largest: Int) -> Int {
  digits = cell else fail @bad_line("there's no cell for {column}")
  digits.parse_digits_max(10, largest)
    else fail @bad_line("{column} isn't a number from 0 to {largest}")
}

// Returns what the tablet stored. A mark needn't be the right one, as it isn't part of a record.
fn read_cell(cell: [u8]) -> Code? {
  if read_stored(cell) is some(code) { return code }
  match cell.cut(':') {
    ("" | "skipped" | "missed" | "undecidable" | "absent", none) => blank
    ("invalid" | "unexpected" | "undecidable", some(stored)) => read_stored(stored)
    else => none
  }
}

fn read_stored(text: [u8]) -> Code? {
  if text == "refused" { return refusal }
  Code(try text.parse_digits_max(10, max_answer))
}
