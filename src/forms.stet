// Full forms, as CSV with a line for each person and a column for each question. No name or cell
// can hold a comma or a quote, so nothing is quoted.
import ./answers { max_answer }
import ./batches { Batch }
import ./cells
import ./marks
import ./questionnaire { Questionnaire }
import ./records { BadRecord, Codec, Header }
import ./shuffles { Group, group_size }

pub fn heading(survey: Questionnaire) -> Text {
  var text = "household,person,edition"
  for question in survey.questions { text.add(",{question.name}") }
  text
}

pub fn write_batch(batch: Batch, edit output: List<u8>) {
  ordinary = batch.marks.map(found => found.answered | found.refused | found.skipped)
  for person, header in batch.headers {
    output.extend("{header.household},{header.person},{header.edition}")
    for question, people in ordinary {
      code = batch.code(person, question)
      if marks.includes(people, person) {
        cells.write_ordinary(code, edit output)
      } else {
        output.push(',')
        cells.write(batch.mark(person, question), code, edit output)
      }
    }

    output.push('\n')
  }
}

pub data BadLine { line_number: Int, message: Text }

// Turns the lines of full forms back into records.
pub type Squeezer {
  survey: read Questionnaire,
  codec: Codec,
  row: List<Group>,
  line_number: Int = 0,
}

pub fn Squeezer.new(survey: Questionnaire) -> Squeezer {
  Squeezer { survey, codec: Codec(survey), row: shuffles.blank_row(survey.questions.size) }
}

// Appends the line's record to `output`, unless it's the heading or is empty.
pub fn Squeezer.add_line(edit self, line: [u8], edit output: List<u8>) {
  @line_number += 1
  if @line_number == 1 {
    if line != heading(@survey).bytes { fail @wrong_heading() }
  } else if not line.is_empty() {
    header = @read_form(line)
    @codec.squeeze(header, @row, edit output) catch problem { fail @bad_line(problem.message()) }
  }
}

// Empty input is what a failed expand leaves, and mustn't pass for a district with nobody in it.
pub fn Squeezer.finish(self) {
  if @line_number == 0 { fail @wrong_heading() }
}

fn Squeezer.wrong_heading(self) -> BadLine {
  BadLine { line_number: 1, message: "expected the heading {heading(@survey)}" }
}

fn Squeezer.bad_line(self, message: Str) -> BadLine {
  BadLine { line_number: @line_number, message }
}

// Reads the line's codes into `row`.
fn Squeezer.read_form(edit self, line: [u8]) -> Header {
  var at: Size = 0
  header = Header {
    household: u32(@read_number(line, edit at, "household", u32.max_value())),
    person: u16(@read_number(line, edit at, "person", u16.max_value())),
    edition: u16(@read_number(line, edit at, "edition", u16.max_value())),
  }

  for index, question in @survey.questions {
    if line.le64(at) is some(word) and cells.read_ordinary(word) is some((code, size)) {
      @row[index / group_size][index % group_size] = code
      at += size + 1
    } else {
      @row[index / group_size][index % group_size] = cells.read(
        @next_cell(line, edit at, question.name)
      ) else fail @bad_line("{question.name} isn't a mark, or an answer from 0 to {max_answer}")
    }
  }

  if at <= line.size { fail @bad_line("there are more cells than questions") }
  header
}

fn Squeezer.read_number(self, line: [u8], edit at: Size, column: Str, largest: Int) -> Int {
  @next_cell(line, edit at, column).parse_digits_max(10, largest)
    else fail @bad_line("{column} isn't a number from 0 to {largest}")
}

// `at` is where the cell starts. After the last cell, it's one past the end of the line.
inline fn Squeezer.next_cell(self, line: [u8], edit at: Size, column: Str) -> [u8] {
  if at > line.size { fail @bad_line("there's no cell for {column}") }
  cell = line[at..].cut(',').0
  at += cell.size + 1
  cell
}
