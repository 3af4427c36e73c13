// Full forms, as CSV with a line for each person and a column for each question. No name or cell
// can hold a comma or a quote, so nothing is quoted.
import ./answers { Code, blank, refusal }
import ./batches { Batch }
import ./marks { Mark }
import ./questionnaire { Questionnaire }

pub fn heading(survey: Questionnaire) -> Text {
  var text = "household,person,edition"
  for question in survey.questions { text.add(",{question.name}") }
  text
}

pub fn write_batch(batch: Batch, edit output: List<u8>) {
  for person, header in batch.headers {
    output.extend("{header.household},{header.person},{header.edition}")
    for question in 0..batch.marks.size {
      output.push(',')
      write_cell(batch.mark(person, question), batch.code(person, question), edit output)
    }

    output.push('\n')
  }
}

// Whatever was stored is always shown, even if it's wrong, so that the record can be rebuilt.
fn write_cell(mark: Mark, code: Code, edit output: List<u8>) {
  if mark is not :answered | :refused {
    output.extend(mark.name)
    if code == blank { return }
    output.push(':')
  }

  if code == refusal { output.extend("refused") } else { output.extend("{code}") }
}
