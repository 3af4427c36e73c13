// Reads a stream of records in batches of 64 people, and marks every question for each of them.
import masks { Lane64 }
import ./answers { Code, blank }
import ./marks { Column, Mark, Marks, People, batch_size }
import ./questionnaire { Questionnaire }
import ./records { BadRecord, Codec, Header }
import ./shuffles { Group, group_size }

// Records are counted from 1, and bytes from 0.
pub data Damaged { record_number: Int, offset: Int, problem: BadRecord }

// Calls `visit` for each batch, in order. A chunk may end anywhere in a record. If a record is
// damaged, it visits those before it and then fails, since there's no telling where the next
// starts.
pub fn for_each<E>(
  survey: Questionnaire,
  next_chunk: fn() -> List<u8>? fails E,
  visit: fn(Batch) fails E,
) {
  var batch = Batch(survey), codec = Codec(survey), pending = List<u8>()
  var record_number = 1, offset = 0
  while next_chunk() is some(chunk) {
    pending.extend(chunk)
    var used: Size = 0
    loop {
      added = batch.add(edit codec, pending[used..]) catch problem {
        batch.flush(survey, visit)
        fail Damaged { record_number, offset: offset + used, problem }
      }

      used += added else break
      record_number += 1
      if batch.headers.size == batch_size { batch.flush(survey, visit) }
    }

    pending.remove_range(0, used)
    offset += used
  }

  batch.flush(survey, visit)
  if not pending.is_empty() { fail Damaged { record_number, offset, problem: :cut_short } }
}

// Records arrive as a row for each person. They're turned into a column for each question, so that
// a rule can be tested for the whole batch with a few vector comparisons.
pub type Batch {
  pub readonly headers: List<Header>,
  pub readonly marks: List<Marks>,  // for each question
  columns: List<Column>,
  // one after another. Those past the last header are left from earlier batches.
  rows: List<Group>,
  row_size: Size,
}

fn Batch.new(survey: Questionnaire) -> Batch {
  row_size = shuffles.groups_for(survey.questions.size)
  Batch {
    headers: [],
    marks: List.filled(survey.questions.size, Marks {}),
    columns: List.filled(row_size * group_size, [blank; batch_size]),
    rows: List.filled(row_size * batch_size, shuffles.blank_group),
    row_size,
  }
}

pub inline fn Batch.code(self, person: Lane64, question: Size) -> Code {
  @columns[question][person]
}

pub inline fn Batch.mark(self, person: Lane64, question: Size) -> Mark {
  @marks[question].of(person)
}

// Adds the record at the start of `bytes` and returns its size, or none if more bytes are needed.
fn Batch.add(edit self, edit codec: Codec, bytes: [u8]) -> Size? {
  start = @headers.size * @row_size
  (header, size) = try codec.expand(bytes, edit @rows[start..start + @row_size])
  @headers.push(header)
  size
}

fn Batch.flush<E>(edit self, survey: Questionnaire, visit: fn(Batch) fails E) {
  if @headers.is_empty() { return }
  rows_to_columns(@rows, @row_size, edit @columns)
  mark_all(survey, @headers, @columns, edit @marks)
  visit(self)
  @headers.clear()
}

simd fn rows_to_columns(rows: [Group], row_size: Size, edit columns: [Column]) {
  for group in 0..row_size {
    edit targets = columns[group * group_size..(group + 1) * group_size]
    for first_person in 0..batch_size by group_size {
      var square = [shuffles.blank_group; group_size]
      for row in 0..group_size { square[row] = rows[(first_person + row) * row_size + group] }
      swapped = shuffles.transpose(square)
      for row in 0..group_size {
        for lane in 0..group_size { targets[row][first_person + lane] = swapped[row][lane] }
      }
    }
  }
}

// Each edition's rules are run on the whole batch, and kept only for the people who had that form.
simd fn mark_all(
  survey: Questionnaire,
  headers: [Header],
  columns: [Column],
  edit all_marks: [Marks],
) {
  for edit question_marks in all_marks { question_marks = Marks {} }
  for edition in survey.editions {
    var people: People = 0
    for person, header in headers { people |= u64(header.edition == edition.number) << person }
    if people == 0 { continue }

    for item in edition.items {
      route = marks.route(item.rule, columns, all_marks)
      judged = marks.judge(route, survey.questions[item.question].codes, columns[item.question])
      all_marks[item.question].add(judged, people)
    }
  }
}
