// Reads a stream of records in batches of 64 people, and marks every question for each of them.
import masks { Lane64 }
import ./answers { Code, blank }
import ./marks { Column, Mark, Marks, People, batch_size }
import ./pieces { Fault, Place, Sizes }
import ./questionnaire { Questionnaire }
import ./records { BadRecord, Codec, Header }
import ./shuffles { Group, group_size }

// A piece holds a full batch, even of a very long form.
pub fn piece_sizes(codec: Codec) -> Sizes {
  Sizes { piece: max(1 << 17, batch_size * codec.largest_record()), slack: 0 }
}

// Goes through the records of one piece after another.
pub type Reader {
  survey: read Questionnaire,
  codec: read Codec,
  pub readonly batch: Batch,
  starts: List<Size> = [],     // of the piece's whole records
  end: Size = 0,               // of the last of them
  done: Size = 0,              // how many of them have been in a batch
  problem: BadRecord? = none,  // with the record at `end`
}

pub fn Reader.new(survey: Questionnaire, codec: Codec) -> Reader {
  Reader { survey, codec, batch: Batch(survey) }
}

// As `Job.start`. After a damaged record, there's no telling where the next starts.
pub fn Reader.start(edit self, bytes: [u8], place: Place) -> Size {
  @starts.clear()
  @end = @codec.find_records(bytes[..place.size], edit @starts)
  @done = 0
  @problem = if place.is_last and @end < place.size { :cut_short } else { none }
  @batch.headers.clear()
  _ = @batch.add(@codec, bytes[@end..place.size]) catch problem {
    @problem = problem
    none
  }

  if @problem is none { @end } else { place.size }
}

// Fills `batch` with the next records. If there are no more, returns how many the piece had.
pub fn Reader.next_batch(edit self, bytes: [u8]) -> Int? {
  @batch.headers.clear()
  while @done < @starts.size and @batch.headers.size < batch_size {
    _ = @batch.add(@codec, bytes[@starts[@done]..]) catch problem {
      (@problem, @end) = (problem, @starts[@done])
      @starts.truncate(@done)
      break
    }

    @done += 1
  }

  if @batch.headers.is_empty() {
    problem = @problem else return @done
    fail Fault { item_number: @done + 1, offset: @end, message: problem.message() }
  }

  @batch.mark_everyone(@survey)
  none
}

// Records arrive as a row for each person. They're turned into a column for each question, so that
// a rule can be tested for the whole batch with a few vector comparisons.
pub type Batch {
  pub readonly headers: List<Header>,
  pub readonly marks: List<Marks>,  // for each question
  columns: List<Column>,
  // one after another. Those past the last header are left from earlier batches.
  rows: List<Group>,
  row_size: Size,
  edition_row: List<Group>,
}

fn Batch.new(survey: Questionnaire) -> Batch {
  row_size = shuffles.groups_for(survey.questions.size)
  Batch {
    headers: [],
    marks: List.filled(survey.questions.size, Marks {}),
    columns: List.filled(row_size * group_size, [blank; batch_size]),
    rows: List.filled(row_size * batch_size, shuffles.blank_group),
    row_size,
    edition_row: shuffles.blank_row(survey.questions.size),
  }
}

pub inline fn Batch.code(self, person: Lane64, question: Size) -> Code {
  @columns[question][person]
}

pub inline fn Batch.mark(self, person: Lane64, question: Size) -> Mark {
  @marks[question].of(person)
}

// Adds the record at the start of `bytes` and returns its size, or none if more bytes are needed.
fn Batch.add(edit self, codec: Codec, bytes: [u8]) -> Size? {
  start = @headers.size * @row_size
  (header, size) = try codec.expand(bytes, edit @edition_row, edit @rows[start..start + @row_size])
  @headers.push(header)
  size
}

fn Batch.mark_everyone(edit self, survey: Questionnaire) {
  rows_to_columns(@rows, @row_size, edit @columns)
  mark_all(survey, @headers, @columns, edit @marks)
}

simd fn rows_to_columns(rows: [Group], row_size: Size, edit columns: [Column]) {
  for group in 0..row_size {
    edit targets = columns[group * group_size..(group + 1) * group_size]
    for first_person in 0..batch_size by group_size {
      var square = [shuffles.blank_group; group_size]
      for row in 0..group_size { square[row] = rows[(first_person + row) * row_size + group] }
      swapped = shuffles.transpose(square)
      for row in 0..group_size {
        for lane in 0..group_size { targets[row][first_person + lane] = swapped[row][lane] }
      }
    }
  }
}

// Each edition's rules are run on the whole batch, and kept only for the people who had that form.
simd fn mark_all(
  survey: Questionnaire,
  headers: [Header],
  columns: [Column],
  edit all_marks: [Marks],
) {
  for edit question_marks in all_marks { question_marks = Marks {} }
  for edition in survey.editions {
    var people: People = 0
    for person, header in headers { people |= u64(header.edition == edition.number) << person }
    if people == 0 { continue }

    for item in edition.items {
      route = marks.route(item.rule, columns, all_marks)
      judged = marks.judge(route, survey.questions[item.question].codes, columns[item.question])
      all_marks[item.question].add(judged, people)
    }
  }
}
