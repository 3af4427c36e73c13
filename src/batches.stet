// Reads a stream of records in batches of 64 people, and marks every question for each of them.
import masks { Lane64 }
import cpu/simd512
import ./answers { Code, blank }
import ./bits { low_bits }
import ./findings { Findings }
import ./marks { Column, Mark, Marks, People, batch_size }
import ./pieces { Fault, Place, Sizes }
import ./questionnaire { Questionnaire }
import ./records { BadRecord, Codec, Header }
import ./schedule { Schedule }
import ./shuffles { group_size, strip_size }

// All that's worked out from the questionnaire beforehand. Every core reads the same one.
pub data Plan { survey: Questionnaire, codec: Codec, schedule: Schedule }

pub fn Plan.new(take survey: Questionnaire) -> Plan {
  Plan { codec: Codec(survey), schedule: Schedule(survey), survey }
}

// A piece holds a full batch, even of a very long form.
pub fn piece_sizes(codec: Codec, usual: Size = 1 << 17) -> Sizes {
  Sizes { piece: max(usual, batch_size * codec.largest_record), slack: records.slack }
}

// Goes through the records of one piece after another.
pub type Reader {
  codec: read Codec,
  schedule: read Schedule,
  pub readonly batch: Batch,
  starts: List<Size> = [],     // of the piece's whole records
  end: Size = 0,               // of the last of them
  done: Size = 0,              // how many of them have been in a batch
  problem: BadRecord? = none,  // with the record at `end`
}

pub fn Reader.new(plan: Plan) -> Reader {
  Reader { codec: plan.codec, schedule: plan.schedule, batch: Batch(plan.survey, plan.codec) }
}

// As `Job.start`. After a damaged record, there's no telling where the next starts.
pub fn Reader.start(edit self, bytes: [u8], place: Place) -> Size {
  @starts.clear()
  @end = @codec.find_records(bytes, place.size, edit @starts)
  @done = 0
  @problem = @codec.problem_with(bytes[@end..place.size])
  if @problem is none and place.is_last and @end < place.size { @problem = :cut_short }
  if @problem is none { @end } else { place.size }
}

// Fills `batch` with the next records. If there are no more, returns how many the piece had.
pub fn Reader.next_batch(edit self, bytes: [u8]) -> Int? {
  if @done == @starts.size {
    problem = @problem else return @done
    fail Fault { item_number: @done + 1, offset: @end, message: problem.message() }
  }

  if not @batch.expand(@codec, bytes, @starts[@done..].first_items(batch_size)) {
    @stop_at_first_problem(bytes)
    return @next_batch(bytes)
  }

  @done += @batch.headers.size
  @schedule.mark_all(@batch.by_edition, @batch.columns, edit @batch.marks)
  @batch.findings.collect(@batch.marks)
  none
}

fn Reader.stop_at_first_problem(edit self, bytes: [u8]) {
  damaged = @starts.find_where(start => @codec.problem_with(bytes[start..]) is not none)
    else panic("a code is only lost if it's the reserved one")
  @end = @starts[damaged]
  @problem = @codec.problem_with(bytes[@end..])
  @starts.truncate(damaged)
}

// Records arrive as a row for each person. They're turned into a column for each question, so that
// a rule can be tested for the whole batch with a few vector comparisons.
pub type Batch {
  pub readonly headers: List<Header>,
  pub readonly marks: List<Marks>,  // for each question
  pub readonly findings: Findings,
  pub readonly by_edition: List<People>,
  columns: List<Column>,
  // one after another. Those past the last header are left from earlier batches.
  pub readonly rows: List<Code>,
  edition_rows: List<Code>,  // scratch space for a few records' codes, in their editions' orders
}
  claim @findings.are_of(@marks)

fn Batch.new(survey: Questionnaire, codec: Codec) -> Batch {
  Batch {
    headers: [],
    marks: List.filled(survey.questions.size, Marks {}),
    findings: Findings(survey.questions.size),
    by_edition: List.filled(survey.editions.size, People(0)),
    columns: List.filled(codec.row_size, [blank; batch_size]),
    rows: shuffles.blank_rows(batch_size, codec.row_size),
    edition_rows: shuffles.blank_rows(group_size, codec.row_size),
  }
}

pub spec fn Batch.code_at(self, person: Lane64, question: Int) -> Code {
  if @columns.get(question) is some(column) { column[person] } else { blank }
}

pub inline fn Batch.code(self, person: Lane64, question: Size) -> Code {
  claim result == @code_at(person, question)

  @columns[question][person]
}

// Expands the records into `rows` and `columns`. Returns false if one has the reserved code, which
// shows as fewer codes than were stored.
simd fn Batch.expand(edit self, codec: Codec, bytes: [u8], starts: [Size]) -> Bool {
  simd512.enable()
  row_size = codec.row_size
  var stored = 0, editions = [u16(0); group_size]
  @headers.clear()
  @by_edition.fill(0)
  for first in 0..starts.size by group_size {
    few = starts[first..].first_items(group_size)
    for index, start in few {
      header = records.read_header(bytes[start..])
      @headers.push(header)
      editions[index] = codec.edition_index(header.edition) else panic("the record was found")
      @by_edition[editions[index]] |= u64(1) << (first + index)
      stored += codec.spread(
        editions[index],
        bytes[start..],
        edit @edition_rows[index * row_size..],
      )
    }

    for index in 0..few.size {
      edition_row = @edition_rows[index * row_size..]
      codec.align(editions[index], edition_row, edit @rows[(first + index) * row_size..])
    }
  }

  rows_to_columns(@rows, row_size, edit @columns)
  everyone = low_bits(starts.size)
  for column in @columns {
    stored -= (masks.bitmask_x64(person => column[person] != blank) & everyone).count_ones()
  }

  stored == 0
}

simd fn rows_to_columns(rows: [Code], row_size: Size, edit columns: [Column]) {
  simd512.enable()
  for first_question in 0..row_size by strip_size {
    edit targets = columns[first_question..first_question + strip_size]
    for first_person in 0..batch_size by group_size {
      var squares = [[blank; strip_size]; group_size]
      for row in 0..group_size {
        squares[row] =
          shuffles.load<strip_size, Code>(rows, (first_person + row) * row_size + first_question)
      }

      swapped = shuffles.transpose(squares)
      for row in 0..group_size {
        for square in 0..strip_size / group_size {
          group = shuffles.load<group_size, Code>(swapped[row], square * group_size)
          shuffles.store(group, edit targets[square * group_size + row], first_person)
        }
      }
    }
  }
}
