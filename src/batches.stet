// Reads a stream of records in batches of 64 people, and marks every question for each of them.
part proofs/batches

import masks { Lane64 }
import cpu/simd512
import ./answers { Code, blank }
import ./bits { low_bits }
import ./findings { Findings }
import ./marks { Column, Mark, Marks, People, batch_size }
import ./pieces { Fault, Place, Sizes }
import ./questionnaire { Item, Questionnaire, asks }
import ./records { BadRecord, Codec, Header }
import ./schedule { Schedule, had, is_marked }
import ./shuffles { group_size, strip_size }
import ./tablets

// All that's worked out from the questionnaire beforehand. Every core reads the same one.
pub type Plan { pub readonly survey: Questionnaire, pub readonly codec: Codec, schedule: Schedule }
  claim @codec.survey == @survey and @schedule.survey == @survey

pub fn Plan.new(take survey: Questionnaire) -> Plan {
  claim result.survey == survey

  Plan { codec: Codec(survey), schedule: Schedule(survey), survey }
}

// A piece holds a full batch, even of a very long form.
pub fn piece_sizes(codec: Codec, usual: Size = 1 << 17) -> Sizes {
  Sizes { piece: max(usual, batch_size * codec.largest_record), slack: records.slack }
}

// Goes through the records of one piece after another.
pub type Reader {
  pub readonly codec: read Codec,
  schedule: read Schedule,
  pub readonly batch: Batch,
  starts: List<Size> = [],     // of the piece's whole records
  end: Size = 0,               // of the last of them
  done: Size = 0,              // how many of them have been in a batch
  problem: BadRecord? = none,  // with the record at `end`
}
  claim @schedule.survey == @codec.survey and @batch.suits(@codec)

pub fn Reader.new(plan: Plan) -> Reader {
  claim result.codec == plan.codec

  Reader { codec: plan.codec, schedule: plan.schedule, batch: Batch(plan.survey, plan.codec) }
}

// As `Job.start`. After a damaged record, there's no telling where the next starts.
pub fn Reader.start(edit self, bytes: [u8], place: Place) -> Size {
  claim @codec == old @codec and @done == 0
  claim tablets.are_records(@codec.survey.editions, bytes, @starts, @end)

  // No byte of the input is passed over, unless a problem is waiting to be reported.
  claim @problem is not none or (result == @end and (not place.is_last or @end == place.size))

  @starts.clear()
  @end = @codec.find_records(bytes, place.size, edit @starts)
  @done = 0
  @problem = @codec.problem_with(bytes[@end..place.size])
  if @problem is none and place.is_last and @end < place.size { @problem = :cut_short }
  if @problem is none { @end } else { place.size }
}

// Fills `batch` with the next records. If there are no more, returns how many the piece had.
pub fn Reader.next_batch(edit self, bytes: [u8]) -> Int? {
  claim @codec == old @codec
  claim if succeeds { @follows(old self, result) }

  // The batch has the records that come next, and each person has the marks that their form gives.
  claim if succeeds and result is none {
    @done == old @done + @batch.headers.size
      and @done <= @starts.size
      and @starts.is_prefix_of(old @starts)
      and every person in 0..@batch.headers.size {
        record = bytes[@starts[old @done + person]..]
        @batch.has_record(@codec, person, record)
          and not @codec.has_reserved_code(record)
          and @batch.is_judged(@codec, person, @codec.edition_of(record))
      }
  }

  if @done == @starts.size {
    problem = @problem else return @done
    fail Fault { item_number: @done + 1, offset: @end, message: problem.message() }
  }

  if not @batch.expand(@codec, bytes, @starts[@done..].first_items(batch_size)) {
    @stop_at_first_problem(bytes)
    return @next_batch(bytes)
  }

  @done += @batch.headers.size
  @schedule.mark_all(@batch.by_edition, @batch.columns, edit @batch.marks)
  @batch.findings.collect(@batch.marks)
  none
}

// The record of a person in the batch. `bytes` are those that it was filled from.
pub fn Reader.record(self, bytes: [u8], person: Lane64) -> [u8] {
  from bytes
  require person < @batch.headers.size

  index = @done - @batch.headers.size + person
  bytes[@starts[index]..if index + 1 < @starts.size { @starts[index + 1] } else { @end }]
}

// Whether one step from `before` lost no record and no problem. It either took the next batch, or
// gave the `count` of a piece that was all done and had nothing to report.
pub spec fn Reader.follows(self, before: Reader, count: Int?) -> Bool {
  if count is some(all) {
    return all == before.starts.size and before.done == all and before.problem is none
  }

  @batch.headers.size > 0
    and @done == before.done + @batch.headers.size
    and (@problem is not none or (@starts == before.starts and before.problem is none))
}

fn Reader.stop_at_first_problem(edit self, bytes: [u8]) {
  claim @codec == old @codec
    and @done == old @done
    and @starts.is_prefix_of(old @starts)
    and @problem is not none

  damaged = @starts.find_where(start => @codec.problem_with(bytes[start..]) is not none)
    else panic("a code is only lost if it's the reserved one")
  @end = @starts[damaged]
  @problem = @codec.problem_with(bytes[@end..])
  @starts.truncate(damaged)
}

// Records arrive as a row for each person. They're turned into a column for each question, so that
// a rule can be tested for the whole batch with a few vector comparisons.
pub type Batch {
  pub readonly headers: List<Header>,
  pub readonly marks: List<Marks>,  // for each question
  pub readonly findings: Findings,
  pub readonly by_edition: List<People>,
  pub readonly columns: List<Column>,
  // one after another. Those past the last header are left from earlier batches.
  pub readonly rows: List<Code>,
  edition_rows: List<Code>,  // scratch space for a few records' codes, in their editions' orders
}
  claim @findings.are_of(@marks)

// Whether it has the sizes for this questionnaire, and its rows are padded with blanks.
pub spec fn Batch.suits(self, codec: Codec) -> Bool {
  @headers.size <= batch_size
    and @marks.size == codec.survey.questions.size
    and @by_edition.size == codec.survey.editions.size
    and @columns.size == codec.row_size
    and are_padded(@rows, codec)
}

// Whether a person's header, edition, row and codes in the columns are those of this record.
pub spec fn Batch.has_record(self, codec: Codec, person: Lane64, record: [u8]) -> Bool {
  row = row_of(@rows, codec.row_size, person)
  is_filed(@headers, @by_edition, codec, person, record)
    and codec.is_row_of(record, row)
    and every question, code in row { @code_at(person, question) == code }
}

// Whether a person had this edition, and has the marks that its form gives for their row.
pub spec fn Batch.is_judged(self, codec: Codec, person: Lane64, edition: Int) -> Bool {
  row = row_of(@rows, codec.row_size, person)
  had(@by_edition, person, edition)
    and is_marked(codec.survey, codec.items(edition), @columns, @marks, person)
    and codec.has_only_asked(edition, row)
    and every question, code in row { @code_at(person, question) == code }
}

pub spec fn row_of(rows: [Code], row_size: Int, person: Int) -> [Code] {
  start = person * row_size
  if 0 <= start <= start + row_size <= rows.size { rows[start..start + row_size] } else { [] }
}

fn Batch.new(survey: Questionnaire, codec: Codec) -> Batch {
  proved require codec.survey == survey
  claim result.suits(codec)

  Batch {
    headers: [],
    marks: List.filled(survey.questions.size, Marks {}),
    findings: Findings(survey.questions.size),
    by_edition: List.filled(survey.editions.size, People(0)),
    columns: List.filled(codec.row_size, [blank; batch_size]),
    rows: shuffles.blank_rows(batch_size, codec.row_size),
    edition_rows: shuffles.blank_rows(group_size, codec.row_size),
  }
}

pub spec fn Batch.code_at(self, person: Lane64, question: Int) -> Code {
  if @columns.get(question) is some(column) { column[person] } else { blank }
}

pub inline fn Batch.code(self, person: Lane64, question: Size) -> Code {
  claim result == @code_at(person, question)

  @columns[question][person]
}

// Expands the records into `rows` and `columns`. Returns false if one has the reserved code, which
// shows as fewer codes than were stored.
simd fn Batch.expand(edit self, codec: Codec, bytes: [u8], starts: [Size]) -> Bool {
  proved require @suits(codec) and starts.size <= batch_size
  claim @suits(codec) and @headers.size == starts.size
  claim every person, start in starts { @has_record(codec, person, bytes[start..]) }
  claim result == every start in starts {
    start <= bytes.size and not codec.has_reserved_code(bytes[start..])
  }

  simd512.enable()
  row_size = codec.row_size
  var stored = 0, editions = [u16(0); group_size]
  @headers.clear()
  @by_edition.fill(0)
  for group in 0..starts.size.ceil_div(group_size) {
    invariant @marks == old @marks and @columns == old @columns and @findings == old @findings
    invariant are_filed(
      @headers,
      @by_edition,
      codec,
      bytes,
      starts,
      min(group * group_size, starts.size),
    )
    invariant stored == all_stored(codec, bytes, starts, min(group * group_size, starts.size))
    invariant are_padded(@rows, codec)
      and are_rows_of(@rows, codec, bytes, starts, min(group * group_size, starts.size))

    first = group * group_size
    few = starts[first..].first_items(group_size)
    for index, start in few {
      invariant are_filed(@headers, @by_edition, codec, bytes, starts, first + index)
      invariant stored == all_stored(codec, bytes, starts, first + index)
      invariant every earlier in 0..index {
        is_spread(@edition_rows, earlier, editions[earlier], codec, bytes, few[earlier])
      }

      header = records.read_header(bytes[start..])
      @headers.push(header)
      editions[index] = codec.edition_index(header.edition) else panic("the record was found")
      proof set_bit_if(@by_edition[editions[index]], first + index, true)
      @by_edition[editions[index]] |= u64(1) << (first + index)
      stored += codec.spread(
        editions[index],
        bytes[start..],
        edit @edition_rows[index * row_size..],
      )
      prove every earlier in 0..index {
        is_spread(@edition_rows, earlier, editions[earlier], codec, bytes, few[earlier])
      } by {
        rows_are_apart(row_size, earlier, index)
        forms_fit_in_rows(codec, editions[earlier])
      }

      proof row_starts_at_its_cell(@edition_rows, row_size, index)
    }

    for index in 0..few.size {
      invariant are_padded(@rows, codec) and are_rows_of(@rows, codec, bytes, starts, first + index)

      edition_row = @edition_rows[index * row_size..]
      spec before = @rows
      codec.align(editions[index], edition_row, edit @rows[(first + index) * row_size..])
      proof row_starts_at_its_cell(@edition_rows, row_size, index)
      proof row_starts_at_its_cell(@rows, row_size, first + index)
      proof row_is_added(before, @rows, codec, bytes, starts, first + index)
    }
  }

  rows_to_columns(@rows, row_size, edit @columns)
  everyone = low_bits(starts.size)
  for question, column in @columns {
    invariant stored
      == all_stored(codec, bytes, starts, starts.size) - all_filled(@columns, starts.size, question)

    filled = masks.bitmask_x64(person => column[person] != blank)
    proof column_is_counted(column, filled, starts.size)
    stored -= (filled & everyone).count_ones()
  }

  prove every person, start in starts { @has_record(codec, person, bytes[start..]) } by {
    rows_are_apart(row_size, person, batch_size)
  }

  proof reserved_codes_are_noticed(self, codec, bytes, starts, starts.size)
  stored == 0
}

simd fn rows_to_columns(rows: [Code], row_size: Size, edit columns: [Column]) {
  proved require row_size % strip_size == 0 and columns.size == row_size
  claim every question in 0..row_size {
    has_column(rows, row_size, question, columns[question], batch_size)
  }

  simd512.enable()
  for strip in 0..row_size / strip_size {
    first_question = strip * strip_size
    edit targets = columns[first_question..first_question + strip_size]
    for group in 0..batch_size / group_size {
      invariant every lane in 0..strip_size {
        has_column(rows, row_size, first_question + lane, targets[lane], group * group_size)
      }

      first_person = group * group_size
      var squares = [[blank; strip_size]; group_size]
      for row in 0..group_size {
        invariant every done in 0..row {
          every lane in 0..strip_size {
            squares[done][lane]
              == cell_of(rows, row_size, first_person + done, first_question + lane)
          }
        }

        squares[row] =
          shuffles.load<strip_size, Code>(rows, (first_person + row) * row_size + first_question)
      }

      swapped = shuffles.transpose(squares)
      for row in 0..group_size {
        invariant every lane in 0..strip_size {
          has_column(
            rows,
            row_size,
            first_question + lane,
            targets[lane],
            first_person + if lane % group_size < row { group_size } else { 0 },
          )
        }

        for square in 0..strip_size / group_size {
          invariant every lane in 0..strip_size {
            is_done =
              lane % group_size < row or (lane % group_size == row and lane / group_size < square)
            has_column(
              rows,
              row_size,
              first_question + lane,
              targets[lane],
              first_person + if is_done { group_size } else { 0 },
            )
          }

          codes = shuffles.load<group_size, Code>(swapped[row], square * group_size)

          shuffles.store(codes, edit targets[square * group_size + row], first_person)
        }
      }
    }

    prove every question in first_question..first_question + strip_size {
      has_column(
        rows,
        row_size,
        first_question + (question - first_question),
        targets[question - first_question],
        batch_size,
      )
    }
  }
}
