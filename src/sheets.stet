// Reads the cells of many lines side by side, with a line in each lane of a vector. Where a cell
// starts depends on the one before it, so within one line there'd be nothing to do at once.
part proofs/sheets

import masks
import cpu/simd
import cpu/simd512
import ./answers { Code, blank, refusal }
import ./bits { SetBits, low_bits }
import ./cells
import ./digits
import ./numberings { Entry, Numbering }
import ./questionnaire { Question }
import ./shuffles { group_size, strip_size }
import ./wording { cell_start, has_cell, is_cell_of, is_first_comma }

pub const most_lines = 128

// Lines have to end before this, so that their offsets fit in a lane.
pub const reach = 1 << 30

const lanes = 64

pub type Sheet {
  is_narrow: List<Bool>,  // for each question, whether all its codes have one digit
  row_size: Size,
  line_count: Size = 0,
  cursors: List<u32>,  // where each line's next cell starts
  ends: List<u32>,
  is_bad: List<Bool>,
  columns: List<Code>,  // for a group of questions
  rows: List<Code>,
}
  claim @cursors.size == most_lines and @ends.size == most_lines and @is_bad.size == most_lines
  claim @columns.size == group_size * most_lines
    and @row_size % 64 == 0
    and @is_narrow.size <= @row_size
  claim @line_count <= most_lines and every line in 0..@line_count { @ends[line] < reach }

pub fn Sheet.new(questions: [Question]) -> Sheet {
  row_size = shuffles.row_size(questions.size)
  Sheet {
    is_narrow: questions.map(question => question.codes.all(span => span.high < 10)),
    row_size,
    cursors: List.filled(most_lines, u32(0)),
    ends: List.filled(most_lines, u32(0)),
    is_bad: List.filled(most_lines, false),
    columns: List.filled(group_size * most_lines, blank),
    rows: shuffles.blank_rows(most_lines, row_size),
  }
}

pub fn Sheet.clear(edit self) { @line_count = 0 }

// Adds a line whose cells go from `start` to `end`. The text has to have a comma at `end`.
pub inline fn Sheet.add_line(edit self, start: Size, end: Size) {
  require end < reach

  @cursors[@line_count] = u32(start)
  @ends[@line_count] = u32(end)
  @is_bad[@line_count] = false
  @line_count += 1
}

// Returns a line's codes, unless it has a cell that can't be read, or too many or too few.
pub inline fn Sheet.row(self, line: Size) -> [Code]? {
  claim (result is not none) == @has_row(line)
  claim if result is some(row) {
    every question, code in row { code == code_at(@rows, @row_size, line, question) }
  }

  if @is_bad[line] or @cursors[line] != @ends[line] + 1 { return none }
  @rows[line * @row_size..]
}

spec fn Sheet.has_row(self, line: Size) -> Bool {
  line < most_lines and not @is_bad[line] and @cursors[line] == @ends[line] + 1
}

pub simd fn Sheet.read(edit self, numbering: Numbering, text: [u8]) {
  require text.size >= 8

  // A line that has a row has a cell for each question and no more, and each says what's in the
  // row.
  claim every line in 0..@line_count {
    start = (old @cursors)[line]
    if is_readable(text, start, @ends[line], @is_narrow.size) and @has_row(line) {
      cell_start(text, start, @is_narrow.size) == @ends[line] + 1
        and every question in 0..@is_narrow.size {
          is_cell_of(numbering, text, start, question, code_at(@rows, @row_size, line, question))
        }
    }
  }

  simd512.enable()
  simd.enable_gathers()
  lane_count = @line_count.round_up(strip_size)
  @cursors[@line_count..lane_count].fill(0)
  spec starts = @cursors
  for group in 0..@is_narrow.size.ceil_div(group_size) {
    invariant every line in 0..@line_count {
      done = min(group * group_size, @is_narrow.size)
      if is_readable(text, starts[line], @ends[line], @is_narrow.size) {
        @cursors[line] <= reach + 8 * done
          and if not @is_bad[line] and @cursors[line] <= @ends[line] + 1 {
            @cursors[line] == cell_start(text, starts[line], done) and every question in 0..done {
              is_cell_of(
                numbering,
                text,
                starts[line],
                question,
                code_at(@rows, @row_size, line, question),
              )
            }
          }
      }
    }

    first_question = group * group_size
    count = min(group_size, @is_narrow.size - first_question)
    for question in 0..count {
      invariant every line in 0..@line_count {
        if is_readable(text, starts[line], @ends[line], @is_narrow.size) {
          @cursors[line] <= reach + 8 * (first_question + question)
            and if not @is_bad[line] and @cursors[line] <= @ends[line] + 1 {
              @cursors[line] == cell_start(text, starts[line], first_question + question)
                and (every earlier in 0..first_question {
                  is_cell_of(
                    numbering,
                    text,
                    starts[line],
                    earlier,
                    code_at(@rows, @row_size, line, earlier),
                  )
                })
                and every earlier in first_question..first_question + question {
                  is_cell_of(
                    numbering,
                    text,
                    starts[line],
                    earlier,
                    @columns[(earlier - first_question) * most_lines + line],
                  )
                }
            }
        }
      }

      edit column = @columns[question * most_lines..][..most_lines]
      read_column(
        numbering,
        text,
        @is_narrow[first_question + question],
        @ends[..@line_count],
        edit @cursors,
        edit @is_bad,
        edit column,
      )
    }

    @columns[count * most_lines..].fill(blank)
    columns_to_rows(@columns, lane_count, edit @rows, @row_size, first_question)
  }
}

// Reads the next cell of each line.
inline fn read_column(
  numbering: Numbering,
  text: [u8],
  is_narrow: Bool,
  ends: [u32],
  edit cursors: [u32],
  edit is_bad: [Bool],
  edit column: [Code],
) {
  require text.size >= 8
  proved require ends.size <= most_lines
    and cursors.size == most_lines
    and is_bad.size == most_lines
    and column.size == most_lines
  claim every line, end in ends {
    (is_bad[line] or not (old is_bad)[line])
      and is_step(
        numbering,
        text,
        end,
        (old cursors)[line],
        cursors[line],
        column[line],
        is_bad[line],
      )
  }

  // The unusual cells are left until all the vectors are under way.
  var unusual = [u64(0); most_lines / lanes]
  for strip in 0..ends.size.ceil_div(strip_size) {
    invariant every line in 0..most_lines {
      if line >= strip * strip_size {
        cursors[line] == (old cursors)[line] and not has_bit(unusual[line / lanes], line % lanes)
      } else if has_bit(unusual[line / lanes], line % lanes) {
        cursors[line] == (old cursors)[line]
      } else {
        line >= ends.size
          or is_step(
            numbering,
            text,
            ends[line],
            (old cursors)[line],
            cursors[line],
            column[line],
            false,
          )
      }
    }

    first = strip * strip_size
    edit own_cursors = cursors[first..][..strip_size]
    edit codes = column[first..][..strip_size]
    found = if is_narrow {
      read_usual(numbering, text, edit own_cursors, edit codes, read_digit)
    } else {
      read_usual(numbering, text, edit own_cursors, edit codes, read_four_digits)
    }

    unusual[first / lanes] |= u64(found) << (first % lanes)
  }

  for index, bits in unusual {
    invariant are_stepped(
      numbering,
      text,
      ends,
      old cursors,
      cursors,
      column,
      old is_bad,
      is_bad,
      unusual,
      lanes * index,
    )

    lines = SetBits { left: bits & low_bits(ends.size - lanes * index) }
    for bit in lines {
      invariant _rest.is_rest_of(lines.left)
      invariant are_stepped(
        numbering,
        text,
        ends,
        old cursors,
        cursors,
        column,
        old is_bad,
        is_bad,
        unusual,
        lanes * index + _rest.position(),
      )

      line = lanes * index + bit
      if read_unusual(numbering, text[..ends[line] + 1], cursors[line]) is some((code, next)) {
        proof cell_is_in_whole_text(numbering, text, ends[line], cursors[line], next, code)
        (column[line], cursors[line]) = (code, u32(next))
      } else {
        is_bad[line] = true
      }
    }
  }
}

fn halves(text: Str) -> (u32, u32) {
  word = text.bytes.load_le64_padded()
  (u32.wrap(word), u32(word >> 32))
}

const skipped = halves("skipped,")
const refused = halves("refused,")
const absent = halves("absent,")
const comma = u32(',')

// Reads each line's next cell, if it's `skipped`, `refused`, `absent`, a listed number or one that
// `read_number` takes, and moves its cursor past the comma. Returns a bit for each of the other
// lines.
inline fn read_usual(
  numbering: Numbering,
  text: [u8],
  edit cursors: [u32],
  edit codes: [Code],
  read_number: fn(u32, u32) -> Number,
) -> u32 {
  require cursors.size == strip_size, codes.size == strip_size, text.size >= 8
  proved require every word: u64 {
    read_number(u32.wrap(word), u32(word >> 32)).is_right_for(word)
  }

  claim every lane in 0..strip_size {
    at = (old cursors)[lane]
    if has_bit(result, lane) {
      cursors[lane] == at
    } else {
      (at > u32.max_value() - 8 or at < cursors[lane] <= at + 8)
        and (at > min(text.size - 8, reach)
          or has_cell(numbering, text[at..], cursors[lane] - at - 1, codes[lane]))
    }
  }

  // A line with too few cells runs on into the others, and past them it has nothing to read.
  last_word = u32(min(text.size - 8, reach))
  var words = [u64(0); strip_size]
  for lane in 0..strip_size { words[lane] = text.load_le64(min(cursors[lane], last_word)) }

  var steps = [u32(0); strip_size], values = [u32(0); strip_size]
  for lane in 0..strip_size {
    word = words[lane]
    (values[lane], steps[lane]) = read_word(word, read_number(u32.wrap(word), u32(word >> 32)))
  }

  for index, entry in numbering.entries {
    invariant every lane in 0..strip_size {
      is_read(numbering, index, words[lane], steps[lane], values[lane])
    }

    read_listed(entry, words, edit values, edit steps)
  }

  prove every lane in 0..strip_size {
    if steps[lane] != 0 and cursors[lane] <= last_word {
      steps[lane] <= 8
        and has_cell(numbering, text[cursors[lane]..], steps[lane] - 1, u16.wrap(values[lane]))
    }
  } by {
    word_has_cell(numbering, text[cursors[lane]..], words[lane], steps[lane], values[lane])
  }

  for lane in 0..strip_size { codes[lane] = u16.wrap(values[lane]) }
  for lane in 0..strip_size { cursors[lane] +%= steps[lane] }
  masks.bitmask_x32(lane => steps[lane] == 0)
}

// Gives the lanes that have this entry's number its word's code, whatever they'd been read as.
inline fn read_listed(
  entry: Entry,
  words: [u64; strip_size],
  edit values: [u32; strip_size],
  edit steps: [u32; strip_size],
) {
  claim every lane in 0..strip_size {
    if entry.starts(words[lane]) {
      values[lane] == entry.code() and steps[lane] == entry.text.size + 1
    } else {
      values[lane] == (old values)[lane] and steps[lane] == (old steps)[lane]
    }
  }

  (code, step) = (u32(entry.code()), u32(entry.text.size + 1))
  for lane in 0..strip_size {
    is_listed = entry.starts(words[lane])
    values[lane] = if is_listed { code } else { values[lane] }
    steps[lane] = if is_listed { step } else { steps[lane] }
  }
}

// Returns the code of the word's first cell, and its size with the comma, which is 0 if it's
// unusual.
inline fn read_word(word: u64, number: Number) -> (u32, u32) {
  proved require number.is_right_for(word)
  claim result.1 == 0 or starts_with_cell(word, result.1, result.0)

  (low, high) = (u32.wrap(word), u32(word >> 32))
  is_skipped = (low == skipped.0) & (high == skipped.1)
  is_refused = (low == refused.0) & (high == refused.1)
  is_absent = (low == absent.0) & (high & 0xff_ffff == absent.1)
  value: u32 = if number.is_one { number.value } else if is_refused { refusal } else { blank }
  step: u32 = if number.is_one {
    number.size
  } else if is_skipped | is_refused {
    8
  } else if is_absent {
    7
  } else {
    0
  }

  (value, step)
}

// What the halves of a word begin with, if `is_one`. The size counts the comma.
type Number { is_one: Bool, value: u32, size: u32 }

inline fn read_digit(low: u32, _high: u32) -> Number {
  claim result.is_right_for(u64(low) | (u64(_high) << 32))

  value = (low & 0xffff) ^ ((comma << 8) | '0')
  Number { is_one: value < 10, value, size: 2 }
}

inline fn read_four_digits(low: u32, high: u32) -> Number {
  claim result.is_right_for(u64(low) | (u64(high) << 32))

  // The shift drops the comma and what follows it, and puts zeros before the digits.
  shift: u32 = if low & 0xff00 == comma << 8 {
    24
  } else if low & 0xff_0000 == comma << 16 {
    16
  } else if low >> 24 == comma {
    8
  } else {
    0
  }

  values = (low ^ 0x3030_3030) <<% Int(shift & 31)
  has_comma = (shift != 0) | (high & 0xff == comma)
  are_digits = ((values +% 0x7676_7676) | values) & 0x8080_8080 == 0
  size = 5 - (shift >> 3)
  prove if are_digits {
    every at in 0..4 { byte_of(values, at) < 10 }
  }

  spec word = u64(low) | (u64(high) << 32)
  prove if has_comma { byte_of(word, size - 1) == ',' }
  prove if are_digits {
    every at in 0..4 { at >= size - 1 or '0' <= byte_of(word, at) <= '9' }
  }

  proof shifting_keeps_value(word, size - 1, values)
  Number { is_one: has_comma & are_digits, value: value_of_four(values), size }
}

inline fn value_of_four(values: u32) -> u32 {
  claim if every at in 0..4 { byte_of(values, at) < 10 } { result == short_value(values, 4) }

  pairs = (values *% 10 +% (values >> 8)) & 0x00ff_00ff
  (pairs *% (100 * 65_536 + 1)) >> 16
}

const undecidable = "undecidable".bytes

// Returns the code of the cell at `at`, and where the next starts. `text` ends with the line's last
// comma.
inline fn read_unusual(numbering: Numbering, text: [u8], at: Size) -> (Code, Size)? {
  claim if result is some((code, next)) and text.last() == ',' {
    at < text.size and has_cell(numbering, text[at..], next - at - 1, code)
  }

  if at >= text.size { return none }
  rest = text[at..]
  if rest.size >= undecidable.size + 9 and rest.load_le64(0) == undecidable.load_le64(0) {
    tail = rest.load_le32(8)
    if tail == "ble,".bytes.load_le32(0) { return (blank, at + 12) }
    if tail == "ble:".bytes.load_le32(0)
        and cells.read_ordinary(rest[12..]) is some((code, size))
        and code != blank {
      return (code, at + 13 + size)
    }
  }

  cell = rest[..rest.find_or_end(',')]
  (try cells.read_numbered(numbering, cell), at + cell.size + 1)
}

// Puts a group of questions' codes in their places in the rows.
inline fn columns_to_rows(
  columns: [Code],
  line_count: Size,
  edit rows: [Code],
  row_size: Size,
  first_question: Size,
) {
  proved require line_count % strip_size == 0
    and line_count <= most_lines
    and first_question + group_size <= row_size
    and columns.size == group_size * most_lines
  claim are_placed(columns, old rows, rows, row_size, first_question, line_count)

  for strip in 0..line_count / strip_size {
    first_line = strip * strip_size
    var squares = [[blank; strip_size]; group_size]
    for column in 0..group_size {
      invariant every done in 0..column {
        every lane in 0..strip_size {
          squares[done][lane] == columns[done * most_lines + first_line + lane]
        }
      }

      squares[column] = shuffles.load<strip_size, Code>(columns, column * most_lines + first_line)
    }

    swapped = shuffles.transpose(squares)
    var at = first_line * row_size + first_question
    for square in 0..strip_size / group_size {
      invariant are_placed(
        columns,
        old rows,
        rows,
        row_size,
        first_question,
        first_line + square * group_size,
      )

      for row in 0..group_size {
        invariant at == (first_line + square * group_size + row) * row_size + first_question
        invariant are_placed(
          columns,
          old rows,
          rows,
          row_size,
          first_question,
          first_line + square * group_size + row,
        )

        spec line = first_line + square * group_size + row
        codes = shuffles.load<group_size, Code>(swapped[row], square * group_size)
        prove every column in 0..group_size { codes[column] == columns[column * most_lines + line] }
        shuffles.store(codes, edit rows, at)
        at += row_size
      }
    }
  }
}

// Whether a line is one that the sheet can read: it ends with a comma, which has slack after it,
// and its cursor can't wrap around.
spec fn is_readable(text: [u8], start: Int, end: Int, question_count: Int) -> Bool {
  start <= end + 1 and is_line_end(text, end) and question_count <= 1 << 28
}

spec fn is_line_end(text: [u8], end: Int) -> Bool {
  0 <= end < reach and end + 8 <= text.size and text[end] == ','
}
