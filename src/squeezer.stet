// Turns the lines of full forms back into records.
import masks
import cpu/simd512
import ./answers { Code, max_answer }
import ./cells
import ./digits
import ./forms { heading }
import ./numberings { Numbering }
import ./outputs { Output }
import ./pieces { Fault, Job, Place, Sizes }
import ./questionnaire { Questionnaire }
import ./records { BadRecord, Codec, Header }
import ./sheets { Sheet, most_lines }
import ./shuffles

// A piece holds the heading and dozens of lines, even of a very long form.
pub fn piece_sizes(survey: Questionnaire) -> Sizes {
  Sizes { piece: max(1 << 19, heading(survey).size + 256 * survey.questions.size), slack: 64 }
}

const byte_order_mark = "\u{feff}"

// Nearly every line is read on a sheet. The others, which include all the bad ones, are read
// singly.
pub type Squeezer {
  survey: read Questionnaire,
  codec: read Codec,
  numbering: read Numbering,
  line_limit: Size,  // A line that's this long is refused.
  sheet: Sheet,
  lines: List<Line> = [],
  row: List<Code>,
  edition_row: List<Code>,
  at: Size = 0,       // where the piece's next line starts
  end: Size = 0,      // of its whole lines
  unended: Size = 0,  // the size of a line after them that has no ending, and is to be refused
  lines_found: Int = 0,
  line_number: Int = 0,  // of the one that's being squeezed
  expects_heading: Bool = false,
}

// It's on the sheet if it has a `header`. Its ending is no part of it.
type Line { start: Size, end: Size, number: Int, header: Header? }

pub fn Squeezer.new(survey: Questionnaire, codec: Codec, numbering: Numbering) -> Squeezer {
  row = shuffles.blank_rows(1, codec.row_size)
  line_limit = piece_sizes(survey).piece
  Squeezer {
    survey,
    codec,
    numbering,
    line_limit,
    sheet: Sheet(survey.questions),
    row,
    edition_row: row,
  }
}

pub Squeezer is Job {
  fn start(edit self, bytes: [u8], place: Place, seen: Size) -> Size {
    // Input never piles up, however long it goes without a line break.
    claim place.size - result <= @line_limit

    // The text that's read as lines stops just after a line's ending.
    claim @end == 0 or bytes[@end - 1] == '\n'

    // All else that's taken is marked to be refused, and the last piece is taken whole.
    claim result == @end + @unended and if place.is_last { result == place.size }

    last_break = bytes[seen..place.size].find_last('\n')
    @end = last_break.map(at => seen + at + 1) else 0
    (@at, @lines_found) = (0, 0)

    // A line that's already too long, even if its last byte is a CR, doesn't wait for its ending.
    rest = place.size - @end
    @unended = if place.is_last or rest > @line_limit { rest } else { 0 }
    taken = @end + @unended

    // Empty input is what a failed expand leaves, and mustn't pass for a district with no people.
    @expects_heading = place.offset == 0 and (taken > 0 or place.is_last)
    taken
  }

  fn step(edit self, edit bytes: [u8], edit output: Output) -> Int? {
    // A piece that has a line with no ending is never called done.
    claim @unended == old @unended
    claim if succeeds and result is not none { @unended == 0 }

    if @at == @end {
      @check_end()
      return @lines_found
    }

    if replace(edit @expects_heading, false) { @check_heading(bytes) }
    @find_lines(edit bytes)
    @sheet.read(@numbering, bytes)
    @squeeze_lines(bytes, edit output)
    none
  }
}

fn Squeezer.check_heading(edit self, bytes: [u8]) {
  line = bytes[..@next_line(bytes)]
  @line_number = 1
  if (line.strip_prefix(byte_order_mark) else line) != heading(@survey).bytes { fail @no_heading() }
}

// Judges what's left once the piece's whole lines are done.
fn Squeezer.check_end(edit self) {
  @line_number = @lines_found + 1
  if 0 < @unended < @line_limit {
    fail @bad_line("it has no line ending, so the file may be cut off. If it's whole, add one")
  }

  // The input is empty, or its first line is too long.
  if @expects_heading { fail @no_heading() }
  if @unended > 0 { fail @too_long() }
}

// Moves past one of the whole lines, and returns where it ends, without its LF or CR LF.
inline fn Squeezer.next_line(edit self, bytes: [u8]) -> Size {
  @lines_found += 1
  start = @at
  var at = start
  loop {
    block = bytes[at..][..64]
    breaks = masks.bitmask_x64(index => block[index] == '\n')
    if breaks != 0 {
      at += masks.first_set_bit(breaks)
      break
    }

    at += 64
  }

  @at = at + 1
  if at > start and bytes[at - 1] == '\r' { at - 1 } else { at }
}

simd fn Squeezer.find_lines(edit self, edit bytes: [u8]) {
  @lines.clear()
  @sheet.clear()
  while @at < @end and @lines.size < most_lines {
    start = @at
    end = @next_line(bytes)
    if end == start { continue }

    // The last cell then ends as the others do.
    bytes[end] = ','
    var at = start
    fits_sheet = end - start < @line_limit and end < sheets.reach
    header = if fits_sheet { read_header(bytes, edit at) } else { none }
    if header is not none { @sheet.add_line(at, end) }
    @lines.push(Line { start, end, number: @lines_found, header })
  }
}

inline fn read_header(bytes: [u8], edit at: Size) -> Header? {
  Header {
    household: try u32.of(try digits.read(bytes, edit at)),
    person: try u16.of(try digits.read(bytes, edit at)),
    edition: try u16.of(try digits.read(bytes, edit at)),
  }
}

simd fn Squeezer.squeeze_lines(edit self, bytes: [u8], edit output: Output) {
  simd512.enable()
  var on_sheet: Size = 0
  for index in 0..@lines.size {
    line = @lines[index]
    @line_number = line.number
    {
      if line.header is some(header) and @sheet.row(on_sheet) is some(row) {
        @codec.squeeze(header, row, edit @edition_row, edit output)
      } else {
        @squeeze_singly(bytes[line.start..line.end], edit output)
      }
    } catch BadRecord(problem) {
      fail @bad_line(problem.message())
    }

    on_sheet += Int(line.header is not none)
  }
}

fn Squeezer.squeeze_singly(edit self, line: [u8], edit output: Output) {
  header = @read_form(line)
  @codec.squeeze(header, @row, edit @edition_row, edit output)
}

fn Squeezer.bad_line(self, message: Str) -> Fault {
  Fault { item_number: @line_number, offset: 0, message }
}

fn Squeezer.no_heading(self) -> Fault { @bad_line("expected the heading {heading(@survey)}") }

fn Squeezer.too_long(self) -> Fault { @bad_line("it's too long to be one person's form") }

// Reads the line's codes into `row`.
fn Squeezer.read_form(edit self, line: [u8]) -> Header {
  if line.size >= @line_limit { fail @too_long() }

  var at: Size = 0
  header = Header {
    household: u32(@read_number(line, edit at, "household", u32.max_value())),
    person: u16(@read_number(line, edit at, "person", u16.max_value())),
    edition: u16(@read_number(line, edit at, "edition", u16.max_value())),
  }

  // The quick way would take a listed number for an answer.
  has_no_list = @numbering.entries.is_empty()
  for index, question in @survey.questions {
    if has_no_list
        and at + 8 <= line.size
        and cells.read_ordinary(line[at..]) is some((code, size)) {
      @row[index] = code
      at += size + 1
    } else {
      @row[index] = cells.read_numbered(@numbering, @next_cell(line, edit at, question.name))
        else fail @bad_line("{question.name} isn't a mark, or an answer from 0 to {max_answer}")
    }
  }

  if at <= line.size { fail @bad_line("there are more cells than questions") }
  header
}

fn Squeezer.read_number(self, line: [u8], edit at: Size, column: Str, largest: Int) -> Int {
  @next_cell(line, edit at, column).parse_digits_max(10, largest)
    else fail @bad_line("{column} isn't a number from 0 to {largest}")
}

// `at` is where the cell starts. After the last cell, it's one past the end of the line.
inline fn Squeezer.next_cell(self, line: [u8], edit at: Size, column: Str) -> [u8] {
  if at > line.size { fail @bad_line("there's no cell for {column}") }
  cell = line[at..].cut(',').0
  at += cell.size + 1
  cell
}
