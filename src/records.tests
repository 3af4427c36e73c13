import ./model

const small_survey = """
  question age 0..120
  question sex 1..2
  question job 0..9999
  edition 1
    job
    age
  edition 258
    age
    sex
    job
  """

// Household 0x04030201, person 5, edition 258, with an age of 0, no sex and a refused job.
const sample: List<u8> = [1, 2, 3, 4, 5, 0, 2, 1, 0b101, 0, 0, 0xff, 0xff]

// Expands the record at the start of `bytes`, and returns its header, its size and its row. Returns
// none if more bytes are needed.
fn expand(codec: Codec, bytes: [u8]) -> (Header, Size, List<Code>)? {
  padded = concat([bytes, [u8(0xff); slack]])
  var starts = List<Size>()
  end = codec.find_records(padded, bytes.size, edit starts)
  if codec.problem_with(bytes) is some(problem) {
    expect starts.is_empty() or problem is :reserved_code
    fail problem
  }

  if starts.is_empty() { return none }
  header = read_header(bytes)
  edition = codec.edition_index(header.edition) else panic("the record was found")
  var row = shuffles.blank_rows(1, codec.row_size), edition_row = copy row
  stored = codec.spread(edition, padded, edit edition_row)
  codec.align(edition, edition_row, edit row)
  expect stored == row.count(code => code != blank)
  (header, starts.get(1) else end, row)
}

fn squeeze(codec: Codec, header: Header, codes: [Code]) -> List<u8> {
  var row = shuffles.blank_rows(1, codec.row_size), edition_row = copy row, output = Output()
  row[..codes.size].copy_from(codes)
  codec.squeeze(header, row, edit edition_row, edit output)
  copy output.bytes()
}

fn expand_small(bytes: [u8]) -> (Header, Size, List<u16>)? {
  (header, size, row) = try expand(Codec(questionnaire.parse(small_survey)), bytes)
  (header, size, copy row[..3])
}

fn squeeze_small(header: Header, codes: [u16]) -> List<u8> {
  squeeze(Codec(questionnaire.parse(small_survey)), header, codes)
}

test "the format, worked by hand" {
  header = Header { household: 0x0403_0201, person: 5, edition: 258 }
  expect expand_small(sample) == (header, 13, [0, blank, 0xffff])
  expect squeeze_small(header, [0, blank, 0xffff]) == sample

  // Edition 1 stores the job before the age.
  older = Header { household: 9, person: 1, edition: 1 }
  record: List<u8> = [9, 0, 0, 0, 1, 0, 1, 0, 0b11, 0x34, 0x12, 40, 0]
  expect expand_small(record) == (older, 13, [40, blank, 0x1234])
  expect squeeze_small(older, [40, blank, 0x1234]) == record
}

test "a record that's cut anywhere needs more bytes" {
  expect expand_small(sample[..each(0..sample.size)]) is none
}

test "a damaged record is refused" {
  expect expand_small([0, 0, 0, 0, 0, 0, 2, 0, 0]) fails BadRecord.unknown_edition(2)
  expect expand_small([0, 0, 0, 0, 0, 0, 3, 1, 0]) fails BadRecord.unknown_edition(259)
  expect expand_small([0, 0, 0, 0, 0, 0, 1, 0, 0b100, 1, 0]) fails BadRecord.spare_bit_set
  expect expand_small([0, 0, 0, 0, 0, 0, 1, 0, 0b10, 0xfe, 0xff]) fails BadRecord.reserved_code
}

test "an answer that the edition has no place for isn't dropped" {
  expect squeeze_small(Header { household: 1, person: 1, edition: 1 }, [
    40,
    0,
    blank,
  ]) fails BadRecord.not_on_form("sex")
}

test "whatever expands is squeezed back to the same bytes" (
  start: [u8; 6],
  mask: u8,
  rest: List<u8>,
) {
  bytes = concat([start, each([u8(1), 0], [u8(2), 1]), [mask % 16], rest])
  expanded = expand_small(bytes) catch BadRecord(_) { return }
  if expanded is some((header, size, codes)) {
    expect squeeze_small(header, codes) == bytes[..size]
  }
}

// Its claim is only about the calls that return.
test "the proved round trip returns, with junk in its scratch rows" (seed: u64) {
  census = model.any_census(seed)
  codec = Codec(questionnaire.parse(census.questionnaire()))
  junk = List.filled(codec.row_size + shuffles.strip_size, Code(7))
  for interview in census.interviews.first_items(5) {
    record = interview.record()
    padded = concat([record, [u8(0xff); slack]])
    expect codec.round_trip(padded, 0, record.size, junk, junk) == record
  }
}

test "expanding and squeezing agree with the model" (seed: u64) {
  census = model.any_census(seed)
  codec = Codec(questionnaire.parse(census.questionnaire()))
  var squeezed = List<u8>()
  records = census.records()
  for interview in census.interviews {
    (header, size, row) = expand(codec, records[squeezed.size..]) else panic("it's complete")
    expect size == interview.record().size
    expect header.household == interview.household and header.person == interview.person
    expect header.edition == interview.form.number
    for question, stored in interview.stored {
      expected = match stored {
        :nothing => 65_534
        :refusal => 65_535
        :number(number) => number
      }

      expect row[question] == expected
    }

    squeezed += squeeze(codec, header, row)
  }

  expect squeezed == records
}
