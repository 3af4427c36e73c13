import ./model

const small_survey = """
  question age 0..120
  question sex 1..2
  question job 0..9999
  edition 1
    job
    age
  edition 258
    age
    sex
    job
  """

// Household 0x04030201, person 5, edition 258, with an age of 0, no sex and a refused job.
const sample: List<u8> = [1, 2, 3, 4, 5, 0, 2, 1, 0b101, 0, 0, 0xff, 0xff]

fn expand_small(bytes: [u8]) -> (Header, Size, List<u16>)? {
  codec = Codec(questionnaire.parse(small_survey))
  var row = shuffles.blank_row(3), scratch = copy row
  (header, size) = try codec.expand(bytes, edit scratch, edit row)
  (header, size, copy row[0][..3])
}

fn squeeze_small(header: Header, codes: [u16]) -> List<u8> {
  codec = Codec(questionnaire.parse(small_survey))
  var row = shuffles.blank_row(3), scratch = copy row
  row[0][..3].copy_from(codes)
  var output = List<u8>()
  codec.squeeze(header, row, edit scratch, edit output)
  output
}

test "the format, worked by hand" {
  header = Header { household: 0x0403_0201, person: 5, edition: 258 }
  expect expand_small(sample) == (header, 13, [0, blank, 0xffff])
  expect squeeze_small(header, [0, blank, 0xffff]) == sample

  // Edition 1 stores the job before the age.
  older = Header { household: 9, person: 1, edition: 1 }
  record: List<u8> = [9, 0, 0, 0, 1, 0, 1, 0, 0b11, 0x34, 0x12, 40, 0]
  expect expand_small(record) == (older, 13, [40, blank, 0x1234])
  expect squeeze_small(older, [40, blank, 0x1234]) == record
}

test "a record that's cut anywhere needs more bytes" {
  expect expand_small(sample[..each(0..sample.size)]) is none
}

test "a damaged record is refused" {
  expect expand_small([0, 0, 0, 0, 0, 0, 2, 0, 0]) fails BadRecord.unknown_edition(2)
  expect expand_small([0, 0, 0, 0, 0, 0, 3, 1, 0]) fails BadRecord.unknown_edition(259)
  expect expand_small([0, 0, 0, 0, 0, 0, 1, 0, 0b100, 1, 0]) fails BadRecord.spare_bit_set
  expect expand_small([0, 0, 0, 0, 0, 0, 1, 0, 0b10, 0xfe, 0xff]) fails BadRecord.reserved_code
}

test "an answer that the edition has no place for isn't dropped" {
  expect squeeze_small(Header { household: 1, person: 1, edition: 1 }, [
    40,
    0,
    blank,
  ]) fails BadRecord.not_on_form("sex")
}

test "whatever expands is squeezed back to the same bytes" (
  start: [u8; 6],
  mask: u8,
  rest: List<u8>,
) {
  bytes = concat([start, each([u8(1), 0], [u8(2), 1]), [mask % 16], rest])
  expanded = expand_small(bytes) catch BadRecord(_) { return }
  if expanded is some((header, size, codes)) {
    expect squeeze_small(header, codes) == bytes[..size]
  }
}

test "expanding and squeezing agree with the model" (seed: u64) {
  census = model.any_census(seed)
  codec = Codec(questionnaire.parse(census.questionnaire()))
  var row = shuffles.blank_row(census.question_count), scratch = copy row, squeezed = List<u8>()
  records = census.records()
  for interview in census.interviews {
    (header, size) =
      codec.expand(records[squeezed.size..], edit scratch, edit row) else panic("it's complete")
    expect size == interview.record().size
    expect header.household == interview.household and header.person == interview.person
    expect header.edition == interview.form.number
    for question, stored in interview.stored {
      expected = match stored {
        :nothing => 65_534
        :refusal => 65_535
        :number(number) => number
      }

      expect row[question / 8][question % 8] == expected
    }

    codec.squeeze(header, row, edit scratch, edit squeezed)
  }

  expect squeezed == records
}
