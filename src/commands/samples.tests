// The questionnaires, records and forms that the commands' tests share.

pub const refused = 0xffff

// For an edition of one to eight questions. `codes` has one for each bit that's set in the mask.
pub fn record(household: u32, person: u16, edition: u16, mask: u8, codes: [Int]) -> List<u8> {
  var bytes = List<u8>()
  bytes.put_le32(household)
  bytes.put_le16(person)
  bytes.put_le16(edition)
  bytes.push(mask)
  for code in codes { bytes.put_le16(u16(code)) }
  bytes
}

// Its second edition changes a rule, and adds a question.
pub const work_survey = """
  question age 0..120
  question works 0..1
  question hours 0..168

  edition 1
    age
    works if age >= 15

  edition 2
    age
    works if age >= 12
    hours if works = 1
  """

pub const work_heading = "household,person,edition,age,works,hours\n"

// Under `work_survey`, these people have every kind of mark.
pub fn district() -> List<u8> {
  concat([
    record(1, 1, 2, 0b111, [40, 1, 0]),
    record(1, 2, 2, 0b001, [0]),
    record(2, 1, 1, 0b001, [13]),
    record(3, 1, 2, 0b001, [13]),
    record(4, 1, 2, 0b111, [5, 1, refused]),
    record(5, 1, 2, 0b011, [refused, 1]),
    record(3, 2, 2, 0b100, [refused]),
    record(2, 2, 2, 0b111, [30, 1, 200]),
  ])
}

pub const district_forms = work_heading + """
  1,1,2,40,1,0
  1,2,2,0,skipped,skipped
  2,1,1,13,skipped,absent
  3,1,2,13,missed,undecidable
  4,1,2,5,unexpected:1,unexpected:refused
  5,1,2,refused,undecidable:1,undecidable
  3,2,2,missed,undecidable,undecidable:refused
  2,2,2,30,1,invalid:200

  """

// Neither edition has the full form's order. One rule is oddly spaced, since `visits` quotes it.
pub const family_survey = """
  question age 0..120
  question sex 1..2
  question works 0..1
  question hours 0..99
  question children 0..30
  edition 1
    sex
    age
    works if age >= 15
    hours if works = 1
  edition 2
    age
    sex
    children  if  sex = 2 and age>=12   # mothers
    works if age >= 16
    hours if works = 1
  """

pub const family_heading = "household,person,edition,age,sex,works,hours,children\n"

pub const short_survey =
  "question age 0..120\nquestion hours 0..168\nedition 1\n  age\n  hours if age >= 15\n"

// It has no ending, so that a test can choose one.
pub const short_heading = "household,person,edition,age,hours"

// A test adds its own editions to these.
pub const radio_questions = "question age 0..120\nquestion works 0..1\nquestion radio 0..1\n"
