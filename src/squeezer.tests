import random
import tasks
import ./driver
import ./model

// What a squeezer borrows.
type Setup { survey: Questionnaire, codec: Codec, numbering: Numbering }

fn Setup.new(survey_text: Str, list: Text? = none) -> Setup {
  survey = questionnaire.parse(survey_text)
  numbering = if list is some(codes) { numberings.parse(codes, survey) } else { Numbering() }
  Setup { codec: Codec(survey), numbering, survey }
}

fn Setup.squeezer(self) -> Squeezer { Squeezer(@survey, @codec, @numbering) }

// Without a `piece`, they're the sizes that the command uses.
fn Setup.sizes(self, piece: Size? = none) -> Sizes {
  usual = piece_sizes(@survey)
  Sizes { ..usual, piece: piece else usual.piece }
}

// Returns the records, and the fault that ended them.
fn Setup.squeeze(self, forms: [u8], piece: Size? = none, filler: u8 = 0xff) -> (List<u8>, Fault?) {
  var squeezer = @squeezer()
  driver.run(edit squeezer, forms, @sizes(piece), filler)
}

const job_survey = "question age 0..120\nquestion job 0..9\nedition 1\nage\njob\nedition 2\nage"

const no_ending = "it has no line ending, so the file may be cut off. If it's whole, add one"

// Returns the records, or the complaint.
fn squeezed(lines: Str) -> Text {
  (output, fault) = Setup(job_survey).squeeze(lines, piece: 50)
  if fault is some(bad) { return "{bad.item_number}: {bad.message}" }
  "{output.map(byte => Int(byte))}"
}

fn squeezed_form(line: Str) -> Text { squeezed("household,person,edition,age,job\n{line}\n") }

test "a form can be written by hand, with empty cells and empty lines" {
  expect squeezed_form("\n7,1,1,,0\n\n") == "[7, 0, 0, 0, 1, 0, 1, 0, 2, 0, 0]"
  expect squeezed_form("") == "[]"
  expect squeezed("household,person,edition,age,job\n") == "[]"
}

test "a line that's kept off the sheet doesn't give the next ones each other's answers" {
  expect squeezed_form("000000000007,1,2,10,\n8,1,2,20,\n9,1,2,30,")
    == "[7, 0, 0, 0, 1, 0, 2, 0, 1, 10, 0, "
      + "8, 0, 0, 0, 1, 0, 2, 0, 1, 20, 0, "
      + "9, 0, 0, 0, 1, 0, 2, 0, 1, 30, 0]"
}

test "the heading has to be this questionnaire's" {
  first_line = each(
    "",
    "household,person,edition,job,age",
    "household,person,edition,age",
    "household,person,edition,age,job_before",
    "household,person,edition,age,job,pay",
    "7,1,1,40,1",
  )
  expect squeezed("{first_line}\n") == "1: expected the heading household,person,edition,age,job"
}

test "an empty file is refused for lacking the heading" {
  expect squeezed("") == "1: expected the heading household,person,edition,age,job"
}

test "a bad line is refused" {
  expect squeezed_form("7,1") == "2: there's no cell for edition"
  expect squeezed_form("7,1,1,40") == "2: there's no cell for job"
  expect squeezed_form("7,1,1,40,1,") == "2: there are more cells than questions"
  expect squeezed_form("4294967296,1,1,40,1") == "2: household isn't a number from 0 to 4294967295"
  expect squeezed_form("7,65536,1,40,1") == "2: person isn't a number from 0 to 65535"
  expect squeezed_form("7,1,65537,40,1") == "2: edition isn't a number from 0 to 65535"
  expect squeezed_form("7,1,3,40,1") == "2: the questionnaire has no edition 3"
  expect squeezed_form("7,1,2,40,0") == "2: job is answered, but isn't on this edition of the form"
}

test "a bad cell is refused, and isn't taken for a blank or a refusal" {
  cell = each(
    "65534",
    "65535",
    "-1",
    "1.5",
    " 1",
    "skip",
    "answered",
    "invalid",
    "missed:1",
    ":1",
    "invalid:",
  )
  expect squeezed_form("7,1,1,40,{cell}") == "2: job isn't a mark, or an answer from 0 to 65533"
}

test "forms whose lines end with CR alone are refused without being held in memory" {
  forms = "household,person,edition,age,job\r" + "7,1,1,40,1\r".repeat(1_000_000)
  setup = Setup(job_survey)
  (_, fault) = tasks.isolated(limits: tasks.Limits { memory: 5 << 20 }, () => setup.squeeze(forms))
  expect fault?.message == "expected the heading household,person,edition,age,job"
}

test "a line is refused once it reaches the limit, wherever the pieces end" {
  setup = Setup(job_survey)
  var squeezer = Squeezer { ..setup.squeezer(), line_limit: 40 }
  line = "7,1,2," + "9,".pad_start(each(39, 40, 41, 42, 100) - 6, '0')
  ending = each("", "\n", "\r\n")
  forms = "{heading(setup.survey)}\n7,1,2,9,\n{line}{ending}"
  record: List<u8> = [7, 0, 0, 0, 1, 0, 2, 0, 1, 9, 0]
  (records, fault) = driver.run(edit squeezer, forms, setup.sizes(piece: each(1, 7, 40, 1000)))
  if line.size < 40 and ending != "" {
    expect records == record + record and fault is none
  } else {
    expect records == record and fault?.item_number == 3
    expect fault?.message
      == if line.size < 40 { no_ending } else { "it's too long to be one person's form" }
  }
}

test "the longest heading and line that expand writes are within the limit" {
  (count, name_size) = each((1, 600_000), (30_000, 0))
  names = List.filled_by(count, index => "q{index}".pad_end(name_size, 'x'))
  setup = Setup(names.map(name => "question {name} 1\n").join("") + "edition 1")
  limit = setup.squeezer().line_limit
  expect "\u{feff}{heading(setup.survey)}".size < limit
  expect "4294967295,65535,65535".size + count * ",undecidable:refused".size < limit
}

// The plain way, with no sheet. Returns the records, and the complaint that ended them.
fn Setup.squeeze_line_by_line(self, forms: [u8]) -> (List<u8>, Fault?) {
  var squeezer = @squeezer(), output = Output()
  lines = forms.lines()
  for index, line in lines {
    squeezer.line_number = index + 1
    if index == lines.size - 1 and not forms.ends_with("\n") {
      return (copy output.bytes(), squeezer.bad_line(no_ending))
    }

    if index == 0 or line.is_empty() { continue }
    squeezer.squeeze_singly(line, edit output) catch e {
      return (
        copy output.bytes(),
        match e {
          Fault(fault) => fault
          BadRecord(problem) => squeezer.bad_line(problem.message())
        },
      )
    }
  }

  (copy output.bytes(), none)
}

// Returns a census's setup with a list, and its forms under that. The test is also run with no
// list.
fn each_numbering(census: model.Census, seed: u64) -> (Setup, Text) {
  if each(true, false) { return (Setup(census.questionnaire()), census.full_forms()) }
  codes = census.any_codes(seed)
  (Setup(census.questionnaire(), codes.list()), codes.recode(census.full_forms()))
}

test "forms with slips in them are squeezed as they are line by line" (seed: u64, piece: u16) {
  (setup, whole) = each_numbering(model.any_census(seed), seed)
  var forms = copy whole.bytes, rng = random.new(seed)
  first = heading(setup.survey).size + 1
  slips: List<Text> = ["", ",", "\n", "\r\n", "\r", "0", "000000000000", "9", ":", "skipped", "x"]
  for _ in 0..rng.below(3) {
    at = first + rng.below(forms.size - first + 1)
    slip = slips[rng.below(slips.size)]
    forms.replace_range(at, min(at + rng.below(3), forms.size), copy slip.bytes)
  }

  (records, fault) = setup.squeeze(forms, Int(piece) + 16, filler: each('0', ',', '\n'))
  expect (records, fault.map(bad => Fault { ..bad, offset: 0 }))
    == setup.squeeze_line_by_line(forms)
}

test "wherever forms are cut off, just their whole lines are squeezed" (seed: u64, piece: u16) {
  census = model.any_census(seed)
  setup = Setup(census.questionnaire())
  lines = census.full_forms().lines().map(line => "{line}")
  ending = each("\n", "\r\n")

  // The cuts are all through the end of one line, and anywhere in the rest of it.
  var rng = random.new(seed)
  whole_lines = rng.below(lines.size)
  before = lines[..whole_lines].map(line => line + ending).join("")
  cut_line = lines[whole_lines] + ending
  people_before = census.interviews[..max(whole_lines - 1, 0)]
  for lost in [0, 1, 2, 3, 4, rng.below(cut_line.size)] {
    forms = before + cut_line[..cut_line.size - lost]
    (records, fault) = setup.squeeze(forms, Int(piece) + 16, filler: '\n')
    if lost == 0 {
      expect fault is none
      expect records == census.interviews[..whole_lines].flat_map(person => person.record())
    } else {
      expect records == people_before.flat_map(person => person.record())
      expect fault?.item_number == whole_lines + 1
    }
  }
}

// A sheet that gave up on every line would keep its claim, and only be slow.
test "the lines that expand writes are all read on the sheet" (seed: u64) {
  census = model.any_census(seed)
  (setup, forms) = each_numbering(census, seed)
  var squeezer = setup.squeezer()
  (records, fault) = driver.run(edit squeezer, forms, setup.sizes())
  expect records == census.records() and fault is none
  for index, line in squeezer.lines {
    expect line.header is not none and squeezer.sheet.row(index) is not none
  }
}
