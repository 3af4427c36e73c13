import ./driver

const survey_text = "question age 0..120\nquestion job 0..9\nedition 1\nage\njob\nedition 2\nage"

// Returns the records, or the complaint.
fn squeezed(lines: Str) -> Text {
  survey = questionnaire.parse(survey_text) catch _ { panic("the questionnaire is valid") }
  codec = Codec(survey)
  var squeezer = Squeezer(survey, codec)
  (output, fault) = driver.run(edit squeezer, lines, Sizes { ..piece_sizes(survey), piece: 50 })
  if fault is some(bad) { return "{bad.item_number}: {bad.message}" }
  "{output.map(byte => Int(byte))}"
}

fn squeezed_form(line: Str) -> Text { squeezed("household,person,edition,age,job\n{line}") }

test "a form can be written by hand, with empty cells and empty lines" {
  expect squeezed_form("\n7,1,1,,0\n\n") == "[7, 0, 0, 0, 1, 0, 1, 0, 2, 0, 0]"
  expect squeezed_form("") == "[]"
}

test "the heading has to be this questionnaire's" {
  expect squeezed(each("", "household,person,edition,job,age", "7,1,1,40,1"))
    == "1: expected the heading household,person,edition,age,job"
}

test "a bad line is refused" {
  expect squeezed_form("7,1") == "2: there's no cell for edition"
  expect squeezed_form("7,1,1,40") == "2: there's no cell for job"
  expect squeezed_form("7,1,1,40,1,") == "2: there are more cells than questions"
  expect squeezed_form("4294967296,1,1,40,1") == "2: household isn't a number from 0 to 4294967295"
  expect squeezed_form("7,65536,1,40,1") == "2: person isn't a number from 0 to 65535"
  expect squeezed_form("7,1,3,40,1") == "2: the questionnaire has no edition 3"
  expect squeezed_form("7,1,2,40,0") == "2: job is answered, but isn't on this edition of the form"
}

test "a bad cell is refused, and isn't taken for a blank or a refusal" {
  cell = each(
    "65534",
    "65535",
    "-1",
    "1.5",
    " 1",
    "skip",
    "answered",
    "invalid",
    "missed:1",
    ":1",
    "invalid:",
  )
  expect squeezed_form("7,1,1,40,{cell}") == "2: job isn't a mark, or an answer from 0 to 65533"
}
