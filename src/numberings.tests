// No question has the code 0, hours is only on the second edition, and radio is on neither.
const survey_text = """
  question sex 1..2
  question hours 10..99, 997
  question radio 500
  edition 1
    sex
  edition 2
    sex
    hours if sex = 1
  """

// Returns the list as it was understood, or the complaint.
fn parsed(list: Str) -> Text {
  survey = questionnaire.parse(survey_text) catch _ { panic("the questionnaire is valid") }
  numbering = parse(list, survey) catch problem { return problem.message }
  numbering.entries.map(entry => "{entry.word.name}={entry.number}").join(",")
}

test "a list has any of the words, in any order" {
  list = each("refused=7", "absent=-99999,skipped=-1,missed=998,refused=65534,undecidable=99999")
  expect parsed(list) == list
}

test "every part of a list is a known word and a number" {
  expect parsed(each("", "missed=7,", ",missed=7", "missed=7,,absent=8"))
    == "expected WORD=NUMBER, but found ''"
  expect parsed("missed") == "expected WORD=NUMBER, but found 'missed'"
  expect parsed("missed=9,999") == "expected WORD=NUMBER, but found '999'"

  word = each("invalid", "unexpected", "answered", "Missed", " missed", "miss", "")
  expect parsed("skipped=-1,{word}=-2")
    == "expected skipped, missed, refused, undecidable or absent, but found '{word}'"
}

test "a number is in range, and is written in just one way" {
  number = each(
    "100000",
    "-100000",
    "+7",
    "07",
    "-07",
    "00",
    "-0",
    "",
    "-",
    "7.0",
    "7 ",
    "7=8",
    "1_000",
    "18446744073709551623",
  )
  expect parsed("absent={number}")
    == "absent needs a whole number from -99999 to 99999, "
      + "with no plus sign or leading zeros, but has '{number}'"
}

test "a word is given once" {
  expect parsed("skipped=-1,missed=-2,skipped={each(-1, -3)}") == "skipped is given twice"
}

test "a number can't be one that somebody could give as an answer" {
  word = each(words).name
  taken = each(10, 50, 99, 997)
  expect parsed("{word}={taken}")
    == "{word} can't be {taken}, since it would look like one of the codes of hours"

  list = "{word}={each(-10, 9, 100, 500, 65_536 + 10, 10 - 65_536)}"
  expect parsed(list) == list
}

test "skipped, missed and refused can't be zero, even if no question has that code" {
  word = each("skipped", "missed", "refused")
  expect parsed("{word}=0") == "{word} can't be 0, since it would look like an answer of zero"
  expect parsed("absent=0,undecidable=0") == "absent=0,undecidable=0"
}

test "a refusal shares its number with nothing, and skipped doesn't share with missed" {
  (first, second) = (each(words).name, each(words).name)
  if first == second { return }
  list = "{first}=-1,{second}=-1"
  if list.contains("refused") or (list.contains("skipped") and list.contains("missed")) {
    expect parsed(list) == "{first} and {second} can't both be -1, since they have to be told apart"
  } else {
    expect parsed(list) == list
  }
}
