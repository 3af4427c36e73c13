// What a form's cells and a report's lines say, as README.md gives them. It's what the claims about
// writing and reading them are about, so it has to stay independent of the code that does that.
import ./answers { Code, blank, max_answer, refusal }
import ./marks { Mark }
import ./numberings { Numbering }
import ./questionnaire { Questionnaire }

pub spec fn stored_text(code: Code) -> [u8] {
  if code == refusal { "refused" } else { decimal(code) }
}

pub spec fn cell_text(mark: Mark, code: Code) -> [u8] {
  if mark is :answered | :refused { return stored_text(code) }
  if code == blank { mark_text(mark) } else { mark_text(mark) + ":" + stored_text(code) }
}

// A cell as it's written with `--codes`.
pub spec fn numbered_text(numbering: Numbering, mark: Mark, code: Code) -> [u8] {
  is_just_a_word = if mark is :refused {
    code == refusal
  } else {
    mark is not :answered and code == blank
  }

  if is_just_a_word { word_text(numbering, mark) } else { cell_text(mark, code) }
}

pub spec fn word_text(numbering: Numbering, word: Mark) -> [u8] {
  at = numbering.entries.find_where(entry => entry.word == word) else return mark_text(word)
  signed_decimal(numbering.entries[at].number)
}

pub spec fn mark_text(mark: Mark) -> [u8] {
  match mark {
    :answered => "answered"
    :refused => "refused"
    :missed => "missed"
    :invalid => "invalid"
    :skipped => "skipped"
    :unexpected => "unexpected"
    :undecidable => "undecidable"
    :absent => "absent"
  }
}

pub spec fn line_start(household: u32, person: u16, edition: u16) -> [u8] {
  decimal(household) + "," + decimal(person) + "," + decimal(edition)
}

// What a line of the report ends with.
pub spec fn stored_ending(code: Code) -> [u8] {
  if code == blank { "" } else { " = " + stored_text(code) }
}

pub spec fn person_text(household: u32, person: u16) -> [u8] {
  decimal(household) + ", person " + decimal(person) + ": "
}

pub spec fn finding_line(
  mark: Mark,
  household: u32,
  person: u16,
  question: [u8],
  code: Code,
) -> [u8] {
  mark_text(mark)
    + ": household "
    + person_text(household, person)
    + question
    + stored_ending(code)
    + "\n"
}

pub spec fn revisit_line(household: u32, owed: Size) -> [u8] {
  "revisit: household "
    + decimal(household)
    + ": "
    + decimal(owed)
    + if owed > 1 { " answers owed\n" } else { " answer owed\n" }
}

// Whether a question with this code can have this mark.
pub spec fn suits(mark: Mark, code: Code) -> Bool {
  match mark {
    :answered | :invalid => code < blank
    :refused => code == refusal
    :missed | :skipped | :absent => code == blank
    :unexpected => code != blank
    :undecidable => true
  }
}

// The code that a cell stands for, if it's a cell at all.
pub spec fn code_of(cell: [u8]) -> Int? {
  if cell == ""
      or cell == "skipped"
      or cell == "missed"
      or cell == "undecidable"
      or cell == "absent" {
    return blank
  }

  if appears_at(cell, "invalid:", 0) { return stored_code(cell[8..]) }
  if appears_at(cell, "unexpected:", 0) { return stored_code(cell[11..]) }
  if appears_at(cell, "undecidable:", 0) { return stored_code(cell[12..]) }
  stored_code(cell)
}

// The same with `--codes`. A cell that's exactly a listed number is read as its word would be.
pub spec fn numbered_code_of(numbering: Numbering, cell: [u8]) -> Int? {
  at = numbering.entries.find_where(entry => signed_decimal(entry.number) == cell)
    else return code_of(cell)
  code_of(mark_text(numbering.entries[at].word))
}

pub spec fn stored_code(text: [u8]) -> Int? {
  if text == "refused" { return refusal }
  if not is_number(text) or value_of_digits(text, 10) > max_answer { return none }
  value_of_digits(text, 10)
}

pub spec fn is_number(text: [u8]) -> Bool {
  text.size > 0 and every byte in text { '0' <= byte <= '9' }
}

// Whether the text up to its first comma is `size` bytes long, and stands for this code.
pub spec fn has_cell(numbering: Numbering, text: [u8], size: Int, code: Int) -> Bool {
  is_first_comma(text, size) and numbered_code_of(numbering, text[..size]) == code
}

pub spec fn is_first_comma(text: [u8], at: Int) -> Bool {
  0 <= at < text.size and text[at] == ',' and every earlier in 0..at { text[earlier] != ',' }
}

// Where a cell starts, if `count` others come before it from `start` on.
pub spec fn cell_start(text: [u8], start: Int, count: Int) -> Int {
  if count <= 0 { return start }
  previous = cell_start(text, start, count - 1)
  if not 0 <= previous <= text.size { return previous }
  previous + text[previous..].find_or_end(',') + 1
}

// Whether one of the cells from `start` on stands for this code.
pub spec fn is_cell_of(
  numbering: Numbering,
  text: [u8],
  start: Int,
  index: Int,
  code: Code,
) -> Bool {
  at = cell_start(text, start, index)
  0 <= at <= text.size
    and has_cell(numbering, text[at..], cell_start(text, start, index + 1) - at - 1, code)
}

// A cell is read as the code that it was written for, and has nothing that would break up its line.
pub proof fn cells_are_read_back(mark: Mark, code: Code) {
  require suits(mark, code)

  claim code_of(cell_text(mark, code)) == Int(code)
  claim every byte in cell_text(mark, code) { byte is not ',' | '"' | '\n' | '\r' }

  prove if code != blank { stored_code(stored_text(code)) == Int(code) }
}

// The harm that must never happen. No two outcomes look the same, so skipped, missed, refused and
// zero can't be mistaken for one another.
pub proof fn cells_are_distinct(mark: Mark, code: Code, other_mark: Mark, other_code: Code) {
  require suits(mark, code), suits(other_mark, other_code)

  claim (cell_text(mark, code) == cell_text(other_mark, other_code))
    == (mark == other_mark and code == other_code)
}

pub spec fn is_word(mark: Mark) -> Bool {
  mark is :skipped | :missed | :refused | :undecidable | :absent
}

// Whether two different words can have the same number.
pub spec fn may_share(first: Mark, second: Mark) -> Bool {
  first is not :refused
    and second is not :refused
    and (first is :undecidable | :absent or second is :undecidable | :absent)
}

// Whether a number is one of the codes of a question that some edition asks.
pub spec fn is_an_answer(survey: Questionnaire, number: Int) -> Bool {
  any edition in survey.editions {
    any item in edition.items {
      item.question < survey.questions.size
        and any span in survey.questions[item.question].codes { span.low <= number <= span.high }
    }
  }
}

pub spec fn avoids_answers(numbering: Numbering, survey: Questionnaire) -> Bool {
  every entry in numbering.entries { not is_an_answer(survey, entry.number) }
}

// Whether a form of this questionnaire can have a cell for this mark and code.
pub spec fn can_occur(survey: Questionnaire, mark: Mark, code: Code) -> Bool {
  suits(mark, code) and (mark is not :answered or is_an_answer(survey, code))
}

// A cell that would be just a listed word is its number, and any other is as it was.
pub proof fn only_listed_words_change(numbering: Numbering, mark: Mark, code: Code) {
  require suits(mark, code)

  spec plain = cell_text(mark, code)
  spec cell = numbered_text(numbering, mark, code)
  claim every entry in numbering.entries {
    if plain == mark_text(entry.word) { cell == signed_decimal(entry.number) }
  }

  claim cell == plain or any entry in numbering.entries { plain == mark_text(entry.word) }
}

// Words that share a number are read alike, so it doesn't matter which of them comes first.
pub proof fn listed_number_is_read(numbering: Numbering, index: Size) {
  require index < numbering.entries.size

  spec entry = numbering.entries[index]
  claim numbered_code_of(numbering, signed_decimal(entry.number)) == Int(entry.code())
}

// The harms that a list must never do. It loses no answer, and breaks up no line.
pub proof fn numbered_cells_are_read_back(
  numbering: Numbering,
  survey: Questionnaire,
  mark: Mark,
  code: Code,
) {
  require avoids_answers(numbering, survey), can_occur(survey, mark, code)

  spec cell = numbered_text(numbering, mark, code)
  claim numbered_code_of(numbering, cell) == Int(code)
  claim every byte in cell { byte is not ',' | '"' | '\n' | '\r' }

  cells_are_read_back(mark, code)
}

// Nor does it make skipped, missed or refused look like one another, like an answer or like zero.
pub proof fn numbered_cells_are_distinct(
  numbering: Numbering,
  survey: Questionnaire,
  mark: Mark,
  code: Code,
  other_mark: Mark,
  other_code: Code,
) {
  require avoids_answers(numbering, survey),
    can_occur(survey, mark, code),
    can_occur(survey, other_mark, other_code)
  require mark is :skipped | :missed | :refused,
    other_mark != mark,
    other_mark is :skipped | :missed | :refused | :answered

  spec cell = numbered_text(numbering, mark, code)
  claim cell != numbered_text(numbering, other_mark, other_code) and cell != "0"
}
