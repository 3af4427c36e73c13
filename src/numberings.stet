// An office's own numbers for the cells that would be just a word, as `--codes` lists them.
import ./answers { Code, blank, refusal }
import ./marks { Mark }
import ./questionnaire { Questionnaire }
import ./wording { is_an_answer, is_word, may_share }

const words: [Mark; 5] = [:skipped, :missed, :refused, :undecidable, :absent]

const largest = 99_999
pub type Number = Int where -largest <= it <= largest

pub type Entry {
  pub readonly word: Mark,
  pub readonly number: Number,
  pub readonly text: Text,
  packed: u64,  // the text and a comma, from the lowest byte up
  mask: u64,    // of those bytes
}
  claim is_word(@word) and @text.bytes == signed_decimal(@number) and 1 <= @text.size <= 6
  claim every at in 0..8 {
    byte_of(@mask, at) == (if at <= @text.size { 0xff } else { 0 })
      and byte_of(@packed, at)
        == if at < @text.size { @text[at] } else if at == @text.size { ',' } else { 0 }
  }

fn Entry.new(word: Mark, number: Number) -> Entry {
  proved require is_word(word)
  claim result.word == word and result.number == number

  cell = "{number},"
  packed = cell.bytes.load_le64_padded()
  Entry { word, number, text: "{number}", packed, mask: (u64(1) << (8 * cell.size)) - 1 }
}

// Whether eight bytes begin with just this number and a comma.
pub inline fn Entry.starts(self, bytes: u64) -> Bool {
  claim result
    == (byte_of(bytes, @text.size) == ','
      and every at in 0..8 { at >= @text.size or byte_of(bytes, at) == @text[at] })

  bytes & @mask == @packed
}

// What the tablet stored for a cell that's this word.
pub inline fn Entry.code(self) -> Code {
  if @word is :refused { refusal } else { blank }
}

pub type Numbering { pub readonly entries: List<Entry> = [] }
  claim are_distinct(@entries)

spec fn are_distinct(entries: [Entry]) -> Bool {
  every at, entry in entries {
    not is_taken_for_zero(entry) and every earlier in 0..at { go_together(entries[earlier], entry) }
  }
}

spec fn is_taken_for_zero(entry: Entry) -> Bool {
  entry.number == 0 and entry.word is :skipped | :missed | :refused
}

spec fn go_together(first: Entry, second: Entry) -> Bool {
  first.word != second.word
    and (first.number != second.number or may_share(first.word, second.word))
}

// With no list, every word stays.
pub fn Numbering.new() -> Numbering {
  claim result.entries.is_empty()

  Numbering {}
}

// Returns what's written for a cell that would be just this word.
pub fn Numbering.text_of(self, word: Mark) -> Str {
  claim result.bytes == wording.word_text(self, word)

  if @entries.first_where(entry => entry.word == word) is some(entry) {
    entry.text
  } else {
    word.name
  }
}

pub data BadList { message: Text }

// Reads a list such as `skipped=-1,missed=998`. It's refused if this questionnaire's forms would
// then confuse skipped, missed, refused and zero, or couldn't be squeezed back.
pub fn parse(list: Str, survey: Questionnaire) -> Numbering {
  claim if succeeds { wording.avoids_answers(result, survey) }

  var entries = List<Entry>()
  for text in list.split(',') {
    invariant are_distinct(entries)
      and every each in entries { not is_an_answer(survey, each.number) }

    entry = parse_entry(text)
    for earlier in entries { check_pair(earlier, entry) }
    check_against_answers(entry, survey)
    entries.push(entry)
  }

  Numbering { entries }
}

fn parse_entry(text: Str) -> Entry {
  (name, some(written)) = text.cut('=')
    else fail BadList { message: "expected WORD=NUMBER, but found '{text}'" }
  word = words.first_where(word => word.name == name) else fail BadList {
    message: "expected skipped, missed, refused, undecidable or absent, but found '{name}'",
  }

  if written.to_int() is some(whole)
      and Number.of(whole) is some(number)
      and written == "{number}" {
    return Entry(word, number)
  }

  fail BadList {
    message: "{name} needs a whole number from {-largest} to {largest}, "
      + "with no plus sign or leading zeros, but has '{written}'",
  }
}

fn check_pair(first: Entry, second: Entry) {
  claim succeeds == go_together(first, second)

  if first.word == second.word { fail BadList { message: "{first.word.name} is given twice" } }
  if first.number != second.number { return }
  if first.code() != second.code() or (stays_distinct(first.word) and stays_distinct(second.word)) {
    fail BadList {
      message: "{first.word.name} and {second.word.name} can't both be {first.number}, "
        + "since they have to be told apart",
    }
  }
}

fn check_against_answers(entry: Entry, survey: Questionnaire) {
  claim fails == (is_an_answer(survey, entry.number) or is_taken_for_zero(entry))

  for edition in survey.editions {
    for item in edition.items {
      question = survey.questions[item.question]
      if Code.of(entry.number) is some(code) and question.allows(code) {
        fail entry.looks_like("one of the codes of {question.name}")
      }
    }
  }

  if entry.number == 0 and stays_distinct(entry.word) { fail entry.looks_like("an answer of zero") }
}

fn Entry.looks_like(self, answer: Str) -> BadList {
  BadList { message: "{@word.name} can't be {@number}, since it would look like {answer}" }
}

fn stays_distinct(word: Mark) -> Bool { word is :skipped | :missed | :refused }
