// The text of one cell of a full form.
part proofs/cells

import ./answers { Code, blank, max_answer, refusal }
import ./digits
import ./marks { Mark, listed_marks }
import ./numberings { Numbering }
import ./phrases { Phrase }
import ./wording { cell_text, code_of, is_first_comma, numbered_text, stored_code, stored_text }

// Whatever was stored is always shown, even if it's wrong, so that the record can be rebuilt.
pub fn write(mark: Mark, code: Code, edit output: List<u8>) {
  claim output == old output + cell_text(mark, code)

  if mark is not :answered | :refused {
    output.extend(mark.name)
    if code == blank { return }
    output.push(':')
  }

  if code == refusal { output.extend("refused") } else { output.extend("{code}") }
}

// Returns what the tablet stored. A mark needn't be the right one, as it isn't part of a record.
pub fn read(cell: [u8]) -> Code? {
  claim result == code_of(cell)

  if read_stored(cell) is some(code) { return code }
  match cell.cut(':') {
    ("" | "skipped" | "missed" | "undecidable" | "absent", none) => blank
    ("invalid" | "unexpected" | "undecidable", some(stored)) => read_stored(stored)
    else => none
  }
}

pub inline fn read_numbered(numbering: Numbering, cell: [u8]) -> Code? {
  claim result == wording.numbered_code_of(numbering, cell)

  for entry in numbering.entries {
    if cell == entry.text.bytes { return entry.code() }
  }

  read(cell)
}

fn read_stored(text: [u8]) -> Code? {
  claim result == stored_code(text)

  if text == "refused" { return refusal }
  Code(try text.parse_digits_max(10, max_answer))
}

// Nearly every cell is an answer, `refused` or `skipped`. With a comma, each of those fits in a
// 64-bit word. So these ordinary cells are written from a table and read by `read_ordinary`, with
// no branch on which it is. Any other cell, or a word that has a number, is written with an
// `Opening`.

const code_count = 1 << 16

// For each code, a comma and then its cell, padded with zero bytes.
type CellTable { words: [u64; code_count] }
  claim every code, word in @words { is_word_for(word, ordinary_text(Code(code))) }

const ordinary_cells = CellTable.new()

fn CellTable.new() -> CellTable {
  var words = [u64(0); code_count]
  for code in 0..code_count { words[code] = ordinary_cell(Code(code)) }

  CellTable { words }
}

fn ordinary_cell(code: Code) -> u64 {
  claim is_word_for(result, ordinary_text(code))

  var text: List<u8> = [',']
  write(if code == blank { :skipped } else { :answered }, code, edit text)
  proof word_is_padded(text, text.load_le64_padded())
  text.load_le64_padded()
}

// What a cell says before its code: nothing, `absent`, or one of the `listed_marks`.
pub type Note = u8 where it < note_count

const note_count = 6

pub const no_note: Note = 0
pub const absent_note: Note = 1

pub inline fn listed_note(kind: Size) -> Note { Note(2 + kind) }

// The mark that a note and a code stand for.
pub spec fn noted_mark(note: Note, code: Code) -> Mark {
  if note == absent_note { return :absent }
  if note != no_note { return listed_marks[note - 2] }
  if code == blank { :skipped } else if code == refusal { :refused } else { :answered }
}

pub spec fn noted_text(numbering: Numbering, note: Note, code: Code) -> [u8] {
  "," + numbered_text(numbering, noted_mark(note, code), code)
}

// How a cell starts. If it's just a word or its number, the phrase is all of it, and `size_mask` is
// zero. Otherwise its code's ordinary cell follows, and `flip` can turn that comma into a colon.
type Opening { phrase: Phrase = Phrase {}, flip: u8 = 0, size_mask: u8 = 0xff }

// Each note has an opening for an answer, a blank and a refusal.
pub type Openings { pub readonly numbering: Numbering, all: [Opening; 3 * note_count] }
  claim every at, opening in @all {
    opening.is_for(@numbering, Note(at / 3), Code(max_answer + at % 3))
  }

pub fn Openings.new(numbering: Numbering) -> Openings {
  claim result.numbering == numbering

  var all = [Opening {}; 3 * note_count]
  for at in 0..3 * note_count {
    all[at] = Opening(numbering, Note(at / 3), Code(max_answer + at % 3))
  }

  Openings { numbering, all }
}

fn Opening.new(numbering: Numbering, note: Note, code: Code) -> Opening {
  claim result.is_for(numbering, note, code)

  if note == no_note and code < blank { return Opening {} }
  mark: Mark = if note == no_note {
    if code == blank { :skipped } else { :refused }
  } else if note == absent_note {
    :absent
  } else {
    listed_marks[note - 2]
  }

  if note == no_note or code == blank {
    Opening { phrase: Phrase(",{numbering.text_of(mark)}"), size_mask: 0 }
  } else {
    Opening { phrase: Phrase(",{mark.name}"), flip: u8(',') ^ ':' }
  }
}

pub const longest = ",undecidable:refused".size

// The most bytes that `write_noted` touches.
pub const room = phrases.room

// Writes a comma and a cell at the start of `text`, and returns their size.
pub inline fn Openings.write_noted(self, note: Note, code: Code, edit text: [u8]) -> Size {
  claim result <= longest
  claim result <= text.size and text[..result] == noted_text(@numbering, note, code)

  proof ordinary_cell_fits(code)
  opening = @all[3 * Int(note) + max(code, max_answer) - max_answer]
  opened = opening.phrase.write(edit text, 0)
  word = ordinary_cells.words[code]
  prove byte_of(word, 0) == ','
  text.store_le64(opened, word ^ u64(opening.flip))
  proof noted_cell_is_whole(@numbering, note, code, text, opened, word)
  opened + ((8 - word.leading_zeros() / 8) & Int(opening.size_mask))
}

// Writes ` = ` and what was stored at `at`, unless it's a blank, and returns where that ends. It
// touches ten bytes either way.
pub inline fn write_stored(code: Code, edit text: [u8], at: Size) -> Size {
  claim result <= text.size and text[..result] == (old text)[..at] + wording.stored_ending(code)

  proof ordinary_cell_fits(code)
  word = ordinary_cells.words[code]
  edit target = text[at..at + 10]
  target.store_le16(0, " =".bytes.load_le16(0))
  target.store_le64(2, word ^ u64(u8(',') ^ ' '))
  at + (10 - word.leading_zeros() / 8) * Int(code != blank)
}

const skipped_word = "skipped,".bytes.load_le64(0)
const refused_word = "refused,".bytes.load_le64(0)

// If the text's first eight bytes begin with an ordinary cell and a comma, returns its code and its
// size.
pub inline fn read_ordinary(text: [u8]) -> (Code, Size)? {
  require text.size >= 8
  claim if result is some((code, size)) {
    is_first_comma(text, size) and code_of(text[..size]) == Int(code)
  }

  claim if result is some((code, size)) and code != blank { stored_code(text[..size]) == Int(code) }

  word = text.load_le64(0)
  proof loaded_word_has_bytes(text, 0)
  size = digits.bytes_before_comma(word)
  if not 1 <= size <= 7 { return none }

  proof digits.word_reads_as_text(text, size)
  values = digits.aligned(word, size)
  number = digits.value_of(values)
  is_answer = digits.are_digits(values) & (number <= max_answer)
  word_code = (blank * u16(word == skipped_word)) | (refusal * u16(word == refused_word))
  if not (is_answer | (word_code != 0)) { return none }
  prove if word == skipped_word { text[..size] == "skipped" }
  prove if word == refused_word { text[..size] == "refused" }
  prove if is_answer { code_of(text[..size]) == number }
  (word_code | (u16.wrap(number) * u16(is_answer)), size)
}
