// Why the tables have each cell's text.
part of cells

// Whether the word has the text, and then as many zero bytes as are left.
spec fn is_word_for(word: u64, text: [u8]) -> Bool {
  text.size == 8 - word.leading_zeros() / 8
    and every at in 0..8 { at >= text.size or byte_of(word, at) == text[at] }
}

proof fn word_is_padded(text: [u8], word: u64) {
  require 1 <= text.size <= 8, text[text.size - 1] != 0, word == text.load_le64_padded()

  claim is_word_for(word, text)
}

spec fn ordinary_text(code: Code) -> [u8] { "," + cell_text(noted_mark(no_note, code), code) }

proof fn ordinary_cell_fits(code: Code) {
  claim is_word_for(ordinary_cells.words[code], ordinary_text(code))
}

spec fn is_just_a_word(note: Note, code: Code) -> Bool {
  code == blank or (code == refusal and note == no_note)
}

spec fn opening_text(numbering: Numbering, note: Note, code: Code) -> [u8] {
  if is_just_a_word(note, code) { return noted_text(numbering, note, code) }
  if note == no_note { "" } else { "," + wording.mark_text(noted_mark(note, code)) }
}

spec fn Opening.is_for(self, numbering: Numbering, note: Note, code: Code) -> Bool {
  @phrase.text() == opening_text(numbering, note, code)
    and @phrase.size <= 12
    and if is_just_a_word(note, code) {
      @size_mask == 0
    } else {
      @size_mask == 0xff and @flip == if note == no_note { 0 } else { u8(',') ^ ':' }
    }
}

proof fn noted_cell_is_whole(
  numbering: Numbering,
  note: Note,
  code: Code,
  text: [u8],
  opened: Size,
  word: u64,
) {
  spec ordinary = ordinary_text(code)

  require is_word_for(word, ordinary), opened + 8 <= text.size
  require text[..opened] == opening_text(numbering, note, code)
  require is_just_a_word(note, code) or text[opened] == if note == no_note { ',' } else { ':' }
  require every at in 1..8 { text[opened + at] == byte_of(word, at) }

  spec size = opened + if is_just_a_word(note, code) { 0 } else { ordinary.size }
  claim text[..size] == noted_text(numbering, note, code)
}
