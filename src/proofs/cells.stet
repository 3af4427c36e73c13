// Why the tables have each cell's text.
part of cells

// Whether the word has the text, and then as many zero bytes as are left.
spec fn is_word_for(word: u64, text: [u8]) -> Bool {
  text.size == 8 - word.leading_zeros() / 8
    and every at in 0..8 { at >= text.size or byte_of(word, at) == text[at] }
}

proof fn word_is_padded(text: [u8], word: u64) {
  require 1 <= text.size <= 8, text[text.size - 1] != 0, word == text.load_le64_padded()

  claim is_word_for(word, text)
}

proof fn ordinary_cell_fits(code: Code) {
  claim is_word_for(ordinary_cells.words[code], noted_text(no_note, code))
}

proof fn opening_fits(note: Note) {
  spec text = if note == no_note { "" } else { noted_text(note, blank) }
  claim openings[note].size == text.size <= 12 and openings[note].bytes[..text.size] == text
}

proof fn noted_cell_is_whole(note: Note, code: Code, text: [u8], opened: Size, word: u64) {
  spec ordinary = noted_text(no_note, code)

  require is_word_for(word, ordinary), opened + 8 <= text.size
  require text[..opened] == if note == no_note { "" } else { noted_text(note, blank) }
  require text[opened] == if note == no_note { ',' } else { ':' }
  require every at in 1..8 { text[opened + at] == byte_of(word, at) }

  spec size = opened + if note != no_note and code == blank { 0 } else { ordinary.size }
  claim text[..size] == noted_text(note, code)
}
