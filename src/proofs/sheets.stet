// What a lane's word holds, and why that's what the text says.
part of sheets

spec fn Number.is_right_for(self, word: u64) -> Bool {
  not @is_one or starts_with_number(word, @size, @value)
}

// Here a size counts the comma.
spec fn starts_with_number(word: u64, size: Int, value: Int) -> Bool {
  2 <= size <= 5
    and byte_of(word, size - 1) == ','
    and (every at in 0..4 { at >= size - 1 or '0' <= byte_of(word, at) <= '9' })
    and value == short_value(word ^ 0x3030_3030, size - 1)
}

// This is `leading_value` without the recursion, which a proof by bits can't follow.
spec fn short_value(values: u64, count: Int) -> Int {
  one = Int(byte_of(values, 0))
  two = 10 * one + byte_of(values, 1)
  three = 10 * two + byte_of(values, 2)
  if count == 1 {
    one
  } else if count == 2 {
    two
  } else if count == 3 {
    three
  } else {
    10 * three + byte_of(values, 3)
  }
}

spec fn starts_with_cell(word: u64, size: Int, code: Int) -> Bool {
  starts_with_number(word, size, code)
    or (size == 8 and spells(word, "skipped,") and code == blank)
    or (size == 8 and spells(word, "refused,") and code == refusal)
    or (size == 7 and spells(word, "absent,") and code == blank)
}

spec fn spells(word: u64, text: [u8]) -> Bool {
  every at in 0..8 { at >= text.size or byte_of(word, at) == text[at] }
}

proof fn shifting_keeps_value(word: u64, count: Size, values: u32) {
  require 1 <= count <= 4, values == (u32.wrap(word) ^ 0x3030_3030) <<% (32 - 8 * count)

  claim short_value(values, 4) == short_value(word ^ 0x3030_3030, count)

  prove every at in 0..4 {
    byte_of(values, at)
      == if at < 4 - count { 0 } else { byte_of(word ^ 0x3030_3030, at - (4 - count)) }
  }
}

// Whether a lane has its cell's size and code, or has given up, after the first `count` entries.
spec fn is_read(numbering: Numbering, count: Int, word: u64, size: Int, code: Int) -> Bool {
  (any index, entry in numbering.entries {
    index < count and entry.starts(word) and size == entry.text.size + 1 and code == entry.code()
  })
    or ((size == 0 or starts_with_cell(word, size, code))
      and every index, entry in numbering.entries { index >= count or not entry.starts(word) })
}

proof fn word_has_cell(numbering: Numbering, text: [u8], word: u64, size: u32, code: u32) {
  require text.size >= 8, word == text.load_le64(0)
  require size != 0, is_read(numbering, numbering.entries.size, word, size, code)

  claim size <= 8 and code <= refusal and has_cell(numbering, text, size - 1, code)

  prove every entry in numbering.entries { entry.starts(word) == has_number(text, entry) } by {
    entry_is_found(entry, text, word)
  }

  if numbering.entries.find_where(
    entry => entry.starts(word) and size == entry.text.size + 1 and code == entry.code()
  ) is some(index) {
    wording.listed_number_is_read(numbering, index)
  } else {
    word_has_plain_cell(text, word, size, code)
    prove every entry in numbering.entries { signed_decimal(entry.number) != text[..size - 1] }
  }
}

spec fn has_number(text: [u8], entry: Entry) -> Bool {
  is_first_comma(text, entry.text.size) and text[..entry.text.size] == entry.text.bytes
}

proof fn entry_is_found(entry: Entry, text: [u8], word: u64) {
  require text.size >= 8, word == text.load_le64(0)

  claim entry.starts(word) == has_number(text, entry)

  loaded_word_has_bytes(text, 0)
}

proof fn word_has_plain_cell(text: [u8], word: u64, size: u32, code: u32) {
  require text.size >= 8, word == text.load_le64(0), starts_with_cell(word, size, code)

  claim code <= refusal
    and is_first_comma(text, size - 1)
    and wording.code_of(text[..size - 1]) == Int(code)

  loaded_word_has_bytes(text, 0)
  if starts_with_number(word, size, code) {
    digits.digits_add_up(word ^ 0x3030_3030, 0, text, size - 1)
    prove code == digits.leading_value(word ^ 0x3030_3030, size - 1)
  }
}

// Whether a line has gone past a cell that says this code, or else is bad or past its end.
spec fn is_step(
  numbering: Numbering,
  text: [u8],
  end: u32,
  before: u32,
  after: u32,
  code: Code,
  is_bad: Bool,
) -> Bool {
  if not is_line_end(text, end) or before > u32.max_value() - 8 { return true }
  after <= max(before + 8, reach)
    and (is_bad
      or (before < after
        and (before > end or has_cell(numbering, text[before..], after - before - 1, code))))
}

// Whether every line has taken its step, but for the unusual ones from `next` on.
spec fn are_stepped(
  numbering: Numbering,
  text: [u8],
  ends: [u32],
  before: [u32],
  after: [u32],
  column: [Code],
  was_bad: [Bool],
  is_bad: [Bool],
  unusual: [u64; 2],
  next: Int,
) -> Bool {
  ends.size <= most_lines
    and [before.size, after.size, column.size, was_bad.size, is_bad.size] == [most_lines; 5]
    and every line, end in ends {
      (is_bad[line] or not was_bad[line])
        and if line >= next and has_bit(unusual[line / lanes], line % lanes) {
          after[line] == before[line]
        } else {
          is_step(numbering, text, end, before[line], after[line], column[line], is_bad[line])
        }
    }
}

proof fn cell_is_in_whole_text(
  numbering: Numbering,
  text: [u8],
  end: u32,
  at: u32,
  next: Size,
  code: Code,
) {
  claim if is_line_end(text, end)
      and at <= end
      and has_cell(numbering, text[..end + 1][at..], next - at - 1, code) {
    has_cell(numbering, text[at..], next - at - 1, code)
  }
}

spec fn code_at(rows: [Code], row_size: Int, line: Int, question: Int) -> Code {
  rows.get(line * row_size + question) else blank
}

// Whether the first `count` lines have the group's codes, and no earlier question's have changed.
spec fn are_placed(
  columns: [Code],
  before: [Code],
  after: [Code],
  row_size: Int,
  first_question: Int,
  count: Int,
) -> Bool {
  columns.size == group_size * most_lines and every line in 0..most_lines {
    every question in 0..first_question + group_size {
      if question < first_question {
        code_at(after, row_size, line, question) == code_at(before, row_size, line, question)
      } else if line < count {
        code_at(after, row_size, line, question)
          == columns[(question - first_question) * most_lines + line]
      }
    }
  }
}
