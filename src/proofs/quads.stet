// Why a quad's shuffle gives the text of its four cells.
part of quads

// The shape of a cell that has one.
spec fn shape_of(note: Note, code: Code) -> Int? {
  if note == absent_note { return absent_shape }
  if note != no_note or 10_000 <= code < blank { return none }
  if code == blank { return skipped_shape }
  if code == refusal { return refused_shape }
  if code < 10 { 0 } else if code < 100 { 1 } else if code < 1000 { 2 } else { 3 }
}

spec fn weight_of(cell: Int) -> Int {
  match cell {
    0 => 1
    1 => 7
    2 => 49
    else => 343
  }
}

spec fn share_of(note: Note, code: Code, cell: Int) -> Int {
  if shape_of(note, code) is some(shape) { shape * weight_of(cell) } else { key_count }
}

spec fn shape_at(key: Int, cell: Int) -> Int {
  match cell {
    0 => key % 7
    1 => key / 7 % 7
    2 => key / 49 % 7
    else => key / 343 % 7
  }
}

spec fn shape_text(numbering: Numbering, shape: Int) -> [u8] {
  claim 2 <= result.size <= 8

  match shape {
    0 => ",0"
    1 => ",00"
    2 => ",000"
    3 => ",0000"
    quads.skipped_shape => "," + word_text(numbering, :skipped)
    quads.refused_shape => "," + word_text(numbering, :refused)
    else => "," + word_text(numbering, :absent)
  }
}

spec fn cell_start(numbering: Numbering, key: Int, cell: Int) -> Int {
  claim 0 <= result <= 8 * max(cell, 0)

  if cell <= 0 {
    0
  } else {
    cell_start(numbering, key, cell - 1) + shape_text(numbering, shape_at(key, cell - 1)).size
  }
}

// Whether a pattern has the shapes of the key's first `count` cells.
spec fn has_shapes(numbering: Numbering, pattern: Pattern, key: Int, count: Int) -> Bool {
  every cell in 0..count {
    cell_start(numbering, key, cell + 1) <= cell_start(numbering, key, count)
      and has_shape(numbering, pattern, cell_start(numbering, key, cell), cell, shape_at(key, cell))
  }
}

spec fn has_shape(
  numbering: Numbering,
  pattern: Pattern,
  start: Int,
  cell: Int,
  shape: Int,
) -> Bool {
  0 <= start <= text_bytes - shape_text(numbering, shape).size
    and every at in start..start + shape_text(numbering, shape).size {
      pattern.letters[at] == shape_text(numbering, shape)[at - start]
        and pattern.picks[at]
          == if shape < most_digits and at > start {
            4 * cell + 2 - shape + at - start
          } else {
            no_pick
          }
    }
}

spec fn is_filled_in(text: [u8; text_bytes], pattern: Pattern, digits: [u8; 16]) -> Bool {
  every at, pick in pattern.picks {
    (pick >= 16 or text[at] == pattern.letters[at] | digits[pick])
      and (pick != no_pick or text[at] == pattern.letters[at])
  }
}

spec fn is_pair(pair: u16, number: Int) -> Bool { pair == number / 10 + 256 * (number % 10) }

spec fn has_digits(digits: [u8], cell: Int, code: Code) -> Bool {
  0 <= cell
    and 4 * cell + 4 <= digits.size
    and if code < 10_000 {
      digits[4 * cell] == code / 1000
        and digits[4 * cell + 1] == code / 100 % 10
        and digits[4 * cell + 2] == code / 10 % 10
        and digits[4 * cell + 3] == code % 10
    }
}

proof fn cell_is_right(
  numbering: Numbering,
  text: [u8; text_bytes],
  pattern: Pattern,
  digits: [u8; 16],
  start: Size,
  cell: Size,
  note: Note,
  code: Code,
  shape: Size,
) {
  require cell < quad_size, fits(note, code), shape_of(note, code) == shape
  require is_filled_in(text, pattern, digits),
    has_shape(numbering, pattern, start, cell, shape),
    has_digits(digits, cell, code)

  claim text[start..start + shape_text(numbering, shape).size] == noted_text(numbering, note, code)

  if shape < most_digits {
    number_is_spelled(code)
    prove noted_text(numbering, note, code) == "," + decimal(code)
  }
}

proof fn number_is_spelled(code: Code) {
  require code < 10_000

  spec four = [
    u8('0' + code / 1000),
    u8('0' + code / 100 % 10),
    u8('0' + code / 10 % 10),
    u8('0' + code % 10),
  ]
  claim decimal(code)
    == four[if code < 10 { 3 } else if code < 100 { 2 } else if code < 1000 { 1 } else { 0 }..]
}

// Whether a strip's digits, and its shares from `at` on, are those of the questions from `first`.
spec fn is_prepared(
  digits: [u8],
  shares: [u8],
  at: Int,
  row: [Code],
  notes: [Note],
  first: Int,
) -> Bool {
  0 <= at <= shares.size - 2 * strip_size
    and 0 <= first <= min(row.size, notes.size) - strip_size
    and every lane in 0..strip_size {
      fits(notes[first + lane], row[first + lane])
        and has_digits(digits, lane, row[first + lane])
        and shares[at + 2 * lane] + 256 * Int(shares[at + 2 * lane + 1])
          == share_of(notes[first + lane], row[first + lane], lane % quad_size)
    }
}

proof fn key_has_shapes(
  digits: [u8],
  shares: [u8],
  row: [Code],
  notes: [Note],
  first: Size,
  quad: Size,
  key: u64,
) {
  require is_prepared(digits, shares, 0, row, notes, first), quad < quads_in_strip, key < key_count
  require key == (shares.load_le64(8 * quad) *% 0x0001_0001_0001_0001) >> 48

  spec start = first + quad * quad_size
  claim every cell in 0..quad_size {
    shape_of(notes[start + cell], row[start + cell]) == shape_at(key, cell)
  }

  word = shares.load_le64(8 * quad)
  loaded_word_has_bytes(shares, 8 * quad)
  prove every cell in 0..quad_size {
    lane_of(word, cell) == share_of(notes[start + cell], row[start + cell], cell)
  }

  lanes_are_added(word)
  shapes_are_found(
    key,
    shape_of(notes[start], row[start]),
    shape_of(notes[start + 1], row[start + 1]),
    shape_of(notes[start + 2], row[start + 2]),
    shape_of(notes[start + 3], row[start + 3]),
  )
}

proof fn lanes_are_added(word: u64) {
  require every lane in 0..4 { lane_of(word, lane) <= key_count }

  claim (word *% 0x0001_0001_0001_0001) >> 48
    == lane_of(word, 0) + lane_of(word, 1) + lane_of(word, 2) + lane_of(word, 3)
}

proof fn shapes_are_found(key: Int, a: Int?, b: Int?, c: Int?, d: Int?) {
  require 0 <= (a else 0) < 7, 0 <= (b else 0) < 7, 0 <= (c else 0) < 7, 0 <= (d else 0) < 7
  require key < key_count,
    key == (a else key_count) + 7 * (b else 343) + 49 * (c else 49) + 343 * (d else 7)

  claim a == shape_at(key, 0)
    and b == shape_at(key, 1)
    and c == shape_at(key, 2)
    and d == shape_at(key, 3)
}

proof fn cells_are_right(
  numbering: Numbering,
  text: [u8; text_bytes],
  pattern: Pattern,
  digits: [u8; 16],
  key: u64,
  row: [Code],
  notes: [Note],
  first: Int,
  count: Size,
) {
  require count <= quad_size, 0 <= first <= min(row.size, notes.size) - quad_size
  require is_filled_in(text, pattern, digits), has_shapes(numbering, pattern, key, quad_size)
  require every cell in 0..quad_size {
    fits(notes[first + cell], row[first + cell])
      and has_digits(digits, cell, row[first + cell])
      and shape_of(notes[first + cell], row[first + cell]) == shape_at(key, cell)
  }

  claim text[..cell_start(numbering, key, count)]
    == cells_text(numbering, row, notes, first, first + count)

  if count > 0 {
    cell = count - 1
    cells_are_right(numbering, text, pattern, digits, key, row, notes, first, cell)
    cell_is_right(
      numbering,
      text,
      pattern,
      digits,
      cell_start(numbering, key, cell),
      cell,
      notes[first + cell],
      row[first + cell],
      shape_at(key, cell),
    )
  }
}

proof fn texts_join(
  numbering: Numbering,
  row: [Code],
  notes: [Note],
  first: Int,
  middle: Int,
  end: Int,
) {
  decreases end - middle
  claim if 0 <= first <= middle <= end <= min(row.size, notes.size) {
    cells_text(numbering, row, notes, first, end)
      == cells_text(numbering, row, notes, first, middle)
        + cells_text(numbering, row, notes, middle, end)
  }

  if middle < end { texts_join(numbering, row, notes, first, middle, end - 1) }
}

proof fn text_is_of_its_part(
  numbering: Numbering,
  row: [Code],
  notes: [Note],
  first: Size,
  size: Size,
  count: Size,
) {
  require count <= size, first + size <= min(row.size, notes.size)

  claim cells_text(numbering, row[first..][..size], notes[first..][..size], 0, count)
    == cells_text(numbering, row, notes, first, first + count)

  if count > 0 {
    text_is_of_its_part(numbering, row, notes, first, size, count - 1)
  }
}

proof fn padding_is_skipped(
  numbering: Numbering,
  row: [Code],
  notes: [Note],
  count: Size,
  padded_size: Int,
) {
  decreases padded_size - count
  claim if is_padded_row(row, notes, count, padded_size) {
    cells_text(numbering, row, notes, 0, padded_size).size
        == cells_text(numbering, row, notes, 0, count).size
          + shape_text(numbering, skipped_shape).size * (padded_size - count)
      and cells_text(numbering, row, notes, 0, count)
        .is_prefix_of(cells_text(numbering, row, notes, 0, padded_size))
  }

  if count < padded_size {
    padding_is_skipped(numbering, row, notes, count, padded_size - 1)
  }
}
