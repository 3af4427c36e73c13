// Writes a form's cells four at a time. A quad's text is one shuffle of its codes' digits, which is
// chosen by the shapes of the four cells.
part proofs/quads

import ./answers { Code, blank, refusal }
import ./cells { Note, Openings, absent_note, no_note, noted_text }
import ./digits { lane_of }
import ./numberings { Numbering }
import ./shuffles { Strip, strip_size }
import ./wording { word_text }

pub const quad_size = 4
const quads_in_strip = strip_size / quad_size

// The first shapes are answers of one to four digits. The others are words, or a list's numbers.
const most_digits = 4
const skipped_shape = most_digits
const refused_shape = skipped_shape + 1
const absent_shape = refused_shape + 1
const shape_count = absent_shape + 1

// An answer's digits are added to its shape's zeros.
fn shape_letters(numbering: Numbering, shape: Size) -> List<u8> {
  claim result == shape_text(numbering, shape)

  if shape < most_digits { return concat([",", "0000"[..shape + 1]]) }
  letters = match shape {
    quads.skipped_shape => numbering.text_of(:skipped)
    quads.refused_shape => numbering.text_of(:refused)
    else => numbering.text_of(:absent)
  }

  concat([",", letters])
}

// A quad's key has a digit in base `shape_count` for each cell, unless one of them has no shape.
const key_count = shape_count * shape_count * shape_count * shape_count
const weights = lane_weights()

fn lane_weights() -> Strip {
  var powers = [u16(0); strip_size]
  for lane in 0..strip_size { powers[lane] = u16(shape_count.pow(lane % quad_size)) }
  powers
}

const text_bytes = 32
type TextSize = u8 where it <= text_bytes

// A byte of the text is either picked from the quad's sixteen digits, or is one of the `letters`.
type Pattern { picks: [u8; text_bytes], letters: [u8; text_bytes] }

const no_pick: u8 = 0x80

// What the cores share, to write with one numbering. There's a pattern and a size for every key.
pub type Tables {
  patterns: [Pattern; key_count],
  text_sizes: [TextSize; key_count],
  skipped_size: TextSize,  // with its comma
  openings: Openings,
}
  claim every key, pattern in @patterns {
    has_shapes(@openings.numbering, pattern, key, quad_size)
      and @text_sizes[key] == cell_start(@openings.numbering, key, quad_size)
  }
  claim @skipped_size == shape_text(@openings.numbering, skipped_shape).size

pub spec fn Tables.numbering(self) -> Numbering { @openings.numbering }

pub fn Tables.new(numbering: Numbering) -> Tables {
  claim result.numbering() == numbering

  shapes = Shapes {
    numbering,
    letters: List.filled_by(shape_count, shape => shape_letters(numbering, shape)),
  }

  var patterns = [shapes.pattern_for(0).0; key_count], text_sizes = [TextSize(0); key_count]
  for key in 0..key_count { (patterns[key], text_sizes[key]) = shapes.pattern_for(key) }

  Tables {
    patterns,
    text_sizes,
    skipped_size: TextSize(shapes.letters[skipped_shape].size),
    openings: Openings(numbering),
  }
}

// The letters of each shape.
type Shapes { numbering: read Numbering, letters: List<List<u8>> }
  claim every shape, letters in @letters { letters == shape_text(@numbering, shape) }

fn Shapes.pattern_for(self, key: Size) -> (Pattern, TextSize) {
  claim has_shapes(@numbering, result.0, key, quad_size)
    and result.1 == cell_start(@numbering, key, quad_size)

  var pattern = Pattern { picks: [no_pick; text_bytes], letters: [0; text_bytes] }, end = 0
  for cell in 0..quad_size {
    invariant end == cell_start(@numbering, key, cell)
      and has_shapes(@numbering, pattern, key, cell)
    invariant every at in end..text_bytes { pattern.picks[at] == no_pick }

    shape = key / shape_count.pow(cell) % shape_count
    letters = @letters[shape]
    pattern.letters[end..end + letters.size].copy_from(letters)
    end += letters.size
    if shape >= most_digits { continue }
    spec before = pattern.picks
    for place in 0..shape + 1 {
      invariant every at in 0..text_bytes {
        pattern.picks[at]
          == if end - place <= at < end { 4 * cell + 4 + at - end } else { before[at] }
      }

      pattern.picks[end - 1 - place] = u8(4 * cell + 3 - place)
    }
  }

  (pattern, TextSize(end))
}

// The most bytes that writing a strip touches.
pub const strip_room = strip_size * cells.longest + cells.room

// Scratch space for writing rows.
pub type Writer {
  digits: List<[u8; 4 * strip_size]>,  // four for each cell
  shares: List<u8>,                    // two bytes for each cell, with its share of its quad's key
}
  claim @shares.size == 2 * strip_size * @digits.size

pub spec fn Writer.padded_size(self) -> Int { @digits.size * strip_size }

pub fn Writer.new(question_count: Size) -> Writer {
  claim result.padded_size() == (question_count + 31) / 32 * 32

  strips = question_count.ceil_div(strip_size)
  Writer {
    digits: List.filled(strips, [u8(0); 4 * strip_size]),
    shares: List.filled(strips * 2 * strip_size, u8(0)),
  }
}

// Writes a comma and a cell for each of the row's first `count` questions, and returns where they
// end. `text` needs `strip_room` for each strip.
pub inline fn Writer.write_row(
  edit self,
  tables: Tables,
  row: [Code],
  notes: [Note],
  count: Size,
  edit text: [u8],
  at: Size,
) -> Size {
  spec numbering = tables.numbering()
  claim @padded_size() == (old self).padded_size()
  claim if at <= text.size and is_padded_row(row, notes, count, @padded_size()) {
    at <= result <= text.size
      and text[..result] == (old text)[..at] + cells_text(numbering, row, notes, 0, count)
  }

  spec is_ready = at <= text.size and is_padded_row(row, notes, count, @padded_size())
  for strip, edit digits in @digits {
    invariant if is_ready {
      every done in 0..strip {
        is_prepared(@digits[done], @shares, 2 * strip_size * done, row, notes, strip_size * done)
      }
    }

    codes = shuffles.load<strip_size, Code>(row, strip * strip_size)
    shares = key_shares(codes, shuffles.load<strip_size, Note>(notes, strip * strip_size))
    edit target = @shares[2 * strip_size * strip..][..2 * strip_size]
    for lane in 0..strip_size {
      invariant every done in 0..lane { target.load_le16(2 * done) == shares[done] }

      target.store_le16(2 * lane, shares[lane])
    }

    digits = digits_of(codes)
  }

  var end = at
  for strip in 0..@digits.size {
    invariant if is_ready {
      end <= text.size
        and text[..end]
          == (old text)[..at] + cells_text(numbering, row, notes, 0, strip * strip_size)
    }

    shares = @shares[2 * strip_size * strip..][..2 * strip_size]
    end += write_strip(
      tables,
      @digits[strip],
      shares,
      row,
      notes,
      strip * strip_size,
      edit text[end..][..strip_room],
    )
    proof texts_join(numbering, row, notes, 0, strip * strip_size, (strip + 1) * strip_size)
  }

  // The blanks that pad the row were written too.
  proof padding_is_skipped(numbering, row, notes, count, @padded_size())
  end - (@digits.size * strip_size - count) * tables.skipped_size
}

// Writes the strip that starts at the question `first`, and returns its size.
inline fn write_strip(
  tables: Tables,
  digits: [u8; 4 * strip_size],
  shares: [u8],
  row: [Code],
  notes: [Note],
  first: Size,
  edit room: [u8],
) -> Size {
  spec numbering = tables.numbering()
  claim if is_prepared(digits, shares, 0, row, notes, first) {
    result <= room.size
      and room[..result] == cells_text(numbering, row, notes, first, first + strip_size)
  }

  var size: Size = 0
  for quad in 0..quads_in_strip {
    invariant if is_prepared(digits, shares, 0, row, notes, first) {
      size <= room.size
        and room[..size] == cells_text(numbering, row, notes, first, first + quad * quad_size)
    }

    spec start = first + quad * quad_size

    // The product's top lane is the sum of all four.
    key = (shares.load_le64(8 * quad) *% 0x0001_0001_0001_0001) >> 48
    if key < key_count {
      quad_digits = shuffles.load<16, u8>(digits, 16 * quad)
      text = quad_text(quad_digits, tables.patterns[key])
      prove if is_prepared(digits, shares, 0, row, notes, first) {
        text[..tables.text_sizes[key]]
          == cells_text(numbering, row, notes, start, start + quad_size)
      } by {
        key_has_shapes(digits, shares, row, notes, first, quad, key)
        cells_are_right(
          numbering,
          text,
          tables.patterns[key],
          quad_digits,
          key,
          row,
          notes,
          start,
          quad_size,
        )
      }

      shuffles.store(text, edit room, size)
      size += tables.text_sizes[key]
    } else {
      question = first + quad * quad_size
      size += write_singly(
        tables.openings,
        row[question..][..quad_size],
        notes[question..][..quad_size],
        edit room[size..],
      )
      proof text_is_of_its_part(numbering, row, notes, question, quad_size, quad_size)
    }

    proof texts_join(numbering, row, notes, first, start, start + quad_size)
  }

  size
}

inline fn write_singly(openings: Openings, codes: [Code], notes: [Note], edit text: [u8]) -> Size {
  spec numbering = openings.numbering
  claim result <= quad_size * cells.longest
  claim result <= text.size and text[..result] == cells_text(numbering, codes, notes, 0, quad_size)

  edit room = text[..quad_size * cells.longest + cells.room]
  var size: Size = 0
  for lane in 0..quad_size {
    size += openings.write_noted(notes[lane], codes[lane], edit room[size..])
  }

  size
}

inline fn key_shares(codes: Strip, notes: [Note; strip_size]) -> Strip {
  claim every lane in 0..strip_size {
    if fits(notes[lane], codes[lane]) {
      result[lane] == share_of(notes[lane], codes[lane], lane % quad_size)
    }
  }

  var shares = [u16(0); strip_size]
  for lane in 0..strip_size {
    (code, note) = (codes[lane], u16(notes[lane]))
    digit_shape = u16(code >= 10) + u16(code >= 100) + u16(code >= 1000)

    // Only a blank can be absent.
    blank_shape: u16 = if note == absent_note { absent_shape } else { skipped_shape }
    word_shape = if code == refusal { refused_shape } else { blank_shape }
    shape = if code >= blank { word_shape } else { digit_shape }
    is_listed = note >= cells.listed_note(0)
    has_no_shape = is_listed | ((code >= 10_000) & (code < blank))
    shares[lane] = if has_no_shape { key_count } else { shape *% weights[lane] }
  }

  shares
}

// Four digits for each code, the first first. Those of a code above 9,999 mean nothing. The
// multiplications stand for divisions by 100 and by 10.
inline fn digits_of(codes: Strip) -> [u8; 4 * strip_size] {
  claim every lane in 0..strip_size { has_digits(result, lane, codes[lane]) }

  var first = [u16(0); strip_size], last = [u16(0); strip_size]
  for lane in 0..strip_size {
    invariant every done in 0..lane {
      if codes[done] < 10_000 {
        is_pair(first[done], codes[done] / 100) and is_pair(last[done], codes[done] % 100)
      }
    }

    hundreds = u16((u32(codes[lane]) * 5243) >> 16) >> 3
    first[lane] = digit_pair(hundreds)
    last[lane] = digit_pair(codes[lane] -% hundreds *% 100)
  }

  var pairs = [u16(0); 2 * strip_size]
  for at in 0..2 * strip_size {
    pairs[at] = if at % 2 == 0 { first[at / 2] } else { last[at / 2] }
  }

  var digits = [u8(0); 4 * strip_size]
  for at in 0..2 * strip_size {
    invariant every done in 0..at {
      digits[2 * done] + 256 * Int(digits[2 * done + 1]) == pairs[done]
    }

    digits.store_le16(2 * at, pairs[at])
  }

  digits
}

// The tens in the low byte, and the units in the high one.
inline fn digit_pair(number: u16) -> u16 {
  claim if number < 100 { is_pair(result, number) }

  tens = u16((u32(number) * 6554) >> 16)
  (number <<% 8) -% tens *% (10 * 256 - 1)
}

inline fn quad_text(digits: [u8; 16], pattern: Pattern) -> [u8; text_bytes] {
  claim is_filled_in(result, pattern, digits)

  var text = [u8(0); text_bytes]
  for at in 0..text_bytes {
    pick = pattern.picks[at]
    text[at] = pattern.letters[at] | if pick < no_pick { digits[pick & 15] } else { 0 }
  }

  text
}

// Only a question with nothing stored can be absent.
pub spec fn fits(note: Note, code: Code) -> Bool { note != absent_note or code == blank }

// Whether there are `count` questions, and then blanks with no note up to `padded_size`.
pub spec fn is_padded_row(row: [Code], notes: [Note], count: Size, padded_size: Int) -> Bool {
  count <= padded_size <= min(row.size, notes.size)
    and (every question in 0..count { fits(notes[question], row[question]) })
    and every place in count..padded_size { row[place] == blank and notes[place] == no_note }
}

// A comma and a cell for each question from `first` up to `end`.
pub spec fn cells_text(
  numbering: Numbering,
  codes: [Code],
  notes: [Note],
  first: Int,
  end: Int,
) -> [u8] {
  decreases end - first

  if not 0 <= first < end <= min(codes.size, notes.size) { return [] }
  cells_text(numbering, codes, notes, first, end - 1)
    + noted_text(numbering, notes[end - 1], codes[end - 1])
}
