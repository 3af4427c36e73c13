// Writes a form's cells four at a time. A quad's text is one shuffle of its codes' digits, which is
// chosen by the shapes of the four cells.
import ./answers { Code, blank, refusal }
import ./cells { Note, absent_note }
import ./shuffles { Strip, strip_size }

pub const quad_size = 4
const quads_in_strip = strip_size / quad_size

// The shapes 0 to 3 are answers of one to four digits, and these are the others.
const worded_shapes: List<Text> = ["skipped", "refused", "absent"]
const shape_count = 7

// A quad's key has a digit in base 7 for each shape, unless it has a cell with none of them.
const key_count = 7 * 7 * 7 * 7
const weights = lane_weights()

fn lane_weights() -> Strip {
  var powers = [u16(0); strip_size]
  for lane in 0..strip_size { powers[lane] = u16(shape_count.pow(lane % quad_size)) }
  powers
}

const text_bytes = 32
type TextSize = u8 where it <= text_bytes

// A byte of the text is either picked from the quad's sixteen digits, or is one of the `letters`.
type Pattern { picks: [u8; text_bytes], letters: [u8; text_bytes] }

const no_pick: u8 = 0x80

const patterns = List.filled_by(key_count, key => pattern_for(key))
const text_sizes = patterns.map(pattern => TextSize(pattern.letters.count(letter => letter != 0)))

fn pattern_for(key: Int) -> Pattern {
  var pattern = Pattern { picks: [no_pick; text_bytes], letters: [0; text_bytes] }, end = 0
  for cell in 0..quad_size {
    shape = key / shape_count.pow(cell) % shape_count
    letters = "," + if shape < 4 { "0".repeat(shape + 1) } else { worded_shapes[shape - 4] }
    pattern.letters[end..end + letters.size].copy_from(letters)
    end += letters.size
    if shape >= 4 { continue }
    for place in 0..=shape { pattern.picks[end - 1 - place] = u8(4 * cell + 3 - place) }
  }

  pattern
}

// The most bytes that writing a strip touches.
pub const strip_room = strip_size * cells.longest + cells.room

// Scratch space for writing rows.
pub type Writer {
  digits: List<[u8; 4 * strip_size]>,  // four for each cell
  shares: List<u8>,                    // two bytes for each cell, with its share of its quad's key
}

pub fn Writer.new(question_count: Size) -> Writer {
  strips = question_count.ceil_div(strip_size)
  Writer {
    digits: List.filled(strips, [u8(0); 4 * strip_size]),
    shares: List.filled(strips * 2 * strip_size, u8(0)),
  }
}

// Writes a comma and a cell for each of the row's first `count` questions, and returns where they
// end. `text` needs `strip_room` for each strip.
pub inline fn Writer.write_row(
  edit self,
  row: [Code],
  notes: [Note],
  count: Size,
  edit text: [u8],
  at: Size,
) -> Size {
  for strip, edit digits in @digits {
    codes = shuffles.load<strip_size, Code>(row, strip * strip_size)
    shares = key_shares(codes, shuffles.load<strip_size, Note>(notes, strip * strip_size))
    edit target = @shares[2 * strip_size * strip..][..2 * strip_size]
    for lane in 0..strip_size { target.store_le16(2 * lane, shares[lane]) }
    digits = digits_of(codes)
  }

  var end = at
  for strip in 0..@digits.size {
    shares = @shares[2 * strip_size * strip..][..2 * strip_size]
    edit room = text[end..][..strip_room]
    var size: Size = 0
    for quad in 0..quads_in_strip {
      // The product's top lane is the sum of all four.
      key = (shares.load_le64(8 * quad) *% 0x0001_0001_0001_0001) >> 48
      if key < key_count {
        digits = shuffles.load<16, u8>(@digits[strip], 16 * quad)
        shuffles.store(quad_text(digits, patterns[key]), edit room, size)
        size += text_sizes[key]
      } else {
        first = strip * strip_size + quad * quad_size
        size += write_singly(
          row[first..][..quad_size],
          notes[first..][..quad_size],
          edit room[size..],
        )
      }
    }

    end += size
  }

  // The blanks that pad the row were written too.
  end - (@digits.size * strip_size - count) * ",skipped".size
}

inline fn write_singly(codes: [Code], notes: [Note], edit text: [u8]) -> Size {
  claim result <= quad_size * cells.longest

  edit room = text[..quad_size * cells.longest + cells.room]
  var size: Size = 0
  for lane in 0..quad_size {
    size += cells.write_noted(notes[lane], codes[lane], edit room[size..])
  }

  size
}

inline fn key_shares(codes: Strip, notes: [Note; strip_size]) -> Strip {
  var shares = [u16(0); strip_size]
  for lane in 0..strip_size {
    (code, note) = (codes[lane], u16(notes[lane]))
    digit_shape = u16(code >= 10) + u16(code >= 100) + u16(code >= 1000)

    // A refusal is odd and a blank is even, and only a blank can be absent.
    shape = if code >= blank { 4 + (code & 1) + note + note } else { digit_shape }
    has_no_shape = (note > absent_note) | ((code >= 10_000) & (code < blank))
    shares[lane] = if has_no_shape { key_count } else { shape *% weights[lane] }
  }

  shares
}

// Four digits for each code, the first first. Those of a code above 9,999 mean nothing. The
// multiplications stand for divisions by 100 and by 10.
inline fn digits_of(codes: Strip) -> [u8; 4 * strip_size] {
  var first = [u16(0); strip_size], last = [u16(0); strip_size]
  for lane in 0..strip_size {
    hundreds = u16((u32(codes[lane]) * 5243) >> 16) >> 3
    first[lane] = digit_pair(hundreds)
    last[lane] = digit_pair(codes[lane] -% hundreds *% 100)
  }

  var pairs = [u16(0); 2 * strip_size]
  for at in 0..2 * strip_size {
    pairs[at] = if at % 2 == 0 { first[at / 2] } else { last[at / 2] }
  }

  var digits = [u8(0); 4 * strip_size]
  for at in 0..2 * strip_size { digits.store_le16(2 * at, pairs[at]) }
  digits
}

// The tens in the low byte, and the units in the high one.
inline fn digit_pair(number: u16) -> u16 {
  tens = u16((u32(number) * 6554) >> 16)
  (number <<% 8) -% tens *% (10 * 256 - 1)
}

inline fn quad_text(digits: [u8; 16], pattern: Pattern) -> [u8; text_bytes] {
  var text = [u8(0); text_bytes]
  for at in 0..text_bytes {
    pick = pattern.picks[at]
    text[at] = pattern.letters[at] | if pick < no_pick { digits[pick & 15] } else { 0 }
  }

  text
}
