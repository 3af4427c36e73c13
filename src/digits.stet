// Decimal numbers, eight digits at a time in a 64-bit word whose lowest byte is the first.
import ./wording

const each_byte: u64 = 0x0101_0101_0101_0101
const high_bits = each_byte * 0x80
const zeros = each_byte * '0'

// The most bytes that `write` touches.
pub const room = 10

// Writes a number at `at`, and returns where it ends. It may leave junk after that.
pub inline fn write(number: u32, edit text: [u8], at: Size) -> Size {
  if number < 10 {
    text[at] = '0' + u8(number)
    return at + 1
  }

  if number < 100_000_000 { return write_trimmed(eight_digits(number), edit text, at) }
  middle = write_trimmed(eight_digits(number / 100_000_000), edit text, at)
  text.store_le64(middle, eight_digits(number % 100_000_000) | zeros)
  middle + 8
}

inline fn write_trimmed(digits: u64, edit text: [u8], at: Size) -> Size {
  require digits != 0

  leading = digits.trailing_zeros() / 8
  text.store_le64(at, (digits | zeros) >> (8 * leading))
  at + 8 - leading
}

// Each step splits every lane in two. The multiplications stand for divisions by 100 and by 10.
inline fn eight_digits(number: u32) -> u64 {
  require number < 100_000_000

  fours = u64(number / 10_000) | (u64(number % 10_000) << 32)
  hundreds = ((fours * 10_486) >> 20) & 0x0000_007f_0000_007f
  pairs = hundreds | ((fours - hundreds * 100) << 16)
  tens = ((pairs * 103) >> 10) & 0x000f_000f_000f_000f
  tens | ((pairs - tens * 10) << 8)
}

// Reads up to ten digits and a comma, and moves `at` past them. It looks at eleven bytes at most.
pub inline fn read(text: [u8], edit at: Size) -> Int? {
  word = text.load_le64(at)
  size = bytes_before_comma(word)
  if size == 0 { return none }
  values = aligned(word, size)
  if not are_digits(values) { return none }
  at += size
  var number = value_of(values)
  for _ in 0..=2 {
    at += 1
    if text[at - 1] == ',' { return number }
    number = 10 * number + try text[at - 1].to_digit(10)
  }

  none
}

// Returns 8 if there's none.
pub inline fn bytes_before_comma(word: u64) -> Size {
  claim result <= 8 and (result == 8 or byte_of(word, result) == ',')
  claim every at in 0..8 { at >= result or byte_of(word, at) != ',' }

  // A comma becomes a zero byte, and the first zero is the first byte to borrow.
  commas = word ^ (each_byte * ',')
  ((commas -% each_byte) & ~commas & high_bits).trailing_zeros() / 8
}

// The values of the word's first `size` characters, with zeros before them to make eight.
pub inline fn aligned(word: u64, size: Size) -> u64 {
  require 1 <= size <= 8
  claim every at in 0..8 {
    byte_of(result, at) == if at < 8 - size { 0 } else { byte_of(word, at - (8 - size)) ^ '0' }
  } by {
    cases size
  }

  (word ^ zeros) <<% (64 - 8 * size)
}

pub inline fn are_digits(values: u64) -> Bool {
  claim result == every at in 0..8 { byte_of(values, at) < 10 }

  ((values +% each_byte * 0x76) | values) & high_bits == 0
}

// Each step joins neighbors in pairs.
pub inline fn value_of(values: u64) -> Int {
  claim if are_digits(values) { result == leading_value(values, 8) }

  pairs = (values *% 10 +% (values >> 8)) & 0x00ff_00ff_00ff_00ff
  fours = (pairs *% 100 +% (pairs >> 16)) & 0x0000_ffff_0000_ffff
  u32.wrap(fours *% 10_000 +% (fours >> 32))
}

// The number that the first `count` of a word's digits make.
pub spec fn leading_value(values: u64, count: Int) -> Int {
  if not 1 <= count <= 8 {
    0
  } else {
    10 * leading_value(values, count - 1) + byte_of(values, count - 1)
  }
}

// A word reads as the first `size` bytes of the text that it was loaded from.
pub proof fn word_reads_as_text(text: [u8], size: Size) {
  require 1 <= size <= 8 <= text.size

  spec values = aligned(text.load_le64(0), size)
  claim are_digits(values) == wording.is_number(text[..size])
  claim if are_digits(values) { value_of(values) == value_of_digits(text[..size], 10) }

  loaded_word_has_bytes(text, 0)
  prove every at in 0..size { byte_of(values, 8 - size + at) == text[at] ^ '0' }
  prove every at in 0..size {
    (byte_of(values, 8 - size + at) < 10) == ('0' <= text[at] <= '9')
  }

  if are_digits(values) {
    prove every count in 0..9 - size { leading_value(values, count) == 0 }
    digits_add_up(values, 8 - size, text, size)
  }
}

// A word's digits from `first` on, after nothing but zeros, make the same number as the text's.
pub proof fn digits_add_up(values: u64, first: Size, text: [u8], count: Size) {
  require first + count <= 8, count <= text.size, leading_value(values, first) == 0
  require every at in 0..count {
    '0' <= text[at] <= '9' and byte_of(values, first + at) == text[at] - '0'
  }

  claim leading_value(values, first + count) == value_of_digits(text[..count], 10)

  if count > 0 {
    digits_add_up(values, first, text, count - 1)
    prove text[..count][..count - 1] == text[..count - 1]
  }
}
