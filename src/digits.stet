// Decimal numbers, eight digits at a time in a 64-bit word whose lowest byte is the first.

const each_byte: u64 = 0x0101_0101_0101_0101
const high_bits = each_byte * 0x80
const zeros = each_byte * '0'

// The most bytes that `write` touches.
pub const room = 10

// Writes a number at `at`, and returns where it ends. It may leave junk after that.
pub inline fn write(number: u32, edit text: [u8], at: Size) -> Size {
  if number < 10 {
    text[at] = '0' + u8(number)
    return at + 1
  }

  if number < 100_000_000 { return write_trimmed(eight_digits(number), edit text, at) }
  middle = write_trimmed(eight_digits(number / 100_000_000), edit text, at)
  text.store_le64(middle, eight_digits(number % 100_000_000) | zeros)
  middle + 8
}

inline fn write_trimmed(digits: u64, edit text: [u8], at: Size) -> Size {
  require digits != 0

  leading = digits.trailing_zeros() / 8
  text.store_le64(at, (digits | zeros) >> (8 * leading))
  at + 8 - leading
}

// Each step splits every lane in two. The multiplications stand for divisions by 100 and by 10.
inline fn eight_digits(number: u32) -> u64 {
  require number < 100_000_000

  fours = u64(number / 10_000) | (u64(number % 10_000) << 32)
  hundreds = ((fours * 10_486) >> 20) & 0x0000_007f_0000_007f
  pairs = hundreds | ((fours - hundreds * 100) << 16)
  tens = ((pairs * 103) >> 10) & 0x000f_000f_000f_000f
  tens | ((pairs - tens * 10) << 8)
}

// Reads up to ten digits and a comma, and moves `at` past them. It looks at eleven bytes at most.
pub inline fn read(text: [u8], edit at: Size) -> Int? {
  word = text.load_le64(at)
  size = bytes_before_comma(word)
  if size == 0 { return none }
  values = aligned(word, size)
  if not are_digits(values) { return none }
  at += size
  var number = value_of(values)
  for _ in 0..=2 {
    at += 1
    if text[at - 1] == ',' { return number }
    number = 10 * number + try text[at - 1].to_digit(10)
  }

  none
}

// Returns 8 if there's none.
pub inline fn bytes_before_comma(word: u64) -> Size {
  // A comma becomes a zero byte, and the first zero is the first byte to borrow.
  commas = word ^ (each_byte * ',')
  ((commas -% each_byte) & ~commas & high_bits).trailing_zeros() / 8
}

// The values of the word's first `size` characters, with zeros before them to make eight.
pub inline fn aligned(word: u64, size: Size) -> u64 {
  require 1 <= size <= 8

  (word ^ zeros) <<% (64 - 8 * size)
}

pub inline fn are_digits(values: u64) -> Bool {
  ((values +% each_byte * 0x76) | values) & high_bits == 0
}

// Each step joins neighbors in pairs.
pub inline fn value_of(values: u64) -> Int {
  pairs = (values *% 10 +% (values >> 8)) & 0x00ff_00ff_00ff_00ff
  fours = (pairs *% 100 +% (pairs >> 16)) & 0x0000_ffff_0000_ffff
  u32.wrap(fours *% 10_000 +% (fours >> 32))
}
