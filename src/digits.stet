// Decimal numbers, eight digits at a time in a 64-bit word whose lowest byte is the first.

pub const each_byte: u64 = 0x0101_0101_0101_0101
const zeros = each_byte * '0'

// The most bytes that `write` touches.
pub const room = 10

// Writes a number at `at`, and returns where it ends. It may leave junk after that.
pub inline fn write(number: u32, edit text: [u8], at: Size) -> Size {
  if number < 10 {
    text[at] = '0' + u8(number)
    return at + 1
  }

  if number < 100_000_000 { return write_trimmed(eight_digits(number), edit text, at) }
  middle = write_trimmed(eight_digits(number / 100_000_000), edit text, at)
  text.store_le64(middle, eight_digits(number % 100_000_000) | zeros)
  middle + 8
}

inline fn write_trimmed(digits: u64, edit text: [u8], at: Size) -> Size {
  require digits != 0

  leading = digits.trailing_zeros() / 8
  text.store_le64(at, (digits | zeros) >> (8 * leading))
  at + 8 - leading
}

// Each step splits every lane in two. The multiplications stand for divisions by 100 and by 10.
inline fn eight_digits(number: u32) -> u64 {
  require number < 100_000_000

  fours = u64(number / 10_000) | (u64(number % 10_000) << 32)
  hundreds = ((fours * 10_486) >> 20) & 0x0000_007f_0000_007f
  pairs = hundreds | ((fours - hundreds * 100) << 16)
  tens = ((pairs * 103) >> 10) & 0x000f_000f_000f_000f
  tens | ((pairs - tens * 10) << 8)
}
