// Decimal numbers, eight digits at a time in a 64-bit word whose lowest byte is the first.
part proofs/digits

import ./wording

const each_byte: u64 = 0x0101_0101_0101_0101
const high_bits = each_byte * 0x80
const zeros = each_byte * '0'

// The most bytes that `write` touches.
pub const room = 10

// Writes a number at `at`, and returns where it ends. It may leave junk after that.
pub inline fn write(number: u32, edit text: [u8], at: Size) -> Size {
  claim at < result <= min(at + room, text.size)
    and text[..result] == (old text)[..at] + decimal(number)

  if number < 10 {
    text[at] = '0' + u8(number)
    return at + 1
  }

  if number < 100_000_000 { return write_trimmed(number, edit text, at) }
  middle = write_trimmed(number / 100_000_000, edit text, at)
  last = eight_digits(number % 100_000_000)
  text.store_le64(middle, last | zeros)
  proof zeros_make_characters(last)
  proof digits_are_spelled(number / 100_000_000, last, text[middle..middle + 8], 8)
  middle + 8
}

inline fn write_trimmed(number: u32, edit text: [u8], at: Size) -> Size {
  require 0 < number < 100_000_000
  claim at < result <= min(at + 8, text.size)
    and text[..result] == (old text)[..at] + decimal(number)

  digits = eight_digits(number)
  leading = digits.trailing_zeros() / 8
  text.store_le64(at, (digits | zeros) >> (8 * leading))
  proof trimmed_digits_are_spelled(digits, leading, text[at..at + 8])
  at + 8 - leading
}

// Each step splits every lane in two. The multiplications stand for divisions by 100 and by 10.
inline fn eight_digits(number: u32) -> u64 {
  require number < 100_000_000
  claim are_digits(result) and leading_value(result, 8) == number

  split_pairs(split_fours(u16(number / 10_000), u16(number % 10_000)))
}

// Returns a pair of digits in each 16-bit lane.
inline fn split_fours(first: u16, second: u16) -> u64 {
  require first < 10_000, second < 10_000
  claim every lane in 0..4 { lane_of(result, lane) < 100 }
  claim 100 * lane_of(result, 0) + lane_of(result, 1) == first
  claim 100 * lane_of(result, 2) + lane_of(result, 3) == second

  fours = u64(first) | (u64(second) << 32)
  hundreds = ((fours * 10_486) >> 20) & 0x0000_007f_0000_007f
  prove fours - hundreds * 100 == first % 100 + ((second % 100) << 32)
  proof lanes_interleave(first / 100, first % 100, second / 100, second % 100)
  hundreds | ((fours -% hundreds *% 100) <<% 16)
}

inline fn split_pairs(pairs: u64) -> u64 {
  proved require every lane in 0..4 { lane_of(pairs, lane) < 100 }
  claim every at in 0..8 { byte_of(result, at) < 10 }
  claim every lane in 0..4 {
    10 * byte_of(result, 2 * lane) + byte_of(result, 2 * lane + 1) == lane_of(pairs, lane)
  }

  tens = ((pairs *% 103) >> 10) & 0x000f_000f_000f_000f
  prove every lane in 0..4 { lane_of(tens, lane) == lane_of(pairs, lane) / 10 }

  prove every lane in 0..4 {
    lane_of(pairs - tens * 10, lane) == lane_of(pairs, lane) % 10
  } by {
    lanes_add_up(pairs)
    lanes_add_up(pairs - tens * 10)
  }

  proof bytes_interleave(tens, pairs - tens * 10)
  tens | ((pairs -% tens *% 10) <<% 8)
}

// Reads up to ten digits and a comma, and moves `at` past them. It looks at eleven bytes at most.
pub inline fn read(text: [u8], edit at: Size) -> Int? {
  word = text.load_le64(at)
  size = bytes_before_comma(word)
  if size == 0 { return none }
  values = aligned(word, size)
  if not are_digits(values) { return none }
  at += size
  var number = value_of(values)
  for _ in 0..=2 {
    at += 1
    if text[at - 1] == ',' { return number }
    number = 10 * number + try text[at - 1].to_digit(10)
  }

  none
}

// Returns 8 if there's none.
pub inline fn bytes_before_comma(word: u64) -> Size {
  claim result <= 8 and (result == 8 or byte_of(word, result) == ',')
  claim every at in 0..8 { at >= result or byte_of(word, at) != ',' }

  // A comma becomes a zero byte, and the first zero is the first byte to borrow.
  commas = word ^ (each_byte * ',')
  ((commas -% each_byte) & ~commas & high_bits).trailing_zeros() / 8
}

// The values of the word's first `size` characters, with zeros before them to make eight.
pub inline fn aligned(word: u64, size: Size) -> u64 {
  require 1 <= size <= 8
  claim every at in 0..8 {
    byte_of(result, at) == if at < 8 - size { 0 } else { byte_of(word, at - (8 - size)) ^ '0' }
  }

  (word ^ zeros) <<% (64 - 8 * size)
}

pub inline fn are_digits(values: u64) -> Bool {
  claim result == every at in 0..8 { byte_of(values, at) < 10 }

  ((values +% each_byte * 0x76) | values) & high_bits == 0
}

// Each step joins neighbors in pairs.
pub inline fn value_of(values: u64) -> Int {
  claim if are_digits(values) { result == leading_value(values, 8) }

  pairs = (values *% 10 +% (values >> 8)) & 0x00ff_00ff_00ff_00ff
  fours = (pairs *% 100 +% (pairs >> 16)) & 0x0000_ffff_0000_ffff
  u32.wrap(fours *% 10_000 +% (fours >> 32))
}

// The number that the first `count` of a word's digits make.
pub spec fn leading_value(values: u64, count: Int) -> Int {
  if not 1 <= count <= 8 {
    0
  } else {
    10 * leading_value(values, count - 1) + byte_of(values, count - 1)
  }
}

// One of a word's four 16-bit lanes.
pub spec fn lane_of(word: u64, lane: Int) -> Int {
  require 0 <= lane < 4

  byte_of(word, 2 * lane) + 256 * Int(byte_of(word, 2 * lane + 1))
}
