// Why a word's digits are those of a number's text.
part of digits

// A word reads as the first `size` bytes of the text that it was loaded from.
pub proof fn word_reads_as_text(text: [u8], size: Size) {
  require 1 <= size <= 8 <= text.size

  spec values = aligned(text.load_le64(0), size)
  claim are_digits(values) == wording.is_number(text[..size])
  claim if are_digits(values) { value_of(values) == value_of_digits(text[..size], 10) }

  loaded_word_has_bytes(text, 0)
  prove every at in 0..size { byte_of(values, 8 - size + at) == text[at] ^ '0' }
  prove every at in 0..size {
    (byte_of(values, 8 - size + at) < 10) == ('0' <= text[at] <= '9')
  }

  if are_digits(values) {
    prove every count in 0..9 - size { leading_value(values, count) == 0 }
    digits_add_up(values, 8 - size, text, size)
  }
}

// A word's digits from `first` on, after nothing but zeros, make the same number as the text's.
pub proof fn digits_add_up(values: u64, first: Size, text: [u8], count: Size) {
  require first + count <= 8, count <= text.size, leading_value(values, first) == 0
  require every at in 0..count {
    '0' <= text[at] <= '9' and byte_of(values, first + at) == text[at] - '0'
  }

  claim leading_value(values, first + count) == value_of_digits(text[..count], 10)

  if count > 0 { digits_add_up(values, first, text, count - 1) }
}

proof fn zeros_make_characters(digits: u64) {
  require are_digits(digits)

  claim every at in 0..8 {
    byte_of(digits | zeros, at) == '0' + Int(byte_of(digits, at))
  }
}

// Eight more digits after a number that isn't zero.
proof fn digits_are_spelled(first: Size, digits: u64, text: [u8], count: Size) {
  require first > 0, are_digits(digits), count <= 8, text.size == 8
  require every at in 0..8 { text[at] == '0' + Int(byte_of(digits, at)) }

  claim leading_value(digits, count) >= 0
    and decimal(first * 10.power(count) + leading_value(digits, count))
      == decimal(first) + text[..count]

  if count > 0 { digits_are_spelled(first, digits, text, count - 1) }
}

proof fn trimmed_digits_are_spelled(digits: u64, leading: Size, text: [u8]) {
  require are_digits(digits), digits != 0, leading == digits.trailing_zeros() / 8
  require text.size == 8, text.load_le64(0) == (digits | zeros) >> (8 * leading)

  claim text[..8 - leading] == decimal(leading_value(digits, 8))

  zeros_make_characters(digits)
  loaded_word_has_bytes(text, 0)
  prove byte_of(digits, leading) != 0
    and every at in 0..8 { at >= leading or byte_of(digits, at) == 0 }
  prove every at in 0..8 {
    at >= 8 - leading or text[at] == byte_of(digits | zeros, leading + at)
  } by {
    cases leading
  }

  prove every count in 0..leading + 1 { leading_value(digits, count) == 0 }
  digits_add_up(digits, leading, text, 8 - leading)
  one_decimal(text[..8 - leading])
}

proof fn lanes_interleave(a: u16, b: u16, c: u16, d: u16) {
  require a < 100, b < 100, c < 100, d < 100

  spec word = u64(a + (c << 32)) | u64((b + (d << 32)) << 16)
  claim lane_of(word, 0) == a
    and lane_of(word, 1) == b
    and lane_of(word, 2) == c
    and lane_of(word, 3) == d
}

proof fn lanes_add_up(word: u64) {
  claim word
    == lane_of(word, 0)
      + (lane_of(word, 1) << 16)
      + (lane_of(word, 2) << 32)
      + (lane_of(word, 3) << 48)
}

proof fn bytes_interleave(even: u64, odd: u64) {
  require every lane in 0..4 { lane_of(even, lane) < 256 and lane_of(odd, lane) < 256 }

  claim every lane in 0..4 {
    byte_of(even | (odd <<% 8), 2 * lane) == lane_of(even, lane)
      and byte_of(even | (odd <<% 8), 2 * lane + 1) == lane_of(odd, lane)
  }
}
