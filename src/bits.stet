// Words that are used as sets.
import masks { Lane64 }

// Gives the bits that are set, lowest first.
pub data SetBits { left: u64 }

pub SetBits is Iterator {
  inline fn next(edit self) -> Lane64? {
    if @left == 0 { return none }
    bit = masks.first_set_bit(@left)
    @left = masks.clear_first_set_bit(@left)
    Lane64(bit)
  }
}

// The bit that's next, or 64 if there's none.
pub spec fn SetBits.position(self) -> Int { masks.first_set_bit(@left) }

pub spec fn SetBits.is_rest_of(self, bits: u64) -> Bool {
  every bit in 0..64 {
    has_bit(@left, bit) == (bit >= @position() and has_bit(bits, bit))
  }
}

// A word with its lowest `count` bits set, or all of them if that's more than it has.
pub inline fn low_bits(count: Int) -> u64 {
  claim every bit in 0..64 { has_bit(result, bit) == (bit < count) }

  if count <= 0 { 0 } else { u64.max_value() >> max(64 - count, 0) }
}
