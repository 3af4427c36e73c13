// Words that are used as sets.
import masks { Lane64 }

// Visits the bits that are set, lowest first.
pub inline fn for_each_bit<E>(bits: u64, visit: fn(Lane64) fails E) {
  var left = bits
  while left != 0 {
    visit(masks.first_set_bit(left))
    left = masks.clear_first_set_bit(left)
  }
}

// A word with its lowest `count` bits set, or all of them if that's more than it has.
pub inline fn low_bits(count: Int) -> u64 {
  claim every bit in 0..64 { has_bit(result, bit) == (bit < count) }

  if count <= 0 { 0 } else { u64.max_value() >> max(64 - count, 0) }
}
