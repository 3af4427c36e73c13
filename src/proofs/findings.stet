// Why six swaps of corners transpose a square. Each has a row's number and a column's trade one of
// their six bits.
part of findings

spec fn trade(own: Lane64, other: Lane64, bits: Lane64) -> Lane64 {
  opaque

  Lane64(own ^ ((own ^ other) & bits))
}

spec fn is_swapped(before: Square, after: Square, bits: Lane64) -> Bool {
  every row in 0..64 { is_row_swapped(before, after[row], row, bits) }
}

spec fn is_row_swapped(before: Square, word: u64, row: Lane64, bits: Lane64) -> Bool {
  every column in 0..64 {
    has_bit(word, column) == has_bit(before[trade(row, column, bits)], trade(column, row, bits))
  }
}

spec fn is_left_half(low: u64, half: Int) -> Bool {
  half is 1 | 2 | 4 | 8 | 16 | 32
    and every column in 0..64 { has_bit(low, column) == (column & half == 0) }
}

proof fn row_is_swapped(square: Square, word: u64, row: Lane64, half: Lane64, low: u64) {
  require is_left_half(low, half)
  require word
    == if row & half == 0 {
      (square[row] & low) | ((square[row ^ half] & low) <<% half)
    } else {
      (square[row] & ~low) | ((square[row ^ half] >> half) & low)
    }

  claim is_row_swapped(square, word, row, half)

  prove every column in 0..64 {
    has_bit(word, column) == has_bit(square[trade(row, column, half)], trade(column, row, half))
  } by {
    one_bit_is_traded(row, column, half)
    bit_is_moved(square[row], square[row ^ half], low, half, column)
  }
}

proof fn one_bit_is_traded(row: Lane64, column: Lane64, half: Lane64) {
  require half is 1 | 2 | 4 | 8 | 16 | 32

  spec stays = (row & half == 0) == (column & half == 0)
  claim trade(row, column, half) == if stays { row } else { row ^ half }
  claim trade(column, row, half) == if stays { column } else { column ^ half }
}

proof fn bit_is_moved(own: u64, other: u64, low: u64, half: Lane64, column: Lane64) {
  require is_left_half(low, half)

  claim has_bit((own & low) | ((other & low) <<% half), column)
    == (if column & half == 0 { has_bit(own, column) } else { has_bit(other, column ^ half) })

  claim has_bit((own & ~low) | ((other >> half) & low), column)
    == (if column & half != 0 { has_bit(own, column) } else { has_bit(other, column ^ half) })
}

proof fn swaps_add_up(first: Square, second: Square, third: Square, bits: Lane64, more: Lane64) {
  require is_swapped(first, second, bits), is_swapped(second, third, more)

  claim is_swapped(first, third, Lane64(bits ^ more))

  prove every row in 0..64 {
    every column in 0..64 {
      has_bit(third[row], column) == has_bit(
        first[trade(row, column, Lane64(bits ^ more))],
        trade(column, row, Lane64(bits ^ more)),
      )
    }
  } by {
    trades_add_up(row, column, bits, more)
  }
}

proof fn trades_add_up(own: Lane64, other: Lane64, bits: Lane64, more: Lane64) {
  claim trade(trade(own, other, more), trade(other, own, more), bits)
    == trade(own, other, Lane64(bits ^ more))
}

proof fn all_swaps_transpose(before: Square, after: Square) {
  require is_swapped(before, after, 63)

  claim every row in 0..64 {
    every column in 0..64 { has_bit(after[row], column) == has_bit(before[column], row) }
  }

  prove every own in 0..64 {
    every other in 0..64 { trade(own, other, 63) == other }
  }
}
