// A batch's findings, person by person. Its marks have them question by question.
import masks { Lane64 }
import ./bits { for_each_bit }
import ./marks { Marks, People, batch_size }

// For each person, a bit for each of 64 questions.
type Square = [u64; 64]

pub type Findings { squares: List<Square>, pub readonly people: People = 0 }

pub fn Findings.new(question_count: Size) -> Findings {
  Findings { squares: List.filled(question_count.ceil_div(64), [u64(0); 64]) }
}

pub simd fn Findings.collect(edit self, all_marks: [Marks]) {
  var people: People = 0
  for index, edit square in @squares {
    found = all_marks[64 * index..].first_items(64)
    for question, each in found {
      square[question] = each.to_list()
      people |= square[question]
    }

    square[found.size..].fill(0)
    square = transpose(square)
  }

  @people = people
}

pub inline fn Findings.count(self, person: Lane64) -> Size {
  @squares.sum(square => square[person].count_ones())
}

// Visits the questions to list for a person, in the full form's order.
pub inline fn Findings.for_each(self, person: Lane64, visit: fn(Size)) {
  for index, square in @squares { for_each_bit(square[person], bit => visit(64 * index + bit)) }
}

inline fn transpose(square: Square) -> Square {
  var swapped = swap_corners<32>(square, 0x0000_0000_ffff_ffff)
  swapped = swap_corners<16>(swapped, 0x0000_ffff_0000_ffff)
  swapped = swap_corners<8>(swapped, 0x00ff_00ff_00ff_00ff)
  swapped = swap_corners<4>(swapped, 0x0f0f_0f0f_0f0f_0f0f)
  swapped = swap_corners<2>(swapped, 0x3333_3333_3333_3333)
  swap_corners<1>(swapped, 0x5555_5555_5555_5555)
}

// Swaps two opposite quarters of each square of `2 * half` bits. `low` has their left halves.
inline fn swap_corners<half>(square: Square, low: u64) -> Square {
  var swapped = [u64(0); 64]
  for row in 0..64 {
    other = square[row ^ half]
    swapped[row] = if row & half == 0 {
      (square[row] & low) | ((other & low) <<% half)
    } else {
      (square[row] & ~low) | ((other >> half) & low)
    }
  }

  swapped
}
