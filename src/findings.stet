// A batch's findings, person by person. Its marks have them question by question.
part proofs/findings

import masks { Lane64 }
import ./marks { Marks, People, batch_size, includes }

// For each person, a bit for each of 64 questions.
type Square = [u64; 64]

pub type Findings { squares: List<Square>, pub readonly people: People = 0 }

// Whether they're exactly the findings that these marks call for.
pub spec fn Findings.are_of(self, all_marks: [Marks]) -> Bool {
  @has_room_for(all_marks.size) and every person in 0..batch_size {
    (every question: Size {
      @has(person, question) == is_listed(all_marks, person, question)
    })
      and includes(@people, person)
        == any question in 0..all_marks.size { is_listed(all_marks, person, question) }
  }
}

pub spec fn Findings.has(self, person: Lane64, question: Int) -> Bool {
  0 <= question < 64 * @squares.size and has_bit(@squares[question / 64][person], question % 64)
}

pub spec fn Findings.has_room_for(self, question_count: Int) -> Bool {
  @squares.size == (question_count + 63) / 64
}

pub spec fn is_listed(all_marks: [Marks], person: Lane64, question: Int) -> Bool {
  0 <= question < all_marks.size and includes(all_marks[question].to_list(), person)
}

pub fn Findings.new(question_count: Size) -> Findings {
  claim result.are_of(List.filled(question_count, Marks {}))

  Findings { squares: List.filled(question_count.ceil_div(64), [u64(0); 64]) }
}

pub simd fn Findings.collect(edit self, all_marks: [Marks]) {
  claim if (old self).has_room_for(all_marks.size) { @are_of(all_marks) }

  var people: People = 0
  for index, edit square in @squares {
    invariant every person in 0..batch_size {
      (every question in 0..64 * index {
        has_bit(@squares[question / 64][person], question % 64)
          == is_listed(all_marks, person, question)
      })
        and includes(people, person)
          == any question in 0..64 * index { is_listed(all_marks, person, question) }
    }

    found = all_marks[64 * index..].first_items(64)
    for question, each in found {
      invariant every done in 0..question { square[done] == found[done].to_list() }
      invariant every person in 0..batch_size {
        includes(people, person)
          == any done in 0..64 * index + question { is_listed(all_marks, person, done) }
      }

      square[question] = each.to_list()
      people |= square[question]
    }

    square[found.size..].fill(0)
    square = transpose(square)
  }

  @people = people
}

pub inline fn Findings.count(self, person: Lane64) -> Size {
  @squares.sum(square => square[person].count_ones())
}

// The questions to list for a person, in the full form's order.
pub inline fn Findings.questions(self, person: Lane64) -> Questions {
  claim result.passed == 0 and result.person == person and result.findings == self

  Questions { findings: self, person, index: 0, left: 0, passed: proof_only(0) }
}

// `left` has the bits that are still to come of the square before `index`.
pub type Questions {
  pub readonly findings: read Findings,
  pub readonly person: Lane64,
  index: Size,
  left: u64,
  pub readonly passed: ProofOnly<Size>,  // how many questions are behind it, listed or not
}
  claim @index <= @findings.squares.size and @passed <= 64 * @index
  claim if @index == 0 { @left == 0 }
  claim every question in @passed..64 * @index {
    @findings.has(@person, question) == has_bit(@left, question - 64 * (@index - 1))
  }
  claim every bit in 0..64 {
    if has_bit(@left, bit) { 64 * (@index - 1) + bit >= @passed }
  }

pub Questions is Iterator {
  inline fn next(edit self) -> Size? {
    claim @findings == old @findings and @person == old @person
    claim if result is some(question) {
      @findings.has(@person, question) and old @passed <= question and @passed == question + 1
    }

    claim every question: Size {
      if old @passed <= question and (result is none or question < @passed - 1) {
        not @findings.has(@person, question)
      }
    }

    while @left == 0 {
      @left = (try @findings.squares.get(@index))[@person]
      @index += 1
    }

    question = 64 * (@index - 1) + masks.first_set_bit(@left)
    @left = masks.clear_first_set_bit(@left)
    @passed = proof_only(question + 1)
    question
  }
}

inline fn transpose(square: Square) -> Square {
  claim every row in 0..64 {
    every column in 0..64 { has_bit(result[row], column) == has_bit(square[column], row) }
  }

  by_32 = swap_corners<32>(square, 0x0000_0000_ffff_ffff)
  by_16 = swap_corners<16>(by_32, 0x0000_ffff_0000_ffff)
  by_8 = swap_corners<8>(by_16, 0x00ff_00ff_00ff_00ff)
  by_4 = swap_corners<4>(by_8, 0x0f0f_0f0f_0f0f_0f0f)
  by_2 = swap_corners<2>(by_4, 0x3333_3333_3333_3333)
  by_1 = swap_corners<1>(by_2, 0x5555_5555_5555_5555)

  // Each swap trades one more bit of the row's number and the column's, until all six are traded.
  proof swaps_add_up(square, by_32, by_16, 32, 16)
  proof swaps_add_up(square, by_16, by_8, 48, 8)
  proof swaps_add_up(square, by_8, by_4, 56, 4)
  proof swaps_add_up(square, by_4, by_2, 60, 2)
  proof swaps_add_up(square, by_2, by_1, 62, 1)
  proof all_swaps_transpose(square, by_1)
  by_1
}

// Swaps two opposite quarters of each square of `2 * half` bits. `low` has their left halves.
inline fn swap_corners<half>(square: Square, low: u64) -> Square {
  proved require is_left_half(low, half)
  claim is_swapped(square, result, half)

  var swapped = [u64(0); 64]
  for row in 0..64 {
    other = square[row ^ half]
    swapped[row] = if row & half == 0 {
      (square[row] & low) | ((other & low) <<% half)
    } else {
      (square[row] & ~low) | ((other >> half) & low)
    }

    proof row_is_swapped(square, swapped[row], row, half, low)
  }

  swapped
}
