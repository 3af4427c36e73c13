import random

test "spreading and packing agree with a plain loop, for every mask" {
  packed: Group = [0, 0xffff, 12, 13, 14, 15, 16, 17]
  var bytes = [u8(0); 16]
  for lane, code in packed { bytes.store_le16(2 * lane, code) }
  for mask in 0..256 {
    var expected = List<Code>(), used = 0
    for lane in 0..8 {
      is_set = (mask >> lane) & 1 == 1
      expected.push(if is_set { packed[used] } else { blank })
      used += Int(is_set)
    }

    group = spread(bytes, u8(mask))
    expect group[..] == expected
    expect pack(group, u8(mask))[..] == bytes[..2 * used] + List.filled(16 - 2 * used, u8(0))
  }
}

test "an alignment moves each code to its place, and blanks the rest" (
  seed: u64,
  source_size: u8,
  dropped: u8,
) {
  target_size = Int(source_size) + dropped
  var targets = List.filled_by(target_size, place => Size(place)), rng = random.new(seed)
  rng.shuffle(edit targets)
  var sources = List<Size?>.filled(target_size, none)
  for from in 0..source_size { sources[targets[from]] = from }

  source = List.filled_by(Int(source_size) + strip_size, place => u16(place))
  var target = List.filled(target_size + strip_size, u16(7))
  Alignment(sources).apply(source, edit target)
  expect target[..target_size] == sources.map(from => from.map(place => u16(place)) else blank)
}

test "an edition in the full form's order takes one shuffle for each vector" {
  expect Alignment(List.filled_by(100, place => Size.of(place))).moves.size == 7
}

test "a section takes one shuffle, even if it's reordered or lacks a question" {
  expect Alignment([42, 40, none, 41, 0, 1, none, 2]).moves.size == 2
}

test "transposing swaps the rows and columns of each square" (squares: [Strip; 8]) {
  swapped = transpose(squares)
  for first in 0..32 by 8 {
    for row in 0..8 {
      for lane in 0..8 {
        expect swapped[row][first + lane] == squares[lane][first + row]
      }
    }
  }
}
