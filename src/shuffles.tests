import random

test "spreading and packing agree with a plain loop, for every mask" {
  packed: Group = [0, 0xffff, 12, 13, 14, 15, 16, 17]
  for mask in 0..256 {
    var expected = List<Code>(), used = 0
    for lane in 0..8 {
      is_set = (mask >> lane) & 1 == 1
      expected.push(if is_set { packed[used] } else { blank })
      used += Int(is_set)
    }

    group = spread(packed, u8(mask))
    expect group[..] == expected
    expect mask_of(group) == mask
    expect pack(group, u8(mask))[..] == packed[..used] + List.filled(8 - used, blank)
  }
}

test "an alignment moves each code to its place, and blanks the rest" (
  seed: u64,
  source_size: u8,
  dropped: u8,
) {
  target_size = Int(source_size) + dropped
  var targets = List.filled_by(target_size, place => Size(place)), rng = random.new(seed)
  rng.shuffle(edit targets)
  places = List.filled_by(source_size, from => (Size(from), targets[from]))

  var source = blank_row(source_size), expected = blank_row(target_size)
  for (from, to) in places {
    source[from / 8][from % 8] = u16(from)
    expected[to / 8][to % 8] = u16(from)
  }

  var target = List.filled(expected.size, [u16(7); 8])
  Alignment(places).apply(source, edit target)
  expect target == expected
}

test "an edition in the full form's order takes one shuffle for each group" {
  expect Alignment(List.filled_by(100, place => (Size(place), Size(place)))).moves.size == 13
}

test "transposing swaps rows and columns" (square: [Group; 8]) {
  swapped = transpose(square)
  for row in 0..8 {
    for lane in 0..8 { expect swapped[row][lane] == square[lane][row] }
  }
}
