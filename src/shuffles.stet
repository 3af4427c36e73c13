// Moves codes around with vector shuffles. Eight codes fill a 16-byte vector, so one byte of a
// record's mask chooses one shuffle. The functions are inlined into their callers' `simd` loops.
import ./answers { Code, blank }

pub const group_size = 8

pub type Group = [Code; group_size]

pub const blank_group: Group = [blank; group_size]

// A group as a record stores it.
pub const group_bytes = 16
pub type GroupBytes = [u8; group_bytes]

// For each byte of a shuffle's result, the byte of its source to take, or `no_pick` for a zero.
type Picks = [u8; group_bytes]

const no_pick: u8 = 0x80

inline fn shuffle(source: GroupBytes, picks: Picks) -> GroupBytes {
  claim every at in 0..group_bytes {
    (picks[at] >= group_bytes or result[at] == source[picks[at]])
      and (picks[at] < no_pick or result[at] == 0)
  }

  var shuffled = [u8(0); group_bytes]
  for at in 0..group_bytes {
    shuffled[at] = if picks[at] < no_pick { source[picks[at] & 15] } else { 0 }
  }

  shuffled
}

// What spreading does for one mask. `blanks` is zero in the lanes that get a code.
type Spreading { picks: Picks, blanks: Group }

// Each has an entry for every mask.
type MaskTables { spread: [Spreading; 256], pack: [Picks; 256] }

const mask_tables = MaskTables.new()

fn MaskTables.new() -> MaskTables {
  nothing = [no_pick; group_bytes]
  var tables = MaskTables {
    spread: [Spreading { picks: nothing, blanks: blank_group }; 256],
    pack: [nothing; 256],
  }

  for mask in 0..256 {
    var stored = 0
    for lane in 0..group_size {
      if (mask >> lane) & 1 == 0 { continue }
      tables.spread[mask].blanks[lane] = 0
      for half in 0..2 {
        tables.spread[mask].picks[2 * lane + half] = u8(2 * stored + half)
        tables.pack[mask][2 * stored + half] = u8(2 * lane + half)
      }

      stored += 1
    }
  }

  tables
}

// The build checks the picks of every mask, so that a proof needn't follow the loop that made them.
const all_masks = List.filled_by(256, mask => u8(mask))
const spread_masks = all_masks.filter(mask => spreads_rightly(mask))
const ordered_masks = all_masks.filter(mask => packs_in_order(mask))

fn spreads_rightly(mask: u8) -> Bool {
  spreading = mask_tables.spread[mask]
  for lane in 0..group_size {
    low = spreading.picks[2 * lane]
    high = spreading.picks[2 * lane + 1]
    is_right = if (mask >> lane) & 1 == 1 {
      low == 2 * bits_below(mask, lane) and high == low + 1 and spreading.blanks[lane] == 0
    } else {
      low == no_pick and high == no_pick and spreading.blanks[lane] == blank
    }

    if not is_right { return false }
  }

  true
}

fn packs_in_order(mask: u8) -> Bool {
  for lane in 0..group_size {
    if (mask >> lane) & 1 == 0 { continue }
    at = 2 * bits_below(mask, lane)
    picks = mask_tables.pack[mask]
    if picks[at] != 2 * lane or picks[at + 1] != 2 * lane + 1 { return false }
  }

  true
}

pub fn bits_below(mask: u8, lane: Size) -> Int {
  require lane < group_size

  claim never panics

  (Int(mask) % (1 << lane)).count_ones()
}

pub proof fn bits_are_counted(mask: u8) {
  claim bits_below(mask, 0) == 0
  claim every lane in 0..7 {
    bits_below(mask, lane + 1) == bits_below(mask, lane) + Int(has_bit(mask, lane))
  }

  claim mask.count_ones() == bits_below(mask, 7) + Int(has_bit(mask, 7))
}

proof fn spread_table_fits(mask: u8) {
  claim spreads_rightly(mask)
  prove spread_masks.has(mask)
}

proof fn pack_table_keeps_order(mask: u8) {
  claim packs_in_order(mask)
  prove ordered_masks.has(mask)
}

pub spec fn code_at(packed: GroupBytes, index: Int) -> Int {
  packed[2 * index] + 256 * Int(packed[2 * index + 1])
}

// Moves the first codes of `packed` to the lanes whose bits are set, and leaves the others blank.
pub inline fn spread(packed: GroupBytes, mask: u8) -> Group {
  claim every lane in 0..group_size {
    result[lane]
      == if has_bit(mask, lane) { code_at(packed, bits_below(mask, lane)) } else { blank }
  }

  proof spread_table_fits(mask)
  bytes = shuffle(packed, mask_tables.spread[mask].picks)
  var group = blank_group
  for lane in 0..group_size {
    group[lane] =
      u16(bytes[2 * lane]) | (u16(bytes[2 * lane + 1]) << 8) | mask_tables.spread[mask].blanks[lane]
  }

  group
}

// Moves the codes in the lanes whose bits are set to the front, and leaves the rest zero.
pub inline fn pack(group: Group, mask: u8) -> GroupBytes {
  claim every lane in 0..group_size {
    if has_bit(mask, lane) { code_at(result, bits_below(mask, lane)) == group[lane] }
  }

  proof pack_table_keeps_order(mask)
  var bytes = [u8(0); group_bytes]
  for lane in 0..group_size {
    bytes[2 * lane] = u8.wrap(group[lane])
    bytes[2 * lane + 1] = u8(group[lane] >> 8)
  }

  shuffle(bytes, mask_tables.pack[mask])
}

pub fn groups_for(codes: Size) -> Size { codes.ceil_div(group_size) }

// Reads `n` items as one vector.
pub inline fn load<n, T: Plain>(items: [T], at: Size) -> [T; n] {
  source = items[at..at + n]
  var vector = [source[0]; n]
  for lane in 0..n { vector[lane] = source[lane] }
  vector
}

pub inline fn store<n, T: Plain>(vector: [T; n], edit items: [T], at: Size) {
  edit target = items[at..at + n]
  for lane in 0..n { target[lane] = vector[lane] }
}

pub const strip_size = 32

// A row has a code for each question, and is padded with blanks to a bit for each in whole words.
pub fn row_size(codes: Size) -> Size { max(codes, 1).round_up(64) }

// Rows that follow one another, and a last strip for a move to run over into.
pub fn blank_rows(count: Size, size: Size) -> List<Code> {
  List.filled(count * size + strip_size, blank)
}

const move_size = 16

// A plan for moving a row's codes to other places in another row, as from the order of one edition
// to that of the full form. A section that stays together takes one shuffle, wherever it goes.
pub type Alignment { moves: List<Move>, pub readonly sources: ProofOnly<List<Size?>> }
  claim fill(@moves, @sources, @sources.size)

// For each lane, the lane to take from the vector at `from`, or `move_size` for a blank.
type Move { picks: [u16; move_size], from: u32, to: u32 }

// Whether the moves fill the first `size` places, each starting where the one before it stopped.
spec fn fill(moves: [Move], sources: [Size?], size: Int) -> Bool {
  start_of(moves, 0, size) == 0
    and every index, move in moves { fills(move, sources, start_of(moves, index + 1, size)) }
}

spec fn start_of(moves: [Move], index: Int, size: Int) -> Int {
  if 0 <= index < moves.size { moves[index].to } else { size }
}

// Whether a move has the right picks for the places up to `end`, and blanks after them.
spec fn fills(move: Move, sources: [Size?], end: Int) -> Bool {
  move.to < end <= min(move.to + move_size, sources.size) and every lane, pick in move.picks {
    if move.to + lane < end and sources[move.to + lane] is some(place) {
      pick < move_size and move.from + pick == place
    } else {
      pick == move_size
    }
  }
}

// For each place in the target row, `sources` has the place of its code, or none if it's blank.
pub fn Alignment.new(sources: [Size?]) -> Alignment {
  claim result.sources == sources

  var moves = List<Move>(), to: Size = 0
  while to < sources.size {
    run = longest_run(sources[to..].first_items(move_size))
    from = run.filter_map(source => source).min() else 0
    var picks = [u16(move_size); move_size]
    for lane, source in run {
      if source is some(place) { picks[lane] = u16(place - from) }
    }

    moves.push(Move { picks, from: u32(from), to: u32(to) })
    to += run.size
  }

  Alignment { moves, sources: proof_only(sources) }
}

// The most of the first sources that one vector can reach.
fn longest_run(sources: [Size?]) -> [Size?] {
  claim min(sources.size, 1) <= result.size <= sources.size and result == sources[..result.size]
  claim every first in result {
    every second in result {
      if first is some(low) and second is some(high) { high - low < move_size }
    }
  }

  var lowest = Int.max_value(), highest = 0
  for index, source in sources {
    invariant every earlier in 0..index {
      if sources[earlier] is some(place) { lowest <= place <= highest }
    }

    place = source else continue
    (lowest, highest) = (min(lowest, place), max(highest, place))
    if highest - lowest >= move_size { return sources[..index] }
  }

  sources
}

// Each move writes blanks after its own codes, which the next overwrites. So both rows need a strip
// of slack, and what's in the target's is lost.
pub inline fn Alignment.apply(self, source: [Code], edit target: [Code]) {
  claim is_aligned(@sources, source, target, @sources.size)
  claim keeps_padding(old target, target, @sources.size)

  for index, move in @moves {
    invariant is_aligned(@sources, source, target, start_of(@moves, index, @sources.size))

    codes = load<move_size, Code>(source, move.from)
    var moved = [blank; move_size]
    for lane in 0..move_size {
      pick = move.picks[lane]
      moved[lane] = if pick < move_size { codes[pick & 15] } else { blank }
    }

    store(moved, edit target, move.to)
  }
}

// Whether each of the first `count` places has the code from its source, or else a blank.
pub spec fn is_aligned(sources: [Size?], source: [Code], target: [Code], count: Int) -> Bool {
  count <= min(sources.size, target.size) and every place in 0..count {
    if sources[place] is some(from) {
      from < source.size and target[place] == source[from]
    } else {
      target[place] == blank
    }
  }
}

// Whether nothing but blanks was written after the first `count` places.
pub spec fn keeps_padding(before: [Code], after: [Code], count: Size) -> Bool {
  after.size == before.size
    and every place in count..after.size { after[place] == blank or after[place] == before[place] }
}

pub type Strip = [Code; strip_size]

// Eight strips make four squares of codes, side by side. This swaps the rows and columns of each.
// Three rounds of interleaving do that, and each `interleave` is one instruction.
pub inline fn transpose(squares: [Strip; group_size]) -> [Strip; group_size] {
  claim every row in 0..group_size {
    every lane in 0..strip_size {
      result[row][lane] == squares[lane % group_size][lane / group_size * group_size + row]
    }
  }

  interleave_halves(interleave_halves(interleave_halves(squares)))
}

inline fn interleave_halves(squares: [Strip; group_size]) -> [Strip; group_size] {
  claim every row in 0..group_size {
    every lane in 0..strip_size {
      result[row][lane]
        == squares[row / 2 + lane % 2 * 4][
          lane / group_size * group_size + row % 2 * 4 + lane % group_size / 2
        ]
    }
  }

  var mixed = [[blank; strip_size]; group_size]
  for row in 0..4 {
    mixed[2 * row] = interleave(squares[row], squares[row + 4], 0)
    mixed[2 * row + 1] = interleave(squares[row], squares[row + 4], 4)
  }

  mixed
}

inline fn interleave(even: Strip, odd: Strip, first_lane: Int) -> Strip {
  var mixed = [blank; strip_size]
  for lane in 0..strip_size {
    from = lane / group_size * group_size + first_lane + lane % group_size / 2
    mixed[lane] = if lane % 2 == 0 { even[from] } else { odd[from] }
  }

  mixed
}
