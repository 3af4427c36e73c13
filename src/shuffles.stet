// Moves codes around with vector shuffles. Eight codes fill a 16-byte vector, so one byte of a
// record's mask chooses one shuffle. The functions are inlined into their callers' `simd` loops.
import ./answers { Code, blank }

pub const group_size = 8

pub type Group = [Code; group_size]

pub const blank_group: Group = [blank; group_size]

// For each lane of a shuffle's result, the lane of its source to take, or `no_pick`.
type Picks = [u16; group_size]

const no_pick: u16 = group_size

// The lanes that have no pick keep what `others` has.
inline fn shuffle(source: Group, picks: Picks, others: Group) -> Group {
  claim every lane in 0..group_size {
    result[lane] == if picks[lane] < no_pick { source[picks[lane]] } else { others[lane] }
  }

  var shuffled = blank_group
  for lane in 0..group_size {
    shuffled[lane] = if picks[lane] < no_pick { source[picks[lane] & 7] } else { others[lane] }
  }

  shuffled
}

// Each has the picks for every mask.
type MaskTables { spread: [Picks; 256], pack: [Picks; 256] }

const mask_tables = MaskTables.new()

fn MaskTables.new() -> MaskTables {
  empty = [[no_pick; group_size]; 256]
  var tables = MaskTables { spread: empty, pack: empty }
  for mask in 0..256 {
    var stored = u16(0)
    for lane in 0..group_size {
      if (mask >> lane) & 1 == 0 { continue }
      tables.spread[mask][lane] = stored
      tables.pack[mask][stored] = u16(lane)
      stored += 1
    }
  }

  tables
}

// The build checks the picks of every mask, so that a proof needn't follow the loop that made them.
const checked_masks = List.filled_by(256, mask => u8(mask)).filter(mask => has_right_picks(mask))

fn has_right_picks(mask: u8) -> Bool {
  for lane in 0..group_size {
    expected = if (mask >> lane) & 1 == 1 { bits_below(mask, lane) } else { no_pick }
    if mask_tables.spread[mask][lane] != expected { return false }

    pick = mask_tables.pack[mask][lane]
    is_undone = pick < no_pick and mask_tables.spread[mask][pick] == lane
    if lane < mask.count_ones() and not is_undone { return false }
  }

  true
}

fn bits_below(mask: u8, lane: Int) -> Int { (Int(mask) % (1 << lane)).count_ones() }

proof fn tables_fit(mask: u8) {
  claim has_right_picks(mask)
  prove checked_masks.has(mask)
}

// Moves the first codes of `packed` to the lanes whose bits are set, and leaves the others blank.
pub inline fn spread(packed: Group, mask: u8) -> Group {
  claim every lane in 0..group_size {
    result[lane] == if has_bit(mask, lane) { packed[bits_below(mask, lane)] } else { blank }
  }

  proof tables_fit(mask)
  shuffle(packed, mask_tables.spread[mask], blank_group)
}

// Moves the codes in the lanes whose bits are set to the front, and leaves the rest blank.
pub inline fn pack(group: Group, mask: u8) -> Group {
  shuffle(group, mask_tables.pack[mask], blank_group)
}

// Packing gives back the stored codes that were spread, for every mask.
pub proof fn packing_undoes_spreading(packed: Group, mask: u8, lane: Size) {
  require lane < mask.count_ones()

  claim pack(spread(packed, mask), mask)[lane] == packed[lane]

  tables_fit(mask)
}

// Returns a bit for each lane that isn't blank.
pub inline fn mask_of(group: Group) -> u8 {
  claim every lane in 0..group_size { has_bit(result, lane) == (group[lane] != blank) }

  var mask = u8(0)
  for lane in 0..group_size {
    mask |= if group[lane] != blank { u8(1) << lane } else { 0 }
  }

  mask
}

pub fn groups_for(codes: Size) -> Size { codes.ceil_div(group_size) }

// A row is a list of codes that's held in groups, and is padded with blanks.
pub fn blank_row(codes: Size) -> List<Group> { List.filled(groups_for(codes), blank_group) }

// A plan for moving a row's codes to other places in another row, as from the order of one edition
// to that of the full form. It has one shuffle for each pair of groups that a code moves between.
pub type Alignment { moves: List<Move> }

type Move { from_group: Size, to_group: Size, picks: Picks }

// Each pair is a code's place in the source row, and its place in the target row.
pub fn Alignment.new(places: [(Size, Size)]) -> Alignment {
  var moves = Map<(Size, Size), Move>()
  for (from, to) in places {
    from_group = from / group_size
    to_group = to / group_size
    edit move = moves.get_or_insert((from_group, to_group), Move {
      from_group,
      to_group,
      picks: [no_pick; group_size],
    })

    move.picks[to % group_size] = u16(from % group_size)
  }

  Alignment { moves: moves.values() }
}

// The places that no code moves to are made blank.
pub inline fn Alignment.apply(self, source: [Group], edit target: [Group]) {
  for edit group in target { group = blank_group }
  for move in @moves {
    target[move.to_group] = shuffle(source[move.from_group], move.picks, target[move.to_group])
  }
}

// Swaps the rows and columns of a square of codes. Three rounds of interleaving do that, and each
// `interleave` is one instruction.
pub inline fn transpose(square: [Group; group_size]) -> [Group; group_size] {
  interleave_halves(interleave_halves(interleave_halves(square)))
}

inline fn interleave_halves(square: [Group; group_size]) -> [Group; group_size] {
  var mixed = [blank_group; group_size]
  for row in 0..4 {
    mixed[2 * row] = interleave(square[row], square[row + 4], 0)
    mixed[2 * row + 1] = interleave(square[row], square[row + 4], 4)
  }

  mixed
}

inline fn interleave(even: Group, odd: Group, first_lane: Int) -> Group {
  var mixed = blank_group
  for lane in 0..group_size {
    mixed[lane] = if lane % 2 == 0 {
      even[first_lane + lane / 2]
    } else {
      odd[first_lane + lane / 2]
    }
  }

  mixed
}
