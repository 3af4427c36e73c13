// How many answers each household owes. This is the one thing that grows with the input, so it's
// kept in about two bytes for each household, whatever order they come in.
import leb128
import ./bits { for_each_bit }

const block_size = 1 << 16

pub type Ledger { blocks: List<Block> = [] }  // by the upper half of a household's number

// An entry is the step from the last one's household, and then a number of answers. A household may
// have several, until there are `tidy_at` bytes and they're added up.
type Block { entries: List<u8> = [], latest: u16 = 0, tidy_at: Size = untidy_bytes }

const untidy_bytes = 1 << 13

pub fn Ledger.new() -> Ledger { Ledger {} }

pub fn Ledger.add(edit self, household: u32, owed: Size) {
  require owed > 0

  index = household / block_size
  if index >= @blocks.size { @blocks.grow_to(index + 1, Block {}) }
  edit block = @blocks[index]
  block.add(u16(household % block_size), owed)
  if block.entries.size > block.tidy_at { block.tidy() }
}

pub fn Ledger.add_all(edit self, take other: Ledger) {
  if @blocks.size < other.blocks.size { swap(edit @blocks, edit other.blocks) }
  for index, edit block in other.blocks { @blocks[index].append(replace(edit block, Block {})) }
}

inline fn Block.add(edit self, household: u16, owed: Size) {
  leb128.put_zigzag(edit @entries, Int(household) - @latest)
  leb128.put(edit @entries, u64(owed))
  @latest = household
}

// The other block's first step is from household 0, so it's the only one that has to change.
fn Block.append(edit self, take other: Block) {
  if other.entries.is_empty() { return }
  var at = 0
  first = leb128.from_zigzag(read_number(other.entries, edit at))
  leb128.put_zigzag(edit @entries, first - @latest)
  @entries.extend(other.entries[at..])
  @latest = other.latest
  if @entries.size > @tidy_at { @tidy() }
}

fn Block.tidy(edit self) {
  var sums = Sums()
  sums.add(self)
  self = Block {}
  sums.drain((household, owed) => @add(household, owed))
  @tidy_at = 2 * @entries.size + untidy_bytes
}

// Visits each household in the ledgers once, in order, with all that it owes.
pub inline fn for_each<E>(ledgers: [Ledger], visit: fn(u32, Size) fails E) {
  block_count = ledgers.map(ledger => ledger.blocks.size).max() else 0
  if block_count == 0 { return }

  var sums = Sums()
  for index in 0..block_count {
    for ledger in ledgers {
      if ledger.blocks.get(index) is some(block) { sums.add(block) }
    }

    sums.drain((household, owed) => visit(u32(index * block_size + household), owed))
  }
}

// What a block's households owe, with a bit for each that owes anything.
type Sums {
  owed: List<Size>,
  owing: List<u64>,
  // a bit for each of `owing`
  words_in_use: [u64; block_size / 64 / 64] = [0; block_size / 64 / 64],
}

fn Sums.new() -> Sums {
  Sums { owed: List.filled(block_size, Size(0)), owing: List.filled(block_size / 64, u64(0)) }
}

fn Sums.add(edit self, block: Block) {
  var at = 0, household = 0
  while at < block.entries.size {
    household += leb128.from_zigzag(read_number(block.entries, edit at))
    @owed[household] += Int(read_number(block.entries, edit at))
    @owing[household / 64] |= u64(1) << (household % 64)
    @words_in_use[household / 4096] |= u64(1) << (household / 64 % 64)
  }
}

inline fn read_number(entries: [u8], edit at: Int) -> u64 {
  leb128.read(entries, edit at) else panic("entries are whole")
}

inline fn Sums.drain<E>(edit self, visit: fn(u16, Size) fails E) {
  for index in 0..@words_in_use.size {
    for_each_bit(replace(edit @words_in_use[index], 0), word_bit => {
      word = 64 * index + word_bit
      for_each_bit(replace(edit @owing[word], 0), bit => {
        household = 64 * word + bit
        visit(u16(household), replace(edit @owed[household], 0))
      })
    })
  }
}
