// How many answers each household owes. In `check`, this is the one thing that grows with the
// input, so it's kept in about two bytes for each household, whatever order they come in.
part proofs/households

import leb128
import masks

const block_size = 1 << 16

// Its blocks go by the upper half of a household's number. Every file gets new ledgers, so a block
// isn't made until it has a debt.
pub type Ledger { blocks: Map<u16, Block> = Map() }

pub spec fn Ledger.owed(self, household: u32) -> Int {
  if @blocks.get(u16(household / block_size)) is some(block) {
    block.owed(household % block_size)
  } else {
    0
  }
}

pub spec fn owed_in(ledgers: [Ledger], household: u32) -> Int {
  ledgers.sum(ledger => ledger.owed(household))
}

// A household is named by the lower half of its number.
type Debt { household: u16, owed: Size } where owed > 0

// An entry is the step from the last one's household, and then a number of answers. A household may
// have several, until there are `tidy_at` bytes and they're added up.
type Block {
  entries: List<u8> = [],
  latest: u16 = 0,
  tidy_at: Size = untidy_bytes,
  debts: ProofOnly<List<Debt>> = proof_only([]),  // one for each entry
}
  claim @entries == encoded(@debts) and @latest == latest_of(@debts)

spec fn Block.owed(self, household: Int) -> Int { owed_by(@debts, household) }

spec fn owed_by(debts: [Debt], household: Int) -> Int {
  claim result >= 0

  debts.sum(debt => if debt.household == household { debt.owed } else { 0 })
}

const untidy_bytes = 1 << 13

pub fn Ledger.new() -> Ledger {
  claim every household: u32 { result.owed(household) == 0 }

  Ledger {}
}

pub fn Ledger.add(edit self, household: u32, owed: Size) {
  require owed > 0
  claim every each: u32 {
    @owed(each) == (old self).owed(each) + if each == household { owed } else { 0 }
  }

  edit block = @blocks.get_or_insert(u16(household / block_size), Block {})
  block.add(Debt { household: u16(household % block_size), owed })
  if block.entries.size > block.tidy_at { block.tidy() }
}

pub fn Ledger.add_all(edit self, take other: Ledger) {
  claim every each: u32 {
    @owed(each) == (old self).owed(each) + (old other).owed(each)
  }

  if @blocks.size < other.blocks.size { swap(edit @blocks, edit other.blocks) }
  spec larger = self
  for index, block in other.blocks {
    invariant every each: u32 {
      @owed(each)
        == larger.owed(each) + if _rest.has(u16(each / block_size)) { 0 } else { other.owed(each) }
    }

    @blocks.get_or_insert(index, Block {}).append(block)
  }
}

// One more than its highest block's index.
fn Ledger.end_of_blocks(self) -> Size {
  claim result <= 1 << 16 and every index, _ in @blocks { index < result }

  var end: Size = 0
  for index, _ in @blocks { end = max(end, Size(index) + 1) }
  end
}

inline fn Block.add(edit self, debt: Debt) {
  claim @debts == old @debts + [debt]

  leb128.put_zigzag(edit @entries, Int(debt.household) - @latest)
  leb128.put(edit @entries, u64(debt.owed))
  @latest = debt.household
  @debts = proof_only(@debts + [debt])
}

// The other block's first step is from household 0, so it's the only one that has to change.
fn Block.append(edit self, other: Block) {
  claim every low in 0..block_size { @owed(low) == (old self).owed(low) + other.owed(low) }

  if other.entries.is_empty() { return }
  proof entry_is_read(other.debts, 0)
  var at = 0
  first = leb128.from_zigzag(read_number(other.entries, edit at))
  leb128.put_zigzag(edit @entries, first - @latest)
  @entries.extend(other.entries[at..])
  @latest = other.latest
  proof encodings_join(@debts, other.debts)
  @debts = proof_only(@debts + other.debts)
  if @entries.size > @tidy_at { @tidy() }
}

fn Block.tidy(edit self) {
  claim every low in 0..block_size { @owed(low) == (old self).owed(low) }

  var sums = Sums(), debts = List<Debt>()
  sums.add(self)
  sums.drain(edit debts)
  self = Block {}
  for index, debt in debts {
    invariant @debts == debts[..index]

    @add(debt)
  }

  @tidy_at = 2 * @entries.size + untidy_bytes
}

// Visits each household in the ledgers once, in order, with all that it owes.
pub inline fn for_each<E>(ledgers: [Ledger], visit: fn(u32, Size) fails E) {
  claim before send(household, owed, _) { owed > 0 and owed == owed_in(ledgers, household) }
  claim before send(household, _, _) {
    every send(earlier, _, _) returned _ { earlier < household }
  }

  claim if succeeds {
    every debtor: u32 {
      if owed_in(ledgers, debtor) > 0 { send(household: debtor) called }
    }
  }

  block_count = ledgers.map(ledger => ledger.end_of_blocks()).max() else 0
  if block_count == 0 { return }

  var sums = Sums(), debts = List<Debt>()
  for index in 0..block_count {
    invariant sums.is_empty()
    invariant every send(earlier, _, _) returned _ { earlier < index * block_size }
    invariant every debtor: u32 {
      if debtor < index * block_size and owed_in(ledgers, debtor) > 0 {
        send(household: debtor) called
      }
    }

    sums.add_block(ledgers, index)
    sums.drain(edit debts)
    for at, debt in debts {
      invariant every send(earlier, _, _) returned _ {
        earlier
          < index * block_size + if at < debts.size { Int(debts[at].household) } else { block_size }
      }

      invariant every debtor: u32 {
        if debtor < index * block_size and owed_in(ledgers, debtor) > 0 {
          send(household: debtor) called
        }
      }

      invariant every done in 0..at {
        send(household: u32(index * block_size + debts[done].household)) called
      }

      send(u32(index * block_size + debt.household), debt.owed, visit)
    }
  }
}

// A claim can name the calls of a function, but not those of a closure.
inline fn send<E>(household: u32, owed: Size, visit: fn(u32, Size) fails E) {
  visit(household, owed)
}

// What a block's households owe, with a bit for each that owes anything.
type Sums {
  owed: List<Size>,
  owing: List<u64>,
  // a bit for each of `owing`
  words_in_use: [u64; block_size / 64 / 64] = [0; block_size / 64 / 64],
}
  claim @owed.size == block_size and @owing.size == block_size / 64
  claim every low, owed in @owed { has_bit(@owing[low / 64], low % 64) == (owed > 0) }
  claim every word, bits in @owing { bits == 0 or has_bit(@words_in_use[word / 64], word % 64) }

spec fn Sums.is_empty(self) -> Bool {
  every owed in @owed { owed == 0 }
}

fn Sums.new() -> Sums {
  claim result.is_empty()

  Sums { owed: List.filled(block_size, Size(0)), owing: List.filled(block_size / 64, u64(0)) }
}

// Adds each ledger's block with this index.
fn Sums.add_block(edit self, ledgers: [Ledger], index: Size) {
  proved require index < 1 << 16
  claim every low, owed in @owed {
    owed == (old @owed)[low] + owed_in(ledgers, u32(index * block_size + low))
  }

  for ledger in ledgers {
    if ledger.blocks.get(u16(index)) is some(block) { @add(block) }
  }
}

fn Sums.add(edit self, block: Block) {
  claim every low, owed in @owed { owed == (old @owed)[low] + block.owed(low) }

  var at = 0, household = 0
  spec var done = 0
  while at < block.entries.size {
    invariant at == encoded(block.debts[..done]).size
      and household == latest_of(block.debts[..done])
    invariant every low, owed in @owed {
      owed == (old @owed)[low] + owed_by(block.debts[..done], low)
    }

    proof entry_is_read(block.debts, done)
    household += leb128.from_zigzag(read_number(block.entries, edit at))
    @add_debt(Debt { household: u16(household), owed: Size(read_number(block.entries, edit at)) })
    spec done += 1
  }

  prove done == block.debts.size by {
    if done < block.debts.size { entry_is_read(block.debts, done) }
  }
}

inline fn Sums.add_debt(edit self, debt: Debt) {
  claim @owed == (old @owed).with_item_at(debt.household, (old @owed)[debt.household] + debt.owed)

  household = debt.household
  @owed[household] += debt.owed
  @owing[household / 64] |= u64(1) << (household % 64)
  @words_in_use[household / 4096] |= u64(1) << (household / 64 % 64)
}

inline fn read_number(entries: [u8], edit at: Int) -> u64 {
  claim every number: u64 {
    if has_number(entries, old at, number) {
      result == number and at == old at + leb128.encoding(number).size
    }
  }

  leb128.read(entries, edit at) else panic("entries are whole")
}

// Replaces `debts` with one for each household that owes anything, in order.
fn Sums.drain(edit self, edit debts: List<Debt>) {
  claim @is_empty() and are_in_order(debts, block_size)
  claim every low, owed in old @owed { owed_by(debts, low) == owed }

  debts.clear()
  for index in 0..@words_in_use.size {
    invariant @is_drained(old @owed, debts, 4096 * index)

    var words = @words_in_use[index]
    spec var from = 0
    while words != 0 {
      invariant 0 <= from <= 64 and @is_drained(old @owed, debts, 64 * (64 * index + from))
      invariant every bit in 0..64 {
        has_bit(words, bit) == (bit >= from and has_bit(@words_in_use[index], bit))
      }

      word = 64 * index + masks.first_set_bit(words)
      prove @is_drained(old @owed, debts, 64 * word)
      @drain_word(word, edit debts, proof_only(old @owed))
      spec from = masks.first_set_bit(words) + 1
      words = masks.clear_first_set_bit(words)
    }

    @words_in_use[index] = 0
  }
}

inline fn Sums.drain_word(
  edit self,
  word: Size,
  edit debts: List<Debt>,
  at_start: ProofOnly<List<Size>>,
) {
  proved require word < block_size / 64 and @is_drained(at_start, debts, 64 * word)
  claim @is_drained(at_start, debts, 64 * (word + 1)) and @words_in_use == old @words_in_use

  var bits = replace(edit @owing[word], 0)
  spec var from = 0
  while bits != 0 {
    invariant 0 <= from <= 64 and is_moved(at_start, @owed, debts, 64 * word + from)
    invariant every bit in 0..64 {
      has_bit(bits, bit) == (bit >= from and has_bit((old @owing)[word], bit))
    }

    household = 64 * word + masks.first_set_bit(bits)
    prove is_moved(at_start, @owed, debts, household)
    debts.push(Debt { household: u16(household), owed: replace(edit @owed[household], 0) })
    spec from = masks.first_set_bit(bits) + 1
    bits = masks.clear_first_set_bit(bits)
  }
}
