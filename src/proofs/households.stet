// Why a block's entries read back as the debts that were added, and why draining loses none.
part of households

spec fn encoded(debts: [Debt]) -> [u8] {
  last = debts.last() else return []
  earlier = debts[..debts.size - 1]
  encoded(earlier) + leb128.encoding(step_to(last, earlier)) + leb128.encoding(last.owed)
}

spec fn step_to(debt: Debt, earlier: [Debt]) -> u64 {
  leb128.zigzag(Int(debt.household) - latest_of(earlier))
}

spec fn latest_of(debts: [Debt]) -> u16 { debts.last()?.household else 0 }

spec fn has_number(entries: [u8], at: Int, number: u64) -> Bool {
  0 <= at <= entries.size and leb128.encoding(number).is_prefix_of(entries[at..])
}

proof fn encoding_grows(debts: [Debt], count: Int) {
  require 0 <= count <= debts.size
  decreases debts.size

  claim encoded(debts[..count]).is_prefix_of(encoded(debts))

  if count < debts.size { encoding_grows(debts[..debts.size - 1], count) }
}

proof fn entry_is_read(debts: [Debt], index: Int) {
  require 0 <= index < debts.size

  spec at = encoded(debts[..index]).size
  spec step = step_to(debts[index], debts[..index])
  spec middle = at + leb128.encoding(step).size
  claim has_number(encoded(debts), at, step)
    and has_number(encoded(debts), middle, u64(debts[index].owed))
  claim encoded(debts[..index + 1]).size == middle + leb128.encoding(debts[index].owed).size

  encoding_grows(debts, index + 1)
}

proof fn encodings_join(first: [Debt], second: [Debt]) {
  require second.size > 0
  decreases second.size

  spec dropped = leb128.encoding(step_to(second[0], [])).size
  claim dropped <= encoded(second).size
    and encoded(first + second)
      == encoded(first) + leb128.encoding(step_to(second[0], first)) + encoded(second)[dropped..]

  earlier = second[..second.size - 1]
  prove (first + second)[..first.size + second.size - 1] == first + earlier
  if second.size > 1 {
    encodings_join(first, earlier)
    prove latest_of(first + earlier) == latest_of(earlier)
  } else {
    prove first + earlier == first and earlier == []
  }
}

// Whether the households go up, and are all below `end`.
spec fn are_in_order(debts: [Debt], end: Int) -> Bool {
  every at, debt in debts {
    debt.household < end and every earlier in 0..at { debts[earlier].household < debt.household }
  }
}

// Whether what the households below `end` owed at the start is now in `debts`, and no more is.
spec fn is_moved(at_start: [Size], owed: [Size], debts: [Debt], end: Int) -> Bool {
  owed.size == at_start.size and are_in_order(debts, end) and every low, amount in at_start {
    owed[low] == (if low < end { 0 } else { amount }) and owed_by(debts, low) == amount - owed[low]
  }
}

spec fn Sums.is_drained(self, at_start: [Size], debts: [Debt], end: Int) -> Bool {
  is_moved(at_start, @owed, debts, end)
}
