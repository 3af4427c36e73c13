import tasks

fn listed(ledgers: [Ledger]) -> List<(u32, Int)> {
  var households = List<(u32, Int)>()
  for_each(ledgers, (household, owed) => households.push((household, owed)))
  households
}

test "ledgers add up as a map does" (debts: List<(Bool, u8, u16, u16)>) {
  var ledgers = [Ledger(), Ledger()], sums = Map<u32, Int>()
  for (is_second, block, low, owed) in debts {
    household = u32(block % 4) * 1000_000 + low
    ledgers[Int(is_second)].add(household, Int(owed) + 1)
    sums.get_or_insert(household, 0) += Int(owed) + 1
  }

  expected = sums.map((household, owed) => (household, owed)).sorted()
  expect listed(ledgers) == expected

  var total = Ledger()
  for ledger in ledgers { total.add_all(ledger) }
  expect listed([total]) == expected
}

test "households that keep coming back take no more room" {
  var ledger = Ledger()
  for _ in 0..5000 {
    for household in [u32.max_value(), 65_535, 0, 7] { ledger.add(household, 3) }
  }

  expect listed([ledger]) == [(0, 15_000), (7, 15_000), (65_535, 15_000), (u32.max_value(), 15_000)]
  expect ledger.blocks.all((_, block) => block.entries.size < untidy_bytes + 100)
}

test "nor do they when ledgers are joined, as those of many files are" {
  var total = Ledger()
  for _ in 0..20 {
    var ledger = Ledger()
    for household in 0..1000 { ledger.add(u32(household), 2) }
    total.add_all(ledger)
  }

  expect listed([total]) == List.filled_by(1000, household => (u32(household), 40))
  expect total.blocks[0].entries.size < 2 * untidy_bytes
}

// Every file has ledgers of its own, so whatever they set up is paid for again and again.
test "a ledger's size goes by its debts, and not by their households' numbers" (
  debtors: List<u32>,
) {
  households = debtors + [each(0, u32.max_value())]
  total = tasks.isolated(
    limits: tasks.Limits { memory: (1 << 16) + 1000 * households.size },
    () => {
      var joined = Ledger()
      for some_households in households.chunks(3) {
        var ledger = Ledger()
        for household in some_households { ledger.add(household, 1) }
        joined.add_all(ledger)
      }

      joined
    },
  )

  expect listed([total]).flat_map(((household, owed)) => List.filled(owed, household))
    == households.sorted()
}
