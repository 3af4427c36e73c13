const zero_to_nine: List<Span> = [Span { low: 0, high: 9 }]

// The first five people have a blank, a refusal, a zero, the highest code and the next number.
fn sample_column() -> Column {
  var column = [blank; batch_size]
  column[..5].copy_from([blank, refusal, 0, 9, 10])
  column
}

fn first_five(marks: Marks) -> Text { List.filled_by(5, person => marks.of(person).name).join(" ") }

const everyone = u64.max_value()

test "each kind of code, on each route" {
  column = sample_column()
  expect first_five(judge(Route { applies: everyone, undecidable: 0 }, zero_to_nine, column))
    == "missed refused answered answered invalid"
  expect first_five(judge(Route { applies: 0, undecidable: 0 }, zero_to_nine, column))
    == "skipped unexpected unexpected unexpected unexpected"
  unknown = Route { applies: each(0, everyone), undecidable: everyone }
  expect judge(unknown, zero_to_nine, column) == Marks { undecidable: everyone }
}

// Routes a question that's asked if the sample column passes a test of whether it's 9.
fn route_after(first: Route, is_negated: Bool) -> Route {
  column = sample_column()
  is_nine = Test { decider: 0, spans: [Span { low: 9, high: 9 }], is_negated }
  route(Rule { alternatives: [[is_nine]] }, [column], [judge(first, zero_to_nine, column)])
}

test "only a proper answer decides, and zero is one" {
  asked = Route { applies: 0b11111, undecidable: 0 }
  expect route_after(asked, false) == Route { applies: 0b01000, undecidable: 0b10011 }
  expect route_after(asked, true) == Route { applies: 0b00100, undecidable: 0b10011 }
}

test "a question that doesn't apply fails every test, even if it was answered" {
  expect route_after(Route { applies: 0, undecidable: 0 }, each(false, true))
    == Route { applies: 0, undecidable: 0 }
}

test "being undecidable passes down a chain of questions" {
  expect route_after(Route { applies: everyone, undecidable: everyone }, false).undecidable
    == everyone
}

test "marks are added only for the people named" {
  var marks = Marks { missed: 0b001 }
  marks.add(Marks { skipped: 0b111 }, 0b010)
  expect first_five(marks) == "missed skipped absent absent absent"
}
