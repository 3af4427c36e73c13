// Why a batch has each record's codes, and why counting them finds a reserved one.
part of batches

spec fn cell_of(rows: [Code], row_size: Int, person: Int, question: Int) -> Code {
  rows.get(person * row_size + question) else blank
}

// Whether a column has the codes of the first `count` people.
spec fn has_column(rows: [Code], row_size: Int, question: Int, column: Column, count: Int) -> Bool {
  every person in 0..batch_size {
    person >= count or column[person] == cell_of(rows, row_size, person, question)
  }
}

spec fn are_padded(rows: [Code], codec: Codec) -> Bool {
  rows.size >= batch_size * codec.row_size and every person in 0..batch_size {
    every place in codec.survey.questions.size..codec.row_size {
      cell_of(rows, codec.row_size, person, place) == blank
    }
  }
}

spec fn is_filed(
  headers: [Header],
  by_edition: [People],
  codec: Codec,
  person: Lane64,
  record: [u8],
) -> Bool {
  headers.get(person) is some(header)
    and tablets.has_header(record, header.household, header.person, header.edition)
    and had(by_edition, person, codec.edition_of(record))
}

// Whether the first `count` people have a header and an edition, and nobody else has.
spec fn are_filed(
  headers: [Header],
  by_edition: [People],
  codec: Codec,
  bytes: [u8],
  starts: [Size],
  count: Int,
) -> Bool {
  headers.size == count
    and count <= starts.size
    and by_edition.size == codec.survey.editions.size
    and every person in 0..batch_size {
      if person < count {
        starts[person] <= bytes.size
          and is_filed(headers, by_edition, codec, person, bytes[starts[person]..])
      } else {
        every people in by_edition { not marks.includes(people, person) }
      }
    }
}

spec fn is_spread(
  edition_rows: [Code],
  index: Int,
  edition: u16,
  codec: Codec,
  bytes: [u8],
  start: Size,
) -> Bool {
  count = codec.items(edition).size
  start <= bytes.size and codec.edition_of(bytes[start..]) == edition and every place in 0..count {
    cell_of(edition_rows, codec.row_size, index, place)
      == tablets.code_in(bytes[start..], count, place)
  }
}

spec fn are_rows_of(rows: [Code], codec: Codec, bytes: [u8], starts: [Size], count: Int) -> Bool {
  count <= starts.size and every person in 0..count {
    starts[person] <= bytes.size
      and codec.is_row_of(bytes[starts[person]..], row_of(rows, codec.row_size, person))
  }
}

pub proof fn rows_are_apart(row_size: Size, earlier: Int, later: Int) {
  require 0 <= earlier < later

  claim 0 <= earlier * row_size and earlier * row_size + row_size <= later * row_size
}

proof fn row_starts_at_its_cell(rows: [Code], row_size: Size, person: Size) {
  require person * row_size <= rows.size

  spec row = rows[person * row_size..]
  claim every place in 0..row.size { row[place] == cell_of(rows, row_size, person, place) }
}

proof fn forms_fit_in_rows(codec: Codec, edition: Int) {
  claim codec.items(edition).size <= codec.survey.questions.size

  pigeonhole_in_range(codec.items(edition), item => item.question, 0, codec.survey.questions.size)
}

proof fn row_is_added(
  before: [Code],
  after: [Code],
  codec: Codec,
  bytes: [u8],
  starts: [Size],
  person: Lane64,
) {
  spec start = person * codec.row_size

  require person < starts.size, starts[person] <= bytes.size, after.size == before.size
  require are_padded(before, codec), are_rows_of(before, codec, bytes, starts, person)
  require start <= after.size, after[..start] == before[..start]
  require shuffles.keeps_padding(before[start..], after[start..], codec.survey.questions.size)

  spec record = bytes[starts[person]..]
  spec items = codec.items(codec.edition_of(record))

  require codec.edition_of(record) >= 0,
    codec.has_only_asked(codec.edition_of(record), after[start..])
  require every place, item in items {
    cell_of(after, codec.row_size, person, item.question)
      == tablets.code_in(record, items.size, place)
  }

  claim are_padded(after, codec) and are_rows_of(after, codec, bytes, starts, person + 1)

  size = codec.row_size
  prove every other in 0..batch_size {
    every place in codec.survey.questions.size..size { cell_of(after, size, other, place) == blank }
  } by {
    prove cell_of(before, size, other, place) == blank
  }
}

// How many codes the first `count` records store.
spec fn all_stored(codec: Codec, bytes: [u8], starts: [Size], count: Int) -> Int {
  if not 0 < count <= starts.size or starts[count - 1] > bytes.size { return 0 }
  record = bytes[starts[count - 1]..]
  all_stored(codec, bytes, starts, count - 1)
    + tablets.stored_before(record, codec.items(codec.edition_of(record)).size)
}

spec fn filled_in(column: Column, people: Int) -> Int {
  if 0 < people <= batch_size {
    filled_in(column, people - 1) + Int(column[people - 1] != blank)
  } else {
    0
  }
}

// How many codes aren't blank, for the first `people` and the first `questions`.
spec fn all_filled(columns: [Column], people: Int, questions: Int) -> Int {
  if not 0 < questions <= columns.size { return 0 }
  all_filled(columns, people, questions - 1) + filled_in(columns[questions - 1], people)
}

// The same for one person, and only the questions that are among the form's first `count`.
spec fn asked_and_filled(
  columns: [Column],
  person: Lane64,
  items: [Item],
  count: Int,
  questions: Int,
) -> Int {
  if not 0 < questions <= columns.size { return 0 }
  is_filled = asks(items, count, questions - 1) and columns[questions - 1][person] != blank
  asked_and_filled(columns, person, items, count, questions - 1) + Int(is_filled)
}

proof fn column_is_counted(column: Column, filled: u64, people: Size) {
  require people <= batch_size,
    every person in 0..batch_size { has_bit(filled, person) == (column[person] != blank) }

  claim (filled & low_bits(people)).count_ones() == filled_in(column, people)

  if people > 0 {
    column_is_counted(column, filled, people - 1)
    records.one_more_bit(filled, people - 1)
  }
}

proof fn form_is_counted(
  columns: [Column],
  person: Lane64,
  items: [Item],
  record: [u8],
  count: Int,
) {
  require 0 <= count <= items.size, questionnaire.is_askable(items, columns.size)
  require every place, item in items {
    columns[item.question][person] == tablets.code_in(record, items.size, place)
  }

  decreases count

  spec filled = asked_and_filled(columns, person, items, count, columns.size)
  claim filled <= tablets.stored_before(record, count)
  claim (filled < tablets.stored_before(record, count)) == any place in 0..count {
    tablets.is_stored(record, place) and tablets.code_in(record, items.size, place) == blank
  }

  if count > 0 {
    form_is_counted(columns, person, items, record, count - 1)
    last = items[count - 1].question
    prove every questions in 0..columns.size + 1 {
      asked_and_filled(columns, person, items, count, questions)
        == asked_and_filled(columns, person, items, count - 1, questions)
          + Int(last < questions and columns[last][person] != blank)
    }
  }
}

proof fn reserved_codes_are_noticed(
  batch: Batch,
  codec: Codec,
  bytes: [u8],
  starts: [Size],
  count: Size,
) {
  require count <= starts.size <= batch_size, batch.suits(codec)
  require every person, start in starts {
    start <= bytes.size and batch.has_record(codec, person, bytes[start..])
  }

  spec filled = all_filled(batch.columns, count, batch.columns.size)
  claim filled <= all_stored(codec, bytes, starts, count)
  claim (filled == all_stored(codec, bytes, starts, count))
    == every person in 0..count { not codec.has_reserved_code(bytes[starts[person]..]) }

  columns = batch.columns
  if count == 0 {
    prove every questions in 0..columns.size + 1 { all_filled(columns, 0, questions) == 0 }
  } else {
    person = count - 1
    record = bytes[starts[person]..]
    items = codec.items(codec.edition_of(record))
    reserved_codes_are_noticed(batch, codec, bytes, starts, person)
    rows_are_apart(codec.row_size, person, batch_size)
    prove every question, column in columns {
      column[person] == row_of(batch.rows, codec.row_size, person)[question]
    }

    form_is_counted(columns, person, items, record, items.size)
    prove every questions in 0..columns.size + 1 {
      all_filled(columns, count, questions)
        == all_filled(columns, person, questions)
          + asked_and_filled(columns, person, items, items.size, questions)
    }
  }
}
