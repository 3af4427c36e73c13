import random
import ./questionnaire

// With no list, and with the shortest and longest numbers.
const lists: List<Text> = ["", "skipped=7,refused=-99999,missed=-1", "skipped=-99999,absent=0"]

fn tables_for(list: Str) -> Tables {
  if list == "" { return Tables(Numbering()) }
  Tables(numberings.parse(list, questionnaire.parse("edition 1")))
}

fn written(tables: Tables, codes: [Code], notes: [Note]) -> List<u8> {
  padding = codes.size.round_up(strip_size) - codes.size
  var text = List.filled(1 + (codes.size + padding) / strip_size * strip_room, u8('x'))
  var writer = Writer(codes.size)
  row = codes + List.filled(padding, blank)
  end = writer.write_row(
    tables,
    row,
    notes + List.filled(padding, cells.no_note),
    codes.size,
    edit text,
    1,
  )
  copy text[1..end]
}

fn written_singly(tables: Tables, codes: [Code], notes: [Note]) -> List<u8> {
  var text = List<u8>(), cell = [u8(0); cells.room]
  for index, code in codes {
    size = tables.openings.write_noted(notes[index], code, edit cell)
    text.extend(cell[..size])
  }

  text
}

test "every code is written as it is singly" {
  set_time_limit(120s)
  codes = List.filled_by(1 << 16, code => Code(code))
  notes = List.filled(codes.size, cells.no_note)
  tables = tables_for(each(lists))
  expect written(tables, codes, notes) == written_singly(tables, codes, notes)
}

test "so is every mix of shapes" {
  samples: List<Code> = [0, 10, 999, 1234, blank, refusal, blank]
  shapes =
    List.filled_by(quad_size * key_count, at => at / 4 / shape_count.pow(at % 4) % shape_count)
  codes = shapes.map(shape => samples[shape])
  notes = shapes.map(shape => if shape == absent_shape { absent_note } else { cells.no_note })
  tables = tables_for(each(lists))
  expect written(tables, codes, notes) == written_singly(tables, codes, notes)
}

test "so is a row of any length, with findings" (seed: u64, count: u8, is_longest: Bool) {
  var rng = random.new(seed)
  samples: List<Code> = [refusal, 7, 9999, 10_000, 65_533, blank]
  codes = List.filled_by(count, _ => samples[if is_longest { 0 } else { rng.below(samples.size) }])
  notes = List.filled_by(count, _ => {
    if is_longest { return cells.listed_note(3) }
    if rng.below(8) == 0 { cells.listed_note(rng.below(4)) } else { cells.no_note }
  })

  tables = tables_for(each(lists))
  expect written(tables, codes, notes) == written_singly(tables, codes, notes)
}
