import ./answers { Span }
import ./questionnaire

// Reads each cell as a line of its own, under a question whose highest code is `highest`.
fn read_on_sheets(
  texts: [List<u8>],
  highest: u16,
  numbering: Numbering = Numbering(),
) -> List<Code?> {
  var sheet = Sheet([Question { name: "a", codes: [Span { low: 0, high: highest }] }])
  var codes = List<Code?>()
  for some_texts in texts.chunks(most_lines) {
    var text = List<u8>()
    sheet.clear()
    for cell in some_texts {
      sheet.add_line(text.size, text.size + cell.size)
      text += concat([cell, ","])
    }

    sheet.read(numbering, concat([text, "1,1,1,1,"]))
    for line in 0..some_texts.size { codes.push(sheet.row(line).map(row => row[0])) }
  }

  codes
}

test "every number is read as it is singly" {
  set_time_limit(120s)
  texts = List.filled_by(66_000, number => copy "{number}".bytes)
  expect read_on_sheets(texts, each(9, 65_533)) == texts.map(text => cells.read(text))
}

fn with_a_byte_changed(sample: Str) -> List<List<u8>> {
  var texts = List<List<u8>>()
  for at in 0..=sample.size {
    for byte in 0..256 {
      texts.push(concat([sample.bytes[..at], [u8(byte)], sample.bytes[min(at + 1, sample.size)..]]))
    }
  }

  texts
}

test "so is any other cell, whichever byte is changed" {
  set_time_limit(120s)
  sample = each(
    "7",
    "12",
    "012",
    "9999",
    "skipped",
    "refused",
    "absent",
    "undecidable",
    "undecidable:12",
    "undecidable:skipped",
    "undecidable:refused",
  )

  texts = with_a_byte_changed(sample)
  expect read_on_sheets(texts, each(9, 65_533)) == texts.map(text => cells.read(text))
}

test "only a cell that's exactly a listed number is read as its word" {
  set_time_limit(120s)
  number = each("7", "-1", "998", "65534", "-99999")
  numbering = numberings.parse("absent=-5555,refused={number}", questionnaire.parse("edition 1"))
  texts = with_a_byte_changed(number)
    + ["0", "-", "invalid:", "undecidable:"].map(start => concat([start, number]))
  expect read_on_sheets(texts, each(9, 65_533), numbering)
    == texts.map(text => if text == number.bytes { some(refusal) } else { cells.read(text) })
}
