fn written(mark: Mark, code: Code) -> List<u8> {
  var text = List<u8>()
  write(mark, code, edit text)
  text
}

const plain_openings = Openings(Numbering())

fn noted(note: Note, code: Code) -> List<u8> {
  var text = [u8(0); room]
  size = plain_openings.write_noted(note, code, edit text)
  copy text[..size]
}

test "a noted cell is written the quick way as it is the plain way" (answer: answers.Answer) {
  code = each(Code(answer), refusal, blank)
  for kind, mark in listed_marks {
    expect noted(listed_note(kind), code) == concat([",", written(mark, code)])
  }

  expect noted(absent_note, blank) == concat([",", written(:absent, blank)])
}

test "every code is written and read back, the plain way and the quick way" {
  set_time_limit(120s)
  for number in 0..1 << 16 {
    code = Code(number)
    (mark, cell): (Mark, Text) = match number {
      65_534 => (:skipped, "skipped")
      65_535 => (:refused, "refused")
      else => (:answered, "{number}")
    }

    expect written(mark, code) == cell.bytes and noted(no_note, code) == ",{cell}".bytes
    var listed = [u8(0); 10]
    end = write_stored(code, edit listed, 0)
    expect listed[..end] == (if code == blank { "" } else { " = {cell}" }).bytes
    expect read(cell) == code and read_ordinary("{cell},1,2,3,4") == (code, cell.size)
  }
}

test "a wrong or undecidable answer is read back from behind its mark" (answer: answers.Answer) {
  code = each(Code(answer), refusal)
  expect read(written(each(:invalid, :unexpected, :undecidable), code)) == code
}

test "a blank is read back from each mark that it can have" {
  expect read(written(each(:skipped, :missed, :undecidable, :absent), blank)) == blank
}

test "the quick reader never disagrees with the plain one, whichever byte is changed" {
  for sample in [
    "7,1,2,3,", "65533,12", "65540,12", "0000012,", "skipped,", "refused,", ",1,2,3,4",
  ] {
    for at in 0..8 {
      for byte in 0..256 {
        var text = copy sample.bytes
        text[at] = u8(byte)
        if read_ordinary(text) is some((code, size)) {
          expect text.find(',') == size and read(text[..size]) == code
        }
      }
    }
  }
}
