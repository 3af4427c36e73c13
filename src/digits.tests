fn written(number: u32) -> Text {
  var text = [u8('x'); room + 1]
  end = write(number, edit text, 1)
  text[..end].utf8_lossy()
}

test "any number is written as it prints" (number: u32) { expect written(number) == "x{number}" }

test "so is every group of four digits, in each place" {
  for group in 0..=10_000 {
    for number in [group, group * 10_000 + 9999, group * 429_496] {
      expect written(u32(number)) == "x{number}"
    }
  }
}

fn read_all(text: Str) -> (Int?, Int) {
  var at: Size = 0
  number = read(text.pad_end(11, '0'), edit at)
  (number, at)
}

test "any number is read back" (number: u32) {
  expect read_all("{number},") == (Int(number), "{number},".size)
}

test "anything else is left to the caller" {
  expect read_all(each(",1,", "1:,", "/1,", "12345678x,", "12345678901,", "")).0 is none
}
