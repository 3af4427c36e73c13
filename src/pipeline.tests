// Pieces are a few bytes long here, so that several cores race for the baton and the turn to print.
import file_details
import sim
import system { FakeDisk, FakeStdin, FakeStdout }

// Prints each word in capitals, one in each step. A word ends with a space, and "bad" is a fault.
type Shouter { at: Size = 0, end: Size = 0, words: Int = 0, all_words: Int = 0 }

Shouter is Job {
  fn start(edit self, bytes: [u8], place: Place, _seen: Size) -> Size {
    (@at, @words) = (0, 0)
    @end = if place.is_last { place.size } else { (bytes[..place.size].find_last(' ') else -1) + 1 }
    @end
  }

  fn step(edit self, edit bytes: [u8], edit output: Output) -> Int? {
    if @at == @end { return @words }
    word = bytes[@at..@end].split_inclusive(' ')[0]
    @words += 1
    if word == "bad " {
      fail Fault { item_number: @words, offset: @at, message: "it's bad" }
    }

    output.add(word.upper_ascii())
    @at += word.size
    @all_words += 1
    none
  }
}

// Its time is in nanoseconds.
type Version { text: Text, modified: Int = 0 }

fn Version.write_over(self, path: Path) {
  file = io.open_to_write(path)
  file.write_at(0, @text)
  file.resize(@text.size)
  time = system.FileTime.from_nanos(@modified)
  file_details.set_times(path, time, time)
}

// Returns how many words there were, or the complaint.
// A file is written over with its `later` version once it's open, and before any of it is read.
fn shout(source: Source, piece: Size, later: Version? = none) -> Text {
  counts = run(
    source,
    Sizes { piece, slack: 3 },
    () => {
      if source is :named(path) and later is some(version) {
        version.write_over(path) catch _ { panic("the disk has no faults") }
      }

      Shouter {}
    },
    job => job.all_words,
    fault => "{fault.item_number} at {fault.offset}",
  ) catch failure {
    return "{failure}"
  }

  "{counts.sum()}"
}

const words = "one two three a b c " + "long".repeat(40) + " four five six seven eight "

with Fs, Disk, FileInfo, FileControl = FakeDisk.new()
with Stdout, Console = FakeStdout.new()

test "a file's output is in order, however the cores take turns" {
  Fs.files["words"] = copy "{words}end".bytes
  simulate(only: [], () => { expect shout(:named("words"), 1 + Sim.below(70)) == "13" })
  expect Stdout.out.utf8_lossy() == "{words.upper_ascii()}END"
}

test "so is a stream's" with Stdin = FakeStdin.new(words) {
  simulate(only: [], () => { expect shout(:standard_input, 1 + Sim.below(70)) == "12" })
  expect Stdout.out.utf8_lossy() == words.upper_ascii()
}

test "the first fault is the one reported, after all that came before it and nothing else" {
  Fs.files["words"] = copy "{words}bad bad {words}".bytes
  simulate(only: [], () => {
    expect shout(:named("words"), 1 + Sim.below(70)).contains("words: 13 at {words.size}")
  })

  expect Stdout.out.utf8_lossy() == words.upper_ascii()
}

test "a fault in a stream is reported though the stream stays open"
    with Stdin = FakeStdin.new("a bad ") {
  Stdin.stays_open = true
  simulate(only: [], () => {
    expect shout(:standard_input, each(2, 1000)).contains("standard input: 2 at 2")
  })

  expect Stdout.out.utf8_lossy() == "A "
}

test "a pause in a stream isn't its end, even in the middle of a word"
    with Stdin = FakeStdin.new("one tw") {
  Stdin.after(1s, "o thr")
  Stdin.after(1m, "ee ")
  simulate(only: [], () => { expect shout(:standard_input, each(2, 1000)) == "3" })
  expect Stdout.out.utf8_lossy() == "ONE TWO THREE "
}

// Gives its input, and then fails instead of ending.
shared type BrokenStdin { input: List<u8> }

BrokenStdin is Stdin {
  fn read(edit self, max_bytes: Int) -> Stdin.read {
    if @input.is_empty() { return :failed(:denied) }
    rest = @input.split_off(min(max_bytes, @input.size))
    :ok(replace(edit @input, rest))
  }

  fn read_into(edit self, edit into: [u8]) -> Stdin.read_into {
    if @input.is_empty() { return :failed(:denied) }
    into[0] = @input.remove(0)
    :ok(1)
  }

  fn open_file(edit self) -> Stdin.open_file { :stream }
  fn stat_file(self) -> Stdin.stat_file { :stream }
}

test "a failed read isn't the end of a stream, and a word that it cuts isn't used"
    with Stdin = BrokenStdin { input: copy each("one two ", "one two thr").bytes } {
  simulate(only: [], () => {
    expect shout(:standard_input, each(2, 4, 1000))
      == `bad_input("standard input: access is denied")`
  })

  expect Stdout.out.utf8_lossy() == "ONE TWO "
}

const changed = `bad_input("words: it changed while it was being read")`

test "a file that shrinks is refused, after the whole pieces that it still had" {
  Fs.files["words"] = copy words.bytes
  kept = each(8, 9, 15)
  simulate(only: [], () => {
    expect shout(:named("words"), 8, later: Version { text: words[..kept] }) == changed
  })

  expect Stdout.out.utf8_lossy() == "ONE TWO "
}

test "so is a small one, which is read as a stream" {
  Fs.files["words"] = copy words.repeat(100).bytes
  simulate(only: [], () => {
    expect shout(:named("words"), 100_000, later: Version {
      text: words.repeat(100)[..each(0, 8, 5000)],
    }) == changed
  })
}

test "a file that grows is refused, after what it had when it was opened" {
  Fs.files["words"] = copy words.bytes
  simulate(only: [], () => {
    expect shout(:named("words"), each(7, 8), later: Version { text: "{words}nine" }) == changed
  })

  expect Stdout.out.utf8_lossy() == words.upper_ascii()
}

test "a file that's copied over is refused" {
  Fs.files["words"] = copy words.bytes
  simulate(only: [], () => {
    expect shout(:named("words"), 8, later: Version { text: "zero {words}" }) == changed
  })
}

// Each text has from 0 to 255 words, so it can be smaller or larger than a piece.
test "a file is refused just if its size or its time changes" (first: u8, second: u8, piece: u8) {
  (text, other) = ("a ".repeat(first), each("b ", "bad ").repeat(second))
  original = Version { text, modified: 1 }
  later = each(
    original,
    Version { text, modified: each(0, 2) },
    Version { text: other, modified: if other.size == text.size { 2 } else { 1 } },
  )
  original.write_over("words")
  simulate(only: [], () => {
    outcome = shout(:named("words"), 1 + Int(piece), later)
    expect outcome == if later == original { "{first}" } else { changed }
  })
}

test "output that's too long to hold is printed in parts, and still in order" {
  text =
    ["a", "b", "c", "d", "e", "f"].map(letter => letter.repeat(most_held_bytes / 2) + " ").join("")
  Fs.files["words"] = copy text.bytes
  simulate(only: [], () => { expect shout(:named("words"), text.size / 2) == "6" })
  expect Stdout.out == text.upper_ascii().bytes
}
