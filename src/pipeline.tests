// Pieces are a few bytes long here, so that several cores race for the baton and the turn to print.
import sim
import system { FakeDisk, FakeStdin, FakeStdout }

// Prints each word in capitals, one in each step. A word ends with a space, and "bad" is a fault.
type Shouter { at: Size = 0, end: Size = 0, words: Int = 0, all_words: Int = 0 }

Shouter is Job {
  fn start(edit self, bytes: [u8], place: Place, _seen: Size) -> Size {
    (@at, @words) = (0, 0)
    @end = if place.is_last { place.size } else { (bytes[..place.size].find_last(' ') else -1) + 1 }
    @end
  }

  fn step(edit self, edit bytes: [u8], edit output: Output) -> Int? {
    if @at == @end { return @words }
    word = bytes[@at..@end].split_inclusive(' ')[0]
    @words += 1
    if word == "bad " {
      fail Fault { item_number: @words, offset: @at, message: "it's bad" }
    }

    output.add(word.upper_ascii())
    @at += word.size
    @all_words += 1
    none
  }
}

// Returns how many words there were, or the complaint.
fn shout(path: Path?, piece: Size) -> Text {
  counts = run(
    path,
    Sizes { piece, slack: 3 },
    () => Shouter {},
    job => job.all_words,
    fault => "{fault.item_number} at {fault.offset}",
  ) catch failure {
    return "{failure}"
  }

  "{counts.sum()}"
}

const words = "one two three a b c " + "long".repeat(40) + " four five six seven eight "

with Fs, Disk, FileInfo, FileControl = FakeDisk.new()
with Stdout, Console = FakeStdout.new()

test "a file's output is in order, however the cores take turns" {
  Fs.files["words"] = copy "{words}end".bytes
  simulate(only: [], () => { expect shout("words", 1 + Sim.below(70)) == "13" })
  expect Stdout.out.utf8_lossy() == "{words.upper_ascii()}END"
}

test "so is a stream's" with Stdin = FakeStdin.new(words) {
  simulate(only: [], () => { expect shout(none, 1 + Sim.below(70)) == "12" })
  expect Stdout.out.utf8_lossy() == words.upper_ascii()
}

test "the first fault is the one reported, after all that came before it and nothing else" {
  Fs.files["words"] = copy "{words}bad bad {words}".bytes
  simulate(only: [], () => {
    expect shout("words", 1 + Sim.below(70)).contains("words: 13 at {words.size}")
  })

  expect Stdout.out.utf8_lossy() == words.upper_ascii()
}

test "a fault in a stream is reported though the stream stays open"
    with Stdin = FakeStdin.new("a bad ") {
  Stdin.stays_open = true
  simulate(only: [], () => {
    expect shout(none, each(2, 1000)).contains("standard input: 2 at 2")
  })

  expect Stdout.out.utf8_lossy() == "A "
}
