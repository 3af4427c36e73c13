// What a command does to each piece of an input. The pipeline gives each core a job of its own.
import ./outputs { Output }

// The first `size` of the `bytes` are input, from `offset` on. The rest are slack that means
// nothing, and lets a job load whole vectors near the end.
pub data Place { offset: Int, size: Size, is_last: Bool }

// An item is a record or a line. Here they're counted from 1, and bytes from 0. Only a
// record's offset is given.
pub data Fault { item_number: Int, offset: Int, message: Text }

pub data Sizes { piece: Size, slack: Size } where piece > 0

pub trait Job {
  // Starts on a piece, and returns how many of its bytes to take. The others go before the next
  // piece, whose `seen` says how many they were. The last piece has to be taken whole. Only one
  // core can do this at a time.
  start(edit self, bytes: [u8], place: Place, seen: Size) -> Size
    require seen <= place.size <= bytes.size

  // Does a little more of the piece. Once it's all done, returns the number of items that it had.
  // A fault's place is counted from the start of the piece, and all before it is in `output`.
  step(edit self, edit bytes: [u8], edit output: Output) -> Int? fails Fault
}
