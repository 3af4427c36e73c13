// Prints a long list a chunk at a time, from the buffer that its items are written to.
import ./outputs { Output }

// Text is the quicker one for interpolated lines, and Output for whole words and vectors.
pub trait Buffer {
  held(self) -> [u8]
  empty(edit self)
}

pub Text is Buffer {
  fn held(self) -> [u8] { @bytes }
  fn empty(edit self) { @clear() }
}

pub Output is Buffer {
  fn held(self) -> [u8] { @bytes() }
  fn empty(edit self) { @clear() }
}

const chunk_bytes = 1 << 16

// Call this after each item, and `flush` after the last.
pub inline fn flush_if_full<B: Buffer, E>(edit buffer: B, print: fn([u8]) fails E) {
  if buffer.held().size >= chunk_bytes { flush(edit buffer, print) }
}

pub inline fn flush<B: Buffer, E>(edit buffer: B, print: fn([u8]) fails E) {
  print(buffer.held())
  buffer.empty()
}
