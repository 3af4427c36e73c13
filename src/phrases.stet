// A short text that's written with a single vector store.
import ./shuffles

pub const room = 32

pub data Phrase { bytes: [u8; room] = [0; room], size: u8 = 0 }

pub fn Phrase.new(text: [u8]) -> Phrase {
  require text.size <= room
  claim result.size == text.size and result.bytes[..text.size] == text

  var phrase = Phrase { size: u8(text.size) }
  phrase.bytes[..text.size].copy_from(text)
  phrase
}

// Writes it at `at`, and returns where it ends. It leaves junk after that.
pub inline fn Phrase.write(self, edit text: [u8], at: Size) -> Size {
  shuffles.store(@bytes, edit text, at)
  at + @size
}
