// A short text that's written with a single vector store.
import ./shuffles

pub const room = 32

pub data Phrase { bytes: [u8; room] = [0; room], size: Length = 0 }

pub type Length = u8 where it <= room

pub spec fn Phrase.text(self) -> [u8] { @bytes[..@size] }

pub fn Phrase.new(text: [u8]) -> Phrase {
  require text.size <= room
  claim result.text() == text

  var phrase = Phrase { size: Length(text.size) }
  phrase.bytes[..text.size].copy_from(text)
  phrase
}

// Writes it at `at`, and returns where it ends. It leaves junk after that.
pub inline fn Phrase.write(self, edit text: [u8], at: Size) -> Size {
  claim result <= text.size and text[..result] == (old text)[..at] + @text()

  shuffles.store(@bytes, edit text, at)
  at + @size
}
