// A buffer for what a command prints. Writers store whole words and vectors in the room past its
// end, and then keep only as many bytes as they meant.

pub type Output { storage: List<u8> = [], pub readonly size: Size = 0 } where size <= storage.size

pub fn Output.new() -> Output { Output {} }

pub inline fn Output.bytes(self) -> [u8] { @storage[..@size] }

pub fn Output.clear(edit self) { @size = 0 }

// Lends `write` the next `room` bytes, and keeps the number of them that it returns.
pub inline fn Output.write(edit self, room: Size, write: fn(edit [u8]) -> Size) {
  if @storage.size - @size < room { @grow(room) }
  written = write(edit @storage[@size..@size + room])
  @size += written
}

pub fn Output.add(edit self, bytes: [u8]) {
  @write(bytes.size, (edit room) => {
    room.copy_from(bytes)
    bytes.size
  })
}

// Space that's only reserved takes no memory, whereas the smaller lists that growing leaves do.
const reserved_bytes = 1 << 20

fn Output.grow(edit self, room: Size) {
  if @storage.is_empty() { @storage.reserve_exact(reserved_bytes) }
  @storage.grow_to((@size + room).round_up(4096), 0)
}
