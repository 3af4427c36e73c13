// Opens and reads a command's inputs, and refuses a file that's also the output or that changes.
import cores
import io
import tasks
import ./failures { Failure, unreadable }

// An input as the command line gives it.
pub type Source = named(Path) | standard_input

fn Source.name(self) -> Text {
  match self {
    :named(path) => path.display()
    :standard_input => "standard input"
  }
}

// Returns none unless it's a regular file that can be looked up. A named input's trouble is
// reported when it's opened, and the standard streams work on a system that has no paths for them.
fn Source.look_up(self) -> io.Stat? {
  path: Path = match self {
    :named(named) => named
    :standard_input => "/dev/stdin"
  }

  stat = try (io.stat(path) catch _ { none })
  if stat.kind is :file { stat } else { none }
}

// Fails if standard output is a regular file that one of the sources leads to.
pub fn refuse_output_among(sources: [Source]) {
  output = Source.named("/dev/stdout").look_up() else return
  for source in sources {
    if source.look_up() is some(input) and input.is_same_file(output) {
      fail Failure.bad_input(
        "{source.name()}: it's also the output, so it may have been emptied. Write to a new file"
      )
    }
  }
}

// An input that's open.
pub type Input { pub readonly name: Text, kind: Kind }

// The first three are regular files, which are watched for changes from how they were `at_start`.
// A standard input that can be opened as a file is treated like a named one.
type Kind =
  // The cores read it side by side, up to the size that it had.
  | large_file(file: io.File, at_start: io.Stat, size: Size)
  // It fits in a piece, or doesn't know its size, as in /proc and /sys. One core reads it in order.
  | small_file(file: io.File, at_start: io.Stat)
  // A standard input that can't be opened, since it was partly read or is open for writing too.
  | unopened_file(at_start: io.Stat)
  // A pipe or a device that was opened by name. Its stream only works while the file is open.
  | named_pipe(file: io.File)
  // Any other standard input, such as a pipe or a terminal.
  | standard_pipe

// Reads an input in order, as every kind can be read. Only one core can have it at a time.
pub type Stream { reader: io.Reader }

// `piece` is the number of bytes that will be read at a time.
pub fn Source.open(self, piece: Size) -> (Input, Stream) {
  opened: io.File? = match self {
    :named(path) => io.open(path)
    :standard_input => io.open_stdin()
  }

  file = take opened else {
    kind: Kind = if @look_up() is some(stat) { :unopened_file(stat) } else { :standard_pipe }
    return (Input { name: @name(), kind }, Stream { reader: io.stdin() })
  }

  (name, stat, reader) = (copy file.name, file.stat(), file.reader())
  kind: Kind = if stat.kind is not :file {
    :named_pipe(file)
  } else if reader.size() is some(size) and size > piece {
    :large_file(file, stat, size)
  } else {
    :small_file(file, stat)
  }

  (Input { name, kind }, Stream { reader })
}

// How many cores it can keep busy.
pub fn Input.core_count(self, piece: Size) -> Size {
  match @kind {
    :large_file(_, _, size) => min(cores.count(), size / piece)
    :small_file(_, _) => 1
    :unopened_file(_) | :named_pipe(_) | :standard_pipe => cores.count()
  }
}

// How many bytes were read, and whether the input ends with them.
pub data Fresh { size: Size, is_last: Bool }

// Reads a large file's piece, whatever the other cores are doing. Returns none for the other kinds,
// whose pieces come from the stream.
pub fn Input.read_piece(self, index: Int, edit room: [u8]) -> Fresh? {
  :large_file(file, _, file_size) = @kind else return none
  at = index * room.size
  if at >= file_size { return Fresh { size: 0, is_last: true } }
  size = min(room.size, file_size - at)
  if file.read_at(at, edit room[..size]) < size { fail file.error(:changed) }
  Fresh { size, is_last: at + size == file_size }
}

// A stream's piece ends at a pause, so that a fault is reported even if no more input comes.
const longest_pause = 10ms

pub fn Stream.read_piece(edit self, edit room: [u8]) -> Fresh {
  var size: Size = 0
  while size < room.size {
    patience = if size == 0 { forever } else { longest_pause }
    available = tasks.limit_waits(patience, () => @reader.fill(1)) catch e {
      // What has come is used first. After a real failure, the next read fails in the same way.
      if size > 0 { break }
      fail e
    }

    if available == 0 { return Fresh { size, is_last: true } }
    taken = min(available, room.size - size)
    room[size..size + taken].copy_from(@reader.buffered()[..taken])
    @reader.skip(taken)
    size += taken
  }

  Fresh { size, is_last: false }
}

// This goes by the open file and not its name, which `mv` may give to another.
pub fn Input.refuse_if_changed(self) {
  (earlier, now): (io.Stat, io.Stat?) = match @kind {
    :large_file(file, at_start, _) | :small_file(file, at_start) => {
      (at_start, file.stat() catch e { fail unreadable(e) })
    }
    :unopened_file(at_start) => (at_start, Source.standard_input.look_up())
    :named_pipe(_) | :standard_pipe => return
  }

  if now?.size != earlier.size or now?.modified != earlier.modified { fail @changed() }
}

// A reader calls a regular file busy if it has shrunk.
pub fn Input.failed_read(self, problem: io.Error) -> Failure {
  is_watched = @kind is not :named_pipe(_) | :standard_pipe
  if is_watched and problem.reason is :changed | :busy { @changed() } else { unreadable(problem) }
}

fn Input.changed(self) -> Failure { :bad_input("{@name}: it changed while it was being read") }
