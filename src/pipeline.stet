// Runs a job over one input on every core, and prints its output in order.
//
// Each core takes the next piece, reads it, works on it and prints it, so the bytes stay in its own
// cache. Two things go from piece to piece in order: the baton, which has the start of an item that
// the last piece cut in two, and the turn to print.
import cores
import io
import tasks
import ./chunks
import ./failures { Failure, unreadable, unwritable }
import ./inputs { Fresh, Input, Source, Stream }
import ./outputs { Output }
import ./pieces { Fault, Job, Place, Sizes }

pub fn print(bytes: [u8]) {
  io.write_stdout(bytes) catch e { fail unwritable(e) }
}

// A piece with more output than this waits for its turn, and prints it in parts.
const most_held_bytes = 1 << 20

// Returns what each core's job comes to, or fails at the input's first fault, once all that came
// before it is printed. It also fails if the input is a regular file that has changed by then.
pub fn run<J: Job, R: Copy + Owned>(
  source: Source,
  sizes: Sizes,
  new_job: concurrent fn() -> J,
  outcome: concurrent fn(take J) -> R,
  describe: fn(Fault) -> Text,
) -> List<R> {
  (input, stream) = source.open(sizes.piece) catch e { fail unreadable(e) }
  core_count = input.core_count(sizes.piece)
  with Turns = Relay(stream, core_count) {
    outcomes = cores.map(List.filled_by(core_count, core => Size(core)), core => {
      var job = new_job(), worker = Worker(core, sizes)
      worker.run(input, edit job) catch Stopped(_) {}
      outcome(job)
    }) catch e {
      match e {
        Failure(failure) => fail failure
        io.Error(problem) => fail input.failed_read(problem)
        Fault(fault) => {
          input.refuse_if_changed()
          fail Failure.bad_input("{input.name}: {describe(fault)}")
        }
      }
    }

    input.refuse_if_changed()
    outcomes
  }
}

// Another core has failed.
type Stopped {}

// The buffer has room for what the baton brings, then for a piece, and then the slack.
type Worker { core: Size, sizes: Sizes, buffer: List<u8>, output: Output }

fn Worker.new(core: Size, sizes: Sizes) -> Worker {
  buffer = List.filled(headroom(sizes) + sizes.piece + sizes.slack, u8(0))
  Worker { core, sizes, buffer, output: Output() }
}

fn headroom(sizes: Sizes) -> Size { (sizes.piece / 32).round_up(64) }

fn Worker.run<J: Job>(edit self, input: Input, edit job: J) {
  loop {
    index = Turns.next_index()
    (baton, fresh) = @read(index, input) catch io.Error(e) {
      wait_for_turn(index)
      fail e
    }

    if baton.is_over {
      pass_baton(baton)
      return
    }

    @work(baton, fresh, edit job)
  }
}

// A large file's piece is read before the baton comes. Any other has to wait for its stream.
fn Worker.read(edit self, index: Int, input: Input) -> (Baton, Fresh) {
  edit room = @buffer[headroom(@sizes)..][..@sizes.piece]
  if input.read_piece(index, edit room) is some(fresh) { return (take_baton(index), fresh) }

  var baton = take_baton(index)
  if baton.is_over { return (baton, Fresh { size: 0, is_last: true }) }
  fresh = baton.stream.read_piece(edit room)
  (baton, fresh)
}

fn Worker.work<J: Job>(edit self, take baton: Baton, fresh: Fresh, edit job: J) {
  var next = baton, joined = List<u8>()
  (index, seen, start) = (next.index, next.rest.size, headroom(@sizes))
  place = Place { offset: next.offset, size: seen + fresh.size, is_last: fresh.is_last }
  is_long = seen > start
  if is_long {
    joined = next.rest.take()
    joined.extend(@buffer[start..start + fresh.size + @sizes.slack])
  } else {
    @buffer[start - seen..start].copy_from(next.rest)
  }

  edit bytes = if is_long { joined[..] } else { @buffer[start - seen..] }
  used = job.start(bytes, place, seen)
  next.offset += used
  next.is_over = place.is_last
  if is_long and used == 0 and not place.is_last {
    // An item that spans many pieces isn't copied for each of them.
    joined.truncate(place.size)
    next.rest = joined
    pass_baton(next)
    return finish(@core, index, 0, edit @output)
  }

  next.rest.clear()
  next.rest.extend(bytes[used..place.size])
  pass_baton(next)

  loop {
    done = job.step(edit bytes, edit @output) catch fault {
      print_in_turn(index, edit @output)
      item_number = Turns.items_printed() + fault.item_number
      fail Fault { ..fault, item_number, offset: place.offset + fault.offset }
    }

    if done is some(items) { return finish(@core, index, items, edit @output) }
    if @output.size > most_held_bytes { print_in_turn(index, edit @output) }
  }
}

const baton_passed = tasks.Notify.new()
const turn_ended = tasks.Notify.new()

fn wait_until(change: tasks.Notify, is_ready: nonblocking fn() -> Bool) {
  if not change.wait_until(is_ready) { fail Stopped {} }
}

fn take_baton(index: Int) -> Baton {
  wait_until(baton_passed, () => Turns.has_baton_for(index))
  Turns.take_baton()
}

fn pass_baton(take baton: Baton) {
  Turns.pass_baton(baton)
  baton_passed.wake_all()
}

fn wait_for_turn(index: Int) { wait_until(turn_ended, () => Turns.is_turn_of(index)) }

fn print_in_turn(index: Int, edit output: Output) {
  wait_for_turn(index)
  chunks.flush(edit output, print)
}

// A core whose turn hasn't come parks its output and goes on. Whichever core ends the turn before
// then prints it, so a slow reader of the output is never kept waiting for a core to wake.
fn finish(core: Size, index: Int, items: Int, edit output: Output) {
  wait_until(turn_ended, () => Turns.is_turn_of(index) or Turns.can_park(core))
  if Turns.park(core, index, items, edit output) { return }

  chunks.flush(edit output, print)
  var next = Turns.end_turn(items, none)
  loop {
    turn_ended.wake_all()
    parked = take next else return
    print(parked.output.bytes())
    next = Turns.end_turn(parked.items, parked)
  }
}

// `rest` is the input from `offset` up to the piece `index`.
type Baton {
  index: Int = 0,
  offset: Int = 0,
  rest: List<u8> = [],
  is_over: Bool = false,
  stream: Stream,
}

type Parked { core: Size, index: Int, items: Int, output: Output }

locked port Turns = Relay

port type Relay {
  pieces_started: Int = 0,
  baton: Baton?,
  pieces_printed: Int = 0,
  items: Int = 0,  // in those pieces
  parked: List<Parked> = [],
  spares: List<Output?>,  // Each core has a second buffer, which is here unless it's parked.
}

fn Relay.new(take stream: Stream, core_count: Size) -> Relay {
  Relay { baton: Baton { stream }, spares: List.filled_by(core_count, _ => some(Output())) }
}

internal fn Relay.next_index(edit self) -> Int {
  @pieces_started += 1
  @pieces_started - 1
}

internal fn Relay.has_baton_for(self, index: Int) -> Bool { @baton?.index == index }

internal fn Relay.take_baton(edit self) -> Baton {
  @baton.take() else panic("only the core that it's for takes the baton")
}

internal fn Relay.pass_baton(edit self, take baton: Baton) {
  var next = baton
  next.index += 1
  @baton = next
}

internal fn Relay.is_turn_of(self, index: Int) -> Bool { @pieces_printed == index }

internal fn Relay.items_printed(self) -> Int { @items }

internal fn Relay.can_park(self, core: Size) -> Bool { @spares[core] is not none }

// Swaps the output for the core's spare buffer. Returns false instead if its turn has come.
internal fn Relay.park(edit self, core: Size, index: Int, items: Int, edit output: Output) -> Bool {
  if @is_turn_of(index) { return false }
  spare = @spares[core].take() else panic("a core waits until it can park")
  @parked.push(Parked { core, index, items, output: replace(edit output, spare) })
  true
}

// If the next piece is parked, returns it, and the caller has its turn too.
internal fn Relay.end_turn(edit self, items: Int, take printed: Parked?) -> Parked? {
  if take printed is some(parked) {
    var spare = take parked.output
    spare.clear()
    @spares[parked.core] = spare
  }

  @pieces_printed += 1
  @items += items
  @parked.swap_remove(try @parked.find_where(parked => parked.index == @pieces_printed))
}
