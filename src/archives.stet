// Holds records in memory, for the commands that can't write anything until they've read them all.
import ./batches { Batch, Plan, Reader }
import ./bits { SetBits, low_bits }
import ./marks { People }
import ./outputs { Output }
import ./pieces { Job, Place }
import ./records

// A record's bytes, as they were read. It's known to be sound.
pub type Record = [u8]

// Tells people apart, and orders them by household and then by their number in it.
pub fn person_key(record: Record) -> Int {
  header = records.read_header(record)
  Int(header.household) * 65_536 + header.person
}

pub proof fn keys_keep_people_apart(first: Record, second: Record) {
  require first.size >= 8, second.size >= 8

  spec (one, other) = (records.read_header(first), records.read_header(second))
  claim (person_key(first) == person_key(second))
    == (one.household == other.household and one.person == other.person)
}

// Which records to hold.
pub type Selection = every_record | owing

fn Selection.people_in(self, batch: Batch) -> People {
  match self {
    :every_record => low_bits(batch.headers.size)
    :owing => {
      var people: People = 0
      for each in batch.marks { people |= each.owed() }
      people
    }
  }
}

// The records that were selected from the piece at `offset` in an input.
pub type Bundle { offset: Int, bytes: List<u8> = [], ends: List<Size> = [] }

pub type Archive { bundles: List<Bundle> = [] }

pub fn Archive.new() -> Archive { Archive {} }

// Adds what the cores collected from one input.
pub fn Archive.add(edit self, take by_core: List<List<Bundle>>) {
  first = @bundles.size
  for bundles in take by_core { @bundles.append(bundles) }
  @bundles[first..].sort_by(bundle => bundle.offset)
}

// Returns them in the order of the input.
pub fn Archive.records(self) -> List<Record> {
  var all = List<Record>()
  all.reserve_exact(@bundles.sum(bundle => bundle.ends.size))
  for bundle in @bundles {
    var start: Size = 0
    for end in bundle.ends {
      all.push(bundle.bytes[start..end])
      start = end
    }
  }

  all
}

// Reads records as `check` does, and prints nothing.
pub type Collector {
  reader: Reader,
  selection: Selection,
  current: Bundle = Bundle { offset: 0 },
  bundles: List<Bundle> = [],
}

pub fn Collector.new(plan: Plan, selection: Selection) -> Collector {
  Collector { reader: Reader(plan), selection }
}

pub fn Collector.into_bundles(take self) -> List<Bundle> { take @bundles }

pub Collector is Job {
  fn start(edit self, bytes: [u8], place: Place, _seen: Size) -> Size {
    @current.offset = place.offset
    @current.bytes.clear()
    @current.ends.clear()
    @reader.start(bytes, place)
  }

  fn step(edit self, edit bytes: [u8], edit _output: Output) -> Int? {
    if @reader.next_batch(bytes) is some(count) {
      // A copy has no spare room, unlike the lists that grew.
      @bundles.push(copy @current)
      return count
    }

    selected = SetBits { left: @selection.people_in(@reader.batch) }
    for person in selected {
      @current.bytes.extend(@reader.record(bytes, person))
      @current.ends.push(@current.bytes.size)
    }

    none
  }
}
