// Reads an archive's records again, as marks or as codes. They were found to be sound when they
// were collected, but are held without the slack that the codec needs after them.
import masks { Lane64 }
import ./answers { Code, blank }
import ./archives { Record }
import ./batches { Batch, Plan, Reader }
import ./marks { batch_size }
import ./pieces { Place }
import ./records { Codec }
import ./shuffles
import ./tablets { byte_at, code_in }

// Marks the records a batch at a time, and visits each in order.
pub fn for_each_marked<E>(plan: Plan, all: [Record], visit: fn(Batch, Lane64) fails E) {
  var reader = Reader(plan), padded = List<u8>()
  for few in all.chunks(batch_size) {
    pad(few, edit padded)
    _ = reader.start(padded, Place { offset: 0, size: padded.size - records.slack, is_last: true })
    _ = reader.next_batch(padded) catch _ { panic_as_unsound() }
    for person in 0..few.size { visit(reader.batch, person) }
  }
}

// Expands one record at a time, without marking it.
pub type RowReader {
  pub readonly codec: read Codec,
  pub readonly row: List<Code>,  // the latest record's codes
  edition_row: List<Code>,       // scratch space
  padded: List<u8> = [],         // scratch space
}

pub fn RowReader.new(codec: Codec) -> RowReader {
  claim result.codec == codec

  row = shuffles.blank_rows(1, codec.row_size)
  RowReader { codec, row, edition_row: row }
}

pub inline fn RowReader.expand(edit self, record: Record) {
  claim @codec == old @codec
  claim every question in 0..@codec.survey.questions.size {
    @row[question] == stored_in(@codec, record, question)
  }

  index = @codec.edition_index(records.read_header(record).edition) else panic_as_unsound()
  pad([record], edit @padded)
  proof padding_changes_no_code(record, @padded, @codec.items(index).size)
  _ = @codec.spread(index, @padded, edit @edition_row)
  @codec.align(index, @edition_row, edit @row)
}

// Fills `padded` with the records, and then the slack.
inline fn pad(few: [Record], edit padded: List<u8>) {
  claim padded == few.flat_map(record => record) + List.filled(records.slack, u8(0))

  padded.clear()
  for record in few { padded.extend(record) }
  padded.grow_by(records.slack, 0)
}

fn panic_as_unsound() -> never { panic("an archive's records are sound") }

// What a record stores for a question of the full form.
pub spec fn stored_in(codec: Codec, record: Record, question: Int) -> Int {
  items = codec.items(codec.edition_of(record))
  place = items.find_where(item => item.question == question) else return blank
  code_in(record, items.size, place)
}

proof fn padding_changes_no_code(record: [u8], padded: [u8], count: Size) {
  require every at: Int { byte_at(padded, at) == byte_at(record, at) }

  claim every place in 0..count {
    code_in(padded, count, place) == code_in(record, count, place)
  }
}
