// Converts between a tablet's records and rows, which have a code for every question of the full
// form. A record has these parts, and its numbers are little-endian:
//
//   4 bytes   the household
//   2 bytes   the person's number in the household
//   2 bytes   the edition of the form
//   the mask  a bit for each question on that edition, lowest first, padded with zeros to a byte
//   the rest  2 bytes for each bit that's set: an answer, or 65535 for a refusal
import ./answers { blank }
import ./questionnaire { Edition, Questionnaire }
import ./shuffles { Alignment, Group, group_size }

const header_bytes = 8
const code_bytes = 2
const group_bytes = group_size * code_bytes

// Whose record it is, and which form they were interviewed with.
pub data Header { household: u32, person: u16, edition: u16 }

pub type BadRecord =
  | unknown_edition(u16)
  | spare_bit_set
  | reserved_code
  | cut_short
  | not_on_form(question: Text)

pub fn BadRecord.message(self) -> Text {
  match self {
    :unknown_edition(number) => "the questionnaire has no edition {number}"
    :spare_bit_set => "the mask has a bit for a question past the end of the form"
    :reserved_code => "the reserved code {blank} is stored as an answer"
    :cut_short => "the input ends in the middle of the record"
    :not_on_form(question) => "{question} is answered, but isn't on this edition of the form"
  }
}

// How one edition's records are laid out.
type Layout {
  mask_bytes: Size,
  spare_bits: u8,  // the bits of the mask's last byte that stand for no question
  to_full_form: Alignment,
  from_full_form: Alignment,
  absent: List<(Size, Text)>,  // the index and name of each question that the edition lacks
}

fn Layout.new(survey: Questionnaire, edition: Edition) -> Layout {
  places = List.filled_by(edition.items.size, at => (Size(at), edition.items[at].question))
  on_form = Set.of(edition.items.map(item => item.question))
  var absent = List<(Size, Text)>()
  for index, question in survey.questions {
    if not on_form.has(index) { absent.push((index, question.name)) }
  }

  used_bits = edition.items.size % 8
  Layout {
    mask_bytes: shuffles.groups_for(edition.items.size),
    spare_bits: if used_bits == 0 { 0 } else { u8(0xff) <<% used_bits },
    to_full_form: Alignment(places),
    from_full_form: Alignment(places.map(((on_edition, on_full)) => (on_full, on_edition))),
    absent,
  }
}

pub type Codec { layouts: List<Layout?> }  // by the edition's number

pub fn Codec.new(survey: Questionnaire) -> Codec {
  var layouts = List<Layout?>()
  for edition in survey.editions {
    while layouts.size <= edition.number { layouts.push(none) }
    layouts[edition.number] = Layout(survey, edition)
  }

  Codec { layouts }
}

// No record is longer than this.
pub fn Codec.largest_record(self) -> Size {
  groups = @layouts.map(layout => layout?.mask_bytes else 0).max() else 0
  header_bytes + groups * (1 + group_bytes)
}

// Adds the offset of each record to `starts`, up to one that's incomplete or whose size can't be
// told, and returns where the last ends.
pub fn Codec.find_records(self, bytes: [u8], edit starts: List<Size>) -> Size {
  var at: Size = 0
  while bytes.le16(at + 6) is some(edition) {
    layout = find_layout(@layouts, edition) catch _ { break }
    masks = bytes.slice(at + header_bytes, at + header_bytes + layout.mask_bytes) else break
    end = at + header_bytes + masks.size + code_bytes * masks.sum(mask => mask.count_ones())
    if end > bytes.size { break }
    starts.push(at)
    at = end
  }

  at
}

fn find_layout(layouts: [Layout?], edition: u16) -> read Layout {
  if edition < layouts.size and layouts[edition] is some(layout) { return layout }
  fail BadRecord.unknown_edition(edition)
}

// Expands the record at the start of `bytes` into `row`, and returns its header and its size.
// Returns none if more bytes are needed. `edition_row` is scratch space.
pub simd fn Codec.expand(
  self,
  bytes: [u8],
  edit edition_row: [Group],
  edit row: [Group],
) -> (Header, Size)? {
  if bytes.size < header_bytes { return none }
  header = Header {
    household: bytes.load_le32(0),
    person: bytes.load_le16(4),
    edition: bytes.load_le16(6),
  }

  layout = find_layout(@layouts, header.edition)
  masks = try bytes.slice(header_bytes, header_bytes + layout.mask_bytes)
  if masks.last() is some(last) and last & layout.spare_bits != 0 { fail BadRecord.spare_bit_set }

  var end: Size = header_bytes + masks.size
  for index, mask in masks {
    group = shuffles.spread(load_group(bytes[end..]), mask)
    end += code_bytes * mask.count_ones()
    if end > bytes.size { return none }

    // A stored code that looked blank would be lost when the record was squeezed.
    if shuffles.mask_of(group) != mask { fail BadRecord.reserved_code }
    edition_row[index] = group
  }

  layout.to_full_form.apply(edition_row, edit row)
  (header, end)
}

// Loads a whole vector, whose last lanes may come from the next record. `spread` drops those.
inline fn load_group(bytes: [u8]) -> Group {
  var group = shuffles.blank_group
  if bytes.size >= group_bytes {
    for lane in 0..group_size { group[lane] = bytes.load_le16(code_bytes * lane) }
    group
  } else {
    load_short_group(bytes)
  }
}

fn load_short_group(bytes: [u8]) -> Group {
  require bytes.size < group_bytes

  var group = shuffles.blank_group
  for lane in 0..bytes.size / code_bytes { group[lane] = bytes.load_le16(code_bytes * lane) }
  group
}

// Appends the record that a tablet would store for this row. If it fails, it appends nothing.
pub simd fn Codec.squeeze(
  self,
  header: Header,
  row: [Group],
  edit edition_row: [Group],
  edit output: List<u8>,
) {
  layout = find_layout(@layouts, header.edition)
  for (question, name) in layout.absent {
    if row[question / group_size][question % group_size] != blank {
      fail BadRecord.not_on_form(name)
    }
  }

  layout.from_full_form.apply(row, edit edition_row[..layout.mask_bytes])
  output.put_le32(header.household)
  output.put_le16(header.person)
  output.put_le16(header.edition)

  // Each group is stored as a whole vector, and the next one overwrites its blank lanes.
  masks_start = output.size
  var end: Size = masks_start + layout.mask_bytes
  output.grow_to(end + layout.mask_bytes * group_bytes, 0)
  for index, group in edition_row[..layout.mask_bytes] {
    mask = shuffles.mask_of(group)
    output[masks_start + index] = mask
    store_group(shuffles.pack(group, mask), edit output[end..end + group_bytes])
    end += code_bytes * mask.count_ones()
  }

  output.truncate(end)
}

inline fn store_group(group: Group, edit bytes: [u8]) {
  require bytes.size == group_bytes

  for lane in 0..group_size { bytes.store_le16(code_bytes * lane, group[lane]) }
}
