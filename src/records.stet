// Converts between a tablet's records and rows, which have a code for every question of the full
// form. A record has these parts, and its numbers are little-endian:
//
//   4 bytes   the household
//   2 bytes   the person's number in the household
//   2 bytes   the edition of the form
//   the mask  a bit for each question on that edition, lowest first, padded with zeros to a byte
//   the rest  2 bytes for each bit that's set: an answer, or 65535 for a refusal
part proofs/records

import masks
import ./answers { Code, blank }
import ./bits { low_bits }
import ./outputs { Output }
import ./questionnaire { Edition, Item, Questionnaire, asks, is_askable }
import ./shuffles { Alignment, group_bytes, group_size }
import ./tablets {
  are_records, code_in, has_clean_mask, is_stored, number_at, spans, stored_before,
}

const header_bytes = 8
const code_bytes = 2
const word_code_bytes = 8 * group_bytes  // the most that 64 bits of a mask can stand for

// Whose record it is, and which form they were interviewed with.
pub data Header { household: u32, person: u16, edition: u16 }

pub type BadRecord =
  | unknown_edition(u16)
  | spare_bit_set
  | reserved_code
  | cut_short
  | not_on_form(question: Text)

pub fn BadRecord.message(self) -> Text {
  match self {
    :unknown_edition(number) => "the questionnaire has no edition {number}"
    :spare_bit_set => "the mask has a bit for a question past the end of the form"
    :reserved_code => "the reserved code {blank} is stored as an answer"
    :cut_short => "the input ends in the middle of the record"
    :not_on_form(question) => "{question} is answered, but isn't on this edition of the form"
  }
}

// How one edition's records are laid out.
type Layout {
  mask_bytes: Size,
  words_before_last: Size,  // when the mask is read 64 bits at a time
  used_bits: u64,           // of that last word
  spare_bits: u64,          // of that word too: they're in the mask, but stand for no question
  to_full_form: Alignment,
  from_full_form: Alignment,
  absent: List<(Size, Text)>,  // the index and name of each question that the edition lacks
}

// Whether it's the layout of a form with these items.
spec fn Layout.fits(self, items: [Item], question_count: Int) -> Bool {
  @has_mask_for(items.size)
    and leads_to_full_form(@to_full_form.sources, items, question_count)
    and leads_to_edition(@from_full_form.sources, items)
    and lists_absent(@absent, items, question_count)
}

spec fn Layout.has_mask_for(self, count: Int) -> Bool {
  @mask_bytes == (count + 7) / 8
    and @words_before_last == max(count - 1, 0) / 64
    and every bit in 0..64 {
      has_bit(@used_bits, bit) == (64 * @words_before_last + bit < count)
        and has_bit(@spare_bits, bit) == (count <= 64 * @words_before_last + bit < 8 * @mask_bytes)
    }
}

spec fn leads_to_full_form(sources: [Size?], items: [Item], question_count: Int) -> Bool {
  sources.size == question_count
    and (every place, item in items {
      item.question < sources.size and sources[item.question] == place
    })
    and every question, source in sources { source is none or asks(items, items.size, question) }
}

spec fn leads_to_edition(sources: [Size?], items: [Item]) -> Bool {
  sources.size == (max(items.size - 1, 0) / 64 + 1) * 64 and every place, source in sources {
    if place < items.size { source == items[place].question } else { source is none }
  }
}

pub spec fn lists_absent(absent: [(Size, Text)], items: [Item], question_count: Int) -> Bool {
  (every each in absent {
    each.0 < question_count and not asks(items, items.size, each.0)
  })
    and every question in 0..question_count {
      asks(items, items.size, question) or any each in absent { each.0 == question }
    }
}

fn Layout.new(survey: Questionnaire, edition: Edition) -> Layout {
  proved require is_askable(edition.items, survey.questions.size)
  claim result.fits(edition.items, survey.questions.size)

  mask_bytes = shuffles.groups_for(edition.items.size)
  var on_edition = List<Size?>.filled(survey.questions.size, none)
  var on_full_form = List<Size?>.filled(shuffles.row_size(edition.items.size), none)
  for place, item in edition.items {
    invariant leads_to_full_form(on_edition, edition.items[..place], survey.questions.size)

    on_edition[item.question] = place
    on_full_form[place] = item.question
  }

  var absent = List<(Size, Text)>()
  for index, question in survey.questions {
    if on_edition[index] is none { absent.push((index, question.name)) }
  }

  words_before_last = max(mask_bytes - 1, 0) / 8
  used_bits = low_bits(edition.items.size - 64 * words_before_last)
  Layout {
    mask_bytes,
    words_before_last,
    used_bits,
    spare_bits: low_bits(8 * mask_bytes - 64 * words_before_last) & ~used_bits,
    to_full_form: Alignment(on_edition),
    from_full_form: Alignment(on_full_form),
    absent,
  }
}

// Records are read a word or a vector at a time, so this many bytes have to follow them.
pub const slack = word_code_bytes

pub type Codec {
  layouts: List<Layout>,
  // By an edition's number, its place in the questionnaire and in `layouts`.
  edition_indexes: List<u16?>,
  pub readonly row_size: Size,
  pub readonly largest_record: Size,
  pub readonly survey: ProofOnly<Questionnaire>,
}
  claim @layouts.size == @survey.editions.size and every index, layout in @layouts {
    layout.fits(@survey.editions[index].items, @survey.questions.size)
  }
  claim are_indexed(@survey.editions, @edition_indexes)
  claim @row_size == (max(@survey.questions.size, 1) + 63) / 64 * 64

spec fn are_indexed(editions: [Edition], indexes: [u16?]) -> Bool {
  (every index, edition in editions {
    edition.number < indexes.size and indexes[edition.number] is some(found) and found == index
  })
    and every number, found in indexes {
      if found is some(index) { index < editions.size and editions[index].number == number }
    }
}

pub fn Codec.new(survey: Questionnaire) -> Codec {
  claim result.survey == survey

  var edition_indexes = List<u16?>()
  for index, edition in survey.editions {
    edition_indexes.grow_to(Int(edition.number) + 1, none)
    edition_indexes[edition.number] = u16(index)
  }

  Codec {
    layouts: survey.editions.map(edition => Layout(survey, edition)),
    edition_indexes,
    row_size: shuffles.row_size(survey.questions.size),
    largest_record: header_bytes + shuffles.groups_for(survey.questions.size) * (1 + group_bytes),
    survey: proof_only(survey),
  }
}

pub inline fn Codec.edition_index(self, edition: u16) -> u16? {
  claim result == @survey.editions.find_where(each => each.number == edition)

  try @edition_indexes.get(edition)
}

// The place of a record's edition in the questionnaire, or -1.
pub spec fn Codec.edition_of(self, record: [u8]) -> Int {
  @survey.editions.find_where(each => each.number == number_at(record, 6)) else -1
}

// Whether a row has each of a record's codes under its own question, and is blank elsewhere.
pub spec fn Codec.is_row_of(self, record: [u8], row: [Code]) -> Bool {
  items = @items(@edition_of(record))
  @edition_of(record) >= 0
    and (every place, item in items {
      item.question < row.size and row[item.question] == code_in(record, items.size, place)
    })
    and every question, code in row { asks(items, items.size, question) or code == blank }
}

pub spec fn Codec.items(self, edition_index: Int) -> [Item] {
  @survey.editions.get(edition_index)?.items else []
}

// Whether a row is blank under every question that the edition lacks.
pub spec fn Codec.has_only_asked(self, edition_index: Int, row: [Code]) -> Bool {
  items = @items(edition_index)
  every question in 0..@survey.questions.size {
    asks(items, items.size, question) or (question < row.size and row[question] == blank)
  }
}

// The index and name of each question that an edition lacks.
pub fn Codec.absent_questions(self, edition_index: Size) -> [(Size, Text)] {
  claim lists_absent(result, @items(edition_index), @survey.questions.size)

  @layouts[edition_index].absent
}

inline fn Codec.layout(self, edition: u16) -> read Layout {
  @layouts[@edition_index(edition) else fail BadRecord.unknown_edition(edition)]
}

// Adds the offset of each record in the first `size` bytes to `starts`, and returns where the last
// ends. It stops at one that's incomplete or has a bad header or mask.
//
// No other core can look for records meanwhile, so each waits for as few loads as it can. The inner
// loop spares a household's later records from waiting for their layout.
pub simd fn Codec.find_records(self, bytes: [u8], size: Size, edit starts: List<Size>) -> Size {
  require size + slack <= bytes.size
  proved require starts.is_empty()
  claim result <= size and are_records(@survey.editions, bytes, starts, result)

  // It never stops short of a record that it could have taken.
  claim every end in 0..size + 1 { not spans(@survey.editions, bytes, result, end) }

  var at: Size = 0
  while at + header_bytes <= size {
    invariant at <= size and are_records(@survey.editions, bytes, starts, at)

    edition = bytes.load_le16(at + 6)
    layout = @layouts[@edition_index(edition) else break]
    while bytes.load_le16(at + 6) == edition {
      spec record = bytes[at..]
      spec count = @items(@edition_indexes[edition] else 0).size
      prove every end in 0..size + 1 {
        spans(@survey.editions, bytes, at, end)
          == (has_clean_mask(record, count) and end == at + tablets.record_size(record, count))
      }

      codes_start = at + header_bytes + layout.mask_bytes
      if codes_start > size { return at }
      bytes.prefetch(at + 1024)
      bytes.prefetch(at + 1088)

      var stored = 0, word_at = at + header_bytes
      for word in 0..layout.words_before_last {
        invariant word_at == at + header_bytes + 8 * word
          and stored == stored_before(record, 64 * word)

        proof word_is_counted(record, word, 64, u64.max_value())
        stored += bytes.load_le64(word_at).count_ones()
        word_at += 8
      }

      last = bytes.load_le64(word_at)
      proof last_word_is_read(layout, record, count, last)
      end = codes_start + code_bytes * (stored + (last & layout.used_bits).count_ones())
      if end > size or last & layout.spare_bits != 0 { return at }
      starts.push(at)
      at = end
    }
  }

  at
}

// Returns what's wrong with the record at the start of `bytes`, as far as it's there.
pub fn Codec.problem_with(self, bytes: [u8]) -> BadRecord? {
  layout = @layout(try bytes.le16(6)) catch problem { return problem }
  mask_bytes = try bytes.slice(header_bytes, header_bytes + layout.mask_bytes)
  if mask_bytes[8 * layout.words_before_last..].load_le64_padded() & layout.spare_bits != 0 {
    return :spare_bit_set
  }

  // A stored code that looked blank would be lost when the record was squeezed.
  var at = header_bytes + mask_bytes.size
  for mask in mask_bytes {
    codes = try bytes.slice(at, at + code_bytes * mask.count_ones())
    if codes.chunks(code_bytes).any(code => code.load_le16(0) == blank) { return :reserved_code }
    at += codes.size
  }

  none
}

pub inline fn read_header(record: [u8]) -> Header {
  claim tablets.has_header(record, result.household, result.person, result.edition)

  word = record.load_le64(0)
  Header { household: u32.wrap(word), person: u16.wrap(word >> 32), edition: u16(word >> 48) }
}

// The first half of expanding a record that `find_records` found. Spreads its codes into a row in
// its edition's order, and returns how many it has. A reserved code is spread like any other.
pub inline fn Codec.spread(
  self,
  edition_index: u16,
  record: [u8],
  edit edition_row: [Code],
) -> Size {
  spec count = @items(edition_index).size
  claim count <= edition_row.size
  claim every place in 0..count { edition_row[place] == code_in(record, count, place) }
  claim result == stored_before(record, count)

  layout = @layouts[edition_index]
  var codes = record[header_bytes + layout.mask_bytes..], stored: Size = 0
  for word in 0..=layout.words_before_last {
    // The codes of the words that are done have been used up, and are in their places.
    invariant stored == stored_before(record, 64 * word)
    invariant codes == record[header_bytes + layout.mask_bytes + 2 * stored..]
    invariant every place in 0..64 * word { edition_row[place] == code_in(record, count, place) }

    // The bytes past the end of the mask only fill places that no question has.
    mask_bytes = record[header_bytes + 8 * word..][..8]
    source = codes[..word_code_bytes]
    edit target = edition_row[64 * word..][..64]
    var taken: Size = 0
    for index in 0..8 {
      invariant stored + taken == stored_before(record, 64 * word + 8 * index)
      invariant every lane in 0..8 * index {
        target[lane] == code_in(record, count, 64 * word + lane)
      }

      proof byte_is_counted(record, 8 * word + index)
      packed = shuffles.load<group_bytes, u8>(source, code_bytes * taken)
      shuffles.store(shuffles.spread(packed, mask_bytes[index]), edit target, index * group_size)
      taken += mask_bytes[index].count_ones()
    }

    if word == layout.words_before_last {
      proof last_word_is_read(layout, record, count, mask_bytes.load_le64(0))
      return stored + (mask_bytes.load_le64(0) & layout.used_bits).count_ones()
    }

    codes = codes[code_bytes * taken..]
    stored += taken
  }

  stored
}

// The second half. It's quicker once the first half's stores have had time to land.
pub inline fn Codec.align(self, edition_index: u16, edition_row: [Code], edit row: [Code]) {
  // Every answer lands under its own question, and the questions that the edition lacks are blank.
  claim every place, item in @items(edition_index) { row[item.question] == edition_row[place] }
  claim @has_only_asked(edition_index, row)
  claim shuffles.keeps_padding(old row, row, @survey.questions.size)

  @layouts[edition_index].to_full_form.apply(edition_row, edit row)
}

// Appends the record that a tablet would store for this row. If it fails, it appends nothing.
pub inline fn Codec.squeeze(
  self,
  header: Header,
  row: [Code],
  edit edition_row: [Code],
  edit output: Output,
) {
  claim (old output).bytes().is_prefix_of(output.bytes())
  claim if fails { output.size == old output.size }

  // It only refuses an unknown edition, or an answer that the edition has no place for.
  claim succeeds == any index, edition in @survey.editions {
    edition.number == header.edition and @has_only_asked(index, row)
  }

  claim every edition in @survey.editions {
    if succeeds and edition.number == header.edition {
      is_record_of(output.bytes()[old output.size..], header, edition.items, row)
    }
  }

  layout = @layout(header.edition)
  for index, (question, name) in layout.absent {
    invariant every earlier in 0..index {
      layout.absent[earlier].0 < row.size and row[layout.absent[earlier].0] == blank
    }

    if row[question] != blank { fail BadRecord.not_on_form(name) }
  }

  spec items = @items(@edition_indexes[header.edition] else 0)
  layout.from_full_form.apply(row, edit edition_row)
  prove edition_row[..items.size] == in_form_order(items, row)
  count: ProofOnly<Size> = proof_only(items.size)
  output.write(@largest_record + word_code_bytes, (edit record) => {
    layout.write(header, edition_row, count, edit record)
  })
}

pub spec fn is_record_of(record: [u8], header: Header, items: [Item], row: [Code]) -> Bool {
  tablets.has_header(record, header.household, header.person, header.edition)
    and tablets.stores(record, in_form_order(items, row))
}

spec fn in_form_order(items: [Item], row: [Code]) -> [Code] {
  items.map(item => row.get(item.question) else blank)
}

// Squeezing an expanded record gives back its bytes, whatever was left in the scratch rows. Only a
// test calls this. It makes the calls that the commands do, so that a claim can be about them all.
pub fn Codec.round_trip(
  self,
  bytes: [u8],
  start: Size,
  end: Size,
  take row: List<Code>,
  take edition_row: List<Code>,
) -> List<u8> {
  proved require spans(@survey.editions, bytes, start, end)  // as `find_records` claims
  proved require not @has_reserved_code(bytes[start..])
  claim succeeds and result == bytes[start..end]

  record = bytes[start..]
  header = read_header(record)
  index = @edition_index(header.edition) else fail BadRecord.unknown_edition(header.edition)
  _ = @spread(index, record, edit edition_row)
  spec codes = edition_row[..@items(index).size]
  @align(index, edition_row, edit row)
  var output = Output()
  @squeeze(header, row, edit edition_row, edit output)
  prove codes == in_form_order(@items(index), row)
  proof tablets.is_self_contained(record, codes.size)
  prove tablets.stores(record[..end - start], codes)
  prove is_record_of(output.bytes(), header, @items(index), row)
  proof tablets.records_are_unique(output.bytes(), record[..end - start], codes)
  copy output.bytes()
}

pub spec fn Codec.has_reserved_code(self, record: [u8]) -> Bool {
  any edition in @survey.editions {
    edition.number == number_at(record, 6) and tablets.has_reserved_code(record, edition.items.size)
  }
}

// Writes the record of a row that has `count` codes and then blanks, and returns its size.
inline fn Layout.write(
  self,
  header: Header,
  edition_row: [Code],
  count: ProofOnly<Size>,
  edit record: [u8],
) -> Size {
  proved require @has_mask_for(count) and 64 * (@words_before_last + 1) <= edition_row.size
  proved require every place in count..64 * (@words_before_last + 1) { edition_row[place] == blank }
  claim result <= record.size and tablets.stores(record[..result], edition_row[..count])
  claim tablets.has_header(record[..result], header.household, header.person, header.edition)

  record.store_le32(0, header.household)
  record.store_le16(4, header.person)
  record.store_le16(6, header.edition)

  spec start = header_bytes + @mask_bytes
  var end: Size = header_bytes + @mask_bytes
  for word in 0..@words_before_last + 1 {
    invariant end == start + 2 * filled_before(edition_row, 64 * word)
      and (word == 0 or end <= record.size)

    // The words that are done have their bits in the mask, and their codes after it.
    invariant has_mask(record, edition_row, min(64 * word, 8 * @mask_bytes))
    invariant has_codes(record, start, edition_row, 64 * word)

    codes = edition_row[64 * word..][..64]
    bits = mask_of(codes)
    spec before = record
    end += code_bytes * pack_word(codes, bits, edit record[end..][..word_code_bytes])
    proof codes_are_added(before, record, start, edition_row, word)

    // The mask's last word may overlap the first codes, where its bits are all zero.
    at = header_bytes + 8 * word
    overlap = if word == @words_before_last { ~(@used_bits | @spare_bits) } else { 0 }
    spec own = min(8, @mask_bytes - 8 * word)
    store_mask(bits, overlap, proof_only(own), edit record, at)
  }

  proof record_is_whole(record, edition_row, count, 64 * (@words_before_last + 1), end)
  end
}

inline fn mask_of(codes: [Code]) -> u64 {
  require codes.size == 64
  claim every lane in 0..64 { has_bit(result, lane) == (codes[lane] != blank) }

  masks.bitmask_x64(lane => codes[lane] != blank)
}

// Moves the codes that aren't blank to the front of `target`, and returns how many there are. Each
// group is stored as a whole vector, and the next one overwrites its unused lanes.
inline fn pack_word(codes: [Code], bits: u64, edit target: [u8]) -> Size {
  proved require codes.size == 64 and target.size == word_code_bytes
  proved require every lane in 0..64 { has_bit(bits, lane) == (codes[lane] != blank) }
  claim result == filled_before(codes, 64) and has_codes(target, 0, codes, 64)

  var taken: Size = 0
  for index in 0..8 {
    invariant taken == filled_before(codes, 8 * index) and has_codes(target, 0, codes, 8 * index)

    mask = u8.wrap(bits >> (8 * index))
    proof group_is_counted(codes, index, mask)
    proof filled_grows(codes, 8 * index)
    group = shuffles.load<group_size, Code>(codes, index * group_size)
    shuffles.store(shuffles.pack(group, mask), edit target, code_bytes * taken)
    prove every lane in 0..8 {
      if codes[8 * index + lane] != blank {
        number_at(target, 2 * filled_before(codes, 8 * index + lane)) == codes[8 * index + lane]
      }
    }

    taken += mask.count_ones()
  }

  taken
}

// Stores the first `size` bytes of a word of the mask. `overlap` has the bits of the others.
inline fn store_mask(bits: u64, overlap: u64, size: ProofOnly<Int>, edit record: [u8], at: Size) {
  proved require 0 <= size <= 8
  proved require every bit in 0..64 {
    has_bit(overlap, bit) == (bit >= 8 * size) and (bit < 8 * size or not has_bit(bits, bit))
  }

  claim at + 8 <= record.size
    and every bit in 0..8 * size { has_bit(record[at + bit / 8], bit % 8) == has_bit(bits, bit) }
  claim every other in 0..record.size {
    at <= other < at + size or record[other] == (old record)[other]
  }

  proof words_are_their_bits(overlap, ~low_bits(8 * size))
  proof words_are_their_bits(bits & overlap, 0)
  record.store_le64(at, bits | (record.load_le64(at) & overlap))
}
