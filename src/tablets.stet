// The format of a record, as README.md gives it, a question at a time. It's what the claims in
// records.stet are about, so it has to stay independent of the code there. A record is that of a
// form with `count` questions, and may be followed by other bytes.
import ./answers { Code, blank }
import ./questionnaire { Edition }

pub spec fn byte_at(record: [u8], at: Int) -> u8 { record.get(at) else 0 }

pub spec fn number_at(record: [u8], at: Int) -> Int {
  byte_at(record, at) + 256 * Int(byte_at(record, at + 1))
}

pub spec fn mask_size(count: Int) -> Int { (count + 7) / 8 }

// Whether the mask has the bit for this place on the form.
pub spec fn is_stored(record: [u8], place: Int) -> Bool {
  has_bit(byte_at(record, 8 + place / 8), place % 8)
}

pub spec fn stored_before(record: [u8], place: Int) -> Int {
  claim 0 <= result <= max(place, 0)

  if place <= 0 {
    0
  } else {
    stored_before(record, place - 1) + Int(is_stored(record, place - 1))
  }
}

// Where the code for a place is, if it's stored.
pub spec fn offset_of(record: [u8], count: Int, place: Int) -> Int {
  8 + mask_size(count) + 2 * stored_before(record, place)
}

pub spec fn record_size(record: [u8], count: Int) -> Int { offset_of(record, count, count) }

pub spec fn code_in(record: [u8], count: Int, place: Int) -> Int {
  if is_stored(record, place) { number_at(record, offset_of(record, count, place)) } else { blank }
}

// Whether the mask is padded with zeros.
pub spec fn has_clean_mask(record: [u8], count: Int) -> Bool {
  every place in count..8 * mask_size(count) { not is_stored(record, place) }
}

// Whether a record of one of the editions goes from `start` to `end`.
pub spec fn spans(editions: [Edition], bytes: [u8], start: Int, end: Int) -> Bool {
  0 <= start <= end <= bytes.size and any edition in editions {
    edition.number == number_at(bytes[start..], 6)
      and has_clean_mask(bytes[start..], edition.items.size)
      and end == start + record_size(bytes[start..], edition.items.size)
  }
}

// Whether the bytes up to `end` are records that begin at the `starts`, with nothing between them.
pub spec fn are_records(editions: [Edition], bytes: [u8], starts: [Size], end: Int) -> Bool {
  (if starts.is_empty() { end } else { starts[0] }) == 0 and every index, start in starts {
    spans(editions, bytes, start, if index + 1 < starts.size { starts[index + 1] } else { end })
  }
}

pub spec fn has_header(record: [u8], household: u32, person: u16, edition: u16) -> Bool {
  number_at(record, 0) + 65_536 * number_at(record, 2) == household
    and number_at(record, 4) == person
    and number_at(record, 6) == edition
}

// Whether it's exactly the record of these codes, which are in the order of the form. The mask has
// a bit for each code that isn't blank, and for nothing else.
pub spec fn stores(record: [u8], codes: [Code]) -> Bool {
  record.size == record_size(record, codes.size)
    and has_clean_mask(record, codes.size)
    and every place, code in codes {
      is_stored(record, place) == (code != blank) and code_in(record, codes.size, place) == code
    }
}

pub spec fn has_reserved_code(record: [u8], count: Int) -> Bool {
  any place in 0..count {
    is_stored(record, place) and code_in(record, count, place) == blank
  }
}

// A record's codes don't depend on what follows it.
pub proof fn is_self_contained(bytes: [u8], count: Size) {
  require record_size(bytes, count) <= bytes.size

  spec record = bytes[..record_size(bytes, count)]
  claim record_size(record, count) == record.size
  claim every place in 0..8 * mask_size(count) {
    is_stored(record, place) == is_stored(bytes, place)
  }

  claim every place in 0..count {
    code_in(record, count, place) == code_in(bytes, count, place)
  }
}

// There's only one way to store a header and some codes.
pub proof fn records_are_unique(first: [u8], second: [u8], codes: [Code]) {
  require stores(first, codes), stores(second, codes)
  require every at in 0..4 { number_at(first, 2 * at) == number_at(second, 2 * at) }

  claim first == second

  start = 8 + mask_size(codes.size)
  prove every at in 0..8 { first[at] == second[at] } by {
    prove number_at(first, at / 2 * 2) == number_at(second, at / 2 * 2)
  }

  prove every at in 8..start { first[at] == second[at] } by {
    prove every bit in 0..8 {
      is_stored(first, 8 * (at - 8) + bit) == is_stored(second, 8 * (at - 8) + bit)
    }

    bytes_are_their_bits(first[at], second[at])
  }

  prove every place in 0..codes.size + 1 {
    stored_before(first, place) == stored_before(second, place)
  }

  prove every place in 0..codes.size + 1 {
    every at in start..offset_of(first, codes.size, place) {
      byte_at(first, at) == byte_at(second, at)
    }
  } by {
    if place > 0 {
      prove code_in(first, codes.size, place - 1) == code_in(second, codes.size, place - 1)
    }
  }
}

proof fn bytes_are_their_bits(first: u8, second: u8) {
  require every bit in 0..8 { has_bit(first, bit) == has_bit(second, bit) }

  claim first == second
}
