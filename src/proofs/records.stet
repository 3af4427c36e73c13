// Lemmas that tie a mask's bytes and words to its bits.
part of records

proof fn byte_is_counted(record: [u8], byte: Size) {
  spec mask = tablets.byte_at(record, header_bytes + byte)
  spec before = stored_before(record, 8 * byte)
  claim every lane in 0..8 {
    stored_before(record, 8 * byte + lane) == before + shuffles.bits_below(mask, lane)
  }

  claim stored_before(record, 8 * byte + 8) == before + mask.count_ones()

  shuffles.bits_are_counted(mask)
}

proof fn word_is_counted(record: [u8], word: Size, count: Int, used: u64) {
  require header_bytes + 8 * word + 8 <= record.size, 0 <= count <= 64
  require every bit in 0..64 { has_bit(used, bit) == (bit < count) }

  claim stored_before(record, 64 * word + count)
    == stored_before(record, 64 * word)
      + (record.load_le64(header_bytes + 8 * word) & used).count_ones()

  bits = record.load_le64(header_bytes + 8 * word)
  word_has_bits(record, word)
  prove every bit in 0..65 {
    stored_before(record, 64 * word + bit)
      == stored_before(record, 64 * word) + (bits & low_bits(bit)).count_ones()
  } by {
    if bit > 0 { one_more_bit(bits, bit - 1) }
  }

  words_are_their_bits(used, low_bits(count))
}

proof fn words_are_their_bits(first: u64, second: u64) {
  require every bit in 0..64 { has_bit(first, bit) == has_bit(second, bit) }

  claim first == second
}

proof fn word_has_bits(record: [u8], word: Size) {
  require header_bytes + 8 * word + 8 <= record.size

  claim every bit in 0..64 {
    has_bit(record.load_le64(header_bytes + 8 * word), bit) == is_stored(record, 64 * word + bit)
  }
}

pub proof fn one_more_bit(bits: u64, bit: masks.Lane64) {
  claim (bits & low_bits(bit + 1)).count_ones()
    == (bits & low_bits(bit)).count_ones() + Int(has_bit(bits, bit))
}

proof fn last_word_is_read(layout: Layout, record: [u8], count: Size, last: u64) {
  spec word = layout.words_before_last

  require layout.has_mask_for(count), header_bytes + 8 * word + 8 <= record.size
  require last == record.load_le64(header_bytes + 8 * word)

  claim stored_before(record, count)
    == stored_before(record, 64 * word) + (last & layout.used_bits).count_ones()
  claim has_clean_mask(record, count) == (last & layout.spare_bits == 0)

  word_is_counted(record, word, count - 64 * word, layout.used_bits)
  word_has_bits(record, word)
  spare = last & layout.spare_bits

  prove every place in count..8 * tablets.mask_size(count) {
    is_stored(record, place) == has_bit(spare, place - 64 * word)
  }
}

// How many of a row's codes before this place aren't blank.
spec fn filled_before(codes: [Code], place: Int) -> Int {
  claim 0 <= result <= max(place, 0)

  if place <= 0 { return 0 }
  filled_before(codes, place - 1) + Int((codes.get(place - 1) else blank) != blank)
}

// Whether the first `count` bits of the mask are right.
spec fn has_mask(record: [u8], codes: [Code], count: Int) -> Bool {
  count <= codes.size
    and every place in 0..count { is_stored(record, place) == (codes[place] != blank) }
}

// Whether those of the first `count` codes that aren't blank follow one another from `start`.
spec fn has_codes(bytes: [u8], start: Int, codes: [Code], count: Int) -> Bool {
  count <= codes.size and every place in 0..count {
    if codes[place] != blank {
      number_at(bytes, start + 2 * filled_before(codes, place)) == codes[place]
    }
  }
}

proof fn filled_grows(codes: [Code], count: Size) {
  require count <= codes.size

  claim every place in 0..count {
    filled_before(codes, place) + Int(codes[place] != blank) <= filled_before(codes, count)
  }

  if count > 0 { filled_grows(codes, count - 1) }
}

proof fn group_is_counted(codes: [Code], group: Size, mask: u8) {
  require 8 * group + 8 <= codes.size
  require every lane in 0..8 { has_bit(mask, lane) == (codes[8 * group + lane] != blank) }

  spec before = filled_before(codes, 8 * group)
  claim every lane in 0..8 {
    filled_before(codes, 8 * group + lane) == before + shuffles.bits_below(mask, lane)
  }

  claim filled_before(codes, 8 * group + 8) == before + mask.count_ones()

  shuffles.bits_are_counted(mask)
}

proof fn codes_are_added(before: [u8], after: [u8], start: Size, codes: [Code], word: Size) {
  spec end = start + 2 * filled_before(codes, 64 * word)

  require 64 * word + 64 <= codes.size,
    end + word_code_bytes <= after.size,
    after.size == before.size
  require has_codes(before, start, codes, 64 * word), every at in 0..end { after[at] == before[at] }
  require has_codes(after[end..][..word_code_bytes], 0, codes[64 * word..][..64], 64)

  spec added = codes[64 * word..][..64]
  claim has_codes(after, start, codes, 64 * word + 64)
  claim filled_before(codes, 64 * word + 64)
    == filled_before(codes, 64 * word) + filled_before(added, 64)

  prove every lane in 0..65 {
    filled_before(codes, 64 * word + lane)
      == filled_before(codes, 64 * word) + filled_before(added, lane)
  }
}

proof fn record_is_whole(bytes: [u8], codes: [Code], count: Size, padded: Size, end: Size) {
  spec start = header_bytes + tablets.mask_size(count)

  require 8 * tablets.mask_size(count) <= padded <= codes.size,
    every place in count..padded { codes[place] == blank }
  require end == start + 2 * filled_before(codes, padded), end <= bytes.size
  require has_mask(bytes, codes, 8 * tablets.mask_size(count)),
    has_codes(bytes, start, codes, padded)

  claim tablets.stores(bytes[..end], codes[..count])

  record = bytes[..end]
  filled_grows(codes, padded)
  prove every place in 0..count + 1 { stored_before(record, place) == filled_before(codes, place) }
  prove every place in count..padded + 1 {
    filled_before(codes, place) == filled_before(codes, count)
  }
}
