// Lemmas that tie a mask's bytes and words to its bits.
part of records

proof fn byte_is_counted(record: [u8], byte: Size) {
  spec mask = tablets.byte_at(record, header_bytes + byte)
  spec before = stored_before(record, 8 * byte)
  claim every lane in 0..8 {
    stored_before(record, 8 * byte + lane) == before + shuffles.bits_below(mask, lane)
  }

  claim stored_before(record, 8 * byte + 8) == before + mask.count_ones()

  shuffles.bits_are_counted(mask)
  prove every lane in 0..8 {
    stored_before(record, 8 * byte + lane) == before + shuffles.bits_below(mask, lane)
  }
}

proof fn word_is_counted(record: [u8], word: Size, count: Int, used: u64) {
  require header_bytes + 8 * word + 8 <= record.size, 0 <= count <= 64
  require every bit in 0..64 { has_bit(used, bit) == (bit < count) }

  claim stored_before(record, 64 * word + count)
    == stored_before(record, 64 * word)
      + (record.load_le64(header_bytes + 8 * word) & used).count_ones()

  bits = record.load_le64(header_bytes + 8 * word)
  word_has_bits(record, word)
  prove every bit in 0..65 {
    stored_before(record, 64 * word + bit)
      == stored_before(record, 64 * word) + (bits & low_bits(bit)).count_ones()
  } by {
    if bit > 0 { one_more_bit(bits, bit - 1) }
  }

  lemmas.same_bits_are_equal(used, low_bits(count))
}

proof fn word_has_bits(record: [u8], word: Size) {
  require header_bytes + 8 * word + 8 <= record.size

  claim every bit in 0..64 {
    has_bit(record.load_le64(header_bytes + 8 * word), bit) == is_stored(record, 64 * word + bit)
  }
}

proof fn one_more_bit(bits: u64, bit: masks.Lane64) {
  claim (bits & low_bits(bit + 1)).count_ones()
      == (bits & low_bits(bit)).count_ones() + Int(has_bit(bits, bit)) by {
    cases bit
  }
}

proof fn last_word_is_read(layout: Layout, record: [u8], count: Size, last: u64) {
  spec word = layout.words_before_last

  require layout.has_mask_for(count), header_bytes + 8 * word + 8 <= record.size
  require last == record.load_le64(header_bytes + 8 * word)

  claim stored_before(record, count)
    == stored_before(record, 64 * word) + (last & layout.used_bits).count_ones()
  claim has_clean_mask(record, count) == (last & layout.spare_bits == 0)

  word_is_counted(record, word, count - 64 * word, layout.used_bits)
  word_has_bits(record, word)
  spare = last & layout.spare_bits
  prove every bit in 0..64 {
    has_bit(spare, bit) == (has_bit(last, bit) and has_bit(layout.spare_bits, bit))
  }

  prove if spare != 0 { has_bit(spare, masks.first_set_bit(spare)) }
  prove every place in count..8 * tablets.mask_size(count) {
    is_stored(record, place) == has_bit(spare, place - 64 * word)
  }
}
