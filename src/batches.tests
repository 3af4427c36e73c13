import random
import ./driver
import ./model
import ./outputs { Output }
import ./pieces { Job }

// Prints a line with each person's marks.
type Marker { survey: read Questionnaire, reader: Reader }

Marker is Job {
  fn start(edit self, bytes: [u8], place: Place, _seen: Size) -> Size {
    @reader.start(bytes, place)
  }

  fn step(edit self, edit bytes: [u8], edit output: Output) -> Int? {
    if @reader.next_batch(bytes) is some(records) { return records }
    batch = @reader.batch
    for person, header in batch.headers {
      names =
        List.filled_by(@survey.questions.size, question => batch.marks[question].of(person).name)
      output.add("{header.household}: {names.join(" ")}\n")
    }

    none
  }
}

fn read_marks(survey: Questionnaire, bytes: [u8], piece: Size) -> (Text, Fault?) {
  plan = Plan(survey)
  var marker = Marker { survey, reader: Reader(plan) }
  (output, fault) = driver.run(edit marker, bytes, Sizes { ..piece_sizes(plan.codec), piece })
  (output.utf8_lossy(), fault)
}

test "the marks agree with the model, wherever the pieces end" (seed: u64, piece: u8) {
  census = model.any_census(seed)
  lines =
    census.interviews.map(each => "{each.household}: {each.marks(census.questions).join(" ")}\n")
  expect read_marks(questionnaire.parse(census.questionnaire()), census.records(), Int(piece) + 1)
    == (lines.join(""), none)
}

test "the records before a damaged one are all visited, and its place is given" {
  survey = questionnaire.parse("question a 0..9\nedition 1\na")
  good_records = each(0, 1, 63, 64, 65)
  good: List<u8> = [7, 0, 0, 0, 1, 0, 1, 0, 1, 5, 0]
  (damage, problem): (List<u8>, BadRecord) = each(
    ([1, 0, 1, 5], :cut_short),
    ([2, 0, 1, 5], :unknown_edition(2)),
    ([1, 0, 2, 5, 0] + good, :spare_bit_set),
    ([1, 0, 1, 0xfe, 0xff] + good, :reserved_code),
  )

  bytes = concat([good.repeat(good_records), good[..6], damage])
  fault = Fault {
    item_number: good_records + 1,
    offset: 11 * good_records,
    message: problem.message(),
  }

  expect read_marks(survey, bytes, each(1, 25, 4096))
    == ("7: answered\n".repeat(good_records), fault)
}

test "so are those before damage anywhere in a generated census" (seed: u64, piece: u16) {
  census = model.any_census(seed)
  if census.interviews.is_empty() { return }

  var rng = random.new(seed), bytes = census.records()
  good = census.interviews[..rng.below(census.interviews.size)]
  (damaged, offset) = (census.interviews[good.size], good.sum(each => each.record().size))
  (size, count) = (damaged.record().size, damaged.form.lines.size)
  mask_end = 8 + count.ceil_div(8)
  problem: BadRecord = each(:cut_short, :unknown_edition(2), :spare_bit_set, :reserved_code)
  match problem {
    :cut_short => bytes.truncate(offset + 1 + rng.below(size - 1))
    :unknown_edition(number) => bytes.store_le16(offset + 6, number)
    :spare_bit_set if count % 8 > 0 =>
      bytes[offset + mask_end - 1] |= u8(0x80) >> rng.below(8 - count % 8)
    :reserved_code if size > mask_end =>
      bytes.store_le16(offset + mask_end + 2 * rng.below((size - mask_end) / 2), 65_534)
    else => return
  }

  lines = good.map(each => "{each.household}: {each.marks(census.questions).join(" ")}\n")
  expect read_marks(questionnaire.parse(census.questionnaire()), bytes, Int(piece) + 1)
    == (lines.join(""), Fault { item_number: good.size + 1, offset, message: problem.message() })
}
