// Merges each person's records into one, which has the best that they stored for each question.
import ./answers { Code, blank, refusal }
import ./archives { Record, person_key }
import ./batches { Plan }
import ./chunks
import ./notices { Change, Notice, Reason }
import ./outputs { Output }
import ./questionnaire { Question }
import ./records { Codec, Header, is_record_of }
import ./rereading { RowReader, stored_in }
import ./shuffles

// Prints the people in the order that they first appear. Returns a notice for each one whose
// answers were changed, or whose records had to be left as they were.
pub fn print_merged<E>(plan: Plan, all: [Record], print: fn([u8]) fails E) -> List<Notice> {
  // Everyone is written once, from all their records in order, and from nobody else's.
  claim before Merger.write_person(_, own, _) {
    own.size > 0 and own == records_of(all, person_key(own[0]))
  }

  claim before Merger.write_person(_, own, _) { Merger.write_person(own: own) never called }
  claim if succeeds {
    every record in all {
      Merger.write_person(own: records_of(all, person_key(record))) called
    }
  }

  // Nobody who needs a notice goes without one.
  claim if succeeds {
    every Merger.write_person(_, own, _) returned outcome {
      has_needed_notice(result, own, outcome)
    }
  }

  var merger = Merger(plan), output = Output(), notices = List<Notice>()
  by_person = all.group_by(person_key)
  prove every record in all {
    by_person.get(person_key(record)) is some(own) and own == records_of(all, person_key(record))
  }

  prove every key, own in by_person { own.size > 0 and person_key(own[0]) == key }
  for _, own in by_person {
    invariant every Merger.write_person(_, done, _) returned _ {
      done.size > 0 and not _rest.has(person_key(done[0]))
    }

    invariant every key, done in by_person {
      _rest.has(key) or Merger.write_person(own: done) called
    }

    outcome = merger.write_person(own, edit output)
    if outcome.reason_for_notice() is some(reason) {
      notices.push(Notice { header: records.read_header(own[0]), reason })
    }

    chunks.flush_if_full(edit output, print)
  }

  chunks.flush(edit output, print)
  notices
}

// What became of one person's records. They're left apart if none of their editions fits.
type Outcome = alone | merged(List<Change>) | left_apart

fn Outcome.reason_for_notice(take self) -> Reason? {
  match take self {
    :alone | :merged([]) => none
    :merged(changes) => :changed(changes)
    :left_apart => :left_apart
  }
}

// Has the rows that `write_person` hands from step to step, so that no person needs new ones.
type Merger {
  codec: read Codec,
  questions: [Question],
  reader: RowReader,
  kept: List<Code>,         // the best of the person's codes for each question
  replaced: List<Code>,     // scratch space for finding the changes
  edition_row: List<Code>,  // scratch space for writing the record
}
  claim @questions == @codec.survey.questions and @reader.codec == @codec
  claim @questions.size <= @kept.size and @questions.size <= @replaced.size

fn Merger.new(plan: Plan) -> Merger {
  row = shuffles.blank_rows(1, plan.codec.row_size)
  Merger {
    codec: plan.codec,
    questions: plan.survey.questions,
    reader: RowReader(plan.codec),
    kept: row,
    replaced: row,
    edition_row: row,
  }
}

// Appends all that's written for one person.
fn Merger.write_person(edit self, own: [Record], edit output: Output) -> Outcome {
  claim @codec == old @codec and (old output).bytes().is_prefix_of(output.bytes())
  claim (result is :alone) == (own.size == 1)
  claim if result is :alone { output.bytes() == (old output).bytes() + own[0] }
  claim if own.size > 1 {
    has_best(@codec, own, own.size, @kept)
      and (result is :merged(_)) == (any record in own { can_hold(@codec, record, @kept) })
      and (result is :left_apart
        or is_merged(@codec, own, @kept, output.bytes()[old output.size..]))
  }

  claim if result is :merged(changes) { are_changes(@codec, own, changes) }
  claim if result is :left_apart {
    output.bytes() == (old output).bytes() + own.flat_map(record => record)
  }

  if own is [only] {
    output.add(only)
    return :alone
  }

  choose_codes(@questions, own, edit @reader, edit @kept)
  write_merged(@codec, own, @kept, edit @edition_row, edit output) catch NoEditionFits(_) {
    for record in own { output.add(record) }
    return :left_apart
  }

  :merged(find_changes(@questions, own, @kept, edit @reader, edit @replaced))
}

// Fills `kept` with the best code that a person's records have for each question.
simd fn choose_codes(
  questions: [Question],
  own: [Record],
  edit reader: RowReader,
  edit kept: [Code],
) {
  proved require questions == reader.codec.survey.questions and questions.size <= kept.size
  claim reader.codec == old reader.codec and has_best(reader.codec, own, own.size, kept)

  kept.fill(blank)
  for done, record in own {
    // `kept` has the best of the records that are done, and takes in the next a question at a time.
    invariant reader.codec == old reader.codec and has_best(reader.codec, own, done, kept)

    reader.expand(record)
    for index, question in questions {
      invariant every other in 0..questions.size {
        kept[other] == best(reader.codec, own, done + Int(other < index), other)
      }

      kept[index] = better(question, kept[index], reader.row[index])
    }
  }
}

type NoEditionFits {}

// Appends a record of the `kept` codes, on the earliest of a person's editions that can hold them.
simd fn write_merged(
  codec: Codec,
  own: [Record],
  kept: [Code],
  edit edition_row: [Code],
  edit output: Output,
) {
  claim (old output).bytes().is_prefix_of(output.bytes())
  claim succeeds == any record in own { can_hold(codec, record, kept) }
  claim if succeeds {
    is_merged(codec, own, kept, output.bytes()[old output.size..])
  } else {
    output.size == old output.size
  }

  for index, record in own {
    invariant output.bytes() == (old output).bytes()
    invariant every earlier in 0..index { not can_hold(codec, own[earlier], kept) }

    // Squeezing only fails if the edition has no place for something that was kept.
    codec.squeeze(records.read_header(record), kept, edit edition_row, edit output) catch _ {
      continue
    }

    return
  }

  fail NoEditionFits {}
}

// Compares a person's records with what was `kept` of them.
simd fn find_changes(
  questions: [Question],
  own: [Record],
  kept: [Code],
  edit reader: RowReader,
  edit replaced: [Code],
) -> List<Change> {
  proved require questions == reader.codec.survey.questions and questions.size <= replaced.size
  proved require has_best(reader.codec, own, own.size, kept)
  claim reader.codec == old reader.codec and are_changes(reader.codec, own, result)

  replaced.fill(blank)
  for done, record in own {
    // Once a question has a replaced code, no later record's takes its place.
    invariant every other in 0..questions.size {
      replaced[other] == first_replaced(reader.codec, own, done, other)
    }

    reader.expand(record)
    for index, question in questions {
      code = reader.row[index]
      if code != kept[index] and replaced[index] == blank and question.allows(code) {
        replaced[index] = code
      }
    }
  }

  var changes = List<Change>()
  for question in 0..questions.size {
    from = replaced[question]
    if from != blank { changes.push(Change { question, from, to: kept[question] }) }
  }

  changes
}

pub inline fn better(question: Question, earlier: Code, later: Code) -> Code {
  if worth(question, later) >= worth(question, earlier) { later } else { earlier }
}

inline fn worth(question: Question, code: Code) -> Int {
  if code == blank { return 0 }
  if code == refusal { return 2 }
  if question.allows(code) { 3 } else { 1 }
}

// The rest of this file says what's kept, for the claims above.

spec fn records_of(all: [Record], key: Int) -> [Record] {
  all.filter(record => person_key(record) == key)
}

spec fn is_valid(codec: Codec, question: Int, code: Int) -> Bool {
  codes = codec.survey.questions.get(question)?.codes else return false
  any span in codes { span.low <= code <= span.high }
}

// The best that the first `count` records stored. One of the question's codes is best, then a
// refusal, then any other number, then nothing. Among equals, the latest wins.
spec fn best(codec: Codec, own: [Record], count: Int, question: Int) -> Int {
  if not 0 < count <= own.size { return blank }
  earlier = best(codec, own, count - 1, question)
  later = stored_in(codec, own[count - 1], question)
  if is_valid(codec, question, later) { return later }
  if is_valid(codec, question, earlier) or earlier == refusal or later == blank {
    earlier
  } else {
    later
  }
}

spec fn has_best(codec: Codec, own: [Record], count: Int, row: [Code]) -> Bool {
  every question in 0..codec.survey.questions.size {
    question < row.size and row[question] == best(codec, own, count, question)
  }
}

// Whether a record's edition has a place for everything in a row.
spec fn can_hold(codec: Codec, record: Record, row: [Code]) -> Bool {
  codec.edition_of(record) >= 0 and codec.has_only_asked(codec.edition_of(record), row)
}

// Whether it's the record of a row, with the header of the earliest record that can hold that.
spec fn is_merged(codec: Codec, own: [Record], row: [Code], merged: [u8]) -> Bool {
  any index, record in own {
    items = codec.items(codec.edition_of(record))
    can_hold(codec, record, row)
      and (every earlier in 0..index { not can_hold(codec, own[earlier], row) })
      and is_record_of(merged, records.read_header(record), items, row)
  }
}

// The earliest valid code in the first `count` records that isn't the one that's kept, or blank.
spec fn first_replaced(codec: Codec, own: [Record], count: Int, question: Int) -> Int {
  if not 0 < count <= own.size { return blank }
  earlier = first_replaced(codec, own, count - 1, question)
  code = stored_in(codec, own[count - 1], question)
  is_replaced = is_valid(codec, question, code) and code != best(codec, own, own.size, question)
  if earlier == blank and is_replaced { code } else { earlier }
}

// Whether they're the changes to just the questions that had a valid code replaced, in order.
spec fn are_changes(codec: Codec, own: [Record], changes: [Change]) -> Bool {
  (every at, change in changes {
    change.from != blank
      and change.from == first_replaced(codec, own, own.size, change.question)
      and change.to == best(codec, own, own.size, change.question)
      and every earlier in 0..at { changes[earlier].question < change.question }
  })
    and every question in 0..codec.survey.questions.size {
      first_replaced(codec, own, own.size, question) == blank
        or any change in changes { change.question == question }
    }
}

spec fn has_needed_notice(notices: [Notice], own: [Record], outcome: Outcome) -> Bool {
  first = own.first() else return false
  header = records.read_header(first)
  match outcome {
    :alone => true
    :merged(changes) =>
      changes.is_empty() or notices.has(Notice { header, reason: :changed(changes) })
    :left_apart => notices.has(Notice { header, reason: :left_apart })
  }
}

// The harms that must never happen.
pub proof fn nothing_is_invented_or_lost(codec: Codec, own: [Record], count: Size, question: Size) {
  require count <= own.size

  spec kept = best(codec, own, count, question)
  claim kept == blank or any index in 0..count { stored_in(codec, own[index], question) == kept }
  claim every index in 0..count {
    stored = stored_in(codec, own[index], question)
    (stored == blank or kept != blank)
      and (is_valid(codec, question, kept) or not is_valid(codec, question, stored))
  }
}

pub proof fn no_answer_changes_unlisted(
  codec: Codec,
  own: [Record],
  changes: [Change],
  index: Size,
  question: Size,
) {
  require are_changes(codec, own, changes), index < own.size

  spec stored = stored_in(codec, own[index], question)
  claim if is_valid(codec, question, stored) and stored != best(codec, own, own.size, question) {
    any change in changes { change.question == question }
  }

  replaced_code_is_found(codec, own, own.size, index, question)
}

proof fn replaced_code_is_found(
  codec: Codec,
  own: [Record],
  count: Size,
  index: Size,
  question: Size,
) {
  require index < count <= own.size

  spec stored = stored_in(codec, own[index], question)
  claim if is_valid(codec, question, stored) and stored != best(codec, own, own.size, question) {
    first_replaced(codec, own, count, question) != blank
  }
}
