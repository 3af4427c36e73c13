// Merges each person's records into one, which has the best that they stored for each question.
import ./answers { Code, Span, blank, refusal }
import ./archives { Record }
import ./batches { Plan }
import ./outputs { Output }
import ./questionnaire { Question }
import ./records { Codec, Header }
import ./shuffles

const chunk_bytes = 1 << 16

// Prints the people in the order that they first appear. Returns the first header of each one whose
// records had to be left as they were.
pub fn print_merged<E>(plan: Plan, all: [Record], print: fn([u8]) fails E) -> List<Header> {
  var merger = Merger(plan), output = Output(), unmerged = List<Header>()
  for _, own in all.group_by(archives.person_key) {
    if own.size == 1 {
      output.add(own[0])
    } else if not merger.merge(own, edit output) {
      for record in own { output.add(record) }
      unmerged.push(records.read_header(own[0]))
    }

    if output.size >= chunk_bytes {
      print(output.bytes())
      output.clear()
    }
  }

  print(output.bytes())
  unmerged
}

// Its lists are scratch space.
type Merger {
  codec: read Codec,
  questions: [Question],
  kept: List<Code>,
  row: List<Code>,
  edition_row: List<Code>,
  padded: List<u8> = [],  // a record, and then the slack that the codec needs
}

fn Merger.new(plan: Plan) -> Merger {
  row = shuffles.blank_rows(1, plan.codec.row_size)
  Merger { codec: plan.codec, questions: plan.survey.questions, kept: row, row, edition_row: row }
}

// Appends the merged record of one person. Returns false if none of their editions can hold it.
simd fn Merger.merge(edit self, own: [Record], edit output: Output) -> Bool {
  @kept.fill(blank)
  for record in own {
    @expand(record)
    for index, question in @questions {
      @kept[index] = better(question.codes, @kept[index], @row[index])
    }
  }

  for record in own {
    // Squeezing only fails if the edition has no place for something that was kept.
    @codec.squeeze(records.read_header(record), @kept, edit @edition_row, edit output) catch _ {
      continue
    }

    return true
  }

  false
}

// Fills `row` with a record's codes.
inline fn Merger.expand(edit self, record: Record) {
  index = @codec.edition_index(records.read_header(record).edition)
    else panic("an archive's records are sound")
  @padded.clear()
  @padded.extend(record)
  @padded.grow_by(records.slack, 0)
  _ = @codec.spread(index, @padded, edit @edition_row)
  @codec.align(index, @edition_row, edit @row)
}

// `codes` are the answers that the question allows.
pub inline fn better(codes: [Span], earlier: Code, later: Code) -> Code {
  if worth(codes, later) >= worth(codes, earlier) { later } else { earlier }
}

inline fn worth(codes: [Span], code: Code) -> Int {
  if code == blank { return 0 }
  if code == refusal { return 2 }
  if codes.any(span => span.has(code)) { 3 } else { 1 }
}
