// Why each cell's note and code stand for its mark.
part of forms

spec fn note_at(notes: [Note], row_size: Int, person: Int, place: Int) -> Int {
  notes.get(person * row_size + place) else cells.no_note
}

// Whether the cells that `is_changed` picks have their `new_note`, and the others are as they were.
spec fn are_changed(
  before: [Note],
  after: [Note],
  row_size: Int,
  is_changed: fn(Lane64, Int) -> Bool,
  new_note: fn(Lane64, Int) -> Int,
) -> Bool {
  every person in 0..batch_size {
    every place in 0..row_size {
      note_at(after, row_size, person, place)
        == if is_changed(person, place) {
          new_note(person, place)
        } else {
          note_at(before, row_size, person, place)
        }
    }
  }
}

spec fn finding_note(batch: Batch, person: Lane64, question: Int) -> Int {
  if batch.marks.get(question) is some(each) {
    cells.listed_note(each.listed_as(person))
  } else {
    cells.no_note
  }
}

// Whether they're the notes for the first few `editions`, and the findings of the first `people`.
spec fn have_notes(notes: [Note], codec: Codec, batch: Batch, editions: Int, people: Int) -> Bool {
  every person in 0..batch_size {
    every place in 0..codec.row_size {
      is_absent = place < batch.marks.size and any edition, those in batch.by_edition {
        edition < editions
          and includes(those, person)
          and not asks(codec.items(edition), codec.items(edition).size, place)
      }

      note_at(notes, codec.row_size, person, place)
        == if person < people and is_listed(batch.marks, person, place) {
          finding_note(batch, person, place)
        } else if is_absent {
          cells.absent_note
        } else {
          cells.no_note
        }
    }
  }
}

// Whether a person's notes and codes stand for their marks, and their padding has no notes.
spec fn is_noted(codec: Codec, batch: Batch, notes: [Note], person: Lane64) -> Bool {
  start = person * codec.row_size
  start + codec.row_size <= min(notes.size, batch.rows.size) and every place in 0..codec.row_size {
    (note, code) = (notes[start + place], batch.rows[start + place])
    if place < batch.marks.size {
      code == batch.code_at(person, place)
        and cells.noted_mark(note, code) == batch.marks[place].of(person)
        and wording.suits(batch.marks[place].of(person), code)
    } else {
      note == cells.no_note and code == answers.blank
    }
  }
}

proof fn notes_stand_for_marks(codec: Codec, batch: Batch, notes: [Note], person: Lane64) {
  require batch.suits(codec), notes.size == batch_size * codec.row_size
  require have_notes(notes, codec, batch, batch.by_edition.size, batch_size)
  require any edition in 0..batch.by_edition.size { batch.is_judged(codec, person, edition) }

  claim is_noted(codec, batch, notes, person)

  batches.rows_are_apart(codec.row_size, person, batch_size)
  prove every edition in 0..batch.by_edition.size {
    if batch.is_judged(codec, person, edition) { is_noted(codec, batch, notes, person) }
  } by {
    start = person * codec.row_size
    prove every place in 0..codec.row_size {
      batches.row_of(batch.rows, codec.row_size, person)[place] == batch.rows[start + place]
        and note_at(notes, codec.row_size, person, place) == notes[start + place]
    }

    prove every place in 0..batch.marks.size {
      cells.noted_mark(notes[start + place], batch.code_at(person, place))
          == batch.marks[place].of(person)
        and wording.suits(batch.marks[place].of(person), batch.code_at(person, place))
    } by {
      mark = batch.marks[place].of(person)
      marks_suit_codes(codec, batch, person, edition, place)
      marks.the_right_marks_are_reported(batch.marks[place], person, mark)
    }
  }
}

// Every mark is one that its code can have, so `cells_are_distinct` covers every cell of a form.
pub proof fn marks_suit_codes(
  codec: Codec,
  batch: Batch,
  person: Lane64,
  edition: Size,
  question: Size,
) {
  require batch.suits(codec), batch.is_judged(codec, person, edition), question < batch.marks.size

  spec mark = batch.marks[question].of(person)
  claim marks.has_only(batch.marks[question], person, mark)
  claim wording.suits(mark, batch.code_at(person, question))
  claim (mark is :absent) == not asks(codec.items(edition), codec.items(edition).size, question)
}

// So the claims about the office's numbers cover every cell of a form, too.
pub proof fn cells_can_occur(
  codec: Codec,
  batch: Batch,
  person: Lane64,
  edition: Size,
  question: Size,
) {
  require batch.suits(codec), batch.is_judged(codec, person, edition), question < batch.marks.size

  claim wording.can_occur(
    codec.survey,
    batch.marks[question].of(person),
    batch.code_at(person, question),
  )
}

proof fn row_is_ready(
  numbering: Numbering,
  codec: Codec,
  batch: Batch,
  notes: [Note],
  person: Lane64,
  padded_size: Int,
) {
  require batch.suits(codec),
    is_noted(codec, batch, notes, person),
    batch.marks.size <= padded_size <= codec.row_size

  spec row = batch.rows[person * codec.row_size..]
  spec own_notes = notes[person * codec.row_size..]
  claim quads.is_padded_row(row, own_notes, batch.marks.size, padded_size)
  claim quads.cells_text(numbering, row, own_notes, 0, batch.marks.size)
    == form_cells(numbering, batch, person, batch.marks.size)

  prove every count in 0..batch.marks.size + 1 {
    quads.cells_text(numbering, row, own_notes, 0, count)
      == form_cells(numbering, batch, person, count)
  }
}
