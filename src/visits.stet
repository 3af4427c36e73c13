// The interviewers' list: each household to revisit, and what to ask the people in it.
import masks { Lane64 }
import ./answers { blank }
import ./archives { Record }
import ./batches { Batch, Plan }
import ./chunks
import ./marks { includes }
import ./report { counted }
import ./requests
import ./rereading { for_each_marked }

// `owing` has the records that owe an answer, in the order of the input.
pub fn print_list<E>(plan: Plan, take owing: List<Record>, print: fn([u8]) fails E) {
  // The debts are added up beforehand, so that no household's lines have to be held.
  debts = add_up_debts(plan, owing)
  owing.sort_by_int(archives.person_key)

  var text = "", latest: u32? = none, open = List.filled(plan.survey.questions.size, false)
  for_each_marked(plan, owing, (batch, person) => {
    household = batch.headers[person].household
    if latest != household {
      owed = debts.get(household) else panic("every record's debt was added")
      text.add("household {household}: {counted(owed, "answer", "answers")} owed\n")
      latest = household
    }

    list_person(plan, batch, person, edit open, edit text)
    chunks.flush_if_full(edit text, print)
  })

  chunks.flush(edit text, print)
}

fn add_up_debts(plan: Plan, owing: [Record]) -> Map<u32, Int> {
  var debts = Map<u32, Int>()
  for_each_marked(plan, owing, (batch, person) => {
    owed = batch.marks.count(each => includes(each.owed(), person))
    debts.get_or_insert(batch.headers[person].household, 0) += owed
  })

  debts
}

// `open` is scratch space.
fn list_person(plan: Plan, batch: Batch, person: Lane64, edit open: [Bool], edit text: Text) {
  require open.size == plan.survey.questions.size

  header = batch.headers[person]
  index = plan.codec.edition_index(header.edition) else panic("the record was marked")
  edition = plan.survey.editions[index]
  text.add("  person {header.person}, edition {header.edition}\n")

  requests.find_open(edition.items, batch.marks, person, edit open)
  for item in edition.items {
    question = plan.survey.questions[item.question]
    code = batch.code(person, item.question)
    own = batch.marks[item.question]
    request = requests.request(own, person, open[item.question], question, code) else continue
    match request {
      :ask if code == blank => text.add("    ask {question.name}\n")
      :ask => text.add("    ask {question.name}, was {code}\n")
      :maybe => text.add("    maybe {question.name} if {item.rule_text}\n")
    }
  }
}
