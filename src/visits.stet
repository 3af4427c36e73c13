// The interviewers' list: each household to revisit, and what to ask the people in it.
import masks { Lane64 }
import ./answers { blank }
import ./archives { Record }
import ./batches { Batch, Plan }
import ./marks { includes }
import ./outputs { Output }
import ./report { counted }
import ./requests
import ./rereading { for_each_marked }

// `owing` has the records that owe an answer, in the order of the input.
pub fn print_list<E>(plan: Plan, take owing: List<Record>, print: fn([u8]) fails E) {
  // The debts are added up beforehand, so that no household's lines have to be held.
  debts = add_up_debts(plan, owing)
  owing.sort_by_int(archives.person_key)

  var output = Output(), latest: u32? = none, open = List.filled(plan.survey.questions.size, false)
  for_each_marked(plan, owing, (batch, person) => {
    household = batch.headers[person].household
    if latest != household {
      owed = debts.get(household) else panic("every record's debt was added")
      output.add_number("household ", household)
      output.add_all([": ", counted(owed, "answer", "answers"), " owed\n"])
      latest = household
    }

    list_person(plan, batch, person, edit open, edit output)
    output.flush_if_full(print)
  })

  output.flush(print)
}

fn add_up_debts(plan: Plan, owing: [Record]) -> Map<u32, Int> {
  var debts = Map<u32, Int>()
  for_each_marked(plan, owing, (batch, person) => {
    owed = batch.marks.count(each => includes(each.owed(), person))
    debts.get_or_insert(batch.headers[person].household, 0) += owed
  })

  debts
}

// `open` is scratch space.
fn list_person(plan: Plan, batch: Batch, person: Lane64, edit open: [Bool], edit output: Output) {
  require open.size == plan.survey.questions.size

  header = batch.headers[person]
  index = plan.codec.edition_index(header.edition) else panic("the record was marked")
  edition = plan.survey.editions[index]
  output.add_number("  person ", header.person)
  output.add_number(", edition ", header.edition)
  output.add("\n")

  requests.find_open(edition.items, batch.marks, person, edit open)
  for item in edition.items {
    question = plan.survey.questions[item.question]
    code = batch.code(person, item.question)
    own = batch.marks[item.question]
    request = requests.request(own, person, open[item.question], question, code) else continue
    match request {
      :ask => {
        output.add_all(["    ask ", question.name])
        if code != blank { output.add_number(", was ", code) }
      }
      :maybe => output.add_all(["    maybe ", question.name, " if ", item.rule_text])
    }

    output.add("\n")
  }
}
