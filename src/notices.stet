// What `merge` says of the people whose answers it changed, or whose records it left apart.
import ./answers { Code }
import ./questionnaire { Question }
import ./records { Header }

// `to` is the code that was kept, and `from` is the earliest valid code that differs from it.
pub data Change { question: Size, from: Code, to: Code }

pub type Outcome = merged(List<Change>) | left_apart

pub fn Outcome.needs_notice(self) -> Bool {
  match self {
    :merged(changes) => not changes.is_empty()
    :left_apart => true
  }
}

// The header is that of the person's first record.
pub data Notice { header: Header, outcome: Outcome }

const chunk_bytes = 1 << 16

pub fn print_all(notices: [Notice], questions: [Question], print: fn([u8])) {
  var text = ""
  for notice in notices {
    notice.write(questions, edit text)
    text.push('\n')
    if text.size >= chunk_bytes {
      print(text)
      text.clear()
    }
  }

  if not text.is_empty() { print(text) }
}

fn Notice.write(self, questions: [Question], edit text: Text) {
  text.add("skips: household {@header.household}, person {@header.person}: ")
  match @outcome {
    :left_apart => text.add("none of their editions has a place for every answer")
    :merged(changes) => for index, change in changes {
      text.add(if index == 0 { "changed " } else { ", " })
      text.add("{questions[change.question].name} from {change.from} to {change.to}")
    }
  }
}
