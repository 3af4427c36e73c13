// What `merge` says of the people whose answers it changed, or whose records it left apart.
import ./answers { Code }
import ./chunks
import ./questionnaire { Question }
import ./records { Header }

// `to` is the code that was kept, and `from` is the earliest valid code that differs from it.
pub data Change { question: Size, from: Code, to: Code }

pub type Reason = changed(List<Change>) | left_apart

// The header is that of the person's first record.
pub data Notice { header: Header, reason: Reason }

pub fn print_notices(notices: [Notice], questions: [Question], print: fn([u8])) {
  var text = ""
  for notice in notices {
    notice.write(questions, edit text)
    text.push('\n')
    chunks.flush_if_full(edit text, print)
  }

  chunks.flush(edit text, print)
}

fn Notice.write(self, questions: [Question], edit text: Text) {
  text.add("skips: household {@header.household}, person {@header.person}: ")
  match @reason {
    :left_apart => text.add("none of their editions has a place for every answer")
    :changed(changes) => for index, change in changes {
      text.add(if index == 0 { "changed " } else { ", " })
      text.add("{questions[change.question].name} from {change.from} to {change.to}")
    }
  }
}
