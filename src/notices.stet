// What `merge` says of the people whose answers it changed, or whose records it left apart.
import ./answers { Code }
import ./outputs { Output }
import ./questionnaire { Question }
import ./records { Header }

// `to` is the code that was kept, and `from` is the earliest valid code that differs from it.
pub data Change { question: Size, from: Code, to: Code }

pub type Reason = changed(List<Change>) | left_apart

// The header is that of the person's first record.
pub data Notice { header: Header, reason: Reason }

pub fn print_notices(notices: [Notice], questions: [Question], print: fn([u8])) {
  var output = Output()
  for notice in notices {
    notice.write(questions, edit output)
    output.flush_if_full(print)
  }

  output.flush(print)
}

fn Notice.write(self, questions: [Question], edit output: Output) {
  output.add_number("skips: household ", @header.household)
  output.add_number(", person ", @header.person)
  match @reason {
    :left_apart => output.add(": none of their editions has a place for every answer")
    :changed(changes) => for index, change in changes {
      output.add_all([
        if index == 0 { ": changed " } else { ", " },
        questions[change.question].name,
      ])
      output.add_number(" from ", change.from)
      output.add_number(" to ", change.to)
    }
  }

  output.add("\n")
}
