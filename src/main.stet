// The command line. This is the only module that reads or writes anything.
import cli
import io
import system
import ./batches { Batch, Damaged }
import ./forms { BadLine, Squeezer }
import ./questionnaire { Mistake, Questionnaire }
import ./report { Report }

// Spreads census tablets' records into full forms, telling skipped questions from missed ones.
type Command =
  | check(questionnaire: cli.File, records: Inputs)   // list faults, and households to revisit
  | expand(questionnaire: cli.File, records: Inputs)  // print the full forms, as CSV
  | squeeze(questionnaire: cli.File, forms: Inputs)   // turn full forms back into records

Command is cli.Cli

// With no files, standard input is read.
type Inputs = List<cli.FileOrDash>

type Failure = bad_input(Text) | lost_output(Text) | pipe_closed

const output_chunk_bytes = 1 << 16

fn main() -> u8 {
  command = cli.read<Command>("skips") catch e { return cli.report(e) }
  run(command) catch failure {
    match failure {
      :bad_input(message) => report_error(2, message)
      :lost_output(message) => report_error(3, "the output is incomplete: {message}")
      :pipe_closed => 141  // as other commands end after `| head`
    }
  }
}

fn report_error(exit_code: u8, message: Str) -> u8 {
  io.report(exit_code, "skips: {system.unquoted_line(message)}")
}

fn run(command: Command) -> u8 {
  match command {
    :check(file, inputs) => check(load_questionnaire(file), inputs)
    :expand(file, inputs) => expand(load_questionnaire(file), inputs)
    :squeeze(file, inputs) => squeeze(load_questionnaire(file), inputs)
  }
}

fn check(survey: Questionnaire, inputs: Inputs) -> u8 {
  var report = Report(survey), output = List<u8>()
  for_each_batch(survey, inputs, batch => {
    report.add(batch, edit output)
    print(output)
    output.clear()
  })

  print(report.ending())
  if report.has_faults() { 1 } else { 0 }
}

fn expand(survey: Questionnaire, inputs: Inputs) -> u8 {
  print("{forms.heading(survey)}\n")
  var output = List<u8>()
  for_each_batch(survey, inputs, batch => {
    forms.write_batch(batch, edit output)
    print(output)
    output.clear()
  })

  0
}

fn squeeze(survey: Questionnaire, inputs: Inputs) -> u8 {
  for_each_input(inputs, (name, edit reader) => {
    var output = List<u8>()
    squeeze_input(survey, edit reader, edit output) catch BadLine(bad) {
      print(output)
      fail Failure.bad_input("{name}: line {bad.line_number}: {bad.message}")
    }

    print(output)
  })

  0
}

// Leaves the last records in `output`, for the caller to print even if a line is bad.
fn squeeze_input(survey: Questionnaire, edit reader: io.Reader, edit output: List<u8>) {
  var squeezer = Squeezer(survey)
  while (reader.read_line() catch e { fail unreadable(e) }) is some(line) {
    squeezer.add_line(line, edit output)
    print_if_full(edit output)
  }

  squeezer.finish()
}

fn load_questionnaire(file: cli.File) -> Questionnaire {
  text = io.read_text(file.path()) catch e { fail unreadable(e) }
  questionnaire.parse(text) catch Mistake(mistake) {
    fail Failure.bad_input("{file.text()}: line {mistake.line_number}: {mistake.message}")
  }
}

fn for_each_batch(survey: Questionnaire, inputs: Inputs, visit: fn(Batch) fails Failure) {
  for_each_input(inputs, (name, edit reader) => {
    batches.for_each(
      survey,
      () => reader.next() catch e { fail unreadable(e) },
      visit,
    ) catch Damaged(damaged) {
      place = "record {damaged.record_number}, at byte {damaged.offset}"
      fail Failure.bad_input("{name}: {place}: {damaged.problem.message()}")
    }
  })
}

fn for_each_input(inputs: Inputs, read: fn(Str, edit io.Reader) fails Failure) {
  paths: List<Path?> = if inputs.is_empty() { [none] } else { inputs.map(input => input.path()) }
  for path in paths {
    var reader = io.reader_or_stdin(path) catch e { fail unreadable(e) }
    read(reader.name, edit reader)
  }
}

fn unreadable(problem: io.Error) -> Failure { :bad_input("{problem.unquoted()}") }

fn print(bytes: [u8]) {
  io.write_stdout(bytes) catch e {
    fail if e.reason is :closed { Failure.pipe_closed } else { :lost_output("{e.unquoted()}") }
  }
}

fn print_if_full(edit output: List<u8>) {
  if output.size >= output_chunk_bytes {
    print(output)
    output.clear()
  }
}
