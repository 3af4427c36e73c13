// The command line. Only this module, the inputs and the pipeline read or write anything.
import cli
import io
import system
import ./archives { Archive, Collector, Selection }
import ./batches { Plan }
import ./failures { Failure, unreadable }
import ./forms { Expander }
import ./inputs { Source, refuse_output_among }
import ./merger
import ./notices { print_notices }
import ./numberings { Numbering }
import ./pieces { Fault }
import ./pipeline { print }
import ./quads
import ./questionnaire { Mistake, Questionnaire }
import ./records { Codec }
import ./report { Checker, Report }
import ./squeezer { Squeezer }
import ./visits

// Spreads census tablets' records into full forms, telling skipped questions from missed ones.
type Command =
  | check(questionnaire: cli.File, records: Inputs)  // list faults, and households to revisit
  | expand(questionnaire: cli.File, records: Inputs, Options)  // print the full forms, as CSV
  | squeeze(questionnaire: cli.File, forms: Inputs, Options)  // turn full forms back into records
  | visits(questionnaire: cli.File, records: Inputs)  // list what a second visit has to ask
  | merge(questionnaire: cli.File, records: Inputs)  // merge each person's records into one

Command is cli.Cli

// With no files, standard input is read.
type Inputs = List<cli.FileOrDash>

data Options {
  codes: Text?,  // numbers for the words skipped, missed, refused, undecidable and absent
}

Options is cli.Cli { codes as "--codes WORD=NUMBER,..." }

fn main() -> u8 {
  command = cli.read<Command>("skips", reject_repeats: true) catch e { return cli.report(e) }
  run(command) catch failure {
    match failure {
      :bad_input(message) => report_error(2, message)
      :lost_output(message) => report_error(3, "the output is incomplete: {message}")
      :pipe_closed => 141  // as other commands end after `| head`
    }
  }
}

fn report_error(exit_code: u8, message: Str) -> u8 {
  io.report(exit_code, "skips: {system.unquoted_line(message)}")
}

fn run(command: Command) -> u8 {
  refuse_output_among(command.sources_read())
  match command {
    :check(file, inputs) => check(Plan(load_questionnaire(file)), inputs)
    :expand(file, inputs, options) => expand(Plan(load_questionnaire(file)), inputs, options)
    :squeeze(file, inputs, options) => squeeze(load_questionnaire(file), inputs, options)
    :visits(file, inputs) => list_visits(Plan(load_questionnaire(file)), inputs)
    :merge(file, inputs) => merge(Plan(load_questionnaire(file)), inputs)
  }
}

fn check(plan: Plan, inputs: Inputs) -> u8 {
  var report = Report()
  for source in sources(inputs) {
    tallies = pipeline.run(
      source,
      batches.piece_sizes(plan.codec),
      () => Checker(plan),
      Checker.into_tally,
      damaged_record,
    )

    report.add(tallies)
  }

  report.print_ending(print)
  if report.has_faults() { 1 } else { 0 }
}

fn expand(plan: Plan, inputs: Inputs, options: Options) -> u8 {
  tables = quads.Tables(options.numbering(plan.survey))
  print("{forms.heading(plan.survey)}\n")

  // The forms are several times as long as the records, and each core holds two pieces' worth.
  sizes = batches.piece_sizes(plan.codec, usual: 1 << 16)
  for source in sources(inputs) {
    _ = pipeline.run(source, sizes, () => Expander(plan, tables), _ => true, damaged_record)
  }

  0
}

fn squeeze(survey: Questionnaire, inputs: Inputs, options: Options) -> u8 {
  numbering = options.numbering(survey)
  codec = Codec(survey)
  sizes = squeezer.piece_sizes(survey)
  for source in sources(inputs) {
    _ = pipeline.run(source, sizes, () => Squeezer(survey, codec, numbering), _ => true, bad_line)
  }

  0
}

fn list_visits(plan: Plan, inputs: Inputs) -> u8 {
  archive = load_records(plan, inputs, :owing)
  visits.print_list(plan, archive.records(), print)
  0
}

fn merge(plan: Plan, inputs: Inputs) -> u8 {
  archive = load_records(plan, inputs, :every_record)
  notices = merger.print_merged(plan, archive.records(), print)
  if notices.is_empty() { return 0 }

  // If standard error fails, only the exit code is left to tell.
  print_notices(notices, plan.survey.questions, lines => { _ = Stderr.write(lines) })
  1
}

fn load_records(plan: Plan, inputs: Inputs, selection: Selection) -> Archive {
  var archive = Archive()
  for source in sources(inputs) {
    by_core = pipeline.run(
      source,
      batches.piece_sizes(plan.codec),
      () => Collector(plan, selection),
      Collector.into_bundles,
      damaged_record,
    )

    archive.add(by_core)
  }

  archive
}

fn damaged_record(fault: Fault) -> Text {
  "record {fault.item_number}, at byte {fault.offset}: {fault.message}"
}

fn bad_line(fault: Fault) -> Text { "line {fault.item_number}: {fault.message}" }

fn load_questionnaire(file: cli.File) -> Questionnaire {
  text = io.read_text(file.path()) catch e { fail unreadable(e) }
  questionnaire.parse(text) catch Mistake(mistake) {
    fail Failure.bad_input("{file.text()}: line {mistake.line_number}: {mistake.message}")
  }
}

fn Options.numbering(self, survey: Questionnaire) -> Numbering {
  list = @codes else return Numbering()
  numberings.parse(list, survey) catch e { fail Failure.bad_input("--codes: {e.message}") }
}

fn Command.sources_read(self) -> List<Source> {
  match self {
    :check(file, inputs)
      | :expand(file, inputs, _)
      | :squeeze(file, inputs, _)
      | :visits(file, inputs)
      | :merge(file, inputs) => [Source.named(file.path())] + sources(inputs)
  }
}

fn sources(inputs: Inputs) -> List<Source> {
  if inputs.is_empty() { return [:standard_input] }
  inputs.map(input => if input.path() is some(path) { :named(path) } else { :standard_input })
}
