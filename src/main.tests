// Runs the real main on a simulated machine. The tests here are of what the commands share: reading
// the questionnaire, and trouble with the input or the output. Each command's own are in commands/.
import tasks
import server/scenarios { CommandResult, run_command, start_command, write_file }
import ./commands/samples { district, radio_questions, record, work_heading, work_survey }
import ./model

// The machine starts with just the questionnaire, in the file `survey`.
pub fn with_tool(survey: [u8], scene: fn()) {
  scenarios.run(main, autostart: false, files: [("survey", survey)], scene)
}

// Returns the exit code, the output and the errors of a command whose output isn't text. There's a
// pause after each part of the input.
pub fn run_binary(arguments: Str, input: List<Text> = []) -> (Int, List<u8>, Text) {
  process = start_command(arguments)
  for part in input {
    process.type_text(part)
    _ = tasks.sleep(1s)
  }

  process.close_input()
  exit_code = process.wait_for_exit(1m) else panic("the command didn't end")
  (exit_code, process.stdout_bytes(), process.stderr())
}

pub fn refused_input(message: Str, stdout: Str = "") -> CommandResult {
  CommandResult { exit_code: 2, stdout, stderr: "skips: {message}\n" }
}

test "the commands agree with the model" (seed: u64) with scenarios {
  census = model.any_census(seed)
  with_tool(census.questionnaire(), () => {
    write_file("district", census.records())
    expect run_command("expand survey district") == CommandResult { stdout: census.full_forms() }
    (exit_code, stdout) = census.report()
    expect run_command("check survey district") == CommandResult { exit_code, stdout }
    expect run_command("visits survey district") == CommandResult { stdout: census.visits() }
    expect run_binary("merge survey district") == census.merged()

    write_file("forms", census.full_forms())
    expect run_binary("squeeze survey forms") == (0, census.records(), "")
  })
}

test "input that can't be used is reported with its place" with scenarios {
  with_tool(work_survey, () => {
    expect run_command("expand nowhere") == refused_input("nowhere: no such file or folder")
    expect run_command("expand survey nowhere")
      == refused_input("nowhere: no such file or folder", work_heading)

    write_file("typo", "question age 0..120\nedition 1\nsex")
    expect run_command("expand typo")
      == refused_input("typo: line 3: sex hasn't been declared as a question")

    write_file("cut", district()[..20])
    write_file("district", district())
    expect run_command("expand survey cut district") == refused_input(
      "cut: record 2, at byte 15: the input ends in the middle of the record",
      "{work_heading}1,1,2,40,1,0\n",
    )
    expect run_command("expand survey", input: record(1, 1, 3, 0, [])) == refused_input(
      "standard input: record 1, at byte 0: the questionnaire has no edition 3",
      work_heading,
    )
  })
}

test "unusable input is reported as check does it, and nothing is written" with scenarios {
  command = each("visits", "merge")
  second: List<u8>? = each(
    none,
    copy district()[..20],
    district() + record(1, 1, 3, 0, []),
    district() + record(1, 1, 1, 0b100, []),
    district() + record(1, 1, 1, 0b1, [0xfffe]) + district(),
  )
  with_tool(work_survey, () => {
    write_file("district", district())
    if second is some(bytes) { write_file("second", bytes) }
    stderr = run_command("check survey district second").stderr
    expect stderr.starts_with("skips: second: ")
    expect run_command("{command} survey district second") == CommandResult { exit_code: 2, stderr }
  })
}

test "a reader that goes away ends the run quietly" with scenarios {
  with_tool(work_survey, () => {
    write_file("district", district())
    process = start_command("{each("check", "expand", "visits", "merge")} survey district")
    process.close_output()
    expect process.wait_for_exit(1m) == 141 and process.stderr() == ""
  })
}

test "every command refuses a questionnaire with a comma in a number" with scenarios {
  (text, line_number) = each(
    (
      "question income 0..60000\nquestion benefit 0..1\n"
        + "edition 1\n  income\n  benefit if income in 0..12,500\n",
      5,
    ),
    ("question income 0..50,000\nedition 1\n  income\n", 1),
    ("question hours 0..168,999\nedition 1\n  hours\n", 1),
  )
  message = "a number can't have a comma in it. Between two codes, put a space after the comma"
  with_tool(text, () => {
    command = each("check", "expand", "squeeze", "visits", "merge")
    expect run_command("{command} survey", input: record(1, 1, 1, 0b1, [9000]))
      == refused_input("survey: line {line_number}: {message}")
  })
}

test "other commas separate codes, which may have leading zeros" with scenarios {
  text = """
    question relation 1,2,9
    question month 01..12,99
    question job 1,1000..9629  # about 1,500 trades
    question hours 0..168, 999
    edition 1
      relation
      month
      job if relation in 1,2
      hours if job in 1,1000..9629
    """
  expected = """
    household,person,edition,relation,month,job,hours
    7,1,1,2,99,1100,missed
    7,2,1,9,invalid:14,skipped,skipped

    """
  with_tool(text, () => {
    records = record(7, 1, 1, 0b111, [2, 99, 1100]) + record(7, 2, 1, 0b011, [9, 14])
    expect run_command("expand survey", input: records) == CommandResult { stdout: expected }
  })
}

test "every command refuses a questionnaire with a CR alone" with scenarios {
  (text, line_number) = each(
    ("{radio_questions}edition 1\n  age # years\r  works if age >= 15\n  radio\n", 5),
    ("{radio_questions}edition 1\n  age\n".replace("\n", "\r"), 1),
  )
  with_tool(text, () => {
    command = each("check", "expand", "squeeze", "visits", "merge")
    expect run_command("{command} survey", input: record(7, 1, 1, 0b11, [40, 1]))
      == refused_input("survey: line {line_number}: a CR alone doesn't end a line. Use LF or CR LF")
  })
}

test "a questionnaire can mix LF with CR LF" with scenarios {
  text = "{radio_questions}edition 1\r\n  age # years\r\n\r\n  works if age >= 15\n  radio"
  with_tool(text, () => {
    expect run_command("expand survey", input: record(7, 1, 1, 0b11, [40, 1]))
      == CommandResult { stdout: "household,person,edition,age,works,radio\n7,1,1,40,1,missed\n" }
  })
}
