// These tests run the real main on a simulated machine.
import random
import tasks
import server/scenarios { CommandResult, run_command, start_command, write_file }
import ./commands/samples {
  district, family_heading, family_survey, radio_questions, record, refused, work_heading,
  work_survey,
}
import ./model

// The machine starts with just the questionnaire, in the file `survey`.
pub fn with_tool(survey: [u8], scene: fn()) {
  scenarios.run(main, autostart: false, files: [("survey", survey)], scene)
}

// Returns the exit code, the output and the errors of a command whose output isn't text. There's a
// pause after each part of the input.
pub fn run_binary(arguments: Str, input: List<Text> = []) -> (Int, List<u8>, Text) {
  process = start_command(arguments)
  for part in input {
    process.type_text(part)
    _ = tasks.sleep(1s)
  }

  process.close_input()
  exit_code = process.wait_for_exit(1m) else panic("the command didn't end")
  (exit_code, process.stdout_bytes(), process.stderr())
}

pub fn refused_input(message: Str, stdout: Str = "") -> CommandResult {
  CommandResult { exit_code: 2, stdout, stderr: "skips: {message}\n" }
}

test "a reader that goes away ends the run quietly" with scenarios {
  with_tool(work_survey, () => {
    write_file("district", district())
    process = start_command("{each("check", "expand", "visits", "merge")} survey district")
    process.close_output()
    expect process.wait_for_exit(1m) == 141 and process.stderr() == ""
  })
}

test "input that can't be used is reported with its place" with scenarios {
  with_tool(work_survey, () => {
    write_file("district", district())
    expect run_command("expand nowhere") == refused_input("nowhere: no such file or folder")
    expect run_command("expand survey nowhere")
      == refused_input("nowhere: no such file or folder", work_heading)

    write_file("typo", "question age 0..120\nedition 1\nsex")
    expect run_command("expand typo")
      == refused_input("typo: line 3: sex hasn't been declared as a question")

    write_file("cut", district()[..20])
    expect run_command("expand survey cut district") == refused_input(
      "cut: record 2, at byte 15: the input ends in the middle of the record",
      "{work_heading}1,1,2,40,1,0\n",
    )
    expect run_command("expand survey", input: record(1, 1, 3, 0, [])) == refused_input(
      "standard input: record 1, at byte 0: the questionnaire has no edition 3",
      work_heading,
    )
  })
}

test "every command refuses a questionnaire with a comma in a number" with scenarios {
  (text, line_number) = each(
    (
      "question income 0..60000\nquestion benefit 0..1\n"
        + "edition 1\n  income\n  benefit if income in 0..12,500\n",
      5,
    ),
    ("question income 0..50,000\nedition 1\n  income\n", 1),
    ("question hours 0..168,999\nedition 1\n  hours\n", 1),
  )
  message = "a number can't have a comma in it. Between two codes, put a space after the comma"
  with_tool(text, () => {
    command = each("check", "expand", "squeeze", "visits", "merge")
    expect run_command("{command} survey", input: record(1, 1, 1, 0b1, [9000]))
      == refused_input("survey: line {line_number}: {message}")
  })
}

test "every command refuses a questionnaire with a CR alone" with scenarios {
  (text, line_number) = each(
    ("{radio_questions}edition 1\n  age # years\r  works if age >= 15\n  radio\n", 5),
    ("{radio_questions}edition 1\n  age\n".replace("\n", "\r"), 1),
  )
  with_tool(text, () => {
    command = each("check", "expand", "squeeze", "visits", "merge")
    expect run_command("{command} survey", input: record(7, 1, 1, 0b11, [40, 1]))
      == refused_input("survey: line {line_number}: a CR alone doesn't end a line. Use LF or CR LF")
  })
}

test "a questionnaire can mix LF with CR LF" with scenarios {
  text = "{radio_questions}edition 1\r\n  age # years\r\n\r\n  works if age >= 15\n  radio"
  with_tool(text, () => {
    expect run_command("expand survey", input: record(7, 1, 1, 0b11, [40, 1]))
      == CommandResult { stdout: "household,person,edition,age,works,radio\n7,1,1,40,1,missed\n" }
  })
}

test "other commas separate codes, which may have leading zeros" with scenarios {
  text = """
    question relation 1,2,9
    question month 01..12,99
    question job 1,1000..9629  # about 1,500 trades
    question hours 0..168, 999
    edition 1
      relation
      month
      job if relation in 1,2
      hours if job in 1,1000..9629
    """
  expected = """
    household,person,edition,relation,month,job,hours
    7,1,1,2,99,1100,missed
    7,2,1,9,invalid:14,skipped,skipped

    """
  with_tool(text, () => {
    records = record(7, 1, 1, 0b111, [2, 99, 1100]) + record(7, 2, 1, 0b011, [9, 14])
    expect run_command("expand survey", input: records) == CommandResult { stdout: expected }
  })
}

test "visits goes by household and person, with each edition's own order and rules" with scenarios {
  expected = """
    household 9: 1 answer owed
      person 1, edition 1
        ask works
        maybe hours if works = 1
    household 10: 3 answers owed
      person 1, edition 1
        ask sex
        ask hours, was 120
      person 2, edition 2
        ask age
        maybe children if sex = 2 and age>=12
        maybe works if age >= 16
        maybe hours if works = 1

    """
  north =
    record(10, 2, 2, 0b10, [2]) + record(8, 1, 1, 0b111, [1, 6, 1]) + record(9, 1, 1, 0b11, [1, 51])
  with_tool(family_survey, () => {
    write_file("north", north)
    expect run_command("visits survey north -", input: record(10, 1, 1, 0b1110, [30, 1, 120]))
      == CommandResult { stdout: expected }
  })
}

test "visits lists a person's records in order, and no undecidable code that's valid"
    with scenarios {
  expected = """
    household 7: 2 answers owed
      person 1, edition 2
        ask age, was 125
        maybe hours if works = 1
      person 1, edition 1
        ask sex

    """
  works = each(1, refused)
  records = record(7, 1, 2, 0b11111, [125, 2, 0, works, 120]) + record(7, 1, 1, 0b10, [4])
  with_tool(family_survey, () => {
    expect run_command("visits survey", input: records) == CommandResult { stdout: expected }
  })
}

test "visits leaves out what a refusal keeps undecidable" with scenarios {
  with_tool(family_survey, () => {
    expect run_command("visits survey", input: record(7, 1, 2, 0b01, [refused])) == CommandResult {
      stdout: "household 7: 1 answer owed\n  person 1, edition 2\n    ask sex\n",
    }

    expect run_command("visits survey", input: record(7, 1, 2, 0b11, [refused, 2]))
      == CommandResult {}
    expect run_command("visits survey") == CommandResult {}
  })
}

fn expect_merge(survey: Str, first: [u8], second: [u8], merged: List<u8>, errors: Text = "") {
  with_tool(survey, () => {
    write_file("first", first)
    write_file("second", second)
    expect run_binary("merge survey first second") == (Int(errors != ""), merged, errors)
  })
}

test "merge writes people in the order that they first appear" with scenarios {
  (child, newcomer) = (record(7, 1, 2, 0b11, [4, 1]), record(8, 1, 1, 0b11, [2, 3]))
  expect_merge(
    family_survey,
    record(9, 1, 1, 0b11, [1, 51]) + child + record(9, 2, 2, 0b11111, [29, 2, 1, 1, 120]),
    record(9, 2, 2, 0b10000, [0]) + newcomer + record(9, 1, 1, 0b1100, [1, 40]),
    record(9, 1, 1, 0b1111, [1, 51, 1, 40])
      + child
      + record(9, 2, 2, 0b11111, [29, 2, 1, 1, 0])
      + newcomer,
  )
}

test "merge keeps an answer that a corrected age rules out" with scenarios {
  expect_merge(
    family_survey,
    record(7, 1, 1, 0b1111, [1, 41, 1, 120]) + record(7, 1, 1, 0b1010, [14, 110]),
    record(7, 1, 1, 0b11, [0, 127]),
    record(7, 1, 1, 0b1111, [1, 14, 1, 110]),
    "skips: household 7, person 1: changed age from 41 to 14\n",
  )
}

test "a refusal is worse than a code, and better than any other number" with scenarios {
  (earlier, later, kept) =
    each((38, refused, 38), (refused, 0, 0), (400, refused, refused), (refused, 400, refused))
  expect_merge(
    work_survey,
    record(7, 1, 2, 0b100, [earlier]),
    record(7, 1, 2, 0b100, [later]),
    record(7, 1, 2, 0b100, [kept]),
  )
}

test "a merged record has the earliest edition with a place for everything" with scenarios {
  expect_merge(
    family_survey,
    record(7, 1, 1, 0b11, [2, 30]) + record(7, 2, 1, 0b11, [2, 33]),
    record(7, 1, 2, 0b1001, [31, 0]) + record(7, 2, 2, 0b1100, [2, 0]),
    record(7, 1, 1, 0b111, [2, 31, 0]) + record(7, 2, 2, 0b1111, [33, 2, 2, 0]),
    "skips: household 7, person 1: changed age from 30 to 31\n",
  )
}

test "if none of a person's own editions has, their records are left as they are" with scenarios {
  text = "question age 0..120\nquestion radio 0..1\nquestion phone 0..1\n"
    + "edition 1\nage\nradio\nedition 2\nphone\nage\nedition 3\nage\nradio\nphone\n"
  (radio, phone) = (record(7, 1, 1, 0b11, [40, 1]), record(7, 1, 2, 0b11, [0, 41]))
  expect_merge(
    text,
    radio + record(7, 2, 1, 0b10, [0]),
    record(7, 2, 2, 0b10, [9]) + phone,
    radio + phone + record(7, 2, 1, 0b11, [9, 0]),
    "skips: household 7, person 1: none of their editions has a place for every answer\n",
  )
}

test "merge names a person whose answer a mistyped visit changed" with scenarios {
  neighbor = record(102, 1, 1, 0b11, [1, 51])
  expect_merge(
    family_survey,
    record(101, 1, 2, 0b11111, [34, 2, 0, 1, 38]) + neighbor,
    record(101, 1, 1, 0b1100, [1, 40]),
    record(101, 1, 2, 0b11111, [34, 2, 0, 1, 40]) + neighbor,
    "skips: household 101, person 1: changed hours from 38 to 40\n",
  )
}

test "a person's changes share a line, in the full form's order" with scenarios {
  expect_merge(
    family_survey,
    record(7, 1, 1, 0b1111, [2, 125, 0, 38]) + record(7, 1, 2, 0b10001, [34, 40]),
    record(7, 1, 1, 0b10, [35]) + record(7, 1, 2, 0b11011, [71, 1, 1, 38]),
    record(7, 1, 1, 0b1111, [1, 71, 1, 38]),
    "skips: household 7, person 1: changed age from 34 to 71, sex from 2 to 1, "
      + "works from 0 to 1, hours from 40 to 38\n",
  )
}

test "a repeated code is no change, and nor is replacing nothing or an invalid number"
    with scenarios {
  woman = record(101, 1, 2, 0b11111, [34, 2, 0, 1, 38])
  expect_merge(
    family_survey,
    woman + record(7, 1, 1, 0b1011, [1, 51, 120]),
    woman + record(7, 1, 1, 0b1111, [1, 125, 1, 40]),
    woman + record(7, 1, 1, 0b1111, [1, 51, 1, 40]),
  )
}

test "merging changes nothing that's merged already, or has nobody repeated" (seed: u64)
    with scenarios {
  census = model.any_census(seed)
  with_tool(census.questionnaire(), () => {
    write_file("district", census.records())
    (_, merged, errors) = run_binary("merge survey district")
    apart = errors.lines().filter(line => line.ends_with("every answer")).map(line => "{line}\n")
    write_file("merged", merged)
    expect run_binary("merge survey merged") == (Int(apart.size > 0), merged, apart.join(""))

    records = census.without_repeats().records()
    write_file("district", records)
    expect run_binary("merge survey district") == (0, records, "")
    expect run_binary("merge survey district district") == (0, records, "")
  })
}

test "a valid answer is still there after merging, or else the user is told" (seed: u64)
    with scenarios {
  census = model.any_census(seed)
  with_tool(census.questionnaire(), () => {
    write_file("district", census.records())
    (exit_code, merged, errors) = run_binary("merge survey district")
    expect exit_code == Int(errors != "")

    forms = run_command("expand survey", input: merged).stdout
    (form_lines, error_lines) = (forms.lines(), errors.lines())
    for each in census.interviews {
      rows = form_lines
        .filter(line => line.starts_with("{each.household},{each.person},"))
        .map(line => line.split(',').list())
      who = "skips: household {each.household}, person {each.person}: changed "
      told = error_lines.filter(line => line.starts_with(who))
      for index, question in census.questions {
        :number(code) = each.stored[index] else continue
        if not question.allows(code) { continue }
        is_kept = rows.any(cells => ":{cells[3 + index]}".ends_with(":{code}"))
        expect is_kept or told.any(line => line.contains(" {question.name} from "))
      }
    }
  })
}

test "one visit is enough" (seed: u64) with scenarios {
  census = model.any_census(seed).without_repeats()
  var rng = random.new(seed), second = List<u8>()
  for interview in reverse census.interviews {
    second += interview.second_visit(census.questions, edit rng).record()
  }

  with_tool(census.questionnaire(), () => {
    write_file("first", census.records())
    expect run_command("visits survey first").stdout == census.visits()

    write_file("second", second)
    (exit_code, merged, _) = run_binary("merge survey first second")
    expect exit_code == 0 and run_command("visits survey", input: merged) == CommandResult {}
    report = run_command("check survey", input: merged).stdout
    expect report.contains("total: {census.interviews.size} p")
    expect report.ends_with(", 0 households to revisit\n")
  })
}

test "unusable input is reported as check does it, and nothing is written" with scenarios {
  command = each("visits", "merge")
  second: List<u8>? = each(
    none,
    copy district()[..20],
    district() + record(1, 1, 3, 0, []),
    district() + record(1, 1, 1, 0b100, []),
    district() + record(1, 1, 1, 0b1, [0xfffe]) + district(),
  )
  with_tool(work_survey, () => {
    write_file("district", district())
    if second is some(bytes) { write_file("second", bytes) }
    stderr = run_command("check survey district second").stderr
    expect stderr.starts_with("skips: second: ")
    expect run_command("{command} survey district second") == CommandResult { exit_code: 2, stderr }
  })
}

test "the commands agree with the model" (seed: u64) with scenarios {
  census = model.any_census(seed)
  with_tool(census.questionnaire(), () => {
    write_file("district", census.records())
    expect run_command("expand survey district") == CommandResult { stdout: census.full_forms() }
    (exit_code, stdout) = census.report()
    expect run_command("check survey district") == CommandResult { exit_code, stdout }
    expect run_command("visits survey district") == CommandResult { stdout: census.visits() }
    expect run_binary("merge survey district") == census.merged()

    write_file("forms", census.full_forms())
    expect run_binary("squeeze survey forms") == (0, census.records(), "")
  })
}

const example_questionnaire: [u8] = embed "../example/questionnaire.txt"
const example_records: [u8] = embed "../example/district.bin"
const example_forms: [u8] = embed "../example/district.csv"

test "the example's records and forms match each other" with scenarios {
  with_tool(example_questionnaire, () => {
    write_file("forms", example_forms)
    expect run_command("expand survey", input: example_records).stdout.bytes == example_forms
    expect run_binary("squeeze survey forms") == (0, copy example_records, "")
  })
}

test "so do its records and its forms with the office's numbers" with scenarios {
  codes = "--codes skipped=-1,missed=998,refused=999"
  forms = family_heading + """
    101,1,2,34,2,1,38,0
    101,2,2,4,1,-1,-1,-1
    102,1,1,51,1,998,undecidable,absent
    102,2,1,6,2,unexpected:1,-1,absent
    103,1,2,999,2,undecidable:0,undecidable,undecidable
    104,1,2,29,2,1,invalid:400,999

    """
  with_tool(example_questionnaire, () => {
    expect run_command("expand {codes} survey", input: example_records).stdout == forms
    expect run_binary("squeeze {codes} survey", [forms]) == (0, copy example_records, "")
  })
}

const example_second_visits: [u8] = embed "../example/second.csv"

test "the example's round of visits closes its households" with scenarios {
  list = """
    household 102: 1 answer owed
      person 1, edition 1
        ask works
        maybe hours if works = 1
    household 104: 1 answer owed
      person 1, edition 2
        ask hours, was 400

    """
  total =
    "total: 6 people, 0 missed, 0 invalid, 1 unexpected, 3 undecidable, 0 households to revisit\n"
  with_tool(example_questionnaire, () => {
    write_file("district", example_records)
    expect run_command("visits survey district") == CommandResult { stdout: list }

    write_file("forms", example_second_visits)
    write_file("second", run_binary("squeeze survey forms").1)
    merged = run_binary("merge survey district second").1
    expect run_command("check survey", input: merged).stdout.ends_with(total)
  })
}
