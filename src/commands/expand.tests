// `skips expand`, on a simulated machine. codes.tests has its `--codes`.
import server/scenarios { CommandResult, run_command, write_file }
import ../main { with_tool }
import ./samples { district, district_forms, record, work_heading, work_survey }

test "expand shows every kind of mark" with scenarios {
  with_tool(work_survey, () => {
    write_file("district", district())
    expect run_command("expand survey district") == CommandResult { stdout: district_forms }
  })
}

test "either side of an 'or' is enough, but not while a decider is missing" with scenarios {
  survey = """
    question age 0..120
    question sex 1..2
    question pension 0..1
    edition 1
      age
      sex
      pension if age >= 65 or sex = 2 and age >= 60
    """
  records = concat([
    record(7, 1, 1, 0b111, [70, 1, 1]),
    record(7, 2, 1, 0b011, [62, 1]),
    record(7, 3, 1, 0b111, [62, 2, 0]),
    record(8, 1, 1, 0b101, [70, 1]),
    record(8, 2, 1, 0b111, [125, 2, 7]),
  ])
  expected = """
    household,person,edition,age,sex,pension
    7,1,1,70,1,1
    7,2,1,62,1,skipped
    7,3,1,62,2,0
    8,1,1,70,missed,undecidable:1
    8,2,1,invalid:125,2,undecidable:7

    """
  with_tool(survey, () => {
    expect run_command("expand survey", input: records) == CommandResult { stdout: expected }
  })
}

test "records come from several files, or from standard input" with scenarios {
  with_tool(work_survey, () => {
    write_file("first", district()[..15])
    write_file("rest", district()[15..])
    expect run_command("expand survey first rest") == CommandResult { stdout: district_forms }
    expect run_command("expand survey", input: district()).stdout == district_forms
    expect run_command("expand survey - rest", input: district()[..15]).stdout == district_forms
    expect run_command("expand survey") == CommandResult { stdout: work_heading }
  })
}
