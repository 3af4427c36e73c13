// `skips visits`, on a simulated machine.
import random
import server/scenarios { CommandResult, run_command, write_file }
import ../main { run_binary, with_tool }
import ../model
import ./samples { family_survey, record, refused }

test "visits goes by household and person, with each edition's own order and rules" with scenarios {
  expected = """
    household 9: 1 answer owed
      person 1, edition 1
        ask works
        maybe hours if works = 1
    household 10: 3 answers owed
      person 1, edition 1
        ask sex
        ask hours, was 120
      person 2, edition 2
        ask age
        maybe children if sex = 2 and age>=12
        maybe works if age >= 16
        maybe hours if works = 1

    """
  north =
    record(10, 2, 2, 0b10, [2]) + record(8, 1, 1, 0b111, [1, 6, 1]) + record(9, 1, 1, 0b11, [1, 51])
  with_tool(family_survey, () => {
    write_file("north", north)
    expect run_command("visits survey north -", input: record(10, 1, 1, 0b1110, [30, 1, 120]))
      == CommandResult { stdout: expected }
  })
}

test "visits lists a person's records in order, and no undecidable code that's valid"
    with scenarios {
  expected = """
    household 7: 2 answers owed
      person 1, edition 2
        ask age, was 125
        maybe hours if works = 1
      person 1, edition 1
        ask sex

    """
  works = each(1, refused)
  records = record(7, 1, 2, 0b11111, [125, 2, 0, works, 120]) + record(7, 1, 1, 0b10, [4])
  with_tool(family_survey, () => {
    expect run_command("visits survey", input: records) == CommandResult { stdout: expected }
  })
}

test "visits leaves out what a refusal keeps undecidable" with scenarios {
  with_tool(family_survey, () => {
    expect run_command("visits survey", input: record(7, 1, 2, 0b01, [refused])) == CommandResult {
      stdout: "household 7: 1 answer owed\n  person 1, edition 2\n    ask sex\n",
    }

    expect run_command("visits survey", input: record(7, 1, 2, 0b11, [refused, 2]))
      == CommandResult {}
    expect run_command("visits survey") == CommandResult {}
  })
}

test "a file that's given twice doubles its debts" with scenarios {
  expected = """
    household 7: 4 answers owed
      person 1, edition 2
        ask hours, was 120
      person 1, edition 2
        ask hours, was 120
      person 2, edition 1
        ask sex
      person 2, edition 1
        ask sex

    """
  with_tool(family_survey, () => {
    write_file("district", record(7, 2, 1, 0b10, [4]) + record(7, 1, 2, 0b11011, [40, 1, 1, 120]))
    expect run_command("visits survey district district") == CommandResult { stdout: expected }
  })
}

test "one visit is enough" (seed: u64) with scenarios {
  census = model.any_census(seed).without_repeats()
  var rng = random.new(seed), second = List<u8>()
  for interview in reverse census.interviews {
    second += interview.second_visit(census.questions, edit rng).record()
  }

  with_tool(census.questionnaire(), () => {
    write_file("first", census.records())
    expect run_command("visits survey first").stdout == census.visits()

    write_file("second", second)
    (exit_code, merged, _) = run_binary("merge survey first second")
    expect exit_code == 0 and run_command("visits survey", input: merged) == CommandResult {}
    report = run_command("check survey", input: merged).stdout
    expect report.contains("total: {census.interviews.size} p")
    expect report.ends_with(", 0 households to revisit\n")
  })
}
