// `skips check`, on a simulated machine.
import server/scenarios { CommandResult, run_command, write_file }
import ../main { refused_input, with_tool }
import ./samples { district, family_survey, record, refused, work_survey }

test "check lists the findings, and the households to revisit" with scenarios {
  expected = """
    missed: household 3, person 1: works
    undecidable: household 3, person 1: hours
    unexpected: household 4, person 1: works = 1
    unexpected: household 4, person 1: hours = refused
    undecidable: household 5, person 1: works = 1
    undecidable: household 5, person 1: hours
    missed: household 3, person 2: age
    undecidable: household 3, person 2: works
    undecidable: household 3, person 2: hours = refused
    invalid: household 2, person 2: hours = 200
    revisit: household 2: 1 answer owed
    revisit: household 3: 2 answers owed
    total: 8 people, 2 missed, 1 invalid, 2 unexpected, 5 undecidable, 2 households to revisit

    """
  with_tool(work_survey, () => {
    write_file("district", district())
    expect run_command("check survey district") == CommandResult { exit_code: 1, stdout: expected }

    // Household 3 has a person in each of these files.
    write_file("first", district()[..48])
    write_file("rest", district()[48..])
    expect run_command("check survey first rest").stdout == expected
  })
}

test "a household's debts are joined across files, however large its number is" with scenarios {
  expected = """
    missed: household 2139062143, person 1: hours
    missed: household 0, person 1: sex
    invalid: household 1073741824, person 1: sex = 3
    missed: household 2139062143, person 2: sex
    revisit: household 0: 1 answer owed
    revisit: household 1073741824: 1 answer owed
    revisit: household 2139062143: 2 answers owed
    total: 5 people, 3 missed, 1 invalid, 0 unexpected, 0 undecidable, 3 households to revisit

    """
  with_tool(family_survey, () => {
    write_file("a", record(0x7f7f_7f7f, 1, 1, 0b111, [1, 40, 1]) + record(0, 1, 1, 0b10, [4]))
    write_file("b", record(0x4000_0000, 1, 1, 0b11, [3, 4]))
    write_file("c", "")
    write_file("d", record(0x7f7f_7f7f, 2, 1, 0b10, [9]) + record(0x4000_0001, 1, 1, 0b11, [1, 4]))
    expect run_command("check survey a b c d") == CommandResult { exit_code: 1, stdout: expected }
  })
}

test "a refusal is nobody's fault, and sends nobody back" with scenarios {
  expected = """
    undecidable: household 1, person 1: works
    total: 1 person, 0 missed, 0 invalid, 0 unexpected, 1 undecidable, 0 households to revisit

    """
  with_tool(work_survey, () => {
    expect run_command("check survey", input: record(1, 1, 1, 0b1, [refused]))
      == CommandResult { stdout: expected }
  })
}

test "an undecidable answer is no fault, even one that can't be right" with scenarios {
  expected = """
    undecidable: household 1, person 1: hours = 5000
    total: 1 person, 0 missed, 0 invalid, 0 unexpected, 1 undecidable, 0 households to revisit

    """

  // The age alone rules the question out, and 5000 isn't one of its codes.
  survey = work_survey.replace("works = 1", "works = 1 and age >= 15")
  with_tool(survey, () => {
    expect run_command("check survey", input: record(1, 1, 2, 0b111, [13, refused, 5000]))
      == CommandResult { stdout: expected }
  })
}

test "a decider that doesn't apply fails even !=, and even if it was answered" with scenarios {
  survey = """
    question age 0..120
    question works 0..1
    question seeking 0..1
    edition 1
      age
      works if age >= 15
      seeking if works != 1
    """
  expected = """
    unexpected: household 7, person 1: works = 0
    unexpected: household 7, person 2: works = 0
    unexpected: household 7, person 2: seeking = 1
    total: 2 people, 0 missed, 0 invalid, 3 unexpected, 0 undecidable, 0 households to revisit

    """
  with_tool(survey, () => {
    records = record(7, 1, 1, 0b11, [6, 0]) + record(7, 2, 1, 0b111, [9, 0, 1])
    expect run_command("check survey", input: records)
      == CommandResult { exit_code: 1, stdout: expected }
  })
}

test "a person's second record doesn't clear what the first one owes" with scenarios {
  expected = """
    missed: household 1, person 1: works
    revisit: household 1: 1 answer owed
    total: 2 people, 1 missed, 0 invalid, 0 unexpected, 0 undecidable, 1 household to revisit

    """
  with_tool(work_survey, () => {
    records = record(1, 1, 1, 0b01, [40]) + record(1, 1, 1, 0b11, [40, 1])
    expect run_command("check survey", input: records)
      == CommandResult { exit_code: 1, stdout: expected }
  })
}

test "a question's name is reported whole, however long it is" with scenarios {
  name = "abcdefghij".repeat(30).first_bytes(each(31, 32, 33, 300))
  with_tool("question {name} 0..9\nedition 1\n{name}", () => {
    expect run_command("check survey", input: record(1, 1, 1, 0b1, [10])).stdout
      .starts_with("invalid: household 1, person 1: {name} = 10\nrevisit: ")
  })
}

test "after damage, check gives no list of visits that could pass for the whole" with scenarios {
  with_tool(work_survey, () => {
    expect run_command(
      "check survey",
      input: record(1, 1, 1, 0b1, [40]) + record(1, 2, 1, 0b100, []),
    )
      == refused_input(
        "standard input: record 2, at byte 11: the mask has a bit for a question past the end of the form",
        "missed: household 1, person 1: works\n",
      )
  })
}

test "the findings before a file's damage are listed, and none after it" with scenarios {
  records = record(7, 1, 1, 0b11, [1, 51]) + record(7, 2, 1, 0b10000, [1]) + record(8, 1, 1, 0, [])
  with_tool(family_survey, () => {
    write_file("district", records)
    expect run_command("check survey district") == refused_input(
      "district: record 2, at byte 13: the mask has a bit for a question past the end of the form",
      "missed: household 7, person 1: works\nundecidable: household 7, person 1: hours\n",
    )
  })
}

test "an empty file is a district with nobody in it" with scenarios {
  total =
    "total: 0 people, 0 missed, 0 invalid, 0 unexpected, 0 undecidable, 0 households to revisit\n"
  with_tool(family_survey, () => {
    write_file("empty", "")
    expect run_command("check survey empty") == CommandResult { stdout: total }
  })
}
