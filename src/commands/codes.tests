// The `--codes` option of `expand` and `squeeze`, on a simulated machine.
import server/scenarios { CommandResult, run_command, write_file }
import ../main { refused_input, run_binary, with_tool }
import ../model
import ./samples {
  district, family_heading, family_survey, record, refused, short_heading, work_survey,
}

const all_codes = "absent=-99999,skipped=-1,missed=998,refused=999,undecidable=99999"

fn family() -> List<u8> {
  concat([
    record(1, 1, 2, 0b11111, [34, 2, 0, 1, 38]),
    record(1, 2, 2, 0b11, [4, 1]),
    record(2, 1, 1, 0b11, [1, 51]),
  ])
}

const numbered_family = family_heading + """
  1,1,2,34,2,1,38,0
  1,2,2,4,1,-1,-1,-1
  2,1,1,51,1,998,99999,-99999

  """

test "expand writes the office's numbers, for every input" with scenarios {
  with_tool(family_survey, () => {
    write_file("north", family()[..32])
    expect run_command("expand --codes {all_codes} survey north -", input: family()[32..])
      == CommandResult { stdout: numbered_family }
  })
}

test "unlisted words stay, and so do cells with a colon" with scenarios {
  records = concat([
    record(2, 2, 1, 0b111, [2, 6, 1]),
    record(3, 1, 2, 0b1010, [2, 0]),
    record(4, 1, 2, 0b11011, [29, 1, 1, 120]),
    record(5, 1, 1, 0b1111, [refused, 6, refused, 999]),
    record(6, 1, 1, 0b111, [1, refused, refused]),
  ])
  expected = family_heading + """
    2,2,1,6,2,unexpected:1,-1,absent
    3,1,2,missed,2,undecidable:0,-3,-3
    4,1,2,29,1,1,invalid:120,-1
    5,1,1,6,999,unexpected:refused,unexpected:999,absent
    6,1,1,999,1,undecidable:refused,-3,absent

    """
  with_tool(family_survey, () => {
    expect run_command(
      "expand --codes undecidable=-3,skipped=-1,refused=999 survey",
      input: records,
    ) == CommandResult { stdout: expected }
  })
}

test "a question that's named after a word keeps its name in the heading" with scenarios {
  with_tool("question missed 0..1\nedition 1\nmissed", () => {
    expect run_command("expand --codes missed=7 survey", input: record(7, 7, 1, 0, []))
      == CommandResult { stdout: "household,person,edition,missed\n7,7,1,7\n" }
  })
}

test "squeeze reads the office's numbers back" with scenarios {
  with_tool(family_survey, () => {
    expect run_binary("squeeze --codes {all_codes} survey", [numbered_family]) == (0, family(), "")
  })
}

test "squeeze reads other cells as before, and a person's own numbers too" with scenarios {
  forms = family_heading
    + "777,777,2,4,1,777,skipped,\r\n5,1,2,40,1,1,-8,777\r\n5,2,2,41,1,1,7770,777\r\n"
  records = concat([
    record(777, 777, 2, 0b11, [4, 1]),
    record(5, 1, 2, 0b1011, [40, 1, 1]),
    record(5, 2, 2, 0b11011, [41, 1, 1, 7770]),
  ])
  with_tool(family_survey, () => {
    expect run_binary("squeeze --codes skipped=777,missed=-8 survey", [forms]) == (0, records, "")
  })
}

test "squeeze takes a listed number for a word only in a question's cell, on any line"
    with scenarios {
  with_tool("question age 0..3\nquestion hours 0..3\nedition 7\nage\nhours", () => {
    // The zeros keep the second line off the sheet.
    lines = "{short_heading}\n7,7,7,7,invalid:7\n000000000007,7,7,7,invalid:7\n"
    expected = record(7, 7, 7, 0b11, [refused, 7])
    expect run_binary("squeeze --codes refused=7 survey", [lines]) == (0, expected + expected, "")
  })
}

test "a listed number is still a number behind a zero or a mark" with scenarios {
  cells = "0300,1,300,invalid:300,absent"

  // The zeros keep the second line off the sheet.
  forms = "{family_heading}7,1,1,{cells}\n000000000007,2,1,{cells}\n"
  records = record(7, 1, 1, 0b1011, [1, 300, 300]) + record(7, 2, 1, 0b1011, [1, 300, 300])
  with_tool(family_survey, () => {
    expect run_binary("squeeze --codes missed=300 survey", [forms]) == (0, records, "")
  })
}

test "squeeze refuses an unlisted negative number, and a refusal with no place" with scenarios {
  (line, message) = each(
    ("1,3,2,2,1,-1,-11,-1", "hours isn't a mark, or an answer from 0 to 65533"),
    ("1,3,1,2,1,-1,-1,-9", "children is answered, but isn't on this edition of the form"),
    ("-1,3,2,2,1,-1,-1,-1", "household isn't a number from 0 to 4294967295"),
  )
  forms = "{family_heading}1,2,2,4,1,-1,-1,-1\n{line}\n"
  with_tool(family_survey, () => {
    expect run_binary("squeeze --codes skipped=-1,refused=-9 survey", [forms])
      == (2, record(1, 2, 2, 0b11, [4, 1]), "skips: standard input: line 3: {message}\n")
  })
}

test "a list that can't be used is refused before anything is written" with scenarios {
  (list, message) = each(
    (
      "skipped=-1,invalid=-2",
      "expected skipped, missed, refused, undecidable or absent, but found 'invalid'",
    ),
    ("skipped=-1,missed=-2,skipped=-3", "skipped is given twice"),
    (
      "missed=100000",
      "missed needs a whole number from -99999 to 99999, with no plus sign or leading zeros, but has '100000'",
    ),
    ("", "expected WORD=NUMBER, but found ''"),
    ("missed=168", "missed can't be 168, since it would look like one of the codes of hours"),
    (
      "missed=-1,refused=-1",
      "missed and refused can't both be -1, since they have to be told apart",
    ),
  )
  with_tool(work_survey, () => {
    write_file("district", district())
    expect run_command("{each("expand", "squeeze")} --codes={list} survey district")
      == refused_input("--codes: {message}")
  })
}

test "a second list is refused, and so is one for a command that has no forms" with scenarios {
  command =
    each("check", "visits", "merge", "expand --codes missed=-2", "squeeze --codes missed=-2")
  with_tool(work_survey, () => {
    write_file("district", district())
    outcome = run_command("{command} --codes skipped=-1 survey district")
    expect outcome.exit_code == 2 and outcome.stdout == "" and outcome.stderr.contains("--codes")
  })
}

test "forms with the office's numbers agree with the model" (seed: u64) with scenarios {
  census = model.any_census(seed)
  codes = census.any_codes(seed)
  forms = codes.recode(census.full_forms())
  with_tool(census.questionnaire(), () => {
    expect run_command("expand --codes {codes.list()} survey", input: census.records())
      == CommandResult { stdout: forms }
    expect run_binary("squeeze --codes {codes.list()} survey", [forms]) == (0, census.records(), "")
  })
}
