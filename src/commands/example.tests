// The files in example/, as README.md uses them.
import server/scenarios { CommandResult, run_command, write_file }
import ../main { run_binary, with_tool }
import ./samples { family_heading }

const example_questionnaire: [u8] = embed "../../example/questionnaire.txt"
const example_records: [u8] = embed "../../example/district.bin"
const example_forms: [u8] = embed "../../example/district.csv"
const example_second_visits: [u8] = embed "../../example/second.csv"

test "the example's records and forms match each other" with scenarios {
  with_tool(example_questionnaire, () => {
    write_file("forms", example_forms)
    expect run_command("expand survey", input: example_records).stdout.bytes == example_forms
    expect run_binary("squeeze survey forms") == (0, copy example_records, "")
  })
}

test "so do its records and its forms with the office's numbers" with scenarios {
  codes = "--codes skipped=-1,missed=998,refused=999"
  forms = family_heading + """
    101,1,2,34,2,1,38,0
    101,2,2,4,1,-1,-1,-1
    102,1,1,51,1,998,undecidable,absent
    102,2,1,6,2,unexpected:1,-1,absent
    103,1,2,999,2,undecidable:0,undecidable,undecidable
    104,1,2,29,2,1,invalid:400,999

    """
  with_tool(example_questionnaire, () => {
    expect run_command("expand {codes} survey", input: example_records).stdout == forms
    expect run_binary("squeeze {codes} survey", [forms]) == (0, copy example_records, "")
  })
}

test "the example's round of visits closes its households" with scenarios {
  list = """
    household 102: 1 answer owed
      person 1, edition 1
        ask works
        maybe hours if works = 1
    household 104: 1 answer owed
      person 1, edition 2
        ask hours, was 400

    """
  total =
    "total: 6 people, 0 missed, 0 invalid, 1 unexpected, 3 undecidable, 0 households to revisit\n"
  with_tool(example_questionnaire, () => {
    write_file("district", example_records)
    expect run_command("visits survey district") == CommandResult { stdout: list }

    write_file("forms", example_second_visits)
    write_file("second", run_binary("squeeze survey forms").1)
    merged = run_binary("merge survey district second").1
    expect run_command("check survey", input: merged).stdout.ends_with(total)
  })
}
