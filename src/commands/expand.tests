// `skips expand`, on a simulated machine. codes.tests has its `--codes`.
import server/scenarios { CommandResult, run_command, write_file }
import ../main { with_tool }
import ./samples { district, district_forms, work_heading, work_survey }

test "expand shows every kind of mark" with scenarios {
  with_tool(work_survey, () => {
    write_file("district", district())
    expect run_command("expand survey district") == CommandResult { stdout: district_forms }
  })
}

test "records come from several files, or from standard input" with scenarios {
  with_tool(work_survey, () => {
    write_file("first", district()[..15])
    write_file("rest", district()[15..])
    expect run_command("expand survey first rest") == CommandResult { stdout: district_forms }
    expect run_command("expand survey", input: district()).stdout == district_forms
    expect run_command("expand survey - rest", input: district()[..15]).stdout == district_forms
    expect run_command("expand survey") == CommandResult { stdout: work_heading }
  })
}
