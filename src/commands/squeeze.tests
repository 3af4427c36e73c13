// `skips squeeze`, on a simulated machine. codes.tests has its `--codes`.
import server/scenarios { write_file }
import ../main { run_binary, with_tool }
import ./samples {
  district, district_forms, record, short_heading, short_survey, work_heading, work_survey,
}

test "squeeze gives back the records, even after a spreadsheet has saved the forms" with scenarios {
  with_tool(work_survey, () => {
    write_file("forms", each(district_forms, "\u{feff}" + district_forms.replace("\n", "\r\n")))
    expect run_binary("squeeze survey forms forms") == (0, district() + district(), "")
  })
}

test "squeeze stops at a bad line, with the records before it" with scenarios {
  with_tool(work_survey, () => {
    write_file("forms", "{work_heading}1,1,2,40,1,0\n1,2,2,forty,,\n1,3,2,9,,\n")
    message = "skips: forms: line 3: age isn't a mark, or an answer from 0 to 65533\n"
    expect run_binary("squeeze survey forms") == (2, copy district()[..15], message)
  })
}

fn cut_off(name: Str, line_number: Int) -> Text {
  "skips: {name}: line {line_number}: it has no line ending, so the file may be cut off. "
    + "If it's whole, add one\n"
}

test "squeeze refuses a last line with no ending, after the records before it" with scenarios {
  (ending, last_line) = each(
    ("\n", "7,2,1,35,1"),
    ("\n", "7,2,1,35,"),
    ("\n", "7,2"),
    ("\r\n", "7,2,1,35,12\r"),
    ("\r\n", "\r"),
  )
  forms = [short_heading, "7,1,1,40,38", last_line].join(ending)
  first = record(7, 1, 1, 0b11, [40, 38])
  with_tool(short_survey, () => {
    expect run_binary("squeeze survey", [forms]) == (2, first, cut_off("standard input", 3))

    // The next file doesn't complete the line, even if it has just what's missing.
    write_file("north", forms)
    write_file("south", each("{short_heading}\n8,1,1,50,20\n", "\n"))
    expect run_binary("squeeze survey north south") == (2, first, cut_off("north", 3))
  })
}

test "the heading needs an ending too, whatever it holds" with scenarios {
  forms =
    each(short_heading, "{short_heading}\r", "house", "\u{feff}", "{short_heading}\r7,1,1,4,\r")
  with_tool(short_survey, () => {
    expect run_binary("squeeze survey", [forms]) == (2, [], cut_off("standard input", 1))
  })
}

test "a pause in the forms is no end, even in a cell or a line's ending" with scenarios {
  parts: List<Text> = ["\u{feff}{short_heading}", "\r\n7,1,1,40,3", "8\r", "\n7,2,1,4,", "\r\n\r\n"]
  records = record(7, 1, 1, 0b11, [40, 38]) + record(7, 2, 1, 0b01, [4])
  with_tool(short_survey, () => {
    expect run_binary("squeeze survey", parts) == (0, records, "")
    expect run_binary("squeeze survey", [parts.join("")]) == (0, records, "")
  })
}
