// `skips merge`, on a simulated machine.
import server/scenarios { run_command, write_file }
import ../main { run_binary, with_tool }
import ../model
import ./samples { family_survey, record, refused, work_survey }

fn expect_merge(survey: Str, first: [u8], second: [u8], merged: List<u8>, errors: Text = "") {
  with_tool(survey, () => {
    write_file("first", first)
    write_file("second", second)
    expect run_binary("merge survey first second") == (Int(errors != ""), merged, errors)
  })
}

test "merge writes people in the order that they first appear" with scenarios {
  (child, newcomer) = (record(7, 1, 2, 0b11, [4, 1]), record(8, 1, 1, 0b11, [2, 3]))
  expect_merge(
    family_survey,
    record(9, 1, 1, 0b11, [1, 51]) + child + record(9, 2, 2, 0b11111, [29, 2, 1, 1, 120]),
    record(9, 2, 2, 0b10000, [0]) + newcomer + record(9, 1, 1, 0b1100, [1, 40]),
    record(9, 1, 1, 0b1111, [1, 51, 1, 40])
      + child
      + record(9, 2, 2, 0b11111, [29, 2, 1, 1, 0])
      + newcomer,
  )
}

test "merge keeps an answer that a corrected age rules out" with scenarios {
  expect_merge(
    family_survey,
    record(7, 1, 1, 0b1111, [1, 41, 1, 120]) + record(7, 1, 1, 0b1010, [14, 110]),
    record(7, 1, 1, 0b11, [0, 127]),
    record(7, 1, 1, 0b1111, [1, 14, 1, 110]),
    "skips: household 7, person 1: changed age from 41 to 14\n",
  )
}

test "a second visit fills gaps from another edition, and can't take an answer back"
    with scenarios {
  child = record(1, 2, 1, 0b111, [2, 6, 1])
  expect_merge(
    family_survey,
    record(1, 1, 1, 0b1, [2]) + child,
    record(1, 2, 1, 0b11, [2, 6]) + record(1, 1, 2, 0b1011, [40, 2, 0]),
    record(1, 1, 1, 0b111, [2, 40, 0]) + child,
  )
}

test "a refusal is worse than a code, and better than any other number" with scenarios {
  (earlier, later, kept) =
    each((38, refused, 38), (refused, 0, 0), (400, refused, refused), (refused, 400, refused))
  expect_merge(
    work_survey,
    record(7, 1, 2, 0b100, [earlier]),
    record(7, 1, 2, 0b100, [later]),
    record(7, 1, 2, 0b100, [kept]),
  )
}

test "a merged record has the earliest edition with a place for everything" with scenarios {
  expect_merge(
    family_survey,
    record(7, 1, 1, 0b11, [2, 30]) + record(7, 2, 1, 0b11, [2, 33]),
    record(7, 1, 2, 0b1001, [31, 0]) + record(7, 2, 2, 0b1100, [2, 0]),
    record(7, 1, 1, 0b111, [2, 31, 0]) + record(7, 2, 2, 0b1111, [33, 2, 2, 0]),
    "skips: household 7, person 1: changed age from 30 to 31\n",
  )
}

test "if none of a person's own editions has, their records are left as they are" with scenarios {
  text = "question age 0..120\nquestion radio 0..1\nquestion phone 0..1\n"
    + "edition 1\nage\nradio\nedition 2\nphone\nage\nedition 3\nage\nradio\nphone\n"
  (radio, phone) = (record(7, 1, 1, 0b11, [40, 1]), record(7, 1, 2, 0b11, [0, 41]))
  expect_merge(
    text,
    radio + record(7, 2, 1, 0b10, [0]),
    record(7, 2, 2, 0b10, [9]) + phone,
    radio + phone + record(7, 2, 1, 0b11, [9, 0]),
    "skips: household 7, person 1: none of their editions has a place for every answer\n",
  )
}

test "merge names a person whose answer a mistyped visit changed" with scenarios {
  neighbor = record(102, 1, 1, 0b11, [1, 51])
  expect_merge(
    family_survey,
    record(101, 1, 2, 0b11111, [34, 2, 0, 1, 38]) + neighbor,
    record(101, 1, 1, 0b1100, [1, 40]),
    record(101, 1, 2, 0b11111, [34, 2, 0, 1, 40]) + neighbor,
    "skips: household 101, person 1: changed hours from 38 to 40\n",
  )
}

test "a person's changes share a line, in the full form's order" with scenarios {
  expect_merge(
    family_survey,
    record(7, 1, 1, 0b1111, [2, 125, 0, 38]) + record(7, 1, 2, 0b10001, [34, 40]),
    record(7, 1, 1, 0b10, [35]) + record(7, 1, 2, 0b11011, [71, 1, 1, 38]),
    record(7, 1, 1, 0b1111, [1, 71, 1, 38]),
    "skips: household 7, person 1: changed age from 34 to 71, sex from 2 to 1, "
      + "works from 0 to 1, hours from 40 to 38\n",
  )
}

test "people who are changed or left apart are named together, in their order" with scenarios {
  survey = "question age 0..120\nquestion radio 0..1\nquestion phone 0..1\n"
    + "edition 1\nage\nradio\nedition 2\nphone\nage\n"
  (radio, phone) = (record(7, 1, 1, 0b11, [40, 1]), record(7, 1, 2, 0b11, [0, 41]))
  errors = """
    skips: household 9, person 1: changed age from 30 to 31
    skips: household 7, person 1: none of their editions has a place for every answer
    skips: household 8, person 1: changed radio from 0 to 1

    """
  expect_merge(
    survey,
    record(9, 1, 1, 0b1, [30]) + radio + record(8, 1, 1, 0b11, [50, 0]),
    record(8, 1, 1, 0b10, [1]) + phone + record(9, 1, 2, 0b11, [1, 31]),
    record(9, 1, 2, 0b11, [1, 31]) + radio + phone + record(8, 1, 1, 0b11, [50, 1]),
    errors,
  )
}

test "a repeated code is no change, and nor is replacing nothing or an invalid number"
    with scenarios {
  woman = record(101, 1, 2, 0b11111, [34, 2, 0, 1, 38])
  expect_merge(
    family_survey,
    woman + record(7, 1, 1, 0b1011, [1, 51, 120]),
    woman + record(7, 1, 1, 0b1111, [1, 125, 1, 40]),
    woman + record(7, 1, 1, 0b1111, [1, 51, 1, 40]),
  )
}

test "merging changes nothing that's merged already, or has nobody repeated" (seed: u64)
    with scenarios {
  census = model.any_census(seed)
  with_tool(census.questionnaire(), () => {
    write_file("district", census.records())
    (_, merged, errors) = run_binary("merge survey district")
    apart = errors.lines().filter(line => line.ends_with("every answer")).map(line => "{line}\n")
    write_file("merged", merged)
    expect run_binary("merge survey merged") == (Int(apart.size > 0), merged, apart.join(""))

    records = census.without_repeats().records()
    write_file("district", records)
    expect run_binary("merge survey district") == (0, records, "")
    expect run_binary("merge survey district district") == (0, records, "")
  })
}

test "a valid answer is still there after merging, or else the user is told" (seed: u64)
    with scenarios {
  census = model.any_census(seed)
  with_tool(census.questionnaire(), () => {
    write_file("district", census.records())
    (exit_code, merged, errors) = run_binary("merge survey district")
    expect exit_code == Int(errors != "")

    forms = run_command("expand survey", input: merged).stdout
    (form_lines, error_lines) = (forms.lines(), errors.lines())
    for each in census.interviews {
      rows = form_lines
        .filter(line => line.starts_with("{each.household},{each.person},"))
        .map(line => line.split(',').list())
      who = "skips: household {each.household}, person {each.person}: changed "
      told = error_lines.filter(line => line.starts_with(who))
      for index, question in census.questions {
        :number(code) = each.stored[index] else continue
        if not question.allows(code) { continue }
        is_kept = rows.any(cells => ":{cells[3 + index]}".ends_with(":{code}"))
        expect is_kept or told.any(line => line.contains(" {question.name} from "))
      }
    }
  })
}
