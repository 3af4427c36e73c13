# skips

Census tablets store only the questions that were answered, as a mask followed by the answers.
`skips` spreads those records back into full forms with SIMD shuffles, lines up the editions of the
form, and tells the questions that were properly skipped from those that an interviewer missed.

    skips check   QUESTIONNAIRE [RECORDS...]   list faults, and households to revisit
    skips expand  QUESTIONNAIRE [RECORDS...]   print the full forms, as CSV
    skips squeeze QUESTIONNAIRE [FORMS...]     turn full forms back into records

Each reads standard input if it's given no files, or `-`. The exit code is 1 if `check` finds a
missed, invalid or unexpected answer, 2 for input that can't be used, and 3 if output was lost.

## Try it
Build it with `stet build -o tmp/skips`. Then:

    $ tmp/skips expand example/questionnaire.txt example/district.bin
    household,person,edition,age,sex,works,hours,children
    101,1,2,34,2,1,38,0
    101,2,2,4,1,skipped,skipped,skipped
    102,1,1,51,1,missed,undecidable,absent
    102,2,1,6,2,unexpected:1,skipped,absent
    103,1,2,refused,2,undecidable:0,undecidable,undecidable
    104,1,2,29,2,1,invalid:400,refused

    $ tmp/skips check example/questionnaire.txt example/district.bin
    missed: household 102, person 1: works
    undecidable: household 102, person 1: hours
    unexpected: household 102, person 2: works = 1
    undecidable: household 103, person 1: works = 0
    undecidable: household 103, person 1: hours
    undecidable: household 103, person 1: children
    invalid: household 104, person 1: hours = 400
    revisit: household 102: 1 answer owed
    revisit: household 104: 1 answer owed
    total: 6 people, 1 missed, 1 invalid, 1 unexpected, 4 undecidable, 2 households to revisit

    $ tmp/skips squeeze example/questionnaire.txt example/district.csv | cmp - example/district.bin

| Cell | Does the question apply? | What was stored | Another visit? |
|-|-|-|-|
| `0`, `38` | yes | one of its codes | |
| `refused` | yes | a refusal | |
| `missed` | yes | nothing | yes |
| `invalid:400` | yes | a number that isn't one of its codes | yes |
| `skipped` | no | nothing | |
| `unexpected:1` | no | an answer or a refusal, which shouldn't exist | |
| `undecidable`, `undecidable:0` | a deciding answer is missing | anything | |
| `absent` | it isn't on this edition | nothing | |

## The questionnaire
Declare each question with its codes, from 0 to 65533. Then list each edition's questions in the
order that it asks them. A full form has every question, in the order that they were declared.

    question age   0..120
    question works 0..1
    question hours 0..168, 999    # a comment

    edition 1
      age
      works if age >= 15
      hours if works = 1 and age in 15..64, 70

A rule tests questions that are earlier on the same form, with `=`, `!=`, `<`, `<=`, `>`, `>=` or
`in`. Tests are joined by `and` and `or`, and `and` binds more tightly.

- A deciding answer is *missing* if it's missed, refused, invalid or undecidable. Any question whose
  rule tests it is then undecidable.
- A deciding question that doesn't apply fails every test, even `!=`, and even if it was answered.

## The records
A file is a series of records, with nothing between them. Numbers are little-endian.

| Bytes | What they hold |
|-|-|
| 4 | the household |
| 2 | the person |
| 2 | the edition |
| 1 for each 8 questions on that edition | the mask: a bit for each question, lowest first, padded with zeros |
| 2 for each bit that's set | an answer, or 65535 for a refusal. 65534 is never stored |

There's no checksum, so damage that leaves a possible record isn't noticed.

## What's proved, and what's tested
These are proved, for one question at a time:
- Given the marks of its deciding questions, it's undecidable exactly when one of those answers is
  missing. Otherwise it applies exactly when its rule passes.
- Each person gets just one mark for it, as in the table above. No answer, not even zero, is marked
  skipped, missed or refused, and no refusal is marked skipped, missed or answered.
- An answer counts as owed exactly when it's missed or invalid, so never if it's refused or
  undecidable. It's picked as a finding, under its own mark, exactly when it's owed, unexpected or
  undecidable.

It's also proved that, for each byte of a mask, the shuffle puts every stored code in its own place
and leaves the rest blank, and that packing with the same mask gives the same codes back. Working
out that mask from a form is only tested.

So is the rest: reading the questionnaire, finding the records, the round trip of whole records,
aligning editions, going through a form's questions in order, gathering the findings and each
household's debts, writing and reading the cells, writing the report, and keeping the cores' output
in order. All three commands are compared with a plain model on generated censuses, and the cell of
every 16-bit code is written and read back. test/large.py runs the built program on a million people,
on damage far into their records, and on a form of 20,000 questions. Indexes and sums that aren't
proved safe are checked as the program runs.

## Speed
An input is cut into pieces, which every core works on. The output is the same however many cores
there are, and `STET_CORES=1` uses just one. Input is streamed, so only the list of households to
revisit grows with it. Each core's buffers grow with the length of the form.

slow/region.py makes a region of ten million people and 120 questions, which is 1.1 GB of records
and 7.3 GB of forms, and times the commands on it. These are from an AMD EPYC with AVX-512, with the
input cached and the output discarded. Writing it to a file can take far longer than the work.

| Command | Four cores | One core | Memory, on four |
|-|-|-|-|
| `check` | 0.3 s | 1.1 s | 10 MB |
| `expand` | 0.45 s | 1.6 s | 7 MB |
| `squeeze` | 0.6 s | 2.2 s | 6 MB |
