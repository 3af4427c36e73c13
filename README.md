# skips

`skips` is for a census supervisor who needs to know which questions the interviewers missed, and
which households need another visit.

Census tablets save space by storing only the questions that were answered, so a question that was
properly skipped looks just like one that was missed. Given the questionnaire's rules, `skips` tells
the two apart. It spreads the tablets' records back into full forms with SIMD shuffles, and lines up
the different editions of the form.

## Try it
The folder example/ has a [questionnaire](example/questionnaire.txt), and the records of a district of
six people. Its rules say, for instance, that only people of 15 or over are asked whether they work.
From the top of the project, build the program with `stet build -o tmp/skips`, and check the district:

    $ tmp/skips check example/questionnaire.txt example/district.bin
    missed: household 102, person 1: works
    undecidable: household 102, person 1: hours
    unexpected: household 102, person 2: works = 1
    undecidable: household 103, person 1: works = 0
    undecidable: household 103, person 1: hours
    undecidable: household 103, person 1: children
    invalid: household 104, person 1: hours = 400
    revisit: household 102: 1 answer owed
    revisit: household 104: 1 answer owed
    total: 6 people, 1 missed, 1 invalid, 1 unexpected, 4 undecidable, 2 households to revisit

In household 102, nobody asked the first person whether he works, so there's no telling whether his
hours should have been asked. The second person is six, and shouldn't have been asked at all. In
household 104, 400 isn't a possible number of hours. Only a missed or invalid answer is *owed*, and
sends an interviewer back.

`expand` prints the same people's full forms as CSV, and `squeeze` turns forms back into the very
bytes that the tablets stored:

    $ tmp/skips expand example/questionnaire.txt example/district.bin
    household,person,edition,age,sex,works,hours,children
    101,1,2,34,2,1,38,0
    101,2,2,4,1,skipped,skipped,skipped
    102,1,1,51,1,missed,undecidable,absent
    102,2,1,6,2,unexpected:1,skipped,absent
    103,1,2,refused,2,undecidable:0,undecidable,undecidable
    104,1,2,29,2,1,invalid:400,refused

    $ tmp/skips squeeze example/questionnaire.txt example/district.csv | cmp - example/district.bin

Each cell says whether the question applies to that person, and what the tablet stored.

| Cell | Does the question apply? | What was stored | Another visit? |
|-|-|-|-|
| `0`, `38` | yes | one of its codes | |
| `refused` | yes | a refusal | |
| `missed` | yes | nothing | yes |
| `invalid:400` | yes | a number that isn't one of its codes | yes |
| `skipped` | no | nothing | |
| `unexpected:1` | no | an answer or a refusal, which shouldn't exist | |
| `undecidable`, `undecidable:0` | a deciding answer is missing | anything | |
| `absent` | it isn't on this edition | nothing | |

## The commands

    skips check   QUESTIONNAIRE [RECORDS...]   list faults, and households to revisit
    skips expand  QUESTIONNAIRE [RECORDS...]   print the full forms, as CSV
    skips squeeze QUESTIONNAIRE [FORMS...]     turn full forms back into records
    skips visits  QUESTIONNAIRE [RECORDS...]   list what a second visit has to ask
    skips merge   QUESTIONNAIRE [RECORDS...]   merge each person's records into one

Each command reads standard input if it's given no files, or `-`, and prints on standard output.
Send that output to a new file. `expand` and `squeeze` also take `--codes`, for
[an office's own numbers](#an-offices-own-numbers).

| Exit code | What it means |
|-|-|
| 0 | The command finished, and none of the cases below applies. |
| 1 | `check` found a missed, invalid or unexpected answer, or `merge` changed a valid answer or couldn't merge someone. |
| 2 | Some input can't be used. `visits` and `merge` then write nothing on standard output. |
| 3 | Some output was lost. |

Read the [warnings](#warnings) before you rely on the program for a real district.

## Second visits
`visits` prints the interviewers' list. It has the households and counts of `check`'s revisit lines.
Under each is every record that owes an answer, by person number and then in the order of the input,
with its questions in its edition's order.

    $ tmp/skips visits example/questionnaire.txt example/district.bin
    household 102: 1 answer owed
      person 1, edition 1
        ask works
        maybe hours if works = 1
    household 104: 1 answer owed
      person 1, edition 2
        ask hours, was 400

`ask` is for a missed or invalid answer. A question is *open* if it's owed, or if it's undecidable and
all its missing deciders are open. `maybe` is for an open, undecidable question that doesn't already
hold one of its codes or a refusal. Ask it if its rule turns out to pass.

The second visit's records need only the new answers. Here they're made from a file of forms. The
other commands judge each record by itself, even if its person has another or its file is given twice.
So merge before you check again:

    $ cat example/second.csv
    household,person,edition,age,sex,works,hours,children
    102,1,1,,,1,40,
    104,1,2,,,,40,
    $ tmp/skips squeeze example/questionnaire.txt example/second.csv > tmp/second.bin
    $ tmp/skips merge example/questionnaire.txt example/district.bin tmp/second.bin > tmp/merged.bin
    $ tmp/skips check example/questionnaire.txt tmp/merged.bin
    unexpected: household 102, person 2: works = 1
    undecidable: household 103, person 1: works = 0
    undecidable: household 103, person 1: hours
    undecidable: household 103, person 1: children
    total: 6 people, 0 missed, 0 invalid, 1 unexpected, 3 undecidable, 0 households to revisit

`merge` writes one record for each household and person number, in the order that they first appear.
Later in the input means a later visit, so give the files in that order.

- For each question, it keeps the best that the person's records stored: one of its codes, then a
  refusal, then any other number, then nothing. Among equals, the latest wins.
- Skip rules play no part. An answer that a corrected age rules out stays, and is then unexpected.
- The record has the edition of the person's earliest record that has a place for everything kept.
  If none has, all their records are written there unchanged, the person is named on standard error,
  and the exit code is 1. Such a person stays apart until their forms are corrected by hand. Until then
  each of their records is judged by itself, so what one owes is listed again after every visit.

A merged person whose records hold different valid codes for a question is named on standard error
too, and the exit code is 1. It may be a correction, or somebody else's record under their numbers:

    skips: household 101, person 1: changed age from 34 to 71, sex from 2 to 1, works from 1 to 0

Questions come in the full form's order. `to` is the code that's kept, and `from` is the earliest valid
code that differs from it. Both kinds of line come together, in the people's order, once all the
records are written. A repeated code is no change, and nor is replacing nothing, a refusal or an invalid
number.

## An office's own numbers
For a statistics package, `--codes` puts numbers in place of the words:

    $ codes=skipped=-1,missed=998,refused=999
    $ tmp/skips expand --codes $codes example/questionnaire.txt example/district.bin | tee tmp/forms.csv
    household,person,edition,age,sex,works,hours,children
    101,1,2,34,2,1,38,0
    101,2,2,4,1,-1,-1,-1
    102,1,1,51,1,998,undecidable,absent
    102,2,1,6,2,unexpected:1,-1,absent
    103,1,2,999,2,undecidable:0,undecidable,undecidable
    104,1,2,29,2,1,invalid:400,999

    $ tmp/skips squeeze --codes $codes example/questionnaire.txt tmp/forms.csv | cmp - example/district.bin

The list has one or more `WORD=NUMBER`, in any order, with commas between and no spaces. The words are
`skipped`, `missed`, `refused`, `undecidable` and `absent`, each at most once. A number is whole, from
-99999 to 99999, with no plus sign or leading zeros. Words that aren't listed stay, and so do cells
with a colon. `squeeze` reads a question's cell that's exactly a listed number as it would the word.
It reads all other cells as usual, so with `missed=998`, both `0998` and `invalid:998` are still the
number 998. The option never applies to the household, person or edition.

A list that can't be used is refused before anything is written, with the exit code 2. So is one that
could lose an answer, or confuse skipped, missed, refused and zero, whatever the records hold:
- A number can't be one of the codes of any question that an edition asks. In the example, `missed=99`
  is refused, since somebody may be 99 years old.
- `refused` can't share its number with any word, nor `skipped` with `missed`. Others can, as in
  `skipped=-1,absent=-1`.
- `skipped`, `missed` and `refused` can't be 0, even if no question has that code.

## The files
### The questionnaire
Declare each question with its codes, from 0 to 65533. Then list each edition's questions in the
order that it asks them. A full form has every question, in the order that they were declared.

    question age   0..120
    question works 0..1
    question hours 0..168, 999    # a comment

    edition 1
      age
      works if age >= 15
      hours if works = 1 and age in 15..64, 70

A rule tests questions that are earlier on the same form, with `=`, `!=`, `<`, `<=`, `>`, `>=` or
`in`. Tests are joined by `and` and `or`, and `and` binds more tightly.

- A deciding answer is *missing* if it's missed, refused, invalid or undecidable. Any question whose
  rule tests it is then undecidable, even if its other deciders would settle it, or its number isn't
  one of its codes.
- A deciding question that doesn't apply fails every test, even `!=`, and even if it was answered.

Commas separate codes, so a number can't have one in it. Outside a comment, a comma with a digit
directly before it and exactly three digits directly after it is refused, as in `0..12,500`. If two
codes are meant, put a space after the comma: `0..168, 999`. Lists such as `1,2,9`, `1,99` and `1,1000`
need no spaces. Codes may overlap, and may have leading zeros, as in `01..12`.

Lines end with LF or CR LF. A CR that isn't directly followed by LF is refused, even in a comment or
at the very end. The last line needs no ending.

### The records
A file is a series of records, with nothing between them. Numbers are little-endian.

| Bytes | What they hold |
|-|-|
| 4 | the household |
| 2 | the person |
| 2 | the edition |
| 1 for each 8 questions on that edition | the mask: a bit for each question, lowest first, padded with zeros |
| 2 for each bit that's set | an answer, or 65535 for a refusal. 65534 is never stored |

### The forms
Every line of forms, the heading too, has to end with LF or CR LF. A CR alone is no ending. `squeeze`
refuses a last line that has none, since the file may be cut off, and writes only the records before
it. That goes for standard input, and for each file by itself. Some spreadsheets leave the last ending
out, so if the file is whole, add one.

## Warnings
### Reading the results
- **`check` can exit with 0 while it lists undecidable answers,** even ones that can't be right. Under
  `children if sex = 2 and age >= 12`, a man who refused his age and has `children = 3` is only
  undecidable. So is `hours = 5000` after `works` was refused. Read the list as well as the exit code.
- **A code for "doesn't know" counts as a number in a rule.** The example's 99 for `children` would pass
  `children >= 1`.
- **Give `squeeze` the same `--codes` that `expand` had,** since the forms don't record the list. Without
  it, a 998 that meant `missed` is stored as an answer of 998, with no warning.

### Merging
- **The order of the files decides which answer wins.** The shell puts visit10 before visit2 in
  `visit*.bin`.
- **A slip that only fills gaps goes unnoticed,** as when a visit is typed under the number of a neighbor
  who has no answers to those questions.
- **A second visit can't take an answer back.** To remove one, correct the form that has it.
- **A merged person owes only what the merged edition asks.** A question that they missed on another
  edition may drop off the list without being answered.
- **Merging in stages can leave someone apart,** since an early stage may drop the one edition that has
  a place for all their answers. Merge all the files at once if you can.

### Input that's cut off or damaged
- **Records that stop between two people pass for a whole district.** That happens after a failed
  `squeeze` in a pipeline such as `skips squeeze … | skips check …`, so look at both exit codes.
- **Forms that are cut exactly between two lines pass for whole ones too.** `squeeze` exits with 0, and
  the people after the cut are left out.
- **A questionnaire that was cut off can go unnoticed.** Losing two bytes turns a last `age >= 15` into
  `age >= 1`, with no warning. Look at the end of a copy before you use it.
- **Damage that leaves a possible record isn't noticed,** since records have no checksum.

### Files that are overwritten
- **Never send the output to an input or the questionnaire.** If it's the same regular file, under any
  name, every command writes nothing there and exits with 2, even after `>>`. That refusal can't bring
  the data back, since with `>` the shell empties the file before `skips` starts.
- **Standard error isn't checked against the inputs.** With `>> district.bin 2>&1`, the refusal itself is
  added to the records.
- **If a file changed while it was read, discard what was printed,** since it may mix two versions. A
  regular file of records or forms is refused if its size or modification time changes, even if it only
  grows. A change that keeps both goes unnoticed. A file that's replaced by `mv` is read to its end as
  it was, and pipes aren't checked.

Standard input counts in both of those refusals if it's a regular file, as after `< district.bin`.

## What's proved, and what's tested
The main steps of expanding, marking, squeezing and merging are proved, and `stet prove` checks them.
Understanding the questionnaire's text and the command line, and reading and printing, are only tested.

The proofs are of the tuned code that the commands run, but each covers one step, and none covers a
whole command. A step works on a *piece* of the input, on a *batch* of up to 64 records from a piece,
on a *sheet* of up to 128 lines of forms that are read side by side, or on the records that `merge`
holds. src/tablets.stet and src/wording.stet state the formats that the proofs use.

**Records.** These are proved:
- The records that are found in a piece of input follow one another, with nothing passed over. Each
  has a known edition and a mask that's padded with zeros. One that stores the code for nothing never
  gets into a batch.
- `check` and `expand` take those records a batch at a time. They call a piece done only once every
  one has been in a batch, and never if damage was found after them.
- Expanding puts each stored code under its own question, whatever the edition, and leaves every
  other question blank.
- Squeezing a person's codes writes exactly their record. The mask has a bit for each code that's
  stored, and no others. It refuses only an unknown edition, or an answer that the edition has no
  place for.
- Squeezing the codes of an expanded record gives back the record's bytes.

Which record is blamed for damage, with what place and message, is only tested. So is that sound
input is never called damaged, and that the codes for a refusal and for nothing are 65535 and 65534,
since the claims take those from the code.

**Marks.** These are proved, for whole forms, and however editions share their rules:
- A question is undecidable exactly when one of its deciding answers is missing. Otherwise it
  applies exactly when its rule passes. Each person gets just one mark for it, as in the table
  above.
- Once an answer is missing, every question down a chain of rules is undecidable, and none of them
  is owed. Nobody has an undecidable question without a missed, refused or invalid one.
- No answer, not even zero, is marked skipped, missed or refused, and no refusal is marked skipped,
  missed or answered.
- A questionnaire that's accepted asks each question at most once on a form, after its deciders.

That the rules and codes are the ones that the questionnaire's text gives is only tested. So is
refusing a number with a comma in it, or a CR alone.

**Forms.** These are proved, with or without `--codes` unless they say otherwise:
- `expand` writes a line for each person in a batch, with their numbers and the cell for each
  question's mark and code.
- Each cell stands for the code that it was written for. Skipped, missed and refused never look like
  one another, like an answer or like zero. Without `--codes`, no two outcomes have the same cell.
- With a list that's accepted, a cell that would be just a listed word is its number, and no other
  cell changes.
- If `squeeze` accepts a line on a sheet, the line has just one cell for each question, and each
  question gets the code that its cell stands for. That holds for up to 2^28 questions.
- `squeeze` takes text as whole lines only up to an LF. If any is left over at the end of the input,
  it never calls the last piece done.

The round trip through a file of forms is proved only in those parts, and is tested as a whole. These
are only tested:
- The heading, cutting the text into lines, and handing them to the sheet as its proof assumes.
- Reading a line's household, person and edition, and pairing them with its answers.
- Reading a line that the sheet doesn't take, such as one whose household is padded to eleven digits.
  That includes telling a listed number from an answer there.
- That a sound line is never refused, and that a cut in the forms changes no record.

That a list's words and numbers are the ones that were typed is only tested. So are handing the list
to the commands, and that a sound one is never refused.

**The report.** These are proved:
- A batch's missed, invalid, unexpected and undecidable questions each get their line, in order, and
  nothing else gets one.
- An answer is owed exactly when it's missed or invalid, and each is counted for its own household.
  None is lost or counted twice when the counts from several cores or files are joined.
- Those counts give exactly the households that owe something, each once, in order and with all that
  it owes. A revisit line has the household and the count that it was given.

Passing the counts from each of those steps to the next, and printing the lines, are only tested. So
are the totals and the exit codes.

**Second visits.** These are proved:
- Which questions on a person's form are open, and which of those get `ask` or `maybe`, is as above.
- `merge` takes each person once, with all the records that it holds for them, in order, and nobody
  else's. A lone record keeps its bytes, and so do records that can't be merged.
- A merged record has the best code for each question, on the earliest of the person's editions that
  can hold them all. Records are only left apart if there's no such edition.
- Merging invents no answer and blanks none. A question that held one of its codes still does.
- Whenever merging replaces a valid code with a different one, that person is put on the list of those
  to name. Their entry has just the questions that changed, in order, each with its `from` and `to`.
  Everyone who's left apart is put on the list too.
- One visit is enough for a person with one record so far. Once merged, they owe nothing if the visit
  used the same edition, and stored a valid code or a refusal for each listed question that turns out
  to apply, and nothing else.

These are only tested:
- That `visits` lists everyone who owes an answer, with a line for each `ask` and `maybe`. So are the
  list's wording, order and counts.
- That `merge` holds every record that was read, and prints the people in order. So is that merging
  twice changes nothing.
- That nobody else is on the list of those to name. So are its order, printing it and the exit code.
- A whole round of `visits`, `merge` and `check`.

**The rest is only tested:** the command line, reading files and streams, cutting them into pieces,
and keeping the cores' output in order. Those tests include streams that pause or fail, files that
change while they're read, and an output that's also an input. All five commands are compared with a
plain model on generated censuses.
test/large.py runs the built program on a million people, on a form of 20,000 questions and on one of
a single question, and compares every line of the reports, forms and lists, and the merged records.
It also tries damage far into the records. test/many_files.py times `check` on 100,000 inputs.
Each command's own tests are in src/commands/, and `stet test --scripts` runs them with all the rest.

It's proved that `squeeze` never carries more of an unfinished line into the next piece than its limit
on a line's length. The size of that limit, and all else about memory, is only tested or measured.

It isn't proved that the program never panics or always ends. Indexes and sums that aren't proved
safe are checked as it runs.

## Speed
An input is cut into pieces, which every core works on. The output is the same however many cores
there are, and `STET_CORES=1` uses just one. The cores wake one another for every piece, so where
waking is slow, as on some virtual machines, four can be slower than one. Try `STET_CORES=2` there.

slow/region.py makes a region of ten million people and 120 questions, which is 1.1 GB of records and
7.3 GB of forms. A tenth of the people have a second visit, which `visits` and `merge` are given too.
Every figure here is from one virtual machine, with four cores of an Intel Xeon that has AVX-512. The
table's times are medians, which vary by a quarter or more from hour to hour. The input was cached and
the output was discarded. Writing it to a file can take far longer than the work.

| Command | Four cores | One core | Memory, on four |
|-|-|-|-|
| `check` | 0.5 s | 1.9 s | 10 MB |
| `expand` | 0.7 s | 2.2 s | 7 MB |
| `squeeze` | 0.9 s | 3.4 s | 7 MB |
| `expand --codes` | 0.6 s | 1.8 s | 6 MB |
| `squeeze --codes` | 0.7 s | 2.9 s | 8 MB |
| `visits` | 1.5 s | 2.4 s | 260 MB |
| `merge` | 6.9 s | 7.4 s | 3 GB |

The list for `--codes` has -1 to -5 for the five words, which brings the forms down to 3.5 GB.

`check`, `expand` and `squeeze` stream their input, so only `check`'s list of households to revisit
grows with it. Each core's buffers grow with the length of the form. `visits` and `merge` read on every
core, and then write on one. `visits` holds the records that owe an answer, which here is about a tenth
of them. `merge` holds every record, about 150 bytes more for each person, and each change until its
output is written. Every second visit here changes answers, which makes 500 MB on standard error.

Other kinds of input take these times on four cores:
- **Listing thousands of codes one by one is slow, where a range is quick.** If six questions each list
  35,000 codes, `check` takes 20 s on ten million people. With `1..35000`, it takes 0.2 s.
- With the region's records shuffled, `visits` takes 2.3 s and `merge` takes 8 s.
- If all of its records are empty, so that every question is listed, `visits` takes 18 s and 1 GB.
- Ten million people on a short form, in 100,000 files, take `check` about 1.5 s, however their
  households are numbered.
- Every edition has a table of all the questions. So 2,000 editions of 2,000 questions take 200 MB, or
  520 MB and 0.7 s if each asks them all.
