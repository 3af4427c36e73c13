# Reviews

## 2027-01-08, of f62a1b4

Two bugs, both in unusual situations. Nothing was found wrong with the marks, the round trip, `--codes`,
`visits` or `merge` on input that stays as it is during the run.

### Bugs
Both use example/questionnaire.txt, called Q below.

**1. A file that's copied over while it's being read loses a person and doubles another, with exit 0.**

    python3 - <<'END'
    import struct
    for name, first in ('d.bin', 1), ('new.bin', 0):
        people = (struct.pack('<IHHB2H', h, 1, 1, 3, 1, 4) for h in range(first, 100001))
        open(name, 'wb').write(b''.join(people))
    END
    skips expand Q d.bin | (sleep 1; cp new.bin d.bin; cat > forms.csv)

- Input: households 1 to 100000. While `expand` waits for a slow reader, `cp` puts a newer version in
  the file's place, with one more household at its front.
- Right answer: the forms of one version, or a refusal with exit 2. NOTES.md says that a file that
  shrinks meanwhile is refused, and `cp` empties the file before it writes. Rule 6 says that no record
  is passed over.
- What it did: exit 0 and no message. Household 40330 was written twice, and 100000 not at all, though
  each is in both versions once. A file that's replaced by `mv`, or that stays short, is handled rightly.

**2. `check` takes a minute and a half, where two seconds would do, on many files with large household
numbers.**

    mkdir H; python3 - <<'END'
    import struct
    for i in range(100000):
        people = (struct.pack('<IHHB2H', 4_000_000_000 + 100 * i + k, 1, 1, 3, 1, 4 if k else 40)
                  for k in range(100))
        open(f'H/{i}', 'wb').write(b''.join(people))
    END
    skips check Q H/*

- Input: ten million people, the size of README.md's region, in a file for each of 100,000 tablets.
  The household numbers have ten digits, and one person in each file owes an answer.
- Right answer: the report in a few seconds. The same files take 2.3 s if the households are numbered
  from 0, and 2.1 s in `visits`. `cat H/* | skips check Q` prints the same report in 1.1 s.
- What it did: the right report, in 91 s and 111 s on two runs. It's about 1 ms for each file, so a
  thousand files take only a second.

### For the owner to decide
README.md or NOTES.md names each of these gaps, apart from the last. Each was tried, and could hurt.
- **The wrong list for `squeeze` changes the records, with exit 0.** With `missed` and `refused` swapped,
  the example's household 102 drops off the revisits and 103 is visited over a refusal. With no list,
  refusals come back as `invalid:999`. Should `squeeze` warn of a bare number that isn't one of the
  question's codes? That would catch the second case. The first needs the forms to record the list.
- **`skips merge Q district.bin second.bin > district.bin` loses the first visits, with exit 0.** Of the
  example's six people, only the two second visits are left. The shell has emptied the file, and an
  empty file is taken for a district with nobody in it. Should `merge` refuse an input that's its output?
- **A cut between two lines of forms, or in a questionnaire's last rule, goes unnoticed.** `age >= 15` cut
  to `age >= 1` sent an interviewer back to ask a four-year-old about work. Should a questionnaire need
  a last line ending, as the forms do?
- **Damage to records mostly goes unnoticed.** Of the 752 ways to flip one bit of example/district.bin,
  606 expand with exit 0. Only a checksum from the tablets would catch them.
- **`check` exits with 0 on answers that can't be right,** such as `hours = 5000`, or a man's
  `children = 3`, once a deciding answer is refused. They're listed as undecidable.
- **`--codes` refuses some lists that the ticket allows,** such as `missed=99` on the example. That's
  NOTES.md's open question, and refusing does keep real answers safe.
- **A CR alone doesn't end a comment in the questionnaire.** With `age # years`, a CR and then
  `works if age >= 15`, `works` is left off the edition, and a 40-year-old's missing answer isn't
  reported. It takes a file with mixed line endings. Should a CR alone be refused there?

### What was tried
- All five commands against a new model written from README.md, on about 2,300 generated censuses, with
  no difference in output or exit code. They had 0 to 200 questions, reordered and empty editions,
  questions named after the words, edge numbers, repeated people, accepted and refused `--codes` lists,
  slips in the forms and damaged records. They ran on 1 to 16 cores, from several files and from pipes
  that pause. Another 19 ran under valgrind, which hides AVX-512.
- Links, FIFOs, folders, odd file names, `-` twice, standard input that's partly read or closed, closed
  and size-limited output, a slow reader, and the program piped into itself.
- Files given twice, joined, cut short, replaced, or used as the output too, and badly typed `--codes`.
- 200,000 questions, 30,000 separate codes for a question, three million records for one person, and
  five million scattered households each took 5 s or less. 65,536 editions, each with its own rule, took
  about 30 s, which isn't counted as a bug since no census has that many.

## 2027-01-08, of ea477d1

A second review of the same code, looking where the first didn't. It found one minor bug, of speed, and
no wrong answer, lost data or panic. The first review's bugs and gaps aren't repeated here.

### Bug
**`visits` and `merge` take over a minute on a region, if questions have very long lists of codes.**

    python3 - <<'END'
    import random, struct
    names = 'born', 'mother', 'father', 'last_year', 'school', 'work'
    for file, codes in ('list.txt', ', '.join(map(str, range(1, 35001)))), ('range.txt', '1..35000'):
        lines = [f'question {name} {codes}' for name in names] + ['edition 1', *names]
        open(file, 'w').write('\n'.join(lines))
    def record(household, mask):
        answers = random.choices(range(1, 35001), k=bin(mask).count('1'))
        return struct.pack(f'<IHHB{len(answers)}H', household, 1, 1, mask, *answers)
    with open('places.bin', 'wb') as out:
        out.writelines(record(h, 63 if h % 10 else 31) for h in range(10**7))
        out.writelines(record(h, 32) for h in range(0, 10**7, 10))
    END
    skips visits list.txt places.bin

- Input: ten million people and a million second visits. Six questions ask for a place, and each lists
  a country's 35,000 municipalities one by one, as when they're pasted from a register.
- Right answer: the output in "seconds, not minutes", as the ticket for these commands (0a848d0) asks
  for that many people. range.txt has the same codes, and with it `visits` takes 1 s, `merge` 2.4 s and
  `check` 0.4 s.
- What it did: the same output, but `visits` took 76 s, `merge` 67 s and `check` 35 s, on four cores.
  Codes with gaps, which can't be written as one range, are as slow. Few forms have lists this long:
  with 8,000 codes each, `visits` takes 19 s, and with 500 it takes 2 s.

### For the owner to decide
Each of these follows from the rules as they're written, and could hurt. Each was tried, with
example/questionnaire.txt unless it says otherwise.
- **`merge` blends different people who have the same numbers, with exit 0.** Merging the example with
  another district's `101,1,2,71,1,0,,` made one man of 71 out of him and a woman of 34, with her
  hours. A second visit typed as household 101 for 102 changed her 38 hours to 40. Should `merge` say
  when one valid answer replaces another?
- **Records that stop between two people pass for a whole district.** README.md warns of such a cut only
  for forms. `squeeze` leaves just such a file when it stops at a bad line: it exits with 2, but in
  `skips squeeze Q forms.csv | skips check Q`, with a slip in the third of four people, `check` gave
  "2 people" and "0 households to revisit", and the pipeline exited with 0. Should README.md warn of it?
- **Merging across editions can cancel a debt that nobody answered.** `1,1,2,40,2,0,,` owes `children`.
  Merged after `1,1,1,,2,,,`, she's on edition 1, which lacks the question, and `check` finds nothing.
- **Merging in stages can leave a person apart.** Let edition 1 ask `a`, 2 ask `b`, and 3 ask both. Take
  `a` on edition 1, then an empty record on 3, then `b` on 2. All three merge at once. If the first two
  are merged first, edition 3 is forgotten and the third can't join them, which `merge` does report.
- **`visits` doesn't show the stored answers that its rules test.** `1,2,2,,1,1,,` is a man who works
  and whose age was missed. He gets `maybe children if sex = 2 and age >= 12`, which can't pass, and
  `maybe hours if works = 1`, where `works` is neither asked nor shown. The interviewer needs his form too.
- **A second visit can't take an answer back.** Merging in `102,2,1,6,2,skipped,skipped,absent` leaves
  the example's six-year-old with `works = 1`, so `check` lists it until the first form is edited.
- **The order of files decides which answer wins.** `visit*.bin` puts visit10 before visit2, so the
  older hours were kept, with no warning.
- **"Doesn't know" counts as a number in a rule.** With `school if children >= 1` added, the example's
  99 passes, and an interviewer is sent back. No code can be declared to be a missing answer.

### What was tried
- All five commands against a new model, on 679 generated censuses, with no difference in output or exit
  code. They had up to 4,097 questions, up to 260 editions, names of up to 600,000 characters, and
  negative and five-digit `--codes`. `squeeze` also matched it on 12,840 files of forms with a few
  bytes changed, put in or taken out, including NUL, CR and bytes past ASCII.
- 1,358 runs on 1 to 64 cores, with sockets, non-blocking pipes, FIFOs whose writer comes late, pauses
  of about 10 ms, and the process stopped and continued. Half had two faults in the input, some with
  the writer left open. Each gave the output, message and exit code of one core reading a file.
- SIGINT, SIGTERM and SIGHUP while reading and writing, reset connections, a terminal that hangs up,
  and a full or closed standard error. None passed for success.
- Files within 12 bytes of a piece's size, lines around 512 KB at a piece's edge, and 34 GB with more
  than 2^32 records, whose count and place of damage were right.
- Mistyped rules, Latin-1 and UTF-16 questionnaires, numbers as spreadsheets write them, headers that
  overflow, and arguments in the wrong order.
- 5,000 large files with 256 descriptors, 100,000 small ones in `expand`, `squeeze` and `merge`, four
  million people numbered to upset hashing and sorting, and a million who can't be merged each took
  9 s or less. 2,000 editions that each ask all of 2,000 questions peak at 405 MB, where README.md
  says 200 MB. That isn't counted as a bug, since no census has so many.
