# Reviews

## 2027-01-08, of f62a1b4

Two bugs, both in unusual situations. Nothing was found wrong with the marks, the round trip, `--codes`,
`visits` or `merge` on input that stays as it is during the run.

### Bugs
Both use example/questionnaire.txt, called Q below.

**1. A file that's copied over while it's being read loses a person and doubles another, with exit 0.**

    python3 - <<'END'
    import struct
    for name, first in ('d.bin', 1), ('new.bin', 0):
        people = (struct.pack('<IHHB2H', h, 1, 1, 3, 1, 4) for h in range(first, 100001))
        open(name, 'wb').write(b''.join(people))
    END
    skips expand Q d.bin | (sleep 1; cp new.bin d.bin; cat > forms.csv)

- Input: households 1 to 100000. While `expand` waits for a slow reader, `cp` puts a newer version in
  the file's place, with one more household at its front.
- Right answer: the forms of one version, or a refusal with exit 2. NOTES.md says that a file that
  shrinks meanwhile is refused, and `cp` empties the file before it writes. Rule 6 says that no record
  is passed over.
- What it did: exit 0 and no message. Household 40330 was written twice, and 100000 not at all, though
  each is in both versions once. A file that's replaced by `mv`, or that stays short, is handled rightly.

**2. `check` takes a minute and a half, where two seconds would do, on many files with large household
numbers.**

    mkdir H; python3 - <<'END'
    import struct
    for i in range(100000):
        people = (struct.pack('<IHHB2H', 4_000_000_000 + 100 * i + k, 1, 1, 3, 1, 4 if k else 40)
                  for k in range(100))
        open(f'H/{i}', 'wb').write(b''.join(people))
    END
    skips check Q H/*

- Input: ten million people, the size of README.md's region, in a file for each of 100,000 tablets.
  The household numbers have ten digits, and one person in each file owes an answer.
- Right answer: the report in a few seconds. The same files take 2.3 s if the households are numbered
  from 0, and 2.1 s in `visits`. `cat H/* | skips check Q` prints the same report in 1.1 s.
- What it did: the right report, in 91 s and 111 s on two runs. It's about 1 ms for each file, so a
  thousand files take only a second.

### For the owner to decide
README.md or NOTES.md names each of these gaps, apart from the last. Each was tried, and could hurt.
- **The wrong list for `squeeze` changes the records, with exit 0.** With `missed` and `refused` swapped,
  the example's household 102 drops off the revisits and 103 is visited over a refusal. With no list,
  refusals come back as `invalid:999`. Should `squeeze` warn of a bare number that isn't one of the
  question's codes? That would catch the second case. The first needs the forms to record the list.
- **`skips merge Q district.bin second.bin > district.bin` loses the first visits, with exit 0.** Of the
  example's six people, only the two second visits are left. The shell has emptied the file, and an
  empty file is taken for a district with nobody in it. Should `merge` refuse an input that's its output?
- **A cut between two lines of forms, or in a questionnaire's last rule, goes unnoticed.** `age >= 15` cut
  to `age >= 1` sent an interviewer back to ask a four-year-old about work. Should a questionnaire need
  a last line ending, as the forms do?
- **Damage to records mostly goes unnoticed.** Of the 752 ways to flip one bit of example/district.bin,
  606 expand with exit 0. Only a checksum from the tablets would catch them.
- **`check` exits with 0 on answers that can't be right,** such as `hours = 5000`, or a man's
  `children = 3`, once a deciding answer is refused. They're listed as undecidable.
- **`--codes` refuses some lists that the ticket allows,** such as `missed=99` on the example. That's
  NOTES.md's open question, and refusing does keep real answers safe.
- **A CR alone doesn't end a comment in the questionnaire.** With `age # years`, a CR and then
  `works if age >= 15`, `works` is left off the edition, and a 40-year-old's missing answer isn't
  reported. It takes a file with mixed line endings. Should a CR alone be refused there?

### What was tried
- All five commands against a new model written from README.md, on about 2,300 generated censuses, with
  no difference in output or exit code. They had 0 to 200 questions, reordered and empty editions,
  questions named after the words, edge numbers, repeated people, accepted and refused `--codes` lists,
  slips in the forms and damaged records. They ran on 1 to 16 cores, from several files and from pipes
  that pause. Another 19 ran under valgrind, which hides AVX-512.
- Links, FIFOs, folders, odd file names, `-` twice, standard input that's partly read or closed, closed
  and size-limited output, a slow reader, and the program piped into itself.
- Files given twice, joined, cut short, replaced, or used as the output too, and badly typed `--codes`.
- 200,000 questions, 30,000 separate codes for a question, three million records for one person, and
  five million scattered households each took 5 s or less. 65,536 editions, each with its own rule, took
  about 30 s, which isn't counted as a bug since no census has that many.
