# Notes

## Rules that must always hold
1. Skipped, missed and refused are never mistaken for one another, or for an answer of zero.
2. Squeezing an expanded record gives back exactly the bytes that the tablet stored, if both commands
   have the same `--codes` or neither has any.
3. When a deciding answer is missing, the questions that depend on it are marked undecidable. Nobody
   is blamed for missing them, or for asking them.
4. Every answer lands under its own question, whichever edition of the form it came from.
5. Every missed question and every answer that shouldn't exist is listed, and a household is sent
   another visit exactly when someone in it still owes an answer.
6. A record that can't be read is reported with its place, and is never guessed at or passed over. If
   any input is unusable, `visits` and `merge` write nothing on standard output.
7. Wherever a file of forms is cut off, every record that `squeeze` writes is one that the whole file
   gives, in the same order, and a cut inside a line is refused.
8. A number that's written with a thousands comma is never taken for two codes.
9. Merging loses no person and invents no answer. A question that held one of its codes in any of a
   person's records still does, and no valid answer is replaced with a different one unless `merge`
   says so. Merging what `merge` wrote, or records with nobody repeated, gives back the same bytes.
10. One visit is enough. If a person's second record, on the same edition, holds just a valid code or
    a refusal for each listed question that turns out to apply, they owe nothing once merged.
11. `expand --codes` changes only the cells that would be just a listed word. The option never applies
    to the household, person or edition.
12. No command writes its output to a file that it reads, or accepts a regular file of records or
    forms whose size or modification time changes while it's being read. Standard input counts in both.

## Other rules
### Input and output
- The first damaged record or bad line ends the run. `check`, `expand` and `squeeze` have printed
  everything before it, but `check` gives no households or totals, since they'd be incomplete.
- An empty file of records is a district with nobody in it. An empty file of forms is refused.
- A file counts as being read from when it's opened, in its turn, until all its records or lines have
  been dealt with. If a change in that time also looks like damage, it's the change that's reported.
- Piped input is worked on a piece at a time, or as soon as it pauses for 10 ms. Neither a pause nor a
  failed read is taken for its end.
- An input that's also the output is reported before any other trouble with the files. If several are,
  the first on the command line is named. Standard input counts only if it's to be read. Nothing is
  noticed on a system where /dev/stdout can't be looked up.
- If the reader of the output goes away, as with `| head`, the run ends quietly with 141.

### The questionnaire
- Its first bad line is the one reported, counted by LFs. On that line, a CR alone outranks other
  mistakes. A file that isn't UTF-8 is refused as a whole, before any line is judged.
- A question's name is ASCII letters, digits and `_`, and starts with a letter. It can't be a keyword,
  `household` or `person`.
- A rule that names a number outside its deciding question's codes is refused, as a likely slip.

### The commands
- `check` lists findings in the order of the records, and then of the full form. Households to
  revisit come last, by number. A household's records may be anywhere, in any of the files.
- `squeeze` needs the heading that `expand` writes. It takes an empty cell as nothing stored, passes
  over empty lines, accepts a byte-order mark, and refuses quotes.
- `squeeze` refuses a line that reaches 512 KB, without waiting for its end. For a very long form,
  the limit is the heading's length and 256 bytes for each question, where `expand` needs at most 20.
  With or without an ending, such a line is called too long, or not the heading if it's the first.
- `squeeze` doesn't judge the marks, so a form can be corrected by hand and expanded again. It refuses
  an answer to a question that the person's edition lacks.
- `--codes` can be given only once, and `-0` is a bad number. The list is judged after the
  questionnaire is read, so if both are wrong, it's the questionnaire that's reported.
- An undecidable question that holds a refusal isn't marked `refused`, so it can be open. `visits`
  leaves it out, but still lists the open questions that depend on it.
- If any of `merge`'s output is lost, it reports only that, and names nobody.
