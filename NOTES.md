# Notes

## Open questions
None.

## Rules that must always hold
1. Skipped, missed and refused are never mistaken for one another, or for an answer of zero.
2. Squeezing an expanded record gives back exactly the bytes that the tablet stored, if both commands
   have the same `--codes` or neither has any.
3. When a deciding answer is missing, the questions that depend on it are marked undecidable. Nobody
   is blamed for missing them, or for asking them.
4. Every answer lands under its own question, whichever edition of the form it came from.
5. Every missed question and every answer that shouldn't exist is listed, and a household is sent
   another visit exactly when someone in it still owes an answer.
6. A record that can't be read is reported with its place. It's never guessed at or passed over.
7. Wherever a file of forms is cut off, every record that `squeeze` writes is one that the whole file
   gives, in the same order, and a cut inside a line is refused.
8. A number that's written with a thousands comma is never taken for two codes.
9. Merging loses no person and invents no answer. A question that held one of its codes in any of a
   person's records still does.
10. One visit is enough. If a person's second record, on the same edition, holds just a valid code or
    a refusal for each listed question that turns out to apply, they owe nothing once merged.
11. Merging what `merge` wrote, or records with nobody repeated, gives back the same bytes.
12. If any input is unusable, `visits` and `merge` write nothing on standard output.
13. `expand --codes` changes only the cells that were just a listed word. The heading, the lines and
    their order stay. The option never applies to the household, person or edition.
14. `merge` never replaces a valid answer with a different one without saying so.
15. No command writes its output to a file that it reads.
16. A regular file of records or forms whose size or modification time changes while it's being read
    is refused, whether it's named or is standard input.

## Other rules
- `check` lists findings in the order of the records, and then of the full form. Households to
  revisit come last, by number. A household's records may be anywhere, in any of the files.
- Each record is judged by itself, even if its person has another, as after a second visit. So until
  they're merged, `check` and `visits` still list the household, and a file that's given twice doubles
  its debts.
- The first damaged record or bad line ends the run. `check`, `expand` and `squeeze` have printed
  everything before it, but `check` gives no households or totals, since they'd be incomplete.
- An undecidable question that holds a refusal isn't marked `refused`, so it can be open. `visits`
  leaves it out, but still lists the open questions that depend on it.
- If any of `merge`'s output is lost, it reports only that, and names nobody.
- For `merge`, a code is valid if it's one of its question's, whether or not the question applies.
- A file counts as being read from when it's opened, in its turn, until all its records or lines have
  been dealt with. If a change in that time also looks like damage, it's the change that's reported.
- Piped input is worked on a piece at a time, or as soon as it pauses for 10 ms. Neither a pause nor a
  failed read is taken for its end.
- An input that's also the output is reported before any other trouble with the files. If several are,
  the first on the command line is named. Standard input counts if it's to be read, as in
  `< district.bin > district.bin`. Nothing is noticed on a system where /dev/stdout can't be looked up.
- An empty file of records is a district with nobody in it. An empty file of forms is refused.
- `squeeze` needs the heading that `expand` writes. It takes an empty cell as nothing stored, passes
  over empty lines, accepts a byte-order mark, and refuses quotes.
- `squeeze` refuses a line that reaches 512 KB, without waiting for its end. For a very long form,
  the limit is the heading's length and 256 bytes for each question, where `expand` needs at most 20.
  With or without an ending, such a line is called too long, or not the heading if it's the first.
- `squeeze` doesn't judge the marks, so a form can be corrected by hand and expanded again. It refuses
  an answer to a question that the person's edition lacks.
- `--codes` can be given only once, and `-0` is a bad number. The list is judged after the
  questionnaire is read, so if both are wrong, it's the questionnaire that's reported.
- `--codes` refuses the three kinds of list that README.md gives, whatever the records hold. Zero is
  refused for `skipped`, `missed` and `refused` even if no question has that code.
- `squeeze --codes` goes by a cell's exact text. With `missed=998`, both `0998` and `invalid:998` are
  still the number 998.
- A number outside the question's codes is only called invalid if the question is known to apply.
- A questionnaire's first bad line is the one reported, counted by LFs. On that line, a CR alone
  outranks other mistakes. A file that isn't UTF-8 is refused as a whole, before any line is judged.
- A question's name is ASCII letters, digits and `_`, and starts with a letter. It can't be a keyword,
  `household` or `person`.
- A rule that names a number outside its deciding question's codes is refused, as a likely slip.
- If the reader of the output goes away, as with `| head`, the run ends quietly with 141.
