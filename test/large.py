#!/usr/bin/env python3
# Runs the built program on a large district, whose interviews are played out here with known slips:
# a million people and 120 questions, in three editions. It then tries a form of 20,000 questions,
# and a short form. Every line of each report and of the forms is compared with what was played out.
# So are the forms with an office's own numbers, the interviewers' list and the merged records.
import collections
import filecmp
import itertools
import os
import random
import struct
import subprocess
import time

QUESTIONS = 120
SECTION_SIZE = 10  # The first question of a section decides whether the others are asked.
TEMPLATES = 5000
PEOPLE = 1_000_000
DAMAGED = 70_001  # the record that's spoiled at the end
REFUSAL = 0xFFFF
OWED = ["missed", "invalid"]
LISTED = [*OWED, "unexpected", "undecidable"]
NUMBERS = {"skipped": "-1", "missed": "65534", "refused": "99999", "undecidable": "-99999", "absent": "-1"}

# `body` is a record's mask and answers, and `findings` has each report line's mark and ending.
# `requests` has its lines on the interviewers' list, and `codes` has what it stored, by question.
Interview = collections.namedtuple("Interview", "edition body cells findings requests codes")

rng = random.Random(2027)


def highest_code(question):
    return 1 if question % SECTION_SIZE == 0 else [5, 5, 120, 9999][question % 4]


def make_form(is_reordered, dropped):
    starts = list(range(0, QUESTIONS, SECTION_SIZE))
    if is_reordered:
        rng.shuffle(starts)
    return [q for start in starts for q in range(start, start + SECTION_SIZE) if q not in dropped]


def pack(codes):
    mask = sum(1 << position for position, code in enumerate(codes) if code is not None)
    stored = [code for code in codes if code is not None]
    return mask.to_bytes((len(codes) + 7) // 8, "little") + struct.pack(f"<{len(stored)}H", *stored)


def requests(outcomes):
    still_open = set()
    for question, (mark, code) in outcomes.items():
        decider = question - question % SECTION_SIZE
        if mark in OWED:
            still_open.add(question)
            yield f"    ask q{question}" + ("\n" if code is None else f", was {code}\n")
        elif mark == "undecidable" and decider in still_open:
            still_open.add(question)
            if worth(question, code) < worth(question, REFUSAL):
                yield f"    maybe q{question} if q{decider} = 1\n"


def worth(question, code):
    return 0 if code is None else 2 if code == REFUSAL else 3 if code <= highest_code(question) else 1


# `outcomes` has each question's mark and code, in the order of the edition's form. `declared` has
# the questions in the order of the full form.
def write_up(edition, outcomes, declared):
    cells, findings = [], []
    for question in declared:
        mark, code = outcomes.get(question, ("absent", None))
        stored = [] if code is None else ["refused" if code == REFUSAL else str(code)]
        cells.append(":".join(stored if mark in ["answered", "refused"] else [mark, *stored]))
        if mark in LISTED:
            findings.append((mark, " = ".join([f"q{question}", *stored])))
    codes = {question: code for question, (_, code) in outcomes.items()}
    body = pack(codes.values())
    return Interview(edition, body, ",".join(cells), findings, list(requests(outcomes)), codes)


def ask(question):
    luck = rng.random()
    if luck < 0.002:
        return "missed", None
    if luck < 0.0025:
        return "invalid", highest_code(question) + 1
    if luck < 0.0125:
        return "refused", REFUSAL
    return "answered", rng.randint(0, highest_code(question))


def interview(edition, form):
    outcomes = {}
    for question in form:
        decider = question - question % SECTION_SIZE
        mark, code = ask(question)
        if question == decider or outcomes[decider] == ("answered", 1):
            outcomes[question] = mark, code
        elif outcomes[decider] != ("answered", 0):
            outcomes[question] = "undecidable", rng.choice([code, None])
        elif code is not None and rng.random() < 0.002:
            outcomes[question] = "unexpected", code
        else:
            outcomes[question] = "skipped", None
    return write_up(edition, outcomes, range(QUESTIONS))


# Each of the `people` is a household, a person's number and an interview.
def records(people):
    for household, person, each in people:
        yield struct.pack("<IHH", household, person, each.edition) + each.body


def form_lines(declared, people):
    yield ",".join(["household,person,edition", *(f"q{question}" for question in declared)]) + "\n"
    for household, person, each in people:
        yield f"{household},{person},{each.edition},{each.cells}\n"


def report_lines(people):
    counts, debts = collections.Counter(), collections.Counter()
    for household, person, each in people:
        for mark, ending in each.findings:
            yield f"{mark}: household {household}, person {person}: {ending}\n"
            counts[mark] += 1
            if mark in OWED:
                debts[household] += 1
    for household, owed in sorted(debts.items()):
        yield f"revisit: household {household}: {owed} answer{'s' * (owed > 1)} owed\n"
    totals = ", ".join(f"{counts[mark]} {mark}" for mark in LISTED)
    households = f"{len(debts)} household{'s' * (len(debts) != 1)}"
    yield f"total: {len(people)} people, {totals}, {households} to revisit\n"


def visit_lines(people):
    owing = sorted((each for each in people if each[2].requests), key=lambda each: each[:2])
    for household, members in itertools.groupby(owing, key=lambda each: each[0]):
        members = list(members)
        owed = sum(mark in OWED for _, _, each in members for mark, _ in each.findings)
        yield f"household {household}: {owed} answer{'s' * (owed > 1)} owed\n"
        for _, person, each in members:
            yield f"  person {person}, edition {each.edition}\n"
            yield from each.requests


# Returns what's written for one person's interviews.
def merge(own):
    if len(own) == 1:
        return own
    kept = {}
    for each in own:
        for question, code in each.codes.items():
            if code is not None and worth(question, code) >= worth(question, kept.get(question)):
                kept[question] = code
    for each in own:
        if kept.keys() <= each.codes.keys():
            return [each._replace(body=pack([kept.get(question) for question in each.codes]))]
    return own


def changes(declared, own):
    for question in declared:
        stored = [each.codes.get(question) for each in own]
        valid = [code for code in stored if code is not None and code <= highest_code(question)]
        if replaced := [code for code in valid if code != valid[-1]]:
            yield f"q{question} from {replaced[0]} to {valid[-1]}"


def try_merge(name, declared, people):
    by_person, merged, notices, apart = collections.defaultdict(list), [], [], []
    for household, person, each in people:
        by_person[household, person].append(each)
    for (household, person), own in by_person.items():
        written = merge(own)
        merged += [(household, person, each) for each in written]
        who = f"skips: household {household}, person {person}"
        if len(written) > 1:
            apart.append(f"{who}: none of their editions has a place for every answer\n")
            notices.append(apart[-1])
        elif len(own) > 1 and (changed := ", ".join(changes(declared, own))):
            notices.append(f"{who}: changed {changed}\n")

    expected = b"".join(records(merged))
    for operand, piped, errors in [(f"{name}.bin", None, notices), ("-", expected, apart)]:
        arguments = [os.environ["PROGRAM"], "merge", f"{name}.txt", operand]
        result = subprocess.run(arguments, input=piped, capture_output=True)
        assert (result.returncode, result.stderr.decode()) == (1 if errors else 0, "".join(errors))
        assert result.stdout == expected


def expect_lines(path, expected):
    with open(path, newline="") as file:
        for number, (line, wanted) in enumerate(itertools.zip_longest(file, expected), 1):
            assert line == wanted, f"{path}: line {number} is {line!r}, and not {wanted!r}"


def run(output, exit_code, *arguments):
    start = time.monotonic()
    with open(output, "wb") as file:
        result = subprocess.run([os.environ["PROGRAM"], *arguments], stdout=file)
    print(f"{' '.join(arguments)}: {time.monotonic() - start:.2f} s")
    assert result.returncode == exit_code, result


def try_numbers(name, declared, people):
    recoded = {
        cells: ",".join(NUMBERS.get(cell, cell) for cell in cells.split(","))
        for cells in {each.cells for _, _, each in people}
    }
    numbered = ((*who, each._replace(cells=recoded[each.cells])) for *who, each in people)
    codes = ",".join(f"{word}={number}" for word, number in NUMBERS.items())
    run(f"{name}.numbered", 0, "expand", "--codes", codes, f"{name}.txt", f"{name}.bin")
    expect_lines(f"{name}.numbered", form_lines(declared, numbered))
    run(f"{name}.again", 0, "squeeze", "--codes", codes, f"{name}.txt", f"{name}.numbered")
    assert filecmp.cmp(f"{name}.bin", f"{name}.again", shallow=False)


def try_commands(name, declared, people):
    with open(f"{name}.bin", "wb") as file:
        file.writelines(records(people))

    run(f"{name}.report", 1, "check", f"{name}.txt", f"{name}.bin")
    expect_lines(f"{name}.report", report_lines(people))
    run(f"{name}.csv", 0, "expand", f"{name}.txt", f"{name}.bin")
    expect_lines(f"{name}.csv", form_lines(declared, people))
    run(f"{name}.again", 0, "squeeze", f"{name}.txt", f"{name}.csv")
    assert filecmp.cmp(f"{name}.bin", f"{name}.again", shallow=False)
    try_numbers(name, declared, people)
    run(f"{name}.visits", 0, "visits", f"{name}.txt", f"{name}.bin")
    expect_lines(f"{name}.visits", visit_lines(people))
    try_merge(name, declared, people)


def expect_fault(command, data, message, expected):
    with open("damaged", "wb") as file:
        file.write(data)
    for name, operands, piped in [("damaged", ["damaged"], None), ("standard input", [], data)]:
        arguments = [os.environ["PROGRAM"], command, "district.txt", *operands]
        result = subprocess.run(arguments, input=piped, capture_output=True)
        assert result.returncode == 2, result.stderr
        assert result.stderr.decode() == f"skips: {name}: {message}\n", result.stderr
        assert result.stdout == expected


# The fault is many pieces in, and other cores are already past it when it's found.
def try_damage(offset, record):
    with open("district.bin", "rb") as file:
        before, after = file.read(offset), file.read(3_000_000)
    with open("district.csv", "rb") as file:
        lines, later = b"".join(next(file) for _ in range(record)), file.read(3_000_000)

    problem = "the questionnaire has no edition 9"
    spoiled = before + after[:6] + b"\x09" + after[7:]
    for command, printed in [("expand", lines), ("visits", b""), ("merge", b"")]:
        expect_fault(command, spoiled, f"record {record}, at byte {offset}: {problem}", printed)
    problem = "household isn't a number from 0 to 4294967295"
    expect_fault("squeeze", lines + b"x" + later, f"line {record + 1}: {problem}", before)
    problem = "it has no line ending, so the file may be cut off. If it's whole, add one"
    cut = lines + later[: later.index(b"\n")]
    expect_fault("squeeze", cut, f"line {record + 1}: {problem}", before)


def large_district():
    forms = [make_form(False, {7, 33, 118}), make_form(True, {52}), make_form(True, set())]
    with open("district.txt", "w") as file:
        for question in range(QUESTIONS):
            print(f"question q{question} 0..{highest_code(question)}", file=file)
        for number, form in enumerate(forms):
            print(f"edition {number}", file=file)
            for question in form:
                decider = question - question % SECTION_SIZE
                rule = f"if q{decider} = 1" if decider != question else ""
                print(f"q{question} {rule}", file=file)

    editions = [number % len(forms) for number in range(TEMPLATES)]
    templates = [interview(edition, forms[edition]) for edition in editions]

    # Some people are far from the rest of their household, so that several cores see parts of it.
    people = []
    for index in range(PEOPLE):
        household, person = divmod(rng.randrange(PEOPLE) if index % 10 == 0 else index, 4)
        people.append((household, person, rng.choice(templates)))

    try_commands("district", range(QUESTIONS), people)
    try_damage(offset=sum(map(len, records(people[: DAMAGED - 1]))), record=DAMAGED)


# Each question depends on the one before, and the form asks them in the reverse of their declared
# order. The last person misses the first question, so all of their others are undecidable.
def long_form(size=20_000, people=200):
    declared = range(size)[::-1]
    with open("long.txt", "w") as file:
        for question in declared:
            print(f"question q{question} 0..65533", file=file)
        print("edition 65535\nq0", file=file)
        for question in range(1, size):
            print(f"q{question} if q{question - 1} >= 0", file=file)

    answers = {question: ("answered", question) for question in range(size)}
    doubts = {question: ("undecidable", question) for question in range(1, size)}
    complete = write_up(65535, answers, declared)
    faulty = write_up(65535, {0: ("missed", None), **doubts}, declared)
    faulty = faulty._replace(requests=["    ask q0\n"])  # On this form, every number is a valid code.
    interviews = [complete] * (people - 1) + [faulty]
    try_commands("long", declared, [(number, 1, each) for number, each in enumerate(interviews)])


# Everyone is asked just one of the questions, so a piece has thousands of records, and its forms are
# too long to be held until it ends.
def short_form(size=40, people=50_000):
    with open("short.txt", "w") as file:
        for question in range(size):
            print(f"question q{question} 0..{highest_code(question)}", file=file)
        print("edition 1\nq3", file=file)

    interviews = [write_up(1, {3: ask(3)}, range(size)) for _ in range(people)]
    try_commands("short", range(size), [(number, 1, each) for number, each in enumerate(interviews)])


large_district()
long_form()
short_form()
