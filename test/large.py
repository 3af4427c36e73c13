#!/usr/bin/env python3
# Runs the built program on a large district, whose interviews are played out here with known slips:
# a million people and 120 questions, in three editions. It then tries a form of 20,000 questions.
import filecmp
import os
import random
import struct
import subprocess
import time

QUESTIONS = 120
SECTION_SIZE = 10  # The first question of a section decides whether the others are asked.
TEMPLATES = 5000
PEOPLE = 1_000_000
DAMAGED = 70_001  # the record that's spoiled at the end
REFUSAL = 0xFFFF

rng = random.Random(2027)


def highest_code(question):
    return 1 if question % SECTION_SIZE == 0 else [5, 5, 120, 9999][question % 4]


def make_form(is_reordered, dropped):
    starts = list(range(0, QUESTIONS, SECTION_SIZE))
    if is_reordered:
        rng.shuffle(starts)
    return [q for start in starts for q in range(start, start + SECTION_SIZE) if q not in dropped]


def pack(codes):
    mask = sum(1 << position for position, code in enumerate(codes) if code is not None)
    stored = [code for code in codes if code is not None]
    return mask.to_bytes((len(codes) + 7) // 8, "little") + struct.pack(f"<{len(stored)}H", *stored)


# Returns the mask and answers, and how many questions were missed and wrongly asked.
def interview(form):
    codes, missed, unexpected = [], 0, 0
    for question in form:
        code = rng.randint(0, highest_code(question))
        if question % SECTION_SIZE == 0:
            applies = code == 1
        elif rng.random() < 0.002:
            missed, unexpected = missed + applies, unexpected + (not applies)
            code = None if applies else code
        elif not applies:
            code = None
        elif rng.random() < 0.01:
            code = REFUSAL
        codes.append(code)
    return pack(codes), missed, unexpected


def run(output, exit_code, *arguments):
    start = time.monotonic()
    with open(output, "wb") as file:
        result = subprocess.run([os.environ["PROGRAM"], *arguments], stdout=file)
    print(f"{' '.join(arguments)}: {time.monotonic() - start:.2f} s")
    assert result.returncode == exit_code, result


def try_commands(name, exit_code, totals):
    run(f"{name}.report", exit_code, "check", f"{name}.txt", f"{name}.bin")
    with open(f"{name}.report") as report:
        last_line = report.readlines()[-1]
    assert last_line == f"total: {totals} to revisit\n", last_line

    run(f"{name}.csv", 0, "expand", f"{name}.txt", f"{name}.bin")
    run(f"{name}.again", 0, "squeeze", f"{name}.txt", f"{name}.csv")
    assert filecmp.cmp(f"{name}.bin", f"{name}.again", shallow=False)


def expect_fault(command, data, message, expected):
    with open("damaged", "wb") as file:
        file.write(data)
    for name, operands, piped in [("damaged", ["damaged"], None), ("standard input", [], data)]:
        arguments = [os.environ["PROGRAM"], command, "district.txt", *operands]
        result = subprocess.run(arguments, input=piped, capture_output=True)
        assert result.returncode == 2, result.stderr
        assert result.stderr.decode() == f"skips: {name}: {message}\n", result.stderr
        assert result.stdout == expected


# The fault is many pieces in, and other cores are already past it when it's found.
def try_damage(offset, record):
    with open("district.bin", "rb") as file:
        before, after = file.read(offset), file.read(3_000_000)
    with open("district.csv", "rb") as file:
        lines, later = b"".join(next(file) for _ in range(record)), file.read(3_000_000)

    problem = "the questionnaire has no edition 9"
    spoiled = before + after[:6] + b"\x09" + after[7:]
    expect_fault("expand", spoiled, f"record {record}, at byte {offset}: {problem}", lines)
    problem = "household isn't a number from 0 to 4294967295"
    expect_fault("squeeze", lines + b"x" + later, f"line {record + 1}: {problem}", before)


def large_district():
    forms = [make_form(False, {7, 33, 118}), make_form(True, {52}), make_form(True, set())]
    with open("district.txt", "w") as file:
        for question in range(QUESTIONS):
            print(f"question q{question} 0..{highest_code(question)}", file=file)
        for number, form in enumerate(forms):
            print(f"edition {number}", file=file)
            for question in form:
                decider = question - question % SECTION_SIZE
                rule = f"if q{decider} = 1" if decider != question else ""
                print(f"q{question} {rule}", file=file)

    templates = [(n % len(forms), *interview(forms[n % len(forms)])) for n in range(TEMPLATES)]
    all_missed, all_unexpected, revisits = 0, 0, set()
    with open("district.bin", "wb") as file:
        for index in range(PEOPLE):
            if index == DAMAGED - 1:
                damaged_offset = file.tell()
            household, person = divmod(index, 4)
            edition, body, missed, unexpected = rng.choice(templates)
            file.write(struct.pack("<IHH", household, person, edition) + body)
            all_missed, all_unexpected = all_missed + missed, all_unexpected + unexpected
            if missed:
                revisits.add(household)

    counts = f"{all_missed} missed, 0 invalid, {all_unexpected} unexpected, 0 undecidable"
    try_commands("district", 1, f"{PEOPLE} people, {counts}, {len(revisits)} households")
    try_damage(offset=damaged_offset, record=DAMAGED)


# Each question depends on the one before, and the form asks them in the reverse of their declared
# order. The last person misses the first question, so all of their others are undecidable.
def long_form(size=20_000, people=200):
    with open("long.txt", "w") as file:
        for question in reversed(range(size)):
            print(f"question q{question} 0..65533", file=file)
        print("edition 65535\nq0", file=file)
        for question in range(1, size):
            print(f"q{question} if q{question - 1} >= 0", file=file)

    complete, faulty = pack(range(size)), pack([None, *range(1, size)])
    with open("long.bin", "wb") as file:
        for household in range(people):
            file.write(struct.pack("<IHH", household, 1, 65535))
            file.write(faulty if household == people - 1 else complete)

    counts = f"1 missed, 0 invalid, 0 unexpected, {size - 1} undecidable"
    try_commands("long", 1, f"{people} people, {counts}, 1 household")


large_district()
long_form()
