#!/usr/bin/env python3
# Times the commands on a region's census, and checks that the records come back unchanged. A tenth of
# the people have a second visit, in no order.
#
#     PROGRAM=tmp/skips slow/region.py FOLDER [PEOPLE]
#
# The census is made in FOLDER unless it's already there. Ten million people need about 18 GB.
import filecmp
import os
import random
import struct
import subprocess
import sys
import time

QUESTIONS = 120
REFUSAL = 0xFFFF
CODES = "--codes=skipped=-1,missed=-2,refused=-3,undecidable=-4,absent=-5"
DISTINCT_INTERVIEWS = 60_000  # for each edition: far more than a branch predictor can learn
# yes or no, short lists, ages, hours and occupations
KINDS = [(0, 1)] * 8 + [(1, 4), (1, 5), (1, 6), (1, 9), (1, 12)] * 2
KINDS += [(0, 120), (0, 168), (1000, 9999)]

rng = random.Random(2027)


# A test is (decider, text, the codes that pass).
def any_test(decider, codes):
    low, high = codes[decider]
    if high == 1:
        return decider, "= 1", range(1, 2)
    middle = low + max(1, (high - low) // 3)
    return rng.choice([
        (decider, f">= {middle}", range(middle, high + 1)),
        (decider, f"in {middle}..{high}", range(middle, high + 1)),
        (decider, f"< {high}", range(low, high)),
    ])


# Everyone is asked the first section. Each of the others has rules that nest up to three deep.
def make_questions():
    codes = [(0, 120), (1, 2), (1, 6), (1, 5)] + [rng.choice(KINDS) for _ in range(QUESTIONS - 4)]
    rules, sections = [[] for _ in range(6)], [list(range(6))]
    while len(rules) < QUESTIONS:
        section = list(range(len(rules), min(len(rules) + rng.randint(7, 14), QUESTIONS)))
        rule, depth = [], 0
        for question in section:
            rules.append(rule)
            if depth < 3 and rng.random() < (0.95 if depth == 0 else 0.3):
                others = rng.sample(range(4), rng.choice([0, 0, 0, 0, 1, 1, 2]))
                rule, depth = [any_test(each, codes) for each in [question, *others]], depth + 1
        sections.append(section)
    return codes, rules, sections


def make_form(sections, rules, is_reordered):
    rest = rng.sample(sections[1:], len(sections) - 1) if is_reordered else sections[1:]
    deciders = {test[0] for rule in rules for test in rule}
    dropped = rng.sample(sorted(set(range(QUESTIONS)) - deciders), rng.randint(1, 4))
    return [each for section in [sections[0], *rest] for each in section if each not in dropped]


# Returns the mask and the answers.
def interview(form, codes, rules):
    given, mask, stored = {}, 0, []
    for position, question in enumerate(form):
        code, luck = rng.randint(*codes[question]), rng.random()
        if all(given.get(decider, -1) in passing for decider, _, passing in rules[question]):
            given[question] = code
            if luck < 0.002:
                continue
            if luck < 0.0125:
                code = codes[question][1] + 7 if luck < 0.0025 else REFUSAL
        elif luck >= 0.001:
            continue
        mask |= 1 << position
        stored.append(code)
    return mask.to_bytes((len(form) + 7) // 8, "little") + struct.pack(f"<{len(stored)}H", *stored)


def make_census(people):
    codes, rules, sections = make_questions()
    forms = [make_form(sections, rules, number > 0) for number in range(3)]
    with open("region.txt", "w") as file:
        for question, (low, high) in enumerate(codes):
            print(f"question item_{question} {low}..{high}", file=file)
        for number, form in enumerate(forms, 1):
            print(f"edition {number}", file=file)
            for question in form:
                rule = " and ".join(f"item_{each} {text}" for each, text, _ in rules[question])
                print(f"  item_{question}" + (f" if {rule}" if rule else ""), file=file)

    bodies = [[interview(form, codes, rules) for _ in range(DISTINCT_INTERVIEWS)] for form in forms]
    latest, revisits = 10_000_000, []
    with open("region.bin", "wb") as file:
        while people > 0:
            latest += rng.randint(1, 9)
            household = latest if rng.random() < 0.98 else rng.randint(10_000_000, 99_999_999)
            edition, size = rng.randrange(3), min(rng.choice([1, 2, 2, 3, 3, 4, 4, 5, 6, 7]), people)
            for person, body in enumerate(rng.choices(bodies[edition], k=size), 1):
                file.write(struct.pack("<IHH", household, person, edition + 1) + body)
                if (people - person) % 10 == 0:
                    revisits.append((household, person, edition))
            people -= size

    rng.shuffle(revisits)
    with open("second.bin", "wb") as file:
        for household, person, edition in revisits:
            body = rng.choice(bodies[edition])
            file.write(struct.pack("<IHH", household, person, edition + 1) + body)


def run(command, sources, target):
    with open(target, "wb") as output, open("errors", "wb") as errors:
        start = time.monotonic()
        arguments = [program, *command.split(), "region.txt", *sources]
        result = subprocess.run(arguments, stdout=output, stderr=errors)
        print(f"{command} > {target}: {time.monotonic() - start:.2f} s")

    # Every second visit is a whole new interview, so it changes answers. A few households draw the
    # same number, so some people have editions that can't be merged.
    with open("errors") as errors:
        for line in errors:
            assert ": changed " in line or line.endswith("has a place for every answer\n"), line
    assert result.returncode == (1 if command == "check" or os.path.getsize("errors") else 0), result


program = os.path.abspath(os.environ["PROGRAM"])
folder = sys.argv[1]
os.makedirs(folder, exist_ok=True)
os.chdir(folder)
if not os.path.exists("second.bin"):
    make_census(int(sys.argv[2]) if len(sys.argv) > 2 else 10_000_000)

for command, sources, target in [
    ("check", ["region.bin"], "region.report"),
    ("expand", ["region.bin"], "region.csv"),
    ("squeeze", ["region.csv"], "region.again"),
    ("visits", ["region.bin", "second.bin"], "region.visits"),
    ("merge", ["region.bin", "second.bin"], "region.merged"),
]:
    run(command, sources, target)
    run(command, sources, os.devnull)
assert filecmp.cmp("region.bin", "region.again", shallow=False)

for command, source, target in [
    ("expand", "region.bin", "region.numbered"),
    ("squeeze", "region.numbered", "region.again"),
]:
    run(f"{command} {CODES}", [source], target)
    run(f"{command} {CODES}", [source], os.devnull)
assert filecmp.cmp("region.bin", "region.again", shallow=False)

run("merge", ["region.merged"], "region.again")
assert filecmp.cmp("region.merged", "region.again", shallow=False)
