#!/usr/bin/env python3
# Checks 100,000 files of 100 people, one of whom owes an answer. To save making them all, a thousand
# are each given a hundred times. How the households are numbered mustn't matter to the time.
import os
import resource
import struct
import subprocess

FILES = 1000
REPEATS = 100


def processor_seconds():
    usage = resource.getrusage(resource.RUSAGE_CHILDREN)
    return usage.ru_utime + usage.ru_stime


def time_check(first_household):
    debtors = [first_household + 100 * index for index in range(FILES)]
    for index, debtor in enumerate(debtors):
        with open(str(index), "wb") as file:
            file.write(struct.pack("<IHHB", debtor, 1, 1, 0))
            file.writelines(struct.pack("<IHHBH", debtor + step, 1, 1, 1, 40) for step in range(1, 100))

    start = processor_seconds()
    names = [str(index) for index in range(FILES)] * REPEATS
    result = subprocess.run([os.environ["PROGRAM"], "check", "survey", *names], capture_output=True)
    seconds = processor_seconds() - start
    print(f"households from {first_household}: {seconds:.2f} s")

    assert (result.returncode, result.stderr) == (1, b""), result.stderr
    assert result.stdout.decode().splitlines() == [
        *[f"missed: household {debtor}, person 1: age" for debtor in debtors] * REPEATS,
        *[f"revisit: household {debtor}: {REPEATS} answers owed" for debtor in debtors],
        "total: 10000000 people, 100000 missed, 0 invalid, 0 unexpected, 0 undecidable, "
        "1000 households to revisit",
    ]
    return seconds


with open("survey", "w") as file:
    file.write("question age 0..120\nedition 1\nage\n")
assert time_check(4_000_000_000) < 4 * time_check(0)
