#!/usr/bin/env python3
# Sends each command's output to each file that it reads, under each kind of name. A simulated machine
# can't show this, since its standard output is never a file.
import itertools
import os
import pathlib
import struct
import subprocess

SURVEY = b"question age 0..120\nedition 1\nage\n"
RECORDS = struct.pack("<IHHBH", 7, 1, 1, 1, 40)
FORMS = b"household,person,edition,age\n7,1,1,40\n"
INPUTS = {"check": RECORDS, "expand": RECORDS, "squeeze": FORMS, "visits": RECORDS, "merge": RECORDS}
PROBLEM = "it's also the output, so it may have been emptied. Write to a new file"

target = pathlib.Path("target")


def run(line):
    result = subprocess.run(f'"$PROGRAM" {line}', shell=True, input="", capture_output=True, text=True)
    return result.returncode, result.stderr


def expect_refusal(line, name, contents):
    for redirection, left in [(">", b""), (">>", contents), ("1<>", contents)]:
        target.write_bytes(contents)
        outcome = run(f"{line} {redirection} target")
        assert outcome == (2, f"skips: {name}: {PROBLEM}\n"), (line, redirection, outcome)
        assert target.read_bytes() == left, (line, redirection)


pathlib.Path("survey").write_bytes(SURVEY)
target.touch()
os.link("target", "hard_link")
os.symlink("target", "soft_link")

for command, contents in INPUTS.items():
    pathlib.Path("other").write_bytes(contents)
    for name in ["target", "./target", target.resolve(), "hard_link", "soft_link", "/dev/fd/3"]:
        expect_refusal(f"{command} {name} other 3< target", name, SURVEY)
        for operands in [name, f"{name} other", f"other {name}", f"missing {name}"]:
            expect_refusal(f"{command} survey {operands} 3< target", name, contents)

    # A file that's open for writing too is read as a stream.
    for operands, redirection in itertools.product(["", "-", "other -"], ["<", "<>"]):
        expect_refusal(f"{command} survey {operands} {redirection} target", "standard input", contents)

    # These are harmless: a copy, a standard input that isn't read, and a device.
    for rest in ["other >> target", "other < target >> target", "other > /dev/null"]:
        assert run(f"{command} survey {rest}") == (0, ""), (command, rest)

assert run("merge survey /dev/null - < /dev/null > /dev/null") == (0, "")
