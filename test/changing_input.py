#!/usr/bin/env python3
# Changes a real file while a command is partway through it, and is waiting for its output to be read.
import itertools
import os
import pathlib
import struct
import subprocess

HOUSEHOLDS = range(1, 100_001)
PROGRAM = os.environ["PROGRAM"]

district = pathlib.Path("district")


def records(households):
    return b"".join(struct.pack("<IHHB", household, 1, 1, 0) for household in households)


def forms(households):
    return b"household,person,edition,age\n" + b"".join(b"%d,1,1,missed\n" % each for each in households)


def copy_over(contents):
    district.write_bytes(contents(range(100_001)))


def shrink(contents):
    os.truncate(district, len(contents(HOUSEHOLDS[:-1])))


def grow_and_keep_the_time(_):
    with district.open("ab") as file:
        file.write(b"\n")
    os.utime(district, ns=(0, 0))


def touch(_):
    district.touch()


def move_over(contents):
    pathlib.Path("newer").write_bytes(contents([0]))
    os.rename("newer", district)


# With a `mode`, the file is standard input. One that's open for writing too is read as a stream.
def run(command, contents, mode, change):
    district.write_bytes(contents(HOUSEHOLDS))
    os.utime(district, ns=(0, 0))
    arguments = [PROGRAM, command, "survey", "-" if mode else district]
    with open(district if mode else os.devnull, mode or "rb") as file:
        pipes = {"stdout": subprocess.PIPE, "stderr": subprocess.PIPE}
        process = subprocess.Popen(arguments, stdin=file, bufsize=0, **pipes)

    # Only expand's heading is printed before the file is opened.
    start = b"".join(process.stdout.read(1) for _ in range(100))
    change(contents)
    rest, errors = process.communicate()
    return process.returncode, errors.decode(), start + rest


pathlib.Path("survey").write_text("question age 0..120\nedition 1\nage\n")
commands = [("check", records), ("expand", records), ("squeeze", forms)]
for (command, contents), mode in itertools.product(commands, [None, "rb", "r+b"]):
    name = "standard input" if mode else district
    for change in [copy_over, shrink, grow_and_keep_the_time, touch]:
        exit_code, errors, output = run(command, contents, mode, change)
        refusal = 2, f"skips: {name}: it changed while it was being read\n"
        assert (exit_code, errors) == refusal, (command, mode, change.__name__, exit_code, errors)
        assert b"revisit" not in output

    undisturbed = run(command, contents, mode, lambda _: None)
    assert undisturbed[:2] == (1 if command == "check" else 0, "")
    assert run(command, contents, mode, move_over) == undisturbed, (command, mode)

# A named pipe's time changes with every write.
os.mkfifo("pipe")
process = subprocess.Popen([PROGRAM, "merge", "survey", "pipe"], stdout=subprocess.PIPE)
with open("pipe", "wb") as pipe:
    pipe.write(records(HOUSEHOLDS))
    os.utime("pipe", ns=(0, 0))
assert process.communicate()[0] == records(HOUSEHOLDS) and process.returncode == 0
