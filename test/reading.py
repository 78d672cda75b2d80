#!/usr/bin/env python3
"""Checks the real instructions of the vector reader against the plain reader, in $PROGRAM.

A line with tabs for its spaces means the same, but only the plain reader takes it. So a mailing has
to give the same output or the same mistake both ways, however its lines are damaged.
"""
import json
import os
import random
import re
import subprocess
import sys

import model

LINES, BAD_LINES = 60_000, 400

# Under so many heights of page, a row that's misread changes some count.
JOB = {
    "rules": {"keep_with_heading": 1, "keep_with_total": 1},
    "layouts": [{"name": "a", "first_page": 0, "later_pages": 0, "scale": 50,
                 "sheet_grams": 1, "sheet_price": 1,
                 "vary": {"first_page": [*range(0, 30_000, 199)], "later_pages": [30_000]}}],
    "envelopes": [{"name": "any", "max_sheets": 1000, "grams": 1, "price": 1,
                   "postage": [{"up_to_grams": 1000, "price": 1}]}],
    "inserts": [{"name": name, "kind": "notice", "to": "tagged", "grams": 1}
                for name in ["7", "77", "=7", "é"]],
}
NAMES = [insert["name"] for insert in JOB["inserts"]]

# This only sorts the lines into those that can share a mailing and those that need one each.
HEIGHT = r"0*(1?[0-9]{1,4})(?<!\D0)(?![0-9]) *"
SECTION = rf"\| *{HEIGHT}: *(({HEIGHT})+|({HEIGHT})*= *{HEIGHT})"
GOOD_LINE = re.compile(rf" *[^ |+\r][^ |\r]*( +\+ *({'|'.join(NAMES)}))* *({SECTION})+\r?")
JOINED_TAG = re.compile(rf" *[^ |]+\+({'|'.join(NAMES)})[ |]")


def any_line(rng):
    def height():
        return rng.randint(1, rng.choice([9, 99, 999, 9999, 9999]))

    sections = [(height(), [height() for _ in range(rng.randint(1, 6))],
                 rng.choice([None, height()])) for _ in range(rng.randint(1, 3))]
    name = "".join(rng.choices("a07:=", k=rng.choice([1, 2, 5, 9, 62, 63, 64])))
    tags = rng.sample(NAMES, rng.randrange(3))
    line = f"{name}{' ' * bool(tags)}{model.as_text(tags, sections)}"
    for _ in range(rng.randrange(3)):
        at = rng.randrange(len(line) + 1)
        line = line[:at] + rng.choice(["", *"01 |:=+\r/"]) + line[at + rng.randrange(2):]
    return line[:rng.choice([None, None, None, rng.randrange(len(line) + 1)])]


def is_good(line):
    return GOOD_LINE.fullmatch(line) and not re.search(r"\b0+\b", line[line.index("|"):])


def run_both_ways(lines, command, *options):
    """Returns the exit code."""
    results = []
    for blank in " \t":
        with open("mailing.txt", "wb") as file:
            file.write("".join(f"{line}\n" for line in lines).replace(" ", blank).encode())
        done = subprocess.run([os.environ["PROGRAM"], command, "job.json", "mailing.txt", *options],
                              capture_output=True)
        results.append((done.returncode, done.stderr, done.stdout))
    assert results[0] == results[1], (lines[-2:], results[0][:2], results[1][:2])
    return done.returncode


def main(seed=1):
    rng = random.Random(int(seed))
    with open("job.json", "w") as file:
        json.dump(JOB, file)

    lines = [any_line(rng) for _ in range(LINES)]
    good = [line for line in lines if is_good(line) and not JOINED_TAG.match(line)]
    assert run_both_ways(good, "compare", "--top", "1000") == 0
    assert run_both_ways(good, "manifest") == 0

    # The good lines in front teach the reader the tags, and move the bad one about in its block.
    for line in [line for line in lines if line.strip() and not is_good(line)][:BAD_LINES]:
        run_both_ways([*rng.sample(good, 60), line, *good[:rng.randrange(2)]], "compare")
    for line in filter(JOINED_TAG.match, lines):
        assert run_both_ways([*rng.sample(good, 60), line], "compare") == 2, line
    for line in rng.sample(good, 100):
        at = rng.randint(1, len(line))
        marked = f"{line[:at]}\ufeff{line[at:]}"
        assert run_both_ways([*rng.sample(good, 60), line, marked], "compare") == 2, marked


main(*sys.argv[1:])
