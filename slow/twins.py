#!/usr/bin/env python3
"""Checks that a job's details don't multiply what a run takes: twins.py PROGRAM

Each trial runs `compare` under an ordinary job, and under a twin that differs in one detail. It
measures time and memory, so it's run by hand and not by the gate.
"""
import itertools
import json
import os
import pathlib
import random
import sys
import tempfile

BENCH = pathlib.Path(__file__).resolve().parent.parent / "bench"
sys.path.append(str(BENCH))
import timer

MOST_TIMES = 3
NOTICES = [f"notice{number}" for number in range(20)]


def ordinary_job():
    return {
        "layouts": [{"name": f"layout{number}", "first_page": 1500, "later_pages": 2000 + number,
                     "sheet_grams": 5, "sheet_price": 0.01} for number in range(1000)],
        "envelopes": [{"name": "flat", "max_sheets": 60, "grams": 15, "price": 0.11,
                       "postage": [{"up_to_grams": 500, "price": 2.1}]}],
        "inserts": [{"name": name, "kind": "notice", "to": "tagged", "grams": 1}
                    for name in NOTICES],
    }


def statement(rng, name, entries):
    return f"{name} | 90: {' '.join(rng.choices(['45', '80', '115'], k=entries))} = 60\n"


def long_statements(rng):
    return (statement(rng, f"s{at} +notice0", rng.randint(20_000, 200_000)) for at in range(8))


def many_sets_of_notices(rng):
    for at in range(100_000):
        tags = [f"+{name}" for name in NOTICES if rng.random() < 0.3]
        yield statement(rng, " ".join([f"s{at}", *tags]), rng.randint(5, 80))


def long_ids(rng):
    return (statement(rng, f"s{at}{'0' * 200_000} +notice0", 50) for at in range(400))


def short_pages(job):
    for layout in job["layouts"]:
        layout["first_page"] = layout["later_pages"] = 100


def heavy_paper(job):
    for layout in job["layouts"][::2]:
        layout["sheet_grams"] = 485


def thin_envelopes(job):
    job["envelopes"][0]["max_sheets"] = 1


def own_papers(job):
    for number, layout in enumerate(job["layouts"]):
        layout["sheet_price"] = (100 + number) / 10_000


# However layouts come to be ruled out, and whatever the mailing, that shouldn't cost more.
TRIALS = [(long_statements, own_papers),
          *itertools.product([long_statements, many_sets_of_notices, long_ids],
                             [short_pages, heavy_paper, thin_envelopes])]


def run(program, job):
    pathlib.Path("job.json").write_text(json.dumps(job))
    return timer.measure([program, "compare", "job.json", "mailing.txt"], exit_codes=[0, 1])


def passes(program, lines, change):
    with open("mailing.txt", "w") as file:
        file.writelines(lines(random.Random(1)))
    twin = ordinary_job()
    change(twin)
    usual, found = run(program, ordinary_job()), run(program, twin)
    is_close = (found.processor_seconds <= MOST_TIMES * usual.processor_seconds
                and found.megabytes <= MOST_TIMES * usual.megabytes)
    print(f"{'ok' if is_close else 'FAILED':7}{lines.__name__}, {change.__name__}: "
          f"{found.processor_seconds:.2f} s and {found.megabytes:.0f} MB, "
          f"against {usual.processor_seconds:.2f} s and {usual.megabytes:.0f} MB")
    return is_close


def main(program):
    program = os.path.abspath(program)
    if hasattr(os, "sched_setaffinity"):  # The work varies with how the chunks fall to the cores.
        os.sched_setaffinity(0, [min(os.sched_getaffinity(0))])
    with tempfile.TemporaryDirectory() as folder:
        os.chdir(folder)
        results = [passes(program, *trial) for trial in TRIALS]
    sys.exit(0 if all(results) else 1)


main(*sys.argv[1:])
