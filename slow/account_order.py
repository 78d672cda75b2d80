#!/usr/bin/env python3
"""Checks that a wide search doesn't need its mailing sorted by tags: account_order.py PROGRAM

Each job is run on the sample month in account order, and on the same lines sorted by their tags. It
takes minutes, and measures time and memory, so it's run by hand and not by the gate.
"""
import json
import os
import pathlib
import random
import subprocess
import sys
import tempfile

BENCH = pathlib.Path(__file__).resolve().parent.parent / "bench"
sys.path.append(str(BENCH))
import timer

MOST_TIME, MOST_MEMORY = 3, 2
LEAFLETS = ["loan", "card", "mortgage", "savings", "insurance", "pension"]
VARY = {"first_page": [*range(1300, 1800, 50)], "later_pages": [*range(2200, 2700, 50)],
        "scale": [*range(100, 80, -2)], "row_padding": [*range(1, 11)],
        "section_gap": [40, 50, 60, 80], "duplex": [False, True]}


def wide_job(more_notices, **vary):
    job = json.loads(pathlib.Path("wide.json").read_text())
    job["layouts"][1]["vary"] = VARY | vary
    for insert in job["inserts"]:
        if insert["name"] in more_notices:
            insert["kind"] = "notice"
    return job


def any_job(rng):
    """Draws notices, papers and postage, so that few sets of notices may cost the same."""
    papers = rng.choice([1, 2, 5])
    job = wide_job(rng.sample(LEAFLETS, rng.randint(3, 6)), section_gap=[60],
                   row_padding=rng.sample(VARY["row_padding"], 10 // papers))
    today, varied = job["layouts"]
    job["layouts"] = [today] + [varied | {"name": f"paper{grams}", "sheet_grams": grams / 10}
                                for grams in rng.sample(range(35, 65), papers)]
    for insert in job["inserts"]:
        insert |= {"grams": rng.randint(500, 9000) / 1000, "sheets": rng.randint(1, 2)}
    step = rng.choice([1, 5, 28])
    for envelope in job["envelopes"]:
        bands = envelope["postage"]
        envelope["postage"] = [
            {"up_to_grams": grams, "price": round(bands[0]["price"] + grams / 100, 2)}
            for grams in range(28, bands[-1]["up_to_grams"] + 1, step)]
    return job


def trials():
    yield "8 notices, 80,001 candidates", wide_job(LEAFLETS[:4]), "compare"
    for command in ["compare", "manifest", "pages A-10001234"]:
        yield "10 notices, 20,001 candidates", wide_job(LEAFLETS, section_gap=[60]), command
    for seed in range(4):
        yield f"drawn job {seed}", any_job(random.Random(seed)), "compare"


def run(program, command, mailing):
    """Returns what it took, and a checksum of the printed lines in any order."""
    name, *operands = command.split()
    usage = timer.measure([program, name, "job.json", mailing, *operands])
    return usage, subprocess.check_output("sort output | cksum", shell=True)


def passes(program, name, job, command):
    pathlib.Path("job.json").write_text(json.dumps(job))
    found, checksum = run(program, command, "mailing.txt")
    usual, usual_checksum = run(program, command, "sorted.txt")
    assert checksum == usual_checksum, f"{name}: the order changes what {command} prints"
    is_close = (found.seconds <= MOST_TIME * usual.seconds
                and found.megabytes <= MOST_MEMORY * usual.megabytes)
    print(f"{'ok' if is_close else 'FAILED':7}{command}, {name}: "
          f"{found.seconds:.1f} s and {found.megabytes:.0f} MB, "
          f"against {usual.seconds:.1f} s and {usual.megabytes:.0f} MB", flush=True)
    return is_close


def main(program):
    program = os.path.abspath(program)
    os.environ["LC_ALL"] = "C"
    with tempfile.TemporaryDirectory() as folder:
        os.chdir(folder)
        subprocess.check_call([sys.executable, BENCH / "make_load.py", "."])

        # The tags are between an id of ten characters and the first |.
        subprocess.check_call(["sort", "-s", "-t|", "-k1.11,1", "-o", "sorted.txt", "mailing.txt"])
        results = [passes(program, *trial) for trial in trials()]
    sys.exit(0 if all(results) else 1)


main(*sys.argv[1:])
