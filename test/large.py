#!/usr/bin/env python3
"""Runs a million statements under 1,000 layouts through the built program, $PROGRAM.

The other tests run vector code a lane at a time. This one checks the real instructions, against a
paginator that works another way: it overfills a page, and then backs up to a legal break.
"""
import json
import os
import random
import subprocess

import model

DISTINCT, COPIES = 500, 2000
KEEP = 2
BANDS = [(20, 62), (50, 85), (100, 155), (100_000, 400)]  # These are grams and cents.

JOB = {
    "rules": {"keep_with_heading": KEEP, "keep_with_total": KEEP},
    "layouts": [{
        "name": "a4", "first_page": 1500, "later_pages": 2400,
        "sheet_grams": 5, "sheet_price": 0.01,
        "vary": {
            "first_page": [0, 1500, 1600, 1700, 2600], "scale": [110, 100, 97, 93, 90],
            "row_padding": [0, 3, 6, 9, 12], "section_gap": [0, 40, 80, 120],
            "duplex": [False, True],
        },
    }],
    "envelopes": [{
        "name": "any", "max_sheets": 10_000, "grams": 4, "price": 0.03,
        "postage": [{"up_to_grams": grams, "price": cents / 100} for grams, cents in BANDS],
    }],
    "inserts": [
        {"name": "terms", "kind": "notice", "to": "tagged", "grams": 3},
        {"name": "app", "kind": "leaflet", "grams": 6},
    ],
}


def any_section(rng):
    entries = [rng.randint(40, 120) for _ in range(1 + int(rng.lognormvariate(2.9, 0.9)))]
    return rng.randint(70, 120), entries, rng.choice([None, 60])


def postage(grams):
    return next(cents for limit, cents in BANDS if grams <= limit)


def expected(statements, name):
    """Returns the mailing's pages, sheets, cents and leaflets under the layout of this name."""
    options = (option.split("=") for option in name.split(",")[1:])
    layout = JOB["layouts"][0] | {key: json.loads(value) for key, value in options}
    figures = []
    for has_notice, sections in statements:
        pages = model.count_pages(sections, JOB["rules"], layout)
        sheets = (pages + 1) // 2 if layout["duplex"] else pages
        grams = 4 + 5 * sheets + 3 * has_notice
        cents = sheets + 3 + postage(grams)
        figures.append((pages, sheets, cents, postage(grams + 6) == postage(grams)))
    return [COPIES * sum(column) for column in zip(*figures)]


def run(command, *options):
    arguments = [os.environ["PROGRAM"], command, "job.json", "mailing.txt", *options]
    return subprocess.check_output(arguments, text=True).splitlines()


def number(cell):
    return int(cell.replace(",", "").replace(".", ""))


def main():
    rng = random.Random(1)
    statements = [(rng.random() < 0.3, [any_section(rng) for _ in range(rng.randint(1, 3))])
                  for _ in range(DISTINCT)]
    bodies = [model.as_text(["terms"] * has_notice, sections)
              for has_notice, sections in statements]
    with open("job.json", "w") as file:
        json.dump(JOB, file)
    with open("mailing.txt", "w") as file:
        file.writelines(f"s{at} {body}\n" for at, body in enumerate(bodies * COPIES))

    table = [line.split() for line in run("compare", "--top", "1000") if line.startswith("a4")]
    costs = [number(row[6]) for row in table]
    assert len(table) == 1000 and costs == sorted(costs)
    for name, pages, sheets, _, _, _, cost, _ in table[::10]:
        assert [number(pages), number(sheets), number(cost)] == expected(statements, name)[:3], name

    manifest = run("manifest")[1:]
    pages, _, _, leaflets = expected(statements, table[0][0])
    assert len(manifest) == DISTINCT * COPIES
    assert sum(int(line.split(",")[1]) for line in manifest) == pages
    assert sum(line.endswith(",app") for line in manifest) == leaflets
    for at, line in enumerate(manifest):
        has_notice, _ = statements[at % DISTINCT]
        assert line.startswith(f"s{at},") and (",terms," in line) == has_notice, line


main()
