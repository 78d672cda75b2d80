#!/usr/bin/env python3
"""Writes a bank's monthly mailing and three jobs into a folder: make_load.py FOLDER [STATEMENTS]"""
import json
import pathlib
import random
import sys

# Each insert has its grams, and the share of the statements that are tagged for it.
NOTICES = {"terms": (2.5, None), "overdraft": (4.5, 0.08), "rate_change": (2.2, 0.3),
           "arrears": (5, 0.02), "tax": (3.1, 0.15)}
LEAFLETS = {"loan": (6, 0.25), "card": (4, 0.4), "mortgage": (9, 0.1), "savings": (3.5, 0.35),
            "insurance": (5, 0.2), "pension": (7, 0.05), "app": (3, None)}

PAPER = {"sheet_grams": 5, "sheet_price": 0.012}
TODAY = {"name": "today", "first_page": 1500, "later_pages": 2400, "row_padding": 10,
         "section_gap": 80, "duplex": True} | PAPER
VARIED = TODAY | {"name": "new", "vary": {
    "first_page": [1400, 1500, 1600, 1700], "later_pages": [2300, 2400, 2500, 2600],
    "scale": [100, 97, 94, 91, 88], "row_padding": [4, 6, 8, 10], "section_gap": [40, 60, 80],
    "duplex": [False, True],
}}
SHORT_LIST = [TODAY | changes for changes in [
    {"name": "tight", "row_padding": 6},
    {"name": "tall", "first_page": 1700, "later_pages": 2600},
    {"name": "small", "scale": 91},
    {"name": "close", "row_padding": 8, "section_gap": 40},
    {"name": "single", "scale": 88, "row_padding": 4, "duplex": False},
    {"name": "chosen", "first_page": 1600, "later_pages": 2500, "scale": 94, "row_padding": 6,
     "section_gap": 60},
]]
MIX = {"house": "today", "fallbacks": [
    {"layout": "tight"}, {"layout": "close"}, {"layout": "tall", "min_saving": 0.02},
    {"layout": "small", "min_saving": 0.2, "not_for": ["overdraft", "arrears"]},
    {"layout": "single", "not_for": ["pension"]}, {"layout": "chosen", "min_saving": 0.2},
]}


def envelope(name, max_sheets, grams, price, limits, postage, step):
    bands = [{"up_to_grams": limit, "price": round(postage + step * at, 2)}
             for at, limit in enumerate(limits)]
    return {"name": name, "max_sheets": max_sheets, "grams": grams, "price": price,
            "postage": bands}


def job(layouts, **more):
    return json.dumps({
        "rules": {"keep_with_heading": 2, "keep_with_total": 2},
        "layouts": layouts,
        "envelopes": [
            envelope("letter", 7, 4, 0.025, [28, 56, 99], 0.62, 0.24),
            envelope("half", 15, 8, 0.05, [28, 56, 85, 113, 141], 0.9, 0.24),
            envelope("flat", 70, 15, 0.11, range(28, 365, 28), 1.5, 0.27),
        ],
        "inserts": [
            {"name": name, "kind": kind, "grams": grams, "to": "tagged" if share else "everyone"}
            for kind, inserts in [("notice", NOTICES), ("leaflet", LEAFLETS)]
            for name, (grams, share) in inserts.items()],
    } | more, indent=1)


def statement(rng, number):
    tags = "".join(f" +{name}" for name, (_, share) in (NOTICES | LEAFLETS).items()
                   if share and rng.random() < share)
    sizes = [rng.randint(8, 35) for _ in range(rng.randint(1, 4))]
    if rng.randrange(200) == 0:
        sizes = [rng.randint(300, 4000) // len(sizes)] * len(sizes)
    entries = (rng.choices(["45", "80", "115"], [75, 20, 5], k=size) for size in sizes)
    sections = "".join(f" | 90: {' '.join(each)} = 60" for each in entries)
    return f"A-{10_000_000 + number}{tags} | 110: 45 45 45 45 = 60{sections}\n"


def main(folder, count=2_000_000):
    folder, rng = pathlib.Path(folder), random.Random(1)
    folder.mkdir(parents=True, exist_ok=True)
    (folder / "wide.json").write_text(job([TODAY, VARIED]))
    (folder / "short.json").write_text(job([TODAY] + SHORT_LIST))
    (folder / "mixed.json").write_text(job([TODAY] + SHORT_LIST, mix=MIX))
    with open(folder / "mailing.txt", "w") as file:
        file.writelines(statement(rng, number) for number in range(int(count)))


main(*sys.argv[1:])
