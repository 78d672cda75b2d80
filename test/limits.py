#!/usr/bin/env python3
"""Runs awkward mailings through the built program, $PROGRAM, and checks all that it prints.

Each is large enough to fill the pools on every core. Between them they have heights up to the
limits, layouts that are ruled out for either reason, split statements, limits on inserts, mixes
and bad lines.
"""
import collections
import functools
import itertools
import json
import os
import random
import subprocess
import sys

import model

DISTINCT, STATEMENTS = 120, 40_000
UNPRINTABLE = "rows that must stay together don't fit on a page"
UNMAILABLE = "no envelope can carry one sheet and the notices"
CUT_SHORT = "this line doesn't end with a line feed, so the mailing may be cut short"
HEADER = "statement,pages,piece,envelope,sheets,grams,postage,notices,leaflets"
COLUMNS = ["pages", "sheets", "envelopes", "materials", "postage", "cost"]


def envelope(name, max_sheets, grams, price, bands):
    return {"name": name, "max_sheets": max_sheets, "grams": grams, "price": price,
            "postage": [{"up_to_grams": limit, "price": postage} for limit, postage in bands]}


# Prices and weights are whole, so that the model's sums are exact.
ENVELOPES = [envelope("letter", 5, 4, 1, [(20, 6), (30, 8), (50, 8)]),
             envelope("flat", 12, 15, 2, [(40, 7), (100, 21)])]
# Two notices need the flat, and three leave it no place for a leaflet.
LIMITED = [ENVELOPES[0] | {"max_inserts": 1}, ENVELOPES[1] | {"max_inserts": 3}]
INSERTS = [{"name": name, "kind": kind, "to": to, "grams": grams, "sheets": sheets}
           for name, kind, to, grams, sheets in [
               ("loan", "leaflet", "tagged", 6, 2), ("terms", "notice", "everyone", 2, 1),
               ("arrears", "notice", "tagged", 30, 3), ("tax", "notice", "tagged", 3, 1),
               ("app", "leaflet", "everyone", 3, 1)]]

# Each has the rows' heights, then the later pages', the paddings, the gaps and the keep rules. The
# second straddles the tallest pages that are counted backward, and the third goes up to the limits.
# The last has envelopes of its own.
WORLDS = [
    ([1, 2, 3, 4, 5], [9, *range(24, 60, 2)], [0, 2], [0, 3], (2, 3)),
    ([1, 40, 999, 5000, 9999], [17_000, 28_000, 29_999, 30_000], [0, 1000], [2767, 2768], (1, 1)),
    ([1, 9999, 10_000, 19_000, 30_000], [20_000, 29_999, 30_000], [0, 1000], [0, 30_000], (1, 1)),
    ([45, 45, 80, 115, 700], [2400, 6000, 9000, 12_000, 16_000], [0, 9], [80, 16_767], (20, 20)),
    ([1, 2, 3, 4, 5], [9, 24, 30, 40, 58], [0, 2], [0, 3], (2, 3), LIMITED),
]


def any_job(rng, later_pages, paddings, gaps, keep, envelopes=ENVELOPES):
    layouts = []
    for later, padding, gap, scale in itertools.product(later_pages, paddings, gaps, [100, 50]):
        for first in [rng.choice([0, later]), rng.randrange(min(later * 5 // 4, 30_000))]:
            layouts.append({
                "name": f"layout{len(layouts)}", "first_page": first, "later_pages": later,
                "row_padding": padding, "section_gap": gap, "scale": scale,
                "duplex": rng.random() < 0.5, "sheet_price": rng.randrange(3),
                "sheet_grams": rng.choice([4, 5, 5, 20, 60]),  # The last can't go with arrears.
            })
    rng.shuffle(layouts)
    return {"rules": {"keep_with_heading": keep[0], "keep_with_total": keep[1]},
            "layouts": layouts, "envelopes": envelopes, "inserts": INSERTS}


def any_section(rng, heights, most_entries):
    entries = rng.choices(heights[:rng.randint(1, len(heights))], k=rng.randint(0, most_entries))
    has_total = not entries or rng.random() < 0.5
    return rng.choice(heights[:4]), entries, rng.choice(heights[:3]) if has_total else None


def any_statement(rng, heights, sections, most_entries):
    tags = tuple(rng.sample(["loan", "arrears", "tax"], rng.choice([0, 0, 1, 2, 3])))
    return tags, [any_section(rng, heights, most_entries) for _ in range(sections)]


def figures(sums):
    return " ".join([f"{sums[column]:,}" for column in COLUMNS[:3]]
                    + [f"{sums[column]:,}.00" for column in COLUMNS[3:]])


def supplies(sums):
    for each in ENVELOPES + INSERTS:
        yield f"{each.get('kind', 'envelope')} {each['name']} {sums[each['name']]:,}"


def endings_for(pages, pieces):
    return [f"{pages},{number},{piece.envelope['name']},{piece.sheets},{piece.grams()}.000,"
            f"{piece.postage()}.0000,{piece.names('notice')},{piece.names('leaflet')}"
            for number, piece in enumerate(pieces, 1)]


class Trial:
    """A job, and a mailing whose line `at` is a copy of statements[order[at]]."""

    def __init__(self, rng, heights, *job_options):
        self.job = any_job(rng, *job_options)
        self.statements = [any_statement(rng, heights, rng.randint(1, 4), rng.choice([2, 9, 60]))
                           for _ in range(DISTINCT)]
        self.order = rng.choices(range(DISTINCT), k=STATEMENTS)

        # Long statements have a pool of their own, and the longest has more than one window.
        for sections, copies in [(12, 40), (30, 40), (300, 1)]:
            self.order += [len(self.statements)] * copies
            self.statements.append(any_statement(rng, heights, sections, 60))
        rng.shuffle(self.order)
        self.copies = collections.Counter(self.order)  # These are in order of first appearance.
        self.outcomes = {each["name"]: self.outcomes_under(each) for each in self.job["layouts"]}

        bodies = [model.as_text(*statement) for statement in self.statements]
        self.lines = [f"s{at} {bodies[which]}\n" for at, which in enumerate(self.order)]
        with open("job.json", "w") as file:
            json.dump(self.job, file)

    def outcomes_under(self, layout):
        """Returns each statement's pages and pieces, or else why it can't be sent."""
        pack = functools.cache(lambda tags, pages: model.pack(self.job, layout, tags, pages))
        found = []
        for tags, sections in self.statements:
            pages = model.count_pages(sections, self.job["rules"], layout)
            pieces = pages and pack(frozenset(tags), pages)
            found.append((pages, pieces) if pieces else UNMAILABLE if pages else UNPRINTABLE)
        return found

    def why_ruled_out(self, name):
        reasons = []
        for reason in [UNPRINTABLE, UNMAILABLE]:
            if rejects := [which for which in self.copies if self.outcomes[name][which] == reason]:
                others = sum(self.copies[which] for which in rejects) - 1
                reasons.append(f"{reason}, in s{self.order.index(rejects[0])}"
                               + (f" and {others:,} more" if others else ""))
        return reasons and f"{name}: {'; '.join(reasons)}"

    def totals(self, layout, counted):
        sums = collections.Counter()
        for which in counted:
            copies = self.copies[which]
            pages, pieces = self.outcomes[layout["name"]][which]
            sums["pages"] += copies * pages
            for piece in pieces:
                sums["sheets"] += copies * piece.sheets
                sums["envelopes"] += copies
                paper = piece.sheets * layout["sheet_price"]
                sums["materials"] += copies * (paper + piece.envelope["price"])
                sums["postage"] += copies * piece.postage()
                for supply in [piece.envelope, *piece.inserts]:
                    sums[supply["name"]] += copies
        sums["cost"] = sums["materials"] + sums["postage"]
        return sums

    def comparison(self):
        layouts = self.job["layouts"]
        refusals = {name: self.why_ruled_out(name) for name in self.outcomes}
        totals = {each["name"]: self.totals(each, self.copies)
                  for each in layouts if not refusals[each["name"]]}
        ranked = sorted(totals, key=lambda name: (totals[name]["cost"], totals[name]["sheets"]))
        yield f"{len(self.order):,} statements under {len(layouts)} layouts"
        yield f"layout {' '.join(COLUMNS)} saving"
        today = totals.get(layouts[0]["name"])
        for name in ranked:
            saving = f"{today['cost'] - totals[name]['cost']:,}.00" if today else "-"
            yield f"{name} {figures(totals[name])} {saving}"
        yield f"Best: {ranked[0]}"
        yield from supplies(totals[ranked[0]])
        yield "Ruled out:"
        yield from filter(None, refusals.values())

    def manifest(self, name):
        endings = [endings_for(*outcome) for outcome in self.outcomes[name]]
        yield HEADER
        for at, which in enumerate(self.order):
            yield from (f"s{at},{ending}" for ending in endings[which])


class Mix:
    """A mix of these layouts, with the one that each of a trial's statements should get."""

    def __init__(self, rng, trial, layouts):
        self.trial, self.layouts = trial, layouts
        self.options = {"house": layouts[0]["name"], "fallbacks": [
            {"layout": layout["name"], "min_saving": rng.choice([0, 1, 2, 9]),
             "not_for": rng.sample(["loan", "arrears", "tax"], rng.choice([0, 0, 1, 2]))}
            for layout in layouts[1:]]}
        self.costs = {which: dict(self.costs_of(which)) for which in trial.copies}
        self.chosen = {which: model.choose(self.options, trial.statements[which][0], costs)
                       for which, costs in self.costs.items()}
        self.unsent = [f"s{at}" for at, which in enumerate(trial.order) if not self.chosen[which]]

    def costs_of(self, which):
        for layout in self.layouts:
            outcome = self.trial.outcomes[layout["name"]][which]
            if outcome not in [UNPRINTABLE, UNMAILABLE]:
                yield layout["name"], model.cost_of(layout, outcome[1])

    def row(self, layout):
        own = [which for which, name in self.chosen.items() if name == layout["name"]]
        sums = self.trial.totals(layout, own)
        for which in own:
            copies, costs = self.trial.copies[which], self.costs[which]
            sums["statements"] += copies
            if self.options["house"] in costs:
                sums["saving"] += copies * (costs[self.options["house"]] - costs[layout["name"]])
            else:
                sums["rescued"] += copies
        return sums

    def summary(self):
        rows = {layout["name"]: self.row(layout) for layout in self.layouts}
        rows["total"] = sum(rows.values(), collections.Counter())
        yield f"{len(self.trial.order):,} statements under {len(self.layouts)} layouts"
        yield f"layout statements rescued {' '.join(COLUMNS)} saving"
        for name, sums in rows.items():
            yield (f"{name} {sums['statements']:,} {sums['rescued']:,} {figures(sums)} "
                   f"{sums['saving']:,}.00")
        yield "Supplies:"
        yield from supplies(rows["total"])
        if self.unsent:
            yield from ["Can't be sent:", *self.unsent]

    def manifest(self):
        endings = {which: endings_for(*self.trial.outcomes[name][which])
                   for which, name in self.chosen.items()}
        yield f"{HEADER},layout"
        for at, which in enumerate(self.trial.order):
            yield from (f"s{at},{ending},{self.chosen[which]}" for ending in endings[which])


def write_mailing(lines):
    with open("mailing.txt", "w") as file:
        file.writelines(lines)


def run(command):
    name, *options = command.split()
    return subprocess.run([os.environ["PROGRAM"], name, "job.json", "mailing.txt", *options],
                          capture_output=True, text=True)


def expect(command, code=0, out=(), error=None):
    """Checks all that a command prints, but for its blank lines and the widths of its columns."""
    done = run(command)
    expected = (code, f"postplan: {error}\n" if error else "")
    assert (done.returncode, done.stderr) == expected, (command, done.stderr, expected)
    printed = (" ".join(line.split()) for line in done.stdout.splitlines() if line)
    for found, wanted in itertools.zip_longest(printed, out):
        assert found == wanted, (command, found, wanted)


def check_answers(rng, trial):
    write_mailing(trial.lines)
    expect("compare --top 1000", out=trial.comparison())

    refusals = {name: trial.why_ruled_out(name) for name in trial.outcomes}
    usable = rng.choice([name for name, why in refusals.items() if not why])
    assert any(len(pieces) > 1 for _, pieces in trial.outcomes[usable]), "no statement is split"
    expect(f"manifest --layout {usable}", out=trial.manifest(usable))
    for reason in [UNPRINTABLE, UNMAILABLE]:
        name = rng.choice([name for name, why in refusals.items() if reason in why])
        expect(f"manifest --layout {name}", code=1, error=refusals[name])


def check_mix(rng, trial, layouts):
    mix = Mix(rng, trial, layouts)
    with open("job.json", "w") as file:
        json.dump(trial.job | {"mix": mix.options}, file)

    if mix.unsent:
        error = f"the mix has no layout for {mix.unsent[0]}"
        if others := len(mix.unsent) - 1:
            error += f" and {others:,} more"
        expect("mix", code=1, out=mix.summary(), error=error)
        expect("manifest --mix", code=1, error=error)
    else:
        expect("mix", out=mix.summary())
        expect("manifest --mix", out=mix.manifest())

    # This takes one statement for each layout that's used, and one that has none.
    for name, at in {mix.chosen[which]: at for at, which in enumerate(trial.order)}.items():
        if name:
            done = run(f"pages s{at} --mix")
            assert (done.returncode, done.stdout) == (0, run(f"pages s{at} --layout {name}").stdout)
        else:
            expect(f"pages s{at} --mix", code=1, error=f"the mix has no layout for s{at}")
    return mix


def check_mixes(rng, trial):
    write_mailing(trial.lines)
    layouts = trial.job["layouts"]
    for reason in [UNPRINTABLE, UNMAILABLE]:
        failing = max(([each for each in layouts if trial.outcomes[each["name"]][which] == reason]
                       for which in trial.copies), key=len)
        assert check_mix(rng, trial, failing[:4]).unsent

        house = rng.choice(failing)
        fallbacks = rng.sample([each for each in layouts if each is not house], 20)
        assert not check_mix(rng, trial, [house, *fallbacks]).unsent, "not all were rescued"


def check_bad_lines(rng, trial):
    """Only the first is reported, though other cores may come to theirs sooner."""
    lines = list(trial.lines)
    first = rng.randrange(len(lines) // 2)
    for at in range(first, len(lines), 997):
        lines[at] = "late | 9 9\n"
    lines[first] = f"bad | 9: {rng.choice(['0', '30001', '65537', 'x'])} 9\n"
    write_mailing(lines)
    error = f"mailing.txt:{first + 1}:10: expected a whole height from 1 to 30000"
    for command in ["compare", "manifest --layout layout0", "pages s0 --layout layout0"]:
        expect(command, code=2, error=error)

    # A cut at the end is only reported if it's the first mistake.
    write_mailing([*lines, "cut | 9"])
    expect("compare", code=2, error=error)
    write_mailing([*trial.lines, "cut | 9"])
    expect("compare", code=2, error=f"mailing.txt:{len(lines) + 1}:1: {CUT_SHORT}")


def main(seed=1):
    rng = random.Random(int(seed))
    for world in WORLDS:
        trial = Trial(rng, *world)
        check_answers(rng, trial)
        check_bad_lines(rng, trial)
        check_mixes(random.Random(int(seed)), trial)


main(*sys.argv[1:])
