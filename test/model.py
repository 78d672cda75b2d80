"""A slow postplan, written from the README and the notes, for the scripts to check the real one by.

A statement is its tags and its sections, and a section is its heading, entries and total or None.
"""
import math
from dataclasses import dataclass, replace

DEFAULTS = {"row_padding": 0, "section_gap": 0, "scale": 100, "duplex": False}


def as_text(tags, sections):
    return " ".join(f"+{tag}" for tag in tags) + "".join(
        f" | {heading}:" + "".join(f" {entry}" for entry in entries)
        + (f" = {total}" if total else "")
        for heading, entries, total in sections)


def count_pages(sections, rules, layout):
    """Overfills a page, and then backs up to a legal break. Returns None if there's none."""
    layout = DEFAULTS | layout
    padding = layout["row_padding"]
    rows = []  # Each is its height, its height at the top of a page, and whether it may go there.
    for heading, entries, total in sections:
        rows.append((heading + padding + layout["section_gap"], heading + padding, True))
        for before, height in enumerate(entries + ([total] if total else [])):
            may_lead = before >= rules["keep_with_heading"] and (
                not total or len(entries) - before >= rules["keep_with_total"])
            rows.append((height + padding, heading + height + 2 * padding, may_lead))

    pages, top, at, used = 1, 0, 0, 0
    while at < len(rows):
        used += rows[at][1 if at == top else 0]
        if used * layout["scale"] <= 100 * layout["first_page" if pages == 1 else "later_pages"]:
            at += 1
            continue
        while not rows[at][2]:
            at -= 1
        if at == top and pages > 1:
            return None
        pages, top, used = pages + 1, at, 0
    return pages


@dataclass
class Piece:
    envelope: dict
    sheets: int
    sheet_grams: int
    inserts: list

    def grams(self):
        inserts = sum(insert["grams"] for insert in self.inserts)
        return self.envelope["grams"] + self.sheets * self.sheet_grams + inserts

    def postage(self):
        """Returns None if the envelope is overfilled or too heavy."""
        if self.sheets + sum(each["sheets"] for each in self.inserts) > self.envelope["max_sheets"]:
            return None
        if len(self.inserts) > self.envelope.get("max_inserts", math.inf):
            return None
        bands = self.envelope["postage"]
        return next((band["price"] for band in bands if self.grams() <= band["up_to_grams"]), None)

    def names(self, kind):
        return " ".join(insert["name"] for insert in self.inserts if insert["kind"] == kind)


def cheapest_pieces(envelopes, sheet_grams, inserts):
    """Returns the cost and the piece for each number of sheets that some envelope can take."""
    found = {}
    for envelope in envelopes:
        for sheets in range(1, envelope["max_sheets"] + 1):
            piece = Piece(envelope, sheets, sheet_grams, inserts)
            if piece.postage() is not None:
                cost = envelope["price"] + piece.postage()
                if sheets not in found or cost < found[sheets][0]:
                    found[sheets] = (cost, piece)
    return found


def required_pieces(envelopes, sheets, sheet_grams, notices):
    first = cheapest_pieces(envelopes, sheet_grams, notices)
    if not first:
        return None
    if sheets in first:
        return [first[sheets][1]]

    # For each number of sheets, this has the best split's cost and envelopes, and what's left after
    # its first piece.
    later = cheapest_pieces(envelopes, sheet_grams, [])
    best = [(0, 0, 0)]
    for left in range(1, sheets + 1):
        best.append(min((cost + best[left - taken][0], 1 + best[left - taken][1], left - taken)
                        for taken, (cost, _) in (first if left == sheets else later).items()
                        if taken <= left))

    pieces, left = [], sheets
    while left > 0:
        _, piece = (later if pieces else first)[left - best[left][2]]
        pieces.append(replace(piece))
        left -= piece.sheets
    return pieces


def pack(job, layout, tags, pages):
    """Returns a statement's pieces, or None if it can't be mailed."""
    wanted = [each for each in job["inserts"] if each["to"] == "everyone" or each["name"] in tags]
    notices = [insert for insert in wanted if insert["kind"] == "notice"]
    sheets = (pages + 1) // 2 if layout["duplex"] else pages
    pieces = required_pieces(job["envelopes"], sheets, layout["sheet_grams"], notices)
    if pieces is None:
        return None

    for leaflet in (insert for insert in wanted if insert["kind"] == "leaflet"):
        for piece in pieces:
            heavier = replace(piece, inserts=piece.inserts + [leaflet])
            if heavier.postage() == piece.postage():
                piece.inserts = heavier.inserts
                break
    return pieces


def cost_of(layout, pieces):
    return sum(piece.sheets * layout["sheet_price"] + piece.envelope["price"] + piece.postage()
               for piece in pieces)


def choose(mix, tags, costs):
    """Returns a layout's name, or None. `costs` has only the layouts that can send it."""
    chosen = mix["house"] if mix["house"] in costs else None
    for fallback in mix["fallbacks"]:
        name = fallback["layout"]
        if name not in costs or set(tags) & set(fallback["not_for"]):
            continue
        if chosen is None or 0 < costs[chosen] - costs[name] >= fallback["min_saving"]:
            chosen = name
    return chosen
