"""A slow postplan, written from the README and the notes, for the scripts to check the real one by.

A statement is its tags and its sections, and a section is its heading, entries and total or None.
"""
from dataclasses import dataclass, replace

DEFAULTS = {"row_padding": 0, "section_gap": 0, "scale": 100, "duplex": False}


def as_text(tags, sections):
    return " ".join(f"+{tag}" for tag in tags) + "".join(
        f" | {heading}:" + "".join(f" {entry}" for entry in entries)
        + (f" = {total}" if total else "")
        for heading, entries, total in sections)


def count_pages(sections, rules, layout):
    """Overfills a page, and then backs up to a legal break. Returns None if there's none."""
    layout = DEFAULTS | layout
    padding = layout["row_padding"]
    rows = []  # Each is its height, its height at the top of a page, and whether it may go there.
    for heading, entries, total in sections:
        rows.append((heading + padding + layout["section_gap"], heading + padding, True))
        for before, height in enumerate(entries + ([total] if total else [])):
            may_lead = before >= rules["keep_with_heading"] and (
                not total or len(entries) - before >= rules["keep_with_total"])
            rows.append((height + padding, heading + height + 2 * padding, may_lead))

    pages, top, at, used = 1, 0, 0, 0
    while at < len(rows):
        used += rows[at][1 if at == top else 0]
        if used * layout["scale"] <= 100 * layout["first_page" if pages == 1 else "later_pages"]:
            at += 1
            continue
        while not rows[at][2]:
            at -= 1
        if at == top and pages > 1:
            return None
        pages, top, used = pages + 1, at, 0
    return pages


@dataclass
class Piece:
    envelope: dict
    sheets: int
    sheet_grams: int
    inserts: list

    def grams(self):
        inserts = sum(insert["grams"] for insert in self.inserts)
        return self.envelope["grams"] + self.sheets * self.sheet_grams + inserts

    def postage(self):
        """Returns None if the envelope is overfilled or too heavy."""
        if self.sheets + sum(each["sheets"] for each in self.inserts) > self.envelope["max_sheets"]:
            return None
        bands = self.envelope["postage"]
        return next((band["price"] for band in bands if self.grams() <= band["up_to_grams"]), None)

    def names(self, kind):
        return " ".join(insert["name"] for insert in self.inserts if insert["kind"] == kind)


def fullest_piece(envelopes, most_sheets, sheet_grams, inserts):
    for sheets in range(min(most_sheets, max(each["max_sheets"] for each in envelopes)), 0, -1):
        pieces = [Piece(envelope, sheets, sheet_grams, inserts) for envelope in envelopes]
        if sealed := [piece for piece in pieces if piece.postage() is not None]:
            return min(sealed, key=lambda piece: piece.envelope["price"] + piece.postage())
    return None


def pack(job, layout, tags, pages):
    """Returns a statement's pieces, or None if it can't be mailed."""
    wanted = [each for each in job["inserts"] if each["to"] == "everyone" or each["name"] in tags]
    notices = [insert for insert in wanted if insert["kind"] == "notice"]
    pieces, left = [], (pages + 1) // 2 if layout["duplex"] else pages
    while left > 0:
        inserts = [] if pieces else notices
        piece = fullest_piece(job["envelopes"], left, layout["sheet_grams"], inserts)
        if piece is None:
            return None
        pieces.append(piece)
        left -= piece.sheets

    for leaflet in (insert for insert in wanted if insert["kind"] == "leaflet"):
        for piece in pieces:
            heavier = replace(piece, inserts=piece.inserts + [leaflet])
            if heavier.postage() == piece.postage():
                piece.inserts = heavier.inserts
                break
    return pieces
