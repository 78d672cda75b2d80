# Notes

## Open questions
- SPEC.md doesn't say what happens to a statement that no envelope can hold. For now it's split
  across several, with its notices in the first. Should such statements be set aside instead?
- SPEC.md doesn't say which leaflet wins when there isn't room for all. For now the one that's
  listed first does, even if two later ones could have gone in its place.
- Should a split statement take the cheapest envelopes, or the fewest? For now each takes all that
  it can. If a letter takes 5 sheets for 1.00 and a box 8 for 9.00, then 10 sheets go as a box and a
  letter, where two letters would do. That can change which layout is best.

## Rules that must always hold
1. The page counts that layouts are compared by are exactly those of a plain paginator.
2. Every row is printed once, in order, and no page runs over.
3. A heading is never stranded at the foot of a page, and a total is never parted from its last
   entries. A layout that can't manage that for every statement is never recommended.
4. Every customer gets all of their sheets and all of their required notices.
5. An optional leaflet never raises the postage.
6. No envelope is overfilled or goes out with too little postage.
7. No statement is mailed with one of the job's tags joined to the end of its id.

## Other rules
- Layouts that cost the same are ranked by fewest sheets, and then in the job's order.
- A section with fewer entries than a keep rule asks for keeps them all. A repeated heading needs
  only one entry below it.
- A section needs an entry or a total, since a heading by itself would be stranded.
- If the opening rows don't fit on the first page, it's left as a cover, and still counts as a page.
- A statement goes in the envelope that's cheapest with its postage, of those that can take it
  whole, and in the one listed first if they tie. Leaflets play no part in that choice.
- If no envelope can take it whole, each in turn is the one that takes the most sheets. That gives
  the fewest envelopes, which isn't always the cheapest split.
- A leaflet goes at most once to a statement, in the first of its envelopes where it's free.
- A layout is also ruled out if no envelope can carry some statement's notices with one sheet.
- A weight exactly at a band's limit is in that band. A table in which a heavier band is cheaper is
  refused as a mistake.
- Materials are sheets and envelopes. Inserts count as already paid for.
- Prices have up to four decimal places and weights up to three, and neither can be over a million.
  Sums are exact, and `compare` rounds each to two places only as it prints it.
- A comment may be indented, and its `#` may have a tab or nothing after it. One with a CR inside it
  is refused, since it could be hiding statements.
- Ids are only labels. Two lines with the same id are two statements, and `pages` shows both. An id
  is printed as it is, even with an `=` in front that a spreadsheet would take for a formula.
- A mailing file that changes while it's being read is refused as bad input, if its size or its
  time of modification shows that.
