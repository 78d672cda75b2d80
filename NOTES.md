# Notes

## Open questions
There are none.

## Rules that must always hold
1. The page counts that layouts are compared by are exactly those of a plain paginator.
2. Every row is printed once, in order, and no page runs over.
3. A heading is never stranded at the foot of a page, and a total is never parted from its last
   entries. A layout that can't manage that for every statement is never recommended.
4. Every customer gets all of their sheets and all of their required notices.
5. If any line is tagged for a notice, no statement without that tag gets it.
6. An optional leaflet never raises the postage.
7. No envelope is overfilled, has more inserts than its `max_inserts`, or has too little postage.
8. When a statement has to be split, no allowed split costs less.
9. Every report agrees with the matching manifest. `compare` and `mix` have exactly its splits,
   totals and supplies, and `mix` and `pages --mix` give each statement the same layout as it does.
10. In a mix, a statement that the house can send leaves it only for a saving, of at least its final
    fallback's `min_saving`. No statement gets a fallback that its tags bar.
11. In a mix, a statement's layout doesn't depend on what else is in the mailing. Its pages,
    envelopes, notices and leaflets are exactly what it would get alone under that layout.
12. No statement is mailed with one of the job's tags joined to the end of its id.
13. Nothing is planned from a mailing that stops in the middle of a line, or has no statements.

## Other rules
Pages:
- A repeated heading needs only one entry below it.
- If the opening rows don't fit on the first page, it's left as a cover, and still counts as a page.

Costs:
- Layouts that cost the same are ranked by fewest sheets, and then in the job's order.
- A weight exactly at a band's limit is in that band.
- Materials are sheets and envelopes. Inserts count as already paid for.
- Sums are exact, and a report rounds each to two places only as it prints it.

The job:
- Prices have up to four decimal places and weights up to three, and neither can be over a million.
- A postage table in which a heavier band is cheaper is refused as a mistake.
- A `max_inserts` of `null` is refused. For no limit, leave the field out.

The mailing:
- A section needs an entry or a total, since a heading by itself would be stranded.
- A comment may be indented, and its `#` may have a tab or nothing after it.
- Ids are only labels. Two lines with the same id are two statements, and `pages` shows both. An id
  is printed as it is, even with an `=` in front that a spreadsheet would take for a formula.
- A file that changes while it's being read is refused as bad input, if its size or its time of
  modification shows that.
- If a line has several mistakes, a missing line feed is the one reported, at column 1. Next comes a
  stray byte-order mark, since it can't be seen and may be the cause. An unusual space in an id is
  reported at the id's first column, ahead of the id's other mistakes.
