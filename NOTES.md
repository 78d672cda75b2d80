# Notes

## Open questions
There are none.

## Rules that must always hold
1. The page counts that layouts are compared by are exactly those of a plain paginator.
2. Every row is printed once, in order, and no page runs over.
3. A heading is never stranded at the foot of a page, and a total is never parted from its last
   entries. A layout that can't manage that for every statement is never recommended.
4. Every customer gets all of their sheets and all of their required notices.
5. An optional leaflet never raises the postage.
6. No envelope is overfilled or goes out with too little postage.
7. No statement is mailed with one of the job's tags joined to the end of its id.
8. When a statement has to be split, no allowed split costs less, and `compare` prices the same
   split that `manifest` lists.
9. In a mix, a statement that the house can send leaves it only for a saving, of at least its final
   fallback's `min_saving`. No statement gets a fallback that its tags bar.
10. `mix`, `manifest --mix` and `pages --mix` give a statement the same layout, whatever else is in
    the mailing, and the totals are the manifest's.
11. In a mix, each statement's pages, envelopes, notices and leaflets are exactly what it would get
    if it were mailed alone under its layout.
12. No envelope is planned with more inserts than its `max_inserts`.
13. The supplies that `compare` and `mix` report are exactly those in the matching manifest.
14. Nothing is planned from a mailing that stops in the middle of a line, or has no statements.
15. If any line is tagged for a notice, no statement without that tag gets it.

## Other rules
- Layouts that cost the same are ranked by fewest sheets, and then in the job's order.
- A section with fewer entries than a keep rule asks for keeps them all. A repeated heading needs
  only one entry below it.
- A section needs an entry or a total, since a heading by itself would be stranded.
- If the opening rows don't fit on the first page, it's left as a cover, and still counts as a page.
- A statement goes in the envelope that's cheapest with its postage, of those that can take it
  whole, and in the one listed first if they tie. Leaflets play no part in that choice.
- A statement that no envelope can hold is split, and never set aside. README.md says how.
- Leaflets are offered a place in the listed order, which is the team's priority. So an earlier one
  wins, even if two later ones could have gone in its place.
- A leaflet goes at most once to a statement, in the first of its envelopes that has a place for it
  and carries it for free. One that stays out uses no place.
- A layout is also ruled out if no envelope can carry some statement's notices with one sheet,
  whether for their weight, their thickness or their number.
- A `max_inserts` of `null` is refused. For no limit, leave the field out.
- A weight exactly at a band's limit is in that band. A table in which a heavier band is cheaper is
  refused as a mistake.
- Materials are sheets and envelopes. Inserts count as already paid for.
- Prices have up to four decimal places and weights up to three, and neither can be over a million.
  Sums are exact, and `compare` rounds each to two places only as it prints it.
- A comment may be indented, and its `#` may have a tab or nothing after it.
- An unusual space in an id is reported at the id's first column, ahead of its other mistakes.
- Ids are only labels. Two lines with the same id are two statements, and `pages` shows both. An id
  is printed as it is, even with an `=` in front that a spreadsheet would take for a formula.
- A mailing file that changes while it's being read is refused as bad input, if its size or its
  time of modification shows that.
- A last line with no line feed is reported as that, at column 1, whatever else is wrong with it.
- A byte-order mark that isn't skipped is refused, even in a comment. It's reported ahead of any
  other mistake on a whole line, since it can't be seen and may be the cause.
- A layout's `name` can have up to 200 bytes, before `vary` adds to it.
- A mix that leaves out `fallbacks` has none.
- `not_for` can't name a notice or a leaflet that goes to everyone, even if lines have its tag.
- A fallback's `min_saving` is measured from the statement's layout so far, so the order of the
  fallbacks matters. It doesn't hold back a statement that has no layout yet, but `not_for` does.
