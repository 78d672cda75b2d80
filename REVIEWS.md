# Reviews

## 2027-01-08, at d46c029
No bug was found.

### What was tried
- 13,000 random jobs, against a separate model that tries every page break and every split. They had
  `max_inserts`, `vary`, mixes, tied and fractional prices, and odd ids, names and spacing.
  `compare`, `mix`, `manifest`, and `manifest` and `pages` with `--mix` all agreed with it.
- 25,000 damaged lines, statements on both sides of 8,192 rows, and the edges of `max_inserts` and
  of prices.
- Two million statements with 40 tagged inserts and limits of 4, 6 and 12. The reports' pages,
  sheets, postage and supplies were the manifests', and no envelope was over its limit.
- 100,000 candidates, 2,000 postage bands, 2,000 leaflets, and a statement of five million rows.
  The slowest run took 19 s. Two reached over 1 GB: the 40 tagged inserts (1.4 GB), and 64
  statements of 10,000 to 100,000 rows under 100,000 candidates (1.2 GB).
- A mailing that's empty, linked or piped, or is extended, cut, replaced or removed while it's read.
  Also a full disk, one core, a processor without AVX-512 (emulated), and a manifest as the mailing.

### For the owner to decide
These follow the rules as they're written, but could hurt a user. The worst come first. Unless it
says otherwise, each is `manifest --layout current` with demo/job.json, and exits with 0 and no
warning.

1. **Should a last line with no line feed be refused?** It's accepted, so a mailing that's cut short
   in the middle of a line often passes. Without its last 200 bytes, demo/mailing.txt gives A-1005
   3 pages and 0.62 of postage, where the whole statement needs 5 pages and 0.85.
2. **Should joining files need more care than README.md says?** If one has no final line feed, the
   next one's first statement can vanish. `# end of export` joined to `B-1 | 90: 45` is one comment.
   `9 | 90: 45 = 60` joined to `1 | 90: 45` is one statement, with a total of 601 and the other
   customer's section.
3. **Should an id be refused if it has `+` and a notice's name anywhere in it?** README.md warns of
   `A-1002+overdaft`, but a tag that's spelled right can be lost too. `A-1002+overdraft+lon` gets no
   overdraft notice. Nor does `A-1002 +overdraft | 90: 45` if its first two spaces are no-break
   spaces, though it looks correct.
4. **What should happen to a statement with more notices than any envelope has places?** This is
   open in NOTES.md, and the project's own sample month meets it. With `max_inserts` of 4 on every
   envelope of bench/make_load.py's mixed.json, 152 of the two million statements have five notices.
   So every layout is ruled out, and there's no manifest for anyone, even with `--mix`. It exits
   with 1, but "no envelope can carry one sheet and the notices" doesn't point to `max_inserts`.
5. **Should a repeated id get a warning?** A mailing that's joined to itself plans every customer's
   statement and postage twice.
6. **Should the manifest guard against formulas?** Ids such as `=1+1` and `@SUM(A1)` are printed as
   they are, and a spreadsheet may run them.
7. **Is it enough to check a mailing's size and time?** One that's overwritten during `compare`,
   with its size kept and its time put back, isn't refused.
