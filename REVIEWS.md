# Reviews

## 2027-01-08, at d46c029
No bug was found.

### What was tried
- 13,000 random jobs, against a separate model that tries every page break and every split. They had
  `max_inserts`, `vary`, mixes, tied and fractional prices, and odd ids, names and spacing.
  `compare`, `mix`, `manifest`, and `manifest` and `pages` with `--mix` all agreed with it.
- 25,000 damaged lines, statements on both sides of 8,192 rows, and the edges of `max_inserts` and
  of prices.
- Two million statements with 40 tagged inserts and limits of 4, 6 and 12. The reports' pages,
  sheets, postage and supplies were the manifests', and no envelope was over its limit.
- 100,000 candidates, 2,000 postage bands, 2,000 leaflets, and a statement of five million rows.
  The slowest run took 19 s. Two reached over 1 GB: the 40 tagged inserts (1.4 GB), and 64
  statements of 10,000 to 100,000 rows under 100,000 candidates (1.2 GB).
- A mailing that's empty, linked or piped, or is extended, cut, replaced or removed while it's read.
  Also a full disk, one core, a processor without AVX-512 (emulated), and a manifest as the mailing.

### For the owner to decide
These follow the rules as they're written, but could hurt a user. The worst come first. Unless it
says otherwise, each is `manifest --layout current` with demo/job.json, and exits with 0 and no
warning.

1. **Should a last line with no line feed be refused?** It's accepted, so a mailing that's cut short
   in the middle of a line often passes. Without its last 200 bytes, demo/mailing.txt gives A-1005
   3 pages and 0.62 of postage, where the whole statement needs 5 pages and 0.85.
2. **Should joining files need more care than README.md says?** If one has no final line feed, the
   next one's first statement can vanish. `# end of export` joined to `B-1 | 90: 45` is one comment.
   `9 | 90: 45 = 60` joined to `1 | 90: 45` is one statement, with a total of 601 and the other
   customer's section.
3. **Should an id be refused if it has `+` and a notice's name anywhere in it?** README.md warns of
   `A-1002+overdaft`, but a tag that's spelled right can be lost too. `A-1002+overdraft+lon` gets no
   overdraft notice. Nor does `A-1002 +overdraft | 90: 45` if its first two spaces are no-break
   spaces, though it looks correct.
4. **What should happen to a statement with more notices than any envelope has places?** This is
   open in NOTES.md, and the project's own sample month meets it. With `max_inserts` of 4 on every
   envelope of bench/make_load.py's mixed.json, 152 of the two million statements have five notices.
   So every layout is ruled out, and there's no manifest for anyone, even with `--mix`. It exits
   with 1, but "no envelope can carry one sheet and the notices" doesn't point to `max_inserts`.
5. **Should a repeated id get a warning?** A mailing that's joined to itself plans every customer's
   statement and postage twice.
6. **Should the manifest guard against formulas?** Ids such as `=1+1` and `@SUM(A1)` are printed as
   they are, and a spreadsheet may run them.
7. **Is it enough to check a mailing's size and time?** One that's overwritten during `compare`,
   with its size kept and its time put back, isn't refused.

## 2027-01-08, at 7219371
One bug was found, and it's about time. No wrong answer was found.

### Bugs
1. **A wide search takes minutes if the job has a few more tagged notices.**

   *Input.* Run `bench/make_load.py FOLDER`, and change its wide.json in two ways. Make `loan`,
   `card`, `mortgage` and `savings` notices, so that there are eight tagged notices and not four.
   And give the layout `new` this `vary`, for 80,001 candidates of the 100,000 that are allowed:

       { "first_page": [1300, 1350, 1400, 1450, 1500, 1550, 1600, 1650, 1700, 1750],
         "later_pages": [2200, 2250, 2300, 2350, 2400, 2450, 2500, 2550, 2600, 2650],
         "scale": [100, 98, 96, 94, 92, 90, 88, 86, 84, 82],
         "row_padding": [1, 2, 3, 4, 5, 6, 7, 8, 9, 10],
         "section_gap": [40, 50, 60, 80], "duplex": [false, true] }

   Then run `postplan compare wide.json mailing.txt`.

   *The right answer* is the report in about 10 s. With the same lines sorted by their tags, the
   program prints the same report, byte for byte, in 8 s and the same memory. But a real mailing is
   in account order. README.md gives about 30 s for this mailing under 100,000 candidates, and
   doesn't say that notices matter.

   *The program* took 184 s on four cores, and `manifest` without `--layout` took 164 s.

   | Candidates | Tagged notices | In account order | Sorted by tags |
   |-|-|-|-|
   | 80,001 | 4, as make_load.py has them | 10 s | |
   | 80,001 | 6, with `loan` and `card` | 58 s | |
   | 80,001 | 8, as above | 184 s | 8 s |
   | 20,001, with `section_gap` only 60 | 10, which is every tag | 32 s | 3 s |
   | 2,001, with `row_padding` only 4 too | 10 | 1 s | |

### What was tried
- 60 random mailings of 40,000 statements, each under 13 candidates and a mix, against
  test/model.py. They had an opening unlike the rest, tags shuffled and repeated, and long or quoted
  ids, and half were piped. The ranking, costs, supplies and every manifest row agreed.
- A mailing of 5 GB, as a file and piped, and with a bad or unprintable last line. A statement of
  over 65,535 pages. A mix of 600,000 statements with 20 tagged notices, whole and in 60 parts.
- Two million statements with two things large at once: 20 or 400 tagged notices under 1,921
  layouts, 200 papers with 12 notices, and 2,000 bands with 20 tags. Also tall first pages, keep
  rules of 20, and a `max_inserts` that rules everything out. The slowest took 17 s.
- About 50 odd jobs, with repeated or misspelled fields, exponents, huge numbers, `null` and UTF-16.
  Ids that look like options or aren't ASCII, and the edges of `--top`.
- Standard input that's partly read, closed, non-blocking or a socket, and standard output that's
  closed or non-blocking.

### For the owner to decide
These follow the rules as they're written, and add to the last review's. The worst come first. Each
exits with 0 and no warning.

1. **Should a tag for a notice that goes to everyone be refused?** If `"to": "tagged"` is left off
   `overdraft` in demo/job.json, all five customers get an overdraft notice, though only two lines
   have `+overdraft`. The same slip is already refused when a `not_for` names the insert.
2. **Should a plain `manifest` say which layout it used, or ask for `--mix` if the job has one?**
   Give demo/job.json a mix with the house `current`, and the fallback
   `compact,scale=100,row_padding=4` that's `not_for` `overdraft`. Without `--mix`, everyone is
   planned under that fallback, including the two whom it bars, and nothing printed names it.
3. **Should a mailing with no statements be refused?** If the export fails, as in
   `false | postplan manifest demo/job.json -`, the manifest is just its header. `compare` names a
   best layout for it. The same happens to demo/mailing.txt if its lines end with NEL (U+0085), as a
   mainframe's may, or with U+2028, since its opening comment then takes in the whole file.
4. **Should a first page with no rows be reported?** Under `current`, `A | 90: 1400` gets an empty
   page 1, as NOTES.md says. Only `pages` shows that, one id at a time, so a layout that does it to
   many customers can be recommended unnoticed.
