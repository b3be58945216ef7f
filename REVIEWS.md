# Reviews

## 2027-01-08, of 8cab673

Two bugs, both in matching streets' names. I found none in `own bins`, sorting, separations or saving.

### Bugs, worst first

**1. S Park St and Spark St become one street, if S.Park St comes before them.**

    bins 40
    route A
      odd 1 to 3 S.Park St
      even 2 to 4 S Park St
    route B
      at 5 Spark St

- Right: refused, with exit 1. NOTES.md says that S Park St beside Spark St is refused, and this plan
  is refused if lines 3 and 4 change places.
- Seen: `write` exits with 0 and no warning. The table has `S.Park St,5,5`, an address that the plan
  doesn't describe, and 5 Spark St is in no table.

**2. Some kinds of apostrophe, dash, period and comma hide an overlap.** Line 5 has the full-width
apostrophe, U+FF07.

    bins 40
    route A
      odd 1 to 3 King's Row
    route B
      odd 1 to 3 King＇s Row

- Right: refused as an overlap, as it is with ’. NOTES.md says that names are the same whatever their
  periods and commas, and "whichever kind of apostrophe or dash they have".
- Seen: exit 0, with houses 1 and 3 on both routes, under two streets. A second street is also made by
  ‛ (U+201B) or the Hebrew geresh (U+05F3) for an apostrophe, by － (U+FF0D), ﹣ (U+FE63) or the Hebrew
  hyphen (U+05BE) for a dash, and by the full-width period and comma (U+FF0E, U+FF0C).

### For the owner to decide

Each of these happens with no warning. None breaks a stated rule.
- **A period alone doesn't keep two streets apart.** N.Ash St and Nash St become one street, so the
  second one's name is in no table. With a space after the period, such a pair is refused.
- **Part of a house can become part of the street,** and the real house is then in no table.
  `at 12 A Elm St` is house 12 of "A Elm St". The same goes for `at 12 bis Rue Haute`,
  `at 12 and 14 Elm St`, and `at 12 1⁄2 Elm` with a fraction slash (U+2044).
- **So can a range or an exception:** `odd 1 to 3 Elm St, 5-9`, `at 1 Elm skip No. 3`, and
  `at 1 Elm St skip １３` in full-width digits. A stretch on a route's line, as in
  `route B odd 1 to 9 Elm`, becomes part of the route's name, and its houses are lost.
- **A range with a dash is one house.** `add 5-9 after 3` adds a house called 5-9.
- **A space between thousands splits the number,** even a narrow no-break one (U+202F).
  `skip 1 203` skips 1 and 203, and `odd 1 to 1 203 Elm St` is one house on "203 Elm St".
- **One house can have several stops,** since 12½, 12-½ and 12-1/2 count as three houses. 7/2 and 7/02
  count as two, as does 12A with a Latin and with a Cyrillic A.
- **A plan that's cut short is accepted** if its last line can still be read, as `odd 1 to 3 Elm Str` can.
- **`own bins` may add a run where another pass would do,** which is the open question in NOTES.md. On 194
  bins with 3 passes allowed, 150 routes of 250 stops go from one run of 2 passes to a separation and
  two such runs. Each letter then goes through the machine three times, as it would in one run of 3.
- **A `write` that's interrupted leaves a hidden folder** beside the output, `.partial-tree-of-out`,
  which held 200 MB for a large town. The next `write` to that name removes it.
- **Names go into the CSV files as they are,** even a route called `=1+1`, which a spreadsheet may take
  for a formula.

These gaps are already settled, and behave as README.md and NOTES.md say. Each can still leave mail in
no table: Kings Row for King's Row, IŞIK for Işık, `at 12 ¼ Elm St`, `at 12 1/2A Elm St`, and a skipped
house that no other stretch has. An empty output folder of mode 2775 came back as 755.

### What I tried
- About 2,000 random towns, each with and without `own bins`, against a model written for this review.
  They had 2 to 12 free bins, 1 to 5 passes, reserved bins, `spread`, every kind of stretch and
  exception, and names with quotes, commas, markup and keywords. I followed instructions.txt through the
  tables with each deck, and checked the order, the runs, the passes, the labels, the notices of shared
  bins, and that each route fills the very next bins. All agreed, as did the owner's 24 cases.
- About 100 odd plans: line endings, byte-order marks, other scripts, comments and numbers up to 2^63.
- Saving: links, pipes, a folder that isn't empty, six writers at once, a kill during the write, a file
  put in the folder during the write, and the plan replaced during it. Nothing was lost or mixed.
- Size: 2 million addresses took 3.2 seconds and under 900 MB, with or without `own bins`. 10,000 runs,
  100,000 routes, 200,000 lines and 20,000 overlaps each took under a second. The slowest was 1,000
  skips at the end of a stretch of a million houses, at 9 seconds.
