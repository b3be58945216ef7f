# Reviews

## 2027-01-08, of 6f01f7d

A second look at the same code, in places that the review below left. I found two small bugs, both in
refusals, and neither writes a wrong table. The two bugs below still happen, and matter more.

### Bugs, worst first

**1. A house with the letter İ is refused.**

    bins 40
    route A
      at 12/İ Elm St

- Right: accepted as house 12/İ, as 12/Ş is. NOTES.md says that a house begins with a digit and that
  its letters become capitals, and İ is a capital of the Turkish alphabet.
- Seen: exit 1, with `"12/İ" isn't a house, such as 12, 12A or 7/2`. Typing `12/i` instead puts 12/I in
  the tables, which is another house. Also refused are 26 rare small letters, such as ΐ and ǰ, and a
  letter with a vowel sign, as in 12बी, which is 12B in Hindi.

**2. The mistake that's reported isn't always the first.**

    bins 40
    route A
      odd 1 to 9 Elm St
        skip 4
      evn 2 to 8 Elm St

- Right: line 4, since 4 isn't in that stretch. NOTES.md says "Only the first mistake in a plan is
  reported".
- Seen: line 5, and line 4 only once that's mended. Likewise `reserve 9` on line 2 of a plan with 8 bins
  is passed over for `odd 1 to 8 Elm St` on line 4, and `spread 0` for a `passes 0` below it. The plan is
  refused either way, so the owner may prefer to reword the rule.

### For the owner to decide

Each of these happens with no warning, and isn't in the list below.
- **A `#` before a letter cuts a street's name short.** `County Road #A` and `County Road #B` both become
  "County Road", so neither is in a table. `at 12 Elm St #B` becomes plain 12. That follows README.md's
  rule for comments, but README.md also says that a `#` in a street's name is refused.
- **`add` takes a half for a house of its own.** After `odd 1 to 9 Elm St`, `add 11 1/2 after 9` adds the
  houses 11 and 1/2, and 11 1/2 is in no table. The same slip is refused in an `at` line.
- **An exception outlives its stretch.** If a stretch's line is made a comment, a `skip 3` that's left
  under it takes house 3 from the stretch before, even on another street.
- **Capitals that drop their accents make a second street,** which hides an overlap. That's the usual way
  to write them in Greek: Οδός Ερμού isn't ΟΔΟΣ ΕΡΜΟΥ, and Rue Émile isn't RUE EMILE.
- **So do two more of a word processor's changes:** `25 1/2 Road` isn't `25 ½ Road`, and `"Doc" Rd` isn't
  `“Doc” Rd`.
- **More that can become part of a street's name:** `at 12 Elm St Apt 2`, `Elm St skip13`, `skip 13` with a
  zero-width space after `skip`, and a comment that begins with a full-width ＃ (U+FF03).
- **`route A own bins` is a route's name,** so its bins may still be shared.

### What I tried
- The ticket's promise that a plan without `own bins` is unchanged. On 400 random towns, the summary and
  every file were the same as from a build of 6d083c4, the last commit before the ticket.
- Larger machines: those towns had 13 to 300 free bins, with routes that just fill or just overflow a
  bin, about as many routes as bins, and seeds from -2^63 to 2^63-1. With and without `own bins`, I
  followed instructions.txt through the tables, feeding a run's separated trays in any order. The order,
  the runs and the number of notices agreed with a separate model. With the line no bin was shared, and it
  changed nothing in the 294 towns that shared none.
- Every letter that has another case or a decomposed form, in a street's name: of 15,985 pairs, only
  ı with I, which is known, and ŉ with ʼN made two streets. Every capital and small letter outside ASCII
  in a house. About 1,100 lines with a control, format or space character, none of which caused a panic,
  and about 80 odd plans by hand.
- A disk error at each read, open, write, sync, close and rename of a `write`, in turn, into a new folder
  and an empty one. The output was always whole or as it had been, and whole if the exit code was 0.
- About 35 command lines: names that are long, begin with a dash or aren't UTF-8, three umasks, a full or
  closed standard output, and a link in place of the hidden folder. Nothing was lost.
- Other shapes of large plan: a million `at` lines, 20 passes on 2 bins, 60,000 files with only 256 open
  at once, `spread 2000`, and 200,000 reserved bins. Each took under 4 seconds. The slowest was one
  building of 50,000 flats, added and put `together`, at 12 seconds. 5,000 flats took 0.1.
- Not tried: how the labels look when printed, since there was no browser.

## 2027-01-08, of 8cab673

Two bugs, both in matching streets' names. I found none in `own bins`, sorting, separations or saving.

### Bugs, worst first

**1. S Park St and Spark St become one street, if S.Park St comes before them.**

    bins 40
    route A
      odd 1 to 3 S.Park St
      even 2 to 4 S Park St
    route B
      at 5 Spark St

- Right: refused, with exit 1. NOTES.md says that S Park St beside Spark St is refused, and this plan
  is refused if lines 3 and 4 change places.
- Seen: `write` exits with 0 and no warning. The table has `S.Park St,5,5`, an address that the plan
  doesn't describe, and 5 Spark St is in no table.

**2. Some kinds of apostrophe, dash, period and comma hide an overlap.** Line 5 has the full-width
apostrophe, U+FF07.

    bins 40
    route A
      odd 1 to 3 King's Row
    route B
      odd 1 to 3 King＇s Row

- Right: refused as an overlap, as it is with ’. NOTES.md says that names are the same whatever their
  periods and commas, and "whichever kind of apostrophe or dash they have".
- Seen: exit 0, with houses 1 and 3 on both routes, under two streets. A second street is also made by
  ‛ (U+201B) or the Hebrew geresh (U+05F3) for an apostrophe, by － (U+FF0D), ﹣ (U+FE63) or the Hebrew
  hyphen (U+05BE) for a dash, and by the full-width period and comma (U+FF0E, U+FF0C).

### For the owner to decide

Each of these happens with no warning. None breaks a stated rule.
- **A period alone doesn't keep two streets apart.** N.Ash St and Nash St become one street, so the
  second one's name is in no table. With a space after the period, such a pair is refused.
- **Part of a house can become part of the street,** and the real house is then in no table.
  `at 12 A Elm St` is house 12 of "A Elm St". The same goes for `at 12 bis Rue Haute`,
  `at 12 and 14 Elm St`, and `at 12 1⁄2 Elm` with a fraction slash (U+2044).
- **So can a range or an exception:** `odd 1 to 3 Elm St, 5-9`, `at 1 Elm skip No. 3`, and
  `at 1 Elm St skip １３` in full-width digits. A stretch on a route's line, as in
  `route B odd 1 to 9 Elm`, becomes part of the route's name, and its houses are lost.
- **A range with a dash is one house.** `add 5-9 after 3` adds a house called 5-9.
- **A space between thousands splits the number,** even a narrow no-break one (U+202F).
  `skip 1 203` skips 1 and 203, and `odd 1 to 1 203 Elm St` is one house on "203 Elm St".
- **One house can have several stops,** since 12½, 12-½ and 12-1/2 count as three houses. 7/2 and 7/02
  count as two, as does 12A with a Latin and with a Cyrillic A.
- **A plan that's cut short is accepted** if its last line can still be read, as `odd 1 to 3 Elm Str` can.
- **`own bins` may add a run where another pass would do,** which is the open question in NOTES.md. On 194
  bins with 3 passes allowed, 150 routes of 250 stops go from one run of 2 passes to a separation and
  two such runs. Each letter then goes through the machine three times, as it would in one run of 3.
- **A `write` that's interrupted leaves a hidden folder** beside the output, `.partial-tree-of-out`,
  which held 200 MB for a large town. The next `write` to that name removes it.
- **Names go into the CSV files as they are,** even a route called `=1+1`, which a spreadsheet may take
  for a formula.

These gaps are already settled, and behave as README.md and NOTES.md say. Each can still leave mail in
no table: Kings Row for King's Row, IŞIK for Işık, `at 12 ¼ Elm St`, `at 12 1/2A Elm St`, and a skipped
house that no other stretch has. An empty output folder of mode 2775 came back as 755.

### What I tried
- About 2,000 random towns, each with and without `own bins`, against a model written for this review.
  They had 2 to 12 free bins, 1 to 5 passes, reserved bins, `spread`, every kind of stretch and
  exception, and names with quotes, commas, markup and keywords. I followed instructions.txt through the
  tables with each deck, and checked the order, the runs, the passes, the labels, the notices of shared
  bins, and that each route fills the very next bins. All agreed, as did the owner's 24 cases.
- About 100 odd plans: line endings, byte-order marks, other scripts, comments and numbers up to 2^63.
- Saving: links, pipes, a folder that isn't empty, six writers at once, a kill during the write, a file
  put in the folder during the write, and the plan replaced during it. Nothing was lost or mixed.
- Size: 2 million addresses took 3.2 seconds and under 900 MB, with or without `own bins`. 10,000 runs,
  100,000 routes, 200,000 lines and 20,000 overlaps each took under a second. The slowest was 1,000
  skips at the end of a stretch of a million houses, at 9 seconds.
