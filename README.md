# mailsort

Turns carriers' walking routes into bin tables for a mail sorting machine, so that after two or
three passes the letters are in delivery order.

    stet build -o mailsort
    ./mailsort check examples/millbrook.plan
    ./mailsort write examples/millbrook.plan millbrook

`check` lists the separations and the runs, or says what's wrong with the plan. `write` also fills a
folder, which has to be new or empty:

| File | What it holds |
|-|-|
| instructions.txt | Which table to load, what to feed and which bins to empty, for each separation and each pass |
| separation-1.csv, … | The machine's tables for dividing the mail among the runs, if there are two or more |
| run-1-pass-1.csv, … | The machine's tables: a bin for each address |
| labels.html | A label to print for every tray, after a separation, between passes and after the last |
| run-1-deck.csv, … | A shuffled card for each address. Once sorted, its `place` column reads 1, 2, 3… `--seed N` gives another shuffle |
| town-deck.csv | The same for the whole town, if it has two or more runs. It's fed to separation 1, and its places go on through the runs |
| addresses.csv | The run, route and stop of each address |

An empty folder is replaced by the full one, so it can't be `.` or a link, and it loses its group and
any special permissions. To keep those, write to a new folder inside it.

It exits with 1 if the plan is refused, 2 for a wrong option or a file that can't be read, and 3 if
the output can't be written.

## Writing a plan

    bins 8
    reserve 1 8  # rejects and overflow
    passes 2

    route North
      odd 1 to 19 Elm Street
        skip 13
        add 7A 7B after 7
      even 12 to 2 Elm Street
        together 6 4 2

    route Mill
      both 1 to 8 Mill Lane
      at 13 Elm Street

| Line | Meaning |
|-|-|
| `bins N` | The machine has bins 1 to N |
| `reserve BIN...` | These bins get no mail |
| `passes N` | The most passes that a run may take. It's 3 if you leave this out |
| `spread N` | The most bins that a separation with bins to spare may give to one run. It's 1 if you leave this out |
| `own bins` | No bin of a run's last pass holds mail for two routes. This may take more runs |
| `route NAME` | Begins a route. Its stretches follow, in walking order |
| `odd FROM to TO STREET`, or `even` | One side of a street, walked from the first number to the second, up or down. They can be up to 1,000,000 apart |
| `both FROM to TO STREET` | Every number, crossing from side to side |
| `at HOUSE STREET` | One house, such as 13, 12A or 7/2. It may have any letters, as in 12/İ or 12बी |
| `skip HOUSE...` | Leaves houses out of the stretch above. Another stretch may then have them |
| `add HOUSE... after HOUSE`, or `before` | Adds a stop for each house to the stretch above |
| `together HOUSE HOUSE...` | These houses of the stretch above share a stop, where the first of them is |

A comment begins with a space and `#`, except that `#5` is part of a route's name. A street's name is
the rest of its line, up to a comment.

**Check the spelling of streets.** There's no list of them, so a slip in a name that isn't refused
makes a new street, with no warning. The real street's mail is then in no table, and an overlap with
it is missed. Kings Row isn't King's Row, and Elm St isn't Elm Street.

In street and route names, case doesn't matter, and just this punctuation matches:

| Mark | Also typed as |
|-|-|
| Apostrophe, `'` | U+0060, U+00B4, U+02BB, U+02BC, U+05F3, U+2018, U+2019, U+201B, U+2032 or U+FF07 |
| Dash, `-` | The minus sign, U+2212, or any of Unicode's dash punctuation (category Pd), such as U+05BE, U+2010 to U+2015, U+FE63 or U+FF0D |
| Period, `.` | U+FE52 or U+FF0E |
| Comma, `,` | U+FE50 or U+FF0C |
| Double quote, `"` | U+05F4, U+201C to U+201F, or U+FF02 |

Periods and commas count as spaces or as nothing, so St.John Rd is St John Rd and N.W. is NW, but they
keep digits apart. Two streets that differ only in where their words break, such as S Park St and Spark
St, are refused wherever they are in the plan.

12½, 12-½ and 12-1/2 are one house, which the files call 12-1/2, and 12½A is 12-1/2A. But 121/2 is
another house. In a street's or route's name, ½ is 1/2, kept apart from any digit beside it, so Road 25½
is Road 25 1/2 and isn't Road 251/2. The files use a street's first spelling.

These are refused, since they could be misread:

| What's refused | Such as | Write instead |
|-|-|-|
| A `#` in a street's name | `County Road #5` | `County Road 5` |
| A stretch's comment with no space before it | `Elm St# north side` | `Elm St # north side` |
| A stretch's comment that begins with a digit | `Elm St # 13 is vacant` | `Elm St # No. 13 is vacant` |
| A street whose first word is a fraction | `at 12 1/2 Elm St` | `at 12-1/2 Elm St` |
| Only space between a whole number and `1/2`, in a list of houses | `add 11 1/2 after 9` | `11-1/2` for one house, or `11, 1/2` for two |
| A house that already shares a stop, unless it's first in its `together` | `together 1 3`, then `together 5 3` | `together 1 3`, then `together 3 5` |
| A comma between two digits, in a list of houses or bins | `skip 1,203` | `skip 1203`, or `skip 1, 203` |

A fraction here is only ½, or digits, a slash and digits. So `at 12 ¼ Elm St` and `at 12 1/2A Elm St`
aren't refused, and each makes a new street. Write `12-1/4` and `12-1/2A`. In a list, `11 1/4` and
`11 1/2A` are each two houses, as are `7 7/2` and `1/1 1/2`.

These limits give no warning:
- `County Road #A` is County Road and a comment.
- N.Ash St is Nash St, but Rue Émile isn't RUE EMILE.
- Stray words become part of a street's or route's name, as in `at 12 A Elm St` or `Elm St Apt 2`.
- `5-9` is one house.
- An exception applies to the nearest stretch above it that isn't commented out.

Routes fill runs in the order they're written, and are never split. With B free bins, a run of P
passes holds up to B^P stops.

One route may then end, and the next begin, in the same bin of the last pass, which has to be split by
hand. With `own bins`, each route begins in the next free bin, so every bin goes straight into one
carrier's tray. A bin holds B^(P-1) stops, and each run takes as many routes as it has bins for. A run
never takes more passes than its stops require, even if that would make room for another route.
Earlier passes and separations still mix routes.

## Separations

A plan with two or more runs begins with separations, which are passes that only divide mixed mail
among the runs. They don't count toward a run's passes or the `passes` limit.

Separation 1 is fed all of the mail, and gives each run a bin. If there are more runs than free bins,
some bins take several runs, and each of those feeds a separation of its own. One bin fills fast with
a whole run's mail, so `spread` lets the runs with the most stops have the spare bins too. NOTES.md
has the exact rules.

## What's proved and what's tested

The proofs start once the plan has been read, and stop at the text of the machine's tables. They
assume that the program doesn't crash or run out of memory, and that Stet's libraries do what they
claim.

They also take each street and house as it was read. Deciding whether two spellings are the same is only
tested. If one street is taken for two, an overlap can be missed. If two are taken for one, the second's
name is in no table.

Proved of the stops:
- Each route has every address that its stretches describe, after `skip` and `add`, and no other.
- Each of those addresses belongs to exactly one stop. A plan whose stretches overlap is refused.
- A route's stops are those of its stretches, in the order they're written. Within a stretch, the
  houses that no exception moves are at different stops, in walking order.
- An added house is before or after its neighbor, as asked, and houses that are put `together` share
  the first one's stop, unless a later exception moves one of them.
- Any two houses that a `together` names end up at one stop, unless one of the two is skipped later.
- An exception doesn't change the order of the other houses, or which of them share a stop.
- `add` gives each of its houses a new stop. These go in a row, right beside the neighbor's stop, though
  a later exception may change that.
- Grouping into runs keeps every route whole and in order, and each run takes as many routes as it has
  room for.

Proved of the tables:
- Each pass of each run has a table, whose text gives every address the bin of its stop.
- Any mail for a run's addresses comes out of its tables in the order of its stops, if each pass's
  bins are emptied in the planned order. No letter is lost or repeated, and the letters for one stop
  stay in the order they were fed. This takes it that the machine reads the CSV as it was written.
- No table names a reserved bin, or one that the machine doesn't have.
- A run takes no more passes than the plan allows. It takes more than one only if fewer couldn't
  tell its stops apart.

Proved of the separations:
- Each has a table, whose text sends each run's addresses to that run's bin. If a run has several
  bins, its stops are dealt to them like cards.
- After the separations and the runs, any mix of mail for the plan's addresses is in delivery order, run
  after run, if the bins are emptied and fed as planned. No letter is lost or repeated, and the letters
  for one stop stay in the order they were fed.
- With B free bins, a letter goes through at most one separation if there are up to B runs, at most two
  if there are up to B^2, and so on.
- No separation's table names a reserved bin, or one that the machine doesn't have.

Proved of `own bins`:
- With it, no table of a last pass sends letters for two routes to one bin.
- It never turns a plan that's accepted into one that's refused.
- If no bin of a last pass is shared without it, it gives the very same runs, passes and separations.
  The line has no other way to affect the summary or the files.

Proved of refusals:
- A machine is refused only if it has under two free bins, no passes or a `spread` of 0, or reserves
  a bin twice or one that it doesn't have.
- An exception is refused only if it names a house that isn't there, adds one that is, lists one
  twice, or would move one that already shares a stop.
- Apart from those, a plan that has been read is refused only if a route has no stops or too many
  for a run, or if an address is listed twice among the stops.
- `check` writes no file, and neither does a plan that's refused.

Only tested:
- Reading the plan and refusing a mistyped line, and the words and line numbers of messages.
- That an address is the same however its half or its punctuation is typed, and that a house may have
  any letter. The tests try every mark listed above, and every letter, accent and vowel sign of Unicode.
- That whether streets' spellings are refused doesn't depend on their order. This is tried on four
  spellings at a time. Only the idea behind it is proved: two unlike spellings can stand for all others.
- instructions.txt, which has to name the planned bins in the planned order, and addresses.csv. The
  tests follow the written files, for generated towns and for a city of 220,000 addresses, and
  compare the mail with an order that's worked out separately. The generated towns have every kind of
  stretch, several on one street, and several exceptions to each.
- Just which runs share a separation's bin, how many bins each run gets, and how the separations are
  numbered. These are compared with plain models of the rules.
- The labels, the list of trays and the notices of shared bins, which are compared with what each
  bin holds once a generated town's mail has gone through. How they look on paper isn't tested.
- The test decks and the summary.
- That with `own bins` each route begins in the very next free bin, and fills each bin before it starts
  another. Without the line, which routes start a new bin when there's room for only some to do so.
- Saving: the folder is whole or absent after a crash or a disk failure, and no file is overwritten.

Writing a plan of 2 million addresses in 572 runs took 2.5 seconds and 850 MB.
