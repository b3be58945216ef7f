# mailsort

mailsort plans how a mail sorting machine can put letters in the order that carriers deliver them. You
describe the machine and each carrier's route. It writes the machine's tables, instructions for the
operator, labels for the trays and decks of cards to test it all with.

A machine has far fewer bins than a town has addresses, so the mail goes through it several times.

- A **stop** is a place where a carrier leaves mail. It's one house, or several that share it.
- A **pass** is one trip through the machine. Its **table** says which bin each address goes to.
- A **run** is a group of routes whose mail is sorted together, usually in two or three passes.
- A **separation** is a pass that only divides mixed mail among the runs, if there are two or more.

## An example

This plan is examples/millbrook.plan. Each route lists its **stretches** of street in walking order, and
the lines under a stretch are its **exceptions**.

    # A village, and a very small machine.
    bins 8
    reserve 1 8  # rejects and overflow
    passes 2

    route North
      odd 1 to 19 Elm Street
        skip 13  # its door is on Mill Lane
        add 7A 7B after 7
      even 12 to 2 Elm Street
        together 6 4 2

    route Mill
      both 1 to 8 Mill Lane
      at 13 Elm Street

    route Harbor
      even 2 to 30 Quay Road
      odd 21 to 1 Quay Road

Build the program, and have it write the plan's files to a new folder called millbrook:

    stet build -o mailsort
    ./mailsort write examples/millbrook.plan millbrook

The second command prints this summary:

    Separation 1: runs 1 to 2
      Bin 2: run 1, 24 stops
      Bin 3: run 2, 26 stops
    Run 1: 24 stops, 2 passes
      Route North: 15 stops, 17 addresses
      Route Mill: 9 stops, 9 addresses
    Run 2: 26 stops, 2 passes
      Route Harbor: 26 stops, 26 addresses

Six of the bins are free, so two passes can sort 6 × 6 = 36 stops. The village has 50, and takes two runs.

To sort its mail, print millbrook/labels.html for the trays, and follow millbrook/instructions.txt. In
short, it has you do this:

1. Load the table separation-1.csv, and feed all of the mail. Bin 2 gets run 1's, and bin 3 gets run 2's.
   Empty each into trays of its own.
2. Load run-1-pass-1.csv, and feed run 1's mail. Empty bins 2 to 7 into trays, in that order.
3. Load run-1-pass-2.csv, and feed those trays in the same order. Bins 2 to 4 now hold North's mail in
   delivery order, and bins 5 and 6 hold Mill's.
4. Do the same for run 2, with its own two tables.

To try the tables before real mail, make a card for each row of town-deck.csv, and feed them in the file's
order. The numbers in their `place` column should come out as 1, 2, 3 and so on.

## Commands and files

`mailsort check PLAN` prints the summary, or says what's wrong with the plan. `mailsort write PLAN FOLDER`
also fills the folder with these files:

| File | What it holds |
|-|-|
| instructions.txt | Which table to load, what to feed and which bins to empty, for each separation and each pass |
| separation-1.csv, … | The machine's tables for dividing the mail among the runs, if there are two or more |
| run-1-pass-1.csv, … | The machine's tables: a bin for each address |
| labels.html | A label to print for every tray, after a separation, between passes and after the last |
| run-1-deck.csv, … | A shuffled card for each address. Once sorted, its `place` column reads 1, 2, 3… `--seed N` gives another shuffle |
| town-deck.csv | The same for the whole town, if it has two or more runs. It's fed to separation 1, and its places go on through the runs |
| addresses.csv | The run, route and stop of each address |

The folder has to be new or empty. An empty folder is replaced by the full one, so it can't be `.` or a
link, and it loses its group and any special permissions. To keep those, write to a new folder inside it.

The program exits with 1 if the plan is refused, 2 for a wrong option or a file that can't be read, and 3
if the output can't be written.

Writing a plan of 2 million addresses in 572 runs takes about 2.5 seconds and 900 MB.

## Writing a plan

| Line | Meaning |
|-|-|
| `bins N` | The machine has bins 1 to N |
| `reserve BIN...` | These bins get no mail |
| `passes N` | The most passes that a run may take. It's 3 if you leave this out |
| `spread N` | The most bins that a separation with bins to spare may give to one run. It's 1 if you leave this out |
| `own bins` | No bin of a run's last pass holds mail for two routes. This may take more runs |
| `route NAME` | Begins a route. Its stretches follow, in walking order |
| `odd FROM to TO STREET`, or `even` | One side of a street, walked from the first number to the second, up or down. They can be up to 1,000,000 apart |
| `both FROM to TO STREET` | Every number, crossing from side to side |
| `at HOUSE STREET` | One house, such as 13, 12A or 7/2. It may have any letters, as in 12/İ or 12बी |
| `skip HOUSE...` | Leaves houses out of the stretch above. Another stretch may then have them |
| `add HOUSE... after HOUSE`, or `before` | Adds a stop for each house to the stretch above |
| `together HOUSE HOUSE...` | These houses of the stretch above share a stop, where the first of them is |

A comment begins with a space and `#`, except that `#5` is part of a route's name. A street's name is
the rest of its line, up to a comment. A plan is refused if two of its stretches have the same address,
which is called an overlap.

**Check the spelling of streets.** There's no list of them, so a slip in a name that isn't refused
makes a new street, with no warning. The real street's mail is then in no table, and an overlap with
it is missed. Kings Row isn't King's Row, and Elm St isn't Elm Street. The [finer points of
spelling](#finer-points-of-spelling) are below.

## How routes fill runs

Routes fill runs in the order they're written, and are never split. Each run takes as many of the next
routes as it has room for. With B free bins, a run of P passes holds up to B^P stops. A run takes the
fewest passes that its stops require, and at least one.

One route may end, and the next begin, in the same bin of the last pass, which then has to be split by
hand. With `own bins`, each route begins in the next free bin, so every bin goes straight into one
carrier's tray. A bin holds B^(P-1) stops, and each run takes as many routes as it has bins for. A run
never takes an extra pass, even if that would make room for another route. Earlier passes and
separations still mix routes.

A plan with two or more runs begins with separations. They don't count toward a run's passes or the
`passes` limit. Separation 1 is fed all of the mail, and gives each run a bin. If there are more runs than
free bins, some bins take several runs, and each of those feeds a separation of its own. One bin fills
fast with a whole run's mail, so `spread` lets the runs with the most stops have the spare bins too.
NOTES.md has the exact rules.

## Finer points of spelling

In street and route names, case and extra spaces don't matter, and just this punctuation matches:

| Mark | Also typed as |
|-|-|
| Apostrophe, `'` | U+0060, U+00B4, U+02BB, U+02BC, U+05F3, U+2018, U+2019, U+201B, U+2032 or U+FF07 |
| Dash, `-` | The minus sign, U+2212, or any of Unicode's dash punctuation (category Pd), such as U+05BE, U+2010 to U+2015, U+FE63 or U+FF0D |
| Period, `.` | U+FE52 or U+FF0E |
| Comma, `,` | U+FE50 or U+FF0C |
| Double quote, `"` | U+05F4, U+201C to U+201F, or U+FF02 |

Periods and commas count as spaces or as nothing, so St.John Rd is St John Rd and N.W. is NW. Like spaces,
they keep digits apart, so Road 1.5 isn't Road 15. The files use a street's first spelling.

Two streets that differ only in where their words break, such as S Park St and Spark St, are refused
wherever they are in the plan. If they really are two, rename one, as to South Park St. Two streets with
the very same name need different ones in the plan too, such as Elm Street, Upper Town.

12½, 12-½ and 12-1/2 are one house, which the files call 12-1/2, and 12½A is 12-1/2A. But 121/2 is
another house. In a street's or route's name, ½ is 1/2, kept apart from any digit beside it, so Road 25½
is Road 25 1/2 and isn't Road 251/2.

These are refused, since they could be misread:

| What's refused | Such as | Write instead |
|-|-|-|
| A `#` in a street's name | `County Road #5` | `County Road 5` |
| A stretch's comment with no space before it | `Elm St# north side` | `Elm St # north side` |
| A stretch's comment that begins with a digit | `Elm St # 13 is vacant` | `Elm St # No. 13 is vacant` |
| A street whose first word is a fraction | `at 12 1/2 Elm St` | `at 12-1/2 Elm St` |
| Only space between a whole number and `1/2`, in a list of houses | `add 11 1/2 after 9` | `11-1/2` for one house, or `11, 1/2` for two |
| A house that already shares a stop, unless it's first in its `together` | `together 1 3`, then `together 5 3` | `together 1 3`, then `together 3 5` |
| A comma between two digits, in a list of houses or bins | `skip 1,203` | `skip 1203`, or `skip 1, 203` |

These may be misread, and give no warning:
- The only fractions that are refused at the start of a street are ½, and digits, a slash and digits. So
  `at 12 ¼ Elm St` and `at 12 1/2A Elm St` each make a new street. Write `12-1/4` and `12-1/2A`.
- In a list, `11 1/4` and `11 1/2A` are each two houses, as are `7 7/2` and `1/1 1/2`.
- `County Road #A` is County Road and a comment.
- N.Ash St is Nash St, but Rue Émile isn't RUE EMILE, and IŞIK isn't Işık.
- Stray words become part of a street's or route's name, as in `at 12 A Elm St` or `Elm St Apt 2`.
- `5-9` is one house.
- An exception applies to the nearest stretch above it that isn't commented out.

## What's proved and what's only tested

The proofs start once the plan has been read, and stop at the text of the machine's tables. Reading the
plan, the other files and saving them are only tested. `stet prove --thorough` checks the proofs, and
`stet test --thorough --scripts` runs the tests.

### Proved

These are the four main promises:

1. **The tables put mail in delivery order.** If the bins are emptied and fed as planned, any mail for a
   run's addresses comes out in the order of its stops. With the separations, so does any mix of mail for
   the plan's addresses, run after run. No letter is lost or repeated, and the letters for one stop stay
   in the order they were fed.
2. **Every address belongs to exactly one stop.** Each route has every address that its stretches
   describe, after `skip` and `add`, and no other. A plan whose stretches overlap is refused.
3. **No table names a reserved bin,** or one that the machine doesn't have.
4. **No run takes more passes than its stops require,** or more than the plan allows.

These details are proved too:

| Of | What's proved |
|-|-|
| Stretches | A route's stops are those of its stretches, in the order they're written. Within a stretch, the houses that no exception moves are at different stops, in walking order. |
| Exceptions | An exception doesn't change the order of the other houses, or which of them share a stop. |
| `add` | Each added house gets a new stop. These go in a row, right beside the neighbor's, though a later exception may change that. A house stays before or after its neighbor, as asked, unless a later exception moves one of them. |
| `together` | The houses share the first one's stop, unless a later exception moves one of them. Any two of them end up at one stop, unless one of the two is skipped later. |
| Runs | Every route is kept whole and in order, and each run takes as many routes as it has room for. Each pass has a table, whose text gives every address the bin of its stop. |
| Separations | Each has a table, whose text sends a run's addresses to that run's bin, or deals its stops like cards to several. With B free bins, a letter goes through at most one separation if there are up to B runs, at most two if there are up to B^2, and so on. |
| `own bins` | No table of a last pass sends letters for two routes to one bin. Adding the line never gets an accepted plan refused. If no bin of a last pass was shared, it gives the very same runs, passes and separations, and it has no other way to affect the summary or the files. |
| Writing | `check` writes no file, and neither does a plan that's refused. |

It's also proved that nothing is refused without cause, once it has been read:
- A machine is refused only if it has under two free bins, no passes or a `spread` of 0, or reserves
  a bin twice or one that it doesn't have.
- An exception is refused only if it names a house that isn't there, adds one that is, lists one
  twice, or would move one that already shares a stop.
- Apart from those, a plan is refused only if a route has no stops or too many for a run, or if an
  address is listed twice among the stops.

The proofs assume that the program doesn't crash or run out of memory, that Stet's libraries do what they
claim, and that the machine reads the CSV as it was written.

### Only tested

- **Whether two spellings are the same** is only tested, and the proofs take each street and house as it
  was read. If one street is taken for two, an overlap can be missed. If two are taken for one, the
  second's name is in no table. The tests try each way to type a half, every mark listed above, and every
  letter, accent and vowel sign of Unicode in a house.
- **The order of a street's spellings** shouldn't decide whether they're refused. That's tried on four at
  a time. Only the idea behind it is proved, which is that two unlike spellings can stand for all others.
- **Reading the plan** is tested, along with refusing a mistyped line, and the words and line numbers of
  messages.
- **instructions.txt and addresses.csv** are tested by following the written files, for generated towns
  and a city of 220,000 addresses. The mail is compared with an order that's worked out separately. The
  towns have every kind of stretch, several on one street, and several exceptions to each.
- **The labels, the list of trays and the notices of shared bins** are compared with what each bin holds
  once a generated town's mail has gone through. How they look on paper isn't tested.
- **The test decks and the summary** are tested.
- **The choice of bins for a separation** is compared with plain models of the rules. That covers which
  runs share a bin, how many bins each run gets, and how the separations are numbered.
- **The choice of bins for a last pass** is tested. With `own bins`, each route has to begin in the very
  next free bin, and fill each bin before it starts another. Without it, the tests check which routes
  start a new bin when there's room for only some to do so.
- **Saving** is tested to leave the folder whole or absent after a crash or a disk failure, and to
  overwrite no file.

## Finding your way in src/

| Job | Modules |
|-|-|
| The command line | main |
| Reading a plan | plan_file, with lines, lists, settings, street_names, streets and spelling |
| Planning | plan, with machine, stretches, routes, runs, passes and separations |
| Writing the files | output, with tables, instructions, labels, trays, decks and file_names |

A module's tests are in the .tests file beside it, except that overlaps and own_bins have files of their
own. The tests share three helpers: commands runs the program, towns generates plans, and offices follows
the written files. The files whose names end in _rules state what's proved, and proofs/ says why it holds.
