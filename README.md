# mailsort

Turns carriers' walking routes into bin tables for a mail sorting machine, so that after two or
three passes the letters are in delivery order.

    stet build -o mailsort
    ./mailsort check examples/millbrook.plan
    ./mailsort write examples/millbrook.plan millbrook

`check` lists the runs, or says what's wrong with the plan. `write` also fills a folder, which has
to be new or empty:

| File | What it holds |
|-|-|
| instructions.txt | Which table to load, what to feed and which bins to empty, for each pass |
| run-1-pass-1.csv, … | The machine's tables: a bin for each address |
| labels.html | A label to print for every tray, between passes and after the last |
| run-1-deck.csv, … | A shuffled card for each address. Once sorted, its `place` column reads 1, 2, 3… `--seed N` gives another shuffle |
| addresses.csv | The run, route and stop of each address |

It exits with 1 if the plan is refused, 2 for a wrong option or a file that can't be read, and 3 if
the output can't be written.

## Writing a plan

    bins 8
    reserve 1 8  # rejects and overflow
    passes 2

    route North
      odd 1 to 19 Elm Street
        skip 13
        add 7A 7B after 7
      even 12 to 2 Elm Street
        together 6 4 2

    route Mill
      both 1 to 8 Mill Lane
      at 13 Elm Street

| Line | Meaning |
|-|-|
| `bins N` | The machine has bins 1 to N |
| `reserve BIN...` | These bins get no mail |
| `passes N` | The most passes that a run may take. It's 3 if you leave this out |
| `route NAME` | Begins a route. Its stretches follow, in walking order |
| `odd FROM to TO STREET`, or `even` | One side of a street, walked from the first number to the second, up or down |
| `both FROM to TO STREET` | Every number, crossing from side to side |
| `at HOUSE STREET` | One house, such as 13, 12A or 7/2 |
| `skip HOUSE...` | Leaves houses out of the stretch above. Another stretch may then have them |
| `add HOUSE... after HOUSE`, or `before` | Adds a stop for each house to the stretch above |
| `together HOUSE HOUSE...` | These houses of the stretch above share a stop, where the first of them is |

Routes fill runs in the order they're written, and are never split. With B free bins, a run of P
passes holds up to B^P stops.

## What's proved and what's tested

Proved, for the stops and bins that the program works out from any plan that it accepts:
- Any deck of a run's mail comes out in the order of the run's stops, with no letter lost or
  repeated, if each pass's bins are emptied in the planned order.
- No address is at two stops, and an overlap is reported only if some address is.
- No pass uses a reserved bin, or one that the machine doesn't have.
- A run takes no more passes than the plan allows. It takes more than one only if fewer couldn't
  tell its stops apart.
- Grouping keeps every route whole and in order, and refuses one only if it's too long for a run.
- Before its exceptions, a stretch has exactly the numbers on its side, in walking order.

Only tested: reading the plan, matching spellings, applying exceptions, the early refusal of a
stretch that's far too long, and writing the files, which includes matching each address to its
stop's bin. The tests follow the written instructions and tables, for generated towns and for a
city of 220,000 addresses, and compare the mail with an order that's worked out separately. They
also check that the folder is whole or absent after a crash or a disk failure.

Writing a plan of 2 million addresses took 1.5 seconds and 700 MB.
