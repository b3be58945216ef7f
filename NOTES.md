# Notes

## Open questions
None.

## Rules that must always hold
1. If I follow the reloading instructions, any mix of the town's mail comes out in exact delivery
   order, run after run, with each route's mail together and no letter lost. Letters for one stop
   stay in the order they were fed.
2. Every address belongs to one stop. Stretches that overlap are refused.
3. No letter is sent to a reserved bin, or to one that the machine doesn't have, by a run or by a
   separation.
4. No run takes more passes than its stops require, or more than I allow. Separations don't count.
5. Every route is in exactly one run, whole.
6. I never get half a set of files, or a mix of two plans, and no file of mine is overwritten.
7. No part of a comment ever ends up in a street's name.
8. Houses that I put together share one stop in every plan that's accepted, unless I later skip one
   of them, and then the rest still do.
9. With B free bins, no letter goes through more than D separations if B^D is at least the number
   of runs.
10. With `own bins`, no bin of a last pass holds mail for two routes.
11. Adding `own bins` never gets a good plan refused.
12. If no bin of a plan's last passes is shared without `own bins`, adding it changes neither the
    summary nor the files.
13. Whether a plan's spellings of streets are refused never depends on their order.
14. An address has one stop, whichever of README.md's ways I type its half or its punctuation.

## Other rules

### Lines
- A line ends with LF or CR LF. One with any other line break inside it is refused, even a comment.
- Keywords may be in any case, and indenting is optional.
- A line that begins with # is a comment, even if a digit follows. Later in a line, `#5` doesn't begin a
  comment, but ` #½` does. Around a stretch's first #, a digit of any script counts, and so does any kind
  of white space, which a zero-width character isn't.
- `bins`, `passes`, `spread` and `own bins` may stand anywhere, but each only once. No other line may
  begin with the word `own`.
- A list may have commas, as in 7A,7B. Those and a house's dash have to be the plain ones, since
  README.md's other forms of a mark are only for names.

### Streets and houses
- A street's name can't have skip, add, together or except just before a number, or a range such as
  13 to 19, however it's punctuated. ½ counts as a number there, as 1/2 does.
- A fraction counts as a street's first word in any script's digits, and if a period or comma ends
  it, as in `at 12 1/2, Elm St`. 1/2-Mile Road and 25 1/2 Road are allowed.
- A house begins with a digit. Its letters become capitals and its leading zeros are dropped, so 012a is
  12A, though 12-A isn't. Its accents and vowel signs are joined to their letter where Unicode can (NFC),
  so 12/İ has U+0130 however it was typed. It isn't 12/I, which 12/i is. An accent that isn't on a letter
  is refused, as is an invisible or an enclosing mark.
- A ½ in a house becomes 1/2, with a dash between it and a digit or letter before it, or a digit after
  it. So 12A½ is 12A-1/2, 12½3 is 12-1/2-3 and 12/½ is 12/1/2.

### Stretches
- Both ends of an odd or even stretch have to be on that side.
- Exceptions apply in the order they're written, each on its own line. A skipped house that no other
  stretch has is in no table.
- A shared stop isn't split or moved. A house that's added beside it goes before or after the whole stop,
  and `together` can't move its houses even by naming them all. One that `skip` has left alone may be
  joined again.

### Refusals
- A route needs a name of its own.
- A refusal reports one mistake, which needn't be the earliest in the plan. Overlaps are listed together.
- Spellings that clash are refused at the later one, which names the earliest that it clashes with.
- A route that's too long for a run is refused on its own line. But if one stretch alone has two or more
  stops too many, that stretch's line is named. This count leaves out added houses, and takes off a stop
  for each house that's skipped or joined to another.

### Bins
- The lowest free bins are used first. Bins are shared out by stops, and not by volume of mail.
- In the last pass, each route in turn starts the next free bin if the run still has room for that, and
  fills each bin before it starts another. Each part of a shared bin has its own tray and label.
- With `own bins`, more stops may require another pass, whose bins hold more. So a run can have room for
  three routes though it has none for just the first two.
- A separation gives its R runs, in order, to the B free bins. If R is more than B, each bin in turn
  takes as few runs as it can, at least one, while leaving no more than G for each later bin, where G is
  the largest power of B below R. Separations are numbered in order of their first run, each before those
  that it feeds.
- Spare bins go one at a time to the run with the most stops per bin so far, unrounded, and the earliest
  on a tie. A run is passed over once it has `spread` bins, or a bin for each stop. Its bins are next to
  each other among the free ones, and its stops are dealt to them in delivery order, lowest bin first.

### Files
- A test deck with two or more stops, a run's or the town's, is never already in order. The same plan
  and seed give the same files, and the seed is 1 unless it's given.
- The folder that holds the output folder has to exist.
