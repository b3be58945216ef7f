# Notes

## Open questions
None.

## Rules that must always hold
1. If I follow the reloading instructions, any mix of the town's mail comes out in exact delivery
   order, run after run, with each route's mail together and no letter lost. Letters for one stop
   stay in the order they were fed.
2. Every address belongs to one stop. Stretches that overlap are refused.
3. No letter is sent to a reserved bin, or to one that the machine doesn't have, by a run or by a
   separation.
4. No run takes more passes than its stops require, or more than I allow. Separations don't count.
5. Every route is in exactly one run, whole.
6. I never get half a set of files, or a mix of two plans, and no file of mine is overwritten.
7. No part of a comment ever ends up in a street's name.
8. Houses that I put together share one stop in every plan that's accepted, unless I later skip one
   of them, and then the rest still do.
9. With B free bins, no letter goes through more than D separations if B^D is at least the number
   of runs.
10. With `own bins`, no bin of a last pass holds mail for two routes.
11. Adding `own bins` never gets a good plan refused.
12. If no bin of a plan's last passes is shared without `own bins`, adding it changes neither the
    summary nor the files.
13. Whether a plan's spellings of streets are refused never depends on their order.
14. An address has one stop, whichever of README.md's ways I type its half or its punctuation.

## Other rules
- Street and route names are the same whatever their case, spacing, periods and commas, and whichever
  of README.md's forms of a mark they have. Abbreviations aren't expanded, so Elm St isn't Elm Street.
- Those forms are only for names. A house's dash and a list's commas have to be the plain ones.
- A space, period or comma between digits keeps them apart, so Road 1.5 isn't Road 15.
- Streets whose names differ only in where the words break are refused, as with S Park St and Spark
  St, whatever other spellings the plan has. The refusal is at the later one, and names the earliest
  that it clashes with. If they're two streets, one has to be renamed, as to South Park St.
- There's no list of streets, so any other difference makes a new one. Kings Row isn't King's Row,
  and IŞIK isn't Işık.
- Two streets with the same name need different names in the plan, such as Elm Street, Upper Town.
- A street's name can't have skip, add, together or except just before a number, or a range such as
  13 to 19, however it's punctuated. ½ counts as a number there, as 1/2 does.
- A fraction counts as a street's first word in any script's digits, and if a period or comma ends
  it, as in `at 12 1/2, Elm St`. 1/2-Mile Road and 25 1/2 Road are allowed.
- A house begins with a digit. Its letters become capitals and its leading zeros are dropped, so
  012a is 12A. But 12-A isn't 12A.
- A house may have any letter, with any accents or vowel signs. The files join them to the letter where
  Unicode can (NFC), so 12/İ has U+0130 however it was typed. It isn't 12/I, which 12/i is. An accent
  that isn't on a letter is refused, as is an invisible or an enclosing mark.
- A ½ in a house becomes 1/2, with a dash between it and a digit or letter before it, or a digit after
  it. So 12A½ is 12A-1/2, 12½3 is 12-1/2-3 and 12/½ is 12/1/2.
- Both ends of an odd or even stretch have to be on that side.
- A stretch is refused if its ends are more than 1,000,000 apart. Nothing limits a whole plan.
- Exceptions apply in the order they're written, each on its own line. One that names a house that
  isn't in its stretch is refused, as is adding a house that's already there.
- `together` is refused if a house after its first already shares a stop, even if the line names all
  of that stop's houses. A house that `skip` has left alone may be joined again.
- A house that's added beside one at a shared stop goes before or after that whole stop.
- A skipped house that no other stretch has is in no table.
- A list of houses or bins may have commas, as in 7A,7B, but not with a digit directly on each side.
- Keywords may be in any case, and indenting is optional.
- A line that begins with # is a comment, even if a digit follows.
- Around a stretch's first #, a digit of any script counts, and so does any kind of white space. A
  zero-width character isn't a space, and ½ isn't a digit, so ` #½` begins a comment on any line.
- A line ends with LF or CR LF. One with any other line break inside it is refused, even a comment.
- A machine needs two free bins. A route needs a stop, and a name of its own.
- A refusal reports one mistake, which needn't be the earliest in the plan. Overlaps are listed together.
- Routes are never reordered to save a run, since the planner's order is the order of dispatch.
- A separation gives its R runs, in order, to the B free bins, lowest first. If R is at most B, each
  run gets a bin. Otherwise each bin in turn takes as few runs as it can, at least one, while leaving
  no more than G for each later bin, where G is the largest power of B below R.
- Separations are numbered in order of their first run, each before those that it feeds.
- Spare bins go one at a time to the run with the most stops per bin so far, unrounded, and the
  earliest on a tie. A run is passed over once it has `spread` bins, or a bin for each stop.
- A run's bins are next to each other among the free ones. Its stops are dealt to them like cards, in
  delivery order, starting with the lowest. Houses at one stop share a bin.
- `spread` is read and refused as `passes` is, so `spread 0` is refused even in a plan with one run.
- `own bins` may stand wherever `passes` may. A second one is refused, as is any other line that begins
  with the word `own`. As after `passes`, `#5` doesn't begin a comment there.
- Each run takes as many of the next routes as it has room for, and takes at least one pass.
- With `own bins`, a run has room for routes only if each can have its own bins in the passes that
  their stops require. More stops may require another pass, whose bins hold more, so a run can have
  room for three routes though it has none for just the first two.
- `own bins` never adds a pass to save a run. On 3 free bins, two routes of 4 stops need 2 passes, but
  would have bins of their own only with 3, so they're two runs.
- The lowest free bins are used first. Bins are shared out by stops, and not by volume of mail.
- In the last pass, each route in turn starts the next free bin if the run still has room for that, as
  it always has with `own bins`, and fills each bin before it starts another. Otherwise routes share a
  bin, so as not to take another pass. That bin is split by hand, and each part has its own tray and
  label.
- A test deck with two or more stops, a run's or the town's, is never already in order. The same plan
  and seed give the same files, and the seed is 1 unless it's given.
- The folder that holds the output folder has to exist.
