# Notes

## Open questions
- **Should other fractions be refused at the start of a street's name?** Only ½, or digits, a slash
  and digits, are. So `at 12 ¼ Elm St` and `at 12 1/2A Elm St` each make a new street.

## Rules that must always hold
1. If I follow the reloading instructions, any deck comes out in exact delivery order, with each
   route's mail together and no letter lost.
2. Every address belongs to one stop. Stretches that overlap are refused.
3. No letter is sent to a reserved bin, or to one that the machine doesn't have.
4. No run takes more passes than its stops require, or more than I allow.
5. Every route is in exactly one run, whole.
6. I never get half a set of files, or a mix of two plans, and no file of mine is overwritten.
7. No part of a comment ever ends up in a street's name.
8. Houses that I put together share one stop in every plan that's accepted, unless I later skip one
   of them, and then the rest still do.

## Other rules
- Street and route names are the same whatever their case, spacing, periods and commas, and whichever
  kind of apostrophe or dash they have. The files use a street's first spelling. Abbreviations
  aren't expanded, so Elm St isn't Elm Street.
- A space, period or comma between digits keeps them apart, so Road 1.5 isn't Road 15.
- Streets whose names differ only in where the words break are refused, as with S Park St and Spark
  St. If they're two streets, one has to be renamed, as to South Park St.
- There's no list of streets, so any other difference makes a new one. Kings Row isn't King's Row,
  and IŞIK isn't Işık.
- Two streets with the same name need different names in the plan, such as Elm Street, Upper Town.
- A street's name can't have skip, add, together or except just before a number, or a range such as
  13 to 19, however it's punctuated.
- A fraction counts as a street's first word in any script's digits, and if a period or comma ends
  it, as in `at 12 1/2, Elm St`. 1/2-Mile Road and 25 1/2 Road are allowed.
- A house begins with a digit. Its letters become capitals and its leading zeros are dropped, so
  012a is 12A. But 12-A isn't 12A.
- Both ends of an odd or even stretch have to be on that side.
- A stretch is refused if its ends are more than 1,000,000 apart. Nothing limits a whole plan.
- Exceptions apply in the order they're written, each on its own line. One that names a house that
  isn't in its stretch is refused, as is adding a house that's already there.
- `together` is refused if a house after its first already shares a stop, even if the line names all
  of that stop's houses. A house that `skip` has left alone may be joined again.
- A house that's added beside one at a shared stop goes before or after that whole stop.
- A skipped house that no other stretch has is in no table.
- A list of houses or bins may have commas, as in 7A,7B, but not with a digit directly on each side.
- Keywords may be in any case, and indenting is optional.
- A line that begins with # is a comment, even if a digit follows.
- Around a stretch's first #, a digit of any script counts, and so does any kind of white space. A
  zero-width character isn't a space.
- A line ends with LF or CR LF. One with any other line break inside it is refused, even a comment.
- A machine needs two free bins. A route needs a stop, and a name of its own.
- Only the first mistake in a plan is reported, but overlaps are listed together.
- Routes are never reordered to save a run, since the planner's order is the order of dispatch.
- Mail is separated by run before the first pass. addresses.csv gives the run of each address.
- A run ends only when the next route wouldn't fit, and takes at least one pass.
- The lowest free bins are used first. Bins are shared out by stops, and not by volume of mail.
- In the last pass, each route in turn starts a new bin if the run still has room for that.
  Otherwise routes share a bin, so as not to take another pass. That bin is split by hand, and each
  part has its own tray and label.
- Letters for one stop stay in the order they were fed.
- A test deck with two or more stops is never already in order. The same plan and seed give the
  same files, and the seed is 1 unless it's given.
- The folder that holds the output folder has to exist.
