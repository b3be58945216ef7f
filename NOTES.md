# Notes

## Open questions
- **May two routes share a bin in the last pass?** The spec asks for no more passes than a run's
  stops require, and a bin of its own for each route could cost another pass. So they may, but only
  when the run has no room to keep them apart.
- **How does mail reach its run?** The spec doesn't say. The program lists the run of each address,
  and assumes that the mail is separated by run before the first pass.
- **Should routes be reordered to save a run?** They aren't. The planner's order is taken to be the
  order of dispatch, and a small edit shouldn't rearrange every run.

## Rules that must always hold
1. If I follow the reloading instructions, any deck comes out in exact delivery order, with each
   route's mail together and no letter lost.
2. Every address belongs to one stop. Stretches that overlap are refused.
3. No letter is sent to a reserved bin, or to one that the machine doesn't have.
4. No run takes more passes than its stops require, or more than I allow.
5. Every route is in exactly one run, whole.
6. I never get half a set of files, or a mix of two plans, and no file of mine is overwritten.
