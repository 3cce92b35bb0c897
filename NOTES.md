# Notes

## Open questions
None.

## Rules that must always hold
1. The robot never climbs or drops more than one level in a step, and never leaves the site.
2. The robot works only on a neighboring column, from the proper height.
3. The robot carries one block at a time, and blocks come and go only at the supply point.
4. A plan works from exactly my start, and ends with exactly my scene, with all scaffolding returned
   and the robot back on the ground.
5. A kept block is never removed, even for a while. That is, no column is ever lower than the lesser
   of its start and finished heights.
6. I'm never shown a plan that hasn't been checked against those rules, on my own scene and start.
7. I never get a plan for just the first part of my file.
8. I'm told that my scene can't be built, or can't be from my start, only if it really can't on my
   whole site, and so never because time ran out.
9. The clock decides only whether I get an answer, and never leaves me part of a plan. Any plan
   that's printed for a scene is the same one, whatever `--seconds` is and however fast the machine,
   on any number of cores.

## Other rules
### The robot
- Scaffolding may go on any column but the supply point, and may be taller than the finished
  structure.
- The robot may cut itself off from the supply point for a while. Some scenes need that.

### Reading the input
- A drawing that's over 1 MB is refused for its size, whatever else is wrong in it.
- If the scene and the start would both come from standard input, neither is read. Otherwise the
  scene's error comes first, then the start's, and then any difference in size or supply point.
- Every error in reading the start has `start: ` before the words for a scene, even a missing file.
- A bare start gets the same plan as no `--from`, with the summary and the refusal of `--from`.

### Choosing a plan
- The same scene and options always get the same plan. A different `--memory` may give a different
  plan, if it ends one try and a later one succeeds.
- The views are tried once, and the first with a plan wins, even if a later one would need less
  scaffolding. A trimmed view isn't also turned.
- Whatever `--from` takes down at once, `--anyhow` puts up with the same `--memory`.
- With `--anyhow`, a view may give a rougher plan of its own. Looking for a rougher plan never
  refuses a scene.

### Counting states
- The number of states in a message or a summary is that of the last search or takedown, since each
  search with taller scaffolding starts afresh. A plan from a view has that view's number, but a
  message always has that of the scene as it's drawn.
- A plan that's put together from takedowns counts a state for each placement or removal, and one
  more. A takedown may have as many of those as `--memory` has room for states.
- On a site of up to 64 columns, `--memory` charges each state 24 bytes, plus its heights and 13
  bits packed into 8-byte words. A height takes as many bits as the tallest column does, or more
  once taller scaffolding is tried.
- On a larger site, it charges 32 bytes for each state, and 128 for each different cost in either of
  the search's two orders.
