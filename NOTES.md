# Notes

## Open questions
- **Is giving up for lack of memory an "answer" that has to stay as quick?** I took it that it
  isn't, since the scene may have a quick plan another way round. So the other views are tried first,
  however soon `--memory` fills. If none has a plan, the message is the same.
- **Is "back on the ground" anywhere at height 0, or the supply point?** The robot starts and ends
  on the supply point with empty hands, so it's never left walled into a courtyard.
- **What is "the proper height"?** The robot works at the level of its feet. It places a block on a
  neighbor that's as high as the column it stands on, and removes one from a neighbor that's one
  higher. Neighbors share a side, so there are no diagonals.
- **Does the plan have to be the shortest?** The spec doesn't say so, and it isn't always. The
  search prefers little scaffolding, and doesn't count the walking.
- **How large can a scene be?** The spec gives no size, and bitboards need one. A scene has at most
  64 rows of 64 columns, each at most 255 blocks high.
- **Does a start that has no plan always exit with 1?** Only once that's certain. As on a bare site,
  a search that runs out of time or memory first exits with 3. That's usual if all that's wrong is
  too little room for a ramp.

## Rules that must always hold
1. The robot never climbs or drops more than one level in a step, and never leaves the site.
2. The robot works only on a neighboring column, from the proper height.
3. The robot carries one block at a time, and blocks come and go only at the supply point.
4. When the plan ends, every column is exactly as high as I asked, all scaffolding has been
   returned, and the robot is back on the ground.
5. I'm never shown a plan that hasn't been checked against those rules, on my own scene and start.
6. I'm told that my scene can't be built, or can't be from my start, only if it really can't on my
   whole site.
7. I never get a plan for just the first part of my file.
8. Running out of time is never reported as "can't be built", and never leaves me part of a plan.
9. The clock decides only whether I get an answer. Any plan that's printed for a scene is the same
   one, whatever `--seconds` is and however fast the machine, on any number of cores.
10. A kept block is never removed, even for a while. That is, no column is ever lower than the lesser
    of its start and finished heights.
11. A plan that I'm shown works from exactly my start, and ends with exactly my scene.

## Other rules
- **Decided by the owner:** the scene and the start each have at most 1,048,576 bytes. A larger one
  is refused for its size, whatever else is wrong in it, and isn't read to its end.
- **Decided by the owner:** the search gives up after `--seconds`, no sooner, and within about two
  seconds more. That's time on the clock from when the scene and any start have been read, for all
  tries together. A way that has been found is checked and printed whole, however long that takes.
- **Decided by the owner:** scaffolding has no rule of 255. The search can't hold any taller, so if
  nothing else is left to try it gives up with exit code 3, and doesn't call the scene impossible.
- **Decided by the owner:** a very wasteful plan for a rare cramped scene is acceptable for now. One
  of 5 by 6, with 83 blocks, gets 74,298 blocks of scaffolding.
- **Decided by the owner:** `--anyhow` gives way after a fixed amount of work, and not when time runs
  out. If time is up before a rougher plan is found, it exits with 3.
- **Decided by the owner:** `--memory` doesn't cover the finished plan.
- **Decided by the owner:** with no rougher plan, `--anyhow` takes longer than a run without it, so
  near the limit it can run out of time.
- A bare start gets the same plan as no `--from`, with the summary and the refusal of `--from`.
- If the scene and the start would both come from standard input, neither is read. Otherwise the
  scene's error comes first, then the start's, and then any difference in size or supply point.
- Every error in reading the start has `start: ` before the words for a scene, even a missing file.
- The number of states in a message or a summary is that of the last try, since each try with taller
  scaffolding starts afresh. A plan from another view has that view's number, but a message always
  has that of the scene as it's drawn.
- Nothing is ever placed on the supply point, even for a while.
- Scaffolding may go on any other column, and may be taller than the finished structure.
- The robot may cut itself off from the supply point for a while. Some scenes need that.
- The same scene and options always get the same plan. A different `--memory` may give a different
  plan, if it ends one try and a later one succeeds.
- The other views are tried once, in a fixed order, and the first with a plan wins, even if a later
  one would need less scaffolding. Trimmed views come first, on a bare site too, and aren't also
  turned. If memory has run out and time then does during the views, the message is about memory.
- With `--anyhow` on a bare site, what the search answers within its fixed amount of work stands. If
  that work or `--memory` runs out first, I get a rougher plan, which is a way down to bare ground
  run backward. So whatever `--from` takes down at once, `--anyhow` puts up with the same `--memory`.
- If there's no rougher plan, the whole search starts again in the time that's left. The other views
  may then give a rougher plan of their own. Looking for one never refuses a scene. If the search has
  already filled `--memory`, the message says so, even if time then runs out too.
- From a start, a way counts as found only once it has been compared with the other quick tries. If
  time runs out before that, the run gives up, so that the clock can't choose the plan.
- From a start or with `--anyhow`, a plan that's put together from takedowns counts a state for each
  placement or removal, and one more. A takedown may have as many of those as `--memory` has room for
  states.
- On a site of up to 64 columns, `--memory` charges each state 24 bytes, plus its heights and 13 bits
  packed into 8-byte words. A height takes as many bits as the tallest column does, or more once
  taller scaffolding is tried.
- On a larger site, it charges 32 bytes for each state, and 128 for each different cost in either of
  the search's two orders.
