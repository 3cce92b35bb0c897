# Reviews

Both bugs below have been fixed. The owner has decided that all three questions stay as they are.
NOTES.md records that, and README.md gives each limit.

## 2027-01-09, of commit 8b19480

### Bug: it gives up on a lone tower whose mirror image it plans at once
```
. . . . . . . . . . . . . . . . . . . .
S . . 23 . . . . . . . . . . . . . . . .
```

**The right answer** is a plan, in a moment. With the two rows swapped, the program prints one in
0.01 s, after 692 states, with 253 blocks of scaffolding. I swapped that plan's rows back, and a
separate checker accepted it for the scene above.

**What it did.** It exits with 3 after 6 s: `gave up after 19,173,962 states: try more --memory, or
more bare ground for ramps`. So does `--anyhow`, and so does taking the tower down with `--from`.
The advice doesn't help. The ground is enough, and with `--memory 8192 --seconds 90` it runs out of
time after 138 million states and 2.5 GB.

Exit code 3 is allowed, and no rule of the robot's is broken. I count it because it's minutes of
work, with no plan, where a hundredth of a second would do.

More of the same, each of which is planned within 0.2 s when it's drawn upside down:
- In that scene, a tower of 17 takes 380 states, and one of 18 takes 19 million states and 9.5 s.
  Towers of 20 to 22 get no plan, even with `--anyhow`.
- These get no plan, with or without `--anyhow`:

  | Width by rows | Supply point | Tower |
  |-|-|-|
  | 16 by 2 | 10,0 | 19 at 11,1 |
  | 64 by 2 | 60,1 | 56 at 37,1 |
  | 20 by 3 | 17,2 | 35 at 16,2 |
  | 5 by 7 | 0,0 | 31 at 1,1 |

### For the owner to decide
README.md or NOTES.md already names each of these gaps.

1. **Should `--anyhow` give the rougher plan when time runs out, as the ticket says?** Today it
   doesn't. Take 64 by 64, with the supply point at 0,0 and a pillar of 7 wherever x and y are both
   odd. `--from` takes it down in 0.5 s under `--seconds 1`. `--anyhow --seconds 1` exited with 3 in
   four runs of four, and needs about 1.6 s. The other side of that choice is that a scene which the
   search answers in 0.5 s can get the rougher plan, even with time to spare.
2. **Should `--memory` cover the finished plan?** The ticket's hall with pillars of 100, under
   `--anyhow --memory 64`, took 781 MB for its 263 million steps. With pillars of 40, `--memory 16`
   took 134 MB. Nothing warns of it, so a run on a small machine could run out of memory.

### What I tried, and found nothing wrong with
Every plan and summary in the first four was replayed by a checker of my own.

- 8,000 small scenes and starts, some among rocks on sites of up to 64 by 64. A separate model of the
  robot agreed with 4,562 refusals, and was too slow for the other 78. None gave up.
- 1,400 scenes of up to 64 by 64, each put up, taken down, and put up with `--anyhow`. The answers
  never contradicted each other. `--anyhow` put up all that `--from` took down within a second, and
  changed no answer that took under half a second.
- 2,000 starts with a known way to their scene, which all got a plan, and 2,000 changed scenes in both
  directions.
- 450 scenes with `--anyhow` and 1 or 2 MB of `--memory`, on one core and on four.
- The time limit with gigabytes of states, and while ways from a start are being compared.
- Odd text and files: a byte order mark, tabs, lone CRs, bad UTF-8, signs and huge numbers, 1 MB and a
  byte more, a link, a folder, the same file twice, a plan as input, and a full or closed output.

## 2027-01-09, again, of commit 91e85b5
The code is the same as in the review above, so its bug and its two questions still stand.

### Bug: from a start, more bare ground can turn a quick plan into giving up
The start, and then the scene, which differ by one block:

```
S . . . . . . . . . .
1 3 3 . . . . . . . .
```
```
S . . . . . . . . . .
1 2 3 . . . . . . . .
```

**The right answer** is a plan, in a moment. With both drawings cut down to their first three
columns, the program prints one at once, after 12 states, with 3 blocks of scaffolding. That plan
never touches the other columns, and a separate checker accepted it, unchanged, for the drawings
above.

**What it did.** It exits with 3 after 13 s: `gave up after 33,554,434 states: try more --memory, or
more bare ground for ramps`. So does `--anyhow`, and so does swapping the two drawings. With
`--memory 8192 --seconds 120` it runs out of time after 189 million states. Each bare column that's
added on the right makes it worse:

| Width | 3 | 4 | 5 | 6 | 7 | 8 | 11 |
|-|-|-|-|-|-|-|-|
| States | 12 | 223 | 4,239 | 38,514 | 593,761 | 9,441,838 | gives up |

Exit code 3 is allowed, and no rule of the robot's is broken. I count it because it's minutes of
work, with no plan, for one block on a site that's at most 3 high. It's rare: of 6,766 small drawn
cases with a plan, 16 lost it under `--seconds 1` when 8 rows or columns of bare ground were added on
one side. All 16 were from a start.

Here are two more, where `4>0` is a column that starts at 4 and ends at 0. Each is planned within
0.1 s as it's drawn here. With the ground added, the checker accepts that plan, moved to match, but
the program exits with 3 at its default limits, in both directions.

- With 4 bare columns added on the left:
  ```
  . 4 4>0 .
  . . .   S
  ```
- At the bottom right of a bare site of 20 by 20:
  ```
  3 . 2 1>2
  3 3 S 1
  2 . 3 2>3
  2 1 2 1
  ```

### For the owner to decide
3. **May `--anyhow` lose an answer that the same run gets without it?** The ticket says that with no
   rougher plan, the exit code and the message are as today. NOTES.md says that the search starts
   again in the time that's left. With `--seconds 2`, this scene is refused in 1.3 s, with exit code
   1, in six runs of six. With `--anyhow` as well, it needs 2.1 s, and exited with 3 in five of six.
   I saw this only where the search already takes most of `--seconds`.
   ```
   .  .  14 22 .  .  .  .
   15 .  17 13 .  21 .  12
   13 24 .  13 24 14 16 25
   .  .  .  .  13 15 22 .
   S  .  16 .  .  13 .  13
   ```

### What I tried, and found nothing wrong with
Every plan and summary in the first five was replayed by a checker of my own. Refusals were compared
only with the program's other answers, and not with a model.

- 16,000 small scenes with a plan from a bare site, some with the supply point in a walled yard. Each
  kept a plan when bare ground was added on any side.
- 800 houses, walls, courtyards, mazes, terraces and the like, each put up, taken down, and put up
  with `--anyhow`. `--anyhow` put up all that `--from` took down.
- 4,800 changes to such buildings, such as a new door or storey. Both directions always had the same
  exit code. 58 ran out of their one second both ways, and I don't know how many of those have a plan.
- 900 slopes, staircases and mazes up to 255 high, under `--seconds 1`. None panicked, and all that
  gave up did so within 2 s. The longest plan had 356 million steps.
- 1,800 scenes, with `--anyhow` too where the search took from 0.05 to 2 s. No quick answer changed,
  and no rougher plan had over twice the search's scaffolding.
- 1,500 scenes and starts without `--anyhow`, against a build of 151e70e, from before the ticket.
  Apart from 29 that ran out of time, the output and exit codes were the same, and the total time was
  within 1%.
- A scene or a start that comes slowly through a pipe, /dev/stdin, /dev/zero, repeated options, the
  largest limits, a closed standard input, and a closed or full standard error.
