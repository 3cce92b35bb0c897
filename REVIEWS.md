# Reviews

## 2027-01-09, of commit 8b19480

### Bug: it gives up on a lone tower whose mirror image it plans at once
```
. . . . . . . . . . . . . . . . . . . .
S . . 23 . . . . . . . . . . . . . . . .
```

**The right answer** is a plan, in a moment. With the two rows swapped, the program prints one in
0.01 s, after 692 states, with 253 blocks of scaffolding. I swapped that plan's rows back, and a
separate checker accepted it for the scene above.

**What it did.** It exits with 3 after 6 s: `gave up after 19,173,962 states: try more --memory, or
more bare ground for ramps`. So does `--anyhow`, and so does taking the tower down with `--from`.
The advice doesn't help. The ground is enough, and with `--memory 8192 --seconds 90` it runs out of
time after 138 million states and 2.5 GB.

Exit code 3 is allowed, and no rule of the robot's is broken. I count it because it's minutes of
work, with no plan, where a hundredth of a second would do.

More of the same, each of which is planned within 0.2 s when it's drawn upside down:
- In that scene, a tower of 17 takes 380 states, and one of 18 takes 19 million states and 9.5 s.
  Towers of 20 to 22 get no plan, even with `--anyhow`.
- These get no plan, with or without `--anyhow`:

  | Width by rows | Supply point | Tower |
  |-|-|-|
  | 16 by 2 | 10,0 | 19 at 11,1 |
  | 64 by 2 | 60,1 | 56 at 37,1 |
  | 20 by 3 | 17,2 | 35 at 16,2 |
  | 5 by 7 | 0,0 | 31 at 1,1 |

### For the owner to decide
README.md or NOTES.md already names each of these gaps.

1. **Should `--anyhow` give the rougher plan when time runs out, as the ticket says?** Today it
   doesn't. Take 64 by 64, with the supply point at 0,0 and a pillar of 7 wherever x and y are both
   odd. `--from` takes it down in 0.5 s under `--seconds 1`. `--anyhow --seconds 1` exited with 3 in
   four runs of four, and needs about 1.6 s. The other side of that choice is that a scene which the
   search answers in 0.5 s can get the rougher plan, even with time to spare.
2. **Should `--memory` cover the finished plan?** The ticket's hall with pillars of 100, under
   `--anyhow --memory 64`, took 781 MB for its 263 million steps. With pillars of 40, `--memory 16`
   took 134 MB. Nothing warns of it, so a run on a small machine could run out of memory.

### What I tried, and found nothing wrong with
Every plan and summary in the first four was replayed by a checker of my own.

- 8,000 small scenes and starts, some among rocks on sites of up to 64 by 64. A separate model of the
  robot agreed with 4,562 refusals, and was too slow for the other 78. None gave up.
- 1,400 scenes of up to 64 by 64, each put up, taken down, and put up with `--anyhow`. The answers
  never contradicted each other. `--anyhow` put up all that `--from` took down within a second, and
  changed no answer that took under half a second.
- 2,000 starts with a known way to their scene, which all got a plan, and 2,000 changed scenes in both
  directions.
- 450 scenes with `--anyhow` and 1 or 2 MB of `--memory`, on one core and on four.
- The time limit with gigabytes of states, and while ways from a start are being compared.
- Odd text and files: a byte order mark, tabs, lone CRs, bad UTF-8, signs and huge numbers, 1 MB and a
  byte more, a link, a folder, the same file twice, a plan as input, and a full or closed output.
