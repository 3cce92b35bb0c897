# climb

Plans how a small robot builds a block structure that it also has to climb, with temporary ramps
that it takes away again.

## Running it
`stet build` makes the program, tmp/main. It reads a scene from a file or from standard input.

```
$ echo 'S . 2' | tmp/main
fetch
walk 1,0
place 2,0
walk 0,0
fetch
place 1,0
fetch
walk 1,0
place 2,0
walk 0,0
remove 1,0
return
checked: blocks 2, scaffolding 1, steps walked 4, states 5
```

A scene has a line for each row, and a word for each column: its finished height, `.` for bare
ground, or `S` for the supply point. A `#` begins a comment.

```
$ tmp/main examples/castle.txt > plan.txt
checked: blocks 72, scaffolding 31, steps walked 1,440, states 340
```

In a plan, `x,y` counts from 0 at the top left. `fetch` and `return` take a block from the supply
point and put one back. The last line above is a summary, which goes to standard error.

| Exit code | Meaning |
|-|-|
| 0 | The plan was printed. |
| 1 | The scene can't be built. |
| 2 | The scene or the command line is wrong. |
| 3 | The search gave up when its states filled `--memory MB`, which is 1024 by default. |
| 4 | The plan couldn't be written. |

NOTES.md has the robot's rules, and what was decided where SPEC.md is silent.

## Time and memory
| Scene | States | Time | Peak memory |
|-|-|-|-|
| A town of 32 by 32, with 16 buildings | 46,081 | 0.02 s | 8 MB |
| A town of 40 by 40, with 25 buildings | 535,633 | 0.15 s | 24 MB |
| A hall of 32 by 32, with 64 pillars | 123,609 | 0.5 s | 18 MB |
| A castle of 64 by 64, whose plan has 1.9 million steps | 10,702 | 0.03 s | 13 MB |
| 4 by 4, with one tower of 16, which it gives up on under `--memory 128` | 3,355,443 | 0.9 s | 61 MB |
| 64 by 64, a staircase of 258,048 blocks | 258,049 | 0.5 s | 121 MB |
| 64 by 64, with one tower of 255 | 95,276 | 18 s | 63 MB |
| 4 by 4, with one tower of 200, which it gives up on | 22,369,621 | 8 s | 345 MB |

The first five are among the 18 scenes in test/load.sh, which take about 2 s in all. Those times are
from four shared cores with AVX-512. Only a long search of a site of up to 64 columns uses more than
one core.

The search can only call a scene impossible once it has tried every state. So a tower that's too
tall for its site usually ends with exit code 3, and that can take minutes. A smaller `--memory`
ends it sooner. That limit covers the search's states, and not its caches or the finished plan.

## What's proved, and what's tested
**Checked on every run.** Each plan is replayed on a bare site before it's printed. If the search
ever made a bad one, the program would stop with a panic, and print no plan.

**Proved,** in src/plan.stet. That check accepts a list of steps exactly when:
- the robot walks only to a neighboring column on the site, at most one level up or down;
- it places and removes blocks only on a neighboring column, from the proper height, and places
  none on the supply point;
- it carries one block at a time, and fetches and returns blocks only at the supply point;
- at the end, every column is as high as the scene says, and the robot is on the supply point with
  empty hands.

It's also proved that in such a plan no step of any kind moves the robot by more than a level, and
that no column is ever dug below the ground.

**Only tested.**
- Reading the scene, and printing the plan. A plain model of the robot follows printed plans.
- That the search finds a plan, and says "can't be built" only when there's none. It's compared
  with the model on every target up to 4 high, on sites of 5 by 1, 2 by 2 and 3 by 2.
- That the caches and the other shortcuts change no answer. Plans, sketches and numbers of states are
  compared with a plain planner's (src/plain.tests), and the plans for test/load.sh with checksums.
- The bitboards, the stored states and the moves between states, each against a plain version.
- That 64 MB has room for two million states of a small scene.

## How it works
src/search.stet takes the finished structure down, best first, one placement or removal at a time.
src/frontier.stet says which state is next. src/route.stet puts the walking back in, and
src/plan.stet checks the result. There are two searches, which take the same path:

- **On a site of more than 64 columns** (src/large_search.stet), src/terrain.stet keeps bitboards of
  the heights and slopes, and src/site.stet floods them to find where the robot can walk. A state is
  stored only as the job that leads to it (src/tree.stet).
- **On a smaller site** (src/small_search.stet), each bitboard is one word (src/word_site.stet), and a
  state is its packed heights (src/keys.stet, src/store.stet). src/lookahead.stet works out the next
  states' results on all cores.

src/ramps.stet steers both, by sketching the ramps that a state still needs. Each stage of a sketch
(src/stage.stet) picks one ramp by a beam search (src/beam.stet), and tries it out (src/trial.stet).
Those note which heights they relied on, so that the answer can be cached for every terrain in the
same range (src/memos.stet, src/envelope.stet). A change to how ramps are chosen has to be made in
that evidence too, and in src/quick_sketch.stet and src/plain.tests.
