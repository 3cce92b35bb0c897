# climb

climb plans how a small robot builds a structure of blocks that it also has to climb. You draw the
finished structure, which is called a *scene*. It prints the robot's steps, including those that put
up temporary ramps, or *scaffolding*, and take them away again.

## What the robot may do
The site is a grid of columns of blocks, and one bare column is the *supply point*. Two columns are
neighbors if they share a side.

- The robot walks to a neighboring column that's at most one block higher or lower than its own.
- It carries one block at a time, and fetches and returns blocks only at the supply point.
- It places a block on a neighbor that's as high as the column it stands on, and removes one from a
  neighbor that's one higher. It never places one on the supply point.
- It starts and ends on the supply point with empty hands. By the end, every column is exactly as
  high as the scene says.

## Planning a scene
`stet build` makes the program, tmp/main. This scene has the supply point, a bare column, and a
tower of two:

```
$ echo 'S . 2' | tmp/main
fetch
walk 1,0
place 2,0
walk 0,0
fetch
place 1,0
fetch
walk 1,0
place 2,0
walk 0,0
remove 1,0
return
checked: blocks 2, scaffolding 1, steps walked 4, states 5
```

The robot places the tower's first block, puts a step beside it, climbs that to place the second,
and takes the step back. Each `x,y` is a column, counted from 0 at the top left, and a `walk` lists
every column on the way. The last line is a summary, which goes to standard error. Its *states* are
the arrangements of blocks and robot that the search found.

A scene has a line for each row, and a word for each column. The word is the column's finished
height, `.` for bare ground, or `S` for the supply point. A `#` begins a comment, and lines end with
LF or CR LF. A scene can have up to 64 rows of 64 columns, each up to 255 high, and its text can
have up to 1 MB, which is 1,048,576 bytes with the comments. It can also come from a file:

```
$ tmp/main examples/castle.txt > plan.txt
checked: blocks 72, scaffolding 31, steps walked 1,440, states 340
```

| Exit code | Meaning |
|-|-|
| 0 | The plan was printed. |
| 1 | The scene can't be built, or can't be from that start. |
| 2 | The scene, the start or the command line is wrong. |
| 3 | The search gave up, because it ran out of time or memory, or because only scaffolding above 255 blocks was left to try. |
| 4 | The plan couldn't be written. |

A plan isn't always the shortest. The search prefers little scaffolding, and doesn't count the
walking. A rare cramped scene gets a very wasteful plan: one of 5 by 6, with 83 blocks, gets 74,298
blocks of scaffolding.

## Options
### Starting from a site that isn't bare
`--from START` gives the heights when the robot begins. START is drawn like a scene, with the same
rows, columns and supply point, and has its own limit of 1 MB. It may be `-` for standard input, if
the scene is in a file.

The blocks that are in both drawings are *kept*, so no column is ever lower than the lesser of its
two heights. The robot may walk on kept blocks, and put scaffolding on them.

```
$ echo 'S 1 1' > start.txt
$ echo 'S . 2' | tmp/main --from start.txt
fetch
walk 1,0
place 2,0
walk 0,0
remove 1,0
return
checked: blocks 1, cleared 1, scaffolding 0, steps walked 2, states 3
```

In the summary, blocks is the total by which columns end higher, cleared is the total by which they
end lower, and scaffolding is the number of placements beyond blocks.

### Limiting time and memory
`--seconds N` is from 1 to 86400, and is 60 by default. It's time on the clock from when the scene
and any start have been read. The search gives up no sooner than that, and within about two seconds
after it. A plan that has been found is checked and printed whole, however long that takes. From a
start, it counts as found only once the quick ways have all been compared.

`--memory MB` is from 1 to 65536, and is 1024 by default. It covers the search's states, and not its
caches or the finished plan. A plan takes about 3 bytes for each step walked, so one of 260 million
steps needs about 780 MB more.

Both limits are on the whole run. If the search fills its memory, and time then runs out while other
ways are being tried, the message is still about memory.

The search can call a scene impossible only once it has tried every state. So a tower that's too
tall for its site usually ends with exit code 3, and not 1. From a start, a scene is usually refused
at once if kept blocks leave no way to get at some column, such as one in a walled yard or the last
in a hollow.

### Settling for a rougher plan
With `--anyhow`, the search of a bare site gets a fixed amount of work, about half a second's. If it
hasn't answered by then, or fills its memory first, the program plans how to take the structure
down, and gives you that in reverse. This *rougher plan* usually has more scaffolding. If there's
none, the search starts again in the time that's left, unless it had filled its memory. No rougher
plan is sought from a start that isn't bare.

The work is counted and not timed, so more `--seconds` never brings a different plan. To get the
search's own plan for a slow scene, leave `--anyhow` out. The option has two limits:

- Running out of time doesn't bring the rougher plan. If time is up before that's found, the run
  exits with 3.
- With no rougher plan, a run takes about half a second to a second longer than without the option.
  So near the limit of `--seconds`, it can lose an answer that it would otherwise get.

## What's proved, and what's only tested
### Proved
- **A plan that you're shown builds the scene that you wrote.** Unless you ask for help, a run that
  exits with 0 has printed one plan and nothing else. That plan goes from your start to your scene
  by the rules above, and removes no kept block. This holds because every plan is replayed by a
  proved check before it's printed, so a bad one would stop the program with a panic.
- **The answer is about your whole input.** The reader accepts just the texts that draw a scene, and
  gives each column the height that's written for it. It stops just past 1 MB, and never plans for
  the first part of a file.
- **A run that refuses a scene or gives up prints no plan.** Given a valid command line, it exits
  with 1 just when it refuses the scene.
- **A scene that's refused without a search has no plan.** That happens only from a start.
- **The clock can only make a run give up.** It never makes one say that a scene can't be built.
  Time is blamed just when it ran out, unless a search of your scene had filled its memory first.
- **The search keeps millions of states.** It doesn't give up for lack of memory until it has at
  least 3,000 for each megabyte, or three million by default.
- **A rougher plan is only a fallback.** It's sought only with `--anyhow`, on a bare site, and the
  search's answer stands unless that stopped for lack of work or memory. If there's no rougher plan
  and time doesn't run out, you get the search's answer. Either way, a plan from one of the views
  below may come first.

The claims are in src/main.stet, and in the modules plan, scene, report, reach, planner and tries.

### Only tested
- **That a scene which the search refuses has no plan.** It's proved that such a refusal comes from
  a search of your whole scene, from one end or the other, that ran out of states and reported no
  placement as too high. The floods, the choices of work, the keys, the stores and the queues each
  have proved claims too, but no proof joins them up. Instead, refusals and their numbers of states
  are compared with a plain model of the robot, on tiny sites and on walled yards in sites of up to
  64 by 64.
- **That you get a plan.** The search may give up on a scene that can be built, and the proofs don't
  rule out a panic or a search that never ends. Tiny scenes and starts get a plan just when the
  model has one. Larger ones are tried by example, with each option, every way round and with spare
  ground.
- **That the caches, the number of cores and the speed of the machine change no answer.** Plans and
  numbers of states are compared with those of a plain planner, with checksums, on up to 8 cores,
  and with time running out at points all through a search.
- **That the limits and the tries work as described.** Tests check that giving up comes within two
  seconds, that each try gets its share of work and memory in turn, how much scaffolding a takedown
  uses, and which scenes are refused at once.
- **The rest of the command.** That means the other exit codes, the summary, the messages, and that
  each input comes from the file that's named.

Some things are only measured by hand: that the states and the views really fit in `--memory`, that
giving up is prompt with gigabytes of states, and how long the fixed amounts of work take. Of 153
drawn scenes that got a rougher plan, most took 0.3 to 0.9 s, and the slowest 1.3 s.

## Mirror images and spare ground
A search can lose its way in a scene that's easy when it's drawn differently. So a scene that isn't
quick is also tried in these *views*, each for about a tenth of a second's work:

1. It's trimmed to the smallest rectangle that has the supply point and every block of the scene and
   the start.
2. It's trimmed to that rectangle and one more row or column on each side, where the site has one.
3. The whole site is turned or mirrored in each of the seven other ways.

The first view with a plan supplies it, in the x,y of your drawing. No view can refuse a scene, and
if none has a plan, the search goes on where it was. So a scene that's planned in about a tenth of a
second one way round gets a plan every way round, usually in one to three seconds. If either
rectangle is planned that quickly, you get a plan however much ground is beyond it. Both go for
`--anyhow` and `--from` too.

The views come after about a second's work, or two on the largest sites, so quick answers and most
large towns never meet them. With `--anyhow`, even from a start, they come after two and each gets a
little more work. If memory fills sooner, they come then, however soon that is. They get the memory
that the waiting search leaves, and if that's less than half, they wait until it has ended. When
none has a plan, they add about a second, or two with very tall towers. On one core, a site of up to
64 columns takes about twice as long over all of this.

Only those two rectangles are tried. So spare ground can still lose a plan if it's inside them, as
when the supply point or a rock is far away, or if the plan needs a different margin. For example,
this is planned at once when the 1 grows to 4, but not with 8 bare columns on its left. It needs the
row below, and is slow with a column on the left as well.

```
4 4 1 S
. . . .
```

## How long it takes
| Scene | States | Time | Peak memory |
|-|-|-|-|
| A town of 32 by 32, with 16 buildings | 46,081 | 0.02 s | 8 MB |
| A town of 40 by 40, with 25 buildings | 535,633 | 0.15 s | 24 MB |
| A town of 64 by 64, with 64 buildings | 7,947,514 | 2 s | 144 MB |
| A hall of 32 by 32, with 64 pillars | 123,609 | 0.5 s | 18 MB |
| A castle of 64 by 64, whose plan has 1.9 million steps | 10,702 | 0.03 s | 13 MB |
| 4 by 4, with one tower of 16, which it gives up on under `--memory 128` | 3,355,443 | 1.4 s | 61 MB |
| 64 by 64, a staircase of 258,048 blocks | 258,049 | 0.5 s | 121 MB |
| 64 by 64, with one tower of 255 | 95,276 | 19 s | 63 MB |
| 4 by 4, with one tower of 200, which it gives up on | 22,369,621 | 9 s | 345 MB |
| 64 by 64, that castle put up on rolling hills, or taken down again | 6,095 | 0.02 s | 6 MB |
| 64 by 64, that castle from half way through its plan | 3,092 | 0.02 s | 7 MB |
| 64 by 64, a town with rocks, where three buildings change | 742 | 0.01 s | 3 MB |
| 64 by 64, that staircase taken down | 258,049 | 0.4 s | 118 MB |
| A hall of 64 by 64, with 256 pillars, under `--anyhow` | 9,217 | 0.5 s | 25 MB |
| Rough ground of 64 by 64, under `--anyhow` | 13,236 | 0.5 s | 31 MB |
| 20 by 2, with a tower of 23 that's planned upside down | 692 | 1.2 s | 98 MB |

These times are from four shared cores with AVX-512. Only a long search of a site of up to 64
columns uses more than one core. The first six scenes are among the 20 in test/load.sh, which take
under 10 s in all. The four from a start are in test/from.sh, the next two are in test/anyhow.sh,
and the last is in test/views.sh.

## Finding your way in the code
NOTES.md has the rules that must always hold, and the finer ones that this page leaves out.

Start at src/tries.stet, which says what's tried for a scene, in what order, and how each try can
end. A try finds *jobs*, which are placements and removals. src/route.stet then puts the walking
back in, and src/plan.stet checks the result. A try is made of two kinds of step:

- A **takedown** (src/takedown.stet) takes a structure down in one pass, with ramps from
  src/ramp_path.stet. It's quick, but can get stuck. src/ways.stet joins two of them into a way from
  a start.
- A **search** (src/search.stet) takes the finished structure down best first, one job at a time,
  and src/frontier.stet says which state is next.

There are two searches, which take the same path. On a site of more than 64 columns
(src/large_search.stet), src/site.stet floods the bitboards of src/terrain.stet to find where the
robot can walk, and a state is stored only as the job that leads to it (src/tree.stet). On a smaller
site (src/small_search.stet), each bitboard is one word (src/word_site.stet), a state is its packed
heights (src/keys.stet, src/store.stet), and src/lookahead.stet works ahead on all cores.

src/ramps.stet steers both, by sketching the ramps that a state still needs. Each stage of a sketch
(src/stage.stet) picks one ramp by a beam search (src/beam.stet), and tries it out (src/trial.stet).
Those note which heights they relied on, so that the answer can be cached for every terrain in the
same range (src/memos.stet, src/envelope.stet). A change to how ramps are chosen has to be made in
that evidence too, and in src/quick_sketch.stet and src/plain.tests.

Each step holds a monitor (src/monitor.stet), which has the deadline and counts the work
(src/meter.stet). Work that can take more than a few milliseconds has to look at that deadline as it
goes. At a fixed count, the monitor tries the views from inside the step (src/detour.stet), so one
search may run inside another. The counts choose between plans, and src/counts.tests pins them.

The robot's model is src/model.tests, and the plain planner is src/plain.tests. They're kept apart
from the code that they check, as are the terms that the claims use, such as those in
src/ground.stet. The lemmas are in src/proofs/.
