# climb

Plans how a small robot builds a block structure that it also has to climb, with temporary ramps
that it takes away again.

## Running it
`stet build` makes the program, tmp/main. It reads a scene from a file or from standard input.

```
$ echo 'S . 2' | tmp/main
fetch
walk 1,0
place 2,0
walk 0,0
fetch
place 1,0
fetch
walk 1,0
place 2,0
walk 0,0
remove 1,0
return
checked: blocks 2, scaffolding 1, steps walked 4, states 5
```

A scene has a line for each row, and a word for each column: its finished height, `.` for bare
ground, or `S` for the supply point. A `#` begins a comment. Lines end with LF or CR LF. The
whole text can have up to 1 MB, which is 1,048,576 bytes, comments included.

```
$ tmp/main examples/castle.txt > plan.txt
checked: blocks 72, scaffolding 31, steps walked 1,440, states 340
```

In a plan, `x,y` counts from 0 at the top left. `fetch` and `return` take a block from the supply
point and put one back. The last line above is a summary, which goes to standard error.

`--from START` begins on a site that isn't bare. START is drawn like a scene, with the same rows,
columns and supply point, and has its own limit of 1 MB. It may be `-` for standard input, if the
scene is in a file. What's in both drawings is *kept*: no column is ever lower than the lesser of
its two heights. The robot may walk on kept blocks, and put scaffolding on them.

```
$ echo 'S 1 1' > start.txt
$ echo 'S . 2' | tmp/main --from start.txt
fetch
walk 1,0
place 2,0
walk 0,0
remove 1,0
return
checked: blocks 1, cleared 1, scaffolding 0, steps walked 2, states 3
```

Blocks is the total by which columns end higher, cleared is the total by which they end lower, and
scaffolding is the number of placements beyond blocks.

`--anyhow` settles for a rougher plan, which usually has more scaffolding, if the search of a bare
site isn't quick. The search gets a fixed amount of work, about half a second's. If it hasn't
answered by then, or fills `--memory` first, the structure is taken down as `--from` would, and the
plan is that in reverse. If that gets stuck, the search starts again with the time that's left.
With a start that isn't bare, the option changes nothing.

The work is counted and not timed, so more `--seconds` never brings a different plan. To get the
search's own plan for a slow scene, leave `--anyhow` out. The option has two limits:

- Running out of time doesn't bring the rougher plan. If time is up before that's found, the run
  exits with 3.
- With no rougher plan, a run takes about half a second to a second longer than without the option.
  So near the limit of `--seconds`, it can lose an answer that it would otherwise get.

| Exit code | Meaning |
|-|-|
| 0 | The plan was printed. |
| 1 | The scene can't be built, or can't be from that start. |
| 2 | The scene, the start or the command line is wrong. |
| 3 | The search gave up when it had taken `--seconds N`, which is 60 by default, when its states filled `--memory MB`, which is 1024 by default, or when only scaffolding above 255 blocks was left to try. |
| 4 | The plan couldn't be written. |

NOTES.md has the robot's rules, and what was decided where SPEC.md is silent.

## Mirror images and spare ground
A search can lose its way in a scene that's easy when it's drawn differently. So a scene that isn't
quick is also tried in these *views*, each for about a tenth of a second's work:

1. **Trimmed** to the smallest rectangle that has the supply point and every block of the scene and
   the start.
2. Trimmed to that rectangle and one more row or column on each side, where the site has one.
3. The whole site, **turned or mirrored** in each of the seven other ways.

The first view with a plan supplies it, in the x,y of your drawing, and it's checked against your own
scene and start. No view can refuse a scene. If none has a plan, the search goes on where it was.

So a scene that's planned in about a tenth of a second one way round gets a plan every way round,
usually in one to three seconds. That goes for `--anyhow` and `--from` too.

**The limit of trimming** is that only those two rectangles are tried. If either is planned in about a
tenth of a second, you get a plan however much ground is beyond it. Spare ground can still lose a plan
if it's inside the rectangle, as when the supply point or a rock is far away, or if the plan needs a
different margin. For example, this is planned at once when the 1 grows to 4, but not with 8 bare
columns on its left. It needs the row below, and is slow with a column on the left as well.

```
4 4 1 S
. . . .
```

The views come after about a second's work, or two with `--anyhow` or on the largest sites, so quick
answers and most large towns never meet them. If `--memory` fills sooner, they come then. When none
has a plan, they add about a second, or two with very tall towers. On one core, a site of up to 64
columns takes about twice as long over all of this.

## Time and memory
| Scene | States | Time | Peak memory |
|-|-|-|-|
| A town of 32 by 32, with 16 buildings | 46,081 | 0.02 s | 8 MB |
| A town of 40 by 40, with 25 buildings | 535,633 | 0.15 s | 24 MB |
| A town of 64 by 64, with 64 buildings | 7,947,514 | 2 s | 144 MB |
| A hall of 32 by 32, with 64 pillars | 123,609 | 0.5 s | 18 MB |
| A castle of 64 by 64, whose plan has 1.9 million steps | 10,702 | 0.03 s | 13 MB |
| 4 by 4, with one tower of 16, which it gives up on under `--memory 128` | 3,355,443 | 1.4 s | 61 MB |
| 64 by 64, a staircase of 258,048 blocks | 258,049 | 0.5 s | 121 MB |
| 64 by 64, with one tower of 255 | 95,276 | 19 s | 63 MB |
| 4 by 4, with one tower of 200, which it gives up on | 22,369,621 | 9 s | 345 MB |
| 64 by 64, that castle put up on rolling hills, or taken down again | 6,095 | 0.02 s | 6 MB |
| 64 by 64, that castle from half way through its plan | 3,092 | 0.02 s | 7 MB |
| 64 by 64, a town with rocks, where three buildings change | 742 | 0.01 s | 3 MB |
| 64 by 64, that staircase taken down | 258,049 | 0.4 s | 118 MB |
| A hall of 64 by 64, with 256 pillars, under `--anyhow` | 9,217 | 0.5 s | 25 MB |
| Rough ground of 64 by 64, under `--anyhow` | 13,236 | 0.5 s | 31 MB |
| 20 by 2, with a tower of 23 that's planned upside down | 692 | 1.2 s | 98 MB |

The first six are among the 20 scenes in test/load.sh, which take under 10 s in all. The four from a
start are in test/from.sh, the next two are in test/anyhow.sh, and the last is in test/views.sh. Those
times are from four shared cores with AVX-512. Only a long search of a site of up to 64 columns uses
more than one core.

The search can only call a scene impossible once it has tried every state. So a tower that's too
tall for its site usually ends with exit code 3, when time or memory runs out. From a start, a scene
is usually refused at once if kept blocks leave the robot no way to get at some column, such as one
in a walled yard or the last in a hollow.

`--seconds` is from 1 to 86400. It's time on the clock from when the scene and any start have been
read, and the search gives up within about two seconds after that. It doesn't cover checking and
printing a plan that has been found.

`--memory` covers the search's states, and not its caches or the finished plan. The plan takes about
3 bytes for each step walked, so one of 260 million steps needs about 780 MB more, whatever `--memory`
is.

Both limits are on the whole run, with any rougher plan and the views. The views get the memory that
the waiting search leaves. If that's less than half, they wait until that search has ended.

## What's proved, and what's tested
**Checked on every run.** Each plan is replayed from its start before it's printed. If the search
ever made a bad one, the program would stop with a panic, and print no plan.

**Proved: the plan that you're shown builds the scene that you wrote.** Given a valid command line
that doesn't ask for help, a run that exits with 0 has printed one checked plan and nothing else,
for the scene that its input draws, and from the start that `--from` draws, or else from bare
ground. It exits with 1 just when it refuses the scene. A run that refuses a scene or gives up
prints no plan (src/main.stet). The reader accepts just the texts that draw a scene, and gives each
column the height that's written for it (src/scene.stet). The printer writes each step in order,
with its own verb and x,y (src/report.stet). The check, in src/plan.stet, accepts a list of steps
exactly when:
- the robot walks only to a neighboring column on the site, at most one level up or down;
- it places and removes blocks only on a neighboring column, from the proper height, and places
  none on the supply point;
- it removes no kept block;
- it carries one block at a time, and fetches and returns blocks only at the supply point;
- at the end, every column is as high as the scene says, and the robot is on the supply point with
  empty hands.

It's also proved that in such a plan no step of any kind moves the robot by more than a level, and
that no column is ever dug below the ground, or below the lesser of its start and finished heights.

**Proved: a file that's too large isn't read to its end.** There's at most one read, or two with
`--from`, and each stops just past 1 MB. You never get a plan for just the first part of a file
(src/main.stet).

**Proved: the clock can only make a run give up.** It starts once the scene and any start have been
read. The search looks at it now and then, and learns only whether more than `--seconds` have passed
(src/deadline.stet). If so, the run gives up: it prints no plan, and doesn't say that the scene can't
be built. Time is blamed only then. Once the search has settled on a way, time no longer counts
(src/main.stet, src/planner.stet). But from a start, time can still run out while ways that it has
found are being compared. That it looks at the clock often enough is only tested.

**Proved: a rougher plan is only a fallback.** It's sought only with `--anyhow`, on a bare site, and
the usual search's answer stands unless that stopped for lack of work or memory. If there's no rougher
plan, and time doesn't run out, you get the usual search's answer (src/main.stet, src/anyhow.stet).
Either way, a view's plan may come first. That the search gets its full share of work and memory, and
that the views come only after theirs, is only tested. All that's said above of a plan holds for a
rougher one, and for one from a view.

**Proved: the search keeps millions of states.** On any site, it doesn't give up for lack of memory
until it has at least 3,000 states for each megabyte of `--memory`, or three million by default
(src/planner.stet). That they really fit in those megabytes is only measured by hand.

**Proved: a scene that's refused without a search has no plan.** That happens only from a start,
when kept blocks rule the scene out (src/reach.stet). Which scenes it catches is only tested.

**Proved in parts: any other "can't be built".** Each of these is proved, but no proof joins them
up. So the rule as a whole, that a scene is refused only if it has no plan, is only tested.

| What's proved | Where, in src/ |
|-|-|
| Whatever can be built can be taken back to its start by the same rules, so it's enough to search backward. | plan |
| A flood of the robot's walks finds all the ground that it can walk to, and adds no other. One that's only looking for the supply point may stop there. | word_site, board, terrain |
| A state's choices have every placement and removal that the robot could walk to, unless they report that a placement was too high for the search. Only removals of kept blocks are then left out. | word_site, site, board |
| A small site's key unpacks to the heights and the robot that were packed, so different states have different keys. That supposes that packing is told the column's true height, and that the result fits. | keys |
| The stores lose and change no state, and turn one away only if they already have it. A call that runs out of time may lose them, but that ends the search. | store, tree |
| A search runs out of states only when every one that it stored has been queued, and then closed. | queue, frontier, both searches |
| A scene that isn't ruled out as above is refused only after a search of that scene, on its whole site, ran out of states, and reported no placement as too high. From a start that isn't bare, the search may begin at either end. | main, search, detour |

**Not proved: that you get a plan.** The search may give up on a scene that can be built, such as the
one under the limit of trimming. Nor do the proofs rule out a panic, or a search that never ends.

**Only tested.**
- That a small scene gets a plan if it has one. The planner is compared with a plain model of the
  robot on every target up to 4 high, on sites of 5 by 1, 2 by 2 and 3 by 2, and on a walled yard in
  13 by 5.
  Walled yards in sites of up to 64 by 64 are refused after just as many states as the model has.
  From a start, it's compared on every pair of drawings up to 3 high on 4 by 1 and 2 by 2, and on
  drawn pairs on 3 by 2, also among rocks in larger sites.
- That a takedown finds a way, how little scaffolding it takes, and that the full-size starts in
  test/from.sh take under five seconds.
- That `--anyhow` finds a rougher plan where a takedown clears the scene, and that quick scenes keep
  their answers (test/anyhow.sh). How long the fixed work takes is only measured by hand. Of 556
  drawn scenes, 153 got a rougher plan, and for those it was mostly 0.3 to 0.9 s, and 1.3 s at worst.
  Those that the search answers within a third of a second all kept their answers.
- That turning, mirroring or spare ground doesn't lose a plan. Drawn towers on tight sites are planned
  in all eight orientations, and drawn changes with ground on each side (src/planner.tests). The scenes
  in test/views.sh take under five seconds. That a view's way fits your drawing is checked on every
  run. How long the views take, and that they keep within `--memory`, is only measured by hand.
- What joins the parts above: that a search starts from the finished structure, expands the state
  that it stored, stores every choice's result before it closes that state, works out where each
  leaves the robot, reports every placement that was too high, and knows the start. Those are
  compared with the model, and with a plain planner (src/plain.tests), whose long searches end in
  plans, refusals and giving up.
- That a search which met its height limit is run again with a higher one. On sites of up to 64 by
  64, it then has just as many states as the model.
- That the caches and the other shortcuts change no answer, and that no state is stored twice. Plans,
  sketches and numbers of states are compared with the plain planner's, and the plans for
  test/load.sh with checksums.
- That the answer is the same with `STET_CORES` at 1, 2, 3, 4 and 8 (test/cores.sh).
- That the plan is the same however slow the clock says that the machine is, with time running out
  at points all through a search, in a further try, and in the views (src/deadline.tests).
- That giving up comes within two seconds of the limit, on crowded sites of each size (test/time.sh).
  With gigabytes of states, that's only measured by hand.
- The other exit codes, the summary, and the messages, including the one that says no plan keeps
  every column within 255 blocks.
- That each input comes from the file that's named.
- That 64 MB has room for two million states of a small scene.

src/ground.stet has the terms that the claims about walking use, and src/proofs/ has the lemmas.

## How it works
src/search.stet takes the finished structure down, best first, one placement or removal at a time.
src/frontier.stet says which state is next. src/route.stet puts the walking back in, and
src/plan.stet checks the result. There are two searches, which take the same path:

- **On a site of more than 64 columns** (src/large_search.stet), src/terrain.stet keeps bitboards of
  the heights and slopes, and src/site.stet floods them to find where the robot can walk. A state is
  stored only as the job that leads to it (src/tree.stet).
- **On a smaller site** (src/small_search.stet), each bitboard is one word (src/word_site.stet), and a
  state is its packed heights (src/keys.stet, src/store.stet). src/lookahead.stet works out the next
  states' results on all cores.

src/ramps.stet steers both, by sketching the ramps that a state still needs. Each stage of a sketch
(src/stage.stet) picks one ramp by a beam search (src/beam.stet), and tries it out (src/trial.stet).
Those note which heights they relied on, so that the answer can be cached for every terrain in the
same range (src/memos.stet, src/envelope.stet). A change to how ramps are chosen has to be made in
that evidence too, and in src/quick_sketch.stet and src/plain.tests.

From a start that isn't bare, it tries these in turn. All but the first are in src/from_start.stet.

1. src/reach.stet bounds the heights that each column could ever have, which may rule the scene out.
2. src/takedown.stet takes a structure down in one pass, with ramps from src/ramp_path.stet. Two
   takedowns make a plan: from each drawing down to the kept blocks, or from both together down to
   each. The one with less scaffolding is used.
3. If they get stuck, or the site is small, it searches briefly from each end.
4. If there's still no way, it searches for one down to the kept blocks, and last of all for one
   between the drawings.

With `--anyhow`, src/anyhow.stet gives the search a budget (src/budget.stet), and then tries a
takedown, a brief search from bare ground, and the whole search. The budget is charged for states,
turns and the parts of each sketch, at rates that were fitted to their times. A change to those rates,
or to the caches, can move a scene from one plan to the other.

src/meter.stet adds up the work of all those steps. At a fixed total, the step that's running calls
src/detour.stet from where it is, and that tries each of src/view.stet's views by the same steps, with
a meter that stops them. So a search may run inside another, and the outer one loses no work.

Work that can take more than a few milliseconds has to look at src/deadline.stet as it goes. Both
searches do between states, and so do a large site's sketches, a small site's batches, a store
that's making room, and the first two steps above.
