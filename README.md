# Is more random testing worthwhile?

This is a TCP server for a team that runs random tests all night, and wants to know when to stop.
Workers report the **checkpoints** that each test reached, which are named places in the program under
test. For each **build** of that program, the server answers four questions:

- How much remains undiscovered?
- Which settings of the test generator still find new ground?
- Which few seeds reach everything seen so far, and so are worth rerunning daily?
- When those are rerun on the next build, what does it no longer reach?

## Run it

Build the server and start it. It keeps running, so it needs a terminal of its own.

    stet build
    tmp/main --listen 127.0.0.1:7000 --data data

Once it says that it's listening, run this in bash in a second terminal. It sends a list of six
checkpoints and five reports, and then asks the first three questions.

    printf '%s\n' parse resize overflow retry timeout rollback > checkpoints.txt
    list=$(sha256sum < checkpoints.txt | cut -c 1-64)
    exec 3<> /dev/tcp/127.0.0.1/7000
    cat >&3 << END
    LIST nightly 6
    $(cat checkpoints.txt)
    RUN nightly $list 1 10 size=small 0
    RUN nightly $list 2 10 size=small 0 1
    RUN nightly $list 1 40 size=large,faults=on 0 1 2
    RUN nightly $list 1 40 faults=on,size=large 0 1 2
    RUN nightly $list 2 40 faults=on,size=large 0 3
    ESTIMATE nightly
    SETTINGS nightly
    SEEDS nightly
    END
    head -n 13 <&3 | tail -n 12

Each RUN gives a seed, a cost, the settings, and the positions in the list that the test reached. A
**run** is one seed with one choice of settings. Its first report is **fresh**, and counts as evidence.
Any later one is a **repeat**, and doesn't. So with a new data folder, the example prints:

    OK fresh
    OK fresh
    OK fresh
    OK repeat
    OK fresh
    OK listed=6 reached=4 runs=4 cost=100 once=2 new_per_run=0.5 cost_per_new=50 twice=1 undiscovered=2 more_runs=4 expected_new=1.264
    OK 2
    settings=faults=on,size=large runs=2 cost=80 once=2 new_per_run=1 cost_per_new=40
    settings=size=small runs=2 cost=20 once=0 new_per_run=0 cost_per_new=unknown
    OK 2
    seed=1 settings=faults=on,size=large cost=40 varies=false only=resize
    seed=2 settings=faults=on,size=large cost=40 varies=false only=retry

That says that four more runs are likely to discover about one more checkpoint, that the large settings
are the ones still finding any, and that two seeds reach all four checkpoints seen.

**Anyone who can connect may do anything, including DROP.** On a shared network, set
`TOKENS=name:token,…` and pass `--require-token`. Each connection then has to begin with
`AUTH token`. The connection isn't encrypted.

Data from earlier releases opens as it is, but they can't open it again afterward.

## Terms

- SEEDS lists the **kept** runs, which are the ones to rerun daily. A **rerun** is any later running of
  one, on the same build or the next.
- A run is **sure of** a checkpoint if every one of its reports reached it. A report on a list that
  doesn't name the checkpoint didn't reach it. A run **varies**, or is flaky, if its reports disagree.
- A run **counts for** the checkpoints that it's sure of. Where no run on the build is sure of one,
  every run that ever reached it counts for it.
- A build can **carry** the kept runs of an earlier one. Such a run's first report on the new build is
  **carried**, and not fresh. The checkpoints that it reached are then **known**, so they're no
  discovery for a fresh run.
- A **ceiling** is the most that you want a kept run to cost.

## The daily routine

1. Send the new build's list, as in `LIST tue n`.
2. Send `CARRY tue mon`, and wait for its `OK`, **before any rerun is reported**. A run that the build
   already has stays fresh evidence, and a rerun that's counted that way inflates the estimate.
3. Run what `DUE tue` lists, and report each with RUN. Its first report answers `OK carried`. Random
   runs can go on at the same time.
4. Once DUE is empty, read `MISSING tue`. Use `ESTIMATE tue` to decide when to stop the random runs.
5. To keep tomorrow's rerun quick, send `CEILING tue 4000`, and wait for its `OK` **before tomorrow's
   CARRY**. Any time after step 1 will do. A ceiling isn't carried, so send one for each day's build.
6. Tomorrow, send `CARRY wed tue`. That takes SEEDS as it is then, so a run that's still due, and a
   checkpoint that's still missing, aren't passed on.

A build may have several lists, whose checkpoints are matched by name. Its runs are pooled, and a new
list doesn't restart its estimate. So give changed code a new build name.

## The protocol

A request is a line of words. The reply is `OK …` or `ERR code explanation`, and a listing is `OK n`
followed by n lines. Requests may be sent ahead, as long as the client reads the replies as it goes.

| Request | Reply |
|-|-|
| `LIST build n`, then n lines of checkpoint names | The list's id, which is the SHA-256 of those lines, each ending in LF. A build's first list creates it |
| `RUN build list seed cost settings position…` | `OK fresh`, `OK carried` or `OK repeat`, once it's on disk. After `ERR no_build` or `ERR no_list`, send the list |
| `ESTIMATE build [more_runs]` | The figures below. `more_runs` defaults to as many runs again |
| `SETTINGS build` | Each choice of settings, starting with the cheapest discoveries |
| `SEEDS build` | The kept runs. `only` is a checkpoint that this run counts for and no other kept run does |
| `CEILING build cost` | `OK ceiling=n`, once it's on disk. A cost of `-` removes the ceiling, and answers `OK ceiling=-` |
| `CEILING build` | The same form of reply, and nothing changes |
| `RARE build` | The checkpoints that one to five fresh runs have reached and that aren't known, each with the first that did |
| `CARRY build earlier` | `OK carried=n`, once the n runs of `SEEDS earlier` are on disk as this build's to rerun |
| `DUE build` | The carried runs that have no report on this build, in the order that SEEDS had, with the earlier build's costs |
| `MISSING build` | The checkpoints that the earlier build had seen at the carry, and that no report on this one has reached |
| `BUILDS` | The builds' names |
| `DROP build` | `OK`. The build is forgotten, and its name can be used again |

A seed is an unsigned 64-bit number, and a cost is a whole number in any one unit, such as
milliseconds. A run's cost is that of its first report on the build. Settings are
`key=value,key=value` in any order, or `-` for none. Positions count from 0 in the list that the report
names. A checkpoint's name may have spaces, so it ends a reply's line.

### Errors

[src/refusal.stet](src/refusal.stet) lists every error. The server closes the connection after `down`,
`unknown`, `too_long` and `denied`, and after `busy` unless it answers a query, SEEDS or CARRY.

After `ERR down` or a lost connection, send the report again, since it can't count twice.

`ERR full` means that the server had no memory or disk for the request. Nothing has changed, and the
connection stays open, but sending it again won't help until there's room. **DROP old builds,** which
works on a full server, and then send it again. The memory comes back in seconds. Or restart the server
with a higher `STET_MEMORY`, or free some disk, if its log says that the disk is what's full.

## Reading an estimate

| Field | Meaning |
|-|-|
| `listed`, `reached` | The checkpoints that the build's lists name, and those that are known or that fresh reports reached |
| `runs`, `cost` | The number of fresh runs, and their total cost |
| `once`, `twice` | The checkpoints that aren't known and that exactly one fresh run reached, and exactly two |
| `new_per_run` | The Good-Turing estimate of what the next run will discover: `once / runs` |
| `cost_per_new` | What the next discovery is likely to cost: `cost / once` |
| `undiscovered` | How many more these tests can reach, by Chao's bound: `once² / (2 × twice)`, rounded up, with `twice` taken as at least 1. It's capped at `listed - reached` |
| `expected_new` | What `more_runs` will discover, starting at `new_per_run` and slowing as `undiscovered` is used up |

Stop when `expected_new` isn't worth what those runs cost. The figures assume independent runs with
the same mix of settings as so far. They're rough after only a few runs, `undiscovered` tends to be
low, and none of them can see what other settings would reach.

## Reading the seeds

For each checkpoint seen, SEEDS keeps a run that counts for it. So report the daily reruns too: when
one misses a checkpoint, a run that's sure of it takes over. If there's none, a rerun may miss it. A run
that an earlier release marked as varying is taken to be sure of nothing.

SEEDS starts from the **plain choice**, which always takes the run that adds the most, and of those the
cheapest. It then leaves out any that turn out redundant, and swaps a run for a cheaper one that adds
the same to the rest. It's at most three times as long as the plain choice, and seldom longer at all.
It isn't always the shortest or the cheapest list that there is.

### Under a ceiling

SEEDS chooses from all of the build's runs that cost no more than the ceiling, whenever they were
reported. The list may get longer. Slower reports are still accepted and counted, and a carry that has
been made doesn't change.

**SEEDS can still list a run that costs more than the ceiling.** A ceiling never gives up a checkpoint,
or trades a run that's sure of one for a run that isn't. So where no run within the ceiling counts for
a checkpoint, a slower one is kept, and that's its `only`. The slowest seed is then as quick as it can
be, though a slow run may not be the quickest for its own `only`. To be rid of one, report a run within
the ceiling that reaches the same.

## After a carry

A build carries once. The same request again gets the same reply, so it's safe to resend, and naming
another build is `ERR already_carried`. What was carried is a copy, so the earlier build can then be
dropped.

A report that answers `OK carried` is a run like any other in SEEDS, but it isn't evidence. It adds
nothing to `runs`, `cost` or SETTINGS. The known checkpoints count in `reached`, and are left out of
`once`, `twice`, the credit in SETTINGS and RARE, whenever fresh runs reach them. So the estimate is of
what random runs add to the daily list. Repeats make nothing known.

**`undiscovered=0` is weak evidence while a carried build has few fresh runs.** Most of what a random
run reaches is already known, so `once` can be 0 for a long time before the first discovery.

A line of MISSING is `state=… seed=… settings=… checkpoint=…`. Its run is the first in the earlier
SEEDS that counted for the checkpoint, and its state is the first of these that applies:

| State | Meaning |
|-|-|
| `gone` | None of this build's lists names it |
| `due` | Its run has no report on this build |
| `flaky` | No run was sure of it on the earlier build |
| `lost` | Its run reached it every time on the earlier build, and hasn't on this one |

Lines go `lost`, `flaky`, `due`, `gone`, and then by the bytes of the name.

## Limits, memory and time

If memory allows, the server holds 1,000 builds. Each may have 100,000 checkpoints, 1,000 lists, 100,000
choices of settings and any number of runs. A line may have 1 MiB, a build's name 128 bytes, a
checkpoint's name 256, and settings 512.

**A fresh report with one choice of settings too many is refused whole,** so what it reached isn't in
SEEDS. That limit doesn't apply to a carried report.

### Memory

A build holds about 100 bytes of memory for each checkpoint that it has reached, so **about 8 MB for
80,000**. Add 4 bytes for each line of each list, and up to 70 MB for the most and longest settings.
Its runs are on disk. Changes are refused once three quarters of the memory is used, so
`STET_MEMORY=2G` holds about 190 such builds.

Choosing the seeds needs about 150 bytes for each run, and up to 15 KB for each that's kept, or it
answers `ERR full`. It also uses up to a quarter of the memory limit to save time, and less as the
server fills, as [src/budget.stet](src/budget.stet) explains. With less, it gives the same list more
slowly.

### Time

Each SEEDS or CARRY reads all of the build's runs, on a core of its own, so no report or other query
waits for it. Two may run at once, and another waits up to two minutes before it gets `ERR busy`. These
times are from four cores, for builds of 100,000 checkpoints with a flaky seed and a ceiling:

| Runs | Each reaches | Seeds kept | Idle | Beside 50 workers, flat out |
|-|-|-|-|-|
| 100,000 | 200 | 1,600 | 3.4 s | 4 s |
| 30,000 | 18,000 | 12,400 | 4.7 s | 5.2 s |
| 50,000 | 1,500 | 50,000 | 10 s | 10 s |
| 100,000 | 2,000 | 240 | 17 s | 18 s |

The last row takes about 50 s with `STET_MEMORY=2G`. A choice starts again if the store compacts its
files meanwhile, as it does a minute after a restart. That took the second row to 12 s.

CARRY takes as long as SEEDS to choose, and reports do wait while it's then saved. That's under a
second for 100,000 seeds with the longest settings and names, when the server needs about 700 MB.
Three of those at once held a report up for as long as three seconds.

Each new list saves all of its build's names again, so a few large lists load faster than many small
ones.

## What's proved

These hold of the code that changes the data and works out the answers, for every input.

- **SEEDS covers every checkpoint seen.** If any run is sure of a checkpoint, so is a kept run. Any other
  checkpoint seen was reached by a kept run at least once.
- **No kept run is redundant.** Each counts for its `only`, and no other kept run does.
- **A run over the ceiling is kept only if no run within it counts for its `only`,** and is never slower
  than the slowest seed has to be. The two points above hold under a ceiling too.
- **CEILING changes only its own build's ceiling.** A new build has none, and no report, list or carry
  alters one.
- **A fresh report counts once.** It adds one run and its cost to its own settings' totals, one to the
  count of each checkpoint that it reached, up to six, and nothing to any others.
- **A repeat changes none of the counts.** A report is a repeat exactly when the build already has its
  seed and settings, whose pairs may be in any order.
- **A run that's first reported after it was carried is never fresh,** and any other new run is. It
  leaves the counts of fresh runs alone, and makes known just what it reached, as no other report does.
- **A carry has just the checkpoints that the earlier build had seen.** It's stored whole, and doesn't
  change until the build is dropped.
- **Each carried checkpoint is either in MISSING or has been reached on this build, and never both.**
  Nothing else is in MISSING, and DUE is the carried runs that have no report.
- **Lists are merged by name.** A list is saved as it was sent, a report reaches just what its own list
  names at its positions, and one name never gets two checkpoints.
- **ESTIMATE uses the build's own counts** for `listed`, `reached`, `runs`, `cost`, `once` and `twice`.
- **`undiscovered` is above 0** while a fresh run is sure of a checkpoint that no other run has reached,
  and some checkpoint is unreached. It's 0 exactly when there are fresh runs and either `once` is 0 or
  everything is reached, and it's never more than `listed - reached`.
- **A build keeps its lists and runs until it's dropped,** with each run's cost and all that it reached.
  Its counts only move when it gets a new run.
- **DROP drops just the build that it names,** and a new build has no runs or lists from an earlier one.
- **A report is accepted** if its build has its list, its positions are in that list, and a fresh one's
  settings are within the limit. So is a list that would be within the limits if all its names were new.
- **Seeds are never chosen by the task that serves a connection.**
- **With tokens, no request runs** until a token has been accepted on that connection.

The proofs take the store's word for how its tables behave, and it may still fail to save a change.
Settings and lists are told apart by their SHA-256, so two with the same hash would count as one.
Several proofs assume that the tables agree with each other, as [src/validity.stet](src/validity.stet)
spells out. That's proved of an empty store and of every change, but the data found at startup isn't
checked. One rule is also checked as each change runs: a run is only removed if its build was dropped.

## What's only tested

Tests check these, and no proof does.

- **The steps around the proved code work.** They read a request and TOKENS, pass the request on, get a
  change onto disk before its `OK`, and write the reply. Every proved point above relies on them.
- **SEEDS is short and cheap.** On drawn nights it's at most three times as long as the plain choice, also
  after flaky reruns, and separately for the runs within a ceiling and those over it. No seed has a
  cheaper stand-in.
- **A ceiling makes no difference to ESTIMATE, SETTINGS or RARE,** and SEEDS is as it was once the
  ceiling is removed.
- **A valid CARRY is stored, and has the runs of SEEDS.** MISSING then answers, with the right state and
  run on each line. The order of carried and fresh reports makes no difference to ESTIMATE, SETTINGS or
  RARE.
- **The figures agree with a plain model,** including the exact `undiscovered`, the rates,
  `expected_new`, the credit in SETTINGS and the order of every listing. The estimates are also compared
  with a simulated program whose true answers are known.
- **Nothing but DROP drops a build,** and names that a build already has don't count toward its limit
  again.
- **Acknowledged reports, lists, carries and ceilings survive** simulated crashes, power failures and bad
  disks, and none is half saved. Workers also report at once, and race with a DROP, a CARRY or a CEILING.
- **Each kind of addition answers `ERR full`** with no memory and with no disk. Whatever fails, a request
  that gets that answer has changed nothing.
- **Seeds are chosen on another core,** and no report or other query waits for that.
- **A client with no valid token gets the same refusal** whatever the tokens and builds are.

## Working on it

`stet prove --thorough` checks the proofs, and `stet test --thorough --scripts` runs the tests.
[NOTES.md](NOTES.md) has the rules that a change has to keep.

- src/scenes runs the real server on a simulated network, disk and clock, with a file for each subject.
- src/model.tests compares every reply with the plain model. It has two builds at once, lists of 4 and
  260 checkpoints, carries, ceilings and drops.
- The scripts in test/ need Python 3. They run the built server with the largest requests, on data that
  earlier releases saved, and beside a worker that reports while seeds are chosen.
- The scripts in slow/ time SEEDS beside 50 workers and other queries, and fill 2 GB. They take about
  ten minutes, so `stet test` leaves them out. Run each in an empty folder, with `PROGRAM` set to the
  built server's full path and `PORT` to a free port.

These are the modules in src:

- **main**, **talk** and **protocol** start the server, handle a connection and parse requests.
  **queries** writes the replies to reads, and **refusal** has the errors.
- **state** has the stored tables and every change to them, and **validity** says what each change has
  to keep true. **sweeper** clears dropped builds.
- **catalog** and **layout** turn positions into checkpoints, and **generator** spells settings.
- **run** and **reach** hold a run, and **evidence** counts the fresh ones. **outlook** gathers a
  build's counts, and **estimate** has the formulas.
- **suite** chooses the seeds from a **pool** of all the build's runs. **greedy** makes the plain choice,
  **thrift** makes it cheaper, and **cover** is the proved step that decides what's kept. **ceiling** has
  them choose once for the slow runs that must be kept, and again for the quick ones.
- **chooser** does that on its own core, within the memory that **budget** allows, and **reading** sees
  a long read through.
- **seen** records the checkpoints that any report has reached.
- **carry** stores what a build has carried, and **handover** works out that, DUE and MISSING.
