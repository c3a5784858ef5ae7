# Is more random testing worthwhile?

A TCP server that collects coverage reports from random tests. For each build, it estimates how much
remains undiscovered, ranks the generator settings that still find new ground, and keeps a short
list of seeds that reaches everything seen, with quick runs in place of slow ones if you set a
ceiling. It carries that list to the next build, and says what the new build no longer reaches.

## Run it

    stet build
    tmp/main --listen 127.0.0.1:7000 --data data

Then, in bash:

    printf '%s\n' parse resize overflow retry timeout rollback > checkpoints.txt
    list=$(sha256sum < checkpoints.txt | cut -c 1-64)
    exec 3<> /dev/tcp/127.0.0.1/7000
    cat >&3 << END
    LIST nightly 6
    $(cat checkpoints.txt)
    RUN nightly $list 1 10 size=small 0
    RUN nightly $list 2 10 size=small 0 1
    RUN nightly $list 1 40 size=large,faults=on 0 1 2
    RUN nightly $list 1 40 faults=on,size=large 0 1 2
    RUN nightly $list 2 40 faults=on,size=large 0 3
    ESTIMATE nightly
    SETTINGS nightly
    SEEDS nightly
    END
    head -n 13 <&3 | tail -n 12

That prints:

    OK fresh
    OK fresh
    OK fresh
    OK repeat
    OK fresh
    OK listed=6 reached=4 runs=4 cost=100 once=2 new_per_run=0.5 cost_per_new=50 twice=1 undiscovered=2 more_runs=4 expected_new=1.264
    OK 2
    settings=faults=on,size=large runs=2 cost=80 once=2 new_per_run=1 cost_per_new=40
    settings=size=small runs=2 cost=20 once=0 new_per_run=0 cost_per_new=unknown
    OK 2
    seed=1 settings=faults=on,size=large cost=40 varies=false only=resize
    seed=2 settings=faults=on,size=large cost=40 varies=false only=retry

Anyone who can connect may do anything, including DROP. On a shared network, set
`TOKENS=name:token,…` and pass `--require-token`. Each connection then has to begin with
`AUTH token`. The connection isn't encrypted.

## The protocol

A request is a line of words. The reply is `OK …` or `ERR code explanation`, and a listing is `OK n`
followed by n lines. Requests may be sent ahead, as long as the client reads the replies as it goes.

| Request | Reply |
|-|-|
| `LIST build n`, then n lines of checkpoint names | The list's id, which is the SHA-256 of those lines, each ending in LF. A build's first list creates it |
| `RUN build list seed cost settings position…` | `OK fresh`, `OK carried` or `OK repeat`, once it's on disk. After `ERR no_build` or `ERR no_list`, send the list |
| `ESTIMATE build [more_runs]` | The figures below. `more_runs` defaults to as many runs again |
| `SETTINGS build` | Each choice of settings, starting with the cheapest discoveries |
| `SEEDS build` | The runs to repeat daily. `only` is a checkpoint that this run counts for and no other kept run does, and `varies` says that the run's reports disagreed |
| `CEILING build cost` | `OK ceiling=n`, once it's on disk. SEEDS then leaves out the runs that cost more, wherever runs within it can take their place. A cost of `-` removes it, and answers `OK ceiling=-` |
| `CEILING build` | The same form of reply, and nothing changes |
| `RARE build` | The checkpoints that one to five fresh runs have reached and that aren't known, each with the first that did |
| `CARRY build earlier` | `OK carried=n`, once the n runs of `SEEDS earlier` are on disk as this build's to rerun |
| `DUE build` | The carried runs that have no report on this build, in the order that SEEDS had, with the earlier build's costs |
| `MISSING build` | The checkpoints that the earlier build had seen at the carry, and that no report on this one has reached |
| `BUILDS` | The builds' names |
| `DROP build` | `OK`. The build is forgotten, and its name can be used again |

A seed is an unsigned 64-bit number, and a cost is a whole number in any one unit, such as
milliseconds. Settings are `key=value,key=value` in any order, or `-` for none. Positions count from
0 in the list that the report names. A checkpoint's name may have spaces, so it ends a reply's line.

A build's runs are pooled, and a new list doesn't restart its estimate. So give changed code a new
build name.

After `ERR down` or a lost connection, send the report again, since it can't count twice. The server
closes the connection after `down`, `unknown`, `too_long` and `denied`, and after `busy` unless it
answers a query, SEEDS or CARRY. [src/refusal.stet](src/refusal.stet) has the other codes.

`ERR full` means that the server had no memory or disk for the request. Nothing has changed, and the
connection stays open, but sending it again won't help until there's room. **DROP old builds,** which
works on a full server, and then send it again. The memory comes back in seconds. Or restart the server
with a higher `STET_MEMORY`, or free some disk, if its log says that the disk is what's full.

A build holds about 100 bytes of memory for each checkpoint that it has reached, so **about 8 MB for
80,000**. Add 4 bytes for each line of each list, and up to 70 MB for the most and longest settings.
Its runs are on disk. Changes are refused once three quarters of the memory is used, so
`STET_MEMORY=2G` holds about 190 such builds.

If memory allows, the server holds 1,000 builds. Each may have 100,000 checkpoints, 1,000 lists, 100,000 choices of
settings and any number of runs. A fresh report with one choice of settings too many is refused whole,
so what it reached isn't in SEEDS. A line may have 1 MiB, a checkpoint's name 256 bytes, and settings 512.
Each new list saves all of its build's names again, so a few large lists load faster than many small
ones.

Data from earlier releases opens as it is, but they can't open it again afterward.

## The daily routine

1. Send the new build's list, as in `LIST tue n`.
2. Send `CARRY tue mon`, and wait for its `OK`, **before any rerun is reported**. A run that the build
   already has stays fresh evidence, and a rerun that's counted that way inflates the estimate.
3. Run what `DUE tue` lists, and report each with RUN. Its first report answers `OK carried`. Random
   runs can go on at the same time.
4. Once DUE is empty, read `MISSING tue`. Use `ESTIMATE tue` to decide when to stop the random runs.
5. To keep tomorrow's rerun quick, send `CEILING tue 4000`, and wait for its `OK` **before tomorrow's
   CARRY**. Any time after step 1 will do. A ceiling isn't carried, so send one for each day's build.
6. Tomorrow, send `CARRY wed tue`. That takes SEEDS as it is then, so a run that's still due, and a
   checkpoint that's still missing, aren't passed on.

A build carries once. The same request again gets the same reply, so it's safe to resend, and naming
another build is `ERR already_carried`. What was carried is a copy, so `mon` can then be dropped.

A report that answers `OK carried` is a run like any other in SEEDS, but it isn't evidence. It adds
nothing to `runs`, `cost` or SETTINGS, and the limit on settings doesn't apply to it. The checkpoints
that it reached are **known**. They count in `reached`, and are left out of `once`, `twice`, the
credit in SETTINGS and RARE, whenever fresh runs reach them. So the estimate is of what random runs
add to the daily list. Repeats make nothing known.

**`undiscovered=0` is weak evidence while a carried build has few fresh runs.** Most of what a random
run reaches is already known, so `once` can be 0 for a long time before the first discovery.

A line of MISSING is `state=… seed=… settings=… checkpoint=…`. Its run is the first in the earlier
SEEDS that counted for the checkpoint, and its state is the first of these that applies:

| State | Meaning |
|-|-|
| `gone` | None of this build's lists names it |
| `due` | Its run has no report on this build |
| `flaky` | No run was sure of it on the earlier build |
| `lost` | Its run reached it every time on the earlier build, and hasn't on this one |

Lines go `lost`, `flaky`, `due`, `gone`, and then by the bytes of the name.

CARRY chooses the seeds as SEEDS does, takes as long, and counts as one of the two choices that may run
at once. Reports don't wait for that, but they do wait while the carry is saved. That's under a
second for 100,000 seeds with the longest settings and names, when the server needs about 700 MB.
Three of those at once held a report up for as long as three seconds.

## Reading the seeds

A run is **sure of** a checkpoint if every one of its reports reached it. A report on a list that
doesn't name the checkpoint didn't reach it. A run **counts for** the checkpoints that it's sure of,
and where no run on the build is sure of one, every run that ever reached it counts for it.

For each checkpoint seen, SEEDS keeps a run that counts for it. So report the daily reruns too: when
one misses a checkpoint, a run that's sure of it takes over. If there's none, a rerun may miss it.

SEEDS starts from the **plain choice**, which always takes the run that adds the most, and of those the
cheapest. It then leaves out any that turn out redundant, and swaps a run for a cheaper one that adds
the same to the rest. It's at most three times as long as the plain choice, and seldom longer at all.

Each SEEDS or CARRY reads all of the build's runs, on a core of its own, so no report or other query
waits for it. Two may run at once, and another waits up to two minutes before it gets `ERR busy`. These
times are from four cores, for builds of 100,000 checkpoints with a flaky seed and a ceiling:

| Runs | Each reaches | Seeds kept | Idle | Beside 50 workers, flat out |
|-|-|-|-|-|
| 100,000 | 200 | 1,600 | 3.4 s | 4 s |
| 30,000 | 18,000 | 12,400 | 4.7 s | 5.2 s |
| 50,000 | 1,500 | 50,000 | 10 s | 10 s |
| 100,000 | 2,000 | 240 | 17 s | 18 s |

A choice starts again if the store compacts its files meanwhile, as it does a minute after a restart.
That took the second row to 12 s.

A choice needs about 150 bytes of memory for each run, and up to 15 KB for each that it keeps, or it
answers `ERR full`. It also uses up to a quarter of the memory limit to save time, and less as the
server fills. With less, it gives the same list more slowly: the last row takes about 50 s with
`STET_MEMORY=2G`.

## Under a ceiling

SEEDS chooses from all of the build's runs that cost no more than the ceiling, whenever they were
reported. A run's cost is that of its first report on the build. The list may get longer. Slower
reports are still accepted and counted, and a carry that has been made doesn't change.

**SEEDS can still list a run that costs more than the ceiling.** A ceiling never gives up a checkpoint,
or trades a run that's sure of one for a run that isn't. So where no run within the ceiling counts for
a checkpoint, a slower one is kept, and that's its `only`. The slowest seed is then as quick as it can
be. To be rid of it, report a run within the ceiling that reaches the same.

## Reading an estimate

| Field | Meaning |
|-|-|
| `listed`, `reached` | The checkpoints that the build's lists name, and those that are known or that fresh reports reached |
| `once`, `twice` | The checkpoints that aren't known and that exactly one fresh run reached, and exactly two |
| `new_per_run` | The Good-Turing estimate of what the next run will discover: `once / runs` |
| `cost_per_new` | What the next discovery is likely to cost: `cost / once` |
| `undiscovered` | How many more these tests can reach, by Chao's bound: `once² / (2 × twice)`, rounded up, with `twice` taken as at least 1. It's capped at `listed - reached` |
| `expected_new` | What `more_runs` will discover, starting at `new_per_run` and slowing as `undiscovered` is used up |

Stop when `expected_new` isn't worth what those runs cost. The figures assume independent runs with
the same mix of settings as so far. They're rough after only a few runs, `undiscovered` tends to be
low, and none of them can see what other settings would reach.

## What's proved

The proofs cover the code that changes the data and works out the answers. They take the store's word
for how its tables behave. Settings and lists are told apart by their SHA-256, so two that had the same
hash would count as one. For all of the rules below, these steps are only tested: reading a request,
passing it to the proved code, getting a change onto disk before its `OK`, and writing the reply.

- **SEEDS covers every checkpoint seen.** If any run has reached a checkpoint on every one of its
  reports, so has a kept run. Any other checkpoint seen was reached by a kept run at least once. Runs
  that an earlier release marked as varying are taken to be sure of nothing.
- **No kept run is redundant.** Each counts for its `only`, and no other kept run does. That the list
  is short and cheap is only tested, and it isn't always the shortest or the cheapest.
- **Both of those hold under a ceiling.** A run over the ceiling is kept only if no run within it
  counts for its `only`. It's never slower than the list's slowest seed has to be, but it may not be
  the quickest run for its `only`. Only tested: that few such runs are kept, that ESTIMATE, SETTINGS
  and RARE ignore a ceiling, and that SEEDS is as it was once the ceiling is removed.
- **CEILING sets or removes its own build's ceiling, and changes nothing else.** A new build has none,
  and no report, list or carry alters one.
- **A repeat changes none of the counts** behind the estimates. A report is a repeat exactly when
  the build already has its seed and settings. Settings are the same exactly when they have the same
  pairs, in any order.
- **A run that's first reported after it was carried is never fresh,** and any other new run is. Its
  report leaves the counts of fresh runs alone, and makes known just what it reached. No other
  report makes anything known. That the order of the reports makes no difference to ESTIMATE,
  SETTINGS or RARE is only tested.
- **A carry has just the checkpoints that the earlier build had seen,** by name. It's stored whole, and
  doesn't change until the build is dropped. Only tested: that a valid CARRY goes on to store it, and
  that its runs are those of SEEDS.
- **Each carried checkpoint is either in MISSING or has been reached on this build, and never both.**
  Nothing else is in MISSING, and DUE is the carried runs that have no report. Only tested: that
  MISSING isn't refused after a carry, each line's state and run, and the order of the lines.
- **A fresh report counts once.** It adds one run and its cost to its own settings' totals, and one
  to the count of each checkpoint that it reached, up to six. It adds nothing to other settings,
  checkpoints or builds.
- **Lists are merged by name.** A list is saved under its build and its hash, with the name that was
  sent at each position. A report reaches just the checkpoints that its own list names at its
  positions, and one name never gets two checkpoints.
- **ESTIMATE uses the build's own counts** for `listed`, `reached`, `runs`, `cost`, `once` and
  `twice`. A known checkpoint counts in `reached`, and not in `once` or `twice`.
- **`undiscovered` is above 0 while there's new ground,** meaning that a fresh run is sure of a
  checkpoint that no other run has reached, and some checkpoint is unreached. It's 0 exactly when there
  are fresh runs and either `once` is 0 or everything is reached. It's never more than
  `listed - reached`. Its exact value, the rates and `expected_new` are only tested.
- **A build keeps its runs and lists until it's dropped.** Its runs keep their costs and all that they
  reached, its lists keep their meaning, and its counts only move when it gets a new run. DROP drops
  just the build that it names, and a new build starts with no runs or lists from an earlier one. That
  nothing but DROP ever drops a build is only tested.
- **A valid report is accepted.** Its build and list must exist, its positions must be in that list,
  and a fresh one's settings must be within the build's limit. **So is a list,** if there's room for
  its build, for one more list and for all of its names as if each were new. That names the build
  already has take no more room is only tested. The store may still fail to save a report or a list.
- **Seeds are never chosen by the task that serves a connection.** That the choice is on another core,
  and that no report or other query waits for it, is only tested.
- **With tokens, no request runs** until a token has been accepted on that connection. Reading TOKENS
  is only tested.

Several of these assume that the stored tables agree with each other, as src/validity.stet spells out.
It's proved that they do in an empty store, and that every change keeps them so, but the data found at
startup isn't checked. One rule is also checked on every change as it runs: a run can't be removed
unless its build was dropped.

The rest is only tested:

- Parsing, and every figure, name and seed in a reply, are compared with a plain model. It has two
  builds at once, lists of 4 and 260 checkpoints, carries, ceilings and drops. It also checks the
  credit in SETTINGS, the order of every listing, and that no seed has a cheaper stand-in.
- On drawn nights of broad and focused runs, and of runs that cut across each other, SEEDS is at most
  three times as long as the plain choice. That's also checked as flaky runs are rerun, going by
  what runs count for, and under a ceiling, for the runs within it and those over it separately.
- Each kind of change answers `ERR full` with no memory and with no disk, and whatever fails, a request
  that gets that answer has changed nothing.
- The estimates are compared with a simulated program whose true answers are known.
- Simulations check that acknowledged reports, lists, carries and ceilings survive crashes, power
  failures and bad disks, and that none is half saved. They include workers that report at once, and
  requests that race with a DROP, a CARRY or a CEILING.
- A client with no valid token gets the same refusal whatever the tokens and builds are.
- The scripts in test/, which need Python 3, run the built server with the largest requests, on data
  that earlier releases saved, and with a worker that reports during a CARRY, or a SEEDS under a
  ceiling.
- The scripts in slow/ time SEEDS beside 50 workers and other queries, and fill 2 GB. They take about
  ten minutes, so `stet test` leaves them out. Run each in an empty folder, with `PROGRAM` set to the
  built server's full path and `PORT` to a free port.

## The code

- **main**, **talk** and **protocol** start the server, handle a connection and parse requests.
- **state** has the stored tables and every change to them, and **validity** says what each change has
  to keep true. **sweeper** clears dropped builds.
- **catalog** and **layout** turn positions into checkpoints, and **generator** spells settings.
- **run** and **reach** hold a run, and **evidence** counts the fresh ones. **outlook** gathers a
  build's counts, and **estimate** has the formulas.
- **suite** chooses the seeds from a **pool** of all the build's runs. **greedy** makes the plain choice,
  **thrift** makes it cheaper, and **cover** is the proved step that decides what's kept. **ceiling** has
  them choose once for the slow runs that must be kept, and again for the quick ones.
- **chooser** does that on its own core, and **reading** sees a long read through.
- **seen** records the checkpoints that any report has reached.
- **carry** stores what a build has carried, and **handover** works out that, DUE and MISSING.
- **queries** writes the replies to reads.
