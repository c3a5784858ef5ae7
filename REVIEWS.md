# Reviews

## 2027-01-09, at 2bef511

No wrong answer, lost report or panic was found. There's one bug, which is of speed.

### What was tried

All of it ran against the built server, on four cores.

- 63,600 random steps on three builds, compared after each with a model written for this review. They
  had several lists, flaky repeats, tied costs, ceilings, carries, drops and 62 kills.
- Each number and name at its limit, odd text, CRLF, requests cut short, and strangers under TOKENS.
- 500 lists at once, 900 connections, and pairs of workers sending the same runs through eight kills
  and restarts. All 86,087 acknowledged runs were kept, and so was each last ceiling.
- A second server on the same data and a journal cut in half, which both refuse to start. Also a data
  folder behind a link, and ceilings on the three earlier releases' data.
- The limits on checkpoints, settings and builds, and SEEDS on builds of up to 100,000 runs, both idle
  and beside up to 200 workers. The store sometimes cut off a long read, but the retry always worked.

### Bugs

**1. SEEDS takes minutes on a build that keeps many overlapping runs, while workers report.** The
shape is unusual, but it's within every limit.

- **Input.** `mon` has a list of 100,000 checkpoints, and 50,000 runs with the settings `-`. Run i,
  counting from 0, reaches position 50,000 + i and 1,500 positions drawn evenly from 0 to 49,999. Its
  cost is drawn from 100 to 9,000. Send `SEEDS mon`, then `CEILING mon 4000`, and `SEEDS mon` again.
  For the second row below, 50 workers meanwhile report runs of 1,500 positions on `tue`, flat out.
- **Right answer.** All 50,000 runs, in seconds. README.md says that a ceiling adds about ten seconds
  for 100,000 runs of 2,000 checkpoints, or about thirty beside such workers, and this is under half
  as much data. A build of README.md's size that keeps only 600 runs took 3 s under the ceiling, and
  24 s beside 50 workers.
- **What it did.** It listed 50,000 runs, in these times:

  | | No ceiling | Ceiling of 4,000 |
  |-|-|-|
  | Idle | 14 to 17 s | 43 s |
  | 50 workers | 73 s | 150 s |

  Two at once under the ceiling, beside 30 workers on `mon`, took 274 and 292 s. In that time
  `ESTIMATE mon` and `CEILING mon` each waited two minutes, and answered `ERR busy`. No report waited
  as long as a second.

### For the owner to decide

README.md or NOTES.md names each of these, so they aren't counted as bugs. Each was seen, and could
hurt. The list is a, b, c, d unless another is given.

1. **A ceiling isn't a hard limit,** which is the open question in NOTES.md. Seed 1 costs 9,000 and
   reaches a. Seed 2 costs 5 and reaches a and b, and then misses a on a repeat. Under a ceiling of 50,
   SEEDS lists seed 1, marked only by its cost. So one flaky rerun can bring back the slowest seed.
2. **One slow seed lets in others that are nearly as slow.** Seed 1 costs 9,000 and reaches a. Seeds 2
   and 3 cost 51 each, and reach b and c. Seed 4 costs 8,999 and reaches both. Under a ceiling of 50,
   SEEDS is 4 and 1, where 1, 2 and 3 would cost half as much. The slowest seed is the same either way.
3. **Lost coverage is forgotten after a day.** `MISSING tue` has b as `lost` and c as `due`. After
   `CARRY wed tue` and its one rerun, `DUE wed` and `MISSING wed` are both empty, though neither
   checkpoint has been reached since `mon`. The CARRY gives no warning.
4. **`undiscovered=0` can come very early.** A carried build with one fresh run, which reached only
   what's known, says so with one checkpoint of four reached.
5. **A rerun that's reported before CARRY stays fresh.** One such run gave `once=2 undiscovered=2`,
   and only DROP takes it out of the counts.
6. **A mistaken CARRY can't be put right without DROP.** Carrying from a build with no runs answers
   `OK carried=0`, and the intended one is then `ERR already_carried`. If `mon` is dropped and made
   again, `CARRY tue mon` answers as it did for the old `mon`, and copies nothing.
7. **What only a repeat reached is in SEEDS, but not in ESTIMATE or RARE.** With a, b and c covered in
   that way, ESTIMATE said `reached=1`.
8. **Past 100,000 choices of settings, a discovery is refused.** The worker gets
   `ERR too_many_settings`, but the team sees `undiscovered=0` and a SEEDS without that checkpoint.
   Workers that draw new settings for every run would get there after 100,000 runs.
9. **Two slow queries shut out every other,** even a read of the ceiling, as in bug 1.

## 2027-01-09, a second review, at 8e0b37a

No lost report, uncovered checkpoint or panic was found. There are two bugs: SEEDS can be 20 to 50
times as long as it need be, and a slow SEEDS can end in `ERR down`.

### What was tried

All of it ran against the built server, on four cores, and it looked where the first review didn't.

- The length of SEEDS against a plain choice from all the runs, on larger programs than the tests
  draw, in several orders of arrival, after a flaky rerun and under a ceiling.
- Each data file with a bit flipped, cut by a byte, cut in half and removed, and the folder removed,
  moved and replaced while in use. The server refused to start, answered `ERR down` or answered as
  before. It gave no wrong answer, and acknowledged nothing once its folder had gone.
- Daily builds until memory was full, and then a restart. A build of 1.5 million runs, with a kill, and
  its DROP beside a worker, who waited 73 ms at most.
- SIGTERM during a CARRY beside 30 workers, three times. Every acknowledged report was kept, and no
  part of the carry.
- Long queries beside workers, lists, drops and a restart. Also abandoned queries, stalled lists, and
  names that look like requests, replies or HTTP.

### Bugs

**1. SEEDS lists 100 runs where 2 would do, and one flaky rerun can take it from 5 runs to 102.** The
list is still complete, and none of it is redundant.

- **Input.** `mon` has a list of 20,000 checkpoints, which are 100 features of 200. The last of each is
  its error path. Every run costs 10 and has the settings `-`. Seed f, from 1 to 100, reaches positions
  200(f - 1) to 200f - 1. Then seed 101 reaches all but the error paths, and seed 102 reaches just the
  100 error paths. Send `SEEDS mon`.
- **Right answer.** Seeds 101 and 102, or a list that's nearly as short. SPEC.md asks for a small set
  and a compact list, and NOTES.md says that SEEDS aims for few runs. README.md allows for a list that
  isn't the shortest, but the measure that it gives is three times a plain choice, which here is 2 runs.
- **What it did.** It listed seeds 1 to 100, at 50 times the cost, and CARRY answered `OK carried=100`.
  With 20 features of 40 it listed 20, and with 200 of 400 it listed 200.
- **If seeds 101 and 102 come first,** it lists just those. Either of these then makes it list 100:
  - A repeat of seed 101 misses position 0. Seeds 101, 102 and 1 would do.
  - Seed 103 costs 99 and reaches everything, and the ceiling is 50. Seeds 101 and 102 would do.
- **A drawn night, in random order, does it too.** Take 2,000 runs with random seeds on that list. 90%
  have `mode=focus` and aim at one feature, 5% have `mode=broad` and aim at what seed 101 reaches, and
  5% have `mode=faults` and aim at the error paths. Each reaches 97% of its aim. SEEDS listed 5 runs.
  After a repeat of the first missed its lowest position, SEEDS listed 102, though those 5 were still
  sure of every checkpoint. Four of six such nights went from 8 runs or fewer to 102. The two whose
  settings were spelled `size=small`, `size=large` and `faults=on` ended at 5.

**2. A slow SEEDS can answer `ERR down` after two and a half minutes, with nothing wrong on the
machine.** The first review feared this. It took a rare mix, but then happened in three tries of three.

- **Input.** `mon` has 100,000 checkpoints, and 30,000 runs with costs drawn from 100 to 9,000. Each
  reaches position p with the chance 0.9 × (15,000 / (p + 1))⁶, up to 1, which is about 18,000
  checkpoints. One kept run varies, and the ceiling is 4,000. Restart the server, and at once send
  `SEEDS mon`. Meanwhile, 20 workers report runs of 500 positions on another build, flat out. A third
  build gets a list of 99,000 names of 200 bytes, and then a list of one new name every second.
- **Right answer.** The 12,416 runs that it lists in 21 s when idle. The request is valid, and all of
  this is within the limits.
- **What it did.** It answered `ERR down the request may or may not have taken effect` after 149 to
  153 s, and closed the connection. Sent again, it answered in 184 to 222 s. It didn't fail without the
  lists, nor did a CARRY without the restart.
- **This ordinary shape is also as slow as the first review's bug,** with no lists or restart. Beside 50
  workers who report 2,000 positions each, SEEDS took 157 and 182 s. That's about eight times its idle
  time, where README.md expects about three.

### For the owner to decide

These follow the first review's nine. Each was seen, and could hurt.

10. **Memory can fill long before 1,000 builds,** and README.md doesn't say so. A build with 80,000
    checkpoints reached holds about 13 MB until it's dropped. With `STET_MEMORY=2G`, a report on the
    124th got `ERR down`, which tells the worker to send it again. Only the server's log says that
    memory is full. Queries, a restart and DROP still worked.
11. **Queries that nobody is waiting for still shut out the others.** Six clients each sent bug 2's
    SEEDS to an idle server, and hung up. `BUILDS` then waited two minutes, and answered `ERR busy`. A
    script that times out and tries again could keep that up.
12. **A rerun that crashes at first inflates the estimate.** A carried run's first report reaches
    nothing, and its repeat reaches a and b, as it did the day before. One fresh run that reaches the
    same then gives `once=2 new_per_run=2`, since repeats make nothing known.
13. **A list that was sent by mistake can't be taken back.** `tue` gets yesterday's list a, b, c, and
    then its own, a, b. After the rerun, MISSING calls c `lost` and not `gone`, and ESTIMATE has `listed=3`.
14. **Cost doesn't break every tie.** Seed 1 reaches a, b and c. Seed 2 costs 9,000 and reaches a and d.
    Then seed 3 costs 1 and reaches d. SEEDS is 1 and 2, though seed 3 adds just as much.
