# Reviews

## 2027-01-09, at 2bef511

No wrong answer, lost report or panic was found. There's one bug, which is of speed.

### What was tried

All of it ran against the built server, on four cores.

- 63,600 random steps on three builds, compared after each with a model written for this review. They
  had several lists, flaky repeats, tied costs, ceilings, carries, drops and 62 kills.
- Each number and name at its limit, odd text, CRLF, requests cut short, and strangers under TOKENS.
- 500 lists at once, 900 connections, and pairs of workers sending the same runs through eight kills
  and restarts. All 86,087 acknowledged runs were kept, and so was each last ceiling.
- A second server on the same data and a journal cut in half, which both refuse to start. Also a data
  folder behind a link, and ceilings on the three earlier releases' data.
- The limits on checkpoints, settings and builds, and SEEDS on builds of up to 100,000 runs, both idle
  and beside up to 200 workers. The store sometimes cut off a long read, but the retry always worked.

### Bugs

**1. SEEDS takes minutes on a build that keeps many overlapping runs, while workers report.** The
shape is unusual, but it's within every limit.

- **Input.** `mon` has a list of 100,000 checkpoints, and 50,000 runs with the settings `-`. Run i,
  counting from 0, reaches position 50,000 + i and 1,500 positions drawn evenly from 0 to 49,999. Its
  cost is drawn from 100 to 9,000. Send `SEEDS mon`, then `CEILING mon 4000`, and `SEEDS mon` again.
  For the second row below, 50 workers meanwhile report runs of 1,500 positions on `tue`, flat out.
- **Right answer.** All 50,000 runs, in seconds. README.md says that a ceiling adds about ten seconds
  for 100,000 runs of 2,000 checkpoints, or about thirty beside such workers, and this is under half
  as much data. A build of README.md's size that keeps only 600 runs took 3 s under the ceiling, and
  24 s beside 50 workers.
- **What it did.** It listed 50,000 runs, in these times:

  | | No ceiling | Ceiling of 4,000 |
  |-|-|-|
  | Idle | 14 to 17 s | 43 s |
  | 50 workers | 73 s | 150 s |

  Two at once under the ceiling, beside 30 workers on `mon`, took 274 and 292 s. In that time
  `ESTIMATE mon` and `CEILING mon` each waited two minutes, and answered `ERR busy`. No report waited
  as long as a second.

### For the owner to decide

README.md or NOTES.md names each of these, so they aren't counted as bugs. Each was seen, and could
hurt. The list is a, b, c, d unless another is given.

1. **A ceiling isn't a hard limit,** which is the open question in NOTES.md. Seed 1 costs 9,000 and
   reaches a. Seed 2 costs 5 and reaches a and b, and then misses a on a repeat. Under a ceiling of 50,
   SEEDS lists seed 1, marked only by its cost. So one flaky rerun can bring back the slowest seed.
2. **One slow seed lets in others that are nearly as slow.** Seed 1 costs 9,000 and reaches a. Seeds 2
   and 3 cost 51 each, and reach b and c. Seed 4 costs 8,999 and reaches both. Under a ceiling of 50,
   SEEDS is 4 and 1, where 1, 2 and 3 would cost half as much. The slowest seed is the same either way.
3. **Lost coverage is forgotten after a day.** `MISSING tue` has b as `lost` and c as `due`. After
   `CARRY wed tue` and its one rerun, `DUE wed` and `MISSING wed` are both empty, though neither
   checkpoint has been reached since `mon`. The CARRY gives no warning.
4. **`undiscovered=0` can come very early.** A carried build with one fresh run, which reached only
   what's known, says so with one checkpoint of four reached.
5. **A rerun that's reported before CARRY stays fresh.** One such run gave `once=2 undiscovered=2`,
   and only DROP takes it out of the counts.
6. **A mistaken CARRY can't be put right without DROP.** Carrying from a build with no runs answers
   `OK carried=0`, and the intended one is then `ERR already_carried`. If `mon` is dropped and made
   again, `CARRY tue mon` answers as it did for the old `mon`, and copies nothing.
7. **What only a repeat reached is in SEEDS, but not in ESTIMATE or RARE.** With a, b and c covered in
   that way, ESTIMATE said `reached=1`.
8. **Past 100,000 choices of settings, a discovery is refused.** The worker gets
   `ERR too_many_settings`, but the team sees `undiscovered=0` and a SEEDS without that checkpoint.
   Workers that draw new settings for every run would get there after 100,000 runs.
9. **Two slow queries shut out every other,** even a read of the ceiling, as in bug 1.
