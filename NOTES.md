# Notes

## Open questions
None.

## Rules that must always hold
1. If any run has reached a checkpoint on every one of its reports, then so has a kept run. Every
   other checkpoint seen on that build was reached by a kept run at least once.
2. No kept run is redundant: each is the only kept one that counts for some checkpoint.
3. A repeated seed with the same settings never counts as fresh evidence.
4. Reports that use different checkpoint lists are never merged by position.
5. We're never told that nothing is left while fresh reports still find checkpoints that no other run
   has reached and some are unreached, nor that more is left than the build has.
6. A report that was acknowledged is never lost, and no report is half counted.
7. Every checkpoint seen on the earlier build at a carry has either been reached on the build that
   carried or is in its MISSING, and never both.
8. A run that's first reported after it was carried never counts as fresh evidence. Whether its report
   comes before or after the fresh ones makes no difference to ESTIMATE, SETTINGS or RARE.
9. A CARRY that was acknowledged is never lost, and none is half done. Rules 1 to 6 hold on a build
   that has carried.
10. Rules 1, 2 and 7 hold under a ceiling. A run that costs more is kept only for a checkpoint that no
    run within the ceiling counts for, and no other kept run does.
11. A ceiling makes no difference to ESTIMATE, SETTINGS or RARE on its build.
12. Once a ceiling is removed, SEEDS is what it would have been if there had never been one.
13. A CEILING that was acknowledged is never lost.
14. SEEDS is at most three times as long as the plain choice, which always takes the run that adds the
    most. That holds in any order of reports, after flaky reruns and under a ceiling.
15. Choosing seeds never holds up a report, or any query but SEEDS.
16. A request that answers `ERR full` has changed nothing.

## Other rules
- SEEDS aims for few runs. Without a ceiling, cost only breaks ties. Of runs that add equally, the plain
  choice takes the cheapest, and then the widest. A kept run then gives way to any cheaper one that
  counts for all that it adds to the rest of the list. Those swaps stop after twenty rounds.
- Rule 14's plain choice breaks ties in that way. Under a ceiling, it's made separately for the runs
  within it, and for the slower runs on the checkpoints that only they count for.
- A ceiling that the usual list is already within leaves that list as it is, unless that would break
  rule 14.
- Where runs over the ceiling have to be kept, the slowest is as quick as rule 1 allows, and then
  SEEDS aims for few of them. A run within the ceiling is left out if they make it redundant.
- A CEILING with a bad cost is `bad_cost` even if the build doesn't exist, as a RUN is.
- A build may have several lists, whose checkpoints are matched by name. A new list doesn't restart
  the estimate.
- Rule 5 limits only `undiscovered` and `expected_new`. `new_per_run` and SETTINGS can still show
  discoveries when everything is reached.
- Builds share only what CARRY copies. A seed that was used on one is fresh on another, unless it was
  carried there.
- CARRY takes the earlier build as it was when the seeds began to be chosen, and other workers'
  reports don't wait for that choice. A report that's saved before the carry is, even while the seeds
  are being chosen, is fresh. If either build is dropped in that time, the reply is `ERR no_build`.
- A CARRY is the same request if it has the same two names, even if the earlier name now belongs to a
  new build. Any other is tested for `no_build`, then `same_build`, and then `already_carried`.
- `carried=n` counts all of the earlier SEEDS, including runs that the build already had.
- A seed is compared as a number, so 007 repeats 7. Settings' values are compared as text, so
  `p=0.5` and `p=0.50` are different settings. Settings with a key twice are refused.
- The same seed and settings on another of the build's lists is a repeat. If that list makes it
  reach other checkpoints, the run is marked as varying.
- A run keeps the cost of its first report, and repeats add nothing to a total.
- A checkpoint that only repeats have reached is covered by SEEDS, but ESTIMATE, SETTINGS and RARE
  treat it as unreached. It isn't evidence, and ESTIMATE has no count of such checkpoints.
- When a repeat misses a checkpoint, another run that's sure of it takes over, however old, and
  whether or not it was ever kept. Such repeats mustn't stall other workers' reports.
- A run that an earlier release marked as varying is sure of nothing. Any other that it saved is
  sure of all that it reached.
- Past 100,000 choices of settings, a fresh report with new ones is refused whole. Settings that only
  carried runs have used are new.
- A run that reached nothing still counts as a run. A position given twice counts once.
- A list that has a name twice is refused, and so is a whole report with one bad position.
- Settings get credit for a checkpoint only while just one run, under any settings, has reached it,
  and it isn't known.
- Where discoveries cost the same, SETTINGS starts with the settings that find more in a run, then
  with those that have fewer runs, and then goes by their text. RARE starts with the rarest.
- A figure is `unknown`, and not 0, when there are no runs. So is `cost_per_new` when `once` is 0.
- Each run in SEEDS adds at least as much to those above it as any later one would, going by what
  they count for. The list stays the same until another report arrives or the ceiling changes.
- A query or a CARRY whose read the store cuts off, or finds too slow, starts again until it's answered.
  It then takes the build as it is at that new start.
- A query that runs out of memory answers `ERR full`, as a change does.
- A silent connection is closed after an hour, and a request has two minutes to arrive.
