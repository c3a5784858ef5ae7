# Notes

## Rules that must always hold
1. If any run has reached a checkpoint on every one of its reports, then so has a kept run. Every
   other checkpoint seen on that build was reached by a kept run at least once.
2. No kept run is redundant: each is the only kept one that counts for some checkpoint. For a run that
   costs more than the ceiling, that's a checkpoint that no run within the ceiling counts for either.
3. A repeated seed with the same settings never counts as fresh evidence, and nor does a run that's
   first reported after it was carried. Whether that first report comes before or after the fresh ones
   makes no difference to ESTIMATE, SETTINGS or RARE.
4. Reports that use different checkpoint lists are never merged by position.
5. `undiscovered` and `expected_new` never say that nothing is left while fresh reports still find
   checkpoints that no other run has reached and some are unreached, nor that more is left than the
   build has.
6. A report, a CARRY or a CEILING that was acknowledged is never lost, and none is ever half done. A
   request that answers `ERR full` has changed nothing.
7. Every checkpoint seen on the earlier build at a carry has either been reached on the build that
   carried or is in its MISSING, and never both.
8. A ceiling makes no difference to ESTIMATE, SETTINGS or RARE on its build. Once it's removed, SEEDS
   is what it would have been if there had never been one.
9. SEEDS is at most three times as long as the plain choice, in any order of reports and after flaky
   reruns. The plain choice always takes the run that adds the most, and of those the cheapest, and
   then the widest. Under a ceiling, it's made separately for the runs within it, and for the slower
   runs on the checkpoints that only they count for.
10. Choosing seeds never holds up a report, or any query but SEEDS.

## Other rules

### Reports
- A seed is compared as a number, so 007 repeats 7. Settings' values are compared as text, so
  `p=0.5` and `p=0.50` are different settings. Settings with a key twice are refused.
- The same seed and settings on another of the build's lists is a repeat. If that list makes it
  reach other checkpoints, the run is marked as varying.
- Builds share only what CARRY copies. A seed that was used on one is fresh on another, unless it was
  carried there.
- A run that reached nothing still counts as a run. A position given twice counts once.
- A list that has a name twice is refused, and so is a whole report with one bad position.
- At the limit on settings, those that only carried runs have used count as new.

### Estimates
- A checkpoint that only repeats have reached is covered by SEEDS, but ESTIMATE, SETTINGS and RARE
  treat it as unreached.
- Settings get credit for a checkpoint only while just one run, under any settings, has reached it.
- `new_per_run` and SETTINGS can still show discoveries when everything is reached.
- Where discoveries cost the same, SETTINGS starts with the settings that find more in a run, then
  with those that have fewer runs, and then goes by their text. RARE starts with the rarest.
- A figure is `unknown`, and not 0, when there are no runs. So is `cost_per_new` when `once` is 0.

### Seeds
- SEEDS aims for few runs, so without a ceiling, cost only breaks ties. Its swaps for cheaper runs stop
  after twenty rounds.
- Each run in SEEDS adds at least as much to those above it as any later one would, going by what
  they count for. The list stays the same until another report arrives or the ceiling changes.
- The run that takes over when a repeat misses a checkpoint can be of any age, and needn't ever have
  been kept. Such repeats mustn't stall other workers' reports.
- A run that an earlier release saved, and didn't mark as varying, is sure of all that it reached.
- A ceiling that the list is already within leaves it as it is, unless that would break rule 9.
- Once the slowest seed is as quick as it can be, SEEDS aims for few runs over the ceiling, and not for
  cheap ones. A run within the ceiling is left out if they make it redundant.
- A CEILING with a bad cost is `bad_cost` even if the build doesn't exist, as a RUN is.

### Carrying
- CARRY takes the earlier build as it was when the seeds began to be chosen. A report that's saved
  before the carry is, even while the seeds are being chosen, is fresh. If either build is dropped in
  that time, the reply is `ERR no_build`.
- A CARRY is the same request if it has the same two names, even if the earlier name now belongs to a
  new build. Any other is tested for `no_build`, then `same_build`, and then `already_carried`.
- `carried=n` includes the runs that the build already had.

### Waiting
- A query or a CARRY whose read the store cuts off, or finds too slow, starts again until it's answered.
  It then takes the build as it is at that new start.
- A silent connection is closed after an hour, and a request has two minutes to arrive.
