# Notes

## Open questions
- **Is the best set of runs the shortest or the cheapest?** The spec says "small" and "compact", so
  the server aims for few runs, and cost only breaks ties.
- **May one build have several checkpoint lists?** Taken as yes. Their checkpoints are matched by
  name. The other reading would refuse the second list, and lose its reports.
- **What if a repeated run reaches something that it didn't before?** It has been seen, so the kept
  runs have to reach it, but it isn't evidence. A run counts as reaching all that any of its reports
  reached, and is marked so that the team knows that one rerun may not.
- **Which figures does rule 5 limit?** Taken as `undiscovered` and `expected_new`, which never exceed
  `listed - reached`. `new_per_run` is the plain Good-Turing rate, so it can be above 0 when every
  checkpoint has been reached. SETTINGS then still shows discoveries, though none are left.
- **Should SEEDS prefer runs that don't vary?** Today it doesn't. If seed 1 reaches a and b, seed 2
  reaches a and c, and seed 3 reached b on one report and c on another, SEEDS keeps just seed 3, and
  a daily rerun may always miss one. Preferring 1 and 2 would make the list longer and more reliable.
- **Should ESTIMATE mention what only repeats have found?** Today rule 3 wins over rule 5. While
  repeats alone find new checkpoints, it says `undiscovered=0`, and a fresh run that later reaches
  one gets the credit. A separate count would warn the team without being evidence.
- **Should a new list restart the estimate?** Today the build's runs are pooled, even those whose
  list didn't name a checkpoint. So after a list adds 500 checkpoints that no run has tried,
  `undiscovered` can stay 0. Until that's decided, give changed code a new build name.
- **Will a team draw new settings for every run?** Taken as no. Past 100,000 choices, a report with
  new settings is refused, so what it reached never gets into SEEDS.

## Rules that must always hold
1. The kept runs together reach every checkpoint seen on that build.
2. No kept run is redundant: each reaches a checkpoint that no other kept run does.
3. A repeated seed with the same settings never counts as fresh evidence.
4. Reports that use different checkpoint lists are never merged by position.
5. We're never told that nothing is left while fresh reports still find checkpoints that no other run
   has reached and some are unreached, nor that more is left than the build has.
6. A report that was acknowledged is never lost, and no report is half counted.

## Other rules
- Builds share nothing. A seed that was used on one is fresh on another.
- A seed is compared as a number, so 007 repeats 7. Settings' values are compared as text, so
  `p=0.5` and `p=0.50` are different settings. Settings with a key twice are refused.
- The same seed and settings on another of the build's lists is a repeat. If that list makes it
  reach other checkpoints, the run is marked as varying.
- A run keeps the cost of its first report, and repeats add nothing to a total.
- A checkpoint that only repeats have reached is covered by SEEDS, but ESTIMATE, SETTINGS and RARE
  treat it as unreached.
- A run that reached nothing still counts as a run. A position given twice counts once.
- A list that has a name twice is refused, and so is a whole report with one bad position.
- Settings get credit for a checkpoint only while just one run, under any settings, has reached it.
- Where discoveries cost the same, SETTINGS starts with the settings that find more in a run, then
  with those that have fewer runs, and then goes by their text. RARE starts with the rarest.
- A figure is `unknown`, and not 0, when there are no runs. So is `cost_per_new` when `once` is 0.
- Each run in SEEDS adds at least as much to those above it as any later one would. The list stays
  the same until another report arrives.
- A silent connection is closed after an hour, and a request has two minutes to arrive.
