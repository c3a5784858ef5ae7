# Notes

## Open questions
- **Is the best set of runs the shortest or the cheapest?** The spec says "small" and "compact", so
  the server aims for few runs, and cost only breaks ties.
- **May one build have several checkpoint lists?** Taken as yes. Their checkpoints are matched by
  name. The other reading would refuse the second list, and lose its reports.
- **What if a repeated run reaches something that it didn't before?** It has been seen, so the kept
  runs have to reach it, but it isn't evidence. A run counts as reaching all that any of its reports
  reached, and is marked so that the team knows that one rerun may not.
- **Which figures does rule 5 limit?** Taken as `undiscovered` and `expected_new`, which never exceed
  `listed - reached`. `new_per_run` is the plain Good-Turing rate, so it can be above 0 when every
  checkpoint has been reached.

## Rules that must always hold
1. The kept runs together reach every checkpoint seen on that build.
2. No kept run is redundant: each reaches a checkpoint that no other kept run does.
3. A repeated seed with the same settings never counts as fresh evidence.
4. Reports that use different checkpoint lists are never merged by position.
5. We're never told that nothing is left while runs still find checkpoints that no other run has
   reached and some are unreached, nor that more is left than the build has.
6. A report that was acknowledged is never lost, and no report is half counted.

## Other rules
- Builds share nothing. A seed that was used on one is fresh on another.
- A seed is compared as a number, so 007 repeats 7. Settings' values are compared as text, so
  `p=0.5` and `p=0.50` are different settings. Settings with a key twice are refused.
- The same seed and settings on another of the build's lists is a repeat. If that list makes it
  reach other checkpoints, the run is marked as varying.
- A run keeps the cost of its first report, and repeats add nothing to a total.
- A checkpoint that only repeats have reached is covered by SEEDS, but ESTIMATE, SETTINGS and RARE
  treat it as unreached.
- A run that reached nothing still counts as a run. A position given twice counts once.
- A list that has a name twice is refused, and so is a whole report with one bad position.
- Settings get credit for a checkpoint only while just one run, under any settings, has reached it.
- Where discoveries cost the same, SETTINGS starts with the settings that find more in a run, then
  with those that have fewer runs, and then goes by their text. RARE starts with the rarest.
- A figure is `unknown`, and not 0, when there are no runs. So is `cost_per_new` when `once` is 0.
- SEEDS starts with the runs that add the most, and gives the same list until another report arrives.
- A silent connection is closed after an hour, and a request has two minutes to arrive.
