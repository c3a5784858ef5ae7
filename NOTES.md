# Notes

## Open questions
- **Is the best set of runs the shortest or the cheapest?** The spec says "small" and "compact", so
  the server aims for few runs, and cost only breaks ties.
- **May one build have several checkpoint lists?** Taken as yes. Their checkpoints are matched by
  name. The other reading would refuse the second list, and lose its reports.
- **What if a repeated run reaches something that it didn't before?** It has been seen, so the kept
  runs have to reach it, but it isn't evidence. A run counts as reaching all that any of its reports
  reached, and is marked so that the team knows that one rerun may not.

## Rules that must always hold
1. The kept runs together reach every checkpoint seen on that build.
2. No kept run is redundant: each reaches a checkpoint that no other kept run does.
3. A repeated seed with the same settings never counts as fresh evidence.
4. Reports that use different checkpoint lists are never merged by position.
5. We're never told that nothing is left while runs still find checkpoints that no other run has
   reached and some are unreached, nor that more is left than the build has.
6. A report that was acknowledged is never lost, and no report is half counted.
