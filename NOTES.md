# Notes

## Open questions
- **Can a build without the bug fail?** The spec only says that a broken build may pass. I assumed that it can't, so one recorded failure rules out every later build as the culprit. Failures with another cause must be left out of the file.
- **Does "a single pass never clears a build" hold even when the odds say otherwise?** I took it strictly. If the bug has shown on 1,000 runs out of 1,000, one pass is strong evidence, but the command still asks for a second.
- **What is the cost of switching?** I took it as a time that can be given for every switch, for switches to one build, or for one pair. The build that's in place is named by an option, since taking it from the last result would make the order of entry matter.

## Rules that must always hold
1. The same results give the same advice, in whatever order I enter them.
2. A single pass never clears a build.
3. I'm never told to test a build that I marked untestable.
4. Suspects that no available test can separate are reported together.
5. No change is blamed unless the bug was seen with it, and never seen before it.
6. The trials that I'm told to run are the ones that teach the most for the time they take. To save me asking again after every run, a batch that needs no switch may be up to a fifth less efficient than the best.

## Other rules
- The builds start out equally suspect. Until a failure is recorded, it's even odds that none of them has the bug, and enough passes end the hunt with that answer.
- Before any result, a broken build is expected to fail one run in three, with one chance in ten that its rate is below 1%.
- If the oldest build is the culprit, it's shown with "(or earlier)".
- Results on an untestable build still count, since it may have been testable once.
- If an answer is likely enough but lacks a second pass just before it, or a failure of its own, the advice is to test that build, whatever the switch costs.
- If no test could change the answer, it's given at once, even with no results.
- A batch has 1, 2, 3 or 5 times a power of ten runs, up to a million. A tie between builds goes to the older one.
- At most three trials are shown, and none that's under half as good as the best. At most five groups of suspects are listed, and the rest are added up.
- A chance is never rounded to 0% or 100%. A verdict says 100% only if failures and untestable builds leave no other answer.
- A build's name is one word, and case matters. Giving a name or a time twice is a mistake.
- The confidence has to be above 50 and at most 99.9999.
