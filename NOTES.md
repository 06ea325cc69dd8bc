# Notes

## Rules that must always hold
1. The same results give the same advice, in whatever order I enter them.
2. A single pass never clears a build, whatever the odds.
3. I'm never told to test a build that I marked untestable.
4. Suspects that no available test can separate are reported together.
5. With no background rate, no change is blamed unless the bug was seen with it, and never seen before it.
6. I'm told to pay for a switch only if no batch on any testable build teaches more for the time, unless the trial is to confirm an answer.
7. With that same exception, a batch that I'm told to run without a switch is at least four fifths as efficient as the best on any testable build.
8. With a background rate, no change is blamed on a single failure, and no verdict hides a failure on a build that it clears.
9. `background 0%` gives the same advice as no such line. "A background rate" means one above 0%.
10. A sighting never makes the bug look more frequent, as a counted failure would: the suspects that it leaves keep their odds against one another.
11. A trial that confirms an answer never asks for more passes than the answer lacks.
12. A verdict has a warning exactly when some build is out of line, and the warning changes nothing else.

## Other rules
- The builds start out equally suspect. Until a failure is counted or seen, it's even odds that none of them has the bug, and enough passes end the hunt with that answer, at a confidence of up to 99.997. With failures at just the background rate, that limit is lower: about 99.8 at 2%, and 99.4 at 50%.
- A sighting, from a `seen` line, rules out just what a failure on its build does, and doesn't otherwise shift the odds. It isn't a run, so it's in no count, nor in the estimated rate. Repeating it for a build changes nothing.
- If no counted run ever fails, passes alone have to clear the builds before a sighting. A billion passes reach 99.997% against one older build, and 95% against about 1,800.
- With a background rate, failures and sightings rule nothing out. Every build stays a suspect, and so does "no build has the bug", which starts at even odds.
- Before any result, a broken build is expected to fail one run in three, with one chance in ten that its rate is below 1%.
- If the oldest build is the culprit, it's shown with "(or earlier)".
- Results and sightings on an untestable build still count, since it may have been testable once.
- If an answer is likely enough but lacks a second pass just before it, or a failure of its own, the advice is to test that build, whatever the switch costs. With a background rate it needs two failures, both on the newest build that it blames. A sighting on that build is one such failure. If it lacks both, the failures come first. An answer that allows "no build has the bug" needs no failures.
- A verdict clears the builds that are older than all that it names, or every build if it names none. If those have any counted failures, untestable builds included, its last line counts their failures and their runs. If any has a sighting, a line before that names each such build, oldest first, as in `Put down to the background: the failure seen on b1.`
- The builds that a verdict names, apart from the newest, are on neither of its sides, so they never get a warning. A verdict that allows "no build has the bug" can only warn of a cleared build. A warning gives just the build's name, with no description or "(or earlier)".
- If no test could change the answer, it's given at once, even with no results.
- A batch has 1, 2, 3 or 5 times a power of ten runs, up to a million.
- A batch that would teach less than a trillionth of a bit counts as teaching nothing, in rules 6 and 7 too.
- A tie in worth goes to the older build. At most three rows are shown, and a later one only if its worth is over half of the first's.
- At most five groups of suspects are listed, older first in a tie, and the rest are added up. Chances that differ by no more than rounding error are a tie. With a background rate they have to agree to twelve digits. With none it's eleven, falling to five as the failures near a billion.
- A chance is never rounded to 0% or 100%. A verdict says 100% only if failures, sightings and untestable builds leave no other answer. With a background rate, that's only if no build is testable.
- The failure rate is an estimate, and is rounded to a whole number: "about 1 run in N" below a half, and "about N% of its runs" from there up, which may be 100%.
- With a sighting but no counted failure, there's no estimate, with or without a background rate. The line says `A failure was seen, but no counted run has failed yet.`
- With a background rate, the estimate counts both causes, and supposes that some build is broken. If there are counted failures but "no build has the bug" by itself is over 50% likely, the line says instead that they may all be background.
- A build's name is one word, and case matters. Giving a name, a time or the background rate twice is a mistake.
- The file has to be UTF-8, even in descriptions and comments. A time is rounded down to the microsecond.
- The confidence has to be above 50 and at most 99.9999. If an answer's chance is exactly that, rounding decides whether it's named now or after another trial.
