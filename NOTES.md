# Notes

## Rules that must always hold
1. The same results give the same advice, in whatever order I enter them.
2. A single pass never clears a build, whatever the odds.
3. I'm never told to test a build that I marked untestable.
4. Suspects that no available test can separate are reported together.
5. With no background rate, no change is blamed unless the bug was seen with it, and never seen before it.
6. With a background rate, no change is blamed on a single failure, and no verdict hides a failure on a build that it clears.
7. `background 0%` gives the same advice as no such line. "A background rate" means one above 0%.
8. Unless a trial is to confirm an answer, no batch on any testable build teaches more for the time than one that I'm told to switch for. One that I'm told to run without a switch is at least four fifths as efficient as the best. A batch that would teach less than a trillionth of a bit counts as teaching nothing.
9. A trial that confirms an answer never asks for more passes than the answer lacks.
10. A sighting never makes the bug look more frequent, as a counted failure would. It rules out just what a failure on its build would, and the suspects that it leaves keep their odds against one another. It's in no count of runs, nor in the estimated rate.
11. A verdict has a warning exactly when some build is out of line, and the warning changes nothing else.

## Other rules
Weighing:
- Before any result, the builds are equally suspect, and it's even odds that none of them has the bug. A broken build is expected to fail one run in three, with one chance in ten that its rate is below 1%.
- Results and sightings on an untestable build still count, since it may have been testable once.
- If no counted run ever fails, passes alone have to clear the builds before a sighting. A billion passes reach 99.997% against one older build, and 95% against about 1,800.

Choosing the advice:
- If no test could change the answer, it's given at once, even with no results.
- If an answer's chance is exactly the confidence, rounding decides whether it's named now or after another trial.
- If a likely answer lacks both failures and passes, the failures are asked for first.
- A batch has 1, 2, 3 or 5 times a power of ten runs, up to a million.
- A tie in worth goes to the older build. At most three rows are shown, and a later one only if its worth is over half of the first's.

Printing:
- The oldest build is shown with "(or earlier)" as a suspect or a culprit. A warning gives just a build's name, with neither that nor its description.
- At most five groups of suspects are listed, older first in a tie, and the rest are added up. Chances that differ by no more than rounding error are a tie. With a background rate they have to agree to twelve digits. With none it's eleven, falling to five as the failures near a billion.
- A chance is never rounded to 0% or 100%. A verdict says 100% only if failures, sightings and untestable builds leave no other answer. With a background rate, that's only if no build is testable.
- The estimated failure rate counts both the bug and the background, and supposes that some build is broken. It's rounded to a whole number: "about 1 run in N" below a half, and "about N% of its runs" from there up, which may be 100%. Rounding error decides a rate that's exactly on a boundary.
- There's no such estimate until a counted run has failed. With only a sighting, the line says `A failure was seen, but no counted run has failed yet.` If there are counted failures but "no build has the bug" by itself is over 50% likely, it says that they may all be background.
- A verdict clears the builds that are older than all that it names, or every build if it names none. Its last line counts their failures and runs, untestable builds included, if any failed. The line about their sightings comes before that, and names the builds oldest first.

Reading the file:
- A build's name is one word, and case matters. Giving a name, a time or the background rate twice is a mistake.
- The file has to be UTF-8, even in descriptions and comments. A time is rounded down to the microsecond.
