# Reviews

## 2027-01-08, of ae9f0d7
Two bugs, both seen in the built program. Neither breaks a proved claim.

### Bugs
**1. With README.md's git command, a history that has a merge blames an innocent commit, with no warning.**

Make this history, committing in the order base, bug, s1 to s4, docs, merge. Only `bug` breaks the test, so `bug`, `docs` and `merge` fail 3 runs in 10, and the rest never fail.

    base - bug ----------- docs - merge
        \                        /
         s1 - s2 - s3 - s4 ------

README.md says that `git log --reverse --format='build %h %s'` writes the builds. It lists them in that same order. With the subjects as names, and honest results:

    run 30s
    switch 5m
    build base
    build bug
    build s1
    build s2
    build s3
    build s4
    build docs
    build merge
    pass s4 60
    pass docs 7
    fail docs 3

- **Right answer:** a user who does as README.md says is led to `bug`, or is warned that such a list won't do. s4 doesn't contain `bug`, so its passes say nothing about it.
- **What it did:** `Likely culprit (99.5%): docs`. I also played 100 hunts on that repository, from `seen` on the merge, following the advice. 98 blamed `docs`, 2 blamed `merge`, and none blamed `bug`. With only the main branch's four commits listed, all 100 blamed `bug`.

The arithmetic is right for the list that it's given. The fault is in following the documented way to make that list, on an ordinary repository.

**2. A trial that confirms a very sure answer is one run long, about a hundred times over.** This is minor: it wastes rounds of advice, and the verdict is right.

    run 30s
    switch 5m
    background 0.1%
    build b0
    build b1
    untestable b0
    fail b0 20
    pass b0 980

- **Right answer:** a batch with a fair chance of the failure that it's waiting for. The verdict needs two failures on b1, which fails about 1 run in 50. With half these results (`fail b0 10`, `pass b0 490`), it does say `test b1 up to 500 times`.
- **What it did:** `Next: test b1 once.`, with a 5 minute switch for a 2.0% chance of failing. With `--current b1`, it says the same after every number of passes from 0 to 200, both before and after the first failure. So the user edits the file and asks again after each of about 100 runs, which README.md says that the batches save them from.

### For the owner to decide
These follow README.md or NOTES.md, but could hurt a user. Each has `run 30s`, `switch 5m` and the builds b0 to b2, unless it says otherwise.

1. **Even a tiny background rate lets a report be dismissed.** `background 0.0001%`, `seen b2` and `pass b2 300` give `Likely no build has the bug (95.1%)`, and put the report down to a one-in-a-million background. That's the same figure as with no report at all. In 40 hunts of 16 builds for a reported 1-in-500 bug (`run 1s`), with a background of 0.01%, 20 ended with "no build has the bug". Should a sighting count against that answer?
2. **Results that contradict the model give a sure verdict.** Say the bug was fixed or masked later: `background 2%`, `pass b0 100`, `fail b1 20` and `pass b2 10000`. That gives `Likely no build has the bug (99.1%)`, though b1 failed 20 runs out of 20. The last line pools them as `20 failures in 10,120 runs`, which looks harmless. Should a cleared build that fails far above the background get a warning?
3. **The user is still sent to reproduce a report,** which the ticket asked to avoid.
   - With a background rate, it's just to confirm an answer (open question 1 in NOTES.md). With two builds, `background 2%`, `untestable b0`, `fail b0 30`, `pass b0 170` and `seen b1` ask for a failure on b1.
   - With none, it's ordinary advice. With two builds, `seen b1`, `pass b0 100` and `--current b0` say to switch to b1, and the output doesn't say why.
4. **A confirming trial can be far longer than the verdict needs.** Take the build `old`, 40 untestable builds and `new`, with `pass old 1`, `fail new 2`, `pass new 2000` and `--current old`. It asks for up to 300 runs of `old`, or 2.5 hours. One more pass, or 30 seconds, gives the verdict.
5. **With a background rate and no bug, a hunt may hardly end.** In 40 hunts of 16 builds at 2%, the median took 116 rounds of advice, and the longest took 1,242 rounds and 37,000 runs. At 20%, 34 of 40 had no verdict after 1,500 rounds. README.md only gives "about 4,000 runs" at 2%.

### What else I tried, and found sound
- 3,000 random files of up to 9 builds, against a model of my own that integrates the rate exactly, in 120-digit arithmetic. They had shuffled lines, sightings, untestable builds, all three kinds of switch, background rates to 50% and counts to 100 million. The kind of advice, the verdict's builds, the chances, the rate and each row's bits all agreed, as did the times of batches of up to 50 runs. That model doesn't check which trial is best.
- 680 simulated hunts of 2 to 200 builds. For bugs that fail at least 1 run in 100, each setting was right 36 to 40 times out of 40.
- Odd text: a byte order mark, CR LF, tabs, NUL, escape codes, right-to-left and wide names, names that start with `#` or `-`, comments after a line, and the edges of counts, times, rates and `--confidence`.
- A link, a pipe, a folder, an empty file, the same file twice over, its own output as input, a full disk, and closed input or output.
- Size: a million builds took 8 s. A background rate with results on each of 100,000 builds took 1 to 3 s. Five million result lines, a million `switch` lines and 200,000 sightings each took under a second.

## 2027-01-08, second review, of 1cf90df
This looked where the first didn't: which trial is best, uneven switching times, a misjudged background rate, and moving the program. It found one cosmetic bug. The first case for the owner matters more. The code hasn't changed, so the two bugs above are still open.

Each input has `run 30s` and `switch 5m`, unless it says otherwise.

### Bug
**With no background rate, a tie between suspects can be listed newer first.** This is cosmetic, and rare: 1 of 5,190 random files with an exact tie.

Take the builds b0 to b6, with `untestable b0 b1 b5` and `pass b4`.

- **Right answer:** `b0 (or earlier) to b2` comes before `b5 to b6`, since NOTES.md says "older first in a tie". One pass leaves each of b0 to b4 two thirds as likely as a later build, so those three builds weigh exactly as much as those two.
- **What it did:** it listed `16.2%  b5 to b6` above `16.2%  b0 (or earlier) to b2`.

### For the owner to decide
These follow README.md or NOTES.md, but could hurt a user. Simulated hunts follow the advice, and have 16 builds unless they say otherwise.

1. **README.md's way to measure the background rate is too rough for a bug that only doubles it.** It says to run a trusted build "until it has failed ten times or so", which is often 30% out, and the program takes the figure as exact.
   - I played 200 hunts with a true background of 10% and a bug of 10%, measuring the rate that way each time. Of 169 verdicts that claimed 95%, 132 were right, or 78%. The other 31 hunts had no verdict after 600 rounds. Given the true rate, 188 of 200 were right. A bug of 20% over a background of 2% came to no harm.
   - For one file, take b0 to b2 with `pass b0 1800`, `fail b0 200`, `pass b1 900`, `fail b1 100`, `pass b2 243` and `fail b2 57`. That's 10%, 10% and 19%. `background 10%` gives `Likely culprit (>99.9%): b2`. `background 7%`, from ten failures in 143 runs, gives `Likely culprit (>99.9%): b0 (or earlier)`.
   - README.md says to guess high, but not that its own recipe needs a margin. Should it ask for more failures, or say how much to add?
2. **A report on an untestable newest build can take weeks to confirm, if that build is the culprit.** With `seen b15` and `untestable b15`, it took 78,247 passes, or 27 days. With 64 builds it took 1.4 million passes. When b15 could be tested, and failed 1 run in 10, it took 2 hours on average. README.md only says "many more passes". Should the advice say how far off a verdict is, or that testing the reported build would be quicker?
3. **A confidence that can't be reached is accepted, and pursued without a warning.** With no bug and `--confidence 99.999`, it asked for batches of up to a million runs for 1,051 rounds, until the file was refused for having over a billion. With `background 2%`, 99.9 is already out of reach. Only NOTES.md gives those limits.
4. **With a background rate, one failure on an untestable newest build all but blames it.** Two builds, `background 0.1%`, `pass b0 20`, `untestable b1` and `fail b1` give `Likely one of these (98.6%)`, with b1 at 98.0% and "no build has the bug" at 0.6%. NOTES.md exempts such an answer from needing failures, but it reads like what rule 8 forbids.
5. **With no background line, one stray failure gives "100%" against all the other results.** b0 to b2 with `pass b0 1000`, `fail b0`, `pass b1 1000`, `fail b2 50` and `pass b2 50` give `Likely culprit (100%): b0 (or earlier)`. README.md warns of this, but the output doesn't. Should it suggest a `background` line when the rates differ so much?
6. **With a background rate and a quick test, the batches are tiny.** With `run 10ms`, `background 2%` and a bug of 10%, the median hunt took 86 rounds of advice and the longest 276, against 6 and 13 with no background. No batch was over 50 runs, or half a second. README.md only says "expect more rounds".
7. **A result can vanish into a description.** If the file ends in `build b Second` with no newline, appending as README.md does makes that `build b Secondfail a`. In my case the verdict went from `a` at 100% to `b` at 99.8%. The program can't tell, so at most README.md could warn of it.

### What else I tried, and found sound
- The choice of trials, for 4,000 random files of up to 8 builds, against a model of my own. 3,360 of them asked for a trial. They had all three kinds of switch, free switches, `--current`, sightings, untestable builds and background rates. Every row's build, its rank and its size of batch agreed, as did the number of rows.
- The order of the suspects in 20,000 small files, against exact fractions. Only the file above differed.
- About 3,500 simulated hunts in all. Builds that are cheap to switch to, among others that cost an hour, added rounds but no testing time. Switches from `0s` to `1h`, runs from `10ms` to `10m`, and a confidence of 99.9999 all led to a verdict when there was a bug.
- README.md's worked example, its 4,000 runs at 2%, and NOTES.md's figures for a billion passes.
- Running the program through a link, from the PATH, from another folder and with an empty environment. If it's renamed, or lacks main.foreign, it says which folder it needs.
- A terminal, a slow named pipe, non-blocking input and output, a file name that isn't UTF-8, and README.md's file cut short at every byte. None gave a panic.
- 21 ways to write a time. The unclear ones, such as `5M`, `P1M`, `1,5s` and `1:30`, are refused.
- 100,000 builds with a quarter to a half of them untestable in one stretch, which took under a second.
