# flakehunt
flakehunt helps you find the change that introduced a bug which only appears sometimes. Halving the list of builds goes wrong for such a bug, because a broken build usually passes. flakehunt weighs every pass and failure instead. It tells you which build to test next, and how many times, until one change stands out as the likely culprit.

It doesn't run your tests. You keep the builds and their results in a file, and ask for advice each time that you've added to it.

## Running a hunt
To build the program, you need Stet, `cc` and the GNU C library. This command writes it to tmp/main. If you move it, keep the folder tmp/main.foreign beside it.

    stet build

A hunt's file says how long one run of the test takes, and how long it takes to switch builds. It lists the builds, oldest first, and the results so far. Put this in hunt.txt:

    run 30s
    switch 5m

    build r101 Release 2.4
    build r102 Cache the config
    build r103 Update the docs
    build r104 Start a pool of workers
    build r105 Fix the pool's build
    build r106 Retry on timeouts
    build r107 Rename the flags
    build r108 Release 2.5
    untestable r104

    pass r108 8
    fail r108 2
    pass r101 10

Ask for advice:

    $ tmp/main hunt.txt
    Next: test r105 up to 20 times, and stop if it fails.

    Best trials for the time:
      build  runs   time  may fail  bits gained
      r105     20  10.9m     54.3%        0.793
      r106     20   9.9m     67.4%        0.663
      r103     10   9.2m     24.7%        0.600

    Suspects:
      27.9%  r104 to r105: 2 suspects that no available test can separate
      13.9%  r102 Cache the config
      13.9%  r103 Update the docs
      13.9%  r106 Retry on timeouts
      13.9%  r107 Rename the flags
      16.3%  (2 others)

    A broken build fails about 1 run in 5.

The first line says what to do. The rows under it are alternatives, best first. Their time is an average that includes the switch, and one bit is worth a halving of the suspects.

Say that r105 passes three times and then fails, and that r103 later passes 30 times. Record every run, passes too, and ask again, saying which build is now in place:

    $ printf 'pass r105 3\nfail r105\npass r103 30\n' >> hunt.txt
    $ tmp/main hunt.txt --current r103
    Likely one of these (98.1%), which no available test can separate:
      49.0%  r104 Start a pool of workers
      49.0%  r105 Fix the pool's build

    A broken build fails about 1 run in 4.

That's a *verdict*, and it ends the hunt. The bug most likely began with r104 or r105, and no test can say which, because r104 can't be tested.

## The file and the options
| Line | Meaning |
|-|-|
| `build NAME [DESCRIPTION]` | Write one for each build, oldest first. Each build has to contain all the earlier ones (see "Listing the builds"). |
| `run TIME` | This is how long one test takes, such as `250ms` or `1h30m`. It's required. |
| `switch TIME` | This is how long it takes to change builds. It's required, and may be `0s`. |
| `switch TO TIME` | This is how long it takes to switch to one build. |
| `switch FROM TO TIME` | This is how long it takes from one build to another, in that direction. The most specific `switch` line applies. |
| `untestable BUILD...` | These builds can't be tested. |
| `pass BUILD [COUNT]`, `fail BUILD [COUNT]` | These are results, and they add up. A file may have a billion runs in all. |
| `seen BUILD` | This is a *sighting*: a reported failure, with no count of the runs around it. The build may be untestable, and repeating the line changes nothing. |
| `background PERCENT%` | This is the *background rate*: how often the test fails without the bug. It runs from `0%` to `50%`, with up to four decimals. The default is `0%`, which means that there's none. |

Only the order of the `build` lines matters. Blank lines and lines that start with `#` are skipped. With no file, or `-`, the program reads standard input. It has two options:

- `--current BUILD` names the build that's in place, which costs nothing to switch to.
- `--confidence PERCENT` is how likely an answer has to be before it's named. It has to be above 50 and at most 99.9999, and the default is 95.

It exits with 0 after any advice, 1 for a mistake in the file, 2 for a bad option or a file that can't be read, and 3 if its output can't be written. If it writes to a pipe that has been closed, it ends quietly with 141.

## Listing the builds
**Each build has to contain all the earlier ones,** however you make the list. The program can't check that. If a commit from a side branch stands after a bug that it doesn't contain, its passes clear the real culprit, and an innocent change is blamed. This writes a list that's safe, in which a merge stands for all that it brought in:

    git log --first-parent --reverse --format='build %h %s'

If a merge is blamed, go on with a hunt among the commits that it brought in. Start a new file with these builds, putting the merge's hash for `MERGE`:

    git log --first-parent --reverse --format='build %h %s' 'MERGE^1..MERGE^2'

Add the merge itself as the last build, with the results that you have for it. If it's blamed again, the bug comes from putting the two branches together. If another merge is blamed, go into that one in the same way. For a merge of more than two branches, also try `MERGE^3` in place of `MERGE^2`, and so on.

## If the hunt begins with a report
If the test failed on some build, and nobody knows how many runs passed around it, write:

    seen r108

**Write `fail` for a run that you counted, along with every pass around it. Write `seen` for a failure that came to you because it failed,** such as a bug report or one red job in CI. Entered as `fail`, a report makes the bug look frequent, and builds are cleared too soon. Never write both for the same failure.

A sighting rules out the later builds, as a failure would, and is failure enough for a verdict to blame its build. But it isn't a run, and says nothing about how often the bug appears. So until a counted run fails, it takes many more passes to clear a build. You may be told to test the reported build or a later one, when learning that rate is the quickest way forward, so list the later builds too.

## If the test was already flaky
Without more to go on, one stray failure on an old build rules out every later one. If the test failed now and then before the regression, say how often:

    background 2%

To find that rate, look at the test's history from well before the trouble began, such as its CI logs, and divide its failures by its runs. Count each retry as a run, and count the failures that a retry covered up. With no such history, run a build that you trust, older than any in the hunt, until it has failed a hundred times.

**Either way, count a hundred failures,** unless the test now fails over ten times as often as before. In that case, ten or so will do. The program takes your figure as exact, and one that rests on ten failures is often 30% out.

**It's safer to guess high than low.** A rate that's too low makes ordinary failures look like the bug, and can blame the wrong change. One that's a little high mostly costs more runs. But keep it well below how often the test fails now, or the bug itself will pass for background.

Failures then rule nothing out, and only shift the odds. Record every one, whatever you think caused it. The newest build that a verdict blames has to have failed twice, and a verdict says what it has explained away. Put this in flaky.txt:

    run 30s
    switch 5m
    background 2%
    build b0
    build b1
    build b2
    pass b1 97
    fail b1 3
    pass b2 35
    fail b2 15

The failures on b1 don't get it blamed:

    $ tmp/main flaky.txt
    Likely culprit (>99.9%): b2

    A broken build fails about 1 run in 3, counting the background.
    Put down to the background: 3 failures in 100 runs of cleared builds.

A sighting then rules nothing out either, and leaves the odds as they were. It's one of those two failures, so the build still has to fail once in a counted run. If a verdict clears a build that has a sighting, it says so, as in `Put down to the background: the failure seen on b1.`

## If a verdict has a warning
A warning says that the results don't fit the verdict. Put this in stray.txt:

    run 30s
    switch 5m
    build b0
    build b1
    build b2
    pass b0 1000
    fail b0
    pass b1 1000
    pass b2 50
    fail b2 50

The file has no background rate, so the one failure on b0 takes the blame:

    $ tmp/main stray.txt
    Likely culprit (100%): b0 (or earlier)
    Warning: b2 failed 50 of 100 runs, but the other broken builds failed 1 of 2,001. This verdict may be wrong.

    A broken build fails about 1 run in 41.

A verdict has two sides: the *cleared* builds, and the *broken* ones, which are the newest that it names and all later ones. Its chance supposes that the builds on a side all fail equally often, and a warning says that they don't. There are three usual causes:
- **The background rate is missing or too low,** so that a stray failure on an old build took the blame. Measure the rate, and ask again.
- **There's a second bug,** which makes the later builds fail more often. Hunt for each in a list of its own, and give the first one's rate as the second's background.
- **A later change fixed the bug,** or hid it. End the list at the last build that still fails.

A build's expected failures, E, are its runs times its side's failures, divided by its side's runs. Untestable builds count, and sightings don't. It's out of line if its failures differ from E, either way, by more than 4 and by more than 4√E. The warning names the one that's out by the most times √E, or the older in a tie. It changes nothing else, and advice to test never has one.

**A wrong verdict may get no warning.** It takes enough runs on at least two builds of one side to show that they differ.

## Limits
- With any background rate, however small, passes can dismiss a sighting. A hunt with no bug may hardly end: at 2%, it takes about 4,000 runs of the newest build. And since any failure ends a batch, a quick test gets tiny batches, and many rounds of advice.
- With a background rate, one failure on an untestable newest build can all but blame it.
- If a report is on an untestable newest build that's the culprit, confirming it can take tens of thousands of passes or more.
- A confidence that can't be reached is pursued with no warning. For example, passes can make it at most 99.997% sure that no build has the bug. That falls to about 99.8% with a background rate of 2%, and 99.4% with one of 50%.
- Verdicts on a rare bug are right less often than they say. With 200 builds and a bug of 1 run in 100, 88 of 100 simulated hunts were right, and 84 of 100 that began with a sighting.
- If the file's last line is a `build` line with no newline, a result that you append can be hidden in its description.

## How it weighs the results
The program assumes that every build fails at the background rate, each run independently. On the culprit and all later builds, a run that escapes that still fails at the bug's own unknown rate, so 2% and 20% make 21.6%. With no background rate, leave out failures that have another cause. The program sums over every rate for each starting point, using the C library's `lgamma`, `log1p` and `exp`, which run in the program's own process. With a background rate, that sum is taken over a fine grid of rates. It looks one batch ahead.

A *trial* is a batch of runs on one build, which stops at the first failure. A batch's efficiency is the information that it's expected to give about the culprit, divided by its expected time. That counts whether the batch fails, and not on which run. A build's worth is the bits per second of its most efficient batch. The rows are ordered by worth, and "Next" names the first.

A build that costs nothing to switch to, because it's in place or its switch is `0s`, is shown with its longest batch that's over four fifths as efficient as its best. That saves you asking again after every run. It's still ranked by its worth, so it may stand above a row whose printed figures look better.

A trial that confirms an answer, which is likely enough but still lacks results, is sized by what it lacks, whatever the switch costs. For passes, you're asked for just the one or two. For a failure, you're asked for the smallest batch whose chance of failing is at least half of the answer's chance, or the largest if there's none.

## What's proved
Stet proves the rules below for every run that gives advice, whatever numbers the C library returns. In short, a single pass never clears a build, an untestable build is never recommended, and suspects that no test can separate are named together. The proofs leave out three things:
- **No figure is proved right.** The chances, the failure rate, and each batch's time and bits are only tested, as is the list of batch sizes. The rules say what's done with those figures.
- **Most of the printed output is only tested.** The rules are about the answer that the program works out. Only those under "Printing" are about what you see.
- **No rule says that a verdict is the real culprit.** The program assumes that every build listed after the culprit has the bug too, and doesn't check that.

**Reading the file.** These proofs start from each line's words. Splitting a line into words, skipping comments, and reading a number, a time, a rate or a build's name and description from the words are only tested. So is that a valid file gets advice at all.
- The builds are those of the `build` lines, in order. A build is untestable exactly if an `untestable` line names it, and has a sighting exactly if a `seen` line does.
- Each `pass` and `fail` line is counted once, for its own build. The times and the background rate are those that the lines give.
- Reordering a file's lines changes none of that, so long as the `build` lines keep their order and both files are accepted.
- All the input that was read is parsed, and the advice is worked out from it and the command line's `--current` and `--confidence`.

**Weighing.** The results that are kept for each suspect are exactly the counted runs on that build and the later ones. A sighting is never among them.

**Naming an answer.** An answer is one suspect, or a group that no available test can separate. "No build has the bug" is a suspect too. A verdict names an answer, and clears the builds that are older than it. Here a build's sighting counts as one failure.
- Suspects that no available test can separate are always in the same answer. Suspects that a test can separate never are.
- A verdict has the confidence that was asked for, unless no other answer is possible.
- A single pass never clears a build: the newest build that a verdict clears has passed at least twice. The older ones are cleared along with it, and need no passes of their own.
- The newest build that a verdict names has failed, and with a background rate it has failed at least twice. A verdict that includes "no build has the bug" needs no failures.
- An answer that has the confidence, and is likelier than any other, is named as soon as it has those passes and failures. Until then, you're asked for a trial to confirm it.
- Such a trial is only asked for if an answer has the confidence, and is on a build that lacks those results. With no background rate, it's never on a build that has a sighting, though an ordinary trial may be.
- With no background rate, a verdict never clears a build that has failed. If any build has failed, the oldest such build is the newest that the verdict names. If none has, the verdict includes "no build has the bug".
- With a background rate, every build stays a suspect, and so does "no build has the bug".

**Choosing a trial.** A batch's efficiency is its bits per second, and a build's worth is the efficiency of its best batch.
- A build that the file marks untestable is never chosen for a trial.
- No testable build is worth more than the one that you're told to test next, unless the trial is to confirm an answer.
- Every size of batch is considered. In an ordinary trial, if there's a switch to pay for, you're offered the build's most efficient batch. If there isn't, you're offered one that's at least four fifths as efficient.
- A trial that confirms an answer asks for exactly the passes that the answer lacks. If it's for a failure, its chance of failing is at least half of the answer's chance, or else it has a million runs, and no smaller batch has such a chance.
- Every trial is worked out from the file's times. The build that's in place costs nothing to switch to, and any other costs a time that the file gives for such a switch. That the most specific one applies is only tested.

**Printing.**
- The "Next" line has the name and the number of runs of the trial that was chosen.
- A verdict of a single build prints "Likely culprit" and that build's name. What's printed for any other verdict, and the list of suspects, are only tested.
- A verdict is directly followed by a warning exactly when some build is out of line. It names the one that's furthest out, or the older in a tie, with no rounding. The rest of that line is only tested. So is that a warning changes nothing else, and that advice to test has none.
- If a verdict clears a build that has a counted failure, the output ends with a "Put down to the background" line. If it clears one that has a sighting, there's such a line for that too. Those lines are given the totals of all the cleared builds, and the name of each that has a sighting. That they print those correctly is only tested.

## What's only tested
- The odds, each batch's figures, the switching time that applies and the later rows are compared with a slow model. It tries 2,000 failure rates one by one, with and without a background rate and sightings. It also checks the whole choice of trials against every batch on every testable build.
- Every name and figure that's printed is read back and compared with that model, for hundreds of random files of up to 12 builds. Those runs use Stet's own math in place of the C library's.
- The order of the suspects, ties included, is compared with exact odds.
- A file is accepted in any order, and gives the same output however its results are split among lines.
- Sightings leave the remaining suspects' odds against one another as they were, and never raise the estimated rate.
- `background 0%` gives the same output as no such line.
- The grid of rates is compared with an exact sum for up to 300 failures, and with 40-digit figures for nine results of a billion runs each.
- Mistakes get the right messages and exit codes, and `--confidence` keeps to its limits.
- Following the advice ends, and usually finds the culprit. test/hunts.py plays 280 hunts among 64 builds, 80 of them with a background rate and 40 that begin with a sighting. Their bugs fail at least 1 run in 50, and at least 85% of each kind of hunt have to be right.
- The examples above print what's shown. test/readme_examples.py runs them.
- The git commands above lead to the commit with the bug. test/git_lists.py runs them on random histories with merges, and needs git.
- A background rate that's measured to a hundred failures is good enough for a bug that about doubles it. test/measured_background.py tries 400 such measurements.
- Rounding error doesn't make a useless trial look worthwhile, with tens of thousands of builds or up to a billion failures.
- Long histories get advice quickly. test/large.sh has one of 100,000 builds and a billion runs, which takes a second or two. Another has a background rate and results on a thousand builds, and is as quick, as is one with a sighting on every build. With a background rate and results on all 100,000, it took from 1 to 20 seconds when timed by hand.

To check all of this, run `stet prove --thorough` and then `stet test --thorough --scripts`.

## What's checked as it runs
The program checks that a file has at most a billion runs, that a run takes some time, that no time is negative, and that the confidence is within its limits. It isn't proved never to panic.
