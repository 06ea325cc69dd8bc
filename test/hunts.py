#!/usr/bin/env python3
"""Follows the advice of the built program, $PROGRAM, to the end of hunts for planted bugs."""
import os
import random
import re
import subprocess

BUILDS = 64
HUNTS = 40
MAX_ROUNDS = 300


def hunt(rng, rate, background, is_reported, run_seconds, switch_seconds):
    """Returns whether the verdict was right, the rounds of advice, and the seconds of testing."""
    culprit = rng.randrange(BUILDS)
    untestable = set(rng.sample(range(BUILDS - 1), 8))
    lines = [f"run {run_seconds}s", f"switch {switch_seconds}s"]
    lines += [f"build b{build}" for build in range(BUILDS)]
    lines += [f"untestable b{build}" for build in sorted(untestable)]
    if background:
        lines.append(f"background {background:.4%}")
    if is_reported:
        lines.append(f"seen b{rng.randrange(culprit, BUILDS)}")
    current, seconds = None, 0
    for rounds in range(MAX_ROUNDS):
        options = [] if current is None else ["--current", f"b{current}"]
        advice = subprocess.run(
            [os.environ["PROGRAM"], *options],
            input="\n".join(lines), text=True, capture_output=True, check=True,
        ).stdout
        if advice.startswith("Likely"):
            verdict = re.split(r"\n\n|\nWarning: ", advice)[0]
            named = {int(number) for number in re.findall(r"\bb(\d+)", verdict)}
            for build in untestable:
                # A sighting that can't be background rules out the next build.
                if background or f"seen b{build}" not in lines:
                    assert (build in named) == (build + 1 in named), advice
                else:
                    assert build + 1 not in named, advice
            return culprit in named, rounds, seconds

        step = re.match(r"Next: test b(\d+) (?:once|up to (\d+) times)", advice)
        build, runs = int(step[1]), int(step[2] or 1)
        assert build not in untestable, advice
        if build != current:
            current = build
            seconds += switch_seconds
        for _ in range(runs):
            seconds += run_seconds
            has_failed = build >= culprit and rng.random() < rate
            if background and rng.random() < background:
                has_failed = True
            lines.append(f"{'fail' if has_failed else 'pass'} b{build}")
            if has_failed:
                break
    raise AssertionError(f"no verdict after {MAX_ROUNDS} rounds:\n{advice}")


# The bug's failure rate, the background rate, whether the hunt begins with a sighting, the seconds
# for a run and for a switch, and the most seconds and rounds that a hunt may take on average.
# That's about a third more than it takes today, so worse advice is noticed. Background failures cut
# batches short, and so add rounds.
CASES = [
    (1.0, 0, False, 10, 60, 750, 25),
    (0.3, 0, False, 10, 0, 720, 25),
    (0.1, 0, False, 10, 300, 5500, 25),
    (0.02, 0, False, 1, 60, 1850, 25),
    (0.2, 0.02, False, 10, 300, 4650, 36),
    (0.8, 0.1, False, 10, 60, 1000, 28),
    (0.1, 0, True, 10, 300, 5450, 22),
]

for rate, background, is_reported, run_seconds, switch_seconds, max_seconds, max_rounds in CASES:
    rng = random.Random(1)
    results = [
        hunt(rng, rate, background, is_reported, run_seconds, switch_seconds) for _ in range(HUNTS)
    ]
    right, rounds, seconds = (sum(column) / HUNTS for column in zip(*results))
    print(
        f"rate {rate}, background {background}, reported {is_reported}: {right:.0%} right,"
        f" in {rounds:.0f} rounds and {seconds:.0f} s on average"
    )

    # A true 95% gives fewer than 34 right out of 40 about once in 300 tries.
    assert right >= 0.85
    assert seconds <= max_seconds
    assert rounds <= max_rounds
