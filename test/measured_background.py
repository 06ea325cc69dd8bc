#!/usr/bin/env python3
"""Measures a background rate as README.md says, and checks the verdicts that $PROGRAM gives."""
import os
import pathlib
import random
import re
import subprocess

README = (pathlib.Path(__file__).resolve().parent.parent / "README.md").read_text()
FAILURES = {"ten": 10, "a hundred": 100}[re.search(r"until it has failed (.*?) times", README)[1]]
HUNTS = 200


def measured(rng, background):
    """Runs a trusted build until it has failed often enough, and returns its rate."""
    runs = failures = 0
    while failures < FAILURES:
        runs += 1
        failures += rng.random() < background
    return failures / runs


def advice(background, results):
    """`results` has each build's failures and runs."""
    lines = ["run 30s", "switch 5m", f"background {background:.4%}"]
    for build, (failures, runs) in enumerate(results):
        lines += [f"build b{build}", f"fail b{build} {failures}", f"pass b{build} {runs - failures}"]
    return subprocess.run(
        [os.environ["PROGRAM"]], input="\n".join(lines), text=True, capture_output=True, check=True,
    ).stdout


def doubled_on_b2(rng):
    return 2, advice(measured(rng, 0.1), [(200, 2000), (100, 1000), (57, 300)])


def any_weak_bug(rng):
    """The less that a bug adds to the background, the more a rough rate matters."""
    background = rng.choice([0.01, 0.02, 0.05, 0.1, 0.2])
    broken_rate = background * rng.uniform(1.8, 2.5)
    culprit = rng.randrange(4, 12)

    # Most of the runs are on sound builds, which a low rate makes look broken.
    runs = round(rng.uniform(30, 60) / background)
    rates = [background] * culprit + [broken_rate]
    results = [(sum(rng.random() < rate for _ in range(runs)), runs) for rate in rates]
    return culprit, advice(measured(rng, background), results)


def check(hunt):
    """`hunt` returns the culprit, and the advice that was given."""
    rng = random.Random(1)
    outcomes = [hunt(rng) for _ in range(HUNTS)]
    verdicts = sum(text.startswith("Likely") for _, text in outcomes)
    right = sum(bool(re.match(rf"Likely .*: b{culprit}\b", text)) for culprit, text in outcomes)
    print(f"{hunt.__name__}: {right} of {verdicts} verdicts were right")
    assert verdicts >= HUNTS / 2

    # Each verdict claims 95%, and would fall short of 90% by luck about once in 1,000 tries.
    assert right >= 0.9 * verdicts


check(doubled_on_b2)
check(any_weak_bug)
