#!/usr/bin/env python3
"""Runs README.md's git commands on histories with merges, and gives their lists to $PROGRAM."""
import os
import pathlib
import random
import re
import subprocess

README = (pathlib.Path(__file__).resolve().parent.parent / "README.md").read_text()

# The first lists the builds, and the second lists the commits that a merge brought in.
COMMANDS = re.findall(r"git log [^`\n]*", README)
MAX_ROUNDS = 50

# None of the user's own settings for git apply.
ENVIRONMENT = {"PATH": os.environ["PATH"], "GIT_DIR": "history.git", "GIT_CONFIG_NOSYSTEM": "1"}


def shell(command):
    return subprocess.run(
        command, shell=True, env=ENVIRONMENT, input="", text=True, capture_output=True, check=True,
    ).stdout.strip()


def commit(subject, minute, *parents):
    """Makes a commit, moves HEAD to it, and returns its short hash."""
    date = f"{1_700_000_000 + 60 * minute} +0000"
    full_hash = shell(
        f"GIT_AUTHOR_DATE='{date}' GIT_COMMITTER_DATE='{date}'"
        f" git -c user.name=Tester -c user.email=tester@example.com commit-tree -m {subject}"
        f" {' '.join(f'-p {parent}' for parent in parents)} $(git mktree)"
    )
    return shell(f"git update-ref HEAD {full_hash} && git rev-parse --short HEAD")


def builds_in(lines):
    return [line.split()[1] for line in lines.splitlines()]


def contents(build):
    return set(shell(f"git rev-list --abbrev-commit {build}").split())


def blamed(lines, culprit):
    """Follows the advice to a verdict. A build that contains the culprit fails 3 runs in 10."""
    hunt = f"run 30s\nswitch 5m\n{lines}\nseen {builds_in(lines)[-1]}\n"
    for _ in range(MAX_ROUNDS):
        advice = subprocess.run(
            [os.environ["PROGRAM"]], input=hunt, text=True, capture_output=True, check=True,
        ).stdout
        if verdict := re.match(r"Likely culprit \(.*?\): (\w+)", advice):
            return verdict[1]
        build = re.match(r"Next: test (\w+)", advice)[1]
        failures = 18 if culprit in contents(build) else 0
        hunt += f"fail {build} {failures}\npass {build} {60 - failures}\n"
    raise AssertionError(f"no verdict after {MAX_ROUNDS} rounds:\n{advice}")


def try_side_branch():
    """The side branch is written after the bug, but doesn't contain it."""
    side = base = commit("base", 0)
    bug = commit("bug", 1, base)
    for number in range(1, 5):
        side = commit(f"s{number}", 1 + number, side)
    commit("merge", 7, commit("docs", 6, bug), side)
    lines = shell(COMMANDS[0])
    named = blamed(lines, bug)
    assert named == bug, f"{named} was blamed among:\n{lines}"


def tracked_down(lines, culprit, merge=None):
    """Hunts as README.md says, and goes on into each merge that's blamed."""
    builds = builds_in(lines)
    for position, build in enumerate(builds):
        assert contents(build) >= set(builds[:position]), f"{build} lacks an earlier one:\n{lines}"
    named = blamed(lines, culprit)
    if named == merge or len(shell(f"git rev-parse {named}^@").split()) < 2:
        return named
    brought_in = shell(COMMANDS[1].replace("MERGE", named))
    return tracked_down(f"{brought_in}\nbuild {named}".strip(), culprit, named)


def try_random_history(rng):
    """Three branches merge one another in any direction, and their clocks disagree."""
    tips = [commit("base", 0)] * 3
    for number in range(14):
        branch, other = rng.sample(range(len(tips)), 2)
        parents = [tips[branch]]
        if rng.random() < 0.4 and tips[other] not in contents(tips[branch]):
            parents.append(tips[other])
        tips[branch] = commit(f"c{number}", number + rng.randrange(5), *parents)
    head = commit("last", 20, commit("joined", 19, *tips[:2]), tips[2])
    for culprit in sorted(contents(head)):
        named = tracked_down(shell(COMMANDS[0]), culprit)
        assert named == culprit, f"{named} was blamed for {culprit}"


shell("git init")
try_side_branch()
for seed in range(8):
    try_random_history(random.Random(seed))
