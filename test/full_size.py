#!/usr/bin/env python3
"""Runs the built program on twelve tasters with three recipes: 2,176,782,336 arrangements.

The expected counts come from convolving the tasters' distributions, which enumerates nothing.
"""
import os
import random
import subprocess
from collections import Counter
from fractions import Fraction
from itertools import permutations

TASTERS = 12
rng = random.Random(1)


def random_attribute(recipes, levels):
    """Returns a list of scores for each taster. The first recipe is favored a little."""
    return [
        [max(rng.randrange(levels) for _ in range(2 if r == 0 else 1)) for r in range(recipes)]
        for _ in range(TASTERS)
    ]


def run(attributes, *options):
    lines = ["taster,recipe," + ",".join(f"a{i}" for i in range(len(attributes)))]
    for t in range(TASTERS):
        for r in range(len(attributes[0][t])):
            lines.append(f"t{t},r{r}," + ",".join(str(scores[t][r]) for scores in attributes))
    command = [os.environ["PROGRAM"], *options]
    return subprocess.check_output(command, input="\n".join(lines), text=True)


def counts(report, attribute):
    """Returns the attribute's count and its adjusted count."""
    row = next(line for line in report.splitlines() if line.startswith(f"a{attribute} ")).split()
    return int(row[-5].replace(",", "")), int(row[-3].replace(",", ""))


def distribution(attributes):
    """Counts the arrangements that give each combination of the attributes' totals."""
    ways = Counter({(0,) * (3 * len(attributes)): 1})
    for t in range(TASTERS):
        steps = [[a[t][r] for a in attributes for r in order] for order in permutations(range(3))]
        later = Counter()
        for totals, count in ways.items():
            for step in steps:
                later[tuple(map(int.__add__, totals, step))] += count
        ways = later
    return ways


def strength(scores, totals=None):
    """The recipes' share of the variation within tasters, which rises with the F ratio."""
    def squares(values):
        return sum(value * value for value in values) - Fraction(sum(values) ** 2, len(values))
    return squares(totals or [sum(column) for column in zip(*scores)]) / sum(map(squares, scores))


def reaching(scores, target, candidates):
    return {totals for totals in candidates if strength(scores, totals) >= target}


# Thirty attributes on a nine-point scale, each checked by itself.
attributes = [random_attribute(3, 9) for _ in range(30)]
report = run(attributes)
assert "Exact: all 2,176,782,336 arrangements were counted." in report, report
for i, scores in enumerate(attributes):
    ways = distribution([scores])
    expected = sum(ways[totals] for totals in reaching(scores, strength(scores), ways))
    assert counts(report, i)[0] == expected, (i, expected, report)

# Two attributes are few enough to convolve together, which checks the adjusted counts too.
weak, strong = sorted((random_attribute(3, 3) for _ in range(2)), key=strength)
ways = distribution([weak, strong])
weak_hits = reaching(weak, strength(strong), {totals[:3] for totals in ways})
strong_hits = reaching(strong, strength(strong), {totals[3:] for totals in ways})
either = sum(n for totals, n in ways.items() if totals[:3] in weak_hits or totals[3:] in strong_hits)
report = run([weak, strong], "--threads", "1")
assert counts(report, 1)[0] < counts(report, 1)[1] == either, (either, report)
assert counts(report, 0)[1] == max(either, counts(report, 0)[0]), report

# Those were counted by tables. A finely scored attribute makes the program use keys, and since it's
# the strongest by far, the others' counts stay the same.
agreed = [[0, 1, 5000]] * TASTERS
by_keys = run([weak, strong, agreed])
assert [counts(by_keys, i) for i in range(2)] == [counts(report, i) for i in range(2)], by_keys
assert counts(by_keys, 2)[0] == 6, by_keys

# Two sizes of step give totals that are far apart, but few enough to convolve.
scores = [[s * (1, 211)[t % 2] for s in own] for t, own in enumerate(random_attribute(3, 4))]
ways = distribution([scores])
expected = sum(ways[totals] for totals in reaching(scores, strength(scores), ways))
assert counts(run([scores]), 0) == (expected, expected), expected

# Real threads agree, whether they count or sample.
for threads in ["2", "7", "256"]:
    assert run([weak, strong], "--threads", threads) == report, threads
    assert run([weak, strong, agreed], "--threads", threads) == by_keys, threads

attributes = [random_attribute(4, 9) for _ in range(30)]
report = run(attributes, "--threads", "1")
assert "Estimate: a sample of 1,000,000 was counted (seed 1)." in report, report
for threads in ["2", "7", "256"]:
    assert run(attributes, "--threads", threads) == report, threads
