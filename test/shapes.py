#!/usr/bin/env python3
"""Runs the built program on every size of panel that it counts exactly, up to ten recipes.

Each size gets its own layout, so a slip can hide in just one. The expected reports come from
convolving the tasters' distributions, and share nothing with the program.
"""
import os
import random
import subprocess
from collections import Counter
from fractions import Fraction
from functools import cache
from itertools import permutations
from math import factorial
from operator import add

MAX_EXACT = 10**10

# A sheet's scores are packed into one number, so that adding sheets adds every attribute at once.
FIELD = 1 << 32


def distribution(attributes):
    """Counts the arrangements that give each set of totals, whichever recipes have them."""
    ways = Counter({(0,) * len(attributes[0][0]): 1})
    for own in zip(*attributes):
        sheets = [sum(score * FIELD**a for a, score in enumerate(sheet)) for sheet in zip(*own)]
        orders, later = Counter(permutations(sheets)), Counter()
        for totals, count in ways.items():
            for order, repeats in orders.items():
                later[tuple(sorted(map(add, totals, order)))] += count * repeats
        ways = later
    return ways


def variation(values):
    return sum(value * value for value in values) - Fraction(sum(values) ** 2, len(values))


def expected_rows(attributes, arrangements):
    """Returns each attribute's name, count, adjusted count and verdict, the strongest first."""
    within = [sum(map(variation, scores)) or 1 for scores in attributes]
    real = [variation([*map(sum, zip(*scores))]) / own for scores, own in zip(attributes, within)]
    everyone = range(len(attributes))

    @cache
    def reached(a, totals):
        """The attributes, no weaker than `a`, whose real strength it reaches with these totals."""
        return {b for b in everyone if real[a] <= real[b] <= variation(totals) / within[a]}

    alone, family = Counter(), Counter()
    for totals, count in distribution(attributes).items():
        found = [reached(a, tuple(sorted(t // FIELD**a % FIELD for t in totals))) for a in everyone]
        for a in set().union(*found):
            family[a] += count
            alone[a] += count * (a in found[a])

    rows = []
    for a in sorted(everyone, key=lambda a: -real[a]):
        adjusted = max(family[b] for b in everyone if real[b] >= real[a])
        verdict = "yes" if 20 * adjusted <= arrangements else "no"
        rows.append((f"a{a}", f"{alone[a]:,}", f"{adjusted:,}", verdict))
    return rows


def check(attributes, *options):
    """Each attribute has a list of scores for each taster."""
    tasters, recipes = len(attributes[0]), len(attributes[0][0])
    lines = ["taster,recipe," + ",".join(f"a{a}" for a in range(len(attributes)))]
    for t in range(tasters):
        for r in range(recipes):
            lines.append(f"t{t},r{r}," + ",".join(str(scores[t][r]) for scores in attributes))
    command = [os.environ["PROGRAM"], *options]
    report = subprocess.check_output(command, input="\n".join(lines), text=True)

    arrangements = factorial(recipes) ** tasters
    assert f"Exact: all {arrangements:,} arrangements were counted." in report, report
    _, table, ending = (paragraph.splitlines() for paragraph in report.split("\n\n"))
    fewest = {2: 6, 3: 3}.get(recipes, 2)
    warning = [f"No difference could hold up with fewer than {fewest} tasters."]
    assert ending[1:] == (warning if tasters < fewest else []), report
    rows = [line.split() for line in table[1:]]
    expected = expected_rows(attributes, arrangements)
    assert [(row[0], row[-5], row[-3], row[-1]) for row in rows] == expected, (expected, report)
    for row in rows:
        for count, p in [row[-5:-3], row[-3:-1]]:
            share = Fraction(int(count.replace(",", "")), arrangements)
            assert share <= Fraction(p) < share * Fraction(101, 100), report


def random_attribute(rng, tasters, recipes, levels, noticing):
    """Only `noticing` of the tasters find any difference, which keeps the convolution small."""
    chosen = rng.sample(range(tasters), min(noticing, tasters))
    return [
        [rng.randrange(levels) * (t in chosen) for _ in range(recipes)] for t in range(tasters)
    ]


rng = random.Random(1)
for recipes in range(2, 11):
    tasters = 1
    while factorial(recipes) ** tasters <= MAX_EXACT:
        threads = ["--threads", rng.choice(["2", "3", "7", "256"])]
        coarse = [random_attribute(rng, tasters, recipes, 2, tasters) for _ in range(2)]
        check(coarse)

        # A finely scored attribute makes the program use keys, where it would have used tables.
        is_small = factorial(recipes) ** (tasters - 1) <= 6000
        fine = random_attribute(rng, tasters, recipes, 10**6, tasters if is_small else 1)
        check([*coarse, fine], *threads)
        tasters += 1

# Only above the default limit do seven recipes have a taster for each of the grid's three edges.
check([random_attribute(rng, 3, 7, 2, 3) for _ in range(2)], "--exact")
