#!/usr/bin/env python3
"""Runs the built program on the pairs of large panels whose rows are shuffled.

Each pair's rows have to be those that a file of only its two recipes gets, and --csv has to give
the same rows.
"""
import os
import random
import re
import subprocess
from itertools import combinations

rng = random.Random(1)


def run(header, rows, *options):
    """Returns the lines of each of the report's paragraphs."""
    text = "\n".join(",".join(row) for row in [header, *rows])
    report = subprocess.check_output([os.environ["PROGRAM"], *options], input=text, text=True)
    return [paragraph.splitlines() for paragraph in report.split("\n\n")]


def check(taster_count, recipe_count, attribute_count, method):
    header = ["taster", "recipe", *(f"a{a}" for a in range(attribute_count))]
    rows = [
        [f"t{t}", f"r{r}", *(f"{rng.gauss(r, 2):.1f}" for _ in range(attribute_count))]
        for t in range(taster_count)
        for r in range(recipe_count)
    ]
    rng.shuffle(rows)
    by_names = {(row[0], row[1]): row for row in rows}
    tasters, recipes = (list(dict.fromkeys(names)) for names in zip(*by_names))

    heading, *tables, _ = report = run(header, rows, "--pairs")
    assert heading[1] == method, heading
    assert run(header, rows, "--pairs", "--threads", "3") == report

    pairs = list(combinations(recipes, 2))
    assert [table[0] for table in tables] == [f"{b} against {a}" for a, b in pairs]
    for pair, table in zip(pairs, tables):
        _, alone, _ = run(header, [by_names[t, r] for t in tasters for r in pair])

        # This leaves out the difference, the overall p-value and the verdict.
        found = [cells[:3] + cells[4:8] for cells in map(str.split, table[2:])]
        assert found == [line.split()[:7] for line in alone[1:]], (table, alone)

    [[titles, *lines]] = run(header, rows, "--pairs", "--csv")
    label = ["estimate"] if method.startswith("Estimate") else []
    assert lines == [
        ",".join([*pair, *re.sub("[,+~]", "", line).split(), *label])
        for pair, table in zip(pairs, tables)
        for line in table[2:]
    ]
    assert all(line.count(",") == titles.count(",") for line in lines)


check(12, 6, 40, "Exact: all 4,096 arrangements were counted for each pair.")

# These are on either side of ten billion arrangements.
check(33, 3, 2, "Exact: all 8,589,934,592 arrangements were counted for each pair.")
check(34, 5, 20, "Estimate: a sample of 1,000,000 was counted for each pair (seed 1).")
