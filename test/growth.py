#!/usr/bin/env python3
"""Checks that the built program's work grows in step with the size of a panel."""
import os
import random
import resource
import subprocess

GROWTH = 32
rng = random.Random(1)


def seconds_so_far():
    """This is processor time, so other work on the machine hardly moves it."""
    usage = resource.getrusage(resource.RUSAGE_CHILDREN)
    return usage.ru_utime + usage.ru_stime


def seconds_for(tasters=2, recipes=2, attributes=2):
    lines = ["taster,recipe," + ",".join(f"a{a}" for a in range(attributes))]
    for t in range(tasters):
        for r in range(recipes):
            lines.append(f"t{t},r{r}," + ",".join(rng.choices("123456789", k=attributes)))
    command = [os.environ["PROGRAM"], "--samples", "100", "--threads", "1"]
    start = seconds_so_far()
    report = subprocess.check_output(command, input="\n".join(lines), text=True)
    assert report.startswith(f"{tasters:,} tasters, {recipes} recipes, {attributes:,} attributes")
    return seconds_so_far() - start


def check_growth(dimension):
    """Work that grew with the square of the size would take four times what this allows."""
    small, large = (seconds_for(**{dimension: size}) for size in [1000, GROWTH * 1000])

    # A clock may not show a very short run at all.
    assert large < 8 * GROWTH * max(small, 0.01), f"{dimension}: {small:.2f} s, then {large:.2f} s"


for dimension in ["tasters", "attributes", "recipes"]:
    check_growth(dimension)
