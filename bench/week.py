"""Times builds of tastetest on a week of panels, and checks that their reports agree.

    python3 bench/week.py tmp/old tmp/main
"""
import math
import random
import subprocess
import sys
import time

# Tasters, recipes, attributes, the scale's two ends, its decimal places, and the samples to draw.
WEEK = [
    (12, 3, 40, 1, 9, 0, None),
    (12, 3, 40, 0, 15, 1, None),
    (12, 3, 40, 0, 100, 1, None),
    (12, 6, 40, 0, 15, 1, 10_000_000),
    (120, 5, 20, 1, 9, 0, 2_000_000),
]


def panel(rng, tasters, recipes, attributes, low, high, places):
    """Each taster has their own middle and range, attributes share four hidden factors, and every
    third attribute really differs between recipes."""
    factors = [(rng.randrange(4), rng.uniform(0.3, 0.7)) for _ in range(attributes)]
    middles = [rng.uniform(0.35, 0.65) for _ in range(attributes)]
    size = 0.8 * (12 / tasters) ** 0.25
    effects = [
        [rng.gauss(0, size) if a % 3 == 0 else 0 for _ in range(recipes)] for a in range(attributes)
    ]
    lines = ["taster,recipe," + ",".join(f"a{a}" for a in range(attributes))]
    for t in range(tasters):
        offset, gain = rng.gauss(0, 0.08), rng.uniform(0.6, 1.4)
        for r in range(recipes):
            hidden = [rng.gauss(0, 1) for _ in range(4)]
            cells = [f"t{t}", f"r{r}"]
            for a, (factor, share) in enumerate(factors):
                noise = share * hidden[factor] + math.sqrt(1 - share**2) * rng.gauss(0, 1)
                place = middles[a] + offset + 0.12 * gain * (effects[a][r] + noise)
                cells.append(f"{low + (high - low) * min(1, max(0, place)):.{places}f}")
            lines.append(",".join(cells))
    return "\n".join(lines)


programs = sys.argv[1:]
totals = [0.0] * len(programs)
for seed, (*shape, samples) in enumerate(WEEK, 1):
    text = panel(random.Random(seed), *shape)
    options = ["--samples", str(samples)] if samples else []
    reports, times = set(), []
    for program in programs:
        start = time.perf_counter()
        reports.add(subprocess.check_output([program, *options], input=text, text=True))
        times.append(time.perf_counter() - start)
    assert len(reports) == 1, f"the reports for {shape} differ"
    totals = [total + own for total, own in zip(totals, times)]
    print(f"{str(shape):28}" + "".join(f"{own:8.2f} s" for own in times))
print(f"{'the week':28}" + "".join(f"{total:8.2f} s" for total in totals))
