#!/usr/bin/env python3
"""Checks that the built program, $PROGRAM, wastes no time when exact rates are thousands of digits
long. The yardstick is the time that the same program takes just to read those rates from a file and
put each in lowest terms."""
import random

from timing import expect_quick, timed

MOST_YARDSTICKS = 8


def exact_rates(report):
    flow_rows = report.split("\n\n")[0].splitlines()[1:]
    return [row.split()[-1] for row in flow_rows]


def measured_network(rng, link_count, flow_count):
    """Each weight is one over a round-trip time, and each split is a ratio of two counts."""
    names = [f"l{n}" for n in range(link_count)]
    lines = [f"link {name} {rng.choice([20, 50, 100, 400])}" for name in names]
    for n in range(flow_count):
        round_trip, demand = rng.randint(1000, 200_000), rng.randint(1, 100)
        lines.append(f"flow f{n} weight 1/{round_trip} demand {demand}")
        counts = [rng.randint(1, 1000), rng.randint(1, 1000)]
        for count in counts:
            lines.append(f"path {count}/{sum(counts)} {' '.join(rng.sample(names, 4))}")
    return lines


def main():
    report, seconds = timed(measured_network(random.Random(1), 100, 2000), "rates")
    rates = exact_rates(report)
    assert max(map(len, rates)) > 5000
    links = [f"link l{n} {rate}" for n, rate in enumerate(rates)]
    _, yardstick = timed(links + ["flow required demand 0", "path 1 l0"], "rates")
    expect_quick("finding long rates", seconds, yardstick, MOST_YARDSTICKS)


main()
