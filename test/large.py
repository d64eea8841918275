#!/usr/bin/env python3
"""Runs the built program, $PROGRAM, on a carrier-sized network, where exact rates have hundreds of
digits, and checks what it prints with Python's own fractions."""
import os
import random
import re
import subprocess
from collections import Counter, namedtuple
from fractions import Fraction

LINKS = 400
FLOWS = 8000

Flow = namedtuple("Flow", "weight minimum demand paths")


def random_flow(rng, link_names):
    first = Fraction(rng.randint(1, 99), 100)
    paths = [(part, rng.sample(link_names, rng.randint(2, 5))) for part in (first, 1 - first)]
    return Flow(rng.randint(1, 10), Fraction(rng.randint(0, 10), 10), rng.randint(1, 100), paths)


def run(capacities, flows, *arguments):
    lines = [f"link {name} {capacity}" for name, capacity in capacities.items()]
    for name, flow in flows.items():
        lines.append(f"flow {name} weight {flow.weight} minimum {flow.minimum} demand {flow.demand}")
        lines += [f"path {part} {' '.join(links)}" for part, links in flow.paths]
    command = [os.environ["PROGRAM"], *arguments]
    return subprocess.run(
        command, input="\n".join(lines), stdout=subprocess.PIPE, text=True, check=True
    ).stdout


def rows(table):
    return [re.split(r"  +", line) for line in table.splitlines()[1:]]


def checked_rates(capacities, flows):
    """Returns each flow's rate and bottlenecks, after checking them against the rules."""
    flow_table, link_table = run(capacities, flows, "rates", "-").split("\n\n")
    rates = {row[0]: Fraction(row[4]) for row in rows(flow_table)}
    named = {row[0]: row[3].split(", ") for row in rows(flow_table) if row[3] != "(demand met)"}
    levels = {name: (rates[name] - flow.minimum) / flow.weight for name, flow in flows.items()}

    loads = Counter()
    users = {link: set() for link in capacities}
    for name, flow in flows.items():
        assert flow.minimum <= rates[name] <= flow.demand, name
        assert (rates[name] < flow.demand) == (name in named), name
        for part, links in flow.paths:
            for link in links:
                loads[link] += part * rates[name]
                users[link].add(name)

    assert {row[0]: Fraction(row[4]) for row in rows(link_table)} == loads
    assert all(loads[link] <= capacity for link, capacity in capacities.items())
    highest = {link: max(levels[name] for name in users[link]) for link in capacities}
    for name, links in named.items():
        for link in links:
            assert name in users[link] and loads[link] == capacities[link], (name, link)
            assert levels[name] == highest[link], (name, link)
    return rates, named


def main():
    rng = random.Random(1)
    capacities = {f"l{n}": rng.randint(400, 4000) for n in range(LINKS)}
    flows = {f"f{n}": random_flow(rng, list(capacities)) for n in range(FLOWS)}
    before, named = checked_rates(capacities, flows)

    [(busiest, _)] = Counter(links[0] for links in named.values()).most_common(1)
    sections = run(capacities, flows, "upgrade", "-", busiest, "1000000").split("\n\n")
    takeover = Fraction(re.search(r"\(exactly (\d+/\d+)\)", sections[-1])[1])

    # The proposal is far beyond the takeover, so the takeover's capacity gives the same rates.
    after, _ = checked_rates({**capacities, busiest: takeover}, flows)
    expected = {
        name: ("gains" if after[name] > rate else "loses", f"{rate} -> {after[name]}")
        for name, rate in before.items()
        if after[name] != rate
    }
    assert {row[0]: (row[1], row[6]) for row in rows(sections[2])} == expected
    assert {effect for effect, _ in expected.values()} == {"gains", "loses"}


main()
