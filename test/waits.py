#!/usr/bin/env python3
"""Checks that the built program, $PROGRAM, spends no time on what it does not print."""
import random

from timing import expect_quick, timed

FLOWS = 8000
MOST_FOR_UPGRADE = 8  # times as long as `rates`
MOST_FOR_SURVEY = 3  # times as long as without the links that carry nothing


def check_roomy_hub():
    lines = ["link hub 20000000"]
    for i in range(1, 20_001):
        lines += [f"flow f{i} weight 1/{9 * i + 1000} demand 50", "path 1 hub"]
    report, seconds = timed(lines, "upgrade", "hub", 99999999)
    assert report == (
        "Capacity of hub: 20000000 -> 99999999\n\n"
        "Flows: 0 gaining, 0 losing, 20000 unchanged\n\n"
        "Beyond a capacity of 1000000, the last flows that hub held back are satisfied.\n"
        "More than that on hub changes no rate, and it has that much already.\n"
    )
    expect_quick("a roomy hub's upgrade", seconds, timed(lines, "rates")[1], MOST_FOR_UPGRADE)


def with_measured_weights(rng):
    """Each weight is one over a round-trip time."""
    return [
        f"flow f{n} weight 1/{rng.randint(1000, 200_000)} demand {rng.randint(1, 100)}\npath 1 hub"
        for n in range(FLOWS)
    ]


def with_measured_splits(rng):
    """Each split is a ratio of two counts."""
    lines = [f"link other {10**6}"]
    for n in range(FLOWS):
        near, far = rng.randint(1, 100_000), rng.randint(1, 100_000)
        lines.append(f"flow f{n} weight {rng.randint(1, 10)} demand {rng.randint(1, 10_000)}/100")
        lines += [f"path {near}/{near + far} hub", f"path {far}/{near + far} other"]
    return lines


def check_short_upgrades(flows):
    """However long the handovers that aren't listed would be, they cost nothing. These flows put
    less than 1,000,000 on the hub."""
    late = [f"flow late{n} weight 1/{10**6 + n} demand {n * 10**7}\npath 1 hub" for n in (1, 2, 3)]
    idle = [f"flow idle minimum {10**7} demand 0\npath 1 hub"]
    for name, more, today, proposed, listed in [
        ("a needless upgrade", [], 10**7, 10**8, 0),
        ("an upgrade for three flows", late, 10**7, 10**8, 3),
        ("a downgrade", late, 10**8, 10**7, 3),
        ("an upgrade beyond the guarantees", idle, 10**7, 10**8, 0),
        ("a cure for an overload", idle, 10**6, 10**8, FLOWS + 1),
    ]:
        report, seconds = timed([f"link hub {today}", *flows, *more], "upgrade", "hub", proposed)
        table = report.partition("stops holding each flow back:\n\n")[2].partition("\n\n")[0]
        assert len(table.splitlines()[1:]) == listed, name
        _, yardstick = timed([f"link hub {proposed}", *flows, *more], "rates")
        expect_quick(name, seconds, yardstick, MOST_FOR_UPGRADE)


def check_same_survey(name, lines, padded, names):
    """The padded network has the same rows, and then one of zeros for each of the names."""
    usual, yardstick = timed(lines, "survey")
    report, seconds = timed(padded, "survey")
    zeros = [[extra, "0", "0", "0", "0.000", "none"] for extra in names]
    rows, usual_rows = ([line.split() for line in text.splitlines()] for text in (report, usual))
    assert rows == usual_rows + zeros, name
    expect_quick(name, seconds, yardstick, MOST_FOR_SURVEY)


def check_unused_links():
    lines = [f"link a{k} {2000 + 163 * k}" for k in range(50)]
    for i in range(5000):
        lines.append(f"flow f{i} demand {2 + i % 199}")
        lines += [f"path 1/2 a{i % 50} a{i % 47}", f"path 1/2 a{i % 43} a{i % 41}"]
    names = [f"a{k}" for k in range(50, 2050)]
    padded = lines + [f"link {name} 1000" for name in names]
    check_same_survey("a survey with unused links", lines, padded, names)


def check_harmless_failures(rng):
    """A failure that moves no traffic costs next to nothing, whatever it's made of."""
    links = [f"link a{k} {rng.randint(1000, 9000)}" for k in range(30)]
    flows = [
        f"flow f{n} weight {rng.randint(1, 4)} demand {rng.randint(2, 200)}\n"
        + "\n".join(f"path 1/2 a{rng.randrange(30)} a{rng.randrange(30)}" for _ in range(2))
        for n in range(2000)
    ]
    names = [f"x{k}" for k in range(500)]
    spares = [f"link {name} 100000" for name in names]
    groups = [f"group g{name} {name} {rng.choice(names)}" for name in names]
    grouped, extras = links + spares + groups + flows, names + [f"g{name}" for name in names]
    check_same_survey("a survey with groups of spares", links + flows, grouped, extras)

    # Each flow's standby is the first spare, or else any of them.
    on_first = links + spares[:1] + [f"{flow}\npath 0 {names[0]}" for flow in flows]
    on_any = links + spares + [f"{flow}\npath 0 {rng.choice(names)}" for flow in flows]
    check_same_survey("a survey with standby links", on_first, on_any, names[1:])


def main():
    rng = random.Random(1)
    check_short_upgrades(with_measured_weights(rng))
    check_short_upgrades(with_measured_splits(rng))
    check_roomy_hub()
    check_harmless_failures(rng)
    check_unused_links()


main()
