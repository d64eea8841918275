#!/usr/bin/env python3
"""Runs the built program, $PROGRAM, on a carrier-sized network, where exact rates have hundreds of
digits, and checks what it prints with Python's own fractions."""
import math
import os
import random
import re
import subprocess
import tempfile
from collections import Counter, namedtuple
from fractions import Fraction

LINKS = 400
FLOWS = 8000
AMPLE = 1_000_000  # more than all the demands together
DUCT = [f"l{n}" for n in range(0, 60, 6)]

Flow = namedtuple("Flow", "weight minimum demand paths")
Answer = namedtuple("Answer", "rates levels bottlenecks link_rows")


def random_flow(rng, link_names):
    first = Fraction(rng.randint(1, 99), 100)
    paths = [(part, rng.sample(link_names, rng.randint(2, 5))) for part in (first, 1 - first)]
    return Flow(rng.randint(1, 10), Fraction(rng.randint(0, 10), 10), rng.randint(1, 100), paths)


def start(flow):
    return min(flow.minimum, flow.demand)


def run(capacities, flows, *arguments, exit_code=0, stderr=None):
    lines = [f"link {name} {capacity}" for name, capacity in capacities.items()]
    lines.append(f"group duct {' '.join(DUCT)}")
    for name, flow in flows.items():
        lines.append(f"flow {name} weight {flow.weight} minimum {flow.minimum} demand {flow.demand}")
        lines += [f"path {part} {' '.join(links)}" for part, links in flow.paths]
    command = [os.environ["PROGRAM"], *arguments]
    text = "\n".join(lines)
    result = subprocess.run(command, input=text, stdout=subprocess.PIPE, stderr=stderr, text=True)
    assert result.returncode == exit_code, result.returncode
    return result.stdout


def rows(table):
    return [re.split(r"  +", line) for line in table.splitlines()[1:]]


def decimal(number):
    thousandths = math.floor(number * 1000 + Fraction(1, 2))
    mark = "" if thousandths == number * 1000 else "~"
    return f"{mark}{thousandths // 1000}.{thousandths % 1000:03}"


def listed(links):
    return ", ".join(links) or "(demand met)"


def parts_by_link(capacities, flows):
    """Returns, for each link, the part of each flow's rate that crosses it."""
    parts = {link: Counter() for link in capacities}
    for name, flow in flows.items():
        for part, links in flow.paths:
            for link in links:
                parts[link][name] += part
    return parts


def checked_loads(table, capacities, link_parts, rates):
    """Checks that the rates fit every link, and every cell of the links' table against them."""
    loads, link_rows = {}, []
    for link, parts in link_parts.items():
        load, capacity = sum(part * rates[name] for name, part in parts.items()), capacities[link]
        assert load <= capacity, link
        full = "yes" if load == capacity else "no"
        link_rows.append([link, decimal(load), decimal(capacity), full, str(load)])
        loads[link] = load
    assert rows(table) == link_rows
    return loads


def checked_rates(capacities, flows):
    """Checks the printed rates against the rules, and every other cell against those rates."""
    flow_table, link_table = run(capacities, flows, "rates", "-").split("\n\n")
    rates = {row[0]: Fraction(row[4]) for row in rows(flow_table)}
    levels = {name: (rates[name] - start(flow)) / flow.weight for name, flow in flows.items()}

    link_parts = parts_by_link(capacities, flows)
    loads = checked_loads(link_table, capacities, link_parts, rates)
    bottlenecks = {name: [] for name in flows}
    for link, parts in link_parts.items():
        is_full = loads[link] == capacities[link]
        highest = max((levels[name] for name in parts), default=0)
        for name in parts:
            if is_full and levels[name] == highest and rates[name] < flows[name].demand:
                bottlenecks[name].append(link)

    flow_rows = []
    for name, flow in flows.items():
        rate, named = rates[name], bottlenecks[name]
        assert start(flow) <= rate <= flow.demand, name
        assert rate == flow.demand or named, name
        flow_rows.append([name, decimal(rate), decimal(flow.demand), listed(named), str(rate)])

    # Python prints a fraction in lowest terms, so this checks those too.
    assert rows(flow_table) == flow_rows
    return Answer(rates, levels, bottlenecks, rows(link_table))


def check_changes(counts, table, before, after):
    """A flow that is missing from `after` has been cut off."""
    changed = {"gains": [], "loses": [], "cut off": []}
    for name, was in before.rates.items():
        if name not in after.rates:
            numbers = [decimal(was), decimal(was), "0.000"]
            limit = f"{listed(before.bottlenecks[name])} -> (no path)"
            changed["cut off"].append([name, "cut off", *numbers, limit, f"{was} -> 0"])
        elif (now := after.rates[name]) != was:
            effect = "gains" if now > was else "loses"
            old, new = listed(before.bottlenecks[name]), listed(after.bottlenecks[name])
            numbers = [decimal(abs(now - was)), decimal(was), decimal(now)]
            limit = new if new == old else f"{old} -> {new}"
            changed[effect].append([name, effect, *numbers, limit, f"{was} -> {now}"])

    gaining, losing, cut_off = map(len, changed.values())
    assert gaining and losing
    unchanged = FLOWS - gaining - losing - cut_off
    cuts = f"{cut_off} cut off, " if cut_off else ""
    assert counts == f"Flows: {gaining} gaining, {losing} losing, {cuts}{unchanged} unchanged"
    assert rows(table) == changed["gains"] + changed["loses"] + changed["cut off"]


def guaranteed(parts, flows):
    return sum(part * flows[name].minimum for name, part in parts.items())


def handovers(parts, flows, ample):
    """Returns what an ample link carries as each of its flows freezes, or what its guarantees need
    if that is more. They're in rising order, with ties in the file's."""

    def load_at(level):
        return sum(
            part * (start(flows[name]) + flows[name].weight * min(level, ample.levels[name]))
            for name, part in parts.items()
        )

    needed = guaranteed(parts, flows)
    points = {name: max(needed, load_at(ample.levels[name])) for name in parts}
    return {name: points[name] for name in sorted(points, key=points.get)}


def check_handovers(table, points, ample, cutoff):
    assert rows(table) == [
        [name, decimal(point), listed(ample.bottlenecks[name]), str(point)]
        for name, point in points.items()
        if point > cutoff
    ]


def check_upgrade(capacities, flows, before, link):
    """Gives the link ample capacity, and checks every cell and the closing sentences."""

    def with_capacity(capacity):
        return checked_rates({**capacities, link: capacity}, flows)

    report = run(capacities, flows, "upgrade", "-", link, str(AMPLE))
    _, counts, change_table, _, handover_table, conclusion = report.split("\n\n")
    after = with_capacity(AMPLE)
    check_changes(counts, change_table, before, after)

    points = handovers(parts_by_link(capacities, flows)[link], flows, after)
    check_handovers(handover_table, points, after, capacities[link])

    # The takeover's capacity is enough, and a hair less holds back the flows that it says are last.
    takeover = Fraction(re.search(r"\(exactly (\d+/\d+)\)", conclusion)[1])
    assert with_capacity(takeover).rates == after.rates
    short = with_capacity(takeover - Fraction(1, takeover.denominator * 10**30))
    last = [name for name, point in points.items() if point == takeover]
    assert last
    for name in last:
        assert short.rates[name] < after.rates[name], name
        assert link in short.bottlenecks[name], name

    # In this network, those flows end at their demands.
    assert not any(after.bottlenecks[name] for name in last)
    assert conclusion == (
        f"Beyond a capacity of {decimal(takeover)} (exactly {takeover}), "
        f"the last flows that {link} held back are satisfied.\n"
        f"More than that on {link} changes no rate.\n"
    )


def at_night(flows):
    """Every third flow asks for half its minimum."""
    return {
        name: flow if at % 3 else flow._replace(demand=flow.minimum / 2)
        for at, (name, flow) in enumerate(flows.items())
    }


def check_night(capacities, day_flows, link):
    """A standby leaves the link oversold."""
    flows = at_night(day_flows)
    flows["standby"] = Flow(1, capacities[link], 0, [(1, [link])])
    after = checked_rates({**capacities, link: AMPLE}, flows)
    parts = parts_by_link(capacities, flows)[link]
    points, needed = handovers(parts, flows, after), guaranteed(parts, flows)
    assert any(point == needed and after.levels[name] for name, point in points.items())
    assert max(points.values()) > needed

    report = run(capacities, flows, "upgrade", "-", link, str(AMPLE))
    _, today, _, _, handover_table, _ = report.split("\n\n")
    assert today.startswith(f"Today, guarantees overload {link}: they need {needed}, and it has")
    check_handovers(handover_table, points, after, capacities[link])


def rerouted(flows, down):
    """Returns just the flows that have a path left. No path here has a fraction of 0."""
    left = {}
    for name, flow in flows.items():
        surviving = [(part, links) for part, links in flow.paths if set(links).isdisjoint(down)]
        total = sum(part for part, _ in surviving)
        if surviving:
            left[name] = flow._replace(paths=[(part / total, links) for part, links in surviving])
    return left


def check_failure(capacities, flows, before):
    after = checked_rates(capacities, rerouted(flows, DUCT))
    report = run(capacities, flows, "fail", "-", "duct", exit_code=4)
    heading, counts, change_table, lost, link_table = report.split("\n\n")
    assert heading == f"Down: {', '.join(DUCT)}"
    check_changes(counts, change_table, before, after)
    assert lost.splitlines() == [
        f"{name} loses its guarantee of {flow.minimum}"
        for name, flow in flows.items()
        if name not in after.rates and flow.minimum
    ]
    assert rows(link_table) == [
        [link, "0.000", capacity, "down", "0"] if link in DUCT else [link, load, capacity, *rest]
        for link, load, capacity, *rest in after.link_rows
    ]


def check_survey(capacities, flows):
    """Checks that every failure has a row, and every cell of the first few and the last."""
    before = checked_rates(capacities, flows)
    surveyed = rows(run(capacities, flows, "survey", "-", exit_code=4))
    assert sorted(row[0] for row in surveyed) == sorted([*capacities, "duct"])
    harms = []
    for failure, *cells in surveyed[:4] + surveyed[-1:]:
        after = checked_rates(capacities, rerouted(flows, DUCT if failure == "duct" else [failure]))
        cut_off = [name for name in flows if name not in after.rates]
        lost = sum(flows[name].minimum > 0 for name in cut_off)
        losing = sum(rate < before.rates[name] for name, rate in after.rates.items())
        drop = sum(max(rate - after.rates.get(name, 0), 0) for name, rate in before.rates.items())
        assert cells == [str(len(cut_off)), str(lost), str(losing), decimal(drop), "none"], failure
        harms.append((lost, drop))
    assert harms == sorted(harms, reverse=True)


def run_policers(capacities, flows, step, exit_code):
    """Returns standard output and standard error."""
    with tempfile.TemporaryFile("w+") as log:
        report = run(capacities, flows, "policers", "-", str(step), exit_code=exit_code, stderr=log)
        log.seek(0)
        return report, log.read()


def check_policers(capacities, flows, fair, step):
    """Checks the printed steps against the rules, and every other cell against those steps."""
    cut = {
        name: setting
        for name, flow in flows.items()
        if (setting := math.ceil(flow.demand / step) * step) < flow.minimum
    }
    report, log = run_policers(capacities, flows, step, exit_code=4 if cut else 0)
    named = re.findall(r"the steps for (\S+) are (\d+) and not (\d+)", log)
    flow_table, link_table = report.split("\n\n")
    counts = {row[0]: int(row[1]) for row in rows(flow_table)}
    assert rows(flow_table) == [
        [name, str(counts[name]), decimal(counts[name] * step), decimal(fair.rates[name])]
        for name in flows
    ]

    link_parts = parts_by_link(capacities, flows)
    settings = {name: count * step for name, count in counts.items()}
    loads = checked_loads(link_table, capacities, link_parts, settings)
    blocked = {
        name
        for link, parts in link_parts.items()
        for name, part in parts.items()
        if loads[link] + part * step > capacities[link]
    }

    # A setting isn't the nearest only if one step closer to that would break a rule.
    departures = []
    for name, flow in flows.items():
        count, nearest = counts[name], math.floor(fair.rates[name] / step + Fraction(1, 2))
        assert start(flow) <= count * step and count <= math.ceil(flow.demand / step), name
        if count > nearest:
            assert (count - 1) * step < start(flow), name
        if count < nearest:
            assert name in blocked, name
        if count != nearest:
            departures.append((name, str(count), str(nearest)))
    assert departures and named == departures
    assert log.splitlines()[len(departures) :] == [
        f"fairshare: the setting for {name} is {setting}, "
        f"below its guarantee of {flows[name].minimum}"
        for name, setting in cut.items()
    ]


def check_too_coarse(capacities, flows, step):
    """Some links can't carry their guarantees once those are rounded up."""
    report, log = run_policers(capacities, flows, step, exit_code=1)
    assert not report
    lowest = {name: math.ceil(start(flow) / step) * step for name, flow in flows.items()}
    assert log.splitlines() == [
        f"fairshare: in whole steps, guarantees overload {link}: "
        f"they need {need}, and it has {capacities[link]}"
        for link, parts in parts_by_link(capacities, flows).items()
        if (need := sum(part * lowest[name] for name, part in parts.items())) > capacities[link]
    ]


def random_network(link_count, flow_count):
    rng = random.Random(1)
    capacities = {f"l{n}": rng.randint(400, 4000) for n in range(link_count)}
    return capacities, {f"f{n}": random_flow(rng, list(capacities)) for n in range(flow_count)}


def main():
    capacities, flows = random_network(LINKS, FLOWS)
    before = checked_rates(capacities, flows)
    firsts = Counter(links[0] for links in before.bottlenecks.values() if links)
    [(busiest, _)] = firsts.most_common(1)

    check_upgrade(capacities, flows, before, busiest)
    check_night(capacities, flows, busiest)
    check_failure(capacities, flows, before)
    for step in [Fraction(3), Fraction(1), Fraction(3, 7), Fraction(1, 7), Fraction(1, 10**30)]:
        check_policers(capacities, flows, before, step)
    night = at_night(flows)
    check_policers(capacities, night, checked_rates(capacities, night), Fraction(1, 7))
    check_too_coarse(capacities, flows, Fraction(15, 2))

    # A survey solves the network once for each link, so it gets a smaller one.
    check_survey(*random_network(LINKS // 4, FLOWS // 4))


main()
